// Why following patches from their top spans finds every pixel that floats, and no other.
part of islands

spec fn span_of(lit: Region, i: Int) -> Span {
  if 0 <= i < lit.borders.size / 2 {
    Span { start: lit.borders[2 * i], end: lit.borders[2 * i + 1] }
  } else {
    Span { start: 0, end: 0 }
  }
}

spec fn is_span(lit: Region, i: Int) -> Bool { 0 <= i < lit.borders.size / 2 }

// No patch that floats has this span.
spec fn is_supported(lit: Region, beneath: Region, i: Int) -> Bool {
  opaque
  every patch: Set<Int> {
    if floats(lit, beneath, patch) { not patch.has(span_of(lit, i).start) }
  }
}

spec fn has_nothing_beneath(beneath: Region, span: Span) -> Bool {
  every at in Int(span.start)..Int(span.end) { not spans_have(beneath.borders, at) }
}

// Nothing is beneath the span, and all those that it touches have been reached.
spec fn is_followed(marks: [Mark], lit: Region, beneath: Region, i: Int) -> Bool {
  has_nothing_beneath(beneath, span_of(lit, i)) and every h in 0..marks.size {
    if touch(span_of(lit, i), span_of(lit, h)) { marks[h] is :reached }
  }
}

spec fn are_marks_right(marks: [Mark], lit: Region, beneath: Region) -> Bool {
  marks.size == lit.borders.size / 2 and every i in 0..marks.size {
    (marks[i] is not :held or is_supported(lit, beneath, i))
      and (marks[i] is not :reached or is_followed(marks, lit, beneath, i))
  }
}

spec fn has_marked(before: [Mark], marks: [Mark], patch: [Int]) -> Bool {
  marks.size == before.size
    and (every i in patch { 0 <= i < marks.size and before[i] is :unseen })
    and every i in 0..marks.size {
      marks[i] == if patch.has(i) { Mark.reached } else { before[i] }
    }
}

spec fn is_one_patch(patch: [Int], lit: Region, beneath: Region, first: Int) -> Bool {
  (every i in patch {
    is_supported(lit, beneath, i) == is_supported(lit, beneath, first)
  })
    and every i in 1..patch.size {
      any earlier in 0..i { touch(span_of(lit, patch[earlier]), span_of(lit, patch[i])) }
    }
}

spec fn is_in_reached(marks: [Mark], lit: Region, at: Int) -> Bool {
  any i in 0..marks.size {
    marks[i] is :reached and span_of(lit, i).start <= at < span_of(lit, i).end
  }
}

spec fn are_listed(islands: [Island], marks: [Mark], lit: Region) -> Bool {
  every at: Int { is_in_island(islands, at) == is_in_reached(marks, lit, at) }
}

spec fn hangs_from_earlier(lit: Region, i: Int) -> Bool {
  opaque
  any h in 0..i { touch(span_of(lit, h), span_of(lit, i)) }
}

proof fn span_is_lit(lit: Region, i: Int) {
  require is_span(lit, i)
  claim span_of(lit, i).start < span_of(lit, i).end
  claim every at in Int(span_of(lit, i).start)..Int(span_of(lit, i).end) {
    spans_have(lit.borders, at)
  }
}

// The index of the span that has a pixel.
spec fn span_at(lit: Region, at: Int) -> Int {
  claim if spans_have(lit.borders, at) {
    is_span(lit, result) and span_of(lit, result).start <= at < span_of(lit, result).end
  }

  range_list(0, lit.borders.size / 2)
      .first_where(i => span_of(lit, i).start <= at < span_of(lit, i).end)
    else -1
}

// A patch has all of a span or none of it.
proof fn span_floats_whole(lit: Region, beneath: Region, patch: Set<Int>, i: Int, at: Int) {
  require floats(lit, beneath, patch),
    is_span(lit, i),
    span_of(lit, i).start <= at < span_of(lit, i).end
  claim patch.has(at) == patch.has(span_of(lit, i).start)
  decreases at

  if at > span_of(lit, i).start { span_floats_whole(lit, beneath, patch, i, at - 1) }
}

proof fn touching_spans_float_together(
  lit: Region,
  beneath: Region,
  patch: Set<Int>,
  i: Int,
  h: Int,
) {
  require floats(lit, beneath, patch),
    is_span(lit, i),
    is_span(lit, h),
    touch(span_of(lit, i), span_of(lit, h))
  claim patch.has(span_of(lit, i).start) == patch.has(span_of(lit, h).start)

  shift = if overlap(span_of(lit, i), span_of(lit, h), row_step) { row_step } else { -row_step }
  at = max(Int(span_of(lit, i).start), span_of(lit, h).start - shift)
  span_is_lit(lit, h)
  span_floats_whole(lit, beneath, patch, i, at)
}

proof fn touching_spans_agree(lit: Region, beneath: Region, i: Int, h: Int) {
  require is_span(lit, i), is_span(lit, h), touch(span_of(lit, i), span_of(lit, h))
  claim is_supported(lit, beneath, i) == is_supported(lit, beneath, h)

  prove every patch: Set<Int> {
    if floats(lit, beneath, patch) {
      patch.has(span_of(lit, i).start) == patch.has(span_of(lit, h).start)
    }
  } by {
    touching_spans_float_together(lit, beneath, patch, i, h)
  }
}

proof fn rests_on(lit: Region, beneath: Region, i: Int, below: Int) {
  require is_span(lit, i),
    is_span(beneath, below),
    overlap(span_of(lit, i), span_of(beneath, below), 0)
  claim is_supported(lit, beneath, i)

  at = Int(max(span_of(lit, i).start, span_of(beneath, below).start))
  prove every patch: Set<Int> {
    if floats(lit, beneath, patch) { not patch.has(span_of(lit, i).start) }
  } by {
    span_floats_whole(lit, beneath, patch, i, at)
  }
}

proof fn rests_on_none(beneath: Region, span: Span, below: Int) {
  require below >= 0, every i in 0..below { span_of(beneath, i).end <= span.start }
  require not is_span(beneath, below) or span_of(beneath, below).start >= span.end
  claim has_nothing_beneath(beneath, span)
}

proof fn grows(patch: [Int], lit: Region, beneath: Region, first: Int, i: Int, h: Int) {
  require is_one_patch(patch, lit, beneath, first),
    patch.has(i),
    touch(span_of(lit, i), span_of(lit, h))
  require is_supported(lit, beneath, i) == is_supported(lit, beneath, h)
  claim is_one_patch(patch + [h], lit, beneath, first)
}

proof fn lists_one_more(
  earlier: [Island],
  islands: [Island],
  before: [Mark],
  marks: [Mark],
  patch: [Int],
  lit: Region,
) {
  require are_listed(earlier, before, lit), has_marked(before, marks, patch)
  require islands.size == earlier.size + 1, every i in 0..earlier.size { islands[i] == earlier[i] }
  require islands[earlier.size].spans.size == patch.size
  require every i in 0..patch.size { islands[earlier.size].spans[i] == span_of(lit, patch[i]) }
  claim are_listed(islands, marks, lit)
}

// A span that was reached earlier had all those that touch it reached then too. So it touches none
// of a new patch's.
proof fn patch_floats_alone(
  spans: [Span],
  before: [Mark],
  marks: [Mark],
  patch: [Int],
  lit: Region,
  beneath: Region,
) {
  require are_marks_right(before, lit, beneath), has_marked(before, marks, patch)
  require every i in patch { is_followed(marks, lit, beneath, i) }
  require spans.size == patch.size, every i in 0..patch.size { spans[i] == span_of(lit, patch[i]) }
  claim float_alone(spans, lit, beneath)
}

spec fn has_tried_tops(marks: [Mark], lit: Region) -> Bool {
  every i in 0..marks.size { marks[i] is not :unseen or hangs_from_earlier(lit, i) }
}

// A span that floats is a top span, or else touches an earlier one that floats.
proof fn floating_span_is_reached(
  marks: [Mark],
  lit: Region,
  beneath: Region,
  patch: Set<Int>,
  i: Int,
) {
  require are_marks_right(marks, lit, beneath),
    has_tried_tops(marks, lit),
    floats(lit, beneath, patch)
  require is_span(lit, i), patch.has(span_of(lit, i).start)
  claim marks[i] is :reached
  decreases i

  if marks[i] is :unseen {
    above = range_list(0, i).first_where(h => touch(span_of(lit, h), span_of(lit, i)))
    if above is some(h) {
      touching_spans_float_together(lit, beneath, patch, h, i)
      floating_span_is_reached(marks, lit, beneath, patch, h)
    }
  }
}

proof fn finds_all(islands: [Island], marks: [Mark], tops: [Int], lit: Region, beneath: Region) {
  require are_marks_right(marks, lit, beneath), are_listed(islands, marks, lit)
  require every i in 0..marks.size { tops.has(i) or hangs_from_earlier(lit, i) }
  require every top in tops { 0 <= top < marks.size and marks[top] is not :unseen }
  claim every patch: Set<Int>, at: Int {
    if floats(lit, beneath, patch) and patch.has(at) { is_in_island(islands, at) }
  } by {
    span_floats_whole(lit, beneath, patch, span_at(lit, at), at)
    floating_span_is_reached(marks, lit, beneath, patch, span_at(lit, at))
  }
}

proof fn finds_no_more(islands: [Island], marks: [Mark], lit: Region, beneath: Region) {
  require are_marks_right(marks, lit, beneath), are_listed(islands, marks, lit)
  claim every at: Int {
    if is_in_island(islands, at) {
      floats_at(lit, beneath, at, other => is_in_island(islands, other))
    }
  }
}
