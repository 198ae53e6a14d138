// Finds the patches of a layer that have nothing beneath them.
//
// A patch is a set of lit pixels that are joined side to side. A touch at a corner holds nothing
// up, so it neither joins two patches nor supports one.
part proofs/islands

import ./region { Region, Span, is_in_any, row_step, spans_have }

// Columns from `left` up to but not including `right`, and the same for rows.
pub data Bounds { left: Int, top: Int, right: Int, bottom: Int }

pub fn Bounds.around(span: Span) -> Bounds {
  y = region.row(span.start)
  Bounds { left: region.column(span.start), top: y, right: region.column(span.end), bottom: y + 1 }
}

pub fn Bounds.width(self) -> Int { @right - @left }

pub fn Bounds.height(self) -> Int { @bottom - @top }

pub fn Bounds.grown(self, margin: Int) -> Bounds {
  Bounds {
    left: @left - margin,
    top: @top - margin,
    right: @right + margin,
    bottom: @bottom + margin,
  }
}

pub fn Bounds.joined(self, other: Bounds) -> Bounds {
  Bounds {
    left: min(@left, other.left),
    top: min(@top, other.top),
    right: max(@right, other.right),
    bottom: max(@bottom, other.bottom),
  }
}

pub data Island { bounds: Bounds, pixels: Int, spans: List<Span> }

type Mark = unseen | reached | held

// Whether a pixel that's in a patch is lit and has nothing beneath it, and the patch goes on to
// every lit pixel at its sides.
pub spec fn floats_at(lit: Region, beneath: Region, at: Int, is_in_patch: fn(Int) -> Bool) -> Bool {
  spans_have(lit.borders, at)
    and not spans_have(beneath.borders, at)
    and (is_in_patch(at - 1) or not spans_have(lit.borders, at - 1))
    and (is_in_patch(at + 1) or not spans_have(lit.borders, at + 1))
    and (is_in_patch(at - row_step) or not spans_have(lit.borders, at - row_step))
    and (is_in_patch(at + row_step) or not spans_have(lit.borders, at + row_step))
}

pub spec fn floats(lit: Region, beneath: Region, patch: Set<Int>) -> Bool {
  opaque
  every at: Int {
    if patch.has(at) { floats_at(lit, beneath, at, other => patch.has(other)) }
  }
}

pub spec fn is_in_island(islands: [Island], at: Int) -> Bool {
  opaque
  any island in islands {
    any span in island.spans { span.start <= at < span.end }
  }
}

// Whether nothing is beneath these lit spans, and no other lit pixel is at their sides.
pub spec fn float_alone(spans: [Span], lit: Region, beneath: Region) -> Bool {
  opaque
  every at: Int {
    if is_in_any(spans, at) {
      floats_at(lit, beneath, at, other => is_in_any(spans, other))
    }
  }
}

pub spec fn area_of(spans: [Span]) -> Int { spans.sum(span => max(Int(span.end) - span.start, 0)) }

// Every patch that floats is among the islands, and every pixel of those is in such a patch.
pub spec fn are_islands_of(islands: [Island], lit: Region, beneath: Region) -> Bool {
  (every patch: Set<Int>, at: Int {
    if floats(lit, beneath, patch) and patch.has(at) { is_in_island(islands, at) }
  })
    and every at: Int {
      if is_in_island(islands, at) {
        floats_at(lit, beneath, at, other => is_in_island(islands, other))
      }
    }
}

// Takes the lit pixels of two layers, and returns the islands in the order of their first pixels.
//
// An island's first span has nothing in the row before it, and nothing beneath it. Few spans are
// like that, so patches are followed only from those, and only until something holds them.
pub fn find(lit: Region, beneath: Region) -> List<Island> {
  claim are_islands_of(result, lit, beneath)

  // No two patches are reported as one.
  claim every island in result { is_connected(island.spans) }

  // Nor is a patch reported in parts, or as smaller than it is.
  claim every island in result {
    float_alone(island.spans, lit, beneath) and island.pixels == area_of(island.spans)
  }

  var marks = List.filled(lit.size(), Mark.unseen), patch = List<Int>(), islands = List<Island>()
  var below = 0
  tops = top_spans(lit)
  for done, top in tops {
    invariant are_marks_right(marks, lit, beneath), are_listed(islands, marks, lit)
    invariant every i in 0..done { 0 <= tops[i] < marks.size and marks[tops[i]] is not :unseen }
    invariant every island in islands { is_connected(island.spans) }

    if marks[top] is not :unseen { continue }
    below = beneath.first_past(lit.span(top).start, below)
    spec before = marks
    if is_held(lit, beneath, top, below, edit marks, edit patch) {
      spec reached = marks
      for count, i in patch {
        invariant every h in 0..marks.size {
          marks[h] == if patch[..count].has(h) { Mark.held } else { reached[h] }
        }

        marks[i] = :held
      }

      prove every h in 0..marks.size { (marks[h] is :reached) == (before[h] is :reached) }
    } else {
      spec earlier = islands
      islands.push(island_of(patch.map(i => lit.span(i))))
      proof lists_one_more(earlier, islands, before, marks, patch, lit)
      proof patch_floats_alone(islands[earlier.size].spans, before, marks, patch, lit, beneath)
    }
  }

  proof finds_all(islands, marks, tops, lit, beneath)
  proof finds_no_more(islands, marks, lit, beneath)
  islands
}

// Whether two spans are in neighboring rows, and share a column.
pub spec fn touch(a: Span, b: Span) -> Bool { overlap(a, b, row_step) or overlap(a, b, -row_step) }

pub spec fn overlap(a: Span, b: Span, shift: Int) -> Bool {
  b.start < a.end + shift and b.end > a.start + shift
}

pub spec fn is_connected(spans: [Span]) -> Bool {
  every i in 1..spans.size {
    any earlier in 0..i { touch(spans[earlier], spans[i]) }
  }
}

// The spans that touch none in the row before.
fn top_spans(lit: Region) -> List<Int> {
  claim every i in 0..lit.size() { result.has(i) or hangs_from_earlier(lit, i) }

  var tops = List<Int>(), above = 0
  for i in 0..lit.size() {
    // Most rows have the spans of the row before, in the same order.
    span = lit.span(i)
    (start, end) = (Int(span.start) - row_step, Int(span.end) - row_step)
    guess = lit.span(above)
    if guess.start < end and guess.end > start {
      above += 1
      continue
    }

    above = lit.first_past(start, above)
    if lit.starts_before(above, end) { above += 1 } else { tops.push(i) }
  }

  tops
}

// Follows a patch from one of its spans, and leaves the spans that it reached in `patch`.
fn is_held(
  lit: Region,
  beneath: Region,
  first: Int,
  guess: Int,
  edit marks: [Mark],
  edit patch: List<Int>,
) -> Bool {
  proved require are_marks_right(marks, lit, beneath),
    0 <= first < marks.size,
    marks[first] is :unseen
  claim has_marked(old marks, marks, patch),
    patch.has(first),
    is_one_patch(patch, lit, beneath, first)
  claim if result {
    is_supported(lit, beneath, first)
  } else {
    every i in patch { is_followed(marks, lit, beneath, i) }
  }

  patch.clear()
  patch.push(first)
  marks[first] = :reached
  var next = 0, below = guess
  while patch.get(next) is some(i) {
    span = lit.span(i)
    below = beneath.first_past(span.start, below)
    if beneath.starts_before(below, span.end) {
      proof rests_on(lit, beneath, i, below)
      return true
    }

    proof rests_on_none(beneath, span, below)
    if reaches_held(
      lit,
      i,
      row_step,
      edit marks,
      edit patch,
      proof_only(beneath),
      proof_only(first),
      proof_only(old marks),
    ) {
      return true
    }

    if reaches_held(
      lit,
      i,
      -row_step,
      edit marks,
      edit patch,
      proof_only(beneath),
      proof_only(first),
      proof_only(old marks),
    ) {
      return true
    }

    next += 1
  }

  false
}

// Adds the spans that touch one in the next row or the last, unless any of them is known to be
// held.
inline fn reaches_held(
  lit: Region,
  i: Int,
  shift: Int,
  edit marks: [Mark],
  edit patch: List<Int>,
  beneath: ProofOnly<Region>,
  first: ProofOnly<Int>,
  first_marks: ProofOnly<[Mark]>,
) -> Bool {
  proved require shift.abs() == row_step, patch.has(i), are_marks_right(first_marks, lit, beneath)
  proved require has_marked(first_marks, marks, patch), is_one_patch(patch, lit, beneath, first)
  claim has_marked(first_marks, marks, patch), is_one_patch(patch, lit, beneath, first)
  claim (old patch).is_prefix_of(patch),
    every h in 0..marks.size {
      if (old marks)[h] is :reached { marks[h] is :reached }
    }

  claim if result {
    is_supported(lit, beneath, first)
  } else {
    every h in 0..marks.size {
      if overlap(span_of(lit, i), span_of(lit, h), shift) { marks[h] is :reached }
    }
  }

  span = lit.span(i)
  var neighbor = lit.first_past(span.start + shift, i)
  spec from = neighbor
  while lit.starts_before(neighbor, span.end + shift) {
    invariant from <= neighbor <= marks.size, every h in from..neighbor { marks[h] is :reached }

    proof touching_spans_agree(lit, beneath, i, neighbor)
    match marks[neighbor] {
      :held => return true
      :reached => {}
      :unseen => {
        proof grows(patch, lit, beneath, first, i, neighbor)
        marks[neighbor] = :reached
        patch.push(neighbor)
      }
    }

    neighbor += 1
  }

  false
}

fn island_of(take spans: List<Span>) -> Island {
  claim result.spans == old spans, result.pixels == area_of(old spans)

  var bounds = Bounds.around(spans[0])
  for span in spans { bounds = bounds.joined(Bounds.around(span)) }
  Island { bounds, pixels: spans.sum(span => Int(span.end - span.start)), spans }
}
