// A set of pixels in one layer, kept as one sorted list for the whole screen.

// A place is a pixel's row times `row_step`, plus its column. So places sort in reading order, and
// the end of one row is never the start of the next.
pub const row_step = 1 << 16

pub inline fn place(x: Int, y: Int) -> u32 { u32(y * row_step + x) }

pub inline fn column(at: u32) -> u16 { u16.wrap(at) }

pub inline fn row(at: u32) -> Int { at >> 16 }

// Places in one row, from `start` up to but not including `end`.
pub data Span { start: u32, end: u32 }

// The start and then the end of each span, in order. Spans aren't empty, and don't touch.
pub type Region { pub readonly borders: List<u32> }
  claim @borders.size % 2 == 0 and are_rising(@borders)
  claim every i in 0..@borders.size / 2 {
    @borders[2 * i] / row_step == @borders[2 * i + 1] / row_step
  }

pub spec fn are_rising(borders: [u32]) -> Bool {
  every j in 0..borders.size {
    every i in 0..j { borders[i] < borders[j] }
  }
}

pub spec fn spans_have(borders: [u32], at: Int) -> Bool {
  opaque
  any i in 0..borders.size / 2 { borders[2 * i] <= at < borders[2 * i + 1] }
}

pub spec fn Region.has(self, x: Int, y: Int) -> Bool {
  0 <= x < row_step and spans_have(@borders, y * row_step + x)
}

// The order is checked here, so that proofs about regions needn't know how they were drawn.
pub simd fn Region.new(take borders: List<u32>) -> Region {
  claim result.borders == old borders

  var falls = u32(0)
  for i in 1..borders.size { falls = max(falls, u32(Int(borders[i - 1] >= borders[i]))) }

  var rows_crossed = u32(0)
  for i in 0..borders.size / 2 {
    rows_crossed = max(rows_crossed, borders[2 * i + 1] / row_step -% borders[2 * i] / row_step)
  }

  if falls != 0 or rows_crossed != 0 or borders.size % 2 != 0 {
    panic("these aren't a region's borders")
  }

  Region { borders }
}

// Adds a span after the others, and joins it to the last if they touch.
pub inline fn add_span(edit borders: List<u32>, start: u32, end: u32) {
  proved require borders.size % 2 == 0
  claim borders.size % 2 == 0
  claim every at: Int {
    if spans_have(borders, at) { spans_have(old borders, at) or start <= at < end }
  }

  if borders.last() == start { borders.pop() } else { borders.push(start) }
  borders.push(end)
}

// The number of spans.
pub inline fn Region.size(self) -> Size { @borders.size >> 1 }

pub inline fn Region.span(self, i: Int) -> Span {
  Span { start: @borders[2 * i], end: @borders[2 * i + 1] }
}

// The index of the first span that ends after a place. It's quick if that's close to `guess`.
pub inline fn Region.first_past(self, at: Int, guess: Int) -> Int {
  require 0 <= guess <= @size()
  claim 0 <= result <= @size(), every i in 0..@size() { (i < result) == (@span(i).end <= at) }

  var low = guess, high = guess, stride = 1
  while low > 0 and @span(low - 1).end > at {
    invariant 0 <= low <= high <= guess, stride > 0, high == guess or @span(high).end > at

    (low, high, stride) = (max(low - stride, 0), low - 1, stride * 2)
  }

  while high < @size() and @span(high).end <= at {
    invariant 0 <= low <= high <= @size(), stride > 0, low == 0 or @span(low - 1).end <= at

    (low, high, stride) = (high + 1, min(high + stride, @size()), stride * 2)
  }

  while low < high {
    invariant 0 <= low <= high <= @size(), low == 0 or @span(low - 1).end <= at
    invariant high == @size() or @span(high).end > at

    middle = (low + high) >> 1
    if @span(middle).end <= at { low = middle + 1 } else { high = middle }
  }

  low
}

pub inline fn Region.starts_before(self, i: Int, at: Int) -> Bool {
  i < @size() and @span(i).start < at
}

// The number of borders at or before a place. It's odd inside a span.
pub spec fn passed(borders: [u32], at: Int) -> Int { borders.count(border => border <= at) }

pub proof fn odd_is_inside(borders: [u32], at: Int) {
  require borders.size % 2 == 0, are_rising(borders)
  claim spans_have(borders, at) == (passed(borders, at) % 2 == 1)

  count = passed(borders, at)
  passed_come_first(borders, at)
  if count % 2 == 1 {
    prove borders[2 * (count / 2)] <= at < borders[2 * (count / 2) + 1]
  }
}

proof fn passed_come_first(borders: [u32], at: Int) {
  require are_rising(borders)
  claim 0 <= passed(borders, at) <= borders.size
  claim every i, border in borders { (border <= at) == (i < passed(borders, at)) }

  if borders.last() is some(last) { passed_come_first(borders[..borders.size - 1], at) }
}

// Each gap has to lie within a span, with some of that on both sides.
pub fn Region.without(self, gaps: Region) -> Region {
  claim every at: Int {
    spans_have(result.borders, at) == (spans_have(@borders, at) != spans_have(gaps.borders, at))
  }

  var borders = List.filled(@borders.size + gaps.borders.size, u32(0)), copied = 0
  for i in 0..gaps.size() {
    invariant is_merge(borders[..copied + 2 * i], @borders[..copied], gaps.borders[..2 * i])

    gap = gaps.span(i)
    while @borders[copied] < gap.start {
      invariant is_merge(borders[..copied + 2 * i], @borders[..copied], gaps.borders[..2 * i])

      borders[copied + 2 * i] = @borders[copied]
      copied += 1
    }

    spec before = borders[..copied + 2 * i]
    borders[copied + 2 * i] = gap.start
    borders[copied + 2 * i + 1] = gap.end
    prove borders[..copied + 2 * i + 2] == before + [gap.start, gap.end]
  }

  borders[copied + gaps.borders.size..].copy_from(@borders[copied..])
  prove is_merge(borders, @borders, gaps.borders)
  rest = Region(borders)
  prove every at: Int {
    spans_have(rest.borders, at) == (spans_have(@borders, at) != spans_have(gaps.borders, at))
  } by {
    odd_is_inside(@borders, at)
  }

  rest
}

spec fn is_merge(merged: [u32], a: [u32], b: [u32]) -> Bool {
  every at: Int { passed(merged, at) == passed(a, at) + passed(b, at) }
}

// The pixels that are in both.
pub fn Region.intersection(self, other: Region) -> Region {
  claim is_mix(result, self, other, :both)

  combined(self, other, :both)
}

pub fn Region.union(self, other: Region) -> Region {
  claim is_mix(result, self, other, :either)

  combined(self, other, :either)
}

// The pixels that aren't in the other. Unlike `without`, it takes any region.
pub fn Region.difference(self, other: Region) -> Region {
  claim is_mix(result, self, other, :only_first)

  combined(self, other, :only_first)
}

pub type Mix = both | either | only_first

pub inline fn Mix.keeps(self, is_in_first: Bool, is_in_second: Bool) -> Bool {
  match self {
    :both => is_in_first and is_in_second
    :either => is_in_first or is_in_second
    :only_first => is_in_first and not is_in_second
  }
}

pub spec fn is_mix(mixed: Region, a: Region, b: Region, mix: Mix) -> Bool {
  every at: Int {
    spans_have(mixed.borders, at) == mix.keeps(spans_have(a.borders, at), spans_have(b.borders, at))
  }
}

inline fn combined(a: Region, b: Region, mix: Mix) -> Region {
  claim is_mix(result, a, b, mix)

  var borders = List<u32>(), i: Size = 0, j: Size = 0
  while i < a.borders.size or j < b.borders.size {
    invariant i <= a.borders.size, j <= b.borders.size
    invariant every place: Int {
      (passed(borders, place) % 2 == 1)
        == mix.keeps(passed(a.borders[..i], place) % 2 == 1, passed(b.borders[..j], place) % 2 == 1)
    }

    invariant (borders.size % 2 == 1) == mix.keeps(i % 2 == 1, j % 2 == 1)
    invariant i == 0 or j == b.borders.size or a.borders[i - 1] < b.borders[j]
    invariant j == 0 or i == a.borders.size or b.borders[j - 1] < a.borders[i]
    invariant every border in borders {
      (i == a.borders.size or border < a.borders[i])
        and (j == b.borders.size or border < b.borders[j])
    }

    at = min(a.borders.get(i) else u32.max_value(), b.borders.get(j) else u32.max_value())
    (i, j) = (i + Int(a.borders.get(i) == at), j + Int(b.borders.get(j) == at))
    if mix.keeps(i % 2 == 1, j % 2 == 1) != (borders.size % 2 == 1) { borders.push(at) }
  }

  mixed = Region(borders)
  prove every at: Int {
    spans_have(mixed.borders, at) == mix.keeps(spans_have(a.borders, at), spans_have(b.borders, at))
  } by {
    odd_is_inside(a.borders, at)
  }

  mixed
}

pub spec fn is_in_any(spans: [Span], at: Int) -> Bool {
  any span in spans { span.start <= at < span.end }
}

// The pixels of some spans, which may overlap and be in any order.
pub fn Region.of_spans(take spans: List<Span>) -> Region {
  claim every at: Int {
    if spans_have(result.borders, at) { is_in_any(old spans, at) }
  }

  spans.sort_by_int(span => span.start)
  var borders = List<u32>()
  for span in spans {
    invariant borders.size % 2 == 0,
      every at: Int {
        if spans_have(borders, at) { is_in_any(spans, at) }
      }

    if edit borders.last() is some(end) and end >= span.start {
      end = max(end, span.end)
    } else {
      borders.push(span.start)
      borders.push(span.end)
    }
  }

  Region(borders)
}
