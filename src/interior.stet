// Keeps the pixels' middles that are inside some solids, to tell if a triangle comes near any
// other.
import ./rows { Rows }

// A column, a row and a layer. The pixels' middles are at whole numbers.
pub type Spot = [F64; 3]

// The middles from `low` to `high`, including both.
pub data Window { low: [Int; 3], high: [Int; 3] }

pub fn Window.of_layers(first: Int, last: Int) -> Window {
  Window {
    low: [Int.min_value(), Int.min_value(), first],
    high: [Int.max_value(), Int.max_value(), last],
  }
}

// The part of this window that some spots lie in, out to the next middle on every side.
pub inline fn Window.around(self, spots: [Spot]) -> Window {
  var near = self
  for axis in 0..3 {
    var least = F64.infinity(), most = -F64.infinity()
    for spot in spots {
      (least, most) = (min(least, spot[axis]), max(most, spot[axis]))
    }

    near.low[axis] = max(@low[axis], middle_from(least) - 1)
    near.high[axis] = min(@high[axis], middle_from(most))
  }

  near
}

// The first middle that's at or past a spot.
pub inline fn middle_from(at: F64) -> Int {
  at.ceil().to_int() else panic("the model fits the screen")
}

inline fn Window.length(self, axis: Int) -> Int { @high[axis] - @low[axis] }

// The columns from `start` up to but not including `end`.
data Span { start: u32, end: u32 }

// It has the rows of each layer of `bounds` in turn. A row's spans are in order, and don't touch.
pub type Interior { bounds: Window, spans: Rows<Span> = Rows.new() }

pub fn Interior.new(bounds: Window) -> Interior { Interior { bounds } }

inline fn Interior.index_of(self, y: Int, layer: Int) -> Int {
  (layer - @bounds.low[2]) * (@bounds.length(1) + 1) + y - @bounds.low[1]
}

// Spans have to be added in order.
pub inline fn Interior.add(edit self, start: u32, end: u32, y: Int, layer: Int) {
  @spans.end_rows_to(@index_of(y, layer))
  if edit @spans.last_in_row() is some(last) and last.end == start {
    last.end = end
  } else {
    @spans.push(Span { start, end })
  }
}

// Call this after the last span.
pub fn Interior.finish(edit self) {
  @spans.end_rows_to(@index_of(@bounds.high[1], @bounds.high[2]) + 1)
}

fn Interior.has_all(self, window: Window) -> Bool {
  for layer in window.low[2]..=window.high[2] {
    for y in window.low[1]..=window.high[1] {
      row = @spans.row(@index_of(y, layer))
      span = row.get(row.partition_point(each => each.end <= window.high[0])) else return false
      if span.start > window.low[0] { return false }
    }
  }

  true
}

// Whether the eight middles around each point of a triangle are all inside, as far as the bounds
// go.
pub fn Interior.surrounds(self, corners: [Spot; 3]) -> Bool { @surrounds_in(corners, @bounds) }

// A window around a sloping outline has middles that are far from it, so it's halved until it's
// all inside, or is only one step across the rows and the layers.
fn Interior.surrounds_in(self, outline: [Spot], window: Window) -> Bool {
  if @has_all(window.around(outline)) { return true }
  part = window.clipped(window.clipped(outline, 1), 2)
  if part.is_empty() { return true }

  near = window.around(part)
  axis = if near.length(1) > near.length(2) { 1 } else { 2 }
  if near.length(axis) <= 1 { return @has_all(near) }

  var before = copy near, after = copy near
  before.high[axis] = near.low[axis] + near.length(axis) / 2
  after.low[axis] = before.high[axis]
  @surrounds_in(part, before) and @surrounds_in(part, after)
}

// The part of a convex outline that's within the window along one axis.
fn Window.clipped(self, outline: [Spot], axis: Int) -> List<Spot> {
  beyond(beyond(outline, axis, F64(@low[axis]), 1.0), axis, F64(@high[axis]), -1.0)
}

// The part that's on a plane, or on the side of it that `direction` gives.
fn beyond(outline: [Spot], axis: Int, plane: F64, direction: F64) -> List<Spot> {
  var kept = List<Spot>()
  for i, from in outline {
    to = outline[(i + 1) % outline.size]
    if (from[axis] - plane) * direction >= 0.0 { kept.push(from) }
    if min(from[axis], to[axis]) < plane < max(from[axis], to[axis]) {
      share = (plane - from[axis]) / (to[axis] - from[axis])
      var crossing = from
      for other in 0..3 { crossing[other] += (to[other] - from[other]) * share }
      crossing[axis] = plane
      kept.push(crossing)
    }
  }

  kept
}
