// Keeps the pixels' middles that are inside some solids, to tell if a triangle comes near any
// other.
import ./rows { Rows }

// A column, a row and a layer. The pixels' middles are at whole numbers.
pub type Spot = [F64; 3]

// The middles from `low` to `high`, including both.
pub data Window { low: [Int; 3], high: [Int; 3] }

pub fn Window.of_layers(first: Int, last: Int) -> Window {
  Window {
    low: [Int.min_value(), Int.min_value(), first],
    high: [Int.max_value(), Int.max_value(), last],
  }
}

// The part of this window that some spots lie in, out to the next middle on every side, and then a
// margin of more.
pub inline fn Window.around(self, spots: [Spot], margin: Int = 0) -> Window {
  var near = self
  for axis in 0..3 {
    var least = F64.infinity(), most = -F64.infinity()
    for spot in spots {
      (least, most) = (min(least, spot[axis]), max(most, spot[axis]))
    }

    near.low[axis] = max(@low[axis], middle_from(least) - 1 - margin)
    near.high[axis] = min(@high[axis], middle_from(most) + margin)
  }

  near
}

// The first middle that's at or past a spot.
pub inline fn middle_from(at: F64) -> Int {
  at.ceil().to_int() else panic("the model fits the screen")
}

inline fn Window.length(self, axis: Int) -> Int { @high[axis] - @low[axis] }

// The columns from `start` up to but not including `end`.
pub data Span { start: u32, end: u32 }

// The middles that are inside, for blocks of rows and layers. A block has just the columns that are
// inside on all of its rows and layers, as spans that are in order and don't touch.
type Grid { rows: Int, layers: Int, spans: Rows<Span> = Rows.new() }

inline fn Grid.block(self, y: Int, layer: Int) -> [Span] { @spans.row(layer * @rows + y) }

// Joins the blocks in pairs, along the rows if `y_bits` is 1, or the layers if `layer_bits` is.
fn Grid.halved(self, y_bits: Int, layer_bits: Int) -> Grid {
  var half = Grid { rows: (@rows + y_bits) >> y_bits, layers: (@layers + layer_bits) >> layer_bits }
  for layer in 0..@layers by 1 << layer_bits {
    for y in 0..@rows by 1 << y_bits {
      next = @block(min(y + y_bits, @rows - 1), min(layer + layer_bits, @layers - 1))
      add_overlaps(@block(y, layer), next, edit half.spans)
      half.spans.end_row()
    }
  }

  half
}

inline fn add_overlaps(a: [Span], b: [Span], edit overlaps: Rows<Span>) {
  var i: Size = 0, j: Size = 0
  while i < a.size and j < b.size {
    both = Span { start: max(a[i].start, b[j].start), end: min(a[i].end, b[j].end) }
    if both.start < both.end { overlaps.push(both) }
    (i, j) = (i + Int(a[i].end == both.end), j + Int(b[j].end == both.end))
  }
}

// A span of middles that are inside.
pub data Run { span: Span, y: i32, layer: Int }

// The blocks of `grids[j][i]` have 2^j layers and 2^i rows. So a window of any size or shape is
// covered by a few blocks, and a long triangle costs little more than a short one.
pub type Interior {
  bounds: Window,
  grid_rows: List<Size>,  // The row of the finest grid that stands for each row of the bounds.
  grids: List<List<Grid>>,
  rounded: Map<[[Int; 3]; 3], Bool> = Map(),  // What `surrounds_roughly` has found.
}

// The runs are within the bounds' rows and layers, and in order.
pub fn Interior.new(bounds: Window, runs: [Run]) -> Interior {
  grid_rows = grid_rows_for(bounds, runs)
  var finest = Grid { rows: grid_rows[bounds.length(1)] + 1, layers: bounds.length(2) + 1 }
  for Run { span, y, layer } in runs {
    finest.spans.end_rows_to((layer - bounds.low[2]) * finest.rows + grid_rows[y - bounds.low[1]])
    if edit finest.spans.last_in_row() is some(last) and last.end == span.start {
      last.end = span.end
    } else {
      finest.spans.push(span)
    }
  }

  finest.spans.end_rows_to(finest.rows * finest.layers)
  (row_levels, layer_levels) = (level_for(finest.rows - 1), level_for(finest.layers - 1))
  var grids: List<List<Grid>> = [[finest]]
  for j in 0..layer_levels { grids.push([grids[j][0].halved(0, 1)]) }
  for edit same_layers in grids {
    for i in 0..row_levels { same_layers.push(same_layers[i].halved(1, 0)) }
  }

  Interior { bounds, grid_rows, grids }
}

// Most of the rows around a slender model are empty, so one row stands for each stretch of those.
fn grid_rows_for(bounds: Window, runs: [Run]) -> List<Size> {
  var is_used = List.filled(bounds.length(1) + 1, false), rows: List<Size> = [0]
  for run in runs { is_used[run.y - bounds.low[1]] = true }
  for y in 1..is_used.size { rows.push(rows[y - 1] + Int(is_used[y - 1] or is_used[y])) }
  rows
}

// Five blocks of this level cover a length. Up to three steps, they're single middles.
inline fn level_for(length: Int) -> Int { (length >> 2).bit_width() }

// Whether the blocks that cover a window are inside along all of its columns. They may reach beyond
// its rows and layers, unless it's only a few steps across those.
fn Interior.has_all(self, window: Window) -> Bool {
  top = @grid_rows[window.low[1] - @bounds.low[1]]
  bottom = @grid_rows[window.high[1] - @bounds.low[1]]
  (first, last) = (window.low[2] - @bounds.low[2], window.high[2] - @bounds.low[2])
  (i, j) = (level_for(bottom - top), level_for(last - first))
  for layer in (first >> j)..=(last >> j) {
    for y in (top >> i)..=(bottom >> i) {
      row = @grids[j][i].block(y, layer)
      span = row.get(row.partition_point(each => each.end <= window.high[0])) else return false
      if span.start > window.low[0] { return false }
    }
  }

  true
}

// Whether the eight middles around each point of a triangle are all inside, as far as the bounds
// go.
pub fn Interior.surrounds(edit self, corners: [Spot; 3]) -> Bool {
  @has_all(@bounds.around(corners))
    or @surrounds_roughly(corners)
    or @surrounds_in(corners, @bounds, 0)
}

// A sliver along a slanting wall has to be followed in many steps, and a finely divided pipe has
// thousands of them side by side. So its corners are moved to the nearest even middles, which is a
// step at most, and if that triangle has a step to spare, it answers for all that round to it.
fn Interior.surrounds_roughly(edit self, corners: [Spot; 3]) -> Bool {
  var key = [[0; 3]; 3], moved = copy corners
  for i in 0..3 {
    for axis in 0..3 {
      key[i][axis] = 2 * middle_from((corners[i][axis] - 1.0) / 2.0)
      moved[i][axis] = F64(key[i][axis])
    }
  }

  // A wider triangle would only be followed twice.
  is_sliver = key[0] == key[1] or key[1] == key[2] or key[2] == key[0]
  if not is_sliver { return false }
  if @rounded.get(key) is some(known) { return known }

  is_surrounded = @surrounds_in(moved, @bounds, 1)
  @rounded[key] = is_surrounded
  is_surrounded
}

// A window around a sloping outline has middles that are far from it, so it's halved until it's
// all inside, or is only one step across the rows and the layers.
fn Interior.surrounds_in(self, outline: [Spot], window: Window, margin: Int) -> Bool {
  if @has_all(window.around(outline, margin)) { return true }
  part = window.clipped(window.clipped(outline, 1, margin), 2, margin)
  if part.is_empty() { return true }

  near = window.around(part, margin)
  axis = if near.length(1) > near.length(2) { 1 } else { 2 }
  if near.length(axis) <= 1 { return @has_all(near) }

  var before = copy near, after = copy near
  before.high[axis] = near.low[axis] + near.length(axis) / 2
  after.low[axis] = before.high[axis]
  @surrounds_in(part, before, margin) and @surrounds_in(part, after, margin)
}

// The part of a convex outline that's within a margin of the window along one axis.
fn Window.clipped(self, outline: [Spot], axis: Int, margin: Int) -> List<Spot> {
  (low, high) = (F64(@low[axis] - margin), F64(@high[axis] + margin))
  beyond(beyond(outline, axis, low, 1.0), axis, high, -1.0)
}

// The part that's on a plane, or on the side of it that `direction` gives.
fn beyond(outline: [Spot], axis: Int, plane: F64, direction: F64) -> List<Spot> {
  var kept = List<Spot>()
  for i, from in outline {
    to = outline[(i + 1) % outline.size]
    if (from[axis] - plane) * direction >= 0.0 { kept.push(from) }
    if min(from[axis], to[axis]) < plane < max(from[axis], to[axis]) {
      share = (plane - from[axis]) / (to[axis] - from[axis])
      var crossing = from
      for other in 0..3 { crossing[other] += (to[other] - from[other]) * share }
      crossing[axis] = plane
      kept.push(crossing)
    }
  }

  kept
}
