// What may still be hollow in a tile, which is 32 rows of a group of 16 layers.
//
// A tile is a list of cells, from left to right. Within a cell's columns each row of each layer has
// at most one span, so narrowing them all takes a few vector instructions.
import masks
import cpu/simd512
import ./discs { Lanes, Pushes, Flank, group_size, lane_count }
import ./region { row_step, spans_have }

// Columns from `start` up to but not including `end`.
pub data Columns { start: u16, end: u16 }

pub spec fn is_among(all: [Columns], x: Int) -> Bool {
  opaque
  any columns in all { columns.start <= x < columns.end }
}

pub const left = 0
pub const right = 1

const last_border = u16.max_value()

// The insets say how far in each span is from the left and the right of the widest screen.
data Cell { start: u16, end: u16, insets: Box<[Pushes; 2]> }

spec fn Cell.has(self, j: Int, k: Int, x: Int) -> Bool {
  0 <= j < group_size
    and 0 <= k < lane_count
    and @start <= x < @end
    and @insets.value[left][j][k] <= x < last_border - @insets.value[right][j][k]
}

spec fn cells_have(cells: [Cell], j: Int, k: Int, x: Int) -> Bool {
  opaque
  any cell in cells { cell.has(j, k, x) }
}

spec fn are_in_order(cells: [Cell]) -> Bool {
  every i, cell in cells {
    cell.start < cell.end and every h in 0..i { cells[h].end <= cell.start }
  }
}

pub type Tile { cells: List<Cell> }
  claim are_in_order(@cells)

// Whether a column of row k, in layer j, may still be hollow.
pub spec fn Tile.has(self, j: Int, k: Int, x: Int) -> Bool { cells_have(@cells, j, k, x) }

pub fn Tile.new(open: [Columns]) -> Tile {
  var cells = List<Cell>()
  for Columns { start, end } in open {
    if start >= end or start < (cells.last()?.end else 0) {
      panic("a tile's columns are out of order")
    }

    cells.push(Cell { start, end, insets: Box.of([[[0; lane_count]; group_size]; 2]) })
  }

  Tile { cells }
}

pub inline fn Tile.is_empty(self) -> Bool { @cells.is_empty() }

pub fn Tile.add_columns(self, edit all: List<Columns>) {
  claim every x: Int {
    if is_among(old all, x) { is_among(all, x) }
  }

  claim every j: Int, k: Int, x: Int {
    if @has(j, k, x) { is_among(all, x) }
  }

  for cell in @cells { all.push(Columns { start: cell.start, end: cell.end }) }
}

// The index of the first cell that ends after a column. Most tiles have only a few.
inline fn first_past(cells: [Cell], x: u16) -> Size {
  proved require are_in_order(cells)
  claim result <= cells.size, every i, cell in cells { (i < result) == (cell.end <= x) }

  if cells.size > 8 { return cells.partition_point(cell => cell.end <= x) }
  var at: Size = 0
  for i in 0..8 {
    if i == cells.size or cells[i].end > x { break }
    at += 1
  }

  at
}

pub inline fn Tile.meets(self, stretch: Columns) -> Bool {
  claim result
    or every j: Int, k: Int, x: Int { not (@has(j, k, x) and stretch.start <= x < stretch.end) }

  @cells.get(first_past(@cells, stretch.start)) is some(cell) and cell.start < stretch.end
}

// What a stretch's flanks do to the rows around it. `most` has a push for each flank that's enough
// for any of them, and a push of 0 leaves a span `reach` from the side.
pub data Squeeze { stretch: Columns, most: [u16; 2], reach: u16 }

pub spec fn Squeeze.spares(self, flanks: [Flank; 2], j: Int, dy: Int, x: Int) -> Bool {
  not @stretch.start <= x < @stretch.end
    or x - @reach >= min(flanks[left].pushed(j, dy), @most[left])
      and last_border - 1 - x - @reach >= min(flanks[right].pushed(j, dy), @most[right])
}

// The tile's first row is dy rows after the flanks'.
pub inline fn Tile.narrow(edit self, squeeze: Squeeze, flanks: [Flank; 2], dy: Int) {
  require squeeze.stretch.start < squeeze.stretch.end
  claim every j: Int, k: Int, x: Int {
    if @has(j, k, x) {
      (old self).has(j, k, x) and squeeze.spares(flanks, j, dy + k, x)
    }
  }

  Squeeze { stretch, most, reach } = squeeze
  var at = first_past(@cells, stretch.start)
  while at < @cells.size and @cells[at].start < stretch.end {
    invariant every i in at..@cells.size { @cells[i].end > stretch.start }
    invariant every cell in @cells { is_within(cell, old @cells) }
    invariant every i in 0..at { is_spared(@cells[i], squeeze, flanks, dy) }

    (start, end) = (@cells[at].start, @cells[at].end)
    is_left_pushed = most[left] > max(start, stretch.start) - reach
    is_right_pushed = most[right] > last_border - min(end, stretch.end) - reach
    if is_left_pushed or is_right_pushed {
      if start < stretch.start {
        cut(edit @cells, at, stretch.start)
        at += 1
      }

      if end > stretch.end { cut(edit @cells, at, stretch.end) }
      if is_left_pushed { @cells[at].narrow(left, flanks[left], dy, reach) }
      if is_right_pushed { @cells[at].narrow(right, flanks[right], dy, reach) }
    }

    at += 1
  }
}

spec fn is_within(cell: Cell, cells: [Cell]) -> Bool {
  every j: Int, k: Int, x: Int {
    if cell.has(j, k, x) { cells_have(cells, j, k, x) }
  }
}

spec fn is_spared(cell: Cell, squeeze: Squeeze, flanks: [Flank; 2], dy: Int) -> Bool {
  every j: Int, k: Int, x: Int {
    if cell.has(j, k, x) { squeeze.spares(flanks, j, dy + k, x) }
  }
}

// Cuts a cell in two at a column inside it.
fn cut(edit cells: List<Cell>, at: Size, x: u16) {
  require at < cells.size
  proved require are_in_order(cells), cells[at].start < x < cells[at].end
  claim are_in_order(cells), cells.size == (old cells).size + 1
  claim cells[at] == Cell { ..(old cells)[at], end: x },
    cells[at + 1] == Cell { ..(old cells)[at], start: x }
  claim every i in 0..at { cells[i] == (old cells)[i] }
  claim every i in at + 2..cells.size { cells[i] == (old cells)[i - 1] }

  cells.insert(at + 1, Cell { ..cells[at], start: x })
  cells[at].end = x
}

inline fn Cell.narrow(edit self, side: Int, flank: Flank, dy: Int, reach: u16) {
  require 0 <= side <= 1
  claim @start == old @start,
    @end == old @end,
    @insets.value[1 - side] == (old @insets).value[1 - side]
  claim every j in 0..group_size {
    every k in 0..lane_count {
      @insets.value[side][j][k]
        == max((old @insets).value[side][j][k], min(flank.pushed(j, dy + k) + reach, last_border))
    }
  }

  edit ours = @insets.value[side]
  for j in 0..group_size {
    var lanes = flank.pushes_from(j, dy)
    for k in 0..lane_count { lanes[k] = max(ours[j][k], lanes[k].saturating_add(reach)) }

    ours[j] = lanes
  }
}

// Shrinks each cell to the spans that it has left, drops it if there are none, and joins it to the
// one before if their spans allow.
pub simd fn Tile.tidy(edit self) {
  claim every j: Int, k: Int, x: Int {
    if @has(j, k, x) { (old self).has(j, k, x) }
  }

  simd512.enable()
  var kept = List<Cell>()
  for i, each in replace(edit @cells, []) {
    invariant are_in_order(kept),
      kept.size == 0 or i > 0 and kept[kept.size - 1].end <= (old @cells)[i - 1].end

    var cell = each
    if not cell.shrink() { continue }
    if edit kept.last() is some(last) and last.can_join(cell) {
      last.join(cell)
    } else {
      kept.push(cell)
    }
  }

  @cells = kept
}

const gone = last_border

// Each span is within the cell's columns, and both insets are `gone` where there's no span.
spec fn Cell.is_shrunk(self) -> Bool {
  every j in 0..group_size {
    every k in 0..lane_count {
      is_span_in(@insets.value[left][j][k], @insets.value[right][j][k], @start, last_border - @end)
    }
  }
}

spec fn is_span_in(from_left: Int, from_right: Int, least_left: Int, least_right: Int) -> Bool {
  from_left == gone and from_right == gone
    or from_left >= least_left
      and from_right >= least_right
      and from_left + from_right < last_border
}

// Returns whether it has any span.
inline fn Cell.shrink(edit self) -> Bool {
  claim if result { @is_shrunk() and old @start <= @start < @end <= old @end }
  claim if result {
    every j: Int, k: Int, x: Int {
      if @has(j, k, x) { (old self).has(j, k, x) }
    }
  }

  (to_start, to_end) = (@start, last_border - @end)
  edit insets = @insets.value
  var least_starts: Lanes = [gone; lane_count], least_ends: Lanes = [gone; lane_count]
  for j in 0..group_size {
    invariant every h in j..group_size {
      insets[left][h] == (old @insets).value[left][h]
        and insets[right][h] == (old @insets).value[right][h]
    }

    invariant every k in 0..lane_count {
      is_span_in(least_starts[k], least_ends[k], to_start, to_end)
    }

    invariant every h in 0..j {
      every k in 0..lane_count {
        is_span_in(insets[left][h][k], insets[right][h][k], least_starts[k], least_ends[k])
          and insets[left][h][k] >= (old @insets).value[left][h][k]
          and insets[right][h][k] >= (old @insets).value[right][h][k]
      }
    }

    var starts: Lanes = [0; lane_count], ends: Lanes = [0; lane_count]
    for k in 0..lane_count {
      (start, end) = (max(insets[left][j][k], to_start), max(insets[right][j][k], to_end))
      is_empty = start.saturating_add(end) == last_border
      (starts[k], ends[k]) =
        (if is_empty { gone } else { start }, if is_empty { gone } else { end })
    }

    for k in 0..lane_count { least_starts[k] = min(least_starts[k], starts[k]) }
    for k in 0..lane_count { least_ends[k] = min(least_ends[k], ends[k]) }
    (insets[left][j], insets[right][j]) = (starts, ends)
  }

  (start, end) = (least(least_starts), least(least_ends))
  (@start, @end) = (start, last_border - end)
  start != gone
}

inline fn least(lanes: Lanes) -> u16 {
  claim every lane in lanes { result <= lane }
  claim result == gone or any lane in lanes { result == lane }

  var low = gone
  for k in 0..lane_count { low = min(low, lanes[k]) }
  low
}

inline fn Cell.can_join(self, next: Cell) -> Bool {
  claim if result {
    @end == next.start and every j in 0..group_size {
      every k in 0..lane_count {
        not is_gap(@insets.value[right][j][k], next.insets.value[left][j][k])
      }
    }
  }

  if @end != next.start { return false }
  var clashes = u32(0)
  for j in 0..group_size {
    (ends, starts) = (@insets.value[right][j], next.insets.value[left][j])
    clashes = max(clashes, masks.bitmask_x32(k => is_gap(ends[k], starts[k])))
  }

  clashes == 0
}

// Whether a row has a span in each of two cells, and they don't touch.
inline fn is_gap(end: u16, start: u16) -> Bool {
  max(end, start) != gone and end != last_border - start
}

inline fn Cell.join(edit self, next: Cell) {
  proved require @is_shrunk(),
    next.is_shrunk(),
    @start < @end,
    @end == next.start,
    next.start < next.end
  proved require every j in 0..group_size {
    every k in 0..lane_count {
      not is_gap(@insets.value[right][j][k], next.insets.value[left][j][k])
    }
  }

  claim @is_shrunk(), @start == old @start, @end == next.end
  claim every j: Int, k: Int, x: Int {
    if @has(j, k, x) { (old self).has(j, k, x) or next.has(j, k, x) }
  }

  keep_least(edit @insets.value[left], next.insets.value[left])
  keep_least(edit @insets.value[right], next.insets.value[right])
  @end = next.end
}

inline fn keep_least(edit ours: Pushes, theirs: Pushes) {
  claim every j in 0..group_size {
    every k in 0..lane_count { ours[j][k] == min((old ours)[j][k], theirs[j][k]) }
  }

  for j in 0..group_size {
    var lanes: Lanes = [0; lane_count]
    for k in 0..lane_count { lanes[k] = min(ours[j][k], theirs[j][k]) }
    ours[j] = lanes
  }
}

// Adds the spans of one row to a layer's borders.
pub inline fn Tile.add_row(self, j: Size, y: Size, edit borders: List<u32>) {
  proved require borders.size % 2 == 0
  claim borders.size % 2 == 0
  claim every at: Int {
    if spans_have(borders, at) {
      spans_have(old borders, at)
        or at / row_step == y and at >= 0 and @has(j, y % lane_count, at % row_step)
    }
  }

  for cell in @cells {
    start = max(cell.insets.value[left][j][y % lane_count], cell.start)
    end = min(last_border - cell.insets.value[right][j][y % lane_count], cell.end)

    if start < end {
      region.add_span(edit borders, region.place(start, y), region.place(end, y))
    }
  }
}
