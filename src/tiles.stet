// What may still be cavity in a tile, which is 32 rows of a group of 16 layers.
//
// A tile is a list of cells, from left to right. Within a cell's columns each row of each layer has
// at most one span, so narrowing them all takes a few vector instructions.
import masks
import cpu/simd512
import ./discs { Lanes, group_size, lane_count }
import ./region

// It has the columns from `start` up to but not including `end`.
pub data Cell { start: u16, end: u16, slot: u32 }

pub type Tile = List<Cell>

pub const left = 0
pub const right = 1

// How far each span of a cell has been pushed in from the left and from the right.
type Pushes = [[Lanes; group_size]; 2]

// The pushes of every tile's cells. A push of 0 leaves a span `reach` from the side of the widest
// screen.
pub type Pool { reach: u16, slots: List<Pushes> = [], free: List<u32> = [] }

pub fn Pool.new(reach: u16) -> Pool { Pool { reach } }

// The push that takes a span's side to a column.
pub inline fn Pool.push_to(self, side: Int, x: u16) -> u16 {
  (if side == left { x } else { u16.max_value() - x }) - @reach
}

inline fn Pool.column(self, side: Int, push: u16) -> u16 {
  if side == left { push + @reach } else { u16.max_value() - @reach - push }
}

// Two pushes that add up to this leave nothing between them.
inline fn Pool.room(self) -> u16 { u16.max_value() - 2 * @reach }

pub fn Pool.new_cell(edit self, start: u16, end: u16) -> Cell {
  slot = @take_slot()
  @slots[slot] = [[[0; lane_count]; group_size]; 2]
  Cell { start, end, slot }
}

fn Pool.take_slot(edit self) -> u32 {
  if @free.pop() is some(slot) { return slot }
  @slots.push([[[0; lane_count]; group_size]; 2])
  u32(@slots.size - 1)
}

pub fn Pool.release(edit self, tile: [Cell]) {
  for cell in tile { @free.push(cell.slot) }
}

// Cuts a cell in two at a column inside it.
pub fn Pool.cut(edit self, edit tile: Tile, i: Int, x: u16) {
  slot = @take_slot()
  @slots[slot] = @slots[tile[i].slot]
  tile.insert(i + 1, Cell { start: x, end: tile[i].end, slot })
  tile[i].end = x
}

pub inline fn Pool.narrow(edit self, cell: Cell, side: Int, pushes: [Lanes; group_size]) {
  edit ours = @slots[cell.slot][side]
  for j in 0..group_size {
    var lanes: Lanes = [0; lane_count]
    for k in 0..lane_count { lanes[k] = max(ours[j][k], pushes[j][k]) }
    ours[j] = lanes
  }
}

// Shrinks each cell to the spans that it has left, drops it if there are none, and joins it to the
// one before if their spans allow.
pub simd fn Pool.tidy(edit self, edit tile: Tile) {
  simd512.enable()
  var kept = 0
  for i in 0..tile.size {
    slot = tile[i].slot
    cell = @shrink(tile[i]) else {
      @free.push(slot)
      continue
    }

    if kept > 0 and tile[kept - 1].end == cell.start and @join(tile[kept - 1].slot, slot) {
      tile[kept - 1].end = cell.end
      @free.push(slot)
    } else {
      tile[kept] = cell
      kept += 1
    }
  }

  tile.truncate(kept)
}

const gone = u16.max_value()

// It pushes each span within the cell's columns, and leaves both pushes `gone` where there's no
// span.
inline fn Pool.shrink(edit self, cell: Cell) -> Cell? {
  (to_start, to_end, room) = (@push_to(left, cell.start), @push_to(right, cell.end), @room())
  edit pushes = @slots[cell.slot]
  var least_starts: Lanes = [gone; lane_count], least_ends: Lanes = [gone; lane_count]
  for j in 0..group_size {
    var starts: Lanes = [0; lane_count], ends: Lanes = [0; lane_count]
    for k in 0..lane_count {
      (start, end) = (max(pushes[left][j][k], to_start), max(pushes[right][j][k], to_end))
      is_empty = start.saturating_add(end) >= room
      (starts[k], ends[k]) =
        (if is_empty { gone } else { start }, if is_empty { gone } else { end })
      (least_starts[k], least_ends[k]) =
        (min(least_starts[k], starts[k]), min(least_ends[k], ends[k]))
    }

    (pushes[left][j], pushes[right][j]) = (starts, ends)
  }

  var start = gone, end = gone
  for k in 0..lane_count { start = min(start, least_starts[k]) }
  for k in 0..lane_count { end = min(end, least_ends[k]) }
  if start == gone { return none }
  Cell { start: @column(left, start), end: @column(right, end), slot: cell.slot }
}

// Both cells have been shrunk. It returns false if any row has a span in each, and they don't
// touch.
inline fn Pool.join(edit self, first: u32, second: u32) -> Bool {
  room = @room()
  var clashes = u32(0)
  for j in 0..group_size {
    (ends, starts) = (@slots[first][right][j], @slots[second][left][j])
    clashes |= masks.bitmask_x32(
      k => max(ends[k], starts[k]) != gone and ends[k].saturating_add(starts[k]) != room
    )
  }

  if clashes != 0 { return false }
  for side in [left, right] {
    for j in 0..group_size {
      var lanes: Lanes = [0; lane_count]
      for k in 0..lane_count {
        lanes[k] = min(@slots[first][side][j][k], @slots[second][side][j][k])
      }

      @slots[first][side][j] = lanes
    }
  }

  true
}

// Adds the spans of one row of a tidy tile to a layer's borders.
pub inline fn Pool.add_row(self, tile: [Cell], layer: Int, y: Int, edit borders: List<u32>) {
  for cell in tile {
    pushes = @slots[cell.slot]
    (from_left, from_right) =
      (pushes[left][layer][y % lane_count], pushes[right][layer][y % lane_count])
    if from_left == gone { continue }
    start = region.place(@column(left, from_left), y)
    if borders.last() == start { borders.pop() } else { borders.push(start) }
    borders.push(region.place(@column(right, from_right), y))
  }
}
