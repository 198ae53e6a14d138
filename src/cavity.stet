// Finds the pixels of some layers that can be removed: those whose whole ball is solid.
//
// It never visits a pixel. The ball is a stack of upright discs, one for each row that it reaches,
// and a pixel can be removed if every disc of its ball fits, each in its own row. So each row of
// the screen is followed through the layers, and where its discs fit narrows the cavity in the rows
// around it.
//
// A row is taken a stretch at a time. A stretch is a range of columns that meets at most one solid
// span in each layer, so it has just a left wall and a right one.
import cpu/simd512
import ./ball { Ball }
import ./discs { Discs, Lanes, Wall, group_size, lane_count }
import ./region { Region }
import ./tiles { Pool, Tile, left, right }

// Columns from `start` up to but not including `end`.
data Columns { start: u16, end: u16 }

// The window has the solid parts of the layers, and of as many below and above as the ball reaches.
pub fn find(window: [Frozen<Region>], shape: Discs, width: u16) -> List<Region> {
  require window.size > 2 * shape.ball.layers()

  (depth, rows) = (shape.ball.layers(), shape.ball.rows())
  var top = 1 << 16, bottom = 0
  for layer in window[depth..window.size - depth] {
    if layer.borders.first() is some(first) and layer.borders.last() is some(last) {
      (top, bottom) = (min(top, region.row(first)), max(bottom, region.row(last) + 1))
    }
  }

  var search = Search(window, shape, width, top + rows, bottom - rows)
  if top + rows < bottom - rows {
    for y in top..bottom by lane_count { search.pass_rows(y, min(y + lane_count, bottom)) }
  }

  search.cavities.map(borders => Region { borders })
}

type Search {
  window: [Frozen<Region>],
  shape: read Discs,
  width: u16,
  top: Int,  // The rows that may have cavities.
  bottom: Int,
  probes: List<Probe>,
  pool: Pool,

  // Each block of 32 rows from `first_block` on has a tile for each group. Earlier ones are
  // finished.
  blocks: List<List<Tile>> = [],
  first_block: Int,
  cavities: List<List<u32>>,

  unread: List<[u32]>,  // What's left of each layer's borders.
  walls: [Wall; 2],
  next_starts: List<u16>,  // In each layer, where the span after the stretch's starts.
  // For each layer of a group, the push on each row from `stride / 2` before the current one on.
  pushes: List<u16>,
  stride: Size,
}

fn Search.new(window: [Frozen<Region>], shape: Discs, width: u16, top: Int, bottom: Int) -> Search {
  stride = 2 * (shape.vector_count + 1) * lane_count
  Search {
    window,
    shape,
    width,
    top,
    bottom,
    probes: probes_of(shape.ball),
    pool: Pool(shape.reach()),
    first_block: top / lane_count,
    cavities: List.filled(window.size - 2 * shape.ball.layers(), []),
    unread: window.map(layer => layer.borders[..]),
    walls: [Wall(window.size), Wall(window.size)],
    next_starts: List.filled(window.size, 0),
    pushes: List.filled(group_size * stride, 0),
    stride,
  }
}

// Takes the rows from `first` up to but not including `end`, and then finishes the tiles that no
// later row can reach.
fn Search.pass_rows(edit self, first: Int, end: Int) {
  rows = @shape.ball.rows()
  while (@first_block + @blocks.size) * lane_count < min(end + rows, @bottom) {
    y = (@first_block + @blocks.size) * lane_count
    @blocks.push(List.filled_by(@cavities.size.ceil_div(group_size), group => @new_tile(y, group)))
  }

  wanted = @wanted_columns()
  if not wanted.is_empty() {
    for i, layer in @window {
      next = layer.first_past(region.place(0, first), (layer.borders.size - @unread[i].size) / 2)
      @unread[i] = layer.borders[2 * next..]
    }

    for y in first..end { @pass_row(y, wanted) }
  }

  for edit block in @blocks {
    for edit tile in block { @pool.tidy(edit tile) }
  }

  while not @blocks.is_empty() and min((@first_block + 1) * lane_count, @bottom) + rows <= end {
    @finish_block()
  }
}

// A row that's in the ball of every pixel of a tile, and how far those balls all reach in it. It's
// counted from the tile's first row and layer.
data Probe { y: Int, z: Int, reach: u16 }

// The middle and a few rows around the rim. There are none if the ball is smaller than a tile.
fn probes_of(ball: Ball) -> List<Probe> {
  var probes = List<Probe>()
  (least_dy, least_dz) = (lane_count / 2, group_size / 2)
  if ball.reaches.get(least_dz)?.get(least_dy) is none { return probes }
  probes.push(Probe { y: least_dy, z: least_dz, reach: ball.reaches[least_dz][least_dy] })

  depth = ball.reaches.count(reaches => reaches.size > least_dy) - 1
  for dz in [depth, least_dz, depth * 7 / 8, depth / 2].filter(dz => dz >= least_dz) {
    dy = ball.reaches[dz].size - 1
    for (y, z) in [
      (dy, dz),
      (lane_count - 1 - dy, group_size - 1 - dz),
      (dy, group_size - 1 - dz),
      (lane_count - 1 - dy, dz),
    ] {
      probes.push(Probe { y, z, reach: ball.reaches[dz][dy] })
    }
  }

  probes
}

// Starts a tile with the columns that pass every probe. Most thin parts have none.
fn Search.new_tile(edit self, y: Int, group: Int) -> Tile {
  var open: List<Columns> = [Columns { start: @shape.reach(), end: @width - @shape.reach() }]
  for probe in @probes {
    if open.is_empty() { break }
    z = @shape.ball.layers() + group * group_size + probe.z
    open = passing(open, @window[z], y + probe.y, probe.reach)
  }

  open.map(columns => @pool.new_cell(columns.start, columns.end))
}

// The columns that are at least `reach` from both ends of a solid span in a row.
fn passing(open: [Columns], layer: Region, y: Int, reach: Int) -> List<Columns> {
  row_start = y * region.row_step
  var kept = List<Columns>(), next = layer.size() / 2
  for columns in open {
    next = layer.first_past(row_start + columns.start, next)
    while layer.starts_before(next, row_start + columns.end) {
      span = layer.span(next)
      start = max(region.column(span.start) + reach, columns.start)
      end = min(region.column(span.end) - reach, columns.end)
      if start < end { kept.push(Columns { start: u16(start), end: u16(end) }) }
      next += 1
    }
  }

  kept
}

// The columns that any unfinished tile has a cell in.
fn Search.wanted_columns(self) -> List<Columns> {
  var all = List<Columns>(), joined = List<Columns>()
  for block in @blocks {
    for tile in block {
      for cell in tile { all.push(Columns { start: cell.start, end: cell.end }) }
    }
  }

  for columns in all.sorted_by(columns => columns.start) {
    if edit joined.last() is some(last) and last.end >= columns.start {
      last.end = max(last.end, columns.end)
    } else {
      joined.push(columns)
    }
  }

  joined
}

fn Search.finish_block(edit self) {
  block = @blocks.remove(0)
  first = @first_block * lane_count
  for z, edit borders in @cavities {
    tile = block[z / group_size]
    if tile.is_empty() { continue }
    for y in max(first, @top)..min(first + lane_count, @bottom) {
      @pool.add_row(tile, z % group_size, y, edit borders)
    }
  }

  for tile in block { @pool.release(tile) }
  @first_block += 1
}

fn Search.pass_row(edit self, y: Int, wanted: [Columns]) {
  var x = u16(0), rest = wanted
  while rest.first() is some(columns) {
    if x >= columns.end {
      rest = rest[1..]
      continue
    }

    start = max(x, columns.start)
    x = @read_stretch(y, start)
    for edit wall in @walls { wall.measure_rises() }
    for group in 0..@cavities.size.ceil_div(group_size) {
      @narrow(y, Columns { start, end: x }, group)
    }
  }
}

// Sets the walls of the stretch that starts at a column, and returns where it ends.
simd fn Search.read_stretch(edit self, y: Int, start: u16) -> u16 {
  // A place in a later row counts as the last column. So a layer with no span blocks the whole
  // stretch.
  (row_start, from) = (region.place(0, y), region.place(start, y))
  count = @unread.size
  @walls.edit_two(left, right, (left_wall, right_wall) => {
    edit starts = left_wall.layers(count)
    edit ends = right_wall.layers(count)
    edit next_starts = @next_starts[..count]
    for i, edit borders in @unread {
      while borders.size >= 2 and borders[1] <= from { borders = borders[2..] }
      borders.prefetch(32)
      var three = [u32.max_value(); 3]
      if borders.size >= 3 {
        three = [borders[0], borders[1], borders[2]]
      } else if borders.size == 2 {
        three = [borders[0], borders[1], u32.max_value()]
      }

      starts[i] = u16(min(three[0] - row_start, 65535))
      ends[i] = u16(65535 - min(three[1] - row_start, 65535))
      next_starts[i] = u16(min(three[2] - row_start, 65535))
    }
  })

  // It could end anywhere in the gaps before the first of those. Taking a round number lets the
  // stretches of many rows end alike, so that fewer cells are cut.
  ends = @walls[right].layers(count)
  var latest = u16.max_value(), earliest = u16(1)
  for next in @next_starts { latest = min(latest, next) }
  if latest == u16.max_value() { return latest }
  for i, next in @next_starts[..count] {
    end = u16.max_value() - ends[i]
    earliest = max(earliest, if next < u16.max_value() and end <= latest { end } else { 0 })
  }

  shift = u16(latest ^ (earliest - 1)).bit_width() - 1
  latest >> shift << shift
}

// Narrows one group's cells by where a stretch's discs fit.
simd fn Search.narrow(edit self, y: Int, stretch: Columns, group: Int) {
  simd512.enable()
  rows = @shape.ball.rows()
  var first = @blocks.size, last = -1
  for i in max(y - rows, 0) / lane_count - @first_block..=(y + rows) / lane_count - @first_block {
    if @blocks.get(i) is some(block) and meets(block[group], stretch) {
      (first, last) = (min(first, i), i)
    }
  }

  if first > last { return }

  // These are the rows of those tiles, counted from this one.
  (from, to) =
    ((@first_block + first) * lane_count - y, (@first_block + last + 1) * lane_count - 1 - y)
  (nearest, farthest) = (max(max(from, -to), 0), min(max(-from, to), rows))
  (stride, middle) = (@stride, @stride / 2)
  for side in [left, right] {
    var most = u16(0)
    for vector in nearest / lane_count..=farthest / lane_count {
      pushes = @shape.pushes(vector, @walls[side], group * group_size)
      for j in 0..group_size {
        at = j * stride + middle
        edit below = @pushes[at + vector * lane_count..at + (vector + 1) * lane_count]
        for k in 0..lane_count { below[k] = pushes[j][k] }
        edit above = @pushes[at + 1 - (vector + 1) * lane_count..at + 1 - vector * lane_count]
        for k in 0..lane_count { above[k] = pushes[j][lane_count - 1 - k] }
      }
    }

    // A larger disc is never pushed less.
    for j in 0..group_size { most = max(most, @pushes[j * stride + middle + nearest]) }
    for i in first..=last {
      edit tile = @blocks[i][group]
      var at = tile.partition_point(cell => cell.end <= stretch.start)
      while at < tile.size and tile[at].start < stretch.end {
        outer = if side == left {
          max(tile[at].start, stretch.start)
        } else {
          min(tile[at].end, stretch.end)
        }

        if most > @pool.push_to(side, outer) {
          if tile[at].start < stretch.start {
            @pool.cut(edit tile, at, stretch.start)
            at += 1
          }

          if tile[at].end > stretch.end { @pool.cut(edit tile, at, stretch.end) }
          @pool.narrow(tile[at], side, @pushes, stride, middle + from + (i - first) * lane_count)
        }

        at += 1
      }
    }
  }
}

inline fn meets(tile: Tile, stretch: Columns) -> Bool {
  tile.get(tile.partition_point(cell => cell.end <= stretch.start)) is some(cell)
    and cell.start < stretch.end
}
