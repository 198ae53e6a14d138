// Finds the pixels of some layers that can be removed: those whose whole ball is solid.
//
// It never visits a pixel. The ball is a stack of upright discs, one for each row that it reaches,
// and a pixel can be removed if every disc of its ball fits, each in its own row. So each row of
// the screen is followed through the layers, and where its discs fit narrows the cavity in the rows
// around it.
//
// A row is taken a stretch at a time. A stretch is a range of columns that meets at most one solid
// span in each layer, so it has just a left wall and a right one.
import cpu/simd512
import ./ball { Ball }
import ./discs { Discs, Wall, group_size, lane_count }
import ./region { Region }
import ./tiles { Columns, Squeeze, Tile, left, right }

// The window has the solid parts of the layers, and of as many below and above as the ball reaches.
pub fn find(window: [Frozen<Region>], shape: Discs, width: u16) -> List<Region> {
  require window.size > 2 * shape.ball.layers()

  (depth, rows) = (shape.ball.layers(), shape.ball.rows())
  var top = 1 << 16, bottom = 0
  for layer in window[depth..window.size - depth] {
    if layer.borders.first() is some(first) and layer.borders.last() is some(last) {
      (top, bottom) = (min(top, region.row(first)), max(bottom, region.row(last) + 1))
    }
  }

  var search = Search(window, shape, width, top + rows, bottom - rows)
  if top + rows < bottom - rows {
    for y in top..bottom by lane_count { search.pass_rows(y, min(y + lane_count, bottom)) }
  }

  search.cavities.map(borders => Region(borders))
}

type Search {
  window: [Frozen<Region>],
  shape: read Discs,
  width: u16,
  top: Int,  // The rows that may have cavities.
  bottom: Int,
  probes: List<Probe>,

  // Each block of 32 rows from `first_block` on has a tile for each group. Earlier ones are
  // finished.
  blocks: List<List<Tile>> = [],
  first_block: Int,
  cavities: List<List<u32>>,

  unread: List<[u32]>,  // What's left of each layer's borders.
  starts: List<u32>,    // The first three of those.
  ends: List<u32>,
  nexts: List<u32>,
  walls: [Wall; 2],
  next_starts: List<u16>,  // In each layer, where the span after the stretch's starts.
}

fn Search.new(window: [Frozen<Region>], shape: Discs, width: u16, top: Int, bottom: Int) -> Search {
  spare = List.filled(window.size, u32(0))
  Search {
    window,
    shape,
    width,
    top,
    bottom,
    probes: probes_of(shape.ball),
    first_block: top / lane_count,
    cavities: List.filled(window.size - 2 * shape.ball.layers(), []),
    unread: window.map(layer => layer.borders[..]),
    walls: [Wall(shape, window.size), Wall(shape, window.size)],
    starts: spare,
    ends: spare,
    nexts: spare,
    next_starts: List.filled(window.size, 0),
  }
}

// Takes the rows from `first` up to but not including `end`, and then finishes the tiles that no
// later row can reach.
fn Search.pass_rows(edit self, first: Int, end: Int) {
  rows = @shape.ball.rows()
  while (@first_block + @blocks.size) * lane_count < min(end + rows, @bottom) {
    y = (@first_block + @blocks.size) * lane_count
    @blocks.push(List.filled_by(@cavities.size.ceil_div(group_size), group => @new_tile(y, group)))
  }

  wanted = @wanted_columns()
  if not wanted.is_empty() {
    for i, layer in @window {
      next = layer.first_past(region.place(0, first), (layer.borders.size - @unread[i].size) / 2)
      @unread[i] = layer.borders[2 * next..]
    }

    for y in first..end { @pass_row(y, wanted) }
  }

  for edit block in @blocks {
    for edit tile in block { tile.tidy() }
  }

  while not @blocks.is_empty() and min((@first_block + 1) * lane_count, @bottom) + rows <= end {
    @finish_block()
  }
}

// A row that's in the ball of every pixel of a tile, and how far those balls all reach in it. It's
// counted from the tile's first row and layer.
data Probe { y: Int, z: Int, reach: u16 }

// The middle and a few rows around the rim. There are none if the ball is smaller than a tile.
fn probes_of(ball: Ball) -> List<Probe> {
  var probes = List<Probe>()
  (least_dy, least_dz) = (lane_count / 2, group_size / 2)
  if ball.reaches.get(least_dz)?.get(least_dy) is none { return probes }
  probes.push(Probe { y: least_dy, z: least_dz, reach: ball.reaches[least_dz][least_dy] })

  depth = ball.reaches.count(reaches => reaches.size > least_dy) - 1
  for dz in [depth, least_dz, depth * 7 / 8, depth / 2].filter(dz => dz >= least_dz) {
    dy = ball.reaches[dz].size - 1
    for (y, z) in [
      (dy, dz),
      (lane_count - 1 - dy, group_size - 1 - dz),
      (dy, group_size - 1 - dz),
      (lane_count - 1 - dy, dz),
    ] {
      probes.push(Probe { y, z, reach: ball.reaches[dz][dy] })
    }
  }

  probes
}

// Starts a tile with the columns that pass every probe. Most thin parts have none.
fn Search.new_tile(self, y: Int, group: Int) -> Tile {
  var open: List<Columns> = [Columns { start: @shape.reach(), end: @width - @shape.reach() }]
  for probe in @probes {
    if open.is_empty() { break }
    z = @shape.ball.layers() + group * group_size + probe.z
    open = passing(open, @window[z], y + probe.y, probe.reach)
  }

  Tile(open)
}

// The columns that are at least `reach` from both ends of a solid span in a row.
fn passing(open: [Columns], layer: Region, y: Int, reach: Int) -> List<Columns> {
  row_start = y * region.row_step
  var kept = List<Columns>(), next = layer.size() / 2
  for columns in open {
    next = layer.first_past(row_start + columns.start, next)
    while layer.starts_before(next, row_start + columns.end) {
      span = layer.span(next)
      start = max(region.column(span.start) + reach, columns.start)
      end = min(region.column(span.end) - reach, columns.end)
      if start < end { kept.push(Columns { start: u16(start), end: u16(end) }) }
      next += 1
    }
  }

  kept
}

// The columns that any unfinished tile has a cell in.
fn Search.wanted_columns(self) -> List<Columns> {
  var all = List<Columns>(), joined = List<Columns>()
  for block in @blocks {
    for tile in block { tile.add_columns(edit all) }
  }

  for columns in all.sorted_by(columns => columns.start) {
    if edit joined.last() is some(last) and last.end >= columns.start {
      last.end = max(last.end, columns.end)
    } else {
      joined.push(columns)
    }
  }

  joined
}

fn Search.finish_block(edit self) {
  block = @blocks.remove(0)
  first = @first_block * lane_count
  for z, edit borders in @cavities {
    tile = block[z / group_size]
    if tile.is_empty() { continue }
    for y in max(first, @top)..min(first + lane_count, @bottom) {
      tile.add_row(z % group_size, y, edit borders)
    }
  }

  @first_block += 1
}

fn Search.pass_row(edit self, y: Int, wanted: [Columns]) {
  var x = u16(0), rest = wanted
  while rest.first() is some(columns) {
    if x >= columns.end {
      rest = rest[1..]
      continue
    }

    start = max(x, columns.start)
    x = @read_stretch(y, start)
    @walls[left].measure_rises()
    @walls[right].measure_rises()
    for group in 0..@cavities.size.ceil_div(group_size) {
      invariant @walls[left].is_measured(), @walls[right].is_measured()

      @narrow(y, Columns { start, end: x }, group)
    }
  }
}

// Moves each layer on to its first span that ends after a place.
fn read_ahead(
  edit unread: [[u32]],
  from: u32,
  edit starts: [u32],
  edit ends: [u32],
  edit nexts: [u32],
) {
  require starts.size == unread.size, ends.size == unread.size, nexts.size == unread.size

  for i in 0..unread.size {
    var borders = unread[i]

    // It's usually the next span or this one, and a loop would be slower to start.
    if borders.size >= 5 and borders[3] > from {
      borders = borders[2 * Int(borders[1] <= from)..]
    } else {
      while borders.size >= 2 and borders[1] <= from { borders = borders[2..] }
    }

    borders.prefetch(32)
    unread[i] = borders
    starts[i] = borders.get(0) else u32.max_value()
    ends[i] = borders.get(1) else u32.max_value()
    nexts[i] = borders.get(2) else u32.max_value()
  }
}

// A place in a later row counts as the last column.
inline fn to_columns(places: [u32], y: Int, inverts: u16, edit columns: [u16]) {
  require places.size == columns.size

  last = region.place(65535, y)
  for i in 0..places.size { columns[i] = region.column(min(places[i], last)) ^ inverts }
}

// Sets the walls of the stretch that starts at a column, and returns where it ends. A layer with no
// span left in the row has its left wall as far in as can be, and so blocks the whole stretch.
simd fn Search.read_stretch(edit self, y: Int, start: u16) -> u16 {
  simd512.enable()
  count = @unread.size
  read_ahead(
    edit @unread[..],
    region.place(start, y),
    edit @starts[..],
    edit @ends[..],
    edit @nexts[..],
  )
  to_columns(@starts, y, 0, edit @walls[left].layers(count))
  to_columns(@ends, y, u16.max_value(), edit @walls[right].layers(count))
  to_columns(@nexts, y, 0, edit @next_starts[..])

  // It could end anywhere in the gaps before the first of those. Taking a round number lets the
  // stretches of many rows end alike, so that fewer cells are cut.
  ends = @walls[right].layers(count)
  var latest = u16.max_value(), earliest = u16(1)
  for next in @next_starts { latest = min(latest, next) }
  if latest == u16.max_value() { return latest }
  for i, next in @next_starts[..count] {
    end = u16.max_value() - ends[i]
    earliest = max(earliest, if next < u16.max_value() and end <= latest { end } else { 0 })
  }

  shift = u16(latest ^ (earliest - 1)).bit_width() - 1
  latest >> shift << shift
}

// Narrows one group's cells by where a stretch's discs fit.
simd fn Search.narrow(edit self, y: Int, stretch: Columns, group: Int) {
  proved require @walls[left].is_measured(), @walls[right].is_measured()
  claim @walls[left].is_measured(), @walls[right].is_measured()

  simd512.enable()
  rows = @shape.ball.rows()
  var first = max(max(y - rows, 0) / lane_count - @first_block, 0)
  var end = min((y + rows) / lane_count + 1 - @first_block, @blocks.size)
  while first < end and not @blocks[first][group].meets(stretch) { first += 1 }
  if first >= end { return }
  while not @blocks[end - 1][group].meets(stretch) { end -= 1 }

  // These are the rows of those tiles, counted from this one.
  (from, to) = ((@first_block + first) * lane_count - y, (@first_block + end) * lane_count - 1 - y)
  (nearest, farthest) = (max(max(from, -to), 0), min(max(-from, to), rows))
  @walls[left].sift(@shape, group * group_size, nearest, farthest)
  @walls[right].sift(@shape, group * group_size, nearest, farthest)
  @walls[left].push(@shape, group * group_size, nearest, farthest)
  @walls[right].push(@shape, group * group_size, nearest, farthest)

  most = [@walls[left].most(nearest), @walls[right].most(nearest)]
  squeeze = Squeeze { stretch, most, reach: @shape.reach() }
  for i in first..end {
    @blocks[i][group].narrow(squeeze, @walls, from + (i - first) * lane_count)
  }
}
