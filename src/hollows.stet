// Finds the pixels of some layers that can be removed: those whose whole ball is solid.
//
// It never visits a pixel. The ball is a stack of upright discs, one for each row that it reaches,
// and a pixel can be removed if every disc of its ball fits, each in its own row. So each row of
// the screen is followed through the layers, and where its discs fit narrows the hollow in the rows
// around it.
//
// A row is taken a stretch at a time. A stretch is a range of columns that meets at most one solid
// span in each layer, so it has just a left flank and a right one.
part proofs/hollows

import cpu/simd512
import ./ball { Ball }
import ./discs { Discs, Flank, group_size, lane_count }
import ./region { Region, row_step, spans_have }
import ./tiles { Columns, Squeeze, Tile, is_among, left, right }

// Whether every pixel of the ball around one in layer z is solid.
pub spec fn is_deep_inside(window: [Frozen<Region>], ball: Ball, x: Int, y: Int, z: Int) -> Bool {
  opaque
  every dx: Int, dy: Int, dz: Int {
    if dx.abs() <= ball.reach_at(dy, dz) {
      0 <= z + dz < window.size and window[z + dz].has(x + dx, y + dy)
    }
  }
}

// The window has the solid parts of the layers, and of as many below and above as the ball reaches.
pub fn find(window: [Frozen<Region>], shape: Discs, width: u16) -> List<Region> {
  require window.size > 2 * shape.ball.layers()
  claim result.size == window.size - 2 * shape.ball.layers()
  claim every z, hollow in result {
    every x: Int, y: Int {
      if hollow.has(x, y) {
        is_deep_inside(window, shape.ball, x, y, z + shape.ball.layers())
      }
    }
  }

  (depth, rows) = (shape.ball.layers(), shape.ball.rows())
  var top = 1 << 16, bottom = 0
  for layer in window[depth..window.size - depth] {
    if layer.borders.first() is some(first) and layer.borders.last() is some(last) {
      (top, bottom) = (min(top, region.row(first)), max(bottom, region.row(last) + 1))
    }
  }

  var search = Search(window, shape, width, top + rows, bottom - rows), y = top
  while top + rows < bottom - rows and y < bottom {
    // Each pixel that's left in a tile has its discs fit in every row so far.
    invariant search.is_safe_before(y)

    end = min(y + lane_count, bottom)
    search.pass_rows(y, end)
    y = end
  }

  search.hollows.map(borders => Region(borders))
}

type Search {
  window: [Frozen<Region>],
  shape: read Discs,
  width: u16,
  top: Int,  // The rows that may have hollows.
  bottom: Int,
  probes: List<Probe>,

  // Each block of 32 rows from `first_block` on has a tile for each group. Earlier ones are
  // finished.
  blocks: List<List<Tile>> = [],
  first_block: Int,
  hollows: List<List<u32>>,

  unread: List<[u32]>,  // What's left of each layer's borders.
  starts: List<u32>,    // The first three of those.
  ends: List<u32>,
  nexts: List<u32>,
  flanks: [Flank; 2],
  next_starts: List<u16>,  // In each layer, where the span after the stretch's starts.
}
  claim @hollows.size == @window.size - 2 * @shape.ball.layers()
  claim every z, borders in @hollows { is_hollow(borders, @window, @shape.ball, z) }
  claim are_ends_of(@unread, @window)
  claim every block in @blocks { block.size == @hollows.size.ceil_div(group_size) }

fn Search.new(window: [Frozen<Region>], shape: Discs, width: u16, top: Int, bottom: Int) -> Search {
  claim result.is_for(window, shape.ball), result.top == top, result.blocks.size == 0

  spare = List.filled(window.size, u32(0))
  Search {
    window,
    shape,
    width,
    top,
    bottom,
    probes: probes_of(shape.ball),
    first_block: top / lane_count,
    hollows: List.filled(window.size - 2 * shape.ball.layers(), []),
    unread: window.map(layer => layer.borders[..]),
    flanks: [Flank(shape, window.size), Flank(shape, window.size)],
    starts: spare,
    ends: spare,
    nexts: spare,
    next_starts: List.filled(window.size, 0),
  }
}

// Takes the rows from `first` up to but not including `end`, and then finishes the tiles that no
// later row can reach.
fn Search.pass_rows(edit self, first: Int, end: Int) {
  proved require @is_safe_before(first), first <= end
  claim @is_safe_before(end), @is_like(old self)

  rows = @shape.ball.rows()
  while (@first_block + @blocks.size) * lane_count < min(end + rows, @bottom) {
    invariant @is_safe_before(first), @is_like(old self)

    @add_block()
  }

  spec before = @blocks
  wanted = @wanted_columns()
  if not wanted.is_empty() {
    skip_to_row(edit @unread[..], @window, first)
    for y in first..end {
      invariant @is_like(old self), @first_block == old @first_block, is_narrower(@blocks, before)
      invariant @is_checked_before(y)

      @pass_row(y, wanted)
    }
  }

  prove @is_checked_before(end)
  tidy(edit @blocks[..])
  prove @is_safe_before(end)
  while not @blocks.is_empty() and min((@first_block + 1) * lane_count, @bottom) + rows <= end {
    invariant @is_safe_before(end), @is_like(old self)

    @finish_block(proof_only(end))
  }
}

fn Search.add_block(edit self) {
  claim @is_like(old self), @first_block == old @first_block, @blocks.size == (old @blocks).size + 1
  claim every x: Int, row: Int, z: Int {
    if is_open(@blocks, x, row, z) {
      is_open(old @blocks, x, row, z) or row >= (old @blocks).size * lane_count
    }
  }

  y = (@first_block + @blocks.size) * lane_count
  @blocks.push(List.filled_by(@hollows.size.ceil_div(group_size), group => @new_tile(y, group)))
}

fn skip_to_row(edit unread: [[u32]], window: [Frozen<Region>], y: Int) {
  from window

  proved require are_ends_of(unread, window)
  claim are_ends_of(unread, window)

  for i, layer in window {
    next = layer.first_past(region.place(0, y), (layer.borders.size - unread[i].size) / 2)
    unread[i] = layer.borders[2 * next..]
  }
}

fn tidy(edit blocks: [List<Tile>]) {
  claim is_narrower(blocks, old blocks)

  for b in 0..blocks.size {
    invariant is_narrower(blocks, old blocks)

    for group in 0..blocks[b].size {
      spec before = blocks
      blocks[b][group].tidy()
      proof one_tile_narrows(before, blocks, b, group)
    }
  }
}

// A row that's in the ball of every pixel of a tile, and how far those balls all reach in it. It's
// counted from the tile's first row and layer.
data Probe { y: Int, z: Int, reach: u16 }

// The middle and a few rows around the rim. There are none if the ball is smaller than a tile.
fn probes_of(ball: Ball) -> List<Probe> {
  var probes = List<Probe>()
  (least_dy, least_dz) = (lane_count / 2, group_size / 2)
  if ball.reaches.get(least_dz)?.get(least_dy) is none { return probes }
  probes.push(Probe { y: least_dy, z: least_dz, reach: ball.reaches[least_dz][least_dy] })

  depth = ball.reaches.count(reaches => reaches.size > least_dy) - 1
  for dz in [depth, least_dz, depth * 7 / 8, depth / 2].filter(dz => dz >= least_dz) {
    dy = ball.reaches[dz].size - 1
    for (y, z) in [
      (dy, dz),
      (lane_count - 1 - dy, group_size - 1 - dz),
      (dy, group_size - 1 - dz),
      (lane_count - 1 - dy, dz),
    ] {
      probes.push(Probe { y, z, reach: ball.reaches[dz][dy] })
    }
  }

  probes
}

// Starts a tile with the columns that pass every probe. Most thin parts have none.
fn Search.new_tile(self, y: Int, group: Int) -> Tile {
  var open: List<Columns> = [Columns { start: @shape.reach(), end: @width - @shape.reach() }]
  for probe in @probes {
    if open.is_empty() { break }
    z = @shape.ball.layers() + group * group_size + probe.z
    open = passing(open, @window[z], y + probe.y, probe.reach)
  }

  Tile(open)
}

// The columns that are at least `reach` from both ends of a solid span in a row.
fn passing(open: [Columns], layer: Region, y: Int, reach: Int) -> List<Columns> {
  row_start = y * region.row_step
  var kept = List<Columns>(), next = layer.size() / 2
  for columns in open {
    next = layer.first_past(row_start + columns.start, next)
    while layer.starts_before(next, row_start + columns.end) {
      span = layer.span(next)
      start = max(region.column(span.start) + reach, columns.start)
      end = min(region.column(span.end) - reach, columns.end)
      if start < end { kept.push(Columns { start: u16(start), end: u16(end) }) }
      next += 1
    }
  }

  kept
}

// The columns that any unfinished tile has a cell in.
fn Search.wanted_columns(self) -> List<Columns> {
  claim every x: Int, row: Int, z: Int {
    if is_open(@blocks, x, row, z) { is_among(result, x) }
  }

  claim start_in_order(result)

  var all = List<Columns>()
  for b, block in @blocks {
    for tile in block {
      invariant every i in 0..b {
        every other in @blocks[i] { is_listed(other, all) }
      }

      tile.add_columns(edit all)
    }
  }

  all.sort_by(columns => columns.start)

  joined(all)
}

fn joined(sorted: [Columns]) -> List<Columns> {
  proved require start_in_order(sorted)
  claim start_in_order(result),
    every x: Int {
      if is_among(sorted, x) { is_among(result, x) }
    }

  var all = List<Columns>()
  for columns in sorted {
    if edit all.last() is some(last) and last.end >= columns.start {
      last.end = max(last.end, columns.end)
    } else {
      all.push(columns)
    }
  }

  all
}

// Every row before `end` has been passed.
fn Search.finish_block(edit self, end: ProofOnly<Int>) {
  proved require @is_checked_before(end),
    min((@first_block + 1) * lane_count, @bottom) + @shape.ball.rows() <= end
  claim @is_checked_before(end),
    @is_like(old self),
    @first_block + @blocks.size == old @first_block + (old @blocks).size

  block = @blocks.remove(0)
  first = @first_block * lane_count
  for z in 0..@hollows.size {
    tile = block[z / group_size]
    if tile.is_empty() { continue }
    edit borders = @hollows[z]
    for y in max(first, @top)..min(first + lane_count, @bottom) {
      prove every x: Int {
        if tile.has(z % group_size, y % lane_count, x) {
          is_deep_inside(@window, @shape.ball, x, y, z + @shape.ball.layers())
        }
      } by {
        discs_make_the_ball(@window, @shape.ball, x, y, z, @top - @shape.ball.rows(), end)
      }

      tile.add_row(z % group_size, y, edit borders)
    }
  }

  @first_block += 1
  prove every x: Int, row: Int, z: Int {
    if is_open(@blocks, x, row, z) { is_open(old @blocks, x, row + lane_count, z) }
  }
}

fn Search.pass_row(edit self, y: Int, wanted: [Columns]) {
  proved require start_in_order(wanted)
  proved require every x: Int, row: Int, z: Int {
    if is_open(@blocks, x, row, z) { is_among(wanted, x) }
  }

  claim @is_like(old self), @first_block == old @first_block, is_narrower(@blocks, old @blocks)
  claim @fits_in(y, 0, row_step)

  var x = u16(0), next: Size = 0
  while wanted.get(next) is some(columns) {
    invariant @is_like(old self),
      @first_block == old @first_block,
      is_narrower(@blocks, old @blocks)
    invariant next <= wanted.size, every i in 0..next { wanted[i].end <= x }
    invariant @fits_in(y, 0, x)

    if x >= columns.end {
      next += 1
      continue
    }

    start = max(x, columns.start)
    x = @pass_stretch(y, start)
  }

  prove every column in Int(x)..row_step { not is_among(wanted, column) }
}

// Returns where the stretch ends.
inline fn Search.pass_stretch(edit self, y: Int, start: u16) -> u16 {
  claim @is_like(old self), @first_block == old @first_block, is_narrower(@blocks, old @blocks)
  claim start < result, @fits_in(y, start, result)

  stretch = Columns { start, end: @read_stretch(y, start) }
  if stretch.end <= start { panic("a stretch has a column") }
  @flanks[left].measure_rises()
  @flanks[right].measure_rises()
  groups = @hollows.size.ceil_div(group_size)
  for group in 0..groups {
    invariant @is_like(old self),
      @first_block == old @first_block,
      is_narrower(@blocks, old @blocks)
    invariant @flanks[left].is_measured(),
      @flanks[right].is_measured(),
      are_flanks_of(@flanks, @window, y)
    invariant every x in Int(start)..Int(stretch.end) {
      every row: Int, z: Int {
        if is_open(@blocks, x, row, z) and z < group * group_size {
          disc_fits(@window, @shape.ball, x, @first_block * lane_count + row, z, y)
        }
      }
    }

    @narrow(y, stretch, group)
  }

  stretch.end
}

// Moves each layer on to its first span that ends after a place.
fn read_ahead(
  edit unread: [[u32]],
  from: u32,
  edit starts: [u32],
  edit ends: [u32],
  edit nexts: [u32],
  window: ProofOnly<[Frozen<Region>]>,
) {
  require starts.size == unread.size, ends.size == unread.size, nexts.size == unread.size
  proved require are_ends_of(unread, window)
  claim are_ends_of(unread, window)
  claim every i in 0..unread.size { is_span_of(window[i].borders, starts[i], ends[i], from) }

  for i in 0..unread.size {
    var borders = unread[i]

    // It's usually the next span or this one, and a loop would be slower to start.
    if borders.size >= 5 and borders[3] > from {
      borders = borders[2 * Int(borders[1] <= from)..]
    } else {
      while borders.size >= 2 and borders[1] <= from { borders = borders[2..] }
    }

    borders.prefetch(32)
    unread[i] = borders
    starts[i] = borders.get(0) else u32.max_value()
    ends[i] = borders.get(1) else u32.max_value()
    nexts[i] = borders.get(2) else u32.max_value()
  }
}

// A place in a later row counts as the last column.
inline fn to_columns(places: [u32], y: Int, inverts: u16, edit columns: [u16]) {
  require places.size == columns.size
  claim 0 <= y < row_step
  claim every i in 0..places.size {
    column = min(places[i], y * row_step + 65535) % row_step
    (inverts != 0 or columns[i] == column) and (inverts != 65535 or columns[i] == 65535 - column)
  }

  last = region.place(65535, y)
  for i in 0..places.size { columns[i] = region.column(min(places[i], last)) ^ inverts }
}

// Sets the flanks of the stretch that starts at a column, and returns where it ends. A layer with
// no span left in the row has its left flank as far in as can be, and so blocks the whole stretch.
simd fn Search.read_stretch(edit self, y: Int, start: u16) -> u16 {
  claim @is_like(old self), @first_block == old @first_block, @blocks == old @blocks
  claim are_flanks_of(@flanks, @window, y)

  simd512.enable()
  count = @unread.size
  read_ahead(
    edit @unread[..],
    region.place(start, y),
    edit @starts[..],
    edit @ends[..],
    edit @nexts[..],
    proof_only(@window),
  )
  to_columns(@starts, y, 0, edit @flanks[left].layers(count))
  to_columns(@ends, y, u16.max_value(), edit @flanks[right].layers(count))
  to_columns(@nexts, y, 0, edit @next_starts[..])

  // It could end anywhere in the gaps before the first of those. Taking a round number lets the
  // stretches of many rows end alike, so that fewer cells are cut.
  ends = @flanks[right].layers(count)
  var latest = u16.max_value(), earliest = u16(1)
  for next in @next_starts { latest = min(latest, next) }
  if latest == u16.max_value() { return latest }
  for i, next in @next_starts[..count] {
    end = u16.max_value() - ends[i]
    earliest = max(earliest, if next < u16.max_value() and end <= latest { end } else { 0 })
  }

  shift = u16(latest ^ (earliest - 1)).bit_width() - 1
  latest >> shift << shift
}

// Narrows one group's cells by where a stretch's discs fit.
simd fn Search.narrow(edit self, y: Int, stretch: Columns, group: Size) {
  proved require @flanks[left].is_measured(),
    @flanks[right].is_measured(),
    are_flanks_of(@flanks, @window, y)
  claim @flanks[left].is_measured(),
    @flanks[right].is_measured(),
    are_flanks_of(@flanks, @window, y)
  claim @is_like(old self), @first_block == old @first_block, is_narrower(@blocks, old @blocks)
  claim every b, block in @blocks {
    group >= block.size
      or tile_fits(
        block[group],
        @window,
        @shape.ball,
        stretch,
        (@first_block + b) * lane_count,
        group,
        y,
      )
  }

  simd512.enable()
  rows = @shape.ball.rows()
  (first, end) = blocks_met(@blocks, y - @first_block * lane_count, rows, stretch, group)
  if first >= end { return }

  // These are the rows of those tiles, counted from this one.
  (from, to) = ((@first_block + first) * lane_count - y, (@first_block + end) * lane_count - 1 - y)
  (nearest, farthest) = (max(max(from, -to), 0), min(max(-from, to), rows))
  squeeze = push_flanks(edit @flanks, @shape, stretch, group * group_size, nearest, farthest)
  for b in first..end {
    spec before = @blocks
    dy = (@first_block + b) * lane_count - y
    @blocks[b][group].narrow(squeeze, @flanks, dy)
    proof one_tile_narrows(before, @blocks, b, group)
    proof squeezed_tile_fits(
      @blocks[b][group],
      @window,
      @shape.ball,
      @flanks,
      squeeze,
      dy,
      group,
      y,
      nearest,
      farthest,
    )
  }
}

// The range of blocks that are within `rows` of a row, and whose tiles for the group meet the
// stretch.
inline fn blocks_met(
  blocks: [List<Tile>],
  row: Int,
  rows: Size,
  stretch: Columns,
  group: Size,
) -> (Int, Int) {
  claim 0 <= result.0, result.1 <= blocks.size
  claim every b, block in blocks {
    result.0 <= b < result.1
      or group >= block.size
      or misses(block[group], stretch)
      or b * lane_count > row + rows
      or (b + 1) * lane_count <= row - rows
  }

  (low, high) = (max(row - rows, 0) / lane_count, min((row + rows) / lane_count + 1, blocks.size))
  var first = low, end = high
  while first < end and not blocks[first][group].meets(stretch) { first += 1 }

  while first < end and not blocks[end - 1][group].meets(stretch) { end -= 1 }

  (first, end)
}

inline fn push_flanks(
  edit flanks: [Flank; 2],
  shape: Discs,
  stretch: Columns,
  first: Size,
  nearest: Size,
  farthest: Size,
) -> Squeeze {
  proved require flanks[left].is_measured(), flanks[right].is_measured()
  claim flanks[left].is_measured(), flanks[left].has_depths_of((old flanks)[left])
  claim flanks[right].is_measured(), flanks[right].has_depths_of((old flanks)[right])
  claim result.stretch == stretch,
    is_squeeze_of(result, flanks, shape.ball, first, nearest, farthest)

  flanks[left].filter_layers(shape, first, nearest, farthest)
  flanks[right].filter_layers(shape, first, nearest, farthest)
  flanks[left].push(shape, first, nearest, farthest)
  flanks[right].push(shape, first, nearest, farthest)
  Squeeze {
    stretch,
    most: [flanks[left].most(nearest), flanks[right].most(nearest)],
    reach: shape.reach(),
  }
}
