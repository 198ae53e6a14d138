// Why a pixel that's still in a tile at the end has its whole ball in the solid.
//
// Each row that's passed leaves only the pixels whose disc fits in that row. A block is finished
// once every row within its reach has been passed.
part of hollows

// Whether a pixel is still in the tiles. Its row counts from the first block's, and z from the
// first layer that's being hollowed.
spec fn is_open(blocks: [List<Tile>], x: Int, row: Int, z: Int) -> Bool {
  opaque
  0 <= row < blocks.size * lane_count
    and 0 <= z < blocks[row / lane_count].size * group_size
    and blocks[row / lane_count][z / group_size].has(z % group_size, row % lane_count, x)
}

spec fn is_narrower(blocks: [List<Tile>], before: [List<Tile>]) -> Bool {
  blocks.size == before.size
    and (every b in 0..blocks.size { blocks[b].size == before[b].size })
    and every x: Int, row: Int, z: Int {
      if is_open(blocks, x, row, z) { is_open(before, x, row, z) }
    }
}

proof fn one_tile_narrows(before: [List<Tile>], after: [List<Tile>], b: Int, group: Int) {
  require after.size == before.size,
    0 <= b < before.size,
    0 <= group < before[b].size,
    after[b].size == before[b].size
  require every i in 0..after.size { i == b or after[i] == before[i] }
  require every i in 0..after[b].size { i == group or after[b][i] == before[b][i] }
  require every j: Int, k: Int, x: Int {
    if after[b][group].has(j, k, x) { before[b][group].has(j, k, x) }
  }

  claim is_narrower(after, before)
}

spec fn is_solid_between(layer: Region, start: Int, end: Int, y: Int) -> Bool {
  every x in start..end { layer.has(x, y) }
}

// Whether the part of a pixel's ball that's in one row is solid.
spec fn disc_fits(window: [Frozen<Region>], ball: Ball, x: Int, y: Int, z: Int, row: Int) -> Bool {
  opaque
  every layer in 0..window.size {
    reach = ball.reach_at(y - row, layer - z - ball.reaches.size + 1)
    is_solid_between(window[layer].value, x - reach, x + reach + 1, row)
  }
}

proof fn far_discs_fit(window: [Frozen<Region>], ball: Ball, x: Int, y: Int, z: Int, row: Int) {
  about disc_fits(window, ball, x, y, z, row)
  claim if (y - row).abs() >= ball.reaches[0].size { disc_fits(window, ball, x, y, z, row) }
}

proof fn discs_make_the_ball(
  window: [Frozen<Region>],
  ball: Ball,
  x: Int,
  y: Int,
  z: Int,
  first: Int,
  end: Int,
) {
  require every row in first..end { disc_fits(window, ball, x, y, z, row) }
  require first <= y - ball.rows(), y + ball.rows() < end, 0 <= z < window.size - 2 * ball.layers()
  claim is_deep_inside(window, ball, x, y, z + ball.layers())
}

spec fn is_hollow(borders: [u32], window: [Frozen<Region>], ball: Ball, z: Int) -> Bool {
  borders.size % 2 == 0 and every at: Int {
    if spans_have(borders, at) {
      is_deep_inside(window, ball, at % row_step, at / row_step, z + ball.reaches.size - 1)
    }
  }
}

spec fn Search.is_for(self, window: [Frozen<Region>], ball: Ball) -> Bool {
  @window == window and @shape.ball == ball
}

spec fn Search.is_like(self, other: Search) -> Bool {
  @is_for(other.window, other.shape.ball) and @top == other.top and @bottom == other.bottom
}

// Whether the discs fit in one row, for the open pixels in a range of columns.
spec fn Search.fits_in(self, y: Int, start: Int, end: Int) -> Bool {
  every x: Int, row: Int, z: Int {
    if is_open(@blocks, x, row, z) and start <= x < end {
      disc_fits(@window, @shape.ball, x, @first_block * lane_count + row, z, y)
    }
  }
}

spec fn Search.is_checked_before(self, end: Int) -> Bool {
  every x: Int, row: Int, z: Int {
    if is_open(@blocks, x, row, z) {
      every y in @top - @shape.ball.rows()..end {
        disc_fits(@window, @shape.ball, x, @first_block * lane_count + row, z, y)
      }
    }
  }
}

// And no row that's been passed reaches a block that's still to be made.
spec fn Search.is_safe_before(self, end: Int) -> Bool {
  rows = @shape.ball.rows()
  @is_checked_before(end)
    and (end + rows <= @top
      or (@first_block + @blocks.size) * lane_count >= min(end + rows, @bottom))
}

spec fn start_in_order(all: [Columns]) -> Bool {
  every j in 0..all.size {
    every i in 0..j { all[i].start <= all[j].start }
  }
}

spec fn is_listed(tile: Tile, all: [Columns]) -> Bool {
  every j: Int, k: Int, x: Int {
    if tile.has(j, k, x) { is_among(all, x) }
  }
}

// Whether these are a layer's last spans.
spec fn is_end_of(rest: [u32], borders: [u32]) -> Bool {
  rest.size % 2 == 0 and rest.size <= borders.size and rest == borders[borders.size - rest.size..]
}

spec fn are_ends_of(unread: [[u32]], window: [Frozen<Region>]) -> Bool {
  unread.size == window.size
    and every i in 0..window.size { is_end_of(unread[i], window[i].borders) }
}

spec fn is_span_of(borders: [u32], start: Int, end: Int, from: Int) -> Bool {
  opaque
  end >= from and every at in start..end { spans_have(borders, at) }
}

// Whether each layer is solid between the flanks.
spec fn are_flanks_of(flanks: [Flank; 2], window: [Frozen<Region>], y: Int) -> Bool {
  every layer in 0..window.size {
    is_solid_between(
      window[layer].value,
      flanks[left].depth(layer),
      65535 - flanks[right].depth(layer),
      y,
    )
  }
}

spec fn misses(tile: Tile, stretch: Columns) -> Bool {
  every j: Int, k: Int, x: Int { not (tile.has(j, k, x) and stretch.start <= x < stretch.end) }
}

// Whether the discs of a tile's pixels in the stretch fit in row y. `top` is the tile's first row.
spec fn tile_fits(
  tile: Tile,
  window: [Frozen<Region>],
  ball: Ball,
  stretch: Columns,
  top: Int,
  group: Int,
  y: Int,
) -> Bool {
  every j in 0..group_size {
    every k in 0..lane_count {
      every x in Int(stretch.start)..Int(stretch.end) {
        if tile.has(j, k, x) {
          disc_fits(window, ball, x, top + k, group * group_size + j, y)
        }
      }
    }
  }
}

spec fn is_squeeze_of(
  squeeze: Squeeze,
  flanks: [Flank; 2],
  ball: Ball,
  first: Int,
  nearest: Int,
  farthest: Int,
) -> Bool {
  squeeze.reach == ball.reaches[0][0] and every side in 0..2 {
    flanks[side].has_pushed(ball, first, nearest, farthest)
      and every j in 0..group_size { squeeze.most[side] >= flanks[side].pushed(j, nearest) }
  }
}

proof fn squeezed_tile_fits(
  tile: Tile,
  window: [Frozen<Region>],
  ball: Ball,
  flanks: [Flank; 2],
  squeeze: Squeeze,
  dy: Int,
  group: Int,
  y: Int,
  nearest: Int,
  farthest: Int,
) {
  require are_flanks_of(flanks, window, y),
    is_squeeze_of(squeeze, flanks, ball, group * group_size, nearest, farthest)
  require every j: Int, k: Int, x: Int {
    if tile.has(j, k, x) { squeeze.spares(flanks, j, dy + k, x) }
  }

  require every k in 0..lane_count {
    0 <= nearest <= (dy + k).abs() and min((dy + k).abs(), ball.rows()) <= farthest
  }

  claim tile_fits(tile, window, ball, squeeze.stretch, y + dy, group, y)

  first = group * group_size
  prove every j in 0..group_size {
    every k in 0..lane_count {
      every x in Int(squeeze.stretch.start)..Int(squeeze.stretch.end) {
        if tile.has(j, k, x) { disc_fits(window, ball, x, y + dy + k, first + j, y) }
      }
    }
  } by {
    discs.pushes_are_enough(
      flanks[left],
      ball,
      first,
      nearest,
      farthest,
      j,
      dy + k,
      x - squeeze.reach,
    )
    discs.pushes_are_enough(
      flanks[right],
      ball,
      first,
      nearest,
      farthest,
      j,
      dy + k,
      65534 - x - squeeze.reach,
    )
  }
}
