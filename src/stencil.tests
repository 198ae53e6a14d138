import random
import ./grids { Grid }
import ./pen { Pen }
import ./plain/print
import ./printer { Screen }

// Rows of black, white and gray runs, with lengths that take one and two bytes.
fn any_grid(edit rng: random.Rng, width: Int) -> Grid {
  List.filled_by(rng.between(1, 6), _ => {
    var row = List<u8>()
    while row.size < width {
      gray = rng.choice([0, 0, 255, 255, 1, 254]) else panic("there are some")
      row.grow_by(rng.between(1, if rng.chance(0.5) { 2 } else { width }), u8(gray))
    }

    copy row[..width]
  })
}

test "a layer has the plain encoder's bytes, and its exposure" (seed: u32) {
  var rng = random.new(seed)
  grid = any_grid(edit rng, rng.between(1, 400))
  screen = grids.screen_of(grid)
  layer = grids.stencil_of(grid)
  expect mask_file.framed(layer.bytes) == print.encode(grids.mask_of(grid), screen)
  expect layer.exposure() == grids.total(grid)
  expect grids.drawn(layer, screen) == grid
}

test "a run's length may take up to five bytes" {
  screen = Screen { width: 65535, height: 65535 }
  var out = Pen(screen, none)
  y = each(0, 1, 40, 5000, 65534)
  out.change(u16(each(127, 128, 16383, 16384)), u16(y), 9)
  out.change(65535, u16(y), 0)
  bytes = mask_file.framed(out.finish().bytes)
  layer = mask_file.decode_layer(bytes, screen) else panic("it's whole")
  expect layer.row(y).size == 1 and print.encode(layer, screen) == bytes
}

test "taking out a hollow is the same as never drawing it" (seed: u32) {
  var rng = random.new(seed)
  grid = any_grid(edit rng, rng.between(1, 400))
  flips = rng.float() / 4.0
  var is_open = true
  hollow = grid.map(row => List.filled_by(row.size, x => {
    if rng.chance(flips) { is_open = not is_open }
    u8(Int(is_open and row.slice(x - 1, x + 2) == [255, 255, 255]))
  }))

  expected = grids.stencil_of(List.filled_by(grid.size, y => List.filled_by(grid[y].size, x => {
    grid[y][x] * (1 - hollow[y][x])
  })))

  var layer = grids.stencil_of(grid)
  layer.hollow_out(grids.lit_part(hollow))
  expect layer.bytes == expected.bytes
    and layer.exposure() == expected.exposure()
    and layer.lit == expected.lit

  // It's still known once it's been filled again.
  layer.paint(grids.lit_part(hollow), white)
  expect layer.hollow == grids.lit_part(hollow)
}

test "painting an area is the same as drawing it that way" (seed: u32) {
  var rng = random.new(seed)
  grid = any_grid(edit rng, rng.between(1, 400))
  flips = rng.float() / each(2.0, 100.0)
  var is_in = rng.chance(0.5)
  area = grid.map(row => row.map(_ => {
    if rng.chance(flips) { is_in = not is_in }
    u8(Int(is_in))
  }))

  gray = u8(each(0, 255))
  expected = List.filled_by(grid.size, y => List.filled_by(grid[y].size, x => {
    if area[y][x] == 1 { gray } else { grid[y][x] }
  }))

  var layer = grids.stencil_of(grid)
  layer.paint(grids.lit_part(area), gray)
  expect grids.drawn(layer, grids.screen_of(grid)) == expected
}
