// Masks as plain grids of pixels, for the tests' slow models.
import random
import ./mask { Mask }
import ./mask_file
import ./plain/print
import ./printer { Screen }
import ./region { Region }
import ./rows { Rows }
import ./pen { Pen }
import ./stencil { Stencil }

pub type Grid = List<List<u8>>

// This also checks that the runs are in the form that a Mask promises.
pub fn pixels(layer: Mask, width: Int) -> Grid {
  List.filled_by(layer.height(), y => {
    var row = List.filled(width, u8(0)), end = 0, gray = u8(0)
    for run in layer.row(y) {
      expect run.gray != 0 and end <= run.start < run.end
      expect run.start > end or run.gray != gray
      row[run.start..run.end].fill(run.gray)
      (end, gray) = (run.end, run.gray)
    }

    row
  })
}

pub fn mask_of(grid: Grid) -> Mask {
  var layer: Mask = Rows.new()
  for row in grid {
    for x, gray in row { mask.add_run(edit layer, x, x + 1, gray) }
    layer.end_row()
  }

  layer
}

pub fn screen_of(grid: Grid) -> Screen {
  Screen { width: u16(grid[0].size), height: u16(grid.size) }
}

pub fn stencil_of(grid: Grid) -> Stencil {
  var out = Pen(screen_of(grid), 1)
  for y, row in grid {
    for x, gray in row + [0] {
      if gray != out.last_gray() { out.change(u16(x), u16(y), gray) }
    }
  }

  out.finish()
}

// Checks a stencil's bytes, and what it has noted about its pixels.
pub fn check_stencil(layer: Stencil, expected: Mask, screen: Screen) {
  expect mask_file.framed(layer.bytes) == print.encode(expected, screen)
  expect layer.exposure() == print.exposure(expected)
  expect layer.lit == region_where(expected, gray => gray > 0)
  expect layer.solid.size() == 0 or layer.solid.value == region_where(expected, gray => gray == 255)
}

pub fn drawn(layer: Stencil, screen: Screen) -> Grid {
  runs = mask_file.decode_layer(mask_file.framed(layer.bytes), screen) else panic("it's damaged")
  check_stencil(layer, runs, screen)
  pixels(runs, screen.width)
}

pub fn region_where(layer: Mask, is_in: fn(u8) -> Bool) -> Region {
  var borders = List<u32>()
  for y in 0..layer.height() {
    for run in layer.row(y).filter(run => is_in(run.gray)) {
      start = region.place(run.start, y)
      if borders.last() == start { borders.pop() } else { borders.push(start) }
      borders.push(region.place(run.end, y))
    }
  }

  Region(borders)
}

pub fn lit_part(grid: Grid) -> Region { region_where(mask_of(grid), gray => gray > 0) }

pub fn solid_part(grid: Grid) -> Region { region_where(mask_of(grid), gray => gray == 255) }

pub fn region_of(width: Int, height: Int, has: fn(Int, Int) -> Bool) -> Region {
  lit_part(List.filled_by(height, y => List.filled_by(width, x => u8(Int(has(x, y))))))
}

// Any share of its pixels are white, and the rest are black.
pub fn speckled(edit rng: random.Rng, width: Int, height: Int) -> Grid {
  share = rng.float()
  List.filled_by(height, _ => List.filled_by(width, _ => u8(255 * Int(rng.chance(share)))))
}

pub fn total(grid: Grid) -> Int { grid.sum(row => row.sum(gray => Int(gray))) }

// Hollows one layer by the spec's words: a pixel stays if anything that isn't fully covered, in any
// layer or beyond the print, is within the wall thickness of it. `steps` is the size of a pixel in
// x, y and z.
pub fn hollowed(layers: [Grid], z: Int, wall: Int, steps: [Int; 3]) -> Grid {
  List.filled_by(layers[z].size, y => List.filled_by(layers[z][y].size, x => {
    if is_near_outside(layers, [x, y, z], wall, steps) { layers[z][y][x] } else { 0 }
  }))
}

fn is_near_outside(layers: [Grid], at: [Int; 3], wall: Int, steps: [Int; 3]) -> Bool {
  sizes = [layers[0][0].size, layers[0].size, layers.size]
  for axis in 0..3 {
    if min(at[axis], sizes[axis] - 1 - at[axis]) * steps[axis] < wall { return true }
  }

  if layers[at[2]][at[1]][at[0]] != 255 { return true }
  for z, layer in layers {
    for y, row in layer {
      squared = gap_squared(z, at[2], steps[2]) + gap_squared(y, at[1], steps[1])
      if squared >= wall * wall { continue }
      for x, gray in row {
        if gray != 255 and squared + gap_squared(x, at[0], steps[0]) < wall * wall { return true }
      }
    }
  }

  false
}

fn gap_squared(a: Int, b: Int, step: Int) -> Int {
  gap = (max(a, b) - (min(a, b) + 1)) * step
  if gap > 0 { gap * gap } else { 0 }
}

// Floods each patch from its first pixel, and returns the pixels of those with nothing beneath.
pub fn floating_patches(layer: Grid, beneath: Grid) -> List<List<(Int, Int)>> {
  var seen = Set<(Int, Int)>(), floating = List<List<(Int, Int)>>()
  for first_y, row in layer {
    for first_x in 0..row.size {
      var patch = List<(Int, Int)>(), next: List<(Int, Int)> = [(first_x, first_y)]
      while next.pop() is some((x, y)) {
        if not 0 <= x < row.size or not 0 <= y < layer.size { continue }
        if layer[y][x] == 0 or seen.has((x, y)) { continue }
        seen.add((x, y))
        patch.push((x, y))
        next.extend([(x - 1, y), (x + 1, y), (x, y - 1), (x, y + 1)])
      }

      if not patch.is_empty() and patch.all(((x, y)) => beneath[y][x] == 0) { floating.push(patch) }
    }
  }

  floating
}
