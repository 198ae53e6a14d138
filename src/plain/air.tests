// Finds a whole print's pockets by flooding it a pixel at a time.
import ../grids { Grid }
import ../printer { Printer }

pub data Voxel { z: Int, y: Int, x: Int }

pub Voxel is Ordered

pub data Pocket { first: Voxel, top: Int, pixels: Int }

pub const lit = -1
pub const open = -2
const unseen = -3

// Each pixel's mark is `lit`, `open` or its pocket's index. The pockets are in the order of their
// first pixels.
pub data Air { marks: List<List<List<Int>>>, pockets: List<Pocket> }

pub fn of(layers: [Grid]) -> Air {
  var marks =
    layers.map(grid => grid.map(row => row.map(gray => if gray == 0 { unseen } else { lit })))
  (depth, height, width) = (layers.size, layers[0].size, layers[0][0].size)
  for z in 0..depth {
    for y in 0..height {
      is_on_border = z == 0 or z == depth - 1 or y == 0 or y == height - 1
      for x in 0..width {
        if (is_on_border or x == 0 or x == width - 1) and marks[z][y][x] == unseen {
          _ = flood(edit marks, Voxel { z, y, x }, open)
        }
      }
    }
  }

  pockets = flood_unseen(edit marks)
  Air { marks, pockets }
}

// The groups of pixels that differ between two prints. They join as a pocket's do.
pub fn changes(before: [Grid], after: [Grid]) -> List<Pocket> {
  var marks = before.map(grid => grid.map(row => row.map(_ => lit)))
  for z, grid in before {
    for y, row in grid {
      for x, gray in row {
        if gray != after[z][y][x] { marks[z][y][x] = unseen }
      }
    }
  }

  flood_unseen(edit marks)
}

fn flood_unseen(edit marks: [List<List<Int>>]) -> List<Pocket> {
  var pockets = List<Pocket>()
  for z in 0..marks.size {
    for y in 0..marks[z].size {
      for x in 0..marks[z][y].size {
        if marks[z][y][x] == unseen {
          pockets.push(flood(edit marks, Voxel { z, y, x }, pockets.size))
        }
      }
    }
  }

  pockets
}

fn flood(edit marks: [List<List<Int>>], first: Voxel, mark: Int) -> Pocket {
  var pocket = Pocket { first, top: first.z, pixels: 0 }, next: List<Voxel> = [first]
  while next.pop() is some(Voxel { z, y, x }) {
    if not 0 <= z < marks.size or not 0 <= y < marks[z].size or not 0 <= x < marks[z][y].size {
      continue
    }

    if marks[z][y][x] != unseen { continue }
    marks[z][y][x] = mark
    (pocket.top, pocket.pixels) = (max(pocket.top, z), pocket.pixels + 1)
    for step in [-1, 1] {
      next.push(Voxel { z: z + step, y, x })
      next.push(Voxel { z, y: y + step, x })
      next.push(Voxel { z, y, x: x + step })
    }
  }

  pocket
}

pub fn listing(heading: Str, pockets: [Pocket], machine: Printer) -> Text {
  var text = "{heading}: {pockets.size} ({volume(pockets.sum(each => each.pixels), machine)})\n"
  for Pocket { first, top, pixels } in pockets {
    cubic_nanometers =
      i128(pixels) * machine.pixel.x.units * machine.pixel.y.units * machine.layer.units
    if cubic_nanometers < 1_000_000_000_000_000_000 { continue }
    place = "({first.x}, {first.y})"
    text.add("layers {first.z + 1}-{top + 1}: {volume(pixels, machine)} at {place}\n")
  }

  text
}

pub fn volume(pixels: Int, machine: Printer) -> Text {
  "{machine.milliliters(pixels * 255).to_fixed(6)} ml"
}
