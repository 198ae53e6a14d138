// Small prints that are crowded with hollows, pockets and tunnels, to test draining on.
import random
import ./grids { Grid }
import ./printer { Length, Millimeters, Pixel, Printer, Screen }

// The hollows are any that have white all around, however thick the wall is said to be.
pub data Warren {
  cut: List<Grid>,
  hollowed: List<Grid>,
  machine: Printer,
  wall: Length,
  diameter: Length,
}

pub fn any_warren(edit rng: random.Rng) -> Warren {
  (width, height, depth) = (rng.between(8, 16), rng.between(8, 14), rng.between(8, 20))
  var cut = List.filled(depth, List.filled(height, List.filled(width, u8(255))))
  for _ in 0..rng.between(0, 14) {
    gray = if rng.chance(0.85) { u8(0) } else { u8(rng.between(1, 255)) }
    for (x, y, z) in any_block(edit rng, width, height, depth) { cut[z][y][x] = gray }
  }

  var hollowed = copy cut
  for _ in 0..rng.between(1, 20) {
    for (x, y, z) in any_block(edit rng, width, height, depth) {
      is_buried = [-1, 0, 1].all(step => {
        cut[z][y].get(x + step) == 255
          and cut[z].get(y + step)?.get(x) == 255
          and cut.get(z + step)?.get(y)?.get(x) == 255
      })

      if is_buried { hollowed[z][y][x] = 0 }
    }
  }

  machine = Printer {
    screen: Screen { width: u16(width), height: u16(height) },
    pixel: Pixel { x: 0.5, y: if rng.chance(0.7) { 0.5 } else { 0.75 } },
    layer: 0.5,
  }

  wall = Millimeters.units(rng.between(1, 10) * 200_000)
  diameter = Millimeters.units(rng.between(1, if rng.chance(0.9) { 8 } else { 30 }) * 250_000)
  Warren { cut, hollowed, machine, wall, diameter }
}

// Most are flat, so that many fit one above another.
fn any_block(edit rng: random.Rng, width: Int, height: Int, depth: Int) -> List<(Int, Int, Int)> {
  (across, along) = (rng.between(1, 7), rng.between(1, 7))
  up = rng.between(1, if rng.chance(0.7) { 2 } else { 6 })
  (x, y, z) =
    (rng.below(width - across + 1), rng.below(height - along + 1), rng.below(depth - up + 1))
  List.filled_by(across * along * up, i => {
    (x + i % across, y + i / across % along, z + i / (across * along))
  })
}
