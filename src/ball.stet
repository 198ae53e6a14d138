// Which pixels are within the wall thickness of each other.
//
// A pixel of a layer is a block, and the distance between two blocks is that between their nearest
// points. Measuring between their centers would leave a sloping wall too thin.
part proofs/ball

import ./printer { Length, Printer }

// The pixels that are nearer than the wall thickness to the one at its center.
pub type Ball {
  // `reaches[dz][dy]` is how many pixels the ball reaches to each side, dz layers and dy rows from
  // its center. Each list ends where the ball does.
  pub readonly reaches: List<List<u16>>,
}
  claim @reaches.size > 0 and @reaches[0].size > 0

  // It's widest at its center, and never widens from one row to the next one out.
  claim every across in @reaches {
    across.size <= @reaches[0].size and every dy, pixels in across {
      pixels <= @reaches[0][0] and every nearer in 0..dy { pixels <= across[nearer] }
    }
  }

// Returns none if the ball is larger than the print, so that there can be nothing to remove.
pub fn Ball.of(wall: Length, machine: Printer, layer_count: u32) -> Ball? {
  // The ball holds every pixel that's within the wall thickness, and no other.
  claim if result is some(ball) {
    every dx: Size, dy: Size, dz: Size {
      ball.holds(dx, dy, dz) == is_near(wall, machine, dx, dy, dz)
    }
  }

  // If it's none, every pixel is within the wall thickness of one that's beyond the print.
  claim if result is none {
    every x in 0..Int(machine.screen.width) {
      every y in 0..Int(machine.screen.height) {
        every z in 0..Int(layer_count) {
          is_near(wall, machine, min(x + 1, machine.screen.width - x), 0, 0)
            or is_near(wall, machine, 0, min(y + 1, machine.screen.height - y), 0)
            or is_near(wall, machine, 0, 0, min(z + 1, layer_count - z))
        }
      }
    }
  }

  columns = radius(wall, machine.pixel.x)
  rows = radius(wall, machine.pixel.y)
  layers = radius(wall, machine.layer)
  if 2 * columns >= machine.screen.width
      or 2 * rows >= machine.screen.height
      or 2 * layers >= layer_count {
    proof axes_are_near(wall, machine)
    return none
  }

  reaches = List.filled_by(layers + 1, dz => reaches_in_layer(wall, machine, dz))
  proof narrows(wall, machine, reaches)
  Ball { reaches }
}

// How far it reaches to each side in a row of a layer, or -1 if it has no pixel there.
pub spec fn Ball.reach_at(self, dy: Int, dz: Int) -> Int {
  if dz.abs() < @reaches.size and dy.abs() < @reaches[dz.abs()].size {
    @reaches[dz.abs()][dy.abs()]
  } else {
    -1
  }
}

pub spec fn Ball.holds(self, dx: Size, dy: Size, dz: Size) -> Bool {
  dz < @reaches.size and dy < @reaches[dz].size and dx <= @reaches[dz][dy]
}

fn reaches_in_layer(wall: Length, machine: Printer, dz: Size) -> List<u16> {
  claim every dx: Size, dy: Size {
    (dy < result.size and dx <= result[dy]) == is_near(wall, machine, dx, dy, dz)
  }

  var across = List<u16>()
  while reach(wall, machine, across.size, dz) is some(pixels) {
    invariant every dx: Size, dy: Size {
      if dy < across.size { (dx <= across[dy]) == is_near(wall, machine, dx, dy, dz) }
    }

    across.push(u16(pixels))
  }

  across
}

pub fn Ball.layers(self) -> Int { @reaches.size - 1 }

pub fn Ball.rows(self) -> Int { @reaches[0].size - 1 }

// The number of steps to the farthest block along one axis that's nearer than the wall thickness.
fn radius(wall: Length, step: Length) -> Int { wall.units.ceil_div(step.units) }

// In nanometers, the gap between two blocks that are `steps` apart along one axis.
pub spec fn exact_gap(steps: Int, step: Length) -> Int { max(steps - 1, 0) * step.units }

pub spec fn is_near(wall: Length, machine: Printer, dx: Int, dy: Int, dz: Int) -> Bool {
  x = exact_gap(dx, machine.pixel.x)
  y = exact_gap(dy, machine.pixel.y)
  z = exact_gap(dz, machine.layer)
  x * x + y * y + z * z < wall.units * wall.units
}

// Returns none if the ball has no pixel in that row.
fn reach(wall: Length, machine: Printer, dy: Size, dz: Size) -> Int? {
  claim every dx: Size {
    is_near(wall, machine, dx, dy, dz) == (result is some(pixels) and dx <= pixels)
  }

  y = max(dy - 1, 0) * machine.pixel.y.units
  z = max(dz - 1, 0) * machine.layer.units
  room = wall.units * wall.units - y * y - z * z
  if room <= 0 { return none }
  (room - 1).isqrt() / machine.pixel.x.units + 1
}
