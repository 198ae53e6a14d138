// Drains a whole print as README.md and NOTES.md say, trying every hole a pixel at a time.
import ../grids { Grid }
import ../printer { Length, Printer }
import ./air { Air, Pocket }

// Its layers are from `bottom` to `top`.
pub data Hole { bottom: Int, top: Int, x: Int, y: Int }

// `text` is the report's lists of drains and filled hollows.
pub data Drained { layers: List<Grid>, holes: List<Hole>, text: Text }

pub fn of(
  cut: [Grid],
  hollowed: [Grid],
  machine: Printer,
  wall: Length,
  diameter: Length,
) -> Drained {
  (found, circle) = (air.of(hollowed), circle_of(diameter, machine))
  var layers = copy hollowed, holes = List<Hole>()
  var filled = List<Pocket>(), lines = "", drained_pixels = 0
  for index, pocket in found.pockets {
    if cut[pocket.first.z][pocket.first.y][pocket.first.x] == 0 { continue }
    if best_hole(found, index, circle, machine.layer, wall, diameter) is some(hole) {
      holes.push(hole)
      drained_pixels += pocket.pixels
      volume = air.volume(pocket.pixels, machine)
      lines.add("layers {hole.bottom + 1}-{hole.top + 1}: {volume} at ({hole.x}, {hole.y})\n")
    } else {
      filled.push(pocket)
      for z in pocket.first.z..=pocket.top {
        for y, row in found.marks[z] {
          for x, mark in row {
            if mark == index { layers[z][y][x] = 255 }
          }
        }
      }
    }
  }

  for Hole { bottom, top, x, y } in holes {
    for z in bottom..=top {
      for (dx, dy) in circle { layers[z][y + dy][x + dx] = 0 }
    }
  }

  heading = "drains: {holes.size} ({air.volume(drained_pixels, machine)})\n"
  Drained { layers, holes, text: heading + lines + air.listing("filled", filled, machine) }
}

// The steps from a circle's center to each of its pixels.
pub fn circle_of(diameter: Length, machine: Printer) -> List<(Int, Int)> {
  (x, y) = (machine.pixel.x.units, machine.pixel.y.units)
  var circle = List<(Int, Int)>()
  for dy in -(diameter.units / y)..=diameter.units / y {
    for dx in -(diameter.units / x)..=diameter.units / x {
      squared = (dx * x).pow(2) + (dy * y).pow(2)
      if 4 * squared <= diameter.units.pow(2) { circle.push((dx, dy)) }
    }
  }

  circle
}

fn best_hole(
  found: Air,
  hollow: Int,
  circle: [(Int, Int)],
  layer: Length,
  wall: Length,
  diameter: Length,
) -> Hole? {
  for above in found.pockets[hollow].first.z..=found.pockets[hollow].top {
    var centers = List<(Int, Int)>()
    for y, row in found.marks[above] {
      for x, mark in row {
        if mark == hollow and is_all(found.marks[above], circle, x, y, hollow) {
          centers.push((x, y))
        }
      }
    }

    for depth in 1..=above {
      if depth * layer.units > 2 * wall.units + diameter.units { break }
      bottom = above - depth
      for (x, y) in centers {
        fits = if bottom == 0 {
          (depth - 1) * layer.units < wall.units
        } else {
          is_all(found.marks[bottom - 1], circle, x, y, air.open)
        }

        if fits { return Hole { bottom, top: above - 1, x, y } }
      }
    }
  }

  none
}

fn is_all(marks: [List<Int>], circle: [(Int, Int)], x: Int, y: Int, mark: Int) -> Bool {
  circle.all(((dx, dy)) => marks.get(y + dy)?.get(x + dx) == mark)
}
