import random
import ./band { Walker }
import ./grids { Grid }
import ./mesh { Mesh }
import ./plate { Misfit }
import ./printer { Printer, Pixel, Screen, Side }
import ./shapes
import ./stl { Facet, Point }

fn unit_printer(width: Side, height: Side) -> Printer {
  Printer { screen: Screen { width, height }, pixel: Pixel { x: 1, y: 1 }, layer: 1 }
}

fn layers(models: [List<Facet>], machine: Printer, batch: Size = 3) -> List<Grid> {
  model = Plate(models.map(facets => Mesh(facets)), machine)
  var walker = Walker(), sweep = Sweep(model, 1), all = List<Grid>()
  for band_start in 0..Int(model.layer_count) by 2 * batch {
    band_end = min(band_start + 2 * batch, model.layer_count)
    slopes = walker.band(model, band_start, band_end)
    for first in band_start..band_end by batch {
      for layer in sweep.layers(model, slopes, first, min(first + batch, band_end)) {
        all.push(grids.drawn(layer, machine.screen))
      }
    }
  }

  all
}

test "models are centered together, dropped onto the plate and seen from above" {
  far_left = shapes.box((10.0, 21.0, -7.0), (11.0, 22.0, -5.0))
  near_right = shapes.box((11.0, 20.0, -6.0), (12.0, 21.0, -4.0))
  expect layers([far_left, near_right], unit_printer(4, 2)) == [
    [[0, 255, 0, 0], [0, 0, 0, 0]],
    [[0, 255, 0, 0], [0, 0, 255, 0]],
    [[0, 0, 0, 0], [0, 0, 255, 0]],
  ]
}

test "a face that's exactly at a cut counts as below it" {
  base = shapes.box((0.0, 0.0, 0.0), (2.0, 1.0, 1.5))
  tower = shapes.box((0.0, 0.0, 1.5), (1.0, 1.0, 2.5))
  expect layers([base, tower], unit_printer(2, 1)) == [[[255, 255]], [[255, 0]]]
}

test "a model may fill the screen, and no more" {
  machine = Printer {
    screen: Screen { width: 3, height: 2 },
    pixel: Pixel { x: 0.1, y: 0.15 },
    layer: 1,
  }

  expect layers([shapes.box((0.0, 0.0, 0.0), (0.3, 0.3, 1.0))], machine)
    == [[[255, 255, 255], [255, 255, 255]]]
  expect layers([shapes.box((0.0, 0.0, 0.0), (0.301, 0.3, 1.0))], machine) fails Misfit.too_wide(
    _, _,
  )
  expect layers([shapes.box((0.0, 0.0, 0.0), (0.3, 0.301, 1.0))], machine) fails Misfit.too_wide(
    _, _,
  )
}

test "a model may have no layers, but one with too many is refused" {
  expect layers([[]], unit_printer(1, 1)) == []
  expect layers([shapes.box((0.0, 0.0, 0.0), (1.0, 1.0, 0.4))], unit_printer(1, 1)) == []
  expect layers(
    [shapes.box((0.0, 0.0, -3e38), (1.0, 1.0, 3e38))],
    unit_printer(1, 1),
  ) fails Misfit.too_tall
}

// The range of x that's behind every face of a convex solid, with the faces moved out by `slack`.
fn chord(facets: [Facet], y: F64, z: F64, slack: F64) -> (F64, F64) {
  var left = -99.0, right = 99.0
  for [a, b, c] in facets {
    normal_x = F64((b.y - a.y) * (c.z - a.z) - (b.z - a.z) * (c.y - a.y))
    normal_y = F64((b.z - a.z) * (c.x - a.x) - (b.x - a.x) * (c.z - a.z))
    normal_z = F64((b.x - a.x) * (c.y - a.y) - (b.y - a.y) * (c.x - a.x))
    room = slack + normal_x * a.x - normal_y * (y - a.y) - normal_z * (z - a.z)
    if normal_x > 0.0 { right = min(right, room / normal_x) }
    if normal_x < 0.0 { left = max(left, room / normal_x) }
    if normal_x == 0.0 and room < 0.0 { return (0.0, 0.0) }
  }

  (left, right)
}

fn gray_between(chords: [(F64, F64)], x: F64) -> F64 {
  chords.sum(((left, right)) => max(min(right, x + 1.0) - max(left, x), 0.0)) * 255.0
    / F64(chords.size)
}

fn middle_of(numbers: [F32]) -> F64 {
  sorted = numbers.sorted_by(number => number)
  F64(sorted[0] + sorted[sorted.size - 1]) / 2.0
}

fn check_tetrahedron(corners: [shapes.Corner; 4], batch: Size) {
  facets = shapes.tetrahedron(corners)
  machine = Printer {
    screen: Screen { width: 8, height: 16 },
    pixel: Pixel { x: 1, y: 0.5 },
    layer: 0.25,
  }

  all = layers([facets], machine, batch)
  expect all.size == 32 and all == layers([facets], machine)

  left = middle_of(facets.flat_map(facet => facet.map(corner => corner.x))) - 4.0
  top = middle_of(facets.flat_map(facet => facet.map(corner => corner.y))) + 4.0
  for layer, grid in all {
    z = (F64(layer) + 0.5) / 4.0
    for y, row in grid {
      // A scan line that lies exactly in a face may count as inside or outside.
      lines = List.filled_by(16, line => top - (F64(y * 16 + line) + 0.5) / 32.0)
      inner = lines.map(line => chord(facets, line, z, -1e-9))
      outer = lines.map(line => chord(facets, line, z, 1e-9))
      for x, gray in row {
        expect gray_between(inner, left + F64(x)) - 0.51
          <= F64(gray)
          <= gray_between(outer, left + F64(x)) + 0.51
      }
    }
  }
}

test "each pixel of a tetrahedron has its gray, in batches of any size" (seed: u32) {
  var rng = random.new(seed)

  // Small whole numbers put many corners and edges exactly on cuts and pixel borders.
  check_tetrahedron(
    [
      (F64(rng.below(9)), F64(rng.below(9)), 0.0),
      (F64(rng.below(9)), F64(rng.below(9)), F64(rng.below(65)) / 8.0),
      (F64(rng.below(9)), F64(rng.below(9)), F64(rng.below(65)) / 8.0),
      (F64(rng.below(9)), F64(rng.below(9)), 8.0),
    ],
    rng.between(1, 40),
  )
}

test "so does a sliver with a scan line in its widest face at every layer" {
  check_tetrahedron([(1.0, 7.0, 0.0), (7.0, 4.0, 8.0), (5.0, 4.0, 6.875), (0.0, 4.0, 8.0)], 32)
}

test "a part that's folded inside out cancels no other solid, in its own file or another" {
  // Swapping the sides of a box's far end makes each cut a bow tie.
  twisted =
    shapes.box((0.0, 0.0, 0.0), (4.0, 4.0, 1.0)).map(([a, b, c]) => [twist(a), twist(b), twist(c)])
  block = shapes.box((-1.0, -1.0, 0.0), (5.0, 5.0, 1.0))
  full = [List.filled(6, List.filled(6, u8(255)))]
  expect layers([twisted, block], unit_printer(6, 6)) == full
  expect layers([twisted + block], unit_printer(6, 6)) == full
}

fn twist(corner: Point) -> Point {
  if corner.x == 4.0 { Point { ..corner, y: 4.0 - corner.y } } else { corner }
}

test "a model's own cavity is empty, except where another solid fills it" {
  cavity = shapes.inside_out(shapes.box((1.0, 1.0, 1.0), (4.0, 2.0, 2.0)))
  jar = shapes.box((0.0, 0.0, 0.0), (5.0, 3.0, 3.0)) + cavity
  pin = shapes.box((2.0, 1.0, 0.0), (3.0, 2.0, 3.0))
  expect layers([jar, pin], unit_printer(5, 3))[1][1] == [255, 0, 255, 0, 255]
  expect layers([jar + pin], unit_printer(5, 3))[1][1] == [255, 0, 255, 0, 255]
}
