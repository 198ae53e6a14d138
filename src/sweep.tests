import random
import ./grids { Grid }
import ./printer { Pixel, Screen, Side }
import ./shapes
import ./stl { Facet, Point }

fn unit_printer(width: Side, height: Side) -> Printer {
  Printer { screen: Screen { width, height }, pixel: Pixel { x: 1, y: 1 }, layer: 1 }
}

fn layers(models: [List<Facet>], machine: Printer, batch: Size = 3) -> List<Grid> {
  var sweep = Sweep(models.map(facets => Mesh(facets)), machine), all = List<Grid>()
  while not sweep.is_done() {
    for layer in sweep.advance(batch) { all.push(grids.pixels(layer, machine.screen.width)) }
  }

  all
}

test "models are centered together, dropped onto the plate and seen from above" {
  far_left = shapes.box((10.0, 21.0, -7.0), (11.0, 22.0, -5.0))
  near_right = shapes.box((11.0, 20.0, -6.0), (12.0, 21.0, -4.0))
  expect layers([far_left, near_right], unit_printer(4, 2)) == [
    [[0, 255, 0, 0], [0, 0, 0, 0]],
    [[0, 255, 0, 0], [0, 0, 255, 0]],
    [[0, 0, 0, 0], [0, 0, 255, 0]],
  ]
}

test "a face that's exactly at a cut counts as below it" {
  base = shapes.box((0.0, 0.0, 0.0), (2.0, 1.0, 1.5))
  tower = shapes.box((0.0, 0.0, 1.5), (1.0, 1.0, 2.5))
  expect layers([base, tower], unit_printer(2, 1)) == [[[255, 255]], [[255, 0]]]
}

test "a model may fill the screen, and no more" {
  machine = Printer {
    screen: Screen { width: 3, height: 2 },
    pixel: Pixel { x: 0.1, y: 0.15 },
    layer: 1,
  }

  expect layers([shapes.box((0.0, 0.0, 0.0), (0.3, 0.3, 1.0))], machine)
    == [[[255, 255, 255], [255, 255, 255]]]
  expect layers([shapes.box((0.0, 0.0, 0.0), (0.301, 0.3, 1.0))], machine) fails Misfit.too_wide(
    _, _,
  )
  expect layers([shapes.box((0.0, 0.0, 0.0), (0.3, 0.301, 1.0))], machine) fails Misfit.too_wide(
    _, _,
  )
}

test "a model with no layers, or too many, is refused" {
  expect layers([[]], unit_printer(1, 1)) fails Misfit.no_layers
  expect layers(
    [shapes.box((0.0, 0.0, 0.0), (1.0, 1.0, 0.4))],
    unit_printer(1, 1),
  ) fails Misfit.no_layers
  expect layers(
    [shapes.box((0.0, 0.0, -3e38), (1.0, 1.0, 3e38))],
    unit_printer(1, 1),
  ) fails Misfit.too_tall
}

test "a tetrahedron's layers add up to its volume, in batches of any size" (seed: u32) {
  var rng = random.new(seed)

  // Small whole numbers put many corners and edges exactly on cuts and pixel borders.
  facets = shapes.tetrahedron([
    (F64(rng.below(9)), F64(rng.below(9)), 0.0),
    (F64(rng.below(9)), F64(rng.below(9)), F64(rng.below(65)) / 8.0),
    (F64(rng.below(9)), F64(rng.below(9)), F64(rng.below(65)) / 8.0),
    (F64(rng.below(9)), F64(rng.below(9)), 8.0),
  ])

  machine = Printer {
    screen: Screen { width: 8, height: 16 },
    pixel: Pixel { x: 1, y: 0.5 },
    layer: 0.25,
  }

  all = layers([facets], machine)
  expect all == layers([facets], machine, rng.between(1, 40))

  // Cutting halfway up a layer is off by at most a little at each corner's height.
  volume = machine.milliliters(all.sum(grid => grids.total(grid))) * 1000.0
  expect volume.is_near(shapes.volume(facets), 0.3 + 0.02 * volume)
}

test "a part that's folded inside out cancels no other solid, in its own file or another" {
  // Swapping the sides of a box's far end makes each cut a bow tie.
  twisted =
    shapes.box((0.0, 0.0, 0.0), (4.0, 4.0, 1.0)).map(([a, b, c]) => [twist(a), twist(b), twist(c)])
  block = shapes.box((-1.0, -1.0, 0.0), (5.0, 5.0, 1.0))
  full = [List.filled(6, List.filled(6, u8(255)))]
  expect layers([twisted, block], unit_printer(6, 6)) == full
  expect layers([twisted + block], unit_printer(6, 6)) == full
}

fn twist(corner: Point) -> Point {
  if corner.x == 4.0 { Point { ..corner, y: 4.0 - corner.y } } else { corner }
}

test "a model's own cavity is empty, except where another solid fills it" {
  cavity = shapes.inside_out(shapes.box((1.0, 0.5, 0.25), (4.0, 2.5, 0.75)))
  hollow = shapes.box((0.0, 0.0, 0.0), (5.0, 3.0, 1.0)) + cavity
  pin = shapes.box((2.0, 1.0, 0.0), (3.0, 2.0, 1.0))
  expect layers([hollow, pin], unit_printer(5, 3))[0][1] == [255, 0, 255, 0, 255]
  expect layers([hollow + pin], unit_printer(5, 3))[0][1] == [255, 0, 255, 0, 255]
}
