// Shells and cavities that are worked out by hand. convex_shells.tests and block_shells.tests have
// the slow models, and cavities.tests has whole runs.
import random
import ./plates { printed, side, signed_volume }
import ./shapes { cube, inside_out }

test "an inside-out solid is turned, alone or overlapping a larger or a smaller one" {
  expect signed_volume(inside_out(cube(0.0, 2.0))) == 8.0
  expect signed_volume(cube(0.0, 4.0) + inside_out(cube(3.0, 5.0))) == 72.0
  expect signed_volume(inside_out(cube(0.0, 4.0)) + cube(3.0, 5.0)) == 72.0
}

test "a cavity stays one, even if the whole file is inside out" {
  // The cavity's corners are in line with the diagonals of the cube's sides.
  jar = cube(0.0, 6.0) + inside_out(cube(1.0, 5.0))
  expect signed_volume(jar) == 152.0 and signed_volume(inside_out(jar)) == 152.0
  expect signed_volume(jar + cube(2.0, 3.0)) == 153.0
}

test "a shell that's inside a solid's bounding box, but pokes out of the solid, is turned" {
  corner =
    shapes.tetrahedron([(0.0, 0.0, 0.0), (12.0, 0.0, 0.0), (0.0, 12.0, 0.0), (0.0, 0.0, 12.0)])
  expect signed_volume(corner + inside_out(cube(2.0, 3.0))) == 287.0
  expect signed_volume(corner + inside_out(cube(3.5, 4.5))) == 289.0
}

test "a cavity may span two solids, and then takes only one of them from their overlap" {
  halves =
    shapes.box((0.0, 0.0, 0.0), (8.0, 14.0, 14.0)) + shapes.box((6.0, 1.0, 1.0), (14.0, 13.0, 13.0))
  cavity = inside_out(shapes.box((4.0, 4.0, 4.0), (10.0, 10.0, 10.0)))
  expect printed(halves + cavity)[7][7][3..11] == [255, 0, 0, 255, 255, 0, 0, 255]
}

test "an inside-out shell that's flush with a solid's face is a solid, on any side" {
  (low, high) = each(
    ((0.0, 2.0, 2.0), (1.0, 3.0, 3.0)),
    ((5.0, 2.0, 2.0), (6.0, 3.0, 3.0)),
    ((2.0, 0.0, 2.0), (3.0, 1.0, 3.0)),
    ((2.0, 5.0, 2.0), (3.0, 6.0, 3.0)),
    ((2.0, 2.0, 0.0), (3.0, 3.0, 1.0)),
    ((2.0, 2.0, 5.0), (3.0, 3.0, 6.0)),
  )

  expect signed_volume(cube(0.0, 6.0) + inside_out(shapes.box(low, high))) == 217.0
}

test "a mirrored strut with both ends inside other solids leaves no hole at its joints" {
  posts =
    shapes.box((0.0, 0.0, 0.0), (5.0, 14.0, 14.0)) + shapes.box((9.0, 0.0, 0.0), (14.0, 14.0, 14.0))
  strut = inside_out(shapes.box((2.0, 6.0, 6.0), (12.0, 8.0, 8.0)))
  expect printed(posts + strut)[7][7] == List.filled(side, u8(255))
}

test "a mirrored fin that's thinner than a pixel prints as it would the right way" {
  base = shapes.box((0.0, 0.0, 0.0), (14.0, 14.0, 7.0))
  fin = each(
    shapes.box((3.0, 3.0, 2.0), (3.25, 9.0, 14.0)),
    shapes.box((3.0, 3.0, 2.0), (9.0, 3.25, 14.0)),
  )

  expect printed(base + inside_out(fin)) == printed(base + fin)
}

test "a mirrored solid that shares a corner with another leaves no hole where they overlap" {
  mirrored = inside_out(shapes.box((0.0, 0.0, 0.0), (2.0, 2.0, 14.0)))
  layers = printed(shapes.box((0.0, 0.0, 0.0), (14.0, 14.0, 7.0)) + mirrored)
  expect layers[3][side - 1] == List.filled(side, u8(255))
}

test "a hollow part keeps its cavity beside a larger mirrored one" {
  jar = cube(0.0, 4.0) + inside_out(cube(1.0, 3.0))
  expect signed_volume(jar + inside_out(cube(5.0, 10.0))) == 64.0 - 8.0 + 125.0
}

// The base keeps the origin at a pixel's corner, so the face between them is on many middles.
test "solids that touch bury a cavity, whichever way the face between them runs" (seed: u32) {
  var rng = random.new(seed), facets = shapes.box((-15.0, -15.0, 0.0), (15.0, 15.0, 1.0))
  direction = (F64(2 * rng.between(-2, 1) + 1), F64(2 * rng.below(2) + 1))
  for turn in [1.0, -1.0] {
    (x, y) = (direction.0 * turn, direction.1 * turn)
    (behind, ahead) = (F64(rng.between(3, 5)), F64(rng.between(3, 5)))
    outline = [(-x * behind, -y * behind), (x * ahead, y * ahead), (-y * 3.0, x * 3.0)]
    facets += shapes.prism(outline, 0.0, F64(rng.between(9, 12)))
  }

  cavity = inside_out(shapes.box((-1.0, -1.0, 2.0), (1.0, 1.0, 7.0)))
  expect signed_volume(facets + cavity) == signed_volume(facets) - 20.0
}
