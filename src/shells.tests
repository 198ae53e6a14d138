import ./mesh { Mesh }
import ./shapes { inside_out }
import ./stl { Facet }

fn cube(low: F64, high: F64) -> List<Facet> { shapes.box((low, low, low), (high, high, high)) }

// Each shell counts by the way that it faces, and overlaps count twice.
fn signed_volume(facets: [Facet]) -> F64 { shapes.volume(shapes.facets_of(Mesh(facets))) }

test "an inside-out solid is turned, alone or overlapping a larger or a smaller one" {
  expect signed_volume(inside_out(cube(0.0, 2.0))) == 8.0
  expect signed_volume(cube(0.0, 4.0) + inside_out(cube(3.0, 5.0))) == 72.0
  expect signed_volume(inside_out(cube(0.0, 4.0)) + cube(3.0, 5.0)) == 72.0
}

test "a cavity stays one, even if the whole file is inside out" {
  // The cavity's corners are in line with the diagonals of the cube's sides.
  hollow = cube(0.0, 6.0) + inside_out(cube(1.0, 5.0))
  expect signed_volume(hollow) == 152.0 and signed_volume(inside_out(hollow)) == 152.0
  expect signed_volume(hollow + cube(2.0, 3.0)) == 153.0
}

test "a shell that's inside a solid's bounding box, but pokes out of the solid, is turned" {
  corner =
    shapes.tetrahedron([(0.0, 0.0, 0.0), (12.0, 0.0, 0.0), (0.0, 12.0, 0.0), (0.0, 0.0, 12.0)])
  expect signed_volume(corner + inside_out(cube(2.0, 3.0))) == 287.0
  expect signed_volume(corner + inside_out(cube(3.5, 4.5))) == 289.0
}
