// Sorts a mesh into solids, and turns inside-out ones the right way. A mirrored part often is one.
//
// A shell is a set of triangles that are joined by their corners. One that faces inward is a cavity
// if it lies inside the shells that face outward, and is otherwise an inside-out solid.
import graph { UnionFind }
import ./mesh { Triangle }
import ../stl { Point }

data Vector { x: F64, y: F64, z: F64 }

fn Vector.of(point: Point) -> Vector { Vector { x: point.x, y: point.y, z: point.z } }

fn Vector.minus(self, other: Vector) -> Vector {
  Vector { x: @x - other.x, y: @y - other.y, z: @z - other.z }
}

fn corners_of(triangle: Triangle, points: [Point]) -> [Vector; 3] {
  [Vector.of(points[triangle[0]]), Vector.of(points[triangle[1]]), Vector.of(points[triangle[2]])]
}

// Returns the shell that each point is in, numbered from 0, and whether each shell faces inward.
pub fn find(points: [Point], edit triangles: [Triangle]) -> (List<u32>, List<Bool>) {
  var numbers = Map<Size, u32>()
  shell_of = label_shells(points.size, triangles)
  faces_in = directions(points, edit triangles, shell_of)
  shells = shell_of.map(shell => numbers.get_or_insert(shell, u32(numbers.size)))
  (shells, numbers.keys().map(shell => faces_in[shell]))
}

fn directions(points: [Point], edit triangles: [Triangle], shell_of: [Size]) -> List<Bool> {
  var volumes = List.filled(points.size, 0.0)
  for triangle in triangles {
    // Measuring from one of the shell's own points keeps a distant shell's volume precise.
    shell = shell_of[triangle[0]]
    origin = Vector.of(points[shell])
    [first, second, third] = corners_of(triangle, points)
    (a, b, c) = (first.minus(origin), second.minus(origin), third.minus(origin))
    volumes[shell] += a.x * (b.y * c.z - b.z * c.y)
      + a.y * (b.z * c.x - b.x * c.z)
      + a.z * (b.x * c.y - b.y * c.x)
  }

  // A whole file may be inside out, cavities and all.
  if volumes.sum() < 0.0 {
    for edit triangle in triangles { triangle.reverse() }
    for edit volume in volumes { volume = -volume }
  }

  volumes.map(volume => volume < 0.0)
}

// Returns whether to turn each shell. `spots` has the shells around each pixel's middle.
pub fn to_turn(faces_in: [Bool], spots: [List<u32>]) -> List<Bool> {
  List.filled_by(faces_in.size, shell => {
    spots.any(around => around.has(u32(shell)) and around.all(other => faces_in[other]))
  })
}

// Returns, for each point, the index of one point of its shell.
fn label_shells(point_count: Size, triangles: [Triangle]) -> List<Size> {
  var shells = UnionFind.new()
  for [a, b, c] in triangles {
    _ = shells.union(a, b)
    _ = shells.union(a, c)
  }

  shells.labels(point_count)
}
