// Finds a mesh's shells, and which of them are inside out. A mirrored part often is.
//
// A shell is a set of triangles that are joined by their corners, and it ends as soon as those so
// far in the file are closed.
import graph { UnionFind }
import ./mesh { Triangle }
import ../stl { Point }

data Vector { x: F64, y: F64, z: F64 }

fn Vector.of(point: Point) -> Vector { Vector { x: point.x, y: point.y, z: point.z } }

fn Vector.minus(self, other: Vector) -> Vector {
  Vector { x: @x - other.x, y: @y - other.y, z: @z - other.z }
}

fn corners_of(triangle: Triangle, points: [Point]) -> [Vector; 3] {
  [Vector.of(points[triangle[0]]), Vector.of(points[triangle[1]]), Vector.of(points[triangle[2]])]
}

// Returns the shell that each triangle is in, numbered from 0, and whether each shell faces inward.
pub fn find(points: [Point], edit triangles: [Triangle]) -> (List<u32>, List<Bool>) {
  shell_of = label_shells(points.size, triangles)
  var volumes = List<F64>(), origins = List<Vector>()
  for i, triangle in triangles {
    // Measuring from one of the shell's own points keeps a distant shell's volume precise.
    shell = shell_of[i]
    volumes.grow_to(shell + 1, 0.0)
    origins.grow_to(shell + 1, Vector.of(points[triangle[0]]))
    origin = origins[shell]
    [first, second, third] = corners_of(triangle, points)
    (a, b, c) = (first.minus(origin), second.minus(origin), third.minus(origin))
    volumes[shell] += a.x * (b.y * c.z - b.z * c.y)
      + a.y * (b.z * c.x - b.x * c.z)
      + a.z * (b.x * c.y - b.y * c.x)
  }

  // A whole file may be inside out, cavities and all.
  if volumes.sum() < 0.0 {
    for edit triangle in triangles { triangle.reverse() }
    for edit volume in volumes { volume = -volume }
  }

  (shell_of, volumes.map(volume => volume < 0.0))
}

// Returns whether to turn each shell. `buried` returns those of some guests that some hosts bury.
pub fn to_turn(faces_in: [Bool], buried: fn([u32], [u32]) -> List<u32>) -> List<Bool> {
  shells = List.filled_by(faces_in.size, shell => u32(shell))
  (inward, outward) =
    (shells.filter(shell => faces_in[shell]), shells.filter(shell => not faces_in[shell]))
  var cavities = copy inward, solids = copy outward
  loop {
    count = cavities.size + solids.size
    cavities = buried(cavities, solids)
    solids = without(solids, buried(solids, without(inward, cavities)))
    if cavities.size + solids.size == count { break }
  }

  shells.map(shell => not cavities.has(shell) and not solids.has(shell))
}

fn without(shells: [u32], others: [u32]) -> List<u32> {
  shells.filter(shell => not others.has(shell))
}

fn label_shells(point_count: Size, triangles: [Triangle]) -> List<u32> {
  var joined = UnionFind.new()
  for [a, b, c] in triangles {
    _ = joined.union(a, b)
    _ = joined.union(a, c)
  }

  // For each set of joined triangles, its latest shell and the edges that still need a partner.
  var latest = Map<Size, u32>(), rims = Map<Size, List<(u32, u32)>>(), count = u32(0)
  var shells = List<u32>()
  for [a, b, c] in triangles {
    root = joined.find(a)
    edit rim = rims.get_or_insert(root, [])
    if rim.is_empty() { (latest[root], count) = (count, count + 1) }
    shells.push(latest.get(root) else panic("its first triangle started a shell"))
    for (from, to) in [(a, b), (b, c), (c, a)] {
      if rim.find((to, from)) is some(at) { _ = rim.swap_remove(at) } else { rim.push((from, to)) }
    }
  }

  shells
}
