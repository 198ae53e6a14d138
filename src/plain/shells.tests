// Sorts a mesh into solids, and turns inside-out ones the right way. A mirrored part often is one.
//
// A shell is a set of triangles that are joined by their corners. One that faces inward is a cavity
// if it lies inside the shells that face outward, and is otherwise an inside-out solid.
import graph { UnionFind }
import ./mesh { Triangle }
import ../stl { Point }

data Vector { x: F64, y: F64, z: F64 }

fn Vector.of(point: Point) -> Vector { Vector { x: point.x, y: point.y, z: point.z } }

fn Vector.minus(self, other: Vector) -> Vector {
  Vector { x: @x - other.x, y: @y - other.y, z: @z - other.z }
}

fn corners_of(triangle: Triangle, points: [Point]) -> [Vector; 3] {
  [Vector.of(points[triangle[0]]), Vector.of(points[triangle[1]]), Vector.of(points[triangle[2]])]
}

// Returns the solid that each point is in, numbered from 0. Each shell is a solid by itself, unless
// there are cavities. One of those may span several shells, so then the whole mesh is one solid.
pub fn sort_into_solids(points: [Point], edit triangles: [Triangle]) -> List<u32> {
  shell_of = label_shells(points.size, triangles)
  if face_outward(points, edit triangles, shell_of) { return List.filled(points.size, 0) }

  var numbers = Map<Size, u32>()
  shell_of.map(shell => numbers.get_or_insert(shell, u32(numbers.size)))
}

// Returns whether there are cavities, which are left facing inward.
fn face_outward(points: [Point], edit triangles: [Triangle], shell_of: [Size]) -> Bool {
  var volumes = List.filled(points.size, 0.0)
  for triangle in triangles {
    // Measuring from one of the shell's own points keeps a distant shell's volume precise.
    shell = shell_of[triangle[0]]
    origin = Vector.of(points[shell])
    [first, second, third] = corners_of(triangle, points)
    (a, b, c) = (first.minus(origin), second.minus(origin), third.minus(origin))
    volumes[shell] += a.x * (b.y * c.z - b.z * c.y)
      + a.y * (b.z * c.x - b.x * c.z)
      + a.z * (b.x * c.y - b.y * c.x)
  }

  // A whole file may be inside out, cavities and all.
  if volumes.sum() < 0.0 {
    for edit triangle in triangles { triangle.reverse() }
    for edit volume in volumes { volume = -volume }
  }

  var probes = List<Probe>()
  for i, point in points {
    if volumes[shell_of[i]] < 0.0 {
      probes.push(Probe { at: Vector.of(point), shell: shell_of[i] })
    }
  }

  if probes.is_empty() { return false }
  probes.sort_by(probe => probe.at.z)
  for triangle in triangles {
    if volumes[shell_of[triangle[0]]] >= 0.0 {
      count_crossings(corners_of(triangle, points), edit probes)
    }
  }

  var is_inside_out = List.filled(points.size, false)
  for probe in probes {
    if probe.winding == 0 { is_inside_out[probe.shell] = true }
  }

  for edit triangle in triangles {
    if is_inside_out[shell_of[triangle[0]]] { triangle.reverse() }
  }

  probes.any(probe => not is_inside_out[probe.shell])
}

// Returns, for each point, the index of one point of its shell.
fn label_shells(point_count: Size, triangles: [Triangle]) -> List<Size> {
  var shells = UnionFind.new()
  for [a, b, c] in triangles {
    _ = shells.union(a, b)
    _ = shells.union(a, c)
  }

  shells.labels(point_count)
}

// A corner of an inward shell. `winding` counts the outward shells around it, by a ray along x.
data Probe { at: Vector, shell: Size, winding: Int = 0 }

// The probes are in order of height.
fn count_crossings(corners: [Vector; 3], edit probes: [Probe]) {
  [a, b, c] = corners
  first = probes.partition_point(probe => probe.at.z < min(a.z, min(b.z, c.z)))
  for edit probe in probes[first..] {
    if probe.at.z >= max(a.z, max(b.z, c.z)) { break }

    // At the probe's height, the triangle is a line from its rising edge to its falling edge.
    z = probe.at.z
    var from = a, to = a
    for (start, end) in [(a, b), (b, c), (c, a)] {
      if start.z <= z < end.z { from = at_height(start, end, z) }
      if end.z <= z < start.z { to = at_height(end, start, z) }
    }

    if (from.y <= probe.at.y) == (to.y <= probe.at.y) { continue }
    x = from.x + (to.x - from.x) * (probe.at.y - from.y) / (to.y - from.y)
    if x < probe.at.x {
      probe.winding += if from.y < to.y { 1 } else { -1 }
    }
  }
}

fn at_height(below: Vector, above: Vector, z: F64) -> Vector {
  share = (z - below.z) / (above.z - below.z)
  Vector { x: below.x + (above.x - below.x) * share, y: below.y + (above.y - below.y) * share, z }
}
