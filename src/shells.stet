// Sorts a mesh into solids, and turns inside-out ones the right way. A mirrored part often is one.
//
// A shell is a set of triangles that are joined by their corners. One that faces inward is a cavity
// if it lies inside the shells that face outward, and is otherwise an inside-out solid.
import ./patch { Face, Patch }
import ./stl { Point }

data Vector { x: F64, y: F64, z: F64 }

fn Vector.of(point: Point) -> Vector { Vector { x: point.x, y: point.y, z: point.z } }

fn Vector.minus(self, other: Vector) -> Vector {
  Vector { x: @x - other.x, y: @y - other.y, z: @z - other.z }
}

inline fn corners_of(face: Face, part: Patch) -> [Vector; 3] {
  [a, b, c] = part.corners(face)
  [Vector.of(a), Vector.of(b), Vector.of(c)]
}

// `roots` takes each number in the patches' `solids` to the least one in the same shell. This
// renumbers them from 0, and returns how many solids there are. Each shell is a solid by itself,
// unless there are cavities. One of those may span several shells, so then the whole mesh is one
// solid.
pub fn sort_into_solids(edit patches: [Patch], roots: [Size]) -> Size {
  // Only a closed shell has a volume, or an inside. Every mesh is made by way of this call.
  proved require patch.is_closed(patches)

  // A shell's origin is its first point.
  var numbers = List<u32>(), origins = List<Vector>()
  for edit part in patches {
    var first = 0
    for shell, edit solid in part.solids {
      while part.shells[first] != shell { first += 1 }
      is_new = roots[solid] == solid
      solid = if is_new { u32(origins.size) } else { numbers[roots[solid]] }
      if is_new { origins.push(Vector.of(part.points[first])) }
      numbers.push(solid)
    }
  }

  if not face_outward(edit patches, origins) { return origins.size }
  for edit part in patches { part.solids.fill(0) }
  1
}

// Returns whether there are cavities, which are left facing inward.
fn face_outward(edit patches: [Patch], origins: [Vector]) -> Bool {
  var volumes = List.filled(origins.size, 0.0)
  for part in patches { add_volumes(part, origins, edit volumes) }

  // A whole file may be inside out, cavities and all.
  if volumes.sum() < 0.0 {
    turn(edit patches, _ => true)
    for edit volume in volumes { volume = -volume }
  }

  if volumes.all(volume => volume >= 0.0) { return false }
  var probes = List<Probe>()
  for part in patches {
    for i, point in part.points {
      shell = part.solid_at(i)
      if volumes[shell] < 0.0 { probes.push(Probe { at: Vector.of(point), shell }) }
    }
  }

  probes.sort_by(probe => probe.at.z)
  for part in patches {
    for face in part.faces {
      if volumes[part.solid_at(face.corners[0])] >= 0.0 {
        count_crossings(corners_of(face, part), edit probes)
      }
    }
  }

  var is_inside_out = List.filled(origins.size, false)
  for probe in probes {
    if probe.winding == 0 { is_inside_out[probe.shell] = true }
  }

  turn(edit patches, shell => is_inside_out[shell])
  probes.any(probe => not is_inside_out[probe.shell])
}

// Measuring from one of a shell's own points keeps a distant shell's volume precise.
simd fn add_volumes(part: Patch, origins: [Vector], edit volumes: [F64]) {
  for face in part.faces {
    shell = part.solid_at(face.corners[0])
    origin = origins[shell]
    [first, second, third] = corners_of(face, part)
    (a, b, c) = (first.minus(origin), second.minus(origin), third.minus(origin))
    volumes[shell] += a.x * (b.y * c.z - b.z * c.y)
      + a.y * (b.z * c.x - b.x * c.z)
      + a.z * (b.x * c.y - b.y * c.x)
  }
}

fn turn(edit patches: [Patch], should_turn: fn(u32) -> Bool) {
  for edit part in patches {
    for edit face in part.faces {
      if should_turn(part.solids[part.shells[face.corners[0]]]) { face.turn() }
    }
  }
}

// A corner of an inward shell. `winding` counts the outward shells around it, by a ray along x.
data Probe { at: Vector, shell: Size, winding: Int = 0 }

// The probes are in order of height.
fn count_crossings(corners: [Vector; 3], edit probes: [Probe]) {
  [a, b, c] = corners
  first = probes.partition_point(probe => probe.at.z < min(a.z, min(b.z, c.z)))
  for edit probe in probes[first..] {
    if probe.at.z >= max(a.z, max(b.z, c.z)) { break }

    // At the probe's height, the triangle is a line from its rising edge to its falling edge.
    z = probe.at.z
    var from = a, to = a
    for (start, end) in [(a, b), (b, c), (c, a)] {
      if start.z <= z < end.z { from = at_height(start, end, z) }
      if end.z <= z < start.z { to = at_height(end, start, z) }
    }

    if (from.y <= probe.at.y) == (to.y <= probe.at.y) { continue }
    x = from.x + (to.x - from.x) * (probe.at.y - from.y) / (to.y - from.y)
    if x < probe.at.x {
      probe.winding += if from.y < to.y { 1 } else { -1 }
    }
  }
}

fn at_height(below: Vector, above: Vector, z: F64) -> Vector {
  share = (z - below.z) / (above.z - below.z)
  Vector { x: below.x + (above.x - below.x) * share, y: below.y + (above.y - below.y) * share, z }
}
