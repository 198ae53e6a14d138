// Sorts a mesh into solids, and turns inside-out ones the right way. A mirrored part often is one.
//
// A shell is a set of triangles that are joined by their corners. One that faces inward is a cavity
// if it lies inside the shells that face outward, and is otherwise an inside-out solid.
import ./enclosure { Role }
import ./patch { Face, Patch }
import ./plate { Placement }
import ./stl { Point }

data Vector { x: F64, y: F64, z: F64 }

fn Vector.of(point: Point) -> Vector { Vector { x: point.x, y: point.y, z: point.z } }

fn Vector.minus(self, other: Vector) -> Vector {
  Vector { x: @x - other.x, y: @y - other.y, z: @z - other.z }
}

inline fn corners_of(face: Face, part: Patch) -> [Vector; 3] {
  [a, b, c] = part.corners(face)
  [Vector.of(a), Vector.of(b), Vector.of(c)]
}

// `roots` takes each number in the patches' `solids` to the least one in the same shell. This
// renumbers them from 0, and returns whether each shell faces inward.
pub fn number(edit patches: [Patch], roots: [Size]) -> List<Bool> {
  // Only a closed shell has a volume, or an inside. Every mesh is made by way of this call.
  proved require patch.is_closed(patches)

  // A shell's origin is its first point.
  var numbers = List<u32>(), origins = List<Vector>()
  for edit part in patches {
    var first = 0
    for shell, edit solid in part.solids {
      while part.shells[first] != shell { first += 1 }
      is_new = roots[solid] == solid
      solid = if is_new { u32(origins.size) } else { numbers[roots[solid]] }
      if is_new { origins.push(Vector.of(part.points[first])) }
      numbers.push(solid)
    }
  }

  var volumes = List.filled(origins.size, 0.0)
  for part in patches { add_volumes(part, origins, edit volumes) }

  // A whole file may be inside out, cavities and all.
  if volumes.sum() < 0.0 {
    turn(edit patches, _ => true)
    for edit volume in volumes { volume = -volume }
  }

  volumes.map(volume => volume < 0.0)
}

// Turns the inward shells that aren't cavities, and returns how many solids there are. Each shell
// is a solid by itself, unless there are cavities. One of those may span several shells, so then
// the whole mesh is one solid.
pub fn sort_into_solids(
  edit patches: [Patch],
  faces_in: [Bool],
  placement: Placement,
  layer_count: Int,
) -> Size {
  roles = faces_in.map(is_inward => if is_inward { Role.guest } else { Role.host })
  is_mirrored = enclosure.fits(patches, roles, placement, layer_count).map(fit => fit is :exposed)
  turn(edit patches, shell => is_mirrored[shell])
  if is_mirrored == faces_in { return faces_in.size }

  for edit part in patches { part.solids.fill(0) }
  1
}

// Measuring from one of a shell's own points keeps a distant shell's volume precise.
simd fn add_volumes(part: Patch, origins: [Vector], edit volumes: [F64]) {
  for face in part.faces {
    shell = part.solid_at(face.corners[0])
    origin = origins[shell]
    [first, second, third] = corners_of(face, part)
    (a, b, c) = (first.minus(origin), second.minus(origin), third.minus(origin))
    volumes[shell] += a.x * (b.y * c.z - b.z * c.y)
      + a.y * (b.z * c.x - b.x * c.z)
      + a.z * (b.x * c.y - b.y * c.x)
  }
}

fn turn(edit patches: [Patch], should_turn: fn(u32) -> Bool) {
  for edit part in patches {
    for edit face in part.faces {
      if should_turn(part.solids[part.shells[face.corners[0]]]) { face.turn() }
    }
  }
}
