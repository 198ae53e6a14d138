// Sorts a mesh into solids, and turns inside-out ones the right way. A mirrored part often is one.
//
// A shell is a set of triangles that are joined by their corners, and it ends as soon as those so
// far in the file are closed. So solids that touch are told apart if they're listed in turn.
//
// A shell that faces inward is a cavity if it's buried in the solids that face outward, and is
// otherwise an inside-out solid. The cavities of one of those face outward.
import ./enclosure
import ./meshlet { Face, Meshlet }
import ./plate { Placement }
import ./stl { Point }

data Vector { x: F64, y: F64, z: F64 }

fn Vector.of(point: Point) -> Vector { Vector { x: point.x, y: point.y, z: point.z } }

fn Vector.minus(self, other: Vector) -> Vector {
  Vector { x: @x - other.x, y: @y - other.y, z: @z - other.z }
}

inline fn corners_of(face: Face, part: Meshlet) -> [Vector; 3] {
  [a, b, c] = part.corners(face)
  [Vector.of(a), Vector.of(b), Vector.of(c)]
}

// Numbers the shells, and returns whether each faces inward. `roots` takes each cluster of
// each meshlet in turn to the first one that it's joined to.
pub fn find(edit meshlets: [Meshlet], roots: [Size]) -> List<Bool> {
  // Only a closed shell has a volume, or an inside. Every mesh is made by way of this call.
  proved require meshlet.is_closed(meshlets)

  origins = number_shells(edit meshlets, roots)
  var volumes = List.filled(origins.size, 0.0)
  for part in meshlets { add_volumes(part, origins, edit volumes) }

  // A whole file may be inside out, cavities and all.
  if volumes.sum() < 0.0 {
    turn(edit meshlets, _ => true)
    for edit volume in volumes { volume = -volume }
  }

  volumes.map(volume => volume < 0.0)
}

// Returns each shell's first corner.
//
// A cluster's `rim` is a checksum of the edges of its faces so far. An edge cancels its reverse, so
// it's 0 when they're closed. The chance of that otherwise is below one in 10^17 for each face.
simd fn number_shells(edit meshlets: [Meshlet], roots: [Size]) -> List<Vector> {
  var clusters = List.filled(roots.size, Cluster {}), origins = List<Vector>(), first = 0
  for edit part in meshlets {
    tags = part.points.map(point => Tag.of(point))
    part.shells.reserve_exact(part.faces.size)
    for Face { corners: [a, b, c], .. } in part.faces {
      edit cluster = clusters[roots[first + part.clusters[a]]]
      if cluster.rim == 0 {
        cluster.shell = u32(origins.size)
        origins.push(Vector.of(part.points[a]))
      }

      part.shells.push(cluster.shell)
      cluster.rim = cluster.rim
        +% tags[a].edge_to(tags[b])
        +% tags[b].edge_to(tags[c])
        +% tags[c].edge_to(tags[a])
    }

    first += part.cluster_count
  }

  origins
}

data Cluster { rim: u64 = 0, shell: u32 = 0 }

// Two unrelated hashes of a point.
data Tag { u: u64, v: u64 }

inline fn Tag.of(point: Point) -> Tag {
  u = mixed(meshlet.hash(point) +% 1)
  Tag { u, v: mixed(u) }
}

inline fn Tag.edge_to(self, other: Tag) -> u64 { @u *% other.v -% @v *% other.u }

// SplitMix64's last step.
inline fn mixed(bits: u64) -> u64 {
  once = (bits ^ (bits >> 30)) *% 0xbf58_476d_1ce4_e5b9
  twice = (once ^ (once >> 27)) *% 0x94d0_49bb_1331_11eb
  twice ^ (twice >> 31)
}

// Leaves only cavities facing inward.
pub fn sort_into_solids(
  edit meshlets: [Meshlet],
  edit faces_in: [Bool],
  placement: Placement,
  layer_count: Int,
) {
  faces_out = faces_in.map(is_inward => not is_inward)
  var is_turned = List.filled(faces_in.size, false)
  loop {
    // The inward shells that aren't buried in outward solids are mirrored solids.
    (inward, outward) = (except(faces_in, is_turned), except(faces_out, is_turned))
    mirrored = except(inward, enclosure.buried(meshlets, inward, outward, placement, layer_count))
    if not mirrored.has(true) { break }
    include(edit is_turned, mirrored)

    // The outward shells that are buried in those are their cavities, and so bury nothing.
    hosts = except(is_turned, faces_out)
    cavities = enclosure.buried(meshlets, outward, hosts, placement, layer_count)
    if not cavities.has(true) { break }
    include(edit is_turned, cavities)
  }

  turn(edit meshlets, shell => is_turned[shell])
  for shell, edit is_inward in faces_in { is_inward = is_inward != is_turned[shell] }
}

fn except(shells: [Bool], others: [Bool]) -> List<Bool> {
  List.filled_by(shells.size, shell => shells[shell] and not others[shell])
}

fn include(edit shells: [Bool], more: [Bool]) {
  for shell, edit is_in in shells { is_in |= more[shell] }
}

// Measuring from one of a shell's own points keeps a distant shell's volume precise.
simd fn add_volumes(part: Meshlet, origins: [Vector], edit volumes: [F64]) {
  for i, face in part.faces {
    shell = part.shells[i]
    origin = origins[shell]
    [first, second, third] = corners_of(face, part)
    (a, b, c) = (first.minus(origin), second.minus(origin), third.minus(origin))
    volumes[shell] += a.x * (b.y * c.z - b.z * c.y)
      + a.y * (b.z * c.x - b.x * c.z)
      + a.z * (b.x * c.y - b.y * c.x)
  }
}

fn turn(edit meshlets: [Meshlet], should_turn: fn(u32) -> Bool) {
  for edit part in meshlets {
    for i, edit face in part.faces {
      if should_turn(part.shells[i]) { face.turn() }
    }
  }
}
