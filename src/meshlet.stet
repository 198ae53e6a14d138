// Joins a stretch of a file's triangles at their corners and edges. A meshlet is small enough for
// its tables to stay in a core's cache, and for its indexes to take 16 bits.
part proofs/meshlet

import ./stl { Facet, Point }

pub const face_bits = 14
pub const max_faces = 1 << face_bits

// `corners` are indexes into the meshlet's points, counterclockwise as seen from outside.
//
// `neighbors[i]` is the face that goes the other way along the edge from corner i to the next. It's
// an index into the meshlet's faces, or else `max_faces` plus one into its seams.
pub data Face { corners: [u16; 3], neighbors: [u16; 3] }

pub fn Face.turn(edit self) {
  @corners.reverse()
  @neighbors.swap(0, 1)
}

// A mesh's face: its meshlet's index times `max_faces`, plus its own.
pub type FaceId = u32

pub data Meshlet {
  points: List<Point>,  // In the order that they first appear.
  faces: List<Face>,
  // For each edge that the meshlet couldn't pair up alone, the face that it belongs to. Once the
  // mesh has paired them, it's the face across it.
  seams: List<FaceId>,
  // A cluster is a set of faces that are joined by their corners. This is the one that each point
  // is in, counted from 0 within the meshlet.
  clusters: List<u16>,
  cluster_count: Size,
  shells: List<u32> = [],  // The shell that each face is in, once the mesh has found them.
  box: Cuboid,
  heights: List<Heights>,  // One for each `group_size` faces.
}

// A meshlet whose seams are still to be paired.
pub type Piece { pub readonly part: Meshlet }
  claim is_linked(@part.faces, @part.seams)

pub fn Piece.into_meshlet(take self) -> Meshlet {
  claim is_linked(result.faces, result.seams)

  Piece { part } = take self
  part
}

// Whether each edge has a seam of its own, or else is paired with one that goes the other way.
pub spec fn is_linked(faces: [Face], seams: [FaceId]) -> Bool {
  opaque
  faces.size <= max_faces and every f, face in faces {
    every i in 0..3 {
      neighbor = face.neighbors[i]
      if neighbor < max_faces {
        neighbor < faces.size and any j in 0..3 {
          is_reverse(face, i, faces[neighbor], j) and faces[neighbor].neighbors[j] == f
        }
      } else {
        neighbor - max_faces < seams.size
          and seams[neighbor - max_faces] == f
          and every other in 0..i { face.neighbors[other] != neighbor }
      }
    }
  }
}

pub spec fn corner_of(face: Face, i: Int) -> u16 { face.corners[i.floor_mod(3)] }

pub spec fn is_reverse(face: Face, i: Int, other: Face, j: Int) -> Bool {
  corner_of(face, i) == corner_of(other, j + 1) and corner_of(face, i + 1) == corner_of(other, j)
}

// Whether each edge of each face is paired with one that goes the other way between equal points.
// So every edge is used equally often in both directions.
pub spec fn is_closed(meshlets: [Meshlet]) -> Bool {
  every p, part in meshlets {
    every f in 0..part.faces.size {
      every i in 0..3 { has_partner(meshlets, p, f, i) }
    }
  }
}

pub spec fn has_partner(meshlets: [Meshlet], p: Int, f: Int, i: Int) -> Bool {
  opaque
  id = id_across(meshlets, p, f, i)
  any j in 0..3 {
    is_partner(meshlets, p, f, i, id / max_faces, id % max_faces, j)
  }
}

// Whether edge i of face f in meshlet p, and edge j of face g in meshlet q, are each other's
// reverse.
pub spec fn is_partner(
  meshlets: [Meshlet],
  p: Int,
  f: Int,
  i: Int,
  q: Int,
  g: Int,
  j: Int,
) -> Bool {
  0 <= f < max_faces
    and 0 <= g < max_faces
    and p >= 0
    and q >= 0
    and id_across(meshlets, p, f, i) == q * max_faces + g
    and id_across(meshlets, q, g, j) == p * max_faces + f
    and is_same(point_of(meshlets, p, f, i), point_of(meshlets, q, g, j + 1))
    and is_same(point_of(meshlets, p, f, i + 1), point_of(meshlets, q, g, j))
}

// It's -1 if there's no such edge.
pub spec fn id_across(meshlets: [Meshlet], p: Int, f: Int, i: Int) -> Int {
  if not 0 <= p < meshlets.size or not 0 <= f < meshlets[p].faces.size or not 0 <= i < 3 {
    return -1
  }

  neighbor = meshlets[p].faces[f].neighbors[i]
  if neighbor < max_faces { return p * max_faces + neighbor }
  if neighbor - max_faces < meshlets[p].seams.size {
    meshlets[p].seams[neighbor - max_faces]
  } else {
    -1
  }
}

pub spec fn point_of(meshlets: [Meshlet], p: Int, f: Int, i: Int) -> Point? {
  if not 0 <= p < meshlets.size or not 0 <= f < meshlets[p].faces.size { return none }
  meshlets[p].points.get(corner_of(meshlets[p].faces[f], i))
}

pub spec fn is_same(a: Point?, b: Point?) -> Bool { a == b or identical(a, b) }

// It starts out empty.
pub data Cuboid {
  low: Point = Point { x: F32.infinity(), y: F32.infinity(), z: F32.infinity() },
  high: Point = Point { x: -F32.infinity(), y: -F32.infinity(), z: -F32.infinity() },
}

pub fn Cuboid.is_empty(self) -> Bool { @low.x > @high.x }

pub inline fn Cuboid.joined(self, other: Cuboid) -> Cuboid {
  Cuboid {
    low: Point {
      x: min(@low.x, other.low.x),
      y: min(@low.y, other.low.y),
      z: min(@low.z, other.low.z),
    },
    high: Point {
      x: max(@high.x, other.high.x),
      y: max(@high.y, other.high.y),
      z: max(@high.z, other.high.z),
    },
  }
}

pub const group_size = 64

pub data Heights { low: F32, high: F32 }

// Whether something of this height would be cut anywhere from the lowest cut to the highest.
pub inline fn Heights.meets(self, cuts: Heights) -> Bool {
  (@low <= cuts.high) & (@high > cuts.low)
}

pub inline fn Meshlet.corners(self, face: Face) -> Facet {
  [@points[face.corners[0]], @points[face.corners[1]], @points[face.corners[2]]]
}

// The face across an edge, once the mesh has paired the seams. `index` is this meshlet's.
pub inline fn Meshlet.across(self, index: Int, face: Face, edge: Int) -> FaceId {
  neighbor = face.neighbors[edge]
  if neighbor < max_faces {
    u32(index << face_bits) | neighbor
  } else {
    @seams[neighbor - max_faces]
  }
}

// Adding zero turns -0 into 0. The high bits are the well-mixed ones.
pub inline fn hash(point: Point) -> u64 {
  (x, y, z) = ((point.x + 0.0).bits(), (point.y + 0.0).bits(), (point.z + 0.0).bits())
  u64(x) *% 0x9e37_79b9_7f4a_7c15
    +% u64(y) *% 0xc2b2_ae3d_27d4_eb4f
    +% u64(z) *% 0x1656_67b1_9e37_79f9
}

// It keeps its memory from one meshlet to the next.
pub type Builder {
  points: List<Point> = [],
  faces: List<Face> = [],
  slots: List<u16> = [],  // A hash table of the points' indexes.
  slot_bits: Int = 0,
  fans: List<Fan> = [],
  fan_sizes: List<u16> = [],
}

const no_point = u16.max_value()

// The first edges that leave a point: where each goes, and the face that it belongs to.
const fan_room = 8
data Fan { ends: [u16; fan_room] = [no_point; fan_room], faces: [u16; fan_room] = [0; fan_room] }

pub fn Builder.new() -> Builder { Builder {} }

// Starts a meshlet that will be given this many facets.
pub fn Builder.start(edit self, count: Size) {
  require count <= max_faces

  @points.clear()
  @faces.clear()
  @slot_bits = u64(max(count, 1) * 8 - 1).bit_width()
  @slots.clear()
  @slots.grow_to(1 << @slot_bits, no_point)
}

// Corners are joined only if they're exactly equal.
pub fn Builder.add(edit self, facets: [Facet]) {
  for [a, b, c] in facets {
    // A triangle with a repeated corner has no area, and its edges cancel each other.
    if a == b or b == c or c == a { continue }
    @faces.push(Face { corners: [@index_of(a), @index_of(b), @index_of(c)], neighbors: [0; 3] })
  }
}

inline fn Builder.index_of(edit self, point: Point) -> u16 {
  var slot = Int(hash(point) >> (64 - @slot_bits))
  while @slots[slot] != no_point {
    if @points[@slots[slot]] == point { return @slots[slot] }
    slot = (slot + 1) & (@slots.size - 1)
  }

  @slots[slot] = u16(@points.size)
  @points.push(point)
  @slots[slot]
}

pub fn Builder.finish(edit self) -> Piece {
  seams = @pair_edges()
  (clusters, cluster_count) = label_clusters(@points.size, @faces)
  var box = Cuboid {}
  for point in @points { box = box.joined(Cuboid { low: point, high: point }) }
  part = Meshlet {
    points: copy @points,
    faces: copy @faces,
    seams,
    clusters,
    cluster_count,
    box,
    heights: @faces.chunks(group_size).map(group => heights_of(group, @points)),
  }

  Piece { part }
}

inline fn heights_of(faces: [Face], points: [Point]) -> Heights {
  var low = F32.infinity(), high = -F32.infinity()
  for Face { corners: [a, b, c], .. } in faces {
    low = min(low, min(points[a].z, min(points[b].z, points[c].z)))
    high = max(high, max(points[a].z, max(points[b].z, points[c].z)))
  }

  Heights { low, high }
}

// Pairs each edge that's used once in each direction, and returns the faces of the rest. An edge at
// a point whose fan has overflowed may have uses that weren't noted, so it's among the rest.
simd fn Builder.pair_edges(edit self) -> List<FaceId> {
  require @faces.size <= max_faces, @points.size <= no_point
  claim is_linked(@faces, result)

  @fans.clear()
  @fans.grow_to(@points.size, Fan {})
  @fan_sizes.clear()
  @fan_sizes.grow_to(@points.size, 0)
  note_edges(@faces, edit @fans[..], edit @fan_sizes[..])

  var seams = List<FaceId>()
  for index in 0..@faces.size {
    for i in 0..3 {
      invariant have_same_corners(@faces, old @faces),
        are_looked_up(@faces, @fans, seams, 3 * index + i)
      invariant every other in 0..i { @faces[index].neighbors[other] < max_faces + seams.size }

      edit face = @faces[index]
      (from, to) = (face.corners[i], face.corners[(i + 1) % 3])
      if face_across(@fans, from, to) is some(other) {
        proof finds_the_face(old @faces, @fans, from, to)
        face.neighbors[i] = other
      } else {
        face.neighbors[i] = u16(max_faces + seams.size)
        seams.push(u32(index))
      }
    }
  }

  proof lookups_agree(@faces, old @faces, @fans, seams)
  seams.shrink_to_fit()
  seams
}

// Notes each edge in the fan of the point that it leaves, and empties any fan that overflows.
inline fn note_edges(faces: [Face], edit fans: [Fan], edit sizes: [u16]) {
  require faces.size <= max_faces, fans.size == sizes.size
  proved require every point in 0..fans.size { fans[point] == Fan {} and sizes[point] == 0 }
  claim every point, fan in fans {
    fan == Fan {} or is_fan_of(fan, point, faces, 3 * faces.size)
  }

  for index, face in faces {
    for i in 0..3 {
      (from, to) = (face.corners[i], face.corners[(i + 1) % 3])
      spec (fans_before, sizes_before) = (fans, sizes)
      at = sizes[from] % fan_room
      (fans[from].ends[at], fans[from].faces[at]) = (to, u16(index))
      sizes[from] += 1
      proof notes_one_more(fans_before, sizes_before, fans, sizes, faces, index, i)
    }
  }

  for point, size in sizes {
    if size > fan_room { fans[point] = Fan {} }
  }
}

// Returns none unless the fans have the edge just once in each direction.
inline fn face_across(fans: [Fan], from: u16, to: u16) -> u16? {
  claim from < fans.size, to < fans.size, result == only_face_across(fans, from, to)

  (forth, back) = (fans[from].edges_to(to), fans[to].edges_to(from))
  proof single_edge(fans[from], to, forth)
  proof single_edge(fans[to], from, back)
  if forth.count_ones() * back.count_ones() == 1 {
    fans[to].faces[back.trailing_zeros()]
  } else {
    none
  }
}

inline fn Fan.edges_to(self, point: u16) -> u32 {
  claim result < 1 << fan_room,
    every k in 0..fan_room { has_bit32(result, k) == (@ends[k] == point) }

  var found = u32(0)
  for k in 0..fan_room {
    found |= if @ends[k] == point { u32(1) << k } else { 0 }
  }

  found
}

// Returns each point's cluster, and the number of clusters.
fn label_clusters(point_count: Size, faces: [Face]) -> (List<u16>, Size) {
  // Each point leads to an earlier one in its cluster, apart from the first.
  var labels = List.filled_by(point_count, i => u16(i))
  for Face { corners: [a, b, c], .. } in faces {
    (first, second, third) = (root(edit labels, a), root(edit labels, b), root(edit labels, c))
    least = min(first, min(second, third))
    labels[first] = least
    labels[second] = least
    labels[third] = least
  }

  var count = 0
  for i in 0..point_count {
    is_first = labels[i] == i
    labels[i] = if is_first { u16(count) } else { labels[labels[i]] }
    count += Int(is_first)
  }

  (labels, count)
}

inline fn root(edit parents: [u16], point: u16) -> u16 {
  var at = parents[point]
  while parents[at] != at {
    parents[at] = parents[parents[at]]
    at = parents[at]
  }

  parents[point] = at
  at
}
