// Joins loose triangles into a mesh, and checks that it's closed.
part proofs/mesh

import graph { UnionFind }
import ./meshlet {
  Builder, Cuboid, Face, FaceId, Meshlet, Piece, corner_of, face_bits, is_closed, is_linked,
  is_same, max_faces,
}
import ./plate { Placement }
import ./shells
import ./stl { Facet, Point }

// For each triangle that goes along an edge one way, another goes along it the other way. So every
// cross-section is made of whole loops.
pub type Mesh {
  pub readonly meshlets: List<Meshlet>,
  pub readonly faces_in: List<Bool>,  // For each shell.
}

// An edge at the rim of a hole, or between two triangles that face opposite ways.
pub data OpenEdge { from: Point, to: Point }

pub OpenEdge is Shown {
  fn text(self) -> Text {
    "it isn't closed: there's a hole or a flipped triangle at the edge from "
      + "({@from.x}, {@from.y}, {@from.z}) to ({@to.x}, {@to.y}, {@to.z})"
  }
}

pub fn Mesh.new(facets: [Facet]) -> Mesh {
  var builder = Builder()
  Mesh.of_meshlets(facets.chunks(max_faces).map(part => {
    builder.start(part.size)
    builder.add(part)
    builder.finish()
  }))
}

// Joins the meshlets of one file, which are in its order.
pub fn Mesh.of_meshlets(take pieces: List<Piece>) -> Mesh {
  // The clusters of all the meshlets are numbered in turn.
  var meshlets = List<Meshlet>(), first_clusters = List<Size>(), cluster_count = 0
  for piece in take pieces {
    invariant every part in meshlets { is_linked(part.faces, part.seams) }

    part = piece.into_meshlet()
    first_clusters.push(cluster_count)
    cluster_count += part.cluster_count
    meshlets.push(part)
  }

  var points = PointTable(meshlets.sum(part => part.points.size)), joined = UnionFind.new()
  var rising = List<Seam>(), falling = List<Seam>(), firsts = List<PointId>()
  for index, part in meshlets {
    points.add(meshlets, index, edit firsts)
    for i, first in firsts {
      other = first >> point_bits
      if other != index {
        _ = joined.union(
          first_clusters[index] + part.clusters[i],
          first_clusters[other] + meshlets[other].clusters[first & 0xffff],
        )
      }
    }

    list_seams(meshlets, index, firsts, edit rising, edit falling)
  }

  pair_seams(edit meshlets, rising, falling)
  faces_in = shells.find(edit meshlets, joined.labels(cluster_count))
  Mesh { meshlets, faces_in }
}

// If there are no triangles, its low corner is above its high one.
pub fn Mesh.box(self) -> Cuboid {
  var box = Cuboid {}
  for part in @meshlets { box = box.joined(part.box) }
  box
}

// Leaves only cavities facing inward. Call it once the mesh has its place on the screen.
pub fn Mesh.sort_into_solids(edit self, placement: Placement, layer_count: Int) {
  if not @faces_in.has(true) { return }
  shells.sort_into_solids(edit @meshlets, edit @faces_in, placement, layer_count)
}

// A point's meshlet, and then its index there. Where equal points are in several meshlets, the
// first of them stands for all.
type PointId = Int
const point_bits = 16

inline fn point_at(meshlets: [Meshlet], id: PointId) -> Point {
  meshlets[id >> point_bits].points[id & 0xffff]
}

// A hash table. A slot that isn't 0 has 24 bits of a point's hash, so that few others are looked
// at, and then one more than its id.
type PointTable { slots: List<u64>, hashes: List<u64> = [] }

const id_bits = 40

fn PointTable.new(count: Size) -> PointTable {
  PointTable { slots: List.filled(count * 3 / 2 + 1, 0) }
}

inline fn PointTable.home(self, hash: u64) -> Int { Int(hash.mul_high(u64(@slots.size))) }

// Adds a meshlet's points, and leaves the id that stands for each of them in `firsts`.
fn PointTable.add(edit self, meshlets: [Meshlet], index: Int, edit firsts: List<PointId>) {
  require 0 <= index < meshlets.size, meshlets[index].points.size <= 1 << point_bits
  claim stand_for(firsts, meshlets, index)

  points = meshlets[index].points
  @hashes.clear()
  for point in points { @hashes.push(meshlet.hash(point)) }
  firsts.clear()
  for i, hash in @hashes {
    invariant firsts.size == i, @hashes.size == points.size, stand_for(firsts, meshlets, index)

    if @hashes.get(i + 16) is some(later) { @slots.prefetch(@home(later)) }
    tag = (hash >> 16) <<% id_bits
    var at = @home(hash), id = (index << point_bits) | i
    loop {
      if @slots[at] == 0 {
        @slots[at] = tag | u64(id + 1)
        break
      }

      other = @slots[at] ^ tag
      if other >> id_bits == 0 and point_at(meshlets, Int(other) - 1) == points[i] {
        id = Int(other) - 1
        break
      }

      at = if at + 1 < @slots.size { at + 1 } else { 0 }
    }

    firsts.push(id)
  }
}

// One use of an edge by a face, which has it as its meshlet's seam number `index`.
data Seam { low: PointId, high: PointId, face: FaceId, index: u16 }

// A seam rises if it goes from its lower id to its higher.
fn list_seams(
  meshlets: [Meshlet],
  meshlet_index: Size,
  firsts: [PointId],
  edit rising: List<Seam>,
  edit falling: List<Seam>,
) {
  require meshlet_index < meshlets.size
  proved require stand_for(firsts, meshlets, meshlet_index),
    is_linked(meshlets[meshlet_index].faces, meshlets[meshlet_index].seams)
  proved require lists_seams(rising, falling, meshlets, meshlet_index, 0)
  claim lists_seams(rising, falling, meshlets, meshlet_index + 1, 0)

  part = meshlets[meshlet_index]
  for index, local in part.seams {
    invariant lists_seams(rising, falling, meshlets, meshlet_index, index)

    face = part.faces[local]
    i = face.neighbors.find(u16(max_faces + index)) else panic("a seam is one of its face's edges")
    (from, to) = (firsts[face.corners[i]], firsts[face.corners[(i + 1) % 3]])
    seam = Seam {
      low: min(from, to),
      high: max(from, to),
      face: u32(meshlet_index * max_faces + local),
      index: u16(index),
    }

    prove local < max_faces and is_seam_at(seam, from, to, meshlets, i)
    if from < to { rising.push(seam) } else { falling.push(seam) }
  }
}

// Fails with the first edge that's used more often in one direction than in the other.
fn pair_seams(edit meshlets: [Meshlet], take rising: List<Seam>, take falling: List<Seam>) {
  proved require lists_seams(rising, falling, meshlets, meshlets.size, 0),
    every part in meshlets { is_linked(part.faces, part.seams) }
  claim if succeeds { is_closed(meshlets) }

  spec (listed_rising, listed_falling) = (rising, falling)
  sort(edit rising)
  sort(edit falling)
  proof any_order_will_do(listed_rising, listed_falling, rising, falling, meshlets)
  for i in 0..max(rising.size, falling.size) {
    invariant i <= rising.size, i <= falling.size, differ_only_in_seams(meshlets, old meshlets)
    invariant every done in 0..i { are_paired(rising[done], falling[done], meshlets) }

    (up, down) = (rising.get(i), falling.get(i))
    if up is some(a) and down is some(b) and a.low == b.low and a.high == b.high {
      meshlets[a.face >> face_bits].seams[a.index] = b.face
      meshlets[b.face >> face_bits].seams[b.index] = a.face
      continue
    }

    (from, to) = [up, down].filter_map(seam => seam.map(open => (open.low, open.high))).min()
      else panic("one list is this long")
    fail OpenEdge { from: point_at(meshlets, from), to: point_at(meshlets, to) }
  }

  proof pairs_close(meshlets, old meshlets, rising, falling)
}

fn sort(edit seams: [Seam]) {
  claim is_permutation(seams, old seams)

  seams.sort_by_int(seam => seam.high)
  seams.sort_by_int(seam => seam.low)
}
