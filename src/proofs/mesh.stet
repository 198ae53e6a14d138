// Why a mesh whose rising and falling seams match is closed.
part of mesh

spec fn point_with(meshlets: [Meshlet], id: PointId) -> Point? {
  if 0 <= id < meshlets.size * 65536 { meshlets[id / 65536].points.get(id % 65536) } else { none }
}

spec fn stand_for(firsts: [PointId], meshlets: [Meshlet], index: Int) -> Bool {
  0 <= index < meshlets.size and every i, id in firsts {
    is_same(point_with(meshlets, id), meshlets[index].points.get(i))
  }
}

// A seam's meshlet and its number there.
spec fn key_of(seam: Seam) -> Int { seam.face / max_faces * 65536 + seam.index }

// Whether it's edge i of its face, and that goes between these points.
spec fn is_seam_at(seam: Seam, from: PointId, to: PointId, meshlets: [Meshlet], i: Int) -> Bool {
  if seam.face / max_faces >= meshlets.size or not 0 <= i < 3 { return false }
  part = meshlets[seam.face / max_faces]
  face = part.faces.get(seam.face % max_faces) else return false
  part.seams.get(seam.index) == seam.face % max_faces
    and face.neighbors[i] == max_faces + seam.index
    and is_same(point_with(meshlets, from), part.points.get(corner_of(face, i)))
    and is_same(point_with(meshlets, to), part.points.get(corner_of(face, i + 1)))
}

spec fn is_seam(seam: Seam, from: PointId, to: PointId, meshlets: [Meshlet]) -> Bool {
  opaque
  any i in 0..3 { is_seam_at(seam, from, to, meshlets, i) }
}

spec fn are_distinct(seams: [Seam]) -> Bool {
  every i, seam in seams {
    every j in 0..i { key_of(seams[j]) != key_of(seam) }
  }
}

spec fn has_key(seams: [Seam], key: Int) -> Bool {
  opaque
  any seam in seams { key_of(seam) == key }
}

// Whether each seam before one meshlet's number `count` is listed once, and nothing else is.
spec fn lists_seams(
  rising: [Seam],
  falling: [Seam],
  meshlets: [Meshlet],
  meshlet_index: Int,
  count: Int,
) -> Bool {
  end = meshlet_index * 65536 + count
  count < 65536
    and (every seam in rising {
      key_of(seam) < end and is_seam(seam, seam.low, seam.high, meshlets)
    })
    and (every seam in falling {
      key_of(seam) < end and is_seam(seam, seam.high, seam.low, meshlets)
    })
    and are_distinct(rising)
    and are_distinct(falling)
    and (every up in rising {
      every down in falling { key_of(up) != key_of(down) }
    })
    and every p, part in meshlets {
      every index in 0..part.seams.size {
        if p < meshlet_index or p == meshlet_index and index < count {
          index < 65536
            and (has_key(rising, p * 65536 + index) or has_key(falling, p * 65536 + index))
        }
      }
    }
}

proof fn any_order_will_do(
  rising: [Seam],
  falling: [Seam],
  sorted_rising: [Seam],
  sorted_falling: [Seam],
  meshlets: [Meshlet],
) {
  require lists_seams(rising, falling, meshlets, meshlets.size, 0),
    is_permutation(sorted_rising, rising),
    is_permutation(sorted_falling, falling)
  claim lists_seams(sorted_rising, sorted_falling, meshlets, meshlets.size, 0)
}

spec fn differ_only_in_seams(meshlets: [Meshlet], before: [Meshlet]) -> Bool {
  meshlets.size == before.size and every p, part in meshlets {
    identical(part.points, before[p].points)
      and part.faces == before[p].faces
      and part.seams.size == before[p].seams.size
  }
}

spec fn leads_to(seam: Seam, face: FaceId, meshlets: [Meshlet]) -> Bool {
  seam.face / max_faces < meshlets.size
    and meshlets[seam.face / max_faces].seams.get(seam.index) == face
}

spec fn are_paired(up: Seam, down: Seam, meshlets: [Meshlet]) -> Bool {
  up.low == down.low
    and up.high == down.high
    and leads_to(up, down.face, meshlets)
    and leads_to(down, up.face, meshlets)
}

proof fn pairs_close(meshlets: [Meshlet], before: [Meshlet], rising: [Seam], falling: [Seam]) {
  require differ_only_in_seams(meshlets, before),
    lists_seams(rising, falling, before, before.size, 0)
  require every part in before { is_linked(part.faces, part.seams) }
  require rising.size == falling.size,
    every i in 0..rising.size { are_paired(rising[i], falling[i], meshlets) }
  claim is_closed(meshlets)

  prove every p, part in meshlets {
    every f in 0..part.faces.size {
      every i in 0..3 { meshlet.has_partner(meshlets, p, f, i) }
    }
  } by {
    neighbor = part.faces[f].neighbors[i]
    if neighbor >= max_faces {
      key = p * 65536 + neighbor - max_faces
      prove has_key(rising, key) or has_key(falling, key)
      if rising.find_where(seam => key_of(seam) == key) is some(at) {
        seam_has_partner(
          meshlets,
          before,
          rising[at],
          falling[at],
          rising[at].low,
          rising[at].high,
          p,
          f,
          i,
        )
      } else if falling.find_where(seam => key_of(seam) == key) is some(at) {
        seam_has_partner(
          meshlets,
          before,
          falling[at],
          rising[at],
          rising[at].high,
          rising[at].low,
          p,
          f,
          i,
        )
      }
    }
  }
}

proof fn seam_has_partner(
  meshlets: [Meshlet],
  before: [Meshlet],
  ours: Seam,
  theirs: Seam,
  from: PointId,
  to: PointId,
  p: Int,
  f: Int,
  i: Int,
) {
  require differ_only_in_seams(meshlets, before),
    0 <= p < before.size,
    0 <= f < before[p].faces.size,
    0 <= i < 3
  require is_linked(before[p].faces, before[p].seams),
    ours.face / max_faces == p,
    before[p].faces[f].neighbors[i] == max_faces + ours.index
  require is_seam(ours, from, to, before), is_seam(theirs, to, from, before)
  require leads_to(ours, theirs.face, meshlets), leads_to(theirs, ours.face, meshlets)
  claim meshlet.has_partner(meshlets, p, f, i)

  prove every j in 0..3 {
    if is_seam_at(theirs, to, from, before, j) {
      meshlet.is_partner(meshlets, p, f, i, theirs.face / max_faces, theirs.face % max_faces, j)
    }
  }
}
