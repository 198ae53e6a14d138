// Why a mesh whose rising and falling seams match is closed.
part of mesh

spec fn point_with(patches: [Patch], id: PointId) -> Point? {
  if 0 <= id < patches.size * 65536 { patches[id / 65536].points.get(id % 65536) } else { none }
}

spec fn stand_for(firsts: [PointId], patches: [Patch], index: Int) -> Bool {
  0 <= index < patches.size and every i, id in firsts {
    is_same(point_with(patches, id), patches[index].points.get(i))
  }
}

// A seam's patch and its number there.
spec fn key_of(seam: Seam) -> Int { seam.face / max_faces * 65536 + seam.index }

// Whether it's edge i of its face, and that goes between these points.
spec fn is_seam_at(seam: Seam, from: PointId, to: PointId, patches: [Patch], i: Int) -> Bool {
  if seam.face / max_faces >= patches.size or not 0 <= i < 3 { return false }
  part = patches[seam.face / max_faces]
  face = part.faces.get(seam.face % max_faces) else return false
  part.seams.get(seam.index) == seam.face % max_faces
    and face.neighbors[i] == max_faces + seam.index
    and is_same(point_with(patches, from), part.points.get(corner_of(face, i)))
    and is_same(point_with(patches, to), part.points.get(corner_of(face, i + 1)))
}

spec fn is_seam(seam: Seam, from: PointId, to: PointId, patches: [Patch]) -> Bool {
  opaque
  any i in 0..3 { is_seam_at(seam, from, to, patches, i) }
}

spec fn are_distinct(seams: [Seam]) -> Bool {
  every i, seam in seams {
    every j in 0..i { key_of(seams[j]) != key_of(seam) }
  }
}

spec fn has_key(seams: [Seam], key: Int) -> Bool {
  opaque
  any seam in seams { key_of(seam) == key }
}

// Whether each seam before one patch's number `count` is listed once, and nothing else is.
spec fn lists_seams(
  rising: [Seam],
  falling: [Seam],
  patches: [Patch],
  patch_index: Int,
  count: Int,
) -> Bool {
  end = patch_index * 65536 + count
  count < 65536
    and (every seam in rising {
      key_of(seam) < end and is_seam(seam, seam.low, seam.high, patches)
    })
    and (every seam in falling {
      key_of(seam) < end and is_seam(seam, seam.high, seam.low, patches)
    })
    and are_distinct(rising)
    and are_distinct(falling)
    and (every up in rising {
      every down in falling { key_of(up) != key_of(down) }
    })
    and every p, part in patches {
      every index in 0..part.seams.size {
        if p < patch_index or p == patch_index and index < count {
          index < 65536
            and (has_key(rising, p * 65536 + index) or has_key(falling, p * 65536 + index))
        }
      }
    }
}

proof fn lists_one_more(
  rising: [Seam],
  falling: [Seam],
  new_rising: [Seam],
  new_falling: [Seam],
  seam: Seam,
  patches: [Patch],
  patch_index: Int,
  count: Int,
) {
  require lists_seams(rising, falling, patches, patch_index, count),
    0 <= count < 65535,
    key_of(seam) == patch_index * 65536 + count
  require new_rising == rising + [seam]
      and new_falling == falling
      and is_seam(seam, seam.low, seam.high, patches)
    or new_rising == rising
      and new_falling == falling + [seam]
      and is_seam(seam, seam.high, seam.low, patches)
  claim lists_seams(new_rising, new_falling, patches, patch_index, count + 1)
}

proof fn any_order_will_do(
  rising: [Seam],
  falling: [Seam],
  sorted_rising: [Seam],
  sorted_falling: [Seam],
  patches: [Patch],
) {
  require lists_seams(rising, falling, patches, patches.size, 0),
    is_permutation(sorted_rising, rising),
    is_permutation(sorted_falling, falling)
  claim lists_seams(sorted_rising, sorted_falling, patches, patches.size, 0)
}

spec fn differ_only_in_seams(patches: [Patch], before: [Patch]) -> Bool {
  patches.size == before.size and every p, part in patches {
    identical(part.points, before[p].points)
      and part.faces == before[p].faces
      and part.seams.size == before[p].seams.size
  }
}

spec fn leads_to(seam: Seam, face: FaceId, patches: [Patch]) -> Bool {
  seam.face / max_faces < patches.size
    and patches[seam.face / max_faces].seams.get(seam.index) == face
}

spec fn are_paired(up: Seam, down: Seam, patches: [Patch]) -> Bool {
  up.low == down.low
    and up.high == down.high
    and leads_to(up, down.face, patches)
    and leads_to(down, up.face, patches)
}

proof fn pairs_close(patches: [Patch], before: [Patch], rising: [Seam], falling: [Seam]) {
  require differ_only_in_seams(patches, before),
    lists_seams(rising, falling, before, before.size, 0)
  require every part in before { is_linked(part.faces, part.seams) }
  require rising.size == falling.size,
    every i in 0..rising.size { are_paired(rising[i], falling[i], patches) }
  claim is_closed(patches)

  prove every p, part in patches {
    every f in 0..part.faces.size {
      every i in 0..3 { patch.has_partner(patches, p, f, i) }
    }
  } by {
    neighbor = part.faces[f].neighbors[i]
    if neighbor < max_faces {} else {
      key = p * 65536 + neighbor - max_faces
      prove has_key(rising, key) or has_key(falling, key)
      if rising.find_where(seam => key_of(seam) == key) is some(at) {
        seam_has_partner(
          patches,
          before,
          rising[at],
          falling[at],
          rising[at].low,
          rising[at].high,
          p,
          f,
          i,
        )
      } else if falling.find_where(seam => key_of(seam) == key) is some(at) {
        seam_has_partner(
          patches,
          before,
          falling[at],
          rising[at],
          rising[at].high,
          rising[at].low,
          p,
          f,
          i,
        )
      }
    }
  }
}

proof fn seam_has_partner(
  patches: [Patch],
  before: [Patch],
  ours: Seam,
  theirs: Seam,
  from: PointId,
  to: PointId,
  p: Int,
  f: Int,
  i: Int,
) {
  require differ_only_in_seams(patches, before),
    0 <= p < before.size,
    0 <= f < before[p].faces.size,
    0 <= i < 3
  require is_linked(before[p].faces, before[p].seams),
    ours.face / max_faces == p,
    before[p].faces[f].neighbors[i] == max_faces + ours.index
  require is_seam(ours, from, to, before), is_seam(theirs, to, from, before)
  require leads_to(ours, theirs.face, patches), leads_to(theirs, ours.face, patches)
  claim patch.has_partner(patches, p, f, i)

  prove every j in 0..3 {
    if is_seam_at(theirs, to, from, before, j) {
      patch.is_partner(patches, p, f, i, theirs.face / max_faces, theirs.face % max_faces, j)
    }
  }
}
