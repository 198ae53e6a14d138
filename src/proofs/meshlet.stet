// Why two faces that find each other in the fans agree. Edge i of face f is number 3 * f + i.
part of meshlet

spec fn leaves(faces: [Face], face: Int, from: Int, to: Int) -> Bool {
  0 <= face < faces.size and any i in 0..3 {
    corner_of(faces[face], i) == from and corner_of(faces[face], i + 1) == to
  }
}

spec fn has_edge(fan: Fan, size: Int, to: Int, face: Int) -> Bool {
  any k in 0..min(size, fan_room) { fan.ends[k] == to and fan.faces[k] == face }
}

// Whether the first `size` slots have all of the first `count` edges that leave a point, and no
// slot has any other.
spec fn fills_fan(fan: Fan, size: Int, point: Int, faces: [Face], count: Int) -> Bool {
  opaque
  (every k in 0..fan_room {
    fan.ends[k] == no_point or leaves(faces, fan.faces[k], point, fan.ends[k])
  })
    and every f, face in faces {
      every i in 0..3 {
        if 3 * f + i < count and corner_of(face, i) == point {
          has_edge(fan, size, corner_of(face, i + 1), f)
        }
      }
    }
}

spec fn is_fan_of(fan: Fan, point: Int, faces: [Face], count: Int) -> Bool {
  any size in 0..fan_room + 1 { fills_fan(fan, size, point, faces, count) }
}

spec fn are_fans_of(fans: [Fan], sizes: [u16], faces: [Face], count: Int) -> Bool {
  fans.size == sizes.size and every point, fan in fans {
    sizes[point] > fan_room or fills_fan(fan, sizes[point], point, faces, count)
  }
}

proof fn notes_one_more(
  fans: [Fan],
  sizes: [u16],
  new_fans: [Fan],
  new_sizes: [u16],
  faces: [Face],
  f: Int,
  i: Int,
) {
  require 0 <= f < faces.size,
    0 <= i < 3,
    are_fans_of(fans, sizes, faces, 3 * f + i),
    corner_of(faces[f], i) < fans.size
  require new_fans.size == fans.size, new_sizes.size == fans.size
  require every point in 0..fans.size {
    if point == corner_of(faces[f], i) {
      new_sizes[point] == sizes[point] + 1 and every k in 0..fan_room {
        if k == sizes[point] % fan_room {
          new_fans[point].ends[k] == corner_of(faces[f], i + 1) and new_fans[point].faces[k] == f
        } else {
          new_fans[point].ends[k] == fans[point].ends[k]
            and new_fans[point].faces[k] == fans[point].faces[k]
        }
      }
    } else {
      new_fans[point] == fans[point] and new_sizes[point] == sizes[point]
    }
  }

  claim are_fans_of(new_fans, new_sizes, faces, 3 * f + i + 1)
}

// The slot of a fan's only edge to a point, or -1.
spec fn only_slot(fan: Fan, to: Int) -> Int {
  opaque

  claim -1 <= result < fan_room
  claim every k in 0..fan_room { (result == k) == is_only_slot(fan, to, k) }

  range_list(0, fan_room).first_where(k => is_only_slot(fan, to, k)) else -1
}

spec fn is_only_slot(fan: Fan, to: Int, slot: Int) -> Bool {
  0 <= slot < fan_room
    and fan.ends[slot] == to
    and every k in 0..fan_room { k == slot or fan.ends[k] != to }
}

spec fn only_face_across(fans: [Fan], from: Int, to: Int) -> u16? {
  if not 0 <= from < fans.size or not 0 <= to < fans.size { return none }
  (forth, back) = (only_slot(fans[from], to), only_slot(fans[to], from))
  if forth >= 0 and back >= 0 { fans[to].faces[back] } else { none }
}

proof fn single_edge(fan: Fan, to: u16, slots: u32) {
  require slots < 1 << fan_room,
    every k in 0..fan_room { has_bit32(slots, k) == (fan.ends[k] == to) }
  claim only_slot(fan, to) == if slots.count_ones() == 1 { slots.trailing_zeros() } else { -1 }

  prove every slot in 0..fan_room {
    is_only_slot(fan, to, slot) == (slots.count_ones() == 1 and slots.trailing_zeros() == slot)
  }
}

spec fn have_same_corners(faces: [Face], others: [Face]) -> Bool {
  faces.size == others.size and every f, face in faces { face.corners == others[f].corners }
}

// Whether each of the first `count` edges has the face that the fans give, or else a new seam.
spec fn are_looked_up(faces: [Face], fans: [Fan], seams: [FaceId], count: Int) -> Bool {
  every f, face in faces {
    every i in 0..3 {
      if 3 * f + i < count { is_looked_up(face, f, i, fans, seams) }
    }
  }
}

spec fn is_looked_up(face: Face, f: Int, i: Int, fans: [Fan], seams: [FaceId]) -> Bool {
  if not 0 <= i < 3 { return false }
  neighbor = face.neighbors[i]
  corner_of(face, i) < fans.size
    and corner_of(face, i + 1) < fans.size
    and if only_face_across(fans, corner_of(face, i), corner_of(face, i + 1)) is some(other) {
      neighbor == other
    } else {
      0 <= neighbor - max_faces < seams.size
        and seams[neighbor - max_faces] == f
        and every other in 0..i { face.neighbors[other] != neighbor }
    }
}

proof fn lookups_agree(faces: [Face], first: [Face], fans: [Fan], seams: [FaceId]) {
  require faces.size <= max_faces,
    fans.size <= no_point,
    have_same_corners(faces, first),
    are_looked_up(faces, fans, seams, 3 * faces.size)
  require every point, fan in fans {
    fan == Fan {} or is_fan_of(fan, point, first, 3 * first.size)
  }

  claim is_linked(faces, seams)

  prove every f, face in faces {
    every i in 0..3 {
      neighbor = face.neighbors[i]
      if neighbor < max_faces {
        neighbor < faces.size and any j in 0..3 {
          is_reverse(face, i, faces[neighbor], j) and faces[neighbor].neighbors[j] == f
        }
      } else {
        neighbor - max_faces < seams.size
          and seams[neighbor - max_faces] == f
          and every other in 0..i { face.neighbors[other] != neighbor }
      }
    }
  } by {
    (from, to) = (corner_of(face, i), corner_of(face, i + 1))
    prove is_looked_up(face, f, i, fans, seams)
    if only_face_across(fans, from, to) is some(g) {
      finds_the_face(first, fans, from, to)
      finds_the_face(first, fans, to, from)
      prove leaves(first, f, from, to)
      prove every j in 0..3 { is_looked_up(faces[g], g, j, fans, seams) }
    }
  }
}

proof fn finds_the_face(faces: [Face], fans: [Fan], from: u16, to: u16) {
  require fans.size <= no_point,
    every point, fan in fans {
      fan == Fan {} or is_fan_of(fan, point, faces, 3 * faces.size)
    }

  claim if only_face_across(fans, from, to) is some(g) {
    leaves(faces, g, to, from) and every f in 0..faces.size {
      if leaves(faces, f, to, from) { f == g }
    }
  }
}
