import random
import ./plain/mesh as plain
import ./shapes { cube }

test "a cube's triangles share eight points" {
  mesh = Mesh(cube(0.0, 1.0))
  expect mesh.meshlets[0].points.size == 8
  expect shapes.facets_of(mesh) == cube(0.0, 1.0)
}

test "a missing, flipped or repeated triangle is refused at one of its edges" {
  var facets = cube(0.0, 1.0)
  at = each(0..12)
  damaged = facets[at]
  match each("missing", "flipped", "repeated") {
    "missing" => facets.remove(at)
    "flipped" => facets[at].reverse()
    else => facets.push(damaged)
  }

  expect Mesh(facets) fails OpenEdge { .. }
  _ = Mesh(facets) catch edge {
    expect damaged.has(edge.from) and damaged.has(edge.to)
    return
  }
}

test "solids may share a corner, an edge, a face or everything" {
  (x, y, z) = (each(0.0, 1.0), each(0.0, 1.0), each(0.0, 1.0))
  expect Mesh(
    cube(0.0, 1.0) + shapes.box((x, y, z), (x + 1.0, y + 1.0, z + 1.0))
  ).meshlets[0].faces.size == 24
}

test "negative zero is zero, and a triangle with a repeated corner is dropped" {
  var facets = cube(0.0, 1.0)
  facets[0][0].x = -0.0
  facets.push([facets[3][0], facets[3][0], shapes.point((9.0, 9.0, 9.0))])
  expect Mesh(facets).meshlets[0].faces.size == 12 and Mesh(facets).meshlets[0].points.size == 8
}

fn in_meshlets(facets: [Facet], size: Size) -> Mesh {
  var builder = Builder()
  Mesh.of_meshlets(facets.chunks(size).map(part => {
    builder.start(part.size)
    for piece in part.chunks(7) { builder.add(piece) }
    builder.finish()
  }))
}

test "meshlets of any size give the plain version's faces and shells" (seed: u32) {
  var rng = random.new(seed)
  facets = shapes.jumble(edit rng, 16.0).flatten()
  (joined, expected) = (in_meshlets(facets, rng.between(1, 600)), plain.Mesh(facets))
  expect shapes.facets_of(joined) == expected.triangles.map(([a, b, c]) => [
    expected.points[a],
    expected.points[b],
    expected.points[c],
  ])
  expect joined.meshlets.flat_map(part => part.shells) == expected.shells
  expect joined.faces_in == expected.faces_in

  for index, part in joined.meshlets {
    for local, face in part.faces {
      for i in 0..3 {
        id = part.across(index, face, i)
        other_part = joined.meshlets[id >> face_bits]
        other = other_part.faces[id % max_faces]
        (ours, theirs) = (part.corners(face), other_part.corners(other))
        j = theirs.find(ours[(i + 1) % 3]) else panic("the faces share the edge")
        expect theirs[(j + 1) % 3] == ours[i]
        expect other_part.across(id >> face_bits, other, j) == (index << face_bits) + local
      }
    }
  }
}

test "and they're refused at the plain version's edge" (seed: u32) {
  var rng = random.new(seed)
  var facets = shapes.jumble(edit rng, 16.0).flatten()
  for _ in 0..rng.between(1, 3) {
    at = rng.below(facets.size)
    if rng.chance(0.5) { facets.remove(at) } else { facets.push(facets[at]) }
  }

  size = rng.between(1, 600)
  _ = plain.Mesh(facets) catch expected {
    _ = in_meshlets(facets, size) catch edge {
      expect edge.from == expected.from and edge.to == expected.to
      return
    }

    panic("an open mesh was accepted")
  }

  _ = in_meshlets(facets, size)
}

// With so few points, edges are shared by many triangles, and fans overflow.
test "a heap of triangles is accepted just when each edge is used equally often both ways" (
  seed: u32,
) {
  var rng = random.new(seed), triangles = List<[Int; 3]>()
  point_count = rng.between(3, 12)
  for _ in 0..rng.between(1, 12) {
    [a, b, c, d] = List.filled_by(4, _ => rng.below(point_count)) else panic("there are four")
    triangles.extend([[a, c, b], [a, b, d], [b, c, d], [a, d, c]])
  }

  rng.shuffle(edit triangles)
  for _ in 0..rng.below(3) {
    edit damaged = triangles[rng.below(triangles.size)]
    if rng.chance(0.5) { damaged.reverse() } else { damaged[0] = rng.below(point_count) }
  }

  var uses = Map<(Int, Int), Int>()
  for [a, b, c] in triangles {
    for edge in [(a, b), (b, c), (c, a)] { uses.increment(edge) }
  }

  points = List.filled_by(point_count, i => shapes.point((F64(i), F64(i * i), F64(i * i * i))))
  facets: List<Facet> = triangles.map(([a, b, c]) => [points[a], points[b], points[c]])
  _ = in_meshlets(facets, rng.between(1, 50)) catch edge {
    (from, to) = (edge.from.x.to_int_clamped(0, 99), edge.to.x.to_int_clamped(0, 99))
    expect uses.get((from, to)) != uses.get((to, from))
    return
  }

  expect uses.all(((from, to), count) => uses.get((to, from)) == count)
}

// With so few points, the solids share corners, edges and faces, and meshlets end anywhere in them.
test "a heap of solids has the plain version's shells, and one for each if they're in order" (
  seed: u32,
) {
  var rng = random.new(seed)
  corners = List.filled_by(7, i => (F64(i), F64(i * i), F64(i * i * i)))
  count = rng.between(1, 12)
  var facets = List
    .filled_by(count, _ => {
      [a, b, c, d] = rng.sample(corners, 4) else panic("there are four")
      solid = shapes.tetrahedron([a, b, c, d])
      if rng.chance(0.5) { shapes.inside_out(solid) } else { solid }
    })
    .flatten()

  size = rng.between(1, 50)
  expect in_meshlets(facets, size).meshlets.flat_map(part => part.shells)
    == List.filled_by(4 * count, i => u32(i / 4))

  rng.shuffle(edit facets)
  expect in_meshlets(facets, size).meshlets.flat_map(part => part.shells)
    == plain.Mesh(facets).shells
}
