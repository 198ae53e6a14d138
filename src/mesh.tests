import ./shapes

fn cube() -> List<Facet> { shapes.box((0.0, 0.0, 0.0), (1.0, 1.0, 1.0)) }

test "a cube's triangles share eight points" {
  mesh = Mesh(cube())
  expect mesh.points.size == 8
  expect mesh.triangles.map(([a, b, c]) => [mesh.points[a], mesh.points[b], mesh.points[c]])
    == cube()
}

test "a missing, flipped or repeated triangle is refused at one of its edges" {
  var facets = cube()
  at = each(0..12)
  damaged = facets[at]
  match each("missing", "flipped", "repeated") {
    "missing" => facets.remove(at)
    "flipped" => facets[at].reverse()
    else => facets.push(damaged)
  }

  expect Mesh(facets) fails OpenEdge { .. }
  _ = Mesh(facets) catch edge {
    expect damaged.has(edge.from) and damaged.has(edge.to)
    return
  }
}

test "solids may share a corner, an edge, a face or everything" {
  (x, y, z) = (each(0.0, 1.0), each(0.0, 1.0), each(0.0, 1.0))
  expect Mesh(cube() + shapes.box((x, y, z), (x + 1.0, y + 1.0, z + 1.0))).triangles.size == 24
}

test "negative zero is zero, and a triangle with a repeated corner is dropped" {
  var facets = cube()
  facets[0][0].x = -0.0
  facets.push([facets[3][0], facets[3][0], shapes.point((9.0, 9.0, 9.0))])
  expect Mesh(facets).triangles.size == 12 and Mesh(facets).points.size == 8
}
