// Models for the tests.
import ./stl { Facet, Point }

pub type Corner = (F64, F64, F64)

pub fn point(corner: Corner) -> Point {
  Point { x: F32(corner.0), y: F32(corner.1), z: F32(corner.2) }
}

pub fn box(low: Corner, high: Corner) -> List<Facet> {
  corners = List.filled_by(
    8,
    i => point(
      (
        if i & 1 == 0 { low.0 } else { high.0 },
        if i & 2 == 0 { low.1 } else { high.1 },
        if i & 4 == 0 { low.2 } else { high.2 },
      )
    ),
  )

  var facets = List<Facet>()
  for [a, b, c, d] in [
    [0, 2, 3, 1],
    [4, 5, 7, 6],
    [0, 1, 5, 4],
    [2, 6, 7, 3],
    [0, 4, 6, 2],
    [1, 3, 7, 5],
  ] {
    facets.push([corners[a], corners[b], corners[c]])
    facets.push([corners[a], corners[c], corners[d]])
  }

  facets
}

pub fn binary_stl(facets: [Facet]) -> List<u8> {
  var file = List.filled(80, u8(' '))
  file.put_le32(u32(facets.size))
  for facet in facets {
    file.grow_by(12, 0)
    for corner in facet {
      for number in [corner.x, corner.y, corner.z] { file.put_le32(number.bits()) }
    }

    file.put_le16(0)
  }

  file
}

pub fn text_stl(facets: [Facet]) -> Text {
  var file = "solid a test\n"
  for facet in facets {
    file.add("  facet normal 0 0 0\n    outer loop\n")
    for corner in facet { file.add("      vertex {corner.x} {corner.y} {corner.z}\n") }
    file.add("    endloop\n  endfacet\n")
  }

  file + "endsolid a test\n"
}

// The corners may be in any order.
pub fn tetrahedron(corners: [Corner; 4]) -> List<Facet> {
  (a, b, c, d) = (point(corners[0]), point(corners[1]), point(corners[2]), point(corners[3]))
  facets: List<Facet> = [[a, c, b], [a, b, d], [b, c, d], [a, d, c]]
  if volume(facets) > 0.0 { facets } else { inside_out(facets) }
}

pub fn inside_out(facets: [Facet]) -> List<Facet> { facets.map(([a, b, c]) => [a, c, b]) }

pub fn volume(facets: [Facet]) -> F64 {
  var total = 0.0
  for [a, b, c] in facets {
    total += F64(
      a.x * (b.y * c.z - b.z * c.y) + a.y * (b.z * c.x - b.x * c.z) + a.z * (b.x * c.y - b.y * c.x)
    )
  }

  total / 6.0
}
