// Models for the tests.
import math { pi }
import random
import ./mesh { Mesh }
import ./stl { Facet, Point }

pub type Corner = (F64, F64, F64)

pub fn point(corner: Corner) -> Point {
  Point { x: F32(corner.0), y: F32(corner.1), z: F32(corner.2) }
}

pub fn box(low: Corner, high: Corner) -> List<Facet> {
  corners = List.filled_by(
    8,
    i => point(
      (
        if i & 1 == 0 { low.0 } else { high.0 },
        if i & 2 == 0 { low.1 } else { high.1 },
        if i & 4 == 0 { low.2 } else { high.2 },
      )
    ),
  )

  var facets = List<Facet>()
  for [a, b, c, d] in [
    [0, 2, 3, 1],
    [4, 5, 7, 6],
    [0, 1, 5, 4],
    [2, 6, 7, 3],
    [0, 4, 6, 2],
    [1, 3, 7, 5],
  ] {
    facets.push([corners[a], corners[b], corners[c]])
    facets.push([corners[a], corners[c], corners[d]])
  }

  facets
}

pub fn cube(low: F64, high: F64) -> List<Facet> { box((low, low, low), (high, high, high)) }

// The outline goes counterclockwise, and may cross itself.
pub fn prism(outline: [(F64, F64)], bottom: F64, top: F64) -> List<Facet> {
  low = outline.map(((x, y)) => point((x, y, bottom)))
  high = outline.map(((x, y)) => point((x, y, top)))
  var facets = List<Facet>()
  for i in 0..outline.size {
    next = (i + 1) % outline.size
    facets += [[low[i], low[next], high[next]], [low[i], high[next], high[i]]]
    if i > 0 and next > 0 {
      facets += [[low[0], low[next], low[i]], [high[0], high[i], high[next]]]
    }
  }

  facets
}

pub fn binary_stl(facets: [Facet]) -> List<u8> {
  var file = List.filled(80, u8(' '))
  file.put_le32(u32(facets.size))
  for facet in facets {
    file.grow_by(12, 0)
    for corner in facet {
      for number in [corner.x, corner.y, corner.z] { file.put_le32(number.bits()) }
    }

    file.put_le16(0)
  }

  file
}

// Bytes for the end of a binary file. Many are near one triangle's length, and many are all zeros,
// or all but one.
pub fn any_tail(edit rng: random.Rng) -> List<u8> {
  size = if rng.chance(0.4) { rng.between(48, 51) } else { rng.below(1 << rng.between(1, 18)) }
  var tail = List.filled(size, u8(0))
  for _ in 0..min(size, [0, 0, 1, 200][rng.below(4)]) {
    at = if rng.chance(0.3) { (size - 1) * rng.below(2) } else { rng.below(size) }
    tail[at] = u8(rng.between(1, 255))
  }

  tail
}

pub fn text_stl(facets: [Facet]) -> Text {
  var file = "solid a test\n"
  for facet in facets {
    file.add("  facet normal 0 0 0\n    outer loop\n")
    for corner in facet { file.add("      vertex {corner.x} {corner.y} {corner.z}\n") }
    file.add("    endloop\n  endfacet\n")
  }

  file + "endsolid a test\n"
}

// The corners may be in any order.
pub fn tetrahedron(corners: [Corner; 4]) -> List<Facet> {
  (a, b, c, d) = (point(corners[0]), point(corners[1]), point(corners[2]), point(corners[3]))
  facets: List<Facet> = [[a, c, b], [a, b, d], [b, c, d], [a, d, c]]
  if volume(facets) > 0.0 { facets } else { inside_out(facets) }
}

pub fn inside_out(facets: [Facet]) -> List<Facet> { facets.map(([a, b, c]) => [a, c, b]) }

// Each triangle is followed by its reverse, so none of them encloses anything.
pub fn double_sided(facets: [Facet]) -> List<Facet> {
  facets.flat_map(facet => [facet] + inside_out([facet]))
}

pub fn facets_of(joined: Mesh) -> List<Facet> {
  joined.meshlets.flat_map(part => part.faces.map(face => part.corners(face)))
}

pub fn volume(facets: [Facet]) -> F64 {
  var total = 0.0
  for [a, b, c] in facets {
    total += F64(
      a.x * (b.y * c.z - b.z * c.y) + a.y * (b.z * c.x - b.x * c.z) + a.z * (b.x * c.y - b.y * c.x)
    )
  }

  total / 6.0
}

// Whether a spot is on the inner side of a triangle's plane.
pub fn is_behind(spot: Corner, corners: [Corner]) -> Bool {
  normal = cross(minus(corners[1], corners[0]), minus(corners[2], corners[0]))
  dot(normal, minus(corners[0], spot)) > 0.0
}

// Whether a triangle meets the cube that reaches this far from a spot along each axis. It does
// unless their shadows on some line are apart, and only thirteen lines have to be tried.
pub fn meets_cube(corners: [Corner], center: Corner, reach: F64) -> Bool {
  (a, b, c) = (minus(corners[0], center), minus(corners[1], center), minus(corners[2], center))
  edges = [minus(b, a), minus(c, b), minus(a, c)]
  axes = [(1.0, 0.0, 0.0), (0.0, 1.0, 0.0), (0.0, 0.0, 1.0)]
  shadows_meet([a, b, c], cross(edges[0], edges[1]), reach) and axes.all(axis => {
    shadows_meet([a, b, c], axis, reach)
      and edges.all(edge => shadows_meet([a, b, c], cross(edge, axis), reach))
  })
}

fn shadows_meet(corners: [Corner], line: Corner, reach: F64) -> Bool {
  end = reach * (line.0.abs() + line.1.abs() + line.2.abs())
  corners.any(corner => dot(corner, line) <= end)
    and corners.any(corner => dot(corner, line) >= -end)
}

fn minus(a: Corner, b: Corner) -> Corner { (a.0 - b.0, a.1 - b.1, a.2 - b.2) }

fn dot(a: Corner, b: Corner) -> F64 { a.0 * b.0 + a.1 * b.1 + a.2 * b.2 }

fn cross(a: Corner, b: Corner) -> Corner {
  (a.1 * b.2 - a.2 * b.1, a.2 * b.0 - a.0 * b.2, a.0 * b.1 - a.1 * b.0)
}

// A globe whose corners are each moved in or out at random, by up to `roughness` of its radius.
pub fn lump(
  edit rng: random.Rng,
  center: Corner,
  radii: Corner,
  rings: Int,
  roughness: F64,
) -> List<Facet> {
  grid = List.filled_by(rings + 1, ring => List.filled_by(2 * rings, step => {
    (around, down) = (pi * F64(step) / F64(rings), pi * F64(ring) / F64(rings))
    is_pole = ring == 0 or ring == rings
    length = if is_pole { 1.0 } else { 1.0 - roughness * rng.float() }
    across = if is_pole { 0.0 } else { length * down.sin() }
    point(
      (
        center.0 + radii.0 * across * around.cos(),
        center.1 + radii.1 * across * around.sin(),
        center.2 + radii.2 * length * down.cos(),
      )
    )
  }))

  var facets = List<Facet>()
  for ring in 0..rings {
    for step in 0..2 * rings {
      next = (step + 1) % (2 * rings)
      facets.push([grid[ring][step], grid[ring + 1][step], grid[ring + 1][next]])
      facets.push([grid[ring][step], grid[ring + 1][next], grid[ring][next]])
    }
  }

  facets
}

// A few files of overlapping lumps and boxes, between 0 and `size` along each axis. Some are inside
// out, some have cavities, and some have their triangles in no order.
pub fn jumble(edit rng: random.Rng, size: F64) -> List<List<Facet>> {
  List.filled_by(rng.between(1, 3), _ => {
    var facets = List<Facet>()
    for _ in 0..rng.between(1, 4) {
      [x, y, z] = List.filled_by(3, _ => any_range(edit rng, size)) else panic("there are three")
      center = ((x.0 + x.1) / 2.0, (y.0 + y.1) / 2.0, (z.0 + z.1) / 2.0)
      radii = (x.1 - center.0, y.1 - center.1, z.1 - center.2)
      shell = if rng.chance(0.3) {
        box((x.0, y.0, z.0), (x.1, y.1, z.1))
      } else {
        lump(edit rng, center, radii, rng.between(2, 10), rng.float() * 0.4)
      }

      facets += if rng.chance(0.2) { inside_out(shell) } else { shell }
      if rng.chance(0.2) {
        facets += inside_out(
          lump(edit rng, center, (radii.0 / 4.0, radii.1 / 4.0, radii.2 / 4.0), 3, 0.0)
        )
      }
    }

    if rng.chance(0.3) { rng.shuffle(edit facets) }
    facets
  })
}

// Sixteenths of the size make shells touch each other, and the borders of pixels.
fn any_range(edit rng: random.Rng, size: F64) -> (F64, F64) {
  length = rng.between(1, 16)
  low = rng.between(0, 16 - length)
  (F64(low) * size / 16.0, F64(low + length) * size / 16.0)
}
