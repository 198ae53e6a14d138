// Joins loose triangles into a mesh, and checks that it's closed.
import ./shells
import ../stl { Facet, Point }

// Indexes into a mesh's points, counterclockwise as seen from outside.
pub type Triangle = [u32; 3]

// For each triangle that goes along an edge one way, another goes along it the other way. So every
// cross-section is made of whole loops.
pub type Mesh {
  pub readonly points: List<Point>,
  pub readonly triangles: List<Triangle>,
  pub readonly shells: List<u32>,     // The shell that each triangle is in, numbered from 0.
  pub readonly faces_in: List<Bool>,  // For each shell.
}

// An edge at the rim of a hole, or between two triangles that face opposite ways.
pub data OpenEdge { from: Point, to: Point }

pub OpenEdge is Shown {
  fn text(self) -> Text {
    "it isn't closed: there's a hole or a flipped triangle at the edge from "
      + "({@from.x}, {@from.y}, {@from.z}) to ({@to.x}, {@to.y}, {@to.z})"
  }
}

// Corners are joined only if they're exactly equal.
pub fn Mesh.new(facets: [Facet]) -> Mesh {
  var points = List<Point>(), triangles = List<Triangle>(), indexes = Map<(u32, u32, u32), u32>()
  for facet in facets {
    // A triangle with a repeated corner has no area, and its edges cancel each other.
    if facet[0] == facet[1] or facet[1] == facet[2] or facet[2] == facet[0] { continue }

    var triangle: Triangle = [0; 3]
    for i, corner in facet {
      triangle[i] = indexes.get_or_insert(key_of(corner), u32(points.size))
      if triangle[i] == points.size { points.push(corner) }
    }

    triangles.push(triangle)
  }

  if open_edge(triangles) is some((from, to)) {
    fail OpenEdge { from: points[from], to: points[to] }
  }

  (shell_of, faces_in) = shells.find(points, edit triangles)
  Mesh { points, triangles, shells: shell_of, faces_in }
}

// Adding zero turns -0 into 0.
fn key_of(point: Point) -> (u32, u32, u32) {
  ((point.x + 0.0).bits(), (point.y + 0.0).bits(), (point.z + 0.0).bits())
}

// Returns the ends of an edge that's used more often in one direction than in the other.
fn open_edge(triangles: [Triangle]) -> (Int, Int)? {
  var rising = List<Int>(), falling = List<Int>()
  for [a, b, c] in triangles {
    for (from, to) in [(Int(a), Int(b)), (Int(b), Int(c)), (Int(c), Int(a))] {
      if from < to { rising.push((from << 32) | to) } else { falling.push((to << 32) | from) }
    }
  }

  rising.sort_by_int(edge => edge)
  falling.sort_by_int(edge => edge)
  matched = rising.common_prefix(falling).size
  edge = try [rising.get(matched), falling.get(matched)].filter_map(edge => edge).min()
  (edge >> 32, edge & 0xffff_ffff)
}
