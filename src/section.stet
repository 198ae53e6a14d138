// Sorts some of a layer's pixels into pools, and finds how those join the pools of the next layer.
//
// A pool is a set of those pixels that are joined side to side. If they're all that isn't lit, the
// pools that reach beyond the screen count as one, the outside.
import graph { UnionFind }
import ./region { Region, Span, row_step }

pub const outside = 0

// `first` is the place of its first pixel.
pub data Pool { first: u32, pixels: Int }

// Two pools, in neighboring layers, that share a pixel's column and row.
pub data Link { below: u32, above: u32 }

// A layer's pools, and their links to the layer beneath. A link may be listed more than once.
pub data Step { pools: List<Pool>, links: List<Link> }

pub type Section {
  // The start and end of each span. Unlike a region's, these may go on into a later row.
  borders: List<u32>,
  labels: List<u32>,  // The pool that each span is in.
  // The outside, which is given no pixels, and then the rest in the order of their first pixels.
  pub readonly pools: List<Pool>,
}

// The section of all that isn't lit.
pub fn Section.around(lit: Region) -> Section {
  var borders = List<u32>()
  borders.reserve(lit.borders.size + 2)
  borders.push(0)
  borders.extend(lit.borders)
  borders.push(u32.max_value())
  Section(borders, has_outside: true)
}

// The section of just some pixels. None counts as outside, even at the screen's border.
pub fn Section.of(pixels: Region) -> Section { Section(pixels.borders, has_outside: false) }

fn Section.new(take borders: List<u32>, has_outside: Bool) -> Section {
  count = borders.size / 2

  // A set's root is its least number, so the outside's is 0 and span i is numbered i + 1.
  var sets = UnionFind.new()
  for i in 0..count {
    (start, end) = (borders[2 * i], borders[2 * i + 1])
    if has_outside and (region.row(start) == 0 or region.row(start) != region.row(end)) {
      _ = sets.union(outside, i + 1)
    }
  }

  for_each_overlap(borders, borders, row_step, (i, j) => { _ = sets.union(i + 1, j + 1) })

  var labels = List.filled(count, u32(outside)), pools: List<Pool> = [Pool { first: 0, pixels: 0 }]
  for i in 0..count {
    root = sets.find(i + 1)
    if root == outside { continue }
    if root == i + 1 {
      labels[i] = u32(pools.size)
      pools.push(Pool { first: borders[2 * i], pixels: 0 })
    } else {
      labels[i] = labels[root - 1]
    }

    pools[labels[i]].pixels += borders[2 * i + 1] - borders[2 * i]
  }

  Section { borders, labels, pools }
}

// Visits each pair of spans that would overlap if those in `a` were moved on by `shift` places.
inline fn for_each_overlap(a: [u32], b: [u32], shift: u32, visit: fn(Size, Size)) {
  var i: Size = 0, j: Size = 0
  while i < a.size / 2 and j < b.size / 2 {
    (start, end) = (Int(a[2 * i]) + shift, Int(a[2 * i + 1]) + shift)
    if max(start, b[2 * j]) < min(end, b[2 * j + 1]) { visit(i, j) }
    (i, j) = (i + Int(end <= b[2 * j + 1]), j + Int(end >= b[2 * j + 1]))
  }
}

pub fn Section.step_from(self, below: Section) -> Step {
  var links = List<Link>()
  if @pools.size > 1 or below.pools.size > 1 {
    // Each pool's last link is kept, since most of its spans just repeat it.
    var last_above = List.filled(below.pools.size, u32.max_value())
    var last_below = List.filled(@pools.size, u32.max_value())
    for_each_overlap(below.borders, @borders, 0, (i, j) => {
      link = Link { below: below.labels[i], above: @labels[j] }
      if last_above[link.below] != link.above and last_below[link.above] != link.below {
        (last_above[link.below], last_below[link.above]) = (link.above, link.below)
        links.push(link)
      }
    })
  }

  Step { pools: @pools, links }
}

// The pool that one of its pixels is in.
pub fn Section.pool_at(self, place: u32) -> Int {
  @labels[@borders.partition_point(border => border <= place) / 2]
}

// The pixels of the pools that are marked. The outside can't be one of them.
pub fn Section.region_of(self, marks: [Bool]) -> Region {
  var borders = List<u32>()
  for i, label in @labels {
    if marks[label] { borders.extend(@borders[2 * i..2 * i + 2]) }
  }

  Region(borders)
}
