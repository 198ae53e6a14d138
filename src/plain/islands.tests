// Finds the patches of a layer that have nothing beneath them.
//
// A patch is a set of lit pixels that are joined side to side. A touch at a corner holds nothing
// up, so it neither joins two patches nor supports one.
import graph { UnionFind }
import ../mask { Mask }
import ../rows { Rows }
import ./hollows { Region, Span }

// Columns from `left` up to but not including `right`, and the same for rows.
pub data Bounds { left: Int, top: Int, right: Int, bottom: Int }

pub fn Bounds.around(y: Int, span: Span) -> Bounds {
  Bounds { left: span.start, top: y, right: span.end, bottom: y + 1 }
}

pub fn Bounds.width(self) -> Int { @right - @left }

pub fn Bounds.height(self) -> Int { @bottom - @top }

pub fn Bounds.grown(self, margin: Int) -> Bounds {
  Bounds {
    left: @left - margin,
    top: @top - margin,
    right: @right + margin,
    bottom: @bottom + margin,
  }
}

pub fn Bounds.joined(self, other: Bounds) -> Bounds {
  Bounds {
    left: min(@left, other.left),
    top: min(@top, other.top),
    right: max(@right, other.right),
    bottom: max(@bottom, other.bottom),
  }
}

// Each span comes with its row.
pub data Island { bounds: Bounds, pixels: Int, spans: List<(Int, Span)> }

// Returns the islands in the order of their first pixels.
pub fn find(layer: Mask, beneath: Mask) -> List<Island> {
  require layer.height() == beneath.height()

  lit = lit_part(layer)
  patches = label_patches(lit)
  var is_held = List.filled(patches.size, false)
  for y in 0..lit.height() {
    below = beneath.row(y)
    var next = 0
    for i, span in lit.row(y) {
      patch = patches[lit.start(y) + i]
      if is_held[patch] { continue }
      while next < below.size and below[next].end <= span.start { next += 1 }
      is_held[patch] = next < below.size and below[next].start < span.end
    }
  }

  var islands = Map<Int, Island>()
  for y in 0..lit.height() {
    for i, span in lit.row(y) {
      patch = patches[lit.start(y) + i]
      if is_held[patch] { continue }
      bounds = Bounds.around(y, span)
      edit island = islands.get_or_insert(patch, Island { bounds, pixels: 0, spans: [] })
      island.bounds = island.bounds.joined(bounds)
      island.pixels += span.end - span.start
      island.spans.push((y, span))
    }
  }

  islands.values()
}

fn lit_part(layer: Mask) -> Region {
  var lit: Region = Rows.new()
  for y in 0..layer.height() {
    for run in layer.row(y) {
      if edit lit.last_in_row() is some(last) and last.end == run.start {
        last.end = run.end
      } else {
        lit.push(Span { start: run.start, end: run.end })
      }
    }

    lit.end_row()
  }

  lit
}

// Returns a number for each span, which the spans of one patch share.
fn label_patches(lit: Region) -> List<Size> {
  var patches = UnionFind.new()
  for y in 1..lit.height() {
    (upper, lower) = (lit.row(y - 1), lit.row(y))
    var i = 0, j = 0
    while i < upper.size and j < lower.size {
      if upper[i].start < lower[j].end and lower[j].start < upper[i].end {
        _ = patches.union(lit.start(y - 1) + i, lit.start(y) + j)
      }

      if upper[i].end <= lower[j].end { i += 1 } else { j += 1 }
    }
  }

  patches.labels(lit.items.size)
}
