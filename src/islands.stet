// Finds the patches of a layer that have nothing beneath them.
//
// A patch is a set of lit pixels that are joined side to side. A touch at a corner holds nothing
// up, so it neither joins two patches nor supports one.
import ./region { Region, Span, row_step }

// Columns from `left` up to but not including `right`, and the same for rows.
pub data Bounds { left: Int, top: Int, right: Int, bottom: Int }

pub fn Bounds.around(span: Span) -> Bounds {
  y = region.row(span.start)
  Bounds { left: region.column(span.start), top: y, right: region.column(span.end), bottom: y + 1 }
}

pub fn Bounds.width(self) -> Int { @right - @left }

pub fn Bounds.height(self) -> Int { @bottom - @top }

pub fn Bounds.grown(self, margin: Int) -> Bounds {
  Bounds {
    left: @left - margin,
    top: @top - margin,
    right: @right + margin,
    bottom: @bottom + margin,
  }
}

pub fn Bounds.joined(self, other: Bounds) -> Bounds {
  Bounds {
    left: min(@left, other.left),
    top: min(@top, other.top),
    right: max(@right, other.right),
    bottom: max(@bottom, other.bottom),
  }
}

pub data Island { bounds: Bounds, pixels: Int, spans: List<Span> }

type Mark = unseen | reached | held

// Takes the lit pixels of two layers, and returns the islands in the order of their first pixels.
//
// An island's first span has nothing in the row before it, and nothing beneath it. Few spans are
// like that, so patches are followed only from those, and only until something holds them.
pub fn find(lit: Region, beneath: Region) -> List<Island> {
  var marks = List.filled(lit.size(), Mark.unseen), patch = List<Int>(), islands = List<Island>()
  var below = 0
  for top in top_spans(lit) {
    if marks[top] is not :unseen { continue }
    below = beneath.first_past(lit.span(top).start, below)
    if is_held(lit, beneath, top, below, edit marks, edit patch) {
      for i in patch { marks[i] = :held }
    } else {
      islands.push(island_of(patch.map(i => lit.span(i))))
    }
  }

  islands
}

// The spans that touch none in the row before.
fn top_spans(lit: Region) -> List<Int> {
  var tops = List<Int>(), above = 0
  for i in 0..lit.size() {
    // Most rows have the spans of the row before, in the same order.
    span = lit.span(i)
    (start, end) = (Int(span.start) - row_step, Int(span.end) - row_step)
    guess = lit.span(above)
    if guess.start < end and guess.end > start {
      above += 1
      continue
    }

    above = lit.first_past(start, above)
    if lit.starts_before(above, end) { above += 1 } else { tops.push(i) }
  }

  tops
}

// Follows a patch from one of its spans, and leaves the spans that it reached in `patch`.
fn is_held(
  lit: Region,
  beneath: Region,
  first: Int,
  guess: Int,
  edit marks: [Mark],
  edit patch: List<Int>,
) -> Bool {
  patch.clear()
  patch.push(first)
  marks[first] = :reached
  var next = 0, below = guess
  while patch.get(next) is some(i) {
    next += 1
    span = lit.span(i)
    below = beneath.first_past(span.start, below)
    if beneath.starts_before(below, span.end) { return true }

    for shift in [row_step, -row_step] {
      var neighbor = lit.first_past(span.start + shift, i)
      while lit.starts_before(neighbor, span.end + shift) {
        match marks[neighbor] {
          :held => return true
          :reached => {}
          :unseen => {
            marks[neighbor] = :reached
            patch.push(neighbor)
          }
        }

        neighbor += 1
      }
    }
  }

  false
}

fn island_of(take spans: List<Span>) -> Island {
  var bounds = Bounds.around(spans[0])
  for span in spans { bounds = bounds.joined(Bounds.around(span)) }
  Island { bounds, pixels: spans.sum(span => Int(span.end - span.start)), spans }
}
