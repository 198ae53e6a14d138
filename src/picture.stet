// Draws layers for people to look at. Pictures are made a row at a time, as runs.
import ./islands { Bounds, Island }
import ./mask { Mask }
import ./png { Color, Encoder, Stroke }
import ./region { Region, Span }

const grays: List<Color> = List.filled_by(256, gray => [u8(gray); 3])

// The whole screen, pixel for pixel.
pub fn of_mask(layer: Mask, width: Size) -> List<u8> {
  var encoder = Encoder(width), strokes = List<Stroke>()
  for y in 0..layer.height() {
    strokes.clear()
    var end = u16(0)
    for run in layer.row(y) {
      if run.start > end { strokes.push(Stroke { end: run.start, color: 0 }) }
      strokes.push(Stroke { end: run.end, color: run.gray })
      end = run.end
    }

    if end < width { strokes.push(Stroke { end: u32(width), color: 0 }) }
    encoder.add_row(strokes)
  }

  encoder.finish(grays)
}

table Ink    | color: Color {
  background | [16, 16, 20]
  beneath    | [40, 64, 112]  // Lit only in the layer below.
  held       | [176, 180, 188]
  marker     | [255, 208, 0]
  island     | [255, 32, 32]
}

const inks: List<Color> = Ink.all.map(ink => ink.color)

// An island is often a speck, so each gets a frame, this many pixels away and this many thick.
const marker_gap = 8
const marker_width = 2
const margin = 16

// The layer over the one beneath it, cropped to what's lit in either.
pub fn of_islands(layer: Region, beneath: Region, found: [Island]) -> List<u8> {
  bounds = frame(layer, beneath)
  var encoder = Encoder(bounds.width())
  draw_islands(layer, beneath, found, bounds, strokes => encoder.add_row(strokes))
  encoder.finish(inks)
}

// It may go a little beyond the screen's borders.
fn frame(layer: Region, beneath: Region) -> Bounds {
  lit = if beneath.size() == 0 {
    bounds_of(layer)
  } else {
    bounds_of(layer).joined(bounds_of(beneath))
  }

  lit.grown(margin)
}

simd fn bounds_of(lit: Region) -> Bounds {
  var left = u16.max_value(), right = u16(0)
  for border in lit.borders {
    left = min(left, region.column(border))
    right = max(right, region.column(border))
  }

  (first, last) = (lit.span(0), lit.span(lit.size() - 1))
  Bounds { left, top: region.row(first.start), right, bottom: region.row(last.start) + 1 }
}

// The islands are in order of their top rows.
fn draw_islands(
  layer: Region,
  beneath: Region,
  found: [Island],
  bounds: Bounds,
  add_row: fn([Stroke]),
) {
  spans = found.flat_map(island => island.spans).sorted_by(span => span.start)
  var upper = 0, lower = 0, waiting = found, floating = spans[..]
  var markers = List<Bounds>()
  var strokes = List.filled(bounds.width() + 1, Stroke { end: 0, color: 0 })
  var canvas = Canvas { left: bounds.left, pixels: List.filled(bounds.width(), u8(0)) }
  for y in bounds.top..bounds.bottom {
    count = overlay(
      next_row(layer, edit upper, y),
      next_row(beneath, edit lower, y),
      bounds,
      edit strokes,
    )
    markers.retain(inner => y < inner.bottom + marker_width)
    while waiting.first() is some(island) and island.bounds.top - marker_gap - marker_width == y {
      markers.push(island.bounds.grown(marker_gap))
      waiting = waiting[1..]
    }

    if markers.is_empty() {
      add_row(strokes[..count])
      continue
    }

    canvas.paint_strokes(strokes[..count])
    for inner in markers { canvas.paint_marker(y, inner) }

    // The islands come last, so that one's frame can't hide another.
    while floating.first() is some(Span { start, end }) and region.row(start) == y {
      canvas.paint(region.column(start), region.column(end), :island)
      floating = floating[1..]
    }

    add_row(canvas.strokes())
  }
}

// Returns the borders in a row, which start at the index `next`, and moves that past them.
inline fn next_row(lit: Region, edit next: Int, y: Int) -> [u32] {
  first = next
  while lit.borders.get(next) is some(border) and region.row(border) == y { next += 2 }
  lit.borders[first..next]
}

// Draws a row of one layer over the same row of the one beneath, and returns its number of strokes.
fn overlay(upper: [u32], lower: [u32], bounds: Bounds, edit strokes: [Stroke]) -> Int {
  var i = 0, j = 0, count = 0, color = u8(Int(Ink.background))
  while i + j < upper.size + lower.size {
    (a, b) = (upper.get(i) else u32.max_value(), lower.get(j) else u32.max_value())
    i += Int(a <= b)
    j += Int(b <= a)

    // A layer is lit after an odd number of its borders.
    next = u8(max((i & 1) * Int(Ink.held), (j & 1) * Int(Ink.beneath)))
    strokes[count] = Stroke { end: u32(region.column(min(a, b)) - bounds.left), color }
    count += Int(next != color)
    color = next
  }

  strokes[count] = Stroke { end: u32(bounds.width()), color }
  count + 1
}

// One row of pixels, from the column `left` on.
type Canvas { left: Int, pixels: List<u8> }

fn Canvas.paint(edit self, start: Int, end: Int, ink: Ink) {
  @pixels[start - @left..end - @left].fill(u8(Int(ink)))
}

fn Canvas.paint_strokes(edit self, strokes: [Stroke]) {
  var start = 0
  for Stroke { end, color } in strokes {
    @pixels[start..end].fill(color)
    start = end
  }
}

fn Canvas.paint_marker(edit self, y: Int, inner: Bounds) {
  outer = inner.grown(marker_width)
  if inner.top <= y < inner.bottom {
    @paint(outer.left, inner.left, :marker)
    @paint(inner.right, outer.right, :marker)
  } else {
    @paint(outer.left, outer.right, :marker)
  }
}

fn Canvas.strokes(self) -> List<Stroke> {
  var strokes = List<Stroke>(), end = 0
  while @pixels.get(end) is some(color) {
    end += run_length(@pixels[end..])
    strokes.push(Stroke { end: u32(end), color })
  }

  strokes
}

fn run_length(bytes: [u8]) -> Int {
  require bytes.size > 0

  repeated = u64(bytes[0]) * 0x0101_0101_0101_0101
  var length = 1
  while bytes.le64(length) == repeated { length += 8 }
  while bytes.get(length) == bytes[0] { length += 1 }
  length
}
