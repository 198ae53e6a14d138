// Draws layers for people to look at.
import ./islands { Bounds, Island }
import ../mask { Mask }
import ./hollows { Span }
import ./png { Color }

const grays: List<Color> = List.filled_by(256, gray => [u8(gray); 3])

// The whole screen, pixel for pixel.
pub fn of_mask(layer: Mask, width: Size) -> List<u8> {
  var pixels = List.filled(width * layer.height(), u8(0))
  for y in 0..layer.height() {
    for run in layer.row(y) { pixels.chunk(y, width)[run.start..run.end].fill(run.gray) }
  }

  png.encode(pixels, width, grays)
}

table Ink    | color: Color {
  background | [16, 16, 20]
  beneath    | [40, 64, 112]  // Lit only in the layer below.
  held       | [176, 180, 188]
  marker     | [255, 208, 0]
  island     | [255, 32, 32]
}

const inks: List<Color> = Ink.all.map(ink => ink.color)

// An island is often a speck, so each gets a frame, this many pixels away and this many thick.
const marker_gap = 8
const marker_width = 2
const margin = 16

// The layer over the one beneath it, cropped to what's lit in either.
pub fn of_islands(layer: Mask, beneath: Mask, found: [Island]) -> List<u8> {
  canvas = draw_islands(layer, beneath, found)
  png.encode(canvas.pixels, canvas.bounds.width(), inks)
}

fn draw_islands(layer: Mask, beneath: Mask, found: [Island]) -> Canvas {
  require found.size > 0

  bounds = with_lit(with_lit(found[0].bounds, layer), beneath).grown(margin)
  var canvas = Canvas {
    bounds,
    pixels: List.filled(bounds.width() * bounds.height(), u8(Int(Ink.background))),
  }

  canvas.paint_mask(beneath, :beneath)
  canvas.paint_mask(layer, :held)
  for island in found { canvas.paint_marker(island.bounds.grown(marker_gap)) }

  // The islands come last, so that one's frame can't hide another.
  for island in found {
    for (y, span) in island.spans { canvas.paint(y, span.start, span.end, :island) }
  }

  canvas
}

fn with_lit(start: Bounds, layer: Mask) -> Bounds {
  var bounds = start
  for y in 0..layer.height() {
    for run in layer.row(y) {
      bounds = bounds.joined(Bounds.around(y, Span { start: run.start, end: run.end }))
    }
  }

  bounds
}

// Part of the screen, and perhaps a little beyond its borders.
type Canvas { bounds: Bounds, pixels: List<u8> }

fn Canvas.paint(edit self, y: Int, start: Int, end: Int, ink: Ink) {
  edit row = @pixels.chunk(y - @bounds.top, @bounds.width())
  row[start - @bounds.left..end - @bounds.left].fill(u8(Int(ink)))
}

fn Canvas.paint_mask(edit self, layer: Mask, ink: Ink) {
  for y in 0..layer.height() {
    for run in layer.row(y) { @paint(y, run.start, run.end, ink) }
  }
}

fn Canvas.paint_marker(edit self, inner: Bounds) {
  outer = inner.grown(marker_width)
  for y in outer.top..outer.bottom {
    if inner.top <= y < inner.bottom {
      @paint(y, outer.left, inner.left, :marker)
      @paint(y, inner.right, outer.right, :marker)
    } else {
      @paint(y, outer.left, outer.right, :marker)
    }
  }
}
