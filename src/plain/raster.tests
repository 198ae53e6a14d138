// Fills a cross-section's outline, with grays at its edges.
//
// Each row of pixels is crossed by 16 scan lines, and coverage is measured along each line to
// 1/65536 of a pixel. Adding up each edge's exact area would be cheaper, but two solids that cover
// the same half of a pixel would then light all of it. A scan line knows how many solids it's
// inside.
import ../mask { Mask }
import ../rows { Rows }

const lines_per_row = 16
const position_bits = 32  // The fraction of an edge's x.
const cover_bits = 16     // The fraction that counts toward coverage.
const full_cover = lines_per_row << cover_bits

// In pixels, from the screen's top left corner.
pub data ScreenPoint { x: F64, y: F64 }

pub data Segment { from: ScreenPoint, to: ScreenPoint, shell: u32 = 0 }

// A segment that crosses the scan lines from `top` up to but not including `bottom`.
data Edge { x: Int, step: Int, top: i32, bottom: i32, winding: i32, shell: u32 }

pub data Shell { file: u32, is_cavity: Bool }

// Each shell's segments have to form closed loops, in any order. A spot is inside if it's in more
// of some file's solids than of its cavities.
pub fn fill(segments: [Segment], shells: [Shell], width: u16, height: u16) -> Mask {
  var edges = segments.filter_map(segment => edge_of(segment, width, height))
  edges.sort_by_int(edge => arrival_order(edge))

  // Loops are closed, so these are back at zero after each line.
  var windings = List.filled(shells.size, 0)
  var filled: Mask = Rows.new(), cover = Cover(width), active = List<Edge>(), next = 0
  while next < edges.size or not active.is_empty() {
    if active.is_empty() { filled.end_rows_to(edges[next].top / lines_per_row) }
    first_line = filled.height() * lines_per_row
    for line in first_line..first_line + lines_per_row {
      start = next
      while next < edges.size and edges[next].top == line { next += 1 }
      if next > start { merge(edit active, edges[start..next]) }
      scan(edit active, line, shells, edit windings, edit cover)
    }

    cover.move_row_to(edit filled)
  }

  filled.end_rows_to(height)
  filled
}

// By first line and then by x. Edges that tie are at the same spot as far as coverage can tell.
fn arrival_order(edge: Edge) -> Int {
  (Int(edge.top) << 32) | (edge.x >> (position_bits - cover_bits))
}

// Returns none if the segment lies between two scan lines.
fn edge_of(segment: Segment, width: u16, height: u16) -> Edge? {
  goes_down = segment.from.y < segment.to.y
  (upper, lower) = if goes_down { (segment.from, segment.to) } else { (segment.to, segment.from) }
  top = first_line_from(upper.y, height)
  bottom = first_line_from(lower.y, height)
  if top == bottom { return none }

  // The step is rounded toward zero, so x never leaves the range between its first and last values.
  x = x_at(upper, lower, top, width)
  step = if bottom - top == 1 {
    0
  } else {
    (x_at(upper, lower, bottom - 1, width) - x) / (bottom - top - 1)
  }

  Edge {
    x,
    step,
    top: i32(top),
    bottom: i32(bottom),
    winding: if goes_down { 1 } else { -1 },
    shell: segment.shell,
  }
}

// Line n is at y = (n + 0.5) / 16. Segments that share an end agree on this, which keeps loops
// closed.
fn first_line_from(y: F64, height: u16) -> Int {
  (y * F64(lines_per_row) - 0.5).ceil().to_int_clamped(0, Int(height) * lines_per_row)
}

// Rounding can put a spot just off the screen, so it's clamped.
fn x_at(upper: ScreenPoint, lower: ScreenPoint, line: Int, width: u16) -> Int {
  y = (F64(line) + 0.5) / F64(lines_per_row)
  x = upper.x + (lower.x - upper.x) * ((y - upper.y) / (lower.y - upper.y))
  (x * F64(1 << position_bits)).to_int_clamped(0, Int(width) << position_bits)
}

// Both lists are in order of x.
fn merge(edit active: List<Edge>, arrivals: [Edge]) {
  var waiting = active.size
  active.extend(arrivals)
  for i, arrival in reverse arrivals {
    while waiting > 0 and active[waiting - 1].x > arrival.x {
      active[waiting + i] = active[waiting - 1]
      waiting -= 1
    }

    active[waiting + i] = arrival
  }
}

// Adds one line's coverage, and leaves the edges that reach the next line in their order there.
fn scan(
  edit active: List<Edge>,
  line: Int,
  shells: [Shell],
  edit windings: [Int],
  edit cover: Cover,
) {
  var is_inside = false, kept = 0
  for i in 0..active.size {
    var edge = active[i]
    windings[edge.shell] += edge.winding
    was_inside = replace(edit is_inside, prints(shells, windings))
    cover.add(edge.x, Int(is_inside) - Int(was_inside))
    if edge.bottom == line + 1 { continue }

    edge.x += edge.step
    var at = kept
    while at > 0 and active[at - 1].x > edge.x {
      active[at] = active[at - 1]
      at -= 1
    }

    active[at] = edge
    kept += 1
  }

  active.truncate(kept)
}

// A cavity winds the negative way, and any other part of a shell counts as a solid.
fn prints(shells: [Shell], windings: [Int]) -> Bool {
  for Shell { file, .. } in shells {
    var solids = 0, cavities = 0
    for i, shell in shells {
      if shell.file != file or windings[i] == 0 { continue }
      if shell.is_cavity and windings[i] < 0 { cavities += 1 } else { solids += 1 }
    }

    if solids > cavities { return true }
  }

  false
}

// What the crossings in one pixel add to it, and to each pixel on its right.
data Cell { own: Int = 0, onward: Int = 0 }

// The coverage of one row. `touched` has a bit for each cell that may not be zero.
type Cover { cells: List<Cell>, touched: List<u64> }

// There's an extra cell for an edge on the screen's right border.
fn Cover.new(width: u16) -> Cover {
  Cover {
    cells: List.filled(Int(width) + 1, Cell {}),
    touched: List.filled(Int(width) / 64 + 1, u64(0)),
  }
}

// `change` is 1 where a scan line enters the solid, -1 where it leaves, and otherwise 0.
inline fn Cover.add(edit self, x: Int, change: Int) {
  pixel = x >> position_bits
  fraction = (x >> (position_bits - cover_bits)) & ((1 << cover_bits) - 1)
  edit cell = @cells[pixel]
  cell.own += change * ((1 << cover_bits) - fraction)
  cell.onward += change * (1 << cover_bits)
  @touched[pixel >> 6] |= u64(1) << (pixel & 63)
}

fn Cover.move_row_to(edit self, edit filled: Mask) {
  var level = 0, from = 0
  for word in 0..@touched.size {
    var bits = replace(edit @touched[word], 0)
    while bits != 0 {
      pixel = word * 64 + bits.trailing_zeros()
      bits &= bits - 1
      cell = replace(edit @cells[pixel], Cell {})
      mask.add_run(edit filled, from, pixel, gray_of(level))
      mask.add_run(edit filled, pixel, pixel + 1, gray_of(level + cell.own))
      level += cell.onward
      from = pixel + 1
    }
  }

  filled.end_row()
}

// Rounding to the nearest gray also hides the hairline cracks between solids that touch.
fn gray_of(cover: Int) -> u8 {
  require 0 <= cover <= full_cover

  u8((cover * mask.white + full_cover / 2) / full_cover)
}
