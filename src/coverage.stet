// Turns the spots where scan lines enter and leave the model into grays.
import ./chains { cover_bits, lines_per_row }
import ./mask
import ./pen { Lanes, Pen, window }

pub const full_cover = lines_per_row << cover_bits

// Takes an x for each of a row's lines, and returns how much of each pixel from `first` on is to
// their right. The last lane means nothing.
pub inline fn right_of(xs: [u32], first: Int) -> Lanes {
  require xs.size == lines_per_row, 0 <= first <= 65535 - window

  // The sums wrap, but the difference between two neighbors fits.
  var borders: Lanes = [0; 16], sums: Lanes = [0; 16], covers: Lanes = [0; 16]
  for k in 0..16 { borders[k] = u32(first << cover_bits) + u32(k << cover_bits) }
  for line in 0..lines_per_row {
    for k in 0..16 { sums[k] = sums[k] +% max(borders[k], xs[line]) }
  }

  for k in 0..16 { covers[k] = sums[(k + 1) % 16] -% sums[k] }
  covers
}

// If the lines start inside the model, the covers are of the outside.
pub inline fn grays(covers: Lanes, is_inside: Bool) -> Lanes {
  var all: Lanes = [0; 16]
  for k in 0..16 {
    all[k] = gray_of(if is_inside { full_cover -% covers[k] } else { covers[k] })
  }

  all
}

// Rounding to the nearest gray also hides the hairline cracks between solids that touch. A vector's
// spare lanes may hold any number, and so may wrap.
pub inline fn gray_of(cover: u32) -> u32 {
  claim if cover <= full_cover {
    2 * (Int(result) * full_cover - Int(cover) * mask.white).abs() <= full_cover
  }

  (cover *% mask.white +% full_cover / 2) / full_cover
}

// What the crossings in one pixel add to it, and to each pixel on its right.
data Cell { own: i32 = 0, onward: i32 = 0 }

// The coverage of one row, a crossing at a time. `touched` has a bit for each cell that may not be
// zero.
pub type Cells { cells: List<Cell>, touched: List<u64> }

// There's an extra cell for an edge on the screen's right border.
pub fn Cells.new(width: u16) -> Cells {
  Cells {
    cells: List.filled(Int(width) + 1, Cell {}),
    touched: List.filled(Int(width) / 64 + 1, u64(0)),
  }
}

// `change` is 1 where a scan line enters the solid, -1 where it leaves, and otherwise 0.
pub inline fn Cells.add(edit self, x: Int, change: Int) {
  pixel = x >> cover_bits
  edit cell = @cells[pixel]
  cell.own += i32(change * ((1 << cover_bits) - (x & ((1 << cover_bits) - 1))))
  cell.onward += i32(change * (1 << cover_bits))
  @touched[pixel >> 6] |= u64(change & 1) << (pixel & 63)
}

// Draws and clears the cells, which are all from `first` to `last`.
pub fn Cells.move_to(edit self, edit out: Pen, y: u16, first: Int, last: Int, is_inside: Bool) {
  var level = Int(is_inside) * full_cover, from = first
  for word in first >> 6..=last >> 6 {
    var bits = replace(edit @touched[word], 0)
    while bits != 0 {
      pixel = word * 64 + bits.trailing_zeros()
      bits &= bits - 1
      cell = replace(edit @cells[pixel], Cell {})
      if from < pixel { paint(edit out, from, y, level) }
      paint(edit out, pixel, y, level + cell.own)
      level += cell.onward
      from = pixel + 1
    }
  }

  paint(edit out, from, y, level)
}

inline fn paint(edit out: Pen, x: Int, y: u16, cover: Int) {
  gray = u8(gray_of(u32(cover)))
  if gray != out.last_gray() { out.change(u16(x), y, gray) }
}
