// Turns the spots where scan lines enter and leave the model into grays.
import ./chains { Crossings, cover_bits, lines_per_row }
import ./mask
import ./pen { Lanes, Pen, window }

pub const full_cover = lines_per_row << cover_bits

// How much of a pixel's width is to the right of x.
pub spec fn share(x: Int, pixel: Int) -> Int {
  min(max(((pixel + 1) << cover_bits) - x, 0), 1 << cover_bits)
}

// The same for a whole row, which has an x for each of its lines.
pub spec fn cover_right_of(xs: [u32], pixel: Int) -> Int { xs.sum(x => share(x, pixel)) }

pub spec fn is_nearest_gray(gray: Int, cover: Int) -> Bool {
  2 * (gray * full_cover - cover * mask.white).abs() <= full_cover
}

// Vectors add up each x or a border, whichever is further right, and keep only the low 32 bits.
pub spec fn sum_from(xs: [u32], border: Int) -> Int { xs.sum(x => max(Int(x), border)) }

pub spec fn low_bits(sum: Int) -> Int { sum % (1 << 32) }

// Nothing is lost by that, since the difference between two borders' sums is a cover, which fits.
pub proof fn sums_differ_by_cover(xs: [u32], pixel: Int) {
  claim sum_from(xs, (pixel + 1) << cover_bits) - sum_from(xs, pixel << cover_bits)
    == cover_right_of(xs, pixel)
  claim 0 <= cover_right_of(xs, pixel) <= xs.size << cover_bits
}

// Takes two xs for each of a row's lines, and returns how much of each pixel from `first` on is
// between them. The spare lane is left empty.
pub inline fn between(starts: Crossings, ends: Crossings, first: Int) -> Lanes {
  require 0 <= first <= 65535 - window
  proved require every line in 0..lines_per_row { starts[line] <= ends[line] }
  claim every k in 0..window {
    result[k] == cover_right_of(starts, first + k) - cover_right_of(ends, first + k)
  }

  claim every cover in result { cover <= full_cover }

  (after_start, after_end) = (right_of(starts, first), right_of(ends, first))
  var covers: Lanes = [0; 16]
  for k in 0..16 {
    covers[k] = if k < window { after_start[k] -% after_end[k] } else { 0 }
  }

  covers
}

// The last lane means nothing.
inline fn right_of(xs: [u32], first: Int) -> Lanes {
  require xs.size == lines_per_row, 0 <= first <= 65535 - window
  claim every k in 0..window {
    result[k] == cover_right_of(xs, first + k) and result[k] <= full_cover
  }

  var borders: Lanes = [0; 16], sums: Lanes = [0; 16], covers: Lanes = [0; 16]
  for k in 0..16 { borders[k] = u32(first << cover_bits) + u32(k << cover_bits) }
  for line in 0..lines_per_row {
    invariant every k in 0..16 {
      sums[k] == low_bits(sum_from(xs[..line], (first + k) << cover_bits))
    }

    for k in 0..16 { sums[k] = sums[k] +% max(borders[k], xs[line]) }
  }

  for k in 0..16 {
    proof sums_differ_by_cover(xs, first + k)
    covers[k] = sums[(k + 1) % 16] -% sums[k]
  }

  covers
}

// If the lines start inside the model, the covers are of the outside.
pub inline fn grays(covers: Lanes, is_inside: Bool) -> Lanes {
  proved require every cover in covers { cover <= full_cover }
  claim every k in 0..16 {
    is_nearest_gray(result[k], if is_inside { full_cover - covers[k] } else { Int(covers[k]) })
  }

  var all: Lanes = [0; 16]
  for k in 0..16 {
    all[k] = gray_of(if is_inside { full_cover -% covers[k] } else { covers[k] })
  }

  all
}

// Rounding to the nearest gray also hides the hairline cracks between solids that touch. Every
// caller proves the range, so the wrapping operators never wrap, and only spare vectors a guard.
pub inline fn gray_of(cover: u32) -> u32 {
  proved require cover <= full_cover
  claim is_nearest_gray(result, cover), result <= mask.white

  (cover *% mask.white +% full_cover / 2) / full_cover
}

// What the crossings in one pixel add to it, and to each pixel on its right.
data Cell { own: i32 = 0, onward: i32 = 0 }

// The coverage of one row, a crossing at a time. `touched` has a bit for each cell that may not be
// zero.
pub type Cells { cells: List<Cell>, touched: List<u64> }

// There's an extra cell for an edge on the screen's right border.
pub fn Cells.new(width: u16) -> Cells {
  Cells {
    cells: List.filled(Int(width) + 1, Cell {}),
    touched: List.filled(Int(width) / 64 + 1, u64(0)),
  }
}

// `change` is 1 where a scan line enters the solid, -1 where it leaves, and otherwise 0.
pub inline fn Cells.add(edit self, x: Int, change: Int) {
  pixel = x >> cover_bits
  edit cell = @cells[pixel]
  cell.own += i32(change * ((1 << cover_bits) - (x & ((1 << cover_bits) - 1))))
  cell.onward += i32(change * (1 << cover_bits))
  @touched[pixel >> 6] |= u64(change & 1) << (pixel & 63)
}

// Draws and clears the cells, which are all from `first` to `last`.
pub fn Cells.move_to(edit self, edit out: Pen, y: u16, first: Int, last: Int, is_inside: Bool) {
  var level = Int(is_inside) * full_cover, from = first
  for word in first >> 6..=last >> 6 {
    var bits = replace(edit @touched[word], 0)
    while bits != 0 {
      pixel = word * 64 + bits.trailing_zeros()
      bits &= bits - 1
      cell = replace(edit @cells[pixel], Cell {})
      if from < pixel { paint(edit out, from, y, level) }
      paint(edit out, pixel, y, level + cell.own)
      level += cell.onward
      from = pixel + 1
    }
  }

  paint(edit out, from, y, level)
}

inline fn paint(edit out: Pen, x: Int, y: u16, cover: Int) {
  require 0 <= cover <= full_cover

  gray = u8(gray_of(u32(cover)))
  if gray != out.last_gray() { out.change(u16(x), y, gray) }
}
