// Works out how each row of each chain would be drawn if it were a clear edge of the model, as
// nearly all are. It takes 16 rows at a time, one in each lane.
part proofs/survey

import masks { Lane16 }
import cpu/simd512
import ./chains { Chains, cover_bits, lines_per_row }
import ./coverage { cover_right_of, full_cover, gray_of, low_bits, sum_from }
import ./mask { white }
import ./pen { Lanes, Ramp, max_ramp, ramp_pixel }

// What a chain does in one row. From the lowest bits up, it has 16 for the first pixel that the
// chain crosses, 16 for the last, 31 for its Ramp, and one that's set if it can't be drawn as a
// ramp.
pub data Shape { bits: u64 }

const irregular = u64(1) << 63

pub inline fn Shape.first(self) -> Int { u16.wrap(@bits) }

pub inline fn Shape.last(self) -> Int { u32.wrap(@bits) >> 16 }

pub inline fn Shape.ramp(self) -> Ramp { Ramp { bits: u32(@bits >> 32) } }

pub inline fn Shape.is_irregular(self) -> Bool { @bits >= irregular }

// It sorts after any other, and ends a run of ramps.
pub const no_shape = Shape { bits: u64.max_value() }

// For each block of crossings it has a Shape, and then the grays of its ramp. There's spare room
// after.
pub type Survey { bytes: List<u8> = [] }

pub fn Survey.new() -> Survey { Survey {} }

pub inline fn Survey.shape(self, block: u32) -> Shape {
  Shape { bits: @bytes.load_le64(16 * Int(block)) }
}

pub inline fn Survey.grays(self, block: u32) -> u64 { @bytes.load_le64(16 * Int(block) + 8) }

pub inline fn Survey.prefetch(self, block: Int) { @bytes.prefetch(16 * block) }

inline fn Survey.set_irregular(edit self, block: u32) {
  @bytes.store_le64(16 * Int(block), @shape(block).bits | irregular)
}

// A row that a chain crosses only part of is irregular, and so is its bottom row in any case.
pub simd fn Survey.take_of(edit self, outline: Chains) {
  simd512.enable()
  count = (outline.size / lines_per_row).round_up(16)
  @bytes.grow_to(16 * count, 0)
  for at in 0..count by 16 {
    lines = transposed(outline.xs[at * lines_per_row..(at + 16) * lines_per_row])
    survey_rows(lines, edit @bytes[16 * at..16 * (at + 16)])
  }

  for chain in outline.all {
    if chain.count == 0 { continue }
    if chain.at & 15 != 0 or not chain.goes_down() { @set_irregular(u32(chain.at >> 4)) }
    end = chain.at + chain.count
    outline.xs.prefetch(chain.at)
    outline.xs.prefetch(end - 1)
    if end & 15 != 0 or chain.goes_down() { @set_irregular(u32((end - 1) >> 4)) }
  }
}

// Takes 16 blocks, and returns a vector for each of their lines.
inline fn transposed(blocks: [u32]) -> [Lanes; 16] {
  require blocks.size == 256

  var rows = [[u32(0); 16]; 16]
  for i in 0..16 {
    for k in 0..16 { rows[i][k] = blocks[16 * i + k] }
  }

  interleaved(interleaved(interleaved(interleaved(rows))))
}

inline fn interleaved<n>(rows: [Lanes; n]) -> [Lanes; n] {
  var mixed = [[u32(0); 16]; n]
  for i in 0..n / 2 {
    for k in 0..16 {
      mixed[2 * i][k] = if k % 2 == 0 { rows[i][k / 2] } else { rows[i + n / 2][k / 2] }
    }

    for k in 0..16 {
      mixed[2 * i + 1][k] = if k % 2 == 0 { rows[i][8 + k / 2] } else { rows[i + n / 2][8 + k / 2] }
    }
  }

  mixed
}

// The crossings of the row that's in one lane.
spec fn row_in(lines: [Lanes], k: Lane16) -> [u32] { lines.map(line => line[k]) }

inline fn sum_beyond(lines: [Lanes; 16], border: Lanes) -> Lanes {
  claim every k in 0..16 { result[k] == low_bits(sum_from(row_in(lines, k), border[k])) }

  var sums = [[u32(0); 16]; 4], total: Lanes = [0; 16]
  for line in 0..16 {
    invariant every part in 0..4 {
      every k in 0..16 {
        sums[part][k] == part_sum(row_in(lines, k), border[k], part, line)
      }
    }

    for k in 0..16 {
      sums[line % 4][k] = sums[line % 4][k] +% max(lines[line][k], border[k])
    }
  }

  for k in 0..16 {
    proof parts_add_up(row_in(lines, k), border[k], 16)
    total[k] = (sums[0][k] +% sums[1][k]) +% (sums[2][k] +% sums[3][k])
  }

  total
}

// The leftmost and the rightmost crossing of each row.
inline fn extremes(lines: [Lanes; 16]) -> (Lanes, Lanes) {
  claim every k in 0..16 {
    every line in lines { result.0[k] <= line[k] <= result.1[k] }
  }

  var lows = [lines[0], lines[1]]
  var highs = [lines[0], lines[1]]
  var first: Lanes = [0; 16]
  var last: Lanes = [0; 16]
  for line in 2..16 {
    invariant every k in 0..16 {
      every i in 0..line {
        min(lows[0][k], lows[1][k]) <= lines[i][k] <= max(highs[0][k], highs[1][k])
      }
    }

    for k in 0..16 { lows[line % 2][k] = min(lows[line % 2][k], lines[line][k]) }
    for k in 0..16 { highs[line % 2][k] = max(highs[line % 2][k], lines[line][k]) }
  }

  for k in 0..16 {
    (first[k], last[k]) = (min(lows[0][k], lows[1][k]), max(highs[0][k], highs[1][k]))
  }

  (first, last)
}

// Each lane goes through its row's pixels from right to left, until `border` has reached `left`.
data Scan { left: Lanes, border: Lanes, sums: Lanes }

// The pixel to the left of a border. The last pixel's right border wraps to 0.
spec fn pixel_before(border: u32) -> Int { ((border >> cover_bits) + 65535) % 65536 }

spec fn is_on_track(row: [u32], left: u32, border: u32, sum: u32) -> Bool {
  if border == left { return sum == low_bits(sum_from(row, left)) }
  left % 65536 == 0
    and border % 65536 == 0
    and left <= pixel_before(border) << cover_bits
    and sum == low_bits(sum_from(row, (pixel_before(border) + 1) << cover_bits))
}

spec fn Scan.is_of(self, lines: [Lanes]) -> Bool {
  every k in 0..16 {
    is_on_track(row_in(lines, k), @left[k], @border[k], @sums[k])
  }
}

// A row with no width is left out. The others' widths reach past their last crossings.
inline fn Scan.new(first: Lanes, widths: Lanes, lines: ProofOnly<[Lanes; 16]>) -> Scan {
  proved require every k in 0..16 {
    end = (first[k] >> cover_bits) + widths[k]
    widths[k] == 0
      or widths[k] <= max_ramp
        and end <= 65536
        and every line in lines { line[k] < end << cover_bits }
  }

  claim result.is_of(lines)

  var left: Lanes = [0; 16], border: Lanes = [0; 16], sums: Lanes = [0; 16]
  for k in 0..16 {
    left[k] = if widths[k] != 0 { (first[k] >> cover_bits) << cover_bits } else { u32.max_value() }
    border[k] = left[k] +% (widths[k] <<% cover_bits)
    sums[k] = border[k] *% lines_per_row
    proof sum_from_the_right(row_in(lines, k), left[k] + (widths[k] << cover_bits))
  }

  Scan { left, border, sums }
}

// Moves each lane on by a pixel, and returns those pixels' covers. A lane that has ended gets 0.
inline fn Scan.next_covers(edit self, lines: [Lanes; 16]) -> Lanes {
  proved require @is_of(lines)
  claim @is_of(lines)
  claim every k in 0..16 {
    border = (old @border)[k]
    result[k]
      == if border == @left[k] { 0 } else { cover_right_of(row_in(lines, k), pixel_before(border)) }
  }

  claim every cover in result { cover <= full_cover }

  for k in 0..16 {
    @border[k] = if @border[k] != @left[k] { @border[k] -% (1 << cover_bits) } else { @left[k] }
  }

  beyond = sum_beyond(lines, @border)
  var covers: Lanes = [0; 16]
  for k in 0..16 { covers[k] = @sums[k] -% beyond[k] }
  prove every k in 0..16 {
    is_on_track(row_in(lines, k), @left[k], @border[k], beyond[k])
      and covers[k] <= full_cover
      and covers[k]
        == if (old @border)[k] == @left[k] {
          0
        } else {
          cover_right_of(row_in(lines, k), pixel_before((old @border)[k]))
        }
  } by {
    steps_left(row_in(lines, k), @left[k], (old @border)[k], @sums[k], @border[k], beyond[k])
  }

  @sums = beyond
  covers
}

inline fn survey_rows(lines: [Lanes; 16], edit bytes: [u8]) {
  require bytes.size == 256

  (first, last) = extremes(lines)

  // A row that's narrower than the widest gets black pixels, which are left out. So are all of a
  // row that's too wide.
  var ramps: Lanes = [0; 16], widths: Lanes = [0; 16], extents: Lanes = [0; 16]
  for k in 0..16 {
    (start, end) = (first[k] >> cover_bits, (last[k] >> cover_bits) + 1)
    widths[k] = if end <= start + max_ramp { end -% start } else { 0 }
    (extents[k], ramps[k]) = (start | (last[k] & 0xffff_0000), end)
  }

  var scan = Scan(first, widths, proof_only(lines))

  // A lane of `regular` falls to 0 if the row isn't.
  var low: Lanes = [0; 16]
  var high: Lanes = [0; 16]
  var previous: Lanes = [white; 16]
  var regular = copy widths
  while masks.bitmask_x16(k => scan.border[k] != scan.left[k]) != 0 {
    covers = scan.next_covers(lines)
    for k in 0..16 {
      cover = covers[k]
      gray = gray_of(cover)
      is_gray = gray -% 1 < white - 1

      // Two grays that are the same would be one run. And half of a pixel rounds up either way, so
      // its gray doesn't give that of the other half.
      differs = min(gray ^ previous[k], cover ^ (full_cover / 2))
      regular[k] = if is_gray { min(regular[k], differs) } else { regular[k] }
      high[k] = if is_gray { (high[k] <<% 8) | (low[k] >> 24) } else { high[k] }
      low[k] = if is_gray { (low[k] <<% 8) | gray } else { low[k] }
      ramps[k] = (if is_gray { ramps[k] +% ramp_pixel } else { ramps[k] }) -% min(gray, 1)
      previous[k] = gray
    }
  }

  for k in 0..16 {
    ramps[k] = if regular[k] != 0 { ramps[k] } else { u32(irregular >> 32) }
  }

  words = interleaved(interleaved([extents, ramps, low, high]))
  for i in 0..4 {
    for k in 0..16 { bytes.store_le32(64 * i + 4 * k, words[i][k]) }
  }
}
