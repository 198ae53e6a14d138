// What a layer's bytes mean, and the light that they add up to.
//
// Each run is a gray in one byte, and then a length in LEB128: seven bits to a byte from the lowest
// up, with the top bit set on all but the last.
part proofs/runs

import masks
import cpu/simd512

pub spec fn length_at(bytes: [u8], at: Int) -> Int {
  claim result >= 0
  decreases bytes.size - at

  if not 0 <= at < bytes.size { return 0 }
  if bytes[at] < 128 { bytes[at] } else { bytes[at] - 128 + 128 * length_at(bytes, at + 1) }
}

pub spec fn length_end(bytes: [u8], at: Int) -> Int {
  claim result > at
  decreases bytes.size - at

  if 0 <= at < bytes.size and bytes[at] >= 128 { length_end(bytes, at + 1) } else { at + 1 }
}

// Each run's gray times its length, added up from the run that starts at `at`.
pub spec fn exposure_from(bytes: [u8], at: Int) -> Int {
  decreases bytes.size - at

  if not 0 <= at < bytes.size { return 0 }
  bytes[at] * length_at(bytes, at + 1) + exposure_from(bytes, length_end(bytes, at + 1))
}

// The exposure of the runs that start at `at` or later, where that may be inside a length.
spec fn exposure_left(bytes: [u8], at: Int, is_gray: Bool) -> Int {
  exposure_from(bytes, if is_gray { at } else { length_end(bytes, at) })
}

const block_size = 64

// The sum of every pixel's gray. It's read back from the bytes, so it doesn't matter how they were
// made.
pub simd fn exposure(bytes: [u8]) -> Int {
  claim result == exposure_from(bytes, 0)

  simd512.enable()
  var total = 0, is_gray = true, at: Size = 0
  while at < bytes.size {
    // A run is counted in the block where its gray is, even if its length goes on into the next.
    invariant total + exposure_left(bytes, at, is_gray) == exposure_from(bytes, 0)

    end = min(at + block_size, bytes.size)
    (part, is_gray_next) = read_block(bytes, at, is_gray) else read_singly(bytes, at, end, is_gray)
    (total, is_gray, at) = (total + part, is_gray_next, end)
  }

  total
}

// Returns the exposure of the runs that start in a range, and whether one starts just after it.
fn read_singly(bytes: [u8], start: Size, end: Size, starts_at_gray: Bool) -> (Int, Bool) {
  require start <= end <= bytes.size
  claim result.0 + exposure_left(bytes, end, result.1)
    == exposure_left(bytes, start, starts_at_gray)

  var total = 0, is_gray = starts_at_gray
  for at in start..end {
    if is_gray { total += bytes[at] * read_length(bytes, at + 1) }
    is_gray = not is_gray and bytes[at] < 128
  }

  (total, is_gray)
}

// Returns where the next run starts.
pub inline fn skip_length(bytes: [u8], start: Size) -> Size {
  claim result == length_end(bytes, start), result <= bytes.size

  var at = start
  while bytes[at] >= 128 { at += 1 }

  at + 1
}

pub fn read_length(bytes: [u8], start: Size) -> Int {
  require start <= bytes.size
  claim result == length_at(bytes, start)

  var length = 0
  end = min(start + (bytes[start..].find_where(byte => byte < 128) else bytes.size) + 1, bytes.size)
  for at in reverse start..end {
    invariant if at < end { length == length_at(bytes, at) } else { length == 0 }

    length = 128 * length + bytes[at] % 128
  }

  length
}

// The same for a whole block. It returns none near the end of the bytes, or if a lit run's length
// takes more than two of them.
inline fn read_block(bytes: [u8], at: Size, starts_at_gray: Bool) -> (Int, Bool)? {
  claim if result is some((total, is_gray)) {
    at + block_size <= bytes.size
      and total + exposure_left(bytes, at + block_size, is_gray)
        == exposure_left(bytes, at, starts_at_gray)
  }

  if at + block_size + 2 > bytes.size { return none }
  block = bytes[at..at + block_size + 2]
  first = u64(Int(starts_at_gray))
  small = masks.bitmask_x64(k => block[k] < 128)
  ends = run_ends(small, first)
  starts = (ends <<% 1) | first

  long_and_lit = masks.bitmask_x64(k => (block[k] != 0) & (block[k + 1] & block[k + 2] >= 128))
  if starts & long_and_lit != 0 { return none }

  prove every k in 0..64 { not (has_bit(starts, k) and has_bit(long_and_lit, k)) } by bits
  (low, high) = (u32.wrap(starts), u32(starts >> 32))
  proof ends_alternate(small, ends, first)
  proof halves(starts)
  proof adds_up(bytes, at, low, has_bit(starts, 32), 32)
  proof adds_up(bytes, at + 32, high, ends >> 63 != 0, 32)
  (short_runs(bytes, at, low) + short_runs(bytes, at + 32, high), ends >> 63 != 0)
}

// The exposure of the runs that start at the set bits, from `at` on.
inline fn short_runs(bytes: [u8], at: Size, starts: u32) -> Int {
  require at + 34 <= bytes.size
  claim result == short_total(bytes, at, starts, 32)

  part = bytes[at..at + 34]
  var grays = [u16(0); 32], lengths = [u16(0); 32], total = u32(0)
  for k in 0..32 {
    gray = u16(part[k])
    grays[k] = if starts & (u32(1) << k) != 0 { gray } else { 0 }
  }

  for k in 0..32 {
    invariant every i in 0..k { lengths[i] == two_byte_length(bytes, at + i + 1) }

    lengths[k] = short_length(part[k + 1], part[k + 2])
  }

  for k in 0..32 {
    invariant total == short_total(bytes, at, starts, k)

    total += u32(grays[k]) * lengths[k]
  }

  total
}

inline fn short_length(low: u16, high: u16) -> u16 {
  claim if low < 256 {
    result == if low < 128 { Int(low) } else { low - 128 + 128 * (high % 128) }
  }

  (low & 127) | (if low >= 128 { (high & 127) << 7 } else { 0 })
}

// Takes a bit for each byte that's below 128, and one for whether the first byte is a gray. Such a
// byte ends a run unless it's the gray just after an end, so in a stretch of them every other one
// does. An addition carries through the stretches that start at even places, and so picks them out.
inline fn run_ends(small: u64, first: u64) -> u64 {
  claim if first <= 1 { result == small & ~((result <<% 1) | first) } by bits

  even: u64 = 0x5555_5555_5555_5555
  stretches = small & ~first
  from_even = stretches & ~(stretches +% (stretches & ~(stretches <<% 1) & even))
  (from_even & even) | (stretches & ~from_even & ~even)
}
