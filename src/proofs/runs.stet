// Why reading 64 bytes at a time finds the same runs as reading them one by one.
part of runs

spec fn two_byte_length(bytes: [u8], at: Int) -> Int {
  if not 0 <= at < bytes.size - 1 { return 0 }
  if bytes[at] < 128 { bytes[at] } else { bytes[at] - 128 + 128 * (bytes[at + 1] % 128) }
}

spec fn short_total(bytes: [u8], at: Int, starts: u32, count: Int) -> Int {
  if count <= 0 { return 0 }
  last = at + count - 1
  is_run = has_bit32(starts, count - 1) and 0 <= last < bytes.size
  short_total(bytes, at, starts, count - 1)
    + (if is_run { bytes[last] * two_byte_length(bytes, last + 1) } else { 0 })
}

// The bits mark where runs start, and the lit ones are short.
proof fn adds_up(bytes: [u8], at: Int, starts: u32, is_gray_next: Bool, count: Int) {
  require 0 <= at, 0 < count <= 32, at + count + 2 <= bytes.size
  require every k in 0..count {
    (if k + 1 < count { has_bit32(starts, k + 1) } else { is_gray_next })
      == (not has_bit32(starts, k) and bytes[at + k] < 128)
  }

  require every k in 0..count {
    if has_bit32(starts, k) and bytes[at + k] != 0 {
      bytes[at + k + 1] < 128 or bytes[at + k + 2] < 128
    }
  }

  claim short_total(bytes, at, starts, count) + exposure_left(bytes, at + count, is_gray_next)
    == exposure_left(bytes, at, has_bit32(starts, 0))

  last = at + count - 1
  if has_bit32(starts, count - 1) and bytes[last] != 0 {
    prove length_at(bytes, last + 1) == two_byte_length(bytes, last + 1)
  }

  if count > 1 {
    adds_up(bytes, at, starts, has_bit32(starts, count - 1), count - 1)
  }
}

proof fn ends_alternate(small: u64, ends: u64, first: u64) {
  require first <= 1, ends == small & ~((ends <<% 1) | first)
  claim every k in 0..63 {
    has_bit((ends <<% 1) | first, k + 1)
      == (not has_bit((ends <<% 1) | first, k) and has_bit(small, k))
  } by bits

  claim (ends >> 63 != 0) == (not has_bit((ends <<% 1) | first, 63) and has_bit(small, 63)) by bits
  claim has_bit((ends <<% 1) | first, 0) == (first == 1) by bits
}

proof fn halves(word: u64) {
  claim every k in 0..32 { has_bit32(u32.wrap(word), k) == has_bit(word, k) } by bits
  claim every k in 0..32 { has_bit32(u32(word >> 32), k) == has_bit(word, 32 + k) } by bits
}
