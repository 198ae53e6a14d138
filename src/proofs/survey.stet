// Why sums that wrap still give each pixel's exact cover.
part of survey

proof fn steps_left(row: [u32], left: u32, border: u32, sum: u32, next: u32, next_sum: u32) {
  require row.size == 16, is_on_track(row, left, border, sum)
  require next == if border != left { border -% (1 << cover_bits) } else { left }
  require next_sum == low_bits(sum_from(row, next))
  claim is_on_track(row, left, next, next_sum), sum -% next_sum <= full_cover
  claim sum -% next_sum
    == if border == left { 0 } else { cover_right_of(row, pixel_before(border)) }

  coverage.sums_differ_by_cover(row, pixel_before(border))
}

// Every fourth line's share of `sum_from`, among the first `count`.
spec fn part_sum(row: [u32], border: u32, part: Int, count: Int) -> u32 {
  if not 0 < count <= row.size { return 0 }
  earlier = part_sum(row, border, part, count - 1)
  if (count - 1) % 4 == part { earlier +% max(row[count - 1], border) } else { earlier }
}

proof fn parts_add_up(row: [u32], border: u32, count: Int) {
  require 0 <= count <= row.size
  claim (part_sum(row, border, 0, count) +% part_sum(row, border, 1, count))
      +% (part_sum(row, border, 2, count) +% part_sum(row, border, 3, count))
    == low_bits(sum_from(row[..count], border))

  if count > 0 { parts_add_up(row, border, count - 1) }
}

proof fn sum_from_the_right(row: [u32], border: Int) {
  claim if every x in row { x <= border } { sum_from(row, border) == row.size * border }
}
