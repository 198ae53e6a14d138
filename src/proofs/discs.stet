// Why the pushes take each disc clear of the flank, although most layers are filtered out.
part of discs

spec fn drop_of(ball: Ball, dy: Int, dz: Int) -> Int {
  if ball.reach_at(dy, dz) < 0 { absent } else { ball.reach_at(0, 0) - ball.reach_at(dy, dz) }
}

spec fn drop_in(drops: [Lanes], at: Int, k: Int) -> Int {
  if 0 <= at < drops.size and 0 <= k < lane_count { drops[at][k] } else { absent }
}

spec fn depth_in(depths: [u16], at: Int) -> Int {
  if 0 <= at < depths.size { depths[at] } else { 0 }
}

spec fn line_in(lines: [u16], middle: Int, j: Int) -> [u16] {
  start = j * (2 * middle)
  if j >= 0 and middle >= 0 and 0 <= start <= lines.size - 2 * middle {
    lines[start..start + 2 * middle]
  } else {
    []
  }
}

spec fn push_in(lines: [u16], middle: Int, j: Int, dy: Int) -> Int {
  depth_in(line_in(lines, middle, j), middle + dy)
}

spec fn is_stack_of(stack: Stack, ball: Ball, vector: Int) -> Bool {
  extent = ball.reaches.size + group_size - 2
  stack.drops.size == 2 * extent + 1
    and stack.filters.size == (stack.drops.size - 15 + 63) / 64
    and (every at in 0..stack.drops.size {
      every k in 0..lane_count {
        stack.drops[at][k] == drop_of(ball, vector * lane_count + k, at - extent)
      }
    })
    and every word, filter in stack.filters {
      every k in 0..64 {
        if 64 * word + k + group_size <= stack.drops.size {
          is_filter_for(filter, k, stack.drops, 64 * word + k)
        }
      }
    }
}

spec fn is_out_of_reach(drops: [Lanes], layer: Int) -> Bool {
  every t in 0..group_size {
    every k in 0..lane_count { drop_in(drops, layer + t, k) == absent }
  }
}

spec fn is_enough_for(rise: Int, ours: Int, theirs: Int) -> Bool {
  ours == absent or theirs != absent and theirs - ours <= rise
}

// With this rise, the other layer pushes each disc at least as far.
spec fn is_enough(rise: Int, drops: [Lanes], layer: Int, other: Int) -> Bool {
  every t in 0..group_size {
    every k in 0..lane_count {
      is_enough_for(rise, drop_in(drops, layer + t, k), drop_in(drops, other + t, k))
    }
  }
}

spec fn off_center(drops: [Lanes], layer: Int) -> Int {
  (2 * layer - (drops.size - group_size)).abs()
}

// The other layer pushes each disc further, or else as far and is nearer the middle.
spec fn outdoes(rise: Int, drops: [Lanes], layer: Int, other: Int) -> Bool {
  margin = if off_center(drops, other) < off_center(drops, layer) { 0 } else { 1 }
  0 <= other <= drops.size - group_size and is_enough(rise - margin, drops, layer, other)
}

spec fn is_rise_limit(limit: Int, drops: [Lanes], layer: Int, other: Int) -> Bool {
  limit == 127 or limit >= -127 and outdoes(limit + 1, drops, layer, other)
}

spec fn has_limits(filter: Filter, n: Int, k: Int, drops: [Lanes], layer: Int) -> Bool {
  0 <= n < strides.size
    and 0 <= k < 64
    and is_rise_limit(filter.above[n][k], drops, layer, layer + strides[n])
    and is_rise_limit(-filter.below[n][k], drops, layer, layer - strides[n])
}

spec fn is_filter_for(filter: Filter, k: Int, drops: [Lanes], layer: Int) -> Bool {
  (has_bit(filter.in_reach, k) or is_out_of_reach(drops, layer))
    and every n in 0..strides.size { has_limits(filter, n, k, drops, layer) }
}

spec fn rise_of(depths: [u16], from: Int, to: Int) -> Int {
  min(max(depth_in(depths, to) - depth_in(depths, from), -127), 127)
}

spec fn are_rises(rises: [i8], depths: [u16], stride: Int, count: Int) -> Bool {
  count <= rises.size and every at in 0..count { rises[at] == rise_of(depths, at, at + stride) }
}

spec fn are_rises_around(ups: Rises, downs: Rises, depths: [u16], start: Int, count: Int) -> Bool {
  every n in 0..min(count, strides.size) {
    every k in 0..64 {
      ups[n][k] == rise_of(depths, start + k, start + k + strides[n])
        and downs[n][k] == rise_of(depths, start + k - strides[n], start + k)
    }
  }
}

spec fn is_stopped(filter: Filter, ups: Rises, downs: Rises, k: Int, count: Int) -> Bool {
  if not 0 <= k < 64 or not 0 < count <= strides.size { return false }
  n = count - 1
  ups[n][k] > filter.above[n][k]
    or downs[n][k] < filter.below[n][k]
    or is_stopped(filter, ups, downs, k, n)
}

spec fn is_kept(filtered: [u64], layer: Int) -> Bool {
  0 <= layer < 64 * filtered.size and has_bit(filtered[layer / 64], layer % 64)
}

spec fn is_outdone_by(drops: [Lanes], depths: [u16], base: Int, layer: Int, other: Int) -> Bool {
  outdoes(depth_in(depths, base + other) - depth_in(depths, base + layer), drops, layer, other)
}

spec fn is_needless(drops: [Lanes], depths: [u16], base: Int, layer: Int) -> Bool {
  opaque
  is_out_of_reach(drops, layer)
    or any other in 0..drops.size { is_outdone_by(drops, depths, base, layer, other) }
}

// The first `words` of the filters have let through every layer that's needed.
spec fn keeps_enough(filtered: [u64], stack: Stack, depths: [u16], base: Int, words: Int) -> Bool {
  every layer in 0..min(64 * words, stack.drops.size - 15) {
    is_kept(filtered, layer) or is_needless(stack.drops, depths, base, layer)
  }
}

proof fn stopped_is_needless(
  filter: Filter,
  ups: Rises,
  downs: Rises,
  k: Int,
  count: Int,
  drops: [Lanes],
  depths: [u16],
  base: Int,
  start: Int,
) {
  require is_stopped(filter, ups, downs, k, count), is_filter_for(filter, k, drops, start + k)
  require are_rises_around(ups, downs, depths, base + start, strides.size)
  claim is_needless(drops, depths, base, start + k)

  (n, layer) = (count - 1, start + k)
  prove has_limits(filter, n, k, drops, layer)
  if ups[n][k] > filter.above[n][k] {
    passes_limit(filter.above[n][k], drops, depths, base, layer, layer + strides[n])
  } else if downs[n][k] >= filter.below[n][k] {
    stopped_is_needless(filter, ups, downs, k, n, drops, depths, base, start)
  }
}

proof fn passes_limit(
  limit: Int,
  drops: [Lanes],
  depths: [u16],
  base: Int,
  layer: Int,
  other: Int,
) {
  require is_rise_limit(limit, drops, layer, other),
    rise_of(depths, base + layer, base + other) > limit
  claim is_needless(drops, depths, base, layer)
}

proof fn filters_one_more(
  filtered: [u64],
  kept: u64,
  ball: Ball,
  stack: Stack,
  vector: Int,
  depths: [u16],
  base: Int,
  word: Int,
  ups: Rises,
  downs: Rises,
) {
  require is_stack_of(stack, ball, vector), 0 <= word < filtered.size, word < stack.filters.size
  require keeps_enough(filtered, stack, depths, base, word)
  require are_rises_around(ups, downs, depths, base + 64 * word, strides.size)
  require every k in 0..64 {
    has_bit(kept, k)
      or not has_bit(stack.filters[word].in_reach, k)
      or is_stopped(stack.filters[word], ups, downs, k, strides.size)
  }

  claim keeps_enough(filtered.with_item_at(word, kept), stack, depths, base, word + 1)

  prove every layer in 64 * word..min(64 * word + 64, stack.drops.size - 15) {
    has_bit(kept, layer % 64) or is_needless(stack.drops, depths, base, layer)
  } by {
    k = layer % 64
    if is_stopped(stack.filters[word], ups, downs, k, strides.size) {
      stopped_is_needless(
        stack.filters[word],
        ups,
        downs,
        k,
        strides.size,
        stack.drops,
        depths,
        base,
        64 * word,
      )
    }
  }
}

// How far a layer pushes disc k in layer j of the group.
spec fn push_by(drops: [Lanes], depths: [u16], base: Int, layer: Int, j: Int, k: Int) -> Int {
  depth_in(depths, base + layer) - drop_in(drops, layer + group_size - 1 - j, k)
}

spec fn has_met(pushes: Pushes, drops: [Lanes], depths: [u16], base: Int, layer: Int) -> Bool {
  opaque
  every j in 0..group_size {
    every k in 0..lane_count { pushes[j][k] >= push_by(drops, depths, base, layer, j, k) }
  }
}

proof fn meets_one_more(
  before: Pushes,
  after: Pushes,
  drops: [Lanes],
  depths: [u16],
  base: Int,
  layer: Int,
) {
  require every j in 0..group_size {
    every k in 0..lane_count {
      after[j][k] == max(before[j][k], push_by(drops, depths, base, layer, j, k))
    }
  }

  claim has_met(after, drops, depths, base, layer)
  claim every i: Int {
    if has_met(before, drops, depths, base, i) { has_met(after, drops, depths, base, i) }
  }
}

proof fn filtered_will_do(
  pushes: Pushes,
  filtered: [u64],
  stack: Stack,
  depths: [u16],
  base: Int,
  layer: Int,
) {
  require keeps_enough(filtered, stack, depths, base, stack.filters.size),
    64 * stack.filters.size + 15 >= stack.drops.size
  require every i in 0..64 * filtered.size {
    if is_kept(filtered, i) { has_met(pushes, stack.drops, depths, base, i) }
  }

  require 0 <= layer < stack.drops.size - 15
  claim has_met(pushes, stack.drops, depths, base, layer)

  prove every j in 0..group_size {
    every k in 0..lane_count {
      pushes[j][k] >= push_by(stack.drops, depths, base, layer, j, k)
    }
  } by {
    follow_rivals(pushes, filtered, stack, depths, base, layer, j, k)
  }
}

// A layer that outdoes another may be outdone in turn, but that can't go on forever.
proof fn follow_rivals(
  pushes: Pushes,
  filtered: [u64],
  stack: Stack,
  depths: [u16],
  base: Int,
  layer: Int,
  j: Int,
  k: Int,
) {
  require keeps_enough(filtered, stack, depths, base, stack.filters.size),
    64 * stack.filters.size + 15 >= stack.drops.size
  require every i in 0..64 * filtered.size {
    if is_kept(filtered, i) { has_met(pushes, stack.drops, depths, base, i) }
  }

  require 0 <= layer < stack.drops.size - 15, 0 <= j < group_size, 0 <= k < lane_count
  claim pushes[j][k] >= push_by(stack.drops, depths, base, layer, j, k)
  decreases (
    65535 - push_by(stack.drops, depths, base, layer, j, k),
    off_center(stack.drops, layer),
  )

  (drops, t) = (stack.drops, group_size - 1 - j)
  if not is_kept(filtered, layer) and drop_in(drops, layer + t, k) != absent {
    rival = range_list(0, drops.size)
      .first_where(other => is_outdone_by(drops, depths, base, layer, other))
    if rival is some(other) {
      follow_rivals(pushes, filtered, stack, depths, base, other, j, k)
    }
  }
}

spec fn clears(depths: [u16], ball: Ball, z: Int, dy: Int, push: Int) -> Bool {
  opaque
  every layer in z - ball.reaches.size + 1..z + ball.reaches.size {
    depth_in(depths, max_stride + layer) - drop_of(ball, dy, layer - z) <= push
  }
}

proof fn pushes_clear(
  pushes: Pushes,
  ball: Ball,
  stack: Stack,
  vector: Int,
  depths: [u16],
  first: Int,
) {
  require is_stack_of(stack, ball, vector)
  require every i in 0..stack.drops.size - 15 {
    has_met(pushes, stack.drops, depths, max_stride + first, i)
  }

  claim every j in 0..group_size {
    every k in 0..lane_count {
      clears(depths, ball, first + ball.reaches.size - 1 + j, vector * lane_count + k, pushes[j][k])
    }
  }
}

// The discs from `nearest` up to but not including `end` rows away are clear, on both sides.
spec fn are_pushed(
  lines: [u16],
  middle: Int,
  depths: [u16],
  ball: Ball,
  first: Int,
  nearest: Int,
  end: Int,
) -> Bool {
  every j in 0..group_size {
    every dy in nearest..end {
      clears(depths, ball, first + ball.reaches.size - 1 + j, dy, push_in(lines, middle, j, dy))
        and push_in(lines, middle, j, -dy) == push_in(lines, middle, j, dy)
    }
  }
}

spec fn is_spread(before: [u16], after: [u16], pushes: Lanes, middle: Int, dy: Int) -> Bool {
  dy + lane_count - 1 <= middle
    and middle + dy + lane_count <= after.size
    and after.size == before.size
    and every at in 0..after.size {
      k = (at - middle).abs() - dy
      after[at] == if 0 <= k < lane_count { pushes[k] } else { before[at] }
    }
}
