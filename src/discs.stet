// The ball as a stack of upright discs, one for each row that it reaches, and how far a flank
// pushes them.
//
// A flank is one side of a span, followed from layer to layer. Its depth in a layer is how far in
// that side is: the start for the left one, and 65535 less the end for the right. A disc that's to
// stay clear of the flank is pushed in by the layer whose depth, less the disc's drop there, is
// greatest. A drop is how much less the disc reaches in that layer than the ball does at its
// widest.
part proofs/discs

import masks
import cpu/simd512
import ./ball { Ball }

// Discs are taken 32 at a time, for a group of 16 layers.
pub const lane_count = 32
pub const group_size = 16
pub type Lanes = [u16; lane_count]

// The drop where a disc has ended. It leaves any depth at 0, which pushes nothing.
const absent = u16.max_value()

// Most layers can't matter to a group, since one that's this many layers away pushes each disc as
// far.
const strides = [1, 2, 4, 8]
const max_stride = 8

// For 32 discs and 64 of the layers around a group. A layer is outdone if the flank rises by more
// than `above` over a stride up from it, or by less than `below` over a stride up to it.
data Filter { in_reach: u64, above: [[i8; 64]; strides.size], below: [[i8; 64]; strides.size] }

// One vector of discs. It has their drops from 15 layers below the ball's bottom to 15 above its
// top, and as many filters as the layers around a group need.
data Stack { drops: List<Lanes>, filters: List<Filter> }

pub type Discs { pub readonly ball: Ball, stacks: List<Stack> }
  claim @stacks.size == @ball.reaches[0].size.ceil_div(lane_count)
  claim every vector, stack in @stacks { is_stack_of(stack, @ball, vector) }

pub fn Discs.new(take ball: Ball) -> Discs {
  claim result.ball == old ball

  stacks =
    List.filled_by(ball.reaches[0].size.ceil_div(lane_count), vector => stack_of(ball, vector))
  Discs { ball, stacks }
}

// How far the ball reaches to each side at its widest.
pub inline fn Discs.reach(self) -> u16 { @ball.reaches[0][0] }

fn stack_of(ball: Ball, vector: Size) -> Stack {
  claim is_stack_of(result, ball, vector)

  extent = ball.layers() + group_size - 1
  drops = List.filled_by(2 * extent + 1, i => drops_at(ball, vector, i - extent))
  count = (2 * ball.layers() + group_size).ceil_div(64)
  filters = List.filled_by(count, word => filter_of(drops, 64 * word))
  Stack { drops, filters }
}

fn drops_at(ball: Ball, vector: Size, dz: Int) -> Lanes {
  claim every k in 0..lane_count { result[k] == drop_of(ball, vector * lane_count + k, dz) }

  var drops: Lanes = [absent; lane_count]
  for k in 0..lane_count {
    if ball.reaches.get(dz.abs())?.get(vector * lane_count + k) is some(reach) {
      drops[k] = ball.reaches[0][0] - reach
    }
  }

  drops
}

// Layer i, of those around a group, meets the group's discs at the drops from i to i + 15.
fn filter_of(drops: [Lanes], first: Size) -> Filter {
  claim every k in 0..64 {
    if first + k + group_size <= drops.size { is_filter_for(result, k, drops, first + k) }
  }

  count = drops.size - (group_size - 1)
  var filter = Filter {
    in_reach: 0,
    above: [[0; 64]; strides.size],
    below: [[0; 64]; strides.size],
  }

  for k in 0..min(64, count - first) {
    invariant every done in 0..k { is_filter_for(filter, done, drops, first + done) }

    i = first + k
    for n, stride in strides {
      invariant every m in 0..n { has_limits(filter, m, k, drops, i) }

      filter.above[n][k] = rise_limit(drops, i, i + stride)
      filter.below[n][k] = -rise_limit(drops, i, i - stride)
    }

    is_in_reach = meets_a_disc(drops, i)
    proof set_bit_if(filter.in_reach, k, is_in_reach)
    filter.in_reach |= if is_in_reach { u64(1) <<% k } else { 0 }
  }

  filter
}

fn meets_a_disc(drops: [Lanes], layer: Size) -> Bool {
  claim result or is_out_of_reach(drops, layer)

  for j in 0..group_size {
    if drops[layer + j] != [absent; lane_count] { return true }
  }

  false
}

// The layer is outdone if the flank is deeper in the other by more than this.
fn rise_limit(drops: [Lanes], layer: Size, other: Int) -> i8 {
  require layer + group_size <= drops.size
  claim is_rise_limit(result, drops, layer, other)

  // Rises are kept only up to 127 each way, so a limit of that is never passed.
  if other < 0 or other + group_size > drops.size { return 127 }

  // A tie goes to the layer that's nearer the middle, so that no two can rule each other out.
  middle = drops.size - group_size
  wins_ties = (2 * other - middle).abs() < (2 * layer - middle).abs()
  i8((rise_needed(drops, layer, other) - Int(wins_ties)).clamp(-127, 127))
}

// How much deeper the flank has to be in another layer, to push each disc at least as far as this
// one.
simd fn rise_needed(drops: [Lanes], layer: Size, other: Size) -> Int {
  require layer + group_size <= drops.size, other + group_size <= drops.size
  claim result >= never_enough or is_enough(result, drops, layer, other)

  var most = -never_enough
  for j in 0..group_size {
    (ours, theirs) = (drops[layer + j], drops[other + j])
    spec before = most
    for k in 0..lane_count {
      invariant most >= before
      invariant most >= never_enough
        or every done in 0..k { is_enough_for(most, ours[done], theirs[done]) }

      rise = if theirs[k] == absent { never_enough } else { i32(theirs[k]) - i32(ours[k]) }
      most = max(most, if ours[k] == absent { -never_enough } else { rise })
    }
  }

  most
}

const never_enough: i32 = 1 << 16

pub type Flank {
  depths: List<u16>,  // One for each layer from `max_stride` on, and zeros before and after those.
  rises: [List<i8>; strides.size],
  filtered: List<List<u64>>,  // For each stack's filters, the layers that got through.

  // For each layer of a group, a line of the pushes on the rows around the flank's, which is in the
  // middle. They share one list, since a list for each made a thick wall a tenth slower.
  lines: List<u16>,
  middle: Size,
}
  claim @depths.size % lane_count == max_stride
  claim every rises in @rises { rises.size + max_stride == @depths.size }

pub fn Flank.new(shape: Discs, layer_count: Size) -> Flank {
  size = (max_stride + layer_count + group_size + 64).round_up(64)
  middle = (shape.stacks.size + 1) * lane_count
  rises = List.filled(size, i8(0))
  Flank {
    depths: List.filled(size + max_stride, 0),
    rises: [rises, rises, rises, rises],
    filtered: shape.stacks.map(stack => List.filled(stack.filters.size, u64(0))),
    lines: List.filled(group_size * 2 * middle, 0),
    middle,
  }
}

pub inline fn Flank.layers(self, count: Size) -> edit [u16] {
  @depths[max_stride..max_stride + count]
}

pub spec fn Flank.depth(self, layer: Int) -> Int { depth_in(@depths, max_stride + layer) }

pub spec fn Flank.has_depths_of(self, other: Flank) -> Bool { @depths == other.depths }

pub spec fn Flank.is_measured(self) -> Bool {
  every n in 0..strides.size { are_rises(@rises[n], @depths, strides[n], @rises[n].size) }
}

// The push on the disc for dy rows away, in layer j of the group.
pub spec fn Flank.pushed(self, j: Int, dy: Int) -> Int { push_in(@lines, @middle, j, dy) }

// Whether a disc that's centered in layer z, and this far in, is clear of the flank in every layer.
pub spec fn Flank.is_cleared(self, ball: Ball, z: Int, dy: Int, inset: Int) -> Bool {
  opaque
  every layer in z - ball.reaches.size + 1..z + ball.reaches.size {
    reach = ball.reach_at(dy, layer - z)
    reach < 0 or @depth(layer) + reach <= inset
  }
}

// Call this once the depths have been set.
pub simd fn Flank.measure_rises(edit self) {
  claim @is_measured(), @has_depths_of(old self)

  simd512.enable()
  for n, stride in strides { measure(@depths, stride, edit @rises[n][..]) }
}

inline fn measure(depths: [u16], stride: Size, edit rises: [i8]) {
  proved require rises.size % lane_count == 0
  claim are_rises(rises, depths, stride, rises.size)

  for at in 0..rises.size / lane_count {
    start = at * lane_count
    (here, there) =
      (depths[start..start + lane_count], depths[start + stride..start + stride + lane_count])
    var steps = [i8(0); lane_count]
    for k in 0..lane_count { steps[k] = rise_between(here[k], there[k]) }
    for k in 0..lane_count { rises[start + k] = steps[k] }
  }
}

inline fn rise_between(here: u16, there: u16) -> i8 {
  claim result == min(max(there - here, -127), 127)

  i8.wrap(min(there.saturating_sub(here), 127) -% min(here.saturating_sub(there), 127))
}

pub spec fn Flank.is_filtered(self, shape: Discs, first: Int, nearest: Int, farthest: Int) -> Bool {
  every vector in nearest / lane_count..farthest / lane_count + 1 {
    0 <= vector < @filtered.size
      and vector < shape.stacks.size
      and keeps_enough(
        @filtered[vector],
        shape.stacks[vector],
        @depths,
        max_stride + first,
        shape.stacks[vector].filters.size,
      )
  }
}

// Finds the layers that may push the discs from `nearest` to `farthest` rows away, for the group
// whose layers around start at `first`. It's done ahead of `push`, whose loops would otherwise wait
// for it.
pub inline fn Flank.filter_layers(
  edit self,
  shape: Discs,
  first: Size,
  nearest: Size,
  farthest: Size,
) {
  proved require @is_measured()
  claim @is_filtered(shape, first, nearest, farthest), @is_measured(), @has_depths_of(old self)

  (low, high) = (nearest / lane_count, farthest / lane_count + 1)
  for word in 0..shape.stacks[0].filters.size {
    invariant word == 0 or every vector in low..high {
      vector < @filtered.size
        and vector < shape.stacks.size
        and keeps_enough(@filtered[vector], shape.stacks[vector], @depths, max_stride + first, word)
    }

    start = max_stride + first + 64 * word
    (ups, downs) = rises_around(@rises, start, proof_only(@depths))
    for vector in low..high {
      invariant every v in low..vector {
        v < @filtered.size
          and v < shape.stacks.size
          and keeps_enough(@filtered[v], shape.stacks[v], @depths, max_stride + first, word + 1)
      }

      stack = shape.stacks[vector]
      kept = stack.filters[word].layers_through(ups, downs)
      spec before = @filtered
      @filtered[vector][word] = kept
      proof filters_one_more(
        before[vector],
        kept,
        shape.ball,
        stack,
        vector,
        @depths,
        max_stride + first,
        word,
        ups,
        downs,
      )
    }
  }
}

type Rises = [[i8; 64]; strides.size]

// For 64 layers, the rises over each stride up from them and up to them.
inline fn rises_around(
  all: [List<i8>; strides.size],
  start: Size,
  depths: ProofOnly<List<u16>>,
) -> (Rises, Rises) {
  proved require every n in 0..strides.size { are_rises(all[n], depths, strides[n], all[n].size) }
  claim are_rises_around(result.0, result.1, depths, start, strides.size)

  var ups: Rises = [[0; 64]; strides.size], downs: Rises = [[0; 64]; strides.size]
  for n in 0..strides.size {
    rises = all[n][start - strides[n]..start + 64]
    var up = [i8(0); 64], down = [i8(0); 64]
    for k in 0..64 { up[k] = rises[strides[n] + k] }
    for k in 0..64 { down[k] = rises[k] }

    (ups[n], downs[n]) = (up, down)
  }

  (ups, downs)
}

inline fn Filter.layers_through(self, ups: Rises, downs: Rises) -> u64 {
  claim every k in 0..64 {
    has_bit(result, k) or not has_bit(@in_reach, k) or is_stopped(self, ups, downs, k, strides.size)
  }

  // A lane's sign is set if any test fails.
  var signs = [i8(0); 64]
  for n in 0..strides.size {
    invariant every k in 0..64 {
      if signs[k] < 0 { is_stopped(self, ups, downs, k, n) }
    }

    for k in 0..64 {
      signs[k] = either_sign(
        signs[k],
        either_sign(
          @above[n][k].saturating_sub(ups[n][k]),
          downs[n][k].saturating_sub(@below[n][k]),
        ),
      )
    }
  }

  stopped = masks.bitmask_x64(k => signs[k] < 0)

  @in_reach & ~stopped
}

inline fn either_sign(a: i8, b: i8) -> i8 {
  claim (result < 0) == (a < 0 or b < 0)

  a | b
}

pub type Pushes = [Lanes; group_size]

pub spec fn Flank.has_pushed(self, ball: Ball, first: Int, nearest: Int, farthest: Int) -> Bool {
  are_pushed(@lines, @middle, @depths, ball, first, nearest, farthest + 1)
}

// What the pushes mean. A larger disc is never pushed less, so the nearest one's will do for all.
pub proof fn pushes_are_enough(
  flank: Flank,
  ball: Ball,
  first: Int,
  nearest: Int,
  farthest: Int,
  j: Int,
  dy: Int,
  push: Int,
) {
  require flank.has_pushed(ball, first, nearest, farthest),
    0 <= j < group_size,
    0 <= nearest <= dy.abs()
  require dy.abs() <= farthest or dy.abs() >= ball.reaches[0].size
  require push >= min(flank.pushed(j, dy), flank.pushed(j, nearest))
  claim flank.is_cleared(ball, first + ball.reaches.size - 1 + j, dy, ball.reaches[0][0] + push)
}

// Works out how far the flank pushes those discs, in each layer of the group.
pub inline fn Flank.push(edit self, shape: Discs, first: Size, nearest: Size, farthest: Size) {
  proved require @is_filtered(shape, first, nearest, farthest)
  claim @has_pushed(shape.ball, first, nearest, farthest)
  claim @has_depths_of(old self), @is_measured() == (old self).is_measured()

  (low, high) = (nearest / lane_count, farthest / lane_count + 1)
  for vector in low..high {
    invariant are_pushed(
      @lines,
      @middle,
      @depths,
      shape.ball,
      first,
      low * lane_count,
      vector * lane_count,
    )

    stack = shape.stacks[vector]
    pushes = stack.pushes_by(@filtered[vector], @depths, max_stride + first)
    proof pushes_clear(pushes, shape.ball, stack, vector, @depths, first)
    spread(pushes, @middle, vector * lane_count, edit @lines[..])
  }
}

// `base` is the index of the first layer around the group.
inline fn Stack.pushes_by(self, filtered: [u64], all_depths: [u16], base: Size) -> Pushes {
  proved require keeps_enough(filtered, self, all_depths, base, @filters.size),
    64 * @filters.size + 15 >= @drops.size
  claim every i in 0..@drops.size - 15 { has_met(result, @drops, all_depths, base, i) }

  drops = @drops[..]
  depths = all_depths[base..base + drops.size - (group_size - 1)]
  var pushes: Pushes = [[0; lane_count]; group_size]
  for word, kept in filtered {
    invariant every i in 0..64 * word {
      if is_kept(filtered, i) { has_met(pushes, drops, all_depths, base, i) }
    }

    var layers = kept
    spec var from = 0
    while layers != 0 {
      invariant 0 <= from <= 64,
        every k in 0..64 { has_bit(layers, k) == (k >= from and has_bit(kept, k)) }
      invariant every i in 0..64 * word + from {
        if is_kept(filtered, i) { has_met(pushes, drops, all_depths, base, i) }
      }

      bit = masks.first_set_bit(layers)
      layers = masks.clear_first_set_bit(layers)
      i = 64 * word + bit
      spec before = pushes
      meet(edit pushes, depths[i], drops[i..i + group_size])
      proof meets_one_more(before, pushes, drops, all_depths, base, i)
      spec from = bit + 1
    }
  }

  prove every i in 0..drops.size - 15 { has_met(pushes, drops, all_depths, base, i) } by {
    filtered_will_do(pushes, filtered, self, all_depths, base, i)
  }

  pushes
}

inline fn meet(edit pushes: Pushes, depth: u16, drops: [Lanes]) {
  require drops.size == group_size
  claim every j in 0..group_size {
    every k in 0..lane_count {
      pushes[j][k] == max((old pushes)[j][k], depth - drops[group_size - 1 - j][k])
    }
  }

  for j in 0..group_size {
    for k in 0..lane_count {
      pushes[j][k] = max(pushes[j][k], depth.saturating_sub(drops[group_size - 1 - j][k]))
    }
  }
}

// Puts the pushes in each line from `dy` after its middle on, and mirrors them before it.
inline fn spread(pushes: Pushes, middle: Size, dy: Size, edit lines: [u16]) {
  claim every j in 0..group_size {
    is_spread(line_in(old lines, middle, j), line_in(lines, middle, j), pushes[j], middle, dy)
  }

  (after, before) = (middle + dy, middle + 1 - dy - lane_count)
  for j in 0..group_size {
    invariant every i in j..group_size {
      line_in(lines, middle, i) == line_in(old lines, middle, i)
    }

    edit line = lines.chunk(j, 2 * middle)
    edit later = line[after..after + lane_count]
    for k in 0..lane_count { later[k] = pushes[j][k] }
    edit earlier = line[before..before + lane_count]
    for k in 0..lane_count { earlier[k] = pushes[j][lane_count - 1 - k] }
  }
}

// The greatest push on the disc for dy rows away.
pub inline fn Flank.most(self, dy: Size) -> u16 {
  claim every j in 0..group_size { result >= @pushed(j, dy) }

  var most = u16(0)
  for j in 0..group_size { most = max(most, @lines.chunk(j, 2 * @middle)[@middle + dy]) }
  most
}

// The pushes on 32 rows in layer j, from dy rows after the flank's.
pub inline fn Flank.pushes_from(self, j: Size, dy: Int) -> Lanes {
  claim every k in 0..lane_count { result[k] == @pushed(j, dy + k) }

  part = @lines.chunk(j, 2 * @middle)[@middle + dy..@middle + dy + lane_count]
  var pushes: Lanes = [0; lane_count]
  for k in 0..lane_count { pushes[k] = part[k] }
  pushes
}
