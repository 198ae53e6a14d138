// The ball as a stack of upright discs, one for each row that it reaches, and how far a wall pushes
// them.
//
// A wall is one side of a span, followed from layer to layer. Its depth in a layer is how far in
// that side is: the start for the left one, and 65535 less the end for the right. A disc that's to
// stay clear of the wall is pushed in by the layer whose depth, less the disc's drop there, is
// greatest. A drop is how much less the disc reaches in that layer than the ball does at its
// widest.
import masks
import cpu/simd512
import ./ball { Ball }

// Discs are taken 32 at a time, for a group of 8 layers.
pub const lane_count = 32
pub const group_size = 8
pub type Lanes = [u16; lane_count]

// The drop where a disc has ended. It leaves any depth at 0, which pushes nothing.
const absent = u16.max_value()

// Most layers can't matter to a group, since one that's this many layers away pushes each disc as
// far.
const strides = [1, 2, 4, 8]
const max_stride = 8

// For 32 discs and 64 of the layers around a group. A layer is outdone if the wall rises by more
// than `above` over a stride up from it, or by less than `below` over a stride up to it.
data Sieve { in_reach: u64, above: [[i8; 64]; strides.size], below: [[i8; 64]; strides.size] }

pub type Discs {
  pub readonly ball: Ball,
  pub readonly vector_count: Size,
  // For each vector of discs, those from 7 layers below the ball's bottom to 7 above its top.
  drops: List<Lanes>,
  sieves: List<Sieve>,  // For each vector of discs, as many as the layers around a group need.
}

pub fn Discs.new(take ball: Ball) -> Discs {
  vector_count = ball.reaches[0].size.ceil_div(lane_count)
  var drops = List<Lanes>(), sieves = List<Sieve>()
  for vector in 0..vector_count {
    extent = ball.layers() + group_size - 1
    layers = List.filled_by(2 * extent + 1, i => drops_at(ball, vector, (i - extent).abs()))
    for first in 0..2 * ball.layers() + group_size by 64 { sieves.push(sieve_of(layers, first)) }
    drops.append(layers)
  }

  Discs { ball, vector_count, drops, sieves }
}

// How far the ball reaches to each side at its widest.
pub inline fn Discs.reach(self) -> u16 { @ball.reaches[0][0] }

fn drops_at(ball: Ball, vector: Int, dz: Int) -> Lanes {
  var drops: Lanes = [absent; lane_count]
  for k in 0..lane_count {
    if ball.reaches.get(dz)?.get(vector * lane_count + k) is some(reach) {
      drops[k] = ball.reaches[0][0] - reach
    }
  }

  drops
}

// Layer i, of those around a group, meets the group's discs at the drops from i to i + 7.
fn sieve_of(drops: [Lanes], first: Int) -> Sieve {
  count = drops.size - (group_size - 1)
  var sieve = Sieve { in_reach: 0, above: [[0; 64]; strides.size], below: [[0; 64]; strides.size] }
  for i in first..min(first + 64, count) {
    if drops[i..i + group_size].all(lanes => lanes[0] == absent) { continue }
    sieve.in_reach |= u64(1) << (i - first)
    for n, stride in strides {
      // A tie goes to the layer that's nearer the middle, so that no two can rule each other out.
      needed = [i + stride, i - stride].map(other => {
        rise_needed(drops, i, other)
          - Int((2 * other - count + 1).abs() < (2 * i - count + 1).abs())
      })

      // Rises are kept only up to 127 each way, so a limit beyond that is never passed.
      sieve.above[n][i - first] = i8(needed[0].clamp(-127, 127))
      sieve.below[n][i - first] = i8(-needed[1].clamp(-127, 127))
    }
  }

  sieve
}

// How much deeper the wall has to be in another layer, to push each disc at least as far as this
// one.
simd fn rise_needed(drops: [Lanes], layer: Int, other: Int) -> Int {
  never_enough: i32 = 1 << 16
  if other < 0 or other + group_size > drops.size { return never_enough }
  var most = -never_enough
  for j in 0..group_size {
    (ours, theirs) = (drops[layer + j], drops[other + j])
    for k in 0..lane_count {
      rise = if theirs[k] == absent { never_enough } else { i32(theirs[k]) - i32(ours[k]) }
      most = max(most, if ours[k] == absent { -never_enough } else { rise })
    }
  }

  most
}

// `depths` has one for each layer from `max_stride` on, and zeros before and after those.
pub type Wall { depths: List<u16>, rises: [List<i8>; strides.size] }

pub fn Wall.new(layer_count: Size) -> Wall {
  size = (max_stride + layer_count + group_size + 64).round_up(64)
  rises = List.filled(size, i8(0))
  Wall { depths: List.filled(size + max_stride, 0), rises: [rises, rises, rises, rises] }
}

pub inline fn Wall.layers(self, count: Size) -> edit [u16] {
  @depths[max_stride..max_stride + count]
}

// Call this once the depths have been set.
pub simd fn Wall.measure_rises(edit self) {
  simd512.enable()
  for n, stride in strides {
    edit rises = @rises[n][..]
    for at in 0..rises.size - (lane_count - 1) by lane_count {
      (here, there) = (@depths[at..at + lane_count], @depths[at + stride..at + stride + lane_count])
      var steps = [i8(0); lane_count]
      for k in 0..lane_count {
        (up, down) =
          (min(there[k].saturating_sub(here[k]), 127), min(here[k].saturating_sub(there[k]), 127))
        steps[k] = i8.wrap(up -% down)
      }

      for k in 0..lane_count { rises[at + k] = steps[k] }
    }
  }
}

// Returns how far the wall pushes a vector of discs, in each layer of a group. The layers around
// the group start at `first`.
pub inline fn Discs.pushes(self, vector: Int, wall: Wall, first: Size) -> [Lanes; group_size] {
  (drop_count, sieve_count) = (@drops.size / @vector_count, @sieves.size / @vector_count)
  drops = @drops.chunk(vector, drop_count)
  var pushes = [[u16(0); lane_count]; group_size]
  for word, sieve in @sieves.chunk(vector, sieve_count) {
    start = max_stride + first + 64 * word
    var layers = sieve.in_reach
    for n in 0..strides.size {
      rises = wall.rises[n][start - strides[n]..start + 64]
      layers &= masks.bitmask_x64(k => rises[strides[n] + k] <= sieve.above[n][k])
      layers &= masks.bitmask_x64(k => rises[k] >= sieve.below[n][k])
    }

    depths = wall.depths[start..start + 64]
    while layers != 0 {
      i = masks.first_set_bit(layers)
      layers = masks.clear_first_set_bit(layers)
      (depth, met) = (depths[i], drops[64 * word + i..64 * word + i + group_size])
      for j in 0..group_size {
        for k in 0..lane_count {
          pushes[j][k] = max(pushes[j][k], depth.saturating_sub(met[group_size - 1 - j][k]))
        }
      }
    }
  }

  pushes
}
