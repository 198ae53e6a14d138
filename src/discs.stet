// The ball as a stack of upright discs, one for each row that it reaches, and how far a wall pushes
// them.
//
// A wall is one side of a span, followed from layer to layer. Its depth in a layer is how far in
// that side is: the start for the left one, and 65535 less the end for the right. A disc that's to
// stay clear of the wall is pushed in by the layer whose depth, less the disc's drop there, is
// greatest. A drop is how much less the disc reaches in that layer than the ball does at its
// widest.
import masks
import cpu/simd512
import ./ball { Ball }

// Discs are taken 32 at a time, for a group of 16 layers.
pub const lane_count = 32
pub const group_size = 16
pub type Lanes = [u16; lane_count]

// The drop where a disc has ended. It leaves any depth at 0, which pushes nothing.
const absent = u16.max_value()

// Most layers can't matter to a group, since one that's this many layers away pushes each disc as
// far.
const strides = [1, 2, 4, 8]
const max_stride = 8

// For 32 discs and 64 of the layers around a group. A layer is outdone if the wall rises by more
// than `above` over a stride up from it, or by less than `below` over a stride up to it.
data Sieve { in_reach: u64, above: [[i8; 64]; strides.size], below: [[i8; 64]; strides.size] }

pub type Discs {
  pub readonly ball: Ball,
  pub readonly vector_count: Size,
  // For each vector of discs, those from 15 layers below the ball's bottom to 15 above its top.
  drops: List<Lanes>,
  drop_count: u32,
  sieves: List<Sieve>,  // For each vector of discs, as many as the layers around a group need.
  sieve_count: u32,
}

pub fn Discs.new(take ball: Ball) -> Discs {
  vector_count = ball.reaches[0].size.ceil_div(lane_count)
  var drops = List<Lanes>(), sieves = List<Sieve>()
  for vector in 0..vector_count {
    extent = ball.layers() + group_size - 1
    layers = List.filled_by(2 * extent + 1, i => drops_at(ball, vector, (i - extent).abs()))
    for first in 0..2 * ball.layers() + group_size by 64 { sieves.push(sieve_of(layers, first)) }
    drops.append(layers)
  }

  (drop_count, sieve_count) = (u32(drops.size / vector_count), u32(sieves.size / vector_count))
  Discs { ball, vector_count, drops, drop_count, sieves, sieve_count }
}

// How far the ball reaches to each side at its widest.
pub inline fn Discs.reach(self) -> u16 { @ball.reaches[0][0] }

fn drops_at(ball: Ball, vector: Int, dz: Int) -> Lanes {
  var drops: Lanes = [absent; lane_count]
  for k in 0..lane_count {
    if ball.reaches.get(dz)?.get(vector * lane_count + k) is some(reach) {
      drops[k] = ball.reaches[0][0] - reach
    }
  }

  drops
}

// Layer i, of those around a group, meets the group's discs at the drops from i to i + 15.
fn sieve_of(drops: [Lanes], first: Int) -> Sieve {
  count = drops.size - (group_size - 1)
  var sieve = Sieve { in_reach: 0, above: [[0; 64]; strides.size], below: [[0; 64]; strides.size] }
  for i in first..min(first + 64, count) {
    if drops[i..i + group_size].all(lanes => lanes[0] == absent) { continue }
    sieve.in_reach |= u64(1) << (i - first)
    for n, stride in strides {
      // A tie goes to the layer that's nearer the middle, so that no two can rule each other out.
      needed = [i + stride, i - stride].map(other => {
        rise_needed(drops, i, other)
          - Int((2 * other - count + 1).abs() < (2 * i - count + 1).abs())
      })

      // Rises are kept only up to 127 each way, so a limit beyond that is never passed.
      sieve.above[n][i - first] = i8(needed[0].clamp(-127, 127))
      sieve.below[n][i - first] = i8(-needed[1].clamp(-127, 127))
    }
  }

  sieve
}

// How much deeper the wall has to be in another layer, to push each disc at least as far as this
// one.
simd fn rise_needed(drops: [Lanes], layer: Int, other: Int) -> Int {
  never_enough: i32 = 1 << 16
  if other < 0 or other + group_size > drops.size { return never_enough }
  var most = -never_enough
  for j in 0..group_size {
    (ours, theirs) = (drops[layer + j], drops[other + j])
    for k in 0..lane_count {
      rise = if theirs[k] == absent { never_enough } else { i32(theirs[k]) - i32(ours[k]) }
      most = max(most, if ours[k] == absent { -never_enough } else { rise })
    }
  }

  most
}

pub type Wall {
  depths: List<u16>,  // One for each layer from `max_stride` on, and zeros before and after those.
  rises: [List<i8>; strides.size],
  sifted: List<u64>,  // For each sieve, the layers that got through it.

  // For each layer of a group, a line of the pushes on the rows around the wall's, which is in the
  // middle.
  pushes: List<u16>,
  line: u32,
}

pub fn Wall.new(shape: Discs, layer_count: Size) -> Wall {
  size = (max_stride + layer_count + group_size + 64).round_up(64)
  (rises, line) = (List.filled(size, i8(0)), 2 * (shape.vector_count + 1) * lane_count)
  Wall {
    depths: List.filled(size + max_stride, 0),
    rises: [rises, rises, rises, rises],
    sifted: List.filled(shape.sieves.size, 0),
    pushes: List.filled(group_size * line, 0),
    line: u32(line),
  }
}

pub inline fn Wall.layers(self, count: Size) -> edit [u16] {
  @depths[max_stride..max_stride + count]
}

// Call this once the depths have been set.
pub simd fn Wall.measure_rises(edit self) {
  simd512.enable()
  for n, stride in strides {
    edit rises = @rises[n][..]
    for at in 0..rises.size - (lane_count - 1) by lane_count {
      (here, there) = (@depths[at..at + lane_count], @depths[at + stride..at + stride + lane_count])
      var steps = [i8(0); lane_count]
      for k in 0..lane_count {
        (up, down) =
          (min(there[k].saturating_sub(here[k]), 127), min(here[k].saturating_sub(there[k]), 127))
        steps[k] = i8.wrap(up -% down)
      }

      for k in 0..lane_count { rises[at + k] = steps[k] }
    }
  }
}

// Finds the layers that may push the discs from `nearest` to `farthest` rows away, for the group
// whose layers around start at `first`. It's done ahead of `push`, whose loops would otherwise wait
// for it.
pub inline fn Wall.sift(edit self, shape: Discs, first: Size, nearest: Size, farthest: Size) {
  for word in 0..Int(shape.sieve_count) {
    start = max_stride + first + 64 * word
    var ups = [[i8(0); 64]; strides.size], downs = [[i8(0); 64]; strides.size]
    for n in 0..strides.size {
      rises = @rises[n][start - strides[n]..start + 64]
      for k in 0..64 { ups[n][k] = rises[strides[n] + k] }
      for k in 0..64 { downs[n][k] = rises[k] }
    }

    for vector in nearest / lane_count..=farthest / lane_count {
      sieve = shape.sieves[vector * shape.sieve_count + word]

      // A lane's sign is set if any test fails.
      var signs = [i8(0); 64]
      for n in 0..strides.size {
        for k in 0..64 {
          signs[k] |= sieve.above[n][k].saturating_sub(ups[n][k])
            | downs[n][k].saturating_sub(sieve.below[n][k])
        }
      }

      @sifted[vector * shape.sieve_count + word] =
        sieve.in_reach & ~masks.bitmask_x64(k => signs[k] < 0)
    }
  }
}

// Works out how far the wall pushes those discs, in each layer of the group.
pub inline fn Wall.push(edit self, shape: Discs, first: Size, nearest: Size, farthest: Size) {
  for vector in nearest / lane_count..=farthest / lane_count {
    drops = shape.drops.chunk(vector, shape.drop_count)
    depths = @depths[max_stride + first..max_stride + first + drops.size - (group_size - 1)]
    var pushes = [[u16(0); lane_count]; group_size]
    for word, sifted in @sifted.chunk(vector, shape.sieve_count) {
      var layers = sifted
      while layers != 0 {
        i = 64 * word + masks.first_set_bit(layers)
        layers = masks.clear_first_set_bit(layers)
        (depth, met) = (depths[i], drops[i..i + group_size])
        for j in 0..group_size {
          for k in 0..lane_count {
            pushes[j][k] = max(pushes[j][k], depth.saturating_sub(met[group_size - 1 - j][k]))
          }
        }
      }
    }

    (after, before) = (@line / 2 + vector * lane_count, @line / 2 + 1 - (vector + 1) * lane_count)
    for j in 0..group_size {
      edit line = @pushes.chunk(j, @line)
      edit later = line[after..after + lane_count]
      for k in 0..lane_count { later[k] = pushes[j][k] }
      edit earlier = line[before..before + lane_count]
      for k in 0..lane_count { earlier[k] = pushes[j][lane_count - 1 - k] }
    }
  }
}

// The greatest push on the disc for dy rows away.
pub inline fn Wall.most(self, dy: Size) -> u16 {
  var most = u16(0)
  for j in 0..group_size { most = max(most, @pushes[j * @line + @line / 2 + dy]) }
  most
}

// The pushes on 32 rows, from dy rows after the wall's.
pub inline fn Wall.pushes_from(self, dy: Int) -> [Lanes; group_size] {
  start = @line / 2 + dy
  var pushes = [[u16(0); lane_count]; group_size]
  for j in 0..group_size {
    part = @pushes.chunk(j, @line)[start..start + lane_count]
    for k in 0..lane_count { pushes[j][k] = part[k] }
  }

  pushes
}
