// Turns a cross-section's outline into chains: stretches that go only down the screen or only up.
// A chain has one x for each scan line that it crosses, so a row's worth of them fills a vector.
//
// Segments may come in any order. Chains are longest, and filling is quickest, if they come in the
// order of a walk along the outline.
import masks
import cpu/simd512
import ./printer { Screen }

pub const lines_per_row = 16
const position_bits = 32   // The fraction of an edge's x, as it steps from line to line.
pub const cover_bits = 16  // The fraction that's kept, and counts toward coverage.

// Where a chain crosses each of one row's scan lines.
pub type Crossings = [u32; lines_per_row]

pub const lane_count = 8
pub type Lanes = [F64; lane_count]

// Eight segments, in pixels from the screen's top left corner. One with no height is ignored.
pub data Segments {
  from_x: Lanes = [0.0; lane_count],
  from_y: Lanes = [0.0; lane_count],
  to_x: Lanes = [0.0; lane_count],
  to_y: Lanes = [0.0; lane_count],
  shell: [u32; lane_count] = [0; lane_count],
}

// How many `Segments` are added at a time, at most.
pub const batch_size = 8

// A link is a shell, a direction and a scan line in one number. It grows by one with each line,
// since a chain that goes up counts its lines back from `upward`.
const shell_shift = 22
const upward = 1 << 21

// It has `count` crossings, from `at` on. Each is in the lane of its link modulo 16.
pub data Chain { link: Int, at: Int, count: Int }

pub inline fn Chain.shell(self) -> u32 { u32(@link >> shell_shift) }

inline fn Chain.line(self) -> Int { @link & ((1 << shell_shift) - 1) }

pub inline fn Chain.goes_down(self) -> Bool { @line() < upward / 2 }

// The first scan line that it crosses, from the top of the screen.
pub inline fn Chain.top(self) -> Int {
  if @goes_down() { @line() } else { upward - @line() - @count }
}

// The index of its top row's crossings.
pub inline fn Chain.top_block(self) -> Int {
  (if @goes_down() { @at } else { @at + @count - 1 }) >> 4
}

// Chains don't share a block of 16 crossings. The lanes beyond a chain's ends repeat those ends.
pub type Chains {
  screen: Screen,
  pub readonly all: List<Chain> = [],
  pub readonly xs: List<u32> = [],  // There's spare room after `size` of them.
  pub readonly size: Size = 0,
  next_link: Int = -1,  // The link that would continue the last chain.
  edges: Edges = Edges {},
  by_link: List<u32> = [],
}

// A batch of segments. Each starts at `x` and moves by `step`, for `count` scan lines.
data Edges {
  link: [Int; 64] = [0; 64],
  count: [Int; 64] = [0; 64],
  x: [Int; 64] = [0; 64],
  step: [Int; 64] = [0; 64],
}

pub fn Chains.new(screen: Screen) -> Chains { Chains { screen } }

pub fn Chains.clear(edit self) {
  @all.clear()
  (@size, @next_link) = (0, -1)
}

pub inline fn Chains.block(self, index: Int) -> Crossings {
  part = @xs.chunk(index, lines_per_row)
  var block: Crossings = [0; lines_per_row]
  for k in 0..lines_per_row { block[k] = part[k] }
  block
}

pub simd fn Chains.add(edit self, batch: [Segments]) {
  require batch.size <= batch_size

  simd512.enable()
  var crossing = u64(0)
  for i, segments in batch {
    crossing |= u64(@edges.set(i * lane_count, segments, @screen)) << (i * lane_count)
  }

  var size: Int = @size, next_link = @next_link
  while crossing != 0 {
    i = masks.first_set_bit(crossing)
    crossing = masks.clear_first_set_bit(crossing)
    (link, count, x, step) = (@edges.link[i], @edges.count[i], @edges.x[i], @edges.step[i])
    @xs.grow_to(size + count + 4 * lines_per_row, 0)
    if link != next_link { size = @start_chain(size, link, x) }
    put_crossings(edit @xs[..], size, count, x, step)
    (size, next_link) = (size + count, link + count)
  }

  (@size, @next_link) = (size, next_link)
}

// Returns a bit for each segment that crosses a scan line. Every number is whole and below 2^53
// once it's been rounded, so floats hold them exactly.
inline fn Edges.set(edit self, at: Int, segments: Segments, screen: Screen) -> u16 {
  require 0 <= at <= 64 - lane_count

  (right, last_line) =
    (F64(Int(screen.width) << position_bits), F64(Int(screen.height) * lines_per_row))
  var links = [0; lane_count]
  var counts = [0; lane_count]
  var xs = [0; lane_count]
  var steps = [0; lane_count]
  for k in 0..lane_count {
    (from_x, from_y, to_x, to_y) =
      (segments.from_x[k], segments.from_y[k], segments.to_x[k], segments.to_y[k])
    goes_down = from_y < to_y
    upper = ScreenPoint {
      x: if goes_down { from_x } else { to_x },
      y: if goes_down { from_y } else { to_y },
    }

    lower = ScreenPoint {
      x: if goes_down { to_x } else { from_x },
      y: if goes_down { to_y } else { from_y },
    }

    (top, bottom) = (first_line_from(upper.y, last_line), first_line_from(lower.y, last_line))

    // The step is rounded toward zero, so x never leaves the range between its first and last
    // values.
    x = x_at(upper, lower, top, right)
    moves = bottom - top - 1.0
    step = (
      (x_at(upper, lower, bottom - 1.0, right) - x) / (if moves > 1.0 { moves } else { 1.0 })
    ).trunc()
    links[k] = (Int(segments.shell[k]) << shell_shift)
      | whole(if goes_down { top } else { F64(upward) - bottom })
    counts[k] = whole(bottom - top)
    xs[k] = whole(if goes_down { x } else { x + step * moves })
    steps[k] = whole(if goes_down { step } else { -step })
  }

  var crossing = u16(0)
  for k in 0..lane_count { @link[at + k] = links[k] }
  for k in 0..lane_count { @count[at + k] = counts[k] }
  for k in 0..lane_count { @x[at + k] = xs[k] }
  for k in 0..lane_count { @step[at + k] = steps[k] }
  for k in 0..lane_count {
    crossing |= if counts[k] > 0 { u16(1) << k } else { 0 }
  }

  crossing
}

data ScreenPoint { x: F64, y: F64 }

// Line n is at y = (n + 0.5) / 16. Segments that share an end agree on this, which keeps loops
// closed.
inline fn first_line_from(y: F64, last_line: F64) -> F64 {
  up_to((y * F64(lines_per_row) - 0.5).ceil(), last_line)
}

// Rounding can put a point just off the screen, so it's clamped.
inline fn x_at(upper: ScreenPoint, lower: ScreenPoint, line: F64, right: F64) -> F64 {
  y = (line + 0.5) * (1.0 / F64(lines_per_row))
  x = upper.x + (lower.x - upper.x) * ((y - upper.y) / (lower.y - upper.y))
  up_to(x * F64(1 << position_bits), right).trunc()
}

inline fn up_to(number: F64, high: F64) -> F64 {
  positive = if number > 0.0 { number } else { 0.0 }
  if positive < high { positive } else { high }
}

// Converts a whole number within 2^51 of zero. Adding the offset moves it into the float's low
// bits, which every kind of vector can do.
inline fn whole(number: F64) -> Int {
  offset = F64(3 << 51)
  Int.wrap((number + offset).bits() -% offset.bits())
}

// An x is in 48 bits, of which the top 32 are kept.
const x_limit = 1 << (position_bits + 16)

// It writes 32 at a time. Those past `count` may wrap, and are overwritten by whatever comes next.
inline fn put_crossings(edit xs: [u32], at: Int, count: Int, x: Int, step: Int) {
  require 0 <= at <= xs.size, 0 <= x < x_limit, 0 <= x + step * (count - 1) < x_limit
  claim every i in 0..count { xs[at + i] == (x + step * i) >> (position_bits - cover_bits) }
  claim every i in 0..at { xs[i] == (old xs)[i] }

  var lanes = [0; lines_per_row], next = at
  proof stays_between(x, step, count)
  for k in 0..lines_per_row { lanes[k] = x +% step *% k }
  stride = step *% lines_per_row
  loop {
    invariant at <= next <= xs.size, holds_line(lanes, x, step, next - at, count)
    invariant every i in 0..min(next - at, count) {
      xs[at + i] == (x + step * i) >> (position_bits - cover_bits)
    }

    edit part = xs[next..next + 32]
    for k in 0..lines_per_row { part[k] = u32.wrap(lanes[k] >> (position_bits - cover_bits)) }
    for k in 0..lines_per_row { lanes[k] = lanes[k] +% stride }
    for k in 0..lines_per_row {
      part[16 + k] = u32.wrap(lanes[k] >> (position_bits - cover_bits))
    }

    next += 32
    if next >= at + count { break }
    for k in 0..lines_per_row { lanes[k] = lanes[k] +% stride }
  }
}

proof fn stays_between(x: Int, step: Int, count: Int) {
  require 0 <= x < x_limit, 0 <= x + step * (count - 1) < x_limit
  claim every i in 0..count { 0 <= x + step * i < x_limit }
  claim count <= 1 or -x_limit < step < x_limit
}

// The lanes have the xs from one line on, and those that count haven't wrapped.
spec fn holds_line(lanes: [Int; lines_per_row], x: Int, step: Int, line: Int, count: Int) -> Bool {
  every k in 0..lines_per_row {
    if line + k < count {
      lanes[k] == x + step * (line + k) and 0 <= lanes[k] < x_limit
    }
  }
}

// Takes the end of the last chain, and returns where the new one's first crossing goes.
inline fn Chains.start_chain(edit self, end: Int, link: Int, x: Int) -> Int {
  block_start = @end_chain(end)
  repeat(edit @xs[..], block_start, u32(x >> (position_bits - cover_bits)))
  at = block_start + (link & 15)
  @all.push(Chain { link, at, count: 0 })
  at
}

// Returns where the next block starts.
inline fn Chains.end_chain(edit self, end: Int) -> Int {
  if edit @all.last() is some(last) {
    last.count = end - last.at
    x = @xs[end - 1]
    repeat(edit @xs[..], end, x)
  }

  (end + 15) & ~15
}

inline fn repeat(edit xs: [u32], at: Int, x: u32) {
  edit part = xs[at..at + lines_per_row]
  for k in 0..lines_per_row { part[k] = x }
}

// Call this after the last segment. It leaves room for a whole number of groups of 16 blocks.
//
// A walk around a loop seldom starts at its top or its bottom, so
// a row is often shared by one chain's end and another's start. That row is given to the second,
// which may leave the first with no crossings.
pub fn Chains.finish(edit self) {
  @size = @end_chain(@size)
  @xs.grow_to(@size.round_up(16 * lines_per_row), 0)
  bits = u64(@all.size).bit_width() + 2
  @by_link.clear()
  @by_link.grow_to(1 << bits, 0)
  for i, chain in @all { @by_link[slot_of(chain.link, bits)] = u32(i) }
  for i in 0..@all.size {
    Chain { link, at, count } = @all[i]
    j = @by_link[slot_of(link + count, bits)]
    if @all[j].link != link + count { continue }

    lanes = (link + count) & 15
    @xs.copy_items(at + count - lanes, @all[j].at - lanes, lanes)
    moved = min(lanes, count)
    @all[i].count -= moved
    edit next = @all[j]
    next = Chain { link: next.link - moved, at: next.at - moved, count: next.count + moved }
  }
}

inline fn slot_of(link: Int, bits: Int) -> Int {
  Int((u64(link) *% 0x9e37_79b9_7f4a_7c15) >> (64 - bits))
}
