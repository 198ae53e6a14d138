// Draws layers in reading order, one after another, and encodes them as it goes.
//
// It's given the edges between runs. They wait in a queue, so that most of the work on them can be
// done 16 at a time. Each row has to end in black, if only at the column just past the screen.
part proofs/pen

import masks
import cpu/simd512
import ./mask { white }
import ./mask_file { frame_size, is_code_of }
import ./pixels { gray_in, index_of, is_white_run, is_whole, pixels_of, run_bytes }
import ./printer { Screen }
import ./region { Region, Span, passed, row_step, spans_have }
import ./stencil { Stencil, WideRun }

// The gray pixels between black and white, where a clear edge of the model crosses a row. From the
// lowest bits up, it has 16 for the first one's column, and 4 for how many there are.
pub data Ramp { bits: u32 }

pub const max_ramp = 8
pub const ramp_pixel = 1 << 16

// The grays of 15 pixels in a row, and a spare lane.
pub const window = 15
pub type Lanes = [u32; 16]

pub const queue_size = 256

// An edge is a ramp, which may have no pixels, and then the start of a run.
pub type Queue {
  ramps: [u32; queue_size] = [0; queue_size],
  // Each is a row's first place, plus the gray of the run.
  rows: [u32; queue_size] = [0; queue_size],
  grays: [u8; queue_size * max_ramp] = [0; queue_size * max_ramp],
}

// The ramp and its grays are those of an edge from black to white. The grays have a byte each, from
// the lowest up, and no two are the same. There has to be a pixel between it and any other edge in
// its row.
pub inline fn Queue.put_ramp(edit self, at: Int, y: u16, ramp: Ramp, grays: u64, enters: Bool) {
  inverts = u64.wrap(Int(enters) - 1)
  @ramps[at] = ramp.bits
  @rows[at] = (u32(y) << 16) | u8.wrap(~inverts)
  @grays.store_le64(at * max_ramp, grays ^ inverts)
}

pub type Pen {
  screen: Screen,
  reach: u16?,  // The wall's thickness in columns, if the layers are to be hollowed.
  pub queue: Queue = Queue {},
  pub queued: Size = 0,
  runs: Runs = Runs {},
  ends: Ends = [0; queue_size],
  page: Page,
}

// The layer as of the last edge that left the queue. Its lists have spare room at their ends.
type Page {
  width: u16,
  notes_solid: Bool,
  gray: u8 = 0,
  run_start: u32 = 0,  // This is a place.
  bytes: List<u8> = List.filled(frame_size, 0),
  size: Size = frame_size,
  lit: List<u32> = [],
  lit_size: Size = 0,
  solid: List<u32> = [],
  solid_size: Size = 0,
  solid_runs: List<Int> = [],  // Where each solid span's run is in the bytes.
}
  claim @is_in_bounds() and is_sound(@drawing())

// For each edge in the queue, the run that it ends, and what it does to the lit and the solid
// spans.
data Runs {
  lengths: [u32; queue_size] = [0; queue_size],
  codes: [u32; queue_size] = [0; queue_size],
  // From the lowest up, each has a byte for: the size of the run's code, or 0 if it isn't short;
  // the size of the ramp's runs; and whether the edge is a border of a lit span, and of a solid
  // one.
  steps: [u32; queue_size] = [0; queue_size],
  lit: [u32; queue_size] = [0; queue_size],
  solid: [u32; queue_size] = [0; queue_size],
}

// For each edge in the queue, where the next run is in the bytes.
type Ends = [Int; queue_size]

pub fn Pen.new(screen: Screen, reach: u16?) -> Pen {
  Pen { screen, reach, page: Page { width: screen.width, notes_solid: reach is not none } }
}

// The gray of the run that's being drawn.
pub inline fn Pen.last_gray(self) -> u8 {
  if @queued == 0 { @page.gray } else { u8.wrap(@queue.rows[@queued - 1]) }
}

// Starts a run of another gray, after the last one's start.
pub inline fn Pen.change(edit self, x: u16, y: u16, gray: u8) {
  if @queued == queue_size { @flush() }
  (@queue.ramps[@queued], @queue.rows[@queued]) = (x, (u32(y) << 16) | gray)
  @queued += 1
}

// Draws the pixels from x on.
pub inline fn Pen.draw_window(edit self, x: u16, y: u16, take grays: Lanes) {
  // The spare lane comes before the first.
  before = u32(@last_gray())
  for k in 0..16 {
    grays[k] = if k < window { grays[k] } else { before }
  }

  var changes =
    u64(masks.bitmask_x16(k => grays[k] != grays[(k + window) % 16])) & ((1 << window) - 1)
  if @queued > queue_size - window { @flush() }
  var at: Int = @queued
  while changes != 0 {
    k = masks.first_set_bit(changes)
    changes = masks.clear_first_set_bit(changes)
    (@queue.ramps[at], @queue.rows[at]) = (u32(x + k), (u32(y) << 16) | grays[k])
    at += 1
  }

  @queued = at
}

// Empties the queue.
pub simd fn Pen.flush(edit self) {
  simd512.enable()
  count = replace(edit @queued, 0)
  if count > 0 { @page.add(@queue, count, edit @runs, edit @ends) }
}

// The edges are checked, so that what's proved of the page needn't rely on how they were found.
inline fn Page.add(edit self, queue: Queue, count: Size, edit runs: Runs, edit ends: Ends) {
  require 0 < count <= queue_size

  spec start = @drawing()
  is_in_order = measure(queue, count, @width, @run_start, @gray, edit runs, proof_only(start))
  if not is_in_order or not are_ramps_gray(queue, count) { panic("an edge can't be drawn") }
  proof stays_sound(start, queue, count)

  @bytes.grow_to(@size + (count + 1) * (8 + 2 * max_ramp), 0)
  @lit.grow_to(@lit_size + queue_size, 0)
  @size = encode(queue, runs, count, edit @bytes[..], @size, edit ends, proof_only(start))
  @lit_size = note_lit(runs, count, edit @lit[..], @lit_size, proof_only(start), proof_only(queue))
  if @notes_solid {
    @solid.grow_to(@solid_size + count, 0)
    @solid_runs.grow_to((@solid_size + count) / 2 + 1, 0)
    @solid_size = note_solid(
      runs,
      ends,
      count,
      edit @solid[..],
      edit @solid_runs[..],
      @solid_size,
      proof_only(start),
      proof_only(queue),
    )
  }

  last = Edge.of(queue.ramps[count - 1], queue.rows[count - 1])
  (@run_start, @gray) = (last.end(), u8.wrap(last.gray))
}

data Edge { place: u32, pixels: u32, gray: u32 }

inline fn Edge.of(ramp: u32, row: u32) -> Edge {
  Edge {
    place: (row & 0xffff_0000) | (ramp & 0xffff),
    pixels: (ramp / ramp_pixel) & 15,
    gray: row & 255,
  }
}

// The place after its ramp.
inline fn Edge.end(self) -> u32 { @place +% @pixels }

// Whether it can end a run. That has to be in one row unless it's black.
inline fn Edge.can_end(self, run_start: u32, run_gray: u32, width: u32) -> Bool {
  (@place >= run_start)
    & ((@place & 0xffff) + (@pixels & 15) <= width)
    & (@gray != run_gray)
    & ((run_gray == 0) | (@place >> 16 == run_start >> 16))
    & ((@pixels == 0)
      | (@pixels <= max_ramp) & (min(@gray, run_gray) == 0) & (max(@gray, run_gray) == white))
}

// One lane of `Runs`.
data Run { length: u32, code: u32, steps: u32, lit: u32, solid: u32 }

inline fn Edge.ended_run(self, run_start: u32, gray: u32, width: u32) -> Run {
  claim if width < row_step
      and gray < 256
      and @gray < 256
      and @pixels < 16
      and run_start % row_step <= width
      and @can_end(run_start, gray, width) {
    is_run_of(result, self, run_start, u8(gray), u16(width))
  }

  length =
    ((@place >> 16) -% (run_start >> 16)) *% width +% (@place & 0xffff) -% (run_start & 0xffff)
  (code, size) = mask_file.short_run(gray, length)
  is_lit_border: u32 = if min(gray, @gray) == 0 { 1 << 16 } else { 0 }
  is_solid_border: u32 = if max(gray, @gray) == white { 1 << 24 } else { 0 }

  Run {
    length,
    code,
    steps: size +% (@pixels <<% 9) +% is_lit_border +% is_solid_border,
    lit: if gray == 0 { @place } else { @end() },
    solid: if gray == 0 { @end() } else { @place },
  }
}

// Returns whether each edge can end the run before it. The lanes beyond the last have stale edges,
// whose numbers may wrap.
inline fn measure(
  queue: Queue,
  count: Size,
  width: u16,
  run_start: u32,
  gray: u8,
  edit runs: Runs,
  start: ProofOnly<Drawing>,
) -> Bool {
  require count <= queue_size
  proved require start.width == width,
    start.run_start == run_start,
    start.gray == gray,
    run_start % row_step <= width
  claim if result { are_measured(runs, start, queue, count) }

  var last_ends = [run_start; 16], last_grays = [u32(gray); 16], faults: Lanes = [0; 16]
  for at in 0..count by 16 {
    invariant last_ends[15] == start_before(start, queue, at),
      last_grays[15] == gray_before(start, queue, at)
    invariant if every fault in faults { fault == 0 } { are_measured(runs, start, queue, at) }

    var ends: Lanes = [0; 16], grays: Lanes = [0; 16]
    for k in 0..16 {
      edge = Edge.of(queue.ramps[at + k], queue.rows[at + k])
      (ends[k], grays[k]) = (edge.end(), edge.gray)
    }

    (run_starts, run_grays) = (shifted(last_ends, ends), shifted(last_grays, grays))

    left = u32(count - at)
    var lengths: Lanes = [0; 16], codes: Lanes = [0; 16], steps: Lanes = [0; 16]
    var lit: Lanes = [0; 16], solid: Lanes = [0; 16]
    for k in 0..16 {
      invariant if every fault in faults { fault == 0 } {
        every i in 0..min(k, left) {
          is_measured(
            Run {
              length: lengths[i],
              code: codes[i],
              steps: steps[i],
              lit: lit[i],
              solid: solid[i],
            },
            start,
            queue,
            at + i,
          )
        }
      }

      edge = Edge.of(queue.ramps[at + k], queue.rows[at + k])
      run = edge.ended_run(run_starts[k], run_grays[k], width)
      is_fine = edge.can_end(run_starts[k], run_grays[k], width) | (u32(k) >= left)
      prove if k < left and every fault in faults { fault == 0 } {
        run_starts[k] % row_step <= width
      } by {
        if k > 0 {
          ends_on_screen(
            Run {
              length: lengths[k - 1],
              code: codes[k - 1],
              steps: steps[k - 1],
              lit: lit[k - 1],
              solid: solid[k - 1],
            },
            start,
            queue,
            at + k - 1,
          )
        } else if at > 0 {
          ends_on_screen(run_in(runs, at - 1), start, queue, at - 1)
        }
      }

      faults[k] = if is_fine { faults[k] } else { u32.max_value() }
      (lengths[k], codes[k], steps[k], lit[k], solid[k]) =
        (run.length, run.code, run.steps, run.lit, run.solid)
    }

    put_lanes(edit runs.lengths, at, lengths)
    put_lanes(edit runs.codes, at, codes)
    put_lanes(edit runs.steps, at, steps)
    put_lanes(edit runs.lit, at, lit)
    put_lanes(edit runs.solid, at, solid)

    prove if every fault in faults { fault == 0 } {
      are_measured(runs, start, queue, min(at + 16, count))
    }

    (last_ends, last_grays) = (ends, grays)
  }

  masks.bitmask_x16(k => faults[k] != 0) == 0
}

inline fn put_lanes(edit all: [u32; queue_size], at: Size, lanes: Lanes) {
  require at + 16 <= queue_size
  claim every i in 0..queue_size {
    all[i] == if at <= i < at + 16 { lanes[i - at] } else { (old all)[i] }
  }

  for k in 0..16 { all[at + k] = lanes[k] }
}

inline fn are_ramps_gray(queue: Queue, count: Size) -> Bool {
  require count <= queue_size
  claim if result {
    every i in 0..count { is_gray(ramp_of(queue, i)) }
  }

  var found = u64(0)
  for i in 0..count {
    invariant if found == 0 {
      every done in 0..i { is_gray(ramp_of(queue, done)) }
    }

    pixels = Edge.of(queue.ramps[i], 0).pixels
    grays = queue.grays.load_le64(i * max_ramp)
    found |= extreme_bytes(grays, pixels)
  }

  found == 0
}

// Returns 0 only if none of the first bytes is black or white.
inline fn extreme_bytes(word: u64, count: u32) -> u64 {
  require count < 16
  claim every k in 0..8 {
    if result == 0 and k < count { 0 < (word >> (8 * k)) & 255 < white }
  } by bits

  beyond = (u64.max_value() <<% (4 * count)) <<% (4 * count)
  (ones, tops) = (u64(0x0101_0101_0101_0101), u64(0x8080_8080_8080_8080))
  (((word -% ones) & ~word) | ((~word -% ones) & word)) & tops & ~beyond
}

// Each lane gets the one before it.
inline fn shifted(earlier: Lanes, lanes: Lanes) -> Lanes {
  claim result[0] == earlier[15], every k in 1..16 { result[k] == lanes[k - 1] }

  var moved: Lanes = [0; 16]
  for k in 0..16 {
    moved[k] = if k == 0 { earlier[15] } else { lanes[(k + 15) % 16] }
  }

  moved
}

// Returns the new size.
inline fn encode(
  queue: Queue,
  runs: Runs,
  count: Size,
  edit bytes: [u8],
  first: Size,
  edit ends: Ends,
  start: ProofOnly<Drawing>,
) -> Size {
  require count <= queue_size
  proved require are_measured(runs, start, queue, count),
    frame_size <= first <= bytes.size,
    bytes[frame_size..first] == start.runs
  claim frame_size <= result <= bytes.size,
    bytes[frame_size..result] == after(start, queue, count).runs
  claim are_ends(ends, start, queue, count)

  var size: Int = first
  for i in 0..count {
    invariant frame_size <= size <= bytes.size,
      bytes[frame_size..size] == after(start, queue, i).runs
    invariant are_ends(ends, start, queue, i)

    added = put_edge(edit bytes[size..size + 8 + 2 * max_ramp], runs, i, queue, proof_only(start))
    size += added
    ends[i] = size
  }

  size
}

// Returns how many bytes it takes.
inline fn put_edge(
  edit room: [u8],
  runs: Runs,
  i: Size,
  queue: Queue,
  start: ProofOnly<Drawing>,
) -> Int {
  require room.size == 8 + 2 * max_ramp, i < queue_size
  proved require is_measured(run_in(runs, i), start, queue, i)
  claim 0 <= result <= room.size, room[..result] == edge_bytes(start, queue, i)

  steps = runs.steps[i]
  var run_size = Int(steps & 3)
  mask_file.put_code(edit room, 0, runs.codes[i])
  if run_size == 0 {
    run_size = mask_file.put_run(edit room, 0, u8.wrap(runs.codes[i]), runs.lengths[i])
  }

  put_ramp_runs(
    edit room[run_size..run_size + 2 * max_ramp],
    queue.grays[i * max_ramp..(i + 1) * max_ramp],
  )
  size = run_size + u8.wrap(steps >> 8)
  prove room[run_size..size] == ramp_bytes(ramp_of(queue, i))
  size
}

// Each pixel of a ramp is a run of length 1.
inline fn put_ramp_runs(edit bytes: [u8], grays: [u8]) {
  require bytes.size == 2 * max_ramp, grays.size == max_ramp
  claim every at in 0..bytes.size {
    bytes[at] == if at % 2 == 0 { grays[at / 2] } else { 1 }
  }

  for k in 0..max_ramp { bytes.store_le16(2 * k, u16(grays[k]) | 0x100) }
}

// Returns the new number of borders. Every place is stored, since a branch would be a guess.
inline fn note_lit(
  runs: Runs,
  count: Size,
  edit lit: [u32],
  first: Size,
  start: ProofOnly<Drawing>,
  queue: ProofOnly<Queue>,
) -> Size {
  require count <= queue_size, first + queue_size <= lit.size
  proved require are_measured(runs, start, queue, count), lit[..first] == start.lit
  claim result <= lit.size, lit[..result] == after(start, queue, count).lit

  var size = first
  for i in 0..count {
    invariant size <= first + i, lit[..size] == after(start, queue, i).lit

    prove is_measured(run_in(runs, i), start, queue, i)
    spec before = lit[..size]
    lit[size] = runs.lit[i]
    prove lit[..size] == before and lit[..size + 1] == before + [runs.lit[i]]
    size += (runs.steps[i] >> 16) & 1
  }

  size
}

inline fn note_solid(
  runs: Runs,
  ends: Ends,
  count: Size,
  edit solid: [u32],
  edit solid_runs: [Int],
  first: Size,
  start: ProofOnly<Drawing>,
  queue: ProofOnly<Queue>,
) -> Size {
  require count <= queue_size
  proved require are_measured(runs, start, queue, count),
    are_ends(ends, start, queue, count),
    start.notes_solid
  proved require has_solid(start, solid, solid_runs, first)
  claim has_solid(after(start, queue, count), solid, solid_runs, result)

  var size: Int = first
  for i in 0..count {
    invariant has_solid(after(start, queue, i), solid, solid_runs, size)

    solid[size] = runs.solid[i]
    solid_runs[(size + 1) >> 1] = ends[i]
    size += runs.steps[i] >> 24
  }

  size
}

inline fn is_wide(span: Span, reach: u16) -> Bool { Int(span.end) - span.start > 2 * Int(reach) }

fn wide_runs(solid: Region, runs: [Int], reach: u16) -> List<WideRun> {
  claim every run in result {
    any i in 0..solid.size() {
      i < runs.size and run == WideRun { span: solid.span(i), at: runs[i] }
    }
  }

  var count = 0, wide = List<WideRun>()
  for i in 0..solid.size() { count += Int(is_wide(solid.span(i), reach)) }
  wide.reserve(count)
  for i in 0..solid.size() {
    if is_wide(solid.span(i), reach) { wide.push(WideRun { span: solid.span(i), at: runs[i] }) }
  }

  wide
}

// Returns the layer, and starts the next.
pub fn Pen.finish(edit self) -> Stencil {
  @flush()
  @page.finish(@screen.height, @reach)
}

fn Page.finish(edit self, height: u16, reach: u16?) -> Stencil {
  require @gray == 0
  claim pixels_of(result.runs()).size == @width * height

  spec drawn = @drawing()
  left = (Int(height) - region.row(@run_start)) * @width - region.column(@run_start)
  @bytes.grow_to(@size + 8, 0)
  size = stencil.add_run(edit @bytes[..], @size, 0, u32(left))
  (bytes, lit) = (copy @bytes[..size], Region(copy @lit[..@lit_size]))
  solid = Region(copy @solid[..@solid_size])
  wide = if reach is some(columns) { wide_runs(solid, @solid_runs, columns) } else { [] }
  prove bytes[frame_size..] == drawn.runs + run_bytes(0, left)
  proof ends_in_black(drawn, left, lit, solid)

  (@run_start, @size, @lit_size, @solid_size) = (0, frame_size, 0, 0)
  Stencil(@width, bytes, lit, solid, wide)
}
