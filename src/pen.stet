// Draws layers in reading order, one after another, and encodes them as it goes.
//
// It's given the edges between runs. They wait in a queue, so that most of the work on them can be
// done 16 at a time. Each row has to end in black, if only at the column just past the screen.
import masks
import cpu/simd512
import ./mask { white }
import ./mask_file
import ./printer { Screen }
import ./region { Region, Span }
import ./stencil { Stencil, WideRun }

// The gray pixels between black and white, where a clear edge of the model crosses a row. From the
// lowest bits up, it has 16 for the first one's column, and 4 for how many there are.
pub data Ramp { bits: u32 }

pub const max_ramp = 8
pub const ramp_pixel = 1 << 16

// The grays of 15 pixels in a row, and a spare lane.
pub const window = 15
pub type Lanes = [u32; 16]

pub const queue_size = 256

// An edge is a ramp, which may have no pixels, and then the start of a run.
pub type Queue {
  ramps: [u32; queue_size] = [0; queue_size],
  // Each is a row's first place, plus the gray of the run.
  rows: [u32; queue_size] = [0; queue_size],
  grays: [u8; queue_size * max_ramp] = [0; queue_size * max_ramp],
}

// The ramp and its grays are those of an edge from black to white. The grays have a byte each, from
// the lowest up, and no two are the same. There has to be a pixel between it and any other edge in
// its row.
pub inline fn Queue.put_ramp(edit self, at: Int, y: u16, ramp: Ramp, grays: u64, enters: Bool) {
  inverts = u64.wrap(Int(enters) - 1)
  @ramps[at] = ramp.bits
  @rows[at] = (u32(y) << 16) | u8.wrap(~inverts)
  @grays.store_le64(at * max_ramp, grays ^ inverts)
}

// Its lists have spare room at their ends.
pub type Pen {
  screen: Screen,
  reach: u16?,  // The wall's thickness in columns, if the layers are to be hollowed.
  pub queue: Queue = Queue {},
  pub queued: Size = 0,
  runs: Runs = Runs {},

  // These are as of the last edge that left the queue.
  gray: u32 = 0,
  run_start: u32 = 0,  // The number of pixels before the run.
  bytes: List<u8> = [],
  size: Size = mask_file.frame_size,
  lit: List<u32> = [],
  lit_size: Size = 0,
  solid: List<u32> = [],
  solid_size: Size = 0,
  solid_runs: List<Int> = [],  // Where each solid span's run is in the bytes.
}

// For each edge in the queue, the run that it ends, and what it does to the lit and the solid
// spans.
data Runs {
  lengths: [u32; queue_size] = [0; queue_size],
  codes: [u32; queue_size] = [0; queue_size],
  // From the lowest up, each has a byte for: the size of the run's code, or 0 if it isn't short;
  // the size of the ramp's runs; and whether the edge is a border of a lit span, and of a solid
  // one.
  steps: [u32; queue_size] = [0; queue_size],
  lit: [u32; queue_size] = [0; queue_size],
  solid: [u32; queue_size] = [0; queue_size],
  ends: [Int; queue_size] = [0; queue_size],  // Where the next run is in the bytes.
}

pub fn Pen.new(screen: Screen, reach: u16?) -> Pen { Pen { screen, reach } }

// The gray of the run that's being drawn.
pub inline fn Pen.last_gray(self) -> u8 {
  u8.wrap(if @queued == 0 { @gray } else { @queue.rows[@queued - 1] })
}

// Starts a run of another gray, after the last one's start.
pub inline fn Pen.change(edit self, x: u16, y: u16, gray: u8) {
  if @queued == queue_size { @flush() }
  (@queue.ramps[@queued], @queue.rows[@queued]) = (x, (u32(y) << 16) | gray)
  @queued += 1
}

// Draws the pixels from x on.
pub inline fn Pen.draw_window(edit self, x: u16, y: u16, take grays: Lanes) {
  // The spare lane comes before the first.
  before = u32(@last_gray())
  for k in 0..16 {
    grays[k] = if k < window { grays[k] } else { before }
  }

  var changes =
    u64(masks.bitmask_x16(k => grays[k] != grays[(k + window) % 16])) & ((1 << window) - 1)
  if @queued > queue_size - window { @flush() }
  var at: Int = @queued
  while changes != 0 {
    k = masks.first_set_bit(changes)
    changes = masks.clear_first_set_bit(changes)
    (@queue.ramps[at], @queue.rows[at]) = (u32(x + k), (u32(y) << 16) | grays[k])
    at += 1
  }

  @queued = at
}

// Empties the queue.
pub simd fn Pen.flush(edit self) {
  simd512.enable()
  count = replace(edit @queued, 0)
  @bytes.grow_to(@size + (count + 1) * (8 + 2 * max_ramp), 0)
  @lit.grow_to(@lit_size + queue_size, 0)
  @measure(count)
  @size = encode(@queue, edit @runs, count, edit @bytes[..], @size)
  @lit_size += note_lit(@runs, count, edit @lit[@lit_size..@lit_size + queue_size])
  if @reach is not none { @note_solid(count) }
}

// The lanes beyond the last edge have stale edges, whose numbers may wrap.
inline fn Pen.measure(edit self, count: Size) {
  require count <= queue_size

  if count == 0 { return }
  width = u32(@screen.width)
  var last_ends = [@run_start; 16], last_grays = [@gray; 16]
  for at in 0..count by 16 {
    var starts: Lanes = [0; 16], ends: Lanes = [0; 16], grays: Lanes = [0; 16]
    for k in 0..16 {
      (ramp, row) = (@queue.ramps[at + k], @queue.rows[at + k])
      starts[k] = (row >> 16) * width + (ramp & 0xffff)
      ends[k] = starts[k] +% ((ramp / ramp_pixel) & 15)
      grays[k] = row & 255
    }

    (run_starts, run_grays) = (shifted(last_ends, ends), shifted(last_grays, grays))
    var lengths: Lanes = [0; 16], codes: Lanes = [0; 16], steps: Lanes = [0; 16]
    var lit: Lanes = [0; 16], solid: Lanes = [0; 16]
    for k in 0..16 {
      (ramp, gray) = (@queue.ramps[at + k], run_grays[k])
      (pixels, length) = ((ramp / ramp_pixel) & 15, starts[k] -% run_starts[k])
      (code, size) = mask_file.short_run(gray, length)
      is_lit_border: u32 = if min(gray, grays[k]) == 0 { 1 << 16 } else { 0 }
      is_solid_border: u32 = if max(gray, grays[k]) == white { 1 << 24 } else { 0 }
      place = (@queue.rows[at + k] & 0xffff_0000) | (ramp & 0xffff)
      (lengths[k], codes[k]) = (length, code)
      steps[k] = size | (pixels << 9) | is_lit_border | is_solid_border
      lit[k] = if gray == 0 { place } else { place +% pixels }
      solid[k] = if gray == 0 { place +% pixels } else { place }
    }

    for k in 0..16 { @runs.lengths[at + k] = lengths[k] }
    for k in 0..16 { @runs.codes[at + k] = codes[k] }
    for k in 0..16 { @runs.steps[at + k] = steps[k] }
    for k in 0..16 { @runs.lit[at + k] = lit[k] }
    for k in 0..16 { @runs.solid[at + k] = solid[k] }
    (last_ends, last_grays) = (ends, grays)
  }

  (@run_start, @gray) = (last_ends[(count - 1) & 15], last_grays[(count - 1) & 15])
}

// Each lane gets the one before it.
inline fn shifted(earlier: Lanes, lanes: Lanes) -> Lanes {
  var moved: Lanes = [0; 16]
  for k in 0..16 {
    moved[k] = if k == 0 { earlier[15] } else { lanes[(k + 15) % 16] }
  }

  moved
}

// Returns the new size.
inline fn encode(queue: Queue, edit runs: Runs, count: Size, edit bytes: [u8], start: Size) -> Int {
  require count <= queue_size

  var size: Int = start
  for i in 0..count {
    edit room = bytes[size..size + 8 + 2 * max_ramp]
    steps = runs.steps[i]
    var run_size = Int(steps & 3)
    room.store_le32(0, runs.codes[i])
    if run_size == 0 {
      run_size = mask_file.put_run(edit room, 0, u8.wrap(runs.codes[i]), runs.lengths[i])
    }

    // Each pixel of a ramp is a run of length 1.
    edit pixels = room[run_size..run_size + 2 * max_ramp]
    for k in 0..max_ramp {
      pixels.store_le16(2 * k, u16(queue.grays[i * max_ramp + k]) | 0x100)
    }

    size += run_size + u8.wrap(steps >> 8)
    runs.ends[i] = size
  }

  size
}

// Returns how many borders there are. Every place is stored, since a branch would be a guess.
inline fn note_lit(runs: Runs, count: Size, edit lit: [u32]) -> Int {
  require count <= queue_size, lit.size == queue_size

  var size = 0
  for i in 0..count {
    lit[size] = runs.lit[i]
    size += (runs.steps[i] >> 16) & 1
  }

  size
}

inline fn Pen.note_solid(edit self, count: Size) {
  require count <= queue_size

  @solid.grow_to(@solid_size + count, 0)
  @solid_runs.grow_to((@solid_size + count) / 2 + 1, 0)
  var size: Int = @solid_size
  for i in 0..count {
    @solid[size] = @runs.solid[i]
    @solid_runs[(size + 1) >> 1] = @runs.ends[i]
    size += @runs.steps[i] >> 24
  }

  @solid_size = size
}

inline fn is_wide(span: Span, reach: u16) -> Bool { Int(span.end) - span.start > 2 * Int(reach) }

fn wide_runs(solid: Region, runs: [Int], reach: u16) -> List<WideRun> {
  var count = 0, wide = List<WideRun>()
  for i in 0..solid.size() { count += Int(is_wide(solid.span(i), reach)) }
  wide.reserve(count)
  for i in 0..solid.size() {
    if is_wide(solid.span(i), reach) { wide.push(WideRun { span: solid.span(i), at: runs[i] }) }
  }

  wide
}

// Returns the layer, and starts the next.
pub fn Pen.finish(edit self) -> Stencil {
  require @last_gray() == 0

  @flush()
  @size += mask_file.put_run(
    edit @bytes[..],
    @size,
    0,
    u32(@screen.width) * @screen.height - @run_start,
  )
  var layer = Stencil {
    width: @screen.width,
    bytes: copy @bytes[..@size],
    lit: Region(copy @lit[..@lit_size]),
  }

  if @reach is some(reach) {
    layer.solid = Frozen.of(Region(copy @solid[..@solid_size]))
    layer.wide_runs = wide_runs(layer.solid, @solid_runs, reach)
  }

  (@run_start, @size, @lit_size, @solid_size) = (0, mask_file.frame_size, 0, 0)
  layer
}
