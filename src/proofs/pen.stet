// Why the lit and the solid spans that the pen notes are those of the runs that it writes.
//
// `after` says what a page holds after some of the queue's edges, taken one by one. Each of the
// pen's passes is proved to follow it, and it's proved to stay sound.
part of pen

spec data Drawing {
  width: u16,
  notes_solid: Bool,
  gray: u8,
  run_start: u32,
  runs: List<u8>,
  lit: List<u32>,
  solid: List<u32>,
  solid_runs: List<Int>,
}

spec fn Page.is_in_bounds(self) -> Bool {
  frame_size <= @size <= @bytes.size
    and @lit_size <= @lit.size
    and @solid_size <= @solid.size
    and (@solid_size + 1) / 2 <= @solid_runs.size
}

spec fn Page.drawing(self) -> Drawing {
  if not @is_in_bounds() { return blank(@width, @notes_solid) }
  Drawing {
    width: @width,
    notes_solid: @notes_solid,
    gray: @gray,
    run_start: @run_start,
    runs: @bytes[frame_size..@size],
    lit: @lit[..@lit_size],
    solid: @solid[..@solid_size],
    solid_runs: @solid_runs[..(@solid_size + 1) / 2],
  }
}

spec fn blank(width: u16, notes_solid: Bool) -> Drawing {
  Drawing {
    width,
    notes_solid,
    gray: 0,
    run_start: 0,
    runs: [],
    lit: [],
    solid: [],
    solid_runs: [],
  }
}

// Whether some borders enclose the places, before `end`, whose grays are at least `least`.
spec fn traces(borders: [u32], grays: [u8], width: u16, end: Int, least: Int) -> Bool {
  opaque
  (every border in borders { border <= end }) and every at: Int {
    if at < end {
      (passed(borders, at) % 2 == 1) == (gray_in(grays, width, at) >= least)
    }
  }
}

spec fn has_white_runs(drawing: Drawing, runs: [u8]) -> Bool {
  drawing.solid_runs.size == (drawing.solid.size + 1) / 2 and every i in 0..drawing.solid.size / 2 {
    is_white_run(
      runs,
      drawing.width,
      drawing.solid_runs[i] - frame_size,
      drawing.solid[2 * i],
      drawing.solid[2 * i + 1],
    )
  }
}

spec fn is_sound(drawing: Drawing) -> Bool {
  opaque
  Drawing { width, notes_solid, gray, run_start, runs, lit, solid, solid_runs } = drawing
  run_start % row_step <= width
    and is_whole(runs)
    and pixels_of(runs).size == index_of(run_start, width)
    and (lit.size % 2 == 1) == (gray > 0)
    and traces(lit, pixels_of(runs), width, run_start, 1)
    and has_white_runs(drawing, runs)
    and if notes_solid {
      (solid.size % 2 == 1) == (gray == white)
        and traces(solid, pixels_of(runs), width, run_start, white)
        and (gray != white
          or solid[solid.size - 1] == run_start
            and solid_runs[solid.size / 2] == frame_size + runs.size)
    } else {
      solid.size == 0
    }
}

spec fn edge_in(queue: Queue, i: Int) -> Edge {
  claim result.pixels < 16 and result.gray < 256

  if 0 <= i < queue_size {
    Edge.of(queue.ramps[i], queue.rows[i])
  } else {
    Edge { place: 0, pixels: 0, gray: 0 }
  }
}

spec fn ramp_of(queue: Queue, i: Int) -> [u8] {
  if not 0 <= i < queue_size { return [] }
  queue.grays[i * max_ramp..i * max_ramp + min(edge_in(queue, i).pixels, max_ramp)]
}

spec fn is_gray(ramp: [u8]) -> Bool {
  every gray in ramp { 0 < gray < white }
}

spec fn start_before(start: Drawing, queue: Queue, i: Int) -> u32 {
  if i <= 0 { start.run_start } else { edge_in(queue, i - 1).end() }
}

spec fn gray_before(start: Drawing, queue: Queue, i: Int) -> u8 {
  if i <= 0 { start.gray } else { u8(edge_in(queue, i - 1).gray) }
}

spec fn ramp_bytes(grays: [u8]) -> [u8] {
  claim result.size == 2 * grays.size
  claim every at in 0..result.size {
    result[at] == if at % 2 == 0 { grays[at / 2] } else { 1 }
  }

  last = grays.last() else return []
  ramp_bytes(grays[..grays.size - 1]) + [last, 1]
}

spec fn edge_bytes(start: Drawing, queue: Queue, i: Int) -> [u8] {
  length = index_of(edge_in(queue, i).place, start.width)
    - index_of(start_before(start, queue, i), start.width)
  run_bytes(gray_before(start, queue, i), length) + ramp_bytes(ramp_of(queue, i))
}

spec fn with_edge(drawing: Drawing, edge: Edge, ramp: [u8]) -> Drawing {
  length = index_of(edge.place, drawing.width) - index_of(drawing.run_start, drawing.width)
  runs = drawing.runs + (run_bytes(drawing.gray, length) + ramp_bytes(ramp))
  (lit, solid) = if drawing.gray == 0 { (edge.place, edge.end()) } else { (edge.end(), edge.place) }
  is_solid_border = drawing.notes_solid and max(drawing.gray, edge.gray) == white
  Drawing {
    ..drawing,
    gray: u8.wrap(edge.gray),
    run_start: edge.end(),
    runs,
    lit: if min(drawing.gray, edge.gray) == 0 { drawing.lit + [lit] } else { drawing.lit },
    solid: if is_solid_border { drawing.solid + [solid] } else { drawing.solid },
    solid_runs: if is_solid_border and drawing.solid.size % 2 == 0 {
      drawing.solid_runs + [frame_size + runs.size]
    } else {
      drawing.solid_runs
    },
  }
}

spec fn after(start: Drawing, queue: Queue, count: Int) -> Drawing {
  claim result.width == start.width and result.notes_solid == start.notes_solid
  claim result.run_start == start_before(start, queue, count)
    and result.gray == gray_before(start, queue, count)
  claim start.notes_solid or result.solid == start.solid and result.solid_runs == start.solid_runs

  if count <= 0 { return start }
  with_edge(after(start, queue, count - 1), edge_in(queue, count - 1), ramp_of(queue, count - 1))
}

spec fn is_run_of(run: Run, edge: Edge, run_start: u32, gray: u8, width: u16) -> Bool {
  run.length == index_of(edge.place, width) - index_of(run_start, width)
    and is_code_of(run.code, run.steps % 4, gray, run.length)
    and run.steps / 256 % 256 == 2 * edge.pixels
    and run.steps / 65536 % 2 == Int(min(gray, edge.gray) == 0)
    and run.steps >> 24 == Int(max(gray, edge.gray) == white)
    and run.lit == (if gray == 0 { edge.place } else { edge.end() })
    and run.solid == (if gray == 0 { edge.end() } else { edge.place })
}

spec fn run_in(runs: Runs, i: Int) -> Run {
  at = min(max(i, 0), queue_size - 1)
  Run {
    length: runs.lengths[at],
    code: runs.codes[at],
    steps: runs.steps[at],
    lit: runs.lit[at],
    solid: runs.solid[at],
  }
}

spec fn is_measured(run: Run, start: Drawing, queue: Queue, i: Int) -> Bool {
  opaque
  (run_start, gray) = (start_before(start, queue, i), gray_before(start, queue, i))
  edge_in(queue, i).can_end(run_start, gray, start.width)
    and is_run_of(run, edge_in(queue, i), run_start, gray, start.width)
}

spec fn are_measured(runs: Runs, start: Drawing, queue: Queue, count: Int) -> Bool {
  every i in 0..count { is_measured(run_in(runs, i), start, queue, i) }
}

spec fn are_ends(ends: Ends, start: Drawing, queue: Queue, count: Int) -> Bool {
  every i in 0..min(count, queue_size) {
    ends[i] == frame_size + after(start, queue, i + 1).runs.size
  }
}

spec fn has_solid(drawing: Drawing, solid: [u32], solid_runs: [Int], size: Int) -> Bool {
  0 <= size <= solid.size
    and solid[..size] == drawing.solid
    and (size + 1) / 2 <= solid_runs.size
    and solid_runs[..(size + 1) / 2] == drawing.solid_runs
}

proof fn ends_on_screen(run: Run, start: Drawing, queue: Queue, i: Int) {
  require i >= 0, is_measured(run, start, queue, i)
  claim start_before(start, queue, i + 1) % row_step <= start.width
}

proof fn adds_ramp(runs: [u8], grays: [u8]) {
  require is_whole(runs)
  claim is_whole(runs + ramp_bytes(grays)),
    pixels_of(runs + ramp_bytes(grays)) == pixels_of(runs) + grays

  if grays.last() is some(last) {
    rest = grays[..grays.size - 1]
    adds_ramp(runs, rest)
    pixels.adds_run(runs + ramp_bytes(rest), last, 1)
  }
}

// More pixels that are all on the same side of `least` need no border.
proof fn traces_on(
  borders: [u32],
  grays: [u8],
  more: [u8],
  width: u16,
  from: Int,
  to: Int,
  least: Int,
) {
  require traces(borders, grays, width, from, least), least > 0
  require 0 <= from <= to, from % row_step <= width, to % row_step <= width
  require grays.size == index_of(from, width),
    more.size == index_of(to, width) - index_of(from, width)
  require every gray in more { (gray >= least) == (borders.size % 2 == 1) }
  require borders.size % 2 == 0 or from / row_step == to / row_step
  claim traces(borders, grays + more, width, to, least)
}

proof fn traces_border(borders: [u32], grays: [u8], width: u16, end: u32, least: Int) {
  require traces(borders, grays, width, end, least)
  claim traces(borders + [end], grays, width, end, least)
}

proof fn white_runs_stay(drawing: Drawing, more: [u8]) {
  require has_white_runs(drawing, drawing.runs)
  claim has_white_runs(drawing, drawing.runs + more)
}

proof fn edge_is_sound(drawing: Drawing, edge: Edge, ramp: [u8]) {
  require is_sound(drawing),
    edge.gray < 256,
    edge.pixels == ramp.size,
    edge.pixels < 16,
    is_gray(ramp)
  require edge.can_end(drawing.run_start, drawing.gray, drawing.width)
  claim is_sound(with_edge(drawing, edge, ramp))

  Drawing { width, gray, run_start, runs, lit, solid, .. } = drawing
  (next, place, end) = (with_edge(drawing, edge, ramp), edge.place, edge.end())
  length = index_of(place, width) - index_of(run_start, width)
  prove end == place + ramp.size and end / row_step == place / row_step and end % row_step <= width
  pixels.adds_run(runs, gray, length)
  adds_ramp(runs + run_bytes(gray, length), ramp)
  prove next.runs == runs + run_bytes(gray, length) + ramp_bytes(ramp)

  (grays, run) = (pixels_of(runs), repeated_byte(gray, length))
  prove pixels_of(next.runs) == grays + run + ramp
  traces_on(lit, grays, run, width, run_start, place, 1)
  if gray == 0 {
    traces_border(lit, grays + run, width, place, 1)
    traces_on(lit + [place], grays + run, ramp, width, place, end, 1)
  } else {
    traces_on(lit, grays + run, ramp, width, place, end, 1)
  }

  prove traces(next.lit, pixels_of(next.runs), width, end, 1)
  white_runs_stay(drawing, run_bytes(gray, length) + ramp_bytes(ramp))
  if drawing.notes_solid {
    traces_on(solid, grays, run, width, run_start, place, white)
    if gray == white {
      traces_on(solid + [place], grays + run, ramp, width, place, end, white)
    } else {
      traces_on(solid, grays + run, ramp, width, place, end, white)
    }
  }
}

proof fn stays_sound(start: Drawing, queue: Queue, count: Int) {
  require is_sound(start), count <= queue_size, every i in 0..count { is_gray(ramp_of(queue, i)) }
  require every i in 0..count {
    edge_in(queue, i)
      .can_end(start_before(start, queue, i), gray_before(start, queue, i), start.width)
  }

  claim is_sound(after(start, queue, count))

  if count > 0 {
    stays_sound(start, queue, count - 1)
    edge_is_sound(
      after(start, queue, count - 1),
      edge_in(queue, count - 1),
      ramp_of(queue, count - 1),
    )
  }
}

proof fn ends_in_black(drawing: Drawing, length: Int, lit: Region, solid: Region) {
  require is_sound(drawing),
    drawing.gray == 0,
    length >= 0,
    lit.borders == drawing.lit,
    solid.borders == drawing.solid
  claim is_whole(drawing.runs + run_bytes(0, length)),
    has_white_runs(drawing, drawing.runs + run_bytes(0, length))
  claim pixels_of(drawing.runs + run_bytes(0, length)).size
    == index_of(drawing.run_start, drawing.width) + length
  claim every at: Int {
    gray = gray_in(pixels_of(drawing.runs + run_bytes(0, length)), drawing.width, at)
    spans_have(lit.borders, at) == (gray > 0)
      and (gray == white or not spans_have(solid.borders, at))
  } by {
    region.odd_is_inside(solid.borders, at)
    if at >= drawing.run_start { pixels.index_grows(drawing.run_start, at, drawing.width) }
  }

  pixels.adds_run(drawing.runs, 0, length)
}
