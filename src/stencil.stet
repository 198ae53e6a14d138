// A layer on its way to the mask file. It's encoded as it's drawn, and its lit and white pixels are
// noted at the same time, so that no later step has to read its runs.
import hint
import masks
import ./mask { white }
import ./mask_file
import ./printer { Screen }
import ./region { Region }

pub data Stencil {
  bytes: List<u8>,  // Room for a frame, and then the runs.
  exposure: Int,    // The sum of every pixel's gray.
  lit: Region,
  // A gray pixel has some of the outside in it, so only white ones are solid. These two are left
  // empty unless the layer is to be hollowed.
  solid: Region = Region {},
  solid_runs: List<Int> = [],  // Where each solid span's run is in `bytes`.
}

// The grays of 15 pixels in a row, and a spare lane.
pub const window = 15
pub type Window = [u32; 16]

// Draws layers in reading order, one after another. Its lists have spare room at their ends.
pub type Pen {
  screen: Screen,
  notes_solid: Bool,
  y: Int = 0,
  pub readonly gray: u8 = 0,  // That of the run which is being drawn.
  run_start: Int = 0,         // Its column, which is below 0 if it began in an earlier row.
  exposure: Int = 0,
  edge_exposure: [Int; 16] = [0; 16],  // The rest of it, from the pixels of `draw_edge`.
  bytes: List<u8> = [],
  size: Size = mask_file.frame_size,
  lit: List<u32> = [],
  lit_size: Size = 0,
  solid: List<u32> = [],
  solid_size: Size = 0,
  solid_runs: List<Int> = [],
}

pub fn Pen.new(screen: Screen, notes_solid: Bool) -> Pen {
  var pen = Pen { screen, notes_solid }
  pen.make_room()
  pen
}

// Each row has to end in black, if only at the column just past the screen.
pub inline fn Pen.go_to_row(edit self, y: Int) {
  require @gray == 0, @y <= y < @screen.height

  @run_start -= (y - @y) * @screen.width
  @y = y
  @make_room()
}

// For a row in which each pixel is a run.
inline fn Pen.make_room(edit self) {
  borders = Int(@screen.width) + 2
  @bytes.grow_to(@size + 2 * borders + 64, 0)
  @lit.grow_to(@lit_size + borders, 0)
  @solid.grow_to(@solid_size + borders, 0)
  @solid_runs.grow_to((@solid_size + borders) / 2 + 1, 0)
}

// Starts a run of another gray, to the right of the last one's start.
pub inline fn Pen.change(edit self, x: Int, gray: u8) {
  require gray != @gray

  @end_run(x)

  // These are always stored, and kept only if they're borders, since a branch would be a guess.
  place = region.place(x, @y)
  @lit[@lit_size] = place
  @lit_size += Int(gray == 0) | Int(@gray == 0)
  @solid[@solid_size] = place
  @solid_runs[(@solid_size + 1) >> 1] = @size
  @solid_size += Int(gray == white) | Int(@gray == white)
  (@gray, @run_start) = (gray, x)
}

// Draws the pixels from x on.
pub inline fn Pen.draw_window(edit self, x: Int, take grays: Window) {
  before = u32(@gray)
  for k in 0..16 {
    grays[k] = if k < window { grays[k] } else { before }
  }

  var changes = u64(changes_in(grays))
  while changes != 0 {
    k = masks.first_set_bit(changes)
    changes = masks.clear_first_set_bit(changes)
    @change(x + k, u8(grays[k]))
  }
}

// A bit for each pixel that differs from the one before. The spare lane comes before the first.
inline fn changes_in(grays: Window) -> u16 {
  masks.bitmask_x16(k => grays[k] != grays[(k + window) % 16]) & ((1 << window) - 1)
}

// Draws pixels that go steadily from black to white, or from white to black. The spare lane has the
// gray before them.
pub inline fn Pen.draw_edge(edit self, x: Int, grays: Window) {
  changes = Int(changes_in(grays))
  if (changes + (changes & -changes)) & changes != 0 {
    hint.cold_path()
    return @draw_window(x, grays)
  }

  // No two grays in between are the same, so each is a run of one pixel.
  (skipped, count) = (u16(changes).trailing_zeros(), u16(changes).count_ones() - 1)
  var runs = [u16(0); 32]
  for k in 0..16 { runs[k] = u16.wrap(grays[k]) | 0x100 }
  for k in 0..16 {
    @edge_exposure[k] = @edge_exposure[k] +% Int(if grays[k] < white { grays[k] } else { 0 })
  }

  @end_run(x + skipped)
  edit room = @bytes[@size..@size + 32]
  for k in 0..16 { room.store_le16(2 * k, runs[skipped + k]) }
  @size += 2 * count

  (start, entering) = (region.place(x + skipped, @y), count * Int(@gray == 0))
  @lit[@lit_size] = start + u32(count - entering)
  @solid[@solid_size] = start + u32(entering)
  @solid_runs[(@solid_size + 1) >> 1] = @size
  (@lit_size, @solid_size) = (@lit_size + 1, @solid_size + 1)
  (@gray, @run_start) = (white - @gray, x + skipped + count)
}

inline fn Pen.end_run(edit self, x: Int) {
  length = x - @run_start
  @exposure += length * @gray
  @size += mask_file.put_run(edit @bytes[..], @size, @gray, length)
}

// Returns the layer, and starts the next.
pub fn Pen.finish(edit self) -> Stencil {
  @go_to_row(@screen.height - 1)
  @end_run(@screen.width)
  var layer = Stencil {
    bytes: copy @bytes[..@size],
    exposure: @exposure + @edge_exposure.sum(),
    lit: Region { borders: copy @lit[..@lit_size] },
  }

  if @notes_solid {
    layer.solid = Region { borders: copy @solid[..@solid_size] }
    layer.solid_runs = copy @solid_runs[..@solid_size / 2]
  }

  (@y, @run_start, @exposure, @edge_exposure) = (0, 0, 0, [0; 16])
  (@size, @lit_size, @solid_size) = (mask_file.frame_size, 0, 0)
  layer
}

// Each span of the cavity has to lie within a solid span, with some of that on both sides.
pub fn Stencil.without(self, cavity: Region) -> Stencil {
  var bytes = List.filled(@bytes.size + 3 * 4 * cavity.size() + 8, u8(0)), size = 0, copied = 0
  var next = 0, outer = 0, removed = 0
  while next < cavity.size() {
    outer = @solid.first_past(cavity.span(next).start, outer)
    span = @solid.span(outer)
    kept = @bytes[copied..@solid_runs[outer]]
    bytes[size..size + kept.size].copy_from(kept)

    // The old run is written again only to learn its size.
    size += kept.size
    copied += kept.size + mask_file.put_run(edit bytes[..], size, white, span.end - span.start)

    var start = span.start
    while cavity.starts_before(next, span.end) {
      hole = cavity.span(next)
      size += mask_file.put_run(edit bytes[..], size, white, hole.start - start)
      size += mask_file.put_run(edit bytes[..], size, 0, hole.end - hole.start)
      removed += hole.end - hole.start
      (start, next) = (hole.end, next + 1)
    }

    size += mask_file.put_run(edit bytes[..], size, white, span.end - start)
  }

  bytes.truncate(size)
  bytes.extend(@bytes[copied..])
  Stencil { bytes, exposure: @exposure - removed * white, lit: @lit.without(cavity) }
}
