// Finds the pixels of a layer that can be removed: those whose whole ball is solid.
//
// It never visits a pixel. The ball is a stack of upright discs, one for each row that it reaches.
// For each row of the screen, one walk outward through the nearby layers finds where each of those
// discs fits. A pixel can be removed if every disc of its ball fits, each in its own row.
import ../ball { Ball }
import ../mask { Mask }
import ../rows { Rows }

// A run whose gray doesn't matter.
pub data Span { start: u16, end: u16 }

// Each row has spans from left to right, which aren't empty and don't touch.
pub type Region = Rows<Span>

// A gray pixel has some of the outside in it, so only white ones are solid.
pub fn solid_part(layer: Mask) -> Region {
  var solid: Region = Rows.new()
  for y in 0..layer.height() {
    for run in layer.row(y) {
      if run.gray == mask.white { solid.push(Span { start: run.start, end: run.end }) }
    }

    solid.end_row()
  }

  solid
}

// Returns the hollow of the layer in the middle of the window.
pub fn find(window: [Region], ball: Ball) -> Region {
  require window.size == 2 * ball.layers() + 1

  (middle, height) = (ball.layers(), window[0].height())
  var fits = List<Span>(), slab = Slab(ball)
  var removable = List.filled_by(height, y => candidates(window, ball, y))
  var last_candidate = -1
  for y in 0..height {
    if removable.get(y + ball.rows()) is some(row) and not row.is_empty() {
      last_candidate = y + ball.rows()
    }

    if last_candidate < max(y - ball.rows(), 0) { continue }

    slab.reset()
    for dz, reaches in ball.reaches {
      slab.cut(window[middle - dz].row(y), dz)
      slab.cut(window[middle + dz].row(y), dz)

      // These are the discs that end at this layer.
      for dy in (ball.reaches.get(dz + 1)?.size else 0)..reaches.size {
        slab.where_disc_fits(dy, edit fits)
        if y - dy >= 0 { intersect(edit removable[y - dy], fits) }
        if y + dy < height { intersect(edit removable[y + dy], fits) }
      }
    }
  }

  var hollow: Region = Rows.new()
  for row in removable {
    for span in row { hollow.push(span) }
    hollow.end_row()
  }

  hollow
}

// The pixels whose ball is on the screen and has its six poles solid. Most thin parts have none.
fn candidates(window: [Region], ball: Ball, y: Int) -> List<Span> {
  layer = window[ball.layers()]
  if not ball.rows() <= y < layer.height() - ball.rows() { return [] }

  reach = ball.reaches[0][0]
  var spans = List<Span>()
  for span in layer.row(y) {
    if span.end - span.start > 2 * Int(reach) {
      spans.push(Span { start: span.start + reach, end: span.end - reach })
    }
  }

  intersect(edit spans, layer.row(y - ball.rows()))
  intersect(edit spans, layer.row(y + ball.rows()))
  intersect(edit spans, window[0].row(y))
  intersect(edit spans, window[window.size - 1].row(y))
  spans
}

// Spans seldom split or vanish, so they're narrowed in place.
inline fn intersect(edit spans: List<Span>, others: [Span]) {
  var i = 0, next = 0
  while i < spans.size {
    span = spans[i]
    next = first_past(others, next, span.start)
    if not starts_before(others, next, span.end) {
      spans.remove(i)
      continue
    }

    spans[i] = overlap(span, others[next])
    i += 1
    if starts_before(others, next + 1, span.end) {
      spans.insert(i, Span { start: others[next].end, end: span.end })
    }
  }
}

// The index of the first span, from `from` on, that has a pixel at or after x.
inline fn first_past(spans: [Span], from: Int, x: u16) -> Int {
  var at = from
  while spans.get(at) is some(span) and span.end <= x { at += 1 }
  at
}

inline fn starts_before(spans: [Span], at: Int, x: u16) -> Bool {
  spans.get(at) is some(span) and span.start < x
}

inline fn overlap(a: Span, b: Span) -> Span {
  Span { start: max(a.start, b.start), end: min(a.end, b.end) }
}

// A number for each of 16 discs.
const lane_count = 16
type Lanes = [u16; lane_count]

// Where the center of each disc may be, so that it stays clear of the ends that have been met.
data Limits { starts: Lanes = [0; lane_count], ends: Lanes = [u16.max_value(); lane_count] }

// A span that's solid in each layer so far. Its discs' limits are `blocks` items from `limits` on.
data Piece { span: Span, limits: Int }

// One row of the screen, in the layers from the middle of the window out to some distance.
type Slab {
  blocks: Int,
  reaches: List<Lanes>,  // `blocks` items for each layer of the ball.
  pieces: List<Piece> = [],
  limits: List<Limits> = [],
}

fn Slab.new(ball: Ball) -> Slab {
  blocks = ball.reaches[0].size.ceil_div(lane_count)
  var reaches = List.filled(blocks * ball.reaches.size, [u16(0); lane_count])
  for dz, discs in ball.reaches {
    for dy, reach in discs {
      reaches[dz * blocks + dy / lane_count][dy % lane_count] = reach
    }
  }

  Slab { blocks, reaches }
}

// Starts with a piece that's as wide as any screen. If a span ends where it does, `cut` still has
// to see that end, so the limits begin as if it had.
fn Slab.reset(edit self) {
  @pieces.clear()
  @pieces.push(Piece { span: Span { start: 0, end: u16.max_value() }, limits: 0 })
  @limits.clear()
  @limits.grow_by(@blocks, Limits {})
  keep_after(edit @limits[..], @reaches[..@blocks], 0)
  keep_before(edit @limits[..], @reaches[..@blocks], u16.max_value())
}

// Keeps what's also solid in a row that's dz layers from the middle. The discs narrow as dz grows,
// so an end only matters if it's further in than those that were met before.
inline fn Slab.cut(edit self, row: [Span], dz: Int) {
  var i = 0, next = 0
  while i < @pieces.size {
    piece = @pieces[i]
    next = first_past(row, next, piece.span.start)
    if not starts_before(row, next, piece.span.end) {
      @pieces.remove(i)
      continue
    }

    if starts_before(row, next + 1, piece.span.end) { @split(i, row[next].end) }
    span = overlap(piece.span, row[next])
    reaches = @reaches.chunk(dz, @blocks)
    edit limits = @limits[piece.limits..piece.limits + @blocks]
    if span.start > piece.span.start { keep_after(edit limits, reaches, span.start) }
    if span.end < piece.span.end { keep_before(edit limits, reaches, span.end) }
    @pieces[i].span = span
    i += 1
  }
}

// Adds the part of a piece from x on as the next piece, with its own copy of the limits.
fn Slab.split(edit self, i: Int, x: u16) {
  piece = @pieces[i]
  @pieces.insert(i + 1, Piece {
    span: Span { start: x, end: piece.span.end },
    limits: @limits.size,
  })

  for block in piece.limits..piece.limits + @blocks { @limits.push(@limits[block]) }
}

// A limit that saturates leaves no room for the disc, just as its true value would.
inline fn keep_after(edit limits: [Limits], reaches: [Lanes], start: u16) {
  require limits.size == reaches.size

  for block in 0..limits.size {
    for lane in 0..lane_count {
      limits[block].starts[lane] =
        max(limits[block].starts[lane], start.saturating_add(reaches[block][lane]))
    }
  }
}

inline fn keep_before(edit limits: [Limits], reaches: [Lanes], end: u16) {
  require limits.size == reaches.size

  for block in 0..limits.size {
    for lane in 0..lane_count {
      limits[block].ends[lane] =
        min(limits[block].ends[lane], end.saturating_sub(reaches[block][lane]))
    }
  }
}

// The centers at which the disc for dy rows away is all solid. Ask once it's been cut by its last
// layer, and before any further one.
inline fn Slab.where_disc_fits(self, dy: Size, edit fits: List<Span>) {
  fits.clear()
  for piece in @pieces {
    limits = @limits[piece.limits + dy / lane_count]
    span = Span { start: limits.starts[dy % lane_count], end: limits.ends[dy % lane_count] }
    if span.start < span.end { fits.push(span) }
  }
}

// Each span of the hollow has to lie within a run, with some of the run on both sides.
pub fn remove(layer: Mask, hollow: Region) -> Mask {
  var kept: Mask = Rows.new()
  for y in 0..layer.height() {
    var gaps = hollow.row(y)
    for run in layer.row(y) {
      var start = run.start
      while gaps.first() is some(gap) and gap.start < run.end {
        kept.push(mask.Run { start, end: gap.start, gray: run.gray })
        start = gap.end
        gaps = gaps[1..]
      }

      kept.push(mask.Run { start, end: run.end, gray: run.gray })
    }

    kept.end_row()
  }

  kept
}
