// The pixels that a drain hole takes from one layer, and where they can go.
part proofs/circle

import cpu/simd512
import ./printer { Length, Pixel, Printer, Screen }
import ./region { Region, Span, is_in_any, row_step }

pub type Circle {
  screen: Screen,
  pub readonly pixels: Int,
  // How many pixels it reaches to each side, in each row from its center's outward.
  pub readonly reaches: List<u16>,
  // The same from its first row to its last, with room for a vector to overhang either end.
  profile: List<i32>,
} where reaches.size > 0

const lane_count = 16
const overhang = lane_count - 1

// A span that's widened by this has no effect on one that's widened by any real reach.
const no_reach = -row_step * 2

// Whether the middle of a pixel is at most half the diameter from that of the center.
pub spec fn is_within(diameter: Length, pixel: Pixel, dx: Int, dy: Int) -> Bool {
  (x, y) = (2 * dx * pixel.x.units, 2 * dy * pixel.y.units)
  x * x + y * y <= diameter.units * diameter.units
}

// Returns none if it's larger than the screen.
pub fn Circle.of(diameter: Length, machine: Printer) -> Circle? {
  // The circle holds every pixel that's within half the diameter, and no other.
  claim if result is some(circle) {
    every dx: Size, dy: Size {
      circle.holds(dx, dy) == is_within(diameter, machine.pixel, dx, dy)
    }
  }

  Printer { screen, pixel, .. } = machine
  (columns, rows) = (diameter.units / (2 * pixel.x.units), diameter.units / (2 * pixel.y.units))
  if 2 * columns >= screen.width or 2 * rows >= screen.height { return none }

  reaches = List.filled_by(rows + 1, dy => u16(reach(diameter, pixel, dy)))
  prove every dx: Size, dy: Size {
    (dy < reaches.size and dx <= reaches[dy]) == is_within(diameter, pixel, dx, dy)
  } by {
    if dy > rows { ends_at_radius(diameter, pixel, dx, dy) }
  }

  profile = List.filled_by(2 * (rows + overhang) + 1, i => {
    if reaches.get((i - rows - overhang).abs()) is some(across) { i32(across) } else { no_reach }
  })

  pixels = profile[overhang..profile.size - overhang].sum(across => 2 * Int(across) + 1)
  Circle { screen, pixels, reaches, profile }
}

fn reach(diameter: Length, pixel: Pixel, dy: Size) -> Int {
  claim every dx: Size { (dx <= result) == is_within(diameter, pixel, dx, dy) }

  y = 2 * dy * pixel.y.units
  room = diameter.units * diameter.units - y * y
  (root, step) = (room.isqrt(), 2 * pixel.x.units)
  prove every dx: Size { (dx <= root / step) == is_within(diameter, pixel, dx, dy) } by {
    steps_within(step, root, room, dx)
  }

  root / step
}

pub spec fn Circle.holds(self, dx: Int, dy: Int) -> Bool {
  dy.abs() < @reaches.size and dx.abs() <= @reaches[dy.abs()]
}

// Whether a place is in the circle around a center.
pub spec fn Circle.covers(self, center: u32, at: Int) -> Bool {
  @holds(at % row_step - center % row_step, at / row_step - center / row_step)
}

pub fn Circle.rows(self) -> Int { @reaches.size - 1 }

// The whole circle has to be on the screen.
pub fn Circle.add_spans(self, center: u32, edit spans: List<Span>) {
  claim every at: Int {
    if is_in_any(spans, at) { is_in_any(old spans, at) or @covers(center, at) }
  }

  (x, y) = (Int(region.column(center)), region.row(center))
  for dy in -@rows()..@rows() + 1 {
    pixels = @reaches[dy.abs()]
    if x < pixels or x + pixels >= @screen.width { panic("a hole is off the screen") }
    spans.push(Span {
      start: region.place(x - pixels, y + dy),
      end: region.place(x + pixels + 1, y + dy),
    })
  }
}

// The centers whose whole circles are in a region, which mustn't touch the screen's border.
pub fn Circle.centers_in(self, room: Region) -> Region {
  if room.size() == 0 { return room }
  (top, bottom) = first_and_last_rows(room)
  frame = List.filled_by(2 * (bottom - top + 3), i => {
    region.place(i % 2 * @screen.width, top - 1 + i / 2)
  })

  room.difference(@centers_meeting(Region(frame).difference(room)))
}

// The centers on the screen whose circles have any pixel of a region.
//
// The region is taken a strip at a time. A strip has one span in each of some consecutive rows, and
// each touches the next. So the centers that meet it are also just one span in each row.
pub fn Circle.centers_meeting(self, obstacles: Region) -> Region {
  if obstacles.size() == 0 { return obstacles }
  (top, bottom) = first_and_last_rows(obstacles)
  var centers = Pile(max(top - @rows(), 0), min(bottom + @rows() + 1, @screen.height))
  var is_taken = List.filled(obstacles.size(), false), strip = List<Span>()
  for first in 0..obstacles.size() {
    strip.clear()
    var i = first, stride = 0
    while not is_taken[i] {
      is_taken[i] = true
      span = obstacles.span(i)
      strip.push(span)

      // Most rows have as many spans as the row before.
      next = obstacles.first_past(span.start + row_step, min(i + stride, obstacles.size()))
      if obstacles.starts_before(next, span.end + row_step) { (i, stride) = (next, next - i) }
    }

    if not strip.is_empty() { @add_centers(strip, edit centers) }
  }

  centers.into_region()
}

fn first_and_last_rows(pixels: Region) -> (Int, Int) {
  (region.row(pixels.span(0).start), region.row(pixels.span(pixels.size() - 1).start))
}

// Spans that may overlap. With a large circle most do, and joining each to the latest in its row
// leaves few to be sorted.
type Pile { top: Int, latest: List<Span>, earlier: List<Span> = [] }

// It's for the rows from `top` up to but not including `end`.
fn Pile.new(top: Int, end: Int) -> Pile {
  Pile { top, latest: List.filled(end - top, Span { start: 0, end: 0 }) }
}

inline fn Pile.add(edit self, span: Span) {
  edit latest = @latest[region.row(span.start) - @top]
  if span.start <= latest.end and latest.start <= span.end {
    latest = Span { start: min(latest.start, span.start), end: max(latest.end, span.end) }
  } else {
    if latest.start < latest.end { @earlier.push(latest) }
    latest = span
  }
}

fn Pile.into_region(take self) -> Region {
  Pile { latest, earlier, .. } = take self
  Region.of_spans(latest.filter(span => span.start < span.end)).union(Region.of_spans(earlier))
}

// It works out 16 rows of centers at a time, one in each lane.
simd fn Circle.add_centers(self, strip: [Span], edit centers: Pile) {
  simd512.enable()
  (rows, top) = (@rows(), region.row(strip[0].start))
  end = min(top + strip.size + rows, @screen.height)
  for y in max(top - rows, 0)..end by lane_count {
    var lefts = [i32(row_step); lane_count], rights = [i32(0); lane_count]
    for i in max(y - rows - top, 0)..min(y + lane_count + rows - top, strip.size) {
      at = y - (top + i) + rows + overhang
      reaches = @profile[at..at + lane_count]
      (left, right) = (i32(region.column(strip[i].start)), i32(region.column(strip[i].end)))
      for k in 0..lane_count { lefts[k] = min(lefts[k], left -% reaches[k]) }
      for k in 0..lane_count { rights[k] = max(rights[k], right +% reaches[k]) }
    }

    for k in 0..min(lane_count, end - y) {
      (left, right) = (max(Int(lefts[k]), 0), min(Int(rights[k]), @screen.width))
      centers.add(Span { start: region.place(left, y + k), end: region.place(right, y + k) })
    }
  }
}
