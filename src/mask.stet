// One layer's picture. It's kept as runs, so that the work on a layer grows with the length of its
// outline and not with the size of the screen.
import ./region
import ./rows { Rows }

pub const white = 255

// Pixels from `start` up to but not including `end`.
pub data Run { start: u16, end: u16, gray: u8 }

// Each row has its lit runs from left to right. Runs that touch have different grays.
pub type Mask = Rows<Run>

// A run whose gray doesn't matter.
pub data Span { start: u16, end: u16 }

// Each row has spans from left to right, which aren't empty and don't touch.
pub type Region = Rows<Span>

// Adds pixels to the right of those in the row that's being built.
pub inline fn add_run(edit mask: Mask, start: Int, end: Int, gray: u8) {
  if gray == 0 or start == end { return }
  if edit mask.last_in_row() is some(last) and last.end == start and last.gray == gray {
    last.end = u16(end)
  } else {
    mask.push(Run { start: u16(start), end: u16(end), gray })
  }
}

// The sum of every pixel's gray.
pub fn exposure(mask: Mask) -> Int {
  claim result == mask.items.sum(run => (Int(run.end) - run.start) * run.gray)

  var total = 0
  for run in mask.items { total += (Int(run.end) - run.start) * run.gray }
  total
}

pub fn lit_part(layer: Mask) -> region.Region {
  var borders = List<u32>()
  for y in 0..layer.height() {
    for run in layer.row(y) {
      start = region.place(run.start, y)
      if borders.last() == start { borders.pop() } else { borders.push(start) }
      borders.push(region.place(run.end, y))
    }
  }

  region.Region { borders }
}
