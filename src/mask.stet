// One layer's picture as runs, which is how it's read back from a mask file.
import ./rows { Rows }

pub const white = 255

// Pixels from `start` up to but not including `end`.
pub data Run { start: u16, end: u16, gray: u8 }

// Each row has its lit runs from left to right. Runs that touch have different grays.
pub type Mask = Rows<Run>

// Adds pixels to the right of those in the row that's being built.
pub inline fn add_run(edit mask: Mask, start: Int, end: Int, gray: u8) {
  if gray == 0 or start == end { return }
  if edit mask.last_in_row() is some(last) and last.end == start and last.gray == gray {
    last.end = u16(end)
  } else {
    mask.push(Run { start: u16(start), end: u16(end), gray })
  }
}
