// The pixels that a layer's runs stand for. It's all for claims, and none of it runs.
import leb128
import ./region { row_step }
import ./runs { exposure_from, length_at, length_end }

// Each pixel's gray, in reading order.
pub spec fn pixels_of(runs: [u8]) -> [u8] {
  opaque

  decreases runs.size

  if runs.size == 0 { return [] }
  repeated_byte(runs[0], length_at(runs, 1))
    + pixels_of(runs[min(length_end(runs, 1), runs.size)..])
}

// Whether the bytes end where a run does.
pub spec fn is_whole(runs: [u8]) -> Bool {
  opaque

  decreases runs.size

  runs.size == 0 or length_end(runs, 1) <= runs.size and is_whole(runs[length_end(runs, 1)..])
}

pub spec fn run_bytes(gray: u8, length: Int) -> [u8] {
  if length <= 0 { [] } else { [gray] + leb128.encoding(length) }
}

// The number of pixels before a place.
pub spec fn index_of(at: Int, width: u16) -> Int { at / row_step * width + at % row_step }

// Whatever is beyond the screen counts as black.
pub spec fn gray_in(pixels: [u8], width: u16, at: Int) -> Int {
  is_on_screen = at >= 0 and at % row_step < width and 0 <= index_of(at, width) < pixels.size
  if is_on_screen { pixels[index_of(at, width)] } else { 0 }
}

// Whether one white run starts at a byte, and covers just the places from `start` to `end`.
pub spec fn is_white_run(runs: [u8], width: u16, at: Int, start: Int, end: Int) -> Bool {
  opaque
  run = run_bytes(255, end - start)
  0 <= start <= end
    and start / row_step == end / row_step
    and end % row_step <= width
    and 0 <= at <= runs.size - run.size
    and runs[at..at + run.size] == run
    and is_whole(runs[..at])
    and pixels_of(runs[..at]).size == index_of(start, width)
}

// The exposure that's reported is the sum of these pixels' grays.
pub proof fn exposure_is_the_sum_of_grays(runs: [u8]) {
  claim exposure_from(runs, 0) == pixels_of(runs).sum()
  decreases runs.size

  if runs.size > 0 {
    next = min(length_end(runs, 1), runs.size)
    exposure_is_the_sum_of_grays(runs[next..])
    exposure_moves(runs, next, 0)
  }
}

proof fn exposure_moves(runs: [u8], start: Int, at: Int) {
  require 0 <= start <= runs.size, 0 <= at
  claim exposure_from(runs[start..], at) == exposure_from(runs, start + at)
  decreases runs.size - at

  if start + at < runs.size {
    length_moves(runs, start, at + 1)
    exposure_moves(runs, start, length_end(runs[start..], at + 1))
  }
}

pub proof fn length_moves(runs: [u8], start: Int, at: Int) {
  require 0 <= start <= runs.size, 0 <= at
  claim length_at(runs[start..], at) == length_at(runs, start + at)
  claim start + length_end(runs[start..], at) == length_end(runs, start + at)
  decreases runs.size - at

  if start + at < runs.size { length_moves(runs, start, at + 1) }
}

proof fn length_stays(a: [u8], b: [u8], at: Int) {
  require 0 <= at, length_end(a, at) <= a.size
  claim length_at(a + b, at) == length_at(a, at), length_end(a + b, at) == length_end(a, at)
  decreases a.size - at

  if a[at] >= 128 { length_stays(a, b, at + 1) }
}

pub proof fn runs_join(a: [u8], b: [u8]) {
  require is_whole(a)
  claim is_whole(a + b) == is_whole(b), pixels_of(a + b) == pixels_of(a) + pixels_of(b)
  decreases a.size

  if a.size > 0 {
    next = length_end(a, 1)
    length_stays(a, b, 1)
    runs_join(a[next..], b)
  }
}

proof fn length_reads_back(length: Int) {
  require length >= 0
  claim length_at(leb128.encoding(length), 0) == length
  claim length_end(leb128.encoding(length), 0) == leb128.encoding(length).size

  if length >= 128 {
    length_reads_back(length / 128)
    length_moves(leb128.encoding(length), 1, 0)
  }
}

pub proof fn adds_run(runs: [u8], gray: u8, length: Int) {
  require is_whole(runs), length >= 0
  claim is_whole(runs + run_bytes(gray, length))
  claim pixels_of(runs + run_bytes(gray, length)) == pixels_of(runs) + repeated_byte(gray, length)

  run = run_bytes(gray, length)
  runs_join(runs, run)
  if length > 0 {
    length_reads_back(length)
    length_moves(run, 1, 0)
  }
}

// Places sort as their indexes do, if they're on the screen or at its right border.
pub proof fn index_grows(a: Int, b: Int, width: u16) {
  require 0 <= a <= b, a % row_step <= width
  claim 0 <= index_of(a, width) <= index_of(b, width)
  claim if a < b and a % row_step < width { index_of(a, width) < index_of(b, width) }
}
