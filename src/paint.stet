// Writes a layer's runs again, with some of its pixels changed to one gray.
part proofs/paint

import leb128
import ./mask_file { frame_size }
import ./pixels { gray_in, index_of, is_whole, pixels_of }
import ./region { Region, row_step, spans_have }
import ./runs { length_at, length_end }

// The pixels from `start` up to `end` are a run that's still to be put in the bytes.
type Writer {
  width: u16,
  bytes: List<u8> = List.filled(frame_size, 0),
  gray: u8 = 0,
  start: Int = 0,
  end: Int = 0,
}
  claim frame_size <= @bytes.size
    and is_whole(@bytes[frame_size..])
    and pixels_of(@bytes[frame_size..]).size == @start
    and @start <= @end

spec fn Writer.pixels(self) -> [u8] {
  pixels_of(@bytes[min(frame_size, @bytes.size)..]) + repeated_byte(@gray, max(@end - @start, 0))
}

// Runs are joined as a pen would have drawn them, so only a black one goes on into the next row.
inline fn Writer.add(edit self, gray: u8, end: Int) {
  proved require @end <= end
  claim @end == end, @pixels() == (old self).pixels() + repeated_byte(gray, end - old @end)

  if end == @end { return }
  if gray != @gray or gray != 0 and @end % @width == 0 { @flush() }
  (@gray, @end) = (gray, end)
}

inline fn Writer.flush(edit self) {
  claim @start == @end, @end == old @end, pixels_of(@bytes[frame_size..]) == (old self).pixels()

  proof pixels.adds_run(@bytes[frame_size..], @gray, @end - @start)
  if @start < @end {
    @bytes.push(@gray)
    leb128.put(edit @bytes, u64(@end - @start))
  }

  @start = @end
}

// The number of pixels before a place on the screen.
fn index_at(at: u32, width: u16) -> Int {
  require at % row_step <= width
  claim at % row_step <= width, result == index_of(at, width)

  at / row_step * Int(width) + at % row_step
}

// Returns the new runs, with room for a frame before them. The area has to be on the screen.
pub fn repainted(old_runs: [u8], width: u16, area: Region, gray: u8) -> List<u8> {
  claim result.size >= frame_size and is_whole(result[frame_size..])
  claim every at: Int {
    gray_in(pixels_of(result[frame_size..]), width, at)
      == if spans_have(area.borders, at) { gray } else { gray_in(pixels_of(old_runs), width, at) }
  }

  var borders = List<Int>()
  for at in area.borders { borders.push(index_at(at, width)) }
  proof indexes_never_fall(borders, area, width)

  var out = Writer { width }, at: Size = 0, passed: Size = 0
  spec whole = pixels_of(old_runs)
  while at < old_runs.size {
    // What's written so far is right, and it ends between the last border passed and the next.
    invariant at <= old_runs.size,
      0 <= out.end <= whole.size,
      whole[out.end..] == pixels_of(old_runs[at..])
    invariant is_painted(out.pixels(), whole, borders, gray)
    invariant passed <= borders.size, passed == 0 or borders[passed - 1] <= out.end
    invariant passed == borders.size or out.end <= borders[passed]

    (was, end) = (old_runs[at], out.end + runs.read_length(old_runs, at + 1))
    spec start = out.end
    proof reads_run(old_runs, at, start)
    while borders.get(passed) is some(border) and border <= end {
      invariant start <= out.end <= end, is_painted(out.pixels(), whole, borders, gray)
      invariant passed <= borders.size, passed == 0 or borders[passed - 1] <= out.end
      invariant passed == borders.size or out.end <= borders[passed]

      proof paints_more(out.pixels(), whole, borders, gray, passed, was, border)
      out.add(if passed % 2 == 1 { gray } else { was }, border)
      passed += 1
    }

    proof paints_more(out.pixels(), whole, borders, gray, passed, was, end)
    out.add(if passed % 2 == 1 { gray } else { was }, end)
    at = runs.skip_length(old_runs, at + 1)
  }

  if passed < borders.size { panic("the area is below the screen") }
  out.flush()
  proof painted_by_place(pixels_of(out.bytes[frame_size..]), whole, borders, area, width, gray)
  take out.bytes
}
