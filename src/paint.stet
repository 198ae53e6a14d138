// Writes a layer's runs again, with some of its pixels changed to one gray.
import leb128
import ./mask_file { frame_size }
import ./region { Region, row_step }
import ./runs

// The pixels from `start` up to `end` are a run that's still to be put in the bytes.
type Writer {
  width: u16,
  bytes: List<u8> = List.filled(frame_size, 0),
  gray: u8 = 0,
  start: Int = 0,
  end: Int = 0,
}

// Runs are joined as a pen would have drawn them, so only a black one goes on into the next row.
inline fn Writer.add(edit self, gray: u8, end: Int) {
  if gray != @gray or gray != 0 and @end % @width == 0 { @flush() }
  (@gray, @end) = (gray, end)
}

inline fn Writer.flush(edit self) {
  if @start < @end {
    @bytes.push(@gray)
    leb128.put(edit @bytes, u64(@end - @start))
  }

  @start = @end
}

// The number of pixels before a place on the screen.
fn index_at(at: u32, width: u16) -> Int {
  require at % row_step <= width

  at / row_step * Int(width) + at % row_step
}

// Returns the new runs, with room for a frame before them. The area has to be on the screen.
pub fn repainted(old_runs: [u8], width: u16, area: Region, gray: u8) -> List<u8> {
  borders = area.borders.map(at => index_at(at, width))
  var out = Writer { width }, at: Size = 0, passed: Size = 0
  out.bytes.reserve(old_runs.size + 8 * area.size())
  while at < old_runs.size {
    end = out.end + runs.read_length(old_runs, at + 1)
    while borders.get(passed) is some(border) and border <= end {
      if out.end < border {
        out.add(if passed % 2 == 1 { gray } else { old_runs[at] }, border)
      }

      passed += 1
    }

    if out.end < end {
      out.add(if passed % 2 == 1 { gray } else { old_runs[at] }, end)
    }

    at = runs.skip_length(old_runs, at + 1)
  }

  if passed < borders.size { panic("the area is below the screen") }
  out.flush()
  take out.bytes
}
