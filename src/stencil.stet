// A layer on its way to the mask file. It's encoded as it's drawn, and its lit and white pixels are
// noted at the same time, so that hollowing and the search for islands needn't read its runs.
import ./mask { white }
import ./mask_file
import ./region { Region, Span }
import ./runs { exposure_from }

pub data Stencil {
  bytes: List<u8>,  // Room for a frame, and then the runs.
  lit: Region,
  // A gray pixel has some of the outside in it, so only white ones are solid. These two are left
  // empty unless the layer is to be hollowed.
  solid: Frozen<Region> = Frozen.of(Region([])),
  wide_runs: List<WideRun> = [],
}

// A solid span that's wide enough for a cavity, and where its run is in the bytes.
pub data WideRun { span: Span, at: Int }

pub spec fn Stencil.runs(self) -> [u8] { @bytes[min(mask_file.frame_size, @bytes.size)..] }

// The sum of every pixel's gray.
pub fn Stencil.exposure(self) -> Int {
  claim result == exposure_from(@runs(), 0)

  runs.exposure(@bytes[mask_file.frame_size..])
}

// Each span of the cavity has to lie within a wide run, with some of that on both sides.
pub fn Stencil.remove(edit self, cavity: Region) {
  if cavity.size() == 0 { return }

  var bytes = List.filled(@bytes.size + 3 * 4 * cavity.size() + 8, u8(0)), size = 0, copied = 0
  var next = 0
  for WideRun { span, at } in @wide_runs {
    if not cavity.starts_before(next, span.end) { continue }
    kept = @bytes[copied..at]
    bytes[size..size + kept.size].copy_from(kept)

    // The old run is written again only to learn its size.
    size += kept.size
    copied += kept.size + mask_file.put_run(edit bytes[..], size, white, span.end - span.start)

    var start = span.start
    while cavity.starts_before(next, span.end) {
      hole = cavity.span(next)
      size += mask_file.put_run(edit bytes[..], size, white, hole.start - start)
      size += mask_file.put_run(edit bytes[..], size, 0, hole.end - hole.start)
      (start, next) = (hole.end, next + 1)
    }

    size += mask_file.put_run(edit bytes[..], size, white, span.end - start)
  }

  if next < cavity.size() { panic("a cavity is outside every wide run") }
  bytes.truncate(size)
  bytes.extend(@bytes[copied..])
  self = Stencil { bytes, lit: @lit.without(cavity) }
}
