// A layer on its way to the mask file. It's encoded as it's drawn, and its lit and white pixels are
// noted at the same time, so that no later step has to read its runs.
import ./mask { white }
import ./mask_file
import ./region { Region }

pub data Stencil {
  bytes: List<u8>,  // Room for a frame, and then the runs.
  exposure: Int,    // The sum of every pixel's gray.
  lit: Region,
  // A gray pixel has some of the outside in it, so only white ones are solid. These two are left
  // empty unless the layer is to be hollowed.
  solid: Frozen<Region> = Frozen.of(Region {}),
  solid_runs: List<Int> = [],  // Where each solid span's run is in `bytes`.
}

// Each span of the cavity has to lie within a solid span, with some of that on both sides.
pub fn Stencil.remove(edit self, cavity: Region) {
  if cavity.size() == 0 { return }

  var bytes = List.filled(@bytes.size + 3 * 4 * cavity.size() + 8, u8(0)), size = 0, copied = 0
  var next = 0, outer = 0, removed = 0
  while next < cavity.size() {
    outer = @solid.first_past(cavity.span(next).start, outer)
    span = @solid.span(outer)
    kept = @bytes[copied..@solid_runs[outer]]
    bytes[size..size + kept.size].copy_from(kept)

    // The old run is written again only to learn its size.
    size += kept.size
    copied += kept.size + mask_file.put_run(edit bytes[..], size, white, span.end - span.start)

    var start = span.start
    while cavity.starts_before(next, span.end) {
      hole = cavity.span(next)
      size += mask_file.put_run(edit bytes[..], size, white, hole.start - start)
      size += mask_file.put_run(edit bytes[..], size, 0, hole.end - hole.start)
      removed += hole.end - hole.start
      (start, next) = (hole.end, next + 1)
    }

    size += mask_file.put_run(edit bytes[..], size, white, span.end - start)
  }

  bytes.truncate(size)
  bytes.extend(@bytes[copied..])
  self = Stencil { bytes, exposure: @exposure - removed * white, lit: @lit.without(cavity) }
}
