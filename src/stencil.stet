// A layer on its way to the mask file. It's encoded as it's drawn, and its lit and white pixels are
// noted at the same time, so that hollowing and the search for islands needn't read its runs.
part proofs/stencil

import ./mask { white }
import ./mask_file { frame_size }
import ./paint
import ./pixels { gray_in, index_of, is_white_run, is_whole, pixels_of, run_bytes }
import ./region { Region, Span, row_step, spans_have }
import ./runs { exposure_from }

pub type Stencil {
  pub readonly width: u16,
  pub readonly bytes: List<u8>,  // Room for a frame, and then the runs.
  pub readonly lit: Region,
  // A gray pixel has some of the outside in it, so only white ones are solid. These two are for
  // hollowing, and are empty unless that's still to come.
  pub readonly solid: Frozen<Region>,
  wide_runs: List<WideRun>,
  // What hollowing took out. It's kept even where those pixels have been painted since.
  pub readonly hollow: Region = Region([]),
}
  claim @bytes.size >= frame_size
    and are_notes_true(@bytes[frame_size..], @width, @lit, @solid.value, @wide_runs)

// Whether the lit pixels are just those above black, and the solid ones and the wide runs are
// white.
pub spec fn are_notes_true(
  runs: [u8],
  width: u16,
  lit: Region,
  solid: Region,
  wide: [WideRun],
) -> Bool {
  is_whole(runs)
    and (every at: Int {
      spans_have(lit.borders, at) == (gray_in(pixels_of(runs), width, at) > 0)
    })
    and (every at: Int {
      if spans_have(solid.borders, at) { gray_in(pixels_of(runs), width, at) == white }
    })
    and every run in wide {
      is_white_run(runs, width, run.at - frame_size, run.span.start, run.span.end)
    }
}

pub fn Stencil.new(
  width: u16,
  take bytes: List<u8>,
  take lit: Region,
  take solid: Region,
  take wide_runs: List<WideRun>,
) -> Stencil {
  proved require bytes.size >= frame_size
    and are_notes_true(bytes[frame_size..], width, lit, solid, wide_runs)
  claim result.width == width, result.bytes == old bytes

  Stencil { width, bytes, lit, solid: Frozen.of(solid), wide_runs }
}

// A solid span that's wide enough for a hollow, and where its run is in the bytes.
pub data WideRun { span: Span, at: Int }

pub spec fn Stencil.runs(self) -> [u8] { @bytes[min(frame_size, @bytes.size)..] }

// The sum of every pixel's gray.
pub fn Stencil.exposure(self) -> Int {
  claim result == exposure_from(@runs(), 0)

  runs.exposure(@bytes[frame_size..])
}

// The layer as it's written in the mask file.
pub fn Stencil.framed(take self) -> List<u8> {
  claim result.size == (old self).bytes.size, result[frame_size..] == (old self).runs()

  Stencil { bytes, .. } = take self
  mask_file.framed(bytes)
}

// A pixel's gray, as the bytes have it.
pub spec fn Stencil.gray(self, at: Int) -> Int { gray_in(pixels_of(@runs()), @width, at) }

// Makes a hollow black, and remembers it. Each of its spans has to lie within a wide run, with some
// of that on both sides.
//
// `paint` would give the same pixels, but it decodes every run, which makes a hollow print take
// about a seventh longer. This writes only the wide runs again, and copies the bytes between them.
pub fn Stencil.hollow_out(edit self, hollow: Region) {
  claim @width == old @width, pixels_of(@runs()).size == pixels_of((old self).runs()).size
  claim every at: Int {
    @gray(at) == if spans_have(hollow.borders, at) { 0 } else { (old self).gray(at) }
  }

  if hollow.size() == 0 { return }

  var bytes = List.filled(@bytes.size + 3 * 4 * hollow.size() + 8, u8(0))
  var size: Size = frame_size, copied: Size = frame_size, next: Size = 0
  spec whole = pixels_of(@runs())
  for run in @wide_runs {
    // The new bytes have the same pixels as the old ones up to `copied`, less the gaps so far.
    invariant copied <= @bytes.size,
      is_cut(
        bytes[frame_size..size],
        pixels_of(@bytes[frame_size..copied]).size,
        whole,
        hollow,
        next,
        @width,
      )

    WideRun { span, at } = run
    if not hollow.starts_before(next, span.end) { continue }
    kept = @bytes[copied..at]
    spec before = bytes[frame_size..size]
    bytes[size..size + kept.size].copy_from(kept)
    size += kept.size
    prove bytes[frame_size..size] == before + kept
    proof copies_to_run(self, run, before, copied, hollow, next)

    // The old run is written again only to learn its size.
    copied = at + mask_file.put_run(edit bytes[..], size, white, span.end - span.start)
    (size, next) =
      put_gaps(edit bytes[..], size, span, hollow, next, proof_only(whole), proof_only(@width))
  }

  if next < hollow.size() { panic("a hollow is outside every wide run") }
  spec before = bytes[frame_size..size]
  bytes.truncate(size)
  bytes.extend(@bytes[copied..])
  prove bytes[frame_size..] == before + @bytes[copied..]
  proof copies_the_rest(self, before, copied, hollow)
  self = Stencil(@width, bytes, @lit.without(hollow), Region([]), [])
  @hollow = hollow
}

// Sets an area of the screen to one gray, whatever was there.
pub fn Stencil.paint(edit self, area: Region, gray: u8) {
  claim every at: Int {
    @gray(at) == if spans_have(area.borders, at) { gray } else { (old self).gray(at) }
  }

  claim @hollow == old @hollow

  if area.size() == 0 { return }

  bytes = paint.repainted(@bytes[frame_size..], @width, area, gray)
  lit = if gray == 0 { @lit.difference(area) } else { @lit.union(area) }
  hollow = replace(edit @hollow, Region([]))
  self = Stencil(@width, bytes, lit, Region([]), [])
  @hollow = hollow
}

// Writes a white span with a gap for each of the hollow's spans in it, from the one at `first` on.
// Returns the new size, and the next of those spans.
inline fn put_gaps(
  edit bytes: [u8],
  start_size: Size,
  span: Span,
  hollow: Region,
  first: Size,
  whole: ProofOnly<[u8]>,
  width: ProofOnly<u16>,
) -> (Size, Size) {
  proved require frame_size <= start_size <= bytes.size, first <= hollow.size()
  claim frame_size <= result.0 <= bytes.size, result.1 <= hollow.size()
  claim if is_cut_up_to(
    (old bytes)[frame_size..start_size],
    span.start,
    span.end,
    whole,
    hollow,
    first,
    width,
  ) {
    is_cut_up_to(bytes[frame_size..result.0], span.end, span.end, whole, hollow, result.1, width)
  }

  var size = start_size, start = span.start, next = first
  spec was_cut = is_cut_up_to(bytes[frame_size..size], start, span.end, whole, hollow, next, width)
  while hollow.starts_before(next, span.end) {
    gap = hollow.span(next)
    if gap.start < start or gap.end > span.end { panic("a hollow sticks out of its wide run") }
    proof if was_cut {
      keeps_white(bytes[frame_size..size], start, gap.start, span.end, whole, hollow, next, width)
      cuts_gap(
        bytes[frame_size..size] + run_bytes(white, gap.start - start),
        span.end,
        whole,
        hollow,
        next,
        width,
      )
    }

    size = add_run(edit bytes, size, white, gap.start - start)
    size = add_run(edit bytes, size, 0, gap.end - gap.start)
    (start, next) = (gap.end, next + 1)
  }

  proof if was_cut {
    keeps_white(bytes[frame_size..size], start, span.end, span.end, whole, hollow, next, width)
  }

  (add_run(edit bytes, size, white, span.end - start), next)
}

// Returns the new size.
pub inline fn add_run(edit bytes: [u8], size: Size, gray: u8, length: u32) -> Size {
  proved require frame_size <= size
  claim size <= result <= bytes.size
  claim bytes[frame_size..result] == (old bytes)[frame_size..size] + run_bytes(gray, length)

  end = size + mask_file.put_run(edit bytes, size, gray, length)
  end
}
