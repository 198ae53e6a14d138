// Why splicing gaps into the white runs blackens the hollow's pixels, and changes no other.
part of stencil

// Whether the pixel with an index is in one of the first `count` gaps.
spec fn is_in_gaps(hollow: Region, count: Int, width: u16, index: Int) -> Bool {
  if not 0 < count <= hollow.borders.size / 2 { return false }
  index_of(hollow.borders[2 * count - 2], width)
      <= index
      < index_of(hollow.borders[2 * count - 1], width)
    or is_in_gaps(hollow, count - 1, width, index)
}

// Whether some runs have the first `size` pixels of the whole layer, less the first `count` gaps.
spec fn is_cut(runs: [u8], size: Int, whole: [u8], hollow: Region, count: Int, width: u16) -> Bool {
  opaque
  is_whole(runs)
    and pixels_of(runs).size == size
    and size <= whole.size
    and 0 <= count <= hollow.borders.size / 2
    and (every i in 0..count { hollow.borders[2 * i + 1] % row_step <= width })
    and (every index: Int {
      if is_in_gaps(hollow, count, width, index) { 0 <= index < size and whole[index] == white }
    })
    and every index in 0..size {
      pixels_of(runs)[index]
        == if is_in_gaps(hollow, count, width, index) { 0 } else { whole[index] }
    }
}

// And the layer is white from there on to the end of a span.
spec fn is_cut_up_to(
  runs: [u8],
  start: Int,
  end: Int,
  whole: [u8],
  hollow: Region,
  count: Int,
  width: u16,
) -> Bool {
  0 <= start <= end
    and start / row_step == end / row_step
    and end % row_step <= width
    and is_cut(runs, index_of(start, width), whole, hollow, count, width)
    and every index in index_of(start, width)..index_of(end, width) {
      0 <= index < whole.size and whole[index] == white
    }
}

proof fn keeps_pixels(
  runs: [u8],
  longer: [u8],
  more: [u8],
  whole: [u8],
  hollow: Region,
  count: Int,
  width: u16,
) {
  require is_cut(runs, pixels_of(runs).size, whole, hollow, count, width)
  require is_whole(longer),
    pixels_of(longer) == pixels_of(runs) + more,
    pixels_of(longer).size <= whole.size
  require every i in 0..more.size { more[i] == whole[pixels_of(runs).size + i] }
  claim is_cut(longer, pixels_of(longer).size, whole, hollow, count, width)
}

proof fn keeps_white(
  runs: [u8],
  start: Int,
  to: Int,
  end: Int,
  whole: [u8],
  hollow: Region,
  count: Int,
  width: u16,
) {
  require is_cut_up_to(runs, start, end, whole, hollow, count, width), start <= to <= end
  claim is_cut_up_to(runs + run_bytes(white, to - start), to, end, whole, hollow, count, width)

  pixels.adds_run(runs, white, to - start)
  keeps_pixels(
    runs,
    runs + run_bytes(white, to - start),
    repeated_byte(white, to - start),
    whole,
    hollow,
    count,
    width,
  )
}

proof fn cuts_gap(runs: [u8], end: Int, whole: [u8], hollow: Region, count: Int, width: u16) {
  require 0 <= count < hollow.borders.size / 2, hollow.borders[2 * count + 1] <= end
  require is_cut_up_to(runs, hollow.borders[2 * count], end, whole, hollow, count, width)
  claim is_cut_up_to(
    runs + run_bytes(0, hollow.borders[2 * count + 1] - hollow.borders[2 * count]),
    hollow.borders[2 * count + 1],
    end,
    whole,
    hollow,
    count + 1,
    width,
  )

  (start, to) = (Int(hollow.borders[2 * count]), Int(hollow.borders[2 * count + 1]))
  pixels.adds_run(runs, 0, to - start)
}

// Copying the old runs from one byte to another keeps their pixels.
proof fn copies(all: [u8], from: Int, to: Int, runs: [u8], hollow: Region, count: Int, width: u16) {
  require 0 <= from <= to <= all.size, is_whole(all[..from]), is_whole(all[..to])
  require is_cut(runs, pixels_of(all[..from]).size, pixels_of(all), hollow, count, width)
  claim is_cut(
    runs + all[from..to],
    pixels_of(all[..to]).size,
    pixels_of(all),
    hollow,
    count,
    width,
  )

  pixels.runs_join(all[..from], all[from..to])
  pixels.runs_join(all[..to], all[to..])
  pixels.runs_join(runs, all[from..to])
  keeps_pixels(
    runs,
    runs + all[from..to],
    pixels_of(all[from..to]),
    pixels_of(all),
    hollow,
    count,
    width,
  )
}

proof fn copies_to_run(
  layer: Stencil,
  run: WideRun,
  runs: [u8],
  copied: Int,
  hollow: Region,
  count: Int,
) {
  require is_white_run(layer.runs(), layer.width, run.at - frame_size, run.span.start, run.span.end)
  require frame_size <= copied <= run.at <= layer.bytes.size,
    is_whole(layer.bytes[frame_size..copied])
  require is_cut(
    runs,
    pixels_of(layer.bytes[frame_size..copied]).size,
    pixels_of(layer.runs()),
    hollow,
    count,
    layer.width,
  )
  claim is_cut_up_to(
    runs + layer.bytes[copied..run.at],
    run.span.start,
    run.span.end,
    pixels_of(layer.runs()),
    hollow,
    count,
    layer.width,
  )
  claim {
    end = run.at + run_bytes(white, run.span.end - run.span.start).size
    end <= layer.bytes.size
      and is_whole(layer.bytes[frame_size..end])
      and pixels_of(layer.bytes[frame_size..end]).size == index_of(run.span.end, layer.width)
  }

  (all, from, to, length) =
    (layer.runs(), copied - frame_size, run.at - frame_size, run.span.end - run.span.start)
  end = to + run_bytes(white, length).size
  copies(all, from, to, runs, hollow, count, layer.width)
  pixels.adds_run(all[..to], white, length)
  pixels.runs_join(all[..end], all[end..])
}

proof fn copies_the_rest(layer: Stencil, runs: [u8], copied: Int, hollow: Region) {
  require is_whole(layer.runs()),
    frame_size <= copied <= layer.bytes.size,
    is_whole(layer.bytes[frame_size..copied])
  require is_cut(
    runs,
    pixels_of(layer.bytes[frame_size..copied]).size,
    pixels_of(layer.runs()),
    hollow,
    hollow.borders.size / 2,
    layer.width,
  )
  claim is_whole(runs + layer.bytes[copied..]),
    pixels_of(runs + layer.bytes[copied..]).size == pixels_of(layer.runs()).size
  claim every at: Int {
    gray = gray_in(pixels_of(runs + layer.bytes[copied..]), layer.width, at)
    if spans_have(hollow.borders, at) {
      gray == 0 and layer.gray(at) == white
    } else {
      gray == layer.gray(at)
    }
  } by {
    gaps_by_place(hollow, hollow.borders.size / 2, layer.width, at)
  }

  (all, from) = (layer.runs(), copied - frame_size)
  copies(all, from, all.size, runs, hollow, hollow.borders.size / 2, layer.width)
}

proof fn gaps_by_place(hollow: Region, count: Int, width: u16, at: Int) {
  require 0 <= count <= hollow.borders.size / 2,
    every i in 0..count { hollow.borders[2 * i + 1] % row_step <= width }
  claim (any i in 0..count { hollow.borders[2 * i] <= at < hollow.borders[2 * i + 1] })
    == (at >= 0 and at % row_step < width and is_in_gaps(hollow, count, width, index_of(at, width)))

  if count > 0 { gaps_by_place(hollow, count - 1, width, at) }
}
