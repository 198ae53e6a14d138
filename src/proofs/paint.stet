// Why painting by the pixels' indexes changes just the area's pixels.
part of paint

// Whether the borders are an area's, as indexes of pixels.
spec fn are_indexes_of(borders: [Int], area: Region, width: u16) -> Bool {
  borders.size == area.borders.size and every i, border in area.borders {
    border % row_step <= width and borders[i] == index_of(border, width)
  }
}

spec fn never_fall(borders: [Int]) -> Bool {
  every j in 0..borders.size {
    every i in 0..j { borders[i] <= borders[j] }
  }
}

spec fn is_inside(borders: [Int], index: Int) -> Bool {
  opaque
  any i in 0..borders.size / 2 { borders[2 * i] <= index < borders[2 * i + 1] }
}

// Whether some pixels are the first ones of a layer, but for being gray inside the borders.
spec fn is_painted(done: [u8], whole: [u8], borders: [Int], gray: u8) -> Bool {
  opaque
  done.size <= whole.size and every index in 0..done.size {
    done[index] == if is_inside(borders, index) { gray } else { whole[index] }
  }
}

proof fn indexes_never_fall(borders: [Int], area: Region, width: u16) {
  require are_indexes_of(borders, area, width)
  claim every border in borders { border >= 0 }
  claim every j in 0..borders.size {
    every i in 0..j { borders[i] <= borders[j] }
  }
}

// The pixels up to `end` have one old gray, and are all between the same two borders.
proof fn paints_more(
  done: [u8],
  whole: [u8],
  borders: [Int],
  gray: u8,
  passed: Int,
  was: u8,
  end: Int,
) {
  require is_painted(done, whole, borders, gray), done.size <= end <= whole.size
  require never_fall(borders), borders.size % 2 == 0, 0 <= passed <= borders.size
  require passed == 0 or borders[passed - 1] <= done.size
  require passed == borders.size or end <= borders[passed]
  require every index in done.size..end { whole[index] == was }
  claim is_painted(
    done + repeated_byte(if passed % 2 == 1 { gray } else { was }, end - done.size),
    whole,
    borders,
    gray,
  )
}

proof fn painted_by_place(
  done: [u8],
  whole: [u8],
  borders: [Int],
  area: Region,
  width: u16,
  gray: u8,
) {
  require are_indexes_of(borders, area, width),
    is_painted(done, whole, borders, gray),
    done.size == whole.size
  require every border in borders { 0 <= border <= whole.size }
  claim every at: Int {
    gray_in(done, width, at)
      == if spans_have(area.borders, at) { gray } else { gray_in(whole, width, at) }
  }
}

// The run at `at` has the next of a layer's pixels, once `count` have been read.
proof fn reads_run(all: [u8], at: Int, count: Int) {
  require 0 <= at < all.size,
    0 <= count <= pixels_of(all).size,
    pixels_of(all)[count..] == pixels_of(all[at..])
  claim count + length_at(all, at + 1) <= pixels_of(all).size
  claim every index in count..count + length_at(all, at + 1) { pixels_of(all)[index] == all[at] }
  claim pixels_of(all)[count + length_at(all, at + 1)..]
    == pixels_of(all[min(length_end(all, at + 1), all.size)..])

  pixels.length_moves(all, at, 1)
}
