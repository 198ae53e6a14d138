// Reads the triangles of an STL file, in either its binary or its text form.

must not panic

pub data Point { x: F32, y: F32, z: F32 }

// The corners go counterclockwise, seen from outside the solid. The file's normals are ignored.
pub type Facet = [Point; 3]

pub type Error =
  | not_stl
  | bad_facet(number: Int)
  | bad_line(number: Int, expected: Text)
  | unfinished

pub Error is Shown {
  fn text(self) -> Text {
    match self {
      :not_stl => "it isn't an STL file, or it has the wrong length"
      :bad_facet(number) => "triangle {number} has a corner that isn't a finite number"
      :bad_line(number, expected) => "line {number}: expected {expected}"
      :unfinished => "it ends before endsolid"
    }
  }
}

pub const header_size = 84
pub const facet_size = 50

const byte_order_mark = "\u{feff}"

pub fn read(file: [u8]) -> List<Facet> fails Error {
  // A binary file may begin with "solid" too, so its length is asked first.
  if binary_count(file, file.size, end => is_padding(file[end..])) is some(count) {
    return read_binary(file[header_size..binary_size(count)])
  }

  text = file.strip_prefix(byte_order_mark) else file
  if not text.trim_start().starts_with_no_case_ascii("solid") or text.has(0) { fail :not_stl }
  read_text(text)
}

// Returns a binary file's number of facets, given its first bytes and its size, or none if it isn't
// one. What follows the counted facets has to be too short for another, or else be padding.
// `is_padding_from` is asked about the file's bytes from an offset on.
pub fn binary_count<E>(start: [u8], size: Size, is_padding_from: fn(Size) -> Bool fails E) -> u32?
    fails E {
  claim if succeeds and result is not none { start.size >= header_size }
  claim if succeeds and result is some(count) { binary_size(count) <= size }

  count = try start.le32(header_size - 4)
  end = binary_size(count)
  if size < end { return none }
  if size - end < facet_size or is_padding_from(end) { count } else { none }
}

// Where the counted facets end.
fn binary_size(count: u32) -> Size { header_size + facet_size * Int(count) }

pub fn is_padding(bytes: [u8]) -> Bool { bytes.all(byte => byte == 0) }

pub fn read_binary(records: [u8]) -> List<Facet> fails Error {
  List.filled_by(records.size / facet_size, index => {
    facet_in(records, index * facet_size) else fail Error.bad_facet(index + 1)
  })
}

fn facet_in(records: [u8], at: Size) -> Facet? {
  [try point_in(records, at + 12), try point_in(records, at + 24), try point_in(records, at + 36)]
}

fn point_in(records: [u8], at: Int) -> Point? {
  require 0 <= at <= 1 << 60

  finite_point(
    F32.from_bits(try records.le32(at)),
    F32.from_bits(try records.le32(at + 4)),
    F32.from_bits(try records.le32(at + 8)),
  )
}

fn finite_point(x: F32, y: F32, z: F32) -> Point? {
  if x.is_finite() and y.is_finite() and z.is_finite() { Point { x, y, z } } else { none }
}

// The lines of the text form, each with the word that starts it.
table Line  | keyword: Str {
  solid     | "solid"
  facet     | "facet"
  outer     | "outer"
  vertex    | "vertex"
  end_loop  | "endloop"
  end_facet | "endfacet"
}

// A file may hold several solids, one after another.
fn read_text(file: [u8]) -> List<Facet> fails Error {
  var facets = List<Facet>(), corners = List<Point>(), expected = Line.solid
  for index, line in file.lines() {
    var words = line.words()
    keyword = words.next() else continue
    if expected is :facet and keyword.equals_no_case_ascii("endsolid") {
      expected = :solid
      continue
    }

    if not keyword.equals_no_case_ascii(expected.keyword) {
      fail :bad_line(index + 1, expected.keyword)
    }

    if expected is :vertex {
      corners.push(point_of(edit words) else fail :bad_line(index + 1, "three finite numbers"))
      [a, b, c] = corners else continue
      facets.push([a, b, c])
      corners.clear()
    }

    expected = line_after(expected)
  }

  if expected is not :solid { fail :unfinished }
  facets
}

table line_after(line: Line) -> Line {
  :solid     => :facet
  :facet     => :outer
  :outer     => :vertex
  :vertex    => :end_loop
  :end_loop  => :end_facet
  :end_facet => :facet
}

fn point_of(edit words: ByteWordParts) -> Point? {
  x = try words.next()?.to_f32()
  y = try words.next()?.to_f32()
  z = try words.next()?.to_f32()
  if words.next() is none { finite_point(x, y, z) } else { none }
}
