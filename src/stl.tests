import random
import ./shapes

fn brick() -> List<Facet> { shapes.box((-1.5, 0.0, 0.1), (2.0, 1e-3, 30.0)) }

test "both forms give the same triangles" {
  expect read(shapes.binary_stl(brick())) == brick()
  expect read(shapes.text_stl(brick())) == brick()
}

test "a binary file may begin with the word solid" {
  var file = shapes.binary_stl(brick())
  file[..6].copy_from("solid ")
  expect read(file) == brick()
  expect read(file[..file.size - 1]) fails :not_stl
}

test "text may have capitals, CR LF, exponents and several solids" {
  solid = "SOLID\r\n\r\nFACET NORMAL 0 0 1\r\nOUTER LOOP\r\n\tVERTEX 1.0E+01 -2e-1 +3.\r\n"
    + "VERTEX 0 0 0\r\nVERTEX 0 1 0\r\nENDLOOP\r\nENDFACET\r\nENDSOLID\r\n"
  facets = read(solid + solid)
  expect facets.size == 2
  expect facets[1][0] == Point { x: 10.0, y: -0.2, z: 3.0 }
}

test "a file that's cut short anywhere is refused" {
  binary = shapes.binary_stl(brick())
  for size in 0..binary.size { expect read(binary[..size]) fails :not_stl }

  text = shapes.text_stl(brick()[..2])
  for size in 0..text.size - "d a test\n".size { expect read(text[..size]) fails _ }
}

test "a bad corner is refused, and the failure says where it is" {
  var facets = brick()
  facets[4][2].y = F32.nan()
  expect read(shapes.binary_stl(facets)) fails :bad_facet(5)

  start = "solid\nfacet\nouter loop\nvertex 0 0 0\n"
  vertex = each("vertex 1 2", "vertex 1 2 3 4", "vertex 1 2 x", "vertex 1 2 1e99")
  expect read(start + vertex) fails :bad_line(5, "three finite numbers")
  expect read(start + "endloop") fails :bad_line(5, "vertex")
}

test "a binary file gives its counted triangles, unless more could follow them" (seed: u32) {
  var rng = random.new(seed)
  (facets, tail) = (brick()[..rng.between(0, 12)], shapes.any_tail(edit rng))
  var file = shapes.binary_stl(facets) + tail
  start = ["", "solid ", "\u{feff}solid "][rng.below(3)]
  file[..start.size].copy_from(start)
  if tail.size < 50 or tail.all(byte => byte == 0) {
    expect read(file) == facets
  } else {
    expect read(file) fails :not_stl
  }
}

fn outcome(file: [u8]) -> Text {
  "{read(file)}" catch e { "{e}" }
}

test "a byte order mark changes nothing that's read from text, nor any message" (seed: u32) {
  var rng = random.new(seed)
  var text = ["", " ", "\r\n\n"][rng.below(3)] + shapes.text_stl(brick()[..rng.below(4)])
  if rng.chance(0.5) { text.truncate(rng.below(text.size)) }
  expect outcome("\u{feff}" + text) == outcome(text)
}
