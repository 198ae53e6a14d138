import ./grids

const small = Screen { width: 4, height: 3 }

// Gives any runs a correct frame, so that the checksum isn't what refuses them.
fn with_frame(runs: [u8]) -> List<u8> {
  concat([u64(runs.size).le_bytes(), crc.crc32(0, runs).le_bytes(), runs])
}

fn encoded(grid: grids.Grid) -> List<u8> { framed(grids.stencil_of(grid).bytes) }

test "a layer, worked by hand" {
  expect encoded([[0, 9, 255, 255], [0, 0, 0, 0], [0, 7, 0, 0]])
    == with_frame([0, 1, 9, 1, 255, 2, 0, 5, 7, 1, 0, 2])
  expect encoded([List.filled(300, u8(0))]) == with_frame([0, 0xac, 0x02])
}

table Shade | gray: u8 {
  black     | 0
  faint     | 1
  white     | 255
}

test "decoding undoes encoding" (shades: [[Shade; 4]; 3]) {
  grid = shades.map(row => row.map(shade => shade.gray))
  expect decode_layer(encoded(grid), small) == grids.mask_of(grid)
}

test "a header reads back, unless any bit is damaged" (header: Header, bit: u8) {
  var bytes = encode_header(header)
  expect decode_header(bytes) == header
  bytes[bit / 8] ^= u8(1) << (bit % 8)
  expect decode_header(bytes) is none
}

test "a lit run may go on into later rows" {
  expect decode_layer(with_frame([0, 3, 5, 6, 0, 3]), small)
    == grids.mask_of([[0, 0, 0, 5], [5, 5, 5, 5], [5, 0, 0, 0]])
}

test "runs that don't cover the screen exactly are refused" {
  expect decode_layer(with_frame([5, 11]), small) is none
  expect decode_layer(with_frame([5, 13]), small) is none
  expect decode_layer(with_frame([5, 12, 5]), small) is none
  expect decode_layer(with_frame([5, 0, 5, 12]), small) is none
  expect decode_layer(with_frame([5, 255, 255, 255, 255, 255, 255, 255, 255, 255, 1]), small)
    is none
}

test "any runs are either refused or fill the screen" (runs: List<u8>) {
  expect (decode_layer(with_frame(runs), small)?.height() else 3) == 3
}

test "a layer that's cut short or has a damaged byte is refused" {
  bytes = with_frame([0, 3, 5, 6, 0, 3])
  for at in 0..bytes.size {
    var damaged = copy bytes
    damaged[at] ^= 1
    expect decode_layer(damaged, small) is none and decode_layer(bytes[..at], small) is none
  }
}
