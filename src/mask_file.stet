// The file that holds a print's masks. Numbers are little-endian.
//
// The header:
//   8 bytes   "RESINRL1"
//   2 + 2     the screen's width and height in pixels
//   4 + 4     a pixel's width and height in nanometers
//   4 + 4     a layer's height in nanometers, and the number of layers
//   4         the CRC-32 of those 28 bytes
//
// Then each layer, from the plate up:
//   8 + 4     the size of its runs in bytes, and their CRC-32
//   the runs  each a gray in one byte and a length in LEB128. They cover the whole screen row by
//             row from the top left, and a run may go on into the next row.
import crc
import leb128
import ./mask { Mask }
import ./pixels { run_bytes }
import ./printer { Length, Millimeters, Pixel, Printer, Screen, Side }
import ./rows { Rows }

const signature = "RESINRL1"
pub const header_size = 32
pub const frame_size = 12

pub data Header { machine: Printer, layer_count: u32 }

pub fn encode_header(header: Header) -> List<u8> {
  Printer { screen, pixel, layer } = header.machine
  var bytes = copy signature.bytes
  bytes.put_le16(screen.width)
  bytes.put_le16(screen.height)
  for length in [pixel.x, pixel.y, layer] { bytes.put_le32(u32(length.units)) }
  bytes.put_le32(header.layer_count)
  bytes.put_le32(crc.crc32(0, bytes))
  bytes
}

pub fn decode_header(bytes: [u8]) -> Header? {
  claim never panics

  if bytes.size != header_size or not bytes.starts_with(signature) { return none }
  if bytes.load_le32(28) != crc.crc32(0, bytes[..28]) { return none }
  screen = Screen {
    width: try Side.of(bytes.load_le16(8)),
    height: try Side.of(bytes.load_le16(10)),
  }

  pixel = Pixel { x: try length_of(bytes.load_le32(12)), y: try length_of(bytes.load_le32(16)) }
  layer = try length_of(bytes.load_le32(20))
  Header { machine: Printer { screen, pixel, layer }, layer_count: bytes.load_le32(24) }
}

fn length_of(nanometers: u32) -> Length? { Length.of(Millimeters.units(nanometers)) }

// Takes a layer's runs, with room before them for their frame, and fills that in.
pub fn framed(take bytes: List<u8>) -> List<u8> {
  claim result.size == (old bytes).size and result[frame_size..] == (old bytes)[frame_size..]

  bytes.store_le64(0, u64(bytes.size - frame_size))
  bytes.store_le32(8, crc.crc32(0, bytes[frame_size..]))
  bytes
}

// Returns a run's bytes, from the lowest up, and how many there are. That's 0, and only the gray is
// right, unless the length takes one byte or two.
pub inline fn short_run(gray: u32, length: u32) -> (u32, u32) {
  claim if gray < 256 { is_code_of(result.0, result.1, u8(gray), length) }

  (low, high) = (length & 127, (length >> 7) & 127)
  code = gray | (low << 8) | (if high > 0 { (high << 16) | (1 << 15) } else { 0 })
  (code, if length -% 1 >= (1 << 14) - 1 { 0 } else if high > 0 { 3 } else { 2 })
}

pub spec fn is_code_of(code: u32, size: Int, gray: u8, length: Int) -> Bool {
  code % 256 == gray and match size {
    2 => 0 < length < 128 and code / 256 % 256 == length
    3 => 128 <= length < 1 << 14
      and code / 256 % 256 == 128 + length % 128
      and code / 65536 % 256 == length / 128
    else => size == 0
  }
}

pub inline fn put_code(edit bytes: [u8], at: Size, code: u32) {
  claim at + 4 <= bytes.size and bytes[..at] == (old bytes)[..at] and bytes[at] == code % 256
  claim every size in 2..4 {
    every gray: u8, length: u32 {
      if is_code_of(code, size, gray, length) { bytes[at..at + size] == run_bytes(gray, length) }
    }
  }

  bytes.store_le32(at, code)
}

// Returns the run's size. It may overwrite up to eight bytes, whatever that is.
pub inline fn put_run(edit bytes: [u8], at: Size, gray: u8, length: u32) -> Int {
  claim 0 <= result <= bytes.size - at
    and bytes[..at + result] == (old bytes)[..at] + run_bytes(gray, length)

  (code, short_size) = short_run(gray, length)
  put_code(edit bytes, at, code)
  if short_size > 0 { return short_size }

  if length == 0 { return 0 }
  var left = length, size = 2
  while left > 127 {
    invariant bytes[..at + size - 1] + leb128.encoding(left)
      == (old bytes)[..at] + run_bytes(gray, length)

    bytes[at + size - 1] = u8(left & 127) | 128
    (left, size) = (left >> 7, size + 1)
  }

  bytes[at + size - 1] = u8(left)
  size
}

// Returns the size of the layer that starts with these bytes, including its frame.
pub fn layer_size(frame: [u8]) -> Size? {
  claim never panics

  Size.of(frame_size + try Size.of(try Int.of(try frame.le64(0))))
}

// Returns none unless the bytes are one whole, undamaged layer.
pub fn decode_layer(bytes: [u8], screen: Screen) -> Mask? {
  claim never panics

  if layer_size(bytes) != bytes.size { return none }
  runs = bytes[frame_size..]
  if bytes.le32(8) != crc.crc32(0, runs) { return none }

  var layer: Mask = Rows.new(), at = 0, x = 0, unread = Int(screen.width) * screen.height
  while runs.get(at) is some(gray) {
    at += 1
    var length = try Int.of(try leb128.read(runs, edit at))
    if not 0 < length <= unread { return none }
    unread -= length
    while x + length >= screen.width {
      mask.add_run(edit layer, x, screen.width, gray)
      layer.end_row()
      length -= screen.width - x
      x = 0
    }

    mask.add_run(edit layer, x, x + length, gray)
    x += length
  }

  if unread == 0 { layer } else { none }
}
