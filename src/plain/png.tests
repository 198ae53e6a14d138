// Writes a PNG with a palette. Its compression only looks for runs, which is all that masks have.
import crc
import cursor/low_bits

pub type Color = [u8; 3]

// `pixels` has an index into the palette for each pixel, row by row.
pub fn encode(pixels: [u8], width: Size, palette: [Color]) -> List<u8> {
  require width > 0, pixels.size > 0, pixels.size % width == 0, palette.size <= 256

  var file: List<u8> = [0x89, 'P', 'N', 'G', '\r', '\n', 0x1a, '\n']
  eight_bit_palette: [u8; 5] = [8, 3, 0, 0, 0]
  put_chunk(edit file, "IHDR", concat([
    u32(width).be_bytes(),
    u32(pixels.size / width).be_bytes(),
    eight_bit_palette,
  ]))
  put_chunk(edit file, "PLTE", palette.flat_map(color => color.list()))

  // A chunk's size has only 31 bits.
  for part in compress(pixels, width).chunks(1 << 30) { put_chunk(edit file, "IDAT", part) }
  put_chunk(edit file, "IEND", [])
  file
}

fn put_chunk(edit file: List<u8>, name: Str, body: [u8]) {
  file.put_be32(u32(body.size))
  file.extend(name)
  file.extend(body)
  file.put_be32(crc.crc32(crc.crc32(0, name), body))
}

// Returns a zlib stream of one block, with the fixed codes of RFC 1951, section 3.2.6.
fn compress(pixels: [u8], width: Size) -> List<u8> {
  require width > 0

  var bits = low_bits.Writer.append_to([0x78, 0x01]), checksum = Adler {}
  bits.put(0b011, 3)
  for row in pixels.chunks(width) {
    put_run(edit bits, edit checksum, 0, 1)  // The row has no filter.
    var at = 0
    while at < row.size {
      length = run_length(row[at..])
      put_run(edit bits, edit checksum, row[at], length)
      at += length
    }
  }

  put_symbol(edit bits, end_of_block)
  var stream = bits.finish()
  stream.put_be32(u32((checksum.high << 16) | checksum.low))
  stream
}

fn run_length(bytes: [u8]) -> Int {
  require bytes.size > 0

  repeated = u64(bytes[0]) * 0x0101_0101_0101_0101
  var length = 1
  while bytes.le64(length) == repeated { length += 8 }
  while bytes.get(length) == bytes[0] { length += 1 }
  length
}

const end_of_block = 256
const min_match = 3
const max_match = 258

// A run is its first byte, and then copies of the byte before.
fn put_run(edit bits: low_bits.Writer, edit checksum: Adler, byte: u8, length: Int) {
  checksum.add_run(byte, length)
  put_symbol(edit bits, byte)
  var left = length - 1
  while left >= min_match {
    copied = min(left, max_match)
    put_match(edit bits, copied)
    left -= copied
  }

  for _ in 0..left { put_symbol(edit bits, byte) }
}

fn put_match(edit bits: low_bits.Writer, length: Int) {
  if length == max_match {
    put_symbol(edit bits, 285)
  } else {
    // After the first eight lengths, each four symbols take one more extra bit.
    above_min = length - min_match
    extra_bits = max(u64(above_min).bit_width() - 3, 0)
    put_symbol(edit bits, 257 + 4 * extra_bits + (above_min >> extra_bits))
    bits.put(above_min & ((1 << extra_bits) - 1), extra_bits)
  }

  bits.put(0, 5)  // A distance of one.
}

const codes: List<(Int, Int)> = List.filled_by(286, symbol => code_of(symbol))

fn put_symbol(edit bits: low_bits.Writer, symbol: Int) {
  (code, width) = codes[symbol]
  bits.put(code, width)
}

// Returns a symbol's bits, with the first one lowest, and how many there are.
fn code_of(symbol: Int) -> (Int, Int) {
  (code, width) = match symbol {
    0..=143 => (0x30 + symbol, 8)
    144..=255 => (0x190 + symbol - 144, 9)
    256..=279 => (symbol - 256, 7)
    else => (0xc0 + symbol - 280, 8)
  }

  var reversed = 0
  for bit in 0..width { reversed = reversed * 2 + ((code >> bit) & 1) }
  (reversed, width)
}

data Adler { low: Int = 1, high: Int = 0 }

fn Adler.add_run(edit self, byte: u8, length: Int) {
  @high = (@high + length * @low + length * (length + 1) / 2 * byte) % 65521
  @low = (@low + length * byte) % 65521
}
