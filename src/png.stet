// Writes a PNG with a palette. Its compression only looks for runs, which is all that masks have.
import crc

pub type Color = [u8; 3]

// Pixels of one color, from where the stroke before ended up to the column `end`.
pub data Stroke { end: u32, color: u8 }

// Takes a picture a row at a time, as a zlib stream of one block with the fixed codes of RFC 1951,
// section 3.2.6.
pub type Encoder {
  width: Size,
  height: Size = 0,
  stream: List<u8> = [0x78, 0x01],  // There's spare room after `size` bytes.
  size: Size = 2,
  pending: Bits = Bits { value: 0b011, count: 3 },  // Less than a byte.
  checksum: Adler = Adler {},
}

// The first bit is the lowest.
data Bits { value: u64, count: Int }

inline fn Bits.then(self, next: Bits) -> Bits {
  Bits { value: @value | (next.value << @count), count: @count + next.count }
}

pub fn Encoder.new(width: Size) -> Encoder { Encoder { width } }

pub fn Encoder.add_row(edit self, strokes: [Stroke]) {
  require strokes.last()?.end == @width

  // No pixel takes more than two bytes.
  @make_room(2 * (@width + 1))
  var size = @size, pending = @pending, checksum = copy @checksum, start = u32(0)
  put_run(edit @stream[..], edit size, edit pending, 0, 1)  // The row has no filter.
  checksum.add_run(0, 1)
  for Stroke { end, color } in strokes {
    put_run(edit @stream[..], edit size, edit pending, color, end - start)
    checksum.add_run(color, end - start)
    start = end
  }

  (@size, @pending, @checksum) = (size, pending, checksum.reduced())
  @height += 1
}

// Bits are stored eight bytes at a time.
fn Encoder.make_room(edit self, bytes: Int) { @stream.grow_to(@size + bytes + 8, 0) }

pub fn Encoder.finish(take self, palette: [Color]) -> List<u8> {
  require @height > 0, palette.size <= 256

  @make_room(2)
  put(edit @stream[..], edit @size, edit @pending, code_of(end_of_block))
  @stream.truncate(@size + Int(@pending.count > 0))
  @stream.put_be32(u32((@checksum.high << 16) | @checksum.low))

  var file: List<u8> = [0x89, 'P', 'N', 'G', '\r', '\n', 0x1a, '\n']
  eight_bit_palette: [u8; 5] = [8, 3, 0, 0, 0]
  put_chunk(edit file, "IHDR", concat([
    u32(@width).be_bytes(),
    u32(@height).be_bytes(),
    eight_bit_palette,
  ]))
  put_chunk(edit file, "PLTE", palette.flat_map(color => color.list()))

  // A chunk's size has only 31 bits. Reserving room for a few chunks' frames saves a copy.
  file.reserve_exact(@stream.size + 128)
  for part in @stream.chunks(1 << 30) { put_chunk(edit file, "IDAT", part) }
  put_chunk(edit file, "IEND", [])
  file
}

fn put_chunk(edit file: List<u8>, name: Str, body: [u8]) {
  file.put_be32(u32(body.size))
  file.extend(name)
  file.extend(body)
  file.put_be32(crc.crc32(crc.crc32(0, name), body))
}

const end_of_block = 256
const min_match = 3
const max_match = 258

const literals: List<Bits> = List.filled_by(256, byte => code_of(byte))

// Each length that's too short for a match has no bits.
const matches: List<Bits> = List.filled_by(max_match + 1, length => match_of(length))

// From none to four of the longest match.
const long_matches: List<Bits> = List.filled_by(5, count => repeated(matches[max_match], count))

// A run is its first byte, and then copies of the byte before.
inline fn put_run(edit stream: [u8], edit size: Size, edit pending: Bits, byte: u8, length: u32) {
  literal = literals[byte]
  var left = length - 1, bits = literal
  if left >= max_match {
    put(edit stream, edit size, edit pending, bits)
    while left >= 4 * max_match {
      put(edit stream, edit size, edit pending, long_matches[4])
      left -= 4 * max_match
    }

    put(edit stream, edit size, edit pending, long_matches[left / max_match])
    (left, bits) = (left % max_match, Bits { value: 0, count: 0 })
  }

  // One or two more bytes are written out.
  count = literal.count * Int(left) * Int(left < min_match)
  spelled = Bits { value: literal.then(literal).value & ((u64(1) << count) - 1), count }
  put(edit stream, edit size, edit pending, bits.then(spelled).then(matches[left]))
}

inline fn put(edit stream: [u8], edit size: Size, edit pending: Bits, bits: Bits) {
  all = pending.then(bits)
  stream.store_le64(size, all.value)
  size += all.count >> 3
  pending = Bits { value: all.value >> (all.count & ~7), count: all.count & 7 }
}

fn repeated(bits: Bits, count: Int) -> Bits {
  var all = Bits { value: 0, count: 0 }
  for _ in 0..count { all = all.then(bits) }
  all
}

fn match_of(length: Int) -> Bits {
  distance_of_one = Bits { value: 0, count: 5 }
  if length < min_match { return Bits { value: 0, count: 0 } }
  if length == max_match { return code_of(285).then(distance_of_one) }

  // After the first eight lengths, each four symbols take one more extra bit.
  above_min = length - min_match
  count = max(u64(above_min).bit_width() - 3, 0)
  extra = Bits { value: u64(above_min & ((1 << count) - 1)), count }
  code_of(257 + 4 * count + (above_min >> count)).then(extra).then(distance_of_one)
}

fn code_of(symbol: Int) -> Bits {
  (code, width) = match symbol {
    0..=143 => (0x30 + symbol, 8)
    144..=255 => (0x190 + symbol - 144, 9)
    256..=279 => (symbol - 256, 7)
    else => (0xc0 + symbol - 280, 8)
  }

  var reversed = 0
  for bit in 0..width { reversed = reversed * 2 + ((code >> bit) & 1) }
  Bits { value: u64(reversed), count: width }
}

// The sums have room for a whole row, so they're reduced only after each one.
data Adler { low: Int = 1, high: Int = 0 }

inline fn Adler.add_run(edit self, byte: u8, length: Int) {
  @high += length * @low + ((length * (length + 1)) >> 1) * byte
  @low += length * byte
}

fn Adler.reduced(self) -> Adler { Adler { low: @low % 65521, high: @high % 65521 } }
