// Writes a picture as a PNG file.
//
// A pileup is mostly flat color, and most of its lines repeat the one above. So it's enough to
// store each line as its difference from that one, and to compress only repeats of the previous
// pixel. No copy reaches into another line, so strips of lines are compressed on several cores.

import crc
import masks
import parallel
import ./picture { Color, Picture }

const pixel_size = 3
const shortest_copy = 3
const longest_copy = 258
const lines_per_strip = 16

// PNG's number for the filter that subtracts the line above.
const up_filter = 2

// A line's buffers have this many spare bytes, so that a load or a store can run past its end.
const slack = 128

internal fn encode(picture: Picture) -> List<u8> {
  var header = List<u8>()
  header.put_be32(u32(picture.width))
  header.put_be32(u32(picture.height))
  header.extend([8, 2, 0, 0, 0])  // Eight bits each of red, green and blue, and no interlacing.

  stream = compress(picture)
  var file: List<u8> = [0x89, 'P', 'N', 'G', '\r', '\n', 0x1a, '\n']
  file.reserve(stream.size + slack)
  put_chunk(edit file, "IHDR", header)
  for part in stream.chunks(1 << 20) { put_chunk(edit file, "IDAT", part) }
  put_chunk(edit file, "IEND", "")
  file
}

fn put_chunk(edit file: List<u8>, name: Str, body: [u8]) {
  file.put_be32(u32(body.size))
  file.extend(name)
  file.extend(body)
  file.put_be32(crc.crc32(crc.crc32(0, name), body))
}

// Returns a zlib stream (RFC 1950) of one block with DEFLATE's fixed codes (RFC 1951).
fn compress(picture: Picture) -> List<u8> {
  zeros = List.filled(picture.width, Color(0))
  var repeat = Strip {}, buffers = Buffers.new(picture.width)
  repeat.add_line(zeros, zeros, edit buffers)

  strips = parallel.filled_by(picture.height.ceil_div(lines_per_strip), index => {
    var strip = Strip {}, own_buffers = Buffers.new(picture.width)
    for y in index * lines_per_strip..min((index + 1) * lines_per_strip, picture.height) {
      above = if y == 0 { zeros[..] } else { picture.line(y - 1) }
      if is_same(picture.line(y), above) {
        strip.append(repeat)
      } else {
        strip.add_line(picture.line(y), above, edit own_buffers)
      }
    }

    strip
  })

  // The stream's header, and then the three bits that begin its only block.
  var whole = Strip { bytes: [0x78, 0x01, 0b011], bit_count: 19 }
  whole.bytes.reserve(strips.sum(strip => strip.bytes.size) + slack)
  for strip in strips { whole.append(strip) }
  whole.append(Strip { bytes: [0], bit_count: 7 })  // The code for the end of the block.

  checksum = Adler { low: 1 }.followed_by(whole.sums)
  whole.bytes.put_be32(u32(checksum.high * 0x1_0000 + checksum.low))
  whole.bytes
}

simd fn is_same(line: [Color], above: [Color]) -> Bool {
  require line.size == above.size

  var differing: u32 = 0
  for x, color in line { differing |= color ^ above[x] }
  differing == 0
}

// Some compressed lines. The last byte's unused bits are zero.
type Strip { bytes: List<u8> = [], bit_count: Int = 0, sums: Adler = Adler {} }

type Buffers { filtered: List<u8>, compressed: List<u8> }

fn Buffers.new(width: Size) -> Buffers {
  size = 1 + pixel_size * width
  Buffers {
    filtered: List.filled(size + slack, u8(0)),
    // No byte takes more than nine bits.
    compressed: List.filled(size + size / 8 + slack, u8(0)),
  }
}

fn Strip.add_line(edit self, line: [Color], above: [Color], edit buffers: Buffers) {
  size = 1 + pixel_size * line.size
  buffers.filtered[0] = up_filter
  subtract(line, above, edit buffers.filtered[1..])
  bit_count = compress_line(buffers.filtered, size, edit buffers.compressed)
  @append_bits(buffers.compressed[..bit_count.ceil_div(8)], bit_count)
  @sums = @sums.followed_by(Adler.of(buffers.filtered[..size]))
}

fn Strip.append(edit self, next: Strip) {
  @append_bits(next.bytes, next.bit_count)
  @sums = @sums.followed_by(next.sums)
}

fn Strip.append_bits(edit self, bytes: [u8], bit_count: Int) {
  shift = @bit_count % 8
  if shift == 0 {
    @bytes.extend(bytes)
  } else {
    last = @bytes.size - 1
    @bytes.grow_by(bytes.size, 0)
    put_shifted(bytes, shift, edit @bytes[last..])
  }

  @bit_count += bit_count
  @bytes.truncate(@bit_count.ceil_div(8))
}

// Puts the bytes after the first `shift` bits of `out`.
simd fn put_shifted(bytes: [u8], shift: Int, edit out: [u8]) {
  require 0 < shift < 8, bytes.size > 0, out.size == bytes.size + 1

  out[0] |= bytes[0] <<% shift
  for at in 1..bytes.size {
    out[at] = (bytes[at] <<% shift) | (bytes[at - 1] >> (8 - shift))
  }

  out[bytes.size] = bytes[bytes.size - 1] >> (8 - shift)
}

// Each pixel is stored as four bytes, and the next one overwrites the fourth.
fn subtract(line: [Color], above: [Color], edit out: [u8]) {
  require line.size == above.size, out.size > pixel_size * line.size

  for x, color in line {
    // With each channel's top bit set aside, no channel borrows from the next.
    tops: u32 = 0x80_8080
    difference = ((color | tops) -% (above[x] & ~tops)) ^ ((color ^ ~above[x]) & tops)
    out.store_be32(pixel_size * x, difference <<% 8)
  }
}

// Compresses the first `size` bytes of `line`, and returns how many bits they took.
simd fn compress_line(line: [u8], size: Size, edit out: [u8]) -> Int {
  var bits = Bits {}, at = 0
  while at < pixel_size {
    bits.put(edit out, literal_codes[line[at]])
    at += 1
  }

  while at < size {
    // A copy starts wherever three bytes in a row repeat. That's known for all but the last two.
    repeats = repeats_at(line, at) & (u64.max_value() >> max(at + 64 - size, 0))
    plain = min((repeats & (repeats >> 1) & (repeats >> 2)).trailing_zeros(), 62)
    for byte in line[at..min(at + plain, size)] { bits.put(edit out, literal_codes[byte]) }
    at += plain
    if plain == 62 { continue }

    var length = 0
    loop {
      more = (~repeats_at(line, at + length)).trailing_zeros()
      length += more
      if more < 64 or length >= min(longest_copy, size - at) { break }
    }

    length = min(length, min(longest_copy, size - at))
    bits.put(edit out, copy_codes[length - shortest_copy])
    at += length
  }

  8 * bits.at + bits.count
}

// Has a bit for each of the 64 bytes from `at` on, which is set if the pixel before has it too.
inline fn repeats_at(line: [u8], at: Int) -> u64 {
  both = line[at - pixel_size..at + 64]
  masks.bitmask_x64(k => both[k + pixel_size] == both[k])
}

type Code { bits: u32, count: u8 }

// `pending` holds the `count` bits that don't yet make a whole byte, which is the one at `at`.
type Bits { at: Int = 0, pending: u64 = 0, count: Int where 0 <= it < 8 = 0 }

inline fn Bits.put(edit self, edit out: [u8], code: Code) {
  all = @pending | (u64(code.bits) << @count)
  count = @count + code.count
  out.store_le64(@at, all)
  self = Bits { at: @at + count / 8, pending: all >> (count & 0x38), count: count % 8 }
}

const literal_codes: List<Code> = List.filled_by(256, symbol_code)
const copy_codes: List<Code> = List.filled_by(256, extra => copy_code(shortest_copy + extra))

fn copy_code(length: Int) -> Code {
  // After the first eight, the symbols come in fours, and each four has one more extra bit.
  extra = if length == longest_copy { 0 } else { max(u32(length - 3).bit_width() - 3, 0) }
  symbol = if length == longest_copy { 285 } else { 257 + 4 * extra + ((length - 3) >> extra) }
  code = symbol_code(symbol)

  // The extra bits follow the symbol, and then comes the code for a distance of three bytes.
  rest = ((length - 3) % (1 << extra)) | (0b01000 << extra)
  Code { bits: code.bits | u32(rest << code.count), count: u8(code.count + extra + 5) }
}

// Unlike other numbers, a code is written with its highest bit first.
fn symbol_code(symbol: Int) -> Code {
  (code, count) = match symbol {
    0..=143 => (0x30 + symbol, 8)
    144..=255 => (0x190 + symbol - 144, 9)
    256..=279 => (symbol - 256, 7)
    else => (0xc0 + symbol - 280, 8)
  }

  Code { bits: u32(code).reverse_bits() >> (32 - count), count: u8(count) }
}

// Adler-32's two sums of `size` bytes, counted from 0 so that they can be joined.
type Adler { low: Int = 0, high: Int = 0, size: Int = 0 }

const adler_modulus = 65521

simd fn Adler.of(bytes: [u8]) -> Adler {
  var sums = Adler {}
  for part in bytes.chunks(1 << 12) {
    // In a part of this size, neither sum can reach 2^32.
    var low: u32 = 0, high: u32 = 0
    for at, byte in part {
      low = low +% u32(byte)
      high = high +% u32(byte) *% u32.wrap(part.size - at)
    }

    sums = sums.followed_by(Adler { low, high, size: part.size })
  }

  sums
}

fn Adler.followed_by(self, next: Adler) -> Adler {
  Adler {
    low: (@low + next.low) % adler_modulus,
    high: (@high + @low * (next.size % adler_modulus) + next.high) % adler_modulus,
    size: @size + next.size,
  }
}
