// A slow and obvious PNG writer, which goes a byte at a time. It never calls the real one.

import crc
import pileup { Color, Picture }

const pixel_size = 3
const longest_copy = 258

pub fn encode(picture: Picture) -> List<u8> {
  var header = List<u8>()
  header.put_be32(u32(picture.width))
  header.put_be32(u32(picture.height))
  header.extend([8, 2, 0, 0, 0])  // Eight bits each of red, green and blue, and no interlacing.

  var file: List<u8> = [0x89, 'P', 'N', 'G', '\r', '\n', 0x1a, '\n']
  put_chunk(edit file, "IHDR", header)
  for part in compress(picture).chunks(1 << 20) { put_chunk(edit file, "IDAT", part) }
  put_chunk(edit file, "IEND", "")
  file
}

fn put_chunk(edit file: List<u8>, name: Str, body: [u8]) {
  file.put_be32(u32(body.size))
  file.extend(name)
  file.extend(body)
  file.put_be32(crc.crc32(crc.crc32(0, name), body))
}

// Returns a zlib stream (RFC 1950) of one block with DEFLATE's fixed codes (RFC 1951).
fn compress(picture: Picture) -> List<u8> {
  var out = Bits { bytes: [0x78, 0x01] }, checksum = Adler {}
  out.put(0b011, 3)

  var line = List.filled(1 + pixel_size * picture.width, u8(0))
  line[0] = 2  // PNG's "up" filter.
  zeros = List.filled(picture.width, Color(0))
  for y in 0..picture.height {
    subtract(picture.line(y), if y == 0 { zeros } else { picture.line(y - 1) }, edit line[1..])
    checksum.add(line)
    out.put_line(line)
  }

  out.put_symbol(256)  // The end of the block.
  out.put(0, 7)        // This pushes out the last bits.
  out.bytes.put_be32(u32(checksum.high * 0x1_0000 + checksum.low))
  out.bytes
}

fn subtract(line: [Color], above: [Color], edit out: [u8]) {
  for x, color in line {
    for channel, shift in [16, 8, 0] {
      out[x * pixel_size + channel] = u8.wrap(color >> shift) -% u8.wrap(above[x] >> shift)
    }
  }
}

type Adler { low: Int = 1, high: Int = 0 }

fn Adler.add(edit self, bytes: [u8]) {
  for part in bytes.chunks(1 << 16) {
    for byte in part {
      @low += byte
      @high += @low
    }

    @low %= 65521
    @high %= 65521
  }
}

// `pending` holds the `count` bits that don't yet make a byte.
type Bits { bytes: List<u8>, pending: Int = 0, count: Int = 0 }

fn Bits.put(edit self, bits: Int, count: Int) {
  @pending |= bits << @count
  @count += count
  while @count >= 8 {
    @bytes.push(u8.wrap(@pending))
    @pending >>= 8
    @count -= 8
  }
}

fn Bits.put_line(edit self, line: [u8]) {
  var at = 0
  while at < line.size {
    length = if at < pixel_size {
      0
    } else {
      line[at..].first_items(longest_copy).common_prefix(line[at - pixel_size..]).size
    }

    if length >= 3 {
      @put_copy(length)
      at += length
    } else {
      @put_symbol(line[at])
      at += 1
    }
  }
}

fn Bits.put_copy(edit self, length: Int) {
  if length == longest_copy {
    @put_symbol(285)
  } else {
    // After the first eight, the symbols come in fours, and each four has one more extra bit.
    extra = max(u32(length - 3).bit_width() - 3, 0)
    @put_symbol(257 + 4 * extra + ((length - 3) >> extra))
    @put((length - 3) % (1 << extra), extra)
  }

  @put(0b01000, 5)  // The code for a distance of three bytes.
}

// Unlike other numbers, a code is written with its highest bit first.
fn Bits.put_symbol(edit self, symbol: Int) {
  (code, count) = match symbol {
    0..=143 => (0x30 + symbol, 8)
    144..=255 => (0x190 + symbol - 144, 9)
    256..=279 => (symbol - 256, 7)
    else => (0xc0 + symbol - 280, 8)
  }

  @put(u32(code).reverse_bits() >> (32 - count), count)
}
