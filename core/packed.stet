// Stores numbers in blocks, with only as many bits for each as its block needs.
//
// A block has its least number, its count and its width, and then how far each number is above the
// least. The widths are 0, 4, 8, 16 and 32 bits, since vector code is quickest with those.

internal const block_size = 64
const header_size = 6

// Room for one block's numbers. Any after its count are left as they were.
internal type Lanes = [u32; block_size]

// Whether a whole block starts at `at`. The next three say where it ends and what's in it.
internal spec fn is_block(bytes: [u8], at: Int) -> Bool {
  opaque

  claim if result { 0 <= at < after(bytes, at) <= bytes.size }

  0 <= at and after(bytes, at) <= bytes.size and byte_at(bytes, at + 5) is 0 | 4 | 8 | 16 | 32
}

internal spec fn after(bytes: [u8], at: Int) -> Int {
  opaque

  claim result >= at + header_size

  at + header_size + (byte_at(bytes, at + 4) * byte_at(bytes, at + 5) + 7) / 8
}

internal spec fn count_at(bytes: [u8], at: Int) -> Int {
  opaque

  byte_at(bytes, at + 4)
}

internal spec fn number_at(bytes: [u8], at: Int, k: Int) -> Int {
  opaque

  excess = excess_at(bytes, at + header_size, byte_at(bytes, at + 4), byte_at(bytes, at + 5), k)
  (word_at(bytes, at) + excess) % (1 << 32)
}

// How far a number is above the least.
spec fn excess_at(bytes: [u8], body: Int, count: Int, width: Int, k: Int) -> Int {
  half = (count + 1) / 2
  match width {
    0 => 0
    4 => if k < half { byte_at(bytes, body + k) % 16 } else { byte_at(bytes, body + k - half) / 16 }
    8 => byte_at(bytes, body + k)
    16 => pair_at(bytes, body + 2 * k)
    else => word_at(bytes, body + 4 * k)
  }
}

spec fn byte_at(bytes: [u8], at: Int) -> Int {
  if 0 <= at < bytes.size { bytes[at] } else { 0 }
}

spec fn pair_at(bytes: [u8], at: Int) -> Int { byte_at(bytes, at) + 0x100 * byte_at(bytes, at + 1) }

spec fn word_at(bytes: [u8], at: Int) -> Int {
  pair_at(bytes, at) + 0x1_0000 * pair_at(bytes, at + 2)
}

internal spec fn holds(bytes: [u8], at: Int, numbers: [u32]) -> Bool {
  is_block(bytes, at)
    and count_at(bytes, at) == numbers.size
    and every k in 0..numbers.size { number_at(bytes, at, k) == numbers[k] }
}

// Appending to the bytes leaves each block as it was.
internal proof fn block_stays(bytes: [u8], longer: [u8], at: Int) {
  require is_block(bytes, at), bytes.is_prefix_of(longer)
  claim is_block(longer, at) and after(longer, at) == after(bytes, at)
  claim count_at(longer, at) == count_at(bytes, at)
  claim every k in 0..count_at(bytes, at) { number_at(longer, at, k) == number_at(bytes, at, k) }
}

// Appends a block.
internal simd fn put(edit bytes: List<u8>, numbers: [u32]) {
  require 0 < numbers.size <= block_size
  claim (old bytes).is_prefix_of(bytes) and after(bytes, old bytes.size) == bytes.size
  claim holds(bytes, old bytes.size, numbers)

  // Most blocks are full, and a fixed count needs no loops.
  if numbers.size == block_size {
    put_any(edit bytes, numbers[..block_size])
  } else {
    put_any(edit bytes, numbers)
  }
}

// Three blocks of this count start at `at`, one after another.
internal spec fn are_three(bytes: [u8], at: Int, count: Int) -> Bool {
  (second, third) = (after(bytes, at), after(bytes, after(bytes, at)))
  is_block(bytes, at)
    and is_block(bytes, second)
    and is_block(bytes, third)
    and count == count_at(bytes, at) == count_at(bytes, second) == count_at(bytes, third)
}

// Appends a block for each of three fields.
internal inline fn put_three(edit bytes: List<u8>, first: [u32], second: [u32], third: [u32]) {
  spec at = old bytes.size
  claim (old bytes).is_prefix_of(bytes) and holds(bytes, at, first)
  claim holds(bytes, after(bytes, at), second)
    and holds(bytes, after(bytes, after(bytes, at)), third)

  put(edit bytes, first)
  spec with_one = bytes
  put(edit bytes, second)
  spec with_two = bytes
  put(edit bytes, third)
  proof block_stays(with_one, bytes, at)
  proof block_stays(with_two, bytes, with_one.size)
}

inline fn put_any(edit bytes: List<u8>, numbers: [u32]) {
  proved require 0 < numbers.size <= block_size
  claim (old bytes).is_prefix_of(bytes) and after(bytes, old bytes.size) == bytes.size
  claim holds(bytes, old bytes.size, numbers)

  var least = u32.max_value(), most: u32 = 0
  for k, number in numbers {
    invariant every j in 0..k { least <= numbers[j] <= most }

    (least, most) = (min(least, number), max(most, number))
  }

  width = width_for(most - least)
  at = bytes.size
  bytes.grow_by(header_size + (numbers.size * width + 7) / 8, 0)
  bytes.store_le32(at, least)
  bytes[at + 4] = u8(numbers.size)
  bytes[at + 5] = width
  put_body(edit bytes[at + header_size..], least, width, numbers)

  prove word_at(bytes, at) == least
  prove every k in 0..numbers.size { number_at(bytes, at, k) == numbers[k] } by {
    prove excess_at(bytes[at + header_size..], 0, numbers.size, width, k)
      == excess_at(bytes, at + header_size, numbers.size, width, k)
  }
}

inline fn put_body(edit body: [u8], least: u32, width: u8, numbers: [u32]) {
  proved require width is 0 | 4 | 8 | 16 | 32
  proved require every number in numbers { 0 <= number - least < 1 << width }
  claim every k in 0..numbers.size {
    least + excess_at(body, 0, numbers.size, width, k) == numbers[k]
  }

  match width {
    0 => {}
    4 => {
      // The first half of the numbers are in the bytes' low bits, and the rest in their high bits.
      half = (numbers.size + 1) / 2
      edit pairs = body[..half]
      for k in 0..half {
        invariant every j in 0..k { pairs[j] == numbers[j] - least }

        pairs[k] = u8.wrap(numbers[k] -% least)
      }

      for k in 0..numbers.size - half {
        invariant every j in 0..half {
          pairs[j] == numbers[j] - least + if j < k { 16 * (numbers[half + j] - least) } else { 0 }
        }

        pairs[k] |= u8.wrap((numbers[half + k] -% least) <<% 4)
      }
    }
    8 => {
      edit narrow = body[..numbers.size]
      for k, number in numbers { narrow[k] = u8.wrap(number -% least) }
    }
    16 => {
      edit wide = body[..2 * numbers.size]
      for k, number in numbers { wide.store_le16(2 * k, u16.wrap(number -% least)) }
    }
    else => {
      edit whole = body[..4 * numbers.size]
      for k, number in numbers { whole.store_le32(4 * k, number -% least) }
    }
  }
}

table width_for(spread: u32) -> u8 {
  0            => 0
  1..=15       => 4
  16..=255     => 8
  256..=0xffff => 16
  else         => 32
}

// Reads the block at `at`, moves `at` past it, and returns its count.
internal simd fn get(bytes: [u8], edit at: Int, edit numbers: [u32]) -> ignorable Int {
  claim 0 <= result <= block_size
  claim result == count_at(bytes, old at) and at == after(bytes, old at)
  claim every k in 0..result { numbers[k] == number_at(bytes, old at, k) }

  spec start = at
  header = bytes[at..at + header_size]
  (least, count, width) = (header.load_le32(0), Int(header[4]), header[5])
  if count > block_size { panic("a block was read from the wrong place") }
  body = bytes[at + header_size..]
  at += header_size + (count * width + 7) / 8
  if count == block_size {
    get_any(body, least, width, edit numbers[..block_size])
  } else {
    get_any(body, least, width, edit numbers[..count])
  }

  prove every k in 0..count { numbers[k] == number_at(bytes, start, k) } by {
    prove excess_at(body, 0, count, width, k)
      == excess_at(bytes, start + header_size, count, width, k)
  }

  count
}

inline fn get_any(body: [u8], least: u32, width: u8, edit numbers: [u32]) {
  claim every k in 0..numbers.size {
    numbers[k] == (least + excess_at(body, 0, numbers.size, width, k)) % (1 << 32)
  }

  match width {
    0 => for edit number in numbers { number = least }
    4 => {
      half = (numbers.size + 1) / 2
      pairs = body[..half]
      for k in 0..half { numbers[k] = least +% u32(pairs[k] & 15) }
      for k in 0..numbers.size - half { numbers[half + k] = least +% u32(pairs[k] >> 4) }
    }
    8 => {
      narrow = body[..numbers.size]
      for k in 0..numbers.size { numbers[k] = least +% u32(narrow[k]) }
    }
    16 => {
      wide = body[..2 * numbers.size]
      for k in 0..numbers.size { numbers[k] = least +% u32(wide.load_le16(2 * k)) }
    }
    else => {
      whole = body[..4 * numbers.size]
      for k in 0..numbers.size { numbers[k] = least +% whole.load_le32(4 * k) }
    }
  }
}
