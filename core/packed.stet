// Stores numbers in blocks, with only as many bits for each as its block needs.
//
// A block has its least number, its count and its width, and then how far each number is above the
// least. The widths are 0, 4, 8, 16 and 32 bits, since vector code is quickest with those.

internal const block_size = 64
const header_size = 6

// Room for one block's numbers. Any after its count are left as they were.
internal type Lanes = [u32; block_size]

// Appends a block.
internal simd fn put(edit bytes: List<u8>, numbers: [u32]) {
  require 0 < numbers.size <= block_size

  // Most blocks are full, and a fixed count needs no loops.
  if numbers.size == block_size {
    put_any(edit bytes, numbers[..block_size])
  } else {
    put_any(edit bytes, numbers)
  }
}

inline fn put_any(edit bytes: List<u8>, numbers: [u32]) {
  var least = u32.max_value(), most: u32 = 0
  for number in numbers { (least, most) = (min(least, number), max(most, number)) }
  width = width_for(most - least)
  at = bytes.size
  bytes.grow_by(header_size + (numbers.size * width + 7) / 8, 0)
  bytes.store_le32(at, least)
  bytes[at + 4] = u8(numbers.size)
  bytes[at + 5] = width

  edit body = bytes[at + header_size..]
  match width {
    0 => {}
    4 => {
      // The first half of the numbers are in the bytes' low bits, and the rest in their high bits.
      half = (numbers.size + 1) / 2
      edit pairs = body[..half]
      for k in 0..half { pairs[k] = u8.wrap(numbers[k] -% least) }
      for k in 0..numbers.size - half { pairs[k] |= u8.wrap((numbers[half + k] -% least) <<% 4) }
    }
    8 => {
      edit narrow = body[..numbers.size]
      for k, number in numbers { narrow[k] = u8.wrap(number -% least) }
    }
    16 => {
      edit wide = body[..2 * numbers.size]
      for k, number in numbers { wide.store_le16(2 * k, u16.wrap(number -% least)) }
    }
    else => {
      edit whole = body[..4 * numbers.size]
      for k, number in numbers { whole.store_le32(4 * k, number -% least) }
    }
  }
}

table width_for(spread: u32) -> u8 {
  0            => 0
  1..=15       => 4
  16..=255     => 8
  256..=0xffff => 16
  else         => 32
}

// Reads the block at `at`, moves `at` past it, and returns its count.
internal simd fn get(bytes: [u8], edit at: Int, edit numbers: [u32]) -> ignorable Int {
  claim 0 <= result <= block_size

  header = bytes[at..at + header_size]
  (least, count, width) = (header.load_le32(0), Int(header[4]), header[5])
  if count > block_size { panic("a block was read from the wrong place") }
  body = bytes[at + header_size..]
  at += header_size + (count * width + 7) / 8
  if count == block_size {
    get_any(body, least, width, edit numbers[..block_size])
  } else {
    get_any(body, least, width, edit numbers[..count])
  }

  count
}

inline fn get_any(body: [u8], least: u32, width: u8, edit numbers: [u32]) {
  match width {
    0 => for edit number in numbers { number = least }
    4 => {
      half = (numbers.size + 1) / 2
      pairs = body[..half]
      for k in 0..half { numbers[k] = least +% u32(pairs[k] & 15) }
      for k in 0..numbers.size - half { numbers[half + k] = least +% u32(pairs[k] >> 4) }
    }
    8 => {
      narrow = body[..numbers.size]
      for k in 0..numbers.size { numbers[k] = least +% u32(narrow[k]) }
    }
    16 => {
      wide = body[..2 * numbers.size]
      for k in 0..numbers.size { numbers[k] = least +% u32(wide.load_le16(2 * k)) }
    }
    else => {
      whole = body[..4 * numbers.size]
      for k in 0..numbers.size { numbers[k] = least +% whole.load_le32(4 * k) }
    }
  }
}
