// Gives each read the highest row that has room for it, in one sweep from left to right.
//
// No choice depends on a lower row. So the first k rows are just what a stack of only k rows would
// hold, and one packing serves every window and every limit on rows.

import sorted/numbers

// The fewest blank letters between two reads in a row. With none, two reads would look like one,
// and an insertion at the end of one would be drawn on the next.
pub type Spacing = Int where 1 <= it <= 0xffff_ffff

// The reads in order of their ends. Each is packed as its end and then its index, so that plain
// numbers can be sorted.
internal type EndOrder { keys: List<u64> }

internal fn EndOrder.new(ends: [u32]) -> EndOrder {
  var keys = List.filled_by(ends.size, index => (u64(ends[index]) << 32) | u64(index))
  numbers.sort_u64s(edit keys)
  EndOrder { keys }
}

internal fn EndOrder.end(self, at: Int) -> u32 { u32(@keys[at] >> 32) }

fn EndOrder.read_index(self, at: Int) -> u32 { u32.wrap(@keys[at]) }

internal data Packing { row_of_read: List<u32>, row_count: Int }

internal fn pack(starts: [u32], by_end: EndOrder, spacing: Spacing) -> Packing {
  var row_of_read = List.filled(starts.size, u32(0)), row_count = 0
  var free = FreeRows.new(64), ended = 0
  for index, start in starts {
    // This read hasn't ended, so the loop stops before it runs out of reads.
    while Int(by_end.end(ended)) + spacing <= start {
      free.add(row_of_read[by_end.read_index(ended)])
      ended += 1
    }

    row_of_read[index] = free.take_first() else {
      // The set is empty, so replacing it loses nothing.
      if row_count == free.capacity() { free = FreeRows.new(2 * row_count) }
      row_count += 1
      u32(row_count - 1)
    }
  }

  Packing { row_of_read, row_count }
}

// A set of rows, as a tree of bits. The first level has a bit for each row, and each later one has
// a bit for each word of the level before that isn't zero. The last level is one word.
type FreeRows { levels: List<List<u64>> }

fn FreeRows.new(capacity: Int) -> FreeRows {
  var levels = List<List<u64>>(), words = capacity
  loop {
    words = words.ceil_div(64)
    levels.push(List.filled(words, u64(0)))
    if words == 1 { return FreeRows { levels } }
  }
}

fn FreeRows.capacity(self) -> Int { @levels[0].size * 64 }

fn FreeRows.add(edit self, row: u32) {
  var bit = row
  for edit words in @levels {
    words[bit / 64] |= u64(1) << (bit % 64)
    bit /= 64
  }
}

fn FreeRows.take_first(edit self) -> u32? {
  var row: u32 = 0
  for words in reverse @levels {
    word = words[row]
    if word == 0 { return none }
    row = row * 64 + u32(word.trailing_zeros())
  }

  var bit = row
  for edit words in @levels {
    words[bit / 64] &= ~(u64(1) << (bit % 64))
    if words[bit / 64] != 0 { break }
    bit /= 64
  }

  row
}
