// A set of rows, as a tree of bits. The first level has a bit for each row, and each later one has
// a bit for each word of the level before that isn't zero. The last level is one word.

internal type FreeRows { levels: List<List<u64>> }
  claim @levels.size > 0 and @levels[@levels.size - 1].size == 1
  claim every level in 1..@levels.size { sums_up(@levels[level], @levels[level - 1]) }

internal spec fn FreeRows.has(self, row: Int) -> Bool { is_set(@levels[0], row) }

spec fn is_set(words: [u64], bit: Int) -> Bool {
  opaque

  claim if result { 0 <= bit < 64 * words.size and words[bit / 64] != 0 }

  0 <= bit < 64 * words.size and has_bit(words[bit / 64], bit % 64)
}

spec fn is_used(words: [u64], at: Int) -> Bool { 0 <= at < words.size and words[at] != 0 }

spec fn sums_up(upper: [u64], lower: [u64]) -> Bool {
  every at: Int { is_set(upper, at) == is_used(lower, at) }
}

internal fn FreeRows.new(capacity: Int) -> FreeRows {
  claim every row: Int { not result.has(row) }

  var levels = List<List<u64>>(), words = capacity
  loop {
    words = words.ceil_div(64)
    levels.push(List.filled(words, u64(0)))
    if words == 1 { return FreeRows { levels } }
  }
}

internal fn FreeRows.capacity(self) -> Int { @levels[0].size * 64 }

internal fn FreeRows.add(edit self, row: u32) {
  claim every other: Int { @has(other) == ((old self).has(other) or other == row) }

  spec before = @levels
  var bit = row
  for level, edit words in @levels {
    invariant level == 0 or every at: Int {
      is_used(@levels[level - 1], at) == (is_used(before[level - 1], at) or at == bit)
    }

    invariant if level == 0 {
      bit == row
    } else {
      every other: Int {
        is_set(@levels[0], other) == (is_set(before[0], other) or other == row)
      }
    }

    set(edit words, bit)
    bit /= 64
  }
}

// Removes the highest row.
internal fn FreeRows.take_first(edit self) -> u32? {
  claim every other: Int { @has(other) == ((old self).has(other) and result != other) }
  claim if result is some(row) {
    (old self).has(row) and every other in 0..row { not (old self).has(other) }
  } else {
    every other: Int { not (old self).has(other) }
  }

  spec before = @levels
  var row: u32 = 0
  for level, words in reverse @levels {
    invariant if level == before.size {
      row == 0
    } else {
      is_set(before[level], row) and every other in 0..row { not is_set(before[level], other) }
    }

    word = words[row]
    if word == 0 {
      proof all_are_empty(before, 0)
      return none
    }

    row = row * 64 + u32(word.trailing_zeros())
  }

  var bit = row
  for level, edit words in @levels {
    invariant every at in level..before.size { @levels[at] == before[at] }
    invariant level == 0 or every at: Int {
      is_used(@levels[level - 1], at) == (is_used(before[level - 1], at) and at != bit)
    }

    invariant if level == 0 {
      bit == row
    } else {
      every other: Int {
        is_set(@levels[0], other) == (is_set(before[0], other) and other != row)
      }
    }

    clear(edit words, bit)
    if words[bit / 64] != 0 { break }
    bit /= 64
  }

  row
}

inline fn set(edit words: [u64], bit: u32) {
  claim every other: Int {
    is_set(words, other) == (is_set(old words, other) or other == bit)
  }

  claim every at: Int {
    is_used(words, at) == (is_used(old words, at) or at == bit / 64)
  }

  words[bit / 64] |= u64(1) << (bit % 64)
}

inline fn clear(edit words: [u64], bit: u32) {
  claim every other: Int {
    is_set(words, other) == (is_set(old words, other) and other != bit)
  }

  claim every at: Int {
    is_used(words, at) == (is_used(old words, at) and (at != bit / 64 or words[at] != 0))
  }

  words[bit / 64] &= ~(u64(1) << (bit % 64))
}

// If the last level is empty, so is each one before it.
proof fn all_are_empty(levels: [List<u64>], level: Int) {
  require 0 <= level < levels.size, every at: Int { not is_used(levels[levels.size - 1], at) }
  require every at in 1..levels.size { sums_up(levels[at], levels[at - 1]) }
  decreases levels.size - level
  claim every at: Int { not is_used(levels[level], at) }

  if level + 1 < levels.size { all_are_empty(levels, level + 1) }
}
