// Gives equal changes equal numbers, so that later steps never compare or copy their letters.

import ./reads { Base, Change, has_letters }

internal type Numbering {
  // The five mismatches come first, in the order of Base.
  internal readonly changes: List<Change>,
  numbers: Map<Change, u32> = Map(),
  // The numbers of the short gaps and insertions by their `shortcut`.
  short_numbers: [u32; 256] = [unnumbered; 256],
}
  claim @changes.size >= 5 and every number, change in @changes {
    is_standard(change)
      and if change is :mismatch(base) {
        Int(base) == number
      } else {
        number >= 5 and @numbers.get(change) == u32.wrap(number)
      }
  }
  claim @changes.size <= 1 << 32
    and every change, number in @numbers { number < @changes.size and @changes[number] == change }
  claim every short, number in @short_numbers {
    number == unnumbered or (number < @changes.size and spells(short, @changes[number]))
  }

// Stands for the number of a change that has no shortcut, or hasn't come before.
internal const unnumbered: u32 = 0xffff_ffff

// The two are the same change, but the first has any letters in upper case.
internal spec fn stands_for(standard: Change, change: Change) -> Bool {
  :insertion(letters) = change else return standard == change
  standard is :insertion(own)
    and own.size == letters.size
    and every at, byte in letters.bytes { own.bytes[at] == upper(byte) }
}

spec fn upper(byte: Int) -> Int {
  if 'a' <= byte <= 'z' { byte - 32 } else { byte }
}

spec fn is_standard(change: Change) -> Bool { has_letters(change) and stands_for(change, change) }

internal spec fn Numbering.has(self, number: Int, change: Change) -> Bool {
  0 <= number < @changes.size and stands_for(@changes[number], change)
}

// A change has only one number, so all the reads that have it are counted together.
pub proof fn numbers_are_unique(numbering: Numbering, a: Int, b: Int, change: Change) {
  require numbering.has(a, change), numbering.has(b, change)
  claim a == b
}

internal fn Numbering.new() -> Numbering {
  Numbering { changes: [:mismatch(:a), :mismatch(:c), :mismatch(:g), :mismatch(:t), :mismatch(:n)] }
}

internal fn Numbering.into_changes(take self) -> List<Change> { take @changes }

internal inline fn Numbering.of_base(self, base: Base) -> u32 {
  claim @has(result, :mismatch(base))

  u32(Int(base))
}

// The number of a gap or an insertion, if it's quick to find, and otherwise `unnumbered`.
internal inline fn Numbering.quick_number(self, change: Change) -> u32 {
  claim result == unnumbered or (has_letters(change) and @has(result, change))

  short = shortcut(change)

  @short_numbers[short]
}

// Gives the change a new number if it has none yet.
internal fn Numbering.number(edit self, change: Change) -> u32 {
  proved require has_letters(change)
  claim @has(result, change) and (old @changes).is_prefix_of(@changes)

  standard: Change = match change {
    :mismatch(base) => return @of_base(base)
    :gap(length) => :gap(length)
    :insertion(letters) => :insertion(letters.upper_ascii())
  }

  number = @numbers.get_or_insert_by(standard, () => {
    @changes.push(standard)
    u32(@changes.size - 1)
  })

  short = shortcut(change)
  prove short == 0 or spells(short, standard)
  if short != 0 { @short_numbers[short] = number }
  number
}

// A different byte for each gap of up to 127 letters, and each insertion of up to three letters
// from A, C, G and T. It's 0 for any other change.
inline fn shortcut(change: Change) -> u8 {
  claim if result != 0 { has_letters(change) and spells(result, change) }

  match change {
    :mismatch(_) => 0
    :gap(length) => if 1 <= length <= 127 { u8(128 + length) } else { 0 }
    :insertion(letters) => {
      if not 1 <= letters.size <= 3 { return 0 }

      // The first, middle and last letters are all of them, and reading those takes no loop.
      bytes = letters.bytes
      (a, b, c) = (digits[bytes[0]], digits[bytes[bytes.size / 2]], digits[bytes[bytes.size - 1]])
      if (a | b | c) > 3 { return 0 }
      lead = u8(1) << (2 * bytes.size)
      lead | ((c * 16 + b * 4 + a) & (lead - 1))
    }
  }
}

// A, C, G and T in either case are 0 to 3, and any other byte is 4.
const digits: List<u8> = List.filled_by(256, byte => u8("ACGT".find(u8(byte) & 0xdf) else 4))

// What a shortcut says of its change.
spec fn spells(short: Int, change: Change) -> Bool {
  match change {
    :mismatch(_) => false
    :gap(length) => 1 <= length and short == 128 + length
    :insertion(letters) => {
      bytes = letters.bytes
      (every byte in bytes { digit_of(byte) < 4 }) and match bytes.size {
        1 => short == 4 + digit_of(bytes[0])
        2 => short == 16 + digit_of(bytes[0]) + 4 * digit_of(bytes[1])
        3 => short == 64 + digit_of(bytes[0]) + 4 * digit_of(bytes[1]) + 16 * digit_of(bytes[2])
        else => false
      }
    }
  }
}

spec fn digit_of(byte: Int) -> Int {
  letter = upper(byte)
  if letter == 'A' {
    0
  } else if letter == 'C' {
    1
  } else if letter == 'G' {
    2
  } else if letter == 'T' {
    3
  } else {
    4
  }
}
