// Why a census has each difference of its section, with all of its support.

part of census

// How many of the first `count` edits are this change at this position.
spec fn times_in(edits: [RowEdit], count: Int, position: Int, change_number: Int) -> Int {
  claim result >= 0
  claim if 0 <= count <= edits.size {
    (result > 0) == any at in 0..count {
      edits[at].position == position and edits[at].change_number == change_number
    }
  }

  if not 0 < count <= edits.size { return 0 }
  last = edits[count - 1]
  times_in(edits, count - 1, position, change_number)
    + Int(last.position == position and last.change_number == change_number)
}

spec fn times_of(edits: [RowEdit], position: Int, change_number: Int) -> Int {
  edits.count(each => each.position == position and each.change_number == change_number)
}

spec fn with_row(each: StoredEdit, placed: [Int]) -> RowEdit {
  RowEdit {
    position: each.position,
    change_number: each.change_number,
    row: u32(min(max(placed.get(each.owner) else 0, 0), 0xffff_ffff)),
  }
}

// `edits` has each edit from `start` up to `end` as often as `all` does, with its read's row.
spec fn has_edits(
  edits: [RowEdit],
  all: [StoredEdit],
  placed: [Int],
  start: Int,
  end: Int,
) -> Bool {
  (every each in edits {
    start <= each.position < end and any own in all { with_row(own, placed) == each }
  })
    and (every own in all {
      not start <= own.position < end or edits.has(with_row(own, placed))
    })
    and every position in start..end {
      every change_number: u32 {
        times_of(edits, position, change_number) == support_of(all, position, change_number)
      }
    }
}

// The section's edits among the first `count`.
spec fn gathered(all: [StoredEdit], placed: [Int], section: Section, count: Int) -> [RowEdit] {
  if not 0 < count <= all.size { return [] }
  (before, last) = (gathered(all, placed, section, count - 1), all[count - 1])
  if section.start <= last.position < section.end {
    before + [with_row(last, placed)]
  } else {
    before
  }
}

proof fn gathered_has_edits(all: [StoredEdit], placed: [Int], section: Section, count: Int) {
  require 0 <= count <= all.size
  decreases count

  spec edits = gathered(all, placed, section, count)
  claim has_edits(edits, all[..count], placed, section.start, section.end)

  if count > 0 { gathered_has_edits(all, placed, section, count - 1) }
  prove every position in section.start..section.end {
    every change_number: u32 {
      times_of(edits, position, change_number) == support_of(all[..count], position, change_number)
    }
  } by {
    if count > 0 { unfold support_of(all[..count - 1], position, change_number) }
  }
}

spec fn edits_before(edits: StoredEdits, block: Int) -> Int {
  min(block * block_size, edits.in_blocks.size)
}

// The edits between two blocks that a section lists are all outside it.
proof fn skipped_edits_miss(edits: StoredEdits, placed: [Int], section: Section, at: Int) {
  require lists_blocks(section, edits.blocks, edits.blocks.size), 0 <= at <= section.blocks.size

  spec all = edits.in_blocks
  spec from = edits_before(edits, section.after(at))
  spec to = if at < section.blocks.size {
    edits_before(edits, section.blocks[at])
  } else {
    all.size
  }

  claim gathered(all, placed, section, to) == gathered(all, placed, section, from)

  extents_hold_edits(edits)
  prove every index in from..to { not section.start <= all[index].position < section.end }
}

spec fn go_right(edits: [RowEdit]) -> Bool {
  every later in 0..edits.size {
    every earlier in 0..later { edits[earlier].position <= edits[later].position }
  }
}

// The digits of an edit's offset that are worth less than `unit`.
spec fn low_part(each: RowEdit, start: Int, unit: Int) -> Int {
  opaque

  if unit > 0 { max(each.position - start, 0) % unit } else { 0 }
}

spec fn are_sorted_below(edits: [RowEdit], start: Int, unit: Int) -> Bool {
  every later in 0..edits.size {
    every earlier in 0..later {
      low_part(edits[earlier], start, unit) <= low_part(edits[later], start, unit)
    }
  }
}

spec fn digits_of(edits: [RowEdit], start: Int, unit: Int, radix: Int) -> [Int] {
  require unit > 0, radix > 0

  edits.map(each => max(each.position - start, 0) / unit % radix)
}

proof fn digit_and_rest(each: RowEdit, start: Int, unit: Int, radix: Int) {
  require unit > 0, radix > 0

  spec offset = max(each.position - start, 0)
  claim low_part(each, start, unit * radix)
    == offset / unit % radix * unit + low_part(each, start, unit)
  claim 0 <= low_part(each, start, unit) < unit
}

proof fn one_more_digit(from: [RowEdit], to: [RowEdit], start: Int, unit: Int, radix: Int) {
  require unit > 0, radix > 0, are_sorted_below(from, start, unit)

  spec keys = digits_of(from, start, unit, radix)

  require counting.are_dealt(keys, from, from.size, to)

  claim is_permutation(to, from) and are_sorted_below(to, start, unit * radix)

  counting.dealt_is_permutation(keys, from, to)
  prove every later in 0..to.size {
    every earlier in 0..later {
      low_part(to[earlier], start, unit * radix) <= low_part(to[later], start, unit * radix)
    }
  } by {
    counting.sources_in_order(keys, earlier, later)
    spec (a, b) = (counting.source_of(keys, earlier), counting.source_of(keys, later))
    prove to[earlier] == from[a] and to[later] == from[b]
    digit_and_rest(from[a], start, unit, radix)
    digit_and_rest(from[b], start, unit, radix)
  }
}

proof fn all_digits(edits: [RowEdit], start: Int, unit: Int) {
  require are_sorted_below(edits, start, unit),
    every each in edits { 0 <= each.position - start < unit }
  claim go_right(edits)
}

spec fn is_tally_of(tally: Tally, each: RowEdit) -> Bool {
  tally.position == each.position and tally.change_number == each.change_number
}

// The first `tally_count` tallies count the first `count` edits.
spec fn are_counted(
  edits: [RowEdit],
  count: Int,
  tallies: [Tally],
  tally_count: Int,
  tally_of: [u32],
) -> Bool {
  0 <= count <= edits.size == tally_of.size
    and 0 <= tally_count <= tallies.size
    and (every at in 0..count {
      tally_of[at] < tally_count and is_tally_of(tallies[tally_of[at]], edits[at])
    })
    and (every own in 0..tally_count {
      0
        < tallies[own].support
        == times_in(edits, count, tallies[own].position, tallies[own].change_number)
    })
    and (every later in 0..tally_count {
      every earlier in 0..later { tallies[earlier].position <= tallies[later].position }
    })
    and every later in 0..count {
      tallies[tally_of[later]].support > 1
        or every earlier in 0..later { tally_of[earlier] < tally_of[later] }
    }
}

// The tallies from `first` on are those at this position, and each is the latest for its change.
spec fn are_latest(
  latest: [u32],
  tallies: [Tally],
  tally_count: Int,
  first: Int,
  position: Int,
) -> Bool {
  tally_count <= tallies.size
    and (every change_number, own in latest {
      own == 0 or (own <= tally_count and tallies[own - 1].change_number == change_number)
    })
    and every own in 0..tally_count {
      if own < first {
        tallies[own].position < position
      } else {
        tallies[own].position == position
          and tallies[own].change_number < latest.size
          and latest[tallies[own].change_number] == own + 1
      }
    }
}

// The first `count` tallies are numbered in order, as lone differences or as recurring ones.
spec fn are_parted(
  tallies: [Tally],
  count: Int,
  entries: [Entry],
  entry_count: Int,
  recurring: [Tally],
  recurring_count: Int,
  numbers: [u32],
) -> Bool {
  count <= tallies.size == numbers.size
    and 0 <= entry_count <= entries.size
    and 0 <= recurring_count <= recurring.size
    and (every at in 0..count {
      spec (own, number) = (tallies[at], numbers[at])
      if own.support == 1 {
        number < entry_count
          and entries[number]
            == Entry { position: own.position, change_number: own.change_number, number }
      } else {
        number < recurring_count and recurring[number] == own
      }
    })
    and (every k in 0..entry_count {
      any at in 0..count {
        tallies[at].support == 1 and numbers[at] == entries[k].number == k
      }
    })
    and (every k in 0..recurring_count {
      any at in 0..count {
        tallies[at] == recurring[k] and tallies[at].support != 1 and numbers[at] == k
      }
    })
    and every later in 0..count {
      every earlier in 0..later {
        (tallies[earlier].support == 1) != (tallies[later].support == 1)
          or numbers[earlier] < numbers[later]
      }
    }
}

proof fn times_in_all(edits: [RowEdit], position: Int, change_number: Int) {
  claim times_in(edits, edits.size, position, change_number)
    == times_of(edits, position, change_number)
}

proof fn sorting_keeps_edits(
  edits: [RowEdit],
  sorted: [RowEdit],
  all: [StoredEdit],
  placed: [Int],
  start: Int,
  end: Int,
) {
  require has_edits(edits, all, placed, start, end), is_permutation(sorted, edits)
  claim has_edits(sorted, all, placed, start, end)
}

proof fn supports_are_true(
  edits: [RowEdit],
  all: [StoredEdit],
  placed: [Int],
  start: Int,
  end: Int,
  tallies: [Tally],
  tally_of: [u32],
  entries: [Entry],
  recurring: [Tally],
  numbers: [u32],
) {
  require has_edits(edits, all, placed, start, end),
    are_counted(edits, edits.size, tallies, tallies.size, tally_of)
  require are_parted(
    tallies, tallies.size, entries, entries.size, recurring, recurring.size, numbers,
  )
  claim lone.are_in_order(entries) and are_all_found(all, entries, recurring, start, end)
  claim every k, entry in entries {
    entry.number == k
      and start <= entry.position < end
      and support_of(all, entry.position, entry.change_number) == 1
  }

  claim every tally in recurring {
    start <= tally.position < end
      and 1 < tally.support == support_of(all, tally.position, tally.change_number)
  }

  claim every later in 0..recurring.size {
    every earlier in 0..later { recurring[earlier].position <= recurring[later].position }
  }

  prove every tally in tallies {
    start <= tally.position < end
      and 0 < tally.support == support_of(all, tally.position, tally.change_number)
  } by {
    times_in_all(edits, tally.position, tally.change_number)
  }
}

spec fn entry_of(each: RowEdit, number: u32) -> Entry {
  Entry { position: each.position, change_number: each.change_number, number }
}

// Each edit goes to one of its row's two bins, with its number among the differences of that kind.
spec fn are_binned(
  edits: [RowEdit],
  entries: [Entry],
  recurring: [Tally],
  bins: [Int],
  given: [Entry],
) -> Bool {
  go_right(edits)
    and bins.size == edits.size == given.size
    and (every at, each in edits {
      spec number = given[at].number
      given[at] == entry_of(each, number)
        and if bins[at] == 2 * each.row {
          entries.get(number) == given[at]
        } else {
          bins[at] == 2 * each.row + 1
            and number < recurring.size
            and is_tally_of(recurring[number], each)
        }
    })
    and every later in 0..edits.size {
      every earlier in 0..later {
        bins[earlier] != bins[later]
          or bins[later] % 2 == 1
          or given[earlier].number < given[later].number
      }
    }
}

proof fn edits_are_binned(
  edits: [RowEdit],
  tallies: [Tally],
  tally_of: [u32],
  entries: [Entry],
  recurring: [Tally],
  numbers: [u32],
  bins: [Int],
  given: [Entry],
) {
  require go_right(edits), are_counted(edits, edits.size, tallies, tallies.size, tally_of)
  require are_parted(
    tallies, tallies.size, entries, entries.size, recurring, recurring.size, numbers,
  )
  require bins.size == edits.size == given.size,
    every at, each in edits {
      bins[at] == 2 * each.row + Int(tallies[tally_of[at]].support > 1)
        and given[at] == entry_of(each, numbers[tally_of[at]])
    }

  claim are_binned(edits, entries, recurring, bins, given)
}

proof fn lone_bin_is_in_order(
  edits: [RowEdit],
  entries: [Entry],
  recurring: [Tally],
  bins: [Int],
  given: [Entry],
  row: Int,
  own: [Entry],
) {
  require are_binned(edits, entries, recurring, bins, given),
    counting.are_picked(bins, given, 2 * row, own)
  claim lone.are_in_order(own)
}

proof fn bins_make_a_row(
  edits: [RowEdit],
  all: [StoredEdit],
  placed: [Int],
  start: Int,
  end: Int,
  entries: [Entry],
  recurring: [Tally],
  bins: [Int],
  given: [Entry],
  row: Int,
  own_lone: [Entry],
  own_recurring: [Entry],
  blocks: [lone.Block],
  indexes: [u32],
) {
  require has_edits(edits, all, placed, start, end),
    are_binned(edits, entries, recurring, bins, given)
  require every each in all {
    each.owner < placed.size and 0 <= placed[each.owner] < 1 << 32
  }

  require counting.are_picked(bins, given, 2 * row, own_lone),
    counting.are_picked(bins, given, 2 * row + 1, own_recurring)
  require lone.have_entries(blocks, own_lone), indexes == own_recurring.map(each => each.number)
  claim is_row(recurring, entries, indexes, blocks, all, placed, row, start, end)

  prove every index in indexes {
    index < recurring.size
      and is_in_row(all, placed, row, recurring[index].position, recurring[index].change_number)
  }

  prove every entry in own_lone {
    entries.get(entry.number) == entry
      and is_in_row(all, placed, row, entry.position, entry.change_number)
  }

  prove every at, each in edits {
    if each.row == row {
      if bins[at] == 2 * row {
        entries.has(given[at]) and lone.lists(blocks, given[at])
      } else {
        indexes.has(given[at].number)
      }
    }
  }
}

// The census has just the differences from `start` up to `end`, and each has its true support.
internal spec fn Census.has_supports(self, edits: [StoredEdit], start: Int, end: Int) -> Bool {
  opaque

  @lone_count == @lone_entries.size
    and lone.are_in_order(@lone_entries)
    and are_all_found(edits, @lone_entries, @recurring, start, end)
    and (every k, entry in @lone_entries {
      entry.number == k
        and start <= entry.position < end
        and support_of(edits, entry.position, entry.change_number) == 1
    })
    and (every tally in @recurring {
      start <= tally.position < end
        and 1 < tally.support == support_of(edits, tally.position, tally.change_number)
    })
    and every later in 0..@recurring.size {
      every earlier in 0..later { @recurring[earlier].position <= @recurring[later].position }
    }
}

internal spec fn are_all_found(
  edits: [StoredEdit],
  entries: [Entry],
  recurring: [Tally],
  start: Int,
  end: Int,
) -> Bool {
  every each in edits {
    if start <= each.position < end {
      (any tally in recurring {
        tally.position == each.position and tally.change_number == each.change_number
      })
        or any entry in entries {
          entry.position == each.position and entry.change_number == each.change_number
        }
    }
  }
}

// A row lists just the differences that its reads have, from `start` up to `end`.
internal spec fn Census.has_row(
  self,
  edits: [StoredEdit],
  placed: [Int],
  row: Int,
  start: Int,
  end: Int,
) -> Bool {
  is_row(
    @recurring,
    @lone_entries,
    @recurring_by_row.row(row),
    @lone_by_row.row(row),
    edits,
    placed,
    row,
    start,
    end,
  )
}

internal spec fn is_row(
  recurring: [Tally],
  entries: [Entry],
  indexes: [u32],
  blocks: [lone.Block],
  edits: [StoredEdit],
  placed: [Int],
  row: Int,
  start: Int,
  end: Int,
) -> Bool {
  opaque

  lone.are_in_line(blocks)
    and (every index in indexes {
      index < recurring.size
        and is_in_row(edits, placed, row, recurring[index].position, recurring[index].change_number)
    })
    and (every later in 0..indexes.size {
      every earlier in 0..later {
        recurring[indexes[earlier]].position <= recurring[indexes[later]].position
      }
    })
    and (every entry: Entry {
      if lone.lists(blocks, entry) {
        entries.get(entry.number) == entry
          and is_in_row(edits, placed, row, entry.position, entry.change_number)
      }
    })
    and every each in edits {
      if start <= each.position < end and placed.get(each.owner) == row {
        (any index in indexes {
          recurring[index].position == each.position
            and recurring[index].change_number == each.change_number
        })
          or any entry in entries {
            entry.position == each.position
              and entry.change_number == each.change_number
              and lone.lists(blocks, entry)
          }
      }
    }
}
