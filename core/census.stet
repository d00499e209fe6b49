// Counts the reads that support each difference in one section, and deals the edits out to rows.

import ./lone { Mark }
import ./packed { Lanes, block_size }
import ./reads { Shape }
import ./rows { Packing }
import ./sections { Section }
import ./shelves { ByRow, Dealer }
import ./stored { StoredEdits }

internal data Tally { position: u32, change_number: u32, support: u32 }

// Everything here goes from left to right, and at one position, as it was first added.
internal data Census {
  // The differences that several reads have, and for each row, the indexes of those in it.
  recurring: List<Tally>,
  recurring_by_row: ByRow<u32>,
  // The differences that one read has, both all together and by row.
  lone_count: Int,
  lone: List<lone.Block>,
  lone_by_row: ByRow<lone.Block>,
  bytes: List<u8>,
}

type RowEdit { position: u32, change_number: u32, row: u32 }

internal fn Census.new(
  stored: StoredEdits,
  section: Section,
  shelf: Int,
  packing: Packing,
  shapes: [Shape],
) -> Census {
  edits = sort(gather(stored, section, packing), section)
  (tallies, tally_of_edit) = count(edits, shapes.size)
  (lone_marks, recurring, numbers) = part(tallies)

  // Each row has two bins, and the second is for its recurring differences.
  bins = List.filled_by(edits.size, at => {
    2 * Int(edits[at].row) + Int(tallies[tally_of_edit[at]].support > 1)
  })

  var dealer =
    Dealer.new(bins, 2 * packing.row_count, Mark { position: 0, change_number: 0, number: 0 })
  for at, RowEdit { position, change_number, .. } in edits {
    invariant dealer.rows == bins and dealer.given.size == at

    dealer.put(bins[at], Mark { position, change_number, number: numbers[tally_of_edit[at]] })
  }

  dealt = dealer.finish()
  var bytes = List<u8>(), all_lone = List<lone.Block>()
  bytes.reserve(10 * lone_marks.size)
  lone.shelve(lone_marks, shapes, shelf, edit bytes, edit all_lone)

  var lone_by_row = ByRow { items: List<lone.Block>(), bounds: [0] }
  var recurring_by_row = ByRow { items: List<u32>(), bounds: [0] }
  recurring_by_row.items.reserve_exact(edits.size - lone_marks.size)
  for row in 0..packing.row_count {
    lone.shelve(dealt.of_row(2 * row), shapes, shelf, edit bytes, edit lone_by_row.items)
    lone_by_row.bounds.push(u32(lone_by_row.items.size))
    for mark in dealt.of_row(2 * row + 1) { recurring_by_row.items.push(mark.number) }
    recurring_by_row.bounds.push(u32(recurring_by_row.items.size))
  }

  Census {
    recurring,
    recurring_by_row,
    lone_count: lone_marks.size,
    lone: all_lone,
    lone_by_row,
    bytes: copy bytes[..],
  }
}

// The section's edits, in the order they were added.
fn gather(stored: StoredEdits, section: Section, packing: Packing) -> List<RowEdit> {
  var edits =
    List.filled(section.blocks.size * block_size, RowEdit { position: 0, change_number: 0, row: 0 })
  var positions: Lanes = [0; block_size], changes: Lanes = [0; block_size]
  var owners: Lanes = [0; block_size], kept = 0
  for block in section.blocks {
    for k in 0..stored.get(block, edit positions, edit changes, edit owners) {
      position = positions[k]
      edits[kept] = RowEdit { position, change_number: changes[k], row: packing.row_of(owners[k]) }
      kept += Int((section.start <= position) & (position < section.end))
    }
  }

  edits.truncate(kept)
  edits
}

// Sorts by position, and keeps the order at each. It's a radix sort with as few passes as will do.
fn sort(take edits: List<RowEdit>, section: Section) -> List<RowEdit> {
  if edits.size < 256 { return edits.sorted_by(each => each.position) }

  start = u32(section.start)
  all_bits = max((section.end - section.start - 1).bit_width(), 1)
  bits = all_bits.ceil_div(all_bits.ceil_div(11))
  mask = u32((1 << bits) - 1)
  var from = edits, to = List.filled(from.size, RowEdit { position: 0, change_number: 0, row: 0 })
  for shift in 0..all_bits by bits {
    var next = [u32(0); 1 << 11], before: u32 = 0
    for each in from { next[((each.position - start) >> shift) & mask] += 1 }
    for edit own in next { before += replace(edit own, before) }
    for each in from {
      edit own = next[((each.position - start) >> shift) & mask]
      to[own] = each
      own += 1
    }

    swap(edit from, edit to)
  }

  from
}

// Returns the differences, and which of them each edit is.
fn count(edits: [RowEdit], change_count: Int) -> (List<Tally>, List<u32>) {
  // Each change's latest tally, counted from 1. If it's from before this position's first, this
  // edit needs a new one, so no hashing or searching is needed, however many changes meet at a
  // position.
  var latest = List.filled(change_count, u32(0)), before_position: u32 = 0, previous: u32 = 0
  var tallies = List.filled(edits.size, Tally { position: 0, change_number: 0, support: 0 })
  var tally_of_edit = List.filled(edits.size, u32(0)), tally_count: u32 = 0
  for at, each in edits {
    before_position = max(before_position, tally_count * u32(Int(each.position != previous)))
    previous = each.position
    is_new = u32(Int(latest[each.change_number] <= before_position))
    tally_count += is_new
    own = max(latest[each.change_number], tally_count * is_new)
    latest[each.change_number] = own
    support = tallies[own - 1].support + 1
    tallies[own - 1] = Tally { position: each.position, change_number: each.change_number, support }
    tally_of_edit[at] = own - 1
  }

  tallies.truncate(tally_count)
  (tallies, tally_of_edit)
}

// Returns the lone differences, the recurring ones, and each tally's index among its own kind. Each
// is written to both lists and kept by one, since a branch would often be mispredicted.
fn part(tallies: [Tally]) -> (List<Mark>, List<Tally>, List<u32>) {
  lone_count = tallies.count(tally => tally.support == 1)
  var marks = List.filled(lone_count + 1, Mark { position: 0, change_number: 0, number: 0 })
  var recurring =
    List.filled(tallies.size - lone_count + 1, Tally { position: 0, change_number: 0, support: 0 })
  var numbers = List.filled(tallies.size, u32(0)), next = [u32(0); 2]
  for at, tally in tallies {
    marks[next[0]] = Mark {
      position: tally.position,
      change_number: tally.change_number,
      number: next[0],
    }

    recurring[next[1]] = tally
    is_lone = tally.support == 1
    numbers[at] = if is_lone { next[0] } else { next[1] }
    next = [next[0] + u32(Int(is_lone)), next[1] + u32(Int(not is_lone))]
  }

  marks.pop()
  recurring.pop()
  (marks, recurring, numbers)
}
