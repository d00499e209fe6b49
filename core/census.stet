// Counts the reads that support each difference in one section, and deals the edits out to rows.

part proofs/census

import ./counting { below, seen }
import ./lone { Entry }
import ./packed { Lanes, block_size }
import ./reads { Shape }
import ./rows { Packing }
import ./sections { Section, lists_blocks }
import ./shelves { ByRow, Dealer }
import ./stored { StoredEdit, StoredEdits, extents_hold_edits }

internal data Tally { position: u32, change_number: u32, support: u32 }

// How many of the edits are this change at this position.
internal spec fn support_of(edits: [StoredEdit], position: Int, change_number: Int) -> Int {
  opaque

  claim result >= 0
    and (result > 0) == any each in edits {
      each.position == position and each.change_number == change_number
    }

  edits.count(each => each.position == position and each.change_number == change_number)
}

// Whether a read in this row has this change at this position. `placed` has each read's row.
internal spec fn is_in_row(
  edits: [StoredEdit],
  placed: [Int],
  row: Int,
  position: Int,
  change_number: Int,
) -> Bool {
  any each in edits {
    each.position == position
      and each.change_number == change_number
      and placed.get(each.owner) == row
  }
}

// Everything here goes from left to right, and at one position, as it was first added.
internal data Census {
  // The differences that several reads have, and for each row, the indexes of those in it.
  recurring: List<Tally>,
  recurring_by_row: ByRow<u32>,
  // The differences that one read has, both all together and by row.
  lone_count: Int,
  lone: List<lone.Block>,
  lone_by_row: ByRow<lone.Block>,
  bytes: List<u8>,
  lone_entries: ProofOnly<List<Entry>>,
}

// All that later steps rely on.
internal spec fn Census.is_of(
  self,
  edits: [StoredEdit],
  placed: [Int],
  row_count: Int,
  shapes: [Shape],
  shelf: Int,
  section: Section,
) -> Bool {
  @has_supports(edits, section.start, section.end)
    and lone.are_on_shelf(@bytes, shelf, shapes, @lone)
    and lone.have_entries(@lone, @lone_entries)
    and every row in 0..row_count {
      @has_row(edits, placed, row, section.start, section.end)
        and lone.are_on_shelf(@bytes, shelf, shapes, @lone_by_row.row(row))
    }
}

type RowEdit { position: u32, change_number: u32, row: u32 }

internal fn Census.new(
  stored: StoredEdits,
  section: Section,
  shelf: Int,
  packing: Packing,
  shapes: [Shape],
) -> Census {
  proved require lists_blocks(section, stored.blocks, stored.blocks.size)
  proved require every each in stored.in_blocks { each.owner < packing.rows().size }
  claim result.is_of(stored.in_blocks, packing.rows(), packing.row_count, shapes, shelf, section)

  spec (all, placed, start, end) = (stored.in_blocks, packing.rows(), section.start, section.end)
  unsorted = gather(stored, section, packing)
  spec gathered_edits = unsorted
  edits = sort(unsorted, section)
  proof sorting_keeps_edits(gathered_edits, edits, all, placed, start, end)
  (tallies, tally_of_edit) = count(edits, shapes.size)
  (lone_entries, recurring, numbers) = part(tallies)
  proof supports_are_true(
    edits, all, placed, start, end, tallies, tally_of_edit, lone_entries, recurring, numbers,
  )

  // Each row has two bins, and the second is for its recurring differences.
  bins = List.filled_by(edits.size, at => {
    2 * Int(edits[at].row) + Int(tallies[tally_of_edit[at]].support > 1)
  })

  prove every each in edits { each.row < packing.row_count }
  var dealer =
    Dealer.new(bins, 2 * packing.row_count, Entry { position: 0, change_number: 0, number: 0 })
  for at, RowEdit { position, change_number, .. } in edits {
    invariant dealer.rows == bins
      and dealer.given.size == at
      and dealer.row_count() == 2 * packing.row_count
    invariant every done in 0..at {
      dealer.given[done] == entry_of(edits[done], numbers[tally_of_edit[done]])
    }

    dealer.put(bins[at], Entry { position, change_number, number: numbers[tally_of_edit[at]] })
  }

  spec given = dealer.given
  proof edits_are_binned(
    edits, tallies, tally_of_edit, lone_entries, recurring, numbers, bins, given,
  )
  dealt = dealer.finish()

  var bytes = List<u8>(), all_lone = List<lone.Block>()
  bytes.reserve(10 * lone_entries.size)
  lone.shelve(lone_entries, shapes, shelf, edit bytes, edit all_lone)
  prove all_lone[0..] == all_lone

  var lone_by_row = ByRow { items: List<lone.Block>(), bounds: [0] }
  var recurring_by_row = ByRow { items: List<u32>(), bounds: [0] }
  recurring_by_row.items.reserve_exact(edits.size - lone_entries.size)
  for row in 0..packing.row_count {
    invariant lone_by_row.has_rows(row)
      and recurring_by_row.has_rows(row)
      and lone.are_on_shelf(bytes, shelf, shapes, all_lone)
    invariant every done in 0..row {
      is_row(
        recurring,
        lone_entries,
        recurring_by_row.row(done),
        lone_by_row.row(done),
        all,
        placed,
        done,
        start,
        end,
      ) and lone.are_on_shelf(bytes, shelf, shapes, lone_by_row.row(done))
    }

    (own_lone, own_recurring) = (dealt.of_row(2 * row), dealt.of_row(2 * row + 1))
    lone_before: ProofOnly<ByRow<lone.Block>> = proof_only(lone_by_row)
    spec bytes_before = bytes
    proof lone_bin_is_in_order(edits, lone_entries, recurring, bins, given, row, own_lone)
    lone.shelve(own_lone, shapes, shelf, edit bytes, edit lone_by_row.items)
    lone_by_row.end_row(lone_before)
    proof lone.blocks_stay(bytes_before, bytes, shelf, shapes, all_lone)
    prove every done in 0..row {
      lone.are_on_shelf(bytes, shelf, shapes, lone_before.row(done))
    } by {
      lone.blocks_stay(bytes_before, bytes, shelf, shapes, lone_before.row(done))
    }

    recurring_before: ProofOnly<ByRow<u32>> = proof_only(recurring_by_row)
    for at, entry in own_recurring {
      invariant recurring_by_row.bounds == recurring_before.bounds
      invariant recurring_by_row.items
        == recurring_before.items + own_recurring[..at].map(each => each.number)

      recurring_by_row.items.push(entry.number)
    }

    recurring_by_row.end_row(recurring_before)
    proof bins_make_a_row(
      edits,
      all,
      placed,
      start,
      end,
      lone_entries,
      recurring,
      bins,
      given,
      row,
      own_lone,
      own_recurring,
      lone_by_row.row(row),
      recurring_by_row.row(row),
    )
  }

  census = Census {
    recurring,
    recurring_by_row,
    lone_count: lone_entries.size,
    lone: all_lone,
    lone_by_row,
    bytes: copy bytes[..],
    lone_entries: proof_only(lone_entries),
  }

  proof unfold census.has_supports(all, start, end)
  census
}

// The section's edits, in the order they were added.
fn gather(stored: StoredEdits, section: Section, packing: Packing) -> List<RowEdit> {
  proved require lists_blocks(section, stored.blocks, stored.blocks.size)
  claim has_edits(result, stored.in_blocks, packing.rows(), section.start, section.end)

  spec (all, placed) = (stored.in_blocks, packing.rows())
  var edits =
    List.filled(section.blocks.size * block_size, RowEdit { position: 0, change_number: 0, row: 0 })
  var positions: Lanes = [0; block_size], changes: Lanes = [0; block_size]
  var owners: Lanes = [0; block_size], kept = 0
  for at, block in section.blocks {
    invariant 0 <= kept <= edits.size
      and edits[..kept] == gathered(all, placed, section, edits_before(stored, section.after(at)))

    proof skipped_edits_miss(stored, placed, section, at)
    for k in 0..stored.get(block, edit positions, edit changes, edit owners) {
      invariant 0 <= kept <= edits.size
        and edits[..kept] == gathered(all, placed, section, block * block_size + k)

      position = positions[k]
      edits[kept] = RowEdit { position, change_number: changes[k], row: packing.row_of(owners[k]) }
      kept += Int((section.start <= position) & (position < section.end))
    }
  }

  proof skipped_edits_miss(stored, placed, section, section.blocks.size)
  proof gathered_has_edits(all, placed, section, all.size)
  edits.truncate(kept)
  edits
}

// Sorts by position, and keeps the order at each. It's a radix sort with as few passes as will do.
fn sort(take edits: List<RowEdit>, section: Section) -> List<RowEdit> {
  proved require every each in edits { section.start <= each.position < section.end }
  claim is_permutation(result, old edits) and go_right(result)

  if edits.size < 256 { return edits.sorted_by(each => each.position) }

  start = u32(section.start)
  all_bits = max((section.end - section.start - 1).bit_width(), 1)
  bits = all_bits.ceil_div(all_bits.ceil_div(11))
  spec unsorted = edits
  var from = edits, to = List.filled(from.size, RowEdit { position: 0, change_number: 0, row: 0 })
  var shift = 0
  while shift < all_bits {
    invariant shift >= 0 and to.size == from.size and is_permutation(from, unsorted)

    // The edits are in order by the low bits of their offsets that the passes have used so far.
    invariant are_sorted_below(from, start, 1 << shift)

    deal_by_digit(from, edit to, start, shift, bits)
    proof one_more_digit(from, to, start, 1 << shift, 1 << bits)
    prove (1 << shift) * (1 << bits) == 1 << (shift + bits)
    swap(edit from, edit to)
    shift += bits
  }

  proof all_digits(from, start, 1 << shift)
  from
}

inline fn deal_by_digit(from: [RowEdit], edit to: [RowEdit], start: u32, shift: Int, bits: Int) {
  proved require 0 <= shift, 0 < bits <= 11, to.size == from.size

  spec keys = digits_of(from, start, 1 << shift, 1 << bits)
  claim counting.are_dealt(keys, from, from.size, to)

  mask = u32((1 << bits) - 1)
  var next = [u32(0); 1 << 11], before: u32 = 0
  for at, each in from {
    invariant every digit, own in next { own == seen(keys, at, digit) }

    next[digit_of(each.position - start, shift, mask, proof_only(bits))] += 1
  }

  for digit, edit own in next {
    invariant before == below(keys, digit)
    invariant every other, each in next {
      each == if other < digit { below(keys, other) } else { seen(keys, keys.size, other) }
    }

    before += replace(edit own, before)
  }

  for at, each in from {
    invariant every digit, own in next { own == below(keys, digit) + seen(keys, at, digit) }
    invariant counting.are_dealt(keys, from, at, to)

    proof counting.slot_is_new(keys, at)
    edit own = next[digit_of(each.position - start, shift, mask, proof_only(bits))]
    to[own] = each
    own += 1
  }
}

inline fn digit_of(offset: u32, shift: Int, mask: u32, bits: ProofOnly<Int>) -> u32 {
  proved require 0 <= shift, 0 < bits <= 11, mask == (1 << bits) - 1
  claim result == offset / (1 << shift) % (1 << bits)

  (offset >> shift) & mask
}

// Returns the differences, and which of them each edit is.
fn count(edits: [RowEdit], change_count: Int) -> (List<Tally>, List<u32>) {
  proved require go_right(edits)
  claim are_counted(edits, edits.size, result.0, result.0.size, result.1)

  // Each change's latest tally, counted from 1. If it's from before this position's first, this
  // edit needs a new one, so no hashing or searching is needed, however many changes meet at a
  // position.
  var latest = List.filled(change_count, u32(0)), before_position: u32 = 0, previous: u32 = 0
  var tallies = List.filled(edits.size, Tally { position: 0, change_number: 0, support: 0 })
  var tally_of_edit = List.filled(edits.size, u32(0)), tally_count: u32 = 0
  for at, each in edits {
    invariant before_position <= tally_count <= at
      and tallies.size == tally_of_edit.size == edits.size
    invariant previous == if at == 0 { 0 } else { edits[at - 1].position }
    invariant are_counted(edits, at, tallies, tally_count, tally_of_edit)
    invariant every unused in Int(tally_count)..tallies.size { tallies[unused].support == 0 }
    invariant are_latest(latest, tallies, tally_count, before_position, previous)

    before_position = max(before_position, tally_count * u32(Int(each.position != previous)))
    previous = each.position
    is_new = u32(Int(latest[each.change_number] <= before_position))
    tally_count += is_new
    own = max(latest[each.change_number], tally_count * is_new)
    latest[each.change_number] = own
    support = tallies[own - 1].support + 1
    tallies[own - 1] = Tally { position: each.position, change_number: each.change_number, support }
    tally_of_edit[at] = own - 1
  }

  tallies.truncate(tally_count)
  (tallies, tally_of_edit)
}

// Returns the lone differences, the recurring ones, and each tally's index among its own kind. Each
// is written to both lists and kept by one, since a branch would often be mispredicted.
fn part(tallies: [Tally]) -> (List<Entry>, List<Tally>, List<u32>) {
  claim are_parted(
    tallies, tallies.size, result.0, result.0.size, result.1, result.1.size, result.2,
  )

  lone_count = tallies.count(tally => tally.support == 1)
  var entries = List.filled(lone_count + 1, Entry { position: 0, change_number: 0, number: 0 })
  var recurring =
    List.filled(tallies.size - lone_count + 1, Tally { position: 0, change_number: 0, support: 0 })
  var numbers = List.filled(tallies.size, u32(0)), next = [u32(0); 2]
  for at, tally in tallies {
    invariant next[0] == tallies[..at].count(each => each.support == 1) and next[0] + next[1] == at
    invariant are_parted(tallies, at, entries, next[0], recurring, next[1], numbers)

    entries[next[0]] = Entry {
      position: tally.position,
      change_number: tally.change_number,
      number: next[0],
    }

    recurring[next[1]] = tally
    is_lone = tally.support == 1
    numbers[at] = if is_lone { next[0] } else { next[1] }
    next = [next[0] + u32(Int(is_lone)), next[1] + u32(Int(not is_lone))]
  }

  entries.pop()
  recurring.pop()
  (entries, recurring, numbers)
}
