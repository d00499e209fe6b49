// Gives each read the highest row that has room for it, in one sweep from left to right.
//
// No choice depends on a lower row. So the first k rows are just what a stack of only k rows would
// hold, and one packing serves every window and every limit on rows.

part proofs/rows

import masks
import parallel
import sorted/numbers
import ./free_rows { FreeRows }
import ./packed { Lanes, block_size }
import ./search
import ./stored { Span, StoredReads, are_in_order }

// The fewest blank letters between two reads in a row. With none, two reads would look like one,
// and an insertion at the end of one would be drawn on the next.
pub type Spacing = Int where 1 <= it <= 0xffff_ffff

// The top rows are the bits of one word. A read that finds no room there is called deep.
const top_rows = 64

internal type Packing {
  // Each read's row, or for a deep one, `top_rows` plus how many in its block were deep before it.
  places: List<u8>,
  // How many reads were deep before each block.
  deep_before: List<u32>,
  deep_rows: List<u32>,
  // Where each deep read starts, in order.
  deep_starts: List<u32>,
  internal readonly row_count: Int,
}
  claim 0 <= @row_count <= 1 << 32
  claim every row in rows_from(@places, @deep_before, @deep_rows) { 0 <= row < @row_count }

internal fn Packing.read_count(self) -> Int { @places.size }

// The reads in the rows after these are the deep ones.
internal fn Packing.top_row_count(self) -> Int { min(@row_count, top_rows) }

// How many deep reads start from `start` up to, but not including, `end`.
internal fn Packing.count_deep_starts(self, start: Int, end: Int) -> Int {
  search.count_below(@deep_starts, end, each => each)
    - search.count_below(@deep_starts, start, each => each)
}

// Each read's row.
internal spec fn Packing.rows(self) -> [Int] { rows_from(@places, @deep_before, @deep_rows) }

// Whether one of the first `count` reads is in a row, and too close for another to start there.
internal spec fn is_taken(
  reads: [Span],
  spacing: Int,
  rows: [Int],
  count: Int,
  row: Int,
  start: Int,
) -> Bool {
  require count <= reads.size, count <= rows.size

  any earlier in 0..count {
    rows[earlier] == row and start < reads[earlier].end + spacing
  }
}

// Each read has room in its own row, and in no higher one.
internal spec fn is_packed(reads: [Span], spacing: Int, rows: [Int]) -> Bool {
  rows.size == reads.size and every index in 0..reads.size {
    rows[index] >= 0
      and not is_taken(reads, spacing, rows, index, rows[index], reads[index].start)
      and every row in 0..rows[index] {
        is_taken(reads, spacing, rows, index, row, reads[index].start)
      }
  }
}

// No read is empty, and none overlaps an earlier one in its row.
internal spec fn are_apart_in_rows(reads: [Span], rows: [Int]) -> Bool {
  opaque

  claim if result { rows.size == reads.size }

  rows.size == reads.size and every later in 0..reads.size {
    reads[later].start < reads[later].end and every earlier in 0..later {
      rows[earlier] != rows[later] or reads[earlier].end <= reads[later].start
    }
  }
}

internal inline fn Packing.row_of(self, index: Int) -> u32 {
  claim 0 <= index < @rows().size and result == @rows()[index]

  place = @places[index]
  if place < top_rows { return place }
  @deep_rows[@deep_before[index / block_size] + Int(place) - top_rows]
}

// The rows of the reads from `first` up to `end`.
internal simd fn Packing.rows_of(self, first: Int, end: Int) -> List<Int> {
  claim 0 <= first <= end <= @rows().size and result == @rows()[first..end]

  places = @places[first..end]
  var rows = places.map(place => Int(place))
  if places.any(place => place >= top_rows) {
    for at, edit row in rows { row = @row_of(first + at) }
  }

  rows
}

internal fn pack(reads: StoredReads, spacing: Spacing) -> Packing {
  proved require reads.is_flushed()
  claim is_packed(reads.all, spacing, result.rows())
  claim are_apart_in_rows(reads.all, result.rows())

  var places = List.filled(reads.size, u8(0)), deep = Deep {}
  pack_top(reads, spacing, edit places, edit deep)

  var deep_rows = List.filled(deep.starts.size, u32(0))
  bounds = copy deep.cuts + [deep.starts.size]
  parallel.parts(edit deep_rows, bounds, (part, edit rows) => {
    invariant every index in 0..bounds[part] {
      fits_deep(deep.free_from, deep_rows, 0, index, deep.starts[index])
    }

    (first, end) = (bounds[part], bounds[part + 1])
    pack_deep(deep.starts[first..end], deep.free_from[first..end], edit rows)
  })

  last_row = deep_rows.max().map(row => Int(row)) else places.max().map(place => Int(place)) else -1
  proof halves_join(reads.all, spacing, places, deep.before, deep.starts, deep.free_from, deep_rows)
  Packing {
    places,
    deep_before: deep.before,
    deep_rows,
    deep_starts: deep.starts,
    row_count: last_row + 1,
  }
}

// The deep reads. At each of `cuts` all the deep rows are free, so the parts between them can be
// packed on different cores.
type Deep {
  starts: List<u32> = [],
  free_from: List<u32> = [],
  before: List<u32> = [],
  cuts: List<Int> = [0],
  all_free_from: u32 = 0,
}
  claim are_deep_reads(@starts, @free_from) and are_cuts(@starts, @free_from, @cuts)
  claim every each in @free_from { each <= @all_free_from }

inline fn Deep.push(edit self, start: u32, free_from: u32) {
  proved require start < free_from,
    @starts.size + 1 < 1 << 32,
    every each in @starts { each <= start }
  claim @starts == old @starts + [start] and @free_from == old @free_from + [free_from]

  if @all_free_from <= start and @starts.size > 0 { @cuts.push(@starts.size) }
  @all_free_from = max(@all_free_from, free_from)
  @starts.push(start)
  @free_from.push(free_from)
}

simd fn pack_top(reads: StoredReads, spacing: Spacing, edit places: [u8], edit deep: Deep) {
  proved require reads.is_flushed(),
    places.size == reads.size,
    deep.starts.size == 0,
    deep.before.size == 0
  claim has_places(reads.all, spacing, places, deep.before, reads.size)
  claim has_deep(reads.all, spacing, deep.starts, deep.free_from, reads.size)

  spec all = reads.all
  var free_from = [u32(0); top_rows], starts: Lanes = [0; block_size], ends: Lanes = [0; block_size]
  for block in 0..reads.blocks.size {
    spec first = min(block * block_size, reads.size)

    invariant free_from == frees_after(all, spacing, first) and deep.before.size == block
    invariant has_deep(all, spacing, deep.starts, deep.free_from, first)

    count = reads.get(block, edit starts, edit ends)

    // No read starts at the highest u32, so a row that's free from there is never free.
    for edit end in ends { end = end.saturating_add(u32(spacing)) }
    prove is_batch(all, spacing, first, starts[..count], ends)

    var own_places = [u8(0); block_size], placed = 0
    while placed < count {
      invariant are_placed(all, spacing, first, own_places, placed)

      placed = place_batch(
        starts[..count],
        ends,
        placed,
        edit free_from,
        edit own_places,
        proof_only(all),
        proof_only(spacing),
        proof_only(first),
      )
    }

    deep.before.push(u32(deep.starts.size))
    var left_over = masks.bitmask_x64(k => own_places[k] == top_rows), next_place = u8(top_rows)
    spec (top_places, before, places_before) = (own_places, deep.before, places)
    spec var from = 0
    while left_over != 0 {
      invariant 0 <= from <= count and deep.before == before
      invariant every k in 0..64 {
        has_bit(left_over, k) == (k >= from and top_places[k] == top_rows)
      }

      invariant next_place
        == top_rows + deep_count(all, spacing, first + from) - deep_count(all, spacing, first)
      invariant every k in 0..count {
        own_places[k] == if k < from { place_of(all, spacing, first + k) } else { top_places[k] }
      }

      invariant has_deep(all, spacing, deep.starts, deep.free_from, first + from)

      k = masks.first_set_bit(left_over)
      prove from <= k < count

      proof none_are_deep(all, spacing, deep.starts, deep.free_from, first + from, first + k)
      left_over = masks.clear_first_set_bit(left_over)
      deep.push(starts[k], ends[k])
      own_places[k] = next_place
      next_place += 1
      spec from = k + 1
    }

    prove every index in first + from..first + count { top_row(all, spacing, index) < top_rows }

    places[block * block_size..block * block_size + count].copy_from(own_places[..count])
  }
}

// Places the reads from `first` on, until a row that one of them took comes free again, and returns
// where it stopped. Till then it's enough to know how far off each row was at the start, in a byte.
inline fn place_batch(
  starts: [u32],
  frees: Lanes,
  first: Int,
  edit free_from: [u32; top_rows],
  edit places: [u8; block_size],
  all: ProofOnly<List<Span>>,
  spacing: ProofOnly<Int>,
  offset: ProofOnly<Int>,
) -> Int {
  require 0 <= first < starts.size <= block_size
  proved require is_batch(all, spacing, offset, starts, frees)
  proved require free_from == frees_after(all, spacing, offset + first)
  proved require are_placed(all, spacing, offset, places, first)
  claim first <= result <= starts.size and free_from == frees_after(all, spacing, offset + result)
  claim are_placed(all, spacing, offset, places, result)

  base = starts[first]
  var waits = [u8(0); top_rows]
  for row in 0..top_rows { waits[row] = u8(min(max(free_from[row], base) - base, 255)) }

  var at = first, untaken = u64.max_value(), until = base.saturating_add(255)
  while at < starts.size and starts[at] < until {
    invariant first <= at <= starts.size and until <= base + 255
    invariant free_from == frees_after(all, spacing, offset + at)
    invariant every row in 0..top_rows {
      if has_bit(untaken, row) {
        waits[row] == min(max(free_from[row], base) - base, 255)
      } else {
        until <= free_from[row]
      }
    }

    distance = u8.wrap(starts[at] -% base)
    free = masks.bitmask_x64(row => waits[row] <= distance) & untaken
    prove every row in 0..top_rows { has_bit(free, row) == (free_from[row] <= starts[at]) }
    proof next_top_row(all, spacing, offset + at, masks.first_set_bit(free))
    places[at] = u8(free.trailing_zeros())
    if free != 0 {
      row = masks.first_set_bit(free)
      free_from[row] = frees[at]
      untaken ^= u64(1) << row
      until = min(until, frees[at])
    }

    at += 1
  }

  at
}

fn pack_deep(starts: [u32], free_from: [u32], edit rows: [u32]) {
  proved require are_deep_reads(starts, free_from), rows.size == starts.size
  claim every index in 0..starts.size { fits_deep(free_from, rows, 0, index, starts[index]) }

  // Each key is a position and then an index, so that plain numbers can be sorted.
  var by_end = List.filled_by(starts.size, index => (u64(free_from[index]) << 32) | u64(index))
  spec keys = by_end
  numbers.sort_u64s(edit by_end)
  proof keys_are_sorted(free_from, keys, by_end)

  // A read has ended if its key is below `limit`, and `holders` has the latest read in each row.
  spec var limit = 0
  spec var holders = List<Int>()
  var free = FreeRows.new(64), ended = 0, row_count = 0
  for index, start in starts {
    invariant holders.size == row_count and has_passed(by_end, ended, limit)
    invariant limit <= ((if index == 0 { 0 } else { starts[index - 1] }) + 1) << 32
      and (index > 0 or limit == 0)

    // The free rows are just those whose holders have ended.
    invariant are_holders(free_from, rows, index, limit, holders, free)
    invariant every earlier in 0..index { fits_deep(free_from, rows, 0, earlier, starts[earlier]) }

    // This read hasn't ended, so the loop stops before it runs out of reads.
    while by_end[ended] >> 32 <= start {
      invariant has_passed(by_end, ended, limit) and limit <= (start + 1) << 32

      spec (key, was_free) = (by_end[ended], free)
      free.add(rows[u32.wrap(by_end[ended])] - top_rows)
      proof next_key(free_from, by_end, ended, limit)
      proof one_ends(free_from, rows, index, limit, holders, was_free, free, key % (1 << 32))
      spec limit = key + 1
      ended += 1
    }

    spec (was_free, rows_before) = (free, rows)
    row = free.take_first() else {
      // The set is empty, so replacing it loses nothing.
      if row_count == free.capacity() { free = FreeRows.new(2 * row_count) }
      row_count += 1
      u32(row_count - 1)
    }

    rows[index] = top_rows + row
    proof one_starts(
      free_from, rows_before, rows, index, start, limit, holders, was_free, free, row,
    )
    prove every earlier in 0..index { fits_deep(free_from, rows, 0, earlier, starts[earlier]) } by {
      fit_stays(free_from, rows_before, rows, 0, earlier, starts[earlier])
    }

    spec holders = with_holder(holders, row, index)
  }
}
