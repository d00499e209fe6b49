// Gives each read the highest row that has room for it, in one sweep from left to right.
//
// No choice depends on a lower row. So the first k rows are just what a stack of only k rows would
// hold, and one packing serves every window and every limit on rows.

import masks
import parallel
import sorted/numbers
import ./free_rows { FreeRows }
import ./packed { Lanes, block_size }
import ./stored { StoredReads }

// The fewest blank letters between two reads in a row. With none, two reads would look like one,
// and an insertion at the end of one would be drawn on the next.
pub type Spacing = Int where 1 <= it <= 0xffff_ffff

// The top rows are the bits of one word. A read that finds no room there is called deep.
internal const top_rows = 64

internal type Packing {
  // Each read's row, or for a deep one, `top_rows` plus how many in its block were deep before it.
  places: List<u8>,
  // How many reads were deep before each block.
  deep_before: List<u32>,
  deep_rows: List<u32>,
  internal readonly deep_starts: List<u32>,
  internal readonly row_count: Int,
}

internal fn Packing.read_count(self) -> Int { @places.size }

internal inline fn Packing.row_of(self, index: Int) -> u32 {
  place = @places[index]
  if place < top_rows { return place }
  @deep_rows[@deep_before[index / block_size] + Int(place) - top_rows]
}

// The rows of the reads from `first` up to `end`.
internal simd fn Packing.rows_of(self, first: Int, end: Int) -> List<Int> {
  places = @places[first..end]
  var rows = places.map(place => Int(place))
  if places.any(place => place >= top_rows) {
    for at, edit row in rows { row = @row_of(first + at) }
  }

  rows
}

internal fn pack(reads: StoredReads, spacing: Spacing) -> Packing {
  var places = List.filled(reads.size, u8(0)), deep = Deep {}
  pack_top(reads, spacing, edit places, edit deep)

  var deep_rows = List.filled(deep.starts.size, u32(0))
  bounds = deep.cuts + [deep.starts.size]
  counts = parallel.map_parts(edit deep_rows, bounds, (part, edit rows) => {
    (first, end) = (bounds[part], bounds[part + 1])
    pack_deep(deep.starts[first..end], deep.free_from[first..end], edit rows)
  })

  top_count = min((places.max().map(place => Int(place)) else -1) + 1, top_rows)
  Packing {
    places,
    deep_before: deep.before,
    deep_rows,
    deep_starts: deep.starts,
    row_count: top_count + (counts.max() else 0),
  }
}

// The deep reads. At each of `cuts` all the deep rows are free, so the parts between them can be
// packed on different cores.
type Deep {
  starts: List<u32> = [],
  free_from: List<u32> = [],
  before: List<u32> = [],
  cuts: List<Int> = [0],
  all_free_from: u32 = 0,
}

inline fn Deep.push(edit self, start: u32, free_from: u32) {
  if @all_free_from <= start and @starts.size > 0 { @cuts.push(@starts.size) }
  @all_free_from = max(@all_free_from, free_from)
  @starts.push(start)
  @free_from.push(free_from)
}

simd fn pack_top(reads: StoredReads, spacing: Spacing, edit places: [u8], edit deep: Deep) {
  var free_from = [u32(0); top_rows], starts: Lanes = [0; block_size], ends: Lanes = [0; block_size]
  for block in 0..reads.blocks.size {
    count = reads.get(block, edit starts, edit ends)

    // No read starts at the highest u32, so a row that's free from there is never free.
    for edit end in ends { end = end.saturating_add(u32(spacing)) }

    var own_places = [u8(0); block_size], placed = 0
    while placed < count {
      placed = place_batch(starts[..count], ends, placed, edit free_from, edit own_places)
    }

    deep.before.push(u32(deep.starts.size))
    var left_over = masks.bitmask_x64(k => own_places[k] == top_rows), next_place = u8(top_rows)
    while left_over != 0 {
      k = masks.first_set_bit(left_over)
      left_over = masks.clear_first_set_bit(left_over)
      deep.push(starts[k], ends[k])
      own_places[k] = next_place
      next_place += 1
    }

    places[block * block_size..block * block_size + count].copy_from(own_places[..count])
  }
}

// Places the reads from `first` on, until a row that one of them took comes free again, and returns
// where it stopped. Till then it's enough to know how far off each row was at the start, in a byte.
inline fn place_batch(
  starts: [u32],
  frees: Lanes,
  first: Int,
  edit free_from: [u32; top_rows],
  edit places: [u8; block_size],
) -> Int {
  require 0 <= first < starts.size <= block_size

  base = starts[first]
  var waits = [u8(0); top_rows]
  for row in 0..top_rows { waits[row] = u8(min(max(free_from[row], base) - base, 255)) }

  var at = first, untaken = u64.max_value(), until = base.saturating_add(255)
  while at < starts.size and starts[at] < until {
    distance = u8.wrap(starts[at] -% base)
    free = masks.bitmask_x64(row => waits[row] <= distance) & untaken
    places[at] = u8(free.trailing_zeros())
    if free != 0 {
      row = masks.first_set_bit(free)
      free_from[row] = frees[at]
      untaken ^= u64(1) << row
      until = min(until, frees[at])
    }

    at += 1
  }

  at
}

// Returns how many rows it used.
fn pack_deep(starts: [u32], free_from: [u32], edit rows: [u32]) -> Int {
  // Each key is a position and then an index, so that plain numbers can be sorted.
  var by_end = List.filled_by(starts.size, index => (u64(free_from[index]) << 32) | u64(index))
  numbers.sort_u64s(edit by_end)

  var free = FreeRows.new(64), ended = 0, row_count = 0
  for index, start in starts {
    // This read hasn't ended, so the loop stops before it runs out of reads.
    while by_end[ended] >> 32 <= start {
      free.add(rows[u32.wrap(by_end[ended])] - top_rows)
      ended += 1
    }

    row = free.take_first() else {
      // The set is empty, so replacing it loses nothing.
      if row_count == free.capacity() { free = FreeRows.new(2 * row_count) }
      row_count += 1
      u32(row_count - 1)
    }

    rows[index] = top_rows + row
  }

  row_count
}
