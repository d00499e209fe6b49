// Why each read gets the highest row that has room for it.

part of rows

spec fn are_deep_reads(starts: [u32], free_from: [u32]) -> Bool {
  starts.size == free_from.size
    and starts.size < 1 << 32
    and (every index in 0..starts.size { starts[index] < free_from[index] })
    and every later in 0..starts.size {
      every earlier in 0..later { starts[earlier] <= starts[later] }
    }
}

// Whether one of the deep reads from `first` up to `end` is still in a row at a position.
spec fn is_held(
  free_from: [u32],
  rows: [u32],
  first: Int,
  end: Int,
  row: Int,
  position: Int,
) -> Bool {
  require 0 <= first, end <= free_from.size, end <= rows.size

  any at in first..end { rows[at] == row and position < free_from[at] }
}

// A deep read has the highest deep row that the reads from `first` on have left it.
spec fn fits_deep(free_from: [u32], rows: [u32], first: Int, index: Int, start: Int) -> Bool {
  opaque

  0 <= first <= index < min(free_from.size, rows.size)
    and top_rows <= rows[index]
    and not is_held(free_from, rows, first, index, rows[index], start)
    and every row in top_rows..rows[index] { is_held(free_from, rows, first, index, row, start) }
}

proof fn fit_stays(
  free_from: [u32],
  rows: [u32],
  later_rows: [u32],
  first: Int,
  index: Int,
  start: Int,
) {
  require fits_deep(free_from, rows, first, index, start), rows.size == later_rows.size
  require every at in 0..rows.size { at > index or later_rows[at] == rows[at] }
  claim fits_deep(free_from, later_rows, first, index, start)
}

spec fn key_of(free_from: [u32], index: Int) -> Int {
  require 0 <= index < free_from.size

  (Int(free_from[index]) << 32) + index
}

spec fn are_sorted_keys(free_from: [u32], by_end: [u64]) -> Bool {
  opaque

  (every key in by_end {
    key % (1 << 32) < free_from.size and key == key_of(free_from, key % (1 << 32))
  })
    and (every index in 0..free_from.size {
      any key in by_end { key == key_of(free_from, index) }
    })
    and every later in 0..by_end.size {
      every earlier in 0..later { by_end[earlier] < by_end[later] }
    }
}

proof fn keys_are_sorted(free_from: [u32], keys: [u64], by_end: [u64]) {
  require keys.size == free_from.size < 1 << 32, is_permutation(by_end, keys)
  require every index in 0..keys.size { keys[index] == key_of(free_from, index) }
  require every at in 1..by_end.size { by_end[at - 1] <= by_end[at] }
  claim are_sorted_keys(free_from, by_end)

  prove every later in 0..keys.size {
    every earlier in 0..later { keys[earlier] != keys[later] }
  }

  prove every key in keys {
    key % (1 << 32) < free_from.size and key == key_of(free_from, key % (1 << 32))
  }
}

spec fn has_passed(by_end: [u64], ended: Int, limit: Int) -> Bool {
  0 <= ended <= by_end.size and limit == if ended == 0 { 0 } else { by_end[ended - 1] + 1 }
}

// The next key is the least that's left.
proof fn next_key(free_from: [u32], by_end: [u64], ended: Int, limit: Int) {
  require are_sorted_keys(free_from, by_end), has_passed(by_end, ended, limit), ended < by_end.size

  spec key = by_end[ended]
  claim limit <= key
    and key % (1 << 32) < free_from.size
    and key == key_of(free_from, key % (1 << 32))
  claim every index in 0..free_from.size { not limit <= key_of(free_from, index) < key }
}

// A row is free once its holder has ended, and every read that hasn't ended is its row's holder.
spec fn are_holders(
  free_from: [u32],
  rows: [u32],
  count: Int,
  limit: Int,
  holders: [Int],
  free: FreeRows,
) -> Bool {
  0 <= count <= free_from.size
    and rows.size == free_from.size
    and (every row: Int {
      if free.has(row) { 0 <= row < holders.size }
    })
    and (every row in 0..holders.size {
      0 <= holders[row] < count
        and rows[holders[row]] == top_rows + row
        and free.has(row) == (key_of(free_from, holders[row]) < limit)
    })
    and every index in 0..count {
      top_rows <= rows[index] < top_rows + holders.size
        and (key_of(free_from, index) < limit or holders[rows[index] - top_rows] == index)
    }
}

spec fn with_holder(holders: [Int], row: Int, index: Int) -> [Int] {
  if 0 <= row < holders.size { holders.with_item_at(row, index) } else { holders + [index] }
}

proof fn one_ends(
  free_from: [u32],
  rows: [u32],
  count: Int,
  limit: Int,
  holders: [Int],
  was_free: FreeRows,
  free: FreeRows,
  index: Int,
) {
  require are_holders(free_from, rows, count, limit, holders, was_free),
    0 <= index < count < 1 << 32
  require limit <= key_of(free_from, index)
  require every other in 0..count {
    not limit <= key_of(free_from, other) < key_of(free_from, index)
  }

  require every row: Int {
    free.has(row) == (was_free.has(row) or row == rows[index] - top_rows)
  }

  claim are_holders(free_from, rows, count, key_of(free_from, index) + 1, holders, free)
}

proof fn one_starts(
  free_from: [u32],
  rows_before: [u32],
  rows: [u32],
  index: Int,
  start: Int,
  limit: Int,
  holders: [Int],
  was_free: FreeRows,
  free: FreeRows,
  row: u32,
) {
  require are_holders(free_from, rows_before, index, limit, holders, was_free)
  require index < rows.size == rows_before.size, start < free_from[index]
  require every at in 0..rows.size {
    rows[at] == if at == index { top_rows + row } else { rows_before[at] }
  }

  require every at in 0..rows.size { (key_of(free_from, at) < limit) == (free_from[at] <= start) }
  require was_free.has(row) or row == holders.size,
    every other in 0..row { not was_free.has(other) }
  require every other: Int { free.has(other) == (was_free.has(other) and other != row) }
  claim are_holders(free_from, rows, index + 1, limit, with_holder(holders, row, index), free)
  claim fits_deep(free_from, rows, 0, index, start)

  prove every other in top_rows..top_rows + row {
    is_held(free_from, rows, 0, index, other, start)
  } by {
    prove not was_free.has(other - top_rows)
  }
}

// Each read before a cut has come free by the start of each one after it.
spec fn are_cuts(starts: [u32], free_from: [u32], cuts: [Int]) -> Bool {
  starts.size == free_from.size and cuts.size > 0 and cuts[0] == 0 and every cut in cuts {
    0 <= cut
      and (cut == 0 or cut < starts.size)
      and every earlier in 0..cut { free_from[earlier] <= starts[cut] }
  }
}

// The top rows, a read at a time: where each is free from, once this many reads have come.
spec fn frees_after(reads: [Span], spacing: Int, count: Int) -> [Int] {
  opaque

  claim result.size == top_rows
  claim if count == 0 {
    every each in result { each == 0 }
  }

  if not 0 < count <= reads.size { return range_list(0, top_rows).map(_ => 0) }
  frees = frees_after(reads, spacing, count - 1)
  row = first_free(frees, reads[count - 1].start)
  if row == top_rows { frees } else { frees.with_item_at(row, free_of(reads[count - 1], spacing)) }
}

spec fn first_free(frees: [Int], start: Int) -> Int {
  opaque

  claim 0 <= result <= frees.size and (result == frees.size or frees[result] <= start)
  claim every row in 0..result { start < frees[row] }

  frees.find_where(each => each <= start) else frees.size
}

spec fn free_of(span: Span, spacing: Int) -> Int { min(span.end + spacing, 0xffff_ffff) }

// A read's row, or `top_rows` if it's deep.
spec fn top_row(reads: [Span], spacing: Int, index: Int) -> Int {
  opaque

  claim 0 <= result <= top_rows

  first_free(frees_after(reads, spacing, index), reads.get(index)?.start else 0)
}

proof fn next_top_row(reads: [Span], spacing: Int, index: Int, row: Int) {
  spec before = frees_after(reads, spacing, index)

  require 0 <= index < reads.size, 0 <= row <= top_rows
  require row == top_rows or before[row] <= reads[index].start
  require every higher in 0..row { reads[index].start < before[higher] }

  claim top_row(reads, spacing, index) == row
  claim frees_after(reads, spacing, index + 1)
    == if row == top_rows {
      before
    } else {
      before.with_item_at(row, free_of(reads[index], spacing))
    }
}

// `starts` and `frees` are those of the reads from `offset` on.
spec fn is_batch(reads: [Span], spacing: Int, offset: Int, starts: [u32], frees: [u32]) -> Bool {
  0 <= offset <= reads.size - starts.size
    and starts.size <= frees.size
    and are_in_order(reads)
    and every k in 0..starts.size {
      starts[k] == reads[offset + k].start and frees[k] == free_of(reads[offset + k], spacing)
    }
}

spec fn are_placed(reads: [Span], spacing: Int, offset: Int, places: [u8], count: Int) -> Bool {
  every k in 0..places.size {
    places[k] == if k < count { top_row(reads, spacing, offset + k) } else { 0 }
  }
}

// How many of the first `count` reads are deep.
spec fn deep_count(reads: [Span], spacing: Int, count: Int) -> Int {
  claim 0 <= result <= max(count, 0)

  if count <= 0 { return 0 }
  deep_count(reads, spacing, count - 1) + Int(top_row(reads, spacing, count - 1) == top_rows)
}

spec fn place_of(reads: [Span], spacing: Int, index: Int) -> Int {
  row = top_row(reads, spacing, index)
  if row < top_rows { return row }
  top_rows
    + deep_count(reads, spacing, index)
    - deep_count(reads, spacing, index / block_size * block_size)
}

spec fn has_places(reads: [Span], spacing: Int, places: [u8], before: [u32], count: Int) -> Bool {
  count <= places.size
    and count <= before.size * block_size
    and (every index in 0..count { places[index] == place_of(reads, spacing, index) })
    and every block in 0..before.size {
      before[block] == deep_count(reads, spacing, block * block_size)
    }
}

// The two lists have the deep reads among the first `count`.
spec fn has_deep(reads: [Span], spacing: Int, starts: [u32], free_from: [u32], count: Int) -> Bool {
  0 <= count <= reads.size
    and starts.size == free_from.size == deep_count(reads, spacing, count)
    and (every each in starts { count > 0 and each <= reads[count - 1].start })
    and every index in 0..count {
      spec at = deep_count(reads, spacing, index)
      if top_row(reads, spacing, index) == top_rows {
        at < starts.size
          and starts[at] == reads[index].start
          and free_from[at] == free_of(reads[index], spacing)
      }
    }
}

proof fn none_are_deep(
  reads: [Span],
  spacing: Int,
  starts: [u32],
  free_from: [u32],
  from: Int,
  to: Int,
) {
  require are_in_order(reads),
    has_deep(reads, spacing, starts, free_from, from),
    from <= to <= reads.size
  require every index in from..to { top_row(reads, spacing, index) < top_rows }
  decreases to - from
  claim has_deep(reads, spacing, starts, free_from, to)

  if from < to {
    none_are_deep(reads, spacing, starts, free_from, from, to - 1)
  }
}

spec fn row_from(places: [u8], before: [u32], deep_rows: [u32], index: Int) -> Int {
  place = places.get(index) else 0
  if place < top_rows { return place }
  earlier = before.get(index / block_size) else return -1
  row = deep_rows.get(earlier + place - top_rows) else return -1
  row
}

spec fn rows_from(places: [u8], before: [u32], deep_rows: [u32]) -> [Int] {
  opaque

  claim result.size == places.size
  claim every index in 0..places.size {
    result[index] == row_from(places, before, deep_rows, index)
  }

  range_list(0, places.size).map(index => row_from(places, before, deep_rows, index))
}

// Each read has its top row, or if it's deep, its own item of `deep_rows`.
spec fn are_rows(reads: [Span], spacing: Int, rows: [Int], deep_rows: [u32]) -> Bool {
  rows.size == reads.size and every index in 0..reads.size {
    spec (row, at) = (top_row(reads, spacing, index), deep_count(reads, spacing, index))
    if row < top_rows {
      rows[index] == row
    } else {
      at < deep_rows.size and rows[index] == deep_rows[at] >= top_rows
    }
  }
}

proof fn taken_on_top(
  reads: [Span],
  spacing: Int,
  rows: [Int],
  deep_rows: [u32],
  count: Int,
  row: Int,
  start: Int,
) {
  require are_rows(reads, spacing, rows, deep_rows), 0 <= count <= reads.size, 0 <= row < top_rows
  require 0 <= start < 0xffff_ffff, every index in 0..count { reads[index].start <= start }
  decreases count
  claim is_taken(reads, spacing, rows, count, row, start)
    == (start < frees_after(reads, spacing, count)[row])

  if count > 0 {
    taken_on_top(reads, spacing, rows, deep_rows, count - 1, row, start)
  }
}

proof fn taken_deep(
  reads: [Span],
  spacing: Int,
  rows: [Int],
  starts: [u32],
  free_from: [u32],
  deep_rows: [u32],
  count: Int,
  row: Int,
  start: Int,
) {
  require are_rows(reads, spacing, rows, deep_rows),
    has_deep(reads, spacing, starts, free_from, reads.size)
  require 0 <= count <= reads.size,
    top_rows <= row,
    start < 0xffff_ffff,
    deep_rows.size == starts.size
  decreases count
  claim deep_count(reads, spacing, count) <= starts.size
    and is_taken(reads, spacing, rows, count, row, start)
      == is_held(free_from, deep_rows, 0, deep_count(reads, spacing, count), row, start)

  if count > 0 {
    taken_deep(reads, spacing, rows, starts, free_from, deep_rows, count - 1, row, start)
  }
}

// The top rows and the deep ones together are a packing of all the reads.
proof fn halves_join(
  reads: [Span],
  spacing: Int,
  places: [u8],
  before: [u32],
  starts: [u32],
  free_from: [u32],
  deep_rows: [u32],
) {
  spec rows = rows_from(places, before, deep_rows)

  require are_in_order(reads), places.size == reads.size, deep_rows.size == starts.size
  require has_places(reads, spacing, places, before, reads.size)
  require has_deep(reads, spacing, starts, free_from, reads.size)
  require every at in 0..starts.size { fits_deep(free_from, deep_rows, 0, at, starts[at]) }

  claim are_rows(reads, spacing, rows, deep_rows)
  claim is_packed(reads, spacing, rows)

  prove every at in 0..starts.size { deep_rows[at] >= top_rows }

  prove every index in 0..reads.size {
    every row in 0..rows[index] + 1 {
      is_taken(reads, spacing, rows, index, row, reads[index].start) == (row < rows[index])
    }
  } by {
    if row < top_rows {
      taken_on_top(reads, spacing, rows, deep_rows, index, row, reads[index].start)
    } else {
      taken_deep(reads, spacing, rows, starts, free_from, deep_rows, index, row, reads[index].start)
    }
  }
}
