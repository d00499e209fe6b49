// Holds the packed blocks that sections made on different cores, without joining their bytes.

import ./counting { below, seen }

// A shelf's number, and then an offset into it of 40 bits.
internal type Place = Int

internal fn place_of(shelf: Int, offset: Int) -> Place {
  require shelf >= 0, 0 <= offset < 1 << 40
  claim shelf_of(result) == shelf and offset_of(result) == offset

  (shelf << 40) + offset
}

internal fn shelf_of(place: Place) -> Int { place >> 40 }
internal fn offset_of(place: Place) -> Int { place % (1 << 40) }

internal data Shelves { bytes: List<List<u8>> }

// The bytes of the shelf that a place is on.
internal fn Shelves.around(self, place: Place) -> [u8] { @bytes[shelf_of(place)] }

// Starts to load this many cache lines from a place.
internal inline fn Shelves.prefetch(self, place: Place, lines: Int) {
  bytes = @around(place)[offset_of(place)..]
  for line in 0..lines { bytes.prefetch(64 * line) }
}

// A section's items in order of their rows. A row's go from its own bound up to the next.
internal data ByRow<T: Plain> { items: List<T>, bounds: List<u32> }

internal spec fn ByRow.row(self, row: Int) -> [T] {
  opaque

  is_row = 0 <= row < @bounds.size - 1 and @bounds[row] <= @bounds[row + 1] <= @items.size
  if is_row { @items[@bounds[row]..@bounds[row + 1]] } else { [] }
}

internal fn ByRow.of_row(self, row: Int) -> [T] {
  claim identical(result, @row(row))

  @items[@bounds[row]..@bounds[row + 1]]
}

// It has this many rows, and no items after them.
internal spec fn ByRow.has_rows(self, count: Int) -> Bool {
  0 <= count == @bounds.size - 1
    and @bounds[count] == @items.size
    and every bound in @bounds { bound <= @items.size }
}

// Ends a row, which has the items that were pushed since the last one.
internal inline fn ByRow.end_row(edit self, before: ProofOnly<ByRow<T>>) {
  proved require before.has_rows(@bounds.size - 1),
    before.bounds == @bounds,
    before.items.is_prefix_of(@items)
  claim @has_rows(old @bounds.size) and identical(@items, old @items)
  claim identical(@row(old @bounds.size - 1), @items[before.items.size..])
  claim every row in 0..old @bounds.size - 1 { identical(@row(row), before.row(row)) }

  @bounds.push(u32(@items.size))
}

// Sorts items by their rows, and keeps their order within each. It's a counting sort, so it has to
// be told all the rows first, and is then given each item in turn.
internal type Dealer<T: Plain> {
  items: List<T>,
  bounds: List<u32>,
  internal readonly rows: ProofOnly<List<Int>>,
  internal readonly given: ProofOnly<List<T>>,
}
  claim @bounds.size >= 2
    and @bounds[0] == 0
    and counting.are_dealt(@rows, @given, @given.size, @items)
  claim every row in @rows { 0 <= row < @bounds.size - 2 }
  claim every row in 0..@bounds.size - 1 {
    @bounds[row + 1] == below(@rows, row) + seen(@rows, @given.size, row)
  }

internal inline fn Dealer.new(rows: [Int], row_count: Int, zero: T) -> Dealer<T> {
  proved require row_count >= 0, every row in rows { 0 <= row < row_count }
  claim result.rows == rows and result.given.size == 0 and result.row_count() == row_count

  var bounds = List.filled(row_count + 2, u32(0))
  for row in rows {
    invariant bounds.size == row_count + 2 and bounds[0] == 0 and bounds[1] == 0

    bounds[row + 2] += 1
  }

  for row in 2..bounds.size {
    invariant every other in 1..bounds.size {
      bounds[other]
        == if other < row { below(rows, other - 1) } else { seen(rows, rows.size, other - 2) }
    }

    proof counting.below_next(rows, row - 2)
    bounds[row] += bounds[row - 1]
  }

  Dealer {
    items: List.filled(rows.size, zero),
    bounds,
    rows: proof_only(rows),
    given: proof_only([]),
  }
}

internal spec fn Dealer.row_count(self) -> Int { @bounds.size - 2 }

internal inline fn Dealer.put(edit self, row: Int, item: T) {
  proved require @given.size < @rows.size, row == @rows[@given.size]
  claim @rows == old @rows
    and identical(@given, old @given + [item])
    and @row_count() == (old self).row_count()

  proof counting.slot_is_new(@rows, @given.size)
  edit next = @bounds[row + 1]
  @items[next] = item
  next += 1
  @given = proof_only(@given + [item])
}

internal inline fn Dealer.finish(take self) -> ByRow<T> {
  proved require @given.size == @rows.size
  claim every row in 0..(old self).row_count() {
    counting.are_picked(old @rows, old @given, row, result.row(row))
  }

  spec (rows, given, row_count) = (@rows, @given, @row_count())
  dealt = ByRow { items: take @items, bounds: take @bounds }
  prove every row in 0..row_count { counting.are_picked(rows, given, row, dealt.row(row)) } by {
    counting.below_next(rows, row - 1)
    counting.below_next(rows, row)
    counting.picks_are_exact(rows, row)
  }

  dealt
}
