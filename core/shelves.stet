// Holds the packed blocks that sections made on different cores, without joining their bytes.

// A shelf's number, and then an offset into it of 40 bits.
internal type Place = Int

internal fn place_of(shelf: Int, offset: Int) -> Place { (shelf << 40) + offset }

internal data Shelves { bytes: List<List<u8>> }

// The bytes from a place to the end of its shelf.
internal fn Shelves.from(self, place: Place) -> [u8] { @bytes[place >> 40][place % (1 << 40)..] }

// Starts to load this many cache lines from a place.
internal inline fn Shelves.prefetch(self, place: Place, lines: Int) {
  bytes = @from(place)
  for line in 0..lines { bytes.prefetch(64 * line) }
}

// A section's items in order of their rows. A row's go from its own bound up to the next.
internal data ByRow<T: Plain> { items: List<T>, bounds: List<u32> }

internal fn ByRow.of_row(self, row: Int) -> [T] { @items[@bounds[row]..@bounds[row + 1]] }

// Sorts items by their rows, and keeps their order within each. It's a counting sort.
internal inline fn deal<T: Plain>(
  rows: [Int],
  row_count: Int,
  zero: T,
  item_at: fn(Int) -> T,
) -> ByRow<T> {
  var bounds = List.filled(row_count + 2, u32(0))
  for row in rows { bounds[row + 2] += 1 }
  for row in 2..bounds.size { bounds[row] += bounds[row - 1] }

  var items = List.filled(rows.size, zero)
  for at, row in rows {
    edit next = bounds[row + 1]
    items[next] = item_at(at)
    next += 1
  }

  ByRow { items, bounds }
}
