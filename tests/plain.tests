// A slow and obvious version of the package. It shares only its types with the real one.

import ./samples { Read }

// Tries each row from the top, and adds one if none has room.
pub fn rows_of(sample: [Read], spacing: Int) -> List<Int> {
  var row_ends = List<Int>(), rows = List<Int>()
  for each in sample {
    row = row_ends.find_where(end => end + spacing <= each.start) else row_ends.size
    row_ends.grow_to(row + 1, 0)
    row_ends[row] = each.end
    rows.push(row)
  }

  rows
}
