// A slow and obvious version of the package. It shares only its types with the real one.

import pileup { Depth, Difference, Edit, Window }
import ./samples { Read }

// Tries each row from the top, and adds one if none has room.
pub fn rows_of(sample: [Read], spacing: Int) -> List<Int> {
  var row_ends = List<Int>(), rows = List<Int>()
  for each in sample {
    row = row_ends.find_where(end => end + spacing <= each.start) else row_ends.size
    row_ends.grow_to(row + 1, 0)
    row_ends[row] = each.end
    rows.push(row)
  }

  rows
}

// A letter starts at its share of the width, rounded down, and always has at least one column.
pub fn columns_of(window: Window, position: Int) -> (Int, Int) {
  letter_count = window.end - window.start
  left = (position - window.start) * window.width / letter_count
  (left, max(left + 1, (position + 1 - window.start) * window.width / letter_count))
}

pub fn depths(sample: [Read], window: Window) -> List<Depth> {
  var counts = List.filled(window.end - window.start, 0)
  for each in sample {
    for position in max(each.start, window.start)..min(each.end, window.end) {
      counts[position - window.start] += 1
    }
  }

  var positions = List.filled(window.width, List<Int>())
  for position in window.start..window.end {
    (left, right) = columns_of(window, position)
    for column in left..right { positions[column].push(position) }
  }

  positions.map(shown => {
    sorted = shown.map(position => counts[position - window.start]).sorted()
    Depth {
      start: shown[0],
      end: shown[0] + shown.size,
      lowest: sorted[0],
      highest: sorted[sorted.size - 1],
      total: sorted.sum(),
    }
  })
}

pub fn is_in(window: Window, each: Read) -> Bool {
  each.start < window.end and window.start < each.end
}

pub fn supports(sample: [Read]) -> Map<Edit, Int> {
  var counts = Map<Edit, Int>()
  for each in sample {
    for distinct, _ in Map.of(each.edits, one => (one, true)) { counts.increment(distinct) }
  }

  counts
}

// Strongest first, then from left to right, then as they were added.
pub fn differences(sample: [Read]) -> List<Difference> {
  supports(sample)
    .map((one, support) => Difference { position: one.position, change: one.change, support })
    .sorted_by(difference => (-difference.support, difference.position))
}
