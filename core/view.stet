// What each pixel of a window shows, before any colors are chosen.

import ./cover { Cover }
import ./depth { Depth }
import ./differences { Differences }
import ./track { blank, matching }
import ./window { Scale }

// The columns from `left` up to, but not including, `right` all show the same thing. That's the
// difference of this rank (see Pileup.difference), or if there's none, letters that match.
pub data Run { left: u32, right: u32, rank: u32? }

pub data View {
  // One for each column of pixels.
  depths: List<Depth>,
  // The strongest difference in each column, among all the reads and not just those in `rows`.
  summary: List<Run>,
  // The rows from the window's `first_row` down, as far as the window and the pileup both go. Each
  // has its runs from left to right, and none where there's no read.
  rows: List<List<Run>>,
  // How many reads cover some of the window, and how many of those aren't in `rows`.
  read_count: Int,
  left_out: Int,
}

// One row, or the summary. A column's winner is a rank, `matching` or `blank`. Where it's the rank
// of a lone difference, `kinds` has that one's kind. Both lists go on past `width`, with blanks, so
// that they can be read 64 columns at a time.
internal data Line { width: Int, winners: List<u32>, kinds: List<u8> }

fn Line.new(width: Int) -> Line {
  Line { width, winners: List.filled(width + 128, blank), kinds: List.filled(width + 128, u8(0)) }
}

internal fn Line.of_row(row: Int, cover: Cover, differences: Differences, scale: Scale) -> Line {
  var line = Line.new(scale.width)
  cover.fill(row, scale, edit line.winners[..scale.width])
  differences.compete(row, scale, edit line.winners[..scale.width], edit line.kinds[..scale.width])
  line
}

internal fn Line.of_summary(differences: Differences, scale: Scale) -> Line {
  var line = Line.new(scale.width)
  differences.compete(none, scale, edit line.winners[..scale.width], edit line.kinds[..scale.width])
  line
}

internal simd fn Line.runs(self) -> List<Run> {
  var runs = List<Run>(), left = 0
  while left < @width {
    (winner, right) = (@winners[left], @end_of_run(left))
    if winner != blank {
      rank = if winner == matching { none } else { some(winner) }
      runs.push(Run { left: u32(left), right: u32(right), rank })
    }

    left = right
  }

  runs
}

internal inline fn Line.end_of_run(self, left: Int) -> Int {
  winner = @winners[left]
  if @winners[left + 1] != winner { return left + 1 }
  left + (@winners[left..@width].find_where(other => other != winner) else @width - left)
}
