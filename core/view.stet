// What each pixel of a window shows, before any colors are chosen.

import ./cover { Cover, has_read }
import ./depth { Depth }
import ./differences { Differences, Ranking }
import ./stored { Span }
import ./track { blank, matching }
import ./window { Scale }

// The columns from `left` up to, but not including, `right` all show the same thing. That's the
// difference of this rank (see Pileup.difference), or if there's none, letters that match.
pub data Run { left: u32, right: u32, rank: u32? }

pub data View {
  // One for each column of pixels.
  depths: List<Depth>,
  // The strongest difference in each column, among all the reads and not just those in `rows`.
  summary: List<Run>,
  // The rows from the window's `first_row` down, as far as the window and the pileup both go. Each
  // has its runs from left to right, and none where there's no read.
  rows: List<List<Run>>,
  // Which of the pileup's rows each of those is (see Pileup.row_of).
  row_numbers: List<Int>,
  // How many reads cover some of the window, and how many of those aren't in `rows`.
  read_count: Int,
  left_out: Int,
}

// Painting reads a line this many columns at a time, one for each bit of a mask.
internal const batch_size = 64

// It may also look this far beyond a batch, to see how wide a run is or to prefetch a color.
internal const look_ahead = 64

// The last batch can begin at the last column, so a line has this many blanks after that.
internal const padding = batch_size + look_ahead

// One row, or the summary. A column's winner is a rank, `matching` or `blank`. Where it's the rank
// of a lone difference, `kinds` has that one's kind. Both lists go on past `width`, by `padding`.
internal data Line { width: Int, winners: List<u32>, kinds: List<u8> }

// What a row, or the summary if that's none, has to show in a column: the strongest difference
// that's drawn there, or else letters that match if one of the row's reads is there, or else
// nothing.
internal spec fn is_shown(
  ranking: Ranking,
  reads: [Span],
  row: Int?,
  scale: Scale,
  column: Int,
  winner: u32,
) -> Bool {
  has_a_read = row is some(own) and has_read(reads, ranking.placed, own, scale, column)
  ranking.is_winner(row, scale, column, winner, if has_a_read { matching } else { blank })
}

internal spec fn Line.shows(
  self,
  ranking: Ranking,
  reads: [Span],
  row: Int?,
  scale: Scale,
) -> Bool {
  @width == scale.width
    and @winners.size == @kinds.size == @width + padding
    and every x in 0..@width {
      is_shown(ranking, reads, row, scale, x, @winners[x])
        and if ranking.recurring_count <= @winners[x] < matching {
          @kinds[x] == ranking.kind_of(@winners[x])
        }
    }
}

// The winner of a column, going by a line's runs.
internal spec fn winner_in(runs: [Run], column: Int) -> u32 {
  run = runs.first_where(each => each.left <= column < each.right) else return blank
  run.rank else matching
}

// The runs go from left to right, and no two share a column.
internal spec fn are_runs(runs: [Run], width: Int) -> Bool {
  every later, run in runs {
    run.left < run.right <= width
      and (run.rank else 0) < matching
      and every earlier in 0..later { runs[earlier].right <= run.left }
  }
}

fn Line.new(width: Int) -> Line {
  Line {
    width,
    winners: List.filled(width + padding, blank),
    kinds: List.filled(width + padding, u8(0)),
  }
}

internal fn Line.of_row(row: Int, cover: Cover, differences: Differences, scale: Scale) -> Line {
  claim if cover.placed == differences.ranking.placed {
    result.shows(differences.ranking, cover.reads, row, scale)
  }

  var line = Line.new(scale.width)
  cover.fill(row, scale, edit line.winners[..scale.width])
  differences.compete(row, scale, edit line.winners[..scale.width], edit line.kinds[..scale.width])
  line
}

internal fn Line.of_summary(differences: Differences, scale: Scale) -> Line {
  claim result.shows(differences.ranking, [], none, scale)

  var line = Line.new(scale.width)
  differences.compete(none, scale, edit line.winners[..scale.width], edit line.kinds[..scale.width])
  line
}

internal simd fn Line.runs(self) -> List<Run> {
  proved require 0 <= @width <= @winners.size
  claim are_runs(result, @width) and every x in 0..@width { winner_in(result, x) == @winners[x] }

  var runs = List<Run>(), left = 0
  while left < @width {
    (winner, right) = (@winners[left], @end_of_run(left))
    if winner != blank {
      rank = if winner == matching { none } else { some(winner) }
      runs.push(Run { left: u32(left), right: u32(right), rank })
    }

    left = right
  }

  runs
}

internal inline fn Line.end_of_run(self, left: Int) -> Int {
  claim if left < @width {
    left < result <= @width and every x in left..result { @winners[x] == @winners[left] }
  }

  winner = @winners[left]
  if @winners[left + 1] != winner { return left + 1 }
  left + (@winners[left..@width].find_where(other => other != winner) else @width - left)
}
