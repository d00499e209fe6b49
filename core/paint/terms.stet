// Says what color each pixel of the stack has to be. These are terms for claims, and share no code
// with the painting.

part of paint

// The pixel has the color of the column's winner. Once letters share pixels, a difference in one
// read has 15% of its color, and one in more reads has what its share of them calls for.
internal spec fn is_painted(
  differences: Differences,
  colors: Colors,
  scale: Scale,
  winner: u32,
  pixel: Color,
) -> Bool {
  opaque

  tally = differences.ranking.tallies.get(winner)
    else return pixel == if winner == blank { colors.background } else { colors.matching }
  change = differences.changes.get(tally.change_number) else return false
  color = color_for(colors, change)
  if scale.letter_count() <= scale.width { return pixel == color }
  if tally.support == 1 { return is_mix(pixel, color, colors.matching, 15) }
  any percent in 30..101 {
    is_boldness(differences.reads, tally, change, percent)
      and is_mix(pixel, color, colors.matching, percent)
  }
}

spec fn color_for(colors: Colors, change: Change) -> Color {
  match change {
    :mismatch(base) => colors.bases[Int(base)]
    :gap(_) => colors.gap
    :insertion(_) => colors.insertion
  }
}

// The winner is an insertion of 50 letters or more.
spec fn is_long(differences: Differences, winner: u32) -> Bool {
  tally = differences.ranking.tallies.get(winner) else return false
  differences.changes.get(tally.change_number) is some(:insertion(letters)) and letters.size >= 50
}

spec fn support_for(differences: Differences, winner: u32) -> Int {
  differences.ranking.tallies.get(winner)?.support else 0
}

// A long insertion has won the column `own`, at most two from `x`, and what has won `x` has no more
// support.
spec fn is_in_mark(differences: Differences, winners: [u32], own: Int, x: Int) -> Bool {
  0 <= own < winners.size
    and 0 <= x < winners.size
    and own - 2 <= x <= own + 2
    and is_long(differences, winners[own])
    and support_for(differences, winners[x]) <= support_for(differences, winners[own])
}

// Once letters share pixels, one in a long insertion's mark has all of the color for insertions.
// Any other has its own winner's color.
spec fn is_pixel(
  differences: Differences,
  colors: Colors,
  scale: Scale,
  winners: [u32],
  x: Int,
  pixel: Color,
) -> Bool {
  is_marked = any own in 0..scale.width { is_in_mark(differences, winners, own, x) }
  if is_marked and scale.letter_count() > scale.width { return pixel == colors.insertion }
  0 <= x < winners.size and is_painted(differences, colors, scale, winners[x], pixel)
}

// The line of pixels that begins at `at` shows a row, or the summary if that's none.
internal spec fn is_line_painted(
  differences: Differences,
  reads: [Span],
  row: Int?,
  colors: Colors,
  scale: Scale,
  pixels: [Color],
  at: Int,
) -> Bool {
  0 <= at <= pixels.size - scale.width and any winners: List<u32> {
    are_shown(differences, reads, row, scale, winners) and every x in 0..scale.width {
      is_pixel(differences, colors, scale, winners, x, pixels[at + x])
    }
  }
}

spec fn are_shown(
  differences: Differences,
  reads: [Span],
  row: Int?,
  scale: Scale,
  winners: [u32],
) -> Bool {
  opaque

  winners.size >= scale.width and every x in 0..scale.width {
    is_shown(differences.ranking, reads, row, scale, x, winners[x])
  }
}

// Nothing is painted over by a difference that fewer reads have. Wherever one of a line's edits is
// drawn, the pixel has the color of a difference with at least as much support, which shows either
// there or, if it's a long insertion, at most two columns away.
pub proof fn nothing_is_painted_over_by_fewer_reads(
  differences: Differences,
  reads: [Span],
  row: Int?,
  colors: Colors,
  scale: Scale,
  pixels: [Color],
  at: Int,
  each: StoredEdit,
  x: Int,
) {
  spec ranking = differences.ranking

  require is_line_painted(differences, reads, row, colors, scale, pixels, at)
  require ranking.edits.has(each), is_in_line(each, ranking.placed, row)
  require 0 <= x < scale.width, ranking.is_drawn(scale, each, x)

  claim any near in 0..scale.width {
    any winner: u32 {
      is_shown(ranking, reads, row, scale, near, winner)
        and support_for(differences, winner)
          >= support_of(ranking.edits, each.position, each.change_number)
        and ((near == x and is_painted(differences, colors, scale, winner, pixels[at + x]))
          or ((near - x).abs() <= 2
            and is_long(differences, winner)
            and pixels[at + x] == colors.insertion))
    }
  }
}

// The middle line of the summary shows it, and so does that of each row in `shown`. A gap is only a
// thin line, so the others may have the background.
internal spec fn is_stack_painted(
  differences: Differences,
  reads: [Span],
  shown: [Int],
  style: Style,
  scale: Scale,
  pixels: [Color],
) -> Bool {
  is_line_painted(
    differences,
    reads,
    none,
    style.colors,
    scale,
    pixels,
    (style.summary_top() + summary_height / 2) * scale.width,
  )
    and every at, row in shown {
      spec y = style.row_top(0) + at * style.row_height + middle_of_row(style)
      is_line_painted(differences, reads, row, style.colors, scale, pixels, y * scale.width)
    }
}

spec fn middle_of_row(style: Style) -> Int { (style.row_height - Int(style.row_height >= 3)) / 2 }

// Letters are too narrow to have their names written over them.
internal spec fn is_unlettered(scale: Scale) -> Bool { scale.width / scale.letter_count() < 7 }
