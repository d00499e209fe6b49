// Why two columns of a view of one letter say what a row has there.

part of letter

// The winner is one of the row's strongest differences in the column, or else says if a read is
// there.
spec fn is_best(
  ranking: Ranking,
  reads: [Span],
  row: Int,
  scale: Scale,
  x: Int,
  winner: u32,
) -> Bool {
  otherwise = if has_read(reads, ranking.placed, row, scale, x) { matching } else { blank }
  ranking.is_strongest(row, scale, x, winner, otherwise)
}

proof fn winners_make_cell(
  ranking: Ranking,
  reads: [Span],
  row: Int,
  scale: Scale,
  before: u32,
  on: u32,
  cell: Cell,
) {
  require ranking.is_right(),
    are_in_order(reads),
    scale.width == letter_width,
    scale.letter_count() == 1
  require is_best(ranking, reads, row, scale, slot_column, before),
    is_best(ranking, reads, row, scale, letter_column, on)
  require cell.group.number == min(before, on), cell.other == max(before, on)
  require cell.group.is_long == (before < on and ranking.is_long(before))
  claim is_cell(ranking, reads, row, scale.start, cell)

  // A difference is at the letter just when it shows in its slot or on the letter itself.
  prove every each in ranking.edits {
    is_at(ranking, each, scale.start)
      == (ranking.is_drawn(scale, each, slot_column)
        or ranking.is_drawn(scale, each, letter_column))
  }
}
