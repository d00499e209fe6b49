// Says who has to win a column. These are terms for claims, and share no code with the contests.

part of differences

// A column's winner is one of the strongest differences there, and a long insertion only loses to
// one with more support, or to another long insertion.
internal spec fn Ranking.is_winner(
  self,
  row: Int?,
  scale: Scale,
  column: Int,
  winner: u32,
  otherwise: u32,
) -> Bool {
  @is_strongest(row, scale, column, winner, otherwise)
    and (@is_long(winner) or @beats_long_insertions(row, scale, column, winner))
}

// More reads have the winner than any of the line's long insertions that are drawn in the column.
internal spec fn Ranking.beats_long_insertions(
  self,
  row: Int?,
  scale: Scale,
  column: Int,
  winner: u32,
) -> Bool {
  opaque

  every each in @edits {
    if is_in_line(each, @placed, row)
        and @is_drawn(scale, each, column)
        and @shape_of(each.change_number).kind == long_insertion_kind {
      support_of(@edits, each.position, each.change_number) < (@tallies.get(winner)?.support else 0)
    }
  }
}

// The winner is one of the line's differences that are drawn in the column, and none of those has
// more support. If there are none, it's `otherwise`.
internal spec fn Ranking.is_strongest(
  self,
  row: Int?,
  scale: Scale,
  column: Int,
  winner: u32,
  otherwise: u32,
) -> Bool {
  opaque

  claim if result { winner == otherwise or winner < @tallies.size }

  if winner >= matching {
    return winner == otherwise and every each in @edits {
      not (is_in_line(each, @placed, row) and @is_drawn(scale, each, column))
    }
  }

  winner < @tallies.size
    and (any each in @edits {
      is_in_line(each, @placed, row)
        and @is_drawn(scale, each, column)
        and is_tally_of(@tallies[winner], each)
    })
    and every each in @edits {
      if is_in_line(each, @placed, row) and @is_drawn(scale, each, column) {
        support_of(@edits, each.position, each.change_number) <= @tallies[winner].support
      }
    }
}
