// Finds each column's winner. No two differences share a rank, so the contest for a column is
// settled by taking the smaller of two numbers. A long insertion then takes any column that it tied
// for.

part of differences

// Gives each column to the strongest difference that covers it, in a row or, if that's none, in all
// of them. Where that's a lone difference, it sets the column's kind too.
internal fn Differences.compete(
  self,
  row: Int?,
  scale: Scale,
  edit winners: [u32],
  edit kinds: [u8],
) {
  proved require every winner in winners { winner >= matching }
  claim every x, winner in winners { @ranking.is_winner(row, scale, x, winner, (old winners)[x]) }
  claim every x, winner in winners {
    if @recurring.size <= winner < matching { kinds[x] == @ranking.kind_of(winner) }
  }

  spec before = winners
  @compete_by_rank(row, scale, edit winners, edit kinds)
  if not @has_long_insertion { return }

  spec by_rank = winners
  if @long_tracks.get(row) is some(long) {
    @break_ties(long, scale, edit winners, edit kinds)
    proof ties_are_broken(self, long.contenders, row, scale, before, by_rank, winners)
  } else {
    long = @long_track(row)
    @break_ties(long, scale, edit winners, edit kinds)
    proof ties_are_broken(self, long.contenders, row, scale, before, by_rank, winners)
  }
}

// It's like `compete`, but every tie goes to the better rank.
internal fn Differences.compete_by_rank(
  self,
  row: Int?,
  scale: Scale,
  edit winners: [u32],
  edit kinds: [u8],
) {
  proved require every winner in winners { winner >= matching }
  claim winners.size == kinds.size == scale.width
  claim every x, winner in winners {
    @ranking.is_strongest(row, scale, x, winner, (old winners)[x])
  }

  claim every x, winner in winners {
    if @recurring.size <= winner < matching { kinds[x] == @ranking.kind_of(winner) }
  }

  line = @lines.of(row)
  spec before = winners
  line.recurring.compete(scale, edit winners)
  spec with_recurring = winners
  @lines.store.compete(line.lone, scale, edit winners, edit kinds)
  prove every x, winner in winners {
    @ranking.is_strongest(row, scale, x, winner, before[x])
      and if @recurring.size <= winner < matching { kinds[x] == @ranking.kind_of(winner) }
  } by {
    strongest_wins(@ranking, line, row, scale, before, with_recurring, winners, kinds, x)
  }
}
