// Finds each column's winner. No two differences share a rank, so the contest for a column is
// settled by taking the smaller of two numbers. But a long insertion wins a tie in support whatever
// its rank, so those then have a second contest.

part of differences

// Gives each column to the strongest difference that covers it, in a row or, if that's none, in all
// of them. Where that's a lone difference, it sets the column's kind too.
internal fn Differences.compete(
  self,
  row: Int?,
  scale: Scale,
  edit winners: [u32],
  edit kinds: [u8],
) {
  proved require every winner in winners { winner >= matching }
  claim every x, winner in winners { @ranking.is_winner(row, scale, x, winner, (old winners)[x]) }
  claim every x, winner in winners {
    if @recurring.size <= winner < matching { kinds[x] == @ranking.kind_of(winner) }
  }

  spec before = winners
  @compete_by_rank(row, scale, edit winners, edit kinds)
  if not @has_long_insertion { return }

  spec by_rank = winners
  @long_insertions.lend(row, @lines, @looks, long => {
    @break_ties(long, scale, edit winners, edit kinds)
    proof ties_are_broken(self, long.contenders, row, scale, before, by_rank, winners)
  })
}

// It's like `compete`, but every tie goes to the better rank.
internal fn Differences.compete_by_rank(
  self,
  row: Int?,
  scale: Scale,
  edit winners: [u32],
  edit kinds: [u8],
) {
  proved require every winner in winners { winner >= matching }
  claim winners.size == kinds.size == scale.width
  claim every x, winner in winners {
    @ranking.is_strongest(row, scale, x, winner, (old winners)[x])
  }

  claim every x, winner in winners {
    if @recurring.size <= winner < matching { kinds[x] == @ranking.kind_of(winner) }
  }

  line = @lines.of(row)
  spec before = winners
  line.recurring.compete(scale, edit winners)
  spec with_recurring = winners
  @lines.store.compete(line.lone, scale, edit winners, edit kinds)
  prove every x, winner in winners {
    @ranking.is_strongest(row, scale, x, winner, before[x])
      and if @recurring.size <= winner < matching { kinds[x] == @ranking.kind_of(winner) }
  } by {
    strongest_wins(@ranking, line, row, scale, before, with_recurring, winners, kinds, x)
  }
}

// Gives each column to its best long insertion, if as many reads have that as have its winner.
simd fn Differences.break_ties(
  self,
  long: Track,
  scale: Scale,
  edit winners: [u32],
  edit kinds: [u8],
) {
  proved require winners.size == kinds.size == scale.width
  proved require every contender in long.contenders { contender.rank < matching }
  claim every x, winner in winners {
    @is_tie_broken(long.contenders, scale, x, (old winners)[x], winner)
  }

  claim every x, kind in kinds {
    (winners[x] == (old winners)[x] and kind == (old kinds)[x])
      or (kind == long_insertion_kind
        and any contender in long.contenders { contender.rank == winners[x] })
  }

  if long.size() == 0 { return }

  var best = List.filled(scale.width, blank), x = 0
  long.compete(scale, edit best)
  spec (old_winners, old_kinds) = (winners, kinds)
  while best[x..].find_where(rank => rank != blank) is some(skipped) {
    invariant 0 <= x <= best.size and every other, rank in best {
      if other < x and rank != blank and @support(rank) == @support(old_winners[other]) {
        winners[other] == rank and kinds[other] == long_insertion_kind
      } else {
        winners[other] == old_winners[other] and kinds[other] == old_kinds[other]
      }
    }

    x += skipped
    if @support(best[x]) == @support(winners[x]) {
      (winners[x], kinds[x]) = (best[x], long_insertion_kind)
    }

    x += 1
  }
}
