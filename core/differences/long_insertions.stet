// A long insertion wins a tie in support whatever its rank, so those have a second contest of their
// own.

part of differences

// It's quick to look through this many for long insertions each time that they're drawn. A deep
// stack has millions of such rows, so keeping a track for each would take far more memory.
fn LineDifferences.are_few(self) -> Bool { @recurring.size() + block_size * @lone.size <= 256 }

fn Differences.long_tracks_to_keep(self) -> Map<Int?, Track> {
  claim every row, long in result { @ranking.are_long_insertions(long.contenders, row) }

  var lines: List<Int?> = [none]
  for row, line in @lines.rows {
    if not line.are_few() { lines.push(row) }
  }

  tracks = parallel.map(lines, row => @long_track(row))
  var kept = Map<Int?, Track>()
  for at, long in take tracks { kept[lines[at]] = long }
  kept
}

// The long insertions in a row or, if that's none, in all of them.
fn Differences.long_track(self, row: Int?) -> Track {
  claim @ranking.are_long_insertions(result.contenders, row)

  line = @lines.of(row)
  var contenders = line.recurring.insertions()
  contenders.retain(contender => @looks[contender.rank].kind == long_insertion_kind)
  contenders.append(@lines.store.long_insertions(line.lone))
  contenders.sort_by_int(contender => contender.start)
  proof long_insertions_are_found(@ranking, line, row, contenders)
  Track.new(contenders)
}

// Gives each column to its best long insertion, if as many reads have that as have its winner.
simd fn Differences.break_ties(
  self,
  long: Track,
  scale: Scale,
  edit winners: [u32],
  edit kinds: [u8],
) {
  proved require winners.size == kinds.size == scale.width
  proved require every contender in long.contenders { contender.rank < matching }
  claim every x, winner in winners {
    @is_tie_broken(long.contenders, scale, x, (old winners)[x], winner)
  }

  claim every x, kind in kinds {
    (winners[x] == (old winners)[x] and kind == (old kinds)[x])
      or (kind == long_insertion_kind
        and any contender in long.contenders { contender.rank == winners[x] })
  }

  if long.size() == 0 { return }

  var best = List.filled(scale.width, blank), x = 0
  long.compete(scale, edit best)
  spec (old_winners, old_kinds) = (winners, kinds)
  while best[x..].find_where(rank => rank != blank) is some(skipped) {
    invariant 0 <= x <= best.size and every other, rank in best {
      if other < x and rank != blank and @support(rank) == @support(old_winners[other]) {
        winners[other] == rank and kinds[other] == long_insertion_kind
      } else {
        winners[other] == old_winners[other] and kinds[other] == old_kinds[other]
      }
    }

    x += skipped
    if @support(best[x]) == @support(winners[x]) {
      (winners[x], kinds[x]) = (best[x], long_insertion_kind)
    }

    x += 1
  }
}
