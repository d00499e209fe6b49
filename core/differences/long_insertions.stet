// Finds each line's long insertions, which have a contest of their own for the columns.

part of differences

// It's quick to search this many differences each time that their line is drawn. A deep stack has
// millions of such rows, so keeping a track for each would take far more memory.
const most_to_search = 256

// It keeps the summary's, and those of each row that has more differences than that.
type LongInsertions { kept: Map<Int?, Track>, ranking: ProofOnly<Ranking> }
  claim every row, long in @kept { @ranking.are_long_insertions(long.contenders, row) }

fn LongInsertions.new(lines: Lines, looks: [Look], has_any: Bool) -> LongInsertions {
  proved require lines.ranking.has_kinds(looks)
  claim result.ranking == lines.ranking

  if not has_any {
    return LongInsertions { kept: Map(), ranking: lines.ranking }
  }

  var rows: List<Int?> = [none]
  for row, line in lines.rows {
    if line.recurring.size() + block_size * line.lone.size > most_to_search { rows.push(row) }
  }

  tracks = parallel.map(rows, row => find_long_insertions(row, lines, looks))
  var kept = Map<Int?, Track>()
  for at, long in take tracks { kept[rows[at]] = long }
  LongInsertions { kept, ranking: lines.ranking }
}

// Calls `use` with the long insertions in a row or, if that's none, in all of them. Returning them
// would copy any that are kept.
inline fn LongInsertions.lend(self, row: Int?, lines: Lines, looks: [Look], use: fn(Track)) {
  proved require lines.ranking == @ranking, @ranking.has_kinds(looks)

  use(@kept.get(row) else find_long_insertions(row, lines, looks))
}

fn find_long_insertions(row: Int?, lines: Lines, looks: [Look]) -> Track {
  proved require lines.ranking.has_kinds(looks)
  claim lines.ranking.are_long_insertions(result.contenders, row)

  line = lines.of(row)
  var contenders = line.recurring.insertions()
  contenders.retain(contender => looks[contender.rank].kind == long_insertion_kind)
  contenders.append(lines.store.long_insertions(line.lone))
  contenders.sort_by_int(contender => contender.start)
  proof long_insertions_are_found(lines.ranking, line, row, contenders)
  Track.new(contenders)
}
