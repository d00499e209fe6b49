// Gathers each line's differences from all the sections. A line is a row or, if that's none, the
// summary.

part of differences

type LineDifferences { recurring: Track, lone: List<lone.Block> }

type Lines {
  rows: List<LineDifferences>,
  // Every difference once, whichever rows its reads are in.
  summary: LineDifferences,
  store: Store,
  ranking: ProofOnly<Ranking>,
}
  claim @ranking.is_right()
  claim @store.shelves.bytes == @ranking.shelves and @store.shapes == @ranking.shapes
  claim @ranking.has_differences(@summary, none)
    and @ranking.lists_all(@summary.lone, @ranking.tallies.size)
  claim every row, line in @rows { @ranking.has_differences(line, row) }

// `contenders` has each section's recurring differences, and `first_ranks` the rank of its first
// lone one.
fn Lines.new(
  take censuses: List<Census>,
  contenders: [List<Contender>],
  first_ranks: [u32],
  row_count: Int,
  take shapes: List<Shape>,
  ranking: ProofOnly<Ranking>,
  parts: ProofOnly<List<Section>>,
) -> Lines {
  proved require row_count >= 0,
    ranking.is_right(),
    ranking.has_parts(censuses, parts, contenders, first_ranks, row_count)
  proved require ranking.shapes == shapes, ranking.shelves == censuses.map(each => each.bytes)
  claim result.ranking == ranking

  (summary, rows) = parallel.both_complete(
    () => gather_summary(censuses, contenders, first_ranks, ranking, parts),
    () => parallel.filled_by(
      row_count,
      row => gather_row(row, censuses, contenders, first_ranks, ranking, parts),
    ),
  )

  var bytes = List<List<u8>>()
  for each in take censuses { bytes.push(take each.bytes) }

  Lines { rows, summary, store: Store { shelves: Shelves { bytes }, shapes }, ranking }
}

inline fn Lines.of(self, row: Int?) -> read LineDifferences {
  claim @ranking.has_differences(result, row)

  if row is some(own) { @rows[own] } else { @summary }
}

fn gather_summary(
  censuses: [Census],
  contenders: [List<Contender>],
  first_ranks: [u32],
  ranking: ProofOnly<Ranking>,
  parts: ProofOnly<List<Section>>,
) -> LineDifferences {
  proved require ranking.is_right(), ranking.has_parts(censuses, parts, contenders, first_ranks, 0)
  claim ranking.has_differences(result, none)
    and ranking.lists_all(result.lone, ranking.tallies.size)

  var all_contenders = List<Contender>(), blocks = List<lone.Block>()
  all_contenders.reserve_exact(contenders.sum(own => own.size))
  blocks.reserve_exact(censuses.sum(each => each.lone.size))
  for at, each in censuses {
    invariant ranking.has_contenders(all_contenders, none, 0, edge(parts, at))
    invariant ranking.has_blocks(blocks, none, edge(parts, at), ranking.rank_at(first_ranks, at))
    invariant ranking.lists_all(blocks, ranking.rank_at(first_ranks, at))

    spec (contenders_before, blocks_before) = (all_contenders, blocks)
    all_contenders.extend(contenders[at])
    lone.join(edit blocks, each.lone, first_ranks[at])
    proof section_joins_summary(
      ranking,
      each,
      at,
      parts[at],
      contenders[at],
      first_ranks[at],
      contenders_before,
      blocks_before,
      blocks,
    )
  }

  line = LineDifferences { recurring: Track.new(all_contenders), lone: blocks }
  proof nothing_is_left(ranking, line, none, edge(parts, parts.size))
  line
}

fn gather_row(
  row: Int,
  censuses: [Census],
  contenders: [List<Contender>],
  first_ranks: [u32],
  ranking: ProofOnly<Ranking>,
  parts: ProofOnly<List<Section>>,
) -> LineDifferences {
  proved require row >= 0,
    ranking.is_right(),
    ranking.has_parts(censuses, parts, contenders, first_ranks, row + 1)
  claim ranking.has_differences(result, row)

  var own_contenders = List<Contender>(), blocks = List<lone.Block>()
  own_contenders.reserve_exact(censuses.sum(each => each.recurring_by_row.of_row(row).size))
  blocks.reserve_exact(censuses.sum(each => each.lone_by_row.of_row(row).size))
  for at, each in censuses {
    invariant ranking.has_contenders(own_contenders, row, 0, edge(parts, at))
    invariant ranking.has_blocks(blocks, row, edge(parts, at), ranking.rank_at(first_ranks, at))

    spec (contenders_before, blocks_before) = (own_contenders, blocks)
    indexes = each.recurring_by_row.of_row(row)
    for k, index in indexes {
      invariant own_contenders == contenders_before + chosen(contenders[at], indexes[..k])

      own_contenders.push(contenders[at][index])
    }

    lone.join(edit blocks, each.lone_by_row.of_row(row), first_ranks[at])
    proof section_joins_row(
      ranking,
      each,
      at,
      parts[at],
      contenders[at],
      first_ranks[at],
      row,
      contenders_before,
      blocks_before,
      blocks,
    )
  }

  line = LineDifferences { recurring: Track.new(own_contenders), lone: blocks }
  proof nothing_is_left(ranking, line, row, edge(parts, parts.size))
  line
}
