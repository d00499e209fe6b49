// Why the ranks go by support, and why each row and the summary have just their own differences.

part of differences

spec fn tally_of(entry: Entry) -> Tally {
  Tally { position: entry.position, change_number: entry.change_number, support: 1 }
}

spec fn Ranking.letters_of(self, change_number: Int) -> Int { letters_in(@shape_of(change_number)) }

spec fn letters_in(shape: Shape) -> Int { shape.overhang + Int(not reads.is_insertion(shape.kind)) }

// The recurring differences of the first `count` sections.
spec fn recurring_in(censuses: [Census], count: Int) -> [Tally] {
  claim every tally in result {
    any each in censuses { each.recurring.has(tally) }
  }

  if 0 < count <= censuses.size {
    recurring_in(censuses, count - 1) + censuses[count - 1].recurring
  } else {
    []
  }
}

proof fn census_is_in_all(censuses: [Census], at: Int, count: Int) {
  require 0 <= at < count <= censuses.size
  decreases count

  spec first = recurring_in(censuses, at).size
  spec all = recurring_in(censuses, count)
  claim recurring_in(censuses, at + 1).size == first + censuses[at].recurring.size <= all.size
  claim every k, tally in censuses[at].recurring { all[first + k] == tally }

  if at + 1 < count { census_is_in_all(censuses, at, count - 1) }
}

// The most support sorts first.
spec fn keys_of(tallies: [Tally]) -> [Int] { tallies.map(tally => -Int(tally.support)) }

spec fn are_supports_seen(keys: [Int], count: Int, counts: [u32]) -> Bool {
  count <= keys.size
    and (every index in 0..count { -keys[index] < counts.size })
    and every support: u32 {
      (counts.get(support) else 0) == seen(keys, count, -Int(support))
    }
    and counts.size <= 1 << 32
}

spec fn are_ranks_given(all: [Tally], count: Int, next_rank: [u32], by_rank: [Tally]) -> Bool {
  keys = keys_of(all)
  counting.are_dealt(keys, all, count, by_rank) and every support, next in next_rank {
    next == below(keys, -support) + seen(keys, count, -support)
  }
}

spec fn is_contender_of(contender: Contender, tally: Tally, shapes: [Shape]) -> Bool {
  tally.change_number < shapes.size
    and contender.start == tally.position
    and contender.end == contender.start + letters_in(shapes[tally.change_number])
}

spec fn are_slotted(
  tallies: [Tally],
  contenders: [Contender],
  keys: [Int],
  first: Int,
  shapes: [Shape],
) -> Bool {
  contenders.size == tallies.size and every k, contender in contenders {
    is_contender_of(contender, tallies[k], shapes)
      and contender.rank == counting.slot_of(keys, first + k)
  }
}

spec fn are_ranked(
  tallies: [Tally],
  contenders: [Contender],
  by_rank: [Tally],
  shapes: [Shape],
) -> Bool {
  contenders.size == tallies.size and every k, contender in contenders {
    is_contender_of(contender, tallies[k], shapes)
      and contender.rank < by_rank.size
      and by_rank[contender.rank] == tallies[k]
  }
}

spec fn has_lone_ranks(entries: [Entry], first_rank: Int, tallies: [Tally]) -> Bool {
  0 <= first_rank <= tallies.size - entries.size
    and every k, entry in entries { tallies[first_rank + k] == tally_of(entry) }
}

// Each section's lone differences take the ranks after the section before it.
spec fn are_lone_ranks(
  edits: [StoredEdit],
  censuses: [Census],
  first_ranks: [u32],
  recurring_count: Int,
  tallies: [Tally],
) -> Bool {
  first_ranks.size <= censuses.size
    and 0 <= recurring_count == (first_ranks.get(0).map(first => Int(first)) else tallies.size)
    and (every at, first in first_ranks {
      recurring_count <= first
        and has_lone_ranks(censuses[at].lone_entries, first, tallies)
        and first + censuses[at].lone_entries.size
          == if at + 1 < first_ranks.size { first_ranks[at + 1] } else { tallies.size }
    })
    and every rank in recurring_count..tallies.size {
      tallies[rank].support
        == 1
        == support_of(edits, tallies[rank].position, tallies[rank].change_number)
    }
}

// Where the first `count` sections end.
spec fn edge(parts: [Section], count: Int) -> Int {
  if 0 < count <= parts.size { parts[count - 1].end } else { parts.first()?.start else 0 }
}

spec fn Ranking.rank_at(self, first_ranks: [u32], at: Int) -> Int {
  if 0 <= at < first_ranks.size { first_ranks[at] } else { @tallies.size }
}

spec fn Ranking.has_part(
  self,
  census: Census,
  shelf: Int,
  part: Section,
  contenders: [Contender],
  first_rank: Int,
  row_count: Int,
) -> Bool {
  0 <= @recurring_count <= first_rank
    and 0 <= part.start <= part.end
    and @shelves.get(shelf) == census.bytes
    and census.is_of(@edits, @placed, row_count, @shapes, shelf, part)
    and are_ranked(census.recurring, contenders, @tallies, @shapes)
    and has_lone_ranks(census.lone_entries, first_rank, @tallies)
}

spec fn Ranking.has_parts(
  self,
  censuses: [Census],
  parts: [Section],
  contenders: [List<Contender>],
  first_ranks: [u32],
  row_count: Int,
) -> Bool {
  censuses.size == parts.size == contenders.size == first_ranks.size
    and @rank_at(first_ranks, 0) == @recurring_count
    and (every each in @edits { edge(parts, 0) <= each.position < edge(parts, parts.size) })
    and every at, census in censuses {
      @has_part(census, at, parts[at], contenders[at], first_ranks[at], row_count)
        and parts[at].start == edge(parts, at)
        and first_ranks[at] + census.lone_entries.size == @rank_at(first_ranks, at + 1)
    }
}

// One of the line's edits is the difference of this rank.
internal spec fn Ranking.has_rank(self, row: Int?, rank: Int) -> Bool {
  0 <= rank < @tallies.size and any each in @edits {
    is_in_line(each, @placed, row) and is_tally_of(@tallies[rank], each)
  }
}

spec fn Ranking.is_wanted(
  self,
  each: StoredEdit,
  row: Int?,
  start: Int,
  end: Int,
  is_lone: Bool,
) -> Bool {
  is_in_line(each, @placed, row)
    and start <= each.position < end
    and (support_of(@edits, each.position, each.change_number) == 1) == is_lone
}

// The contenders are just the line's recurring differences from `start` up to `end`.
spec fn Ranking.has_contenders(
  self,
  contenders: [Contender],
  row: Int?,
  start: Int,
  end: Int,
) -> Bool {
  opaque

  claim if contenders.size == 0 and every each in @edits { end <= each.position } { result }

  track.are_contenders(contenders)
    and (every contender in contenders {
      start <= contender.start < end
        and contender.rank < @recurring_count
        and @has_rank(row, contender.rank)
        and is_contender_of(contender, @tallies[contender.rank], @shapes)
    })
    and every each in @edits {
      if @is_wanted(each, row, start, end, false) {
        any contender in contenders { is_tally_of(@tallies[contender.rank], each) }
      }
    }
}

// The blocks have just the line's lone differences before `end`, whose ranks are below `end_rank`.
spec fn Ranking.has_blocks(self, blocks: [lone.Block], row: Int?, end: Int, end_rank: Int) -> Bool {
  opaque

  claim if blocks.size == 0 and every each in @edits { end <= each.position } { result }

  lone.is_line(@shelves, @shapes, blocks)
    and (every entry: Entry {
      if lone.lists(blocks, entry) {
        entry.position < end
          and @recurring_count <= entry.number < end_rank
          and @has_rank(row, entry.number)
          and @tallies[entry.number] == tally_of(entry)
      }
    })
    and every each in @edits {
      if @is_wanted(each, row, 0, end, true) {
        any entry: Entry {
          lone.lists(blocks, entry) and is_tally_of(tally_of(entry), each)
        }
      }
    }
}

spec fn Ranking.has_differences(self, line: LineDifferences, row: Int?) -> Bool {
  @has_contenders(line.recurring.contenders, row, 0, 1 << 32)
    and @has_blocks(line.lone, row, 1 << 32, @tallies.size)
}

// There's a look for each recurring difference, which has its kind.
spec fn Ranking.has_kinds(self, looks: [Look]) -> Bool {
  looks.size == @recurring_count and every rank, look in looks { look.kind == @kind_of(rank) }
}

// Each contender is one of the line's long insertions, and each of those has a contender at its
// position with at least as much support.
spec fn Ranking.are_long_insertions(self, contenders: [Contender], row: Int?) -> Bool {
  opaque

  (every contender in contenders {
    @is_long(contender.rank)
      and @has_rank(row, contender.rank)
      and is_contender_of(contender, @tallies[contender.rank], @shapes)
  })
    and every each in @edits {
      if is_in_line(each, @placed, row)
          and @shape_of(each.change_number).kind == long_insertion_kind {
        any contender in contenders {
          contender.start == each.position
            and @tallies[contender.rank].support
              >= support_of(@edits, each.position, each.change_number)
        }
      }
    }
}

// The blocks have every lone rank below `end_rank`.
spec fn Ranking.lists_all(self, blocks: [lone.Block], end_rank: Int) -> Bool {
  lone.are_dense(blocks) and every rank in @recurring_count..end_rank {
    any entry: Entry { lone.lists(blocks, entry) and entry.number == rank }
  }
}

proof fn nothing_is_left(ranking: Ranking, line: LineDifferences, row: Int?, end: Int) {
  require ranking.has_contenders(line.recurring.contenders, row, 0, end),
    ranking.has_blocks(line.lone, row, end, ranking.tallies.size)
  require every each in ranking.edits { each.position < end }
  claim ranking.has_differences(line, row)
}

// `more` has just the line's lone differences in one section, numbered from that section's first.
spec fn Ranking.are_more_blocks(
  self,
  more: [lone.Block],
  row: Int?,
  part: Section,
  first_rank: Int,
  end_rank: Int,
) -> Bool {
  (every entry: Entry {
    spec rank = first_rank + entry.number
    if lone.lists(more, entry) {
      part.start <= entry.position < part.end
        and rank < end_rank
        and @has_rank(row, rank)
        and @tallies[rank] == tally_of(entry)
    }
  })
    and every each in @edits {
      if @is_wanted(each, row, part.start, part.end, true) {
        any entry: Entry {
          lone.lists(more, entry) and is_tally_of(tally_of(entry), each)
        }
      }
    }
}

proof fn blocks_join(
  ranking: Ranking,
  shelf: Int,
  part: Section,
  row: Int?,
  first_rank: u32,
  end_rank: Int,
  blocks: [lone.Block],
  more: [lone.Block],
  joined: [lone.Block],
) {
  require ranking.recurring_count <= first_rank <= end_rank <= matching, part.start <= part.end
  require ranking.has_blocks(blocks, row, part.start, first_rank),
    ranking.are_more_blocks(more, row, part, first_rank, end_rank)
  require lone.are_joined(blocks, more, first_rank, joined), lone.are_in_line(more)
  require 0 <= shelf < ranking.shelves.size,
    lone.are_on_shelf(ranking.shelves[shelf], shelf, ranking.shapes, more)
  claim ranking.has_blocks(joined, row, part.end, end_rank)
  claim every entry: Entry {
    if lone.lists(blocks, entry) { lone.lists(joined, entry) }
  }

  claim every entry: Entry {
    if lone.lists(more, entry) { lone.lists(joined, lone.shifted(entry, first_rank)) }
  }

  claim if lone.are_dense(blocks) and lone.are_dense(more) { lone.are_dense(joined) }

  lone.lines_join(
    ranking.shelves, ranking.shapes, shelf, blocks, more, first_rank, joined, part.start,
  )
}

proof fn section_joins_summary(
  ranking: Ranking,
  census: Census,
  shelf: Int,
  part: Section,
  more: [Contender],
  first_rank: u32,
  contenders: [Contender],
  blocks: [lone.Block],
  joined: [lone.Block],
) {
  require ranking.is_right(), ranking.has_part(census, shelf, part, more, first_rank, 0)
  require ranking.has_contenders(contenders, none, 0, part.start),
    ranking.has_blocks(blocks, none, part.start, first_rank)
  require ranking.lists_all(blocks, first_rank),
    lone.are_joined(blocks, census.lone, first_rank, joined)

  spec end_rank = first_rank + census.lone_entries.size
  claim ranking.has_contenders(contenders + more, none, 0, part.end)
    and ranking.has_blocks(joined, none, part.end, end_rank)
  claim ranking.lists_all(joined, end_rank)

  unfold census.has_supports(ranking.edits, part.start, part.end)

  prove every entry in census.lone_entries { lone.lists(census.lone, entry) }
  blocks_join(ranking, shelf, part, none, first_rank, end_rank, blocks, census.lone, joined)
}

spec fn chosen(contenders: [Contender], indexes: [u32]) -> [Contender] {
  indexes.map(index => contenders.get(index) else Contender { start: 0, end: 0, rank: 0 })
}

proof fn section_joins_row(
  ranking: Ranking,
  census: Census,
  shelf: Int,
  part: Section,
  all_contenders: [Contender],
  first_rank: u32,
  row: Int,
  contenders: [Contender],
  blocks: [lone.Block],
  joined: [lone.Block],
) {
  spec more = chosen(all_contenders, census.recurring_by_row.row(row))
  spec more_blocks = census.lone_by_row.row(row)
  spec end_rank = first_rank + census.lone_entries.size

  require row >= 0,
    ranking.is_right(),
    ranking.has_part(census, shelf, part, all_contenders, first_rank, row + 1)
  require ranking.has_contenders(contenders, row, 0, part.start),
    ranking.has_blocks(blocks, row, part.start, first_rank)
  require lone.are_joined(blocks, more_blocks, first_rank, joined)

  claim ranking.has_contenders(contenders + more, row, 0, part.end)
    and ranking.has_blocks(joined, row, part.end, end_rank)

  unfold census.has_supports(ranking.edits, part.start, part.end)
  prove census.has_row(ranking.edits, ranking.placed, row, part.start, part.end)

  blocks_join(ranking, shelf, part, row, first_rank, end_rank, blocks, more_blocks, joined)
}

proof fn lone_rank_is_found(ranking: Ranking, summary: LineDifferences, rank: Int, at: Int) {
  spec blocks = summary.lone

  require ranking.has_differences(summary, none), ranking.lists_all(blocks, ranking.tallies.size)
  require ranking.recurring_count <= rank < ranking.tallies.size,
    0 <= at < blocks.size,
    blocks[at].first_rank <= rank
  require at + 1 == blocks.size or rank < blocks[at + 1].first_rank

  spec k = rank - blocks[at].first_rank
  claim lone.is_shelved(ranking.shelves, ranking.shapes, blocks[at])
    and lone.starts_well(blocks[at])
  claim k < blocks[at].entries.size and ranking.tallies[rank] == tally_of(blocks[at].entries[k])

  lone.line_is_sorted(ranking.shelves, ranking.shapes, blocks)
}

proof fn strongest_wins(
  ranking: Ranking,
  line: LineDifferences,
  row: Int?,
  scale: Scale,
  before: [u32],
  with_recurring: [u32],
  winners: [u32],
  kinds: [u8],
  x: Int,
) {
  spec contenders = line.recurring.contenders

  require ranking.is_right(),
    ranking.has_differences(line, row),
    0 <= x < before.size,
    before[x] >= matching
  require track.is_lowered(scale, contenders, before, with_recurring),
    every contender in contenders { track.is_beaten(scale, contender, with_recurring) }
  require lone.are_won(scale, ranking.shapes, line.lone, with_recurring, winners, kinds)
  require every block in line.lone {
    lone.are_beaten(scale, ranking.shapes, block.entries, block.entries.size, winners)
  }

  claim ranking.is_strongest(row, scale, x, winners[x], before[x])
  claim if ranking.recurring_count <= winners[x] < matching {
    kinds[x] == ranking.kind_of(winners[x])
  }

  prove every block in line.lone {
    every entry in block.entries { lone.lists(line.lone, entry) }
  }

  prove every each in ranking.edits {
    if is_in_line(each, ranking.placed, row) and ranking.is_drawn(scale, each, x) {
      any rank in Int(winners[x])..ranking.tallies.size { is_tally_of(ranking.tallies[rank], each) }
    }
  } by {
    cases support_of(ranking.edits, each.position, each.change_number) == 1
  }

  prove winners[x] == before[x]
    or (winners[x] < ranking.tallies.size and any each in ranking.edits {
      is_in_line(each, ranking.placed, row)
        and ranking.is_drawn(scale, each, x)
        and is_tally_of(ranking.tallies[winners[x]], each)
    })
}

// The column has gone to the best of the contenders that cover it if that has as much support as
// the winner by rank, and otherwise hasn't changed hands.
spec fn Differences.is_tie_broken(
  self,
  contenders: [Contender],
  scale: Scale,
  x: Int,
  by_rank: u32,
  winner: u32,
) -> Bool {
  (winner == by_rank
      and every contender in contenders { not scale.covers(contender.start, contender.end, x) })
    or any best in contenders {
      scale.covers(best.start, best.end, x)
        and (every contender in contenders {
          best.rank <= contender.rank or not scale.covers(contender.start, contender.end, x)
        })
        and winner == if @support(best.rank) == @support(by_rank) { best.rank } else { by_rank }
    }
}

proof fn ties_are_broken(
  differences: Differences,
  contenders: [Contender],
  row: Int?,
  scale: Scale,
  before: [u32],
  by_rank: [u32],
  winners: [u32],
) {
  spec ranking = differences.ranking

  require ranking.are_long_insertions(contenders, row), before.size == by_rank.size == winners.size
  require every x, winner in winners {
    ranking.is_strongest(row, scale, x, by_rank[x], before[x])
      and differences.is_tie_broken(contenders, scale, x, by_rank[x], winner)
  }

  claim every x, winner in winners { ranking.is_winner(row, scale, x, winner, before[x]) } by {
    tie_is_broken(differences, contenders, row, scale, x, before[x], by_rank[x], winner)
  }
}

proof fn tie_is_broken(
  differences: Differences,
  contenders: [Contender],
  row: Int?,
  scale: Scale,
  x: Int,
  otherwise: u32,
  by_rank: u32,
  winner: u32,
) {
  spec ranking = differences.ranking

  require ranking.are_long_insertions(contenders, row),
    ranking.is_strongest(row, scale, x, by_rank, otherwise)
  require differences.is_tie_broken(contenders, scale, x, by_rank, winner)

  claim ranking.is_winner(row, scale, x, winner, otherwise)

  prove every contender in contenders {
    if scale.covers(contender.start, contender.end, x) {
      any each in ranking.edits {
        is_in_line(each, ranking.placed, row)
          and ranking.is_drawn(scale, each, x)
          and is_tally_of(ranking.tallies[contender.rank], each)
      }
    }
  }
}

proof fn long_insertions_are_found(
  ranking: Ranking,
  line: LineDifferences,
  row: Int?,
  contenders: [Contender],
) {
  require ranking.is_right(), ranking.has_differences(line, row)
  require every contender in contenders {
    (line.recurring.contenders.has(contender) and ranking.is_long(contender.rank))
      or any entry: Entry {
        lone.lists(line.lone, entry)
          and lone.is_long(ranking.shapes, entry)
          and contender == lone.contender_of(entry)
      }
  }

  require every contender in line.recurring.contenders {
    if contender.start == contender.end and ranking.is_long(contender.rank) {
      contenders.has(contender)
    }
  }

  require every entry: Entry {
    if lone.lists(line.lone, entry) and lone.is_long(ranking.shapes, entry) {
      any contender in contenders { contender.start == entry.position }
    }
  }

  claim ranking.are_long_insertions(contenders, row)
}
