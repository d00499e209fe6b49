// Ranks the differences by how many reads support them, and finds the strongest in each column.
//
// Rank 0 is the strongest, and no two differences share a rank. So a contest for a pixel is settled
// by taking the smaller of two numbers. The one exception is that a long insertion wins a tie in
// support whatever its rank, so those have a second contest of their own.

part proofs/differences

import parallel
import ./census { Census, Tally, support_of }
import ./counting { below, seen }
import ./depth { Profile, depth_of }
import ./lone { Entry, Store, Unpacked }
import ./packed { block_size }
import ./reads { Change, Shape, are_edits, long_insertion_kind }
import ./rows { Packing }
import ./sections { Section }
import ./shelves { Shelves }
import ./stored { Span, StoredEdit, StoredEdits }
import ./track { Contender, Track, blank, matching }
import ./window { Scale }

// A change at one position, and how many reads have it.
pub data Difference { position: Int, change: Change, support: Int }

// A recurring difference's kind, and how much of its color it gets once letters share pixels.
// Painting looks these up at random, so they're small.
internal data Look { kind: u8, percent: u8 }

// The differences in one line, which is a row or the summary.
type LineDifferences { recurring: Track, lone: List<lone.Block> }

// It's quick to look through this many for long insertions each time that they're drawn. A deep
// stack has millions of such rows, so keeping a track for each would take far more memory.
fn LineDifferences.are_few(self) -> Bool { @recurring.size() + block_size * @lone.size <= 256 }

internal type Differences {
  // The differences that several reads have, by rank. The lone ones' ranks come after these.
  internal readonly recurring: List<Tally>,
  internal readonly looks: List<Look>,
  internal readonly size: Int,
  // Without one, drawing needn't look for any.
  internal readonly has_long_insertion: Bool,
  rows: List<LineDifferences>,
  // Every difference once, whichever rows its reads are in.
  summary: LineDifferences,
  // The long insertions of the summary, whose row is none, and of each row with many differences.
  long_tracks: Map<Int?, Track>,
  store: Store,
  internal readonly changes: List<Change>,
  internal readonly ranking: ProofOnly<Ranking>,
  internal readonly reads: ProofOnly<List<Span>>,
}
  claim @ranking.is_right() and @size == @ranking.tallies.size
  claim @recurring == @ranking.tallies[..@ranking.recurring_count]
  claim @store.shelves.bytes == @ranking.shelves and @store.shapes == @ranking.shapes
  claim @changes.size == @ranking.shapes.size and every each in @ranking.edits {
    @ranking.shapes[each.change_number].is_of(@changes[each.change_number])
  }
  claim @looks.size == @recurring.size and every rank, tally in @recurring {
    @looks[rank].kind == @ranking.shape_of(tally.change_number).kind
      and is_boldness(@reads, tally, @changes[tally.change_number], @looks[rank].percent)
  }
  claim @has_long_insertion == @ranking.shapes.any(shape => shape.kind == long_insertion_kind)
  claim @ranking.has_differences(@summary, none) and @ranking.lists_all(@summary.lone, @size)
  claim every row, line in @rows { @ranking.has_differences(line, row) }
  claim every row, long in @long_tracks { @ranking.are_long_insertions(long.contenders, row) }

// What the claims on Differences are about: all the edits, each read's row, and every difference by
// rank, including the lone ones.
internal spec data Ranking {
  edits: List<StoredEdit>,
  placed: List<Int>,
  tallies: List<Tally>,
  recurring_count: Int,
  shapes: List<Shape>,
  shelves: List<List<u8>>,
}

// Each difference has its true support, and none has more than one with a better rank.
internal spec fn Ranking.is_right(self) -> Bool {
  0 <= @recurring_count <= @tallies.size <= matching
    and (every each in @edits {
      each.change_number < @shapes.size
        and each.position + @letters_of(each.change_number) <= 0xffff_ffff
    })
    and (every rank, tally in @tallies {
      0 < tally.support == support_of(@edits, tally.position, tally.change_number)
        and (tally.support > 1) == (rank < @recurring_count)
    })
    and every later in 0..@tallies.size {
      every earlier in 0..later { @tallies[earlier].support >= @tallies[later].support }
    }
}

// Whether a recurring difference may have this much of its color once letters share pixels. That
// goes by its share of the reads at its own position, whatever else is in the pixel. It's solid
// just when a third of them have it, and two more, and it's under half if one in a hundred does.
internal spec fn is_boldness(reads: [Span], tally: Tally, change: Change, percent: Int) -> Bool {
  opaque

  here = depth_of(reads, tally.position)
  depth = if change is :insertion(_) {
    max(depth_of(reads, tally.position - 1), here)
  } else {
    here
  }

  30 <= percent <= 100
    and (percent == 100) == (3 * (tally.support - 2) >= depth)
    and if 100 * tally.support <= depth { percent < 50 }
}

internal fn Differences.new(
  take edits: StoredEdits,
  take changes: List<Change>,
  packing: Packing,
  profile: Profile,
) -> Differences {
  proved require are_edits(edits.in_blocks, changes, packing.rows().size)
  claim result.ranking.edits == old edits.in_blocks and result.ranking.placed == packing.rows()
  claim result.changes == old changes and result.reads == profile.reads

  spec all = edits.in_blocks
  shapes = changes.map(change => change.shape())
  parts = sections.divide(edits.blocks, sections.count_for(edits.blocks.size, packing.row_count))
  proof stored.extents_hold_edits(edits)
  censuses = take_censuses(edits, parts, packing, shapes)
  (recurring, contenders) = rank(censuses, shapes)

  var size = recurring.size, first_ranks = List<u32>()
  spec var tallies = recurring
  for at, each in censuses {
    invariant size == tallies.size and recurring.is_prefix_of(tallies) and first_ranks.size == at
    invariant are_lone_ranks(all, censuses, first_ranks, recurring.size, tallies)

    proof unfold each.has_supports(all, parts[at].start, parts[at].end)
    first_ranks.push(u32(size))
    size += each.lone_count
    spec tallies = tallies + each.lone_entries.map(entry => tally_of(entry))
  }

  if size > matching { panic("there are more differences than edits") }
  ranking: ProofOnly<Ranking> = proof_only(
    Ranking {
      edits: all,
      placed: packing.rows(),
      tallies,
      recurring_count: recurring.size,
      shapes,
      shelves: censuses.map(each => each.bytes),
    }
  )
  known: ProofOnly<List<Section>> = proof_only(parts)
  prove every tally in recurring {
    1 < tally.support == support_of(all, tally.position, tally.change_number)
  }

  prove ranking.has_parts(censuses, parts, contenders, first_ranks, packing.row_count)
  (summary, rows) = parallel.both_complete(
    () => gather_summary(censuses, contenders, first_ranks, ranking, known),
    () => parallel.filled_by(
      packing.row_count,
      row => gather_row(row, censuses, contenders, first_ranks, ranking, known),
    ),
  )

  var bytes = List<List<u8>>()
  for each in take censuses { bytes.push(take each.bytes) }

  looks = parallel.map(recurring, tally => {
    percent = boldness(tally, changes[tally.change_number], profile)
    Look { kind: shapes[tally.change_number].kind, percent }
  })

  has_long_insertion = shapes.any(shape => shape.kind == long_insertion_kind)
  store = Store { shelves: Shelves { bytes }, shapes }
  var differences = Differences {
    recurring,
    looks,
    size,
    has_long_insertion,
    rows,
    summary,
    long_tracks: Map(),
    store,
    changes,
    ranking,
    reads: proof_only(profile.reads),
  }

  if has_long_insertion { differences.long_tracks = differences.long_tracks_to_keep() }
  differences
}

fn Differences.long_tracks_to_keep(self) -> Map<Int?, Track> {
  claim every row, long in result { @ranking.are_long_insertions(long.contenders, row) }

  var lines: List<Int?> = [none]
  for row, line in @rows {
    if not line.are_few() { lines.push(row) }
  }

  tracks = parallel.map(lines, row => @long_track(row))
  var kept = Map<Int?, Track>()
  for at, long in take tracks { kept[lines[at]] = long }
  kept
}

// The long insertions in a row or, if that's none, in all of them.
fn Differences.long_track(self, row: Int?) -> Track {
  claim @ranking.are_long_insertions(result.contenders, row)

  line = if row is some(own) { @rows[own] } else { @summary }
  var contenders = line.recurring.insertions()
  contenders.retain(contender => @looks[contender.rank].kind == long_insertion_kind)
  contenders.append(@store.long_insertions(line.lone))
  contenders.sort_by_int(contender => contender.start)
  proof long_insertions_are_found(@ranking, line, row, contenders)
  Track.new(contenders)
}

// How much of its color a recurring difference gets once letters share pixels, in percent.
fn boldness(tally: Tally, change: Change, profile: Profile) -> u8 {
  proved require tally.support > 1
  claim is_boldness(profile.reads, tally, change, result)

  // An insertion is between two letters, and may be at the end of its reads.
  var depth = profile.depth_at(tally.position)
  if change is :insertion(_) {
    depth = max(depth, profile.depth_at(Int(tally.position) - 1))
  }

  // The root lifts a rare variant above the errors, and even the rarest has twice the color of a
  // lone one.
  share = min(3 * (Int(tally.support) - 2) * 70 * 70 / depth, 70 * 70)
  u8(30 + share.isqrt())
}

// It takes the edits, so that they're freed as soon as they've been counted.
fn take_censuses(
  take edits: StoredEdits,
  parts: [Section],
  packing: Packing,
  shapes: [Shape],
) -> List<Census> {
  proved require every each in edits.in_blocks { each.owner < packing.rows().size }
  proved require sections.are_sections(parts, edits.blocks)
  claim result.size == parts.size and every at, each in result {
    each.is_of(old edits.in_blocks, packing.rows(), packing.row_count, shapes, at, parts[at])
  }

  parallel.filled_by(parts.size, at => Census.new(edits, parts[at], at, packing, shapes))
}

// Returns the recurring differences by rank, and each section's from left to right. It's a counting
// sort, which keeps ties in the order they came in.
fn rank(censuses: [Census], shapes: [Shape]) -> (List<Tally>, List<List<Contender>>) {
  claim every later in 0..result.0.size {
    every earlier in 0..later { result.0[earlier].support >= result.0[later].support }
  }

  claim every tally in result.0 {
    any each in censuses { each.recurring.has(tally) }
  }

  claim result.1.size == censuses.size
    and every at, each in censuses { are_ranked(each.recurring, result.1[at], result.0, shapes) }

  spec all = recurring_in(censuses, censuses.size)
  spec keys = keys_of(all)
  var next_rank = List<u32>(), stronger: u32 = 0
  for at, each in censuses {
    spec first = recurring_in(censuses, at).size
    proof census_is_in_all(censuses, at, censuses.size)
    for k, tally in each.recurring {
      invariant are_supports_seen(keys, first + k, next_rank)

      next_rank.grow_to(Int(tally.support) + 1, 0)
      next_rank[tally.support] += 1
    }
  }

  spec support_count = next_rank.size
  proof counting.below_next(keys, 1 - support_count)
  for support in reverse 0..next_rank.size {
    invariant next_rank.size == support_count and stronger == below(keys, 1 - support)
    invariant every other, next in next_rank {
      next == if other < support { seen(keys, keys.size, -other) } else { below(keys, -other) }
    }

    proof counting.below_next(keys, -support)
    stronger += replace(edit next_rank[support], stronger)
  }

  var by_rank = List.filled(stronger, Tally { position: 0, change_number: 0, support: 0 })
  var contenders = List<List<Contender>>()
  for at, each in censuses {
    spec first = recurring_in(censuses, at).size

    invariant are_ranks_given(all, first, next_rank, by_rank) and contenders.size == at
    invariant every done in 0..at {
      are_slotted(
        censuses[done].recurring,
        contenders[done],
        keys,
        recurring_in(censuses, done).size,
        shapes,
      )
    }

    proof census_is_in_all(censuses, at, censuses.size)
    var own_contenders = List<Contender>()
    own_contenders.reserve_exact(each.recurring.size)
    for k, tally in each.recurring {
      invariant are_ranks_given(all, first + k, next_rank, by_rank)
      invariant are_slotted(each.recurring[..k], own_contenders, keys, first, shapes)

      proof counting.slot_is_new(keys, first + k)
      own = next_rank[tally.support]
      next_rank[tally.support] += 1
      by_rank[own] = tally
      end = tally.position + shapes[tally.change_number].letter_count()
      own_contenders.push(Contender { start: tally.position, end, rank: own })
    }

    contenders.push(own_contenders)
  }

  prove every later in 0..by_rank.size {
    every earlier in 0..later { by_rank[earlier].support >= by_rank[later].support }
  } by {
    counting.sources_in_order(keys, earlier, later)
  }

  prove every slot, tally in by_rank { all.has(tally) } by { counting.slot_has_source(keys, slot) }
  prove every at, each in censuses {
    are_ranked(each.recurring, contenders[at], by_rank, shapes)
  } by {
    census_is_in_all(censuses, at, censuses.size)
  }

  (by_rank, contenders)
}

fn gather_summary(
  censuses: [Census],
  contenders: [List<Contender>],
  first_ranks: [u32],
  ranking: ProofOnly<Ranking>,
  parts: ProofOnly<List<Section>>,
) -> LineDifferences {
  proved require ranking.is_right(), ranking.has_parts(censuses, parts, contenders, first_ranks, 0)
  claim ranking.has_differences(result, none)
    and ranking.lists_all(result.lone, ranking.tallies.size)

  var all_contenders = List<Contender>(), blocks = List<lone.Block>()
  all_contenders.reserve_exact(contenders.sum(own => own.size))
  blocks.reserve_exact(censuses.sum(each => each.lone.size))
  for at, each in censuses {
    invariant ranking.has_contenders(all_contenders, none, 0, edge(parts, at))
    invariant ranking.has_blocks(blocks, none, edge(parts, at), ranking.rank_at(first_ranks, at))
    invariant ranking.lists_all(blocks, ranking.rank_at(first_ranks, at))

    spec (contenders_before, blocks_before) = (all_contenders, blocks)
    all_contenders.extend(contenders[at])
    lone.join(edit blocks, each.lone, first_ranks[at])
    proof section_joins_summary(
      ranking,
      each,
      at,
      parts[at],
      contenders[at],
      first_ranks[at],
      contenders_before,
      blocks_before,
      blocks,
    )
  }

  line = LineDifferences { recurring: Track.new(all_contenders), lone: blocks }
  proof nothing_is_left(ranking, line, none, edge(parts, parts.size))
  line
}

fn gather_row(
  row: Int,
  censuses: [Census],
  contenders: [List<Contender>],
  first_ranks: [u32],
  ranking: ProofOnly<Ranking>,
  parts: ProofOnly<List<Section>>,
) -> LineDifferences {
  proved require row >= 0,
    ranking.is_right(),
    ranking.has_parts(censuses, parts, contenders, first_ranks, row + 1)
  claim ranking.has_differences(result, row)

  var own_contenders = List<Contender>(), blocks = List<lone.Block>()
  own_contenders.reserve_exact(censuses.sum(each => each.recurring_by_row.of_row(row).size))
  blocks.reserve_exact(censuses.sum(each => each.lone_by_row.of_row(row).size))
  for at, each in censuses {
    invariant ranking.has_contenders(own_contenders, row, 0, edge(parts, at))
    invariant ranking.has_blocks(blocks, row, edge(parts, at), ranking.rank_at(first_ranks, at))

    spec (contenders_before, blocks_before) = (own_contenders, blocks)
    indexes = each.recurring_by_row.of_row(row)
    for k, index in indexes {
      invariant own_contenders == contenders_before + chosen(contenders[at], indexes[..k])

      own_contenders.push(contenders[at][index])
    }

    lone.join(edit blocks, each.lone_by_row.of_row(row), first_ranks[at])
    proof section_joins_row(
      ranking,
      each,
      at,
      parts[at],
      contenders[at],
      first_ranks[at],
      row,
      contenders_before,
      blocks_before,
      blocks,
    )
  }

  line = LineDifferences { recurring: Track.new(own_contenders), lone: blocks }
  proof nothing_is_left(ranking, line, row, edge(parts, parts.size))
  line
}

internal fn Differences.get(self, rank: Int) -> Difference {
  proved require 0 <= rank < @size

  spec tally = @ranking.tallies[rank]
  claim result.position == tally.position and result.support == tally.support
  claim tally.change_number < @changes.size and result.change == @changes[tally.change_number]

  if @recurring.get(rank) is some(Tally { position, change_number, support }) {
    return Difference { position, change: @changes[change_number], support }
  }

  at = @summary.lone.partition_point(each => each.first_rank <= rank) - 1
  block = @summary.lone[at]
  proof lone_rank_is_found(@ranking, @summary, rank, at)
  var unpacked = Unpacked {}
  @store.get(block, edit unpacked)
  k = rank - block.first_rank
  Difference {
    position: @store.entry_at(unpacked, k).0,
    change: @changes[unpacked.changes[k]],
    support: 1,
  }
}

// The support of a difference, without unpacking it if it's a lone one.
internal inline fn Differences.support(self, rank: u32) -> u32 {
  @recurring.get(rank)?.support else 1
}

// The kind of the difference that has won a column. `lone_kind` is what `compete` set there.
internal inline fn Differences.kind_of(self, winner: u32, lone_kind: u8) -> u8 {
  @looks.get(winner)?.kind else lone_kind
}

// An edit is in a row if its read is, and every edit is in the summary, whose row is none.
internal spec fn is_in_line(each: StoredEdit, placed: [Int], row: Int?) -> Bool {
  row is none or placed.get(each.owner) == row
}

internal spec fn is_tally_of(tally: Tally, each: StoredEdit) -> Bool {
  tally.position == each.position and tally.change_number == each.change_number
}

internal spec fn Ranking.shape_of(self, change_number: Int) -> Shape {
  @shapes.get(change_number) else Shape { overhang: 0, kind: 0 }
}

internal spec fn Ranking.kind_of(self, rank: Int) -> Int {
  @shape_of(@tallies.get(rank)?.change_number else 0).kind
}

internal spec fn Ranking.is_drawn(self, scale: Scale, each: StoredEdit, column: Int) -> Bool {
  lone.is_drawn(scale, each.position, @shape_of(each.change_number), column)
}

internal spec fn Ranking.is_long(self, rank: Int) -> Bool {
  0 <= rank < @tallies.size and @kind_of(rank) == long_insertion_kind
}

// A column's winner is one of the strongest differences there, and a long insertion only loses to
// one with more support, or to another long insertion.
internal spec fn Ranking.is_winner(
  self,
  row: Int?,
  scale: Scale,
  column: Int,
  winner: u32,
  otherwise: u32,
) -> Bool {
  @is_strongest(row, scale, column, winner, otherwise)
    and (@is_long(winner) or @beats_long_insertions(row, scale, column, winner))
}

// More reads have the winner than any of the line's long insertions that are drawn in the column.
internal spec fn Ranking.beats_long_insertions(
  self,
  row: Int?,
  scale: Scale,
  column: Int,
  winner: u32,
) -> Bool {
  opaque

  every each in @edits {
    if is_in_line(each, @placed, row)
        and @is_drawn(scale, each, column)
        and @shape_of(each.change_number).kind == long_insertion_kind {
      support_of(@edits, each.position, each.change_number) < (@tallies.get(winner)?.support else 0)
    }
  }
}

// The winner is one of the line's differences that are drawn in the column, and none of those has
// more support. If there are none, it's `otherwise`.
internal spec fn Ranking.is_strongest(
  self,
  row: Int?,
  scale: Scale,
  column: Int,
  winner: u32,
  otherwise: u32,
) -> Bool {
  opaque

  claim if result { winner == otherwise or winner < @tallies.size }

  if winner >= matching {
    return winner == otherwise and every each in @edits {
      not (is_in_line(each, @placed, row) and @is_drawn(scale, each, column))
    }
  }

  winner < @tallies.size
    and (any each in @edits {
      is_in_line(each, @placed, row)
        and @is_drawn(scale, each, column)
        and is_tally_of(@tallies[winner], each)
    })
    and every each in @edits {
      if is_in_line(each, @placed, row) and @is_drawn(scale, each, column) {
        support_of(@edits, each.position, each.change_number) <= @tallies[winner].support
      }
    }
}

// Gives each column to the strongest difference that covers it, in a row or, if that's none, in all
// of them. Where that's a lone difference, it sets the column's kind too.
internal fn Differences.compete(
  self,
  row: Int?,
  scale: Scale,
  edit winners: [u32],
  edit kinds: [u8],
) {
  proved require every winner in winners { winner >= matching }
  claim every x, winner in winners { @ranking.is_winner(row, scale, x, winner, (old winners)[x]) }
  claim every x, winner in winners {
    if @recurring.size <= winner < matching { kinds[x] == @ranking.kind_of(winner) }
  }

  spec before = winners
  @compete_by_rank(row, scale, edit winners, edit kinds)
  if not @has_long_insertion { return }

  spec by_rank = winners
  if @long_tracks.get(row) is some(long) {
    @break_ties(long, scale, edit winners, edit kinds)
    proof ties_are_broken(self, long.contenders, row, scale, before, by_rank, winners)
  } else {
    long = @long_track(row)
    @break_ties(long, scale, edit winners, edit kinds)
    proof ties_are_broken(self, long.contenders, row, scale, before, by_rank, winners)
  }
}

// Gives each column to its best long insertion, if as many reads have that as have its winner.
simd fn Differences.break_ties(
  self,
  long: Track,
  scale: Scale,
  edit winners: [u32],
  edit kinds: [u8],
) {
  proved require winners.size == kinds.size == scale.width
  proved require every contender in long.contenders { contender.rank < matching }
  claim every x, winner in winners {
    @is_tie_broken(long.contenders, scale, x, (old winners)[x], winner)
  }

  claim every x, kind in kinds {
    (winners[x] == (old winners)[x] and kind == (old kinds)[x])
      or (kind == long_insertion_kind
        and any contender in long.contenders { contender.rank == winners[x] })
  }

  if long.size() == 0 { return }

  var best = List.filled(scale.width, blank), x = 0
  long.compete(scale, edit best)
  spec (old_winners, old_kinds) = (winners, kinds)
  while best[x..].find_where(rank => rank != blank) is some(skipped) {
    invariant 0 <= x <= best.size and every other, rank in best {
      if other < x and rank != blank and @support(rank) == @support(old_winners[other]) {
        winners[other] == rank and kinds[other] == long_insertion_kind
      } else {
        winners[other] == old_winners[other] and kinds[other] == old_kinds[other]
      }
    }

    x += skipped
    if @support(best[x]) == @support(winners[x]) {
      (winners[x], kinds[x]) = (best[x], long_insertion_kind)
    }

    x += 1
  }
}

// It's like `compete`, but every tie goes to the better rank.
internal fn Differences.compete_by_rank(
  self,
  row: Int?,
  scale: Scale,
  edit winners: [u32],
  edit kinds: [u8],
) {
  proved require every winner in winners { winner >= matching }
  claim winners.size == kinds.size == scale.width
  claim every x, winner in winners {
    @ranking.is_strongest(row, scale, x, winner, (old winners)[x])
  }

  claim every x, winner in winners {
    if @recurring.size <= winner < matching { kinds[x] == @ranking.kind_of(winner) }
  }

  line = if row is some(own) { @rows[own] } else { @summary }
  prove @ranking.has_differences(line, row)
  spec before = winners
  line.recurring.compete(scale, edit winners)
  spec with_recurring = winners
  @store.compete(line.lone, scale, edit winners, edit kinds)
  prove every x, winner in winners {
    @ranking.is_strongest(row, scale, x, winner, before[x])
      and if @recurring.size <= winner < matching { kinds[x] == @ranking.kind_of(winner) }
  } by {
    strongest_wins(@ranking, line, row, scale, before, with_recurring, winners, kinds, x)
  }
}
