// Keeps every difference with its support and its rank, and finds the one that wins each column.

part differences/ranks, differences/looks, differences/lines
part differences/winners, differences/contest, differences/long_insertions
part proofs/differences

import parallel
import ./census { Census, Tally, support_of }
import ./counting { below, seen }
import ./depth { Profile, depth_of }
import ./lone { Entry, Store, Unpacked }
import ./packed { block_size }
import ./reads { Change, Shape, are_edits, long_insertion_kind }
import ./rows { Packing }
import ./sections { Section }
import ./shelves { Shelves }
import ./stored { Span, StoredEdit, StoredEdits }
import ./track { Contender, Track, blank, matching }
import ./window { Scale }

// A change at one position, and how many reads have it.
pub data Difference { position: Int, change: Change, support: Int }

internal type Differences {
  // The differences that several reads have, by rank. The lone ones' ranks come after these.
  internal readonly recurring: List<Tally>,
  internal readonly looks: List<Look>,
  internal readonly size: Int,
  // Without one, drawing needn't look for any.
  internal readonly has_long_insertion: Bool,
  lines: Lines,
  long_insertions: LongInsertions,
  internal readonly changes: List<Change>,
  internal readonly ranking: ProofOnly<Ranking>,
  internal readonly reads: ProofOnly<List<Span>>,
}
  claim @ranking.is_right() and @size == @ranking.tallies.size
  claim @recurring == @ranking.tallies[..@ranking.recurring_count]
  claim @lines.ranking == @ranking and @long_insertions.ranking == @ranking
  claim @changes.size == @ranking.shapes.size and every each in @ranking.edits {
    @ranking.shapes[each.change_number].is_of(@changes[each.change_number])
  }
  claim @looks.size == @recurring.size and every rank, tally in @recurring {
    @looks[rank].kind == @ranking.shape_of(tally.change_number).kind
      and is_boldness(@reads, tally, @changes[tally.change_number], @looks[rank].percent)
  }
  claim @has_long_insertion == @ranking.shapes.any(shape => shape.kind == long_insertion_kind)

internal fn Differences.new(
  take edits: StoredEdits,
  take changes: List<Change>,
  packing: Packing,
  profile: Profile,
) -> Differences {
  proved require are_edits(edits.in_blocks, changes, packing.rows().size)
  claim result.ranking.edits == old edits.in_blocks and result.ranking.placed == packing.rows()
  claim result.changes == old changes and result.reads == profile.reads

  spec all = edits.in_blocks
  shapes = changes.map(change => change.shape())
  parts = sections.divide(edits.blocks, sections.count_for(edits.blocks.size, packing.row_count))
  proof stored.extents_hold_edits(edits)
  censuses = take_censuses(edits, parts, packing, shapes)
  (recurring, contenders) = rank(censuses, shapes)

  var size = recurring.size, first_ranks = List<u32>()
  spec var tallies = recurring
  for at, each in censuses {
    invariant size == tallies.size and recurring.is_prefix_of(tallies) and first_ranks.size == at
    invariant are_lone_ranks(all, censuses, first_ranks, recurring.size, tallies)

    proof unfold each.has_supports(all, parts[at].start, parts[at].end)
    first_ranks.push(u32(size))
    size += each.lone_count
    spec tallies = tallies + each.lone_entries.map(entry => tally_of(entry))
  }

  if size > matching { panic("there are more differences than edits") }
  ranking: ProofOnly<Ranking> = proof_only(
    Ranking {
      edits: all,
      placed: packing.rows(),
      tallies,
      recurring_count: recurring.size,
      shapes,
      shelves: censuses.map(each => each.bytes),
    }
  )
  known: ProofOnly<List<Section>> = proof_only(parts)
  prove every tally in recurring {
    1 < tally.support == support_of(all, tally.position, tally.change_number)
  }

  prove ranking.has_parts(censuses, parts, contenders, first_ranks, packing.row_count)
  has_long_insertion = shapes.any(shape => shape.kind == long_insertion_kind)
  lines = Lines.new(censuses, contenders, first_ranks, packing.row_count, shapes, ranking, known)
  looks = parallel.map(recurring, tally => {
    percent = boldness(tally, changes[tally.change_number], profile)
    Look { kind: lines.store.shapes[tally.change_number].kind, percent }
  })

  long_insertions = LongInsertions.new(lines, looks, has_long_insertion)
  Differences {
    recurring,
    looks,
    size,
    has_long_insertion,
    lines,
    long_insertions,
    changes,
    ranking,
    reads: proof_only(profile.reads),
  }
}

// It takes the edits, so that they're freed as soon as they've been counted.
fn take_censuses(
  take edits: StoredEdits,
  parts: [Section],
  packing: Packing,
  shapes: [Shape],
) -> List<Census> {
  proved require every each in edits.in_blocks { each.owner < packing.rows().size }
  proved require sections.are_sections(parts, edits.blocks)
  claim result.size == parts.size and every at, each in result {
    each.is_of(old edits.in_blocks, packing.rows(), packing.row_count, shapes, at, parts[at])
  }

  parallel.filled_by(parts.size, at => Census.new(edits, parts[at], at, packing, shapes))
}

internal fn Differences.get(self, rank: Int) -> Difference {
  proved require 0 <= rank < @size

  spec tally = @ranking.tallies[rank]
  claim result.position == tally.position and result.support == tally.support
  claim tally.change_number < @changes.size and result.change == @changes[tally.change_number]

  if @recurring.get(rank) is some(Tally { position, change_number, support }) {
    return Difference { position, change: @changes[change_number], support }
  }

  at = @lines.summary.lone.partition_point(each => each.first_rank <= rank) - 1
  block = @lines.summary.lone[at]
  proof lone_rank_is_found(@ranking, @lines.summary, rank, at)
  var unpacked = Unpacked {}
  @lines.store.get(block, edit unpacked)
  k = rank - block.first_rank
  Difference {
    position: @lines.store.entry_at(unpacked, k).0,
    change: @changes[unpacked.changes[k]],
    support: 1,
  }
}

// The support of a difference, without unpacking it if it's a lone one.
internal inline fn Differences.support(self, rank: u32) -> u32 {
  @recurring.get(rank)?.support else 1
}

// The kind of the difference that has won a column. `lone_kind` is what `compete` set there.
internal inline fn Differences.kind_of(self, winner: u32, lone_kind: u8) -> u8 {
  @looks.get(winner)?.kind else lone_kind
}
