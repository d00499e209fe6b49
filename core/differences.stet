// Ranks the differences by how many reads support them, and finds the strongest in each column.
//
// Rank 0 is the strongest, and no two differences share a rank. So every contest for a pixel is
// settled by taking the smaller of two numbers.

import parallel
import ./census { Census, Tally }
import ./lone { Store, Unpacked }
import ./reads { Change, Shape }
import ./rows { Packing }
import ./sections
import ./shelves { Shelves }
import ./stored { StoredEdits }
import ./track { Span, Track }
import ./window { Scale }

// A change at one position, and how many reads have it.
pub data Difference { position: Int, change: Change, support: Int }

// A look with this support stands for any that's at least as high.
const most_in_look: u32 = 0x1fff

// The differences in one row, or in all of them.
internal type Marks { recurring: Track, lone: List<lone.Block> }

internal type Differences {
  // The differences that several reads have, by rank. The lone ones' ranks come after these.
  internal readonly recurring: List<Tally>,
  // Each one's support times 8 plus its kind. Painting looks these up at random, so they're small.
  looks: List<u16>,
  internal readonly size: Int,
  internal readonly rows: List<Marks>,
  // Every difference once, whichever rows its reads are in.
  internal readonly summary: Marks,
  store: Store,
  changes: List<Change>,
}

internal fn Differences.new(
  take edits: StoredEdits,
  take changes: List<Change>,
  packing: Packing,
) -> Differences {
  proved require every each in edits.in_blocks { each.owner < packing.rows().size }

  shapes = changes.map(change => change.shape())
  var censuses = take_censuses(edits, packing, shapes)
  (recurring, spans) = rank(censuses, shapes)

  var size = recurring.size, first_ranks = List<u32>()
  for each in censuses {
    first_ranks.push(u32(size))
    size += each.lone_count
  }

  (summary, rows) = parallel.both_complete(
    () => {
      var blocks = List<lone.Block>()
      blocks.reserve_exact(censuses.sum(each => each.lone.size))
      for at, each in censuses { lone.join(edit blocks, each.lone, first_ranks[at]) }
      Marks { recurring: Track.new(spans.flatten()), lone: blocks }
    },
    () => parallel.filled_by(packing.row_count, row => marks_in(row, censuses, spans, first_ranks)),
  )

  shelves = Shelves { bytes: List.filled_by(censuses.size, at => censuses[at].bytes.take()) }
  looks = recurring.map(tally => {
    u16(min(tally.support, most_in_look) * 8 + shapes[tally.change_number].kind)
  })

  Differences { recurring, looks, size, rows, summary, store: Store { shelves, shapes }, changes }
}

fn take_censuses(take edits: StoredEdits, packing: Packing, shapes: [Shape]) -> List<Census> {
  proved require every each in edits.in_blocks { each.owner < packing.rows().size }

  parts = sections.divide(edits.blocks, sections.count_for(edits.blocks.size, packing.row_count))
  parallel.filled_by(parts.size, at => Census.new(edits, parts[at], at, packing, shapes))
}

// Returns the recurring differences by rank, and each section's from left to right. It's a counting
// sort, which keeps ties in the order they came in.
fn rank(censuses: [Census], shapes: [Shape]) -> (List<Tally>, List<List<Span>>) {
  var next_rank = List<u32>(), stronger: u32 = 0
  for each in censuses {
    for tally in each.recurring {
      next_rank.grow_to(Int(tally.support) + 1, 0)
      next_rank[tally.support] += 1
    }
  }

  for support in reverse 0..next_rank.size {
    stronger += replace(edit next_rank[support], stronger)
  }

  var by_rank = List.filled(stronger, Tally { position: 0, change_number: 0, support: 0 })
  spans = censuses.map(each => each.recurring.map(tally => {
    own = next_rank[tally.support]
    next_rank[tally.support] += 1
    by_rank[own] = tally
    Span {
      start: tally.position,
      end: tally.position + shapes[tally.change_number].span(),
      rank: own,
    }
  }))

  (by_rank, spans)
}

fn marks_in(row: Int, censuses: [Census], spans: [List<Span>], first_ranks: [u32]) -> Marks {
  var own_spans = List<Span>(), blocks = List<lone.Block>()
  own_spans.reserve_exact(censuses.sum(each => each.recurring_by_row.of_row(row).size))
  blocks.reserve_exact(censuses.sum(each => each.lone_by_row.of_row(row).size))
  for at, each in censuses {
    for index in each.recurring_by_row.of_row(row) { own_spans.push(spans[at][index]) }
    lone.join(edit blocks, each.lone_by_row.of_row(row), first_ranks[at])
  }

  Marks { recurring: Track.new(own_spans), lone: blocks }
}

internal fn Differences.get(self, rank: Int) -> Difference {
  if @recurring.get(rank) is some(Tally { position, change_number, support }) {
    return Difference { position, change: @changes[change_number], support }
  }

  block = @summary.lone[@summary.lone.partition_point(each => each.first_rank <= rank) - 1]
  var marks = Unpacked {}
  @store.get(block, edit marks)
  k = rank - block.first_rank
  Difference {
    position: @store.mark_at(marks, k).0,
    change: @changes[marks.changes[k]],
    support: 1,
  }
}

// The support and the kind of a recurring difference.
internal inline fn Differences.look_of(self, rank: u32) -> (Int, u8) {
  look = @looks[rank]
  support = if look / 8 < most_in_look { u32(look / 8) } else { @recurring[rank].support }
  (support, u8(look % 8))
}

internal inline fn Differences.prefetch_look(self, rank: u32) { @looks.prefetch(rank) }

// Lowers each column's winner to the best rank of the marks that cover it. Where that's a lone
// difference, it sets the column's kind too.
internal fn Differences.compete(
  self,
  marks: Marks,
  scale: Scale,
  edit winners: [u32],
  edit kinds: [u8],
) {
  marks.recurring.compete(scale, edit winners)
  @store.compete(marks.lone, scale, edit winners, edit kinds)
}
