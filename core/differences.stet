// Counts the reads that support each difference, and ranks the differences by that.
//
// Rank 0 is the strongest, and no two differences share a rank. So every later contest for a pixel
// is settled by taking the smaller of two numbers.

import sorted/numbers
import ./reads { Change }
import ./stored { StoredEdit }

// A change at one position, and how many reads have it.
pub data Difference { position: Int, change: Change, support: Int }

internal data Tally { position: u32, change_number: u32, support: u32 }

// The differences from left to right, and which of them each edit is.
internal data Census { tallies: List<Tally>, tally_of_edit: List<u32> }

internal fn take_census(edits: [StoredEdit], change_count: Int) -> Census {
  // The edits' own order breaks ties, so one position's differences come as they were first added.
  var keys = List.filled_by(edits.size, index => (u64(edits[index].position) << 32) | u64(index))
  numbers.sort_u64s(edit keys)

  // Each change's latest tally. If it's at an earlier position, this edit needs a new one, so no
  // hashing or searching is needed, however many changes meet at a position.
  var latest = List.filled(change_count, -1)
  var tallies = List<Tally>(), tally_of_edit = List.filled(edits.size, u32(0))
  for key in keys {
    index = u32.wrap(key)
    StoredEdit { position, change_number, .. } = edits[index]
    edit at = latest[change_number]
    if at < 0 or tallies[at].position != position {
      at = tallies.size
      tallies.push(Tally { position, change_number, support: 0 })
    }

    tallies[at].support += 1
    tally_of_edit[index] = u32(at)
  }

  Census { tallies, tally_of_edit }
}

// Returns each tally's rank. It's a counting sort, which keeps ties in the order they came in.
internal fn ranks_of(tallies: [Tally]) -> List<u32> {
  most = tallies.max_by(tally => tally.support)?.support else 0
  var next_rank = List.filled(Int(most) + 1, u32(0)), stronger: u32 = 0
  for tally in tallies { next_rank[tally.support] += 1 }
  for support in reverse 0..next_rank.size {
    stronger += replace(edit next_rank[support], stronger)
  }

  var ranks = List.filled(tallies.size, u32(0))
  for at, tally in tallies {
    ranks[at] = next_rank[tally.support]
    next_rank[tally.support] += 1
  }

  ranks
}

internal type Ranking { strongest_first: List<Tally>, changes: List<Change> }

internal fn Ranking.new(tallies: [Tally], ranks: [u32], take changes: List<Change>) -> Ranking {
  var strongest_first =
    List.filled(tallies.size, Tally { position: 0, change_number: 0, support: 0 })
  for at, tally in tallies { strongest_first[ranks[at]] = tally }
  Ranking { strongest_first, changes }
}

internal fn Ranking.size(self) -> Int { @strongest_first.size }

internal fn Ranking.difference(self, rank: Int) -> Difference {
  Tally { position, change_number, support } = @strongest_first[rank]
  Difference { position, change: @changes[change_number], support }
}

internal fn Ranking.support(self, rank: Int) -> Int { @strongest_first[rank].support }

internal fn Ranking.change(self, rank: Int) -> read Change {
  @changes[@strongest_first[rank].change_number]
}
