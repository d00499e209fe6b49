// Ranks the differences by how many reads support them. Rank 0 is the strongest, and no two share a
// rank. The recurring ones come first, and then the lone ones, which just one read has.

part of differences

// What the claims on Differences are about: all the edits, each read's row, and every difference by
// rank, including the lone ones.
internal spec data Ranking {
  edits: List<StoredEdit>,
  placed: List<Int>,
  tallies: List<Tally>,
  recurring_count: Int,
  shapes: List<Shape>,
  shelves: List<List<u8>>,
}

// Each difference has its true support, and none has more than one with a better rank.
internal spec fn Ranking.is_right(self) -> Bool {
  0 <= @recurring_count <= @tallies.size <= matching
    and (every each in @edits {
      each.change_number < @shapes.size
        and each.position + @letters_of(each.change_number) <= 0xffff_ffff
    })
    and (every rank, tally in @tallies {
      0 < tally.support == support_of(@edits, tally.position, tally.change_number)
        and (tally.support > 1) == (rank < @recurring_count)
    })
    and every later in 0..@tallies.size {
      every earlier in 0..later { @tallies[earlier].support >= @tallies[later].support }
    }
}

// An edit is in a row if its read is, and every edit is in the summary, whose row is none.
internal spec fn is_in_line(each: StoredEdit, placed: [Int], row: Int?) -> Bool {
  row is none or placed.get(each.owner) == row
}

internal spec fn is_tally_of(tally: Tally, each: StoredEdit) -> Bool {
  tally.position == each.position and tally.change_number == each.change_number
}

internal spec fn Ranking.shape_of(self, change_number: Int) -> Shape {
  @shapes.get(change_number) else Shape { overhang: 0, kind: 0 }
}

internal spec fn Ranking.kind_of(self, rank: Int) -> Int {
  @shape_of(@tallies.get(rank)?.change_number else 0).kind
}

internal spec fn Ranking.is_drawn(self, scale: Scale, each: StoredEdit, column: Int) -> Bool {
  lone.is_drawn(scale, each.position, @shape_of(each.change_number), column)
}

internal spec fn Ranking.is_long(self, rank: Int) -> Bool {
  0 <= rank < @tallies.size and @kind_of(rank) == long_insertion_kind
}

// Returns the recurring differences by rank, and each section's from left to right. It's a counting
// sort, which keeps ties in the order they came in.
fn rank(censuses: [Census], shapes: [Shape]) -> (List<Tally>, List<List<Contender>>) {
  claim every later in 0..result.0.size {
    every earlier in 0..later { result.0[earlier].support >= result.0[later].support }
  }

  claim every tally in result.0 {
    any each in censuses { each.recurring.has(tally) }
  }

  claim result.1.size == censuses.size
    and every at, each in censuses { are_ranked(each.recurring, result.1[at], result.0, shapes) }

  spec all = recurring_in(censuses, censuses.size)
  spec keys = keys_of(all)
  var next_rank = List<u32>(), stronger: u32 = 0
  for at, each in censuses {
    spec first = recurring_in(censuses, at).size
    proof census_is_in_all(censuses, at, censuses.size)
    for k, tally in each.recurring {
      invariant are_supports_seen(keys, first + k, next_rank)

      next_rank.grow_to(Int(tally.support) + 1, 0)
      next_rank[tally.support] += 1
    }
  }

  spec support_count = next_rank.size
  proof counting.below_next(keys, 1 - support_count)
  for support in reverse 0..next_rank.size {
    invariant next_rank.size == support_count and stronger == below(keys, 1 - support)
    invariant every other, next in next_rank {
      next == if other < support { seen(keys, keys.size, -other) } else { below(keys, -other) }
    }

    proof counting.below_next(keys, -support)
    stronger += replace(edit next_rank[support], stronger)
  }

  var by_rank = List.filled(stronger, Tally { position: 0, change_number: 0, support: 0 })
  var contenders = List<List<Contender>>()
  for at, each in censuses {
    spec first = recurring_in(censuses, at).size

    invariant are_ranks_given(all, first, next_rank, by_rank) and contenders.size == at
    invariant every done in 0..at {
      are_slotted(
        censuses[done].recurring,
        contenders[done],
        keys,
        recurring_in(censuses, done).size,
        shapes,
      )
    }

    proof census_is_in_all(censuses, at, censuses.size)
    var own_contenders = List<Contender>()
    own_contenders.reserve_exact(each.recurring.size)
    for k, tally in each.recurring {
      invariant are_ranks_given(all, first + k, next_rank, by_rank)
      invariant are_slotted(each.recurring[..k], own_contenders, keys, first, shapes)

      proof counting.slot_is_new(keys, first + k)
      own = next_rank[tally.support]
      next_rank[tally.support] += 1
      by_rank[own] = tally
      end = tally.position + shapes[tally.change_number].letter_count()
      own_contenders.push(Contender { start: tally.position, end, rank: own })
    }

    contenders.push(own_contenders)
  }

  prove every later in 0..by_rank.size {
    every earlier in 0..later { by_rank[earlier].support >= by_rank[later].support }
  } by {
    counting.sources_in_order(keys, earlier, later)
  }

  prove every slot, tally in by_rank { all.has(tally) } by { counting.slot_has_source(keys, slot) }
  prove every at, each in censuses {
    are_ranked(each.recurring, contenders[at], by_rank, shapes)
  } by {
    census_is_in_all(censuses, at, censuses.size)
  }

  (by_rank, contenders)
}
