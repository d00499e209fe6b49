import pileup { Change, Difference, Edit, Pileup }
import random
import ./plain
import ./samples { Read, at, pileup_of, random_reads, read_with }

fn differences_in(stack: Pileup) -> List<Difference> {
  List.filled_by(stack.difference_count(), rank => stack.difference(rank))
}

test "only the same change at the same position adds support" {
  edits = [
    at(6, :mismatch(:t)),
    at(5, :mismatch(:t)),
    at(5, :gap(2)),
    at(5, :insertion("AC")),
    at(5, :mismatch(:a)),
    at(5, :gap(3)),
    at(5, :insertion("CA")),
    at(5, :insertion("ac")),
  ]

  stack = pileup_of(edits.map(one => read_with([one], end: 20)))
  expect differences_in(stack) == [
    Difference { position: 5, change: :insertion("AC"), support: 2 },
    Difference { position: 5, change: :mismatch(:t), support: 1 },
    Difference { position: 5, change: :gap(2), support: 1 },
    Difference { position: 5, change: :mismatch(:a), support: 1 },
    Difference { position: 5, change: :gap(3), support: 1 },
    Difference { position: 5, change: :insertion("CA"), support: 1 },
    Difference { position: 6, change: :mismatch(:t), support: 1 },
  ]
}

test "differences agree with the plain version" (seed: u32) {
  sample = random_reads(seed)
  expect differences_in(pileup_of(sample)) == plain.differences(sample)
}

// Each section here has enough edits for the radix sort, and letters for one to three passes.
test "ties go to the leftmost and then the first added, among thousands of edits" (seed: u32) {
  var rng = random.new(seed)
  stride = [1, 5_000, 40_000_000][rng.below(3)]
  changes: List<Change> = [:mismatch(:a), :mismatch(:c), :gap(1), :insertion("T")]
  sample = List.filled_by(3000, _ => {
    change = changes[rng.below(changes.size)]
    position = rng.below(100) * stride + rng.below(8)
    Read { start: 0, end: 0xffff_ffff, edits: [Edit { position, change }] }
  })

  expect differences_in(pileup_of(sample)) == plain.differences(sample)
}
