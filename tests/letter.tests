import pileup { Change, Difference, Edit, Letter }
import ./plain
import ./samples { Read, deep_reads, pileup_of, random_letter, random_reads }

const nothing_there = Letter { ranks: [], matching_count: 0 }

test "a letter has its mismatches and the gaps that cover it, best first" {
  stack = pileup_of(samples.small_sample())
  changes: List<Change> = [:mismatch(:t), :gap(4), :mismatch(:c)]
  expect List.filled_by(3, rank => stack.difference(rank).change) == changes
  expect stack.letter_at(10) == Letter { ranks: [0, 1, 2], matching_count: 2 }
  expect stack.letter_at(11) == Letter { ranks: [1], matching_count: 5 }
  expect stack.letter_at(12) == Letter { ranks: [], matching_count: 7 }
}

test "any position can be asked about, even with no reads" {
  position = each(100, -1, 0xffff_ffff, (1 << 32) + 10, Int.min_value(), Int.max_value())
  expect pileup_of(samples.small_sample()).letter_at(position) == nothing_there
  expect pileup_of([]).letter_at(position) == nothing_there
}

test "an insertion is at the letter after it, even at the end of its read" {
  stack = pileup_of(samples.insertion_sample())
  expect stack.letter_at(10) == Letter { ranks: [0, 1], matching_count: 1 }
  expect stack.difference(0) == Difference { position: 10, change: :insertion("GG"), support: 3 }
  expect stack.difference(1) == Difference { position: 10, change: :mismatch(:a), support: 2 }
  expect stack.letter_at(9) == Letter { ranks: [], matching_count: 6 }
}

test "a difference is listed even if its only read has a better one there" {
  inserted = Edit { position: 5, change: :insertion("A") }
  other = Edit { position: 5, change: each(Change.mismatch(:c), :gap(3)) }
  stack = pileup_of([
    Read { start: 0, end: 9, edits: [inserted, other] },
    Read { start: 0, end: 9, edits: [each(inserted, other)] },
  ])

  expect stack.letter_at(5) == Letter { ranks: [0, 1], matching_count: 0 }
}

test "the last letter can have an insertion, though no read can cover it" {
  edits = [Edit { position: 0xffff_ffff, change: :insertion("A") }]
  stack = pileup_of([Read { start: 0, end: 0xffff_ffff, edits }])
  expect stack.letter_at(0xffff_ffff) == Letter { ranks: [0], matching_count: 0 }
}

test "a letter counts every row of a deep stack" {
  expect pileup_of(samples.amplicon_sample()).letter_at(75)
    == Letter { ranks: [0, 1], matching_count: 99_800 }
}

test "letters agree with the plain version" (seed: u32, is_deep: Bool, is_tight: Bool) {
  sample = if is_deep { deep_reads(seed) } else { random_reads(seed) }
  stack = pileup_of(sample, if is_tight { 1 } else { 2 })
  near = random_letter(seed, sample)
  for position in near - 1..=near + 1 {
    expect stack.letter_at(position) == plain.letter_at(sample, position)
  }
}

// With this many rows, a letter outside the spot only looks in some of them.
test "letters agree with the plain version around a deep spot" (seed: u32, is_tight: Bool) {
  set_time_limit(120s)
  others = random_reads(seed)
  start = min(random_letter(seed ^ 1, others), 0xffff_fffc)
  spot = List.filled(1100, Read { start, end: start + 3 })
  sample = (spot + others).sorted_by(each => each.start)
  stack = pileup_of(sample, if is_tight { 1 } else { 2 })
  near = random_letter(seed, others)
  for position in [near - 1, near, near + 1, start + 3, start + 4] {
    expect stack.letter_at(position) == plain.letter_at(sample, position)
  }
}
