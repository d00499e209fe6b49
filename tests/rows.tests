import pileup { Pileup }
import random
import ./plain
import ./samples { Read, pileup_of, random_reads }

type SmallSpacing = Int where 1 <= it <= 4

fn rows_in(stack: Pileup) -> List<Int> {
  List.filled_by(stack.read_count(), index => stack.row_of(index))
}

test "no reads need no rows" { expect pileup_of([]).row_count() == 0 }

test "a read takes the highest row that leaves enough space" {
  sample = [(0, 10), (2, 6), (8, 20), (11, 15), (12, 13)].map(((start, end)) => Read { start, end })
  expect rows_in(pileup_of(sample, spacing: 2)) == [0, 1, 1, 2, 0]
  expect rows_in(pileup_of(sample, spacing: 1)) == [0, 1, 1, 0, 2]
  expect rows_in(pileup_of(sample, spacing: 0xffff_ffff)) == [0, 1, 2, 3, 4]
}

test "reads in one row never overlap" (seed: u32, spacing: SmallSpacing) {
  sample = random_reads(seed)
  rows = rows_in(pileup_of(sample, spacing))
  for index, each in sample {
    for earlier in 0..index {
      expect rows[earlier] != rows[index] or sample[earlier].end + spacing <= each.start
    }
  }
}

test "rows agree with the plain version" (seed: u32, spacing: SmallSpacing) {
  sample = random_reads(seed, most: 300)
  stack = pileup_of(sample, spacing)
  expected = plain.rows_of(sample, spacing)
  expect rows_in(stack) == expected
  expect stack.row_count() == (expected.max() else -1) + 1
}

// Over 4,096 rows need a third level of bits.
test "a deep stack refills its rows from the top, whatever order they came free in" {
  first = List.filled_by(5000, index => Read { start: 0, end: 1 + index * 7919 % 90 })
  second = List.filled(5001, Read { start: 100, end: 101 })
  rows = rows_in(pileup_of(first + second))
  expect rows == List.filled_by(5000, row => row) + List.filled_by(5001, row => row)
}

// The first 64 rows are packed in one way, and each cluster of reads below them in another.
test "clusters of any depth agree with the plain version" (seed: u32, spacing: SmallSpacing) {
  var rng = random.new(seed), sample = List<Read>(), start = 0
  for _ in 0..4 {
    for _ in 0..rng.below(250) {
      start += Int(rng.chance(0.1))
      sample.push(Read { start, end: start + 5 + rng.below(10) })
    }

    start += rng.below(20)
  }

  stack = pileup_of(sample, spacing)
  expected = plain.rows_of(sample, spacing)
  expect rows_in(stack) == expected and stack.row_count() == (expected.max() else -1) + 1
}

// How far off a row is free is kept in a byte, counted from a recent read's start.
test "a row is only taken once it's free, however far off that is" {
  (free_from, distance) = (each(254, 255, 256, 257, 600), each(254, 255, 256, 257))
  sample = List.filled(64, Read { start: 0, end: free_from + 8 })
    + [Read { start: 10, end: 900 }, Read { start: 10 + distance, end: 900 }]

  expect rows_in(pileup_of(sample)) == plain.rows_of(sample, 2)
}
