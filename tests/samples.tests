// Makes reads for the other tests.

import pileup { Base, Change, Edit, Pileup, Reads, Sort, Spacing, Window }
import random

pub data Read { start: Int, end: Int, edits: List<Edit> = [] }

pub fn at(position: Int, take change: Change) -> Edit { Edit { position, change } }

pub fn insertion_of(length: Size) -> Change { :insertion("A".repeat(length)) }

pub fn read_with(take edits: List<Edit>, start: Int = 0, end: Int = 1000) -> Read {
  Read { start, end, edits }
}

pub fn pileup_of(sample: [Read], spacing: Spacing = 2) -> Pileup {
  var reads = Reads.new()
  for each in sample { reads.add(each.start, each.end, each.edits) }
  Pileup.new(reads, spacing)
}

// Each read runs from 0 to `end`, and has its change, if any, at `position`.
pub fn pileup_with(changes: [Change?], position: Int, end: Int = 1000) -> Pileup {
  pileup_of(changes.map(own => {
    change = own else return read_with([], 0, end)
    read_with([at(position, change)], 0, end)
  }))
}

// Each seed has its own mix: deep or sparse, short or long, clean or noisy, and at either end of
// the range of positions. There are few kinds of change, so that they often recur and tie.
pub fn random_reads(seed: u32, most: Int = 120) -> List<Read> {
  var rng = random.new(seed), sample = List<Read>()
  stride = [1, 2, 6, 40][rng.below(4)]
  longest = [1, 8, 30, 150][rng.below(4)]
  noise = [0.0, 0.02, 0.1, 0.6][rng.below(4)]
  insertions = random_insertions(seed)
  var start = if rng.chance(0.2) { 0xffff_ffff - most * (stride - 1) - longest } else { 0 }
  for _ in 0..rng.below(most + 1) {
    end = start + 1 + rng.below(longest)
    sample.push(Read { start, end, edits: random_edits(edit rng, start, end, noise, insertions) })
    start += rng.below(stride)
  }

  sample
}

// Half of the seeds have long insertions, and one that's a letter short of long.
fn random_insertions(seed: u32) -> List<Change> {
  var rng = random.stream(seed, 5)
  if rng.chance(0.5) {
    return [insertion_of(49), insertion_of(50), insertion_of(51)]
  }

  [:insertion("A"), :insertion("C"), :insertion("AC")]
}

fn random_edits(
  edit rng: random.Rng,
  start: Int,
  end: Int,
  noise: F64,
  insertions: [Change],
) -> List<Edit> {
  var edits = List<Edit>(), position = start
  while position <= end {
    if rng.chance(noise / 3.0) {
      edits.push(Edit { position, change: insertions[rng.below(insertions.size)] })
    }

    var length = 1
    if position < end and rng.chance(noise) {
      if rng.chance(0.3) {
        length = min([1, 2, 25][rng.below(3)], end - position)
        edits.push(Edit { position, change: :gap(length) })
      } else {
        edits.push(Edit { position, change: :mismatch(Base.all[rng.below(5)]) })
      }
    }

    position += length
  }

  edits
}

// A window over some or all of the reads, from hundreds of letters a pixel to dozens of pixels a
// letter.
pub fn random_window(seed: u32, sample: [Read]) -> Window {
  var rng = random.stream(seed, 1)
  first = sample.first()?.start else 0
  extent = (sample.map(each => each.end).max() else 0) - first + 3
  start = max(first - 2 + rng.below([3, extent][rng.below(2)]), 0)
  Window {
    start,
    end: min(start + 1 + rng.below([6, 40, extent, 2 * extent][rng.below(4)]), 1 << 32),
    width: 1 + rng.below([4, 30, 90][rng.below(3)]),
    rows: rng.below([3, 40][rng.below(2)]),
    first_row: [0, 0, 1, 7][rng.below(4)],
  }
}

// Clusters of reads that are 70 to 200 rows deep, so that rows below the 64th fill and come free.
pub fn deep_reads(seed: u32) -> List<Read> {
  var rng = random.new(seed), sample = List<Read>(), start = rng.below(3)
  noise = [0.0, 0.03, 0.3][rng.below(3)]
  insertions = random_insertions(seed)
  for _ in 0..1 + rng.below(3) {
    for _ in 0..110 + rng.below(150) {
      start += Int(rng.chance(0.05))
      end = start + 6 + rng.below(12)
      sample.push(Read { start, end, edits: random_edits(edit rng, start, end, noise, insertions) })
    }

    start += rng.below(25)
  }

  sample
}

// A window whose rows begin just above the 64th, at it, or well below it.
pub fn deep_window(seed: u32, sample: [Read]) -> Window {
  var rng = random.stream(seed, 2)
  Window {
    ..random_window(seed, sample),
    rows: [1, 2, 9, 300][rng.below(4)],
    first_row: [0, 60, 63, 64, 65, 64 + rng.below(80)][rng.below(6)],
  }
}

// A letter of one of the reads, or one that's just outside it. It's often at one of the read's
// ends.
pub fn random_letter(seed: u32, sample: [Read]) -> Int {
  var rng = random.stream(seed, 3)
  Read { start, end, .. } = rng.choice(sample) else return rng.below(3)
  inside = start + rng.below(end - start)
  [max(start - 1, 0), start, end - 1, end, inside, inside][rng.below(6)]
}

pub fn random_sort(seed: u32, sample: [Read]) -> Sort {
  var rng = random.stream(seed, 4)
  limit = if rng.chance(0.3) { none } else { some(1 + rng.below([2, 5, 80][rng.below(3)])) }
  Sort { position: random_letter(seed, sample), limit }
}

// Seven rows, with three differences at 10. The last read shares row 1 with the second.
pub fn small_sample() -> List<Read> {
  [
    Read { start: 0, end: 20 },
    Read { start: 0, end: 8 },
    read_with([at(10, :mismatch(:c))], start: 1, end: 20),
    read_with([at(10, :mismatch(:t))], start: 2, end: 20),
    read_with([at(8, :gap(4))], start: 3, end: 20),
    read_with([at(10, :mismatch(:t))], start: 4, end: 20),
    Read { start: 5, end: 20 },
    read_with([at(15, :mismatch(:g))], start: 12, end: 20),
  ]
}

// Six rows. One has an insertion at 10 at the end of its read, and one has a mismatch there too.
pub fn insertion_sample() -> List<Read> {
  both = [
    Edit { position: 10, change: :insertion("gg") },
    Edit { position: 10, change: :mismatch(:a) },
  ]

  [
    Read { start: 0, end: 20 },
    read_with([at(10, :insertion("GG"))], end: 10),
    read_with([at(10, :mismatch(:a))], end: 20),
    Read { start: 0, end: 20, edits: both },
    Read { start: 0, end: 10 },
    read_with([at(10, :insertion("GG"))], end: 20),
  ]
}

// 200,000 rows. At 75, every other one has a G, and one in a thousand has a T.
pub fn amplicon_sample() -> List<Read> {
  List.filled_by(200_000, index => {
    if index % 2 == 0 { return read_with([at(75, :mismatch(:g))], end: 150) }
    if index % 1000 == 999 { return read_with([at(75, :mismatch(:t))], end: 150) }
    Read { start: 0, end: 150 }
  })
}
