// Checks that a deep spot doesn't slow asking about the letters elsewhere. It needs a real clock.

import pileup { Edit, Letter, Pileup, Reads, Spacing }
import random

data Broken { rule: Text }

data Read { start: Int, end: Int, edits: List<Edit> = [] }

fn main() {
  for seed in 0..24 { check_any_spots(seed) }
  check_a_million_deep()
}

fn check_a_million_deep() {
  var reads = Reads.new()
  for start in 0..100_000 by 5 { reads.add(start, start + 150) }
  for _ in 0..1_000_000 { reads.add(200_000, 200_150) }
  reads.add(200_100, 300_000, [
    Edit { position: 250_000, change: :mismatch(:t) },
    Edit { position: 300_000, change: :insertion("GG") },
  ])

  stack = Pileup.new(reads)
  answers: List<(Int, Letter)> = [
    (50_000, Letter { ranks: [], matching_count: 30 }),
    (200_000, Letter { ranks: [], matching_count: 1_000_000 }),
    (250_000, Letter { ranks: [0], matching_count: 0 }),
    (250_001, Letter { ranks: [], matching_count: 1 }),
    (300_000, Letter { ranks: [1], matching_count: 0 }),
  ]

  for (position, answer) in answers {
    if stack.letter_at(position) != answer { fail Broken { rule: "the answer at {position}" } }
  }

  began = Clock.monotonic()
  for position in 0..100_000 by 50 {
    if stack.letter_at(position).matching_count != min(position / 5 + 1, 30) {
      fail Broken { rule: "the answer at {position}" }
    }

    if Clock.monotonic() - began >= 1s { fail Broken { rule: "2,000 letters in a second" } }
  }
}

// Deep spots lie between five stretches of ordinary reads, which touch them but don't overlap them.
// So the first reads after a spot are too close to share a row with it, and go below it.
fn check_any_spots(seed: Int) {
  var rng = random.new(seed), ordinary = List<Read>(), with_spots = List<Read>()
  spacing: Spacing = [1, 2, 500][seed % 3]
  for stretch in 0..5 {
    (first, end) = (stretch * 10_150, stretch * 10_150 + 10_000)
    longest = [150, 2000, 10_000][rng.below(3)]
    for start in first..end - rng.below(3000) by 1 + longest / 60 {
      edits = [Edit { position: start, change: :mismatch(:t) }]
      each = Read { start, end: min(start + 1 + rng.below(longest), end), edits }
      ordinary.push(each)
      with_spots.push(each)
    }

    if stretch == seed % 4 or (stretch < 4 and rng.chance(0.5)) {
      for _ in 0..100_000 {
        with_spots.push(Read { start: end, end: end + 150 - rng.below(2) })
      }
    }
  }

  (plain, deep) = (pileup_of(ordinary, spacing), pileup_of(with_spots, spacing))
  for stretch in 0..5 {
    for offset in [1, 1 + rng.below(200), 1 + rng.below(9999), 9900] {
      position = stretch * 10_150 + offset
      if deep.letter_at(position) != plain.letter_at(position) {
        fail Broken { rule: "the answer at {position}, with seed {seed}" }
      }

      // Looking in every row takes hundreds of times as long.
      if time_at(deep, position) > time_at(plain, position) * 10 + 50us {
        fail Broken { rule: "the time at {position}, with seed {seed}" }
      }
    }
  }
}

fn pileup_of(sample: [Read], spacing: Spacing) -> Pileup {
  var reads = Reads.new()
  for each in sample { reads.add(each.start, each.end, each.edits) }
  Pileup.new(reads, spacing)
}

// It's the best of many tries, since other scripts are running too.
fn time_at(stack: Pileup, position: Int) -> Duration {
  var best = 1h
  for _ in 0..50 {
    began = Clock.monotonic()
    if stack.letter_at(position).matching_count > stack.read_count() {
      panic("the answer has to be used, or it might not be worked out")
    }

    best = min(best, Clock.monotonic() - began)
  }

  best
}
