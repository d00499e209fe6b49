// Checks that a deep spot doesn't slow asking about the letters elsewhere. It needs a real clock.

import pileup { Edit, Letter, Pileup, Reads }

data Broken { rule: Text }

fn main() { check_a_million_deep() }

fn check_a_million_deep() {
  var reads = Reads.new()
  for start in 0..100_000 by 5 { reads.add(start, start + 150) }
  for _ in 0..1_000_000 { reads.add(200_000, 200_150) }
  reads.add(200_100, 300_000, [
    Edit { position: 250_000, change: :mismatch(:t) },
    Edit { position: 300_000, change: :insertion("GG") },
  ])

  stack = Pileup.new(reads)
  answers: List<(Int, Letter)> = [
    (50_000, Letter { ranks: [], matching_count: 30 }),
    (200_000, Letter { ranks: [], matching_count: 1_000_000 }),
    (250_000, Letter { ranks: [0], matching_count: 0 }),
    (250_001, Letter { ranks: [], matching_count: 1 }),
    (300_000, Letter { ranks: [1], matching_count: 0 }),
  ]

  for (position, answer) in answers {
    if stack.letter_at(position) != answer { fail Broken { rule: "the answer at {position}" } }
  }

  began = Clock.monotonic()
  for position in 0..100_000 by 50 {
    if stack.letter_at(position).matching_count != min(position / 5 + 1, 30) {
      fail Broken { rule: "the answer at {position}" }
    }

    if Clock.monotonic() - began >= 1s { fail Broken { rule: "2,000 letters in a second" } }
  }
}
