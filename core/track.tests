import random
import ./window { Window }

fn winners_of(contenders: [Contender], scale: Scale) -> List<u32> {
  var winners = List.filled(scale.width, blank)
  Track.new(copy contenders, few: 4).compete(scale, edit winners)
  winners
}

test "an empty track wins nothing" {
  expect winners_of([], Scale.new(Window { start: 0, end: 9, width: 2 })) == [blank, blank]
}

test "a strong contender just outside the window doesn't win or hide one inside it" {
  contenders =
    List.filled_by(100, at => Contender { start: u32(at), end: u32(at + 1), rank: u32(at) })
  expect winners_of(contenders, Scale.new(Window { start: 3, end: 100, width: 1 })) == [3]
}

test "the tiers find what a visit to every contender finds" (seed: u32) {
  var rng = random.new(seed), contenders = List<Contender>(), start = 0
  longest = [2, 4, 300][rng.below(3)]
  for _ in 0..rng.below([20, 100, 1500][rng.below(3)]) {
    length = rng.below(if rng.chance(0.05) { longest } else { 2 })
    contenders.push(Contender {
      start: u32(start),
      end: u32(start + length),
      rank: u32(rng.below(1000)),
    })

    start += rng.below(3)
  }

  first = rng.below(start / 2 + 1)
  end = first + 1 + rng.below(start + 1)
  scale = Scale.new(Window { start: first, end, width: 1 + rng.below([5, 200][rng.below(2)]) })

  var expected = List.filled(scale.width, blank)
  for contender in contenders {
    columns = scale.columns_covered(contender.start, contender.end) else continue
    for x in columns.start..columns.end { expected[x] = min(expected[x], contender.rank) }
  }

  expect winners_of(contenders, scale) == expected
}

test "contenders that get weaker from left to right each win their own column" {
  contenders =
    List.filled_by(1000, at => Contender { start: u32(at), end: u32(at + 1), rank: u32(at) })
  scale = Scale.new(Window { start: 10, end: 1000, width: 3 })
  expect winners_of(contenders, scale) == [10, 340, 670]
}
