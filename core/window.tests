import random

fn scale_of(start: Int, end: Int, width: Int) -> Scale { Scale.new(Window { start, end, width }) }

test "a window has to be in range and not empty" {
  expect scale_of(-1, 5, 10) fails :out_of_range
  expect scale_of(0, max_position + 2, 10) fails :out_of_range
  expect scale_of(5, Int.min_value(), 10) fails :out_of_range
  expect scale_of(5, each(5, 4), 10) fails :empty
  expect scale_of(0, 5, each(0, -1, max_width + 1)) fails :bad_width
  expect Scale.new(Window { start: 0, end: 1, width: 1, rows: -1 }) fails :negative_rows
  expect Scale.new(Window { start: 0, end: 1, width: 1, first_row: -1 }) fails :negative_rows
}

test "zoomed out, each letter is in one column" {
  scale = scale_of(100, 110, 3)
  expect List.filled_by(10, i => scale.columns_of(100 + i).start) == [0, 0, 0, 0, 1, 1, 1, 2, 2, 2]
  expect scale.letters_of(1) == Range { start: 104, end: 107 }
}

test "zoomed in, each column shows one letter" {
  scale = scale_of(100, 103, 10)
  expect List.filled_by(10, x => scale.letters_of(x).start - 100) == [0, 0, 0, 1, 1, 1, 2, 2, 2, 2]
  expect scale.columns_of(101) == Range { start: 3, end: 6 }
}

test "the largest window doesn't overflow" {
  scale = scale_of(0, max_position + 1, max_width)
  expect scale.columns_of(max_position) == Range { start: max_width - 1, end: max_width }
  expect scale.letters_of(max_width - 1).end == max_position + 1
}

test "zoomed far in, an insertion goes between two letters" {
  scale = scale_of(100, 103, 24)
  expect scale.columns_covered(101, 101) == Range { start: 8, end: 10 }
  expect scale.columns_covered(101, 102) == Range { start: 10, end: 16 }
  expect scale.columns_covered(0, 500) == Range { start: 0, end: 24 }
}

test "the quick way finds the same columns, even at their very edges" (seed: u32) {
  var rng = random.new(seed)
  letters = [1 << 32, (1 << 32) - 1, 2 + rng.below(1 << (1 + rng.below(31)))][rng.below(3)]
  widest = min(letters - 1, max_width)
  width = [1, widest, 1 + rng.below(widest), 1920][rng.below(4)]
  start = rng.below((1 << 32) - letters + 1)
  scale = scale_of(start, start + letters, width)
  squeeze = scale.squeeze() else {
    expect letters <= width
    return
  }

  for column in [0, rng.below(width), rng.below(width), width - 1] {
    own = scale.letters_of(column)
    expect squeeze.column_of(u32(own.start)) == column
    expect squeeze.column_of(u32(own.end - 1)) == column
    expect own.end - own.start >= squeeze.fewest_letters
  }
}
