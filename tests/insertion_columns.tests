// Which columns an insertion has, beside the letter after it.

import pileup { Color, Edit, Style, Window }
import ./pictures { columns_with, draw, gray, purple, red, white }
import ./plain
import ./samples { Read, at, insertion_of, pileup_of, read_with }

fn inserted() -> Edit { at(500, :insertion("GG")) }

fn mismatch() -> Edit { at(500, :mismatch(:t)) }

// The top line of the summary, and then that of each row, in the window from 400 to 600.
fn top_lines(sample: [Read], width: Int) -> List<List<Color>> {
  picture = draw(sample, Window { start: 400, end: 600, width })
  tops = [Style {}.summary_top()] + List.filled_by(sample.size, row => Style {}.row_top(row))
  tops.map(y => copy picture.line(y))
}

test "an insertion takes just the first column from the mismatch after it" {
  cases: List<(Int, Int, List<Int>)> = [
    (799, 399, [400, 401, 402]),
    (400, 200, [201]),
    (200, 100, []),
    (800, 400, [401, 402, 403]),
  ]

  for (width, purple_column, red_columns) in cases {
    for line in top_lines(List.filled(30, read_with([inserted(), mismatch()])), width) {
      expect columns_with(purple, line) == [purple_column]
      expect columns_with(red, line) == red_columns
    }
  }
}

test "the rest of the letter after an insertion is drawn as if it had none" {
  lines = top_lines(List.filled(30, read_with([inserted()])), 600)
  expect lines[0][300..303] == [purple, white, white]
  for line in lines[1..] { expect line[300..303] == [purple, gray, gray] }
}

test "under four pixels a letter, a stronger mismatch still hides an insertion" {
  sample = List.filled(30, read_with([inserted(), mismatch()])) + [read_with([mismatch()])]
  for line in top_lines(sample, 600) {
    expect columns_with(red, line) == [300, 301, 302] and not line.has(purple)
  }
}

// The differences that one read has are kept in blocks of 64, and those that can't win are skipped.
test "a mismatch and the next insertion show among hundreds of insertions that all differ" {
  var sample = List.filled_by(300, row => read_with([at(500 + row / 150, insertion_of(1 + row))]))
  sample[each(0, 64, 149)].edits.push(mismatch())
  window = Window { start: 499, end: 503, width: each(2, 4, 7, 12, 40), rows: 1 }
  expect pileup_of(sample).view(window) == plain.view(sample, window, 2)
}
