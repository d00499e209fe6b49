import pileup { Pileup, Run, Window }
import ./plain
import ./samples {
  Read, at, deep_reads, deep_window, pileup_of, random_reads, random_window, read_with,
}

// Spells out a line of runs, with = for matching letters, - for a gap and + for an insertion.
fn spell(stack: Pileup, runs: [Run], width: Int) -> Text {
  var line = ""
  for run in runs {
    symbol: Text = match run.rank.map(rank => stack.difference(rank).change) {
      none => "="
      some(:mismatch(base)) => base.name.upper_ascii()
      some(:gap(_)) => "-"
      some(:insertion(_)) => "+"
    }

    line = line.pad_end(run.left) + symbol.repeat(run.right - run.left)
  }

  line.pad_end(width)
}

// The summary, and then each row.
fn spell_view(sample: [Read], window: Window) -> List<Text> {
  stack = pileup_of(sample)
  view = stack.view(window)
  [spell(stack, view.summary, window.width)]
    + view.rows.map(runs => spell(stack, runs, window.width))
}

fn three_reads() -> List<Read> {
  [
    Read { start: 0, end: 10, edits: [at(1, :mismatch(:a)), at(3, :mismatch(:t)), at(6, :gap(3))] },
    Read { start: 2, end: 12, edits: [at(3, :mismatch(:t)), at(10, :insertion("GG"))] },
    Read { start: 12, end: 16 },
  ]
}

test "at one letter a pixel, everything shows" {
  expect spell_view(three_reads(), Window { start: 0, end: 16, width: 16 }) == [
    " A T  --- +     ",
    "=A=T==---=  ====",
    "  =T======+=    ",
  ]
}

test "zoomed out, the difference with the most reads wins its pixel" {
  expect spell_view(three_reads(), Window { start: 0, end: 16, width: 4 })
    == ["T-- ", "T--=", "T=+ "]
}

test "reads that are left out still lend their support, and still reach the summary" {
  window = Window { start: 0, end: 16, width: 16, rows: 1 }
  expect spell_view(three_reads(), window) == [" A T  --- +     ", "=A=T==---=  ===="]
  expect spell_view(three_reads(), Window { ..window, width: 1 }) == ["T", "T"]
  expect pileup_of(three_reads()).view(window).left_out == 1
}

test "a window can scroll down, even past the last row" {
  window = Window { start: 0, end: 16, width: 4, rows: Int.max_value(), first_row: 1 }
  expect spell_view(three_reads(), window) == ["T-- ", "T=+ "]
  expect spell_view(three_reads(), Window { ..window, first_row: Int.max_value() }) == ["T-- "]
}

test "a view says which of the pileup's rows it has" {
  stack = pileup_of(samples.small_sample())
  window = Window { start: 0, end: 20, width: 400 }
  expect stack.view(window).row_numbers == [0, 1, 2, 3, 4, 5, 6]
  expect stack.view(Window { ..window, rows: 3, first_row: 5 }).row_numbers == [5, 6]
  expect stack.view(Window { ..window, first_row: 7 }).row_numbers == []
}

test "zoomed in, an insertion and the mismatch after it both show" {
  edits = [at(1, :insertion("A")), at(1, :mismatch(:c)), at(3, :insertion("A"))]
  lines = spell_view([Read { start: 0, end: 3, edits }], Window { start: 0, end: 4, width: 16 })
  expect lines[1] == " ===+CCC====+   "
}

test "an insertion at the very end needs a window one letter longer" {
  stack = pileup_of([Read { start: 0, end: 10, edits: [at(10, :insertion("GG"))] }])
  expect stack.view(Window { start: 0, end: 10, width: 10 }).summary.is_empty()
  expect stack.view(Window { start: 0, end: 11, width: 11 }).summary
    == [Run { left: 10, right: 11, rank: 0 }]
}

test "a window that starts at the end of a read shows its insertion there, but doesn't count it" {
  stack = pileup_of([read_with([at(500, :insertion("GG"))], end: 500)])
  (rows, run) = (each(0, 60), Run { left: 0, right: 1, rank: 0 })
  view = stack.view(Window { start: 500, end: 510, width: 10, rows })
  expect view.summary == [run] and view.rows.size == min(rows, 1)
  for runs in view.rows { expect runs == [run] }
  expect view.depths.all(depth => depth.lowest == 0 and depth.highest == 0 and depth.total == 0)
  expect view.read_count == 0 and view.left_out == 0
}

test "windows that lie end to end show an insertion just once, at any zoom" {
  (position, width) = (each(0..=10), each(1, 4, 40))
  stack = pileup_of([Read { start: 0, end: 10, edits: [at(position, :insertion("GG"))] }])
  for start in [0, 4, 8] {
    view = stack.view(Window { start, end: start + 4, width })
    for runs in [view.summary, view.rows[0]] {
      expect runs.count(run => run.rank is not none) == Int(start <= position < start + 4)
    }
  }
}

test "a variant in two reads beats hundreds of errors at every zoom" {
  errors = List.filled_by(700, position => {
    at(position, :mismatch(if position == 555 { :g } else { :a }))
  })

  sample = [
    Read { start: 0, end: 700, edits: errors },
    Read { start: 555, end: 556, edits: [at(555, :mismatch(:g))] },
  ]

  for end in [700, 5000, 1 << 32] {
    for width in [1, 2, 13, 699, 700, 701] {
      lines = spell_view(sample, Window { start: 0, end, width })
      expect lines.all(line => line[555 * width / end] == 'G')
    }
  }
}

// This goes by support alone, and not by the package's ranks or the plain version's.
test "each read's difference shows, or loses to one with as much support" (seed: u32) {
  sample = random_reads(seed, most: 40)
  window = random_window(seed, sample)
  stack = pileup_of(sample)
  view = stack.view(window)
  supports = plain.supports(sample)
  for index, each in sample {
    row = stack.row_of(index) - window.first_row
    for runs in [view.summary, view.rows.get(row) else view.summary] {
      for one in each.edits {
        for column in plain.columns_of_edit(window, one) {
          winner =
            stack.difference(try (try runs.first_where(run => run.left <= column < run.right)).rank)
          expect supports[at(winner.position, winner.change)] >= supports[one]
        }
      }
    }
  }
}

test "views agree with the plain version" (seed: u32, is_tight: Bool) {
  sample = random_reads(seed)
  window = random_window(seed, sample)
  spacing = if is_tight { 1 } else { 2 }
  expect pileup_of(sample, spacing).view(window) == plain.view(sample, window, spacing)
}

test "rows of many blocks agree with the plain version" (seed: u32) {
  sample = random_reads(seed, most: 1200).map(each => Read { start: each.start, end: each.end })
  window = random_window(seed, sample)
  expect pileup_of(sample).view(window) == plain.view(sample, window, 2)
}

// With this many edits, there are several sections, and several blocks of lone differences in a
// row.
test "noisy reads agree with the plain version" (seed: u32) {
  set_time_limit(120s)
  sample = random_reads(seed, most: 400)
  stack = pileup_of(sample)
  window = Window { ..random_window(seed, sample), rows: 3 }
  expect stack.view(window) == plain.view(sample, window, 2)
}

test "a lone gap shows far to the right of the blocks of differences around it" {
  errors = List.filled_by(390, position => at(position + 2, :mismatch(:a)))
  sample = [
    Read { start: 0, end: 1000, edits: [at(150, :gap(850))] },
    Read { start: 0, end: 400, edits: errors },
  ]

  expect spell_view(sample, Window { start: 900, end: 1100, width: 4 }) == ["--  ", "--  ", "    "]
}

// From row 64 down, reads are packed and counted in another way.
test "each row below the 64th shows its own read, and only the others are left out" {
  sample = List.filled_by(70, row => {
    Read { start: 0, end: 8, edits: [at(row % 8, :mismatch(if row < 64 { :a } else { :c }))] }
  })

  window = Window { start: 0, end: 8, width: 8, rows: 4, first_row: 63 }
  expect spell_view(sample, window)[1..] == ["=======A", "C=======", "=C======", "==C====="]
  for (first_row, rows, left_out) in [(63, 4, 66), (65, 2, 68), (66, 9, 66), (0, 70, 0)] {
    view = pileup_of(sample).view(Window { ..window, first_row, rows })
    expect view.read_count == 70 and view.left_out == left_out
  }
}

test "deep stacks agree with the plain version, however far down the window is" (seed: u32) {
  set_time_limit(120s)
  sample = deep_reads(seed)
  window = deep_window(seed, sample)
  expect pileup_of(sample).view(window) == plain.view(sample, window, 2)
}

// The blocks in the middle of a row are counted without being unpacked.
test "reads are counted exactly in deep rows of many blocks" {
  sample =
    List.filled_by(70 * 300, index => Read { start: index / 70 * 5, end: index / 70 * 5 + 3 })
  stack = pileup_of(sample)
  for (start, end) in [(0, 1500), (2, 1496), (3, 1495), (319, 962), (640, 641), (643, 645)] {
    for (first_row, rows) in [(0, 64), (62, 5), (64, 1), (67, 9)] {
      window = Window { start, end, width: 7, rows, first_row }
      in_each_row = sample.count(each => plain.is_in(window, each)) / 70
      view = stack.view(window)
      expect view.read_count == 70 * in_each_row
      expect view.left_out == (70 - min(rows, 70 - first_row)) * in_each_row
    }
  }
}
