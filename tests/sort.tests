import pileup { Change, Pileup, Reference, Sort, View, Window }
import ./plain
import ./samples {
  Read, deep_reads, deep_window, insertion_of, pileup_of, pileup_with, random_reads, random_sort,
  random_window,
}

const whole = Window { start: 0, end: 20, width: 400 }

fn order_of(stack: Pileup, sort: Sort) -> List<Int> {
  stack.view(Window { ..whole, rows: stack.row_count(), sort }).row_numbers
}

test "each difference's rows come first, then those that match, and then the rest" {
  stack = pileup_of(samples.small_sample())
  expect order_of(stack, Sort { position: 10 }) == [3, 5, 4, 2, 0, 6, 1]
  expect order_of(stack, Sort { position: 11 }) == [4, 0, 2, 3, 5, 6, 1]
  expect order_of(stack, Sort { position: each(12, 100) }) == [0, 1, 2, 3, 4, 5, 6]
}

test "rows over the limit follow in the same order of groups, and the rest are still last" {
  stack = pileup_of(samples.small_sample())
  expect order_of(stack, Sort { position: 10, limit: 1 }) == [3, 4, 2, 0, 5, 6, 1]
  expect order_of(stack, Sort { position: 10, limit: each(2, Int.max_value()) })
    == [3, 5, 4, 2, 0, 6, 1]
}

test "a limit leaves room for a rare variant and for matching reads, beside a common one" {
  stack = pileup_of(samples.amplicon_sample())
  window = Window { start: 0, end: 150, width: 1920, sort: Sort { position: 75, limit: 20 } }
  view = stack.view(window)
  expect view.row_numbers
    == List.filled_by(20, k => 2 * k)
      + List.filled_by(20, k => 1000 * k + 999)
      + List.filled_by(20, k => 2 * k + 1)
  expect view.left_out == 199_940
  expect stack.view(Window { ..window, first_row: 60 }).row_numbers[..2] == [40, 42]

  picture = stack.draw(window, Reference { letters: "" })
  expect (picture.width, picture.height) == (1920, 727)
}

test "a limit leaves room for matching reads, beside long insertions that all differ" {
  changes =
    List.filled_by(200, row => if row % 2 == 1 { some(insertion_of(200 + row)) } else { none })
  stack = pileup_with(changes, 500)
  window = Window { start: 0, end: 1000, width: 100, sort: Sort { position: 500, limit: 20 } }
  expect stack.view(window).row_numbers
    == List.filled_by(20, k => 2 * k + 1)
      + List.filled_by(20, k => 2 * k)
      + List.filled_by(20, k => 2 * k + 41)
  expect stack.view(Window { ..window, sort: Sort { position: 500 } }).row_numbers
    == List.filled_by(60, k => 2 * k + 1)
}

test "long insertions share one limit, and their groups keep their places" {
  changes: List<Change?> = [
    insertion_of(50),
    none,
    Change.mismatch(:t),
    insertion_of(60),
    insertion_of(60),
    Change.mismatch(:t),
    insertion_of(49),
    insertion_of(70),
  ]

  stack = pileup_with(changes, 500)
  expect order_of(stack, Sort { position: 500 }) == [2, 5, 3, 4, 0, 6, 7, 1]
  expect order_of(stack, Sort { position: 500, limit: 1 }) == [2, 3, 6, 1, 5, 4, 0, 7]
  expect order_of(stack, Sort { position: 500, limit: 3 }) == [2, 5, 3, 4, 0, 6, 1, 7]
}

// Insertions of 48 to 55 letters, so some are spelled alike, and some aren't long.
type Length = Int where 48 <= it <= 55
type Limit = Int where 1 <= it <= 4

// This goes by the reads, and not by their groups or the plain version.
test "just the limit's worth of long insertions come before a matching read" (
  lengths: List<Length>,
  limit: Limit,
) {
  stack = pileup_with(lengths.map(length => some(insertion_of(length))) + [none], 500)
  order = order_of(stack, Sort { position: 500, limit })
  ahead = order[..try order.find(lengths.size)]
  expect ahead.count(row => lengths[row] >= 50) == min(lengths.count(length => length >= 50), limit)
}

test "a row with two differences at the letter goes with the better one" {
  expect order_of(pileup_of(samples.insertion_sample()), Sort { position: 10 })
    == [1, 3, 5, 2, 0, 4]
}

test "a window's rows count down the sorted order, wherever the letter is" {
  stack = pileup_of(samples.small_sample())
  pages: List<(Int, Int, List<Int>, Int, Int)> = [
    (0, 0, [3, 5, 4], 5, 8),
    (0, 3, [2, 0, 6], 5, 8),
    (0, 6, [1], 6, 8),
    (0, Int.max_value(), [], 8, 8),
    (14, 0, [3, 5, 4], 4, 7),
  ]

  for (start, first_row, row_numbers, left_out, read_count) in pages {
    view = stack.view(Window { ..whole, start, rows: 3, first_row, sort: Sort { position: 10 } })
    expect view.row_numbers == row_numbers
    expect view.left_out == left_out and view.read_count == read_count
  }
}

test "after a deep spot every row can be blank, and sorting brings up the reads" {
  stack = pileup_of(
    List.filled(60, Read { start: 0, end: 150 }) + List.filled(20, Read { start: 100, end: 20_000 })
  )
  window = Window { start: 10_000, end: 11_000, width: 100 }
  unsorted = stack.view(window)
  expect unsorted.rows.all(runs => runs.is_empty()) and unsorted.left_out == 20

  sorted = stack.view(Window { ..window, sort: Sort { position: 10_500 } })
  expect sorted.row_numbers[..20] == List.filled_by(20, k => 60 + k) and sorted.left_out == 0
}

test "a pileup with no reads can be sorted" {
  view = pileup_of([]).view(Window { ..whole, sort: Sort { position: 10 } })
  expect view.rows.is_empty() and view.row_numbers.is_empty()
}

// This goes by the unsorted view, and not by the plain version.
test "paging shows each row once, as it is unsorted, and changes nothing else" (seed: u32) {
  sample = random_reads(seed)
  (stack, sort) = (pileup_of(sample), random_sort(seed, sample))
  window = Window { ..random_window(seed, sample), rows: stack.row_count(), first_row: 0 }
  unsorted = stack.view(window)
  rows = 1 + Int(seed % 7)
  var seen = List<Int>(), reads_seen = 0
  for first_row in 0..stack.row_count() by rows {
    page = stack.view(Window { ..window, rows, first_row, sort })
    expect page == View {
      ..unsorted,
      rows: page.row_numbers.map(row => unsorted.rows[row]),
      row_numbers: page.row_numbers,
      left_out: page.left_out,
    }

    seen.extend(page.row_numbers)
    reads_seen += page.read_count - page.left_out
  }

  expect seen.sorted() == unsorted.row_numbers and reads_seen == unsorted.read_count

  // That's another place, zoom and size of page.
  expect seen == order_of(stack, sort)
}

test "sorted views agree with the plain version" (seed: u32, is_tight: Bool) {
  sample = random_reads(seed)
  window = Window { ..random_window(seed, sample), sort: random_sort(seed, sample) }
  spacing = if is_tight { 1 } else { 2 }
  expect pileup_of(sample, spacing).view(window) == plain.view(sample, window, spacing)
}

test "sorted views of deep stacks agree with the plain version" (seed: u32) {
  set_time_limit(120s)
  sample = deep_reads(seed)
  window = Window { ..deep_window(seed, sample), sort: random_sort(seed, sample) }
  expect pileup_of(sample).view(window) == plain.view(sample, window, 2)
}
