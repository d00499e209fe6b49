// Checks the rules on millions of reads, against counts that are kept letter by letter. The other
// tests are too small to have full-sized sections or several tiers, and they run on one core.

import pileup { Change, Edit, Letter, Pileup, Reads, Reference, Run, Sort, Window }
import ../demo/made_up { Genome, Sequencer }

data Broken { sample: Text, rule: Text }

// `size` is how many letters the reference has, and `edits` has each edit with the index of its
// read.
type Sample {
  name: Text,
  size: Size,
  spans: List<(Int, Int)> = [],
  edits: List<(Int, Edit)> = [],
  supports: Map<Edit, Int> = Map(),
}

fn main() {
  check(sequenced("a genome", 9_000_000, Sequencer {}))
  check(sequenced("one deep region", 400, Sequencer { depth: 500_000 }))
  check(overlapping_gaps())
  check(gaps_in_pairs())
  check(tied_insertions())
  check(many_spellings())
}

fn sequenced(name: Str, size: Size, sequencer: Sequencer) -> Sample {
  var sample = Sample { name, size }
  genome = Genome.new(size, spread: 1000, seed: 2)
  genome.sequence(sequencer, (start, end, edits) => sample.add(start, end, edits))
  sample
}

// Long gaps that all differ and all overlap are the worst case for the summary.
fn overlapping_gaps() -> Sample {
  var sample = Sample { name: "overlapping gaps", size: 300_002 }
  for start in 0..200_000 {
    sample.add(start, start + 100_002, [Edit { position: start + 1, change: :gap(100_000) }])
  }

  sample
}

// Differences that all have the same support hide nothing, whether they're short or long.
fn gaps_in_pairs() -> Sample {
  var sample = Sample { name: "gaps in pairs", size: 620_002 }
  for index in 0..400_000 {
    start = index / 2 * 3
    length = if start % 999 == 0 { 20_000 } else { 1 }
    sample.add(start, start + length + 2, [Edit { position: start + 1, change: :gap(length) }])
  }

  sample
}

// Each long insertion ties with the mismatch before it, both in one read and in two.
fn tied_insertions() -> Sample {
  var sample = Sample { name: "tied insertions", size: 1_500_150 }
  for index in 0..300_000 {
    start = (index - Int(index % 3 == 2)) * 5
    letters = "A".repeat(if start % 7 == 0 { 50 } else { 49 })
    sample.add(start, start + 150, [
      Edit { position: start + 1, change: :mismatch(:t) },
      Edit { position: start + 2, change: :insertion(letters) },
    ])
  }

  sample
}

// Half of a deep stack has a long insertion, and hardly any two reads spell it alike.
fn many_spellings() -> Sample {
  var sample = Sample { name: "many spellings", size: 400 }
  for index in 0..200_000 {
    letters =
      "{index % 150_000}".bytes.map(digit => "{Char(digit - '0' + 'A')}").join("").pad_end(50, 'T')
    sample.add(
      0,
      400,
      if index % 2 == 0 { [Edit { position: 200, change: :insertion(letters) }] } else { [] },
    )
  }

  sample
}

fn Sample.add(edit self, start: Int, end: Int, edits: [Edit]) {
  for each in edits {
    @edits.push((@spans.size, each))
    @supports.increment(each)
  }

  @spans.push((start, end))
}

fn Sample.breaks(self, rule: Str) -> Broken { Broken { sample: @name, rule } }

fn check(sample: Sample) {
  var reads = Reads.new(), next_edit = 0
  for index, (start, end) in sample.spans {
    var edits = List<Edit>()
    while sample.edits.get(next_edit) is some((owner, each)) and owner == index {
      edits.push(each)
      next_edit += 1
    }

    reads.add(start, end, edits)
  }

  (stack, size) = (Pileup.new(reads), sample.size)
  check_rows(sample, stack)
  for (start, end, width) in [(0, size, 197), (size / 3, size / 2, 61), (7, size - 7, 1)] {
    window = Window { start, end, width, rows: 25, first_row: 3 }
    check_depths(sample, stack, window)
    check_winners(sample, stack, window)
    check_counts(sample, stack, window)
    _ = stack.draw(window, Reference { letters: "" })
  }

  // Rows from the 64th down are packed and counted in another way.
  for first_row in [55, stack.row_count() / 2] {
    if first_row + 25 > stack.row_count() { continue }
    window = Window { start: size / 3, end: size / 2, width: 61, rows: 25, first_row }
    check_winners(sample, stack, window)
    check_counts(sample, stack, window)
  }

  for position in [stack.difference(0).position, size / 2] { check_sort(sample, stack, position) }
}

fn is_at(position: Int, each: Edit) -> Bool {
  each.position <= position < each.position + if each.change is :gap(length) { length } else { 1 }
}

// What's at a letter, and the order of all the rows when they're sorted there.
fn check_sort(sample: Sample, stack: Pileup, position: Int) {
  var ranks = Map<Edit, Int>()
  for rank in 0..stack.difference_count() {
    difference = stack.difference(rank)
    each = Edit { position: difference.position, change: difference.change }
    if is_at(position, each) { ranks[each] = rank }
  }

  (matches, nothing, long) = (1 << 32, 1 << 33, -1)
  var groups = List.filled(stack.row_count(), nothing)
  for index, (start, end) in sample.spans {
    if start <= position < end { groups[stack.row_of(index)] = matches }
  }

  for (owner, each) in sample.edits {
    if not is_at(position, each) { continue }
    edit group = groups[stack.row_of(owner)]
    group = min(group, ranks[each])
  }

  expected = Letter {
    ranks: ranks.values(),
    matching_count: groups.count(group => group == matches),
  }

  if stack.letter_at(position) != expected { fail sample.breaks("letter") }

  var sizes = Map<Int, Int>(), keys = List<(Bool, Int, Int)>()
  for row in List.filled_by(groups.size, row => row).sorted_by(row => groups[row]) {
    group = groups[row]
    is_shared = group < matches and is_long(stack.difference(group).change)
    counted_as = if is_shared { long } else { group }
    sizes.increment(counted_as)
    keys.push((group == nothing or sizes[counted_as] > 20, group, row))
  }

  window = Window {
    start: 0,
    end: 1,
    width: 1,
    rows: groups.size,
    sort: Sort { position, limit: 20 },
  }

  if stack.view(window).row_numbers != keys.sorted().map(key => key.2) {
    fail sample.breaks("order")
  }
}

fn check_rows(sample: Sample, stack: Pileup) {
  var row_ends = List.filled(stack.row_count(), 0)
  for index, (start, end) in sample.spans {
    if replace(edit row_ends[stack.row_of(index)], end) > start { fail sample.breaks("overlap") }
  }
}

fn check_counts(sample: Sample, stack: Pileup, window: Window) {
  var count = 0, left_out = 0
  for index, (start, end) in sample.spans {
    if end <= window.start or window.end <= start { continue }
    count += 1
    left_out += Int(not 0 <= stack.row_of(index) - window.first_row < window.rows)
  }

  view = stack.view(window)
  if (view.read_count, view.left_out) != (count, left_out) { fail sample.breaks("counts") }
}

// The windows here have at least one letter for each pixel.
fn column_of(window: Window, position: Int) -> Int {
  (position - window.start) * window.width / (window.end - window.start)
}

fn check_depths(sample: Sample, stack: Pileup, window: Window) {
  var changes = List.filled(sample.size + 1, 0)
  for (start, end) in sample.spans {
    changes[start] += 1
    changes[end] -= 1
  }

  var expected = List.filled(window.width, (Int.max_value(), 0, 0)), depth = 0
  for position in 0..window.end {
    depth += changes[position]
    if position < window.start { continue }
    edit column = expected[column_of(window, position)]
    column = (min(column.0, depth), max(column.1, depth), column.2 + depth)
  }

  depths = stack.view(window).depths.map(each => (each.lowest, each.highest, Int(each.total)))
  if depths != expected { fail sample.breaks("depth") }
}

// Support counts first, and then being a long insertion.
fn strength_of(change: Change, support: Int) -> Int { 2 * support + Int(is_long(change)) }

fn is_long(change: Change) -> Bool { change is :insertion(letters) and letters.size >= 50 }

fn check_winners(sample: Sample, stack: Pileup, window: Window) {
  var summary = List.filled(window.width, 0), rows = List.filled(window.rows, summary)
  for (owner, each) in sample.edits {
    first = max(each.position, window.start)
    last = min(each.position + if each.change is :gap(length) { length } else { 1 }, window.end) - 1
    if first > last { continue }
    strength = strength_of(each.change, sample.supports[each])
    for column in column_of(window, first)..=column_of(window, last) {
      summary[column] = max(summary[column], strength)
      if edit rows.get(stack.row_of(owner) - window.first_row) is some(row) {
        row[column] = max(row[column], strength)
      }
    }
  }

  view = stack.view(window)
  if strengths_in(stack, view.summary, window) != summary { fail sample.breaks("summary") }
  if view.rows.map(runs => strengths_in(stack, runs, window)) != rows { fail sample.breaks("rows") }
}

fn strengths_in(stack: Pileup, runs: [Run], window: Window) -> List<Int> {
  var strengths = List.filled(window.width, 0)
  for run in runs {
    if run.rank is some(rank) {
      winner = stack.difference(rank)
      strengths[run.left..run.right].fill(strength_of(winner.change, winner.support))
    }
  }

  strengths
}
