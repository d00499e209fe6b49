// A slow and obvious version of the package. It shares only its types with the real one.

import pileup { Change, Depth, Difference, Edit, Letter, Run, Sort, View, Window }
import ./samples { Read }

// Tries each row from the top, and adds one if none has room.
pub fn rows_of(sample: [Read], spacing: Int) -> List<Int> {
  var row_ends = List<Int>(), rows = List<Int>()
  for each in sample {
    row = row_ends.find_where(end => end + spacing <= each.start) else row_ends.size
    row_ends.grow_to(row + 1, 0)
    row_ends[row] = each.end
    rows.push(row)
  }

  rows
}

// A letter starts at its share of the width, rounded down, and always has at least one column.
pub fn columns_of(window: Window, position: Int) -> (Int, Int) {
  letter_count = window.end - window.start
  left = (position - window.start) * window.width / letter_count
  (left, max(left + 1, (position + 1 - window.start) * window.width / letter_count))
}

pub fn depths(sample: [Read], window: Window) -> List<Depth> {
  var counts = List.filled(window.end - window.start, 0)
  for each in sample {
    for position in max(each.start, window.start)..min(each.end, window.end) {
      counts[position - window.start] += 1
    }
  }

  var positions = List.filled(window.width, List<Int>())
  for position in window.start..window.end {
    (left, right) = columns_of(window, position)
    for column in left..right { positions[column].push(position) }
  }

  positions.map(shown => {
    sorted = shown.map(position => counts[position - window.start]).sorted()
    Depth {
      start: shown[0],
      end: shown[0] + shown.size,
      lowest: sorted[0],
      highest: sorted[sorted.size - 1],
      total: u64(sorted.sum()),
    }
  })
}

pub fn is_in(window: Window, each: Read) -> Bool {
  each.start < window.end and window.start < each.end
}

pub fn supports(sample: [Read]) -> Map<Edit, Int> {
  var counts = Map<Edit, Int>()
  for each in sample {
    for distinct, _ in Map.of(each.edits, one => (one, true)) { counts.increment(distinct) }
  }

  counts
}

// Strongest first, then from left to right, then as they were added.
pub fn differences(sample: [Read]) -> List<Difference> {
  supports(sample)
    .map((one, support) => Difference { position: one.position, change: one.change, support })
    .sorted_by(difference => (-difference.support, difference.position))
}

fn is_at(position: Int, one: Edit) -> Bool {
  match one.change {
    :mismatch(_) | :insertion(_) => one.position == position
    :gap(length) => one.position <= position < one.position + length
  }
}

// The ranks of the differences that some reads have at a letter, best first.
fn ranks_at(reads: [Read], ranked: [Difference], position: Int) -> List<Int> {
  present = reads.flat_map(each => each.edits.filter(one => is_at(position, one)))
  List.filled_by(ranked.size, rank => rank).filter(rank => {
    present.has(Edit { position: ranked[rank].position, change: ranked[rank].change })
  })
}

pub fn letter_at(sample: [Read], position: Int) -> Letter {
  Letter {
    ranks: ranks_at(sample, differences(sample), position),
    matching_count: sample.count(each => {
      each.start <= position < each.end and not each.edits.any(one => is_at(position, one))
    }),
  }
}

// What a pixel shows.
type Cell = nothing | matches | differs(Int)

// Each letter's columns are split into a slot for an insertion before it, and the rest. If there's
// no room for a slot, an insertion has the first column, and the letter has them all.
fn parts_of(window: Window, position: Int) -> (List<Int>, List<Int>) {
  (left, right) = columns_of(window, position)
  all = List.filled_by(right - left, offset => left + offset)
  slot = window.width / (window.end - window.start) / 4
  if slot == 0 { (copy all[..1], all) } else { (copy all[..slot], copy all[slot..]) }
}

// A stretch of letters covers the slots between them, but not the one before its first.
fn columns_under(window: Window, start: Int, end: Int) -> List<Int> {
  var columns = List<Int>()
  for position in max(start, window.start)..min(end, window.end) {
    (slot, rest) = parts_of(window, position)
    if position > start { columns.extend(slot) }
    columns.extend(rest)
  }

  columns
}

pub fn columns_of_edit(window: Window, one: Edit) -> List<Int> {
  match one.change {
    :mismatch(_) => columns_under(window, one.position, one.position + 1)
    :gap(length) => columns_under(window, one.position, one.position + length)
    :insertion(_) if window.start <= one.position < window.end => parts_of(window, one.position).0
    :insertion(_) => []
  }
}

fn is_long(change: Change) -> Bool { change is :insertion(letters) and letters.size >= 50 }

// Draws the weakest difference first, so that each stronger one covers it. Of those with equal
// support, the long insertions are the stronger, and otherwise the better ranks.
fn draw_differences(edit cells: [Cell], window: Window, reads: [Read], ranked: [Difference]) {
  present = Set.of(reads.flat_map(each => each.edits))
  weakest_first = List
    .filled_by(ranked.size, rank => rank)
    .sorted_by(rank => (ranked[rank].support, is_long(ranked[rank].change), -rank))
  for rank in weakest_first {
    one = Edit { position: ranked[rank].position, change: ranked[rank].change }
    if not present.has(one) { continue }
    for column in columns_of_edit(window, one) { cells[column] = :differs(rank) }
  }
}

fn runs_of(cells: [Cell]) -> List<Run> {
  var runs = List<Run>(), left = 0
  for same in cells.chunks_by(cell => cell) {
    run = Run { left: u32(left), right: u32(left + same.size), rank: none }
    match same[0] {
      :nothing => {}
      :matches => runs.push(run)
      :differs(rank) => runs.push(Run { ..run, rank: u32(rank) })
    }

    left += same.size
  }

  runs
}

// Each row goes to the first group that it fits: one for each difference, and then the matching
// one. The groups for long insertions have one limit between them.
fn sorted_rows(stack: [List<Read>], ranked: [Difference], sort: Sort) -> List<Int> {
  var groups = List.filled(ranked.size + 1, List<Int>()), remaining = List<Int>()
  for row, reads in stack {
    if ranks_at(reads, ranked, sort.position).first() is some(rank) {
      groups[rank].push(row)
    } else if reads.any(each => each.start <= sort.position < each.end) {
      groups[ranked.size].push(row)
    } else {
      remaining.push(row)
    }
  }

  limit = sort.limit else stack.size
  var first = List<Int>(), held_back = List<Int>(), room_for_long = limit
  for rank, rows in groups {
    is_shared = ranked.get(rank) is some(difference) and is_long(difference.change)
    count = min(if is_shared { room_for_long } else { limit }, rows.size)
    if is_shared { room_for_long -= count }
    first.extend(rows[..count])
    held_back.extend(rows[count..])
  }

  first + held_back + remaining
}

pub fn view(sample: [Read], window: Window, spacing: Int) -> View {
  ranked = differences(sample)
  var summary = List.filled(window.width, Cell.nothing)
  draw_differences(edit summary, window, sample, ranked)

  var stack = List<List<Read>>()
  for index, row in rows_of(sample, spacing) {
    stack.grow_to(row + 1, [])
    stack[row].push(sample[index])
  }

  var rows = List<List<Run>>(), row_numbers = List<Int>(), left_out = 0
  order = match window.sort {
    none => List.filled_by(stack.size, row => row)
    some(sort) => sorted_rows(stack, ranked, sort)
  }

  for place, row in order {
    reads = stack[row]
    if not 0 <= place - window.first_row < window.rows {
      left_out += reads.count(each => is_in(window, each))
      continue
    }

    var cells = List.filled(window.width, Cell.nothing)
    for each in reads {
      for column in columns_under(window, each.start, each.end) { cells[column] = :matches }
    }

    draw_differences(edit cells, window, reads, ranked)
    rows.push(runs_of(cells))
    row_numbers.push(row)
  }

  View {
    depths: depths(sample, window),
    summary: runs_of(summary),
    rows,
    row_numbers,
    read_count: sample.count(each => is_in(window, each)),
    left_out,
  }
}
