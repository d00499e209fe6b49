// Puts rows in order by what they have at a letter.

part proofs/sorting

import ./track { blank }

// A row's group has the rank of its best difference at the letter as its number, or else `matching`
// or `blank`. So the groups go in the order of their numbers. `is_long` says whether that
// difference is a long insertion.
internal data Group { number: u32, is_long: Bool }

// The list has each of this many rows just once.
internal spec fn has_each_row(rows: [Int], row_count: Int) -> Bool {
  rows.size == row_count
    and (every row in 0..row_count { rows.has(row) })
    and every later in 0..rows.size {
      0 <= rows[later] < row_count and every earlier in 0..later { rows[earlier] != rows[later] }
    }
}

// With no limit, rows go by their group, and then as they were.
spec fn is_earlier(groups: [Group], a: Int, b: Int) -> Bool {
  if not (0 <= a < groups.size and 0 <= b < groups.size) { return false }
  groups[a].number < groups[b].number or (groups[a].number == groups[b].number and a < b)
}

// Each group has a limit of its own, but those for long insertions have one between them.
spec fn shares_limit(groups: [Group], row: Int, other: Int) -> Bool {
  if not (0 <= row < groups.size and 0 <= other < groups.size) { return false }
  if groups[row].is_long {
    groups[other].is_long
  } else {
    groups[other].number == groups[row].number
  }
}

// How many of the rows that share this one's limit would be above it with no limit.
spec fn count_ahead(groups: [Group], row: Int) -> Int {
  opaque

  range_list(0, groups.size)
    .count(other => shares_limit(groups, row, other) and is_earlier(groups, other, row))
}

// Whether a row is in the second part of the order, with the blank rows and those over the limit.
spec fn is_behind(groups: [Group], limit: Int?, row: Int) -> Bool {
  group = groups.get(row) else return false
  group.number == blank or (limit is some(own) and count_ahead(groups, row) >= own)
}

// Rows go by their part, and then as they would with no limit.
spec fn goes_before(groups: [Group], limit: Int?, a: Int, b: Int) -> Bool {
  if not (0 <= a < groups.size and 0 <= b < groups.size) { return false }
  if is_behind(groups, limit, a) != is_behind(groups, limit, b) {
    return is_behind(groups, limit, b)
  }

  is_earlier(groups, a, b)
}

internal spec fn is_in_order(rows: [Int], groups: [Group], limit: Int?) -> Bool {
  every later in 0..rows.size {
    every earlier in 0..later { goes_before(groups, limit, rows[earlier], rows[later]) }
  }
}

internal fn order(groups: [Group], limit: Int?) -> List<Int> {
  claim has_each_row(result, groups.size) and is_in_order(result, groups, limit)

  var rows = List.filled_by(groups.size, row => row)
  rows.sort_by_int(row => groups[row].number)
  if limit is some(own) { hold_back(rows, groups, own) } else { rows }
}

// Moves the first rows under each limit to the front. The blank rows stay last, so they have none.
fn hold_back(rows: [Int], groups: [Group], limit: Int) -> List<Int> {
  proved require has_each_row(rows, groups.size), is_in_order(rows, groups, none)
  proved require is_permutation(rows, range_list(0, groups.size))
  claim has_each_row(result, groups.size) and is_in_order(result, groups, limit)

  var front = List<Int>(), back = List<Int>(), in_group = 0, long_count = 0
  for at, row in rows {
    invariant at == 0 or in_group == size_of(rows[..at - 1], groups, groups[rows[at - 1]].number)
    invariant long_count == long_count_in(rows[..at], groups)
    invariant front == rows[..at].filter(each => not is_behind(groups, limit, each))
    invariant back == rows[..at].filter(each => is_behind(groups, limit, each))

    Group { number, is_long } = groups[row]
    in_group = if at > 0 and groups[rows[at - 1]].number == number { in_group + 1 } else { 0 }
    ahead = if is_long { long_count } else { in_group }
    long_count += Int(is_long)
    proof group_grows(rows, groups, at)
    proof earlier_rows_are_ahead(rows, groups, at)
    if ahead >= limit or number == blank { back.push(row) } else { front.push(row) }
  }

  proof permutation_partition(
    rows,
    each => not is_behind(groups, limit, each),
    each => is_behind(groups, limit, each),
  )
  proof reordering_keeps_rows(front + back, rows, groups.size)
  front + back
}
