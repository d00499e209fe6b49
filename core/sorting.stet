// Puts rows in order by what they have at a letter.
//
// Each row's group is the rank of its best difference there, or else `matching` or `blank`. So the
// groups go in the order of their numbers.

part proofs/sorting

import ./track { blank }

// The list has each of this many rows just once.
internal spec fn has_each_row(rows: [Int], row_count: Int) -> Bool {
  rows.size == row_count
    and (every row in 0..row_count { rows.has(row) })
    and every later in 0..rows.size {
      0 <= rows[later] < row_count and every earlier in 0..later { rows[earlier] != rows[later] }
    }
}

// How many of the first `count` rows are in a group.
spec fn size_of(groups: [u32], group: u32, count: Int) -> Int {
  if not 0 < count <= groups.size { return 0 }
  size_of(groups, group, count - 1) + Int(groups[count - 1] == group)
}

// Whether a row is in the second part of the order, with the blank rows and those over the limit.
spec fn is_behind(groups: [u32], limit: Int?, row: Int) -> Bool {
  group = groups.get(row) else return false
  group == blank or (limit is some(own) and size_of(groups, group, row) >= own)
}

// Rows go by their part, then by their group, and then as they were.
spec fn goes_before(groups: [u32], limit: Int?, a: Int, b: Int) -> Bool {
  if not (0 <= a < groups.size and 0 <= b < groups.size) { return false }
  if is_behind(groups, limit, a) != is_behind(groups, limit, b) {
    return is_behind(groups, limit, b)
  }

  groups[a] < groups[b] or (groups[a] == groups[b] and a < b)
}

internal spec fn is_in_order(rows: [Int], groups: [u32], limit: Int?) -> Bool {
  every later in 0..rows.size {
    every earlier in 0..later { goes_before(groups, limit, rows[earlier], rows[later]) }
  }
}

internal fn order(groups: [u32], limit: Int?) -> List<Int> {
  claim has_each_row(result, groups.size) and is_in_order(result, groups, limit)

  var rows = List.filled_by(groups.size, row => row)
  rows.sort_by_int(row => groups[row])
  if limit is some(own) { hold_back(rows, groups, own) } else { rows }
}

// Moves each group's first rows to the front. The blank rows stay last, so they have no limit.
fn hold_back(rows: [Int], groups: [u32], limit: Int) -> List<Int> {
  proved require has_each_row(rows, groups.size), is_in_order(rows, groups, none)
  claim has_each_row(result, groups.size) and is_in_order(result, groups, limit)

  var front = List<Int>(), back = List<Int>(), ahead = 0
  for at, row in rows {
    invariant at == 0 or ahead == size_of(groups, groups[rows[at - 1]], rows[at - 1])
    invariant front == rows[..at].filter(each => not is_behind(groups, limit, each))
    invariant back == rows[..at].filter(each => is_behind(groups, limit, each))

    ahead = if at > 0 and groups[rows[at - 1]] == groups[row] { ahead + 1 } else { 0 }
    proof group_grows(rows, groups, at)
    if ahead >= limit or groups[row] == blank { back.push(row) } else { front.push(row) }
  }

  proof permutation_partition(
    rows,
    each => not is_behind(groups, limit, each),
    each => is_behind(groups, limit, each),
  )
  proof reordering_keeps_rows(front + back, rows, groups.size)
  front + back
}
