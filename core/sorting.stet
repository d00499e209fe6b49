// Puts rows in order by what they have at a letter.

import ./track { blank }

// Each row's group is the rank of its best difference there, or else `matching` or `blank`. So the
// groups go in the order of their numbers.
internal fn order(groups: [u32], limit: Int?) -> List<Int> {
  var rows = List.filled_by(groups.size, row => row)
  rows.sort_by_int(row => groups[row])
  if limit is some(own) { hold_back(rows, groups, own) } else { rows }
}

// Moves each group's first rows to the front. The blank rows stay last, so they have no limit.
fn hold_back(rows: [Int], groups: [u32], limit: Int) -> List<Int> {
  var front = List<Int>(), back = List<Int>()
  for at, row in rows {
    is_over_limit = at >= limit and groups[rows[at - limit]] == groups[row]
    if is_over_limit or groups[row] == blank { back.push(row) } else { front.push(row) }
  }

  front + back
}
