// Why holding rows back loses none, and holds back just those over the limit.

part of sorting

proof fn reordering_keeps_rows(reordered: [Int], rows: [Int], row_count: Int) {
  require is_permutation(reordered, rows), has_each_row(rows, row_count)
  claim has_each_row(reordered, row_count)
}

// No row of a group is between two that are next to each other in the order.
proof fn group_grows(rows: [Int], groups: [u32], at: Int) {
  require has_each_row(rows, groups.size), is_in_order(rows, groups, none), 0 <= at < rows.size

  spec group = groups[rows[at]]
  spec from = if at > 0 and groups[rows[at - 1]] == group { rows[at - 1] + 1 } else { 0 }
  claim size_of(groups, group, rows[at]) == size_of(groups, group, from)

  size_stays(groups, group, from, rows[at])
}

proof fn size_stays(groups: [u32], group: u32, from: Int, to: Int) {
  require 0 <= from <= to <= groups.size, every row in from..to { groups[row] != group }
  decreases to - from
  claim size_of(groups, group, to) == size_of(groups, group, from)

  if from < to { size_stays(groups, group, from, to - 1) }
}
