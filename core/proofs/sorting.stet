// Why holding rows back loses none, and holds back just those over the limit.

part of sorting

proof fn reordering_keeps_rows(reordered: [Int], rows: [Int], row_count: Int) {
  require is_permutation(reordered, rows), has_each_row(rows, row_count)
  claim has_each_row(reordered, row_count)
}

// How many of the rows are in the group with this number.
spec fn size_of(rows: [Int], groups: [Group], number: u32) -> Int {
  rows.count(row => groups.get(row)?.number == number)
}

spec fn long_count_in(rows: [Int], groups: [Group]) -> Int {
  rows.count(row => groups.get(row)?.is_long == true)
}

// A group's rows are next to each other in the order.
proof fn group_grows(rows: [Int], groups: [Group], at: Int) {
  require has_each_row(rows, groups.size), is_in_order(rows, groups, none), 0 <= at < rows.size

  spec number = groups[rows[at]].number
  claim size_of(rows[..at], groups, number)
    == if at > 0 and groups[rows[at - 1]].number == number {
      size_of(rows[..at - 1], groups, number) + 1
    } else {
      0
    }
}

// The rows that are ahead of one are among those that the order with no limit has before it.
proof fn earlier_rows_are_ahead(rows: [Int], groups: [Group], at: Int) {
  require has_each_row(rows, groups.size), is_in_order(rows, groups, none), 0 <= at < rows.size
  require is_permutation(rows, range_list(0, groups.size))

  spec row = rows[at]
  claim count_ahead(groups, row)
    == if groups[row].is_long {
      long_count_in(rows[..at], groups)
    } else {
      size_of(rows[..at], groups, groups[row].number)
    }

  prove every other in rows[..at] { is_earlier(groups, other, row) }
  prove every other in rows[at..] { not is_earlier(groups, other, row) }
  prove count_ahead(groups, row)
    == rows.count(other => shares_limit(groups, row, other) and is_earlier(groups, other, row))
  prove rows == rows[..at] + rows[at..]
  count_join(
    rows[..at],
    rows[at..],
    other => shares_limit(groups, row, other) and is_earlier(groups, other, row),
  )
}
