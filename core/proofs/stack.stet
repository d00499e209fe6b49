// Why a letter can be summed up from just the rows that the locator finds, and why a line
// has a rival for each of its differences.

part of stack

// Those rows go down the stack, each cell has its row's group, and every other row is blank.
spec fn are_all_the_groups(near: [Int], cells: [Cell], groups: [Group]) -> Bool {
  near.size == cells.size
    and (every later, row in near {
      0 <= row < groups.size
        and groups[row].number == cells[later].group.number
        and every earlier in 0..later { near[earlier] < row }
    })
    and every row, group in groups { group.number == track.blank or near.has(row) }
}

proof fn cells_are_all_the_groups(
  stack: Pileup,
  position: u32,
  near: [Int],
  cells: [Cell],
  groups: [Group],
) {
  spec ranking = stack.differences.ranking

  require near.size == cells.size, every at in 1..near.size { near[at - 1] < near[at] }
  require every at, row in near {
    0 <= row < groups.size and groups[row].number == cells[at].group.number
  }

  require every row, group in groups {
    letter.is_group(ranking, stack.reads, row, position, group.number)
  }

  require every index, each in stack.reads {
    not touches(each, position) or near.has(stack.packing.rows()[index])
  }

  claim are_all_the_groups(near, cells, groups)
  claim cells.count(cell => cell.group.number == track.matching)
    == groups.count(group => group.number == track.matching)

  matching_counts_agree(near, cells, groups)
}

proof fn matching_counts_agree(near: [Int], cells: [Cell], groups: [Group]) {
  require are_all_the_groups(near, cells, groups)
  decreases groups.size
  claim cells.count(cell => cell.group.number == track.matching)
    == groups.count(group => group.number == track.matching)

  if groups.size > 0 {
    spec last = groups.size - 1
    spec count = near.size - Int(near.last() == last)
    matching_counts_agree(near[..count], cells[..count], groups[..last])
  }
}

proof fn stack_has_rival(stack: Pileup, runs: [Run], row: Int?, scale: Scale, each: StoredEdit) {
  spec ranking = stack.differences.ranking

  require stack.are_shown(runs, row, scale),
    stack.edits().has(each),
    scale.start <= each.position < scale.end
  require is_in_line(each, ranking.placed, row)

  claim stack.has_rival(
    runs,
    scale,
    each,
    support_of(stack.edits(), each.position, each.change_number),
  )

  spec end = lone.end_of(each.position, ranking.shape_of(each.change_number))
  spec x = scale.column_near(each.position) + if end == each.position { 0 } else { scale.slot }
  covers_is(scale, each.position, end)
  unfold scale.column_near(each.position)
  prove is_shown(ranking, stack.reads, row, scale, x, winner_in(runs, x))
}
