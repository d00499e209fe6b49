// Chooses the rows that a window shows, and puts them in order.

part of stack

// How far down the stack a window's rows are.
fn Pileup.places_in(self, window: Window) -> Range {
  start = min(window.first_row, @row_count())
  Range { start, end: start + min(window.rows, @row_count() - start) }
}

// The rows that a window shows, from the top.
fn Pileup.rows_in(self, window: Window) -> List<Int> {
  require window.rows >= 0, window.first_row >= 0
  claim result.size == max(min(window.rows, @row_count() - window.first_row), 0)
  claim if window.sort is none {
    every at, row in result { row == window.first_row + at }
  }

  claim if window.sort is some(sort) {
    every at, row in result { row == @sorted_rows(sort)[window.first_row + at] }
  }

  Range { start, end } = @places_in(window)
  sort = window.sort else return List.filled_by(end - start, at => start + at)
  copy @sorted_rows(sort)[start..end]
}

// It isn't given the window, so panning and zooming can't change the order.
fn Pileup.sorted_rows(self, sort: Sort) -> List<Int> {
  claim sorting.has_each_row(result, @row_count())
  claim sorting.is_in_order(result, @groups_at(sort.position), sort.limit)

  sorting.order(@groups_at(sort.position), sort.limit)
}

fn Pileup.groups_at(self, position: Int) -> List<Group> {
  claim result.size == @row_count() and every row, group in result {
    letter.is_group(@differences.ranking, @reads, row, position, group.number)
      and group.is_long == @differences.ranking.is_long(group.number)
  }

  claim every row, group in result { group == @cell_at(u32(position), row).group }

  own = u32(position)
  parallel.filled_by(@row_count(), row => @cell_at(own, row).group)
}

fn Pileup.cell_at(self, position: u32, row: Int) -> Cell {
  claim letter.is_cell(@differences.ranking, @reads, row, position, result)

  letter.cell_at(position, row, @cover, @differences)
}
