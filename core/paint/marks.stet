// Finds the columns of the long insertions' marks.

part of paint

// How many columns a long insertion's mark has on each side of its own.
const mark_reach = 2

// The columns of the line's long insertions' marks. One that's in several marks may come more than
// once.
simd fn Painter.marked_columns(self, line: Line) -> List<u32> {
  proved require can_be_painted(@scene.differences, @scale, line)
  claim every x in 0..@scale.width {
    has_column(result, x)
      == any own in 0..@scale.width { is_in_mark(@scene.differences, line.winners, own, x) }
  }

  differences = @scene.differences
  var columns = List<u32>()
  recurring_count = u32(differences.recurring.size)
  for batch in 0..@scale.width.ceil_div(batch_size) {
    invariant @has_marks(line, columns, batch_size * batch, 0)

    first = batch_size * batch
    (winners, kinds) =
      (line.winners[first..first + batch_size], line.kinds[first..first + batch_size])
    var maybe_long =
      masks.bitmask_x64(k => (winners[k] < recurring_count) | (kinds[k] == long_insertion_kind))
    while maybe_long != 0 {
      invariant @has_marks(line, columns, first + batch_size, maybe_long)

      own = first + masks.first_set_bit(maybe_long)
      maybe_long = masks.clear_first_set_bit(maybe_long)
      if own < @scale.width
          and line.winners[own] < matching
          and @kind_at(line, own) == long_insertion_kind {
        @add_mark(edit columns, line, own)
      }
    }
  }

  columns
}

// A mark skips any column whose difference has more support, since that one has won it.
fn Painter.add_mark(self, edit columns: List<u32>, line: Line, own: Int) {
  proved require can_be_painted(@scene.differences, @scale, line)
  proved require 0 <= own < @scale.width, is_long(@scene.differences, line.winners[own])
  claim every x in 0..@scale.width {
    has_column(columns, x)
      == (has_column(old columns, x) or is_in_mark(@scene.differences, line.winners, own, x))
  }

  support = @scene.differences.support(line.winners[own])
  for x in max(own - mark_reach, 0)..min(own + mark_reach + 1, @scale.width) {
    winner = line.winners[x]
    if winner >= matching or @scene.differences.support(winner) <= support { columns.push(u32(x)) }
  }
}
