// Why two columns of a view of one letter say what a row has there.

part of letter

proof fn winners_make_cell(ranking: Ranking, reads: [Span], row: Int, scale: Scale, cell: Cell) {
  require ranking.is_right(),
    are_in_order(reads),
    scale.width == letter_width,
    scale.letter_count() == 1
  require is_shown(ranking, reads, row, scale, 0, cell.before),
    is_shown(ranking, reads, row, scale, 1, cell.on)
  claim is_cell(ranking, reads, row, scale.start, cell)

  prove every each in ranking.edits {
    is_at(ranking, each, scale.start)
      == (ranking.is_drawn(scale, each, 0) or ranking.is_drawn(scale, each, 1))
  } by {
    window.covers_one_letter(
      scale,
      each.position,
      lone.end_of(each.position, ranking.shape_of(each.change_number)),
    )
  }

  prove every each in reads {
    scale.covers(each.start, each.end, 1) == (each.start <= scale.start < each.end)
      and if scale.covers(each.start, each.end, 0) {
        each.start == each.end or each.start <= scale.start < each.end
      }
  } by {
    window.covers_one_letter(scale, each.start, each.end)
  }
}
