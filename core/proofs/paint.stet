// Why each pixel of the stack has the color of its column's winner.

part of paint

spec fn color_of_kind(colors: Colors, kind: Int) -> Color {
  if 0 <= kind < 5 {
    colors.bases[kind]
  } else if kind == gap_kind {
    colors.gap
  } else {
    colors.insertion
  }
}

spec fn Painter.is_ink(self, winner: u32, pixel: Color) -> Bool {
  is_painted(@scene.differences, @style.colors, @scale, winner, pixel)
}

spec fn Painter.has_line(self, row: Int?, reads: [Span], band: [Color], y: Int) -> Bool {
  is_line_painted(@scene.differences, reads, row, @style.colors, @scale, band, y * @scale.width)
}

spec fn Painter.has_band(self, band: Band, pixels: [Color]) -> Bool {
  opaque

  if not is_unlettered(@scale) { return true }
  match band {
    :summary => @has_line(none, [], pixels, margin + summary_height / 2)
    :row(index) => @scene.shown.get(index) is some(row)
      and @has_line(row, @scene.cover.reads, pixels, middle_of_row(@style))
    else => true
  }
}

proof fn bands_make_the_stack(painter: Painter, bounds: [Int], pixels: [Color]) {
  spec scene = painter.scene
  spec style = painter.style
  spec scale = painter.scale

  require is_unlettered(scale), style.are_bounds(bounds, scale.width, scene.shown.size)
  require pixels.size == bounds[bounds.size - 1]
  require every index in 0..bounds.size - 1 {
    painter.has_band(band_at(index, scene.shown.size), pixels[bounds[index]..bounds[index + 1]])
  }

  claim is_stack_painted(scene.differences, scene.cover.reads, scene.shown, style, scale, pixels)

  spec (differences, reads, width) = (scene.differences, scene.cover.reads, scale.width)
  prove every at, row in scene.shown {
    spec y = style.row_top(0) + at * style.row_height + middle_of_row(style)
    is_line_painted(differences, reads, row, style.colors, scale, pixels, y * width)
  } by {
    spec index = header.size + at
    spec (start, end) = (bounds[index], bounds[index + 1])
    line_is_in_picture(
      differences,
      reads,
      row,
      style.colors,
      scale,
      pixels,
      start,
      end,
      middle_of_row(style) * width,
    )
  }
}

proof fn line_is_in_picture(
  differences: Differences,
  reads: [Span],
  row: Int?,
  colors: Colors,
  scale: Scale,
  pixels: [Color],
  start: Int,
  end: Int,
  at: Int,
) {
  require 0 <= start <= end <= pixels.size,
    is_line_painted(differences, reads, row, colors, scale, pixels[start..end], at)
  claim is_line_painted(differences, reads, row, colors, scale, pixels, start + at)
}

// Each winner is a rank or nothing, and each lone one has its kind.
spec fn can_be_painted(differences: Differences, scale: Scale, line: Line) -> Bool {
  ranking = differences.ranking
  line.winners.size == line.kinds.size == scale.width + padding and every x in 0..scale.width {
    spec winner = line.winners[x]
    winner >= matching
      or winner < ranking.recurring_count
      or (winner < ranking.tallies.size and line.kinds[x] == ranking.kind_of(winner))
  }
}

// Each of the columns is in a mark. They have all of those of the long insertions before `end`,
// apart from any in the last batch whose bit is still set in `waiting`.
spec fn Painter.has_marks(self, line: Line, columns: [u32], end: Int, waiting: u64) -> Bool {
  spec differences = @scene.differences
  every x in 0..@scale.width {
    (if has_column(columns, x) {
      any own in 0..@scale.width { is_in_mark(differences, line.winners, own, x) }
    })
      and every own in 0..min(end, @scale.width) {
        if is_in_mark(differences, line.winners, own, x) {
          has_column(columns, x) or has_bit(waiting, own - (end - batch_size))
        }
      }
  }
}

proof fn palette_has_ink(painter: Painter, winner: u32, percent: Int) {
  spec differences = painter.scene.differences
  spec ranking = differences.ranking

  require winner < ranking.tallies.size

  spec tally = ranking.tallies[winner]

  require if painter.scale.letter_count() <= painter.scale.width {
    percent == 100
  } else if tally.support == 1 {
    percent == 15
  } else {
    30 <= percent <= 100
      and is_boldness(differences.reads, tally, differences.changes[tally.change_number], percent)
  }

  claim painter.is_ink(winner, painter.palette[ranking.kind_of(winner)][percent])
}
