// Paints the summary and the rows.

part of paint

// Narrower than this, a gap is drawn solid, since a thin line would be too small to see.
const narrowest_line = 4

// Finding the runs that are this wide looks past a batch.
claim narrowest_line <= look_ahead

// How much of its color a difference in one read gets once letters share pixels. Otherwise stray
// errors would fill a wide window, and hide the differences that recur.
const lone_percent = 15

fn Painter.summary(self, edit band: [Color]) {
  proved require @scene.summary.shows(@scene.differences.ranking, [], none, @scale)
  claim if is_unlettered(@scale) { @has_line(none, [], band, margin + summary_height / 2) }

  (top, bottom) = (margin * @scale.width, (margin + summary_height) * @scale.width)
  band[..top].fill(@style.colors.background)
  @line(edit band[top..bottom], @scene.summary, summary_height)
  band[bottom..].fill(@style.colors.background)
}

fn Painter.row(self, edit band: [Color], index: Int) {
  proved require @scene.cover.placed == @scene.differences.ranking.placed
  proved require 0 <= index < @scene.shown.size
  claim if is_unlettered(@scale) {
    @has_line(@scene.shown[index], @scene.cover.reads, band, middle_of_row(@style))
  }

  line = Line.of_row(@scene.shown[index], @scene.cover, @scene.differences, @scale)
  height = Int(if @style.row_height >= 3 { @style.row_height - 1 } else { @style.row_height })
  bottom = height * @scale.width
  @line(edit band[..bottom], line, height)
  band[bottom..].fill(@style.colors.background)
}

// Paints the colors on one line, copies that down, and then adds what differs from line to line.
simd fn Painter.line(self, edit band: [Color], line: Line, height: Int) {
  spec middle = height / 2 * @scale.width
  proved require height > 0,
    band.size == height * @scale.width,
    can_be_painted(@scene.differences, @scale, line)
  claim 0 <= middle <= band.size - @scale.width
  claim if is_unlettered(@scale) {
    every x in 0..@scale.width {
      is_pixel(@scene.differences, @style.colors, @scale, line.winners, x, band[middle + x])
    }
  }

  width = @scale.width
  @color_lone(edit band[..width], line)
  @color_recurring(edit band[..width], line)
  spec colored = band.first_items(width)
  picture.repeat_line(edit band, width)
  prove picture.has_line(band, height / 2, colored)

  if height >= 3 { @decorate_wide_runs(edit band, line, height) }

  // A pileup with no long insertion has no mark to miss.
  prove every own in 0..width {
    if is_long(@scene.differences, line.winners[own]) { @scene.differences.has_long_insertion }
  }

  // The marks go on last, so that they're solid over a gap's thin line.
  if @scene.differences.has_long_insertion and @letters_share_pixels() {
    columns = @marked_columns(line)
    spec unmarked = band
    picture.fill_columns(edit band, width, columns, @style.colors.insertion)
    prove picture.is_filled(unmarked, band, middle, width, columns, @style.colors.insertion)
  }
}

// Colors every column as if its difference, if it has one, were in a single read.
inline fn Painter.color_lone(self, edit pixels: [Color], line: Line) {
  proved require pixels.size == @scale.width, can_be_painted(@scene.differences, @scale, line)
  claim every x, pixel in pixels {
    line.winners[x] < @scene.differences.recurring.size or @is_ink(line.winners[x], pixel)
  }

  percent = if @letters_share_pixels() { lone_percent } else { 100 }
  var inks = [Color(0); kind_count]
  for kind in 0..kind_count { inks[kind] = @palette[kind][percent] }

  (background, gray) = (@style.colors.background, @style.colors.matching)
  (winners, kinds) = (line.winners[..pixels.size], line.kinds[..pixels.size])
  for x in 0..pixels.size {
    plain = if winners[x] == blank { background } else { gray }

    // Every kind is under `kind_count`, so the remainder changes nothing. It shows the compiler
    // that the index is safe, which saves a guard for each pixel.
    pixels[x] = if winners[x] < matching { inks[kinds[x] % kind_count] } else { plain }
    proof if @scene.differences.recurring.size <= winners[x] < matching {
      palette_has_ink(self, winners[x], percent)
    }
  }
}

inline fn Painter.color_recurring(self, edit pixels: [Color], line: Line) {
  proved require every x, pixel in pixels {
    line.winners.get(x) is some(winner)
      and (winner < @scene.differences.recurring.size or @is_ink(winner, pixel))
  }

  claim every x, pixel in pixels { @is_ink(line.winners[x], pixel) }

  differences = @scene.differences
  (count, fades) = (u32(differences.recurring.size), @letters_share_pixels())
  for batch in 0..pixels.size.ceil_div(batch_size) {
    invariant every x, pixel in pixels {
      (x >= batch_size * batch and line.winners[x] < count) or @is_ink(line.winners[x], pixel)
    }

    first = batch_size * batch
    winners = line.winners[first..first + batch_size]
    var found = masks.bitmask_x64(k => winners[k] < count)
    while found != 0 {
      invariant every k in 0..batch_size {
        if has_bit(found, k) { winners[k] < count }
      }

      invariant every other, pixel in pixels {
        has_bit(found, other - first)
          or (other >= first + batch_size and line.winners[other] < count)
          or @is_ink(line.winners[other], pixel)
      }

      x = first + masks.first_set_bit(found)
      found = masks.clear_first_set_bit(found)
      differences.looks.prefetch(line.winners[x + look_ahead])
      look = differences.looks[line.winners[x]]
      percent = if fades { Int(look.percent) } else { 100 }
      proof palette_has_ink(self, line.winners[x], percent)
      pixels[x] = @palette[look.kind][percent]
    }
  }
}

inline fn Painter.decorate_wide_runs(self, edit band: [Color], line: Line, height: Int) {
  proved require height >= 3

  spec middle = height / 2 * @scale.width
  claim if is_unlettered(@scale) {
    every at, pixel in band {
      not middle <= at < middle + @scale.width or pixel == (old band)[at]
    }
  }

  var right = 0
  for batch in 0..@scale.width.ceil_div(batch_size) {
    first = batch_size * batch
    winners = line.winners[first..first + batch_size + narrowest_line]
    var maybe_wide = masks.bitmask_x64(
      k => (winners[k] < matching) & (winners[k] == winners[k + narrowest_line - 1])
    )
    while maybe_wide != 0 {
      left = first + masks.first_set_bit(maybe_wide)
      maybe_wide = masks.clear_first_set_bit(maybe_wide)
      if left < right { continue }
      right = line.end_of_run(left)
      if right - left >= narrowest_line {
        @decorate(edit band, Range { start: left, end: right }, height, @kind_at(line, left))
      }
    }
  }
}

// A wide gap is a thin line, and a wide mismatch has its letter on it.
fn Painter.decorate(self, edit band: [Color], run: Range, height: Int, kind: u8) {
  proved require height >= 3

  spec middle = height / 2 * @scale.width
  claim if is_unlettered(@scale) {
    every at, pixel in band {
      not middle <= at < middle + @scale.width or pixel == (old band)[at]
    }
  }

  background = @style.colors.background
  if kind == gap_kind {
    inset = (height - 1) / 2 - height / 8
    @fill(edit band, run, 0, inset, background)
    @fill(edit band, run, height - inset, height, background)
  } else if not is_insertion(kind) and @has_room_for_letters(height) {
    @write_base(edit band, kind, run, height, background)
  }
}
