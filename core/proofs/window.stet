// Lemmas about columns and letters, for the proofs of drawing.

part of window

internal proof fn covers_is(scale: Scale, start: u32, end: u32) {
  require start <= end
  claim every x: Int {
    scale.covers(start, end, x)
      == (scale.columns_covered(start, end) is some(own) and own.start <= x < own.end)
  }
}

// The column after a letter's last, or after that of the window's nearest letter.
internal spec fn Scale.column_after(self, position: Int) -> Int {
  opaque

  claim 0 < result <= @width

  @columns_of(min(max(position, @start), @end - 1)).end
}

// Where a stretch of letters that starts here is drawn from.
internal spec fn Scale.left_edge(self, position: Int) -> Int {
  if position < @start { 0 } else { @column_near(position) + @slot }
}

internal proof fn column_near_rises(scale: Scale, left: Int, right: Int) {
  require left <= right
  claim scale.column_near(left) <= scale.column_near(right)
  claim scale.column_after(left) <= scale.column_after(right)
}

// A stretch is only drawn in the columns of its own letters, and only if it reaches into the
// window.
internal proof fn covers_within(scale: Scale, start: u32, end: u32, first: Int, last: Int) {
  require first <= start, last_of(start, end) <= last
  claim every x: Int {
    if scale.covers(start, end, x) {
      start < scale.end
        and scale.start <= last_of(start, end)
        and scale.column_near(first) <= x < scale.column_after(last)
    }
  } by {
    column_near_rises(scale, first, start)
    column_near_rises(scale, last_of(start, end), last)
  }
}

// Only an insertion with a slot of its own is drawn before its left edge, and it ends there.
internal proof fn covers_from_edge(scale: Scale, start: u32, end: u32) {
  require start <= end
  claim if scale.columns_covered(start, end) is some(own) {
    if start == end and scale.slot > 0 {
      own.end == scale.left_edge(start)
    } else {
      own.start == scale.left_edge(start)
    }
  }
}

// A stretch that ends before a column's first letter is only in earlier columns.
internal proof fn covers_before(scale: Scale, start: u32, end: u32, column: Int) {
  require 0 <= column < scale.width, last_of(start, end) < scale.letters_of(column).start

  claim every x: Int {
    if scale.covers(start, end, x) { x < column }
  }

  spec (last, letter) = (last_of(start, end), scale.letters_of(column).start)
  if scale.start <= last {
    both_directions_agree(scale, last, column)
    both_directions_agree(scale, letter, column)
    column_near_rises(scale, last, letter)
  }
}

// Zoomed in, a column has one letter, and the letters share the columns out in order.
proof fn letters_are_apart(scale: Scale, position: Int, column: Int) {
  require 0 <= column < scale.width, scale.letter_count() <= scale.width

  spec letter = scale.letters_of(column).start
  spec near = min(max(position, scale.start), scale.end - 1)
  claim scale.letters_of(column).end == letter + 1
  claim (column < scale.columns_of(near).start) == (letter < near)
  claim (column < scale.columns_of(near).end) == (letter <= near)
}

internal proof fn covers_squeezed(scale: Scale, start: u32, end: u32, column: Int) {
  require start <= end, scale.letter_count() > scale.width

  spec last = last_of(start, end)
  claim scale.covers(start, end, column)
    == (start < scale.end
      and scale.start <= last
      and scale.column_near(start) <= column <= scale.column_near(last))

  prove every position in scale.start..scale.end {
    scale.columns_of(position).end == scale.columns_of(position).start + 1
  }
}

// Zoomed out, the columns share the letters out in order.
internal proof fn columns_and_letters(scale: Scale, position: Int, column: Int) {
  require 0 <= column < scale.width, scale.letter_count() > scale.width

  spec near = min(max(position, scale.start), scale.end - 1)
  claim (scale.column_near(position) <= column) == (near < scale.letters_of(column).end)
  claim (column <= scale.column_near(position)) == (scale.letters_of(column).start <= near)
}

// Zoomed out, a stretch is in the columns that have one of its letters.
internal proof fn covers_letters(scale: Scale, start: u32, end: u32, column: Int) {
  require start <= end, 0 <= column < scale.width, scale.letter_count() > scale.width

  spec letters = scale.letters_of(column)
  claim scale.covers(start, end, column)
    == (start < letters.end and letters.start <= last_of(start, end))

  covers_squeezed(scale, start, end, column)
  columns_and_letters(scale, start, column)
  columns_and_letters(scale, last_of(start, end), column)
}

// Zoomed out, no column has fewer letters than `fewest_letters`.
internal proof fn columns_are_wide(scale: Scale, column: Int) {
  require 0 <= column < scale.width, scale.letter_count() > scale.width

  spec letters = scale.letters_of(column)
  claim letters.end - letters.start >= scale.letter_count() / scale.width

  spec (count, width) = (scale.letter_count(), scale.width)
  prove ((column + 1) * count).ceil_div(width) >= (column * count).ceil_div(width) + count / width
}

proof fn rounding_is_harmless(offset: Int, ratio: Int, width: Int, count: Int) {
  require 0 <= offset < count <= 1 << 32, 0 < width, is_ratio(ratio, width, count)
  claim offset * ratio / (1 << 64) == offset * width / count

  column = offset * width / count
  prove offset * (width << 64) <= offset * (ratio * count) <= offset * ((width << 64) + count)
  prove (column << 64) * count <= (offset * ratio) * count < ((column + 1) << 64) * count
}
