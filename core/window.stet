// Converts between letters of the reference and columns of pixels, with no rounding error.

import ./reads { max_position }

// The widest picture that PNG allows. It also keeps a position times a width within an Int.
const max_width = 0x7fff_ffff

// What to show: the letters from `start` up to, but not including, `end`, across `width` pixels.
// The stack has room for `rows` rows, and can be scrolled down by raising `first_row`.
pub data Window { start: Int, end: Int, width: Int, rows: Int = 60, first_row: Int = 0 }

pub type BadWindow = out_of_range | empty | bad_width | negative_rows

pub BadWindow is Shown {
  fn text(self) -> Text {
    match self {
      :out_of_range => "the window isn't between positions 0 and {max_position}"
      :empty => "the window doesn't end after it starts"
      :bad_width => "the window's width isn't from 1 to {max_width} pixels"
      :negative_rows => "the window's rows and first_row can't be negative"
    }
  }
}

// Columns or letters, from `start` up to, but not including, `end`.
internal data Range { start: Int, end: Int }

internal type Scale {
  internal readonly start: Int,
  internal readonly end: Int,
  internal readonly width: Int,
  // Once letters are four pixels wide, the first quarter of each is kept for an insertion before
  // it. Otherwise no zoom could show both an insertion and the mismatch that follows it.
  internal readonly slot: Int,
}
  where 0 <= start < end <= max_position + 1
    and 1 <= width <= max_width
    and slot == width / (end - start) / 4

internal fn Scale.new(window: Window) -> Scale fails BadWindow {
  if window.start < 0 or window.end > max_position + 1 { fail :out_of_range }
  if window.end <= window.start { fail :empty }
  if not 1 <= window.width <= max_width { fail :bad_width }
  if window.rows < 0 or window.first_row < 0 { fail :negative_rows }
  slot = window.width / (window.end - window.start) / 4
  Scale { start: window.start, end: window.end, width: window.width, slot }
}

internal fn Scale.letter_count(self) -> Int { @end - @start }

// The columns that a letter has, including its slot. That's just one if letters share pixels.
internal fn Scale.columns_of(self, position: Int) -> Range {
  require @start <= position < @end

  // However far out the zoom is, every letter is somewhere in the picture.
  claim 0 <= result.start < result.end <= @width
  claim result.start + @slot < result.end

  scaled = (position - @start) * @width
  Range {
    start: scaled / @letter_count(),
    end: (scaled + max(@width, @letter_count())) / @letter_count(),
  }
}

// The columns in which to draw the letters from `start` up to `end`, or an insertion if the two are
// equal. It's none if they're outside the window.
internal fn Scale.columns_covered(self, start: u32, end: u32) -> Range? {
  require start <= end

  // Whatever is in the window gets at least one pixel, and nothing else gets any.
  claim (result is not none) == (start < @end and (@start < end or @start <= start))
  claim if result is some(columns) { 0 <= columns.start < columns.end <= @width }

  if start >= @end or (start < @start and end <= @start) { return none }
  if start == end {
    letter = @columns_of(start)
    return if @slot == 0 {
      letter
    } else {
      Range { start: letter.start, end: letter.start + @slot }
    }
  }

  last = min(Int(end), @end) - 1
  Range {
    start: if start < @start { 0 } else { @columns_of(start).start + @slot },
    end: @columns_of(last).end,
  }
}

// The letters that a column shows. That's just one if letters are wider than pixels.
internal fn Scale.letters_of(self, column: Int) -> Range {
  require 0 <= column < @width

  claim @start <= result.start < result.end <= @end

  end = @start + ((column + 1) * @letter_count()).ceil_div(@width)
  Range { start: min(@start + (column * @letter_count()).ceil_div(@width), end - 1), end }
}

// The depth graph goes from columns to letters, and the marks from letters to columns. They agree.
pub proof fn both_directions_agree(scale: Scale, position: Int, column: Int) {
  require scale.start <= position < scale.end, 0 <= column < scale.width

  spec columns = scale.columns_of(position)
  spec letters = scale.letters_of(column)
  claim (columns.start <= column < columns.end) == (letters.start <= position < letters.end)
}

// A quicker way from letters to columns, for when letters share pixels. It multiplies by the
// columns for each letter, which it keeps as 64 bits after the point, rounded up.
internal type Squeeze {
  internal readonly start: u32,
  internal readonly last: u32,
  // Every column has at least this many letters.
  internal readonly fewest_letters: Int,
  high: u32,
  low: u32,
}

// It's none if no two letters share a pixel.
internal fn Scale.squeeze(self) -> Squeeze? {
  if @letter_count() <= @width { return none }
  scaled = u64(@width) << 32
  count = u64(@letter_count())
  ratio = ((scaled / count) << 32) + ((scaled % count) << 32).ceil_div(count)
  Squeeze {
    start: u32(@start),
    last: u32(@end - 1),
    fewest_letters: @letter_count() / @width,
    high: u32(ratio >> 32),
    low: u32.wrap(ratio),
  }
}

// The column of a letter, or of the window's nearest letter if it's outside. The rounding adds less
// than 2^-32 of a column, and a letter is never that close to the next column, so this is exact.
internal inline fn Squeeze.column_of(self, position: u32) -> u32 {
  offset = u64(min(max(position, @start), @last) -% @start)
  u32((offset * u64(@high) + ((offset * u64(@low)) >> 32)) >> 32)
}
