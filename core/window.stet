// Converts between letters of the reference and columns of pixels, with no rounding error.

part proofs/window

import ./reads { max_position }

// A view's depths take 40 bytes a column, which comes to 671 MB at this width. It also keeps a
// position times a width within an Int.
const max_width = 1 << 24

// A picture takes four bytes a pixel, so this is 1 GiB.
internal const max_pixels = 1 << 28

// Brings the rows with a difference at a letter to the top, grouped by rank, and then those whose
// reads match there. The letter needn't be in the window.
//
// With a `limit`, only that many rows of each group come first, so that a common variant leaves
// room for the others. The groups for long insertions share one limit. The rest of each group
// follow, and rows with nothing at the letter are still last.
pub data Sort { position: Int, limit: Int? = none }

// What to show: the letters from `start` up to, but not including, `end`, across `width` pixels.
// The stack has room for `rows` rows, and can be scrolled down by raising `first_row`. With a
// `sort`, both count down the sorted order.
pub data Window {
  start: Int,
  end: Int,
  width: Int,
  rows: Int = 60,
  first_row: Int = 0,
  sort: Sort? = none,
}

pub type BadWindow = out_of_range | empty | bad_width | negative_rows | too_large | bad_sort

pub BadWindow is Shown {
  fn text(self) -> Text {
    match self {
      :out_of_range => "the window isn't between positions 0 and {max_position}"
      :empty => "the window doesn't end after it starts"
      :bad_width => "the window's width isn't from 1 to {max_width} pixels"
      :negative_rows => "the window's rows and first_row can't be negative"
      :too_large => "the window's picture would have more than {max_pixels} pixels"
      :bad_sort => "the letter to sort at isn't from 0 to {max_position}, or the limit is under 1"
    }
  }
}

// Columns or letters, from `start` up to, but not including, `end`.
internal data Range { start: Int, end: Int }

internal type Scale {
  internal readonly start: Int,
  internal readonly end: Int,
  internal readonly width: Int,
  // Once letters are four pixels wide, the first quarter of each is kept for an insertion before
  // it. Otherwise a stronger mismatch there would hide the insertion at every zoom.
  internal readonly slot: Int,
}
  where 0 <= start < end <= max_position + 1
    and 1 <= width <= max_width
    and slot == width / (end - start) / 4

internal fn Scale.new(window: Window) -> Scale fails BadWindow {
  claim succeeds
    == (0 <= window.start < window.end <= 1 << 32
      and 0 < window.width <= 16_777_216
      and window.rows >= 0
      and window.first_row >= 0
      and if window.sort is some(sort) {
        0 <= sort.position <= 4_294_967_295 and (sort.limit else 1) >= 1
      })

  // It's refused for the first fault that it has.
  spec is_in_range = 0 <= window.start <= 1 << 32 and 0 <= window.end <= 1 << 32
  spec has_letters = is_in_range and window.start < window.end
  spec has_columns = has_letters and 0 < window.width <= 16_777_216
  spec has_rows = has_columns and window.rows >= 0 and window.first_row >= 0
  claim fails :out_of_range == not is_in_range
  claim fails :empty == (is_in_range and not has_letters)
  claim fails :bad_width == (has_letters and not has_columns)
  claim fails :negative_rows == (has_columns and not has_rows)
  claim fails :bad_sort == (has_rows and fails)

  claim if succeeds {
    result.start == window.start and result.end == window.end and result.width == window.width
  }

  if not 0 <= window.start <= max_position + 1 { fail :out_of_range }
  if not 0 <= window.end <= max_position + 1 { fail :out_of_range }
  if window.end <= window.start { fail :empty }
  if not 1 <= window.width <= max_width { fail :bad_width }
  if window.rows < 0 or window.first_row < 0 { fail :negative_rows }
  if window.sort is some(sort) {
    if not 0 <= sort.position <= max_position { fail :bad_sort }
    if sort.limit is some(limit) and limit < 1 { fail :bad_sort }
  }

  slot = window.width / (window.end - window.start) / 4
  Scale { start: window.start, end: window.end, width: window.width, slot }
}

// The fewest columns that give one letter a slot, which is then the first of them.
internal const letter_width = 4

// In the scale of one letter, the column of its slot, and the first of its own.
internal const slot_column = 0
internal const letter_column = 1

internal fn Scale.of_letter(position: u32) -> Scale {
  Scale { start: position, end: Int(position) + 1, width: letter_width, slot: 1 }
}

internal fn Scale.letter_count(self) -> Int { @end - @start }

// The columns that a letter has, including its slot. That's just one if letters share pixels.
internal fn Scale.columns_of(self, position: Int) -> Range {
  require @start <= position < @end

  // However far out the zoom is, every letter is somewhere in the picture.
  claim 0 <= result.start < result.end <= @width
  claim result.start + @slot < result.end

  scaled = (position - @start) * @width
  Range {
    start: scaled / @letter_count(),
    end: (scaled + max(@width, @letter_count())) / @letter_count(),
  }
}

// An insertion has the slot of the letter after it, or if there's none, competes for that letter's
// first column.
internal fn Scale.insertion_width(self) -> Int { max(@slot, 1) }

// The columns in which to draw the letters from `start` up to `end`, or an insertion if the two are
// equal. It's none if they're outside the window.
internal fn Scale.columns_covered(self, start: u32, end: u32) -> Range? {
  require start <= end

  // Whatever is in the window gets at least one pixel, and nothing else gets any.
  claim (result is not none) == (start < @end and (@start < end or @start <= start))
  claim if result is some(columns) { 0 <= columns.start < columns.end <= @width }

  if start >= @end or (start < @start and end <= @start) { return none }
  if start == end {
    left = @columns_of(start).start
    return Range { start: left, end: left + @insertion_width() }
  }

  last = min(Int(end), @end) - 1
  Range {
    start: if start < @start { 0 } else { @columns_of(start).start + @slot },
    end: @columns_of(last).end,
  }
}

// The letters that a column shows. That's just one if letters are wider than pixels.
internal fn Scale.letters_of(self, column: Int) -> Range {
  require 0 <= column < @width

  claim @start <= result.start < result.end <= @end

  end = @start + ((column + 1) * @letter_count()).ceil_div(@width)
  Range { start: min(@start + (column * @letter_count()).ceil_div(@width), end - 1), end }
}

// The depth graph goes from columns to letters, and the stack from letters to columns. They agree.
pub proof fn both_directions_agree(scale: Scale, position: Int, column: Int) {
  require scale.start <= position < scale.end, 0 <= column < scale.width

  spec columns = scale.columns_of(position)
  spec letters = scale.letters_of(column)
  claim (columns.start <= column < columns.end) == (letters.start <= position < letters.end)
}

// Whether the letters from `start` up to `end`, or an insertion if the two are equal, are drawn in
// a column. Every claim about what a column shows is in these terms.
internal spec fn Scale.covers(self, start: u32, end: u32, column: Int) -> Bool {
  opaque

  start <= end and @columns_covered(start, end) is some(own) and own.start <= column < own.end
}

// At any zoom, a stretch is drawn in just the columns whose depth counts one of its letters, apart
// from its first letter's slot. An insertion has only that slot, or else that letter's first
// column.
pub proof fn stretches_are_over_their_letters(scale: Scale, start: u32, end: u32, column: Int) {
  require start <= end, 0 <= column < scale.width

  spec letters = scale.letters_of(column)
  spec is_over = start < letters.end and letters.start <= last_of(start, end)
  spec is_in_slot =
    scale.start <= start < scale.end and column < scale.columns_of(start).start + scale.slot
  spec is_first = scale.start <= start < scale.end and column == scale.columns_of(start).start
  claim scale.covers(start, end, column)
    == (is_over and if start == end { is_in_slot or is_first } else { not is_in_slot })

  if scale.letter_count() > scale.width {
    covers_letters(scale, start, end, column)
  } else {
    letters_are_apart(scale, start, column)
    letters_are_apart(scale, last_of(start, end), column)
  }
}

// However an insertion fares, it can't hide a mismatch or a gap that starts at the letter after it,
// so long as that letter has more than one column.
pub proof fn an_insertion_leaves_room(scale: Scale, position: u32, end: u32) {
  require scale.start <= position < scale.end, position < end

  spec letter = scale.columns_of(position)
  claim if letter.end - letter.start > 1 {
    scale.covers(position, end, letter.end - 1)
      and not scale.covers(position, position, letter.end - 1)
  }
}

// The first column of a letter, or of the window's nearest letter if it's outside.
internal spec fn Scale.column_near(self, position: Int) -> Int {
  opaque

  claim 0 <= result < @width

  @columns_of(min(max(position, @start), @end - 1)).start
}

// A quicker way from letters to columns, for when letters share pixels. It multiplies by the
// columns for each letter, which it keeps as 64 bits after the point, rounded up.
internal type Squeeze {
  internal readonly start: u32,
  internal readonly last: u32,
  // Every column has at least this many letters.
  internal readonly fewest_letters: Int,
  high: u32,
  low: u32,
  internal readonly scale: ProofOnly<Scale>,
}
  claim @start == @scale.start and @last == @scale.end - 1
  claim @scale.letter_count() > @scale.width
  claim @fewest_letters == @scale.letter_count() / @scale.width
  claim is_ratio((Int(@high) << 32) + @low, @scale.width, @scale.letter_count())

// Whether `ratio` is `width / count`, as 64 bits after the point, rounded up.
spec fn is_ratio(ratio: Int, width: Int, count: Int) -> Bool {
  width << 64 <= ratio * count < (width << 64) + count
}

// It's none if no two letters share a pixel.
internal fn Scale.squeeze(self) -> Squeeze? {
  claim (result is none) == (@letter_count() <= @width)
  claim if result is some(squeeze) { squeeze.scale == self }

  if @letter_count() <= @width { return none }
  scaled = u64(@width) << 32
  count = u64(@letter_count())
  ratio = ((scaled / count) << 32) + ((scaled % count) << 32).ceil_div(count)
  Squeeze {
    start: u32(@start),
    last: u32(@end - 1),
    fewest_letters: @letter_count() / @width,
    high: u32(ratio >> 32),
    low: u32.wrap(ratio),
    scale: proof_only(self),
  }
}

// The column of a letter, or of the window's nearest letter if it's outside. The rounding adds less
// than 2^-32 of a column, and a letter is never that close to the next column, so this is exact.
internal inline fn Squeeze.column_of(self, position: u32) -> u32 {
  claim result == @scale.column_near(position)

  offset = u64(min(max(position, @start), @last) -% @start)
  proof {
    rounding_is_harmless(offset, (Int(@high) << 32) + @low, @scale.width, @scale.letter_count())
  }

  u32((offset * u64(@high) + ((offset * u64(@low)) >> 32)) >> 32)
}

// An insertion competes for the letter after it.
internal inline fn last_of(start: u32, end: u32) -> u32 {
  if end > start { end -% 1 } else { start }
}

// Zoomed out, drawing goes from the column of a stretch's first letter to that of its last. Those
// are the columns that the exact mapping gives it, and those whose depth counts one of its letters.
pub proof fn squeezing_is_exact(squeeze: Squeeze, start: u32, end: u32, column: Int) {
  require start <= end, 0 <= column < squeeze.scale.width

  spec last = last_of(start, end)
  spec letters = squeeze.scale.letters_of(column)
  spec is_in = start <= squeeze.last and squeeze.start <= last
  spec is_drawn = is_in and squeeze.column_of(start) <= column <= squeeze.column_of(last)
  claim is_drawn == squeeze.scale.covers(start, end, column)
  claim is_drawn == (start < letters.end and letters.start <= last)
  claim squeeze.column_of(start) <= squeeze.column_of(last) < squeeze.scale.width

  covers_squeezed(squeeze.scale, start, end, column)
  covers_letters(squeeze.scale, start, end, column)
}
