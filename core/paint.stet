// Paints a view. From the top, there's a ruler, the depth graph, the summary of differences, the
// reference, the stack, and a count of the reads that were left out.

import ./differences { Differences }
import ./picture { Color, Picture, blend, glyph_height, glyph_width, text_width }
import ./reads { Base, Change }
import ./view { Run, View }
import ./window { Range, Scale }

const text_line = glyph_height + 4
const ruler_height = text_line + 5
const summary_height = 9
const margin = 3

// Narrower than this, a gap is drawn solid, since a thin line would be too small to see.
const narrowest_line = 4

// The reference's letters from `start` on, in either case. It can be just the part that's on show.
pub data Reference { letters: [u8], start: u32 = 0 }

pub data Colors {
  // In the order of Base: A, C, G, T and N.
  bases: [Color; 5] = [0x16a34a, 0x2563eb, 0xe08600, 0xdc2626, 0x64748b],
  gap: Color = 0x111827,
  insertion: Color = 0x9333ea,
  matching: Color = 0xd5d9df,
  depth: Color = 0x8b95a5,
  text: Color = 0x374151,
  background: Color = 0xffffff,
}

// Heights are in pixels. A row of three or more leaves its last line blank.
pub data Style {
  row_height: u16 where it > 0 = 10,
  graph_height: u16 where it > 0 = 60,
  colors: Colors = Colors {},
}

// Where the depth graph's first line of pixels is.
pub fn Style.graph_top(self) -> Int { ruler_height + text_line }

// Where the summary's first line of pixels is.
pub fn Style.summary_top(self) -> Int { @graph_top() + @graph_height + margin }

fn Style.reference_top(self) -> Int { @summary_top() + summary_height + margin }

// Where a row's first line of pixels is, counting from 0 at the first row that's shown.
pub fn Style.row_top(self, row: Int) -> Int {
  @reference_top() + text_line + margin + row * @row_height
}

type Painter { view: read View, ranking: read Differences, scale: Scale, style: Style }

internal fn paint(
  view: View,
  ranking: Differences,
  scale: Scale,
  reference: Reference,
  style: Style,
) -> Picture {
  painter = Painter { view, ranking, scale, style }
  footer_top = style.row_top(view.rows.size)
  var picture = Picture.new(scale.width, footer_top + text_line, style.colors.background)
  painter.ruler(edit picture)
  painter.graph(edit picture)
  painter.band(edit picture, view.summary, style.summary_top(), summary_height)
  painter.reference(edit picture, reference)

  read_height = if style.row_height >= 3 { style.row_height - 1 } else { style.row_height }
  for row, runs in view.rows {
    painter.band(edit picture, runs, style.row_top(row), read_height)
  }

  if view.left_out > 0 {
    label = "{view.left_out.with_commas()} MORE {if view.left_out == 1 { "READ" } else { "READS" }}"
    picture.write(2, footer_top + 2, label, style.colors.text)
  }

  picture
}

fn Painter.ruler(self, edit picture: Picture) {
  color = @style.colors.text
  picture.fill(0, ruler_height - 2, @scale.width, ruler_height - 1, color)

  room = text_width(@scale.end.with_commas()) + 40
  step = round_step((room * @scale.letter_count()).ceil_div(@scale.width))
  for position in @scale.start.round_up(step)..@scale.end by step {
    cell = @cell_of(position)
    middle = (cell.start + cell.end - 1) / 2
    picture.fill(middle, text_line, middle + 1, ruler_height - 2, color)

    // Part of a number would read as a different one.
    label = position.with_commas()
    left = middle - text_width(label) / 2
    if 0 <= left <= @scale.width - text_width(label) { picture.write(left, 2, label, color) }
  }
}

// The smallest of 1, 2, 5, 10, 20 and so on that's at least this large.
fn round_step(least: Int) -> Int {
  var power = 1
  while 5 * power < least { power *= 10 }
  if power >= least { power } else if 2 * power >= least { 2 * power } else { 5 * power }
}

// The columns of a letter in the window, without the slot for an insertion.
fn Painter.cell_of(self, position: Int) -> Range {
  columns = @scale.columns_of(position)
  Range { start: columns.start + @scale.slot, end: columns.end }
}

// Each column is darkest up to its lowest depth, paler up to its mean, and palest up to its
// highest. Over that, the summary's difference is a bar as tall as its support.
fn Painter.graph(self, edit picture: Picture) {
  colors = @style.colors
  peak = @view.depths.max_by(depth => depth.highest)?.highest else 0
  picture.write(2, ruler_height + 2, "DEPTH {peak.with_commas()}", colors.text)
  if peak == 0 { return }

  pale = blend(colors.depth, colors.background, 65)
  palest = blend(colors.depth, colors.background, 30)
  for x, depth in @view.depths {
    @bar(edit picture, x, depth.highest, peak, palest)
    @bar(edit picture, x, depth.mean_rounded_up(), peak, pale)
    @bar(edit picture, x, depth.lowest, peak, colors.depth)
  }

  for run in @view.summary {
    rank = run.rank else continue
    color = @style.colors.of(@ranking.get(rank).change)
    for x in run.left..run.right {
      // An insertion at the end of its reads can have more support than the next letter has depth,
      // and the graph mustn't show more reads than there are.
      @bar(edit picture, x, min(@ranking.get(rank).support, @view.depths[x].highest), peak, color)
    }
  }
}

// Heights are rounded up, so that one read shows beside a million.
fn Painter.bar(self, edit picture: Picture, x: Int, count: Int, peak: Int, color: Color) {
  bottom = @style.graph_top() + @style.graph_height
  picture.fill(x, bottom - (count * @style.graph_height).ceil_div(peak), x + 1, bottom, color)
}

fn Painter.reference(self, edit picture: Picture, reference: Reference) {
  top = @style.reference_top()
  start = max(Int(reference.start), @scale.start)
  end = min(reference.start + reference.letters.size, @scale.end)
  if start >= end { return }
  if @letters_share_pixels() {
    right = @cell_of(end - 1).end
    picture.fill(@cell_of(start).start, top + 4, right, top + text_line - 4, @style.colors.text)
    return
  }

  for position in start..end {
    base = base_of(reference.letters[position - reference.start])
    color = @style.colors.of(:mismatch(base))
    cell = @cell_of(position)
    if @has_room_for_letters(text_line) {
      write_base(edit picture, base, cell, top, text_line, color)
    } else {
      picture.fill(cell.start, top + 2, cell.end, top + text_line - 2, color)
    }
  }
}

table base_of(letter: u8) -> Base {
  'A' or 'a' => :a
  'C' or 'c' => :c
  'G' or 'g' => :g
  'T' or 't' => :t
  else       => :n
}

// Paints the runs on one line, copies that down, and then adds what differs from line to line.
fn Painter.band(self, edit picture: Picture, runs: [Run], top: Int, height: Int) {
  for run in runs {
    picture.fill(run.left, top, run.right, top + 1, @color_of(run))
  }

  picture.repeat_line(top, top + height)

  for run in runs {
    if run.right - run.left < narrowest_line or height < 3 { continue }
    match @ranking.get(run.rank else continue).change {
      :gap(_) => {
        picture.fill(run.left, top, run.right, top + height, @style.colors.background)
        inset = (height - 1) / 2 - height / 8
        picture.fill(run.left, top + inset, run.right, top + height - inset, @color_of(run))
      }
      :mismatch(base) if @has_room_for_letters(height) => {
        cell = Range { start: run.left, end: run.right }
        write_base(edit picture, base, cell, top, height, @style.colors.background)
      }
      else => {}
    }
  }
}

fn Painter.letters_share_pixels(self) -> Bool { @scale.letter_count() > @scale.width }

fn Painter.has_room_for_letters(self, height: Int) -> Bool {
  @scale.width / @scale.letter_count() - @scale.slot > glyph_width and height >= glyph_height + 2
}

fn write_base(edit picture: Picture, base: Base, cell: Range, top: Int, height: Int, color: Color) {
  left = (cell.start + cell.end - glyph_width) / 2
  picture.write(left, top + (height - glyph_height) / 2, ["ACGTN"[Int(base)]], color)
}

fn Painter.color_of(self, run: Run) -> Color {
  rank = run.rank else return @style.colors.matching
  color = @style.colors.of(@ranking.get(rank).change)
  if not @letters_share_pixels() { return color }
  depth = @view.depths[run.left].mean_rounded_up()
  blend(color, @style.colors.matching, strength(@ranking.get(rank).support, depth))
}

// How much of its color a mark gets when letters share pixels, in percent. Otherwise stray errors
// would fill a wide window, and hide the differences that recur. One in a single read is faint, and
// one in about a third of the reads is solid. The root lifts a rare variant above the errors.
fn strength(support: Int, depth: Int) -> Int {
  // However deep the pixel is, a difference that recurs never looks like a lone error.
  claim if support <= 1 { result == 15 } else { 30 <= result <= 100 }

  if support <= 1 { return 15 }
  30 + min((3 * (support - 2) * 70 * 70 / max(depth, 1)).isqrt(), 70)
}

fn Colors.of(self, change: Change) -> Color {
  match change {
    :mismatch(base) => @bases[Int(base)]
    :gap(_) => @gap
    :insertion(_) => @insertion
  }
}
