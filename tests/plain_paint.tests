// A slow and obvious painter, which draws the plain version's view a rectangle at a time. It never
// calls the real one.

import pileup { Base, Change, Color, Depth, Difference, Reference, Run, Style, View, Window }
import ./plain
import ./samples { Read }

const text_line = glyph_height + 4
const ruler_height = text_line + 5
const summary_height = 9
const margin = 3

const narrowest_line = 4

type Range { start: Int, end: Int }

type Painter {
  sample: List<Read>,
  view: View,
  ranked: List<Difference>,
  window: Window,
  style: Style,
}

pub fn pixels(sample: [Read], window: Window, reference: Reference, style: Style) -> List<Color> {
  view = plain.view(sample, window, 2)
  painter = Painter { sample, view, ranked: plain.differences(sample), window, style }
  footer_top = style.row_top(view.rows.size)
  var picture = Canvas {
    lines: List.filled(footer_top + text_line, List.filled(window.width, style.colors.background)),
  }

  painter.ruler(edit picture)
  painter.graph(edit picture)
  painter.band(edit picture, view.summary, style.summary_top(), summary_height)
  painter.reference(edit picture, reference)

  read_height = if style.row_height >= 3 { style.row_height - 1 } else { style.row_height }
  for row, runs in view.rows {
    painter.band(edit picture, runs, style.row_top(row), read_height)
  }

  if view.left_out > 0 {
    label = "{view.left_out.with_commas()} MORE {if view.left_out == 1 { "READ" } else { "READS" }}"
    painter.label(edit picture, footer_top + 2, label, view.left_out)
  }

  if window.sort is some(sort) { painter.sort(edit picture, sort.position, footer_top) }
  picture.lines.flatten()
}

fn Painter.sort(self, edit picture: Canvas, position: Int, footer_top: Int) {
  (color, stack_top) = (@style.colors.text, @style.row_top(0))
  for x, depth in @view.depths {
    if depth.start <= position < depth.end {
      picture.fill(x, stack_top - 3, x + 1, stack_top, color)
    }
  }

  // A space leaves seven blank columns between two words.
  label = "SORTED AT {position.with_commas()}"
  left = @window.width - 2 - text_width(label)
  is_clear = picture.lines[footer_top..].all(line => not line[max(left - 7, 0)..].has(color))
  if left >= 0 and is_clear { picture.write(left, footer_top + 2, label, color) }
}

// A bottom line with just this text, in the default colors.
pub fn footer_with(text: Str, left: Int, width: Int) -> List<Color> {
  colors = Style {}.colors
  var picture = Canvas { lines: List.filled(text_line, List.filled(width, colors.background)) }
  picture.write(left, 2, text, colors.text)
  picture.lines.flatten()
}

fn Painter.label(self, edit picture: Canvas, top: Int, label: Str, count: Int) {
  if 2 + text_width(label) <= @window.width {
    picture.write(2, top, label, @style.colors.text)
  } else if 2 + text_width(count.with_commas()) <= @window.width {
    picture.write(2, top, count.with_commas(), @style.colors.text)
  }
}

fn Painter.ruler(self, edit picture: Canvas) {
  color = @style.colors.text
  picture.fill(0, ruler_height - 2, @window.width, ruler_height - 1, color)

  room = text_width(@window.end.with_commas()) + 40
  step = round_step((room * (@window.end - @window.start)).ceil_div(@window.width))
  for position in @window.start.round_up(step)..@window.end by step {
    cell = @cell_of(position)
    middle = (cell.start + cell.end - 1) / 2
    picture.fill(middle, text_line, middle + 1, ruler_height - 2, color)

    label = position.with_commas()
    left = middle - text_width(label) / 2
    if 0 <= left <= @window.width - text_width(label) { picture.write(left, 2, label, color) }
  }
}

fn round_step(least: Int) -> Int {
  var power = 1
  while 5 * power < least { power *= 10 }
  if power >= least { power } else if 2 * power >= least { 2 * power } else { 5 * power }
}

fn Painter.cell_of(self, position: Int) -> Range {
  (left, right) = plain.columns_of(@window, position)
  Range { start: left + @slot(), end: right }
}

fn Painter.slot(self) -> Int { @window.width / (@window.end - @window.start) / 4 }

fn Painter.graph(self, edit picture: Canvas) {
  colors = @style.colors
  peak = @view.depths.max_by(depth => depth.highest)?.highest else 0
  @label(edit picture, ruler_height + 2, "DEPTH {peak.with_commas()}", peak)
  if peak == 0 { return }

  pale = blend(colors.depth, colors.background, 65)
  palest = blend(colors.depth, colors.background, 30)
  for x, depth in @view.depths {
    @bar(edit picture, x, depth.highest, peak, palest)
    @bar(edit picture, x, mean(depth), peak, pale)
    @bar(edit picture, x, depth.lowest, peak, colors.depth)
  }

  for run in @view.summary {
    rank = run.rank else continue
    color = @ink(@ranked[rank].change)
    for x in run.left..run.right {
      @bar(edit picture, x, min(@ranked[rank].support, @view.depths[x].highest), peak, color)
    }
  }
}

fn Painter.bar(self, edit picture: Canvas, x: Int, count: Int, peak: Int, color: Color) {
  bottom = @style.graph_top() + @style.graph_height
  picture.fill(x, bottom - (count * @style.graph_height).ceil_div(peak), x + 1, bottom, color)
}

fn Painter.reference(self, edit picture: Canvas, reference: Reference) {
  top = @style.summary_top() + summary_height + margin
  start = max(Int(reference.start), @window.start)
  end = min(reference.start + reference.letters.size, @window.end)
  if start >= end { return }
  if @letters_share_pixels() {
    right = @cell_of(end - 1).end
    picture.fill(@cell_of(start).start, top + 4, right, top + text_line - 4, @style.colors.text)
    return
  }

  for position in start..end {
    base = base_of(reference.letters[position - reference.start])
    color = @ink(:mismatch(base))
    cell = @cell_of(position)
    if @has_room_for_letters(text_line) {
      write_base(edit picture, base, cell, top, text_line, color)
    } else {
      picture.fill(cell.start, top + 2, cell.end, top + text_line - 2, color)
    }
  }
}

table base_of(letter: u8) -> Base {
  'A' or 'a' => :a
  'C' or 'c' => :c
  'G' or 'g' => :g
  'T' or 't' => :t
  else       => :n
}

fn Painter.band(self, edit picture: Canvas, runs: [Run], top: Int, height: Int) {
  for run in runs {
    picture.fill(run.left, top, run.right, top + height, @color_of(run))
  }

  for run in runs {
    if run.right - run.left < narrowest_line or height < 3 { continue }
    match @ranked[run.rank else continue].change {
      :gap(_) => {
        picture.fill(run.left, top, run.right, top + height, @style.colors.background)
        inset = (height - 1) / 2 - height / 8
        picture.fill(run.left, top + inset, run.right, top + height - inset, @color_of(run))
      }
      :mismatch(base) if @has_room_for_letters(height) => {
        cell = Range { start: run.left, end: run.right }
        write_base(edit picture, base, cell, top, height, @style.colors.background)
      }
      else => {}
    }
  }

  for x in 0..@window.width {
    if is_marked(runs, @ranked, @window, x) {
      picture.fill(x, top, x + 1, top + height, @style.colors.insertion)
    }
  }
}

// Zoomed out, a column is marked if an insertion of 50 letters or more shows within two columns of
// it, unless more reads have what it shows itself.
pub fn is_marked(runs: [Run], ranked: [Difference], window: Window, x: Int) -> Bool {
  if window.end - window.start <= window.width { return false }
  own_rank = runs.first_where(run => run.left <= x < run.right)?.rank
  own_support = if own_rank is some(rank) { ranked[rank].support } else { 0 }
  runs.any(run => {
    Difference { change, support, .. } = ranked[run.rank else return false]
    change is :insertion(letters)
      and letters.size >= 50
      and (x - run.left).abs() <= 2
      and support >= own_support
  })
}

fn Painter.letters_share_pixels(self) -> Bool { (@window.end - @window.start) > @window.width }

fn Painter.has_room_for_letters(self, height: Int) -> Bool {
  @window.width / (@window.end - @window.start) - @slot() > glyph_width
    and height >= glyph_height + 2
}

fn write_base(edit picture: Canvas, base: Base, cell: Range, top: Int, height: Int, color: Color) {
  left = (cell.start + cell.end - glyph_width) / 2
  picture.write(left, top + (height - glyph_height) / 2, ["ACGTN"[Int(base)]], color)
}

fn Painter.color_of(self, run: Run) -> Color {
  rank = run.rank else return @style.colors.matching
  color = @ink(@ranked[rank].change)
  if not @letters_share_pixels() { return color }
  Difference { position, change, support } = @ranked[rank]
  before = if change is :insertion(_) { @depth_at(position - 1) } else { 0 }
  blend(color, @style.colors.matching, boldness(support, max(before, @depth_at(position))))
}

fn Painter.depth_at(self, position: Int) -> Int {
  @sample.count(each => each.start <= position < each.end)
}

fn boldness(support: Int, depth: Int) -> Int {
  if support <= 1 { return 15 }
  30 + min((3 * (support - 2) * 70 * 70 / depth).isqrt(), 70)
}

fn Painter.ink(self, change: Change) -> Color {
  match change {
    :mismatch(base) => @style.colors.bases[Int(base)]
    :gap(_) => @style.colors.gap
    :insertion(_) => @style.colors.insertion
  }
}

fn mean(depth: Depth) -> Int { Int(depth.total).ceil_div(depth.end - depth.start) }

type Canvas { lines: List<List<Color>> }

fn Canvas.fill(edit self, left: Int, top: Int, right: Int, bottom: Int, color: Color) {
  for y in top..bottom { @lines[y][left..right].fill(color) }
}

fn Canvas.write(edit self, left: Int, top: Int, text: [u8], color: Color) {
  for at, symbol in text {
    for y, bits in glyph(symbol) {
      for x in 0..glyph_width {
        edit pixel = @lines[top + y][left + at * (glyph_width + 1) + x]
        if (bits & (0b10000 >> x)) != 0 { pixel = color }
      }
    }
  }
}

fn blend(color: Color, base: Color, percent: Int) -> Color {
  require 0 <= percent <= 100

  var mixed = 0
  for shift in [0, 8, 16] {
    sum = Int((color >> shift) & 0xff) * percent + Int((base >> shift) & 0xff) * (100 - percent)
    mixed |= (sum / 100) << shift
  }

  u32(mixed)
}

const glyph_width = 5
const glyph_height = 7

fn text_width(text: Str) -> Int { text.size * (glyph_width + 1) - 1 }

table glyph(symbol: u8) -> [u8; 7] {
  ' '  => [0b00000, 0b00000, 0b00000, 0b00000, 0b00000, 0b00000, 0b00000]
  ','  => [0b00000, 0b00000, 0b00000, 0b00000, 0b00100, 0b00100, 0b01000]
  '0'  => [0b01110, 0b10001, 0b10011, 0b10101, 0b11001, 0b10001, 0b01110]
  '1'  => [0b00100, 0b01100, 0b00100, 0b00100, 0b00100, 0b00100, 0b01110]
  '2'  => [0b01110, 0b10001, 0b00001, 0b00010, 0b00100, 0b01000, 0b11111]
  '3'  => [0b11110, 0b00001, 0b00001, 0b01110, 0b00001, 0b00001, 0b11110]
  '4'  => [0b00010, 0b00110, 0b01010, 0b10010, 0b11111, 0b00010, 0b00010]
  '5'  => [0b11111, 0b10000, 0b11110, 0b00001, 0b00001, 0b10001, 0b01110]
  '6'  => [0b00110, 0b01000, 0b10000, 0b11110, 0b10001, 0b10001, 0b01110]
  '7'  => [0b11111, 0b00001, 0b00010, 0b00100, 0b01000, 0b01000, 0b01000]
  '8'  => [0b01110, 0b10001, 0b10001, 0b01110, 0b10001, 0b10001, 0b01110]
  '9'  => [0b01110, 0b10001, 0b10001, 0b01111, 0b00001, 0b00010, 0b01100]
  'A'  => [0b01110, 0b10001, 0b10001, 0b11111, 0b10001, 0b10001, 0b10001]
  'C'  => [0b01110, 0b10001, 0b10000, 0b10000, 0b10000, 0b10001, 0b01110]
  'D'  => [0b11110, 0b10001, 0b10001, 0b10001, 0b10001, 0b10001, 0b11110]
  'E'  => [0b11111, 0b10000, 0b10000, 0b11110, 0b10000, 0b10000, 0b11111]
  'G'  => [0b01110, 0b10001, 0b10000, 0b10111, 0b10001, 0b10001, 0b01111]
  'H'  => [0b10001, 0b10001, 0b10001, 0b11111, 0b10001, 0b10001, 0b10001]
  'M'  => [0b10001, 0b11011, 0b10101, 0b10101, 0b10001, 0b10001, 0b10001]
  'N'  => [0b10001, 0b11001, 0b11001, 0b10101, 0b10011, 0b10011, 0b10001]
  'O'  => [0b01110, 0b10001, 0b10001, 0b10001, 0b10001, 0b10001, 0b01110]
  'P'  => [0b11110, 0b10001, 0b10001, 0b11110, 0b10000, 0b10000, 0b10000]
  'R'  => [0b11110, 0b10001, 0b10001, 0b11110, 0b10100, 0b10010, 0b10001]
  'S'  => [0b01111, 0b10000, 0b10000, 0b01110, 0b00001, 0b00001, 0b11110]
  'T'  => [0b11111, 0b00100, 0b00100, 0b00100, 0b00100, 0b00100, 0b00100]
  else => [0b11111, 0b10001, 0b10001, 0b10001, 0b10001, 0b10001, 0b11111]
}
