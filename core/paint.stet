// Paints a view. From the top, there's a ruler, the depth graph, the summary of differences, the
// reference, the stack, and a line that says how many reads were left out and where it's sorted.
//
// Each of those, and each row, is a band of lines that one core works out and paints.

part proofs/paint

import masks
import parallel
import ./census { support_of }
import ./cover { Cover }
import ./depth { Depth }
import ./differences { Differences, is_in_line, is_boldness }
import ./picture {
  Color, Picture, Rectangle, blend, glyph_height, glyph_width, has_column, is_mix, text_width,
}
import ./reads { Base, Change, gap_kind, is_insertion, kind_count, long_insertion_kind }
import ./stored { Span, StoredEdit }
import ./track { blank, matching }
import ./view { Line, is_shown }
import ./window { Range, Scale }

const text_line = glyph_height + 4
const ruler_height = text_line + 5
const summary_height = 9
const margin = 3

// How far a label is from the side of the picture.
const label_margin = 2

// Narrower than this, a gap is drawn solid, since a thin line would be too small to see.
const narrowest_line = 4

// How much of its color a difference in one read gets once letters share pixels. Otherwise stray
// errors would fill a wide window, and hide the differences that recur.
const lone_percent = 15

// How many columns a long insertion's mark has on each side of its own.
const mark_reach = 2

// The reference's letters from `start` on, in either case. It can be just the part that's on show.
pub data Reference { letters: [u8], start: u32 = 0 }

pub data Colors {
  // In the order of Base: A, C, G, T and N.
  bases: [Color; 5] = [0x16a34a, 0x2563eb, 0xe08600, 0xdc2626, 0x64748b],
  gap: Color = 0x111827,
  insertion: Color = 0x9333ea,
  matching: Color = 0xd5d9df,
  depth: Color = 0x8b95a5,
  text: Color = 0x374151,
  background: Color = 0xffffff,
}

// Heights are in pixels. A row of three or more leaves its last line blank.
pub data Style {
  row_height: u16 where it > 0 = 10,
  graph_height: u16 where it > 0 = 60,
  colors: Colors = Colors {},
}

// Where the depth graph's first line of pixels is.
pub fn Style.graph_top(self) -> Int { ruler_height + text_line }

// Where the summary's first line of pixels is.
pub fn Style.summary_top(self) -> Int { @graph_top() + @graph_height + margin }

fn Style.reference_top(self) -> Int { @summary_top() + summary_height + margin }

// Where a row's first line of pixels is, counting from 0 at the first row that's shown.
pub fn Style.row_top(self, row: Int) -> Int {
  @reference_top() + text_line + margin + row * @row_height
}

// The height of a picture whose stack has this many rows.
internal fn Style.picture_height(self, row_count: Int) -> Int { @row_top(row_count) + text_line }

// What to paint. `shown` is the rows in the stack, from the top.
internal data Scene {
  cover: read Cover,
  differences: read Differences,
  scale: Scale,
  shown: List<Int>,
  sorted_at: Int?,
  depths: List<Depth>,
  summary: Line,
  left_out: Int,
}

// The pixel has the color of the column's winner. Once letters share pixels, a difference in one
// read has 15% of its color, and one in more reads has what its share of them calls for.
internal spec fn is_painted(
  differences: Differences,
  colors: Colors,
  scale: Scale,
  winner: u32,
  pixel: Color,
) -> Bool {
  opaque

  tally = differences.ranking.tallies.get(winner)
    else return pixel == if winner == blank { colors.background } else { colors.matching }
  change = differences.changes.get(tally.change_number) else return false
  color = color_for(colors, change)
  if scale.letter_count() <= scale.width { return pixel == color }
  if tally.support == 1 { return is_mix(pixel, color, colors.matching, 15) }
  any percent in 30..101 {
    is_boldness(differences.reads, tally, change, percent)
      and is_mix(pixel, color, colors.matching, percent)
  }
}

spec fn color_for(colors: Colors, change: Change) -> Color {
  match change {
    :mismatch(base) => colors.bases[Int(base)]
    :gap(_) => colors.gap
    :insertion(_) => colors.insertion
  }
}

// The winner is an insertion of 50 letters or more.
spec fn is_long(differences: Differences, winner: u32) -> Bool {
  tally = differences.ranking.tallies.get(winner) else return false
  differences.changes.get(tally.change_number) is some(:insertion(letters)) and letters.size >= 50
}

spec fn support_for(differences: Differences, winner: u32) -> Int {
  differences.ranking.tallies.get(winner)?.support else 0
}

// A long insertion has won the column `own`, at most two from `x`, and what has won `x` has no more
// support.
spec fn is_in_mark(differences: Differences, winners: [u32], own: Int, x: Int) -> Bool {
  0 <= own < winners.size
    and 0 <= x < winners.size
    and own - 2 <= x <= own + 2
    and is_long(differences, winners[own])
    and support_for(differences, winners[x]) <= support_for(differences, winners[own])
}

// Once letters share pixels, one in a long insertion's mark has all of the color for insertions.
// Any other has its own winner's color.
spec fn is_pixel(
  differences: Differences,
  colors: Colors,
  scale: Scale,
  winners: [u32],
  x: Int,
  pixel: Color,
) -> Bool {
  is_marked = any own in 0..scale.width { is_in_mark(differences, winners, own, x) }
  if is_marked and scale.letter_count() > scale.width { return pixel == colors.insertion }
  0 <= x < winners.size and is_painted(differences, colors, scale, winners[x], pixel)
}

// The line of pixels that begins at `at` shows a row, or the summary if that's none.
internal spec fn is_line_painted(
  differences: Differences,
  reads: [Span],
  row: Int?,
  colors: Colors,
  scale: Scale,
  pixels: [Color],
  at: Int,
) -> Bool {
  0 <= at <= pixels.size - scale.width and any winners: List<u32> {
    are_shown(differences, reads, row, scale, winners) and every x in 0..scale.width {
      is_pixel(differences, colors, scale, winners, x, pixels[at + x])
    }
  }
}

spec fn are_shown(
  differences: Differences,
  reads: [Span],
  row: Int?,
  scale: Scale,
  winners: [u32],
) -> Bool {
  opaque

  winners.size >= scale.width and every x in 0..scale.width {
    is_shown(differences.ranking, reads, row, scale, x, winners[x])
  }
}

// Nothing is painted over by a difference that fewer reads have. Wherever one of a line's edits is
// drawn, the pixel has the color of a difference with at least as much support, which shows either
// there or, if it's a long insertion, at most two columns away.
pub proof fn nothing_is_painted_over_by_fewer_reads(
  differences: Differences,
  reads: [Span],
  row: Int?,
  colors: Colors,
  scale: Scale,
  pixels: [Color],
  at: Int,
  each: StoredEdit,
  x: Int,
) {
  spec ranking = differences.ranking

  require is_line_painted(differences, reads, row, colors, scale, pixels, at)
  require ranking.edits.has(each), is_in_line(each, ranking.placed, row)
  require 0 <= x < scale.width, ranking.is_drawn(scale, each, x)

  claim any near in 0..scale.width {
    any winner: u32 {
      is_shown(ranking, reads, row, scale, near, winner)
        and support_for(differences, winner)
          >= support_of(ranking.edits, each.position, each.change_number)
        and ((near == x and is_painted(differences, colors, scale, winner, pixels[at + x]))
          or ((near - x).abs() <= 2
            and is_long(differences, winner)
            and pixels[at + x] == colors.insertion))
    }
  }
}

// The middle line of the summary shows it, and so does that of each row in `shown`. A gap is only a
// thin line, so the others may have the background.
internal spec fn is_stack_painted(
  differences: Differences,
  reads: [Span],
  shown: [Int],
  style: Style,
  scale: Scale,
  pixels: [Color],
) -> Bool {
  is_line_painted(
    differences,
    reads,
    none,
    style.colors,
    scale,
    pixels,
    (style.summary_top() + summary_height / 2) * scale.width,
  )
    and every at, row in shown {
      spec y = style.row_top(0) + at * style.row_height + middle_of_row(style)
      is_line_painted(differences, reads, row, style.colors, scale, pixels, y * scale.width)
    }
}

spec fn middle_of_row(style: Style) -> Int { (style.row_height - Int(style.row_height >= 3)) / 2 }

// Letters are too narrow to have their names written over them.
internal spec fn is_unlettered(scale: Scale) -> Bool { scale.width / scale.letter_count() < 7 }

// Each kind of change at each boldness, from 0 to 100 percent.
type Palette = [[Color; 101]; kind_count]

type Painter {
  scene: read Scene,
  scale: Scale,
  style: Style,
  palette: Palette,
  // The highest depth in the window.
  peak: Int,
}
  claim every kind in 0..kind_count {
    every percent in 0..101 {
      is_mix(
        @palette[kind][percent],
        color_of_kind(@style.colors, kind),
        @style.colors.matching,
        percent,
      )
    }
  }

// The bands above the stack.
const header_bands = 4

internal fn paint(scene: Scene, reference: Reference, style: Style) -> Picture {
  proved require scene.cover.placed == scene.differences.ranking.placed
  proved require scene.summary.shows(scene.differences.ranking, [], none, scene.scale)
  claim result.width == scene.scale.width
  claim result.height == style.picture_height(scene.shown.size)
  claim if is_unlettered(scene.scale) {
    is_stack_painted(
      scene.differences, scene.cover.reads, scene.shown, style, scene.scale, result.pixels,
    )
  }

  painter = Painter.new(scene, style)
  (width, row_count) = (scene.scale.width, scene.shown.size)
  height = style.picture_height(row_count)
  bounds = band_bounds(style, width, row_count, height)

  // A list of zeros is the quickest to make, and every band paints all of its own pixels.
  var pixels = List.filled(bounds[bounds.size - 1], Color(0))
  parallel.parts(edit pixels, bounds, (index, edit band) => {
    invariant every done in 0..index {
      painter.has_band(done, pixels[bounds[done]..bounds[done + 1]])
    }

    painter.band(edit band, index, reference)
  })

  proof if is_unlettered(scene.scale) { bands_make_the_stack(painter, bounds, pixels) }
  Picture.new(width, height, pixels)
}

// Where each band's pixels begin, and then where the last one's end.
fn band_bounds(style: Style, width: Int, row_count: Int, height: Int) -> List<Int> {
  proved require width > 0,
    row_count >= 0,
    height >= style.row_top(0) + row_count * style.row_height
  claim are_bounds(result, style, width, row_count)

  var tops: List<Int> = [0, style.graph_top(), style.summary_top() - margin, style.reference_top()]
  for row in 0..row_count + 1 {
    invariant every done in 0..row {
      tops[header_bands + done] == style.row_top(0) + done * style.row_height
    }

    tops.push(style.row_top(row))
  }

  tops.push(height)
  bounds = tops.map(top => top * width)
  prove every at in 1..tops.size { 0 <= bounds[at - 1] <= bounds[at] }
  prove every later in 0..bounds.size {
    every earlier in 0..later { bounds[earlier] <= bounds[later] }
  }

  bounds
}

fn Painter.band(self, edit band: [Color], index: Int, reference: Reference) {
  proved require index >= 0, @scene.cover.placed == @scene.differences.ranking.placed
  proved require @scene.summary.shows(@scene.differences.ranking, [], none, @scale)
  claim @has_band(index, band)

  row = index - header_bands
  match index {
    0 => @ruler(edit band)
    1 => @graph(edit band)
    2 => @summary(edit band)
    3 => {
      @reference(edit band, reference)
      @sort_mark(edit band)
    }
    _ if row < @scene.shown.size => @row(edit band, row)
    else => @footer(edit band)
  }
}

simd fn Painter.new(scene: Scene, style: Style) -> Painter {
  claim identical(result.scene, scene) and result.scale == scene.scale and result.style == style

  var palette: Palette = [[0; 101]; kind_count], peak = 0
  for kind in 0..kind_count {
    color = style.colors.of(u8(kind))
    for percent in 0..101 {
      palette[kind][percent] = blend(color, style.colors.matching, percent)
    }
  }

  for depth in scene.depths { peak = max(peak, depth.highest) }
  Painter { scene, scale: scene.scale, style, palette, peak }
}

fn Painter.fill(self, edit band: [Color], columns: Range, top: Int, bottom: Int, color: Color) {
  area = Rectangle { left: columns.start, top, right: columns.end, bottom }
  picture.fill(edit band, @scale.width, area, color)
}

fn Painter.write(self, edit band: [Color], left: Int, top: Int, text: Str) {
  picture.write(edit band, @scale.width, left, top, text, @style.colors.text)
}

// Writes a count at the left, with its words if there's room for them, or not at all if there's
// none for its digits. Returns the first column where other text could begin, after a space.
fn Painter.write_count(
  self,
  edit band: [Color],
  top: Int,
  before: Str,
  count: Int,
  after: Str,
) -> Int {
  digits = count.with_commas()
  for text in [before + digits + after, digits] {
    if label_margin + text_width(text) <= @scale.width {
      @write(edit band, label_margin, top, text)
      return label_margin + (text.size + 1) * (glyph_width + 1)
    }
  }

  0
}

// The ruler, and under it the depth graph's label.
fn Painter.ruler(self, edit band: [Color]) {
  color = @style.colors.text
  band.fill(@style.colors.background)
  band.chunk(ruler_height - 2, @scale.width).fill(color)

  room = text_width(@scale.end.with_commas()) + 40
  step = round_step((room * @scale.letter_count()).ceil_div(@scale.width))
  for position in @scale.start.round_up(step)..@scale.end by step {
    cell = @cell_of(position)
    middle = (cell.start + cell.end - 1) / 2
    @fill(edit band, Range { start: middle, end: middle + 1 }, text_line, ruler_height - 2, color)

    label = position.with_commas()
    left = middle - text_width(label) / 2
    if 0 <= left <= @scale.width - text_width(label) { @write(edit band, left, 2, label) }
  }

  _ = @write_count(edit band, ruler_height + 2, "DEPTH ", @peak, "")
}

fn Painter.footer(self, edit band: [Color]) {
  band.fill(@style.colors.background)
  count = @scene.left_out
  words = if count == 1 { " MORE READ" } else { " MORE READS" }
  first_free = if count > 0 { @write_count(edit band, 2, "", count, words) } else { 0 }

  position = @scene.sorted_at else return
  label = "SORTED AT {position.with_commas()}"
  left = @scale.width - label_margin - text_width(label)
  if left >= first_free { @write(edit band, left, 2, label) }
}

// Marks the letter that the stack is sorted at, in the margin under the reference.
fn Painter.sort_mark(self, edit band: [Color]) {
  if @scene.sorted_at is some(position) and @scale.start <= position < @scale.end {
    @fill(edit band, @scale.columns_of(position), text_line, text_line + margin, @style.colors.text)
  }
}

// The smallest of 1, 2, 5, 10, 20 and so on that's at least this large.
fn round_step(least: Int) -> Int {
  var power = 1
  while 5 * power < least { power *= 10 }
  if power >= least { power } else if 2 * power >= least { 2 * power } else { 5 * power }
}

// The columns of a letter in the window, without the slot for an insertion.
fn Painter.cell_of(self, position: Int) -> Range {
  columns = @scale.columns_of(position)
  Range { start: columns.start + @scale.slot, end: columns.end }
}

// Each column is darkest up to its lowest depth, paler up to its mean, and palest up to its
// highest. Over that, the summary's difference is a bar as tall as its support.
simd fn Painter.graph(self, edit band: [Color]) {
  colors = @style.colors
  if @peak == 0 { return band.fill(colors.background) }

  width = @scale.width
  var highests = List.filled(width, u32(0)), means = List.filled(width, u32(0))
  var lowests = List.filled(width, u32(0)), supports = List.filled(width, u32(0))
  var support_colors = List.filled(width, Color(0))
  for x, depth in @scene.depths {
    (highests[x], means[x]) = (@height_of(depth.highest), @height_of(depth.mean_rounded_up()))
    lowests[x] = @height_of(depth.lowest)
    if @scene.summary.winners[x] < matching {
      support = @scene.differences.support(@scene.summary.winners[x])

      // An insertion at the end of its reads can have more support than the next letter has depth,
      // and the graph mustn't show more reads than there are.
      supports[x] = @height_of(min(support, depth.highest))
      support_colors[x] = @palette[@kind_at(@scene.summary, x)][100]
    }
  }

  pale = blend(colors.depth, colors.background, 65)
  palest = blend(colors.depth, colors.background, 30)
  for y in 0..@style.graph_height {
    level = u32(@style.graph_height - y)
    edit pixels = band.chunk(y, width)
    for x in 0..width {
      var color = if level <= highests[x] { palest } else { colors.background }
      color = if level <= means[x] { pale } else { color }
      color = if level <= lowests[x] { colors.depth } else { color }
      pixels[x] = if level <= supports[x] { support_colors[x] } else { color }
    }
  }
}

// Heights are rounded up, so that one read shows beside a million.
fn Painter.height_of(self, count: Int) -> u32 { u32((count * @style.graph_height).ceil_div(@peak)) }

// The kind of the difference that has won a column.
inline fn Painter.kind_at(self, line: Line, x: Int) -> u8 {
  @scene.differences.kind_of(line.winners[x], line.kinds[x])
}

fn Painter.reference(self, edit band: [Color], reference: Reference) {
  band.fill(@style.colors.background)
  start = max(Int(reference.start), @scale.start)
  end = min(reference.start + reference.letters.size, @scale.end)
  if start >= end { return }
  if @letters_share_pixels() {
    columns = Range { start: @cell_of(start).start, end: @cell_of(end - 1).end }
    return @fill(edit band, columns, 4, text_line - 4, @style.colors.text)
  }

  has_room = @has_room_for_letters(text_line)
  for position in start..end {
    base = base_of(reference.letters[position - reference.start])
    color = @style.colors.bases[Int(base)]
    if has_room {
      @write_base(edit band, Int(base), @cell_of(position), text_line, color)
    } else {
      @fill(edit band, @cell_of(position), 2, 3, color)
    }
  }

  if not has_room {
    picture.repeat_line(edit band[2 * @scale.width..(text_line - 2) * @scale.width], @scale.width)
  }
}

table base_of(letter: u8) -> Base {
  'A' or 'a' => :a
  'C' or 'c' => :c
  'G' or 'g' => :g
  'T' or 't' => :t
  else       => :n
}

fn Painter.summary(self, edit band: [Color]) {
  proved require @scene.summary.shows(@scene.differences.ranking, [], none, @scale)
  claim if is_unlettered(@scale) { @has_line(none, [], band, margin + summary_height / 2) }

  (top, bottom) = (margin * @scale.width, (margin + summary_height) * @scale.width)
  band[..top].fill(@style.colors.background)
  @line(edit band[top..bottom], @scene.summary, summary_height)
  band[bottom..].fill(@style.colors.background)
}

fn Painter.row(self, edit band: [Color], index: Int) {
  proved require @scene.cover.placed == @scene.differences.ranking.placed
  proved require 0 <= index < @scene.shown.size
  claim if is_unlettered(@scale) {
    @has_line(@scene.shown[index], @scene.cover.reads, band, middle_of_row(@style))
  }

  line = Line.of_row(@scene.shown[index], @scene.cover, @scene.differences, @scale)
  height = Int(if @style.row_height >= 3 { @style.row_height - 1 } else { @style.row_height })
  bottom = height * @scale.width
  @line(edit band[..bottom], line, height)
  band[bottom..].fill(@style.colors.background)
}

// Paints the colors on one line, copies that down, and then adds what differs from line to line.
simd fn Painter.line(self, edit band: [Color], line: Line, height: Int) {
  spec middle = height / 2 * @scale.width
  proved require height > 0,
    band.size == height * @scale.width,
    can_be_painted(@scene.differences, @scale, line)
  claim 0 <= middle <= band.size - @scale.width
  claim if is_unlettered(@scale) {
    every x in 0..@scale.width {
      is_pixel(@scene.differences, @style.colors, @scale, line.winners, x, band[middle + x])
    }
  }

  width = @scale.width
  @color_lone(edit band[..width], line)
  @color_recurring(edit band[..width], line)
  spec colored = band.first_items(width)
  picture.repeat_line(edit band, width)
  prove picture.has_line(band, height / 2, colored)

  if height >= 3 { @decorate_wide_runs(edit band, line, height) }

  // A pileup with no long insertion has no mark to miss.
  prove every own in 0..width {
    if is_long(@scene.differences, line.winners[own]) { @scene.differences.has_long_insertion }
  }

  // The marks go on last, so that they're solid over a gap's thin line.
  if @scene.differences.has_long_insertion and @letters_share_pixels() {
    columns = @marked_columns(line)
    spec unmarked = band
    picture.fill_columns(edit band, width, columns, @style.colors.insertion)
    prove picture.is_filled(unmarked, band, middle, width, columns, @style.colors.insertion)
  }
}

// The columns of the line's long insertions' marks. One that's in several marks may come more than
// once.
simd fn Painter.marked_columns(self, line: Line) -> List<u32> {
  proved require can_be_painted(@scene.differences, @scale, line)
  claim every x in 0..@scale.width {
    has_column(result, x)
      == any own in 0..@scale.width { is_in_mark(@scene.differences, line.winners, own, x) }
  }

  differences = @scene.differences
  var columns = List<u32>()
  recurring_count = u32(differences.recurring.size)
  for batch in 0..@scale.width.ceil_div(64) {
    invariant @has_marks(line, columns, 64 * batch, 0)

    first = 64 * batch
    (winners, kinds) = (line.winners[first..first + 64], line.kinds[first..first + 64])
    var maybe_long =
      masks.bitmask_x64(k => (winners[k] < recurring_count) | (kinds[k] == long_insertion_kind))
    while maybe_long != 0 {
      invariant @has_marks(line, columns, first + 64, maybe_long)

      own = first + masks.first_set_bit(maybe_long)
      maybe_long = masks.clear_first_set_bit(maybe_long)
      if own < @scale.width
          and line.winners[own] < matching
          and @kind_at(line, own) == long_insertion_kind {
        @add_mark(edit columns, line, own)
      }
    }
  }

  columns
}

// A mark skips any column whose difference has more support, since that one has won it.
fn Painter.add_mark(self, edit columns: List<u32>, line: Line, own: Int) {
  proved require can_be_painted(@scene.differences, @scale, line)
  proved require 0 <= own < @scale.width, is_long(@scene.differences, line.winners[own])
  claim every x in 0..@scale.width {
    has_column(columns, x)
      == (has_column(old columns, x) or is_in_mark(@scene.differences, line.winners, own, x))
  }

  support = @scene.differences.support(line.winners[own])
  for x in max(own - mark_reach, 0)..min(own + mark_reach + 1, @scale.width) {
    winner = line.winners[x]
    if winner >= matching or @scene.differences.support(winner) <= support { columns.push(u32(x)) }
  }
}

inline fn Painter.decorate_wide_runs(self, edit band: [Color], line: Line, height: Int) {
  proved require height >= 3

  spec middle = height / 2 * @scale.width
  claim if is_unlettered(@scale) {
    every at, pixel in band {
      not middle <= at < middle + @scale.width or pixel == (old band)[at]
    }
  }

  var right = 0
  for batch in 0..@scale.width.ceil_div(64) {
    first = 64 * batch
    winners = line.winners[first..first + 64 + narrowest_line]
    var maybe_wide = masks.bitmask_x64(
      k => (winners[k] < matching) & (winners[k] == winners[k + narrowest_line - 1])
    )
    while maybe_wide != 0 {
      left = first + masks.first_set_bit(maybe_wide)
      maybe_wide = masks.clear_first_set_bit(maybe_wide)
      if left < right { continue }
      right = line.end_of_run(left)
      if right - left >= narrowest_line {
        @decorate(edit band, Range { start: left, end: right }, height, @kind_at(line, left))
      }
    }
  }
}

// Colors every column as if its difference, if it has one, were in a single read.
inline fn Painter.color_lone(self, edit pixels: [Color], line: Line) {
  proved require pixels.size == @scale.width, can_be_painted(@scene.differences, @scale, line)
  claim every x, pixel in pixels {
    line.winners[x] < @scene.differences.recurring.size or @is_ink(line.winners[x], pixel)
  }

  percent = if @letters_share_pixels() { lone_percent } else { 100 }
  var inks = [Color(0); kind_count]
  for kind in 0..kind_count { inks[kind] = @palette[kind][percent] }

  (background, gray) = (@style.colors.background, @style.colors.matching)
  (winners, kinds) = (line.winners[..pixels.size], line.kinds[..pixels.size])
  for x in 0..pixels.size {
    plain = if winners[x] == blank { background } else { gray }
    pixels[x] = if winners[x] < matching { inks[kinds[x] & 7] } else { plain }
    proof if @scene.differences.recurring.size <= winners[x] < matching {
      palette_has_ink(self, winners[x], percent)
    }
  }
}

inline fn Painter.color_recurring(self, edit pixels: [Color], line: Line) {
  proved require every x, pixel in pixels {
    line.winners.get(x) is some(winner)
      and (winner < @scene.differences.recurring.size or @is_ink(winner, pixel))
  }

  claim every x, pixel in pixels { @is_ink(line.winners[x], pixel) }

  differences = @scene.differences
  (count, fades) = (u32(differences.recurring.size), @letters_share_pixels())
  for batch in 0..pixels.size.ceil_div(64) {
    invariant every x, pixel in pixels {
      (x >= 64 * batch and line.winners[x] < count) or @is_ink(line.winners[x], pixel)
    }

    first = 64 * batch
    winners = line.winners[first..first + 64]
    var found = masks.bitmask_x64(k => winners[k] < count)
    while found != 0 {
      invariant every k in 0..64 {
        if has_bit(found, k) { winners[k] < count }
      }

      invariant every other, pixel in pixels {
        has_bit(found, other - first)
          or (other >= first + 64 and line.winners[other] < count)
          or @is_ink(line.winners[other], pixel)
      }

      x = first + masks.first_set_bit(found)
      found = masks.clear_first_set_bit(found)
      differences.looks.prefetch(line.winners[x + 64])
      look = differences.looks[line.winners[x]]
      percent = if fades { Int(look.percent) } else { 100 }
      proof palette_has_ink(self, line.winners[x], percent)
      pixels[x] = @palette[look.kind][percent]
    }
  }
}

// A wide gap is a thin line, and a wide mismatch has its letter on it.
fn Painter.decorate(self, edit band: [Color], run: Range, height: Int, kind: u8) {
  proved require height >= 3

  spec middle = height / 2 * @scale.width
  claim if is_unlettered(@scale) {
    every at, pixel in band {
      not middle <= at < middle + @scale.width or pixel == (old band)[at]
    }
  }

  background = @style.colors.background
  if kind == gap_kind {
    inset = (height - 1) / 2 - height / 8
    @fill(edit band, run, 0, inset, background)
    @fill(edit band, run, height - inset, height, background)
  } else if not is_insertion(kind) and @has_room_for_letters(height) {
    @write_base(edit band, kind, run, height, background)
  }
}

fn Painter.letters_share_pixels(self) -> Bool { @scale.letter_count() > @scale.width }

fn Painter.has_room_for_letters(self, height: Int) -> Bool {
  @scale.width / @scale.letter_count() - @scale.slot > glyph_width and height >= glyph_height + 2
}

fn Painter.write_base(self, edit band: [Color], base: Int, cell: Range, height: Int, color: Color) {
  (left, top) = ((cell.start + cell.end - glyph_width) / 2, (height - glyph_height) / 2)
  picture.write(edit band, @scale.width, left, top, ["ACGTN"[base]], color)
}

fn Colors.of(self, kind: u8) -> Color {
  if kind == gap_kind { @gap } else if is_insertion(kind) { @insertion } else { @bases[kind] }
}
