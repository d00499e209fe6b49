// Paints what's around the reads: the ruler, the depth graph, the reference, a sort's mark, and a
// footer that says how many reads were left out and where they're sorted.

part of paint

// How far a label is from the side of the picture.
const label_margin = 2

// The ruler, and under it the depth graph's label.
fn Painter.ruler(self, edit band: [Color]) {
  color = @style.colors.text
  band.fill(@style.colors.background)
  band.chunk(ruler_height - 2, @scale.width).fill(color)

  room = text_width(@scale.end.with_commas()) + 40
  step = round_step((room * @scale.letter_count()).ceil_div(@scale.width))
  for position in @scale.start.round_up(step)..@scale.end by step {
    cell = @cell_of(position)
    middle = (cell.start + cell.end - 1) / 2
    @fill(edit band, Range { start: middle, end: middle + 1 }, text_line, ruler_height - 2, color)

    label = position.with_commas()
    left = middle - text_width(label) / 2
    if 0 <= left <= @scale.width - text_width(label) { @write(edit band, left, 2, label) }
  }

  _ = @write_count(edit band, ruler_height + 2, "DEPTH ", @peak, "")
}

// The smallest of 1, 2, 5, 10, 20 and so on that's at least this large.
fn round_step(least: Int) -> Int {
  var power = 1
  while 5 * power < least { power *= 10 }
  if power >= least { power } else if 2 * power >= least { 2 * power } else { 5 * power }
}

// Each column is darkest up to its lowest depth, paler up to its mean, and palest up to its
// highest. Over that, the summary's difference is a bar as tall as its support.
simd fn Painter.graph(self, edit band: [Color]) {
  colors = @style.colors
  if @peak == 0 { return band.fill(colors.background) }

  width = @scale.width
  var highests = List.filled(width, u32(0)), means = List.filled(width, u32(0))
  var lowests = List.filled(width, u32(0)), supports = List.filled(width, u32(0))
  var support_colors = List.filled(width, Color(0))
  for x, depth in @scene.depths {
    (highests[x], means[x]) = (@height_of(depth.highest), @height_of(depth.mean_rounded_up()))
    lowests[x] = @height_of(depth.lowest)
    if @scene.summary.winners[x] < matching {
      support = @scene.differences.support(@scene.summary.winners[x])

      // An insertion at the end of its reads can have more support than the next letter has depth,
      // and the graph mustn't show more reads than there are.
      supports[x] = @height_of(min(support, depth.highest))
      support_colors[x] = @palette[@kind_at(@scene.summary, x)][100]
    }
  }

  pale = blend(colors.depth, colors.background, 65)
  palest = blend(colors.depth, colors.background, 30)
  for y in 0..@style.graph_height {
    level = u32(@style.graph_height - y)
    edit pixels = band.chunk(y, width)
    for x in 0..width {
      var color = if level <= highests[x] { palest } else { colors.background }
      color = if level <= means[x] { pale } else { color }
      color = if level <= lowests[x] { colors.depth } else { color }
      pixels[x] = if level <= supports[x] { support_colors[x] } else { color }
    }
  }
}

// Heights are rounded up, so that one read shows beside a million.
fn Painter.height_of(self, count: Int) -> u32 { u32((count * @style.graph_height).ceil_div(@peak)) }

fn Painter.reference(self, edit band: [Color], reference: Reference) {
  band.fill(@style.colors.background)
  start = max(Int(reference.start), @scale.start)
  end = min(reference.start + reference.letters.size, @scale.end)
  if start >= end { return }
  if @letters_share_pixels() {
    columns = Range { start: @cell_of(start).start, end: @cell_of(end - 1).end }
    return @fill(edit band, columns, 4, text_line - 4, @style.colors.text)
  }

  has_room = @has_room_for_letters(text_line)
  for position in start..end {
    base = base_of(reference.letters[position - reference.start])
    color = @style.colors.bases[Int(base)]
    if has_room {
      @write_base(edit band, Int(base), @cell_of(position), text_line, color)
    } else {
      @fill(edit band, @cell_of(position), 2, 3, color)
    }
  }

  if not has_room {
    picture.repeat_line(edit band[2 * @scale.width..(text_line - 2) * @scale.width], @scale.width)
  }
}

table base_of(letter: u8) -> Base {
  'A' or 'a' => :a
  'C' or 'c' => :c
  'G' or 'g' => :g
  'T' or 't' => :t
  else       => :n
}

// The columns of a letter in the window, without the slot for an insertion.
fn Painter.cell_of(self, position: Int) -> Range {
  columns = @scale.columns_of(position)
  Range { start: columns.start + @scale.slot, end: columns.end }
}

// Marks the letter that the stack is sorted at, in the margin under the reference.
fn Painter.sort_mark(self, edit band: [Color]) {
  if @scene.sorted_at is some(position) and @scale.start <= position < @scale.end {
    @fill(edit band, @scale.columns_of(position), text_line, text_line + margin, @style.colors.text)
  }
}

fn Painter.footer(self, edit band: [Color]) {
  band.fill(@style.colors.background)
  count = @scene.left_out
  words = if count == 1 { " MORE READ" } else { " MORE READS" }
  first_free = if count > 0 { @write_count(edit band, 2, "", count, words) } else { 0 }

  position = @scene.sorted_at else return
  label = "SORTED AT {position.with_commas()}"
  left = @scale.width - label_margin - text_width(label)
  if left >= first_free { @write(edit band, left, 2, label) }
}

fn Painter.write(self, edit band: [Color], left: Int, top: Int, text: Str) {
  picture.write(edit band, @scale.width, left, top, text, @style.colors.text)
}

// Writes a count at the left, with its words if there's room for them, or not at all if there's
// none for its digits. Returns the first column where other text could begin, after a space.
fn Painter.write_count(
  self,
  edit band: [Color],
  top: Int,
  before: Str,
  count: Int,
  after: Str,
) -> Int {
  digits = count.with_commas()
  for text in [before + digits + after, digits] {
    if label_margin + text_width(text) <= @scale.width {
      @write(edit band, label_margin, top, text)
      return label_margin + (text.size + 1) * (glyph_width + 1)
    }
  }

  0
}
