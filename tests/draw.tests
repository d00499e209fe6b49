import pileup { Base, Change, Color, Colors, Edit, Picture, Reference, Style, Window }
import ./pictures {
  RowHeight, black, colors, columns_with, draw, footer_of, pale_red, ruler_of, white,
}
import ./plain
import ./plain_paint
import ./samples {
  Read, at, deep_reads, deep_window, pileup_of, random_reads, random_window, read_with,
}

fn color_of(change: Change) -> Color {
  match change {
    :mismatch(base) => colors.bases[Int(base)]
    :gap(_) => colors.gap
    :insertion(_) => colors.insertion
  }
}

// How far apart two colors are.
fn distance(a: Color, b: Color) -> Int {
  [0, 8, 16].sum(shift => (Int((a >> shift) & 0xff) - Int((b >> shift) & 0xff)).abs())
}

// A picture of reads from 0 to 9 that has no room for any of their rows.
fn all_left_out(read_count: Size, width: Int) -> Picture {
  sample = List.filled(read_count, Read { start: 0, end: 9 })
  draw(sample, Window { start: 0, end: 9, width, rows: 0 })
}

// The first column that's to the right of all the text in these lines.
fn end_of_text(pixels: [Color], width: Int) -> Int {
  pixels.chunks(width)
      .filter_map(line => line.find_last_where(color => color == colors.text))
      .map(x => x + 1)
      .max()
    else 0
}

test "each row's pixels show what the plain version says" (seed: u32, row_height: RowHeight) {
  sample = random_reads(seed, most: 40)
  window = random_window(seed, sample)
  style = Style { row_height, graph_height: 5 }
  picture = draw(sample, window, style)
  ranked = plain.differences(sample)
  for row, runs in plain.view(sample, window, 2).rows {
    // A gap's line is at the middle, and a letter is written over no more than part of a column.
    top = style.row_top(row)
    for x in 0..window.width {
      column = List.filled_by(row_height, y => picture.line(top + y)[x])
      shown = column.filter(color => color != colors.background)
      expect shown.all(color => color == shown[0])
      if plain_paint.is_marked(runs, ranked, window, x) {
        expect shown[0] == colors.insertion
        continue
      }

      run = runs.first_where(each => each.left <= x < each.right) else {
        expect shown.is_empty()
        continue
      }

      match run.rank {
        none => expect shown[0] == colors.matching
        some(rank) if window.end - window.start <= window.width => {
          expect shown[0] == color_of(ranked[rank].change)
        }
        some(rank) => {
          full = color_of(ranked[rank].change)
          expect shown[0] != colors.matching
          expect distance(colors.matching, shown[0]) + distance(shown[0], full)
            == distance(colors.matching, full)
        }
      }
    }
  }
}

test "each column of the graph is as tall as its highest depth" (seed: u32) {
  sample = random_reads(seed, most: 40)
  window = random_window(seed, sample)
  depths = plain.depths(sample, window)

  // With one line of pixels for each read, the picture can be read exactly.
  style = Style { graph_height: u16(max(depths.map(depth => depth.highest).max() else 0, 1)) }
  picture = draw(sample, window, style)
  for x, depth in depths {
    column = List.filled_by(style.graph_height, y => picture.line(style.graph_top() + y)[x])
    expect column.count(color => color != colors.background) == depth.highest
  }
}

test "zoomed out, a variant is solid and an error is faint, even in reads with no row" {
  var sample = List.filled(30, Read { start: 0, end: 1000 })
  sample[9].edits.push(Edit { position: 50, change: :mismatch(:t) })
  for edit each in sample[15..] {
    each.edits.push(Edit { position: 950, change: :mismatch(:t) })
  }

  picture = draw(sample, Window { start: 0, end: 1000, width: 10, rows: 2 })
  summary = picture.line(Style {}.summary_top())
  expect summary[9] == color_of(:mismatch(:t)) and summary[5] == colors.background
  expect 0 < distance(summary[0], colors.matching) < distance(summary[0], summary[9]) / 4

  // The variant's bar is half of the graph's 60 lines.
  expect picture.line(Style {}.graph_top() + 29)[9] == colors.depth
  expect picture.line(Style {}.graph_top() + 30)[9] == summary[9]
}

test "a difference in two reads of thousands is still bolder than one in a single read" {
  var sample = List.filled(30_000, Read { start: 0, end: 4 })
  for index, position in [0, 3, 3] { sample[index].edits.push(Edit { position, change: :gap(1) }) }

  picture = draw(sample, Window { start: 0, end: 4, width: 2, rows: 0 })
  summary = picture.line(Style {}.summary_top())
  expect 2 * distance(summary[1], colors.matching) > 3 * distance(summary[0], colors.matching)
}

test "a difference in two reads has 30% of its color, even if those are all the reads there" {
  picture = draw(List.filled(2, read_with([at(505, :mismatch(:t))])))
  for top in [Style {}.summary_top(), Style {}.row_top(0), Style {}.row_top(1)] {
    for y in top..top + 9 { expect picture.line(y)[50] == pale_red }
  }
}

test "two narrow gaps that touch are each solid, where one gap as long as both is a thin line" {
  window = Window { start: 0, end: 20, width: 20 }
  two = [read_with([at(5, :gap(2)), at(7, :gap(3))], end: 20)]
  expect pileup_of(two).difference_count() == 2

  (solid, thin) = (draw(two, window), draw([read_with([at(5, :gap(5))], end: 20)], window))
  for offset in 0..9 {
    y = Style {}.row_top(0) + offset
    expect solid.line(y)[5..10] == [black; 5]
    expect thin.line(y)[5..10] == [if 3 <= offset <= 5 { black } else { white }; 5]
  }
}

// The summary's pixel, in a picture that's one pixel wide.
fn summary_pixel(sample: [Read], start: Int, end: Int) -> Color {
  draw(sample, Window { start, end, width: 1, rows: 0 }).line(Style {}.summary_top() + 4)[0]
}

test "an error in a deep target stays faint when the pixel takes in the empty letters around it" {
  var sample = List.filled(2000, Read { start: 500, end: 650 })
  for edit each in sample[..7] {
    each.edits.push(Edit { position: 510, change: :mismatch(:a) })
  }

  pixel = summary_pixel(sample, 0, 100_000)
  expect distance(pixel, colors.matching) < distance(pixel, color_of(:mismatch(:a)))
}

test "a variant in all of its reads stays solid when it shares a pixel with a deep stack" {
  variant = Read { start: 0, end: 50, edits: [Edit { position: 10, change: :mismatch(:t) }] }
  sample = List.filled(30, variant) + List.filled(10_000, Read { start: 50, end: 100 })
  expect summary_pixel(sample, 0, 100) == color_of(:mismatch(:t))
}

test "an insertion at either end of its reads is as bold as one in their middle" {
  pixels = [10, 15, 20].map(position => {
    var sample = List.filled(300, Read { start: 10, end: 20 })
    for edit each in sample[..5] { each.edits.push(Edit { position, change: :insertion("A") }) }
    summary_pixel(sample, 0, 30)
  })

  expect pixels[0] == pixels[1] == pixels[2] and pixels[0] != colors.insertion
}

test "the reference's letters are drawn at their own positions" {
  reference = Reference { letters: "AcGtR", start: 101 }
  picture = pileup_of([]).draw(Window { start: 100, end: 107, width: 7 }, reference)
  blank: List<Color> = [colors.background]
  expect picture.line(Style {}.row_top(0) - 8) == blank + copy colors.bases[..] + blank
}

test "the picture says so if reads were left out" {
  sample = List.filled(3, Read { start: 0, end: 9 })
  for rows in [2, 3] {
    picture = draw(sample, Window { start: 0, end: 9, width: 90, rows })
    expect footer_of(picture).has(colors.text) == (rows == 2)
  }
}

test "a narrow picture doesn't label a depth of 123 as 12" {
  expect ruler_of(all_left_out(123, width: 50)) != ruler_of(all_left_out(12, width: 50))
}

test "a narrow picture doesn't say 12 when 123 reads were left out" {
  expect footer_of(all_left_out(123, width: 14)) != footer_of(all_left_out(12, width: 14))
}

// "123" is 17 pixels wide, "DEPTH 123" 53 and "123 MORE READS" 83, after a margin of 2.
test "a count keeps its words while they fit, and then its digits while those do" {
  for (width, depth_end, left_out_end) in [
    (18, 0, 0),
    (19, 19, 19),
    (54, 19, 19),
    (55, 55, 19),
    (84, 55, 19),
    (85, 55, 85),
  ] {
    picture = all_left_out(123, width)
    expect end_of_text(ruler_of(picture).last_items(11 * width), width) == depth_end
    expect end_of_text(footer_of(picture), width) == left_out_end
  }
}

test "any window is drawn or refused" (start: Int, end: Int, width: u8, rows: Int, first_row: Int) {
  window = Window { start, end, width, rows, first_row }
  reference = Reference { letters: "ACGTACGT", start: 3 }
  picture = pileup_of(random_reads(1, most: 9)).draw(window, reference) catch _ {
    expect not (0 <= start < end <= 1 << 32 and width > 0 and rows >= 0 and first_row >= 0)
    return
  }

  expect picture.width == width
}

test "a pixel's bar is in three shades, for its lowest, mean and highest depth" {
  sample = [Read { start: 0, end: 4 }] + List.filled(4, Read { start: 1, end: 2 })
  style = Style { graph_height: 5 }
  picture = draw(sample, Window { start: 0, end: 4, width: 1 }, style)
  column = List.filled_by(5, y => picture.line(style.graph_top() + y)[0])
  expect column.chunks_by(color => color).map(same => same.size) == [3, 1, 1]
  expect column[4] == colors.depth
}

test "a tick is over the letter that it numbers" {
  picture = draw([], Window { start: 95, end: 115, width: 60 })
  expect columns_with(colors.text, picture.line(12)) == [16]
}

// The middle line of each letter is enough to tell the five apart.
test "zoomed in, a mismatch has its letter written on it" {
  edits = Base.all.map(base => Edit { position: Int(base), change: :mismatch(base) })
  picture = draw([Read { start: 0, end: 5, edits }], Window { start: 0, end: 5, width: 45 })
  line = picture.line(Style {}.row_top(0) + 4)
  expect line.chunks(9).map(cell => {
    cell[3..8].map(color => if color == colors.background { "#" } else { "." }).join("")
  }) == ["#####", "#....", "#.###", "..#..", "#.#.#"]
}

test "every pixel is the plain painter's" (seed: u32, row_height: RowHeight, is_wide: Bool) {
  sample = random_reads(seed, most: 60)
  some_window = random_window(seed, sample)
  window = Window { ..some_window, width: some_window.width * if is_wide { 3 } else { 1 } }
  reference = Reference {
    letters: "GATtaca?".repeat(5),
    start: u32(max(window.start - 1 + seed % 2, 0)),
  }

  style = Style { row_height, graph_height: 7, colors: Colors { background: 0x102030 } }
  picture = draw(sample, window, style, reference)
  expect picture.pixels == plain_paint.pixels(sample, window, reference, style)
}

test "every pixel is the plain painter's below the 64th row too" (seed: u32) {
  set_time_limit(120s)
  sample = deep_reads(seed)
  some_window = deep_window(seed, sample)

  // The picture is wide enough to show how many reads were left out.
  window = Window { ..some_window, width: 20 + some_window.width }
  (reference, style) = (Reference { letters: "" }, Style { row_height: 1, graph_height: 3 })
  picture = draw(sample, window, style, reference)
  expect picture.pixels == plain_paint.pixels(sample, window, reference, style)
}

test "a bar is as tall as its support, even in tens of thousands of reads" {
  var sample = List.filled(30_000, Read { start: 0, end: 1 })
  for edit each in sample[..20_000] { each.edits.push(Edit { position: 0, change: :gap(1) }) }

  picture = draw(sample, Window { start: 0, end: 1, width: 1, rows: 0 })
  expect List
      .filled_by(60, y => picture.line(Style {}.graph_top() + y)[0])
      .count(color => color == colors.gap)
    == 40
}
