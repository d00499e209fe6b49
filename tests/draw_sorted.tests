import pileup { Colors, Picture, Reference, Sort, Style, Window }
import ./pictures { RowHeight, colors, draw, footer_of, pixels_between }
import ./plain_paint { footer_with }
import ./samples { random_reads, random_sort, random_window, small_sample }

const at_ten = Window { start: 0, end: 20, width: 400, sort: Sort { position: 10 } }
const gattaca = Reference { letters: "GATTACAGATTACAGATTAC" }

// The three lines above the stack have the mark from `left` up to `right`, and nothing else.
fn has_mark(picture: Picture, left: Int, right: Int) -> Bool {
  line = List.filled_by(picture.width, x => if left <= x < right {
    colors.text
  } else {
    colors.background
  })

  [113, 114, 115].all(y => picture.line(y) == line)
}

// "SORTED AT 10" is 71 pixels wide, before a margin of 2.
test "a sorted picture marks its letter, says so, and has its rows in the new order" {
  picture = draw(small_sample(), at_ten, reference: gattaca)
  unsorted = draw(small_sample(), Window { ..at_ten, sort: none }, reference: gattaca)
  expect (picture.width, picture.height) == (400, 197)
  expect pixels_between(picture, 0, 113) == pixels_between(unsorted, 0, 113)
  expect has_mark(picture, 200, 220) and has_mark(unsorted, 0, 0)
  for at, row in [3, 5, 4, 2, 0, 6, 1] {
    expect pixels_between(picture, 116 + 10 * at, 126 + 10 * at)
      == pixels_between(unsorted, 116 + 10 * row, 126 + 10 * row)
  }

  expect footer_of(picture) == footer_with("SORTED AT 10", 327, 400)
  expect footer_of(unsorted) == footer_with("", 0, 400)
}

test "a narrow picture has the mark and no words" {
  picture = draw(small_sample(), Window { ..at_ten, width: 5 }, reference: gattaca)
  expect has_mark(picture, 2, 3) and footer_of(picture) == footer_with("", 0, 5)
}

test "a picture that's sorted at a letter outside it has the words and no mark" {
  (start, end) = each((14, 20), (11, 20), (0, 10))
  picture = draw(small_sample(), Window { ..at_ten, start, end }, reference: gattaca)
  expect has_mark(picture, 0, 0) and footer_of(picture) == footer_with("SORTED AT 10", 327, 400)
}

test "a picture with no reads and no reference still says that it's sorted" {
  picture = draw([], at_ten)
  expect (picture.width, picture.height) == (400, 127)
  expect has_mark(picture, 200, 220) and footer_of(picture) == footer_with("SORTED AT 10", 327, 400)
}

test "the words are written whole or not at all" {
  window = Window { ..at_ten, sort: Sort { position: 1600 } }
  expect footer_of(draw([], Window { ..window, width: 91 }, reference: gattaca))
    == footer_with("SORTED AT 1,600", 0, 91)
  expect footer_of(draw([], Window { ..window, width: 90 }, reference: gattaca))
    == footer_with("", 0, 90)
}

test "the count of reads left out never gives way to the words, and has a space after it" {
  for (width, text) in [
    (153, "5 MORE READS SORTED AT 10"),
    (152, "5 MORE READS"),
    (73, "5 MORE READS"),
    (72, "5"),
  ] {
    picture = draw(small_sample(), Window { ..at_ten, width, rows: 3 }, reference: gattaca)
    expect footer_of(picture) == footer_with(text, 2, width)
  }
}

test "every pixel of a sorted picture is the plain painter's" (
  seed: u32,
  row_height: RowHeight,
  is_wide: Bool,
) {
  sample = random_reads(seed, most: 60)
  some_window = random_window(seed, sample)
  width = some_window.width + if is_wide { 130 } else { 0 }
  window = Window { ..some_window, width, sort: random_sort(seed, sample) }
  reference = Reference { letters: "GATtaca?".repeat(5), start: u32(window.start) }
  style = Style { row_height, graph_height: 7, colors: Colors { text: 0x102030 } }
  picture = draw(sample, window, style, reference)
  expect picture.pixels == plain_paint.pixels(sample, window, reference, style)
}
