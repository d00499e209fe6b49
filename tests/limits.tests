// Windows that are too large. test/limits.stet has the largest ones that are allowed.

import pileup { BadWindow, Picture, Pileup, Reference, Sort, Style, View, Window }
import tasks
import ./samples { Read, pileup_of }

// A refusal comes at once, so it needs next to no memory. A capped call that takes more fails its
// test.
const little_memory = tasks.Limits { memory: 1 << 20 }

fn capped_view(stack: Pileup, window: Window) -> View {
  tasks.isolated(limits: little_memory, () => stack.view(window))
}

fn capped_draw(stack: Pileup, window: Window, style: Style = Style {}) -> Picture {
  tasks.isolated(limits: little_memory, () => stack.draw(window, Reference { letters: "" }, style))
}

// The width and height of a picture that's allowed, whatever memory it takes.
fn size_of(stack: Pileup, window: Window, style: Style = Style {}) -> (Int, Int) {
  picture = stack.draw(window, Reference { letters: "" }, style)
  (picture.width, picture.height)
}

// Reads that all run from 0 to 150, so each has a row of its own.
fn amplicon(read_count: Size) -> Pileup {
  pileup_of(List.filled(read_count, Read { start: 0, end: 150 }))
}

test "a window over 16,777,216 pixels wide is refused" {
  window = Window { start: 0, end: 150, width: each(16_777_217, 2_147_483_647, Int.max_value()) }
  expect capped_view(amplicon(1), window) fails :bad_width
  expect capped_draw(amplicon(1), window) fails :bad_width
  expect "{BadWindow.bad_width}" == "the window's width isn't from 1 to 16777216 pixels"
}

test "all rows of a deep pileup are too many to draw, and it can still be drawn in pages" {
  stack = amplicon(200_000)
  window = Window { start: 0, end: 150, width: 1920, rows: 200_000 }
  expect capped_draw(stack, window) fails :too_large
  expect capped_draw(stack, Window { ..window, rows: 13_969 }) fails :too_large
  expect size_of(stack, Window { ..window, rows: 60 }) == (1920, 727)
  expect "{BadWindow.too_large}" == "the window's picture would have more than 268435456 pixels"
}

test "only the rows that the pileup has from first_row down count toward the limit" {
  window = Window { start: 0, end: 150, width: 1920, rows: 200_000, first_row: 199_990 }
  expect size_of(amplicon(200_000), window) == (1920, 227)
  expect size_of(amplicon(1), Window { ..window, rows: Int.max_value(), first_row: 0 })
    == (1920, 137)
}

test "a picture of one read can be too wide to draw" {
  window = Window { start: 0, end: 150, width: 2_097_153 }
  expect capped_draw(amplicon(1), window, Style { row_height: 1 }) fails :too_large
  expect capped_draw(amplicon(1), Window { ..window, width: 16_777_216 }) fails :too_large
}

test "the style's heights count toward the limit" {
  window = Window { start: 0, end: 150, width: 1920, rows: 60 }
  expect capped_draw(amplicon(200_000), window, Style { row_height: 65_535 }) fails :too_large
  expect capped_draw(
    amplicon(0),
    Window { ..window, width: 5000 },
    Style { graph_height: 65_535 },
  ) fails :too_large
}

test "a window with either end out of range is refused for that, even if it's empty too" {
  (start, end) = each((5_000_000_000, 100), (4_294_967_297, 100), (100, -5))
  expect capped_view(amplicon(1), Window { start, end, width: 100 }) fails :out_of_range
  expect capped_draw(amplicon(1), Window { start, end, width: 100 }) fails :out_of_range
}

test "a window that's in range is refused as empty if it doesn't end after it starts" {
  (start, end) = each((100, 100), (100, 0), (4_294_967_296, 4_294_967_296))
  expect capped_view(amplicon(1), Window { start, end, width: 100 }) fails :empty
  expect capped_draw(amplicon(1), Window { start, end, width: 100 }) fails :empty
}

test "any other fault comes before a picture's size" {
  stack = amplicon(200_000)
  window = Window { start: 0, end: 150, width: 1920, rows: 200_000 }
  expect capped_draw(stack, Window {
    ..window,
    start: -1,
    end: -1,
    width: 1 << 25,
  }) fails :out_of_range

  expect capped_draw(stack, Window { ..window, start: 150 }) fails :empty
  expect capped_draw(stack, Window { ..window, start: 150, width: 1 << 25 }) fails :empty
  expect capped_draw(stack, Window { ..window, width: 1 << 25, rows: -1 }) fails :bad_width
  expect capped_draw(stack, Window { ..window, width: 1 << 24, rows: -1 }) fails :negative_rows
  expect capped_draw(stack, Window { ..window, first_row: -1 }) fails :negative_rows
}

test "a sort at a letter that's out of range, or with a limit under 1, is refused" {
  stack = pileup_of(samples.small_sample())
  window = Window { start: 0, end: 20, width: 400 }
  sort = each(
    Sort { position: -1 },
    Sort { position: 4_294_967_296 },
    Sort { position: Int.min_value() },
    Sort { position: Int.max_value(), limit: 1 },
    Sort { position: 10, limit: 0 },
    Sort { position: 10, limit: Int.min_value() },
  )

  expect capped_view(stack, Window { ..window, sort }) fails :bad_sort
  expect capped_draw(stack, Window { ..window, sort }) fails :bad_sort
  expect capped_view(stack, Window { ..window, sort, rows: -1 }) fails :negative_rows
  expect capped_draw(stack, Window { ..window, sort, rows: -1 }) fails :negative_rows
  expect "{BadWindow.bad_sort}"
    == "the letter to sort at isn't from 0 to 4294967295, or the limit is under 1"

  allowed = Window { ..window, sort: Sort { position: each(0, 4_294_967_295) } }
  expect stack.view(allowed).rows.size == 7 and size_of(stack, allowed) == (400, 197)
}

test "a bad sort comes before a picture's size, and neither refusal waits for the sorting" {
  stack = pileup_of(samples.amplicon_sample())
  window = Window { start: 0, end: 150, width: 1920, rows: 200_000, sort: Sort { position: 75 } }
  expect capped_draw(stack, window) fails :too_large
  expect capped_draw(stack, Window {
    ..window,
    sort: Sort { position: 75, limit: 20 },
  }) fails :too_large

  expect capped_draw(stack, Window {
    ..window,
    sort: Sort { position: 75, limit: 0 },
  }) fails :bad_sort

  expect capped_draw(stack, Window { ..window, sort: Sort { position: -1 } }) fails :bad_sort
}

// The height is worked out as README.md says. No picture here is too tall to be one pixel wide.
test "any window is drawn whole, or refused at once if it's over the limit" (
  read_count: u8,
  rows: Size,
  first_row: u8,
  style: Style,
  excess: u32,
) {
  stack = amplicon(read_count)
  shown = min(rows, max(Int(read_count) - first_row, 0))
  height = 67 + Int(style.graph_height) + shown * style.row_height
  window = Window { start: 0, end: 150, width: 1, rows, first_row }
  expect size_of(stack, window, style) == (1, height)

  narrowest = 268_435_456 / height + 1
  for width in [narrowest, narrowest + excess % (16_777_216 - narrowest), 16_777_216] {
    expect capped_draw(stack, Window { ..window, width }, style) fails :too_large
  }
}
