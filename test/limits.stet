// Tries the largest windows, which take too much memory for tests/limits.tests.

import pileup { Pileup, Reads, Reference, Style, Window }

data Broken { rule: Text }

const reference = Reference { letters: "" }

fn main() {
  check_deep_view()
  check_widest_view()

  window = Window { start: 0, end: 150, width: 1920, rows: 13_968 }
  check_largest_picture(200_000, window, Style {}, height: 139_807)
  check_largest_picture(
    1,
    Window { ..window, width: 2_097_152 },
    Style { row_height: 1 },
    height: 128,
  )
  check_far_too_large()
}

// Reads that all run from 0 to 150, so each has a row of its own.
fn amplicon(read_count: Size) -> Pileup {
  var reads = Reads.new()
  for _ in 0..read_count { reads.add(0, 150, []) }
  Pileup.new(reads)
}

fn check_deep_view() {
  view = amplicon(200_000).view(Window { start: 0, end: 150, width: 1920, rows: 200_000 })
  if view.rows.size != 200_000 or view.left_out != 0 { fail Broken { rule: "a view's rows" } }
}

fn check_widest_view() {
  view = amplicon(1).view(Window { start: 0, end: 150, width: 16_777_216 })
  if view.depths.size != 16_777_216 { fail Broken { rule: "a view's width" } }
}

// It has its full size, and its last row is painted to the right edge.
fn check_largest_picture(read_count: Size, window: Window, style: Style, height: Int) {
  picture = amplicon(read_count).draw(window, reference, style)
  if (picture.width, picture.height) != (window.width, height) { fail Broken { rule: "size" } }
  last_row = picture.line(style.row_top(min(window.rows, read_count) - 1))
  if last_row[window.width - 1] != style.colors.matching { fail Broken { rule: "last row" } }
}

// The number of pixels here is too large for an Int.
fn check_far_too_large() {
  window = Window { start: 0, end: 150, width: 16_777_216, rows: 8_500_000 }
  style = Style { row_height: 65_535, graph_height: 65_535 }
  stack = amplicon(8_500_000)
  _ = stack.draw(window, reference, style) catch :too_large { return }
  fail Broken { rule: "too large" }
}
