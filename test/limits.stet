// Tries the largest windows, which take too much memory for tests/limits.tests.

import pileup { Edit, Pileup, Reads, Reference, Style, Window }

data Broken { rule: Text }

const reference = Reference { letters: "" }

fn main() {
  check_deep_view()
  check_widest_view()

  window = Window { start: 0, end: 150, width: 1920, rows: 13_968 }
  check_largest_picture(200_000, window, Style {}, height: 139_807)
  check_largest_picture(
    1,
    Window { ..window, width: 2_097_152 },
    Style { row_height: 1 },
    height: 128,
  )
  check_far_too_large()

  check_largest_marks(2_097_152, Style { row_height: 1 }, stride: 1)
  check_largest_marks(4091, Style { row_height: 65_489 }, stride: 6)
}

// Reads that all run from 0 to 150, so each has a row of its own.
fn amplicon(read_count: Size) -> Pileup {
  var reads = Reads.new()
  for _ in 0..read_count { reads.add(0, 150, []) }
  Pileup.new(reads)
}

fn check_deep_view() {
  view = amplicon(200_000).view(Window { start: 0, end: 150, width: 1920, rows: 200_000 })
  if view.rows.size != 200_000 or view.left_out != 0 { fail Broken { rule: "a view's rows" } }
}

fn check_widest_view() {
  view = amplicon(1).view(Window { start: 0, end: 150, width: 16_777_216 })
  if view.depths.size != 16_777_216 { fail Broken { rule: "a view's width" } }
}

// It has its full size, and its last row is painted to the right edge.
fn check_largest_picture(read_count: Size, window: Window, style: Style, height: Int) {
  picture = amplicon(read_count).draw(window, reference, style)
  if (picture.width, picture.height) != (window.width, height) { fail Broken { rule: "size" } }
  last_row = picture.line(style.row_top(min(window.rows, read_count) - 1))
  if last_row[window.width - 1] != style.colors.matching { fail Broken { rule: "last row" } }
}

// One read has a long insertion in the first column, and then every `stride` columns.
fn check_largest_marks(width: Size, style: Style, stride: Int) {
  letters = "GATTACA".repeat(8)
  edits = List.filled_by(width.ceil_div(stride), at => Edit {
    position: 2 * stride * at,
    change: :insertion(letters),
  })

  var reads = Reads.new()
  reads.add(0, 2 * width, edits)
  picture = Pileup.new(reads).draw(Window { start: 0, end: 2 * width, width }, reference, style)

  last_column = (edits.size - 1) * stride
  expected = List.filled_by(width, x => {
    if x <= last_column + 2 and (x + 2) % stride < 5 {
      style.colors.insertion
    } else {
      style.colors.matching
    }
  })

  for y in style.row_top(0)..max(style.row_top(1) - 1, style.row_top(0) + 1) {
    if picture.line(y) != expected { fail Broken { rule: "marks" } }
  }
}

// The number of pixels here is too large for an Int.
fn check_far_too_large() {
  window = Window { start: 0, end: 150, width: 16_777_216, rows: 8_500_000 }
  style = Style { row_height: 65_535, graph_height: 65_535 }
  stack = amplicon(8_500_000)
  _ = stack.draw(window, reference, style) catch :too_large { return }
  fail Broken { rule: "too large" }
}
