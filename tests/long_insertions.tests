import pileup { Color, Colors, Picture, Run, Sort, Style, Window }
import ./pictures { columns_with, draw, gray, pale_red, purple, red, white, wide }
import ./samples { Read, at, insertion_of, pileup_of, read_with }

// 15% of the way from gray to purple.
const faint: Color = 0xcbc0e0

fn inserting(length: Size, position: Int) -> Read {
  read_with([at(position, insertion_of(length))])
}

// A line of 100 pixels. Each stretch has its first column, its last and its color.
fn line_of(base: Color, stretches: [(Int, Int, Color)] = []) -> List<Color> {
  var line = List.filled(100, base)
  for (first, last, color) in stretches { line[first..last + 1].fill(color) }
  line
}

fn has_lines(picture: Picture, top: Int, count: Size, line: [Color]) -> Bool {
  List.filled_by(count, y => top + y).all(y => picture.line(y) == line)
}

// All nine lines of the summary are this one, and those around them are blank.
fn has_summary(picture: Picture, line: [Color]) -> Bool {
  top = Style {}.summary_top()
  has_lines(picture, top, 9, line)
    and has_lines(picture, top - 3, 3, line_of(white))
    and has_lines(picture, top + 9, 3, line_of(white))
}

// The row's first nine lines are this one, and its tenth is blank.
fn has_row(picture: Picture, row: Int, line: [Color]) -> Bool {
  top = Style {}.row_top(row)
  has_lines(picture, top, 9, line) and picture.line(top + 9) == line_of(white)
}

// The columns that have this color on the depth graph's bottom line.
fn bars_of(picture: Picture, color: Color) -> List<Int> {
  columns_with(color, picture.line(Style {}.graph_top() + 59))
}

test "an insertion of 50 letters has a mark five pixels wide, but not in the graph or the view" {
  picture = draw([inserting(50, 505)])
  expect has_summary(picture, line_of(white, [(48, 52, purple)]))
  expect has_row(picture, 0, line_of(gray, [(48, 52, purple)]))
  expect bars_of(picture, purple) == [50]

  view = pileup_of([inserting(50, 505)]).view(wide)
  own = Run { left: 50, right: 51, rank: 0 }
  expect view.summary == [own] and view.rows[0].filter(run => run.rank is not none) == [own]
}

test "an insertion of 49 letters is one faint pixel" {
  picture = draw([inserting(49, 505)])
  expect has_summary(picture, line_of(white, [(50, 50, faint)]))
  expect has_row(picture, 0, line_of(gray, [(50, 50, faint)]))
  expect picture.pixels == draw([inserting(1, 505)]).pixels
}

test "marks that overlap run together" {
  picture = draw([inserting(300, 500), inserting(301, 503), inserting(302, 512)])
  expect has_row(picture, 0, line_of(gray, [(48, 52, purple)]))
  expect has_row(picture, 1, line_of(gray, [(48, 52, purple)]))
  expect has_row(picture, 2, line_of(gray, [(49, 53, purple)]))
  expect has_summary(picture, line_of(white, [(48, 53, purple)]))
}

test "a mark is cut off at the picture's edges, and an insertion outside the window has none" {
  sample = [
    Read { start: 0, end: 2000, edits: [at(5, insertion_of(60)), at(995, insertion_of(60))] },
  ]
  picture = draw(sample)
  expect has_row(picture, 0, line_of(gray, [(0, 2, purple), (97, 99, purple)]))
  expect has_summary(picture, line_of(white, [(0, 2, purple), (97, 99, purple)]))
  expect not draw(sample, Window { ..wide, start: 6, end: 995 }).pixels.has(purple)
}

test "a mark sticks out past the end of its read" {
  picture = draw([Read { start: 0, end: 500, edits: [at(500, insertion_of(60))] }])
  expect has_row(picture, 0, line_of(white, [(0, 47, gray), (48, 52, purple)]))
}

test "a mark covers a difference with less support, which keeps its bar in the graph" {
  picture =
    draw([read_with([at(505, insertion_of(60)), at(515, :mismatch(:t))]), inserting(60, 505)])
  expect has_row(picture, each(0, 1), line_of(gray, [(48, 52, purple)]))
  expect has_summary(picture, line_of(white, [(48, 52, purple)]))
  expect bars_of(picture, red) == [51]
}

test "there's only a mark once letters share pixels" {
  (end, first, last) = each((555, 50, 50), (556, 47, 51))
  picture = draw([inserting(50, 505)], Window { ..wide, start: 455, end })
  expect has_row(picture, 0, line_of(gray, [(first, last, purple)]))
  expect has_summary(picture, line_of(white, [(first, last, purple)]))
}

test "the summary has the mark of a read that's left out, and sorting brings up its row" {
  (sample, window) = ([read_with([]), inserting(50, 505)], Window { ..wide, rows: 1 })
  picture = draw(sample, window)
  expect has_row(picture, 0, line_of(gray))
  expect has_summary(picture, line_of(white, [(48, 52, purple)]))
  expect pileup_of(sample).view(window).left_out == 1

  sorted = draw(sample, Window { ..window, sort: Sort { position: 505 } })
  expect has_row(sorted, 0, line_of(gray, [(48, 52, purple)]))
  expect has_summary(sorted, line_of(white, [(48, 52, purple)]))
}

test "a mark has its style's color and height" {
  style = Style { row_height: 1, colors: Colors { insertion: 0x00ffff } }
  picture = draw([inserting(50, 505)], wide, style)
  expect picture.line(style.row_top(0)) == line_of(gray, [(48, 52, 0x00ffff)])
  expect picture.line(style.row_top(1)) == line_of(white)
  expect has_summary(picture, line_of(white, [(48, 52, 0x00ffff)]))
}

test "a mark covers a difference with the same support, on either side" {
  edits = [at(495, :mismatch(:t)), at(505, insertion_of(60)), at(515, :gap(1))]
  picture = draw(List.filled(each(1, 2), read_with(edits)))
  expect has_row(picture, 0, line_of(gray, [(48, 52, purple)]))
  expect has_summary(picture, line_of(white, [(48, 52, purple)]))
}

test "one read's mark doesn't hide a variant that thirty reads have" {
  variant = at(515, :mismatch(:t))
  picture =
    draw([read_with([at(505, insertion_of(60)), variant])] + List.filled(29, read_with([variant])))
  expect has_row(picture, 0, line_of(gray, [(48, 52, purple), (51, 51, red)]))
  expect has_summary(picture, line_of(white, [(48, 52, purple), (51, 51, red)]))
}

test "a column that one mark skips can be in a stronger one" {
  variant = read_with([at(515, :mismatch(:t))])
  picture =
    draw([inserting(60, 505)] + List.filled(3, variant) + List.filled(3, inserting(70, 535)))
  expect has_summary(picture, line_of(white, [(48, 55, purple)]))
}

test "a long insertion that loses its own column has no mark there" {
  variant = read_with([at(507, :mismatch(:t))])
  picture = draw([inserting(60, 505)] + List.filled(30, variant))
  expect has_summary(picture, line_of(white, [(50, 50, red)]))
  expect has_row(picture, 0, line_of(gray, [(48, 52, purple)]))
}

// The gap is in columns 51 to 55, so it's a thin line.
test "a mark is solid over a gap with no more support, and the rest of the gap stays as it was" {
  (others, last) = each((0, 52), (1, 50))
  gap = at(510, :gap(50))
  rest = List.filled(others, read_with([gap]))
  marked = draw([read_with([at(505, insertion_of(50)), gap])] + rest)
  unmarked = draw([read_with([at(505, insertion_of(49)), gap])] + rest)
  expect unmarked.line(Style {}.row_top(0))[51..56].all(color => color == white)

  var expected = copy unmarked.pixels
  for top in [Style {}.summary_top(), Style {}.row_top(0)] {
    for y in top..top + 9 { expected.chunk(y, 100)[48..last + 1].fill(purple) }
  }

  expect marked.pixels == expected
}

fn rank_at(runs: [Run], column: Int) -> u32? {
  runs.first_where(run => run.left <= column < run.right)?.rank
}

test "a stray error further left doesn't take a long insertion's column, or lose its own rank" {
  sample = [read_with([at(501, :mismatch(:t)), at(505, insertion_of(300))])]
  stack = pileup_of(sample)
  expect stack.difference(0).position == 501 and stack.difference(1).position == 505

  view = stack.view(wide)
  expect rank_at(view.rows[0], 50) == 1 and rank_at(view.summary, 50) == 1

  picture = draw(sample)
  expect has_row(picture, 0, line_of(gray, [(48, 52, purple)]))
  expect has_summary(picture, line_of(white, [(48, 52, purple)]))
  expect bars_of(picture, purple) == [50]
}

test "the error keeps the column if the insertion is short, or a second read has the error" {
  (length, others) = each((49, 0), (300, 1))
  error = at(501, :mismatch(:t))
  sample =
    [read_with([error, at(505, insertion_of(length))])] + List.filled(others, read_with([error]))
  view = pileup_of(sample).view(wide)
  expect rank_at(view.rows[0], 50) == 0 and rank_at(view.summary, 50) == 0
  expect not draw(sample).pixels.has(purple)
}

test "a tie between long insertions goes to the one further left" {
  edits = [at(501, :mismatch(:t)), at(503, insertion_of(50)), at(507, insertion_of(70))]
  stack = pileup_of(List.filled(2, read_with(edits)))
  expect stack.difference(1).position == 503

  view = stack.view(wide)
  for runs in [view.summary] + view.rows { expect rank_at(runs, 50) == 1 }
}

test "zoomed in, a long insertion wins a tie with a short one, and each row shows its own" {
  stack = pileup_of([read_with([at(505, :insertion("GG"))]), inserting(50, 505)])
  expect stack.difference(1).change == insertion_of(50)

  view = stack.view(Window { ..wide, start: 500, end: 510 })
  expect view.summary == [Run { left: 50, right: 52, rank: 1 }]
  column = each(50, 51)
  expect rank_at(view.rows[0], column) == 0 and rank_at(view.rows[1], column) == 1
}

test "a long insertion wins a tie for its row's column, but not for its row's group" {
  (t, long) = (at(500, :mismatch(:t)), at(500, insertion_of(60)))
  stack = pileup_of([read_with([t]), read_with([long, t]), read_with([long]), read_with([])])
  expect stack.difference(0).change == t.change and stack.difference(1).change == long.change

  view = stack.view(wide)
  expect rank_at(view.rows[0], 50) == 0
  for runs in [view.rows[1], view.rows[2], view.summary] { expect rank_at(runs, 50) == 1 }
  expect stack.view(Window { ..wide, sort: Sort { position: 500, limit: 1 } }).row_numbers
    == [0, 2, 3, 1]
}

// One read has A from `start` up to `end`, and 60 letters inserted at 505.
fn among_errors(start: Int, end: Int) -> List<Read> {
  var edits = List.filled_by(end - start, offset => at(start + offset, :mismatch(:a)))
  edits.insert(505 - start, at(505, insertion_of(60)))
  [read_with(edits)]
}

// The long insertions of a row with this many differences are kept, and not looked for each time.
test "a long insertion wins its column in a row that has an error at every letter" {
  sample = among_errors(0, 1000)
  view = pileup_of(sample).view(wide)
  for runs in [view.summary, view.rows[0]] {
    expect rank_at(runs, 49) == 490 and rank_at(runs, 50) == 505 and rank_at(runs, 51) == 511
  }

  (picture, line) = (draw(sample), line_of(0xb8d0c8, [(48, 52, purple)]))
  expect has_row(picture, 0, line) and has_summary(picture, line)
}

test "a long insertion wins its column in a row that has errors only there" {
  sample = among_errors(500, 510)
  view = pileup_of(sample).view(wide)
  expect rank_at(view.rows[0], 50) == 5 and rank_at(view.summary, 50) == 5

  picture = draw(sample)
  expect has_row(picture, 0, line_of(gray, [(48, 52, purple)]))
  expect has_summary(picture, line_of(white, [(48, 52, purple)]))
}

test "errors that two reads share can cut a mark down to one column" {
  errors = [485, 495, 515, 525].map(position => at(position, :mismatch(:t)))
  first = read_with(errors[..2] + [at(505, insertion_of(60))] + errors[2..])
  picture = draw([first, read_with(errors)] + List.filled(46, read_with([])))
  stretches: List<(Int, Int, Color)> = [(48, 52, pale_red), (50, 50, purple)]
  expect has_row(picture, 0, line_of(gray, stretches))
  expect has_summary(picture, line_of(white, stretches))
}
