import pileup { Depth, Edit, Window }
import ./plain
import ./samples { Read, pileup_of, random_reads, random_window }

test "a read covers its start and not its end" {
  stack =
    pileup_of([Read { start: 0, end: 3 }, Read { start: 2, end: 4 }, Read { start: 4, end: 5 }])
  expect List.filled_by(7, i => stack.depth_at(i - 1)) == [0, 1, 1, 2, 1, 1, 0]
  expect stack.depth_at(each(Int.min_value(), Int.max_value())) == 0
}

test "a read counts inside its own gap" {
  stack = pileup_of([Read { start: 0, end: 5, edits: [Edit { position: 1, change: :gap(3) }] }])
  depths = stack.view(Window { start: 0, end: 6, width: 6 }).depths
  expect depths.map(depth => depth.lowest) == [1, 1, 1, 1, 1, 0]
}

test "reads with no row still count" {
  stack = pileup_of(List.filled(500, Read { start: 10, end: 20 }))
  view = stack.view(Window { start: 10, end: 20, width: 1, rows: each(0, 3) })
  expect view.depths == [Depth { start: 10, end: 20, lowest: 500, highest: 500, total: 5000 }]
  expect view.read_count == 500
}

test "a hole and a spike of one letter show in a pixel of four billion" {
  spike = List.filled(9, Read { start: 77, end: 78 })
  stack = pileup_of([Read { start: 0, end: 900 }] + spike + [Read { start: 901, end: 0xffff_ffff }])
  depth = stack.view(Window { start: 0, end: 0xffff_ffff, width: 1 }).depths[0]
  expect depth.lowest == 0 and depth.highest == 10 and depth.total == 0xffff_ffff - 1 + 9
}

test "depths agree with the plain version" (seed: u32) {
  sample = random_reads(seed, most: 300)
  window = random_window(seed, sample)
  view = pileup_of(sample).view(window)
  expect view.depths == plain.depths(sample, window)
  expect view.read_count == sample.count(each => plain.is_in(window, each))
}

// Every letter here is a step of its own, so these windows start and end all around a block's
// edges.
test "depths are exact wherever a column meets a block" {
  sample = List.filled_by(200, start => Read { start, end: start + 1 + start * 7 % 11 })
  stack = pileup_of(sample)
  for start in [0, 1, 63, 64, 65] {
    for end in [127, 128, 129, 192, 300] {
      for width in [1, 2, 3, 700] {
        window = Window { start, end, width }
        expect stack.view(window).depths == plain.depths(sample, window)
      }
    }
  }
}

test "depths agree with the plain version over many sections and bundles" (seed: u32) {
  sample = random_reads(seed, most: 3000).map(each => Read { start: each.start, end: each.end })
  window = Window { ..random_window(seed, sample), width: 1 + seed % 300 }
  stack = pileup_of(sample)
  expected = plain.depths(sample, window)
  expect stack.view(window).depths == expected
  for depth in expected {
    expect depth.lowest <= stack.depth_at(depth.start) <= depth.highest
  }
}
