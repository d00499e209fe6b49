// Holds what's worked out once for a set of reads, so that any window is quick to draw.

part stack/order, proofs/stack

import parallel
import ./census { support_of }
import ./cover { Cover }
import ./depth { Profile }
import ./differences { Difference, Differences, is_in_line }
import ./letter { Cell, Letter }
import ./locator { Locator, touches }
import ./lone
import ./paint { Reference, Scene }
import ./picture { Picture }
import ./read_count { count_reads }
import ./reads { Intake, Reads, are_in_their_reads }
import ./rows { Packing, Spacing }
import ./sections
import ./sorting { Group }
import ./stored { Span, StoredEdit, are_in_order }
import ./style { Style }
import ./track
import ./view { Line, Run, View, are_runs, is_shown, winner_in }
import ./window { BadWindow, Range, Scale, Sort, Window, covers_is, max_pixels }

pub type Pileup {
  packing: Packing,
  cover: Cover,
  locator: Locator,
  profile: Profile,
  differences: Differences,
  // What it was made from, which the claims on its answers are about.
  reads: ProofOnly<List<Span>>,
  spacing: ProofOnly<Int>,
}
  claim @spacing >= 1 and are_in_order(@reads) and rows.is_packed(@reads, @spacing, @packing.rows())
  claim @differences.ranking.placed == @packing.rows() and @differences.reads == @reads
  claim @profile.reads == @reads and @cover.reads == @reads and @cover.placed == @packing.rows()
  claim @locator.reads == @reads
    and are_in_their_reads(@differences.ranking.edits, @differences.changes, @reads)

spec fn Pileup.edits(self) -> [StoredEdit] { @differences.ranking.edits }

// Packs the reads into as many rows as they need. A window then shows as many as it has room for.
pub fn Pileup.new(take reads: Reads, spacing: Spacing = 2) -> Pileup {
  claim result.reads == (old reads).all() and result.spacing == spacing
  claim result.edits() == (old reads).all_edits()
    and result.differences.changes == (old reads).all_changes()

  Intake { spans, edits, changes } = reads.finish()
  all: ProofOnly<List<Span>> = proof_only(spans.all)
  locator = Locator.new(spans)
  (packing, profile) =
    parallel.both_complete(() => rows.pack(spans, spacing), () => Profile.new(spans))

  // A very deep stack has too few sections to keep the cores busy, so its two jobs run side by
  // side. Otherwise they take turns, which frees the edits before the reads are dealt out.
  (differences, cover) = if sections.is_too_deep_to_share(spans.blocks.size, packing.row_count) {
    parallel.both_complete(
      () => Differences.new(edits, changes, packing, profile),
      () => Cover.new(spans, packing),
    )
  } else {
    (Differences.new(edits, changes, packing, profile), Cover.new(spans, packing))
  }

  Pileup { packing, cover, locator, profile, differences, reads: all, spacing: proof_only(spacing) }
}

pub fn Pileup.read_count(self) -> Int { @packing.read_count() }

// How many rows it would take to show every read.
pub fn Pileup.row_count(self) -> Int { @packing.row_count }

// Reads are numbered from 0 in the order they were added, and rows from 0 at the top.
pub fn Pileup.row_of(self, read_index: Int) -> Int {
  require 0 <= read_index < @read_count()
  claim never panics
  claim result == @packing.rows()[read_index]

  @packing.row_of(read_index)
}

// Reads in one row never overlap, and there are at least `spacing` letters between them.
pub proof fn reads_in_a_row_are_apart(stack: Pileup, earlier: Int, later: Int) {
  require 0 <= earlier < later < stack.read_count()
  claim stack.read_count() == stack.reads.size
  claim if stack.row_of(earlier) == stack.row_of(later) {
    stack.reads[earlier].end < stack.reads[later].start
      and stack.reads[earlier].end + stack.spacing <= stack.reads[later].start
  }
}

// Every read has a row, and it's only below another row if an earlier read is in its way there.
pub proof fn a_read_has_the_highest_row_with_room(stack: Pileup, index: Int) {
  require 0 <= index < stack.read_count()
  claim 0 <= stack.row_of(index) < stack.row_count()
  claim every row in 0..stack.row_of(index) {
    any earlier in 0..index {
      stack.row_of(earlier) == row
        and stack.reads[index].start < stack.reads[earlier].end + stack.spacing
    }
  }
}

// How many reads cover a letter. A read covers the letters in its gaps too.
pub fn Pileup.depth_at(self, position: Int) -> Int {
  claim result == @reads.count(each => each.start <= position < each.end)

  @profile.depth_at(position)
}

pub fn Pileup.difference_count(self) -> Int {
  claim result == @differences.ranking.tallies.size

  @differences.size
}

// Differences are ranked from 0, by how many reads support them. Of two with equal support, the one
// further left comes first, and at one position, the one that was added first.
pub fn Pileup.difference(self, rank: Int) -> Difference {
  require 0 <= rank < @difference_count()

  // It's a change that some read has there, and its support counts every edit that's the same.
  spec tally = @differences.ranking.tallies[rank]
  claim result.position == tally.position
    and result.change == @differences.changes[tally.change_number]
  claim 0 < result.support == support_of(@edits(), tally.position, tally.change_number)

  @differences.get(rank)
}

// A better rank never has less support.
pub proof fn ranks_go_by_support(stack: Pileup, better: Int, worse: Int) {
  require 0 <= better < worse < stack.difference_count()
  claim if stack.difference(better) returns first and stack.difference(worse) returns second {
    first.support >= second.support
  }
}

// Says what all the reads have at a letter. Its time grows with the number of reads there, and not
// with the number of rows.
pub fn Pileup.letter_at(self, position: Int) -> Letter {
  // Each rank is a difference that some read has there, and they go from the best.
  claim every rank in result.ranks {
    letter.has_rank_at(@differences.ranking, none, position, rank)
  }

  claim every at in 1..result.ranks.size { result.ranks[at - 1] < result.ranks[at] }

  // It agrees with a sort there: every group's difference is listed, and the count is the matching
  // group's size.
  claim if 0 <= position <= 4_294_967_295 and @groups_at(position) returns groups {
    result.matching_count == groups.count(group => group.number == track.matching)
      and every group in groups {
        group.number >= track.matching or result.ranks.has(group.number)
      }
  }

  own = u32.of(position) else return Letter { ranks: [], matching_count: 0 }
  near = @locator.rows_at(own, @packing)
  cells = parallel.map(near, row => @cell_at(own, row))
  proof if @groups_at(position) returns groups {
    cells_are_all_the_groups(self, own, near, cells, groups)
  }

  letter.sum_up(cells)
}

// Works out what each pixel of a window shows.
pub fn Pileup.view(self, window: Window) -> View fails BadWindow {
  claim succeeds == (Scale.new(window) succeeds)
  claim if Scale.new(window) fails fault { fails reason and reason == fault }

  // The depth counts every read, whichever rows the window has room for.
  claim if succeeds {
    result.depths.size == window.width
      and every x, own in result.depths { depth.is_column(@reads, Scale.new(window), x, own) }
  }

  // The summary and each row that the window asks for show their own strongest differences.
  claim if succeeds { @are_shown(result.summary, none, Scale.new(window)) }
  claim if succeeds {
    result.rows.size == max(min(window.rows, @row_count() - window.first_row), 0)
      and result.row_numbers == @rows_in(window)
      and every at, runs in result.rows {
        @are_shown(runs, result.row_numbers[at], Scale.new(window))
      }
  }

  // A row's runs don't depend on its place, even where two differences tie.
  claim if succeeds {
    every at, runs in result.rows { runs == @runs_of(result.row_numbers[at], Scale.new(window)) }
  }

  scale = Scale.new(window)
  shown = @rows_in(window)
  count = count_reads(scale, shown, @packing, @cover, @profile)
  View {
    depths: @profile.columns(scale),
    summary: Line.of_summary(@differences, scale).runs(),
    rows: parallel.map(shown, row => @runs_of(row, scale)),
    row_numbers: shown,
    read_count: count.all,
    left_out: count.left_out,
  }
}

fn Pileup.runs_of(self, row: Int, scale: Scale) -> List<Run> {
  claim @are_shown(result, row, scale)

  Line.of_row(row, @cover, @differences, scale).runs()
}

spec fn Pileup.are_shown(self, runs: [Run], row: Int?, scale: Scale) -> Bool {
  are_runs(runs, scale.width) and every x in 0..scale.width {
    is_shown(@differences.ranking, @reads, row, scale, x, winner_in(runs, x))
  }
}

// No difference is lost at any zoom, except to one with at least as much support. That holds in the
// summary for every read, and in its own row for each read that's shown.
pub proof fn no_difference_is_lost(stack: Pileup, window: Window, each: StoredEdit) {
  require stack.edits().has(each), window.start <= each.position < window.end

  spec support = support_of(stack.edits(), each.position, each.change_number)
  claim if stack.view(window) returns shown {
    stack.has_rival(shown.summary, Scale.new(window), each, support)
      and every at, runs in shown.rows {
        if stack.packing.rows().get(each.owner) == shown.row_numbers[at] {
          stack.has_rival(runs, Scale.new(window), each, support)
        }
      }
  }

  if stack.view(window) returns shown {
    prove every at, runs in shown.rows {
      if stack.packing.rows().get(each.owner) == shown.row_numbers[at] {
        stack.has_rival(runs, Scale.new(window), each, support)
      }
    } by {
      stack_has_rival(stack, runs, shown.row_numbers[at], Scale.new(window), each)
    }
  }
}

// In one of the columns of the edit's first letter, a run shows a difference with this much
// support.
spec fn Pileup.has_rival(self, runs: [Run], scale: Scale, each: StoredEdit, support: Int) -> Bool {
  tallies = @differences.ranking.tallies
  any run in runs {
    run.left < scale.column_after(each.position)
      and scale.column_near(each.position) < run.right
      and run.rank is some(rank)
      and rank < tallies.size
      and tallies[rank].support >= support
  }
}

// A row is the same wherever it is in the stack, whether or not that's sorted.
pub proof fn sorting_only_moves_rows(
  stack: Pileup,
  window: Window,
  sort: Sort?,
  first_row: Int,
  rows: Int,
) {
  spec other = Window { ..window, sort, first_row, rows }
  claim if stack.view(window) returns a and stack.view(other) returns b {
    every at, row in a.row_numbers {
      every other_at, other_row in b.row_numbers {
        if row == other_row { a.rows[at] == b.rows[other_at] }
      }
    }
  }
}

// Two windows with one sort, at any place and zoom, have the same row just where they're equally
// far down the stack.
pub proof fn each_row_has_one_place(stack: Pileup, window: Window, other: Window) {
  require window.sort == other.sort
  claim if stack.view(window) returns a and stack.view(other) returns b {
    every at, row in a.row_numbers {
      every other_at, other_row in b.row_numbers {
        (row == other_row) == (window.first_row + at == other.first_row + other_at)
      }
    }
  }
}

// A window with room for them all has every row.
pub proof fn sorting_loses_no_row(stack: Pileup, window: Window) {
  require window.first_row == 0, window.rows >= stack.row_count()
  claim if stack.view(window) returns shown {
    sorting.has_each_row(shown.row_numbers, stack.row_count())
  }
}

// Draws a window. The picture is as wide as the window, and as tall as its rows need. One
// that would have more than 268,435,456 pixels is refused.
pub fn Pileup.draw(self, window: Window, reference: Reference, style: Style = Style {}) -> Picture
    fails BadWindow {
  spec row_count = max(min(window.rows, @row_count() - window.first_row), 0)
  spec height = 67 + style.graph_height + row_count * style.row_height

  // A sound window is refused just when its whole picture would be over the limit.
  claim succeeds == (Scale.new(window) succeeds and window.width * height <= 268_435_456)
  claim fails :too_large == (Scale.new(window) succeeds and window.width * height > 268_435_456)
  claim if Scale.new(window) fails fault { fails reason and reason == fault }

  // No picture takes over 1 GiB, and none is cut down to fit.
  claim if succeeds { 4 * result.pixels.size <= 1 << 30 }
  claim if succeeds { result.width == window.width and result.height == height }

  // The summary and each row that the window asks for have the colors of their strongest
  // differences.
  claim if succeeds and paint.is_unlettered(Scale.new(window)) {
    paint.is_stack_painted(
      @differences,
      @reads,
      @rows_in(window),
      style,
      Scale.new(window),
      result.pixels,
    )
  }

  scale = Scale.new(window)
  places = @places_in(window)

  // This divides, since the number of pixels can be too large for an Int.
  if style.picture_height(places.end - places.start) > max_pixels / scale.width { fail :too_large }

  shown = @rows_in(window)
  is_all_shown = shown.size == @row_count()
  ((summary, left_out), depths) = parallel.both_complete(
    () => parallel.both_complete(
      () => Line.of_summary(@differences, scale),
      () => if is_all_shown {
        0
      } else {
        count_reads(scale, shown, @packing, @cover, @profile).left_out
      },
    ),
    () => @profile.columns(scale),
  )

  scene = Scene {
    cover: @cover,
    differences: @differences,
    scale,
    shown,
    sorted_at: window.sort?.position,
    depths,
    summary,
    left_out,
  }

  paint.paint(scene, reference, style)
}
