// Holds what's worked out once for a set of reads, so that any window is quick to draw.

import parallel
import ./cover { Cover }
import ./depth { Profile }
import ./differences { Difference, Ranking, Tally }
import ./paint { Reference, Style }
import ./picture { Picture }
import ./packed { Lanes, block_size }
import ./reads { Change, Intake, Reads }
import ./stored { StoredEdit }
import ./rows { Packing, Spacing, top_rows }
import ./track { Span, Track }
import ./view { View }
import ./window { BadWindow, Scale, Window }

pub type Pileup {
  packing: Packing,
  cover: Cover,
  rows: List<Track>,
  profile: Profile,
  ranking: Ranking,
  // Every difference once, whichever rows its reads are in.
  summary: Track,
}

// Packs the reads into as many rows as they need. A window then shows as many as it has room for.
pub fn Pileup.new(take reads: Reads, spacing: Spacing = 2) -> Pileup {
  intake = reads.finish()
  (packing, profile) =
    parallel.both_complete(() => rows.pack(intake.spans, spacing), () => Profile.new(intake.spans))

  cover = Cover.new(intake.spans, packing)
  Pileup.of(unpack(intake), packing, cover, profile)
}

fn Pileup.of(
  take reads: Unpacked,
  take packing: Packing,
  take cover: Cover,
  take profile: Profile,
) -> Pileup {
  census = differences.take_census(reads.edits, reads.changes.size)
  ranks = differences.ranks_of(census.tallies)
  marks = marks_of(census.tallies, ranks, reads.changes)
  (rows_of_spans, ranking) = parallel.both_complete(
    () => fill_rows(reads, packing, marks, census.tally_of_edit),
    () => Ranking.new(census.tallies, ranks, reads.changes),
  )

  summary = Track.new(marks)
  Pileup { packing, cover, rows: rows_of_spans, profile, ranking, summary }
}

// A read's edits go from the bound at its own index up to the next bound.
type Unpacked { edit_bounds: List<u32>, edits: List<StoredEdit> = [], changes: List<Change> }

fn unpack(intake: Intake) -> Unpacked {
  var all = Unpacked { edit_bounds: List.filled(intake.spans.size + 1, 0), changes: intake.changes }
  var a: Lanes = [0; block_size], b: Lanes = [0; block_size], c: Lanes = [0; block_size]
  for block in 0..intake.edits.blocks.size {
    for k in 0..intake.edits.get(block, edit a, edit b, edit c) {
      all.edits.push(StoredEdit { position: a[k], change_number: b[k], owner: c[k] })
      all.edit_bounds[c[k] + 1] += 1
    }
  }

  for index in 1..all.edit_bounds.size { all.edit_bounds[index] += all.edit_bounds[index - 1] }
  all
}

fn marks_of(tallies: [Tally], ranks: [u32], changes: [Change]) -> List<Span> {
  List.filled_by(tallies.size, at => {
    start = tallies[at].position
    Span { start, end: start + u32(changes[tallies[at].change_number].span()), rank: ranks[at] }
  })
}

fn fill_rows(reads: Unpacked, packing: Packing, marks: [Span], mark_of_edit: [u32]) -> List<Track> {
  var row_marks = List.filled(packing.row_count, List<Span>())
  bounds = reads.edit_bounds
  deal(
    packing,
    edit row_marks,
    index => bounds[index + 1] - bounds[index],
    (index, edit spans) => {
      for mark in mark_of_edit[bounds[index]..bounds[index + 1]] { spans.push(marks[mark]) }
    },
  )

  var filled = List.filled_by(packing.row_count, _ => Track.new([]))
  parallel.each_index(filled.size, row => { filled[row] = Track.new(row_marks[row].take()) })
  filled
}

// Has each read add its spans to its row. It counts them first, so that no list has to grow.
fn deal(
  packing: Packing,
  edit by_row: [List<Span>],
  count_spans: fn(Int) -> Int,
  add_spans: fn(Int, edit List<Span>),
) {
  var counts = List.filled(by_row.size, 0)
  for index in 0..packing.read_count() { counts[packing.row_of(index)] += count_spans(index) }
  for row, count in counts { by_row[row].reserve_exact(count) }
  for index in 0..packing.read_count() { add_spans(index, edit by_row[packing.row_of(index)]) }
}

pub fn Pileup.read_count(self) -> Int { @packing.read_count() }

// How many rows it would take to show every read.
pub fn Pileup.row_count(self) -> Int { @packing.row_count }

// Reads are numbered from 0 in the order they were added, and rows from 0 at the top.
pub fn Pileup.row_of(self, read_index: Int) -> Int {
  require 0 <= read_index < @read_count()

  @packing.row_of(read_index)
}

// How many reads cover a letter. A read covers the letters in its gaps too.
pub fn Pileup.depth_at(self, position: Int) -> Int { @profile.depth_at(position) }

pub fn Pileup.difference_count(self) -> Int { @ranking.size() }

// Differences are ranked from 0, by how many reads support them. Of two with equal support, the one
// further left comes first, and at one position, the one that was added first.
pub fn Pileup.difference(self, rank: Int) -> Difference {
  require 0 <= rank < @difference_count()

  @ranking.difference(rank)
}

// Works out what each pixel of a window shows.
pub fn Pileup.view(self, window: Window) -> View fails BadWindow {
  scale = Scale.new(window)
  first_row = min(window.first_row, @row_count())
  shown = min(window.rows, @row_count() - first_row)
  (read_count, left_out) = @count_reads_in(scale, first_row, shown)
  View {
    depths: @profile.columns(scale),
    summary: view.summary_runs(@summary, scale),
    rows: parallel.filled_by(shown, at => {
      view.row_runs(@cover, first_row + at, @rows[first_row + at], scale)
    }),
    read_count,
    left_out,
  }
}

// Draws a window. The picture is as wide as the window, and as tall as its rows need.
pub fn Pileup.draw(self, window: Window, reference: Reference, style: Style = Style {}) -> Picture
    fails BadWindow {
  paint.paint(@view(window), @ranking, Scale.new(window), reference, style)
}

// How many reads cover some of the window, and how many of those aren't in the rows that are shown.
// A read in the window either covers its first letter or starts at a later one.
fn Pileup.count_reads_in(self, scale: Scale, first_row: Int, shown: Int) -> (Int, Int) {
  all = @depth_at(scale.start) + @count_started(scale.end) - @count_started(scale.start + 1)
  var left_out = all
  for row in first_row..first_row + shown { left_out -= @cover.count_in(row, scale) }
  (all, left_out)
}

// How many reads start before a position.
fn Pileup.count_started(self, position: Int) -> Int {
  var count = @packing.deep_starts.partition_point(start => start < position)
  for row in 0..min(@row_count(), top_rows) { count += @cover.count_started(row, position) }
  count
}
