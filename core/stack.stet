// Holds what's worked out once for a set of reads, so that any window is quick to draw.

import parallel
import ./depth { Profile }
import ./differences { Difference, Ranking, Tally }
import ./paint { Reference, Style }
import ./picture { Picture }
import ./packed { Lanes, block_size }
import ./reads { Change, Intake, Reads }
import ./stored { StoredEdit }
import ./rows { Packing, Spacing }
import ./track { Span, Track, matching }
import ./view { Row, View }
import ./window { BadWindow, Scale, Window }

pub type Pileup {
  starts: List<u32>,
  packing: Packing,
  rows: List<Row>,
  profile: Profile,
  ranking: Ranking,
  // Every difference once, whichever rows its reads are in.
  summary: Track,
}

// Packs the reads into as many rows as they need. A window then shows as many as it has room for.
pub fn Pileup.new(take reads: Reads, spacing: Spacing = 2) -> Pileup {
  intake = reads.finish()
  (packing, profile) =
    parallel.both_complete(() => rows.pack(intake.spans, spacing), () => Profile.new(intake.spans))

  Pileup.of(unpack(intake), packing, profile)
}

fn Pileup.of(take reads: Unpacked, take packing: Packing, take profile: Profile) -> Pileup {
  census = differences.take_census(reads.edits, reads.changes.size)
  ranks = differences.ranks_of(census.tallies)
  marks = marks_of(census.tallies, ranks, reads.changes)
  (rows_of_spans, ranking) = parallel.both_complete(
    () => fill_rows(reads, packing, marks, census.tally_of_edit),
    () => Ranking.new(census.tallies, ranks, reads.changes),
  )

  summary = Track.new(marks)
  Pileup { starts: reads.starts, packing, rows: rows_of_spans, profile, ranking, summary }
}

// A read's edits go from the bound at its own index up to the next bound.
type Unpacked {
  starts: List<u32> = [],
  ends: List<u32> = [],
  edit_bounds: List<u32>,
  edits: List<StoredEdit> = [],
  changes: List<Change>,
}

fn unpack(intake: Intake) -> Unpacked {
  var all = Unpacked { edit_bounds: List.filled(intake.spans.size + 1, 0), changes: intake.changes }
  var a: Lanes = [0; block_size], b: Lanes = [0; block_size], c: Lanes = [0; block_size]
  for block in 0..intake.spans.blocks.size {
    count = intake.spans.get(block, edit a, edit b)
    all.starts.extend(a[..count])
    all.ends.extend(b[..count])
  }

  for block in 0..intake.edits.blocks.size {
    for k in 0..intake.edits.get(block, edit a, edit b, edit c) {
      all.edits.push(StoredEdit { position: a[k], change_number: b[k], owner: c[k] })
      all.edit_bounds[c[k] + 1] += 1
    }
  }

  for index in 1..all.edit_bounds.size { all.edit_bounds[index] += all.edit_bounds[index - 1] }
  all
}

fn marks_of(tallies: [Tally], ranks: [u32], changes: [Change]) -> List<Span> {
  List.filled_by(tallies.size, at => {
    start = tallies[at].position
    Span { start, end: start + u32(changes[tallies[at].change_number].span()), rank: ranks[at] }
  })
}

fn fill_rows(reads: Unpacked, packing: Packing, marks: [Span], mark_of_edit: [u32]) -> List<Row> {
  var row_reads = List.filled(packing.row_count, List<Span>())
  var row_marks = List.filled(packing.row_count, List<Span>())
  _ = parallel.both_complete(
    () => {
      deal(
        packing,
        edit row_reads,
        _ => 1,
        (index, edit spans) => {
          spans.push(Span { start: reads.starts[index], end: reads.ends[index], rank: matching })
        },
      )
    },
    () => {
      bounds = reads.edit_bounds
      deal(
        packing,
        edit row_marks,
        index => bounds[index + 1] - bounds[index],
        (index, edit spans) => {
          for mark in mark_of_edit[bounds[index]..bounds[index + 1]] { spans.push(marks[mark]) }
        },
      )
    },
  )

  var filled = List.filled_by(packing.row_count, _ => Row.new(Track.new([]), Track.new([])))
  parallel.each_index(filled.size, row => {
    filled[row] = Row.new(Track.new(row_reads[row].take()), Track.new(row_marks[row].take()))
  })

  filled
}

// Has each read add its spans to its row. It counts them first, so that no list has to grow.
fn deal(
  packing: Packing,
  edit by_row: [List<Span>],
  count_spans: fn(Int) -> Int,
  add_spans: fn(Int, edit List<Span>),
) {
  var counts = List.filled(by_row.size, 0)
  for index in 0..packing.read_count() { counts[packing.row_of(index)] += count_spans(index) }
  for row, count in counts { by_row[row].reserve_exact(count) }
  for index in 0..packing.read_count() { add_spans(index, edit by_row[packing.row_of(index)]) }
}

pub fn Pileup.read_count(self) -> Int { @packing.read_count() }

// How many rows it would take to show every read.
pub fn Pileup.row_count(self) -> Int { @packing.row_count }

// Reads are numbered from 0 in the order they were added, and rows from 0 at the top.
pub fn Pileup.row_of(self, read_index: Int) -> Int {
  require 0 <= read_index < @read_count()

  @packing.row_of(read_index)
}

// How many reads cover a letter. A read covers the letters in its gaps too.
pub fn Pileup.depth_at(self, position: Int) -> Int { @profile.depth_at(position) }

pub fn Pileup.difference_count(self) -> Int { @ranking.size() }

// Differences are ranked from 0, by how many reads support them. Of two with equal support, the one
// further left comes first, and at one position, the one that was added first.
pub fn Pileup.difference(self, rank: Int) -> Difference {
  require 0 <= rank < @difference_count()

  @ranking.difference(rank)
}

// Works out what each pixel of a window shows.
pub fn Pileup.view(self, window: Window) -> View fails BadWindow {
  scale = Scale.new(window)
  shown = @rows[min(window.first_row, @rows.size)..].first_items(window.rows)
  read_count = @count_reads_in(scale)
  View {
    depths: @profile.columns(scale),
    summary: view.summary_runs(@summary, scale),
    rows: parallel.map(shown, row => row.runs(scale)),
    read_count,
    left_out: read_count - shown.sum(row => row.count_reads_in(scale)),
  }
}

// Draws a window. The picture is as wide as the window, and as tall as its rows need.
pub fn Pileup.draw(self, window: Window, reference: Reference, style: Style = Style {}) -> Picture
    fails BadWindow {
  paint.paint(@view(window), @ranking, Scale.new(window), reference, style)
}

// A read in the window either covers its first letter or starts at a later one.
fn Pileup.count_reads_in(self, scale: Scale) -> Int {
  later = @starts.partition_point(start => start < scale.end)
    - @starts.partition_point(start => start <= scale.start)

  @depth_at(scale.start) + later
}
