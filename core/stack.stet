// Holds what's worked out once for a set of reads, so that any window is quick to draw.

import ./depth { Profile }
import ./differences { Difference, Ranking }
import ./reads { Reads }
import ./rows { EndOrder, Spacing }
import ./view { View }
import ./window { BadWindow, Scale, Window }

pub type Pileup { starts: List<u32>, packing: rows.Packing, profile: Profile, ranking: Ranking }

// Packs the reads into as many rows as they need. A window then shows as many as it has room for.
pub fn Pileup.new(take reads: Reads, spacing: Spacing = 2) -> Pileup {
  by_end = EndOrder.new(reads.ends)
  packing = rows.pack(reads.starts, by_end, spacing)
  profile = Profile.new(reads.starts, by_end)
  census = differences.take_census(reads.edits, reads.changes.size)
  ranks = differences.ranks_of(census.tallies)
  ranking = Ranking.new(census.tallies, ranks, reads.changes)
  Pileup { starts: reads.starts, packing, profile, ranking }
}

pub fn Pileup.read_count(self) -> Int { @packing.row_of_read.size }

// How many rows it would take to show every read.
pub fn Pileup.row_count(self) -> Int { @packing.row_count }

// Reads are numbered from 0 in the order they were added, and rows from 0 at the top.
pub fn Pileup.row_of(self, read_index: Int) -> Int {
  require 0 <= read_index < @read_count()

  @packing.row_of_read[read_index]
}

// How many reads cover a letter. A read covers the letters in its gaps too.
pub fn Pileup.depth_at(self, position: Int) -> Int { @profile.depth_at(position) }

pub fn Pileup.difference_count(self) -> Int { @ranking.size() }

// Differences are ranked from 0, by how many reads support them. Of two with equal support, the one
// further left comes first, and at one position, the one that was added first.
pub fn Pileup.difference(self, rank: Int) -> Difference {
  require 0 <= rank < @difference_count()

  @ranking.difference(rank)
}

// Works out what each pixel of a window shows.
pub fn Pileup.view(self, window: Window) -> View fails BadWindow {
  scale = Scale.new(window)
  View { depths: @profile.columns(scale), read_count: @count_reads_in(scale) }
}

// A read in the window either covers its first letter or starts at a later one.
fn Pileup.count_reads_in(self, scale: Scale) -> Int {
  later = @starts.partition_point(start => start < scale.end)
    - @starts.partition_point(start => start <= scale.start)

  @depth_at(scale.start) + later
}
