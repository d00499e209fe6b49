// Holds what's worked out once for a set of reads, so that any window is quick to draw.

import ./reads { Reads }
import ./rows { EndOrder, Spacing }

pub type Pileup { packing: rows.Packing }

// Packs the reads into as many rows as they need. A window then shows as many as it has room for.
pub fn Pileup.new(take reads: Reads, spacing: Spacing = 2) -> Pileup {
  by_end = EndOrder.new(reads.ends)
  Pileup { packing: rows.pack(reads.starts, by_end, spacing) }
}

pub fn Pileup.read_count(self) -> Int { @packing.row_of_read.size }

// How many rows it would take to show every read.
pub fn Pileup.row_count(self) -> Int { @packing.row_count }

// Reads are numbered from 0 in the order they were added, and rows from 0 at the top.
pub fn Pileup.row_of(self, read_index: Int) -> Int {
  require 0 <= read_index < @read_count()

  @packing.row_of_read[read_index]
}
