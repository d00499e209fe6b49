// Counts the reads in a window, and those that are left out, without looking in every row.

import ./cover { Cover }
import ./depth { Profile }
import ./rows { Packing }
import ./window { Scale }

// How many reads cover some of the window, and how many of those aren't in the rows that are shown.
internal data ReadCount { all: Int, left_out: Int }

// A read in the window either covers its first letter, so the depth there counts it, or starts at a
// later one. The top rows are few, so each is asked for those. But there may be a million rows
// below them, so the packing counts all of those rows' at once.
internal fn count_reads(
  scale: Scale,
  shown: [Int],
  packing: Packing,
  cover: Cover,
  profile: Profile,
) -> ReadCount {
  var all = profile.depth_at(scale.start) + packing.count_deep_starts(scale.start + 1, scale.end)
  var in_top_rows = List.filled(packing.top_row_count(), 0)
  for row, edit in_row in in_top_rows {
    (count, starting_later) = cover.count_in(row, scale)
    all += starting_later
    in_row = count
  }

  shown_count = shown.sum(row => in_top_rows.get(row) else cover.count_in(row, scale).0)
  ReadCount { all, left_out: all - shown_count }
}
