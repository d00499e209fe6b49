// Works out how bold each recurring difference is once letters share pixels.

part of differences

// A recurring difference's kind, and how much of its color it gets once letters share pixels.
// Painting looks these up at random, so they're small.
internal data Look { kind: u8, percent: u8 }

// Whether a recurring difference may have this much of its color once letters share pixels. That
// goes by its share of the reads at its own position, whatever else is in the pixel. It's solid
// just when a third of them have it, and two more, and it's under half if one in a hundred does.
internal spec fn is_boldness(reads: [Span], tally: Tally, change: Change, percent: Int) -> Bool {
  opaque

  here = depth_of(reads, tally.position)
  depth = if change is :insertion(_) {
    max(depth_of(reads, tally.position - 1), here)
  } else {
    here
  }

  30 <= percent <= 100
    and (percent == 100) == (3 * (tally.support - 2) >= depth)
    and if 100 * tally.support <= depth { percent < 50 }
}

// How much of its color a recurring difference gets once letters share pixels, in percent.
fn boldness(tally: Tally, change: Change, profile: Profile) -> u8 {
  proved require tally.support > 1
  claim is_boldness(profile.reads, tally, change, result)

  // An insertion is between two letters, and may be at the end of its reads.
  var depth = profile.depth_at(tally.position)
  if change is :insertion(_) {
    depth = max(depth, profile.depth_at(Int(tally.position) - 1))
  }

  // The root lifts a rare variant above the errors, and even the rarest has twice the color of a
  // lone one.
  share = min(3 * (Int(tally.support) - 2) * 70 * 70 / depth, 70 * 70)
  u8(30 + share.isqrt())
}
