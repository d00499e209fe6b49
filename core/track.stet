// Finds the strongest span in each column of pixels, without visiting most of the spans.
//
// A span between two stronger ones can't win a column that's too wide to fit between those. So the
// spans are sorted into tiers by how wide a column has to be to hide them, and a window skips the
// tiers that it would hide. That usually leaves a few spans for each column, at any zoom.

import masks
import ./search
import ./window { Scale, Squeeze, last_of }

// The smaller rank wins a pixel. These two lose to every difference.
internal const matching: u32 = 0xffff_fffe
internal const blank: u32 = 0xffff_ffff

// How far to look on each side of a span for a stronger one.
const neighbors = 8

// A difference. An insertion covers no letters, so it ends where it starts.
internal data Span { start: u32, end: u32, rank: u32 }

const group_size = 64

// `count` spans in order of their starts, which may overlap. None wins a column of `hidden_from`
// letters or more, or is longer than `longest`.
//
// `numbers` has their starts, then their ends, then their ranks, and then each group's best rank
// and last letter. So vector code can read them, and a short tier is only one allocation.
type Tier { numbers: List<u32>, hidden_from: Int, count: u32, longest: u32 }

fn Tier.new(spans: [Span], hidden_from: Int) -> Tier {
  count = spans.size
  var numbers = List.filled(3 * count + 2 * count.ceil_div(group_size), u32(0)), longest: u32 = 0
  for group, own in spans.chunks(group_size) {
    var best = blank, reach: u32 = 0
    for k, span in own {
      at = group * group_size + k
      (numbers[at], numbers[count + at], numbers[2 * count + at]) =
        (span.start, span.end, span.rank)
      (best, reach) = (min(best, span.rank), max(reach, last_of(span.start, span.end)))
      longest = max(longest, span.end - span.start)
    }

    (numbers[3 * count + 2 * group], numbers[3 * count + 2 * group + 1]) = (best, reach)
  }

  Tier { numbers, hidden_from, count: u32(count), longest }
}

internal type Track { tiers: List<Tier> }

// It's quicker to visit `few` spans than to search another tier.
internal fn Track.new(take spans: List<Span>, few: Int = 2048) -> Track {
  var tiers = List<Tier>(), rest = spans
  while rest.size > few {
    // Columns that hold four spans each hide most of them.
    letters = 2 + 4 * Int(rest[rest.size - 1].start - rest[0].start) / rest.size
    is_hidden = find_hidden(rest, u32(min(letters, 0xffff_fffe)))
    count = is_hidden.count(each => each)
    if count <= rest.size / 8 { break }
    (hidden, shown) = split(rest, is_hidden, count)
    tiers.push(Tier.new(hidden, letters))
    rest = shown
  }

  if not rest.is_empty() {
    tiers.reserve_exact(1)
    tiers.push(Tier.new(rest, Int.max_value()))
  }

  Track { tiers }
}

// Says of each span whether any column of this many letters that it touches has a stronger one.
simd fn find_hidden(spans: [Span], letters: u32) -> List<Bool> {
  var starts = List.filled(spans.size + 2 * neighbors, u32(0))
  var ranks = List.filled(spans.size + 2 * neighbors, blank)
  for at, span in spans {
    (starts[at + neighbors], ranks[at + neighbors]) = (span.start, span.rank)
  }

  lasts = spans.map(span => last_of(span.start, span.end))
  var is_hidden = List.filled(spans.size, false)
  for at in 0..spans.size {
    (start, rank) = (starts[at + neighbors], ranks[at + neighbors])
    var left = u32.max_value(), right = u32.max_value()
    for far in 0..neighbors {
      (before, after) = (at + far, at + 2 * neighbors - far)
      left = if ranks[before] < rank { start -% starts[before] } else { left }
      is_beyond = (ranks[after] < rank) & (starts[after] >= lasts[at])
      right = if is_beyond { starts[after] -% start } else { right }
    }

    is_hidden[at] = (left <= letters) & (right <= letters -% left)
  }

  is_hidden
}

// Which side a span goes to is a coin toss, so it's written to both and kept by one.
fn split(spans: [Span], is_hidden: [Bool], count: Int) -> (List<Span>, List<Span>) {
  zero = Span { start: 0, end: 0, rank: 0 }
  var hidden = List.filled(count + 1, zero), shown = List.filled(spans.size - count + 1, zero)
  var hidden_count = 0
  for at, span in spans {
    (hidden[hidden_count], shown[at - hidden_count]) = (span, span)
    hidden_count += Int(is_hidden[at])
  }

  hidden.pop()
  shown.pop()
  (hidden, shown)
}

// Lowers each column's winner to the best rank of the spans that cover it.
internal simd fn Track.compete(self, scale: Scale, edit winners: [u32]) {
  require winners.size == scale.width

  // The strongest tiers go first, so that the most groups can be skipped.
  squeezed = scale.squeeze()
  for tier in reverse @tiers {
    if (squeezed?.fewest_letters else 0) < tier.hidden_from {
      tier.compete(scale, squeezed, edit winners)
    }
  }
}

inline fn Tier.compete(self, scale: Scale, squeezed: Squeeze?, edit winners: [u32]) {
  count = Int(@count)

  // These are the spans that start in the window, or near enough to reach it.
  first = search.count_below(@numbers[..count], scale.start - @longest, start => start)
  end = search.count_below(@numbers[..count], scale.end, start => start)
  if first == end { return }

  for group in first / group_size..end.ceil_div(group_size) {
    (from, to) = (max(first, group * group_size), min(end, (group + 1) * group_size))
    (best, reach) = (@numbers[3 * count + 2 * group], @numbers[3 * count + 2 * group + 1])
    if not can_win(best, @numbers[from], reach, scale, winners) { continue }

    (starts, ends) = (@numbers[from..to], @numbers[count + from..count + to])
    ranks = @numbers[2 * count + from..2 * count + to]
    if squeezed is some(squeeze) {
      compete_squeezed(starts, ends, ranks, squeeze, edit winners)
    } else {
      for at, rank in ranks {
        columns = scale.columns_covered(starts[at], ends[at]) else continue
        lower(edit winners[columns.start..columns.end], rank)
      }
    }
  }
}

// Whether a rank beats any column's winner from one letter to another. Where supports are tied, no
// span has a stronger one to its right and the tiers hide nothing, so this is what saves the time.
inline fn can_win(rank: u32, first: u32, last: u32, scale: Scale, winners: [u32]) -> Bool {
  if last < scale.start { return false }
  left = scale.columns_of(max(Int(first), scale.start)).start
  right = scale.columns_of(min(Int(last), scale.end - 1)).end
  winners[left..right].any(winner => rank < winner)
}

inline fn compete_squeezed(
  starts: [u32],
  ends: [u32],
  ranks: [u32],
  squeeze: Squeeze,
  edit winners: [u32],
) {
  require starts.size <= 64, ends.size == starts.size, ranks.size == starts.size

  var lefts = [u32(0); 64], rights = [u32(0); 64], own_ranks = [blank; 64]
  for k in 0..starts.size {
    last = last_of(starts[k], ends[k])
    (lefts[k], rights[k]) = (squeeze.column_of(starts[k]), squeeze.column_of(last))
    own_ranks[k] = if last < squeeze.start { blank } else { ranks[k] }
  }

  for k in 0..starts.size { winners[lefts[k]] = min(winners[lefts[k]], own_ranks[k]) }

  var wide = masks.bitmask_x64(k => lefts[k] != rights[k])
  while wide != 0 {
    k = masks.first_set_bit(wide)
    wide = masks.clear_first_set_bit(wide)
    lower(edit winners[Int(lefts[k]) + 1..Int(rights[k]) + 1], own_ranks[k])
  }
}

inline fn lower(edit winners: [u32], rank: u32) {
  for edit winner in winners { winner = min(winner, rank) }
}
