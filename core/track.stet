// Finds the strongest span in each column of pixels, without visiting most of the spans.
//
// A span between two stronger ones can't win a column that's too wide to fit between those. So the
// spans are sorted into tiers by how wide a column has to be to hide them, and a window skips the
// tiers that it would hide. That usually leaves a few spans for each column, at any zoom.

import ./search
import ./window { Scale, Squeeze }

// The smaller rank wins a pixel. These two lose to every difference.
internal const matching: u32 = 0xffff_fffe
internal const blank: u32 = 0xffff_ffff

// How far to look on each side of a span for a stronger one.
const neighbors = 8

// A difference. An insertion covers no letters, so it ends where it starts.
internal data Span { start: u32, end: u32, rank: u32 }

// An insertion competes for the letter after it.
inline fn Span.last(self) -> u32 {
  if @end > @start { @end - 1 } else { @start }
}

// None of the spans wins a column of `hidden_from` letters or more, or is longer than `longest`.
// They may overlap, and are in order of their starts.
type Tier { spans: List<Span>, hidden_from: Int, longest: Int }

fn Tier.new(take spans: List<Span>, hidden_from: Int) -> Tier {
  var longest: u32 = 0
  for span in spans { longest = max(longest, span.end - span.start) }
  Tier { spans, hidden_from, longest }
}

internal type Track { tiers: List<Tier> }

// It's quicker to visit `few` spans than to search another tier.
internal fn Track.new(take spans: List<Span>, few: Int = 2048) -> Track {
  var tiers = List<Tier>(), rest = spans
  while rest.size > few {
    // Columns that hold four spans each hide most of them.
    letters = 2 + 4 * Int(rest[rest.size - 1].start - rest[0].start) / rest.size
    is_hidden = find_hidden(rest, u32(min(letters, 0xffff_fffe)))
    count = is_hidden.count(each => each)
    if count <= rest.size / 8 { break }
    (hidden, shown) = split(rest, is_hidden, count)
    tiers.push(Tier.new(hidden, letters))
    rest = shown
  }

  if not rest.is_empty() {
    tiers.reserve_exact(1)
    tiers.push(Tier.new(rest, Int.max_value()))
  }

  Track { tiers }
}

// Says of each span whether any column of this many letters that it touches has a stronger one.
simd fn find_hidden(spans: [Span], letters: u32) -> List<Bool> {
  var starts = List.filled(spans.size + 2 * neighbors, u32(0))
  var ranks = List.filled(spans.size + 2 * neighbors, blank)
  for at, span in spans {
    (starts[at + neighbors], ranks[at + neighbors]) = (span.start, span.rank)
  }

  lasts = spans.map(span => span.last())
  var is_hidden = List.filled(spans.size, false)
  for at in 0..spans.size {
    (start, rank) = (starts[at + neighbors], ranks[at + neighbors])
    var left = u32.max_value(), right = u32.max_value()
    for far in 0..neighbors {
      (before, after) = (at + far, at + 2 * neighbors - far)
      left = if ranks[before] < rank { start -% starts[before] } else { left }
      is_beyond = (ranks[after] < rank) & (starts[after] >= lasts[at])
      right = if is_beyond { starts[after] -% start } else { right }
    }

    is_hidden[at] = (left <= letters) & (right <= letters -% left)
  }

  is_hidden
}

// Which side a span goes to is a coin toss, so it's written to both and kept by one.
fn split(spans: [Span], is_hidden: [Bool], count: Int) -> (List<Span>, List<Span>) {
  zero = Span { start: 0, end: 0, rank: 0 }
  var hidden = List.filled(count + 1, zero), shown = List.filled(spans.size - count + 1, zero)
  var hidden_count = 0
  for at, span in spans {
    (hidden[hidden_count], shown[at - hidden_count]) = (span, span)
    hidden_count += Int(is_hidden[at])
  }

  hidden.pop()
  shown.pop()
  (hidden, shown)
}

// Lowers each column's winner to the best rank of the spans that cover it.
internal simd fn Track.compete(self, scale: Scale, edit winners: [u32]) {
  require winners.size == scale.width

  for tier in @tiers {
    if scale.squeeze() is some(squeeze) {
      if squeeze.fewest_letters < tier.hidden_from {
        compete_squeezed(tier.near(scale), squeeze, edit winners)
      }
    } else {
      for span in tier.near(scale) {
        columns = scale.columns_covered(span.start, span.end) else continue
        lower(edit winners[columns.start..columns.end], span.rank)
      }
    }
  }
}

// The spans that start in the window, or near enough to reach it.
fn Tier.near(self, scale: Scale) -> [Span] {
  later = @spans[@spans.partition_point(span => span.start < scale.start - @longest)..]
  later[..search.gallop(later, span => span.start < scale.end)]
}

inline fn compete_squeezed(spans: [Span], squeeze: Squeeze, edit winners: [u32]) {
  for span in spans {
    if span.last() < squeeze.start { continue }
    (left, right) = (squeeze.column_of(span.start), squeeze.column_of(span.last()))
    if left == right {
      winners[left] = min(winners[left], span.rank)
    } else {
      lower(edit winners[left..Int(right) + 1], span.rank)
    }
  }
}

inline fn lower(edit winners: [u32], rank: u32) {
  for edit winner in winners { winner = min(winner, rank) }
}
