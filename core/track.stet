// Finds the strongest span in each column of pixels, without visiting most of the spans.
//
// A span between two stronger ones can't win a column that's too wide to fit between those. So the
// spans are sorted into tiers by how wide a column has to be to hide them, and a window skips the
// tiers that it would hide. That usually leaves a few spans for each column, at any zoom.

part proofs/track

import masks
import ./search
import ./window { Scale, Squeeze, last_of }

// The smaller rank wins a pixel. These two lose to every difference.
internal const matching: u32 = 0xffff_fffe
internal const blank: u32 = 0xffff_ffff

// How far to look on each side of a span for a stronger one.
const neighbors = 8

// A difference. An insertion covers no letters, so it ends where it starts.
internal data Span { start: u32, end: u32, rank: u32 }

// The spans go from left to right.
internal spec fn are_spans(spans: [Span]) -> Bool {
  (every span in spans { span.start <= span.end }) and every later in 0..spans.size {
    every earlier in 0..later { spans[earlier].start <= spans[later].start }
  }
}

// Each column that the span covers has gone to it, or to a stronger one.
internal spec fn is_beaten(scale: Scale, span: Span, winners: [u32]) -> Bool {
  every x, winner in winners {
    if scale.covers(span.start, span.end, x) { winner <= span.rank }
  }
}

// A column has only changed hands if a stronger span that covers it has taken it.
internal spec fn is_lowered(scale: Scale, spans: [Span], before: [u32], winners: [u32]) -> Bool {
  before.size == winners.size and every x, winner in winners {
    winner == before[x]
      or (winner < before[x] and any span in spans {
        span.rank == winner and scale.covers(span.start, span.end, x)
      })
  }
}

const group_size = 64

// `count` spans in order of their starts, which may overlap. None wins a column of `hidden_from`
// letters or more, or is longer than `longest`.
//
// `numbers` has their starts, then their ends, then their ranks, and then each group's best rank
// and last letter. So vector code can read them, and a short tier is only one allocation.
type Tier {
  numbers: List<u32>,
  hidden_from: Int,
  count: u32,
  longest: u32,
  spans: ProofOnly<List<Span>>,
}
  claim @count == @spans.size
    and are_spans(@spans)
    and @numbers.size == 3 * @count + 2 * ((@count + group_size - 1) / group_size)
  claim are_stored(@numbers, @spans, @count, @longest) and are_summed_up(@numbers, @spans, @count)

fn Tier.new(spans: [Span], hidden_from: Int) -> Tier {
  proved require are_spans(spans)
  claim result.spans == spans and result.hidden_from == hidden_from

  count = spans.size
  var numbers = List.filled(3 * count + 2 * count.ceil_div(group_size), u32(0)), longest: u32 = 0
  spec size = numbers.size
  for group in 0..count.ceil_div(group_size) {
    spec done = min(group * group_size, count)

    invariant numbers.size == size
      and are_stored(numbers, spans, done, longest)
      and are_summed_up(numbers, spans, done)

    var best = blank, reach: u32 = 0
    for at in group * group_size..min((group + 1) * group_size, count) {
      invariant numbers.size == size
        and are_stored(numbers, spans, at, longest)
        and are_summed_up(numbers, spans, done)

      span = spans[at]
      (numbers[at], numbers[count + at], numbers[2 * count + at]) =
        (span.start, span.end, span.rank)
      (best, reach) = (min(best, span.rank), max(reach, last_of(span.start, span.end)))
      longest = max(longest, span.end - span.start)
    }

    (numbers[3 * count + 2 * group], numbers[3 * count + 2 * group + 1]) = (best, reach)
  }

  Tier { numbers, hidden_from, count: u32(count), longest, spans: proof_only(spans) }
}

internal type Track { tiers: List<Tier>, internal readonly spans: ProofOnly<List<Span>> }
  claim are_spans(@spans) and are_tiers(@tiers, @spans)
  claim every span in @spans {
    any tier in @tiers { tier.spans.has(span) }
  }

// It's quicker to visit `few` spans than to search another tier.
internal fn Track.new(take spans: List<Span>, few: Int = 2048) -> Track {
  proved require are_spans(spans)
  claim result.spans == old spans

  all: ProofOnly<List<Span>> = proof_only(spans)
  var tiers = List<Tier>(), rest = spans
  while rest.size > few {
    invariant every span in all {
      rest.has(span) or any tier in tiers { tier.spans.has(span) }
    }

    // Columns that hold four spans each hide most of them.
    letters = 2 + 4 * Int(rest[rest.size - 1].start - rest[0].start) / rest.size
    is_hidden = find_hidden(rest, u32(min(letters, 0xffff_fffe)))
    count = is_hidden.count(each => each)
    if count <= rest.size / 8 { break }
    (hidden, shown) = split(rest, is_hidden, count)
    prove every span in hidden { is_hemmed_in(all, span, letters) } by {
      hemmed_in_stays(rest, all, span, min(letters, 0xffff_fffe), letters)
    }

    tiers.push(Tier.new(hidden, letters))
    rest = shown
  }

  if not rest.is_empty() {
    tiers.reserve_exact(1)
    tiers.push(Tier.new(rest, Int.max_value()))
  }

  Track { tiers, spans: all }
}

internal fn Track.size(self) -> Int {
  claim if result == 0 { @spans.size == 0 }

  @tiers.sum(tier => Int(tier.count))
}

spec fn has_insertions(found: [Span], spans: [Span]) -> Bool {
  every span in spans { span.start < span.end or found.has(span) }
}

// The spans that cover no letters, in any order.
internal fn Track.insertions(self) -> List<Span> {
  claim every span in result { @spans.has(span) }
  claim has_insertions(result, @spans)

  var found = List<Span>()
  for index, tier in @tiers {
    count = Int(tier.count)
    for at in 0..count {
      invariant every done in @tiers[..index] { has_insertions(found, done.spans) }
      invariant has_insertions(found, tier.spans[..at])

      (start, end) = (tier.numbers[at], tier.numbers[count + at])
      if start == end {
        found.push(Span { start, end, rank: tier.numbers[2 * count + at] })
      }
    }
  }

  found
}

// Says of each span whether any column of this many letters that it touches has a stronger one.
simd fn find_hidden(spans: [Span], letters: u32) -> List<Bool> {
  proved require are_spans(spans), letters < 0xffff_ffff
  claim result.size == spans.size and every at, span in spans {
    if result[at] { is_hemmed_in(spans, span, letters) }
  }

  var starts = List.filled(spans.size + 2 * neighbors, u32(0))
  var ranks = List.filled(spans.size + 2 * neighbors, blank)
  for at, span in spans {
    (starts[at + neighbors], ranks[at + neighbors]) = (span.start, span.rank)
  }

  lasts = spans.map(span => last_of(span.start, span.end))
  var is_hidden = List.filled(spans.size, false)
  for at in 0..spans.size {
    (start, rank) = (starts[at + neighbors], ranks[at + neighbors])
    var left = u32.max_value(), right = u32.max_value()
    spec var left_at = 0
    spec var right_at = 0
    for far in 0..neighbors {
      invariant left == 0xffff_ffff
        or (0 <= left_at < at
          and spans[left_at].rank < rank
          and left == start - spans[left_at].start)
      invariant right == 0xffff_ffff
        or (at < right_at < spans.size
          and spans[right_at].rank < rank
          and lasts[at] <= spans[right_at].start
          and right == spans[right_at].start - start)

      (before, after) = (at + far, at + 2 * neighbors - far)
      left = if ranks[before] < rank { start -% starts[before] } else { left }
      is_beyond = (ranks[after] < rank) & (starts[after] >= lasts[at])
      right = if is_beyond { starts[after] -% start } else { right }
      spec left_at = if ranks[before] < rank { before - neighbors } else { left_at }
      spec right_at = if is_beyond { after - neighbors } else { right_at }
    }

    is_hidden[at] = (left <= letters) & (right <= letters -% left)
  }

  is_hidden
}

// Which side a span goes to is a coin toss, so it's written to both and kept by one.
fn split(spans: [Span], is_hidden: [Bool], count: Int) -> (List<Span>, List<Span>) {
  proved require are_spans(spans),
    is_hidden.size == spans.size,
    count == is_hidden.count(each => each)
  claim is_side(spans, is_hidden, spans.size, true, result.0)
    and is_side(spans, is_hidden, spans.size, false, result.1)

  zero = Span { start: 0, end: 0, rank: 0 }
  var hidden = List.filled(count + 1, zero), shown = List.filled(spans.size - count + 1, zero)
  var hidden_count = 0
  for at, span in spans {
    invariant hidden_count == is_hidden[..at].count(each => each)
      and 0 <= hidden_count <= count
      and 0 <= at - hidden_count < shown.size
    invariant is_side(spans, is_hidden, at, true, hidden[..hidden_count])
    invariant is_side(spans, is_hidden, at, false, shown[..at - hidden_count])

    (hidden[hidden_count], shown[at - hidden_count]) = (span, span)
    hidden_count += Int(is_hidden[at])
  }

  hidden.pop()
  shown.pop()
  (hidden, shown)
}

// Lowers each column's winner to the best rank of the spans that cover it.
internal simd fn Track.compete(self, scale: Scale, edit winners: [u32]) {
  require winners.size == scale.width
  claim is_lowered(scale, @spans, old winners, winners)
  claim every span in @spans { is_beaten(scale, span, winners) }

  // The strongest tiers go first, so that the most groups can be skipped.
  squeezed = scale.squeeze()
  for at, tier in reverse @tiers {
    // Only a skipped tier can have a span that hasn't had its chance.
    invariant every done in @tiers[at..] {
      is_skipped(done, scale) or every span in done.spans { is_beaten(scale, span, winners) }
    }

    if (squeezed?.fewest_letters else 0) < tier.hidden_from {
      tier.compete(scale, squeezed, edit winners)
    }
  }

  prove every span in @spans { is_beaten(scale, span, winners) } by {
    skipping_is_safe(self, scale, winners, span)
  }
}

inline fn Tier.compete(self, scale: Scale, squeezed: Squeeze?, edit winners: [u32]) {
  proved require winners.size == scale.width,
    if squeezed is some(squeeze) { squeeze.scale == scale }
  claim is_lowered(scale, @spans, old winners, winners)
  claim every span in @spans { is_beaten(scale, span, winners) }

  count = Int(@count)

  // These are the spans that start in the window, or near enough to reach it.
  first = search.count_below(@numbers[..count], scale.start - @longest, start => start)
  end = search.count_below(@numbers[..count], scale.end, start => start)
  prove every at in 0..count { @numbers[at] == @spans[at].start }
  prove every at, span in @spans {
    first <= at < end or every x: Int { not scale.covers(span.start, span.end, x) }
  }

  if first == end { return }

  for group in first / group_size..end.ceil_div(group_size) {
    invariant every at in 0..min(group * group_size, count) {
      is_beaten(scale, @spans[at], winners)
    }

    (from, to) = (max(first, group * group_size), min(end, (group + 1) * group_size))
    (best, reach) = (@numbers[3 * count + 2 * group], @numbers[3 * count + 2 * group + 1])
    if not can_win(best, @numbers[from], reach, scale, winners) {
      prove every at in from..to { is_beaten(scale, @spans[at], winners) } by {
        prove at / group_size == group
        window.covers_within(scale, @spans[at].start, @spans[at].end, @numbers[from], reach)
      }

      continue
    }

    (starts, ends) = (@numbers[from..to], @numbers[count + from..count + to])
    ranks = @numbers[2 * count + from..2 * count + to]
    own: ProofOnly<List<Span>> = proof_only(@spans[from..to])
    if squeezed is some(squeeze) {
      compete_squeezed(starts, ends, ranks, squeeze, edit winners, own)
    } else {
      compete_spread(starts, ends, ranks, scale, edit winners, own)
    }
  }
}

// Whether a rank beats any column's winner from one letter to another. Where supports are tied, no
// span has a stronger one to its right and the tiers hide nothing, so this is what saves the time.
inline fn can_win(rank: u32, first: u32, last: u32, scale: Scale, winners: [u32]) -> Bool {
  claim result
    or last < scale.start
    or every x in scale.column_near(first)..scale.column_after(last) { winners[x] <= rank }

  if last < scale.start { return false }
  left = scale.columns_of(max(Int(first), scale.start)).start
  right = scale.columns_of(min(Int(last), scale.end - 1)).end
  winners[left..right].any(winner => rank < winner)
}

inline fn compete_spread(
  starts: [u32],
  ends: [u32],
  ranks: [u32],
  scale: Scale,
  edit winners: [u32],
  spans: ProofOnly<List<Span>>,
) {
  proved require are_parts(spans, starts, ends, ranks), winners.size == scale.width
  claim is_lowered(scale, spans, old winners, winners)
  claim every span in spans { is_beaten(scale, span, winners) }

  for at, rank in ranks {
    columns = scale.columns_covered(starts[at], ends[at]) else continue
    lower(edit winners, columns.start, columns.end, rank)
  }
}

inline fn compete_squeezed(
  starts: [u32],
  ends: [u32],
  ranks: [u32],
  squeeze: Squeeze,
  edit winners: [u32],
  spans: ProofOnly<List<Span>>,
) {
  require starts.size <= 64, ends.size == starts.size, ranks.size == starts.size
  proved require are_parts(spans, starts, ends, ranks), winners.size == squeeze.scale.width
  proved require every start in starts { start <= squeeze.last }
  claim is_lowered(squeeze.scale, spans, old winners, winners)
  claim every span in spans { is_beaten(squeeze.scale, span, winners) }

  spec (scale, before) = (squeeze.scale, winners)
  var lefts = [u32(0); 64], rights = [u32(0); 64], own_ranks = [blank; 64]
  for k in 0..starts.size {
    invariant every j in 0..k {
      is_squeezed(scale, spans[j], lefts[j], rights[j], own_ranks[j])
    }

    last = last_of(starts[k], ends[k])
    (lefts[k], rights[k]) = (squeeze.column_of(starts[k]), squeeze.column_of(last))
    own_ranks[k] = if last < squeeze.start { blank } else { ranks[k] }
    prove every x: Int {
      scale.covers(starts[k], ends[k], x) == (squeeze.start <= last and lefts[k] <= x <= rights[k])
    } by {
      window.covers_squeezed(scale, starts[k], ends[k], x)
    }
  }

  for k in 0..starts.size {
    invariant every j in 0..k { winners[lefts[j]] <= own_ranks[j] }

    winners[lefts[k]] = min(winners[lefts[k]], own_ranks[k])
  }

  var wide = masks.bitmask_x64(k => lefts[k] != rights[k])
  while wide != 0 {
    invariant is_lowered(scale, spans, before, winners)
    invariant every j in 0..starts.size {
      winners[lefts[j]] <= own_ranks[j]
        and (has_bit(wide, j)
          or every x in Int(lefts[j])..rights[j] + 1 { winners[x] <= own_ranks[j] })
    }

    k = masks.first_set_bit(wide)
    wide = masks.clear_first_set_bit(wide)
    lower(edit winners, Int(lefts[k]) + 1, Int(rights[k]) + 1, own_ranks[k])
  }
}

inline fn lower(edit winners: [u32], left: Int, right: Int, rank: u32) {
  claim every x, winner in winners {
    winner == if left <= x < right { min((old winners)[x], rank) } else { (old winners)[x] }
  }

  for edit winner in winners[left..right] { winner = min(winner, rank) }
}
