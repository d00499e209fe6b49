// Why a track finds the strongest span in each column, though it skips most of them.

part of track

// A tier's numbers have its first `done` spans.
spec fn are_stored(numbers: [u32], spans: [Span], done: Int, longest: Int) -> Bool {
  done <= spans.size and 3 * spans.size <= numbers.size and every at in 0..done {
    numbers[at] == spans[at].start
      and numbers[spans.size + at] == spans[at].end
      and numbers[2 * spans.size + at] == spans[at].rank
      and spans[at].end - spans[at].start <= longest
  }
}

// None of the first `done` spans is stronger, or goes further, than its group says.
spec fn are_summed_up(numbers: [u32], spans: [Span], done: Int) -> Bool {
  done <= spans.size and every at in 0..done {
    spec group_at = 3 * spans.size + 2 * (at / group_size)
    group_at + 1 < numbers.size
      and numbers[group_at] <= spans[at].rank
      and last_of(spans[at].start, spans[at].end) <= numbers[group_at + 1]
  }
}

// A stronger span starts on each side of this one, and they start at most `letters` apart.
spec fn is_hemmed_in(spans: [Span], span: Span, letters: Int) -> Bool {
  any left in spans {
    left.rank < span.rank and left.start <= span.start and any right in spans {
      right.rank < span.rank
        and last_of(span.start, span.end) <= right.start <= left.start + letters
    }
  }
}

proof fn hemmed_in_stays(spans: [Span], more: [Span], span: Span, letters: Int, more_letters: Int) {
  require is_hemmed_in(spans, span, letters),
    letters <= more_letters,
    every each in spans { more.has(each) }
  claim is_hemmed_in(more, span, more_letters)
}

spec fn are_tiers(tiers: [Tier], spans: [Span]) -> Bool {
  every tier in tiers {
    tier.hidden_from > 0 and every span in tier.spans {
      spans.has(span)
        and (tier.hidden_from > 1 << 32 or is_hemmed_in(spans, span, tier.hidden_from))
    }
  }
}

// `side` has those of the first `done` spans whose flag is `wanted`.
spec fn is_side(spans: [Span], flags: [Bool], done: Int, wanted: Bool, side: [Span]) -> Bool {
  done <= spans.size == flags.size
    and are_spans(side)
    and (every span in side {
      any at in 0..done { flags[at] == wanted and spans[at] == span }
    })
    and every at in 0..done { flags[at] != wanted or side.has(spans[at]) }
}

spec fn is_skipped(tier: Tier, scale: Scale) -> Bool {
  scale.letter_count() > scale.width and tier.hidden_from <= scale.letter_count() / scale.width
}

// A span in a skipped tier loses each of its columns to one of the two that hem it in. That one may
// be skipped too, but then it loses to a still stronger one.
proof fn skipping_is_safe(track: Track, scale: Scale, winners: [u32], span: Span) {
  require winners.size == scale.width, track.spans.has(span)
  require every tier in track.tiers {
    is_skipped(tier, scale) or every each in tier.spans { is_beaten(scale, each, winners) }
  }

  decreases span.rank
  claim is_beaten(scale, span, winners)

  if track.tiers.first_where(tier => tier.spans.has(span)) is some(tier)
      and is_skipped(tier, scale) {
    prove every each in track.spans {
      if each.rank < span.rank { is_beaten(scale, each, winners) }
    } by {
      skipping_is_safe(track, scale, winners, each)
    }

    prove every x in 0..winners.size {
      if scale.covers(span.start, span.end, x) { winners[x] <= span.rank }
    } by {
      stronger_one_covers(track.spans, scale, span, tier.hidden_from, x)
    }
  }
}

proof fn stronger_one_covers(spans: [Span], scale: Scale, span: Span, letters: Int, x: Int) {
  require are_spans(spans), span.start <= span.end, is_hemmed_in(spans, span, letters)
  require scale.letter_count() > scale.width, letters <= scale.letter_count() / scale.width
  require 0 <= x < scale.width, scale.covers(span.start, span.end, x)
  claim any each in spans {
    each.rank < span.rank and scale.covers(each.start, each.end, x)
  }

  window.columns_are_wide(scale, x)
  window.covers_letters(scale, span.start, span.end, x)
}

spec fn are_parts(spans: [Span], starts: [u32], ends: [u32], ranks: [u32]) -> Bool {
  spans.size == starts.size == ends.size == ranks.size and every k, span in spans {
    span.start == starts[k] <= ends[k] == span.end and span.rank == ranks[k]
  }
}

// The span is drawn from column `left` to column `right`, or if it's in none, has a blank rank.
spec fn is_squeezed(scale: Scale, span: Span, left: Int, right: Int, rank: u32) -> Bool {
  0 <= left <= right < scale.width
    and (rank == blank
      or (rank == span.rank
        and every x in left..right + 1 { scale.covers(span.start, span.end, x) }))
    and every x: Int {
      if scale.covers(span.start, span.end, x) { left <= x <= right and rank == span.rank }
    }
}
