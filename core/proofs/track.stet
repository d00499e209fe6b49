// Why a track finds the strongest contender in each column, though it skips most of them.

part of track

// A tier's numbers have its first `done` contenders.
spec fn are_stored(numbers: [u32], contenders: [Contender], done: Int, longest: Int) -> Bool {
  done <= contenders.size and 3 * contenders.size <= numbers.size and every at in 0..done {
    numbers[at] == contenders[at].start
      and numbers[contenders.size + at] == contenders[at].end
      and numbers[2 * contenders.size + at] == contenders[at].rank
      and contenders[at].end - contenders[at].start <= longest
  }
}

// None of the first `done` contenders is stronger, or goes further, than its batch says.
spec fn are_summed_up(numbers: [u32], contenders: [Contender], done: Int) -> Bool {
  done <= contenders.size and every at in 0..done {
    spec batch_at = 3 * contenders.size + 2 * (at / batch_size)
    batch_at + 1 < numbers.size
      and numbers[batch_at] <= contenders[at].rank
      and last_of(contenders[at].start, contenders[at].end) <= numbers[batch_at + 1]
  }
}

// A stronger contender starts on each side of this one, and they start at most `letters` apart.
spec fn is_hemmed_in(contenders: [Contender], contender: Contender, letters: Int) -> Bool {
  any left in contenders {
    left.rank < contender.rank and left.start <= contender.start and any right in contenders {
      right.rank < contender.rank
        and last_of(contender.start, contender.end) <= right.start <= left.start + letters
    }
  }
}

proof fn hemmed_in_stays(
  contenders: [Contender],
  more: [Contender],
  contender: Contender,
  letters: Int,
  more_letters: Int,
) {
  require is_hemmed_in(contenders, contender, letters),
    letters <= more_letters,
    every each in contenders { more.has(each) }
  claim is_hemmed_in(more, contender, more_letters)
}

spec fn are_tiers(tiers: [Tier], contenders: [Contender]) -> Bool {
  every tier in tiers {
    tier.hidden_from > 0 and every contender in tier.contenders {
      contenders.has(contender)
        and (tier.hidden_from > 1 << 32 or is_hemmed_in(contenders, contender, tier.hidden_from))
    }
  }
}

// `side` has those of the first `done` contenders whose flag is `wanted`.
spec fn is_side(
  contenders: [Contender],
  flags: [Bool],
  done: Int,
  wanted: Bool,
  side: [Contender],
) -> Bool {
  done <= contenders.size == flags.size
    and are_contenders(side)
    and (every contender in side {
      any at in 0..done { flags[at] == wanted and contenders[at] == contender }
    })
    and every at in 0..done { flags[at] != wanted or side.has(contenders[at]) }
}

spec fn is_skipped(tier: Tier, scale: Scale) -> Bool {
  scale.letter_count() > scale.width and tier.hidden_from <= scale.letter_count() / scale.width
}

// A contender in a skipped tier loses each of its columns to one of the two that hem it in. That
// one may be skipped too, but then it loses to a still stronger one.
proof fn skipping_is_safe(track: Track, scale: Scale, winners: [u32], contender: Contender) {
  require winners.size == scale.width, track.contenders.has(contender)
  require every tier in track.tiers {
    is_skipped(tier, scale) or every each in tier.contenders { is_beaten(scale, each, winners) }
  }

  decreases contender.rank
  claim is_beaten(scale, contender, winners)

  if track.tiers.first_where(tier => tier.contenders.has(contender)) is some(tier)
      and is_skipped(tier, scale) {
    prove every each in track.contenders {
      if each.rank < contender.rank { is_beaten(scale, each, winners) }
    } by {
      skipping_is_safe(track, scale, winners, each)
    }

    prove every x in 0..winners.size {
      if scale.covers(contender.start, contender.end, x) { winners[x] <= contender.rank }
    } by {
      stronger_one_covers(track.contenders, scale, contender, tier.hidden_from, x)
    }
  }
}

proof fn stronger_one_covers(
  contenders: [Contender],
  scale: Scale,
  contender: Contender,
  letters: Int,
  x: Int,
) {
  require are_contenders(contenders),
    contender.start <= contender.end,
    is_hemmed_in(contenders, contender, letters)
  require scale.letter_count() > scale.width, letters <= scale.letter_count() / scale.width
  require 0 <= x < scale.width, scale.covers(contender.start, contender.end, x)
  claim any each in contenders {
    each.rank < contender.rank and scale.covers(each.start, each.end, x)
  }

  window.columns_are_wide(scale, x)
  window.covers_letters(scale, contender.start, contender.end, x)
}

spec fn are_parts(contenders: [Contender], starts: [u32], ends: [u32], ranks: [u32]) -> Bool {
  contenders.size == starts.size == ends.size == ranks.size and every k, contender in contenders {
    contender.start == starts[k] <= ends[k] == contender.end and contender.rank == ranks[k]
  }
}

// The contender is drawn from column `left` to column `right`, or if it's in none, has a blank
// rank.
spec fn is_squeezed(scale: Scale, contender: Contender, left: Int, right: Int, rank: u32) -> Bool {
  0 <= left <= right < scale.width
    and (rank == blank
      or (rank == contender.rank
        and every x in left..right + 1 { scale.covers(contender.start, contender.end, x) }))
    and every x: Int {
      if scale.covers(contender.start, contender.end, x) {
        left <= x <= right and rank == contender.rank
      }
    }
}
