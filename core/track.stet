// Finds the strongest contender in each column of pixels, without visiting most of the contenders.
//
// A contender between two stronger ones can't win a column that's too wide to fit between those. So
// the contenders are sorted into tiers by how wide a column has to be to hide them, and a window
// skips the tiers that it would hide. That usually leaves a few contenders for each column, at any
// zoom.

part proofs/track

import masks
import ./search
import ./window { Scale, Squeeze, last_of }

// The smaller rank wins a column here, though a long insertion may then take it on a tie in support
// (see differences/contest.stet). These two lose to every difference.
internal const matching: u32 = 0xffff_fffe
internal const blank: u32 = 0xffff_ffff

// How far to look on each side of a contender for a stronger one.
const neighbors = 8

// A ranked difference, which competes for the columns of its letters. An insertion covers no
// letters, so it ends where it starts.
internal data Contender { start: u32, end: u32, rank: u32 }

// The contenders go from left to right.
internal spec fn are_contenders(contenders: [Contender]) -> Bool {
  (every contender in contenders { contender.start <= contender.end })
    and every later in 0..contenders.size {
      every earlier in 0..later { contenders[earlier].start <= contenders[later].start }
    }
}

// Each column that the contender covers has gone to it, or to a stronger one.
internal spec fn is_beaten(scale: Scale, contender: Contender, winners: [u32]) -> Bool {
  every x, winner in winners {
    if scale.covers(contender.start, contender.end, x) { winner <= contender.rank }
  }
}

// A column has only changed hands if a stronger contender that covers it has taken it.
internal spec fn is_lowered(
  scale: Scale,
  contenders: [Contender],
  before: [u32],
  winners: [u32],
) -> Bool {
  before.size == winners.size and every x, winner in winners {
    winner == before[x]
      or (winner < before[x] and any contender in contenders {
        contender.rank == winner and scale.covers(contender.start, contender.end, x)
      })
  }
}

// A tier's contenders compete, or are skipped, this many at a time.
const batch_size = 64

// `count` contenders in order of their starts, which may overlap. None wins a column of
// `hidden_from` letters or more, or is longer than `longest`.
//
// `numbers` has their starts, then their ends, then their ranks, and then each batch's best rank
// and last letter. So vector code can read them, and a short tier is only one allocation.
type Tier {
  numbers: List<u32>,
  hidden_from: Int,
  count: u32,
  longest: u32,
  contenders: ProofOnly<List<Contender>>,
}
  claim @count == @contenders.size
    and are_contenders(@contenders)
    and @numbers.size == 3 * @count + 2 * ((@count + batch_size - 1) / batch_size)
  claim are_stored(@numbers, @contenders, @count, @longest)
    and are_summed_up(@numbers, @contenders, @count)

fn Tier.new(contenders: [Contender], hidden_from: Int) -> Tier {
  proved require are_contenders(contenders)
  claim result.contenders == contenders and result.hidden_from == hidden_from

  count = contenders.size
  var numbers = List.filled(3 * count + 2 * count.ceil_div(batch_size), u32(0)), longest: u32 = 0
  spec size = numbers.size
  for batch in 0..count.ceil_div(batch_size) {
    spec done = min(batch * batch_size, count)

    invariant numbers.size == size
      and are_stored(numbers, contenders, done, longest)
      and are_summed_up(numbers, contenders, done)

    var best = blank, reach: u32 = 0
    for at in batch * batch_size..min((batch + 1) * batch_size, count) {
      invariant numbers.size == size
        and are_stored(numbers, contenders, at, longest)
        and are_summed_up(numbers, contenders, done)

      contender = contenders[at]
      (numbers[at], numbers[count + at], numbers[2 * count + at]) =
        (contender.start, contender.end, contender.rank)
      (best, reach) =
        (min(best, contender.rank), max(reach, last_of(contender.start, contender.end)))
      longest = max(longest, contender.end - contender.start)
    }

    (numbers[3 * count + 2 * batch], numbers[3 * count + 2 * batch + 1]) = (best, reach)
  }

  Tier { numbers, hidden_from, count: u32(count), longest, contenders: proof_only(contenders) }
}

internal type Track { tiers: List<Tier>, internal readonly contenders: ProofOnly<List<Contender>> }
  claim are_contenders(@contenders) and are_tiers(@tiers, @contenders)
  claim every contender in @contenders {
    any tier in @tiers { tier.contenders.has(contender) }
  }

// It's quicker to visit `few` contenders than to search another tier.
internal fn Track.new(take contenders: List<Contender>, few: Int = 2048) -> Track {
  proved require are_contenders(contenders)
  claim result.contenders == old contenders

  all: ProofOnly<List<Contender>> = proof_only(contenders)
  var tiers = List<Tier>(), rest = contenders
  while rest.size > few {
    invariant every contender in all {
      rest.has(contender) or any tier in tiers { tier.contenders.has(contender) }
    }

    // Columns that hold four contenders each hide most of them.
    letters = 2 + 4 * Int(rest[rest.size - 1].start - rest[0].start) / rest.size
    is_hidden = find_hidden(rest, u32(min(letters, 0xffff_fffe)))
    count = is_hidden.count(each => each)
    if count <= rest.size / 8 { break }
    (hidden, shown) = split(rest, is_hidden, count)
    prove every contender in hidden { is_hemmed_in(all, contender, letters) } by {
      hemmed_in_stays(rest, all, contender, min(letters, 0xffff_fffe), letters)
    }

    tiers.push(Tier.new(hidden, letters))
    rest = shown
  }

  if not rest.is_empty() {
    tiers.reserve_exact(1)
    tiers.push(Tier.new(rest, Int.max_value()))
  }

  Track { tiers, contenders: all }
}

internal fn Track.size(self) -> Int {
  claim if result == 0 { @contenders.size == 0 }

  @tiers.sum(tier => Int(tier.count))
}

spec fn has_insertions(found: [Contender], contenders: [Contender]) -> Bool {
  every contender in contenders { contender.start < contender.end or found.has(contender) }
}

// The contenders that cover no letters, in any order.
internal fn Track.insertions(self) -> List<Contender> {
  claim every contender in result { @contenders.has(contender) }
  claim has_insertions(result, @contenders)

  var found = List<Contender>()
  for index, tier in @tiers {
    count = Int(tier.count)
    for at in 0..count {
      invariant every done in @tiers[..index] { has_insertions(found, done.contenders) }
      invariant has_insertions(found, tier.contenders[..at])

      (start, end) = (tier.numbers[at], tier.numbers[count + at])
      if start == end {
        found.push(Contender { start, end, rank: tier.numbers[2 * count + at] })
      }
    }
  }

  found
}

// Says of each contender whether any column of this many letters that it touches has a stronger
// one.
simd fn find_hidden(contenders: [Contender], letters: u32) -> List<Bool> {
  proved require are_contenders(contenders), letters < 0xffff_ffff
  claim result.size == contenders.size and every at, contender in contenders {
    if result[at] { is_hemmed_in(contenders, contender, letters) }
  }

  var starts = List.filled(contenders.size + 2 * neighbors, u32(0))
  var ranks = List.filled(contenders.size + 2 * neighbors, blank)
  for at, contender in contenders {
    (starts[at + neighbors], ranks[at + neighbors]) = (contender.start, contender.rank)
  }

  lasts = contenders.map(contender => last_of(contender.start, contender.end))
  var is_hidden = List.filled(contenders.size, false)
  for at in 0..contenders.size {
    (start, rank) = (starts[at + neighbors], ranks[at + neighbors])
    var left = u32.max_value(), right = u32.max_value()
    spec var left_at = 0
    spec var right_at = 0
    for far in 0..neighbors {
      invariant left == 0xffff_ffff
        or (0 <= left_at < at
          and contenders[left_at].rank < rank
          and left == start - contenders[left_at].start)
      invariant right == 0xffff_ffff
        or (at < right_at < contenders.size
          and contenders[right_at].rank < rank
          and lasts[at] <= contenders[right_at].start
          and right == contenders[right_at].start - start)

      (before, after) = (at + far, at + 2 * neighbors - far)
      left = if ranks[before] < rank { start -% starts[before] } else { left }
      is_beyond = (ranks[after] < rank) & (starts[after] >= lasts[at])
      right = if is_beyond { starts[after] -% start } else { right }
      spec left_at = if ranks[before] < rank { before - neighbors } else { left_at }
      spec right_at = if is_beyond { after - neighbors } else { right_at }
    }

    is_hidden[at] = (left <= letters) & (right <= letters -% left)
  }

  is_hidden
}

// Which side a contender goes to is a coin toss, so it's written to both and kept by one.
fn split(
  contenders: [Contender],
  is_hidden: [Bool],
  count: Int,
) -> (List<Contender>, List<Contender>) {
  proved require are_contenders(contenders),
    is_hidden.size == contenders.size,
    count == is_hidden.count(each => each)
  claim is_side(contenders, is_hidden, contenders.size, true, result.0)
    and is_side(contenders, is_hidden, contenders.size, false, result.1)

  zero = Contender { start: 0, end: 0, rank: 0 }
  var hidden = List.filled(count + 1, zero), shown = List.filled(contenders.size - count + 1, zero)
  var hidden_count = 0
  for at, contender in contenders {
    invariant hidden_count == is_hidden[..at].count(each => each)
      and 0 <= hidden_count <= count
      and 0 <= at - hidden_count < shown.size
    invariant is_side(contenders, is_hidden, at, true, hidden[..hidden_count])
    invariant is_side(contenders, is_hidden, at, false, shown[..at - hidden_count])

    (hidden[hidden_count], shown[at - hidden_count]) = (contender, contender)
    hidden_count += Int(is_hidden[at])
  }

  hidden.pop()
  shown.pop()
  (hidden, shown)
}

// Lowers each column's winner to the best rank of the contenders that cover it.
internal simd fn Track.compete(self, scale: Scale, edit winners: [u32]) {
  require winners.size == scale.width
  claim is_lowered(scale, @contenders, old winners, winners)
  claim every contender in @contenders { is_beaten(scale, contender, winners) }

  // The strongest tiers go first, so that the most batches can be skipped.
  squeezed = scale.squeeze()
  for at, tier in reverse @tiers {
    // Only a skipped tier can have a contender that hasn't had its chance.
    invariant every done in @tiers[at..] {
      is_skipped(done, scale)
        or every contender in done.contenders { is_beaten(scale, contender, winners) }
    }

    if (squeezed?.fewest_letters else 0) < tier.hidden_from {
      tier.compete(scale, squeezed, edit winners)
    }
  }

  prove every contender in @contenders { is_beaten(scale, contender, winners) } by {
    skipping_is_safe(self, scale, winners, contender)
  }
}

inline fn Tier.compete(self, scale: Scale, squeezed: Squeeze?, edit winners: [u32]) {
  proved require winners.size == scale.width,
    if squeezed is some(squeeze) { squeeze.scale == scale }
  claim is_lowered(scale, @contenders, old winners, winners)
  claim every contender in @contenders { is_beaten(scale, contender, winners) }

  count = Int(@count)

  // These are the contenders that start in the window, or near enough to reach it.
  first = search.count_below(@numbers[..count], scale.start - @longest, start => start)
  end = search.count_below(@numbers[..count], scale.end, start => start)
  prove every at in 0..count { @numbers[at] == @contenders[at].start }
  prove every at, contender in @contenders {
    first <= at < end or every x: Int { not scale.covers(contender.start, contender.end, x) }
  }

  if first == end { return }

  for batch in first / batch_size..end.ceil_div(batch_size) {
    invariant every at in 0..min(batch * batch_size, count) {
      is_beaten(scale, @contenders[at], winners)
    }

    (from, to) = (max(first, batch * batch_size), min(end, (batch + 1) * batch_size))
    (best, reach) = (@numbers[3 * count + 2 * batch], @numbers[3 * count + 2 * batch + 1])
    if not can_win(best, @numbers[from], reach, scale, winners) {
      prove every at in from..to { is_beaten(scale, @contenders[at], winners) } by {
        prove at / batch_size == batch
        window.covers_within(
          scale,
          @contenders[at].start,
          @contenders[at].end,
          @numbers[from],
          reach,
        )
      }

      continue
    }

    (starts, ends) = (@numbers[from..to], @numbers[count + from..count + to])
    ranks = @numbers[2 * count + from..2 * count + to]
    own: ProofOnly<List<Contender>> = proof_only(@contenders[from..to])
    if squeezed is some(squeeze) {
      compete_squeezed(starts, ends, ranks, squeeze, edit winners, own)
    } else {
      compete_spread(starts, ends, ranks, scale, edit winners, own)
    }
  }
}

// Whether a rank beats any column's winner from one letter to another. Where supports are tied, no
// contender has a stronger one to its right and the tiers hide nothing, so this is what saves the
// time.
inline fn can_win(rank: u32, first: u32, last: u32, scale: Scale, winners: [u32]) -> Bool {
  claim result
    or last < scale.start
    or every x in scale.column_near(first)..scale.column_after(last) { winners[x] <= rank }

  if last < scale.start { return false }
  left = scale.columns_of(max(Int(first), scale.start)).start
  right = scale.columns_of(min(Int(last), scale.end - 1)).end
  winners[left..right].any(winner => rank < winner)
}

inline fn compete_spread(
  starts: [u32],
  ends: [u32],
  ranks: [u32],
  scale: Scale,
  edit winners: [u32],
  contenders: ProofOnly<List<Contender>>,
) {
  proved require are_parts(contenders, starts, ends, ranks), winners.size == scale.width
  claim is_lowered(scale, contenders, old winners, winners)
  claim every contender in contenders { is_beaten(scale, contender, winners) }

  for at, rank in ranks {
    columns = scale.columns_covered(starts[at], ends[at]) else continue
    lower(edit winners, columns.start, columns.end, rank)
  }
}

inline fn compete_squeezed(
  starts: [u32],
  ends: [u32],
  ranks: [u32],
  squeeze: Squeeze,
  edit winners: [u32],
  contenders: ProofOnly<List<Contender>>,
) {
  require starts.size <= 64, ends.size == starts.size, ranks.size == starts.size
  proved require are_parts(contenders, starts, ends, ranks), winners.size == squeeze.scale.width
  proved require every start in starts { start <= squeeze.last }
  claim is_lowered(squeeze.scale, contenders, old winners, winners)
  claim every contender in contenders { is_beaten(squeeze.scale, contender, winners) }

  spec (scale, before) = (squeeze.scale, winners)
  var lefts = [u32(0); 64], rights = [u32(0); 64], own_ranks = [blank; 64]
  for k in 0..starts.size {
    invariant every j in 0..k {
      is_squeezed(scale, contenders[j], lefts[j], rights[j], own_ranks[j])
    }

    last = last_of(starts[k], ends[k])
    (lefts[k], rights[k]) = (squeeze.column_of(starts[k]), squeeze.column_of(last))
    own_ranks[k] = if last < squeeze.start { blank } else { ranks[k] }
    prove every x: Int {
      scale.covers(starts[k], ends[k], x) == (squeeze.start <= last and lefts[k] <= x <= rights[k])
    } by {
      window.covers_squeezed(scale, starts[k], ends[k], x)
    }
  }

  for k in 0..starts.size {
    invariant every j in 0..k { winners[lefts[j]] <= own_ranks[j] }

    winners[lefts[k]] = min(winners[lefts[k]], own_ranks[k])
  }

  var wide = masks.bitmask_x64(k => lefts[k] != rights[k])
  while wide != 0 {
    invariant is_lowered(scale, contenders, before, winners)
    invariant every j in 0..starts.size {
      winners[lefts[j]] <= own_ranks[j]
        and (has_bit(wide, j)
          or every x in Int(lefts[j])..rights[j] + 1 { winners[x] <= own_ranks[j] })
    }

    k = masks.first_set_bit(wide)
    wide = masks.clear_first_set_bit(wide)
    lower(edit winners, Int(lefts[k]) + 1, Int(rights[k]) + 1, own_ranks[k])
  }
}

inline fn lower(edit winners: [u32], left: Int, right: Int, rank: u32) {
  claim every x, winner in winners {
    winner == if left <= x < right { min((old winners)[x], rank) } else { (old winners)[x] }
  }

  for edit winner in winners[left..right] { winner = min(winner, rank) }
}
