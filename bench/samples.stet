// Makes up the three samples of an analyst's sitting, a batch of reads at a time.

import pileup { Base, Change, Edit }
import random { Rng }

// The reads lie in `stretches` equal stretches, which are spread evenly over the reference.
pub data Sample {
  title: Str,
  letters: Size,
  stretches: Size,
  stretch_letters: Size,
  reads: Size,
  shortest: Size,
  longest: Size,
  // There's an error in about 1 letter of this many, and this share are gaps and insertions.
  error_spread: Size,
  indel_share: F64,
}

pub const chromosome = Sample {
  title: "chromosome",
  letters: 64_000_000,
  stretches: 1,
  stretch_letters: 64_000_000,
  reads: 20_000_000,
  shortest: 100,
  longest: 150,
  error_spread: 250,
  indel_share: 0.06,
}

pub const panel = Sample {
  ..chromosome,
  title: "panel",
  stretches: 500,
  stretch_letters: 400,
  reads: 4_000_000,
}

pub const long_reads = Sample {
  title: "long reads",
  letters: 20_000_000,
  stretches: 1,
  stretch_letters: 20_000_000,
  reads: 40_000,
  shortest: 10_000,
  longest: 20_000,
  error_spread: 50,
  indel_share: 0.5,
}

pub fn Sample.stretch_start(self, stretch: Int) -> Int {
  pitch = @letters / @stretches
  stretch * pitch + (pitch - @stretch_letters) / 2
}

// A read's edits stop at `edits_end` in its batch, and begin where the previous read's stop.
pub data Read { start: Int, end: Int, edits_end: Int }
pub data Batch { reads: List<Read> = [], edits: List<Edit> = [] }

const batch_size = 4096

// Calls `visit` with batches that are small enough to stay in the cache, as a file's reader would.
pub fn Sample.sequence<E>(self, visit: fn(Batch) fails E) fails E {
  var rng = random.new(@reads), variants = List<Edit>()
  var position = rng.below(1000)
  while position < @letters {
    variants.push(Edit { position, change: any_change(edit rng, indel_share: 0.3, longest: 12) })
    position += 15 + rng.below(1970)
  }

  var batch = Batch {}, first_variant = 0, place = 0.0
  reads_each = @reads / @stretches
  room = @stretch_letters - @longest
  for index in 0..@reads {
    // This is the least of the stretch's remaining starts, if they're drawn at random.
    if index % reads_each == 0 { place = 0.0 }
    place += (1.0 - place) * (1.0 - rng.float().pow(1.0 / F64(reads_each - index % reads_each)))
    start = @stretch_start(index / reads_each) + (place * F64(room)).to_int_clamped(0, room)
    end = start + @shortest + rng.below(@longest - @shortest + 1)
    while variants.get(first_variant) is some(variant) and variant.position < start {
      first_variant += 1
    }

    @add_edits(edit rng, start, end, variants[first_variant..], edit batch.edits)
    batch.reads.push(Read { start, end, edits_end: batch.edits.size })
    if max(batch.reads.size, batch.edits.size) >= batch_size or index == @reads - 1 {
      visit(batch)
      batch.reads.clear()
      batch.edits.clear()
    }
  }
}

// Half of the reads over a variant have it.
fn Sample.add_edits(
  self,
  edit rng: Rng,
  start: Int,
  end: Int,
  variants: [Edit],
  edit edits: List<Edit>,
) {
  var first_free = start, next_variant = 0, error = start + @letters_to_next_error(edit rng)
  loop {
    var each = Edit { position: error, change: :mismatch(:n) }
    if variants.get(next_variant) is some(variant) and variant.position <= error {
      next_variant += 1
      if rng.chance(0.5) { continue }
      each = variant
    } else {
      each.change = any_change(edit rng, @indel_share, longest: 3)
      error += 1 + @letters_to_next_error(edit rng)
    }

    next_free = each.position + if each.change is :gap(length) { length } else { 1 }
    if next_free > end { return }
    if each.position >= first_free {
      edits.push(each)
      first_free = next_free
    }
  }
}

fn Sample.letters_to_next_error(self, edit rng: Rng) -> Int {
  (-(1.0 - rng.float()).ln() * F64(@error_spread)).to_int_clamped(0, @longest)
}

fn any_change(edit rng: Rng, indel_share: F64, longest: Int) -> Change {
  if not rng.chance(indel_share) { return :mismatch(Base.all[rng.below(4)]) }
  length = 1 + rng.below(longest)
  if rng.chance(0.5) { return :gap(length) }
  var letters = ""
  for _ in 0..length { letters.push_char(Char("ACGT"[rng.below(4)])) }
  :insertion(letters)
}
