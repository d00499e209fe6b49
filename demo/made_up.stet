// Makes up a genome, and the reads that a sequencer might give for it.

import pileup { Base, Edit }
import random { Rng }

// A real difference from the reference, which this share of the reads have.
data Variant { difference: Edit, share: F64 }

pub type Genome { pub readonly letters: List<u8>, variants: List<Variant> }

pub data Sequencer { depth: Int = 30, read_length: Int = 150, error_rate: F64 = 0.004 }

// `spread` is about how many letters there are from one variant to the next.
pub fn Genome.new(size: Size, spread: Int, seed: Int) -> Genome {
  var rng = random.new(seed), variants = List<Variant>()
  var genome = Genome { letters: List.filled_by(size, _ => "ACGT"[rng.below(4)]), variants: [] }
  var position = rng.below(spread)
  while position < size {
    difference = genome.random_edit(edit rng, position, indel_share: 0.3, longest: 12)
    variants.push(Variant { difference, share: [0.2, 0.5, 0.5, 1.0][rng.below(4)] })
    position += 15 + rng.below(2 * spread)
  }

  genome.variants = variants
  genome
}

fn Genome.random_edit(self, edit rng: Rng, position: Int, indel_share: F64, longest: Int) -> Edit {
  if not rng.chance(indel_share) {
    own = "ACGT".find(@letters[position]) else panic("a made-up genome has only these letters")
    return Edit { position, change: :mismatch(Base.all[(own + 1 + rng.below(3)) % 4]) }
  }

  length = 1 + rng.below(longest)
  if rng.chance(0.5) { return Edit { position, change: :gap(length) } }
  Edit { position, change: :insertion("GATTACA".repeat(2)[..length]) }
}

// Calls `visit` with each read's start, end and edits, in order. The depth drifts up and down.
pub fn Genome.sequence<E>(self, sequencer: Sequencer, visit: fn(Int, Int, [Edit]) fails E) fails E {
  var rng = random.new(@letters.size), edits = List<Edit>(), place = 0.0, first_variant = 0
  mean_stride = F64(sequencer.read_length) / F64(sequencer.depth)
  loop {
    start = place.to_int() else panic("a genome is finite")
    end = start + sequencer.read_length - rng.below(sequencer.read_length / 4 + 1)
    if end > @letters.size { return }
    while @variants.get(first_variant) is some(variant) and variant.difference.position < start {
      first_variant += 1
    }

    edits.clear()
    for variant in @variants[first_variant..] {
      if variant.difference.position >= end { break }
      if rng.chance(variant.share) { edits.push(variant.difference) }
    }

    var position = start + letters_to_next_error(edit rng, sequencer)
    while position < end {
      edits.push(@random_edit(edit rng, position, indel_share: 0.06, longest: 1))
      position += 1 + letters_to_next_error(edit rng, sequencer)
    }

    put_in_order(edit edits, end)
    visit(start, end, edits)
    drift = 1.0 + 0.3 * (place / 900.0).sin() + 0.25 * (place / 23_000.0).sin()
    place += 0.875 * mean_stride * exponential(edit rng) / drift
  }
}

fn exponential(edit rng: Rng) -> F64 { -(1.0 - rng.float()).ln() }

fn letters_to_next_error(edit rng: Rng, sequencer: Sequencer) -> Int {
  (exponential(edit rng) / sequencer.error_rate).to_int_clamped(0, sequencer.read_length)
}

// Sorts a read's edits, and drops any that run into the one before or past the read's end.
fn put_in_order(edit edits: List<Edit>, end: Int) {
  edits.sort_by(each => each.position)
  var first_free = 0, at = 0
  while at < edits.size {
    next_free = edits[at].position + if edits[at].change is :gap(length) { length } else { 1 }
    if edits[at].position < first_free or next_free > end {
      edits.remove(at)
    } else {
      first_free = next_free
      at += 1
    }
  }
}
