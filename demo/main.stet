// Draws one made-up pileup at four zooms, and saves the pictures in the current folder.

import io
import pileup { Pileup, Reads, Reference, Window }
import ./made_up { Genome, Sequencer }

// This genome has an insertion, a mismatch and a gap close together here.
const center = 319_505

fn main() {
  genome = Genome.new(1_000_000, spread: 400, seed: 10)
  var reads = Reads.new()
  genome.sequence(Sequencer {}, (start, end, edits) => reads.add(start, end, edits))
  stack = Pileup.new(reads)
  Console.print("{stack.read_count().with_commas()} reads need {stack.row_count()} rows")

  for letters in [120, 1200, 12_000, 120_000] {
    start = center - letters / 2
    window = Window { start, end: start + letters, width: 1200, rows: 40 }
    picture = stack.draw(window, Reference { letters: genome.letters })
    io.save("pileup-{letters}.png", picture.png())
    Console.print("saved pileup-{letters}.png")
  }
}
