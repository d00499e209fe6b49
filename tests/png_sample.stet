// Prints a PNG file, and then the same picture's RGBA bytes, for test/png.py to compare.

import io
import pileup { Base, Edit, Picture, Pileup, Reads, Reference, Style, Window }
import random

fn main() {
  picture = if Env.args().any(arg => arg == "noise") { noise() } else { runs() }
  io.write_stdout(picture.png() + picture.rgba())
}

// A read of every length gives the encoder a run of every length.
fn runs() -> Picture {
  var reads = Reads.new()
  for length in 1..300 {
    edits = [Edit { position: length + 1, change: :mismatch(Base.all[length % 5]) }]
    reads.add(2, 2 + length, edits[..length % 2])
  }

  window = Window { start: 0, end: 311, width: 311, rows: 290 }
  Pileup.new(reads).draw(window, Reference { letters: "GATTACA".repeat(40) })
}

// This hardly compresses, so its file needs more than one chunk of data.
fn noise() -> Picture {
  var reads = Reads.new(), rng = random.new(1)
  for _ in 0..250 {
    edits =
      List.filled_by(1500, position => Edit { position, change: :mismatch(Base.all[rng.below(5)]) })
    reads.add(0, 1500, edits)
  }

  window = Window { start: 0, end: 1500, width: 1500, rows: 250 }
  Pileup.new(reads).draw(window, Reference { letters: "" }, Style { row_height: 1 })
}
