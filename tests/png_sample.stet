// Prints a PNG file, and then the same picture's RGBA bytes, for test/png.py to compare.

import io
import pileup { Edit, Pileup, Reads, Reference, Window }

fn main() {
  // A read of every length gives the encoder a run of every length.
  var reads = Reads.new()
  for length in 1..300 {
    edits = [Edit { position: length + 1, change: :mismatch(pileup.Base.all[length % 5]) }]
    reads.add(2, 2 + length, edits[..length % 2])
  }

  window = Window { start: 0, end: 311, width: 311, rows: 290 }
  picture = Pileup.new(reads).draw(window, Reference { letters: "GATTACA".repeat(40) })
  io.write_stdout(picture.png() + picture.rgba())
}
