// Times the package on ten million reads of a genome, and on three harder shapes of data.

import pileup { Pileup, Reads, Reference, Sort, Window }
import ../demo/made_up { Genome, Sequencer }

fn main() {
  time("short reads", 44_000_000, Sequencer {})
  time("a deep panel", 100_000, Sequencer { depth: 2000 })
  time("one deep region", 600, Sequencer { depth: 1_000_000 })
  time("long noisy reads", 20_000_000, Sequencer { read_length: 20_000, error_rate: 0.02 })
}

fn time(title: Str, size: Size, sequencer: Sequencer) {
  genome = Genome.new(size, spread: 1000, seed: 1)

  // The reads are made beforehand, so that only the package is timed.
  var spans = List<(Int, Int, Int)>(), all_edits = List<pileup.Edit>()
  genome.sequence(sequencer, (start, end, edits) => {
    spans.push((start, end, edits.size))
    all_edits.extend(edits)
  })

  Console.print("{title}: {spans.size.with_commas()} reads, {all_edits.size.with_commas()} edits")
  var began = Clock.monotonic(), reads = Reads.new(), first_edit = 0
  for (start, end, edit_count) in spans {
    reads.add(start, end, all_edits[first_edit..first_edit + edit_count])
    first_edit += edit_count
  }

  report("add", Clock.monotonic() - began)
  began = Clock.monotonic()
  stack = Pileup.new(reads)
  report("pack into {stack.row_count().with_commas()} rows", Clock.monotonic() - began)

  for letters in [200, 20_000, 2_000_000].filter(letters => letters < size) + [size] {
    time_drawing(stack, Reference { letters: genome.letters }, letters)
  }

  time_sorting(stack, Reference { letters: genome.letters })
}

// Checks some of the strongest differences, as README.md does.
fn time_sorting(stack: Pileup, reference: Reference) {
  positions = List.filled_by(20, rank => stack.difference(rank).position)
  var began = Clock.monotonic()
  for position in positions {
    if stack.letter_at(position).ranks.is_empty() { panic("a difference is at its own letter") }
  }

  report("say what's at a letter", (Clock.monotonic() - began) / positions.size)
  began = Clock.monotonic()
  for position in positions {
    (start, sort) = (max(position - 100, 0), Sort { position, limit: 20 })
    window = Window { start, end: start + 200, width: 1920, rows: 80, sort }
    if stack.draw(window, reference).width != 1920 {
      panic("the picture has to be used, or it might not be drawn")
    }
  }

  report("draw 200 letters, sorted", (Clock.monotonic() - began) / positions.size)
}

// Pans across the genome, so that no window finds its reads in the cache.
fn time_drawing(stack: Pileup, reference: Reference, letters: Int) {
  frames = 50
  began = Clock.monotonic()
  for frame in 0..frames {
    start = (reference.letters.size - letters) * frame / frames
    picture = stack.draw(Window { start, end: start + letters, width: 1920, rows: 80 }, reference)
    if picture.width != 1920 {
      panic("the picture has to be used, or it might not be drawn")
    }
  }

  report("draw {letters.with_commas()} letters", (Clock.monotonic() - began) / frames)
}

fn report(step: Str, time: Duration) {
  Console.print("  {step.pad_end(28)}{(time.float_seconds() * 1000.0).to_fixed(1).pad_start(8)} ms")
}
