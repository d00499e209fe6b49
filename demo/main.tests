import ./made_up { Genome, Sequencer }

test "made-up reads are all accepted, and the planted variants outrank the errors" {
  genome = Genome.new(3000, spread: 100, seed: 1)
  var reads = Reads.new()
  genome.sequence(Sequencer {}, (start, end, edits) => reads.add(start, end, edits))
  stack = Pileup.new(reads)
  expect stack.difference(10).support >= 10 and stack.difference(50).support <= 2
}
