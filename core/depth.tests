import random
import ./window { Window }

// Billions of reads would take hundreds of gigabytes to pack, so these tests begin with the steps
// that they'd add up to. Returns each column's total.
fn totals_of(steps: Steps, window: Window) -> List<i128> {
  bundles = bundles_of(steps, proof_only([]))
  profile = Profile { start: steps.edges[0], bundles, reads: proof_only([]) }
  profile.columns(Scale.new(window)).map(column => i128(column.total))
}

test "over two billion reads that span the whole reference are counted" {
  steps = Steps { edges: [0, 0xffff_ffff], depths: [0x8000_0001] }
  expect totals_of(steps, Window { start: 0, end: 1 << 32, width: 1 })
    == [i128(0x8000_0001) * 0xffff_ffff]
}

// A total is summed within a block, then over blocks and bundles, and again within a column.
test "totals are exact for any depths, up to the most reads that there's room for" (seed: u32) {
  var rng = random.new(seed)
  cuts = List.filled_by(rng.below([3, 200, 2500][rng.below(3)]), _ => u32(rng.below(1 << 32)))
  var edges = (cuts + [0, 0xffff_ffff]).sorted()
  edges.dedup()

  spread = [1, 1 << 31, (1 << 32) - 2][rng.below(3)]
  depths = List.filled_by(edges.size - 1, _ => u32((1 << 32) - 3 - rng.below(spread)))
  width = 1 << rng.below(3)
  expected = List.filled_by(width, column => {
    (start, end) = ((column << 32) / width, ((column + 1) << 32) / width)
    var total: i128 = 0
    for at, depth in depths {
      total += i128(depth) * max(min(Int(edges[at + 1]), end) - max(Int(edges[at]), start), 0)
    }

    total
  })

  expect totals_of(Steps { edges, depths }, Window { start: 0, end: 1 << 32, width }) == expected
}
