import ./window { Window }

// Billions of reads would take hundreds of gigabytes to pack, so these tests begin with the steps
// that they'd add up to. Returns each column's total.
fn totals_of(steps: Steps, window: Window) -> List<i128> {
  groups = groups_of(steps, proof_only([]))
  profile = Profile { start: steps.edges[0], groups, reads: proof_only([]) }
  profile.columns(Scale.new(window)).map(column => i128(column.total))
}

test "over two billion reads that span the whole reference are counted" {
  steps = Steps { edges: [0, 0xffff_ffff], depths: [0x8000_0001] }
  expect totals_of(steps, Window { start: 0, end: 1 << 32, width: 1 })
    == [i128(0x8000_0001) * 0xffff_ffff]
}
