import random

test "each section has just the blocks that reach it, and no block is read too often" (seed: u32) {
  var rng = random.new(seed)
  longest = [1, 30, 2000][rng.below(3)]
  extents = List.filled_by(1 + rng.below(60), _ => {
    first = rng.below(1000)
    Extent { at: 0, first: u32(first), last: u32(first + rng.below(longest)) }
  })

  sections = divide(extents, 1 + rng.below(20))
  for at, section in sections {
    expect section.start < section.end and (at == 0 or sections[at - 1].end == section.start)
    expect section.blocks == List.filled_by(extents.size, block => u32(block)).filter(block => {
      extents[block].first < section.end and section.start <= extents[block].last
    })
  }

  expect extents.all(each => sections[0].start <= each.first)
  expect extents.all(each => each.last < sections[sections.size - 1].end)
  expect sections.sum(section => section.blocks.size) <= 3 * extents.size
}
