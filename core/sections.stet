// Cuts the reference into sections, so that cores can work through them apart, each in its cache.

import sorted/numbers
import ./stored { Extent }

const blocks_per_section = 1024

// Smaller inputs get smaller sections, so that they use several cores too.
const fewest_sections = 8

// The positions from `start` up to `end`, and in order, each block that reaches into them.
internal data Section { start: Int, end: Int, blocks: List<u32> = [] }

// How many sections suit this many blocks. There's a cost for each row in each section, so a deep
// stack gets fewer.
internal fn count_for(block_count: Int, row_count: Int = 1) -> Int {
  wanted = max(block_count / blocks_per_section, fewest_sections)
  max(min(wanted, 2 * block_count / max(row_count, 1)), 1)
}

internal fn is_too_deep_to_share(block_count: Int, row_count: Int) -> Bool {
  count_for(block_count, row_count) < fewest_sections / 2
}

// Returns at most `count` sections, which follow each other and together hold all of the blocks.
internal fn divide(extents: [Extent], count: Int) -> List<Section> {
  if extents.is_empty() { return [] }

  // A block is read once for each section that it reaches, so long ones call for fewer sections.
  var fewer = min(count, extents.size)
  loop {
    decreases fewer

    if try_dividing(extents, fewer) is some(sections) { return sections }
    if fewer <= 1 { panic("one section reads each block once") }
    fewer /= 2
  }
}

fn try_dividing(extents: [Extent], count: Int) -> List<Section>? {
  var sample = List.filled_by(16 * count, k => extents[k * extents.size / (16 * count)].first)
  numbers.sort_u32s(edit sample)
  var first = u32.max_value(), last: u32 = 0
  for extent in extents {
    (first, last) = (min(first, extent.first), max(last, extent.last))
  }

  var cuts = List.filled_by(count, k => Int(if k == 0 { first } else { sample[16 * k] }))
  cuts.push(Int(last) + 1)
  cuts.dedup()

  var sections = List.filled_by(cuts.size - 1, k => Section { start: cuts[k], end: cuts[k + 1] })
  var visits = 0, at = 0
  for block, extent in extents {
    if not cuts[at] <= extent.first < cuts[at + 1] {
      at = cuts.partition_point(cut => cut <= extent.first) - 1
    }

    for edit section in sections[at..] {
      if section.start > extent.last { break }
      section.blocks.push(u32(block))
      visits += 1
    }

    if visits > 3 * extents.size { return none }
  }

  sections
}
