// Cuts the reference into sections, so that cores can work through them apart, each in its cache.

import sorted/numbers
import ./stored { Extent }

const blocks_per_section = 1024

// Smaller inputs get smaller sections, so that they use several cores too.
const fewest_sections = 8

// The positions from `start` up to `end`, and in order, each block that reaches into them.
internal data Section { start: Int, end: Int, blocks: List<u32> = [] }

// The sections follow each other with no holes, no block reaches outside them all, and each lists
// the blocks that reach into it.
internal spec fn are_sections(sections: [Section], extents: [Extent]) -> Bool {
  (every at in 1..sections.size { sections[at - 1].end == sections[at].start })
    and (every section in sections { lists_blocks(section, extents, extents.size) })
    and every extent in extents {
      sections.size > 0
        and sections[0].start <= extent.first
        and extent.last < sections[sections.size - 1].end
    }
}

// Of the first `count` blocks, the section lists each that reaches into it, once and in order.
internal spec fn lists_blocks(section: Section, extents: [Extent], count: Int) -> Bool {
  opaque

  claim if result { 0 <= section.start < section.end }

  0 <= section.start < section.end
    and count <= extents.size
    and every at in 0..section.blocks.size + 1 {
      spec (from, to) =
        (section.after(at), if at < section.blocks.size { Int(section.blocks[at]) } else { count })
      from <= to <= count and every block in from..to { section.misses(extents[block]) }
    }
}

// The block after the first `count` that it lists.
internal spec fn Section.after(self, count: Int) -> Int {
  if 0 < count <= @blocks.size { @blocks[count - 1] + 1 } else { 0 }
}

internal spec fn Section.misses(self, extent: Extent) -> Bool {
  extent.last < @start or @end <= extent.first
}

proof fn one_more_block(section: Section, next: Section, extents: [Extent], block: Int) {
  require lists_blocks(section, extents, block), 0 <= block < extents.size, block < 1 << 32
  require next.start == section.start, next.end == section.end
  require next.blocks == section.blocks + [u32(block)]
    or (next.blocks == section.blocks and section.misses(extents[block]))
  claim lists_blocks(next, extents, block + 1)
}

// How many sections suit this many blocks. There's a cost for each row in each section, so a deep
// stack gets fewer.
internal fn count_for(block_count: Int, row_count: Int = 1) -> Int {
  claim result > 0

  wanted = max(block_count / blocks_per_section, fewest_sections)
  max(min(wanted, 2 * block_count / max(row_count, 1)), 1)
}

internal fn is_too_deep_to_share(block_count: Int, row_count: Int) -> Bool {
  count_for(block_count, row_count) < fewest_sections / 2
}

// Returns at most `count` sections, which follow each other and together hold all of the blocks.
internal fn divide(extents: [Extent], count: Int) -> List<Section> {
  proved require count > 0, every extent in extents { extent.first <= extent.last }
  claim are_sections(result, extents)

  if extents.is_empty() { return [] }

  // A block is read once for each section that it reaches, so long ones call for fewer sections.
  var fewer = min(count, extents.size)
  loop {
    decreases fewer

    if try_dividing(extents, fewer) is some(sections) { return sections }
    if fewer <= 1 { panic("one section reads each block once") }
    fewer /= 2
  }
}

fn try_dividing(extents: [Extent], count: Int) -> List<Section>? {
  proved require count > 0,
    extents.size > 0,
    every extent in extents { extent.first <= extent.last }
  claim if result is some(found) { are_sections(found, extents) }

  var sample = List.filled_by(16 * count, k => extents[k * extents.size / (16 * count)].first)
  numbers.sort_u32s(edit sample)
  prove every later in 0..sample.size {
    every earlier in 0..later { sample[earlier] <= sample[later] }
  }

  var first = u32.max_value(), last: u32 = 0
  for block, extent in extents {
    invariant every earlier in 0..block {
      first <= extents[earlier].first and extents[earlier].last <= last
    }

    (first, last) = (min(first, extent.first), max(last, extent.last))
  }

  var cuts = List.filled_by(count, k => Int(if k == 0 { first } else { sample[16 * k] }))
  prove every each in sample { first <= each <= last }
  prove every at in 1..count { cuts[at - 1] <= cuts[at] }

  prove every cut in cuts { first <= cut <= last }
  cuts.push(Int(last) + 1)
  prove cuts[0] == first and cuts.has(first) and cuts.has(last + 1)
  cuts.dedup()
  prove every later in 0..cuts.size {
    every earlier in 0..later { cuts[earlier] < cuts[later] }
  }

  prove cuts.has(first) and cuts.has(last + 1)
  prove every cut in cuts { first <= cut <= last + 1 }
  var sections = List.filled_by(cuts.size - 1, k => Section { start: cuts[k], end: cuts[k + 1] })
  var visits = 0, at = 0
  for block, extent in extents {
    invariant every k, section in sections {
      section.start == cuts[k]
        and section.end == cuts[k + 1]
        and lists_blocks(section, extents, block)
    }

    if not cuts[at] <= extent.first < cuts[at + 1] {
      at = cuts.partition_point(cut => cut <= extent.first) - 1
    }

    spec before = sections
    for offset, edit section in sections[at..] {
      invariant sections.size == before.size and (offset == 0 or block < 1 << 32)
      invariant every k in 0..sections.size {
        sections[k].start == cuts[k]
          and sections[k].end == cuts[k + 1]
          and sections[k].blocks
            == if at <= k < at + offset {
              before[k].blocks + [u32.wrap(block)]
            } else {
              before[k].blocks
            }
      }

      if section.start > extent.last { break }
      section.blocks.push(u32(block))
      visits += 1
    }

    prove every k in 0..sections.size { lists_blocks(sections[k], extents, block + 1) } by {
      one_more_block(before[k], sections[k], extents, block)
    }

    if visits > 3 * extents.size { return none }
  }

  sections
}
