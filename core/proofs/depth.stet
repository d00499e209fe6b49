// Why the depth counts every read.

part of depth

// There's a letter from `start` up to `end`, and they all have this depth.
spec fn is_flat(reads: [Span], start: Int, end: Int, depth: Int) -> Bool {
  start < end and every position in start..end { depth_of(reads, position) == depth }
}

spec fn are_flat(reads: [Span], edges: [u32], depths: [u32], count: Int) -> Bool {
  count < edges.size
    and count <= depths.size
    and every k in 0..count { is_flat(reads, edges[k], edges[k + 1], depths[k]) }
}

// The depth if only the first `count` reads had been added.
spec fn depth_in(reads: [Span], count: Int, position: Int) -> Int {
  if not 0 < count <= reads.size { return 0 }
  depth_in(reads, count - 1, position)
    + Int(reads[count - 1].start <= position < reads[count - 1].end)
}

proof fn depth_in_all(reads: [Span], position: Int) {
  claim depth_in(reads, reads.size, position) == depth_of(reads, position)
}

spec fn reads_before(reads: StoredReads, block: Int) -> Int { min(block * block_size, reads.size) }

// None of the reads from `from` up to `to` has a letter from `first` up to `end`.
spec fn all_miss(reads: [Span], from: Int, to: Int, first: Int, end: Int) -> Bool {
  0 <= from <= to <= reads.size
    and every index in from..to { reads[index].end <= first or end <= reads[index].start }
}

// The reads between two blocks that a section lists are all outside it.
proof fn skipped_reads_miss(reads: StoredReads, section: Section, at: Int) {
  require reads.is_flushed(), lists_blocks(section, reads.blocks, reads.blocks.size)
  require 0 <= at <= section.blocks.size

  spec to = if at < section.blocks.size {
    reads_before(reads, section.blocks[at])
  } else {
    reads.size
  }

  claim all_miss(reads.all, reads_before(reads, section.after(at)), to, section.start, section.end)

  stored.extents_hold_reads(reads)
}

spec fn change_at(reads: [Span], count: Int, first: Int, offset: Int) -> Int {
  depth_in(reads, count, first + offset)
    - if offset == 0 { 0 } else { depth_in(reads, count, first + offset - 1) }
}

// Each change but the last is how much deeper its letter is than the one before.
spec fn are_changes(reads: [Span], count: Int, first: Int, changes: [u32]) -> Bool {
  every offset in 0..changes.size - 1 {
    changes[offset] == change_at(reads, count, first, offset).floor_mod(1 << 32)
  }
}

proof fn changes_skip(reads: [Span], from: Int, to: Int, first: Int, changes: [u32]) {
  require are_changes(reads, from, first, changes),
    all_miss(reads, from, to, first, first + changes.size - 1)
  claim are_changes(reads, to, first, changes)
}

proof fn changes_grow(reads: [Span], index: Int, first: Int, before: [u32], changes: [u32]) {
  require 0 <= index < reads.size, reads[index].start < reads[index].end
  require are_changes(reads, index, first, before), changes.size == before.size
  require every offset in 0..changes.size - 1 {
    changes[offset]
      == (
        before[offset]
          + Int(offset == max(reads[index].start - first, 0))
          - Int(offset == max(reads[index].end - first, 0))
      ).floor_mod(1 << 32)
  }

  claim are_changes(reads, index + 1, first, changes)
}

proof fn depth_follows(reads: [Span], first: Int, changes: [u32], offset: Int) {
  require reads.size < 1 << 32,
    are_changes(reads, reads.size, first, changes),
    0 <= offset < changes.size - 1

  spec before = if offset == 0 { 0 } else { depth_of(reads, first + offset - 1) }
  claim depth_of(reads, first + offset) == (before + changes[offset]) % (1 << 32)

  depth_in_all(reads, first + offset)
}

spec fn count_up_to(positions: [u32], limit: Int) -> Int { positions.count(each => each <= limit) }

spec fn rise(positions: [u32]) -> Bool {
  every later in 0..positions.size {
    every earlier in 0..later { positions[earlier] <= positions[later] }
  }
}

// In a section, the depth of the first `count` reads is how many have started, less those ended.
spec fn are_edges(
  reads: [Span],
  count: Int,
  first: Int,
  end: Int,
  starts: [u32],
  ends: [u32],
) -> Bool {
  0 <= count <= reads.size
    and rise(starts)
    and (every each in starts {
      count > 0 and first <= each <= min(max(reads[count - 1].start, first), end)
    })
    and (every each in ends { first <= each <= end })
    and every position in first..end {
      depth_in(reads, count, position)
        == count_up_to(starts, position) - count_up_to(ends, position)
    }
}

proof fn edges_skip(
  reads: [Span],
  from: Int,
  to: Int,
  first: Int,
  end: Int,
  starts: [u32],
  ends: [u32],
) {
  require stored.are_in_order(reads),
    are_edges(reads, from, first, end, starts, ends),
    all_miss(reads, from, to, first, end)
  claim are_edges(reads, to, first, end, starts, ends)
}

proof fn edges_grow(
  reads: [Span],
  from: Int,
  first: Int,
  end: Int,
  starts: [u32],
  ends: [u32],
  more_starts: [u32],
  more_ends: [u32],
) {
  spec count = more_starts.size

  require stored.are_in_order(reads), are_edges(reads, from, first, end, starts, ends), first < end
  require more_ends.size == count, from + count <= reads.size
  require every k in 0..count {
    more_starts[k] == min(max(reads[from + k].start, first), end)
      and more_ends[k] == min(max(reads[from + k].end, first), end)
  }

  claim are_edges(reads, from + count, first, end, starts + more_starts, ends + more_ends)

  prove every position in first..end {
    depth_in(reads, from + count, position)
      == count_up_to(starts + more_starts, position) - count_up_to(ends + more_ends, position)
  } by {
    prove every k in 0..count + 1 {
      depth_in(reads, from + k, position) - depth_in(reads, from, position)
        == count_up_to(more_starts[..k], position) - count_up_to(more_ends[..k], position)
    }
  }
}

spec fn are_sorted_edges(reads: [Span], first: Int, end: Int, starts: [u32], ends: [u32]) -> Bool {
  rise(starts)
    and rise(ends)
    and starts.size > 0
    and ends.size > 0
    and starts[starts.size - 1] == end
    and ends[ends.size - 1] == end
    and (every each in starts { first <= each <= end })
    and (every each in ends { first <= each <= end })
    and every position in first..end {
      depth_of(reads, position) == count_up_to(starts, position) - count_up_to(ends, position)
    }
}

proof fn edges_sort(
  reads: [Span],
  first: u32,
  end: u32,
  starts: [u32],
  unsorted: [u32],
  ends: [u32],
) {
  require first < end,
    are_edges(reads, reads.size, first, end, starts, unsorted),
    is_permutation(ends, unsorted)
  require every at in 1..ends.size { ends[at - 1] <= ends[at] }
  claim are_sorted_edges(reads, first, end, starts + [end], ends + [end])
}

// Just the first `count` positions have been passed on the way to this one.
spec fn is_between(positions: [u32], count: Int, position: Int) -> Bool {
  0 <= count < positions.size
    and position <= positions[count]
    and (count == 0 or positions[count - 1] <= position)
}

proof fn count_of_sorted(positions: [u32], count: Int, limit: Int) {
  require rise(positions), is_between(positions, count, limit), limit < positions[count]
  claim count_up_to(positions, limit) == count
}

proof fn flat_until(
  reads: [Span],
  first: Int,
  end: Int,
  starts: [u32],
  ends: [u32],
  started: Int,
  ended: Int,
  from: Int,
) {
  require are_sorted_edges(reads, first, end, starts, ends), first <= from
  require is_between(starts, started, from), is_between(ends, ended, from)
  require from < min(starts[started], ends[ended])
  claim is_flat(reads, from, min(starts[started], ends[ended]), started - ended)
  claim 0 <= started - ended <= reads.size

  prove every position in from..min(starts[started], ends[ended]) {
    depth_of(reads, position) == started - ended
  } by {
    count_of_sorted(starts, started, position)
    count_of_sorted(ends, ended, position)
  }
}

// Like `is_depth`, but with no letters, the numbers are those of an empty Sum.
spec fn sums_up(
  reads: [Span],
  start: Int,
  end: Int,
  total: Int,
  lowest: Int,
  highest: Int,
) -> Bool {
  opaque

  claim if result { start <= end }
  claim if start == end {
    result == (total == 0 and lowest == 0xffff_ffff and highest == 0)
  }

  if start == end { return total == 0 and lowest == 0xffff_ffff and highest == 0 }
  0 <= lowest <= highest <= 0xffff_ffff and is_depth(reads, start, end, total, lowest, highest)
}

proof fn sums_join(reads: [Span], start: Int, middle: Int, end: Int, left: Sum, right: Sum) {
  require sums_up(reads, start, middle, left.total, left.lowest, left.highest)
  require sums_up(reads, middle, end, right.total, right.lowest, right.highest)
  claim sums_up(
    reads,
    start,
    end,
    left.total + right.total,
    min(left.lowest, right.lowest),
    max(left.highest, right.highest),
  )
}

proof fn numbers_join(
  reads: [Span],
  start: Int,
  middle: Int,
  end: Int,
  total: Int,
  lowest: u32,
  highest: u32,
  next_total: Int,
  next_lowest: u32,
  next_highest: u32,
) {
  require sums_up(reads, start, middle, total, lowest, highest)
  require sums_up(reads, middle, end, next_total, next_lowest, next_highest)
  claim sums_up(
    reads,
    start,
    end,
    total + next_total,
    min(lowest, next_lowest),
    max(highest, next_highest),
  )
}

proof fn flat_sums_up(reads: [Span], start: Int, end: Int, depth: u32) {
  require is_flat(reads, start, end, depth)
  claim sums_up(reads, start, end, depth * (end - start), depth, depth)

  unfold sums_up(reads, start, end, depth * (end - start), depth, depth)
  prove depth_of(reads, start) == depth
}

proof fn total_fits(reads: [Span], start: u32, end: u32, total: Int, lowest: Int, highest: Int) {
  require sums_up(reads, start, end, total, lowest, highest)
  claim 0 <= total < 1 << 64
}

// Adds a step to a sum.
proof fn sum_grows(
  reads: [Span],
  start: u32,
  middle: u32,
  end: u32,
  total: Int,
  lowest: u32,
  highest: u32,
  depth: u32,
) {
  require sums_up(reads, start, middle, total, lowest, highest), is_flat(reads, middle, end, depth)

  spec more = total + depth * (end - middle)
  claim sums_up(reads, start, end, more, min(lowest, depth), max(highest, depth)) and more < 1 << 64

  flat_sums_up(reads, middle, end, depth)
  total_fits(reads, start, end, more, min(lowest, depth), max(highest, depth))
}

spec fn step_end(bytes: [u8], at: Int, k: Int) -> Int {
  (packed.number_at(bytes, at, k) + k) % (1 << 32)
}

// A block's bytes and its sum both give the depth of its letters, which begin at `start`.
spec fn holds_steps(reads: [Span], bytes: [u8], sum: Sum, start: Int) -> Bool {
  opaque

  claim if result {
    start < sum.end and sums_up(reads, start, sum.end, sum.total, sum.lowest, sum.highest)
  }

  (depths_at, count) = (packed.after(bytes, sum.at), packed.count_at(bytes, sum.at))
  packed.is_block(bytes, sum.at)
    and packed.is_block(bytes, depths_at)
    and 0 < count == packed.count_at(bytes, depths_at)
    and start < sum.end == step_end(bytes, sum.at, count - 1)
    and sums_up(reads, start, sum.end, sum.total, sum.lowest, sum.highest)
    and every k in 0..count {
      spec from = if k == 0 { start } else { step_end(bytes, sum.at, k - 1) }
      is_flat(reads, from, step_end(bytes, sum.at, k), packed.number_at(bytes, depths_at, k))
    }
}

// The same steps, unpacked.
spec fn are_steps(reads: [Span], start: Int, ends: [u32], depths: [u32], count: Int) -> Bool {
  0 < count <= min(ends.size, depths.size)
    and (every k in 0..count {
      is_flat(reads, step_start(ends, k, start), ends[k], depths[k])
    })
    and every later in 0..count {
      start < ends[later] and every earlier in 0..later { ends[earlier] < ends[later] }
    }
}

spec fn step_start(ends: [u32], step: Int, start: Int) -> Int {
  if 0 < step <= ends.size { ends[step - 1] } else { start }
}

spec fn start_of(blocks: [Sum], block: Int, start: Int) -> Int {
  if 0 < block <= blocks.size { blocks[block - 1].end } else { start }
}

spec fn are_blocks(reads: [Span], bytes: [u8], blocks: [Sum], start: Int, end: Int) -> Bool {
  start_of(blocks, blocks.size, start) == end and every block in 0..blocks.size {
    holds_steps(reads, bytes, blocks[block], start_of(blocks, block, start))
  }
}

proof fn steps_stay(reads: [Span], bytes: [u8], longer: [u8], sum: Sum, start: Int) {
  require holds_steps(reads, bytes, sum, start), bytes.is_prefix_of(longer)
  claim holds_steps(reads, longer, sum, start)

  packed.block_stays(bytes, longer, sum.at)
  packed.block_stays(bytes, longer, packed.after(bytes, sum.at))
}

proof fn blocks_grow(
  reads: [Span],
  bytes: [u8],
  longer: [u8],
  blocks: [Sum],
  start: Int,
  end: Int,
  next: Sum,
) {
  require are_blocks(reads, bytes, blocks, start, end), bytes.is_prefix_of(longer)
  require holds_steps(reads, longer, next, end)
  claim are_blocks(reads, longer, blocks + [next], start, next.end)

  prove every block in 0..blocks.size {
    holds_steps(reads, longer, blocks[block], start_of(blocks, block, start))
  } by {
    steps_stay(reads, bytes, longer, blocks[block], start_of(blocks, block, start))
  }
}

// Where the first `count` bundles end.
spec fn end_of(bundles: [Bundle], count: Int, start: Int) -> Int {
  if 0 < count <= bundles.size { bundles[count - 1].sum.end } else { start }
}

spec fn are_bundles(reads: [Span], bundles: [Bundle], start: Int) -> Bool {
  every at, bundle in bundles {
    bundle.reads == reads and bundle.start == end_of(bundles, at, start) and start < bundle.sum.end
  }
}

// What `fill` knows of where a position is.
spec fn Profile.is_at(
  self,
  position: Int,
  bundle: Int,
  block: Int,
  ends: [u32],
  depths: [u32],
  count: Int,
  step: Int,
) -> Bool {
  if position < @start { return bundle == 0 and block == 0 and count == 0 }
  own = @bundles.get(bundle)
    else return bundle == @bundles.size and end_of(@bundles, bundle, @start) <= position

  block_start = start_of(own.blocks, block, own.start)
  if count == 0 {
    return 0 <= block <= own.blocks.size and position == block_start
  }

  0 <= block < own.blocks.size
    and are_steps(@reads, block_start, ends, depths, count)
    and ends[count - 1] == own.blocks[block].end
    and 0 <= step < count
    and block_start <= step_start(ends, step, block_start) <= position < ends[step]
    and position < ends[count - 1]
}

proof fn outside_adds_zero(profile: Profile, start: Int, from: Int, to: Int, sum: Sum) {
  require sums_up(profile.reads, start, from, sum.total, sum.lowest, sum.highest), from < to
  require to <= profile.start
    or end_of(profile.bundles, profile.bundles.size, profile.start) <= from
  claim sums_up(profile.reads, start, to, sum.total, 0, sum.highest)

  flat_sums_up(profile.reads, from, to, 0)
}

// A column shows the same letter as the one before, or else begins where that one ends.
proof fn next_column(reads: [Span], scale: Scale, column: Int, before: Depth) {
  require 0 < column < scale.width, is_column(reads, scale, column - 1, before)

  spec (left, right) = (scale.letters_of(column - 1), scale.letters_of(column))
  claim if left.end == right.end {
    is_column(reads, scale, column, before)
  } else {
    left.end == right.start
  }
}
