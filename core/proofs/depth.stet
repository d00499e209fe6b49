// Why the depth counts every read.

part of depth

// There's a letter from `start` up to `end`, and they all have this depth.
spec fn is_flat(reads: [Span], start: Int, end: Int, depth: Int) -> Bool {
  start < end and every position in start..end { depth_of(reads, position) == depth }
}

spec fn are_flat(reads: [Span], edges: [u32], depths: [u32], count: Int) -> Bool {
  count < edges.size
    and count <= depths.size
    and every k in 0..count { is_flat(reads, edges[k], edges[k + 1], depths[k]) }
}

// The depth if only the first `count` reads had been added.
spec fn depth_in(reads: [Span], count: Int, position: Int) -> Int {
  if not 0 < count <= reads.size { return 0 }
  depth_in(reads, count - 1, position)
    + Int(reads[count - 1].start <= position < reads[count - 1].end)
}

proof fn depth_in_all(reads: [Span], position: Int) {
  claim depth_in(reads, reads.size, position) == depth_of(reads, position)

  unfold depth_of(reads, position)
  prove every count in 0..reads.size + 1 {
    depth_in(reads, count, position)
      == reads[..count].count(each => each.start <= position < each.end)
  }
}

spec fn reads_before(reads: StoredReads, block: Int) -> Int { min(block * block_size, reads.size) }

// None of the reads from `from` up to `to` has a letter from `first` up to `end`.
spec fn all_miss(reads: [Span], from: Int, to: Int, first: Int, end: Int) -> Bool {
  0 <= from <= to <= reads.size
    and every index in from..to { reads[index].end <= first or end <= reads[index].start }
}

// The reads between two blocks that a section lists are all outside it.
proof fn skipped_reads_miss(reads: StoredReads, section: Section, at: Int) {
  require reads.is_flushed(), lists_blocks(section, reads.blocks, reads.blocks.size)
  require 0 <= at <= section.blocks.size

  spec to = if at < section.blocks.size {
    reads_before(reads, section.blocks[at])
  } else {
    reads.size
  }

  claim all_miss(reads.all, reads_before(reads, section.after(at)), to, section.start, section.end)

  unfold lists_blocks(section, reads.blocks, reads.blocks.size)
  stored.extents_hold_reads(reads)
}

proof fn misses_add_nothing(reads: [Span], from: Int, to: Int, first: Int, end: Int) {
  require all_miss(reads, from, to, first, end)
  decreases to - from
  claim every position in first..end {
    depth_in(reads, to, position) == depth_in(reads, from, position)
  }

  if from < to { misses_add_nothing(reads, from, to - 1, first, end) }
}

spec fn change_at(reads: [Span], count: Int, first: Int, offset: Int) -> Int {
  depth_in(reads, count, first + offset)
    - if offset == 0 { 0 } else { depth_in(reads, count, first + offset - 1) }
}

// Each change but the last is how much deeper its letter is than the one before.
spec fn are_changes(reads: [Span], count: Int, first: Int, changes: [u32]) -> Bool {
  every offset in 0..changes.size - 1 {
    changes[offset] == change_at(reads, count, first, offset).floor_mod(1 << 32)
  }
}

proof fn changes_skip(reads: [Span], from: Int, to: Int, first: Int, changes: [u32]) {
  require are_changes(reads, from, first, changes),
    all_miss(reads, from, to, first, first + changes.size - 1)
  claim are_changes(reads, to, first, changes)

  misses_add_nothing(reads, from, to, first, first + changes.size - 1)
}

proof fn changes_grow(reads: [Span], index: Int, first: Int, before: [u32], changes: [u32]) {
  require 0 <= index < reads.size, reads[index].start < reads[index].end
  require are_changes(reads, index, first, before), changes.size == before.size
  require every offset in 0..changes.size - 1 {
    changes[offset]
      == (
        before[offset]
          + Int(offset == max(reads[index].start - first, 0))
          - Int(offset == max(reads[index].end - first, 0))
      ).floor_mod(1 << 32)
  }

  claim are_changes(reads, index + 1, first, changes)
}

proof fn depth_follows(reads: [Span], first: Int, changes: [u32], offset: Int) {
  require reads.size < 1 << 32,
    are_changes(reads, reads.size, first, changes),
    0 <= offset < changes.size - 1

  spec before = if offset == 0 { 0 } else { depth_of(reads, first + offset - 1) }
  claim depth_of(reads, first + offset) == (before + changes[offset]) % (1 << 32)

  depth_in_all(reads, first + offset)
  depth_in_all(reads, first + offset - 1)
}

spec fn count_up_to(positions: [u32], limit: Int) -> Int { positions.count(each => each <= limit) }

spec fn rise(positions: [u32]) -> Bool {
  every later in 0..positions.size {
    every earlier in 0..later { positions[earlier] <= positions[later] }
  }
}

// In a section, the depth of the first `count` reads is how many have started, less those ended.
spec fn are_edges(
  reads: [Span],
  count: Int,
  first: Int,
  end: Int,
  starts: [u32],
  ends: [u32],
) -> Bool {
  0 <= count <= reads.size
    and rise(starts)
    and (every each in starts {
      count > 0 and first <= each <= min(max(reads[count - 1].start, first), end)
    })
    and (every each in ends { first <= each <= end })
    and every position in first..end {
      depth_in(reads, count, position)
        == count_up_to(starts, position) - count_up_to(ends, position)
    }
}

proof fn edges_skip(
  reads: [Span],
  from: Int,
  to: Int,
  first: Int,
  end: Int,
  starts: [u32],
  ends: [u32],
) {
  require stored.are_in_order(reads),
    are_edges(reads, from, first, end, starts, ends),
    all_miss(reads, from, to, first, end)
  claim are_edges(reads, to, first, end, starts, ends)

  misses_add_nothing(reads, from, to, first, end)
}

proof fn edges_grow(
  reads: [Span],
  from: Int,
  first: Int,
  end: Int,
  starts: [u32],
  ends: [u32],
  more_starts: [u32],
  more_ends: [u32],
) {
  spec count = more_starts.size

  require stored.are_in_order(reads), are_edges(reads, from, first, end, starts, ends), first < end
  require more_ends.size == count, from + count <= reads.size
  require every k in 0..count {
    more_starts[k] == min(max(reads[from + k].start, first), end)
      and more_ends[k] == min(max(reads[from + k].end, first), end)
  }

  claim are_edges(reads, from + count, first, end, starts + more_starts, ends + more_ends)

  prove every position in first..end {
    depth_in(reads, from + count, position)
      == count_up_to(starts + more_starts, position) - count_up_to(ends + more_ends, position)
  } by {
    prove every k in 0..count + 1 {
      depth_in(reads, from + k, position) - depth_in(reads, from, position)
        == count_up_to(more_starts[..k], position) - count_up_to(more_ends[..k], position)
    }
  }
}

spec fn are_sorted_edges(reads: [Span], first: Int, end: Int, starts: [u32], ends: [u32]) -> Bool {
  rise(starts)
    and rise(ends)
    and starts.size > 0
    and ends.size > 0
    and starts[starts.size - 1] == end
    and ends[ends.size - 1] == end
    and (every each in starts { first <= each <= end })
    and (every each in ends { first <= each <= end })
    and every position in first..end {
      depth_of(reads, position) == count_up_to(starts, position) - count_up_to(ends, position)
    }
}

proof fn edges_sort(
  reads: [Span],
  first: u32,
  end: u32,
  starts: [u32],
  unsorted: [u32],
  ends: [u32],
) {
  require first < end,
    are_edges(reads, reads.size, first, end, starts, unsorted),
    is_permutation(ends, unsorted)
  require every at in 1..ends.size { ends[at - 1] <= ends[at] }
  claim are_sorted_edges(reads, first, end, starts + [end], ends + [end])

  prove rise(ends)
  prove every each in ends { first <= each <= end }
  prove every position in first..end {
    depth_of(reads, position)
      == count_up_to(starts + [end], position) - count_up_to(ends + [end], position)
  } by {
    depth_in_all(reads, position)
  }
}

// Just the first `count` positions have been passed on the way to this one.
spec fn is_between(positions: [u32], count: Int, position: Int) -> Bool {
  0 <= count < positions.size
    and position <= positions[count]
    and (count == 0 or positions[count - 1] <= position)
}

proof fn count_of_sorted(positions: [u32], count: Int, limit: Int) {
  require rise(positions), is_between(positions, count, limit), limit < positions[count]
  claim count_up_to(positions, limit) == count

  prove every k in 0..positions.size + 1 { count_up_to(positions[..k], limit) == min(k, count) }
}

proof fn flat_until(
  reads: [Span],
  first: Int,
  end: Int,
  starts: [u32],
  ends: [u32],
  started: Int,
  ended: Int,
  from: Int,
) {
  require are_sorted_edges(reads, first, end, starts, ends), first <= from
  require is_between(starts, started, from), is_between(ends, ended, from)
  require from < min(starts[started], ends[ended])
  claim is_flat(reads, from, min(starts[started], ends[ended]), started - ended)
  claim 0 <= started - ended <= reads.size

  prove every position in from..min(starts[started], ends[ended]) {
    depth_of(reads, position) == started - ended
  } by {
    count_of_sorted(starts, started, position)
    count_of_sorted(ends, ended, position)
  }

  prove depth_of(reads, from) == started - ended
}
