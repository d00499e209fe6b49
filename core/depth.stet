// Counts the reads over each letter. It never looks at rows, so it can't miss a read that has none.
//
// The depth is kept as steps, in packed blocks. Blocks and bundles of blocks are summed up, so that
// a column which covers one whole needn't look inside it.

part proofs/depth

import parallel
import sorted/numbers
import ./packed { Lanes, block_size }
import ./search
import ./sections { Section, lists_blocks }
import ./stored { Span, StoredReads }
import ./window { Range, Scale }

const blocks_per_bundle = 16

// Counting letter by letter beats sorting the reads' ends, up to this many letters for each read.
const most_letters_to_count = 8

// The depth of the letters from `start` up to, but not including, `end`. `total` is the sum of
// their depths, so the mean is `total` divided by `end - start`. It can be too large for an Int.
pub data Depth { start: Int, end: Int, lowest: Int, highest: Int, total: u64 }

// How many reads cover a letter.
internal spec fn depth_of(reads: [Span], position: Int) -> Int {
  opaque

  claim 0 <= result <= reads.size

  reads.count(each => each.start <= position < each.end)
}

// These are the total, the lowest and the highest depth of the letters from `start` up to `end`.
internal spec fn is_depth(
  reads: [Span],
  start: Int,
  end: Int,
  total: Int,
  lowest: Int,
  highest: Int,
) -> Bool {
  start < end
    and total == range_list(start, end).sum(position => depth_of(reads, position))
    and (every position in start..end { lowest <= depth_of(reads, position) <= highest })
    and (any position in start..end { depth_of(reads, position) == lowest })
    and (any position in start..end { depth_of(reads, position) == highest })
}

internal fn Depth.mean_rounded_up(self) -> Int { Int(@total.ceil_div(u64(@end - @start))) }

// Sums up the letters from the previous sum's end to this one's. For a block, `at` is where its
// steps are in its bundle's bytes.
type Sum { total: u64 = 0, end: u32 = 0, lowest: u32 = 0xffff_ffff, highest: u32 = 0, at: u32 = 0 }

// A run of blocks, whose steps share one list of bytes.
type Bundle {
  sum: Sum,
  blocks: List<Sum>,
  bytes: List<u8>,
  reads: ProofOnly<List<Span>>,
  start: ProofOnly<Int>,
}
  claim @blocks.size > 0
    and @start < @sum.end
    and are_blocks(@reads, @bytes, @blocks, @start, @sum.end)
  claim sums_up(@reads, @start, @sum.end, @sum.total, @sum.lowest, @sum.highest)

// The depth is 0 before `start`, and after the last bundle.
internal type Profile {
  start: Int,
  bundles: List<Bundle>,
  internal readonly reads: ProofOnly<List<Span>>,
}
  claim are_bundles(@reads, @bundles, @start)
  claim every each in @reads {
    @start <= each.start and each.end <= end_of(@bundles, @bundles.size, @start)
  }

internal fn Profile.new(reads: StoredReads) -> Profile {
  proved require reads.is_flushed()
  claim result.reads == reads.all

  parts = sections.divide(reads.blocks, sections.count_for(reads.blocks.size))
  found = parallel.filled_by(parts.size, at => bundles_in(reads, parts[at]))
  start = parts.first()?.start else 0
  spec all_found = found
  var bundles = List<Bundle>()
  for at, some_bundles in take found {
    invariant end_of(bundles, bundles.size, start)
      == if at == 0 { start } else { parts[at - 1].end }

    bundles.append(some_bundles)
  }

  proof stored.extents_hold_reads(reads)
  Profile { start, bundles, reads: proof_only(reads.all) }
}

fn bundles_in(reads: StoredReads, section: Section) -> List<Bundle> {
  proved require reads.is_flushed(), lists_blocks(section, reads.blocks, reads.blocks.size)
  claim are_bundles(reads.all, result, section.start)
  claim end_of(result, result.size, section.start) == section.end

  is_dense = section.end - section.start <= most_letters_to_count * block_size * section.blocks.size
  steps = if is_dense { count_steps(reads, section) } else { sort_steps(reads, section) }
  bundles_of(steps, proof_only(reads.all))
}

// Each depth holds from the edge at its own index up to the next edge.
type Steps { edges: List<u32>, depths: List<u32> }

// The steps give the depth of every letter from `start` up to `end`.
spec fn Steps.have_depths(self, reads: [Span], start: Int, end: Int) -> Bool {
  @depths.size > 0
    and are_flat(reads, @edges, @depths, @depths.size)
    and @edges[0] == start
    and @edges[@depths.size] == end
}

simd fn count_steps(reads: StoredReads, section: Section) -> Steps {
  proved require reads.is_flushed(), lists_blocks(section, reads.blocks, reads.blocks.size)
  claim result.have_depths(reads.all, section.start, section.end)

  (first, end) = (u32(section.start), u32(section.end))

  // A depth can't be negative, but a change can, so these wrap.
  var changes = List.filled(section.end - section.start + 1, u32(0))
  var starts: Lanes = [0; block_size], ends: Lanes = [0; block_size]
  for at, block in section.blocks {
    invariant are_changes(reads.all, reads_before(reads, section.after(at)), first, changes)

    proof skipped_reads_miss(reads, section, at)
    for k in 0..reads.get(block, edit starts, edit ends) {
      invariant are_changes(reads.all, block * block_size + k, first, changes)

      spec before = changes
      changes[starts[k].clamp(first, end) - first] +%= 1
      changes[ends[k].clamp(first, end) - first] -%= 1
      proof changes_grow(reads.all, block * block_size + k, first, before, changes)
    }
  }

  proof changes_skip(
    reads.all,
    reads_before(reads, section.after(section.blocks.size)),
    reads.size,
    first,
    changes,
  )

  // Each step's depth overwrites a change that's been read.
  spec all_changes = changes
  var edges = List.filled(changes.size, first), depth = changes[0], count = 1
  for offset in 1..changes.size - 1 {
    invariant 1 <= count <= offset and edges.size == changes.size == all_changes.size
    invariant every later in offset..changes.size { changes[later] == all_changes[later] }
    invariant depth == depth_of(reads.all, first + offset - 1) and depth == changes[count - 1]
    invariant edges[0] == first and are_flat(reads.all, edges, changes, count - 1)
    invariant is_flat(reads.all, edges[count - 1], first + offset, depth)

    proof depth_follows(reads.all, first, all_changes, offset)
    change = changes[offset]
    depth +%= change
    (edges[count], changes[count]) = (first +% u32.wrap(offset), depth)
    count += Int(change != 0)
  }

  edges[count] = end
  changes.truncate(count)
  Steps { edges, depths: changes }
}

fn sort_steps(reads: StoredReads, section: Section) -> Steps {
  proved require reads.is_flushed(), lists_blocks(section, reads.blocks, reads.blocks.size)
  claim result.have_depths(reads.all, section.start, section.end)

  (first, end) = (u32(section.start), u32(section.end))
  var all_starts = List<u32>(), all_ends = List<u32>()
  var starts: Lanes = [0; block_size], ends: Lanes = [0; block_size]
  for at, block in section.blocks {
    invariant are_edges(
      reads.all,
      reads_before(reads, section.after(at)),
      first,
      end,
      all_starts,
      all_ends,
    )

    proof skipped_reads_miss(reads, section, at)
    proof edges_skip(
      reads.all,
      reads_before(reads, section.after(at)),
      reads_before(reads, block),
      first,
      end,
      all_starts,
      all_ends,
    )
    count = reads.get(block, edit starts, edit ends)
    for k in 0..count {
      (starts[k], ends[k]) = (starts[k].clamp(first, end), ends[k].clamp(first, end))
    }

    proof edges_grow(
      reads.all,
      block * block_size,
      first,
      end,
      all_starts,
      all_ends,
      starts[..count],
      ends[..count],
    )
    all_starts.extend(starts[..count])
    all_ends.extend(ends[..count])
  }

  proof edges_skip(
    reads.all,
    reads_before(reads, section.after(section.blocks.size)),
    reads.size,
    first,
    end,
    all_starts,
    all_ends,
  )
  spec unsorted = all_ends
  numbers.sort_u32s(edit all_ends)
  proof edges_sort(reads.all, first, end, all_starts, unsorted, all_ends)
  all_starts.push(end)
  all_ends.push(end)
  merge(all_starts, all_ends, first, end, proof_only(reads.all))
}

// Goes through the reads' starts and ends together. Both lists are sorted, and finish with `end`.
inline fn merge(
  starts: [u32],
  ends: [u32],
  first: u32,
  end: u32,
  reads: ProofOnly<List<Span>>,
) -> Steps {
  proved require first < end,
    reads.size < 1 << 32,
    are_sorted_edges(reads, first, end, starts, ends)
  claim result.have_depths(reads, first, end)

  // Whether a start or an end comes next is a coin toss, so the loop doesn't branch on it. A depth
  // only wraps between two reads at one position, and then it's overwritten.
  room = min(2 * starts.size, Int(end - first) + 1)
  var edges = List.filled(room, first), depths = List.filled(room, u32(0))
  var started = 0, ended = 0, last = 0, last_position = first
  while last_position < end {
    invariant first <= last_position <= end and edges[0] == first and edges[last] == last_position
    invariant depths[last] == u32.wrap(started - ended) and are_flat(reads, edges, depths, last)
    invariant last_position == end
      or (is_between(starts, started, last_position) and is_between(ends, ended, last_position))

    position = min(starts[started], ends[ended])
    proof if position != last_position {
      flat_until(reads, first, end, starts, ends, started, ended, last_position)
    }

    is_start = starts[started] < ends[ended]
    started += Int(is_start)
    ended += Int(not is_start)
    last += Int(position != last_position)
    last_position = position
    (edges[last], depths[last]) = (position, u32.wrap(started - ended))
  }

  depths.truncate(last)
  Steps { edges, depths }
}

simd fn bundles_of(steps: Steps, reads: ProofOnly<List<Span>>) -> List<Bundle> {
  proved require are_flat(reads, steps.edges, steps.depths, steps.depths.size)
  claim are_bundles(reads, result, steps.edges[0])
  claim end_of(result, result.size, steps.edges[0]) == steps.edges[steps.depths.size]

  var bundles = List<Bundle>(), bytes = List<u8>(), lanes: Lanes = [0; block_size]
  steps_per_bundle = blocks_per_bundle * block_size
  for bundle in 0..steps.depths.size.ceil_div(steps_per_bundle) {
    invariant end_of(bundles, bundles.size, steps.edges[0])
      == steps.edges[min(bundle * steps_per_bundle, steps.depths.size)]

    first_step = bundle * steps_per_bundle
    end_step = min(first_step + steps_per_bundle, steps.depths.size)
    block_count = (end_step - first_step).ceil_div(block_size)
    var blocks = List<Sum>(), whole = Sum {}
    blocks.reserve_exact(block_count)
    bytes.clear()
    spec start = steps.edges[first_step]
    for block in 0..block_count {
      spec reached = steps.edges[min(first_step + block * block_size, end_step)]

      invariant blocks.size == block and (block == 0 or start < whole.end == reached)
      invariant sums_up(reads, start, reached, whole.total, whole.lowest, whole.highest)

      first = first_step + block * block_size
      end = min(first + block_size, end_step)
      spec bytes_before = bytes
      sum = put_steps(
        edit bytes,
        steps.edges[first..end + 1],
        steps.depths[first..end],
        edit lanes,
        reads,
      )
      proof blocks_grow(reads, bytes_before, bytes, blocks, start, steps.edges[first], sum)
      proof sums_join(reads, start, steps.edges[first], sum.end, whole, sum)
      blocks.push(sum)
      whole.join(sum)
    }

    own = Bundle { sum: whole, blocks, bytes: copy bytes[..], reads, start: proof_only(start) }
    bundles.push(own)
  }

  bundles
}

// A block has each step's end, less its index so that close steps pack tightly, and then its depth.
inline fn put_steps(
  edit bytes: List<u8>,
  edges: [u32],
  depths: [u32],
  edit lanes: Lanes,
  reads: ProofOnly<List<Span>>,
) -> Sum {
  proved require 0 < depths.size <= block_size, are_flat(reads, edges, depths, depths.size)
  claim (old bytes).is_prefix_of(bytes) and result.end == edges[depths.size]
  claim holds_steps(reads, bytes, result, edges[0])

  count = depths.size
  (starts, ends) = (edges[..count], edges[1..count + 1])
  var total: u64 = 0, lowest = u32.max_value(), highest: u32 = 0
  for k in 0..count {
    // Fewer than 2^32 reads over fewer than 2^32 letters can't wrap.
    proof sum_grows(reads, edges[0], starts[k], ends[k], total, lowest, highest, depths[k])
    total +%= u64(depths[k]) * u64(ends[k] -% starts[k])
    (lowest, highest) = (min(lowest, depths[k]), max(highest, depths[k]))
    lanes[k] = ends[k] -% u32(k)
  }

  sum = Sum { total, end: ends[count - 1], lowest, highest, at: u32(bytes.size) }
  packed.put(edit bytes, lanes[..count])
  spec with_ends = bytes
  packed.put(edit bytes, depths)
  proof packed.block_stays(with_ends, bytes, sum.at)
  prove every k in 0..count { step_end(bytes, sum.at, k) == edges[k + 1] }
  sum
}

inline fn Sum.join(edit self, next: Sum) {
  @end = next.end
  @lowest = min(@lowest, next.lowest)
  @highest = max(@highest, next.highest)
  @total += next.total
}

// Returns how many steps the block has.
inline fn Bundle.get(self, block: Int, edit ends: Lanes, edit depths: Lanes) -> Int {
  claim 0 <= block < @blocks.size
    and are_steps(@reads, start_of(@blocks, block, @start), ends, depths, result)
  claim ends[result - 1] == @blocks[block].end

  var at = Int(@blocks[block].at)
  proof unfold holds_steps(@reads, @bytes, @blocks[block], start_of(@blocks, block, @start))
  packed.get(@bytes, edit at, edit ends)
  for k in 0..block_size { ends[k] +%= u32(k) }

  count = packed.get(@bytes, edit at, edit depths)
  prove every k in 0..count { ends[k] == step_end(@bytes, @blocks[block].at, k) }
  prove every k in 1..count { ends[k - 1] < ends[k] }

  count
}

internal fn Profile.depth_at(self, position: Int) -> Int {
  claim result == depth_of(@reads, position)

  if position < @start { return 0 }
  bundle = @bundles.get(@bundles.partition_point(each => each.sum.end <= position)) else return 0
  block = bundle.blocks.partition_point(each => each.end <= position)
  var ends: Lanes = [0; block_size], depths: Lanes = [0; block_size]
  count = bundle.get(block, edit ends, edit depths)
  depths[ends[..count].partition_point(end => end <= position)]
}

// A column's depth is that of just the letters which the column shows.
internal spec fn is_column(reads: [Span], scale: Scale, column: Int, depth: Depth) -> Bool {
  opaque

  0 <= column < scale.width
    and scale.letters_of(column) == Range { start: depth.start, end: depth.end }
    and is_depth(reads, depth.start, depth.end, depth.total, depth.lowest, depth.highest)
}

const columns_per_job = 128

// Returns the depth of each column.
internal fn Profile.columns(self, scale: Scale) -> List<Depth> {
  claim result.size == scale.width
    and every x, depth in result { is_column(@reads, scale, x, depth) }

  var columns =
    List.filled(scale.width, Depth { start: 0, end: 0, lowest: 0, highest: 0, total: 0 })
  columns.parallel_chunks(columns_per_job, (first, edit part) => @fill(scale, first, edit part))

  columns
}

simd fn Profile.fill(self, scale: Scale, first_column: Int, edit columns: [Depth]) {
  claim every offset, depth in columns { is_column(@reads, scale, first_column + offset, depth) }

  var position = scale.letters_of(first_column).start

  // The bundle and the block that `position` is in. If `count` isn't 0, that block is unpacked, and
  // `position` is in the step `step`.
  var bundle = search.count_below(@bundles, position + 1, each => each.sum.end), block = 0
  var ends: Lanes = [0; block_size], depths: Lanes = [0; block_size], count = 0, step = 0
  if @bundles.get(bundle) is some(own) and position >= @start {
    block = own.blocks.partition_point(each => each.end <= position)
    count = own.get(block, edit ends, edit depths)
    step = ends[..count].partition_point(end => end <= position)
  }

  for offset in 0..columns.size {
    invariant every earlier in 0..offset {
      is_column(@reads, scale, first_column + earlier, columns[earlier])
    }

    invariant position
      == if offset == 0 {
        scale.letters_of(first_column).start
      } else {
        scale.letters_of(first_column + offset - 1).end
      }

    invariant @is_at(position, bundle, block, ends, depths, count, step)

    (start, end) = (position, scale.letters_of(first_column + offset).end)
    proof if offset > 0 {
      next_column(@reads, scale, first_column + offset, columns[offset - 1])
    }

    if end == start {
      // Zoomed in, a column may show the same letter as the one before.
      columns[offset] = columns[offset - 1]
      continue
    }

    var sum = Sum {}
    while position < end {
      invariant start <= position <= end
      invariant sums_up(@reads, start, position, sum.total, sum.lowest, sum.highest)
      invariant @is_at(position, bundle, block, ends, depths, count, step)

      if position < @start or bundle == @bundles.size {
        spec (from, before) = (position, sum)
        sum.lowest = 0
        position = if position < @start { min(@start, end) } else { end }
        proof outside_adds_zero(self, start, from, position, before)
        continue
      }

      own = @bundles[bundle]
      if count > 0 {
        if end - position < 8 {
          (depth, step_end) = (depths[step], Int(ends[step]))
          next = min(step_end, end)
          proof flat_sums_up(@reads, position, next, depth)
          proof numbers_join(
            @reads,
            start,
            position,
            next,
            sum.total,
            sum.lowest,
            sum.highest,
            depth * (next - position),
            depth,
            depth,
          )
          sum.join(Sum { total: u64(depth) * u64(next - position), lowest: depth, highest: depth })
          (position, step) = (next, step + Int(step_end <= end))
        } else {
          next = u32(min(Int(ends[count - 1]), end))
          (more, passed) = sum_steps(
            ends,
            depths,
            count,
            u32(position),
            next,
            proof_only(@reads),
            proof_only(start_of(own.blocks, block, own.start)),
          )
          proof sums_join(@reads, start, position, next, sum, more)
          sum.join(more)
          (position, step) = (next, passed)
        }

        if step == count { (count, block) = (0, block + 1) }
      } else if block == own.blocks.size {
        (bundle, block) = (bundle + 1, 0)
      } else if block == 0 and own.sum.end <= end {
        proof sums_join(@reads, start, position, own.sum.end, sum, own.sum)
        sum.join(own.sum)
        (position, bundle) = (own.sum.end, bundle + 1)
      } else if own.blocks[block].end <= end {
        proof sums_join(@reads, start, position, own.blocks[block].end, sum, own.blocks[block])
        sum.join(own.blocks[block])
        (position, block) = (own.blocks[block].end, block + 1)
      } else {
        (count, step) = (own.get(block, edit ends, edit depths), 0)
      }
    }

    columns[offset] = Depth {
      start,
      end,
      lowest: sum.lowest,
      highest: sum.highest,
      total: sum.total,
    }
  }
}

// Sums up a block's letters from `start` up to `end`, and counts the steps that have ended by then.
inline fn sum_steps(
  ends: Lanes,
  depths: Lanes,
  count: Int,
  start: u32,
  end: u32,
  reads: ProofOnly<List<Span>>,
  block_start: ProofOnly<Int>,
) -> (Sum, Int) {
  proved require are_steps(reads, block_start, ends, depths, count)
  proved require block_start <= start < end <= ends[count - 1]
  claim sums_up(reads, start, end, result.0.total, result.0.lowest, result.0.highest)
  claim 0 <= result.1 <= count and step_start(ends, result.1, block_start) <= end
  claim if result.1 == count { end == ends[count - 1] } else { end < ends[result.1] }

  var edges = [start; block_size + 1], passed: u32 = 0
  for k in 0..block_size {
    invariant edges[0] == start and every j in 0..k {
      edges[j + 1] == if j < count { min(max(ends[j], start), end) } else { end }
    }

    invariant passed <= min(k, count)
      and every j in 0..min(k, count) { (ends[j] <= end) == (j < passed) }

    is_real = u32(k) < u32(count)
    edges[k + 1] = if is_real { min(max(ends[k], start), end) } else { end }
    passed +%= if is_real & (ends[k] <= end) { 1 } else { 0 }
  }

  var total: u64 = 0, lowest = u32.max_value(), highest: u32 = 0
  for k in 0..block_size {
    letters = edges[k + 1] -% edges[k]
    proof if letters != 0 {
      sum_grows(reads, start, edges[k], edges[k + 1], total, lowest, highest, depths[k])
    }

    total +%= u64(depths[k]) * u64(letters)
    lowest = min(lowest, if letters == 0 { u32.max_value() } else { depths[k] })
    highest = max(highest, if letters == 0 { 0 } else { depths[k] })
  }

  (Sum { total, lowest, highest }, passed)
}
