// Keeps reads and edits in the order they were added, in about two and four bytes each.

part proofs/stored

import ./packed { Lanes, block_size }

// Where a block's numbers are, and the lowest and highest positions in it.
internal data Extent { at: Int, first: u32, last: u32 }

// The letters from `start` up to, but not including, `end`: those of a read, or of several.
internal data Span { start: u32, end: u32 }

// `owner` is the index of the edit's read.
internal data StoredEdit { position: u32, change_number: u32, owner: u32 }

// The newest items wait in `pending`, until there are enough for some whole blocks.
const most_pending = 4 * block_size

internal type StoredReads {
  bytes: List<u8> = [],
  internal readonly blocks: List<Extent> = [],
  pending: List<Span> = [],
  internal readonly size: Int = 0,
  internal readonly last_start: u32 = 0,
  // Every read as it was given. The claims say that the other fields hold just these.
  internal readonly all: ProofOnly<List<Span>> = proof_only([]),
}
  claim @size == @all.size and @size < 1 << 32 and are_in_order(@all)
  claim @last_start == (@all.last()?.start else 0)
  claim @pending.size <= @size and @pending == @all[@size - @pending.size..]
  claim hold_reads(@bytes, @blocks, @all[..@size - @pending.size])
  claim every extent in @blocks { extent.first <= extent.last }

// Code can't compare `all`, which the other fields decide anyway. The pattern names every field, so
// that a new one can't be forgotten.
pub StoredReads is Equal {
  fn equals(self, other: StoredReads) -> Bool {
    StoredReads { bytes, blocks, pending, size, last_start, all: _ } = other
    @bytes == bytes
      and @blocks == blocks
      and @pending == pending
      and @size == size
      and @last_start == last_start
  }
}

internal spec fn are_in_order(reads: [Span]) -> Bool {
  (every each in reads { each.start < each.end }) and every later in 0..reads.size {
    every earlier in 0..later { reads[earlier].start <= reads[later].start }
  }
}

// The items that belong in a block.
internal spec fn in_block<T: Exact>(items: [T], block: Int) -> [T] {
  require 0 <= block * block_size <= items.size

  items[block * block_size..min((block + 1) * block_size, items.size)]
}

internal fn StoredReads.new() -> StoredReads {
  claim result.all == [] and result.can_grow()

  StoredReads {}
}

// No block is short, so more can follow.
internal spec fn StoredReads.can_grow(self) -> Bool { (@size - @pending.size) % block_size == 0 }

internal spec fn StoredReads.is_flushed(self) -> Bool { @pending.size == 0 }

internal inline fn StoredReads.push(edit self, start: u32, end: u32) {
  proved require @can_grow(), @last_start <= start < end, @size + 1 < 1 << 32
  claim @all == old @all + [Span { start, end }] and @can_grow()

  @pending.push(Span { start, end })
  @all = proof_only(@all + [Span { start, end }])
  @size += 1
  @last_start = start
  if @pending.size == most_pending { @flush() }
}

// Packs all that's pending. Only the last call may leave a block short.
internal simd fn StoredReads.flush(edit self) {
  proved require @can_grow()
  claim @all == old @all and @is_flushed()

  var starts: Lanes = [0; block_size], lengths: Lanes = [0; block_size]
  spec done = @size - @pending.size
  for index in 0..@pending.size.ceil_div(block_size) {
    invariant hold_reads(@bytes, @blocks, @all[..min(done + index * block_size, @size)])

    spans = @pending[index * block_size..min((index + 1) * block_size, @pending.size)]
    spec (bytes_before, blocks_before) = (@bytes, @blocks)
    spec (before, now) =
      (@all[..done + index * block_size], @all[..done + index * block_size + spans.size])
    extent = put_reads(edit @bytes, spans, edit starts, edit lengths)
    @blocks.push(extent)
    prove every block in 0..blocks_before.size {
      holds_reads(@bytes, @blocks[block], in_block(now, block))
    } by {
      reads_stay(bytes_before, @bytes, @blocks[block], in_block(before, block))
    }
  }

  @pending.clear()
}

inline fn put_reads(
  edit bytes: List<u8>,
  spans: [Span],
  edit starts: Lanes,
  edit lengths: Lanes,
) -> Extent {
  proved require 0 < spans.size <= block_size,
    every span in spans { spans[0].start <= span.start < span.end }
  claim (old bytes).is_prefix_of(bytes) and holds_reads(bytes, result, spans)
  claim result.first <= result.last

  var end: u32 = 0
  for k, span in spans {
    (starts[k], lengths[k]) = (span.start, span.end - span.start)
    end = max(end, span.end)
  }

  extent = Extent { at: bytes.size, first: starts[0], last: end - 1 }
  packed.put(edit bytes, starts[..spans.size])
  spec with_starts = bytes
  packed.put(edit bytes, lengths[..spans.size])
  proof packed.block_stays(with_starts, bytes, extent.at)
  extent
}

// Returns how many reads the block has.
internal simd fn StoredReads.get(self, block: Int, edit starts: Lanes, edit ends: Lanes) -> Int {
  claim 0 <= result <= block_size

  // The reads come back as they were given.
  claim if @is_flushed() {
    0 <= block and result == min(@size - block * block_size, block_size) and every k in 0..result {
      starts[k] == @all[block * block_size + k].start
        and ends[k] == @all[block * block_size + k].end
    }
  }

  var at = @blocks[block].at
  packed.get(@bytes, edit at, edit starts)
  count = packed.get(@bytes, edit at, edit ends)
  for k in 0..count { ends[k] += starts[k] }

  count
}

internal type StoredEdits {
  bytes: List<u8> = [],
  internal readonly blocks: List<Extent> = [],
  // A read's edits are pushed here as they're checked, and taken back if it's refused.
  internal pending: List<StoredEdit> = [],
  packed_count: Size = 0,
  // The edits that the blocks hold.
  internal readonly in_blocks: ProofOnly<List<StoredEdit>> = proof_only([]),
}
  claim @packed_count == @in_blocks.size and hold_edits(@bytes, @blocks, @in_blocks)
  claim every extent in @blocks { extent.first <= extent.last }

pub StoredEdits is Equal {
  fn equals(self, other: StoredEdits) -> Bool {
    StoredEdits { bytes, blocks, pending, packed_count, in_blocks: _ } = other
    @bytes == bytes and @blocks == blocks and @pending == pending and @packed_count == packed_count
  }
}

internal fn StoredEdits.new() -> StoredEdits {
  claim result.in_blocks == [] and result.pending == []

  StoredEdits {}
}

internal fn StoredEdits.size(self) -> Int { @packed_count + @pending.size }

internal spec fn StoredEdits.all(self) -> [StoredEdit] { @in_blocks + @pending }

internal spec fn StoredEdits.can_grow(self) -> Bool { @in_blocks.size % block_size == 0 }

internal inline fn StoredEdits.flush_if_full(edit self) {
  proved require @can_grow()
  claim @all() == (old self).all() and @can_grow()

  if @pending.size >= most_pending { @flush(@pending.size.round_down(block_size)) }
}

// Packs the first `count` of the pending edits.
internal simd fn StoredEdits.flush(edit self, count: Int) {
  proved require @can_grow()
  claim 0 <= count <= old @pending.size
  claim @in_blocks == old @in_blocks + (old @pending)[..count]
    and @pending == (old @pending)[count..]

  var positions: Lanes = [0; block_size], changes: Lanes = [0; block_size]
  var owners: Lanes = [0; block_size]
  edits = @pending[..count]
  spec (done, all) = (@in_blocks.size, @in_blocks + edits)
  for index in 0..count.ceil_div(block_size) {
    invariant hold_edits(@bytes, @blocks, all[..min(done + index * block_size, all.size)])

    own = edits[index * block_size..min((index + 1) * block_size, count)]
    spec (bytes_before, blocks_before) = (@bytes, @blocks)
    spec (before, now) =
      (all[..done + index * block_size], all[..done + index * block_size + own.size])
    extent = put_edits(edit @bytes, own, edit positions, edit changes, edit owners)
    @blocks.push(extent)
    prove every block in 0..blocks_before.size {
      holds_edits(@bytes, @blocks[block], in_block(now, block))
    } by {
      edits_stay(bytes_before, @bytes, @blocks[block], in_block(before, block))
    }
  }

  @in_blocks = proof_only(all)
  @pending.remove_range(0, count)
  @packed_count += count
}

inline fn put_edits(
  edit bytes: List<u8>,
  edits: [StoredEdit],
  edit positions: Lanes,
  edit changes: Lanes,
  edit owners: Lanes,
) -> Extent {
  proved require 0 < edits.size <= block_size
  claim (old bytes).is_prefix_of(bytes)
    and holds_edits(bytes, result, edits)
    and result.first <= result.last

  var first = u32.max_value(), last: u32 = 0
  for k, each in edits {
    (positions[k], changes[k], owners[k]) = (each.position, each.change_number, each.owner)
    (first, last) = (min(first, each.position), max(last, each.position))
  }

  extent = Extent { at: bytes.size, first, last }
  packed.put_three(edit bytes, positions[..edits.size], changes[..edits.size], owners[..edits.size])
  extent
}

// Returns how many edits the block has.
internal fn StoredEdits.get(
  self,
  block: Int,
  edit positions: Lanes,
  edit changes: Lanes,
  edit owners: Lanes,
) -> Int {
  claim 0 <= result <= block_size

  // The edits come back as they were stored.
  claim 0 <= block and result == min(@in_blocks.size - block * block_size, block_size)
  claim every k in 0..result {
    @in_blocks[block * block_size + k]
      == StoredEdit { position: positions[k], change_number: changes[k], owner: owners[k] }
  }

  var at = @blocks[block].at
  packed.get(@bytes, edit at, edit positions)
  packed.get(@bytes, edit at, edit changes)
  packed.get(@bytes, edit at, edit owners)
}
