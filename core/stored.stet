// Keeps reads and edits in the order they were added, in about two and four bytes each.

import ./packed { Lanes, block_size }

// Where a block's numbers are, and the lowest and highest positions in it.
internal data Extent { at: Int, first: u32, last: u32 }

internal data Span { start: u32, end: u32 }

// `owner` is the index of the edit's read.
internal data StoredEdit { position: u32, change_number: u32, owner: u32 }

// The newest items wait in `pending`, until there are enough for some whole blocks.
const most_pending = 4 * block_size

internal type StoredReads {
  bytes: List<u8> = [],
  internal readonly blocks: List<Extent> = [],
  pending: List<Span> = [],
  internal readonly size: Int = 0,
  internal readonly last_start: u32 = 0,
}

internal fn StoredReads.new() -> StoredReads { StoredReads {} }

internal inline fn StoredReads.push(edit self, start: u32, end: u32) {
  @pending.push(Span { start, end })
  @size += 1
  @last_start = start
  if @pending.size == most_pending { @flush() }
}

// Packs all that's pending. Only the last call may leave a block short.
internal simd fn StoredReads.flush(edit self) {
  var starts: Lanes = [0; block_size], lengths: Lanes = [0; block_size]
  for spans in @pending.chunks(block_size) {
    var end: u32 = 0
    for k, span in spans {
      (starts[k], lengths[k]) = (span.start, span.end - span.start)
      end = max(end, span.end)
    }

    @blocks.push(Extent { at: @bytes.size, first: starts[0], last: end - 1 })
    packed.put(edit @bytes, starts[..spans.size])
    packed.put(edit @bytes, lengths[..spans.size])
  }

  @pending.clear()
}

// Returns how many reads the block has.
internal simd fn StoredReads.get(self, block: Int, edit starts: Lanes, edit ends: Lanes) -> Int {
  claim 0 <= result <= block_size

  var at = @blocks[block].at
  packed.get(@bytes, edit at, edit starts)
  count = packed.get(@bytes, edit at, edit ends)
  for k in 0..count { ends[k] += starts[k] }
  count
}

internal type StoredEdits {
  bytes: List<u8> = [],
  internal readonly blocks: List<Extent> = [],
  // A read's edits are pushed here as they're checked, and taken back if it's refused.
  internal pending: List<StoredEdit> = [],
  packed_count: Size = 0,
}

internal fn StoredEdits.new() -> StoredEdits { StoredEdits {} }

internal fn StoredEdits.size(self) -> Int { @packed_count + @pending.size }

internal inline fn StoredEdits.flush_if_full(edit self) {
  if @pending.size >= most_pending { @flush(@pending.size.round_down(block_size)) }
}

// Packs the first `count` of the pending edits.
internal simd fn StoredEdits.flush(edit self, count: Int) {
  claim @size() == (old self).size()

  var positions: Lanes = [0; block_size], changes: Lanes = [0; block_size]
  var owners: Lanes = [0; block_size]
  for edits in @pending[..count].chunks(block_size) {
    var first = u32.max_value(), last: u32 = 0
    for k, each in edits {
      (positions[k], changes[k], owners[k]) = (each.position, each.change_number, each.owner)
      (first, last) = (min(first, each.position), max(last, each.position))
    }

    @blocks.push(Extent { at: @bytes.size, first, last })
    packed.put(edit @bytes, positions[..edits.size])
    packed.put(edit @bytes, changes[..edits.size])
    packed.put(edit @bytes, owners[..edits.size])
  }

  @pending.remove_range(0, count)
  @packed_count += count
}

// Returns how many edits the block has.
internal fn StoredEdits.get(
  self,
  block: Int,
  edit positions: Lanes,
  edit changes: Lanes,
  edit owners: Lanes,
) -> Int {
  claim 0 <= result <= block_size

  var at = @blocks[block].at
  packed.get(@bytes, edit at, edit positions)
  packed.get(@bytes, edit at, edit changes)
  packed.get(@bytes, edit at, edit owners)
}
