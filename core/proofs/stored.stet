// What the blocks of reads and of edits hold.

part of stored

spec fn hold_reads(bytes: [u8], blocks: [Extent], reads: [Span]) -> Bool {
  blocks.size == (reads.size + block_size - 1) / block_size
    and every block in 0..blocks.size { holds_reads(bytes, blocks[block], in_block(reads, block)) }
}

spec fn holds_reads(bytes: [u8], extent: Extent, reads: [Span]) -> Bool {
  opaque

  (starts_at, lengths_at) = (extent.at, packed.after(bytes, extent.at))
  packed.is_block(bytes, starts_at)
    and packed.is_block(bytes, lengths_at)
    and packed.count_at(bytes, starts_at) == reads.size
    and packed.count_at(bytes, lengths_at) == reads.size
    and every k in 0..reads.size {
      packed.number_at(bytes, starts_at, k) == reads[k].start
        and packed.number_at(bytes, lengths_at, k) == reads[k].end - reads[k].start
        and extent.first <= reads[k].start
        and reads[k].end <= extent.last + 1
    }
}

proof fn reads_stay(bytes: [u8], longer: [u8], extent: Extent, reads: [Span]) {
  require holds_reads(bytes, extent, reads), bytes.is_prefix_of(longer)
  claim holds_reads(longer, extent, reads)

  unfold holds_reads(bytes, extent, reads)
  packed.block_stays(bytes, longer, packed.after(bytes, extent.at))
}

// Each read is within its block's extent.
internal proof fn extents_hold_reads(reads: StoredReads) {
  require reads.is_flushed()
  claim reads.blocks.size == (reads.size + block_size - 1) / block_size
  claim every index, each in reads.all {
    reads.blocks[index / block_size].first <= each.start
      and each.end <= reads.blocks[index / block_size].last + 1
  }
}

spec fn hold_edits(bytes: [u8], blocks: [Extent], edits: [StoredEdit]) -> Bool {
  blocks.size == (edits.size + block_size - 1) / block_size
    and every block in 0..blocks.size { holds_edits(bytes, blocks[block], in_block(edits, block)) }
}

spec fn holds_edits(bytes: [u8], extent: Extent, edits: [StoredEdit]) -> Bool {
  opaque

  changes_at = packed.after(bytes, extent.at)
  packed.are_three(bytes, extent.at, edits.size) and every k, each in edits {
    packed.number_at(bytes, extent.at, k) == each.position
      and packed.number_at(bytes, changes_at, k) == each.change_number
      and packed.number_at(bytes, packed.after(bytes, changes_at), k) == each.owner
      and extent.first <= each.position <= extent.last
  }
}

proof fn edits_stay(bytes: [u8], longer: [u8], extent: Extent, edits: [StoredEdit]) {
  require holds_edits(bytes, extent, edits), bytes.is_prefix_of(longer)
  claim holds_edits(longer, extent, edits)

  packed.block_stays(bytes, longer, extent.at)
  packed.block_stays(bytes, longer, packed.after(bytes, extent.at))
  packed.block_stays(bytes, longer, packed.after(bytes, packed.after(bytes, extent.at)))
}

// Each edit is within its block's extent.
internal proof fn extents_hold_edits(edits: StoredEdits) {
  claim edits.blocks.size == (edits.in_blocks.size + block_size - 1) / block_size
  claim every index, each in edits.in_blocks {
    edits.blocks[index / block_size].first <= each.position <= edits.blocks[index / block_size].last
  }
}
