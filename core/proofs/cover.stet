// Why a row shows just its own reads, though most blocks are never unpacked.

part of cover

spec fn are_apart(spans: [Span]) -> Bool {
  every later in 0..spans.size {
    spans[later].start < spans[later].end
      and every earlier in 0..later { spans[earlier].end <= spans[later].start }
  }
}

spec fn holds_spans(bytes: [u8], at: Int, spans: [Span]) -> Bool {
  opaque

  lengths_at = packed.after(bytes, at)
  packed.is_block(bytes, at)
    and packed.is_block(bytes, lengths_at)
    and packed.count_at(bytes, at) == spans.size == packed.count_at(bytes, lengths_at)
    and every k, span in spans {
      packed.number_at(bytes, at, k) == (if k == 0 { 0 } else { span.start - spans[k - 1].end })
        and packed.number_at(bytes, lengths_at, k) == span.end - span.start
    }
}

// The block's fields are true of its reads.
spec fn is_summed_up(block: Block) -> Bool {
  spans = block.spans
  spans.size > 0
    and are_apart(spans)
    and block.start == spans[0].start
    and block.end == spans[spans.size - 1].end
    and block.start < block.end
    and (every span in spans { block.start <= span.start and span.end <= block.end })
    and every k in 1..spans.size { spans[k].start - spans[k - 1].end <= block.widest_hole }
}

spec fn is_on_shelf(bytes: [u8], shelf: Int, block: Block) -> Bool {
  shelves.shelf_of(block.place) == shelf
    and is_summed_up(block)
    and holds_spans(bytes, shelves.offset_of(block.place), block.spans)
}

spec fn is_shelved(all_bytes: [List<u8>], block: Block) -> Bool {
  shelf = shelves.shelf_of(block.place)
  0 <= shelf < all_bytes.size and is_on_shelf(all_bytes[shelf], shelf, block)
}

proof fn blocks_stay(bytes: [u8], longer: [u8], shelf: Int, blocks: [Block]) {
  require bytes.is_prefix_of(longer), every block in blocks { is_on_shelf(bytes, shelf, block) }
  claim every block in blocks { is_on_shelf(longer, shelf, block) } by {
    spec at = shelves.offset_of(block.place)
    packed.block_stays(bytes, longer, at)
    packed.block_stays(bytes, longer, packed.after(bytes, at))
  }
}

spec fn are_in_line(blocks: [Block]) -> Bool {
  every later in 0..blocks.size {
    is_summed_up(blocks[later])
      and every earlier in 0..later { blocks[earlier].end <= blocks[later].start }
  }
}

// The blocks have just those of the reads from `from` up to `to` that are in the row.
spec fn has_reads(
  blocks: [Block],
  reads: [Span],
  placed: [Int],
  row: Int,
  from: Int,
  to: Int,
) -> Bool {
  opaque

  claim if blocks.size == 0 and from == 0 and to == 0 and placed.size == reads.size { result }

  0 <= from <= to <= reads.size == placed.size
    and are_in_line(blocks)
    and (every block in blocks {
      every span in block.spans {
        any index in from..to { placed[index] == row and reads[index] == span }
      }
    })
    and every index in from..to {
      placed[index] != row or any block in blocks { block.spans.has(reads[index]) }
    }
}

spec fn is_shelf(
  shelved: Shelved,
  shelf: Int,
  reads: [Span],
  placed: [Int],
  row_count: Int,
  from: Int,
  to: Int,
) -> Bool {
  every row in 0..row_count {
    has_reads(shelved.blocks.row(row), reads, placed, row, from, to)
      and every block in shelved.blocks.row(row) { is_on_shelf(shelved.bytes, shelf, block) }
  }
}

// Each shelf has the reads from its own bound up to the next.
spec fn are_shelved(
  shelved: [Shelved],
  reads: [Span],
  placed: [Int],
  row_count: Int,
  bounds: [Int],
) -> Bool {
  bounds.size == shelved.size + 1
    and bounds[0] == 0
    and bounds[shelved.size] == reads.size
    and every shelf, each in shelved {
      is_shelf(each, shelf, reads, placed, row_count, bounds[shelf], bounds[shelf + 1])
    }
}

proof fn picked_are_apart(
  reads: [Span],
  placed: [Int],
  row: Int,
  from: Int,
  to: Int,
  spans: [Span],
) {
  require are_apart_in_rows(reads, placed), 0 <= from <= to <= reads.size
  require counting.are_picked(placed[from..to], reads[from..to], row, spans)
  claim are_apart(spans)
  claim every span in spans {
    any index in from..to { placed[index] == row and reads[index] == span }
  }

  claim every index in from..to { placed[index] != row or spans.has(reads[index]) }
}

spec fn are_chunks(blocks: [Block], spans: [Span], count: Int) -> Bool {
  blocks.size == count and every at, block in blocks {
    at * block_size < spans.size
      and block.spans == stored.in_block(spans, at)
      and is_summed_up(block)
  }
}

proof fn chunks_have_reads(
  blocks: [Block],
  spans: [Span],
  reads: [Span],
  placed: [Int],
  row: Int,
  from: Int,
  to: Int,
) {
  require are_chunks(blocks, spans, (spans.size + block_size - 1) / block_size), are_apart(spans)
  require 0 <= from <= to <= reads.size == placed.size
  require every span in spans {
    any index in from..to { placed[index] == row and reads[index] == span }
  }

  require every index in from..to { placed[index] != row or spans.has(reads[index]) }
  claim has_reads(blocks, reads, placed, row, from, to)

  prove every at, span in spans {
    any block in blocks { block.spans.has(span) }
  } by {
    prove blocks[at / block_size].spans[at % block_size] == span
  }
}

// `joined` is one list and then the other, apart from their counts of reads.
spec fn are_appended(blocks: [Block], more: [Block], joined: [Block]) -> Bool {
  joined.size == blocks.size + more.size
    and blocks.is_prefix_of(joined)
    and every at in blocks.size..joined.size {
      joined[at] == Block { ..more[at - blocks.size], through: joined[at].through }
    }
}

proof fn reads_join(
  blocks: [Block],
  more: [Block],
  joined: [Block],
  reads: [Span],
  placed: [Int],
  row: Int,
  middle: Int,
  end: Int,
) {
  require are_apart_in_rows(reads, placed), are_appended(blocks, more, joined)
  require has_reads(blocks, reads, placed, row, 0, middle),
    has_reads(more, reads, placed, row, middle, end)
  claim has_reads(joined, reads, placed, row, 0, end)
}

spec fn spans_cover(spans: [Span], count: Int, scale: Scale, x: Int) -> Bool {
  any k in 0..min(count, spans.size) { scale.covers(spans[k].start, spans[k].end, x) }
}

// Whether a column has a read of the blocks before `at`, or one of the first `count` of that block.
spec fn is_done(blocks: [Block], at: Int, count: Int, scale: Scale, x: Int) -> Bool {
  (any done in 0..min(at, blocks.size) {
    spans_cover(blocks[done].spans, blocks[done].spans.size, scale, x)
  }) or (0 <= at < blocks.size and spans_cover(blocks[at].spans, count, scale, x))
}

spec fn any_covers(blocks: [Block], scale: Scale, x: Int) -> Bool {
  is_done(blocks, blocks.size, 0, scale, x)
}

proof fn others_are_outside(blocks: [Block], scale: Scale, first: Int, end: Int) {
  require are_in_line(blocks), 0 <= first <= end <= blocks.size
  require first == 0 or blocks[first - 1].end <= scale.start,
    end == blocks.size or scale.end <= blocks[end].start
  claim every x: Int {
    any_covers(blocks[first..end], scale, x) == any_covers(blocks, scale, x)
  }
}

// A column shows a read, or will once the stretch is filled.
spec fn will_show(scale: Scale, stretch: Span, winner: u32, x: Int) -> Bool {
  winner == matching or scale.covers(stretch.start, stretch.end, x)
}

// No column fits in a hole that has fewer letters than every column.
proof fn hole_is_hidden(left: Span, right: Span, scale: Scale, x: Int) {
  require left.start < left.end <= right.start + 1 <= right.end, 0 <= x < scale.width
  require scale.letter_count() > scale.width,
    right.start - left.end < scale.letter_count() / scale.width
  claim scale.covers(left.start, right.end, x)
    == (scale.covers(left.start, left.end, x) or scale.covers(right.start, right.end, x))

  window.columns_are_wide(scale, x)
  window.covers_letters(scale, left.start, right.end, x)
}

proof fn holes_are_hidden(block: Block, count: Int, scale: Scale, x: Int) {
  require is_summed_up(block), 0 < count <= block.spans.size, 0 <= x < scale.width
  require scale.letter_count() > scale.width, block.widest_hole < scale.letter_count() / scale.width
  decreases count
  claim scale.covers(block.start, block.spans[count - 1].end, x)
    == spans_cover(block.spans, count, scale, x)

  if count > 1 {
    holes_are_hidden(block, count - 1, scale, x)
    hole_is_hidden(
      Span { start: block.start, end: block.spans[count - 2].end },
      block.spans[count - 1],
      scale,
      x,
    )
  }
}
