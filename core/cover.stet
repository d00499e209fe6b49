// Keeps each row's reads in packed blocks, and finds the columns that they cover.
//
// Zoomed out, a hole between two reads only shows if a whole column fits in it. Each block knows
// its widest hole, so most are drawn as one stretch without being unpacked.

part proofs/cover

import parallel
import ./counting
import ./packed { Lanes, block_size }
import ./rows { Packing, are_apart_in_rows }
import ./search
import ./sections
import ./shelves { ByRow, Dealer, Place, Shelves }
import ./stored { Span, StoredReads }
import ./track { blank, matching }
import ./window { Scale, Squeeze }

// Its bytes have the hole before each read, and then each read's length. `through` is how many of
// the row's reads are in this block or before it.
type Block {
  place: Place,
  start: u32,
  end: u32,
  widest_hole: u32,
  through: u32,
  spans: ProofOnly<List<Span>>,
}

internal type Cover {
  rows: List<List<Block>>,
  shelves: Shelves,
  // The reads, and the row of each.
  internal readonly reads: ProofOnly<List<Span>>,
  internal readonly placed: ProofOnly<List<Int>>,
}
  claim every row, blocks in @rows { has_reads(blocks, @reads, @placed, row, 0, @reads.size) }
  claim every blocks in @rows {
    every block in blocks { is_shelved(@shelves.bytes, block) }
  }

// Whether one of a row's reads is drawn in a column.
internal spec fn has_read(
  reads: [Span],
  placed: [Int],
  row: Int,
  scale: Scale,
  column: Int,
) -> Bool {
  any index, each in reads {
    placed.get(index) == row and scale.covers(each.start, each.end, column)
  }
}

internal fn Cover.new(reads: StoredReads, packing: Packing) -> Cover {
  proved require reads.is_flushed(), are_apart_in_rows(reads.all, packing.rows())
  claim result.reads == reads.all and result.placed == packing.rows()

  count = sections.count_for(reads.blocks.size, packing.row_count)
  cuts = List.filled_by(count + 1, shelf => reads.blocks.size * shelf / count)
  bounds: ProofOnly<List<Int>> = proof_only(cuts.map(cut => min(cut * block_size, reads.size)))
  prove every shelf in 0..count { 0 <= cuts[shelf] <= cuts[shelf + 1] }
  proof stored.extents_hold_reads(reads)
  prove cuts[count] == reads.blocks.size and cuts[0] == 0
  var shelved =
    parallel.filled_by(count, shelf => shelve(reads, packing, cuts[shelf], cuts[shelf + 1], shelf))
  all: ProofOnly<List<Span>> = proof_only(reads.all)
  placed: ProofOnly<List<Int>> = proof_only(packing.rows())
  rows = parallel.filled_by(packing.row_count, row => join_row(shelved, row, all, placed, bounds))

  spec all_bytes = shelved.map(each => each.bytes)
  var bytes = List<List<u8>>()
  for shelf, each in take shelved {
    invariant bytes == all_bytes[..shelf]

    bytes.push(take each.bytes)
  }

  Cover { rows, shelves: Shelves { bytes }, reads: all, placed }
}

// A row's blocks from all of the shelves.
inline fn join_row(
  shelved: [Shelved],
  row: Int,
  reads: ProofOnly<List<Span>>,
  placed: ProofOnly<List<Int>>,
  bounds: ProofOnly<List<Int>>,
) -> List<Block> {
  proved require row >= 0,
    are_apart_in_rows(reads, placed),
    are_shelved(shelved, reads, placed, row + 1, bounds)
  claim has_reads(result, reads, placed, row, 0, reads.size)
  claim every block in result { is_shelved(shelved.map(each => each.bytes), block) }

  spec all_bytes = shelved.map(each => each.bytes)
  var blocks = List<Block>(), through: u32 = 0
  blocks.reserve_exact(shelved.sum(each => each.blocks.of_row(row).size))
  for shelf, each in shelved {
    more = each.blocks.of_row(row)
    spec before = blocks
    for block in more {
      through += block.through
      blocks.push(Block { ..block, through })
    }

    proof reads_join(before, more, blocks, reads, placed, row, bounds[shelf], bounds[shelf + 1])
    prove every at in before.size..blocks.size { is_shelved(all_bytes, blocks[at]) }
  }

  blocks
}

fn deal_reads(
  reads: StoredReads,
  packing: Packing,
  first_block: Int,
  end_block: Int,
) -> ByRow<Span> {
  proved require reads.is_flushed(), packing.rows().size == reads.size, first_block <= end_block

  spec from = first_block * block_size
  spec to = min(end_block * block_size, reads.size)
  claim 0 <= from <= to and every row in 0..packing.row_count {
    counting.are_picked(packing.rows()[from..to], reads.all[from..to], row, result.row(row))
  }

  first = first_block * block_size
  rows = packing.rows_of(first, min(end_block * block_size, reads.size))
  var starts: Lanes = [0; block_size], ends: Lanes = [0; block_size]
  var dealer = Dealer.new(rows, packing.row_count, Span { start: 0, end: 0 })
  for block in first_block..end_block {
    invariant dealer.given == reads.all[first..min(block * block_size, reads.size)]

    for k in 0..reads.get(block, edit starts, edit ends) {
      invariant dealer.given == reads.all[first..block * block_size + k]

      dealer.put(rows[block * block_size + k - first], Span { start: starts[k], end: ends[k] })
    }
  }

  dealer.finish()
}

// Here a block's `through` counts only its own reads.
type Shelved { blocks: ByRow<Block>, bytes: List<u8> }

// Packs the reads of some blocks, a row at a time.
simd fn shelve(
  reads: StoredReads,
  packing: Packing,
  first_block: Int,
  end_block: Int,
  shelf: Int,
) -> Shelved {
  proved require reads.is_flushed(),
    are_apart_in_rows(reads.all, packing.rows()),
    first_block <= end_block

  spec from = first_block * block_size
  spec to = min(end_block * block_size, reads.size)
  claim from <= to
    and is_shelf(result, shelf, reads.all, packing.rows(), packing.row_count, from, to)

  dealt = deal_reads(reads, packing, first_block, end_block)
  var blocks = ByRow { items: List<Block>(), bounds: [0] }, bytes = List<u8>()
  var holes: Lanes = [0; block_size], lengths: Lanes = [0; block_size]
  bytes.reserve(3 * dealt.items.size)
  for row in 0..packing.row_count {
    invariant blocks.has_rows(row) and holes[0] == 0
    invariant every done in 0..row {
      has_reads(blocks.row(done), reads.all, packing.rows(), done, from, to)
        and every block in blocks.row(done) { is_on_shelf(bytes, shelf, block) }
    }

    spans = dealt.of_row(row)
    before: ProofOnly<ByRow<Block>> = proof_only(blocks)
    spec bytes_before = bytes
    spec var added = List<Block>()
    proof picked_are_apart(reads.all, packing.rows(), row, from, to, spans)
    for index in 0..spans.size.ceil_div(block_size) {
      invariant blocks.bounds == before.bounds
        and blocks.items == before.items + added
        and holes[0] == 0
      invariant every block in added { is_on_shelf(bytes, shelf, block) }

      spec earlier_bytes = bytes
      own = spans[index * block_size..min((index + 1) * block_size, spans.size)]
      block = put_block(edit bytes, own, shelf, edit holes, edit lengths)
      proof blocks_stay(earlier_bytes, bytes, shelf, added)
      blocks.items.push(block)
      spec added = added + [block]
    }

    blocks.end_row(before)
    proof chunks_have_reads(added, spans, reads.all, packing.rows(), row, from, to)
    prove every done in 0..row {
      every block in before.row(done) { is_on_shelf(bytes, shelf, block) }
    } by {
      blocks_stay(bytes_before, bytes, shelf, before.row(done))
    }
  }

  Shelved { blocks, bytes: copy bytes[..] }
}

inline fn put_block(
  edit bytes: List<u8>,
  spans: [Span],
  shelf: Int,
  edit holes: Lanes,
  edit lengths: Lanes,
) -> Block {
  proved require 0 < spans.size <= block_size, holes[0] == 0, are_apart(spans)
  claim (old bytes).is_prefix_of(bytes) and holes[0] == 0
  claim result.spans == spans and is_on_shelf(bytes, shelf, result)

  var widest_hole: u32 = 0
  for k, span in spans {
    invariant every j in 0..k { lengths[j] == spans[j].end - spans[j].start }

    lengths[k] = span.end - span.start
  }

  for k in 1..spans.size {
    invariant holes[0] == 0
      and every j in 1..k { holes[j] == spans[j].start - spans[j - 1].end <= widest_hole }

    holes[k] = spans[k].start - spans[k - 1].end
    widest_hole = max(widest_hole, holes[k])
  }

  spec at = bytes.size
  block = Block {
    place: shelves.place_of(shelf, bytes.size),
    start: spans[0].start,
    end: spans[spans.size - 1].end,
    widest_hole,
    through: u32(spans.size),
    spans: proof_only(spans),
  }

  packed.put(edit bytes, holes[..spans.size])
  spec with_holes = bytes
  packed.put(edit bytes, lengths[..spans.size])
  proof packed.block_stays(with_holes, bytes, at)
  block
}

// Returns how many reads the block has.
inline fn Cover.get(self, block: Block, edit starts: Lanes, edit ends: Lanes) -> Int {
  claim if is_shelved(@shelves.bytes, block) {
    result == block.spans.size <= block_size
      and every k, span in block.spans { starts[k] == span.start and ends[k] == span.end }
  }

  bytes = @shelves.around(block.place)
  var at = shelves.offset_of(block.place), position = block.start
  spec is_known = is_shelved(@shelves.bytes, block)
  packed.get(bytes, edit at, edit starts)
  count = packed.get(bytes, edit at, edit ends)
  for k in 0..count {
    invariant if is_known {
      position == (if k == 0 { block.start } else { block.spans[k - 1].end }) and every j in 0..k {
        starts[j] == block.spans[j].start and ends[j] == block.spans[j].end
      }
    }

    starts[k] += position
    position = starts[k] + ends[k]
    ends[k] = position
  }

  count
}

// A row's reads don't overlap, so their ends are in order too.
fn Cover.blocks_in(self, row: Int, scale: Scale) -> [Block] {
  claim are_in_line(result) and every block in result { is_shelved(@shelves.bytes, block) }
  claim every x: Int {
    any_covers(result, scale, x) == has_read(@reads, @placed, row, scale, x)
  }

  blocks = @rows[row]
  first = search.count_below(blocks, scale.start + 1, block => block.end)
  end = search.count_below(blocks, scale.end, block => block.start)
  proof unfold has_reads(blocks, @reads, @placed, row, 0, @reads.size)

  proof if first <= end { others_are_outside(blocks, scale, first, end) }
  blocks[first..end]
}

// Sets the columns that a row's reads cover to `matching`.
internal simd fn Cover.fill(self, row: Int, scale: Scale, edit winners: [u32]) {
  proved require winners.size == scale.width, every winner in winners { winner == blank }

  // At any zoom, each read shows in all of its columns, and no other column shows a read.
  claim every x, winner in winners {
    winner == if has_read(@reads, @placed, row, scale, x) { matching } else { blank }
  }

  blocks = @blocks_in(row, scale)
  if scale.squeeze() is some(squeeze) { return @fill_squeezed(blocks, squeeze, edit winners) }

  var starts: Lanes = [0; block_size], ends: Lanes = [0; block_size]
  for at, block in blocks {
    for k in 0..@get(block, edit starts, edit ends) {
      invariant every x, winner in winners {
        winner == if is_done(blocks, at, k, scale, x) { matching } else { blank }
      }

      proof window.covers_is(scale, starts[k], ends[k])
      columns = scale.columns_covered(starts[k], ends[k]) else continue
      winners[columns.start..columns.end].fill(matching)
    }
  }
}

inline fn Cover.fill_squeezed(self, blocks: [Block], squeeze: Squeeze, edit winners: [u32]) {
  spec scale = squeeze.scale
  proved require winners.size == scale.width, every winner in winners { winner == blank }
  proved require are_in_line(blocks), every block in blocks { is_shelved(@shelves.bytes, block) }
  claim every x, winner in winners {
    winner == if any_covers(blocks, scale, x) { matching } else { blank }
  }

  first = blocks.first() else return
  var starts: Lanes = [0; block_size], ends: Lanes = [0; block_size]
  var stretch = Span { start: first.start, end: first.start + 1 }
  spec opening = stretch
  for at, block in blocks {
    invariant stretch.start < stretch.end
      and (at == blocks.size or stretch.end <= blocks[at].start + 1)

    if block.widest_hole < squeeze.fewest_letters {
      prove every x in 0..scale.width {
        scale.covers(block.start, block.end, x)
          == spans_cover(block.spans, block.spans.size, scale, x)
      } by {
        holes_are_hidden(block, block.spans.size, scale, x)
      }

      extend(edit stretch, Span { start: block.start, end: block.end }, squeeze, edit winners)
    } else {
      for k in 0..@get(block, edit starts, edit ends) {
        invariant stretch.start
          < stretch.end
          <= if k == 0 { block.start + 1 } else { block.spans[k - 1].end }
        invariant every x, winner in winners {
          winner >= matching
            and will_show(scale, stretch, winner, x)
              == (scale.covers(opening.start, opening.end, x) or is_done(blocks, at, k, scale, x))
        }

        extend(edit stretch, Span { start: starts[k], end: ends[k] }, squeeze, edit winners)
      }
    }
  }

  fill_stretch(stretch, squeeze, edit winners)
  prove every x in 0..scale.width {
    if scale.covers(opening.start, opening.end, x) { any_covers(blocks, scale, x) }
  } by {
    window.covers_letters(scale, opening.start, opening.end, x)
  }
}

// Joins the next span to the stretch, or if the hole between them may show, begins a new stretch.
inline fn extend(edit stretch: Span, next: Span, squeeze: Squeeze, edit winners: [u32]) {
  spec scale = squeeze.scale
  proved require winners.size == scale.width,
    stretch.start < stretch.end <= next.start + 1 <= next.end
  claim stretch.start < stretch.end == next.end
  claim every x, winner in winners {
    (winner == matching or winner == (old winners)[x])
      and will_show(scale, stretch, winner, x)
        == (will_show(scale, old stretch, (old winners)[x], x)
          or scale.covers(next.start, next.end, x))
  }

  spec before = stretch
  if Int(next.start) - Int(stretch.end) >= squeeze.fewest_letters {
    fill_stretch(stretch, squeeze, edit winners)
    stretch.start = next.start
  } else {
    prove every x in 0..scale.width {
      scale.covers(before.start, next.end, x)
        == (scale.covers(before.start, before.end, x) or scale.covers(next.start, next.end, x))
    } by {
      hole_is_hidden(before, next, scale, x)
    }
  }

  stretch.end = next.end
}

inline fn fill_stretch(stretch: Span, squeeze: Squeeze, edit winners: [u32]) {
  proved require stretch.start < stretch.end
  claim every x, winner in winners {
    winner
      == if squeeze.scale.covers(stretch.start, stretch.end, x) {
        matching
      } else {
        (old winners)[x]
      }
  } by {
    window.covers_squeezed(squeeze.scale, stretch.start, stretch.end, x)
  }

  if stretch.end <= squeeze.start or stretch.start > squeeze.last { return }
  (left, right) = (squeeze.column_of(stretch.start), Int(squeeze.column_of(stretch.end - 1)) + 1)
  winners[left..right].fill(matching)
}

// How many of a row's reads cover some of the window, and how many of those start after its first
// letter.
internal simd fn Cover.count_in(self, row: Int, scale: Scale) -> (Int, Int) {
  blocks = @blocks_in(row, scale)
  if blocks.is_empty() { return (0, 0) }

  // Only the first block and the last can have reads outside the window.
  var starts: Lanes = [0; block_size], ends: Lanes = [0; block_size], count = 0
  var is_first_covered = false
  for at in 0..blocks.size by max(blocks.size - 1, 1) {
    for k in 0..@get(blocks[at], edit starts, edit ends) {
      is_in = (starts[k] < scale.end) & (ends[k] > scale.start)
      count += Int(is_in)
      is_first_covered = is_first_covered | (is_in & (starts[k] <= scale.start))
    }
  }

  if blocks.size > 2 { count += blocks[blocks.size - 2].through - blocks[0].through }
  (count, count - Int(is_first_covered))
}
