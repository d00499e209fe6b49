// Keeps each row's reads in packed blocks, and finds the columns that they cover.
//
// Zoomed out, a hole between two reads only shows if a whole column fits in it. Each block knows
// its widest hole, so most are drawn as one stretch without being unpacked.

import parallel
import ./counting
import ./packed { Lanes, block_size }
import ./rows { Packing }
import ./search
import ./sections
import ./shelves { ByRow, Dealer, Place, Shelves }
import ./stored { Span, StoredReads }
import ./track { matching }
import ./window { Scale, Squeeze }

// Its bytes have the hole before each read, and then each read's length. `through` is how many of
// the row's reads are in this block or before it.
type Block { place: Place, start: u32, end: u32, widest_hole: u32, through: u32 }

internal type Cover { rows: List<List<Block>>, shelves: Shelves }

internal fn Cover.new(reads: StoredReads, packing: Packing) -> Cover {
  proved require reads.is_flushed(), packing.rows().size == reads.size

  count = sections.count_for(reads.blocks.size, packing.row_count)
  var shelved = parallel.filled_by(count, shelf => {
    (first, end) = (reads.blocks.size * shelf / count, reads.blocks.size * (shelf + 1) / count)
    shelve(deal_reads(reads, packing, first, end), packing.row_count, shelf)
  })

  rows = parallel.filled_by(packing.row_count, row => {
    var blocks = List<Block>(), through: u32 = 0
    blocks.reserve_exact(shelved.sum(each => each.blocks.of_row(row).size))
    for each in shelved {
      for block in each.blocks.of_row(row) {
        through += block.through
        blocks.push(Block { ..block, through })
      }
    }

    blocks
  })

  Cover { rows, shelves: Shelves { bytes: List.filled_by(count, at => shelved[at].bytes.take()) } }
}

fn deal_reads(
  reads: StoredReads,
  packing: Packing,
  first_block: Int,
  end_block: Int,
) -> ByRow<Span> {
  proved require reads.is_flushed(), packing.rows().size == reads.size, first_block <= end_block

  spec from = first_block * block_size
  spec to = min(end_block * block_size, reads.size)
  claim 0 <= from <= to and every row in 0..packing.row_count {
    counting.are_picked(packing.rows()[from..to], reads.all[from..to], row, result.row(row))
  }

  first = first_block * block_size
  rows = packing.rows_of(first, min(end_block * block_size, reads.size))
  var starts: Lanes = [0; block_size], ends: Lanes = [0; block_size]
  var dealer = Dealer.new(rows, packing.row_count, Span { start: 0, end: 0 })
  for block in first_block..end_block {
    invariant dealer.rows == rows and dealer.row_count() == packing.row_count
    invariant dealer.given == reads.all[first..min(block * block_size, reads.size)]

    for k in 0..reads.get(block, edit starts, edit ends) {
      invariant dealer.rows == rows and dealer.row_count() == packing.row_count
      invariant dealer.given == reads.all[first..block * block_size + k]

      dealer.put(rows[block * block_size + k - first], Span { start: starts[k], end: ends[k] })
    }
  }

  dealer.finish()
}

// Here a block's `through` counts only its own reads.
type Shelved { blocks: ByRow<Block>, bytes: List<u8> }

simd fn shelve(dealt: ByRow<Span>, row_count: Int, shelf: Int) -> Shelved {
  var blocks = ByRow { items: List<Block>(), bounds: [0] }, bytes = List<u8>()
  var holes: Lanes = [0; block_size], lengths: Lanes = [0; block_size]
  bytes.reserve(3 * dealt.items.size)
  for row in 0..row_count {
    for spans in dealt.of_row(row).chunks(block_size) {
      var widest_hole: u32 = 0
      for k, span in spans { lengths[k] = span.end - span.start }
      for k in 1..spans.size {
        holes[k] = spans[k].start - spans[k - 1].end
        widest_hole = max(widest_hole, holes[k])
      }

      blocks.items.push(Block {
        place: shelves.place_of(shelf, bytes.size),
        start: spans[0].start,
        end: spans[spans.size - 1].end,
        widest_hole,
        through: u32(spans.size),
      })

      packed.put(edit bytes, holes[..spans.size])
      packed.put(edit bytes, lengths[..spans.size])
    }

    blocks.bounds.push(u32(blocks.items.size))
  }

  Shelved { blocks, bytes: copy bytes[..] }
}

// Returns how many reads the block has.
inline fn Cover.get(self, block: Block, edit starts: Lanes, edit ends: Lanes) -> Int {
  bytes = @shelves.from(block.place)
  var at = 0, position = block.start
  packed.get(bytes, edit at, edit starts)
  count = packed.get(bytes, edit at, edit ends)
  for k in 0..count {
    starts[k] += position
    position = starts[k] + ends[k]
    ends[k] = position
  }

  count
}

// A row's reads don't overlap, so their ends are in order too.
fn Cover.blocks_in(self, row: Int, scale: Scale) -> [Block] {
  blocks = @rows[row]
  first = search.count_below(blocks, scale.start + 1, block => block.end)
  blocks[first..search.count_below(blocks, scale.end, block => block.start)]
}

// Sets the columns that a row's reads cover to `matching`.
internal simd fn Cover.fill(self, row: Int, scale: Scale, edit winners: [u32]) {
  blocks = @blocks_in(row, scale)
  if scale.squeeze() is some(squeeze) { return @fill_squeezed(blocks, squeeze, edit winners) }

  var starts: Lanes = [0; block_size], ends: Lanes = [0; block_size]
  for block in blocks {
    for k in 0..@get(block, edit starts, edit ends) {
      columns = scale.columns_covered(starts[k], ends[k]) else continue
      winners[columns.start..columns.end].fill(matching)
    }
  }
}

inline fn Cover.fill_squeezed(self, blocks: [Block], squeeze: Squeeze, edit winners: [u32]) {
  first = blocks.first() else return
  var starts: Lanes = [0; block_size], ends: Lanes = [0; block_size]
  var stretch = Span { start: first.start, end: first.start + 1 }
  for block in blocks {
    if block.widest_hole < squeeze.fewest_letters {
      extend(edit stretch, Span { start: block.start, end: block.end }, squeeze, edit winners)
    } else {
      for k in 0..@get(block, edit starts, edit ends) {
        extend(edit stretch, Span { start: starts[k], end: ends[k] }, squeeze, edit winners)
      }
    }
  }

  fill_stretch(stretch, squeeze, edit winners)
}

// Joins the next span to the stretch, or if the hole between them may show, begins a new stretch.
inline fn extend(edit stretch: Span, next: Span, squeeze: Squeeze, edit winners: [u32]) {
  if Int(next.start) - Int(stretch.end) >= squeeze.fewest_letters {
    fill_stretch(stretch, squeeze, edit winners)
    stretch.start = next.start
  }

  stretch.end = next.end
}

inline fn fill_stretch(stretch: Span, squeeze: Squeeze, edit winners: [u32]) {
  if stretch.end <= squeeze.start or stretch.start > squeeze.last { return }
  winners[squeeze.column_of(stretch.start)..Int(squeeze.column_of(stretch.end - 1)) + 1].fill(
    matching
  )
}

// How many of a row's reads cover some of the window, and how many of those start after its first
// letter.
internal simd fn Cover.count_in(self, row: Int, scale: Scale) -> (Int, Int) {
  blocks = @blocks_in(row, scale)
  if blocks.is_empty() { return (0, 0) }

  // Only the first block and the last can have reads outside the window.
  var starts: Lanes = [0; block_size], ends: Lanes = [0; block_size], count = 0
  var is_first_covered = false
  for at in 0..blocks.size by max(blocks.size - 1, 1) {
    for k in 0..@get(blocks[at], edit starts, edit ends) {
      is_in = (starts[k] < scale.end) & (ends[k] > scale.start)
      count += Int(is_in)
      is_first_covered = is_first_covered | (is_in & (starts[k] <= scale.start))
    }
  }

  if blocks.size > 2 { count += blocks[blocks.size - 2].through - blocks[0].through }
  (count, count - Int(is_first_covered))
}
