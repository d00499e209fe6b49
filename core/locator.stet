// Finds the rows that may have something at a letter, without looking in the others.
//
// Rows say nothing about place, since one read can be a million rows below its neighbors. So this
// is a tree over the reads in the order they were added, which knows how far each block reaches.

import sorted/numbers
import ./packed { block_size }
import ./rows { Packing }
import ./stored { Span, StoredReads }

const branches = 16

// A read can have an insertion at its end, so that position counts too.
internal spec fn touches(span: Span, position: Int) -> Bool { span.start <= position <= span.end }

spec fn is_around(outer: Span, inner: Span) -> Bool {
  outer.start <= inner.start and inner.end <= outer.end
}

// Each of the outer spans is around this many of the inner ones, in turn.
spec fn are_around(outer: [Span], inner: [Span], count: Int) -> Bool {
  count > 0 and every at, span in inner {
    at / count < outer.size and is_around(outer[at / count], span)
  }
}

// The first level has a span around each block of reads, and each later one has a span around each
// `branches` of the level before.
internal type Locator { levels: List<List<Span>>, internal readonly reads: ProofOnly<List<Span>> }
  claim @levels.size > 0 and @levels[@levels.size - 1].size <= branches
  claim are_around(@levels[0], @reads, block_size)
  claim every level in 1..@levels.size { are_around(@levels[level], @levels[level - 1], branches) }

internal fn Locator.new(reads: StoredReads) -> Locator {
  proved require reads.is_flushed()
  claim result.reads == reads.all

  var levels: List<List<Span>> = [
    reads.blocks.map(block => Span { start: block.first, end: block.last + 1 }),
  ]
  while levels[levels.size - 1].size > branches {
    levels.push(level_above(levels[levels.size - 1]))
  }

  Locator { levels, reads: proof_only(reads.all) }
}

fn level_above(spans: [Span]) -> List<Span> {
  claim are_around(result, spans, branches)

  var above = List.filled(spans.size.ceil_div(branches), Span { start: u32.max_value(), end: 0 })
  for at, span in spans {
    edit own = above[at / branches]
    own = Span { start: min(own.start, span.start), end: max(own.end, span.end) }
  }

  above
}

// The blocks whose reads reach from the letter or before, to the letter or beyond.
fn Locator.blocks_at(self, position: u32) -> List<Int> {
  claim every index, each in @reads {
    not touches(each, position) or result.has(index / block_size)
  }

  var found: List<Int> = [0]
  for level, spans in reverse @levels {
    invariant if level == @levels.size {
      found == [0]
    } else {
      every at, span in @levels[level] { not touches(span, position) or found.has(at) }
    }

    found = branches_at(position, spans, found)
  }

  found
}

// Which of the spans under these parents touch the letter.
fn branches_at(position: u32, spans: [Span], parents: [Int]) -> List<Int> {
  claim every at, span in spans {
    if touches(span, position) and parents.has(at / branches) { result.has(at) }
  }

  var found = List<Int>()
  for parent in parents {
    for at in parent * branches..min((parent + 1) * branches, spans.size) {
      if spans[at].start <= position <= spans[at].end { found.push(at) }
    }
  }

  found
}

// The rows of the reads that touch a letter, in order. It has the rows of the other reads in their
// blocks too.
internal fn Locator.rows_at(self, position: u32, packing: Packing) -> List<Int> {
  proved require packing.rows().size == @reads.size
  claim every row in result { 0 <= row < packing.row_count }
  claim every at in 1..result.size { result[at - 1] < result[at] }
  claim every index, each in @reads {
    not touches(each, position) or result.has(packing.rows()[index])
  }

  // If those would be most of the rows, it's quicker to take them all than to sort.
  blocks = @blocks_at(position)
  if 2 * blocks.size * block_size >= packing.row_count {
    all = List.filled_by(packing.row_count, row => row)
    prove every row in packing.rows() { all[row] == row }
    return all
  }

  var rows = List<Int>()
  for done, block in blocks {
    invariant every row in rows { 0 <= row < packing.row_count }
    invariant every index, row in packing.rows() {
      not blocks[..done].has(index / block_size) or rows.has(row)
    }

    first = block * block_size
    rows.append(packing.rows_of(first, min(first + block_size, packing.read_count())))
  }

  numbers.sort_ints(edit rows)
  rows.dedup()
  rows
}
