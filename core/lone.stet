// Keeps the differences that only one read has, which are most of them, in packed blocks.
//
// They rank below all the others, and from left to right among themselves. So in the contest by
// rank, one only wins a column that nothing else has, and a block whose columns are all taken is
// never unpacked. A long insertion can still win a tie afterward (see differences/contest.stet).

part proofs/lone

import masks
import ./packed { Lanes, block_size }
import ./reads { Shape, is_insertion, long_insertion_kind }
import ./search
import ./shelves { Place, Shelves }
import ./track { Contender, matching }
import ./stored
import ./window { Scale, Squeeze }

// A difference as a list has it. `number` counts the differences of its kind in its section, from
// left to right.
internal data Entry { position: u32, change_number: u32, number: u32 }

// Its bytes have the entries' last letters, their changes, and how many ranks have been skipped
// before each. `reach` is the last letter of any entry in this block or an earlier one.
internal data Block {
  place: Place,
  first: u32,
  reach: u32,
  first_rank: u32,
  // The search for long insertions only unpacks the blocks that have one.
  has_long_insertion: Bool,
  // An insertion leaves most of its letter's columns open, so this lets the contest skip a block
  // that can't win those.
  has_only_insertions: Bool,
  entries: ProofOnly<List<Entry>>,
}

// Whether one of the blocks has this entry.
internal spec fn lists(blocks: [Block], entry: Entry) -> Bool {
  any block in blocks { block.entries.has(entry) }
}

// Packs entries onto a shelf. Until `join`, a block's rank and reach only go by its own entries.
internal simd fn shelve(
  entries: [Entry],
  shapes: [Shape],
  shelf: Int,
  edit bytes: List<u8>,
  edit blocks: List<Block>,
) {
  proved require are_in_order(entries)

  spec old_size = old blocks.size
  claim (old bytes).is_prefix_of(bytes) and (old blocks).is_prefix_of(blocks)
  claim are_on_shelf(bytes, shelf, shapes, blocks[old_size..])
    and have_entries(blocks[old_size..], entries)

  var lasts: Lanes = [0; block_size], changes: Lanes = [0; block_size]
  var skipped: Lanes = [0; block_size]
  spec (bytes_before, blocks_before) = (bytes, blocks)
  spec var so_far = List<Block>()
  for index in 0..entries.size.ceil_div(block_size) {
    some_entries = entries[index * block_size..min((index + 1) * block_size, entries.size)]
    first = some_entries[0]
    var reach: u32 = 0, has_long_insertion = false, has_only_insertions = true
    for k, entry in some_entries {
      invariant every j in 0..k {
        some_entries[j].change_number < shapes.size
          and lasts[j] == last_letter(shapes, some_entries[j]) <= reach
          and (has_long_insertion or not is_long(shapes, some_entries[j]))
          and (not has_only_insertions or is_insertion(shape_of(shapes, some_entries[j]).kind))
          and changes[j] == some_entries[j].change_number
          and skipped[j] == some_entries[j].number -% first.number -% u32(j)
      }

      shape = shapes[entry.change_number]
      lasts[k] = entry.position + shape.overhang
      reach = max(reach, lasts[k])
      has_long_insertion = has_long_insertion | (shape.kind == long_insertion_kind)
      has_only_insertions = has_only_insertions & is_insertion(shape.kind)
      changes[k] = entry.change_number
      skipped[k] = entry.number -% first.number -% u32(k)
    }

    place = shelves.place_of(shelf, bytes.size)
    block = Block {
      place,
      first: first.position,
      reach,
      first_rank: first.number,
      has_long_insertion,
      has_only_insertions,
      entries: proof_only(some_entries),
    }

    blocks.push(block)
    count = some_entries.size
    spec earlier_bytes = bytes
    packed.put_three(edit bytes, lasts[..count], changes[..count], skipped[..count])
    proof unfold holds_entries(bytes, earlier_bytes.size, shapes, some_entries)
    proof blocks_stay(earlier_bytes, bytes, shelf, shapes, so_far)
    spec so_far = so_far + [block]
  }

  prove blocks[blocks_before.size..] == so_far
  proof chunks_have_entries(so_far, entries)
}

// Appends the next section's blocks. Its first lone difference has the rank `first_rank`.
internal fn join(edit blocks: List<Block>, more: [Block], first_rank: u32) {
  claim are_joined(old blocks, more, first_rank, blocks)

  var reach = blocks.last()?.reach else 0
  for block in more {
    reach = max(reach, block.reach)
    entries: ProofOnly<List<Entry>> =
      proof_only(block.entries.map(entry => shifted(entry, first_rank)))
    blocks.push(Block { ..block, reach, first_rank: first_rank + block.first_rank, entries })
  }
}

// What all the lists of blocks share.
internal data Store { shelves: Shelves, shapes: List<Shape> }

internal data Unpacked {
  count: Int where 0 <= it <= block_size = 0,
  lasts: Lanes = [0; block_size],
  changes: Lanes = [0; block_size],
  ranks: Lanes = [0; block_size],
}

internal inline fn Store.get(self, block: Block, edit unpacked: Unpacked) {
  proved require is_shelved(@shelves.bytes, @shapes, block), starts_well(block)
  claim are_unpacked(@shapes, block.entries, unpacked)

  bytes = @shelves.around(block.place)
  var at = shelves.offset_of(block.place)
  packed.get(bytes, edit at, edit unpacked.lasts)
  packed.get(bytes, edit at, edit unpacked.changes)
  unpacked.count = packed.get(bytes, edit at, edit unpacked.ranks)
  for k in 0..block_size { unpacked.ranks[k] +%= block.first_rank +% u32(k) }
}

// An entry's position and shape.
internal inline fn Store.entry_at(self, unpacked: Unpacked, k: Int) -> (u32, Shape) {
  shape = @shapes[unpacked.changes[k]]
  (unpacked.lasts[k] - shape.overhang, shape)
}

// The first of the blocks' long insertions at each position, since the others can't win a column.
internal simd fn Store.long_insertions(self, blocks: [Block]) -> List<Contender> {
  proved require is_line(@shelves.bytes, @shapes, blocks)
  claim every contender in result {
    any entry: Entry {
      lists(blocks, entry) and is_long(@shapes, entry) and contender == contender_of(entry)
    }
  }

  claim every entry: Entry {
    if lists(blocks, entry) and is_long(@shapes, entry) {
      any contender in result { contender.start == entry.position }
    }
  }

  var contenders = List<Contender>(), unpacked = Unpacked {}
  for at, block in blocks {
    if not block.has_long_insertion { continue }
    @get(block, edit unpacked)
    for k in 0..unpacked.count {
      invariant every done in blocks[..at] { has_long_positions(contenders, @shapes, done.entries) }
      invariant has_long_positions(contenders, @shapes, block.entries[..k])

      (position, shape) = @entry_at(unpacked, k)
      if shape.kind == long_insertion_kind and contenders.last()?.start != position {
        contenders.push(Contender { start: position, end: position, rank: unpacked.ranks[k] })
      }
    }
  }

  contenders
}

internal spec fn is_long(shapes: [Shape], entry: Entry) -> Bool {
  shape_of(shapes, entry).kind == long_insertion_kind
}

// An insertion's contender.
internal spec fn contender_of(entry: Entry) -> Contender {
  Contender { start: entry.position, end: entry.position, rank: entry.number }
}

internal spec fn end_of(position: u32, shape: Shape) -> u32 {
  u32(min(position + shape.overhang + Int(not is_insertion(shape.kind)), 0xffff_ffff))
}

// Whether a change at a position is drawn in a column.
internal spec fn is_drawn(scale: Scale, position: u32, shape: Shape, column: Int) -> Bool {
  scale.covers(position, end_of(position, shape), column)
}

// Gives each column that has no difference yet to the first entry that covers it, and sets its
// kind. It may set the kind of a column that a recurring difference has, too.
internal simd fn Store.compete(
  self,
  blocks: [Block],
  scale: Scale,
  edit winners: [u32],
  edit kinds: [u8],
) {
  require winners.size == scale.width, kinds.size == scale.width
  proved require is_line(@shelves.bytes, @shapes, blocks)
  proved require every entry: Entry {
    if lists(blocks, entry) {
      can_be_drawn(@shapes, entry)
        and every winner in winners { winner < entry.number or winner >= matching }
    }
  }

  claim every block in blocks {
    are_beaten(scale, @shapes, block.entries, block.entries.size, winners)
  }

  claim are_won(scale, @shapes, blocks, old winners, winners, kinds)

  spec before = winners
  proof line_is_sorted(@shelves.bytes, @shapes, blocks)
  prove every block in blocks {
    every entry in block.entries { lists(blocks, entry) }
  }

  var at = search.count_below(blocks, scale.start, block => block.reach), unpacked = Unpacked {}
  prove every done in 0..at {
    are_beaten(scale, @shapes, blocks[done].entries, blocks[done].entries.size, winners)
  } by {
    are_outside(scale, @shapes, blocks[done], winners)
  }

  // No later entry can win a column before `open`, and none that covers letters one before
  // `filled`.
  var open = 0, filled = 0
  squeezed = scale.squeeze()
  while blocks.get(at) is some(block) and block.first < scale.end {
    invariant 0 <= at <= blocks.size and 0 <= open <= scale.width and 0 <= filled <= scale.width
    invariant every done in 0..at {
      are_beaten(scale, @shapes, blocks[done].entries, blocks[done].entries.size, winners)
    }

    invariant every x in filled..winners.size { winners[x] == before[x] }
    invariant at == blocks.size
      or is_ready(scale, winners, filled, blocks[at].first, blocks[at].first_rank)
    invariant at == blocks.size or are_closed(scale, winners, open, blocks[at].first)

    open = first_open(scale, winners, open, block.first)
    next = @skip_losers(blocks, at, scale, open, proof_only(winners), proof_only(filled))
    if next > at {
      at = next
      proof if at < blocks.size {
        window.column_near_rises(scale, block.first, blocks[at].first)
      }

      continue
    }

    // The next block is the likeliest to be needed after this one.
    at += 1
    if blocks.get(at) is some(after) and after.first < scale.end {
      @shelves.prefetch(after.place, 6)
    }

    @get(block, edit unpacked)
    if squeezed is some(squeeze) {
      @compete_squeezed(unpacked, squeeze, edit filled, edit winners, edit kinds, block.entries)
    } else {
      @compete_spread(unpacked, scale, edit filled, edit winners, edit kinds, block.entries)
    }

    proof if at < blocks.size {
      window.column_near_rises(scale, block.first, blocks[at].first)
      window.column_near_rises(
        scale,
        block.entries[block.entries.size - 1].position,
        blocks[at].first,
      )
    }
  }
}

// The first column from `from` on that has no difference and isn't before this position's. It's the
// width if there's none.
inline fn first_open(scale: Scale, winners: [u32], from: Int, position: u32) -> Int {
  proved require 0 <= from <= winners.size == scale.width, position < scale.end
  proved require are_closed(scale, winners, from, position)
  claim from <= result <= scale.width and are_closed(scale, winners, result, position)

  left = max(from, scale.columns_of(max(Int(position), scale.start)).start)
  left + (winners[left..].find_where(winner => winner >= matching) else scale.width - left)
}

// Skips some blocks from `at` on that can't win the column `open` or a later one. Returns the index
// after them, which is `at` if that block has to compete.
inline fn Store.skip_losers(
  self,
  blocks: [Block],
  at: Int,
  scale: Scale,
  open: Int,
  winners: ProofOnly<List<u32>>,
  filled: ProofOnly<Int>,
) -> Int {
  proved require is_line(@shelves.bytes, @shapes, blocks), 0 <= at < blocks.size
  proved require 0 <= open <= winners.size == scale.width,
    are_closed(scale, winners, open, blocks[at].first)
  proved require is_ready(scale, winners, filled, blocks[at].first, blocks[at].first_rank)
  claim at <= result <= blocks.size and every later in at..result {
    are_beaten(scale, @shapes, blocks[later].entries, blocks[later].entries.size, winners)
  }

  block = blocks[at]
  proof line_is_sorted(@shelves.bytes, @shapes, blocks)
  prove every later in at..blocks.size {
    if open == scale.width or blocks[later].reach < scale.letters_of(open).start {
      are_beaten(scale, @shapes, blocks[later].entries, blocks[later].entries.size, winners)
    }
  } by {
    closed_columns_are_won(scale, @shapes, block, blocks[later], winners, filled, open)
  }

  if open == scale.width { return blocks.size }

  letter = scale.letters_of(open).start
  if block.reach < letter {
    return at + search.count_below(blocks[at..], letter, each => each.reach)
  }

  // A deep stack can have a great many insertions at one letter. They leave the rest of its columns
  // open, but can't win those.
  if block.has_only_insertions
      and block.reach == letter
      and scale.columns_of(letter).start + scale.insertion_width() <= open {
    count = blocks[at..].find_where(each => not each.has_only_insertions or each.reach != letter)
      else blocks.size - at
    prove every later in at..at + count {
      are_beaten(scale, @shapes, blocks[later].entries, blocks[later].entries.size, winners)
    } by {
      insertions_are_too_late(scale, @shapes, block, blocks[later], winners, filled, open)
    }

    return at + count
  }

  at
}

inline fn Store.compete_squeezed(
  self,
  unpacked: Unpacked,
  squeeze: Squeeze,
  edit filled: Int,
  edit winners: [u32],
  edit kinds: [u8],
  own: ProofOnly<List<Entry>>,
) {
  spec scale = squeeze.scale
  proved require can_compete(scale, @shapes, own, unpacked, winners, kinds, filled)
  claim are_beaten(scale, @shapes, own, own.size, winners)
    and is_ready_after(scale, own, own.size, winners, filled)
  claim are_taken(scale, @shapes, own, old winners, old kinds, old filled, winners, kinds, filled)

  spec (old_winners, old_kinds, old_filled) = (winners, kinds, filled)

  // Each entry's columns end at the next index, or at 0 if it's before the window.
  var ends = [u32(0); block_size + 1]
  for k in 0..block_size {
    invariant every j in 0..k + 1 { ends[j] == end_column(scale, @shapes, own, j - 1) }

    is_in = (unpacked.lasts[k] >= squeeze.start) & (u32(k) < u32(unpacked.count))
    ends[k + 1] = if is_in { squeeze.column_of(unpacked.lasts[k]) +% 1 } else { 0 }
  }

  // An entry that goes no further than the one before it has no column of its own.
  var going_further = masks.bitmask_x64(k => ends[k + 1] > ends[k])
  spec var from = 0
  while going_further != 0 {
    invariant 0 <= from <= own.size and ends[from] <= filled
    invariant every j in 0..64 {
      has_bit(going_further, j) == (j >= from and ends[j + 1] > ends[j])
    }

    invariant are_taken(
      scale, @shapes, own, old_winners, old_kinds, old_filled, winners, kinds, filled,
    )

    k = masks.first_set_bit(going_further)
    prove from <= k < own.size

    proof passed_entries_lose(scale, @shapes, own, from, k, winners, filled)
    going_further = masks.clear_first_set_bit(going_further)
    (position, shape) = @entry_at(unpacked, k)
    if position > squeeze.last {
      proof rest_are_outside(scale, @shapes, own, k, winners, filled)
      return
    }

    spec (last_winners, last_kinds, last_filled) = (winners, kinds, filled)
    filled = max(filled, Int(squeeze.column_of(position)))
    spec left = filled
    while filled < ends[k + 1] {
      invariant left <= filled <= max(left, ends[k + 1])
      invariant are_painted(
        last_winners,
        last_kinds,
        left,
        filled,
        own[k].number,
        shape.kind,
        winners,
        kinds,
      )

      (winners[filled], kinds[filled]) = (min(winners[filled], unpacked.ranks[k]), shape.kind)
      filled += 1
    }

    proof one_squeezed(
      scale, @shapes, own, k, last_winners, last_kinds, last_filled, winners, kinds, filled,
    )
    spec from = k + 1
  }

  proof passed_entries_lose(scale, @shapes, own, from, own.size, winners, filled)
}

fn Store.compete_spread(
  self,
  unpacked: Unpacked,
  scale: Scale,
  edit filled: Int,
  edit winners: [u32],
  edit kinds: [u8],
  own: ProofOnly<List<Entry>>,
) {
  proved require can_compete(scale, @shapes, own, unpacked, winners, kinds, filled)
  claim are_beaten(scale, @shapes, own, own.size, winners)
    and is_ready_after(scale, own, own.size, winners, filled)
  claim are_taken(scale, @shapes, own, old winners, old kinds, old filled, winners, kinds, filled)

  spec (old_winners, old_kinds, old_filled) = (winners, kinds, filled)
  for k in 0..unpacked.count {
    invariant are_beaten(scale, @shapes, own, k, winners)
      and is_ready_after(scale, own, k, winners, filled)
    invariant are_taken(
      scale, @shapes, own, old_winners, old_kinds, old_filled, winners, kinds, filled,
    )

    (position, shape) = @entry_at(unpacked, k)
    proof ready_for_next(scale, own, k, winners, filled)
    proof window.covers_from_edge(scale, position, end_of(position, shape))
    columns = scale.columns_covered(position, position + shape.letter_count()) else continue

    // An insertion's slot comes before the entries at its position, so it may be open still.
    left = if shape.letter_count() == 0 { columns.start } else { max(columns.start, filled) }
    spec (last_winners, last_kinds, last_filled) = (winners, kinds, filled)
    for x in left..columns.end {
      invariant every other, winner in winners {
        if left <= other < x and own[k].number < last_winners[other] {
          winner == own[k].number and kinds[other] == shape.kind
        } else {
          winner == last_winners[other] and kinds[other] == last_kinds[other]
        }
      }

      if unpacked.ranks[k] < winners[x] { (winners[x], kinds[x]) = (unpacked.ranks[k], shape.kind) }
    }

    filled = max(filled, columns.end)
  }
}
