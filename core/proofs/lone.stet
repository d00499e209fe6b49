// Why the blocks hold each lone difference, and why the first one that covers a column gets it.

part of lone

// The entries go from left to right, and are numbered in that order.
internal spec fn are_in_order(entries: [Entry]) -> Bool {
  every later in 0..entries.size {
    every earlier in 0..later {
      entries[earlier].position <= entries[later].position
        and entries[earlier].number < entries[later].number
    }
  }
}

spec fn last_letter(shapes: [Shape], entry: Entry) -> Int {
  entry.position + (shapes.get(entry.change_number)?.overhang else 0)
}

spec fn holds_entries(bytes: [u8], at: Int, shapes: [Shape], entries: [Entry]) -> Bool {
  opaque

  changes_at = packed.after(bytes, at)
  packed.are_three(bytes, at, entries.size) and every k, entry in entries {
    packed.number_at(bytes, at, k) == last_letter(shapes, entry)
      and packed.number_at(bytes, changes_at, k) == entry.change_number
      and packed.number_at(bytes, packed.after(bytes, changes_at), k)
        == (entry.number - entries[0].number - k).floor_mod(1 << 32)
  }
}

spec fn is_on_shelf(bytes: [u8], shelf: Int, shapes: [Shape], block: Block) -> Bool {
  shelves.shelf_of(block.place) == shelf
    and holds_entries(bytes, shelves.offset_of(block.place), shapes, block.entries)
    and every entry in block.entries {
      entry.change_number < shapes.size
        and last_letter(shapes, entry) <= block.reach
        and (block.has_long_insertion or not is_long(shapes, entry))
        and (not block.has_only_insertions or is_insertion(shape_of(shapes, entry).kind))
    }
}

internal spec fn are_on_shelf(bytes: [u8], shelf: Int, shapes: [Shape], blocks: [Block]) -> Bool {
  every block in blocks { is_on_shelf(bytes, shelf, shapes, block) }
}

internal proof fn blocks_stay(
  bytes: [u8],
  longer: [u8],
  shelf: Int,
  shapes: [Shape],
  blocks: [Block],
) {
  require bytes.is_prefix_of(longer), are_on_shelf(bytes, shelf, shapes, blocks)
  claim are_on_shelf(longer, shelf, shapes, blocks)

  prove every block in blocks { is_on_shelf(longer, shelf, shapes, block) } by {
    spec at = shelves.offset_of(block.place)
    unfold holds_entries(bytes, at, shapes, block.entries)
    packed.block_stays(bytes, longer, at)
    packed.block_stays(bytes, longer, packed.after(bytes, at))
    packed.block_stays(bytes, longer, packed.after(bytes, packed.after(bytes, at)))
  }
}

internal spec fn starts_well(block: Block) -> Bool {
  block.entries.size > 0
    and block.first == block.entries[0].position
    and block.first_rank == block.entries[0].number
    and are_in_order(block.entries)
}

// All of the blocks' entries together are in order.
internal spec fn are_in_line(blocks: [Block]) -> Bool {
  opaque

  claim if blocks.size == 0 { result }

  every later in 0..blocks.size {
    starts_well(blocks[later]) and every earlier in 0..later {
      every entry in blocks[earlier].entries {
        entry.position <= blocks[later].first and entry.number < blocks[later].first_rank
      }
    }
  }
}

// No rank is skipped inside any of the blocks.
internal spec fn are_dense(blocks: [Block]) -> Bool {
  every block in blocks {
    every k, entry in block.entries { entry.number == block.first_rank + k }
  }
}

internal spec fn have_entries(blocks: [Block], entries: [Entry]) -> Bool {
  are_in_line(blocks)
    and (every entry: Entry { lists(blocks, entry) == entries.has(entry) })
    and if every k, entry in entries { entry.number == k } { are_dense(blocks) }
}

spec fn are_chunks(blocks: [Block], entries: [Entry], count: Int) -> Bool {
  blocks.size == count and every at, block in blocks {
    at * block_size < entries.size
      and block.entries == stored.in_block(entries, at)
      and starts_well(block)
  }
}

proof fn chunks_have_entries(blocks: [Block], entries: [Entry]) {
  require are_chunks(blocks, entries, (entries.size + block_size - 1) / block_size),
    are_in_order(entries)
  claim have_entries(blocks, entries)

  prove every at, entry in entries { lists(blocks, entry) } by {
    prove blocks[at / block_size].entries[at % block_size] == entry
  }
}

internal spec fn shifted(entry: Entry, first_rank: u32) -> Entry {
  Entry { ..entry, number: entry.number +% first_rank }
}

spec fn is_moved(block: Block, first_rank: u32, moved: Block) -> Bool {
  moved.place == block.place
    and moved.first == block.first
    and moved.reach >= block.reach
    and moved.has_long_insertion == block.has_long_insertion
    and moved.has_only_insertions == block.has_only_insertions
    and moved.first_rank == block.first_rank + first_rank
    and moved.entries.size == block.entries.size
    and every k, entry in moved.entries { entry == shifted(block.entries[k], first_rank) }
}

internal spec fn are_joined(
  blocks: [Block],
  more: [Block],
  first_rank: u32,
  joined: [Block],
) -> Bool {
  joined.size == blocks.size + more.size
    and blocks.is_prefix_of(joined)
    and every at in blocks.size..joined.size {
      is_moved(more[at - blocks.size], first_rank, joined[at])
        and (at == 0 or joined[at - 1].reach <= joined[at].reach)
    }
}

internal spec fn is_shelved(all_bytes: [List<u8>], shapes: [Shape], block: Block) -> Bool {
  shelf = shelves.shelf_of(block.place)
  0 <= shelf < all_bytes.size and is_on_shelf(all_bytes[shelf], shelf, shapes, block)
}

// The blocks are ready to be searched and unpacked.
internal spec fn is_line(all_bytes: [List<u8>], shapes: [Shape], blocks: [Block]) -> Bool {
  opaque

  claim if blocks.size == 0 { result }

  are_in_line(blocks)
    and (every block in blocks { is_shelved(all_bytes, shapes, block) })
    and every at in 1..blocks.size { blocks[at - 1].reach <= blocks[at].reach }
}

// A section's entries all come after those of the sections before it.
internal proof fn lines_join(
  all_bytes: [List<u8>],
  shapes: [Shape],
  shelf: Int,
  blocks: [Block],
  more: [Block],
  first_rank: u32,
  joined: [Block],
  start: Int,
) {
  require is_line(all_bytes, shapes, blocks),
    are_joined(blocks, more, first_rank, joined),
    are_in_line(more)
  require 0 <= shelf < all_bytes.size, are_on_shelf(all_bytes[shelf], shelf, shapes, more)
  require every entry: Entry {
    if lists(blocks, entry) { entry.position <= start and entry.number < first_rank }
  }

  require every entry: Entry {
    if lists(more, entry) {
      start <= entry.position and entry.number + first_rank < 1 << 32
    }
  }

  claim is_line(all_bytes, shapes, joined)
  claim every entry: Entry {
    if lists(blocks, entry) { lists(joined, entry) }
  }

  claim every entry: Entry {
    if lists(more, entry) { lists(joined, shifted(entry, first_rank)) }
  }

  claim every entry: Entry {
    if lists(joined, entry) {
      lists(blocks, entry)
        or any own: Entry { lists(more, own) and entry == shifted(own, first_rank) }
    }
  }

  claim if are_dense(blocks) and are_dense(more) { are_dense(joined) }

  prove every block in more {
    every entry in block.entries { lists(more, entry) }
  }

  prove every block in blocks {
    every entry in block.entries { lists(blocks, entry) }
  }

  prove every at, block in more { is_moved(block, first_rank, joined[blocks.size + at]) }
  prove every at in blocks.size..joined.size {
    is_shelved(all_bytes, shapes, joined[at]) and starts_well(joined[at])
  }

  prove every at, block in more {
    every k, entry in block.entries {
      joined[blocks.size + at].entries[k] == shifted(entry, first_rank)
    }
  }
}

spec fn shape_of(shapes: [Shape], entry: Entry) -> Shape {
  shapes.get(entry.change_number) else Shape { overhang: 0, kind: 0 }
}

// Its end is a position, and its rank beats letters that match.
internal spec fn can_be_drawn(shapes: [Shape], entry: Entry) -> Bool {
  entry.number < matching
    and entry.change_number < shapes.size
    and last_letter(shapes, entry) + Int(not is_insertion(shape_of(shapes, entry).kind))
      <= 0xffff_ffff
}

spec fn is_in(scale: Scale, shapes: [Shape], entry: Entry, x: Int) -> Bool {
  is_drawn(scale, entry.position, shape_of(shapes, entry), x)
}

internal spec fn are_unpacked(shapes: [Shape], own: [Entry], unpacked: Unpacked) -> Bool {
  unpacked.count == own.size and every k, entry in own {
    unpacked.lasts[k] == last_letter(shapes, entry)
      and unpacked.changes[k] == entry.change_number
      and unpacked.ranks[k] == entry.number
  }
}

// Each column of the first `count` entries has gone to that entry, or to a stronger difference.
internal spec fn are_beaten(
  scale: Scale,
  shapes: [Shape],
  entries: [Entry],
  count: Int,
  winners: [u32],
) -> Bool {
  count <= entries.size and every k in 0..count {
    every x, winner in winners {
      if is_in(scale, shapes, entries[k], x) { winner <= entries[k].number }
    }
  }
}

spec fn has_taken(
  scale: Scale,
  shapes: [Shape],
  entries: [Entry],
  x: Int,
  winner: u32,
  kind: u8,
) -> Bool {
  any entry in entries {
    entry.number == winner
      and shape_of(shapes, entry).kind == kind
      and is_in(scale, shapes, entry, x)
  }
}

// A column has only changed hands if a stronger entry that covers it has taken it, and set its
// kind.
internal spec fn are_won(
  scale: Scale,
  shapes: [Shape],
  blocks: [Block],
  before: [u32],
  winners: [u32],
  kinds: [u8],
) -> Bool {
  before.size == winners.size == kinds.size and every x, winner in winners {
    winner == before[x]
      or (winner < before[x]
        and any block in blocks { has_taken(scale, shapes, block.entries, x, winner, kinds[x]) })
  }
}

// The same of one block's entries, which only write before `filled`.
spec fn are_taken(
  scale: Scale,
  shapes: [Shape],
  own: [Entry],
  old_winners: [u32],
  old_kinds: [u8],
  old_filled: Int,
  winners: [u32],
  kinds: [u8],
  filled: Int,
) -> Bool {
  old_winners.size == old_kinds.size == winners.size == kinds.size
    and 0 <= old_filled <= filled <= winners.size
    and every x, winner in winners {
      if winner == old_winners[x] {
        x >= old_filled or kinds[x] == old_kinds[x]
      } else {
        winner < old_winners[x]
          and x < filled
          and has_taken(scale, shapes, own, x, winner, kinds[x])
      }
    }
}

// The entries still to come have at least this position and rank. A column that has a difference is
// lost to them, and so is each that they cover before `filled`, apart from an insertion's slot.
spec fn is_ready(scale: Scale, winners: [u32], filled: Int, position: Int, rank: Int) -> Bool {
  every x, winner in winners {
    winner < rank or (winner >= matching and (x >= filled or x < scale.left_edge(position)))
  }
}

spec fn is_ready_after(
  scale: Scale,
  own: [Entry],
  count: Int,
  winners: [u32],
  filled: Int,
) -> Bool {
  0 <= count <= own.size
    and own.size > 0
    and if count == 0 {
      is_ready(scale, winners, filled, own[0].position, own[0].number)
    } else {
      is_ready(scale, winners, filled, own[count - 1].position, own[count - 1].number + 1)
    }
}

proof fn ready_for_next(scale: Scale, own: [Entry], k: Int, winners: [u32], filled: Int) {
  require are_in_order(own), k < own.size, is_ready_after(scale, own, k, winners, filled)
  claim is_ready(scale, winners, filled, own[k].position, own[k].number)
}

spec fn can_compete(
  scale: Scale,
  shapes: [Shape],
  own: [Entry],
  unpacked: Unpacked,
  winners: [u32],
  kinds: [u8],
  filled: Int,
) -> Bool {
  are_in_order(own)
    and are_unpacked(shapes, own, unpacked)
    and (every entry in own { can_be_drawn(shapes, entry) })
    and winners.size == kinds.size == scale.width
    and 0 <= filled <= scale.width
    and is_ready_after(scale, own, 0, winners, filled)
}

// Each column before `open` has a difference, or is before this position's.
spec fn are_closed(scale: Scale, winners: [u32], open: Int, position: Int) -> Bool {
  every x, winner in winners {
    x >= open or winner < matching or x < scale.column_near(position)
  }
}

spec fn is_bounded(shapes: [Shape], block: Block) -> Bool {
  every entry in block.entries {
    block.first <= entry.position
      and block.first_rank <= entry.number
      and last_letter(shapes, entry) <= block.reach
  }
}

internal proof fn line_is_sorted(all_bytes: [List<u8>], shapes: [Shape], blocks: [Block]) {
  require is_line(all_bytes, shapes, blocks)
  claim every block in blocks {
    is_shelved(all_bytes, shapes, block) and starts_well(block) and is_bounded(shapes, block)
  }

  claim every later in 0..blocks.size {
    every earlier in 0..later {
      spec (left, right) = (blocks[earlier], blocks[later])
      left.reach <= right.reach
        and left.first <= right.first
        and left.first_rank < right.first_rank
        and every entry in left.entries {
          entry.position <= right.first and entry.number < right.first_rank
        }
    }
  }
}

proof fn are_outside(scale: Scale, shapes: [Shape], block: Block, winners: [u32]) {
  require is_bounded(shapes, block), block.reach < scale.start or scale.end <= block.first
  claim are_beaten(scale, shapes, block.entries, block.entries.size, winners)
}

// A block that ends before the first open column can be skipped, and so can all if there's none.
proof fn closed_columns_are_won(
  scale: Scale,
  shapes: [Shape],
  next: Block,
  block: Block,
  winners: [u32],
  filled: Int,
  open: Int,
) {
  require winners.size == scale.width,
    is_bounded(shapes, block),
    next.first <= block.first,
    next.first_rank <= block.first_rank
  require is_ready(scale, winners, filled, next.first, next.first_rank),
    are_closed(scale, winners, open, next.first)
  require open == scale.width
    or (0 <= open < scale.width and block.reach < scale.letters_of(open).start)
  claim are_beaten(scale, shapes, block.entries, block.entries.size, winners)

  prove every entry in block.entries {
    every x: Int {
      if is_in(scale, shapes, entry, x) { scale.column_near(next.first) <= x < open }
    }
  } by {
    spec end = end_of(entry.position, shape_of(shapes, entry))
    window.covers_within(scale, entry.position, end, next.first, block.reach)
    if open < scale.width { window.covers_before(scale, entry.position, end, open) }
  }
}

// So can a block of insertions whose last letter has no open column for one.
proof fn insertions_are_too_late(
  scale: Scale,
  shapes: [Shape],
  next: Block,
  block: Block,
  winners: [u32],
  filled: Int,
  open: Int,
) {
  require winners.size == scale.width,
    is_bounded(shapes, block),
    next.first <= block.first,
    next.first_rank <= block.first_rank
  require every entry in block.entries { is_insertion(shape_of(shapes, entry).kind) }
  require is_ready(scale, winners, filled, next.first, next.first_rank),
    are_closed(scale, winners, open, next.first)
  require scale.start <= block.reach < scale.end,
    scale.columns_of(block.reach).start + scale.insertion_width() <= open
  claim are_beaten(scale, shapes, block.entries, block.entries.size, winners)

  prove every entry in block.entries {
    every x: Int {
      if is_in(scale, shapes, entry, x) { scale.column_near(next.first) <= x < open }
    }
  } by {
    window.covers_is(scale, entry.position, entry.position)
    window.column_near_rises(scale, entry.position, block.reach)
  }
}

// Zoomed out, the column after an entry's last, or 0 if it's before the window.
spec fn end_column(scale: Scale, shapes: [Shape], own: [Entry], k: Int) -> Int {
  entry = own.get(k) else return 0
  if last_letter(shapes, entry) < scale.start {
    0
  } else {
    scale.column_near(last_letter(shapes, entry)) + 1
  }
}

proof fn is_in_squeezed(scale: Scale, shapes: [Shape], own: [Entry], k: Int) {
  require scale.letter_count() > scale.width, 0 <= k < own.size, can_be_drawn(shapes, own[k])

  spec position = own[k].position
  claim scale.left_edge(position) == scale.column_near(position)

  claim every x: Int {
    is_in(scale, shapes, own[k], x)
      == (position < scale.end
        and scale.column_near(position) <= x < end_column(scale, shapes, own, k))
  } by {
    window.covers_squeezed(scale, position, end_of(position, shape_of(shapes, own[k])), x)
  }
}

// Entries that go no further than the one before them have lost all of their columns already.
proof fn passed_entries_lose(
  scale: Scale,
  shapes: [Shape],
  own: [Entry],
  from: Int,
  to: Int,
  winners: [u32],
  filled: Int,
) {
  require scale.letter_count() > scale.width,
    are_in_order(own),
    every entry in own { can_be_drawn(shapes, entry) }
  require from <= to <= own.size,
    are_beaten(scale, shapes, own, from, winners),
    is_ready_after(scale, own, from, winners, filled)
  require end_column(scale, shapes, own, from - 1) <= filled
  require every k in from..to {
    end_column(scale, shapes, own, k) <= end_column(scale, shapes, own, k - 1)
  }

  decreases to - from
  claim are_beaten(scale, shapes, own, to, winners)
    and is_ready_after(scale, own, to, winners, filled)

  if from < to {
    ready_for_next(scale, own, from, winners, filled)
    is_in_squeezed(scale, shapes, own, from)
    passed_entries_lose(scale, shapes, own, from + 1, to, winners, filled)
  }
}

proof fn rest_are_outside(
  scale: Scale,
  shapes: [Shape],
  own: [Entry],
  k: Int,
  winners: [u32],
  filled: Int,
) {
  require are_in_order(own),
    are_beaten(scale, shapes, own, k, winners),
    is_ready_after(scale, own, k, winners, filled)
  require k < own.size, scale.end <= own[k].position
  claim are_beaten(scale, shapes, own, own.size, winners)
    and is_ready_after(scale, own, own.size, winners, filled)
}

spec fn are_painted(
  old_winners: [u32],
  old_kinds: [u8],
  left: Int,
  right: Int,
  rank: u32,
  kind: u8,
  winners: [u32],
  kinds: [u8],
) -> Bool {
  old_winners.size == old_kinds.size == winners.size == kinds.size and every x, winner in winners {
    if left <= x < right {
      winner == min(old_winners[x], rank) and kinds[x] == kind
    } else {
      winner == old_winners[x] and kinds[x] == old_kinds[x]
    }
  }
}

proof fn one_squeezed(
  scale: Scale,
  shapes: [Shape],
  own: [Entry],
  k: Int,
  old_winners: [u32],
  old_kinds: [u8],
  old_filled: Int,
  winners: [u32],
  kinds: [u8],
  filled: Int,
) {
  require scale.letter_count() > scale.width,
    are_in_order(own),
    0 <= k < own.size,
    can_be_drawn(shapes, own[k])
  require are_beaten(scale, shapes, own, k, old_winners),
    is_ready_after(scale, own, k, old_winners, old_filled)

  spec left = max(old_filled, scale.column_near(own[k].position))

  require own[k].position < scale.end,
    0 <= old_filled <= winners.size == scale.width,
    filled == max(left, end_column(scale, shapes, own, k))
  require are_painted(
    old_winners,
    old_kinds,
    left,
    filled,
    own[k].number,
    shape_of(shapes, own[k]).kind,
    winners,
    kinds,
  )

  claim are_beaten(scale, shapes, own, k + 1, winners)
    and is_ready_after(scale, own, k + 1, winners, filled)
  claim are_taken(scale, shapes, own, old_winners, old_kinds, old_filled, winners, kinds, filled)

  ready_for_next(scale, own, k, old_winners, old_filled)
  is_in_squeezed(scale, shapes, own, k)
}

// A contender starts at each of the entries that's a long insertion.
spec fn has_long_positions(contenders: [Contender], shapes: [Shape], entries: [Entry]) -> Bool {
  every entry in entries {
    not is_long(shapes, entry) or any contender in contenders { contender.start == entry.position }
  }
}
