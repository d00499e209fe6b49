// Why the blocks hold each lone mark, and why the first one that covers a column gets it.

part of lone

// The marks go from left to right, and are numbered in that order.
internal spec fn are_in_order(marks: [Mark]) -> Bool {
  every later in 0..marks.size {
    every earlier in 0..later {
      marks[earlier].position <= marks[later].position
        and marks[earlier].number < marks[later].number
    }
  }
}

spec fn last_letter(shapes: [Shape], mark: Mark) -> Int {
  mark.position + (shapes.get(mark.change_number)?.overhang else 0)
}

spec fn holds_marks(bytes: [u8], at: Int, shapes: [Shape], marks: [Mark]) -> Bool {
  opaque

  changes_at = packed.after(bytes, at)
  packed.are_three(bytes, at, marks.size) and every k, mark in marks {
    packed.number_at(bytes, at, k) == last_letter(shapes, mark)
      and packed.number_at(bytes, changes_at, k) == mark.change_number
      and packed.number_at(bytes, packed.after(bytes, changes_at), k)
        == (mark.number - marks[0].number - k).floor_mod(1 << 32)
  }
}

spec fn is_on_shelf(bytes: [u8], shelf: Int, shapes: [Shape], block: Block) -> Bool {
  shelves.shelf_of(block.place) == shelf
    and holds_marks(bytes, shelves.offset_of(block.place), shapes, block.marks)
    and every mark in block.marks {
      mark.change_number < shapes.size and last_letter(shapes, mark) <= block.reach
    }
}

internal spec fn are_on_shelf(bytes: [u8], shelf: Int, shapes: [Shape], blocks: [Block]) -> Bool {
  every block in blocks { is_on_shelf(bytes, shelf, shapes, block) }
}

internal proof fn blocks_stay(
  bytes: [u8],
  longer: [u8],
  shelf: Int,
  shapes: [Shape],
  blocks: [Block],
) {
  require bytes.is_prefix_of(longer), are_on_shelf(bytes, shelf, shapes, blocks)
  claim are_on_shelf(longer, shelf, shapes, blocks)

  prove every block in blocks { is_on_shelf(longer, shelf, shapes, block) } by {
    spec at = shelves.offset_of(block.place)
    unfold holds_marks(bytes, at, shapes, block.marks)
    unfold holds_marks(longer, at, shapes, block.marks)
    packed.block_stays(bytes, longer, at)
    packed.block_stays(bytes, longer, packed.after(bytes, at))
    packed.block_stays(bytes, longer, packed.after(bytes, packed.after(bytes, at)))
  }
}

spec fn starts_well(block: Block) -> Bool {
  block.marks.size > 0
    and block.first == block.marks[0].position
    and block.first_rank == block.marks[0].number
    and are_in_order(block.marks)
}

// All of the blocks' marks together are in order.
internal spec fn are_in_line(blocks: [Block]) -> Bool {
  opaque

  claim if blocks.size == 0 { result }

  every later in 0..blocks.size {
    starts_well(blocks[later]) and every earlier in 0..later {
      every mark in blocks[earlier].marks {
        mark.position <= blocks[later].first and mark.number < blocks[later].first_rank
      }
    }
  }
}

// No rank is skipped inside any of the blocks.
internal spec fn are_dense(blocks: [Block]) -> Bool {
  every block in blocks {
    every k, mark in block.marks { mark.number == block.first_rank + k }
  }
}

internal spec fn have_marks(blocks: [Block], marks: [Mark]) -> Bool {
  are_in_line(blocks)
    and (every mark: Mark { lists(blocks, mark) == marks.has(mark) })
    and if every k, mark in marks { mark.number == k } { are_dense(blocks) }
}

spec fn are_chunks(blocks: [Block], marks: [Mark], count: Int) -> Bool {
  blocks.size == count and every at, block in blocks {
    at * block_size < marks.size
      and block.marks == stored.in_block(marks, at)
      and starts_well(block)
  }
}

proof fn chunks_have_marks(blocks: [Block], marks: [Mark]) {
  require are_chunks(blocks, marks, (marks.size + block_size - 1) / block_size), are_in_order(marks)
  claim have_marks(blocks, marks)

  unfold are_in_line(blocks)
  prove every at, mark in marks { lists(blocks, mark) } by {
    prove blocks[at / block_size].marks[at % block_size] == mark
  }

  prove every block in blocks {
    every mark in block.marks { marks.has(mark) }
  }
}

internal spec fn shifted(mark: Mark, first_rank: u32) -> Mark {
  Mark { ..mark, number: mark.number +% first_rank }
}

spec fn is_moved(block: Block, first_rank: u32, moved: Block) -> Bool {
  moved.place == block.place
    and moved.first == block.first
    and moved.reach >= block.reach
    and moved.first_rank == block.first_rank + first_rank
    and moved.marks.size == block.marks.size
    and every k, mark in moved.marks { mark == shifted(block.marks[k], first_rank) }
}

internal spec fn are_joined(
  blocks: [Block],
  more: [Block],
  first_rank: u32,
  joined: [Block],
) -> Bool {
  joined.size == blocks.size + more.size
    and blocks.is_prefix_of(joined)
    and every at in blocks.size..joined.size {
      is_moved(more[at - blocks.size], first_rank, joined[at])
        and (at == 0 or joined[at - 1].reach <= joined[at].reach)
    }
}

spec fn is_shelved(all_bytes: [List<u8>], shapes: [Shape], block: Block) -> Bool {
  shelf = shelves.shelf_of(block.place)
  0 <= shelf < all_bytes.size and is_on_shelf(all_bytes[shelf], shelf, shapes, block)
}

// The blocks are ready to be searched and unpacked.
internal spec fn is_line(all_bytes: [List<u8>], shapes: [Shape], blocks: [Block]) -> Bool {
  opaque

  claim if blocks.size == 0 { result }

  are_in_line(blocks)
    and (every block in blocks { is_shelved(all_bytes, shapes, block) })
    and every at in 1..blocks.size { blocks[at - 1].reach <= blocks[at].reach }
}

// A section's marks all come after those of the sections before it.
internal proof fn lines_join(
  all_bytes: [List<u8>],
  shapes: [Shape],
  shelf: Int,
  blocks: [Block],
  more: [Block],
  first_rank: u32,
  joined: [Block],
  start: Int,
) {
  require is_line(all_bytes, shapes, blocks),
    are_joined(blocks, more, first_rank, joined),
    are_in_line(more)
  require 0 <= shelf < all_bytes.size, are_on_shelf(all_bytes[shelf], shelf, shapes, more)
  require every mark: Mark {
    if lists(blocks, mark) { mark.position <= start and mark.number < first_rank }
  }

  require every mark: Mark {
    if lists(more, mark) {
      start <= mark.position and mark.number + first_rank < 1 << 32
    }
  }

  claim is_line(all_bytes, shapes, joined)
  claim every mark: Mark {
    if lists(blocks, mark) { lists(joined, mark) }
  }

  claim every mark: Mark {
    if lists(more, mark) { lists(joined, shifted(mark, first_rank)) }
  }

  claim every mark: Mark {
    if lists(joined, mark) {
      lists(blocks, mark) or any own: Mark { lists(more, own) and mark == shifted(own, first_rank) }
    }
  }

  claim if are_dense(blocks) and are_dense(more) { are_dense(joined) }

  unfold is_line(all_bytes, shapes, blocks)
  unfold is_line(all_bytes, shapes, joined)
  unfold are_in_line(blocks)
  unfold are_in_line(more)
  unfold are_in_line(joined)
  prove every block in more {
    every mark in block.marks { lists(more, mark) }
  }

  prove every block in blocks {
    every mark in block.marks { lists(blocks, mark) }
  }

  prove every at, block in more { is_moved(block, first_rank, joined[blocks.size + at]) }
  prove every at in blocks.size..joined.size {
    is_shelved(all_bytes, shapes, joined[at]) and starts_well(joined[at])
  } by {
    spec block = more[at - blocks.size]
    unfold holds_marks(all_bytes[shelf], shelves.offset_of(block.place), shapes, block.marks)
    unfold holds_marks(all_bytes[shelf], shelves.offset_of(block.place), shapes, joined[at].marks)
  }

  prove every at, block in more {
    every k, mark in block.marks {
      joined[blocks.size + at].marks[k] == shifted(mark, first_rank)
    }
  }
}
