// Why the blocks hold each lone mark, and why the first one that covers a column gets it.

part of lone

// The marks go from left to right, and are numbered in that order.
internal spec fn are_in_order(marks: [Mark]) -> Bool {
  every later in 0..marks.size {
    every earlier in 0..later {
      marks[earlier].position <= marks[later].position
        and marks[earlier].number < marks[later].number
    }
  }
}

spec fn last_letter(shapes: [Shape], mark: Mark) -> Int {
  mark.position + (shapes.get(mark.change_number)?.overhang else 0)
}

spec fn holds_marks(bytes: [u8], at: Int, shapes: [Shape], marks: [Mark]) -> Bool {
  opaque

  changes_at = packed.after(bytes, at)
  packed.are_three(bytes, at, marks.size) and every k, mark in marks {
    packed.number_at(bytes, at, k) == last_letter(shapes, mark)
      and packed.number_at(bytes, changes_at, k) == mark.change_number
      and packed.number_at(bytes, packed.after(bytes, changes_at), k)
        == (mark.number - marks[0].number - k).floor_mod(1 << 32)
  }
}

spec fn is_on_shelf(bytes: [u8], shelf: Int, shapes: [Shape], block: Block) -> Bool {
  shelves.shelf_of(block.place) == shelf
    and holds_marks(bytes, shelves.offset_of(block.place), shapes, block.marks)
    and every mark in block.marks {
      mark.change_number < shapes.size and last_letter(shapes, mark) <= block.reach
    }
}

internal spec fn are_on_shelf(bytes: [u8], shelf: Int, shapes: [Shape], blocks: [Block]) -> Bool {
  every block in blocks { is_on_shelf(bytes, shelf, shapes, block) }
}

internal proof fn blocks_stay(
  bytes: [u8],
  longer: [u8],
  shelf: Int,
  shapes: [Shape],
  blocks: [Block],
) {
  require bytes.is_prefix_of(longer), are_on_shelf(bytes, shelf, shapes, blocks)
  claim are_on_shelf(longer, shelf, shapes, blocks)

  prove every block in blocks { is_on_shelf(longer, shelf, shapes, block) } by {
    spec at = shelves.offset_of(block.place)
    unfold holds_marks(bytes, at, shapes, block.marks)
    unfold holds_marks(longer, at, shapes, block.marks)
    packed.block_stays(bytes, longer, at)
    packed.block_stays(bytes, longer, packed.after(bytes, at))
    packed.block_stays(bytes, longer, packed.after(bytes, packed.after(bytes, at)))
  }
}

spec fn starts_well(block: Block) -> Bool {
  block.marks.size > 0
    and block.first == block.marks[0].position
    and block.first_rank == block.marks[0].number
    and are_in_order(block.marks)
}

// All of the blocks' marks together are in order.
internal spec fn are_in_line(blocks: [Block]) -> Bool {
  opaque

  claim if blocks.size == 0 { result }

  every later in 0..blocks.size {
    starts_well(blocks[later]) and every earlier in 0..later {
      every mark in blocks[earlier].marks {
        mark.position <= blocks[later].first and mark.number < blocks[later].first_rank
      }
    }
  }
}

// No rank is skipped inside any of the blocks.
internal spec fn are_dense(blocks: [Block]) -> Bool {
  every block in blocks {
    every k, mark in block.marks { mark.number == block.first_rank + k }
  }
}

internal spec fn have_marks(blocks: [Block], marks: [Mark]) -> Bool {
  are_in_line(blocks)
    and (every mark: Mark { lists(blocks, mark) == marks.has(mark) })
    and if every k, mark in marks { mark.number == k } { are_dense(blocks) }
}

spec fn are_chunks(blocks: [Block], marks: [Mark], count: Int) -> Bool {
  blocks.size == count and every at, block in blocks {
    at * block_size < marks.size
      and block.marks == stored.in_block(marks, at)
      and starts_well(block)
  }
}

proof fn chunks_have_marks(blocks: [Block], marks: [Mark]) {
  require are_chunks(blocks, marks, (marks.size + block_size - 1) / block_size), are_in_order(marks)
  claim have_marks(blocks, marks)

  unfold are_in_line(blocks)
  prove every at, mark in marks { lists(blocks, mark) } by {
    prove blocks[at / block_size].marks[at % block_size] == mark
  }

  prove every block in blocks {
    every mark in block.marks { marks.has(mark) }
  }
}
