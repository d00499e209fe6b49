// Finds what a row has at one letter, by viewing just that letter.

part proofs/letter

import ./census { support_of }
import ./cover { Cover, has_read }
import ./differences { Differences, Ranking, is_in_line, is_tally_of }
import ./reads { long_insertion_kind }
import ./sorting { Group }
import ./stored { Span, StoredEdit, are_in_order }
import ./track { blank, matching }
import ./window { Scale, letter_column, letter_width, slot_column }

pub data Letter {
  // The differences at the letter (see Pileup.difference), best first. Those are the mismatches
  // there, the gaps that cover it, and the insertions just before it.
  ranks: List<Int>,
  // How many reads cover the letter and have none of those.
  matching_count: Int,
}

// What a row has at a letter. It has a winner in the slot before the letter, and one on the letter
// itself. The better of the two makes its group, which is all that a sort keeps, and the worse is
// `other`. Reads in a row are at least a letter apart, so both are from one read, and it can't have
// a third difference there.
internal data Cell { group: Group, other: u32 }

// It's a mismatch at the letter, a gap that covers it, or an insertion just before it.
internal spec fn is_at(ranking: Ranking, each: StoredEdit, position: Int) -> Bool {
  each.position <= position <= each.position + ranking.shape_of(each.change_number).overhang
}

// A row, or any row if that's none, has the difference of this rank at the letter.
internal spec fn has_rank_at(ranking: Ranking, row: Int?, position: Int, rank: Int) -> Bool {
  0 <= rank < ranking.tallies.size and any each in ranking.edits {
    is_in_line(each, ranking.placed, row)
      and is_at(ranking, each, position)
      and is_tally_of(ranking.tallies[rank], each)
  }
}

// A row's group is one of its differences at the letter, and none of the others there has more
// support. If it has none, it's `matching` just when one of its reads covers the letter.
internal spec fn is_group(
  ranking: Ranking,
  reads: [Span],
  row: Int,
  position: Int,
  group: u32,
) -> Bool {
  if group < matching {
    return has_rank_at(ranking, row, position, group) and every each in ranking.edits {
      if is_in_line(each, ranking.placed, row) and is_at(ranking, each, position) {
        support_of(ranking.edits, each.position, each.change_number)
          <= ranking.tallies[group].support
      }
    }
  }

  is_covered = any index, each in reads {
    ranking.placed.get(index) == row and each.start <= position < each.end
  }

  (group == matching) == is_covered and every each in ranking.edits {
    not (is_in_line(each, ranking.placed, row) and is_at(ranking, each, position))
  }
}

internal spec fn is_cell(
  ranking: Ranking,
  reads: [Span],
  row: Int,
  position: Int,
  cell: Cell,
) -> Bool {
  is_group(ranking, reads, row, position, cell.group.number)
    and cell.group.is_long == ranking.is_long(cell.group.number)
    and (cell.other >= matching or has_rank_at(ranking, row, position, cell.other))
}

// It doesn't use a Line, whose lists would take longer to make than to fill.
internal fn cell_at(position: u32, row: Int, cover: Cover, differences: Differences) -> Cell {
  proved require cover.placed == differences.ranking.placed, are_in_order(cover.reads)
  claim is_cell(differences.ranking, cover.reads, row, position, result)

  scale = Scale.of_letter(position)
  var winners = [blank; letter_width], kinds = [u8(0); letter_width]
  cover.fill(row, scale, edit winners)
  differences.compete_by_rank(row, scale, edit winners, edit kinds)
  (before, on) = (winners[slot_column], winners[letter_column])
  is_long = before < min(on, matching)
    and differences.kind_of(before, kinds[slot_column]) == long_insertion_kind
  cell = Cell { group: Group { number: min(before, on), is_long }, other: max(before, on) }
  proof winners_make_cell(differences.ranking, cover.reads, row, scale, before, on, cell)
  cell
}

internal fn sum_up(cells: [Cell]) -> Letter {
  claim every rank in result.ranks {
    rank < matching and any cell in cells { rank == cell.group.number or rank == cell.other }
  }

  claim every cell in cells {
    cell.group.number >= matching or result.ranks.has(cell.group.number)
  }

  claim result.matching_count == cells.count(cell => cell.group.number == matching)
  claim every at in 1..result.ranks.size { result.ranks[at - 1] < result.ranks[at] }

  var ranks = List<Int>()
  for cell in cells {
    if cell.group.number < matching { ranks.push(cell.group.number) }
    if cell.other < matching { ranks.push(cell.other) }
  }

  ranks.sort_by_int(rank => rank)
  ranks.dedup()
  Letter { ranks, matching_count: cells.count(cell => cell.group.number == matching) }
}
