// Finds what each row has at one letter, by viewing just that letter.

import parallel
import ./cover { Cover }
import ./differences { Differences }
import ./track { blank, matching }
import ./window { Scale, letter_width }

pub data Letter {
  // The differences at the letter (see Pileup.difference), best first. Those are the mismatches
  // there, the gaps that cover it, and the insertions just before it.
  ranks: List<Int>,
  // How many reads cover the letter and have none of those.
  matching_count: Int,
}

// A row's winners in the slot before a letter, and on the letter itself. Reads in a row are at
// least a letter apart, so both are from one read, and it can't have a third difference there.
internal data Cell { before: u32, on: u32 }

// The rank of the row's better difference, or else `matching` or `blank`.
internal fn Cell.best(self) -> u32 { min(@before, @on) }

internal fn cells_at(
  position: u32,
  row_count: Int,
  cover: Cover,
  differences: Differences,
) -> List<Cell> {
  scale = Scale.of_letter(position)
  parallel.filled_by(row_count, row => cell_of(row, cover, differences, scale))
}

// It doesn't use a Line, whose lists would take longer to make than to fill.
fn cell_of(row: Int, cover: Cover, differences: Differences, scale: Scale) -> Cell {
  proved require scale.width == letter_width

  var winners = [blank; letter_width], kinds = [u8(0); letter_width]
  cover.fill(row, scale, edit winners)
  differences.compete(row, scale, edit winners, edit kinds)
  Cell { before: winners[0], on: winners[1] }
}

internal fn sum_up(cells: [Cell]) -> Letter {
  var ranks = List<Int>()
  for cell in cells {
    if cell.before < matching { ranks.push(cell.before) }
    if cell.on < matching { ranks.push(cell.on) }
  }

  ranks.sort_by_int(rank => rank)
  ranks.dedup()
  Letter { ranks, matching_count: cells.count(cell => cell.best() == matching) }
}
