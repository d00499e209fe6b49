// Puts rows in order by what they have at a letter.

// Each row's group is the rank of its best difference there, or else `matching` or `blank`. So the
// groups go in the order of their numbers.
internal fn order(groups: [u32]) -> List<Int> {
  var rows = List.filled_by(groups.size, row => row)
  rows.sort_by_int(row => groups[row])
  rows
}
