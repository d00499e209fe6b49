// What the checks of a read's edits, and the pushing of them, keep true as they go.

part of reads

// What both checks of a read's edits remember about those that have passed.
spec fn have_passed(edits: [Edit], start: Int, first_free: Int, last_insertion: Int) -> Bool {
  last = edits.last() else return first_free == start and last_insertion < start
  first_free == end_of(last)
    and if last.change is :insertion(_) {
      last_insertion == first_free
    } else {
      last_insertion < first_free
    }
}

// The same, but some may be waiting for their numbers.
spec fn are_pushed(
  stored: [StoredEdit],
  edits: [Edit],
  owner: Int,
  numbering: Numbering,
  may_wait: Bool,
) -> Bool {
  stored.size == edits.size and every at, each in stored {
    each.position == edits[at].position
      and each.owner == owner
      and if each.change_number == unnumbered {
        may_wait
      } else {
        numbering.has(each.change_number, edits[at].change)
      }
  }
}
