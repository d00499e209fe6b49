fn mismatch(position: Int) -> Edit { Edit { position, change: :mismatch(:t) } }
fn gap(position: Int, length: Int) -> Edit { Edit { position, change: :gap(length) } }
fn insertion(position: Int, letters: Str) -> Edit { Edit { position, change: :insertion(letters) } }

fn add_from_10_to_20(edits: [Edit]) {
  var reads = Reads.new()
  reads.add(10, 20, edits)
}

test "a read has to be in range, in order and not empty" {
  var reads = Reads.new()
  expect reads.add(-1, 5) fails :out_of_range
  expect reads.add(0, max_position + 1) fails :out_of_range
  expect reads.add(5, 5) fails :empty
  expect reads.add(Int.max_value(), Int.min_value()) fails :empty
  reads.add(5, max_position)
  reads.add(5, 6)
  expect reads.add(4, 9) fails :not_sorted
  expect reads.size() == 2
}

test "edits may touch each other and both ends of their read" {
  expect add_from_10_to_20([insertion(10, "A"), mismatch(10), gap(11, 2), gap(13, 1)]) succeeds
  expect add_from_10_to_20([gap(10, 10), insertion(20, "ac")]) succeeds
  expect add_from_10_to_20([mismatch(18), insertion(19, "N"), mismatch(19)]) succeeds
}

test "an edit has to be inside its read" {
  outside = [mismatch(9), mismatch(20), gap(15, 6), gap(15, Int.max_value()), insertion(21, "A")]
  expect add_from_10_to_20([outside[each(0..5)]]) fails :edit_outside_read(0)
}

test "edits can't overlap, repeat or go backward" {
  expect add_from_10_to_20([mismatch(12), mismatch(each(11, 12))]) fails :edit_out_of_order(1)
  expect add_from_10_to_20([gap(12, 3), mismatch(14)]) fails :edit_out_of_order(1)
  expect add_from_10_to_20([gap(12, 3), insertion(14, "A")]) fails :edit_out_of_order(1)
  expect add_from_10_to_20([mismatch(12), insertion(12, "A")]) fails :edit_out_of_order(1)
  expect add_from_10_to_20([insertion(12, "A"), insertion(12, "A")]) fails :edit_out_of_order(1)
}

test "a gap or an insertion has to have letters" {
  expect add_from_10_to_20([gap(12, each(0, -1, Int.min_value()))]) fails :edit_empty(0)
  expect add_from_10_to_20([insertion(12, "")]) fails :edit_empty(0)
  expect add_from_10_to_20([insertion(12, each("A-", "é"))]) fails :edit_not_letters(0)
}

test "equal changes share a number, whatever their case" {
  var reads = Reads.new()
  reads.add(0, 9, [insertion(1, "ac"), gap(2, 2), mismatch(5)])
  reads.add(0, 9, [gap(1, 2), insertion(4, "AC"), gap(5, 3)])
  expect reads.edits.map(stored => Int(stored.change_number)) == [5, 6, 3, 6, 5, 7]
  expect reads.changes[5] == :insertion("AC") and reads.changes[3] == :mismatch(:t)
}

test "any read is either added whole or refused without a trace" (
  start: Int,
  end: Int,
  edits: List<Edit>,
) {
  var reads = Reads.new()
  reads.add(start, end, edits) catch _ {
    expect reads == Reads.new()
    return
  }

  expect reads.size() == 1 and reads.edits.size == edits.size
}
