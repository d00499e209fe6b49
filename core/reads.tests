import random
import ./packed { Lanes, block_size }

fn mismatch(position: Int) -> Edit { Edit { position, change: :mismatch(:t) } }
fn gap(position: Int, length: Int) -> Edit { Edit { position, change: :gap(length) } }
fn insertion(position: Int, letters: Str) -> Edit { Edit { position, change: :insertion(letters) } }

fn add_from_10_to_20(edits: [Edit]) {
  var reads = Reads.new()
  reads.add(10, 20, edits)
}

test "a read has to be in range, in order and not empty" {
  var reads = Reads.new()
  expect reads.add(-1, 5) fails :out_of_range
  expect reads.add(0, max_position + 1) fails :out_of_range
  expect reads.add(5, 5) fails :empty
  expect reads.add(Int.max_value(), Int.min_value()) fails :empty
  reads.add(5, max_position)
  reads.add(5, 6)
  expect reads.add(4, 9) fails :not_sorted
  expect reads.size() == 2
}

test "a read is refused once there's no room for it" {
  var reads = Reads { ..Reads.new(), capacity: 3 }
  for _ in 0..3 { reads.add(0, 9) }
  before = copy reads
  expect reads.add(0, 9) fails :too_many
  expect reads == before
}

// With room for 300, some of the edits have been packed by the time it runs out.
test "a read is refused if there's no room for all of its edits" {
  capacity = each(5, 300)
  var reads = Reads { ..Reads.new(), capacity }
  reads.add(0, 999, List.filled_by(capacity - 2, at => mismatch(at)))
  before = copy reads
  expect reads.add(0, 9, [mismatch(1), gap(2, 1), insertion(4, "A")]) fails :too_many
  expect reads == before

  reads.add(0, 9, [mismatch(1), gap(2, 1)])
  expect reads.add(0, 9, [mismatch(1)]) fails :too_many
  expect reads.add(0, 9) succeeds
}

test "edits may touch each other and both ends of their read" {
  expect add_from_10_to_20([insertion(10, "A"), mismatch(10), gap(11, 2), gap(13, 1)]) succeeds
  expect add_from_10_to_20([gap(10, 10), insertion(20, "ac")]) succeeds
  expect add_from_10_to_20([mismatch(18), insertion(19, "N"), mismatch(19)]) succeeds
}

test "an edit has to be inside its read" {
  outside = [mismatch(9), mismatch(20), gap(15, 6), gap(15, Int.max_value()), insertion(21, "A")]
  expect add_from_10_to_20([outside[each(0..5)]]) fails :edit_outside_read(0)
}

test "edits can't overlap, repeat or go backward" {
  expect add_from_10_to_20([mismatch(12), mismatch(each(11, 12))]) fails :edit_out_of_order(1)
  expect add_from_10_to_20([gap(12, 3), mismatch(14)]) fails :edit_out_of_order(1)
  expect add_from_10_to_20([gap(12, 3), insertion(14, "A")]) fails :edit_out_of_order(1)
  expect add_from_10_to_20([mismatch(12), insertion(12, "A")]) fails :edit_out_of_order(1)
  expect add_from_10_to_20([insertion(12, "A"), insertion(12, "A")]) fails :edit_out_of_order(1)
}

test "a gap or an insertion has to have letters" {
  expect add_from_10_to_20([gap(12, each(0, -1, Int.min_value()))]) fails :edit_empty(0)
  expect add_from_10_to_20([insertion(12, "")]) fails :edit_empty(0)
  expect add_from_10_to_20([insertion(12, each("A-", "é"))]) fails :edit_not_letters(0)
}

test "a refusal names the first edit that's at fault" {
  good = [mismatch(10), gap(11, 2)]
  expect add_from_10_to_20(good + [mismatch(20), gap(5, 0)]) fails :edit_outside_read(2)
  expect add_from_10_to_20(good + [gap(15, 0), mismatch(20)]) fails :edit_empty(2)
  expect add_from_10_to_20(good + [insertion(15, ""), mismatch(20)]) fails :edit_empty(2)
  expect add_from_10_to_20(good + [insertion(15, "1"), mismatch(20)]) fails :edit_not_letters(2)
  expect add_from_10_to_20(good + [gap(15, 6), mismatch(9)]) fails :edit_outside_read(2)
  expect "{BadRead.edit_empty(2)}" == "edit 2 is a gap or an insertion of no letters"
}

test "equal changes share a number, whatever their case" {
  var reads = Reads.new()
  reads.add(0, 9, [insertion(1, "ac"), gap(2, 2), mismatch(5)])
  reads.add(0, 9, [gap(1, 2), insertion(4, "AC"), gap(5, 3)])
  expect reads.edits.pending.map(stored => Int(stored.change_number)) == [5, 6, 3, 6, 5, 7]
  expect reads.numbering.changes[5] == :insertion("AC")
    and reads.numbering.changes[3] == :mismatch(:t)
}

test "any read is either added whole or refused without a trace" (
  start: Int,
  end: Int,
  edits: List<Edit>,
) {
  var reads = Reads.new()
  reads.add(start, end, edits) catch _ {
    expect reads == Reads.new()
    return
  }

  expect reads.size() == 1 and reads.edits.size() == edits.size
}

// Numbers these changes, so that a later read with only them finds them by their shortcuts.
fn primed() -> Reads {
  var reads = Reads.new()
  reads.add(0, 9, [insertion(0, "A"), gap(0, 1), insertion(1, "AC"), gap(1, 3)])
  reads
}

fn refusal(edit reads: Reads, edits: [Edit]) -> BadRead? {
  reads.add(10, 14, edits) catch reason { return reason }
  none
}

test "the quick check accepts just the edits that the full check does" (seed: u32) {
  var rng = random.new(seed), reads = primed()
  changes: List<Change> = [:mismatch(:c), :gap(1), :gap(3), :gap(0), :gap(-127), :gap(257)]
  all_changes = changes + ["A", "a", "aC", "", "!", "A#"].map(letters => Change.insertion(letters))
  for _ in 0..40 {
    edits = List.filled_by(rng.below(4), at => {
      Edit { position: 9 + at + rng.below(4), change: all_changes[rng.below(all_changes.size)] }
    })

    before = copy reads
    check_edits(10, 14, edits) catch reason {
      expect refusal(edit reads, edits) == reason and reads == before
      continue
    }

    reads.add(10, 14, edits)
    expect reads.edits.size() == before.edits.size() + edits.size
  }
}

test "reads and edits are read back as they were given" (seed: u32) {
  var rng = random.new(seed), reads = Reads.new(), start = 0
  var spans = List<(Int, Int)>(), edits = List<(Int, Edit)>()
  for index in 0..rng.below(600) {
    start += rng.below([2, 300, 5_000_000][seed % 3])
    end = start + 2 + rng.below([1, 20, 1 << 30][seed / 3 % 3])
    own = [insertion(start, "GATTACA"[..1 + rng.below(7)]), gap(start, 1), mismatch(end - 1)]
    some_of = own[rng.below(4)..]
    reads.add(start, end, some_of)
    spans.push((start, end))
    for each in some_of { edits.push((index, each)) }
  }

  intake = reads.finish()
  var a: Lanes = [0; block_size], b: Lanes = [0; block_size], c: Lanes = [0; block_size]
  for block, expected in spans.chunks(block_size) {
    count = intake.spans.get(block, edit a, edit b)
    expect List.filled_by(count, k => (Int(a[k]), Int(b[k]))) == expected
  }

  for block, expected in edits.chunks(block_size) {
    count = intake.edits.get(block, edit a, edit b, edit c)
    expect List.filled_by(count, k => {
      (Int(c[k]), Edit { position: a[k], change: intake.changes[b[k]] })
    }) == expected
  }
}

test "a refused read's message says what's wrong with it" {
  var reads = Reads.new()
  reads.add(10, 20)
  refusals: List<(Int, Int, List<Edit>, Text)> = [
    (-1, -5, [], "the read isn't between positions 0 and 4294967295"),
    (-1, 20, [], "the read isn't between positions 0 and 4294967295"),
    (5, 4_294_967_296, [], "the read isn't between positions 0 and 4294967295"),
    (5_000_000_000, 100, [], "the read doesn't end after it starts"),
    (5, 5, [], "the read doesn't end after it starts"),
    (5, 9, [mismatch(30)], "the read starts before the one that was added last"),
  ]

  for (start, end, edits, message) in refusals {
    expect reads.add(start, end, edits) fails reason and "{reason}" == message
  }

  expect reads.size() == 1
}
