// Takes reads in, checks them, and keeps them packed.

import ./stored { Span, StoredEdit, StoredEdits, StoredReads }

// A place on the reference, counted from 0. It has 32 bits, as in the BAM format.
pub const max_position = 0xffff_ffff

// Reads and edits are numbered with 32 bits too, and drawing sets two of the numbers aside.
const max_count = 0xffff_fffd

pub type Base = a | c | g | t | n

// How a read differs from the reference at one position.
pub type Change =
  | mismatch(Base)   // The read has this letter instead.
  | gap(Int)         // The read lacks this many letters, from here on.
  | insertion(Text)  // The read has these extra letters, just before this position.

// The position is on the reference, and not within the read.
pub data Edit { position: Int, change: Change }

// Why a read was refused. A case's number is the index of the edit that's at fault.
pub type BadRead =
  | out_of_range
  | empty
  | not_sorted
  | too_many
  | edit_outside_read(Int)
  | edit_out_of_order(Int)
  | edit_empty(Int)
  | edit_not_letters(Int)

pub BadRead is Shown {
  fn text(self) -> Text {
    match self {
      :out_of_range => "the read isn't between positions 0 and {max_position}"
      :empty => "the read doesn't end after it starts"
      :not_sorted => "the read starts before the one that was added last"
      :too_many => "there's only room for {max_count} reads, and as many edits"
      :edit_outside_read(index) => "edit {index} is outside its read"
      :edit_out_of_order(index) => "edit {index} doesn't come after the edit before it"
      :edit_empty(index) => "edit {index} is a gap or an insertion of no letters"
      :edit_not_letters(index) => "edit {index} inserts something other than letters"
    }
  }
}

pub type Reads {
  spans: StoredReads = StoredReads.new(),
  edits: StoredEdits = StoredEdits.new(),
  // Equal changes get equal numbers, so that later steps never compare or copy their letters. The
  // five mismatches come first, in the order of Base.
  changes: List<Change>,
  change_numbers: Map<Change, u32> = Map(),
  // The numbers of the short gaps and insertions by their `shortcut`.
  short_numbers: [u32; 256] = [unnumbered; 256],
  // How many reads there's room for, and as many edits. Only tests lower it.
  capacity: Int where 0 <= it <= max_count = max_count,
}
  // A change with no shortcut is never taken for one that was checked before.
  claim @short_numbers[0] == unnumbered
  claim @spans.can_grow()

// The start and the end of each read that has been added.
internal spec fn Reads.all(self) -> [Span] { @spans.all }

pub fn Reads.new() -> Reads {
  claim result.all() == [] and result.edits.size() == 0
  claim result.capacity == (1 << 32) - 3

  Reads { changes: Base.all.map(base => Change.mismatch(base)) }
}

pub fn Reads.size(self) -> Int { @spans.size }

// Adds a read that covers the reference from `start` up to, but not including, `end`. Reads have to
// come in order of their starts, and a read's edits from left to right.
pub fn Reads.add(edit self, start: Int, end: Int, edits: [Edit] = []) fails BadRead {
  // A read is accepted if it makes sense and there's room for it, and otherwise changes nothing.
  claim succeeds
    == (0 <= start < end <= 0xffff_ffff
      and old @spans.last_start <= start
      and (old self).has_room_for(edits.size)
      and edits_fit(start, end, edits))

  claim fails :too_many
    == (0 <= start < end <= 0xffff_ffff
      and old @spans.last_start <= start
      and not (old self).has_room_for(edits.size))

  claim if fails { identical(self, old self) }

  // Its start and end are stored as they were given, and the earlier reads stay as they were.
  claim if succeeds {
    @all() == (old self).all() + [Span { start: u32(start), end: u32(end) }]
  }

  claim if succeeds { @spans.last_start == start and @capacity == old @capacity }
  claim if succeeds { @size() == (old self).size() + 1 }
  claim if succeeds { @edits.size() == (old @edits).size() + edits.size }

  if start < 0 or end > max_position { fail :out_of_range }
  if end <= start { fail :empty }
  if start < @spans.last_start { fail :not_sorted }
  if @spans.size >= @capacity or edits.size > @capacity - @edits.size() { fail :too_many }

  size_before = @edits.pending.size
  owner = u32(@spans.size)
  has_unnumbered = push_edits(
    u32(start),
    u32(end),
    edits,
    owner,
    @short_numbers,
    edit @edits.pending,
  ) else {
    @edits.pending.truncate(size_before)
    check_edits(u32(start), u32(end), edits)

    // The two checks agree, so no read gets this far.
    prove false
    panic("the two checks of a read's edits disagree")
  }

  if has_unnumbered { @number(edits) }
  @edits.flush_if_full()
  @spans.push(u32(start), u32(end))
}

spec fn Reads.has_room_for(self, edit_count: Int) -> Bool {
  @size() + 1 <= @capacity and @edits.size() + edit_count <= @capacity
}

// Each edit has some letters and is inside its read, and they go from left to right.
spec fn edits_fit(start: Int, end: Int, edits: [Edit]) -> Bool {
  (every each in edits {
    has_letters(each.change) and start <= each.position and end_of(each) <= end
  }) and (every at in 1..edits.size { comes_after(edits[at], edits[at - 1]) })
}

spec fn has_letters(change: Change) -> Bool {
  match change {
    :mismatch(_) => true
    :gap(length) => length > 0
    :insertion(letters) => {
      letters.size > 0 and every byte in letters.bytes { 'A' <= byte <= 'Z' or 'a' <= byte <= 'z' }
    }
  }
}

// The first letter of the reference that's after the edit.
spec fn end_of(each: Edit) -> Int {
  match each.change {
    :mismatch(_) => each.position + 1
    :gap(length) => each.position + length
    :insertion(_) => each.position
  }
}

// Two edits may touch, unless both are insertions.
spec fn comes_after(next: Edit, previous: Edit) -> Bool {
  if next.change is :insertion(_) and previous.change is :insertion(_) {
    previous.position < next.position
  } else {
    end_of(previous) <= next.position
  }
}

// What both checks of a read's edits remember about those that have passed.
spec fn have_passed(edits: [Edit], start: Int, first_free: Int, last_insertion: Int) -> Bool {
  last = edits.last() else return first_free == start and last_insertion < start
  first_free == end_of(last)
    and if last.change is :insertion(_) {
      last_insertion == first_free
    } else {
      last_insertion < first_free
    }
}

// Stands for the number of a change that has no shortcut, or hasn't come before.
const unnumbered: u32 = 0xffff_ffff

// Checks and pushes the edits in one pass, and returns whether any is `unnumbered`. It's none if
// check_edits would refuse them, which is slower but says why.
inline fn push_edits(
  start: u32,
  end: u32,
  edits: [Edit],
  owner: u32,
  short_numbers: [u32; 256],
  edit pending: List<StoredEdit>,
) -> Bool? {
  proved require short_numbers[0] == unnumbered
  claim (result is not none) == edits_fit(start, end, edits)
  claim (old pending).is_prefix_of(pending)
  claim if result is not none { pending.size == old pending.size + edits.size }

  spec before = pending
  var first_free = Int(start), last_insertion = -1, has_unnumbered = false
  for at, each in edits {
    invariant edits_fit(start, end, edits[..at])
    invariant have_passed(edits[..at], start, first_free, last_insertion)
    invariant before.is_prefix_of(pending) and pending.size == before.size + at

    position = each.position
    var change_number: u32 = 0, span = 1
    match each.change {
      :mismatch(base) => change_number = u32(Int(base))
      :gap(length) => {
        if length <= 0 { return none }
        (change_number, span) = (short_numbers[shortcut(each.change)], length)
      }
      :insertion(letters) => {
        (change_number, span) = (short_numbers[shortcut(each.change)], 0)
        if change_number == unnumbered and not are_letters(letters) { return none }
        if replace(edit last_insertion, position) == position { return none }
      }
    }

    if not first_free <= position <= end - span { return none }
    pending.push(StoredEdit { position: u32(position), change_number, owner })
    has_unnumbered = has_unnumbered | (change_number == unnumbered)
    first_free = position + span
  }

  has_unnumbered
}

fn are_letters(letters: Str) -> Bool {
  not letters.is_empty() and letters.bytes.all(byte => byte.is_letter())
}

// Fills in the numbers of the edits that were just pushed. It waits until the read is accepted, so
// that one that's refused leaves no change behind.
fn Reads.number(edit self, edits: [Edit]) {
  claim identical(@spans, old @spans) and @capacity == old @capacity
  claim @edits.size() == (old @edits).size()

  for at, edit own in @edits.pending.last_items(edits.size) {
    invariant @short_numbers[0] == unnumbered

    if own.change_number != unnumbered { continue }
    change = edits[at].change
    own.change_number = number_of(change, edit @changes, edit @change_numbers)
    if shortcut(change) != 0 { @short_numbers[shortcut(change)] = own.change_number }
  }
}

// A different byte for each gap of up to 127 letters, and each insertion of up to three letters
// from A, C, G and T. It's 0 for any other change.
inline fn shortcut(change: Change) -> u8 {
  claim if result != 0 { has_letters(change) }

  match change {
    :mismatch(_) => 0
    :gap(length) => if 1 <= length <= 127 { u8(128 + length) } else { 0 }
    :insertion(letters) => {
      if not 1 <= letters.size <= 3 { return 0 }

      // The first, middle and last letters are all of them, and reading those takes no loop.
      bytes = letters.bytes
      (a, b, c) = (digits[bytes[0]], digits[bytes[bytes.size / 2]], digits[bytes[bytes.size - 1]])
      if (a | b | c) > 3 { return 0 }
      lead = u8(1) << (2 * bytes.size)
      lead | ((c * 16 + b * 4 + a) & (lead - 1))
    }
  }
}

// A, C, G and T in either case are 0 to 3, and any other byte is 4.
const digits: List<u8> = List.filled_by(256, byte => u8("ACGT".find(u8(byte) & 0xdf) else 4))

// All that was added, packed and ready to be read back.
internal data Intake { spans: StoredReads, edits: StoredEdits, changes: List<Change> }

internal fn Reads.finish(take self) -> Intake {
  claim result.spans.all == (old self).all() and result.spans.is_flushed()

  var intake = Intake { spans: take @spans, edits: take @edits, changes: take @changes }
  intake.spans.flush()
  intake.edits.flush(intake.edits.pending.size)
  intake
}

// Edits that overlap would let one read support the same difference twice.
fn check_edits(start: u32, end: u32, edits: [Edit]) fails BadRead {
  claim succeeds == edits_fit(start, end, edits)
  claim never fails :too_many

  var first_free = Int(start), last_insertion = -1
  for index, each in edits {
    invariant edits_fit(start, end, edits[..index])
    invariant have_passed(edits[..index], start, first_free, last_insertion)

    position = each.position
    if not start <= position <= end { fail :edit_outside_read(index) }
    if position < first_free { fail :edit_out_of_order(index) }
    match each.change {
      :mismatch(_) => {}
      :gap(length) => if length <= 0 { fail :edit_empty(index) }
      :insertion(letters) => {
        if letters.is_empty() { fail :edit_empty(index) }
        if not letters.bytes.all(byte => byte.is_letter()) { fail :edit_not_letters(index) }
        if position == last_insertion { fail :edit_out_of_order(index) }
        last_insertion = position
      }
    }

    if each.change.span() > end - position { fail :edit_outside_read(index) }
    first_free = position + each.change.span()
  }
}

// How many of the reference's letters the change covers.
fn Change.span(self) -> Int {
  match self {
    :mismatch(_) => 1
    :gap(length) => length
    :insertion(_) => 0
  }
}

// What drawing needs to know of a change. Its kind is a mismatch's Base, or one of the two below.
// `overhang` is how many letters it covers after its first.
internal data Shape { overhang: u32, kind: u8 }

internal const gap_kind: u8 = 5
internal const insertion_kind: u8 = 6

internal fn Change.shape(self) -> Shape {
  match self {
    :mismatch(base) => Shape { overhang: 0, kind: u8(Int(base)) }
    :gap(length) => Shape { overhang: u32(length - 1), kind: gap_kind }
    :insertion(_) => Shape { overhang: 0, kind: insertion_kind }
  }
}

internal fn Shape.span(self) -> u32 { @overhang + u32(Int(@kind != insertion_kind)) }

fn number_of(change: Change, edit changes: List<Change>, edit numbers: Map<Change, u32>) -> u32 {
  standard: Change = match change {
    :mismatch(base) => return u32(Int(base))
    :gap(length) => :gap(length)
    :insertion(letters) => :insertion(letters.upper_ascii())
  }

  numbers.get_or_insert_by(standard, () => {
    changes.push(standard)
    u32(changes.size - 1)
  })
}
