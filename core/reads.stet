// Takes reads in, checks them, and keeps them packed.

part proofs/reads

import ./numbering { Numbering, unnumbered }
import ./stored { Span, StoredEdit, StoredEdits, StoredReads }

// A place on the reference, counted from 0. It has 32 bits, as in the BAM format.
pub const max_position = 0xffff_ffff

// Reads and edits are numbered with 32 bits too, and drawing sets two of the numbers aside.
const max_count = 0xffff_fffd

pub type Base = a | c | g | t | n

// How a read differs from the reference at one position.
pub type Change =
  | mismatch(Base)   // The read has this letter instead.
  | gap(Int)         // The read lacks this many letters, from here on.
  | insertion(Text)  // The read has these extra letters, just before this position.

pub Change is Shown {
  fn text(self) -> Text {
    // Any change can be printed, even one that no read could have.
    claim never panics

    match self {
      :mismatch(base) => "mismatch {base.name.upper_ascii()}"
      :gap(length) => "gap {length}"
      :insertion(letters) => "insertion {letters}"
    }
  }
}

// The position is on the reference, and not within the read.
pub data Edit { position: Int, change: Change }

// Why a read was refused. A case's number is the index of the edit that's at fault.
pub type BadRead =
  | out_of_range
  | empty
  | not_sorted
  | too_many
  | edit_outside_read(Int)
  | edit_out_of_order(Int)
  | edit_empty(Int)
  | edit_not_letters(Int)

pub BadRead is Shown {
  fn text(self) -> Text {
    match self {
      :out_of_range => "the read isn't between positions 0 and {max_position}"
      :empty => "the read doesn't end after it starts"
      :not_sorted => "the read starts before the one that was added last"
      :too_many => "there's only room for {max_count} reads, and as many edits"
      :edit_outside_read(index) => "edit {index} is outside its read"
      :edit_out_of_order(index) => "edit {index} doesn't come after the edit before it"
      :edit_empty(index) => "edit {index} is a gap or an insertion of no letters"
      :edit_not_letters(index) => "edit {index} inserts something other than letters"
    }
  }
}

pub type Reads {
  spans: StoredReads = StoredReads.new(),
  edits: StoredEdits = StoredEdits.new(),
  numbering: Numbering = Numbering.new(),
  // How many reads there's room for, and as many edits. Only tests lower it.
  capacity: Int where 0 <= it <= max_count = max_count,
}
  claim @spans.can_grow() and @edits.can_grow()
  claim are_edits(@edits.all(), @numbering.changes, @spans.size)
  claim are_in_their_reads(@edits.all(), @numbering.changes, @spans.all)

// Each edit has a change and a read, and ends at a position.
internal spec fn are_edits(edits: [StoredEdit], changes: [Change], read_count: Int) -> Bool {
  every each in edits {
    each.change_number < changes.size
      and each.owner < read_count
      and has_letters(changes[each.change_number])
      and each.position + letters_under(changes[each.change_number]) <= max_position
  }
}

// Each edit is within its read, or at its end.
internal spec fn are_in_their_reads(edits: [StoredEdit], changes: [Change], reads: [Span]) -> Bool {
  every each in edits {
    each.change_number < changes.size
      and each.owner < reads.size
      and reads[each.owner].start <= each.position
      and each.position + letters_under(changes[each.change_number]) <= reads[each.owner].end
  }
}

// The start and the end of each read that has been added.
internal spec fn Reads.all(self) -> [Span] { @spans.all }

// Their edits, and the changes that those have the numbers of.
internal spec fn Reads.all_edits(self) -> [StoredEdit] { @edits.all() }
internal spec fn Reads.all_changes(self) -> [Change] { @numbering.changes }

pub fn Reads.new() -> Reads {
  claim result.all() == [] and result.edits.size() == 0
  claim result.capacity == (1 << 32) - 3

  Reads {}
}

pub fn Reads.size(self) -> Int { @spans.size }

// Adds a read that covers the reference from `start` up to, but not including, `end`. Reads have to
// come in order of their starts, and a read's edits from left to right.
pub fn Reads.add(edit self, start: Int, end: Int, edits: [Edit] = []) fails BadRead {
  // A read is accepted if it makes sense and there's room for it, and otherwise changes nothing.
  claim succeeds
    == (0 <= start < end <= 0xffff_ffff
      and old @spans.last_start <= start
      and (old self).has_room_for(edits.size)
      and edits_fit(start, end, edits))

  claim fails :too_many
    == (0 <= start < end <= 0xffff_ffff
      and old @spans.last_start <= start
      and not (old self).has_room_for(edits.size))

  claim if fails { identical(self, old self) }

  // Its start and end are stored as they were given, and the earlier reads stay as they were.
  claim if succeeds {
    @all() == (old self).all() + [Span { start: u32(start), end: u32(end) }]
  }

  claim if succeeds { @spans.last_start == start and @capacity == old @capacity }
  claim if succeeds { @size() == (old self).size() + 1 }

  // So are its edits, apart from the case of their letters.
  spec before = (old self).all_edits()
  claim if succeeds {
    (old self).all_changes().is_prefix_of(@all_changes())
      and before.is_prefix_of(@all_edits())
      and are_stored(@all_edits()[before.size..], edits, (old self).size(), @numbering)
  }

  if start < 0 or end > max_position { fail :out_of_range }
  if end <= start { fail :empty }
  if start < @spans.last_start { fail :not_sorted }
  if @spans.size >= @capacity or edits.size > @capacity - @edits.size() { fail :too_many }

  size_before = @edits.pending.size
  owner = u32(@spans.size)
  has_unnumbered = push_edits(
    u32(start),
    u32(end),
    edits,
    owner,
    @numbering,
    edit @edits.pending,
  ) else {
    @edits.pending.truncate(size_before)
    check_edits(u32(start), u32(end), edits)

    // The two checks agree, so no read gets this far.
    prove false
    panic("the two checks of a read's edits disagree")
  }

  if has_unnumbered {
    number(edit @edits.pending[size_before..], edits, edit @numbering, proof_only(owner))
  }

  @edits.flush_if_full()
  @spans.push(u32(start), u32(end))
}

spec fn are_stored(stored: [StoredEdit], edits: [Edit], owner: Int, numbering: Numbering) -> Bool {
  stored.size == edits.size and every at, each in stored {
    each.position == edits[at].position
      and each.owner == owner
      and numbering.has(each.change_number, edits[at].change)
  }
}

spec fn Reads.has_room_for(self, edit_count: Int) -> Bool {
  @size() + 1 <= @capacity and @edits.size() + edit_count <= @capacity
}

// Each edit has some letters and is inside its read, and they go from left to right.
spec fn edits_fit(start: Int, end: Int, edits: [Edit]) -> Bool {
  (every each in edits {
    has_letters(each.change) and start <= each.position and end_of(each) <= end
  }) and (every at in 1..edits.size { comes_after(edits[at], edits[at - 1]) })
}

// No read that's accepted has the same kind of change twice at one position. So the number of equal
// edits is the number of reads that have that edit.
pub proof fn no_read_counts_twice(start: Int, end: Int, edits: [Edit], earlier: Int, later: Int) {
  require edits_fit(start, end, edits), 0 <= earlier < later < edits.size
  claim edits[earlier].position < edits[later].position
    or (edits[earlier].change is :insertion(_) and edits[later].change is not :insertion(_))
}

internal spec fn has_letters(change: Change) -> Bool {
  match change {
    :mismatch(_) => true
    :gap(length) => length > 0
    :insertion(letters) => {
      letters.size > 0 and every byte in letters.bytes { 'A' <= byte <= 'Z' or 'a' <= byte <= 'z' }
    }
  }
}

// The first letter of the reference that's after the edit.
spec fn end_of(each: Edit) -> Int { each.position + letters_under(each.change) }

// How many of the reference's letters a change covers.
internal spec fn letters_under(change: Change) -> Int {
  match change {
    :mismatch(_) => 1
    :gap(length) => length
    :insertion(_) => 0
  }
}

// Two edits may touch, unless both are insertions.
spec fn comes_after(next: Edit, previous: Edit) -> Bool {
  if next.change is :insertion(_) and previous.change is :insertion(_) {
    previous.position < next.position
  } else {
    end_of(previous) <= next.position
  }
}

// Checks and pushes the edits in one pass, and returns whether any is `unnumbered`. It's none if
// check_edits would refuse them, which is slower but says why.
inline fn push_edits(
  start: u32,
  end: u32,
  edits: [Edit],
  owner: u32,
  numbering: Numbering,
  edit pending: List<StoredEdit>,
) -> Bool? {
  claim (result is not none) == edits_fit(start, end, edits)
  claim (old pending).is_prefix_of(pending)
  claim if result is some(may_wait) {
    are_pushed(pending[old pending.size..], edits, owner, numbering, may_wait)
  }

  var first_free = Int(start), last_insertion = -1, has_unnumbered = false
  for at, each in edits {
    invariant have_passed(edits[..at], start, first_free, last_insertion)

    position = each.position
    var change_number: u32 = 0, covered = 1
    match each.change {
      :mismatch(base) => change_number = numbering.of_base(base)
      :gap(length) => {
        if length <= 0 { return none }
        (change_number, covered) = (numbering.quick_number(each.change), length)
      }
      :insertion(letters) => {
        (change_number, covered) = (numbering.quick_number(each.change), 0)
        if change_number == unnumbered and not are_letters(letters) { return none }
        if replace(edit last_insertion, position) == position { return none }
      }
    }

    if not first_free <= position <= end - covered { return none }
    pending.push(StoredEdit { position: u32(position), change_number, owner })
    has_unnumbered = has_unnumbered | (change_number == unnumbered)
    first_free = position + covered
  }

  has_unnumbered
}

fn are_letters(letters: Str) -> Bool {
  not letters.is_empty() and letters.bytes.all(byte => byte.is_letter())
}

// Fills in the numbers of the edits that were just pushed. It waits until the read is accepted, so
// that one that's refused leaves no change behind.
fn number(
  edit pushed: [StoredEdit],
  edits: [Edit],
  edit numbering: Numbering,
  owner: ProofOnly<Int>,
) {
  proved require are_pushed(pushed, edits, owner, numbering, true),
    every each in edits { has_letters(each.change) }
  claim are_stored(pushed, edits, owner, numbering)
    and (old numbering.changes).is_prefix_of(numbering.changes)

  for at, edit own in pushed {
    if own.change_number == unnumbered { own.change_number = numbering.number(edits[at].change) }
  }
}

// All that was added, packed and ready to be read back.
internal data Intake { spans: StoredReads, edits: StoredEdits, changes: List<Change> }

internal fn Reads.finish(take self) -> Intake {
  claim result.spans.all == (old self).all() and result.spans.is_flushed()
  claim result.edits.in_blocks == (old self).all_edits()
    and result.changes == (old self).all_changes()
  claim are_edits(result.edits.in_blocks, result.changes, result.spans.size)
  claim are_in_their_reads(result.edits.in_blocks, result.changes, result.spans.all)

  var intake = Intake { spans: take @spans, edits: take @edits, changes: @numbering.into_changes() }
  intake.spans.flush()
  intake.edits.flush(intake.edits.pending.size)
  intake
}

// Edits that overlap would let one read support the same difference twice.
fn check_edits(start: u32, end: u32, edits: [Edit]) fails BadRead {
  claim succeeds == edits_fit(start, end, edits)
  claim never fails :too_many

  var first_free = Int(start), last_insertion = -1
  for index, each in edits {
    invariant have_passed(edits[..index], start, first_free, last_insertion)

    position = each.position
    if not start <= position <= end { fail :edit_outside_read(index) }
    if position < first_free { fail :edit_out_of_order(index) }
    match each.change {
      :mismatch(_) => {}
      :gap(length) => if length <= 0 { fail :edit_empty(index) }
      :insertion(letters) => {
        if letters.is_empty() { fail :edit_empty(index) }
        if not letters.bytes.all(byte => byte.is_letter()) { fail :edit_not_letters(index) }
        if position == last_insertion { fail :edit_out_of_order(index) }
        last_insertion = position
      }
    }

    if each.change.letter_count() > end - position { fail :edit_outside_read(index) }
    first_free = position + each.change.letter_count()
  }
}

// How many of the reference's letters the change covers.
fn Change.letter_count(self) -> Int {
  match self {
    :mismatch(_) => 1
    :gap(length) => length
    :insertion(_) => 0
  }
}

// What drawing needs to know of a change. Its kind is a mismatch's Base, or one of the three below.
// `overhang` is how many letters it covers after its first.
internal data Shape { overhang: u32, kind: u8 }
  where kind <= long_insertion_kind and (kind == gap_kind or overhang == 0)

internal const gap_kind: u8 = 5
internal const insertion_kind: u8 = 6
internal const long_insertion_kind: u8 = 7
internal const kind_count = 8

// An insertion of this many letters or more is long.
const long_insertion_letters = 50

internal inline fn is_insertion(kind: u8) -> Bool { kind >= insertion_kind }

internal spec fn Shape.is_of(self, change: Change) -> Bool {
  @kind == kind_of(change) and @overhang + Int(not is_insertion(@kind)) == letters_under(change)
}

internal spec fn kind_of(change: Change) -> Int {
  match change {
    :mismatch(base) => Int(base)
    :gap(_) => gap_kind
    :insertion(letters) => if letters.size >= 50 { long_insertion_kind } else { insertion_kind }
  }
}

internal fn Change.shape(self) -> Shape {
  claim if has_letters(self) { result.is_of(self) }

  match self {
    :mismatch(base) => Shape { overhang: 0, kind: u8(Int(base)) }
    :gap(length) => Shape { overhang: u32(length - 1), kind: gap_kind }
    :insertion(letters) if letters.size >= long_insertion_letters => {
      Shape { overhang: 0, kind: long_insertion_kind }
    }
    :insertion(_) => Shape { overhang: 0, kind: insertion_kind }
  }
}

internal fn Shape.letter_count(self) -> u32 { @overhang + u32(Int(not is_insertion(@kind))) }
