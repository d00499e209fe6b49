// Takes reads in, checks them, and keeps them in a few flat lists.

// A place on the reference, counted from 0. It has 32 bits, as in the BAM format.
pub const max_position = 0xffff_ffff

// Reads and edits are numbered with 32 bits too, and drawing sets two of the numbers aside.
const max_count = 0xffff_fffd

pub type Base = a | c | g | t | n

// How a read differs from the reference at one position.
pub type Change =
  | mismatch(Base)   // The read has this letter instead.
  | gap(Int)         // The read lacks this many letters, from here on.
  | insertion(Text)  // The read has these extra letters, just before this position.

// The position is on the reference, and not within the read.
pub data Edit { position: Int, change: Change }

// Why a read was refused. A case's number is the index of the edit that's at fault.
pub type BadRead =
  | out_of_range
  | empty
  | not_sorted
  | too_many
  | edit_outside_read(Int)
  | edit_out_of_order(Int)
  | edit_empty(Int)
  | edit_not_letters(Int)

pub BadRead is Shown {
  fn text(self) -> Text {
    match self {
      :out_of_range => "the read isn't between positions 0 and {max_position}"
      :empty => "the read doesn't end after it starts"
      :not_sorted => "the read starts before the one that was added last"
      :too_many => "there's only room for {max_count} reads, and as many edits"
      :edit_outside_read(index) => "edit {index} is outside its read"
      :edit_out_of_order(index) => "edit {index} doesn't come after the edit before it"
      :edit_empty(index) => "edit {index} is a gap or an insertion of no letters"
      :edit_not_letters(index) => "edit {index} inserts something other than letters"
    }
  }
}

// Equal changes get equal numbers, so that later steps never compare or copy their letters.
internal data StoredEdit { position: u32, change_number: u32 }

pub type Reads {
  internal readonly starts: List<u32> = [],
  internal readonly ends: List<u32> = [],
  // A read's edits go from the bound at its own index up to the next bound.
  internal readonly edit_bounds: List<u32> = [0],
  internal readonly edits: List<StoredEdit> = [],
  // The five mismatches come first, in the order of Base.
  internal readonly changes: List<Change>,
  change_numbers: Map<Change, u32> = Map(),
}

pub fn Reads.new() -> Reads {
  Reads { changes: Base.all.map(base => Change.mismatch(base)) }
}

pub fn Reads.size(self) -> Int { @starts.size }

// Adds a read that covers the reference from `start` up to, but not including, `end`. Reads have to
// come in order of their starts, and a read's edits from left to right.
pub fn Reads.add(edit self, start: Int, end: Int, edits: [Edit] = []) fails BadRead {
  claim if fails { identical(self, old self) }
  claim if succeeds { 0 <= start < end <= max_position }
  claim if succeeds and (old @starts).last() is some(previous) { previous <= start }
  claim if succeeds {
    @starts == old @starts + [u32(start)] and @ends == old @ends + [u32(end)]
  }

  if start < 0 or end > max_position { fail :out_of_range }
  if end <= start { fail :empty }
  if @starts.last() is some(previous) and start < previous { fail :not_sorted }
  if @starts.size >= max_count or edits.size > max_count - @edits.size { fail :too_many }
  check_edits(u32(start), u32(end), edits)

  for each in edits {
    change_number = number_of(each.change, edit @changes, edit @change_numbers)
    @edits.push(StoredEdit { position: u32(each.position), change_number })
  }

  @starts.push(u32(start))
  @ends.push(u32(end))
  @edit_bounds.push(u32(@edits.size))
}

// Edits that overlap would let one read support the same difference twice.
fn check_edits(start: u32, end: u32, edits: [Edit]) fails BadRead {
  var first_free = Int(start), last_insertion = -1
  for index, each in edits {
    position = each.position
    if not start <= position <= end { fail :edit_outside_read(index) }
    if position < first_free { fail :edit_out_of_order(index) }
    match each.change {
      :mismatch(_) => {}
      :gap(length) => if length <= 0 { fail :edit_empty(index) }
      :insertion(letters) => {
        if letters.is_empty() { fail :edit_empty(index) }
        if not letters.bytes.all(byte => byte.is_letter()) { fail :edit_not_letters(index) }
        if position == last_insertion { fail :edit_out_of_order(index) }
        last_insertion = position
      }
    }

    if each.change.span() > end - position { fail :edit_outside_read(index) }
    first_free = position + each.change.span()
  }
}

// How many of the reference's letters the change covers.
internal fn Change.span(self) -> Int {
  match self {
    :mismatch(_) => 1
    :gap(length) => length
    :insertion(_) => 0
  }
}

fn number_of(change: Change, edit changes: List<Change>, edit numbers: Map<Change, u32>) -> u32 {
  standard: Change = match change {
    :mismatch(base) => return u32(Int(base))
    :gap(length) => :gap(length)
    :insertion(letters) => :insertion(letters.upper_ascii())
  }

  numbers.get_or_insert_by(standard, () => {
    changes.push(standard)
    u32(changes.size - 1)
  })
}
