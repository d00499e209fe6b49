// test/installed.py runs these again in a project of its own, where less can be printed.

import pileup { Base, Change, Edit, Pileup }
import ./samples { Read, pileup_of, pileup_with }

fn printed_at(stack: Pileup, position: Int) -> List<Text> {
  stack.letter_at(position).ranks.map(rank => "{stack.difference(rank).change}")
}

test "the README's pileup prints its mismatch, its gap and its insertion" {
  t = Edit { position: 6, change: :mismatch(:t) }
  stack = pileup_of([
    Read { start: 0, end: 14, edits: [t] },
    Read { start: 3, end: 20, edits: [t, Edit { position: 11, change: :gap(2) }] },
    Read { start: 16, end: 24, edits: [Edit { position: 19, change: :insertion("GG") }] },
  ])

  for (position, printed, matching_count) in [
    (6, "mismatch T", 0),
    (11, "gap 2", 1),
    (12, "gap 2", 1),
    (19, "insertion GG", 1),
  ] {
    expect printed_at(stack, position) == [printed]
    expect stack.letter_at(position).matching_count == matching_count
  }
}

test "a mismatch prints its letter in upper case" {
  bases: List<Base> = [:a, :c, :g, :t, :n]
  stack = pileup_with(bases.map(base => some(Change.mismatch(base))), 5, end: 9)
  expect printed_at(stack, 5)
    == ["mismatch A", "mismatch C", "mismatch G", "mismatch T", "mismatch N"]
}

test "a pileup's insertion prints in upper case" {
  stack = pileup_with([:insertion("gg"), :insertion("GG")], 10, end: 20)
  expect printed_at(stack, 10) == ["insertion GG"] and stack.difference(0).support == 2
}

test "a long insertion prints all of its letters" {
  letters = "ACG".repeat(100)
  expect printed_at(pileup_with([:insertion(letters)], 10, end: 20), 10) == ["insertion " + letters]
}

test "the longest gap prints with no commas" {
  stack = pileup_with([:gap(4_294_967_295)], 0, end: 4_294_967_295)
  expect printed_at(stack, 100) == ["gap 4294967295"]
}

test "a change that's in no read prints as it was given" {
  expect "{Change.insertion("gg")}" == "insertion gg"
  expect "{Change.insertion("")}" == "insertion "
  expect "{Change.insertion(" \"é\\\n")}" == "insertion  \"é\\\n"
  expect "{Change.gap(0)}" == "gap 0"
  expect "{Change.gap(-1)}" == "gap -1"
  expect "{Change.gap(Int.min_value())}" == "gap -9223372036854775808"
}

// Reads a change back from one of the three forms.
fn parse(printed: Str) -> Change? {
  (kind, after) = printed.cut(' ')
  rest = try after
  match kind {
    "mismatch" => :mismatch(Base.all[try ["A", "C", "G", "T", "N"].find(rest)])
    "gap" => :gap(try rest.to_int())
    "insertion" => :insertion(rest)
    else => none
  }
}

test "any change prints in a form that says just what it is" (change: Change) {
  expect parse("{change}") == change
}
