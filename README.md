# pileup

This is a Stet package that draws pileups. A DNA sequencer reads a genome in short pieces, called *reads*, and an aligner finds where each one belongs on a known sequence of letters, the *reference*. A *pileup* is a picture of those reads stacked in rows under the reference, colored wherever they differ from it. Analysts look at one to tell a real variant, which many reads have, from a stray error.

You give the package millions of aligned reads. It packs them into rows once, and then draws any stretch of them at any zoom. When many letters share a pixel, the difference that the most reads have wins it, so real variants stay in sight and stray errors fade.

![120 letters, with an insertion, a mismatch and a gap that recur](docs/close.png)
![12,000 letters around the same place](docs/wide.png)

This page uses these words:
- A **change** is one of three ways for a read to depart from the reference. A *mismatch* has another letter, a *gap* lacks some letters, and an *insertion* has extra ones. An **edit** is a change at a position in one read.
- A **difference** is a change at a position, however many reads have it. Its **support** is the number of those reads.
- A difference's **rank** is its place in order of support, and rank 0 is the best. Of two with equal support, the one further left ranks first, and at one position, the one that was added first.
- A letter's **depth** is the number of reads that cover it.
- A **window** is the stretch of letters to show, with a width in pixels and a number of rows. Its reads that aren't in those rows are **left out**, but they still count toward support and depth.
- The **summary** is a line above the rows that shows the differences of all the reads together.

## Draw a pileup
Add it to your project with `stet add PATH/TO/THIS/FOLDER local/pileup`. Then:

```stet
import io
import local/pileup { Edit, Pileup, Reads, Reference, Window }

fn main() {
  // Add reads in order of their starts. Positions count from 0, and a read stops before its end.
  var reads = Reads.new()
  reads.add(0, 14, [Edit { position: 6, change: :mismatch(:t) }])
  reads.add(3, 20, [Edit { position: 6, change: :mismatch(:t) }, Edit { position: 11, change: :gap(2) }])
  reads.add(16, 24, [Edit { position: 19, change: :insertion("GG") }])

  // Pack them once, and then draw as many windows as you like.
  stack = Pileup.new(reads)
  window = Window { start: 0, end: 24, width: 480, rows: 50 }
  picture = stack.draw(window, Reference { letters: "GATTACAGATTACAGATTACAGAT" })
  io.save("pileup.png", picture.png())

  best = stack.difference(0)
  Console.print("{best.support} of {stack.depth_at(best.position)} reads differ at {best.position}")
}
```

That saves a picture, and prints:

```text
2 of 2 reads differ at 6
```

If your package.stet has a `limits` block, add `may edit pileup.png` to it. The package itself needs no permissions.

| Call | What it does |
|-|-|
| `reads.add(start, end, edits)` | Adds a read, or fails with a `BadRead`. Edits go from left to right, at positions on the reference. An insertion comes before the letter at its position. |
| `Pileup.new(reads, spacing)` | Gives each read the highest row with room, leaving `spacing` letters (2 by default) between neighbors. A read keeps that row for its whole length, in every window. |
| `stack.draw(window, reference, style)` | Returns a `Picture`, which has `pixels`, `rgba()` and `png()`, or fails with a `BadWindow`. The optional `Style` sets heights and colors, and its `row_top` says where a row is. |
| `stack.view(window)` | Returns the same content as data, for your own renderer or a tooltip. It has each column's depth, the runs of columns that show one thing in the summary and in each row, which of the pileup's rows each is (`row_numbers`), and how many reads were left out. |
| `stack.letter_at(position)` | Returns the `ranks` of all the differences at a letter, best first, and the `matching_count` of reads that cover it with none. It counts the whole pileup, and takes any position. |
| `stack.difference(rank)` | Returns a difference and its support. There are `difference_count()` of them. |
| `stack.depth_at(position)`, `row_of(index)`, `row_count()`, `read_count()` | Answer for the whole pileup. |

A window's `rows` limits the stack, and its `first_row` scrolls it. An insertion is shown with the letter after it, so one at the very end of the reference needs a window one letter longer.

The demo draws made-up reads at four zooms, into the current folder. Run it in the package's own folder, since `stet add` doesn't copy the demo or the benchmarks:

    stet build demo/main.stet -o tmp/demo && tmp/demo

## Read the picture
A picture has these parts, from the top:
- **The ruler** gives positions on the reference.
- **The depth graph** counts every read, with or without a row. Where letters share a pixel, it's darkest up to their lowest depth, paler up to their mean, and palest up to their highest. A colored bar is as tall as the support for the summary's difference in that column, but never taller than the column's highest depth.
- **The summary** comes next, so a difference shows even if all of its reads are left out.
- **The reference** is a plain line once letters share pixels. If the stack is sorted at a letter in the window, there's a mark under that letter.
- **The stack** has the rows of reads. Matching letters are gray. A is green, C blue, G orange, T red and N slate. Gaps are black, and insertions purple.
- **The footer** says how many reads were left out, if any. A sorted stack makes a rare variant look common, so at the right it also says, for example, "SORTED AT 1,600", if there's room for all of that.

In a row or in the summary, each column of pixels shows just one difference. The one with the most support wins it, and a tie goes to the better rank, unless one of them is a long insertion (see below).

Once letters are four pixels wide, an insertion has columns of its own. Under that, it competes for only the first column of the letter after it, so a mismatch there shows in the rest. At those zooms a stronger difference can still hide an insertion, and a letter with one column shows just one difference.

Once letters share pixels, a difference's *boldness* goes by its support. It's faint if just one or two reads have it, even if those are all the reads there. It's solid once a third of the reads at its position have it, plus two more reads.

**Blank rows don't mean that a window has no reads.** A read that starts in a deep spot is put in a low row, and stays there. After that spot, a window's rows can all be blank while its reads are left out. Sorting at a letter in the window brings up those that cover it.

## Check a variant
In a deep stack, a rare variant may be in none of the rows that fit. Ask what's at its letter, and sort the window there. Put these lines at the end of the `main` above, with `Sort` added to the import:

```stet
here = stack.letter_at(6)
for rank in here.ranks {
  difference = stack.difference(rank)
  Console.print("{difference.support} reads have {difference.change}")
}

Console.print("{here.matching_count} reads match")

sorted = Window { ..window, sort: Sort { position: 6, limit: 20 } }
io.save("pileup.png", stack.draw(sorted, Reference { letters: "" }).png())
```

The program now saves a picture that says "SORTED AT 6", and prints:

```text
2 of 2 reads differ at 6
2 reads have mismatch T
0 reads match
```

A change prints in one of three forms:
- A mismatch prints as `mismatch T`, with its letter in upper case.
- A gap prints as `gap 2`, with its length, which has no commas.
- An insertion prints as `insertion GG`, with all of its letters, however many.

One from a pileup has its letters in upper case. One that you made prints as you gave it, even if no read could have it, as in `insertion gg` or `gap -1`.

A difference is at a letter if it's a mismatch there, a gap that covers it, or an insertion just before it, even one at the end of its read. The letter to sort at needn't be in the window. A sort moves whole rows, in both `view` and `draw`:
1. First comes a group of rows for each difference at the letter, best rank first. A row with two there goes with the better rank.
2. Next comes the matching group, whose reads cover the letter with no difference.
3. The remaining rows come last.

Rows keep their old order within each of those. A `limit` stops a common variant from filling the picture: only that many rows of each group come first, the matching group's too. Those held back follow in the same order of groups, ahead of the remaining rows. By default there's no limit. Gaps that begin or end differently have a limit each, so a long gap with ragged ends can still fill the picture.

`first_row` and `rows` count down the sorted order, which doesn't change as you pan or zoom, and the count of reads left out goes by the rows now shown. Depths, the summary, ranks, support, boldness, `row_of` and the picture's size don't depend on the sort.

## Long insertions
An insertion of 50 letters or more is *long*. Reads seldom spell one alike, so its support is usually just 1, like a stray error's. Three rules make up for that:
1. **It wins a tie for its column** against any other kind of difference, at every zoom. That doesn't change its rank, or its row's group in a sort.
2. **It has a mark five pixels wide** once letters share pixels, wherever it wins its column in a row or in the summary. The mark is that column and two on each side, so it may stick out past its read, run into another mark, or be cut off at the picture's edge. It covers everything there except a difference that more reads have, which shows through it. The depth graph and `view` give the insertion just its own column.
3. **In a sort, all the groups for long insertions share one limit.** Going down the order that has no limit, only that many of their rows come first.

A mark is solid purple even if just one read has the insertion, so its width and color don't tell you the length or the support. Short insertions that recur in neighboring columns can also look like a mark. Zoomed in, every insertion is solid purple, and a short one is as wide as a long one.

**A picture with no mark may still have long insertions.** One that no other read spells alike loses its column, and so its mark, to any recurring difference there, even an error that two reads happen to share. With noisy reads that's common in the summary, and in the rows too once a pixel has hundreds of letters.

## Limits
Both `view` and `draw` refuse a window for the first of these faults that it has:

| Reason | The limit |
|-|-|
| `out_of_range` | Its start and its end each have to be from 0 to 4,294,967,296. |
| `empty` | It has to end after it starts. |
| `bad_width` | It has to be from 1 to **16,777,216 pixels wide.** |
| `negative_rows` | Its `rows` and `first_row` can't be negative. |
| `bad_sort` | A sort's letter has to be from 0 to 4,294,967,295, and its limit at least 1. |
| `too_large` | A picture can have up to **268,435,456 pixels,** which take 1 GiB. Only `draw` has this limit, and it never shrinks a picture to fit. |

`view` has no limit on rows or pixels, so its time and memory grow with the rows that you ask for.

A picture is as wide as its window. Only the rows that the pileup really has add to its height:

    shown  = min(window.rows, max(stack.row_count() - window.first_row, 0))
    height = 67 + Int(style.graph_height) + shown * style.row_height

So to draw a deep stack in pages, give each window at most this many `rows`, and raise `first_row` by as many each time:

    (268_435_456 / window.width - 67 - style.graph_height) / style.row_height

In the default style, the height is 127 and 10 more for each row, so a page that's 1,920 pixels wide holds 13,968 rows. If not even one row fits, use a narrower window or a lower style.

## Speed
These are from bench/sitting.stet on four cores. Each sample is added, packed, and browsed in 1,000 pictures at every zoom, 1,920 pixels wide and up to 80 rows deep. The whole sitting spends about 3.6 s in the package, and peaks at 380 MB, including its own reference of 64 MB.

| Sample | Add | Pack | Draw a picture | Its RGBA bytes | Its PNG |
|-|-:|-:|-:|-:|-:|
| 20 million short reads over 64 million letters | 0.31 s | 0.22 s | 0.7 ms | 0.3 ms | 0.7 ms |
| 4 million short reads in 500 deep stretches | 0.05 s | 0.08 s | 0.4 ms | 0.3 ms | 0.6 ms |
| 40,000 long reads with 12 million edits | 0.14 s | 0.11 s | 0.6 ms | 0.2 ms | 0.6 ms |

    stet build bench/sitting.stet -o tmp/sitting && tmp/sitting

A picture takes from 0.3 ms zoomed in to about 1.5 ms zoomed out. bench/main.stet has a harder shape too: 3.7 million reads in 1.1 million rows take 0.4 s to pack. Each row takes about 300 bytes. Long insertions have a contest of their own for each column, so a picture with a million of them takes about 3.5 ms. The slowest pictures that we know of have millions of different gaps that all recur and overlap, and take about 50 ms for each million.

The time for `letter_at` depends on how many reads cover the letter or end there, and not on how deep the pileup is elsewhere. It takes about 5 µs at 30 deep, and 30 ms at a million deep.

Each sorted view or picture looks in every row of the pileup, however few are shown, so one deep spot slows them all. In bench/main.stet, a sorted picture takes about 3 ms at 2,000 deep, and 0.1 s with 1.1 million rows.

## What's proved and what's tested
These are proved of the code that ships, with its packed blocks and shortcuts, from `reads.add` to each answer. The claims are in core/reads.stet, core/stack.stet, core/stack/order.stet and core/window.stet. Their terms are in core/differences/winners.stet for winners, in core/paint/terms.stet for pixels, and in core/letter.stet and core/sorting.stet for sorting.
- **Adding.** A read is accepted just when it's in range, in order and not empty, there's room for it, and its edits make sense. They have to lie inside it and go from left to right without overlapping, with at most one insertion at a position. No gap may be empty, and an insertion has to be one or more letters. The read is stored as given, apart from the case of its letters. A read that's refused changes nothing.
- **Rows.** Reads in one row never overlap, and are at least `spacing` letters apart. Each read has the highest row with room for it.
- **Depth.** `depth_at` counts every read that covers the letter. Each column of a view has the exact lowest, highest and total depth of its letters, whichever rows are shown.
- **Support.** A difference is one that some read has, and its support is the number of reads that have it. No difference has more support than one with a better rank.
- **Winners.** A view has just the rows that its window asks for. In each column, a row shows one of its own reads' differences there, and none of the others there has more support. If there's none, it shows matching letters just where it has a read. The summary does the same for the differences of all the reads. So no difference is lost, except to one with at least as much support. A long insertion is only lost to a difference with more, or to another long insertion.
- **Sorting.** Sorting only reorders rows. Each row has exactly one place in the order, however you pan or zoom, and its runs are just what they are unsorted. The order is the one given under Check a variant, with the limit that long insertions share. A row is grouped by whichever of its differences at the letter has the most support. If it has none, it's in the matching group just when one of its reads covers the letter.
- **Letters.** Each rank from `letter_at` is a difference that some read has at that letter. They go from the best, and none comes twice. Every difference that has a group in a sort there is among them, and `matching_count` is the number of rows in the matching group.
- **Columns.** At any zoom, a read or a difference competes for at least one column if it reaches into the window, and for none if it doesn't. Those are the columns whose depth counts its letters, so the stack lines up with the graph. Once letters are four pixels wide, the first quarter of each is kept for an insertion before it. Under that, an insertion competes for just the letter's first column. So it never takes all the columns of a letter that has more than one.
- **Pixels.** While letters are under seven pixels wide, each pixel on the middle line of a row or of the summary has the color of its column's winner, unless it's in a long insertion's mark.
- **Boldness.** Once letters share pixels, those pixels have 15% of a difference's color if one read has it, and at least 30% if more do. They have all of it just when its support is at least a third of the depth at its position, plus two. They have under half when its support is at most 1% of that depth.
- **Marks.** On that middle line, marks cover just the columns given under Long insertions, in all of the color for insertions. So a mark never hides a difference that more reads have.
- **Windows.** `view` and `draw` refuse a window just when it has one of the faults under Limits, and the reason that either gives is the first of those. A picture has its window's width, and the height given there.

Printing a change is proved never to panic. The other proofs say what a call gives if it returns. That valid input never makes one panic is only tested.

Some things are checked on every call, which panics rather than give a wrong answer: indexes and arithmetic that aren't proved safe, that no label is cut off, and two internal size limits that no input should reach.

The rest is only tested, mostly against a slow, plain version on generated reads, in tests/:
- A refused read gets the right reason. Only `too_many` is proved.
- A refused window takes next to no memory.
- A deep spot doesn't slow `letter_at` elsewhere, which test/deep_spots.stet times.
- A tie for a row's group or for a column goes to the better rank. The only tie that's proved is between a long insertion and another kind of difference, for a column. Ties are common, since stray errors and most long insertions all have a support of 1.
- Differences with equal support are ranked in the order given above, and none is listed under two ranks.
- `letter_at` also lists a difference that has no group, because each of its reads has a better one at that letter. Its `matching_count`, which counts rows, is the number of matching reads.
- `row_count` has no rows to spare.
- A view's `read_count` and `left_out` are exact, and its neighboring runs with one winner are joined.
- The rest of the picture is as described. That takes in the depth graph's bars, the ruler, the reference, the footer, a sort's mark, the other lines of a row, of the summary and of their marks, and the whole stack once letters are seven pixels wide. It also takes in a recurring difference's exact boldness, within the limits above.
- The RGBA bytes and the PNG files hold the picture's pixels. Python's zlib reads two files back too.
- A change prints as described, and the examples on this page build and print what it says. test/installed.py and test/readme.py try those in a project of its own that has added the package.

The tests also cover what's proved, including windows past the first 64 rows, where rows are packed and counted in another way. test/large.stet checks the rows, the depths, the winners, the counts and the sorted order on two million reads, on several cores, and test/limits.stet tries the largest windows.
