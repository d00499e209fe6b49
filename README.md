# pileup

A Stet package that packs millions of aligned DNA reads into rows, and draws their mismatches, gaps and insertions at any zoom. When many letters share a pixel, the difference with the most reads wins it, so real variants stay in sight and stray errors fade.

![120 letters, with an insertion, a mismatch and a gap that recur](docs/close.png)
![12,000 letters around the same place](docs/wide.png)

## Use it
Add it to your project with `stet add PATH/TO/THIS/FOLDER local/pileup`. Then:

```stet
import io
import local/pileup { Edit, Pileup, Reads, Reference, Window }

fn main() {
  // Add reads in order of their starts. Positions count from 0, and a read stops before its end.
  var reads = Reads.new()
  reads.add(0, 14, [Edit { position: 6, change: :mismatch(:t) }])
  reads.add(3, 20, [Edit { position: 6, change: :mismatch(:t) }, Edit { position: 11, change: :gap(2) }])
  reads.add(16, 24, [Edit { position: 19, change: :insertion("GG") }])

  // Pack them once, and then draw as many windows as you like.
  stack = Pileup.new(reads)
  window = Window { start: 0, end: 24, width: 480, rows: 50 }
  picture = stack.draw(window, Reference { letters: "GATTACAGATTACAGATTACAGAT" })
  io.save("pileup.png", picture.png())

  best = stack.difference(0)
  Console.print("{best.support} of {stack.depth_at(best.position)} reads differ at {best.position}")
}
```

That saves a picture, and prints:

```text
2 of 2 reads differ at 6
```

If your package.stet has a `limits` block, add `may edit pileup.png` to it. The package itself needs no permissions.

| Call | What it does |
|-|-|
| `reads.add(start, end, edits)` | Adds a read, or fails with a `BadRead`. Edits go from left to right, at positions on the reference. An insertion comes before the letter at its position. |
| `Pileup.new(reads, spacing)` | Gives each read the highest row with room, leaving `spacing` letters (2 by default) between neighbors. |
| `stack.draw(window, reference, style)` | Returns a `Picture`, which has `pixels`, `rgba()` and `png()`, or fails with a `BadWindow`. The optional `Style` sets heights and colors, and its `row_top` says where a row is. |
| `stack.view(window)` | Returns the same content as data, for your own renderer or a tooltip: each column's depth, each row's runs, which of the pileup's rows each is (`row_numbers`), and how many reads were left out. |
| `stack.letter_at(position)` | Returns the `ranks` of all the differences at a letter, best first, and the `matching_count` of reads that cover it with none. It counts the whole pileup, and takes any position. |
| `stack.difference(rank)` | Returns a difference and its support. Rank 0 has the most, and there are `difference_count()`. |
| `stack.depth_at(position)`, `row_of(index)`, `row_count()`, `read_count()` | Answer for the whole pileup. |

A window's `rows` limits the stack, and its `first_row` scrolls it. An insertion is shown with the letter after it, so one at the very end of the reference needs a window one letter longer.

The demo draws made-up reads at four zooms, into the current folder. Run it in the package's own folder, since `stet add` doesn't copy the demo or the benchmarks:

    stet build demo/main.stet -o tmp/demo && tmp/demo

## Check a variant
In a deep stack, a rare variant may be in none of the rows that fit. Ask what's at its letter, and sort the window there. Put these lines at the end of the `main` above, with `Sort` added to the import:

```stet
here = stack.letter_at(6)
for rank in here.ranks {
  difference = stack.difference(rank)
  Console.print("{difference.support} reads have {difference.change}")
}

Console.print("{here.matching_count} reads match")

sorted = Window { ..window, sort: Sort { position: 6, limit: 20 } }
io.save("pileup.png", stack.draw(sorted, Reference { letters: "" }).png())
```

The program now saves a picture that says "SORTED AT 6", and prints:

```text
2 of 2 reads differ at 6
2 reads have mismatch T
0 reads match
```

A change prints in one of three forms:
- `mismatch T`, with its letter in upper case.
- `gap 2`, with its length, which has no commas.
- `insertion GG`, with all of its letters, however many.

One from a pileup has its letters in upper case. One that you made prints as you gave it, even if no read could have it, as in `insertion gg` or `gap -1`.

A difference is at a letter if it's a mismatch there, a gap that covers it, or an insertion just before it, even one at the end of its read. The letter to sort at needn't be in the window. Whole rows move, in both `view` and `draw`:
1. First comes a group of rows for each difference at the letter, best rank first. A row with two there goes with the better one.
2. Next comes the matching group, whose reads cover the letter with no difference.
3. The remaining rows come last.

Rows keep their old order within each of those. A `limit` stops a common variant from filling the picture: only that many rows of each group come first, the matching group's too. Those held back follow in the same order of groups, ahead of the remaining rows. By default there's no limit.

Reads seldom spell a long insertion (50 letters or more) alike, so all the groups for those share one limit. Going down the order that has no limit, only that many of their rows come first. Gaps that begin or end differently still have a limit each, so a long gap with ragged ends can still fill the picture.

`first_row` and `rows` count down the sorted order, which doesn't change as you pan or zoom. The reads left out are those in the window that aren't in the rows now shown. Depths, the summary, ranks, support, boldness, `row_of` and the picture's size don't depend on the sort.

## Limits
- A window's start and end each have to be from 0 to 4,294,967,296. Both `view` and `draw` refuse any other as `out_of_range`, even if it's empty too.
- A sort's letter has to be from 0 to 4,294,967,295, and its limit at least 1. Both `view` and `draw` refuse any other, as `bad_sort`.
- A window can be up to **16,777,216 pixels wide.** Both `view` and `draw` refuse a wider one, as `bad_width`.
- A picture can have up to **268,435,456 pixels,** which take 1 GiB. `draw` refuses a larger one as `too_large`, if the window has no other fault. It never shrinks a picture to fit. `view` has no limit on rows or pixels, so its time and memory grow with the rows that you ask for.

A picture is as wide as its window. Only the rows that the pileup really has add to its height:

    shown  = min(window.rows, max(stack.row_count() - window.first_row, 0))
    height = 67 + Int(style.graph_height) + shown * style.row_height

So to draw a deep stack in pages, give each window at most this many `rows`, and raise `first_row` by as many each time:

    (268_435_456 / window.width - 67 - style.graph_height) / style.row_height

In the default style, the height is 127 and 10 more for each row, so a page that's 1,920 pixels wide holds 13,968 rows. If not even one row fits, use a narrower window or a lower style.

## Reading the picture
From the top:
- **The depth graph** counts every read, with or without a row. Where letters share a pixel, it's darkest up to their lowest depth, paler up to their mean, and palest up to their highest. A colored bar is as tall as the support for that column's strongest difference, but never taller than the column's highest depth.
- **The summary** is that strongest difference, taken from all the reads, so one shows even if all of its reads are left out.
- **The reference,** which is a plain line once letters share pixels.
- **A mark under the letter that the stack is sorted at,** if it's sorted and the letter is in the window.
- **The stack.** Matching letters are gray. A is green, C blue, G orange, T red and N slate. Gaps are black, and insertions purple. Once letters share pixels, a difference in one or two reads is faint, even if those are all the reads there. It's solid once a third of the reads at its position have it, plus two more reads.
- **A long insertion,** of 50 letters or more, is a solid purple mark five pixels wide once letters share pixels, in a row or in the summary. It's that bold even if just one read has it, so its width and color don't tell you its length or its support. Zoomed in, every insertion is solid purple, and a short one is as wide as a long one.
- **How many reads were left out** of the window, if any. A sorted stack makes a rare variant look common, so at the right it also says, for example, "SORTED AT 1,600", if there's room for all of that.

Once letters are four pixels wide, an insertion has columns of its own. Under that, it competes for only the first column of the letter after it, so a mismatch there shows in the rest. At those zooms a stronger difference can still hide an insertion, and a letter with one column shows just one difference.

At every zoom, a long insertion wins its column from any other kind of difference with the same support, so a stray error can't hide it. Other ties go to the better rank.

A long insertion has its wide mark once letters share pixels, wherever it wins its own column. The mark is that column and two on each side, so it may stick out past its read, run into another mark, or be cut off at the picture's edge. It never hides a difference that more reads have, which shows through it. The depth graph and `view` give the insertion just its own column.

**A picture with no mark may still have long insertions.** One that loses its column to a difference that more reads have has no mark. So one that no other read spells alike is hidden by any recurring difference in its column, even an error that two reads happen to share. With noisy reads that's common in the summary, and in the rows too once a pixel has hundreds of letters. Short insertions that recur in neighboring columns can also look like a mark.

**Blank rows don't mean that a window has no reads.** A read keeps its row for its whole length, so one that starts in a deep spot stays below it. After that spot, a window's rows can all be blank while its reads are left out. Sorting at a letter in the window brings up those that cover it.

## Speed
These are from bench/sitting.stet on four cores. Each sample is added, packed, and browsed in 1,000 pictures at every zoom, 1,920 pixels wide and up to 80 rows deep. The whole sitting spends about 3.6 s in the package, and peaks at 380 MB, including its own reference of 64 MB.

| Sample | Add | Pack | Draw a picture | Its RGBA bytes | Its PNG |
|-|-:|-:|-:|-:|-:|
| 20 million short reads over 64 million letters | 0.31 s | 0.22 s | 0.7 ms | 0.3 ms | 0.7 ms |
| 4 million short reads in 500 deep stretches | 0.05 s | 0.08 s | 0.4 ms | 0.3 ms | 0.6 ms |
| 40,000 long reads with 12 million edits | 0.14 s | 0.11 s | 0.6 ms | 0.2 ms | 0.6 ms |

    stet build bench/sitting.stet -o tmp/sitting && tmp/sitting

A picture takes from 0.3 ms zoomed in to about 1.5 ms zoomed out. bench/main.stet has a harder shape too: 3.7 million reads in 1.1 million rows take 0.4 s to pack. Each row takes about 300 bytes. Long insertions have a contest of their own for each column, so a picture with a million of them takes about 3.5 ms. The slowest pictures that we know of have millions of different gaps that all recur and overlap, and take about 50 ms for each million.

The time for `letter_at` depends on how many reads cover the letter or end there, and not on how deep the pileup is elsewhere. It takes about 5 µs at 30 deep, and 30 ms at a million deep.

Each sorted view or picture looks in every row of the pileup, however few are shown, so one deep spot slows them all. In bench/main.stet, a sorted picture takes about 3 ms at 2,000 deep, and 0.1 s with 1.1 million rows.

## What's proved and what's tested
These are proved of the code that ships, with its packed blocks and shortcuts, from `reads.add` to each answer. The claims are in core/reads.stet, core/stack.stet and core/window.stet, with their terms for pixels in core/paint.stet, and for sorting in core/letter.stet and core/sorting.stet.
- **Adding.** A read is accepted just when it's in range, in order and not empty, there's room for it, and its edits make sense. They have to lie inside it and go from left to right without overlapping, with at most one insertion at a position. No gap may be empty, and an insertion has to be one or more letters. The read is stored as given, apart from the case of its letters. A read that's refused changes nothing.
- **Rows.** Reads in one row never overlap, and are at least `spacing` letters apart. Each read has the highest row with room for it.
- **Depth.** `depth_at` counts every read that covers the letter. Each column of a view has the exact lowest, highest and total depth of its letters, whichever rows are shown.
- **Support.** A difference is one that some read has, and its support is the number of reads that have it. No difference has more support than one with a better rank.
- **Winners.** A view has just the rows that its window asks for. In each column, a row shows one of its own reads' differences there, and none of the others there has more support. If there's none, it shows matching letters just where it has a read. The summary does the same for the differences of all the reads. So no difference is lost, except to one with at least as much support. A long insertion is only lost to a difference with more, or to another long insertion.
- **Sorting.** Sorting only reorders rows. Each row has exactly one place in the order, however you pan or zoom, and its runs are just what they are unsorted. The order is the one given under Check a variant. A row is grouped by whichever of its differences at the letter has the most support. If it has none, it's in the matching group just when one of its reads covers the letter.
- **Letters.** Each rank from `letter_at` is a difference that some read has at that letter. They go from the best, and none comes twice. Every difference that has a group in a sort there is among them, and `matching_count` is the number of rows in the matching group.
- **Columns.** At any zoom, a read or a difference competes for at least one column if it reaches into the window, and for none if it doesn't. Those are the columns whose depth counts its letters, so the stack lines up with the graph. Once letters are four pixels wide, the first quarter of each is kept for an insertion before it. Under that, an insertion competes for just the letter's first column. So it never takes all the columns of a letter that has more than one.
- **Pixels.** While letters are under seven pixels wide, each pixel on the middle line of a row or of the summary has the color of its column's winner, unless it's in a long insertion's mark.
- **Boldness.** Once letters share pixels, those pixels have 15% of a difference's color if one read has it, and at least 30% if more do. They have all of it just when its support is at least a third of the depth at its position, plus two. They have under half when its support is at most 1% of that depth.
- **Long insertions.** Once letters share pixels, a long insertion that wins its column has a mark on that middle line, in all of the color for insertions. The mark covers that column and two on each side, except any whose winner has more support. So it never hides a difference that more reads have.
- **Windows.** `view` refuses a window just when it's out of range or empty, its width isn't from 1 to 16,777,216, its `rows` or `first_row` is negative, or its sort's letter or limit is out of range. `draw` refuses those too, and any other just when its picture would have over 268,435,456 pixels, which is the only time that it says `too_large`. The reason that either gives is the first of those faults that the window has. A picture has its window's width, and the height given under Limits.

Printing a change is proved never to panic. The other proofs say what a call gives if it returns. That valid input never makes one panic is only tested.

Some things are checked on every call, which panics rather than give a wrong answer: indexes and arithmetic that aren't proved safe, that no label is cut off, and two internal size limits that no input should reach.

Only tested, mostly against a slow, plain version on generated reads (tests/):
- Which reason a refused read gets, other than `too_many`.
- That a refused window takes next to no memory, and that a deep spot doesn't slow `letter_at` elsewhere (test/deep_spots.stet).
- Who wins a tie for a row's group, and for a column, unless it's between a long insertion and another kind of difference. Ties are common, since stray errors and most long insertions all have a support of 1.
- That no difference is listed under two ranks.
- That `letter_at` also lists a difference that has no group, because each of its reads has a better one at that letter. And that `matching_count`, which counts rows, is the number of matching reads.
- That `row_count` has no rows to spare.
- A view's `read_count` and `left_out`, and that neighboring runs with one winner are joined.
- The rest of the picture: the depth graph's bars, the ruler, the reference, the count of reads left out, a sort's mark and words, the other lines of a row, of the summary and of their marks, and the whole stack once letters are seven pixels wide. So is a recurring difference's exact boldness, within the limits above.
- The RGBA bytes and the PNG files. Python's zlib reads two files back too.
- How a change prints, and that the examples on this page build and print what it says. test/installed.py and test/readme.py try those in a project of its own that has added the package.

The tests also cover what's proved, including windows past the first 64 rows, where rows are packed and counted in another way. test/large.stet checks the three main rules, the counts and the sorted order on two million reads, on several cores, and test/limits.stet tries the largest windows.
