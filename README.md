# pileup

A Stet package that packs millions of aligned DNA reads into rows, and draws their mismatches, gaps and insertions at any zoom. When many letters share a pixel, the difference with the most reads wins it, so real variants stay in sight and stray errors fade.

![120 letters, with an insertion, a mismatch and a gap that recur](docs/close.png)
![12,000 letters around the same place](docs/wide.png)

## Use it
Add it to your project with `stet add PATH/TO/THIS/FOLDER local/pileup`. Then:

```stet
import io
import local/pileup { Edit, Pileup, Reads, Reference, Window }

fn main() {
  // Add reads in order of their starts. Positions count from 0, and a read stops before its end.
  var reads = Reads.new()
  reads.add(0, 14, [Edit { position: 6, change: :mismatch(:t) }])
  reads.add(3, 20, [Edit { position: 6, change: :mismatch(:t) }, Edit { position: 11, change: :gap(2) }])
  reads.add(16, 24, [Edit { position: 19, change: :insertion("GG") }])

  // Pack them once, and then draw as many windows as you like.
  stack = Pileup.new(reads)
  window = Window { start: 0, end: 24, width: 480, rows: 50 }
  picture = stack.draw(window, Reference { letters: "GATTACAGATTACAGATTACAGAT" })
  io.save("pileup.png", picture.png())

  best = stack.difference(0)
  Console.print("{best.support} of {stack.depth_at(best.position)} reads differ at {best.position}")
}
```

That saves a picture, and prints `2 of 2 reads differ at 6`. If your package.stet has a `limits` block, add `may edit pileup.png` to it. The package itself needs no permissions.

| Call | What it does |
|-|-|
| `reads.add(start, end, edits)` | Adds a read, or fails with a `BadRead`. Edits go from left to right, at positions on the reference. An insertion comes before the letter at its position. |
| `Pileup.new(reads, spacing)` | Gives each read the highest row with room, leaving `spacing` letters (2 by default) between neighbors. |
| `stack.draw(window, reference, style)` | Returns a `Picture`, which has `pixels`, `rgba()` and `png()`, or fails with a `BadWindow`. The optional `Style` sets heights and colors, and its `row_top` says where a row is. |
| `stack.view(window)` | Returns the same content as data, for your own renderer or a tooltip: each column's depth, each row's runs, and how many reads were left out. |
| `stack.difference(rank)` | Returns a difference and its support. Rank 0 has the most, and there are `difference_count()`. |
| `stack.depth_at(position)`, `row_of(index)`, `row_count()`, `read_count()` | Answer for the whole pileup. |

A window's `rows` limits the stack, and its `first_row` scrolls it. The demo draws made-up reads at four zooms, into the current folder:

    stet build demo/main.stet -o tmp/demo && tmp/demo

## Reading the picture
From the top:
- **The depth graph** counts every read, with or without a row. Where letters share a pixel, it's darkest up to their lowest depth, paler up to their mean, and palest up to their highest. A colored bar is as tall as the support for that column's strongest difference.
- **The summary** is that strongest difference, taken from all the reads, so one shows even if all of its reads are left out.
- **The reference,** which is a plain line once letters share pixels.
- **The stack.** Matching letters are gray. A is green, C blue, G orange, T red and N slate. Gaps are black, and insertions purple. Once letters share pixels, a difference in one read is faint, and one in about a third of the reads is solid.
- **How many reads were left out** of the window, if any.

## Speed
These are from bench/sitting.stet on four cores. Each sample is added, packed, and browsed in 1,000 pictures at every zoom, 1,920 pixels wide and up to 80 rows deep. The whole sitting spends about 3.6 s in the package, and peaks at 380 MB, including its own reference of 64 MB.

| Sample | Add | Pack | Draw a picture | Its RGBA bytes | Its PNG |
|-|-:|-:|-:|-:|-:|
| 20 million short reads over 64 million letters | 0.31 s | 0.22 s | 0.7 ms | 0.3 ms | 0.7 ms |
| 4 million short reads in 500 deep stretches | 0.05 s | 0.08 s | 0.4 ms | 0.3 ms | 0.6 ms |
| 40,000 long reads with 12 million edits | 0.14 s | 0.11 s | 0.6 ms | 0.2 ms | 0.6 ms |

    stet build bench/sitting.stet -o tmp/sitting && tmp/sitting

A picture takes from 0.3 ms zoomed in to about 1.5 ms zoomed out. bench/main.stet has a harder shape too: 3.7 million reads in 1.1 million rows take 0.4 s to pack. The slowest pictures that we know of have millions of differences that all have the same support, and take about 10 ms.

## What's proved and what's tested
Proved:
- A read that's refused changes nothing. One that's accepted is in range, in order and not empty, and adds one to the count of reads. Which reads are accepted, the checks on their edits, and that they're stored as given, are only tested.
- In the exact mapping from letters to columns, a read or a difference that reaches into the window gets at least one column, and one that doesn't gets none. That mapping agrees with the one from columns to letters, which the depth graph uses. Once letters share pixels, the stack and the summary use a quicker mapping, and that it gives the same columns is only tested.
- The rule for fading gives a mark in two or more reads at least twice the share of color that one in a single read gets. Looking up a mark's support is only tested.

Only tested:
- **The three main rules:** reads in a row never overlap, the depth counts every read, and the difference with the most reads wins its pixel. These, the choice of rows and the summary are compared with a slow, plain version on generated reads (tests/). The three rules and the summary are also checked on two million reads (test/large.stet).
- The painted pixels and the PNG files, which are compared with a plain painter's and a plain writer's. Python's zlib reads a file back too.

Indexes and arithmetic that aren't proved safe are checked at run time.
