# Notes

## Open questions about the spec
None.

## Rules that must always hold
1. Reads in one row never overlap.
2. A read is only left out for lack of rows: it always gets the highest row that has room for it.
3. The depth graph counts every read exactly, including those left out for lack of rows.
4. Where differences compete for a pixel, the one supported by the most reads wins. That goes for the pixels of a long insertion's mark too.
5. No difference is lost at any zoom, except to one with at least as much support. That holds even if all of its reads are left out.
6. Nothing is drawn that isn't in the reads, though a long insertion's mark is wider than the insertion, and may stick out past its read.
7. A read that makes no sense is refused, and changes nothing.
8. A window is refused just when it's out of range or empty, its width isn't from 1 to 16,777,216, its `rows` or `first_row` is negative, or it sorts at a letter outside 0 to 4,294,967,295 or with a limit under 1, or when `draw` would make a picture of over 268,435,456 pixels, however far over that is.
9. No picture is made smaller, or has rows dropped, to fit the limit.
10. Sorting only reorders rows. Paging through a sorted stack shows every row exactly once, with just what it shows unsorted.
11. The sorted order depends only on the pileup, the letter and the limit, so panning and zooming never change it.
12. Every example in README.md builds and runs as shown, in a project of its own that has added the package, and prints what README.md says.
13. Printing a change is never refused, even for one that no read could have.

## Other rules
- Positions fit in 32 bits, and a pileup holds just under 2^32 reads and as many edits. One pileup is for one reference sequence.
- A read counts toward the depth inside its own gap.
- A pixel that letters share has their lowest, highest and total depth, so neither a hole nor a spike is averaged away.
- Support is the number of reads with the same change at the same position, even those left out for lack of rows. A gap that an aligner put at two places in a repeat is two differences.
- Differences with equal support are ranked from the one that starts furthest left, and then as they were added.
- A tie for a column goes to a long insertion over any other difference, at every zoom, and otherwise to the better rank. Beside a long insertion's own column, a tie goes to its mark. A tie for a row's group in a sort always goes to the better rank.
- An insertion goes with the letter after it, so windows that lie end to end show it just once.
- Rows are chosen once for all the reads, so a read keeps its row as the window pans and zooms. That holds even after a deep spot, where it can leave all of a window's rows blank and its reads left out.
- Neighbors in a row are at least one letter apart, but zoomed out they can share a pixel.
- An insertion may be at either end of its read, and may have any ASCII letters, whose case is ignored. A read can't have two at one position.
- Edits are taken as given. A mismatch isn't compared with the reference, and two gaps that touch aren't joined.
- Once letters are four pixels wide, an insertion has its own columns between two letters. Below that, it competes for only the first column of the letter after it, while a mismatch or a gap competes for all of its own.
- A zoomed-out pixel shows a read if any of its letters has one. A gap of under four pixels is drawn solid.
- A difference's share of the reads, which sets how bold it is zoomed out, is the same at every zoom. It's taken at a gap's first letter, and at the deeper of the two letters beside an insertion. Any difference in just two reads has 30% of its color, even if those are all the reads there, unless it's a long insertion.
- An insertion of 50 letters or more is long. Once letters share pixels, one that wins its column in a row or in the summary has a mark there: that column and two on each side, as tall as a mismatch, in all of the color for insertions. It's cut off at the picture's edges, and isn't in the depth graph or in a view.
- A mark doesn't cover a difference that more reads have. It skips just those columns, and goes on beyond them. Marks that overlap don't add up their support.
- A long insertion that loses its own column to more support has no mark.
- What a mark leaves of a gap is drawn as it would be with no mark, so it can be a thin line of under four pixels.
- The depth graph is scaled to the window's highest depth, which is written above it. Bars are rounded up to whole pixels, so one read always shows.
- A number is never cut off. In a narrow picture, the highest depth and the count of reads left out lose their words, and then aren't written at all.
- An insertion at the end of its reads is over the next letter's depth, so it has no bar in the graph if no read covers that letter. The summary still shows it.
- The ruler counts from 0, as the calls do.
- A reference letter other than A, C, G or T is drawn as N, and nothing is drawn where no letters were given.
- A window is out of range if either its start or its end is under 0 or over 4,294,967,296.
- A window with several faults is refused for the first of these: out of range, empty, a bad width, negative rows, a bad sort, too large. A refusal comes at once, without taking the picture's memory.
- A difference is at a letter if it's a mismatch there, a gap that covers it, or an insertion just before it, even one at the end of its read. A read matches there if it covers the letter and has none of those.
- Asking what's at a letter takes about as long with a deep spot elsewhere as without it. A sorted view or picture may look in every row.
- A sort puts first a group of rows for each difference at its letter, best rank first, then the other rows that cover the letter, and then the rest, each in its old order. A row with two differences there goes with the better one.
- With a limit, only that many of each group's rows come first, the matching group's too. The groups for long insertions share one limit, which goes to their first rows in the order that has no limit. Those held back follow in the same order of groups, and rows with nothing at the letter still come last.
- A sorted picture has a mark above the stack in just the columns whose depth counts its letter, and says "SORTED AT" and the letter on its bottom line, even if it has no rows or the sort moved none.
- Those words end two pixels from the right edge. They're left out unless they fit whole, with at least a space between them and the count of reads left out, which never gives way to them.
