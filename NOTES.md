# Notes

## Open questions about the spec
None.

## Rules that must always hold
1. Reads in one row never overlap.
2. A read is only left out for lack of rows: it always gets the highest row that has room for it.
3. The depth graph counts every read exactly, including those left out for lack of rows.
4. Where differences compete for a pixel, even one in a long insertion's mark, the one supported by the most reads wins. So no difference is lost at any zoom, except to one with at least as much support. That holds even if all of its reads are left out.
5. Nothing is drawn that isn't in the reads, though a long insertion's mark is wider than the insertion, and may stick out past its read.
6. A read that makes no sense is refused, and changes nothing.
7. A window is refused just when it's out of range or empty, its width isn't from 1 to 16,777,216, its `rows` or `first_row` is negative, or it sorts at a letter outside 0 to 4,294,967,295 or with a limit under 1, or when `draw` would make a picture of over 268,435,456 pixels, however far over that is. No picture is made smaller, or has rows dropped, to fit.
8. Sorting only reorders rows, and the order depends only on the pileup, the letter and the limit. So panning and zooming never change it, and paging through a sorted stack shows every row exactly once, with just what it shows unsorted.
9. Every example in README.md builds and runs as shown, in a project of its own that has added the package, and prints what README.md says.
10. Printing a change is never refused, even for one that no read could have.

## Other rules
- Positions fit in 32 bits, and a pileup holds just under 2^32 reads and as many edits. One pileup is for one reference sequence.
- Edits are taken as given. A mismatch isn't compared with the reference, two gaps that touch aren't joined, and a gap that an aligner put at two places in a repeat is two differences.
- An insertion may be at either end of its read, and may have any ASCII letters, whose case is ignored.
- A read counts toward the depth inside its own gap.
- Windows that lie end to end show an insertion just once. One at the end of its reads has no bar in the graph if no read covers the next letter, though the summary still shows it.
- A zoomed-out pixel shows a read if any of its letters has one, so neighbors in a row can share a pixel, though they're at least one letter apart.
- A gap of under four pixels is drawn solid. What a long insertion's mark leaves of a wider gap is still a thin line, however little that is.
- A long insertion's mark is as tall as a mismatch. Marks that overlap don't add up their support.
- A difference's share of the reads, which sets its boldness, is the same at every zoom. It's taken at a gap's first letter, and at the deeper of the two letters beside an insertion. A difference in just two reads has exactly 30% of its color, unless it's a long insertion.
- The depth graph is scaled to the window's highest depth, which is written above it. Bars are rounded up to whole pixels, so one read always shows.
- The ruler counts from 0, as the calls do.
- A reference letter other than A, C, G or T is drawn as N, and nothing is drawn where no letters were given.
- A sort's mark is in just the columns whose depth counts its letter. A sorted picture has its mark and its words even if it has no rows, or the sort moved none.
- A number is never cut off. In a narrow picture, the highest depth and the count of reads left out lose their words, and then aren't written at all. A sort's words end two pixels from the right edge, and need a space between them and that count, which never gives way to them.
