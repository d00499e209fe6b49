# Notes

## Open questions about the spec
- **Does a read count toward the depth inside its own gap?** Here it does, since the graph "counts every read". Some viewers leave gaps out.
- **What's the depth of a pixel that many letters share?** Here it's three exact numbers: the lowest depth of those letters, the highest, and their total. So neither a hole nor a spike is averaged away.
- **Which reads support a difference?** Here, every read with the same change at the same position, even one that's left out for lack of rows. A gap that an aligner put at two places in a repeat is two differences.
- **Who wins a tie?** Here, the difference that starts furthest left, and at one position the one that was added first.

## Rules that must always hold
1. Reads in one row never overlap.
2. A read is only left out if no row above the limit has room for it.
3. The depth graph counts every read exactly, including those left out for lack of rows.
4. Where differences compete for a pixel, the one supported by the most reads wins.
5. No difference is lost at any zoom, except to one with at least as much support. That holds even if all of its reads are left out.
6. Nothing is drawn that isn't in the reads.
7. A read that makes no sense is refused, and changes nothing.
