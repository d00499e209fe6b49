# Reviews

## 2027-01-09, of 83e2b7f
I found no bug in the code, and one wrong statement in README.md.

### What I tried
All of it was through a project of its own that had added the package.
- 4,345 generated pileups of up to 20,000 reads, with eight windows each, against a new model in Python. They had many ties, repeated reads, positions at both ends of the range, long insertions, sorts, limits and odd styles. Rows, ranks, `letter_at`, views, and the pixels of the graph, the summary and the rows all agreed, leaving out the letters written on mismatches. Every PNG decoded to its RGBA bytes, and three draws at once gave the same bytes.
- Bad reads and windows, with numbers up to the ends of an Int, and a reference that runs past the last position. None panicked.
- Awkward shapes at size: 50 million reads, 2 million rows, 20 million different insertions, and millions of nested or overlapping gaps. Each packed within 2 s, and drew 1,920 pixels wide within 20 ms.

### Wrong in README.md, and corrected in the next commit
It said that a solid purple mark five pixels wide "is a long insertion: one of 50 letters or more". Its own first example, at 20 pixels a letter, draws the two letters `GG` as just such a mark, in columns 380 to 384 of the row and the summary. Zoomed out, short insertions that recur in five neighboring columns look the same too. The pictures are as NOTES.md asks.

### For the owner to decide
README.md or NOTES.md allows each of these, but they could hurt a user. The worst is first.

1. **Stray errors hide long insertions, in the rows as well as the summary.** This is the second open question in NOTES.md. One read from 0 to 1,000 has T at 501 and 300 letters inserted at 505. At 100 pixels wide, it has one faint red pixel and no purple. I also tried the ticket's own case: 48 reads, of which 22 have 300 letters inserted at one place, each spelled differently, drawn 1,200 pixels wide. These are the rows of those 22 that had a mark, and how often the summary had one, over 20 samples with random mismatches:

   | Mismatches | 10,000 letters | 100,000 letters | 1,000,000 letters |
   |-|-|-|-|
   | 0.2% | 22 rows, summary 85% | 21 rows, 15% | 11 rows, never |
   | 1% | 21 rows, summary 25% | 14 rows, never | 0 rows, never |
   | 5% | 15 rows, summary never | 0 rows, never | 0 rows, never |

   So an analyst who zooms out to look for them may conclude that there are none. Should a long insertion win a tie, or have its mark even where it loses its column?
2. **Zoomed out, a real variant in few reads is faint.** A mismatch in 2 of 2 reads has 30% of its color, which is the least that any recurring error gets. And 20 of 20 reads with a gap of 3,000 letters, each starting one letter later, are 20 differences of one read each: the summary has a pale gray line, and the graph has a bar of one read over a depth of 20.
3. **One deep spot slows `letter_at` everywhere.** 2,000 calls at letters about 30 deep took 0.01 s. With a million reads stacked elsewhere on the reference, the same calls took 20 s, so a list of 50,000 variants would take about eight minutes.

A quibble: a window from 5,000,000,000 to 100 is refused as `empty`, though NOTES.md puts "out of range" first.
