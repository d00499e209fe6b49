# Reviews

## 2027-01-09, of 83e2b7f
I found no bug in the code, and one wrong statement in README.md.

### What I tried
All of it was through a project of its own that had added the package.
- 4,345 generated pileups of up to 20,000 reads, with eight windows each, against a new model in Python. They had many ties, repeated reads, positions at both ends of the range, long insertions, sorts, limits and odd styles. Rows, ranks, `letter_at`, views, and the pixels of the graph, the summary and the rows all agreed, leaving out the letters written on mismatches. Every PNG decoded to its RGBA bytes, and three draws at once gave the same bytes.
- Bad reads and windows, with numbers up to the ends of an Int, and a reference that runs past the last position. None panicked.
- Awkward shapes at size: 50 million reads, 2 million rows, 20 million different insertions, and millions of nested or overlapping gaps. Each packed within 2 s, and drew 1,920 pixels wide within 20 ms.

### Wrong in README.md, and corrected in the next commit
It said that a solid purple mark five pixels wide "is a long insertion: one of 50 letters or more". Its own first example, at 20 pixels a letter, draws the two letters `GG` as just such a mark, in columns 380 to 384 of the row and the summary. Zoomed out, short insertions that recur in five neighboring columns look the same too. The pictures are as NOTES.md asks.

### For the owner to decide
README.md or NOTES.md allows each of these, but they could hurt a user. The worst is first.

1. **Stray errors hide long insertions, in the rows as well as the summary.** This is the second open question in NOTES.md. One read from 0 to 1,000 has T at 501 and 300 letters inserted at 505. At 100 pixels wide, it has one faint red pixel and no purple. I also tried the ticket's own case: 48 reads, of which 22 have 300 letters inserted at one place, each spelled differently, drawn 1,200 pixels wide. These are the rows of those 22 that had a mark, and how often the summary had one, over 20 samples with random mismatches:

   | Mismatches | 10,000 letters | 100,000 letters | 1,000,000 letters |
   |-|-|-|-|
   | 0.2% | 22 rows, summary 85% | 21 rows, 15% | 11 rows, never |
   | 1% | 21 rows, summary 25% | 14 rows, never | 0 rows, never |
   | 5% | 15 rows, summary never | 0 rows, never | 0 rows, never |

   So an analyst who zooms out to look for them may conclude that there are none. Should a long insertion win a tie, or have its mark even where it loses its column?
2. **Zoomed out, a real variant in few reads is faint.** A mismatch in 2 of 2 reads has 30% of its color, which is the least that any recurring error gets. And 20 of 20 reads with a gap of 3,000 letters, each starting one letter later, are 20 differences of one read each: the summary has a pale gray line, and the graph has a bar of one read over a depth of 20.
3. **One deep spot slows `letter_at` everywhere.** 2,000 calls at letters about 30 deep took 0.01 s. With a million reads stacked elsewhere on the reference, the same calls took 20 s, so a list of 50,000 variants would take about eight minutes.

A quibble: a window from 5,000,000,000 to 100 is refused as `empty`, though NOTES.md puts "out of range" first.

## 2027-01-09, second review, of 5760fb5
I found no bug. I looked where the review above didn't, and left out the check of what README.md calls proved, as the issue asked.

### What I tried
- Every pixel of 30,000 generated pictures, against a new model in Python. This time that took in the letters on mismatches, the ruler, the reference, the labels, and a sort's mark and words. All agreed. The model borrows the package's font and layout, so I also looked at a picture with every digit and letter.
- The ticket's "must hold" list, against the code from before the ticket (c60f39a). Of 20,000 pictures, 1,470 changed, and only by purple within two columns of a long insertion, in the rows or the summary. bench/sitting.stet has the same checksums, and is as fast: a median of 3.6 s over 12 runs, against 3.7 s.
- Other builds. 7,500 pictures and their PNGs are the same byte for byte with `--dev`, `--min` and `--no-avx512`, and with 1 and 64 as `STET_CORES`. The tests in tests/ pass as JavaScript, and as Wasm, which can't run eight of them. In a project that has added the package, the README's first example releases and runs, and `stet prove deps` passes. I couldn't build for ARM, a Mac or Windows, since their runtimes weren't installed.
- PNGs of five noisy pictures at the limit of pixels, from 1 to 2,097,152 wide. Go's decoder read them all, and the last 12 lines of each matched its RGBA bytes. The slowest took 7 s.
- Nine more shapes, such as a million different insertions at one letter, 10 million spliced reads, one read with 20 million edits, and one read four billion letters from the rest. Each was added in under 1 s and packed in under 2 s, and no picture took over 0.15 s, even sorted.

### For the owner to decide
README.md or NOTES.md allows each of these, but they could hurt a user. The worst is first, and the three from the first review are still open.

1. **A sort's `limit` doesn't hold back a long insertion that each read spells differently,** which the ticket says is usual. Of 200 reads, 100 have 300 letters inserted at 500, and the rest match. I sorted there with a limit of 20, in 60 rows. If the insertions are alike, 20 matching rows show. If they all differ, they're 100 groups of one, and no matching row shows, so a variant in half of the reads fills the picture. Should long insertions at one letter be one group?
2. **A window can leave out all of its reads while every row is blank.** Add 60 reads from 0 to 150, and then 20 from 100 to 20,000. The window from 10,000 to 11,000, with the default 60 rows, has an empty stack and says "20 MORE READS". Reads keep their rows, so a deep spot pushes long reads out of sight for their whole length. Sorting at a letter in the window brings them up.
3. **Under four pixels a letter, an insertion can hide the mismatch after it, even in every read.** All of 30 reads have `GG` inserted at 500, and T at 500. The window from 400 to 600 has no red anywhere at 200, 600 or 799 pixels wide, and has it at 800. At 799 that letter has four columns, and the insertion takes them all. "Reading the picture" in README.md doesn't warn of a loss where letters don't share pixels.
4. **Faint errors can cut a long insertion's mark down to one pixel.** This is the first open question in NOTES.md. Of 48 reads from 0 to 1,000, one has 300 letters inserted at 505, and it and one other have T at 485, 495, 515 and 525. At 100 pixels wide, its row and the summary are purple in column 50 alone. In the ticket's case, with three of the 22 insertions spelled alike and 5% mismatches, the summary had a mark in 13 of 20 samples, and a whole one in 6.

A quibble: if a read ends with an insertion, a window that starts there shows that insertion in the read's row, but the view's `read_count` doesn't count the read.
