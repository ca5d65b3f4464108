# Reviews

## 2027-01-09, at 68d87f1
I found two bugs, both in how a patched roof is stored. I found no wrong total, mask, mark or proposal, and no panic.

### Bugs
**1. Small patches can make a roof larger than its raw masks, even when every point has the same mask.**
- Input: a table of 145 directions that each give 1,000 in every month, and an allowance of `:basis_points(100)` throughout. Pack 80 by 50 points that all have directions 0 to 29 blocked, as by a tree. Then the tree is felled: patch each point in turn, row by row, with a 1 by 1 mask that's wholly open.
- Right answer: a roof of about the size that it had, which is 7,056 bytes in memory and 4,512 saved. Packing the new masks afresh gives just those sizes. The ticket says that a patched roof "should stay compact", and README.md leads a user to expect at most twice a fresh packing's memory.
- What it did: 150,558 bytes in memory and 139,512 saved, with 120,000 corrections for 4,000 equal masks. That's 21 and 31 times a fresh packing, and the raw masks are only 76,000 bytes. Patching every point a second time leaves those sizes.
- Patches of 5 by 5 show it too. With 160 by 100 points and just direction 0 blocked, they give 53,057 bytes against 7,056.
- So do the project's own sample roofs, of which README.md says "within about 5%" for patches of 5 by 5, and "up to twice as much" for single points. Pack `Sky.new(detail).survey(10)` at 1%, and replace it row by row with `survey_bytes(Scene.random(3), 10)`:

| Directions | Raw masks | Packed afresh | Patched 5 by 5 | Patched a point at a time |
|-:|-:|-:|-:|-:|
| 145 | 304,000 | 112,894 | 19% more | 429,020, or 3.8 times |
| 577 | 1,168,000 | 263,650 | 8% more | 742,166, or 2.8 times |

At an allowance of 5%, patches of 5 by 5 take 36%, 23% and 19% more for 145, 577 and 2,305 directions.

**2. A patch that's wholly covered can still leave a trace, if a neighbor was patched in between.** This is minor, since only sizes, saved bytes and `==` show it.
- Input: a table of 145 directions that each give 1, an allowance of 0, and a wholly open roof of 2 by 1. Patch A blocks directions 0 to 59 at (0, 0). Patch B blocks 0 to 69 at (1, 0). Patch C makes (0, 0) wholly open, and so covers A.
- Right answer: A, B, C gives the same roof as B, C. NOTES.md says "A patch leaves no trace of an earlier one that it wholly covers".
- What it did: A, B, C saves 1,802 bytes with 10 corrections, and B, C saves 1,790 with none. The two roofs aren't `==`, though their decoded masks are.

### Known gaps, for the owner to decide
- **A proposal's count has no limit.** The ticket accepts that, but realistic panels reach the cost too. On an open warehouse roof of 3,000 by 2,000 points, at most 30,000 panels of 10 by 17 with turning took 81 s and 1.1 GB. At most a million took 0.3 s, and gave 35,288. At most 3,000 panels of 1 by 1 on one row of 64,000 points took 2.9 GB, which bears out README.md's 30 GB for 30,000. Either could stall or end a tablet's app.
- **A very bright table slows proposals of large panels,** which README.md's costs don't mention. With months of 2^32 - 1, on 1,600 by 1,000 points with one mark, panels of 100 by 170 took 2.8 s where README.md has 0.6 s, and panels of 800 by 500 took 15 s.
- **Packing is slow where a roof fits one shared mask,** which an earlier ticket accepted. The sample roof of 1.6 million points took 19 s at an allowance of 100%, and under 1 s at each of 0, 1%, 5% and 20%.

### What I tried, with no failure
- 12,000 generated roofs, each with 14 random patches, markings, clearings, loads and indexings, against a model of my own. They included empty roofs, single rows and columns, 1 to 513 directions, dark and brightest tables, and allowances from nothing to everything. Each step also asked for a proposal, with sides, gaps and counts up to the largest Int.
- 400,000 proposals on small patched roofs that are full of ties, against trying every plan. That included the last tie-break.
- A saved roof with a mark and a patch, cut at every length, with each bit flipped, doubled, and with bytes added. None of the 10,857 loaded.
- Patches of 40 by 40 on 320 by 200 points of 2,305 directions, with surveyed, random and speckled masks. The slowest took 0.23 s. 3,000 overlapping patches within one 40 by 40 area left the roof under 3% larger.
- README.md's example, from a separate program that adds the package, and the demo.

I didn't try a list of over 2^31 points, which needs more memory than I had, or forged files, which the owner has ruled out.
