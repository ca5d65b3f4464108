# Reviews

## 2027-01-09, at 68d87f1
I found two bugs, both in how a patched roof is stored. I found no wrong total, mask, mark or proposal, and no panic.

### Bugs
**1. Small patches can make a roof larger than its raw masks, even when every point has the same mask.**
- Input: a table of 145 directions that each give 1,000 in every month, and an allowance of `:basis_points(100)` throughout. Pack 80 by 50 points that all have directions 0 to 29 blocked, as by a tree. Then the tree is felled: patch each point in turn, row by row, with a 1 by 1 mask that's wholly open.
- Right answer: a roof of about the size that it had, which is 7,056 bytes in memory and 4,512 saved. Packing the new masks afresh gives just those sizes. The ticket says that a patched roof "should stay compact", and README.md leads a user to expect at most twice a fresh packing's memory.
- What it did: 150,558 bytes in memory and 139,512 saved, with 120,000 corrections for 4,000 equal masks. That's 21 and 31 times a fresh packing, and the raw masks are only 76,000 bytes. Patching every point a second time leaves those sizes.
- Patches of 5 by 5 show it too. With 160 by 100 points and just direction 0 blocked, they give 53,057 bytes against 7,056.
- So do the project's own sample roofs, of which README.md says "within about 5%" for patches of 5 by 5, and "up to twice as much" for single points. Pack `Sky.new(detail).survey(10)` at 1%, and replace it row by row with `survey_bytes(Scene.random(3), 10)`:

| Directions | Raw masks | Packed afresh | Patched 5 by 5 | Patched a point at a time |
|-:|-:|-:|-:|-:|
| 145 | 304,000 | 112,894 | 19% more | 429,020, or 3.8 times |
| 577 | 1,168,000 | 263,650 | 8% more | 742,166, or 2.8 times |

At an allowance of 5%, patches of 5 by 5 take 36%, 23% and 19% more for 145, 577 and 2,305 directions.

**2. A patch that's wholly covered can still leave a trace, if a neighbor was patched in between.** This is minor, since only sizes, saved bytes and `==` show it.
- Input: a table of 145 directions that each give 1, an allowance of 0, and a wholly open roof of 2 by 1. Patch A blocks directions 0 to 59 at (0, 0). Patch B blocks 0 to 69 at (1, 0). Patch C makes (0, 0) wholly open, and so covers A.
- Right answer: A, B, C gives the same roof as B, C. NOTES.md says "A patch leaves no trace of an earlier one that it wholly covers".
- What it did: A, B, C saves 1,802 bytes with 10 corrections, and B, C saves 1,790 with none. The two roofs aren't `==`, though their decoded masks are.

### Known gaps, for the owner to decide
- **A proposal's count has no limit.** The ticket accepts that, but realistic panels reach the cost too. On an open warehouse roof of 3,000 by 2,000 points, at most 30,000 panels of 10 by 17 with turning took 81 s and 1.1 GB. At most a million took 0.3 s, and gave 35,288. At most 3,000 panels of 1 by 1 on one row of 64,000 points took 2.9 GB, which bears out README.md's 30 GB for 30,000. Either could stall or end a tablet's app.
- **A very bright table slows proposals of large panels,** which README.md's costs don't mention. With months of 2^32 - 1, on 1,600 by 1,000 points with one mark, panels of 100 by 170 took 2.8 s where README.md has 0.6 s, and panels of 800 by 500 took 15 s.
- **Packing is slow where a roof fits one shared mask,** which an earlier ticket accepted. The sample roof of 1.6 million points took 19 s at an allowance of 100%, and under 1 s at each of 0, 1%, 5% and 20%.

### What I tried, with no failure
- 12,000 generated roofs, each with 14 random patches, markings, clearings, loads and indexings, against a model of my own. They included empty roofs, single rows and columns, 1 to 513 directions, dark and brightest tables, and allowances from nothing to everything. Each step also asked for a proposal, with sides, gaps and counts up to the largest Int.
- 400,000 proposals on small patched roofs that are full of ties, against trying every plan. That included the last tie-break.
- A saved roof with a mark and a patch, cut at every length, with each bit flipped, doubled, and with bytes added. None of the 10,857 loaded.
- Patches of 40 by 40 on 320 by 200 points of 2,305 directions, with surveyed, random and speckled masks. The slowest took 0.23 s. 3,000 overlapping patches within one 40 by 40 area left the roof under 3% larger.
- README.md's example, from a separate program that adds the package, and the demo.

I didn't try a list of over 2^31 points, which needs more memory than I had, or forged files, which the owner has ruled out.

## 2027-01-09, at 317c3a5
This looked where the review above didn't: mostly at packing, and at other orders of points, skies, processors, versions and callers. I found two bugs, one of time and one of size. I found no wrong total, mask or proposal, no lost data and no panic. The code hasn't changed since the review above, so its two bugs are still open.

### Bugs
**1. Packing takes up to minutes if the points aren't listed in order of place.** README.md says "Points that aren't on a grid can go in one row", and asks for no order. Points that were sampled at random have none.
- Input: the 1,600,000 masks of `Sky.new(4).survey_bytes(Scene.sample(), 100)`, which have 2,305 directions. Shuffle the points with `random.new(1)`, read them as one row, and pack them with that sky's table at `:basis_points(100)`.
- Right answer: a few seconds, as the same masks take in one row in their own order. The roof that comes out is nearly as small either way, at 12.1 MB against 11.6 MB.
- What it did: it took 27 to 57 times as long. README.md warns only of roofs that mostly fit one shared mask, which this one doesn't.

| Run on | As a grid | One row, in order | One row, shuffled |
|-|-:|-:|-:|
| Four cores | 1.1 s | 1.5 s | 41 s |
| Four cores, built with `--no-avx512` | 1.4 s | 2.1 s | 59 s |
| One core | 1.9 s | 2.6 s | 149 s |

On four cores, the same points with 577 directions took 10.5 s shuffled and 0.5 s in order. At 64,000 points and 2,305 directions it's just 0.64 s against 0.09 s.

**2. Large patches that overlap closely don't stay compact either, even when no mask changes.** This is less serious, since it takes hundreds of patches, and only sizes show it. The earlier bug 1 has small patches piling up corrections, but here it's mostly shared masks that pile up, so try both after a fix.
- Input: pack `Sky.new(detail).survey(10)`, which is 160 by 100 points, at 1%. Move a window of 40 by 40 over it, row by row in steps of a few points both ways, as an app might that patches while the adviser walks. At each place, patch in that same survey's masks at 1%.
- Right answer: a roof of about the size that it had. The ticket says that it "should stay compact", and README.md leads a user to expect about 5% more for "patches of 5 by 5 or more".
- What it did: the roof took up to 5.4 times the memory, and went from 706 shared masks to 7,942. The table has the memory after patching, as a multiple of that before.

| Directions | Before | Steps of 20 (28 patches) | Of 5 (325) | Of 2 (1,891) | Of 1 (7,381) |
|-:|-:|-:|-:|-:|-:|
| 145 | 94,361 | 1.07 | 1.3 | 1.9 | 2.9 |
| 577 | 205,552 | 1.05 | 1.3 | 2.2 | 4.5 |
| 2,305 | 596,966 | 1.05 | 1.3 | 2.3 | 5.4 |

3,000 such patches at random places leveled off at about 14% more.

### Known gaps, for the owner to decide
- **Rounding counts as shade, so an allowance can cost a proposal many panels.** NOTES.md says that the loss "includes what rounding took", but not how much that matters. On `Sky.new(2).survey(20)`, ask for at most 1,000 panels of 20 by 34, with turning and a shade limit of 5%. That gives 39 panels if the roof was packed at an allowance of 0, 30 at 1%, and 15 at 5%. On README.md's example before it's marked, the wholly unshaded panel (0, 0, 10, 17) has a loss of 850 a month, and a limit of 0 proposes no panel, though two fit where there's no shade.
- **Bytes in the wrong bit order aren't noticed if the number of directions is a multiple of 8,** since there's no padding to test. With 8 directions that give 1, 2, 4 and so on, a caller who writes 0x80 for just the first is quoted 128 and not 1. README.md does give the order, so it's the caller's mistake, but it can overstate sunlight with no warning.

### What I tried, with no failure
- 20,000 roofs of up to 6,000 points that were built to be hard to split, checked against their raw bytes. They had nested, tied and rare shadows, tables with dark months or one dazzling direction, and allowances that differ by month.
- Roofs built from 1 to 500 known masks, plus noise within the allowance. Packing came within 2.2 times the known answer's memory. On six surveys, raising the allowance from 0 to 100% in twelve steps never made a roof larger.
- Skies of 5,185 to 1.1 million directions. A patch of 40 by 40 on 320 by 200 points took at most 0.32 s at 32,401 directions. A roof of 48 million points under a nearly brightest table gave the exact total, with an index and without.
- 300 roofs of 320 by 200 with a best plan planted in them. Each proposal was that plan, and with half the count it was the plan's first half.
- Six surveys gave the same saved bytes and totals on one core, on four and without AVX-512. test/same_roof.stet passed on 3,000 roofs without AVX-512.
- 1,200 files that were saved at 06151be, 31f12bf, 4da3712 and d6b84c8. Each loads today with the same masks and totals, and saves the same bytes.
- A released program that adds the package, with 200 tasks that share one roof, and 55 calls that were stopped by a memory limit. 10,000 rounds of patching, saving, loading and proposing didn't leak memory.

I didn't run it on ARM or as JavaScript, either of which a tablet might use.
