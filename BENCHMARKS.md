# Benchmarks
These figures were measured on four shared x86-64 cores with AVX-512. README.md lists the inputs that cost far more.

## Packing and totals
These are from examples/benchmark.stet, at a 1% allowance. The roof is 16 m by 10 m, and the panel 1 m by 1.7 m. Packed sizes include the sunlight table.

| Points | Directions | Raw masks | Shared masks | Saved | Packing | Compact | One panel | Indexed | One panel |
|-:|-:|-:|-:|-:|-:|-:|-:|-:|-:|
| 16,000 | 145 | 304 KB | 340 | 36 KB | 5 ms | 94 KB | 1.4 µs | 1.1 MB | 30 ns |
| 16,000 | 577 | 1,168 KB | 553 | 123 KB | 10 ms | 206 KB | 2.7 µs | 1.2 MB | 30 ns |
| 16,000 | 2,305 | 4,624 KB | 706 | 470 KB | 25 ms | 597 KB | 6 µs | 1.6 MB | 30 ns |
| 64,000 | 2,305 | 18 MB | 1,540 | 943 KB | 56 ms | 1.3 MB | 14 µs | 5.4 MB | 100 ns |
| 1,600,000 | 577 | 117 MB | 6,991 | 1.5 MB | 0.21 s | 7.4 MB | 58 µs | 110 MB | 280 ns |

An index takes 64 bytes for each corner of the grid, so about 64 a point, or 128 if the points are in one row. With one, `points_total` is fastest if its points are listed row by row, or column by column.

Marks take at most a bit a point, in memory and when saved. On a roof that has any, each of a panel's rows is checked, 64 points at a time. That adds about 100 ns for a panel of 20 by 34.

The order of the points matters too. These times are for 1.6 million points and 2,305 directions:

| Roof | On its grid | Shuffled on its grid | In one row | Shuffled in one row |
|-|-:|-:|-:|-:|
| The sample roof | 0.3 s | 1 s | 0.9 s | 1.6 s |
| Bare, with three small vents | 0.3 s | 0.9 s | 0.7 s | 1 s |
| One mask on each half | 0.07 s | 0.35 s | 0.2 s | 0.5 s |

An open roof of that size takes 0.1 s if forty of its points have sharp shadows, and 0.6 s if a tenth of them do. 64,000 masks with nothing in common take 1 to 2 s.

examples/day.stet times a day's work: ten roofs of 64,000 points are read, packed, saved and loaded with an index, and each is asked about 55,000 panels. That takes about 0.6 s, or 0.9 s without AVX-512, and 44 MB at its peak.

    stet build examples/day.stet -o tmp/day && tmp/day survey tmp/roofs && tmp/day run tmp/roofs

## Proposals
A proposal takes about 100 bytes a point while it runs, which includes an index if the roof has none. If `max_panels` is fewer than the best plan would otherwise have, its time also grows with that count times the roof's points, and it takes up to 16 bytes for each of those panels in each row and column of the grid. These are for roofs with marks and no index, with turning:

| Roof | Panel | At most | Time |
|-:|-:|-:|-:|
| 320 by 200 | 20 by 34 | 40 | 15 ms |
| 320 by 200 | 1 by 1 | a billion | 4 ms |
| 320 by 200 | 1 by 1 | 63,000 | 5 s, and 210 MB |
| 1,600 by 1,000 | 100 by 170 | 40 | 0.6 s |
| 1,600 by 1,000 | 10 by 17 | 5,000 | 2.4 s, and 170 MB |

## Patches
A patch of 40 by 40 takes about 30 ms on 320 by 200 points of 2,305 directions, and 0.2 s on 1,600 by 1,000 of 577. If the smaller roof's masks have nothing in common, it takes about a second.

A patched roof is larger than the raw masks would be if they were packed at your allowance, since each patch is rounded by itself, and a single point isn't rounded at all. These are for 160 by 100 points at 1%, as a multiple of the memory of a packing from the raw masks:

| Directions | After one small patch | Replaced in patches of 20 by 20 | Of 5 by 5 | A point at a time |
|-:|-:|-:|-:|-:|
| 145 | 1.04 | 1.1 | 1.2 | 1.2 |
| 577 | 1.08 | 1.1 | 1.2 | 1.5 |
| 2,305 | 1.12 | 1.1 | 1.2 | 1.7 |
