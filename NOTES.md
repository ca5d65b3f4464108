# Notes

## Open questions about the spec
- **How compact does a loaded roof have to be?** SPEC.md asks for a compact roof, and the ticket on tuning put time before memory. So `pack` returns a compact one, but `Roof.from_bytes` adds an index by default, which makes panels over 100 times faster and can be as large as the raw masks. Passing `:compact` leaves it out.
- **Should a panel that overhangs a roof's real edge be refused?** The package only knows the grid. A roof that isn't rectangular has its outside points marked as wholly blocked, so a panel that's partly over them gets a total, with those points counted as shade. Refusing it would need an outline of the roof, as a new input and in the saved format.
- **Is the check on saving worth its time?** `to_bytes` loads what it wrote, which adds about 4% to the benchmark day. It could go if the writer and the reader were proved.
- **Will roofs be loaded from people who aren't trusted?** They're taken not to be. The checksum doesn't stop forgery, and there's no limit on what a file may load as: at two bits a point, its index can be 500 times its size. `:compact` leaves that out.
- **What is the allowance measured in?** SPEC.md doesn't say. The caller chooses either a fixed amount for each month, or a share of each point's own sunlight in that month.
- **What is a panel?** It's taken to be a rectangle on a grid of roof points. A panel of another shape, or at an angle, is given as the list of points under it.
- **Is there one table for the whole roof?** Yes. Roof faces with different slopes get different sunlight, so each face is packed by itself.

## Rules that must always hold
1. A direction that's blocked at a point is still blocked after packing, even one that no sunlight comes from. So sunlight is never overstated.
2. No point loses more sunlight than the allowance, in any month.
3. A panel's monthly totals are exactly the sums from the decoded masks of the points under it.
4. A panel or a list of points that isn't wholly on the roof's grid is refused, and never given a partial total.
5. A saved roof loads as the same roof, and a damaged one is refused.

## Other rules
- An allowance of 0 keeps every point's sunlight exact, but a direction that gives no sunlight in any month may still come back blocked.
- A share of a point's sunlight is rounded down to a whole unit.
- The number of shared masks isn't a setting. The packer adds one where it expects that to save memory, and never keeps more than the roof has different masks.
- The same input gives the same roof, on any number of cores.
- A roof may have no points, and a panel may be empty. An empty panel's totals are 0.
- A point that's listed twice in `points_total` counts twice.
- A roof or a list of points has at most 2^31 points, so that no total can overflow. A larger roof is refused, and a longer list panics.
- Masks are also refused if a side is negative or over 2^31, if there are no directions, or if they have over 2^48 bits in all. A roof with no points counts as one point there.
- Masks in bytes are refused if a padding bit is set, since their bits are then probably in the opposite order.
- A roof that isn't rectangular goes in a grid that covers it. Mark the points outside it as wholly blocked, and they get no sunlight.
