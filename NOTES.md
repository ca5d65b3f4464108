# Notes

## Open questions about the spec
- How open is "nearly open"? We take it to mean a few vents, or shadows on up to a tenth of the points. An open roof with random specks at every point can take over five times as long as the sample roof (README.md).

## Rules that must always hold
1. A direction that's blocked at a point is still blocked after packing, even one that no sunlight comes from. So sunlight is never overstated.
2. No point loses more sunlight than the allowance, in any month. For a patched point, this rule and the first are about the masks and the allowance of its latest patch.
3. A panel's monthly totals are exactly the sums from the decoded masks of the points under it.
4. A panel or a list of points that isn't wholly on the roof's grid, or that covers a keep-out point, is refused, and never given a partial total.
5. A saved roof loads as the same roof, with the same marks, and a damaged one is refused.
6. No accepted or proposed plan has a panel off the grid, on a keep-out point, or overlapping another.
7. A plan's totals are exactly the sums from the decoded masks under its panels.
8. No plan that meets a proposal's rules gets more yearly sunlight than the one proposed.
9. Once a roof is patched, no total, plan or proposal answers from the masks that were replaced.
10. A patch never sets or clears a keep-out mark.
11. A refused patch changes nothing.
12. However a roof was patched, it stays compact. After any patch that changes a mask, it takes at most one and a half times the memory and the saved size of its own decoded masks packed afresh at an allowance of 0, leaving aside its index and marks. This needn't hold if some direction gives no sunlight all year.
13. Keeping a roof compact changes no decoded mask outside the patch, even in a direction that gives no sunlight, and no mark.
14. Whatever the order of the points, each gets back its own mask, under rules 1 and 2.

## Other rules
- The allowance is either a fixed amount for each month, or a share of each point's own sunlight in that month, as the caller chooses.
- An allowance of 0 keeps every point's sunlight exact, but a direction that gives no sunlight in any month may still come back blocked.
- A share of a point's sunlight is rounded down to a whole unit.
- A roof has one table. Faces with different slopes get different sunlight, so each is packed by itself.
- The number of shared masks isn't a setting. The packer adds one where it expects that to save memory, and never keeps more than the roof has different masks.
- The same input gives the same roof, on any number of cores.
- Points in any order pack in at most five times as long as in order of place. A nearly open roof packs in at most five times as long as the benchmark's roof of the same size and sky.
- A roof may have no points, and a panel may be empty. An empty panel covers nothing and its totals are 0, but it still has to be on the grid, in a plan too.
- A point that's listed twice in `points_total` counts twice.
- A roof or a list of points to total has at most 2^31 points, so that no total can overflow. A larger roof is refused, and a longer list panics.
- Masks are also refused if a side is negative or over 2^31, if there are no directions, or if they have over 2^48 bits in all. A roof with no points counts as one point there.
- Masks in bytes are refused if a padding bit is set, since their bits are then probably in the opposite order.
- A loaded roof has no index unless the caller asks for one.
- Saved files are trusted not to be forged, so there's no limit on what one may load as.

Keep-out points:
- A roof that isn't rectangular goes in a grid that covers it, with the points outside it marked as keep-out.
- A request to mark or clear points that isn't wholly on the grid is refused and changes nothing. Marking a marked point, or clearing a clear one, is allowed.
- Marks change no decoded mask, and count when roofs are compared.
- A refusal for a keep-out point names the first one: by y and then x for a panel, and in the list's order for a list. Being off the grid comes first, even if that point is later in the list.
- A roof with no marks saves the same bytes as before there were marks. One with marks takes a bit more for each point, and an older version of the package refuses it as a later version of the format.

Plans:
- A plan is refused at the first panel that's off the grid, covers a keep-out point, or shares a point with an earlier panel, tested in that order. Panels may touch.
- The refusal names the panel, and its first keep-out point or the earliest panel that it overlaps. Panels are numbered from 0, but from 1 in a refusal's words.

Proposals:
- A row's panels have the same y, and are all turned or all upright. At least the gap lies between neighbors in a row, and between one row's bottom and the next row's top. None is needed at edges or marks.
- No panel's yearly shading loss exceeds the limit's share of its yearly open-sky sunlight. Exactly the limit is allowed, and the loss includes what rounding took.
- Among plans with the most yearly sunlight, the one with the fewest panels is proposed, so a panel that gets no sunlight never is. Then the first panel that differs decides: smaller y, then smaller x, then upright.
- A side under 1, a negative count, a negative gap and a limit outside 0 to 10,000 are refused, tested in that order. A panel that's larger than the roof gives the empty plan.
- The count has no upper limit, though a large one can be costly.

Patches:
- A patch is refused if it isn't wholly on the grid, and then if its number of directions isn't the roof's. An empty patch is tested likewise, and otherwise changes nothing.
- A patched point gets the decoded mask that packing the patch by itself would give it. Every other point keeps its decoded mask exactly, so rounding never builds up.
- Marked points are patched like any others. A roof keeps its size and its table, and has an index afterwards just if it had one before.
- How a patched roof is stored depends only on its decoded masks. So a patch leaves no trace of an earlier one that it wholly covers, whatever was patched in between, and patched roofs with the same table, masks and marks are equal.
- A patched roof needn't equal one that was packed with an allowance and has the same decoded masks, since roofs are compared by how they're stored. Its first patch can make such a roof larger, even if no mask changes.
- A patch of 40 by 40 on a survey of 320 by 200 takes well under a second.
