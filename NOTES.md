# Notes

## Rules that must always hold
1. A direction that's blocked at a point is still blocked after packing, even one that no sunlight comes from. So sunlight is never overstated.
2. No point loses more sunlight than the allowance, in any month. This rule and the first are about each point's own mask, whatever order the points are in. For a patched point, they're about the mask and the allowance of its latest patch.
3. The monthly totals of a panel or a plan are exactly the sums from the decoded masks of the points under it.
4. A panel or a list of points that isn't wholly on the grid, or that covers a keep-out point, is refused, and never given a partial total. No accepted or proposed plan has such a panel, or two that overlap.
5. A saved roof loads as the same roof, with the same marks, and a damaged one is refused.
6. No plan that meets a proposal's rules gets more yearly sunlight than the one proposed.
7. Once a roof is patched, no total, plan or proposal answers from the masks that were replaced.
8. A patch changes no keep-out mark, and no decoded mask outside it, even in a direction that gives no sunlight. So rounding never builds up. A refused patch changes nothing at all.
9. However a roof was patched, it stays compact. After any patch that changes a mask, it takes at most one and a half times the memory and the saved size of its own decoded masks packed afresh at an allowance of 0, leaving aside its index and marks. This needn't hold if some direction gives no sunlight all year.

## Other rules
Packing:
- An allowance of 0 keeps every point's sunlight exact, but a direction that gives no sunlight in any month may still come back blocked.
- A share of a point's sunlight is rounded down to a whole unit.
- A roof has one table. Faces with different slopes get different sunlight, so each is packed by itself.
- The number of shared masks isn't a setting. The packer adds one where it expects that to save memory.
- A nearly open roof, whose packing time README.md bounds, is one with a few vents, or with shadows on up to a tenth of its points.

Totals and keep-out points:
- A roof may have no points, and a panel may be empty. An empty panel covers nothing and its totals are 0, but it still has to be on the grid, in a plan too.
- A point that's listed twice in `points_total` counts twice.
- A roof that isn't rectangular goes in a grid that covers it, with the points outside it marked as keep-out.
- The keep-out point that a refusal names is the first by y and then x for a panel, and the first in the list for a list.
- A version of the package from before there were marks refuses a saved roof that has any, as a later version of the format.

Plans:
- Each of a plan's panels is tested for being off the grid, then for covering a keep-out point, and then for sharing a point with an earlier panel. Panels may touch.
- Panels are numbered from 0, but from 1 in a refusal's words.

Proposals:
- A row's panels have the same y, and are all turned or all upright. At least the gap lies between neighbors in a row, and between one row's bottom and the next row's top. None is needed at edges or marks.
- No panel's yearly shading loss exceeds the limit's share of its yearly open-sky sunlight. Exactly the limit is allowed.
- A panel that gets no sunlight is never proposed. Among plans with the same sunlight and number of panels, the first panel that differs decides: smaller y, then smaller x, then upright.
- The rules are tested in this order: the sides, the count, the gap and the shade limit. A panel that's larger than the roof gives the empty plan.

Patches:
- How a patched roof is stored depends only on its decoded masks. So a patch leaves no trace of an earlier one that it wholly covers, whatever was patched in between, and patched roofs with the same table, masks and marks are equal.
- A patched roof needn't equal one that was packed with an allowance and has the same decoded masks, since roofs are compared by how they're stored. Its first patch can make such a roof larger, even if no mask changes.
