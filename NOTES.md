# Notes

## Open questions about the spec
- **What is the allowance measured in?** SPEC.md doesn't say. The caller chooses either a fixed amount for each month, or a share of each point's own sunlight in that month.
- **What is a panel?** It's taken to be a rectangle on a grid of roof points. A panel of another shape, or at an angle, is given as the list of points under it.
- **Is there one table for the whole roof?** Yes. Roof faces with different slopes get different sunlight, so each face is packed by itself.

## Rules that must always hold
1. A direction that's blocked at a point is still blocked after packing, even one that no sunlight comes from. So sunlight is never overstated.
2. No point loses more sunlight than the allowance, in any month.
3. A panel's monthly totals are exactly the sums from the decoded masks of the points under it.
4. A panel that isn't wholly on the roof is refused, and never given a partial total.
5. A saved roof loads as the same roof, and a damaged one is refused.

## Other rules
- Sunlight is in whole numbers, so that totals are exact.
