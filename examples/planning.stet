// Goes on from basic.stet. It saves and loads the roof, marks it, asks for a plan and patches it.

import shademask { Panel, Point, ProposalRules, Roof, SkyMasks, SunTable, pack }

fn main() {
  // A row for each direction of the sky, with its sunlight in each month.
  sun = SunTable.new([[500; 12], [300; 12], [195; 12], [5; 12]])

  // 40 by 30 points. A chimney hides direction 1 from a few, and a hill hides 3 from half.
  masks = SkyMasks.new(40, 30, 4, (x, y, direction) => match direction {
    1 => not (x == 10 and 5 <= y < 9)
    3 => x < 20
    else => true
  })

  // No point may lose more than 1% of its sunlight in any month.
  saved = pack(masks, sun, :basis_points(100)).to_bytes()

  var roof = Roof.from_bytes(saved)
  panel = Panel { x: 8, y: 0, width: 10, height: 17 }
  Console.print("January: {roof.panel_total(panel)[0]}")      // January: 167950
  Console.print("Lost: {roof.panel_shading_loss(panel)[0]}")  // Lost: 2050

  // Keep panels off the chimney, and ask for the best four.
  roof.mark_rectangle(Panel { x: 10, y: 9, width: 2, height: 2 })
  plan = roof.propose(ProposalRules { width: 10, height: 17, max_panels: 4, may_turn: true })
  Console.print("{plan.size} panels: {roof.plan_total(plan)[0]}")  // 4 panels: 676600

  // A vent that the survey missed hides direction 2 from 3 by 2 points, the first at (12, 3).
  vent = SkyMasks.new(3, 2, 4, (_, _, direction) => direction != 2)
  roof.patch(vent, 12, 3, :basis_points(100))
  Console.print("Now: {roof.points_total([Point { x: 12, y: 3 }])[0]}")  // Now: 805
}
