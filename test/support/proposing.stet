// The proposals that one script checks and another times.

import shademask { Panel, ProposalRules, Roof, pack }
import /examples/sample_roof { Sky }

pub const forty_panels = ProposalRules { width: 20, height: 34, max_panels: 40, may_turn: true }
pub const a_billion_tiles = ProposalRules { width: 1, height: 1, max_panels: 1_000_000_000 }

// The sample roof of 320 by 200 points, with its chimney and a walkway marked.
pub fn marked_roof() -> Roof {
  sky = Sky.new(2)
  var roof = pack(sky.survey(20), sky.sun_table(), :basis_points(100))
  roof.mark_rectangle(Panel { x: 110, y: 120, width: 16, height: 12 })
  roof.mark_rectangle(Panel { x: 0, y: 195, width: 320, height: 5 })
  roof
}
