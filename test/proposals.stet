// Proposes panels for a surveyed roof of 320 by 200 points, in a built program.

import shademask { Layout, Panel, ProposalRules, Roof }
import /test/support/checks { ensure }
import /test/support/proposing { a_billion_tiles, forty_panels, marked_roof }

fn main() {
  packed = marked_roof()
  plans = Layout.all.map(layout => Roof.from_bytes(packed.to_bytes(), layout).propose(forty_panels))
  ensure(plans[0].size == 40, "there's room for forty panels")
  ensure(plans[0] == plans[1], "an index doesn't change a proposal")

  tiles = packed.propose(a_billion_tiles)
  ensure(yearly_light(packed, tiles) == point_lights(packed).sum(), "tiles get all the sunlight")

  // Panels of one point never get in each other's way, so the best are the brightest points.
  best = packed.propose(ProposalRules { width: 1, height: 1, max_panels: 2000 })
  brightest = point_lights(packed).sorted().last_items(2000).sum()
  ensure(yearly_light(packed, best) == brightest, "2,000 panels get the brightest points")
}

fn yearly_light(roof: Roof, plan: [Panel]) -> Int { roof.plan_total(plan).sum() }

// Returns the yearly sunlight at each point that isn't marked.
fn point_lights(roof: Roof) -> List<Int> {
  var lights = List<Int>()
  for y in 0..roof.height {
    for x in 0..roof.width {
      if not roof.is_marked(x, y) {
        lights.push(roof.panel_total(Panel { x, y, width: 1, height: 1 }).sum())
      }
    }
  }

  lights
}
