// Proposes panels for a surveyed roof of 320 by 200 points, in a built program.

import shademask { Layout, Panel, ProposalRules, Roof, pack }
import /examples/sample_roof { Sky }
import /test/support/checks { ensure }

const forty = ProposalRules { width: 20, height: 34, max_panels: 40, may_turn: true }

fn main() {
  sky = Sky.new(2)
  var packed = pack(sky.survey(20), sky.sun_table(), :basis_points(100))
  packed.mark_rectangle(Panel { x: 110, y: 120, width: 16, height: 12 })
  packed.mark_rectangle(Panel { x: 0, y: 195, width: 320, height: 5 })

  plans = Layout.all.map(layout => {
    roof = Roof.from_bytes(packed.to_bytes(), layout)
    start = Clock.monotonic()
    plan = roof.propose(forty)
    ensure(Clock.monotonic() - start < 1s, "forty panels take under a second, {layout.name}")
    plan
  })

  ensure(plans[0].size == 40, "there's room for forty panels")
  ensure(plans[0] == plans[1], "an index doesn't change a proposal")

  // A count that there's no room for costs nothing.
  start = Clock.monotonic()
  tiles = packed.propose(ProposalRules { width: 1, height: 1, max_panels: 1_000_000_000 })
  ensure(Clock.monotonic() - start < 1s, "a billion panels take under a second")
  ensure(yearly_light(packed, tiles) == point_lights(packed).sum(), "they get all the sunlight")

  // Panels of one point never get in each other's way, so the best are the brightest points.
  best = packed.propose(ProposalRules { width: 1, height: 1, max_panels: 2000 })
  brightest = point_lights(packed).sorted().last_items(2000).sum()
  ensure(yearly_light(packed, best) == brightest, "2,000 panels get the brightest points")
}

fn yearly_light(roof: Roof, plan: [Panel]) -> Int { roof.plan_total(plan).sum() }

// Returns the yearly sunlight at each point that isn't marked.
fn point_lights(roof: Roof) -> List<Int> {
  var lights = List<Int>()
  for y in 0..roof.height {
    for x in 0..roof.width {
      if not roof.is_marked(x, y) {
        lights.push(roof.panel_total(Panel { x, y, width: 1, height: 1 }).sum())
      }
    }
  }

  lights
}
