// Proposals, by trying every plan. This shares no code with the package's search.

import random
import shademask { Layout, Panel, ProposalRules, Roof, SkyMasks, SunTable, pack }
import ./places { at }
import ./plain_sums { plain_total }

data Place { panel: Panel, is_turned: Bool, light: Int }

fn plain_proposal(roof: Roof, rules: ProposalRules) -> List<Panel> {
  best_after([], places(roof, rules), rules).map(place => place.panel)
}

// Returns where one panel could go by itself, by y and then by x.
fn places(roof: Roof, rules: ProposalRules) -> List<Place> {
  var found = List<Place>()
  masks = roof.decode()
  open_sky = rules.width * rules.height * roof.sun.rows.sum(row => row.sum(light => Int(light)))
  for y in 0..roof.height {
    for x in 0..roof.width {
      for is_turned in [false, true] {
        (width, height) = if is_turned {
          (rules.height, rules.width)
        } else {
          (rules.width, rules.height)
        }

        if (is_turned and not rules.may_turn)
            or x + width > roof.width
            or y + height > roof.height {
          continue
        }

        if any i in 0..width * height { roof.is_marked(x + i % width, y + i / width) } { continue }
        panel = Panel { x, y, width, height }
        light = plain_total(masks, roof.sun.rows, panel).sum()
        if (open_sky - light) * 10_000 <= rules.shade_limit * open_sky {
          found.push(Place { panel, is_turned, light })
        }
      }
    }
  }

  found
}

// Returns the best of the plans that add some of the `later` places to this one.
fn best_after(plan: [Place], later: [Place], rules: ProposalRules) -> List<Place> {
  var best = copy plan
  if plan.size == rules.max_panels { return best }
  for i, place in later {
    if plan.all(earlier => are_apart(earlier, place, rules.gap)) {
      other = best_after(plan + [place], later[i + 1..], rules)
      if rank(other) < rank(best) { best = other }
    }
  }

  best
}

fn are_apart(earlier: Place, later: Place, gap: Int) -> Bool {
  (a, b) = (earlier.panel, later.panel)
  if a.y != b.y { return a.y + a.height + gap <= b.y }
  earlier.is_turned == later.is_turned and a.x + a.width + gap <= b.x
}

fn rank(plan: [Place]) -> (Int, Int, List<(Int, Int, Bool)>) {
  order = plan.map(place => (place.panel.y, place.panel.x, place.is_turned))
  (-plan.sum(place => place.light), plan.size, order)
}

// Each direction gives 0 or 1 in a few months, so there are many ties.
fn any_roof(edit rng: random.Rng, width: Int, height: Int) -> Roof {
  var rows = List.filled(rng.between(1, 3), [u32(0); 12])
  for edit row in rows {
    for _ in 0..2 { row[rng.below(12)] = 1 }
  }

  (openness, crowding) = ([0.3, 0.7, 0.9, 1.0][rng.below(4)], [0.0, 0.0, 0.15][rng.below(3)])
  masks = SkyMasks.new(width, height, rows.size, (_, _, _) => rng.chance(openness))
  var roof = pack(masks, SunTable.new(rows), :basis_points(0))
  for i in 0..width * height {
    if rng.chance(crowding) { roof.mark_points([at(i % width, i / width)]) }
  }

  roof
}

test "a proposal is the best of all plans" (seed: u32, layout: Layout) {
  var rng = random.new(seed)
  for _ in 0..10 {
    rules = ProposalRules {
      width: rng.between(1, 3),
      height: rng.between(1, 3),
      max_panels: [0, 1, 2, 3, 3, 4, 5, 99][rng.below(8)],
      gap: [0, 0, 1, 2][rng.below(4)],
      may_turn: rng.chance(0.6),
      shade_limit: [0, 2500, 5000, 10_000, 10_000][rng.below(5)],
    }

    // Small panels have the most plans, so they get the smallest roofs.
    most_points = min(9 * (rules.width + rules.gap) * (rules.height + rules.gap), 36)
    width = rng.between(1, 7)
    var roof = any_roof(edit rng, width, min(rng.between(1, 7), most_points / width))
    if layout is :indexed { roof.add_index() }
    expect roof.propose(rules) == plain_proposal(roof, rules)
  }
}
