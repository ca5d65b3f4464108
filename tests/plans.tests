import random
import shademask { BadPlan, Layout, Panel, Point, Roof, pack }
import ./drawing { drawn }
import ./model { Recipe }
import ./places { at, panel, points_under }
import ./plain_sums { plain_total }

fn chimney_roof() -> Roof {
  var roof = drawn("5 9 9 5 / 1 2 3 4")
  roof.mark_points([at(3, 1)])
  roof
}

// Returns why both calls refuse a plan, if they do.
fn refusal(roof: Roof, plan: [Panel]) -> BadPlan? {
  _ = roof.plan_total(plan) catch first {
    _ = roof.plan_shading_loss(plan) catch second {
      expect second == first
      return first
    }

    panic("only the total was refused")
  }

  none
}

test "a plan's totals and losses are the sums of its panels'" {
  plan = [panel(0, 0, 2, 1), panel(2, 0, 2, 1), panel(0, 1, 3, 1), panel(1, 0, 0, 2)]
  expect chimney_roof().plan_total(plan) == [34; 12]
  expect chimney_roof().plan_shading_loss(plan) == [71; 12]
  expect chimney_roof().plan_total([]) == [0; 12]
    and chimney_roof().plan_shading_loss([]) == [0; 12]
}

test "a plan needn't be in rows" {
  expect drawn("15 0 / 15 15 / 0 15").plan_total([panel(0, 0, 1, 2), panel(1, 1, 1, 2)]) == [60; 12]
}

test "a plan is refused at its first bad panel" {
  roof = chimney_roof()
  expect refusal(roof, [panel(0, 0, 2, 1), panel(2, 0, 2, 1), panel(1, 0, 2, 2), panel(9, 9, 1, 1)])
    == BadPlan { panel: 2, fault: :overlaps(0) }
  expect refusal(roof, [panel(2, 0, 2, 1), panel(3, 0, 1, 2)])
    == BadPlan { panel: 1, fault: :on_keep_out(at(3, 1)) }
  expect refusal(roof, [panel(2, 0, 2, 1), panel(3, 0, 2, 2)])
    == BadPlan { panel: 1, fault: :off_roof }
  expect refusal(roof, [panel(5, 0, 0, 0)]) == BadPlan { panel: 0, fault: :off_roof }
}

test "an overlap names the earliest panel, and not an empty one or the one at the first point" {
  plan = [panel(1, 0, 0, 2), panel(1, 1, 1, 1), panel(0, 0, 1, 1), panel(0, 0, 2, 2)]
  expect refusal(chimney_roof(), plan) == BadPlan { panel: 3, fault: :overlaps(1) }
}

test "a point may be listed twice for a total, but not covered twice by a plan" {
  var roof = drawn("5 9 9 5")
  if each(false, true) { roof.add_index() }
  points = [at(1, 0), at(0, 0), at(1, 0)]
  expect roof.points_total(points) == [23; 12]
  expect refusal(roof, points.map(point => panel(point.x, point.y, 1, 1))) is some(bad)
    and "{bad}" == "panel 3 of the plan overlaps panel 1"
}

fn plain_refusal(roof: Roof, marks: [Point], plan: [Panel]) -> BadPlan? {
  for number, area in plan {
    if min(min(area.x, area.y), min(area.width, area.height)) < 0
        or area.x + area.width > roof.width
        or area.y + area.height > roof.height {
      return BadPlan { panel: number, fault: :off_roof }
    }

    points = points_under(area)
    if points.first_where(point => marks.has(point)) is some(point) {
      return BadPlan { panel: number, fault: :on_keep_out(point) }
    }

    for earlier in 0..number {
      if points_under(plan[earlier]).any(point => points.has(point)) {
        return BadPlan { panel: number, fault: :overlaps(earlier) }
      }
    }
  }

  none
}

// Most of the panels that are refused are then dropped, so that plans get long.
test "plans agree with a plain model" (recipe: Recipe, layout: Layout) {
  var roof = pack(recipe.masks(), recipe.sun(), :basis_points(100)), rng = random.new(recipe.seed)
  if layout is :indexed { roof.add_index() }
  marks = points_under(panel(0, 0, roof.width, roof.height)).filter(_ => rng.chance(0.05))
  roof.mark_points(marks)
  var plan = List<Panel>()
  for _ in 0..30 {
    (x, y) = (rng.between(-1, roof.width), rng.between(-1, roof.height))
    plan.push(panel(x, y, rng.between(-1, 4), rng.between(0, 3)))
    expect refusal(roof, plan) == plain_refusal(roof, marks, plan)
    if plain_refusal(roof, marks, plan) is some(bad) and rng.chance(0.8) {
      plan.truncate(bad.panel)
    }
  }

  if plain_refusal(roof, marks, plan) is some(bad) { plan.truncate(bad.panel) }
  totals = plan.map(area => plain_total(roof.decode(), recipe.rows(), area))
  losses = plan.map(area => roof.panel_shading_loss(area))
  for month in 0..12 {
    expect roof.plan_total(plan)[month] == totals.sum(total => total[month])
    expect roof.plan_shading_loss(plan)[month] == losses.sum(loss => loss[month])
  }
}
