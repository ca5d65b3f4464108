// Why the plan with the highest score has the most sunlight, and can be built.

part of roof

// Whether the site has each place that the rules allow, with its score.
spec fn Roof.is_scored_by(self, site: Site, rules: ProposalRules) -> Bool {
  site.gap <= rules.gap and every panel: Panel {
    if @allows(rules, panel) {
      site.has_place(panel) and site.score(panel) == @yearly_light(panel) * light_weight - 1
    }
  }
}

proof fn like_roofs_have_the_same_light(roof: Roof, other: Roof, panel: Panel) {
  require roof.is_like(other), roof.has_panel(panel)
  claim every month in 0..months {
    roof.panel_light(panel, month) == other.panel_light(panel, month)
  } by {
    prove every y in panel.y..panel.y + panel.height {
      range_list(panel.x, panel.x + panel.width).sum(x => roof.light(y * roof.width + x, month))
        == range_list(panel.x, panel.x + panel.width)
          .sum(x => other.light(y * roof.width + x, month))
    } by {
      prove every x in panel.x..panel.x + panel.width {
        0 <= y * roof.width + x < roof.width * roof.height
          and roof.light(y * roof.width + x, month) == other.light(y * roof.width + x, month)
      }
    }
  }
}

proof fn like_roofs_score_alike(roof: Roof, other: Roof, site: Site, rules: ProposalRules) {
  require other.is_like(roof), other.is_scored_by(site, rules)
  claim roof.is_scored_by(site, rules)

  prove every panel: Panel {
    if roof.has_panel(panel) { roof.yearly_light(panel) == other.yearly_light(panel) }
  } by {
    like_roofs_have_the_same_light(other, roof, panel)
  }
}

proof fn rows_are_accepted(roof: Roof, rules: ProposalRules, plan: [Panel]) {
  require rules.make_sense(), roof.meets(rules, plan)
  claim roof.accepts(plan)
}

// Each panel begins at a later point than the one before, so there are no more panels than points.
proof fn panels_are_few(roof: Roof, rules: ProposalRules, plan: [Panel], i: Int) {
  require rules.make_sense(), roof.meets(rules, plan), 0 <= i < plan.size
  decreases i
  claim i <= plan[i].y * roof.width + plan[i].x < max_points

  if i > 0 { panels_are_few(roof, rules, plan, i - 1) }
}

proof fn score_is_light_less_count(roof: Roof, rules: ProposalRules, site: Site, plan: [Panel]) {
  require roof.is_scored_by(site, rules), every panel in plan { roof.allows(rules, panel) }
  decreases plan.size
  claim site.plan_score(plan) == roof.yearly_plan_light(plan) * light_weight - plan.size

  if plan.size > 0 {
    score_is_light_less_count(roof, rules, site, plan[..plan.size - 1])
  }
}

proof fn site_has_plan(roof: Roof, rules: ProposalRules, site: Site, plan: [Panel]) {
  require rules.make_sense(), roof.is_scored_by(site, rules), roof.meets(rules, plan)
  claim site.has_plan(plan) and plan.size <= max_points
  claim site.plan_score(plan) == roof.yearly_plan_light(plan) * light_weight - plan.size

  score_is_light_less_count(roof, rules, site, plan)
  if plan.size > 0 { panels_are_few(roof, rules, plan, plan.size - 1) }
}
