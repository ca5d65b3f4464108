// Proposes the rows of panels that get the most sunlight. This gives each place a score, has
// rows.stet find the best plan for those, and audits what it finds.

part of roof

pub data ProposalRules {
  // The size of an upright panel, in points.
  width: Int,
  height: Int,
  max_panels: Int,

  // The least space between neighbors in a row, and between one row and the next, in points.
  gap: Int = 0,

  // Whether a row's panels may have their width and height swapped.
  may_turn: Bool = false,

  // The most of its yearly open-sky sunlight that a panel may lose to shade, in basis points.
  shade_limit: Int = 10_000,
}

pub type RulesError = side_too_short | negative_count | negative_gap | limit_out_of_range

RulesError is Shown {
  fn text(self) -> Text {
    match self {
      :side_too_short => "a panel's width and height have to be at least 1"
      :negative_count => "the most panels wanted can't be negative"
      :negative_gap => "the gap can't be negative"
      :limit_out_of_range => "the shade limit has to be from 0 to 10,000 basis points"
    }
  }
}

// A panel scores this for each unit of sunlight, less 1 for itself. No plan has this many panels,
// so the highest score has the most sunlight, and then the fewest panels.
const light_weight = 1 << 32

// Returns the plan in rows that gets the most sunlight in a year, listed by y and then by x. Among
// equals it has the fewest panels, and then the first panel that differs is at a smaller y, or at a
// smaller x, or upright.
pub fn Roof.propose(self, rules: ProposalRules) -> List<Panel> fails RulesError {
  claim succeeds == rules.make_sense()
  claim if succeeds { @meets(rules, result) and @accepts(result) }
  claim if succeeds {
    every other: List<Panel> {
      if @meets(rules, other) { not @is_beaten(result, other) }
    }
  }

  if rules.width < 1 or rules.height < 1 { fail :side_too_short }
  if rules.max_panels < 0 { fail :negative_count }
  if rules.gap < 0 { fail :negative_gap }
  if not (0 <= rules.shade_limit <= 10_000) { fail :limit_out_of_range }

  site = @site(rules)
  best = site.best_plan(rules.max_panels)
  if not @passes_audit(rules, best) { panic("a proposal meets its rules, and has the best score") }
  proof rows_are_accepted(self, rules, best.panels)
  prove every other: List<Panel> {
    if @meets(rules, other) { not @is_beaten(best.panels, other) }
  } by {
    site_has_plan(self, rules, site, other)
  }

  best.panels
}

// Every place is totaled, so it pays to give a compact roof an index while that's done.
fn Roof.site(self, rules: ProposalRules) -> Site {
  proved require rules.make_sense()
  claim @is_scored_by(result, rules)

  if @index is not none { return @score_places(rules) }
  var indexed = copy self
  indexed.add_index()
  site = indexed.score_places(rules)
  proof like_roofs_score_alike(self, indexed, site, rules)
  site
}

// A side or a gap that's longer than the roof rules out the same places however long it is.
fn Roof.score_places(self, rules: ProposalRules) -> Site {
  proved require rules.make_sense()
  claim @is_scored_by(result, rules)

  longest = max(@width, @height) + 1
  (width, height) = (min(rules.width, longest), min(rules.height, longest))
  upright = Shape { width, height, scores: @scores(width, height, rules.shade_limit) }
  var turned = Shape { width: height, height: width, scores: [] }
  if rules.may_turn and width != height {
    turned.scores = @scores(height, width, rules.shade_limit)
  }

  Site { shapes: [upright, turned], gap: min(rules.gap, longest) }
}

// Scores each place on the grid for a panel of this size, by y and then by x.
fn Roof.scores(self, width: Size, height: Size, shade_limit: BasisPoints) -> List<List<Score>> {
  claim every panel: Panel {
    if panel.width == width
        and panel.height == height
        and @has_room_for(panel)
        and @is_within_limit(panel, shade_limit) {
      panel.y < result.size
        and panel.x < result[panel.y].size
        and result[panel.y][panel.x] == @yearly_light(panel) * light_weight - 1
    }
  }

  if width > @width or height > @height { return [] }
  parallel.filled_by(@height - height + 1, y => {
    List.filled_by(@width - width + 1, x => @score(Panel { x, y, width, height }, shade_limit))
  })
}

// The score is negative if the panel can't go there, or gets no sunlight.
fn Roof.score(self, panel: Panel, shade_limit: BasisPoints) -> Score {
  claim result
    == if @has_room_for(panel) and @is_within_limit(panel, shade_limit) {
      @yearly_light(panel) * light_weight - 1
    } else {
      -1
    }

  totals = @panel_total(panel) catch _ { return -1 }

  // A month's total fits in an Int, but a year's may not.
  light = totals.sum(total => i128(total))
  open_sky = i128(panel.width * panel.height) * @sun.open_sky.sum(month => Int(month))
  if (open_sky - light) * 10_000 > open_sky * shade_limit { return -1 }
  light * light_weight - 1
}

// Whether a plan meets the rules, and really has the score that the search gave for it.
fn Roof.passes_audit(self, rules: ProposalRules, plan: ScoredPlan) -> Bool {
  proved require rules.make_sense()
  claim if result {
    @meets(rules, plan.panels)
      and plan.score == @yearly_plan_light(plan.panels) * light_weight - plan.panels.size
  }

  var sum: Score = 0
  for i, panel in plan.panels {
    invariant sum == @yearly_plan_light(plan.panels[..i]) * light_weight - i

    size = (panel.width, panel.height)
    is_turned = rules.may_turn and size == (rules.height, rules.width)
    score = @score(panel, rules.shade_limit)
    if score < 0 or not (size == (rules.width, rules.height) or is_turned) { return false }
    if i > 0 and not may_follow(plan.panels[i - 1], panel, rules.gap) { return false }
    sum += score
  }

  sum == plan.score and plan.panels.size <= rules.max_panels
}

fn may_follow(last: Panel, next: Panel, gap: Int) -> Bool {
  is_beside = (next.y, next.width, next.height) == (last.y, last.width, last.height)
  (is_beside and next.x - (last.x + last.width) >= gap) or next.y - (last.y + last.height) >= gap
}
