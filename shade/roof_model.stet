// What a packed roof's lists mean, in the terms that its claims use. None of this is compiled.

part of roof

// A point's decoded mask. Points are numbered row by row.
pub spec fn Roof.mask(self, point: Int) -> [Bool] { @code().mask(point) }

// The sunlight through that mask in a month.
pub spec fn Roof.light(self, point: Int, month: Int) -> Int { @code().light(point, month) }

// The sum of that over the points under a panel.
pub spec fn Roof.panel_light(self, panel: Panel, month: Int) -> Int {
  range_list(panel.y, panel.y + panel.height).sum(y => {
    range_list(panel.x, panel.x + panel.width).sum(x => @light(y * @width + x, month))
  })
}

// The same, over a list of points.
pub spec fn Roof.points_light(self, points: [Point], month: Int) -> Int {
  points.sum(point => @light(point.y * @width + point.x, month))
}

pub spec fn Roof.has_panel(self, panel: Panel) -> Bool {
  panel.x >= 0
    and panel.width >= 0
    and panel.x + panel.width <= @width
    and panel.y >= 0
    and panel.height >= 0
    and panel.y + panel.height <= @height
}

pub spec fn Roof.is_keep_out(self, x: Int, y: Int) -> Bool { @marks.has(x, y) }

pub spec fn Roof.has_no_marks(self) -> Bool {
  every y in 0..@height {
    every x in 0..@width { not @is_keep_out(x, y) }
  }
}

pub spec fn Roof.has_no_index(self) -> Bool { @index is none }

// Whether a panel is on the grid, and covers no keep-out point.
pub spec fn Roof.has_room_for(self, panel: Panel) -> Bool {
  @has_panel(panel) and @marks.has_none_under(panel)
}

pub spec fn Roof.has_point(self, x: Int, y: Int) -> Bool { 0 <= x < @width and 0 <= y < @height }

pub spec fn Roof.has_points(self, points: [Point]) -> Bool {
  every point in points { @has_point(point.x, point.y) }
}

pub spec fn Roof.accepts(self, plan: [Panel]) -> Bool {
  every i, panel in plan {
    @has_room_for(panel) and every earlier in 0..i { not plan[earlier].shares_a_point(panel) }
  }
}

// Whether a plan is fine up to a panel, and this is the first thing that's wrong with that one.
pub spec fn Roof.is_first_fault(self, plan: [Panel], number: Int, fault: PanelFault) -> Bool {
  panel = plan.get(number) else return false
  @accepts(plan[..number]) and match fault {
    :off_roof => not @has_panel(panel)
    :on_keep_out(point) => @has_panel(panel) and @marks.is_first_under(panel, point)
    :overlaps(earlier) => @has_room_for(panel)
      and earlier < number
      and plan[earlier].shares_a_point(panel)
      and every i in 0..earlier { not plan[i].shares_a_point(panel) }
  }
}

pub spec fn Roof.plan_light(self, plan: [Panel], month: Int) -> Int {
  plan.sum(panel => @panel_light(panel, month))
}

pub spec fn Roof.yearly_light(self, panel: Panel) -> Int {
  opaque
  range_list(0, months).sum(month => @panel_light(panel, month))
}

pub spec fn Roof.yearly_plan_light(self, plan: [Panel]) -> Int {
  plan.sum(panel => @yearly_light(panel))
}

// Whether a panel's yearly shading loss is at most this many basis points of the open sky's
// sunlight.
pub spec fn Roof.is_within_limit(self, panel: Panel, shade_limit: Int) -> Bool {
  open_sky = panel.width * panel.height * @sun.open_sky.sum()
  (open_sky - @yearly_light(panel)) * 10_000 <= open_sky * shade_limit
}

pub spec fn ProposalRules.make_sense(self) -> Bool {
  @width >= 1 and @height >= 1 and @max_panels >= 0 and @gap >= 0 and 0 <= @shade_limit <= 10_000
}

// Whether the rules allow a panel by itself.
pub spec fn Roof.allows(self, rules: ProposalRules, panel: Panel) -> Bool {
  is_upright = panel.width == rules.width and panel.height == rules.height
  is_turned = panel.width == rules.height and panel.height == rules.width
  (is_upright or (is_turned and rules.may_turn))
    and @has_room_for(panel)
    and @is_within_limit(panel, rules.shade_limit)
}

// Whether a plan meets a proposal's rules, and is listed by y and then by x.
pub spec fn Roof.meets(self, rules: ProposalRules, plan: [Panel]) -> Bool {
  plan.size <= rules.max_panels
    and is_in_rows(plan, rules.gap)
    and every panel in plan { @allows(rules, panel) }
}

// Whether another plan has more yearly sunlight than this one, or as much with fewer panels.
pub spec fn Roof.is_beaten(self, plan: [Panel], other: [Panel]) -> Bool {
  (light, other_light) = (@yearly_plan_light(plan), @yearly_plan_light(other))
  other_light > light or (other_light == light and other.size < plan.size)
}

// Whether two roofs have the same masks and marks, and so give the same answers.
pub spec fn Roof.is_like(self, other: Roof) -> Bool {
  @has_masks_of(other) and @marks == other.marks
}

// Whether two roofs have the same size, table and decoded masks.
pub spec fn Roof.has_masks_of(self, other: Roof) -> Bool {
  (@width, @height) == (other.width, other.height)
    and @sun == other.sun
    and every point in 0..@width * @height { @mask(point) == other.mask(point) }
}

// Whether two roofs have the same size, table and marks, and the same decoded masks outside an
// area.
pub spec fn Roof.differs_only_in(self, other: Roof, area: Panel) -> Bool {
  (@width, @height) == (other.width, other.height)
    and @sun == other.sun
    and @marks == other.marks
    and every y in 0..@height {
      every x in 0..@width {
        area.covers(x, y) or @mask(y * @width + x) == other.mask(y * @width + x)
      }
    }
}

// Whether a roof has a patch's decoded masks in an area, and those of `before` everywhere else.
pub spec fn Roof.is_spliced(self, before: Roof, patch: Roof, area: Panel) -> Bool {
  every y in 0..@height {
    every x in 0..@width { @is_spliced_at(before, patch, area, x, y) }
  }
}

pub spec fn Roof.is_spliced_at(
  self,
  before: Roof,
  patch: Roof,
  area: Panel,
  x: Int,
  y: Int,
) -> Bool {
  @mask(y * @width + x)
    == if area.covers(x, y) {
      patch.mask((y - area.y) * area.width + (x - area.x))
    } else {
      before.mask(y * @width + x)
    }
}

// A roof without its shape or its index.
spec data Code {
  sun: SunTable,
  shared: List<u64>,
  shared_light: List<MonthlyLight>,
  choices: PackedNumbers,
  starts: PackedNumbers,
  corrections: PackedNumbers,
}

spec fn Roof.code(self) -> Code {
  Code {
    sun: @sun,
    shared: @shared,
    shared_light: @shared_light,
    choices: @choices,
    starts: @starts,
    corrections: @corrections,
  }
}

spec fn Code.mask(self, point: Int) -> [Bool] {
  opaque

  claim result.size == @sun.rows.size

  with_flips(@chosen_mask(point), @corrections_of(point))
}

spec fn Code.light(self, point: Int, month: Int) -> Int { @sun.light(@mask(point), month) }

// What an index is built from.
spec fn Code.grid(self, width: Int, height: Int) -> Grid {
  opaque

  claim result.width == width and result.height == height and result.open_sky == @sun.open_sky

  lights = range_list(0, height).map(y => {
    range_list(0, width).map(x => range_list(0, months).map(month => @light(y * width + x, month)))
  })

  Grid { width, height, open_sky: @sun.open_sky, lights }
}

spec fn Code.chosen_mask(self, point: Int) -> [Bool] {
  shared_mask(@shared, @sun.rows.size, @choices.number(point))
}

spec fn Code.corrections_of(self, point: Int) -> [Int] {
  @corrections.numbers(@starts.number(point), @starts.number(point + 1))
}

// Each shared mask begins on a new word.
spec fn shared_mask(shared: [u64], directions: Int, number: Int) -> [Bool] {
  opaque

  claim result.size == max(directions, 0)

  words = (directions + 63) / 64
  range_list(0, directions).map(direction => is_set(shared, 64 * (number * words) + direction))
}

spec fn with_flips(mask: [Bool], corrections: [Int]) -> [Bool] {
  claim result.size == mask.size

  last = corrections.last() else return mask
  before = with_flips(mask, corrections[..corrections.size - 1])
  if 0 <= last / 2 < mask.size {
    before.with_item_at(last / 2, not before[last / 2])
  } else {
    before
  }
}

// Totals can only be read without decoding if the stored sunlight is right, and each correction
// says truly whether it blocks or opens.
spec fn Code.is_valid(self) -> Bool {
  opaque
  (every number, light in @shared_light {
    @sun.is_light(light, shared_mask(@shared, @sun.rows.size, number))
  })
    and every point in 0..@choices.size {
      @choices.number(point) < @shared_light.size
        and @starts.number(point) <= @starts.number(point + 1)
        and are_corrections_of(@chosen_mask(point), @corrections_of(point))
    }
}

// They're for directions of the sky in rising order, and are odd just where the mask is open.
spec fn are_corrections_of(mask: [Bool], corrections: [Int]) -> Bool {
  opaque
  every i, correction in corrections {
    0 <= correction < 2 * mask.size
      and mask[correction / 2] == (correction % 2 == 1)
      and (i == 0 or corrections[i - 1] / 2 < correction / 2)
  }
}
