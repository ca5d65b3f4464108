// A plan is a list of panels that can all be on the roof at once.

part of roof

// What's wrong with a plan's first bad panel. Panels are numbered from 0.
pub data BadPlan { panel: Size, fault: PanelFault }

// These are tested in order. `overlaps` has the earliest panel that it shares a point with.
pub type PanelFault = off_roof | on_keep_out(Point) | overlaps(Size)

BadPlan is Shown {
  fn text(self) -> Text {
    "panel {@panel + 1} of the plan " + match @fault {
      :off_roof => "isn't wholly on the roof"
      :on_keep_out(point) => "covers the keep-out point ({point.x}, {point.y})"
      :overlaps(earlier) => "overlaps panel {earlier + 1}"
    }
  }
}

// Returns the sunlight that reaches a plan's panels.
pub fn Roof.plan_total(self, plan: [Panel]) -> MonthlyTotals fails BadPlan {
  claim succeeds == @accepts(plan)
  claim if fails BadPlan { panel, fault } { @is_first_fault(plan, panel, fault) }
  claim if succeeds {
    every month in 0..months { result[month] == @plan_light(plan, month) }
  }

  var totals = [0; months], covered = PointSet.new(@width, @height)
  for number, panel in plan {
    // The earlier panels are fine, and `covered` has every point under them.
    invariant @accepts(plan[..number]) and is_covered_by(covered, plan[..number])

    more = @panel_total(panel) catch refusal {
      fault: PanelFault = match refusal {
        OffRoof(_) => :off_roof
        OnKeepOut(mark) => :on_keep_out(mark.point)
      }

      fail BadPlan { panel: number, fault }
    }

    if covered.first_under(panel) is not none {
      earlier = plan[..number].find_where(other => other.overlaps(panel))
        else panic("an earlier panel covered that point")
      fail BadPlan { panel: number, fault: :overlaps(earlier) }
    }

    proof uncovered_panel_is_apart(covered, plan[..number], panel)

    // No point is counted twice, so these are at most the whole roof's totals.
    for month, total in more { totals[month] += total }
    covered.put(panel, true)
  }

  totals
}

// Returns the sunlight that shade keeps from a plan's panels.
pub fn Roof.plan_shading_loss(self, plan: [Panel]) -> MonthlyTotals fails BadPlan {
  claim succeeds == @accepts(plan)
  claim if fails BadPlan { panel, fault } { @is_first_fault(plan, panel, fault) }
  claim if succeeds {
    every month in 0..months {
      result[month]
        == plan.sum(panel => panel.width * panel.height) * @sun.open_sky[month]
          - @plan_light(plan, month)
    }
  }

  var losses = @plan_total(plan)
  points = plan.sum(panel => panel.width * panel.height)
  for month, edit loss in losses { loss = points * Int(@sun.open_sky[month]) - loss }
  losses
}
