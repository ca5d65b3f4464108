// Why a set of the covered points finds every overlap in a plan.

part of roof

// Whether the set has every point of the grid that's under one of the panels.
spec fn is_covered_by(covered: PointSet, panels: [Panel]) -> Bool {
  every panel in panels {
    every y in 0..covered.height {
      every x in 0..covered.width {
        if panel.covers(x, y) { covered.has(x, y) }
      }
    }
  }
}

proof fn uncovered_panel_is_apart(covered: PointSet, earlier: [Panel], panel: Panel) {
  require is_covered_by(covered, earlier),
    covered.has_none_under(panel),
    panel.fits(covered.width, covered.height)
  claim every other in earlier { not other.shares_a_point(panel) } by {
    (x, y) = (max(other.x, panel.x), max(other.y, panel.y))
    prove not (other.covers(x, y) and panel.covers(x, y))
  }
}
