// Totals are read without decoding anything: they're the shared masks' sunlight, plus or minus a
// row of the table for each correction. An index has those sums worked out ahead.

part of roof

// Returns the sunlight that reaches the points under a panel.
pub simd fn Roof.panel_total(self, panel: Panel) -> MonthlyTotals fails OffRoof | OnKeepOut {
  claim succeeds == @has_room_for(panel)
  claim (fails OffRoof {}) == not @has_panel(panel)
  claim if fails OnKeepOut { point } { @marks.is_first_under(panel, point) }
  claim if succeeds {
    every month in 0..months { result[month] == @panel_light(panel, month) }
  }

  claim never panics
  claim never allocates

  if not panel.fits(@width, @height) { fail OffRoof {} }
  if @marks.first_under(panel) is some(point) { fail OnKeepOut { point } }
  if @index is some(index) {
    proof grid_has_panel(self, panel)
    return index.rectangle(panel.x, panel.y, panel.width, panel.height)
  }

  // A roof with no points can still have 2^31 rows.
  var totals = [0; months]
  if panel.width == 0 { return totals }
  for y in panel.y..panel.y + panel.height {
    invariant every month in 0..months {
      totals[month] == @panel_light(Panel { ..panel, height: y - panel.y }, month)
    }

    invariant every month in 0..months { 0 <= totals[month] <= (y - panel.y) * @width * max_light }

    first = y * @width + panel.x
    prove (y - panel.y) * @width + panel.width <= max_points
    proof row_is_run(@code(), y * @width, panel.x, panel.x + panel.width)
    proof run_light_is_bounded(@code(), first, first + panel.width)
    @add_points(first, first + panel.width, edit totals)
  }

  totals
}

// Returns the sunlight that shade keeps from the points under a panel.
pub fn Roof.panel_shading_loss(self, panel: Panel) -> MonthlyTotals fails OffRoof | OnKeepOut {
  claim succeeds == @has_room_for(panel)
  claim (fails OffRoof {}) == not @has_panel(panel)
  claim if fails OnKeepOut { point } { @marks.is_first_under(panel, point) }
  claim if succeeds {
    every month in 0..months {
      result[month]
        == panel.width * panel.height * @sun.open_sky[month] - @panel_light(panel, month)
    }
  }

  claim never panics

  var losses = @panel_total(panel)
  proof panel_light_is_bounded(self, panel)
  for month, edit loss in losses {
    loss = panel.width * panel.height * Int(@sun.open_sky[month]) - loss
  }

  losses
}

// Returns the sunlight that reaches some points, such as those under a panel at an angle. A point
// that's listed twice counts twice.
pub fn Roof.points_total(self, points: [Point]) -> MonthlyTotals fails OffRoof | OnKeepOut {
  require points.size <= max_points
  claim succeeds
    == (@has_points(points) and every point in points { not @is_keep_out(point.x, point.y) })
  claim (fails OffRoof {}) == not @has_points(points)
  claim if fails OnKeepOut { point } {
    points.first_where(each => @is_keep_out(each.x, each.y)) == point
  }

  claim if succeeds {
    every month in 0..months { result[month] == @points_light(points, month) }
  }

  claim never panics

  // This comes first, since it refuses a point that's off the roof wherever it is in the list.
  totals = @sum_points(points)
  if @marks.is_empty() { return totals }
  for point in points {
    if @marks.contains(point) { fail OnKeepOut { point } }
  }

  totals
}

simd fn Roof.sum_points(self, points: [Point]) -> MonthlyTotals fails OffRoof {
  proved require points.size <= max_points
  claim succeeds == @has_points(points)
  claim if succeeds {
    every month in 0..months { result[month] == @points_light(points, month) }
  }

  claim never panics

  if @index is some(index) { return index.points(points) }

  var totals = [0; months]
  for done, point in points {
    invariant every month in 0..months { 0 <= totals[month] <= done * max_light }

    at = point_index(@width, @height, point.x, point.y)
    proof run_light_is_bounded(@code(), at, at + 1)
    @add_points(at, at + 1, edit totals)
  }

  totals
}

// Adds the sunlight at the points first..end. Their corrections lie side by side, so one loop
// covers them without asking which point each belongs to.
inline fn Roof.add_points(self, first: Size, end: Size, edit totals: MonthlyTotals) {
  spec code = @code()

  require first <= end <= @choices.size
  claim never panics

  // The sums wrap, which does no harm if the true totals fit in an Int.
  claim every month in 0..months {
    is_wrapped(totals[month], (old totals)[month] + code.run_light(first, end, month))
  }

  @choices.each_in(first, end, (point, choice) => {
    invariant every month in 0..months {
      is_wrapped(
        totals[month],
        (old totals)[month] + code.chosen_light(point, month) - code.chosen_light(first, month),
      )
    }

    proof light_is_read(code, point)
    add_to_totals(edit totals, @shared_light[choice], sign: 0)
  })

  proof starts_rise(code, end, @choices.size)
  proof corrections_are_in_the_sky(code, first, end)
  @add_corrections(@starts.at(first), @starts.at(end), edit totals)
  proof run_light_is_read(code, first, end)
}

inline fn Roof.add_corrections(self, start: Size, stop: Size, edit totals: MonthlyTotals) {
  spec code = @code()

  proved require start <= stop <= @corrections.size
  proved require every i in start..stop { @corrections.number(i) < 2 * @sun.rows.size }
  claim never panics
  claim every month in 0..months {
    is_wrapped(
      totals[month],
      (old totals)[month] + code.change(stop, month) - code.change(start, month),
    )
  }

  @corrections.each_in(start, stop, (next, correction) => {
    invariant every month in 0..months {
      is_wrapped(
        totals[month],
        (old totals)[month] + code.change(next, month) - code.change(start, month),
      )
    }

    add_to_totals(edit totals, @sun.rows[correction >> 1], sign: -(correction & 1))
  })
}
