// Why a list of points can be added up as thin rectangles.

part of running_totals

spec fn ends_run(points: [Point], i: Int, east: Int, south: Int) -> Bool {
  opaque
  0 <= i < points.size
    and is_int(east)
    and is_int(south)
    and (i == points.size - 1
      or points[i].x +% east != points[i + 1].x
      or points[i].y +% south != points[i + 1].y)
}

// Whether the points before `end` are on the grid, and `sum` has their sunlight.
spec fn has_summed(grid: Grid, sum: Sum, points: [Point], end: Int) -> Bool {
  0 <= end <= points.size and grid.has_points(points[..end]) and every month in 0..months {
    is_congruent(sum.month(month), grid.points_total(points[..end], month))
  }
}

proof fn points_add_up(grid: Grid, points: [Point], middle: Int, end: Int) {
  require 0 <= middle <= end <= points.size
  claim grid.has_points(points[..end])
    == (grid.has_points(points[..middle]) and grid.has_points(points[middle..end]))
  claim every month in 0..months {
    grid.points_total(points[..end], month)
      == grid.points_total(points[..middle], month) + grid.points_total(points[middle..end], month)
  }
}

proof fn run_is_summed(grid: Grid, before: Sum, after: Sum, points: [Point], start: Int, end: Int) {
  require start <= end <= points.size,
    has_summed(grid, before, points, start),
    grid.has_points(points[start..end])
  require every month in 0..months {
    is_congruent(
      after.month(month),
      before.month(month) + grid.points_total(points[start..end], month),
    )
  }

  claim has_summed(grid, after, points, end)
}

proof fn points_are_bounded(grid: Grid, points: [Point], most: Int, month: Int) {
  require grid.is_bounded(), grid.has_points(points), points.size <= most, 0 <= month < months
  claim 0 <= grid.points_total(points, month) <= most * grid.open_sky[month]
}

proof fn points_are_small(grid: Grid, piece_size: Int, points: [Point]) {
  require grid.is_bounded(), grid.has_points(points), points.size <= piece_size
  require every month in 0..months { piece_size * grid.open_sky[month] < total_limit }
  claim every month in 0..months { 0 <= grid.points_total(points, month) < total_limit } by {
    points_are_bounded(grid, points, piece_size, month)
  }
}

proof fn points_fit_in_an_int(grid: Grid, points: [Point]) {
  require grid.is_bounded(), grid.has_points(points), points.size <= max_points
  claim every month in 0..months { is_int(grid.points_total(points, month)) }
}

proof fn point_is_rectangle(grid: Grid, x: Int, y: Int) {
  claim every month in 0..months {
    grid.total(x, x + 1, y, y + 1, month) == grid.light(x, y, month)
  }
}

// A run is on the grid just when its rectangle is, and then they have the same sunlight.
proof fn run_is_rectangle(
  grid: Grid,
  points: [Point],
  start: Int,
  end: Int,
  east: Int,
  south: Int,
) {
  require 0 <= start < end <= points.size, (east, south) == (1, 0) or (east, south) == (0, 1)
  require grid.width <= max_points, grid.height <= max_points
  require every i in start..end - 1 { not ends_run(points, i, east, south) }

  spec (x, y) = (points[start].x, points[start].y)
  spec right = x + if east == 1 { end - start } else { 1 }
  spec bottom = y + if east == 1 { 1 } else { end - start }

  decreases end

  claim grid.has_points(points[start..end]) == grid.has(x, right, y, bottom)
  claim if grid.has(x, right, y, bottom) {
    points[end - 1].x == right - 1
      and points[end - 1].y == bottom - 1
      and every month in 0..months {
        grid.points_total(points[start..end], month) == grid.total(x, right, y, bottom, month)
      }
  }

  last = points[end - 1]
  point_is_rectangle(grid, last.x, last.y)
  if end - start > 1 {
    run_is_rectangle(grid, points, start, end - 1, east, south)
    unfold ends_run(points, end - 2, east, south)
    prove grid.has_points(points[start..end])
      == (grid.has_points(points[start..end - 1])
        and 0 <= last.x < grid.width
        and 0 <= last.y < grid.height)
    if east == 1 { grids.columns_add_up(grid, x, right - 1, right, y, bottom) }
  }
}
