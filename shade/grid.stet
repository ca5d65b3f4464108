// The sunlight on a grid of points, as the claims about an index see it. None of this is compiled.

import ./sky_masks { Point }
import ./sun { MonthlyLight, months }

pub spec data Grid {
  width: Int,
  height: Int,
  open_sky: MonthlyLight,

  // By row, then by column, and then by month.
  lights: List<List<List<Int>>>,
}

pub spec fn Grid.light(self, x: Int, y: Int, month: Int) -> Int {
  opaque
  row = @lights.get(y) else return 0
  light = row.get(x) else return 0
  light.get(month) else 0
}

// The sum over the points left..right of a row.
pub spec fn Grid.strip(self, left: Int, right: Int, y: Int, month: Int) -> Int {
  opaque
  range_list(left, right).sum(x => @light(x, y, month))
}

// The sum over the points left..right of the rows top..bottom.
pub spec fn Grid.total(self, left: Int, right: Int, top: Int, bottom: Int, month: Int) -> Int {
  opaque
  range_list(top, bottom).sum(y => @strip(left, right, y, month))
}

pub spec fn Grid.has_points(self, points: [Point]) -> Bool {
  every point in points { 0 <= point.x < @width and 0 <= point.y < @height }
}

pub spec fn Grid.points_total(self, points: [Point], month: Int) -> Int {
  points.sum(point => @light(point.x, point.y, month))
}

// No point gets more than the open sky gives.
pub spec fn Grid.is_bounded(self) -> Bool {
  opaque
  every y in 0..@height {
    every x in 0..@width {
      every month in 0..months { 0 <= @light(x, y, month) <= @open_sky[month] }
    }
  }
}

pub spec fn Grid.has_row(self, y: Int, lights: [MonthlyLight]) -> Bool {
  lights.size == @width and every x, light in lights {
    every month in 0..months { light[month] == @light(x, y, month) }
  }
}

pub proof fn strip_grows(grid: Grid, left: Int, right: Int, y: Int) {
  require left <= right
  claim every month in 0..months {
    grid.strip(left, left, y, month) == 0
      and grid.strip(left, right + 1, y, month)
        == grid.strip(left, right, y, month) + grid.light(right, y, month)
  }
}

pub proof fn total_grows(grid: Grid, left: Int, right: Int, top: Int, bottom: Int) {
  require top <= bottom
  claim every month in 0..months {
    grid.total(left, right, top, bottom + 1, month)
      == grid.total(left, right, top, bottom, month) + grid.strip(left, right, bottom, month)
  }
}

pub proof fn empty_total_is_zero(grid: Grid, left: Int, right: Int, top: Int, bottom: Int) {
  require left == right or top == bottom
  decreases bottom - top
  claim every month in 0..months { grid.total(left, right, top, bottom, month) == 0 }

  if top < bottom { empty_total_is_zero(grid, left, right, top, bottom - 1) }
}

pub proof fn rows_add_up(grid: Grid, left: Int, right: Int, top: Int, middle: Int, bottom: Int) {
  require top <= middle <= bottom
  decreases bottom - middle
  claim every month in 0..months {
    grid.total(left, right, top, bottom, month)
      == grid.total(left, right, top, middle, month)
        + grid.total(left, right, middle, bottom, month)
  }

  if middle < bottom { rows_add_up(grid, left, right, top, middle, bottom - 1) }
}

pub proof fn columns_add_up(grid: Grid, left: Int, middle: Int, right: Int, top: Int, bottom: Int) {
  require left <= middle <= right, top <= bottom
  decreases bottom - top
  claim every month in 0..months {
    grid.total(left, right, top, bottom, month)
      == grid.total(left, middle, top, bottom, month)
        + grid.total(middle, right, top, bottom, month)
  }

  if top < bottom {
    columns_add_up(grid, left, middle, right, top, bottom - 1)
    strips_add_up(grid, left, middle, right, bottom - 1)
  }
}

proof fn strips_add_up(grid: Grid, left: Int, middle: Int, right: Int, y: Int) {
  require left <= middle <= right
  decreases right - middle
  claim every month in 0..months {
    grid.strip(left, right, y, month)
      == grid.strip(left, middle, y, month) + grid.strip(middle, right, y, month)
  }

  if middle < right { strips_add_up(grid, left, middle, right - 1, y) }
}

// Whether the points left..right of the rows top..bottom are all on the grid.
pub spec fn Grid.has(self, left: Int, right: Int, top: Int, bottom: Int) -> Bool {
  0 <= left <= right <= @width and 0 <= top <= bottom <= @height
}

proof fn strip_is_bounded(grid: Grid, left: Int, right: Int, y: Int, month: Int) {
  require grid.is_bounded(), grid.has(left, right, y, y + 1), 0 <= month < months
  decreases right - left
  claim 0 <= grid.strip(left, right, y, month) <= (right - left) * grid.open_sky[month]

  if left < right { strip_is_bounded(grid, left, right - 1, y, month) }
}

pub proof fn total_is_bounded(
  grid: Grid,
  left: Int,
  right: Int,
  top: Int,
  bottom: Int,
  month: Int,
) {
  require grid.is_bounded(), grid.has(left, right, top, bottom), 0 <= month < months
  decreases bottom - top
  claim 0
    <= grid.total(left, right, top, bottom, month)
    <= (right - left) * (bottom - top) * grid.open_sky[month]

  if top < bottom {
    total_is_bounded(grid, left, right, top, bottom - 1, month)
    strip_is_bounded(grid, left, right, bottom - 1, month)
  }
}
