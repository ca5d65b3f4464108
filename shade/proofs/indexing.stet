// What an index's corners hold, and why building it a band at a time puts that there.

part of running_totals

const total_limit = 1 << total_bits
const half_limit = 1 << half_bits

// Whether words k and 4 + k of a corner hold the sums a, b and c of months k, 4 + k and 8 + k. The
// lower half is the sum of at most `terms` halves.
spec fn holds(lower: Int, upper: Int, a: Int, b: Int, c: Int, terms: Int) -> Bool {
  opaque
  low = (lower - a).floor_div(total_limit).floor_mod(1 << (64 - total_bits))
  high = (upper - b).floor_div(total_limit)
  (lower - a).floor_mod(total_limit) == 0
    and (upper - b).floor_mod(total_limit) == 0
    and low < terms * half_limit
    and (low + high * half_limit - c).floor_mod(total_limit) == 0
}

// Whether a corner holds the sunlight left of column x in the rows top..bottom.
spec fn is_corner(grid: Grid, corner: Corner, x: Int, top: Int, bottom: Int, terms: Int) -> Bool {
  opaque
  every k in 0..4 {
    holds(
      corner[k],
      corner[4 + k],
      grid.total(0, x, top, bottom, k),
      grid.total(0, x, top, bottom, 4 + k),
      grid.total(0, x, top, bottom, 8 + k),
      terms,
    )
  }
}

// The same, for sums that are kept whole.
spec fn is_sum(grid: Grid, sum: MonthlyTotals, x: Int, top: Int, bottom: Int) -> Bool {
  opaque
  every month in 0..months { is_wrapped(sum[month], grid.total(0, x, top, bottom, month)) }
}

spec fn has_corners(grid: Grid, corners: [Corner]) -> Bool {
  opaque
  corners.size == (grid.width + 1) * (grid.height + 1)
    and every i, corner in corners { is_corner_at(grid, corner, i) }
}

// Corner i of a finished index.
spec fn is_corner_at(grid: Grid, corner: Corner, i: Int) -> Bool {
  opaque
  grid.width >= 0 and is_corner(grid, corner, i % (grid.width + 1), 0, i / (grid.width + 1), 2)
}

// Corner i of the rows that have been summed from `top` on.
spec fn is_corner_below(grid: Grid, corner: Corner, top: Int, i: Int) -> Bool {
  opaque
  grid.width >= 0
    and is_corner(grid, corner, i % (grid.width + 1), top, top + i / (grid.width + 1) + 1, 1)
}

// Whether `after` is `before` plus the sum that's above column x. The first column has none.
spec fn has_above(sums: [MonthlyTotals], before: Corner, after: Corner, x: Int) -> Bool {
  opaque
  if 0 < x <= sums.size {
    every k in 0..8 { is_wrapped(after[k], before[k] + corner_of(sums[x - 1])[k]) }
  } else {
    after == before
  }
}

// A grid that's cut into bands of some height.
spec data Bands { grid: Grid, height: Int }

spec fn Bands.size(self) -> Int { @height * (@grid.width + 1) }

spec fn Bands.bottom(self, band: Int) -> Int { min(band * @height + @height, @grid.height) }

spec fn Bands.is_band_corner(self, corner: Corner, i: Int) -> Bool {
  opaque
  @size() > 0 and is_corner_below(@grid, corner, i / @size() * @height, i % @size())
}

spec fn Bands.is_band_sum(self, sum: MonthlyTotals, i: Int) -> Bool {
  opaque
  @grid.width > 0
    and is_sum(@grid, sum, i % @grid.width + 1, i / @grid.width * @height, @bottom(i / @grid.width))
}

spec fn Bands.is_running_sum(self, sum: MonthlyTotals, i: Int) -> Bool {
  opaque
  @grid.width > 0 and is_sum(@grid, sum, i % @grid.width + 1, 0, @bottom(i / @grid.width))
}

spec fn is_int(n: Int) -> Bool { -(1 << 63) <= n < 1 << 63 }

proof fn sum_makes_corner(
  grid: Grid,
  x: Int,
  top: Int,
  bottom: Int,
  sum: MonthlyTotals,
  corner: Corner,
) {
  require is_sum(grid, sum, x, top, bottom)
  require every k in 0..4 {
    holds(corner[k], corner[4 + k], sum[k], sum[4 + k], sum[8 + k], 1)
  }

  claim is_corner(grid, corner, x, top, bottom, 1)
}

proof fn sum_moves_down(
  grid: Grid,
  x: Int,
  top: Int,
  y: Int,
  before: MonthlyTotals,
  left: MonthlyTotals,
  after: MonthlyTotals,
) {
  require top <= y, is_sum(grid, before, x, top, y)
  require every month in 0..months { is_wrapped(left[month], grid.strip(0, x, y, month)) }
  require every month in 0..months { is_wrapped(after[month], before[month] + left[month]) }
  claim is_sum(grid, after, x, top, y + 1)
}

proof fn empty_corner_is_zero(grid: Grid, x: Int, top: Int, bottom: Int, terms: Int) {
  require x == 0 or top == bottom, terms > 0
  claim is_corner(grid, [0; 8], x, top, bottom, terms)

  grids.empty_total_is_zero(grid, 0, x, top, bottom)
}

proof fn row_is_summed(grid: Grid, top: Int, row: Int, corners: [Corner]) {
  spec stride = grid.width + 1

  require row >= 0, corners.size == stride > 0, corners[0] == [0; 8]
  require every x in 1..stride { is_corner(grid, corners[x], x, top, top + row + 1, 1) }

  claim every i in row * stride..row * stride + stride {
    is_corner_below(grid, corners[i - row * stride], top, i)
  } by {
    empty_corner_is_zero(grid, 0, top, top + row + 1, 1)
  }
}

proof fn band_is_summed(plan: Bands, band: Int, sums: [MonthlyTotals], rows: [Corner]) {
  spec (width, top) = (plan.grid.width, band * plan.height)

  require band >= 0, plan.height > 0, sums.size == width, rows.size <= plan.size()
  require every x, sum in sums { is_sum(plan.grid, sum, x + 1, top, plan.bottom(band)) }
  require every i, corner in rows { is_corner_below(plan.grid, corner, top, i) }

  claim every i in band * width..band * width + width {
    plan.is_band_sum(sums[i - band * width], i)
  }

  claim every i in band * plan.size()..band * plan.size() + rows.size {
    plan.is_band_corner(rows[i - band * plan.size()], i)
  }
}

proof fn bands_add_up(
  plan: Bands,
  i: Int,
  own: MonthlyTotals,
  above: MonthlyTotals,
  sum: MonthlyTotals,
) {
  spec width = plan.grid.width

  require 0 < width <= i, plan.height > 0, i / width * plan.height <= plan.grid.height
  require plan.is_band_sum(own, i), plan.is_running_sum(above, i - width)
  require every month in 0..months { is_wrapped(sum[month], own[month] + above[month]) }

  claim plan.is_running_sum(sum, i)

  (band, x) = (i / width, i % width + 1)
  divides_into(band - 1, i % width, width)
  prove is_sum(plan.grid, above, x, 0, band * plan.height)
  prove is_sum(plan.grid, own, x, band * plan.height, plan.bottom(band))
}

// The lower halves add up without reaching the top of their word.
proof fn words_add_up(
  first: Corner,
  second: Corner,
  sum: Corner,
  k: Int,
  a: Int,
  b: Int,
  c: Int,
  p: Int,
  q: Int,
  r: Int,
) {
  require 0 <= k < 4
  require holds(first[k], first[4 + k], a, b, c, 1), holds(second[k], second[4 + k], p, q, r, 1)
  require is_wrapped(sum[k], first[k] + second[k]),
    is_wrapped(sum[4 + k], first[4 + k] + second[4 + k])
  claim holds(sum[k], sum[4 + k], a + p, b + q, c + r, 2)

  unfold holds(first[k], first[4 + k], a, b, c, 1)
  unfold holds(second[k], second[4 + k], p, q, r, 1)
  unfold holds(sum[k], sum[4 + k], a + p, b + q, c + r, 2)
}

proof fn corners_add_up(
  grid: Grid,
  x: Int,
  top: Int,
  bottom: Int,
  above: Corner,
  own: Corner,
  sum: Corner,
) {
  require 0 <= top <= bottom,
    is_corner(grid, above, x, 0, top, 1),
    is_corner(grid, own, x, top, bottom, 1)
  require every k in 0..8 { is_wrapped(sum[k], own[k] + above[k]) }
  claim is_corner(grid, sum, x, 0, bottom, 2)

  grids.rows_add_up(grid, 0, x, 0, top, bottom)
  unfold is_corner(grid, above, x, 0, top, 1)
  unfold is_corner(grid, own, x, top, bottom, 1)

  // The packing in running_totals.stet leaves room for just this one addition.
  prove every k in 0..4 {
    holds(
      sum[k],
      sum[4 + k],
      grid.total(0, x, 0, bottom, k),
      grid.total(0, x, 0, bottom, 4 + k),
      grid.total(0, x, 0, bottom, 8 + k),
      2,
    )
  } by {
    words_add_up(
      above,
      own,
      sum,
      k,
      grid.total(0, x, 0, top, k),
      grid.total(0, x, 0, top, 4 + k),
      grid.total(0, x, 0, top, 8 + k),
      grid.total(0, x, top, bottom, k),
      grid.total(0, x, top, bottom, 4 + k),
      grid.total(0, x, top, bottom, 8 + k),
    )
  }
}

proof fn corner_is_finished(
  plan: Bands,
  band: Int,
  sums: [MonthlyTotals],
  i: Int,
  before: Corner,
  after: Corner,
) {
  spec (grid, width, stride, top) =
    (plan.grid, plan.grid.width, plan.grid.width + 1, band * plan.height)

  require band >= 0,
    width >= 0,
    plan.height > 0,
    top <= grid.height,
    0 <= i < plan.size(),
    band * width <= sums.size
  require every k, sum in sums { plan.is_running_sum(sum, k) }
  require plan.is_band_corner(before, band * plan.size() + i)
  require if band == 0 {
    after == before
  } else {
    has_above(sums[band * width - width..band * width], before, after, i % stride)
  }

  claim is_corner_at(grid, after, stride + band * plan.size() + i)

  (x, bottom) = (i % stride, top + i / stride + 1)
  divides_into(band, i, plan.size())
  if band == 0 or x == 0 {
    empty_corner_is_zero(grid, x, 0, top, 1)
    corners_add_up(grid, x, top, bottom, [0; 8], before, after)
  } else {
    sum = sums[(band - 1) * width + x - 1]
    divides_into(band - 1, x - 1, width)
    prove is_sum(grid, sum, x, 0, top)
    corners_add_up(grid, x, top, bottom, corner_of(sum), before, after)
  }
}

proof fn band_is_finished(
  plan: Bands,
  band: Int,
  sums: [MonthlyTotals],
  before: [Corner],
  after: [Corner],
) {
  spec (width, stride, start) = (plan.grid.width, plan.grid.width + 1, band * plan.size())

  require band >= 0,
    width >= 0,
    plan.height > 0,
    band * plan.height <= plan.grid.height,
    band * width <= sums.size
  require after.size == before.size <= plan.size()
  require every k, sum in sums { plan.is_running_sum(sum, k) }
  require every i, corner in before { plan.is_band_corner(corner, start + i) }
  require every i, corner in after {
    if band == 0 {
      corner == before[i]
    } else {
      has_above(sums[band * width - width..band * width], before[i], corner, i % stride)
    }
  }

  claim every i in start..start + after.size {
    is_corner_at(plan.grid, after[i - start], stride + i)
  } by {
    corner_is_finished(plan, band, sums, i - start, before[i - start], after[i - start])
  }
}

proof fn corners_are_finished(grid: Grid, corners: [Corner]) {
  spec stride = grid.width + 1

  require stride > 0, corners.size == stride * (grid.height + 1)
  require every i, corner in corners {
    if i < stride { corner == [0; 8] } else { is_corner_at(grid, corner, i) }
  }

  claim has_corners(grid, corners)
}
