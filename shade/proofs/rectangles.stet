// Why four corners give a rectangle's total.

part of running_totals

spec fn is_congruent(a: Int, b: Int) -> Bool { (a - b) % total_limit == 0 }

// A month's total, modulo 2^40.
spec fn Sum.month(self, month: Int) -> Int {
  require 0 <= month < months

  if month < 8 { @words[month] } else { @halves[month - 8] + @halves[month - 4] * half_limit }
}

spec fn has_added(before: Sum, after: Sum, k: Int, word: Int) -> Bool {
  require 0 <= k < 8

  is_wrapped(after.words[k], before.words[k] + word)
    and is_wrapped(after.halves[k], before.halves[k] + word.floor_div(total_limit))
}

proof fn piece_is_small(grid: Grid, piece_size: Int, x: Int, y: Int, width: Int, height: Int) {
  require grid.is_bounded(), grid.has(x, x + width, y, y + height), width * height <= piece_size
  require every month in 0..months { piece_size * grid.open_sky[month] < total_limit }
  claim every month in 0..months {
    0 <= grid.total(x, x + width, y, y + height, month) < total_limit
  } by {
    grids.total_is_bounded(grid, x, x + width, y, y + height, month)
  }
}

proof fn corner_is_stored(grid: Grid, corners: [Corner], x: Int, y: Int) {
  spec i = y * (grid.width + 1) + x

  require has_corners(grid, corners), 0 <= x <= grid.width, 0 <= y <= grid.height

  claim 0 <= i < corners.size and is_corner(grid, corners[i], x, 0, y, 2)
}

// The lower half that a word holds beside the sum `a`.
spec fn low_half(word: Int, a: Int) -> Int {
  opaque
  (word - a).floor_div(total_limit).floor_mod(1 << (64 - total_bits))
}

spec fn high_half(word: Int, b: Int) -> Int {
  opaque
  (word - b).floor_div(total_limit)
}

// The totals are under 2^40, so they carry nothing into the halves. The lower halves add up without
// wrapping, and what the upper ones lose by wrapping is a multiple of 2^40.
proof fn halves_are_read(lower: Int, upper: Int, a: Int, b: Int, low: Int, high: Int) {
  require is_int(lower),
    0 <= a < total_limit,
    0 <= b < total_limit,
    -4 * half_limit < low < 4 * half_limit
  require is_wrapped(lower, a + low * total_limit), is_wrapped(upper, b + high * total_limit)
  claim is_congruent(lower, a), is_congruent(upper, b)
  claim is_congruent(
    lower.floor_div(total_limit) + upper.floor_div(total_limit) * half_limit,
    low + high * half_limit,
  )
}

proof fn four_corners_add_up(grid: Grid, left: Int, right: Int, top: Int, bottom: Int) {
  require grid.has(left, right, top, bottom)
  claim every month in 0..months {
    grid.total(left, right, top, bottom, month)
      == grid.total(0, left, 0, top, month)
        - grid.total(0, right, 0, top, month)
        - grid.total(0, left, 0, bottom, month)
        + grid.total(0, right, 0, bottom, month)
  }

  grids.columns_add_up(grid, 0, left, right, top, bottom)
}

spec fn corner_low(grid: Grid, corner: Corner, x: Int, y: Int, k: Int) -> Int {
  require 0 <= k < 4

  low_half(corner[k], grid.total(0, x, 0, y, k))
}

spec fn corner_high(grid: Grid, corner: Corner, x: Int, y: Int, k: Int) -> Int {
  require 0 <= k < 4

  high_half(corner[4 + k], grid.total(0, x, 0, y, 4 + k))
}

proof fn corner_has_halves(grid: Grid, corner: Corner, x: Int, y: Int, k: Int) {
  require 0 <= k < 4, is_corner(grid, corner, x, 0, y, 2)

  spec (low, high) = (corner_low(grid, corner, x, y, k), corner_high(grid, corner, x, y, k))
  claim 0 <= low < 2 * half_limit,
    is_wrapped(corner[k], grid.total(0, x, 0, y, k) + low * total_limit)
  claim corner[4 + k] == grid.total(0, x, 0, y, 4 + k) + high * total_limit
  claim is_congruent(low + high * half_limit, grid.total(0, x, 0, y, 8 + k))
}

proof fn words_give_rectangle(
  grid: Grid,
  left: Int,
  right: Int,
  top: Int,
  bottom: Int,
  a: Corner,
  b: Corner,
  c: Corner,
  d: Corner,
  k: Int,
) {
  require 0 <= k < 4, grid.has(left, right, top, bottom)

  spec lower = a[k] -% b[k] -% c[k] +% d[k]
  spec upper = a[4 + k] -% b[4 + k] -% c[4 + k] +% d[4 + k]

  require is_corner(grid, a, left, 0, top, 2), is_corner(grid, b, right, 0, top, 2)
  require is_corner(grid, c, left, 0, bottom, 2), is_corner(grid, d, right, 0, bottom, 2)
  require every month in 0..months {
    0 <= grid.total(left, right, top, bottom, month) < total_limit
  }

  claim is_congruent(lower, grid.total(left, right, top, bottom, k))
  claim is_congruent(upper, grid.total(left, right, top, bottom, 4 + k))
  claim is_congruent(
    lower.floor_div(total_limit) + upper.floor_div(total_limit) * half_limit,
    grid.total(left, right, top, bottom, 8 + k),
  )

  four_corners_add_up(grid, left, right, top, bottom)
  corner_has_halves(grid, a, left, top, k)
  corner_has_halves(grid, b, right, top, k)
  corner_has_halves(grid, c, left, bottom, k)
  corner_has_halves(grid, d, right, bottom, k)
  low = corner_low(grid, a, left, top, k)
    - corner_low(grid, b, right, top, k)
    - corner_low(grid, c, left, bottom, k)
    + corner_low(grid, d, right, bottom, k)
  high = corner_high(grid, a, left, top, k)
    - corner_high(grid, b, right, top, k)
    - corner_high(grid, c, left, bottom, k)
    + corner_high(grid, d, right, bottom, k)
  halves_are_read(
    lower,
    upper,
    grid.total(left, right, top, bottom, k),
    grid.total(left, right, top, bottom, 4 + k),
    low,
    high,
  )
}

proof fn corners_give_rectangle(
  grid: Grid,
  left: Int,
  right: Int,
  top: Int,
  bottom: Int,
  a: Corner,
  b: Corner,
  c: Corner,
  d: Corner,
  before: Sum,
  after: Sum,
) {
  require grid.has(left, right, top, bottom)
  require is_corner(grid, a, left, 0, top, 2), is_corner(grid, b, right, 0, top, 2)
  require is_corner(grid, c, left, 0, bottom, 2), is_corner(grid, d, right, 0, bottom, 2)
  require every month in 0..months {
    0 <= grid.total(left, right, top, bottom, month) < total_limit
  }

  require every k in 0..8 { has_added(before, after, k, a[k] -% b[k] -% c[k] +% d[k]) }
  claim every month in 0..months {
    is_congruent(
      after.month(month),
      before.month(month) + grid.total(left, right, top, bottom, month),
    )
  } by {
    k = month % 4
    words_give_rectangle(grid, left, right, top, bottom, a, b, c, d, k)
    prove has_added(before, after, k, a[k] -% b[k] -% c[k] +% d[k])
  }
}

// The rows top..middle from left to right, and the rows middle..bottom as far as `end`.
proof fn parts_fit_in_an_int(
  grid: Grid,
  left: Int,
  right: Int,
  top: Int,
  middle: Int,
  end: Int,
  bottom: Int,
) {
  require grid.is_bounded(), grid.width * grid.height <= max_points
  require grid.has(left, right, top, middle), grid.has(left, end, middle, bottom)
  claim every month in 0..months {
    is_int(
      grid.total(left, right, top, middle, month) + grid.total(left, end, middle, bottom, month)
    )
  } by {
    grids.total_is_bounded(grid, left, right, top, middle, month)
    grids.total_is_bounded(grid, left, end, middle, bottom, month)
    (above, below) = ((right - left) * (middle - top), (end - left) * (bottom - middle))
    prove 0 <= above <= grid.width * middle and 0 <= below <= grid.width * (grid.height - middle)
    prove above * grid.open_sky[month] <= above * max_light
    prove below * grid.open_sky[month] <= below * max_light
  }
}
