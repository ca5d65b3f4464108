// A summed-area table. Each corner of the grid has the sunlight at all the points above it and to
// its left, so any rectangle's total comes from four corners.
//
// The sums are kept modulo 2^40, so that a corner's twelve months fit in eight words. That gives
// the exact total of any points that are too few to reach 2^40, and more are added up in pieces.

part proofs/indexing, proofs/rectangles, proofs/runs

import masks
import parallel
import cpu/simd512
import ./bits { divides_into }
import ./grid as grids { Grid }
import ./sky_masks { OffRoof, Point, max_points }
import ./sun { MonthlyLight, MonthlyTotals, add_to_totals, is_wrapped, max_light, months }

const total_bits = 40
const half_bits = 20

const max_bands = 8
const min_band_height = 8

// Word k is month k's sum plus 2^40 times a half of one of the last four months' sums. Words 0 to 3
// have their lower halves, and words 4 to 7 their upper halves. When four corners are combined,
// month k's total is left in the lowest 40 bits. A stored corner is the sum of two of these, so its
// lower halves are under 2^21, and four corners' halves with their signs fit in the 24 bits above.
type Corner = [Int; 8]

type Side = Int where 0 <= it <= max_points

// The total of some rectangles.
data Sum { words: Corner = [0; 8], halves: [Int; 8] = [0; 8] }

pub type RunningTotals {
  width: Side,
  height: Side,

  // The most points whose sunlight is sure to be under 2^40.
  piece_size: Size where it > 0,

  // Row by row, with one more row and column than there are points.
  corners: List<Corner>,

  // The sunlight that it was built from.
  pub readonly grid: ProofOnly<Grid>,
}
  claim @grid.width == @width and @grid.height == @height and @grid.is_bounded()
  claim every month in 0..months { @piece_size * @grid.open_sky[month] < 1 << total_bits }
  claim @width * @height <= max_points
  claim has_corners(@grid, @corners)

// `read_row(y)` gives the sunlight at a row's points, which is at most `open_sky`.
//
// Bands of rows are first summed by themselves, on every core. Then each band's corners get the
// sums of the bands above.
pub inline fn RunningTotals.new(
  width: Size,
  height: Size,
  open_sky: MonthlyLight,
  grid: ProofOnly<Grid>,
  read_row: pure fn(Size) -> List<MonthlyLight>,
) -> RunningTotals {
  proved require grid.width == width,
    grid.height == height,
    grid.open_sky == open_sky,
    grid.is_bounded()
  proved require every y: Size {
    if y < height and read_row(y) returns row { grid.has_row(y, row) }
  }

  proved require width * height <= max_points
  claim result.grid == grid

  stride = width + 1
  band_height = max(height.ceil_div(max_bands), min_band_height)
  (bands, band_size) = (height.ceil_div(band_height), band_height * stride)
  spec plan = Bands { grid, height: band_height }
  var corners = List.filled(stride * (height + 1), [0; 8])
  var sums = List.filled(bands * width, [0; months])
  edit rows = corners[stride..]
  parallel.each_index(bands, band => {
    invariant every i in 0..rows.size {
      if i < band * band_size { plan.is_band_corner(rows[i], i) }
    }

    invariant every i in 0..sums.size {
      if i < band * width { plan.is_band_sum(sums[i], i) }
    }

    edit band_rows = rows.chunk_up_to(band, band_size)
    edit band_sums = sums.chunk(band, width)
    top = band * band_height
    count = min(band_height, height - top)
    prove band_rows.size == count * stride
    sum_band(grid, top, count, edit band_sums, edit band_rows, read_row)
    proof band_is_summed(plan, band, band_sums, band_rows)
  })

  for i in width..sums.size {
    invariant every k in 0..sums.size {
      if k < i { plan.is_running_sum(sums[k], k) } else { plan.is_band_sum(sums[k], k) }
    }

    sum = plus(sums[i], sums[i - width])
    proof bands_add_up(plan, i, sums[i], sums[i - width], sum)
    sums[i] = sum
  }

  rows.parallel_chunks(band_size, (start, edit band_rows) => {
    invariant every i in 0..rows.size {
      if i < start {
        is_corner_at(grid, rows[i], stride + i)
      } else {
        plan.is_band_corner(rows[i], i)
      }
    }

    spec before = band_rows
    spec band = start / band_size
    prove start == band * band_size
    prove band_rows.size / stride * stride == band_rows.size
    if start > 0 {
      add_above(sums.chunk(start / band_size - 1, width), edit band_rows)
    }

    proof band_is_finished(plan, start / band_size, sums, before, band_rows)
  })

  proof corners_are_finished(grid, corners)
  brightest = Int(open_sky.max() else 0)
  piece_size = ((1 << total_bits) - 1) / max(brightest, 1)
  RunningTotals { width, height, piece_size, corners, grid }
}

// Sums `count` rows from `top` on, as if there were none above them.
inline fn sum_band(
  grid: ProofOnly<Grid>,
  top: Size,
  count: Size,
  edit sums: [MonthlyTotals],
  edit rows: [Corner],
  read_row: pure fn(Size) -> List<MonthlyLight>,
) {
  proved require sums.size == grid.width,
    rows.size == count * (grid.width + 1),
    top + count <= grid.height
  proved require every y: Size {
    if y < grid.height and read_row(y) returns row { grid.has_row(y, row) }
  }

  claim every x, sum in sums { is_sum(grid, sum, x + 1, top, top + count) }
  claim every i, corner in rows { is_corner_below(grid, corner, top, i) }

  stride = sums.size + 1
  sums.fill([0; months])
  prove every x in 0..sums.size { is_sum(grid, sums[x], x + 1, top, top) }

  for row in 0..count {
    lights = read_row(top + row)
    edit corners = rows.chunk(row, stride)
    corners[0] = [0; 8]
    add_row(lights, edit sums, edit corners[1..], grid, proof_only(top), proof_only(top + row))
    proof row_is_summed(grid, top, row, corners)
  }
}

// Moves the sums down past row y, and writes that row's corners.
simd fn add_row(
  lights: [MonthlyLight],
  edit sums: [MonthlyTotals],
  edit corners: [Corner],
  grid: ProofOnly<Grid>,
  top: ProofOnly<Int>,
  y: ProofOnly<Int>,
) {
  require sums.size == lights.size, corners.size == lights.size
  proved require top <= y,
    grid.has_row(y, lights),
    every x, sum in sums { is_sum(grid, sum, x + 1, top, y) }
  claim every x, sum in sums { is_sum(grid, sum, x + 1, top, y + 1) }
  claim every x, corner in corners { is_corner(grid, corner, x + 1, top, y + 1, 1) }

  var left = [0; months]
  for x, light in lights {
    proof grids.strip_grows(grid, 0, x, y)
    add_to_totals(edit left, light, sign: 0)
    sum = plus(sums[x], left)
    proof sum_moves_down(grid, x + 1, top, y, sums[x], left, sum)
    sums[x] = sum
    corners[x] = corner_of(sum)
    proof sum_makes_corner(grid, x + 1, top, y + 1, sum, corners[x])
  }
}

simd fn add_above(sums: [MonthlyTotals], edit rows: [Corner]) {
  spec stride = sums.size + 1

  claim every i in 0..rows.size / stride * stride {
    has_above(sums, (old rows)[i], rows[i], i % stride)
  }

  above = sums.map(sum => corner_of(sum))
  for row in 0..rows.size / (sums.size + 1) {
    invariant every i, corner in rows {
      if i < row * stride {
        has_above(sums, (old rows)[i], corner, i % stride)
      } else {
        corner == (old rows)[i]
      }
    }

    edit corners = rows.chunk(row, sums.size + 1)
    spec before = corners
    for x in 0..sums.size {
      invariant every i, corner in corners {
        if i <= x { has_above(sums, before[i], corner, i) } else { corner == before[i] }
      }

      corners[x + 1] = plus(corners[x + 1], above[x])
    }
  }
}

inline fn plus<n>(a: [Int; n], b: [Int; n]) -> [Int; n] {
  claim every i in 0..n { is_wrapped(result[i], a[i] + b[i]) }

  var sum = a
  for i in 0..n { sum[i] = sum[i] +% b[i] }
  sum
}

inline fn corner_of(sum: MonthlyTotals) -> Corner {
  claim every k in 0..4 {
    holds(result[k], result[4 + k], sum[k], sum[4 + k], sum[8 + k], 1)
  }

  var corner = [0; 8]
  for k in 0..4 {
    corner[k] = sum[k] +% ((sum[8 + k] & ((1 << half_bits) - 1)) << total_bits)
  }

  for k in 0..4 {
    corner[4 + k] = sum[4 + k] +% ((sum[8 + k] >> half_bits) <<% total_bits)
  }

  corner
}

pub inline fn RunningTotals.rectangle(
  self,
  x: Size,
  y: Size,
  width: Size,
  height: Size,
) -> MonthlyTotals {
  proved require @grid.has(x, x + width, y, y + height)
  claim every month in 0..months {
    result[month] == @grid.total(x, x + width, y, y + height, month)
  }

  if width * height > @piece_size { return @in_pieces(x, y, width, height) }
  @piece(x, y, width, height)
}

inline fn RunningTotals.piece(self, x: Size, y: Size, width: Size, height: Size) -> MonthlyTotals {
  proved require @grid.has(x, x + width, y, y + height), width * height <= @piece_size
  claim every month in 0..months {
    result[month] == @grid.total(x, x + width, y, y + height, month)
  }

  var sum = Sum {}
  @add(edit sum, x, y, width, height)
  proof piece_is_small(@grid, @piece_size, x, y, width, height)
  sum.totals()
}

fn RunningTotals.in_pieces(self, x: Size, y: Size, width: Size, height: Size) -> MonthlyTotals {
  proved require @grid.has(x, x + width, y, y + height)
  claim every month in 0..months {
    result[month] == @grid.total(x, x + width, y, y + height, month)
  }

  columns = min(width, @piece_size)
  rows = @piece_size / columns
  var totals = [0; months]
  for top in y..y + height by rows {
    invariant every month in 0..months {
      totals[month] == @grid.total(x, x + width, y, min(top, y + height), month)
    }

    down = min(rows, y + height - top)
    proof grids.empty_total_is_zero(@grid, x, x, top, top + down)
    for left in x..x + width by columns {
      invariant every month in 0..months {
        totals[month]
          == @grid.total(x, x + width, y, top, month)
            + @grid.total(x, min(left, x + width), top, top + down, month)
      }

      across = min(columns, x + width - left)
      proof grids.columns_add_up(@grid, x, left, left + across, top, top + down)
      proof parts_fit_in_an_int(@grid, x, x + width, y, top, left + across, top + down)
      add_totals(edit totals, @piece(left, top, across, down))
    }

    proof grids.rows_add_up(@grid, x, x + width, y, top, top + down)
  }

  totals
}

inline fn add_totals(edit totals: MonthlyTotals, more: MonthlyTotals) {
  proved require every month in 0..months { is_int(totals[month] + more[month]) }
  claim never panics
  claim every month in 0..months { totals[month] == (old totals)[month] + more[month] }

  for month, total in more { totals[month] += total }
}

// Points that follow each other along a row or down a column are added as one thin rectangle.
pub fn RunningTotals.points(self, points: [Point]) -> MonthlyTotals fails OffRoof {
  proved require points.size <= max_points
  claim succeeds == @grid.has_points(points)
  claim if succeeds {
    every month in 0..months { result[month] == @grid.points_total(points, month) }
  }

  var totals = [0; months]
  for first in 0..points.size by @piece_size {
    spec done = points[..min(first, points.size)]

    invariant every month in 0..months { totals[month] == @grid.points_total(done, month) }

    piece = points[first..min(first + @piece_size, points.size)]
    middle = piece.size / 2
    is_downward = middle > 0 and piece[middle - 1].x == piece[middle].x
    more = @runs(piece, is_downward)
    proof points_add_up(@grid, points, first, first + piece.size)
    proof points_fit_in_an_int(@grid, points[..first + piece.size])
    add_totals(edit totals, more)
  }

  totals
}

simd fn RunningTotals.runs(self, points: [Point], is_downward: Bool) -> MonthlyTotals
    fails OffRoof {
  proved require points.size <= @piece_size
  claim succeeds == @grid.has_points(points)
  claim if succeeds {
    every month in 0..months { result[month] == @grid.points_total(points, month) }
  }

  simd512.enable()
  if is_downward { @runs_by(points, 0, 1) } else { @runs_by(points, 1, 0) }
}

// In a run, each point is a step of (east, south) from the one before.
inline fn RunningTotals.runs_by(self, points: [Point], east: Int, south: Int) -> MonthlyTotals
    fails OffRoof {
  proved require points.size <= @piece_size, (east, south) == (1, 0) or (east, south) == (0, 1)
  claim succeeds == @grid.has_points(points)
  claim if succeeds {
    every month in 0..months { result[month] == @grid.points_total(points, month) }
  }

  var sum = Sum {}, start = 0
  for at in 0..points.size by 64 {
    invariant 0 <= start <= min(at, points.size) and has_summed(@grid, sum, points, start)
    invariant every i in start..min(at, points.size) { not ends_run(points, i, east, south) }

    var ends = run_ends(points, at, east, south)
    while ends != 0 {
      invariant every i in start..at { not ends_run(points, i, east, south) }
      invariant every i in at..at + 64 {
        has_bit(ends, i - at) == (i >= start and ends_run(points, i, east, south))
      }

      end = at + masks.first_set_bit(ends) + 1
      prove ends_run(points, end - 1, east, south) and start < end <= points.size
      ends = masks.clear_first_set_bit(ends)
      (x, y) = (points[start].x, points[start].y)
      (width, height) = if east == 1 { (end - start, 1) } else { (1, end - start) }
      proof run_is_rectangle(@grid, points, start, end, east, south)
      if not (0 <= x <= @width - width and 0 <= y <= @height - height) { fail OffRoof {} }
      spec before = sum
      @add(edit sum, x, y, width, height)
      proof run_is_summed(@grid, before, sum, points, start, end)
      start = end
    }
  }

  prove start == points.size by {
    if points.size > 0 { prove ends_run(points, points.size - 1, east, south) }
  }

  proof points_are_small(@grid, @piece_size, points)
  sum.totals()
}

// Has a bit set for each of the 64 points from `at` that ends a run. A step that wraps around is
// taken to continue one, but that run is off the roof either way.
inline fn run_ends(points: [Point], at: Size, east: Int, south: Int) -> u64 {
  require at < points.size
  claim every i in at..at + 64 { has_bit(result, i - at) == ends_run(points, i, east, south) }

  var ends = if points.size - at <= 64 { u64(1) << (points.size - at - 1) } else { 0 }
  prove every k in 0..64 { has_bit(ends, k) == (at + k == points.size - 1) }
  if points.size > 64 {
    // The last block overlaps the one before it.
    first = min(at, points.size - 65)
    block = points[first..first + 65]
    breaks = masks.bitmask_x64(k => is_break(block[k], block[k + 1], east, south))

    if at - first < 64 { ends |= breaks >> (at - first) }
  } else {
    for k in at..points.size - 1 {
      invariant every i in at..at + 64 {
        has_bit(ends, i - at)
          == (i == points.size - 1 or (i < k and ends_run(points, i, east, south)))
      }

      ends |= u64(is_break(points[k], points[k + 1], east, south)) << (k - at)
    }
  }

  ends
}

inline fn is_break(point: Point, next: Point, east: Int, south: Int) -> Bool {
  claim result == (point.x +% east != next.x or point.y +% south != next.y)

  ((point.x +% east) ^ next.x) | ((point.y +% south) ^ next.y) != 0
}

// Adds a rectangle's total, from its four corners.
inline fn RunningTotals.add(self, edit sum: Sum, x: Size, y: Size, width: Size, height: Size) {
  proved require @grid.has(x, x + width, y, y + height), width * height <= @piece_size
  claim every month in 0..months {
    is_congruent(
      sum.month(month),
      (old sum).month(month) + @grid.total(x, x + width, y, y + height, month),
    )
  }

  (first, down) = (y * (@width + 1) + x, height * (@width + 1))
  (a, b) = (@corners[first], @corners[first + width])
  (c, d) = (@corners[first + down], @corners[first + down + width])
  spec before = sum
  sum.add(a, b, c, d)
  proof {
    corner_is_stored(@grid, @corners, x, y)
    piece_is_small(@grid, @piece_size, x, y, width, height)
    corners_give_rectangle(@grid, x, x + width, y, y + height, a, b, c, d, before, sum)
  }
}

inline fn Sum.add(edit self, a: Corner, b: Corner, c: Corner, d: Corner) {
  claim every k in 0..8 { has_added(old self, self, k, a[k] -% b[k] -% c[k] +% d[k]) }

  for k in 0..8 {
    word = a[k] -% b[k] -% c[k] +% d[k]
    @words[k] = @words[k] +% word
    @halves[k] = @halves[k] +% (word >> total_bits)
  }
}

inline fn Sum.totals(self) -> MonthlyTotals {
  claim every month in 0..months { result[month] == @month(month).floor_mod(1 << total_bits) }

  var totals = [0; months]
  for k in 0..8 { totals[k] = @words[k] & ((1 << total_bits) - 1) }
  for k in 0..4 {
    totals[8 + k] = (@halves[k] +% (@halves[4 + k] <<% half_bits)) & ((1 << total_bits) - 1)
  }

  totals
}

pub fn RunningTotals.memory_size(self) -> Size { @corners.size * 64 }
