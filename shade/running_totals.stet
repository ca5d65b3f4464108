// A summed-area table. Each corner of the grid has the sunlight at all the points above it and to
// its left, so any rectangle's total comes from four corners.
//
// The sums are kept modulo 2^40, so that a corner's twelve months fit in eight words. That gives
// the exact total of any points that are too few to reach 2^40, and more are added up in pieces.

import masks
import parallel
import cpu/simd512
import ./sky_masks { OffRoof, Point, max_points }
import ./sun { MonthlyLight, MonthlyTotals, months }

const total_bits = 40
const half_bits = 20

const max_bands = 8
const min_band_height = 8

// Word k is month k's sum plus 2^40 times a half of one of the last four months' sums. Words 0 to 3
// have their lower halves, and words 4 to 7 their upper halves. When four corners are combined,
// month k's total is left in the lowest 40 bits. A stored corner is the sum of two of these, so its
// lower halves are under 2^21, and four corners' halves with their signs fit in the 24 bits above.
type Corner = [Int; 8]

type Side = Int where 0 <= it <= max_points

// The total of some rectangles.
data Sum { words: Corner = [0; 8], halves: [Int; 8] = [0; 8] }

pub type RunningTotals {
  width: Side,
  height: Side,

  // The most points whose sunlight is sure to be under 2^40.
  piece_size: Size where it > 0,

  // Row by row, with one more row and column than there are points.
  corners: List<Corner>,
}

// `read_row(y, edit lights)` gives the sunlight at a row's points, which is at most `open_sky`.
//
// Bands of rows are first summed by themselves, on every core. Then each band's corners get the
// sums of the bands above.
pub inline fn RunningTotals.new(
  width: Size,
  height: Size,
  open_sky: MonthlyLight,
  read_row: pure fn(Size, edit [MonthlyLight]),
) -> RunningTotals {
  stride = width + 1
  band_height = max(height.ceil_div(max_bands), min_band_height)
  (bands, band_size) = (height.ceil_div(band_height), band_height * stride)
  var corners = List.filled(stride * (height + 1), [0; 8])
  var sums = List.filled(bands * width, [0; months])
  edit rows = corners[stride..]
  parallel.each_index(bands, band => {
    edit band_rows = rows.chunk_up_to(band, band_size)
    edit band_sums = sums.chunk(band, width)
    var lights = List.filled(width, [u32(0); months])
    for row in 0..band_rows.size / stride {
      read_row(band * band_height + row, edit lights)
      add_row(lights, edit band_sums, edit band_rows.chunk(row, stride)[1..])
    }
  })

  for i in width..sums.size { sums[i] = plus(sums[i], sums[i - width]) }
  rows.parallel_chunks(band_size, (start, edit band_rows) => {
    if start > 0 {
      add_above(sums.chunk(start / band_size - 1, width), edit band_rows)
    }
  })

  brightest = Int(open_sky.max() else 0)
  RunningTotals { width, height, piece_size: ((1 << total_bits) - 1) / max(brightest, 1), corners }
}

// Moves the sums, which are only needed modulo 2^40, down by a row, and writes that row's corners.
simd fn add_row(lights: [MonthlyLight], edit sums: [MonthlyTotals], edit corners: [Corner]) {
  require sums.size == lights.size, corners.size == lights.size

  var left = [0; months]
  for x, light in lights {
    for month in 0..months { left[month] = left[month] +% Int(light[month]) }
    sum = plus(sums[x], left)
    sums[x] = sum
    corners[x] = corner_of(sum)
  }
}

simd fn add_above(sums: [MonthlyTotals], edit rows: [Corner]) {
  above = sums.map(sum => corner_of(sum))
  for row in 0..rows.size / (sums.size + 1) {
    for x, edit corner in rows.chunk(row, sums.size + 1)[1..] {
      for k in 0..8 { corner[k] = corner[k] +% above[x][k] }
    }
  }
}

inline fn plus(a: MonthlyTotals, b: MonthlyTotals) -> MonthlyTotals {
  var sum = a
  for month in 0..months { sum[month] = sum[month] +% b[month] }
  sum
}

inline fn corner_of(sum: MonthlyTotals) -> Corner {
  var corner = [0; 8]
  for k in 0..4 {
    corner[k] = sum[k] +% ((sum[8 + k] & ((1 << half_bits) - 1)) << total_bits)
  }

  for k in 0..4 {
    corner[4 + k] = sum[4 + k] +% ((sum[8 + k] >> half_bits) <<% total_bits)
  }

  corner
}

// The rectangle has to be on the roof.
pub inline fn RunningTotals.rectangle(
  self,
  x: Size,
  y: Size,
  width: Size,
  height: Size,
) -> MonthlyTotals {
  if width * height > @piece_size { return @in_pieces(x, y, width, height) }
  var sum = Sum {}
  @add(edit sum, y * (@width + 1) + x, width, height * (@width + 1))
  sum.totals()
}

fn RunningTotals.in_pieces(self, x: Size, y: Size, width: Size, height: Size) -> MonthlyTotals {
  columns = min(width, @piece_size)
  rows = @piece_size / columns
  stride = @width + 1
  var totals = [0; months]
  for top in y..y + height by rows {
    for left in x..x + width by columns {
      var sum = Sum {}
      down = min(rows, y + height - top) * stride
      @add(edit sum, top * stride + left, min(columns, x + width - left), down)
      for month, total in sum.totals() { totals[month] += total }
    }
  }

  totals
}

// Points that follow each other along a row or down a column are added as one thin rectangle.
pub fn RunningTotals.points(self, points: [Point]) -> MonthlyTotals fails OffRoof {
  var totals = [0; months]
  for piece in points.chunks(@piece_size) {
    middle = piece.size / 2
    is_downward = middle > 0 and piece[middle - 1].x == piece[middle].x
    for month, total in @runs(piece, is_downward) { totals[month] += total }
  }

  totals
}

simd fn RunningTotals.runs(self, points: [Point], is_downward: Bool) -> MonthlyTotals
    fails OffRoof {
  simd512.enable()
  if is_downward { @runs_by(points, 0, 1) } else { @runs_by(points, 1, 0) }
}

// In a run, each point is a step of (east, south) from the one before.
inline fn RunningTotals.runs_by(self, points: [Point], east: Int, south: Int) -> MonthlyTotals
    fails OffRoof {
  var sum = Sum {}, start = 0
  for at in 0..points.size by 64 {
    var ends = run_ends(points, at, east, south)
    while ends != 0 {
      end = at + masks.first_set_bit(ends) + 1
      ends = masks.clear_first_set_bit(ends)
      (x, y) = (points[start].x, points[start].y)
      (width, height) = if east == 1 { (end - start, 1) } else { (1, end - start) }
      if not (0 <= x <= @width - width and 0 <= y <= @height - height) { fail OffRoof {} }
      @add(edit sum, y * (@width + 1) + x, width, height * (@width + 1))
      start = end
    }
  }

  sum.totals()
}

// Has a bit set for each of the 64 points from `at` that ends a run. A step that wraps around is
// taken to continue one, but that run is off the roof either way.
inline fn run_ends(points: [Point], at: Size, east: Int, south: Int) -> u64 {
  require at < points.size

  var ends = if points.size - at <= 64 { u64(1) << (points.size - at - 1) } else { 0 }
  if points.size > 64 {
    // The last block overlaps the one before it.
    first = min(at, points.size - 65)
    block = points[first..first + 65]
    breaks = masks.bitmask_x64(k => is_break(block[k], block[k + 1], east, south))
    if at - first < 64 { ends |= breaks >> (at - first) }
  } else {
    for k in 0..points.size - 1 {
      ends |= u64(is_break(points[k], points[k + 1], east, south)) << k
    }
  }

  ends
}

inline fn is_break(point: Point, next: Point, east: Int, south: Int) -> Bool {
  ((point.x +% east) ^ next.x) | ((point.y +% south) ^ next.y) != 0
}

// Adds the rectangle whose corners are `across` and `down` places on from `first`.
inline fn RunningTotals.add(self, edit sum: Sum, first: Size, across: Size, down: Size) {
  (a, b) = (@corners[first], @corners[first + across])
  (c, d) = (@corners[first + down], @corners[first + down + across])
  for k in 0..8 {
    word = a[k] -% b[k] -% c[k] +% d[k]
    sum.words[k] = sum.words[k] +% word
    sum.halves[k] = sum.halves[k] +% (word >> total_bits)
  }
}

inline fn Sum.totals(self) -> MonthlyTotals {
  var totals = [0; months]
  for k in 0..8 { totals[k] = @words[k] & ((1 << total_bits) - 1) }
  for k in 0..4 {
    totals[8 + k] = (@halves[k] +% (@halves[4 + k] <<% half_bits)) & ((1 << total_bits) - 1)
  }

  totals
}

pub fn RunningTotals.memory_size(self) -> Size { @corners.size * 64 }
