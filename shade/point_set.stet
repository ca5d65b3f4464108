// Some of a grid's points, in at most a bit for each.

import masks
import ./bits { first_bits, is_set, words_for }
import ./panel as panels { Panel }
import ./sky_masks { OffRoof, Point, max_points }

pub type PointSet {
  pub readonly width: Size,
  pub readonly height: Size,

  // Row by row. Zeros at the end are left off, so that sets with the same points are equal.
  words: List<u64>,
}
  claim @width * @height <= max_points

PointSet is Equal

pub spec fn PointSet.has(self, x: Int, y: Int) -> Bool {
  0 <= x < @width and 0 <= y < @height and is_set(@words, y * @width + x)
}

pub spec fn PointSet.has_none_under(self, panel: Panel) -> Bool {
  every y in panel.y..panel.y + panel.height {
    every x in panel.x..panel.x + panel.width { not @has(x, y) }
  }
}

// Whether a point is the set's first under a panel, by y and then by x.
pub spec fn PointSet.is_first_under(self, panel: Panel, point: Point) -> Bool {
  panel.covers(point.x, point.y)
    and @has(point.x, point.y)
    and (every x in panel.x..point.x { not @has(x, point.y) })
    and every y in panel.y..point.y {
      every x in panel.x..panel.x + panel.width { not @has(x, y) }
    }
}

pub fn PointSet.new(width: Size, height: Size) -> PointSet {
  proved require width * height <= max_points
  claim result.width == width and result.height == height
  claim every y in 0..height {
    every x in 0..width { not result.has(x, y) }
  }

  PointSet { width, height, words: [] }
}

pub inline fn PointSet.is_empty(self) -> Bool { @words.is_empty() }

pub inline fn PointSet.contains(self, point: Point) -> Bool {
  proved require 0 <= point.x < @width, 0 <= point.y < @height
  claim result == @has(point.x, point.y)

  bit = point.y * @width + point.x
  bit / 64 < @words.size and bits.has_bit(@words, bit)
}

pub inline fn PointSet.first_under(self, panel: Panel) -> Point? {
  proved require panel.fits(@width, @height)
  claim if result is some(point) { @is_first_under(panel, point) } else { @has_none_under(panel) }

  if @is_empty() or panel.width == 0 { return none }
  for y in panel.y..panel.y + panel.height {
    row = y * @width
    if first_in_run(@words, row + panel.x, row + panel.x + panel.width) is some(bit) {
      return Point { x: bit - row, y }
    }
  }

  none
}

// Adds the points under a panel, or removes them.
pub fn PointSet.put(edit self, panel: Panel, is_member: Bool) {
  require panel.fits(@width, @height)
  claim @width == old @width and @height == old @height
  claim every y in 0..@height {
    every x in 0..@width {
      @has(x, y) == if panel.covers(x, y) { is_member } else { (old self).has(x, y) }
    }
  }

  // A grid with no points can still have 2^31 rows.
  if panel.width == 0 { return }
  for y in panel.y..panel.y + panel.height {
    invariant every row in 0..@height {
      every x in 0..@width {
        @has(x, row)
          == if row < y and panel.covers(x, row) { is_member } else { (old self).has(x, row) }
      }
    }

    first = y * @width + panel.x
    put_run(edit @words, first, first + panel.width, is_member)
  }

  drop_last_zeros(edit @words)
}

// Adds some points, or removes them. If one is off the grid, nothing changes.
pub fn PointSet.put_points(edit self, points: [Point], is_member: Bool) fails OffRoof {
  claim succeeds == every point in points { 0 <= point.x < @width and 0 <= point.y < @height }
  claim @width == old @width and @height == old @height
  claim every y in 0..@height {
    every x in 0..@width {
      @has(x, y)
        == if succeeds and points.has(Point { x, y }) { is_member } else { (old self).has(x, y) }
    }
  }

  if not points.all(point => 0 <= point.x < @width and 0 <= point.y < @height) { fail OffRoof {} }
  for point in points {
    @put(Panel { x: point.x, y: point.y, width: 1, height: 1 }, is_member)
  }
}

// Returns a bit for each point, row by row and lowest first, padded with zeros to a whole byte.
pub fn PointSet.to_bytes(self) -> List<u8> {
  var bytes = List<u8>()
  for word in @words { bytes.put_le64(word) }
  size = (@width * @height).ceil_div(8)
  bytes.grow_to(size, 0)
  bytes.truncate(size)
  bytes
}

// Returns none if a padding bit is set.
pub fn PointSet.from_bytes(width: Size, height: Size, bytes: [u8]) -> PointSet? {
  proved require width * height <= max_points
  require bytes.size == (width * height).ceil_div(8)
  claim if result is some(set) { set.width == width and set.height == height }

  used = width * height % 8
  if used > 0 and bytes[bytes.size - 1] >> used != 0 { return none }
  var words = List.filled(bytes.size.ceil_div(8), u64(0))
  for i, byte in bytes { words[i / 8] |= u64(byte) << (i % 8 * 8) }
  drop_last_zeros(edit words)
  PointSet { width, height, words }
}

pub fn PointSet.memory_size(self) -> Size { @words.size * 8 }

// Returns the first of the bits first..end that's set.
inline fn first_in_run(words: [u64], first: Size, end: Size) -> Size? {
  proved require first < end <= max_points
  claim if result is some(bit) { first <= bit < end and is_set(words, bit) }
  claim every bit in first..(result else end) { not is_set(words, bit) }

  for i in first / 64..min(words_for(end), words.size) {
    found = words[i] & run_in_word(i, first, end)
    if found != 0 { return i * 64 + masks.first_set_bit(found) }
  }

  none
}

fn put_run(edit words: List<u64>, first: Size, end: Size, is_on: Bool) {
  require first < end <= max_points
  claim every bit in 0..max_points {
    is_set(words, bit) == if first <= bit < end { is_on } else { is_set(old words, bit) }
  }

  if is_on { words.grow_to(words_for(end), 0) }
  for i in first / 64..min(words_for(end), words.size) {
    run = run_in_word(i, first, end)
    words[i] = if is_on { words[i] | run } else { words[i] & ~run }
  }
}

// Returns word i of a string that has just the bits first..end set.
inline fn run_in_word(i: Size, first: Size, end: Size) -> u64 {
  proved require first / 64 <= i < words_for(end)
  claim every k in 0..64 { ((result >> k) & 1 == 1) == (first <= 64 * i + k < end) }

  first_bits(min(end - 64 * i, 64)) & ~first_bits(max(first - 64 * i, 0))
}

fn drop_last_zeros(edit words: List<u64>) {
  claim every bit in 0..max_points { is_set(words, bit) == is_set(old words, bit) }

  while words.last() == 0 { _ = words.pop() }
}
