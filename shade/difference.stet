// How far apart masks are, with each changed bit judged by the sunlight that it stands for. A group
// is split around two poles, which are members that are far apart.

import masks
import cpu/simd512
import ./bits { items_at, positions_where, words_for }
import ./gathering { Part, divide_parts }
import ./rounding { full_burden }
import ./sheet { Sheet, weigh }
import ./tile { Tile }

const planes = 4

// A direction that's brighter than the allowance costs one correction, however bright it is, so
// weights stop growing there.
const max_weight = (1 << planes) - 1

pub type Weights { by_direction: List<i16> }

// Any direction with some sunlight weighs at least 1.
pub fn Weights.new(burdens: [Int]) -> Weights {
  by_direction = burdens.map(burden => {
    i16((min(burden, full_burden) * max_weight).ceil_div(full_burden))
  })

  Weights { by_direction }
}

// Returns the total weight of the directions in which each lane differs from the lane `from`.
pub simd fn Weights.differences(self, sheet: Sheet, from: Size) -> List<Int> {
  columns = sheet.columns_at(from >> 6)
  var weights = items_at(@by_direction, sheet.directions), base = 0
  for i, edit weight in weights {
    is_open = (columns[i] >> (from & 63)) & 1 == 1
    base += if is_open { Int(weight) } else { 0 }
    weight = if is_open { -weight } else { weight }
  }

  var totals = sheet.weigh_by_lane(sheet.columns, weights)
  for edit total in totals { total += base }
  totals
}

// Returns the places in `lanes` of two masks that are far apart, or none if they're all alike.
pub fn Weights.poles(self, sheet: Sheet, lanes: [u32]) -> (Size, Size)? {
  (a, distance) = @farthest(sheet, lanes, 0)
  if distance == 0 { return none }
  (a, @farthest(sheet, lanes, a).0)
}

fn Weights.farthest(self, sheet: Sheet, lanes: [u32], from: Size) -> (Size, Int) {
  differences = @differences(sheet, lanes[from])
  place = lanes.find_max_by(lane => differences[lane]) else panic("a group has members")
  (place, differences[lanes[place]])
}

// The disputes in which two poles differ. A weight is positive if it's the second pole that has the
// direction open, and negative if it's the first.
data Contrast { disputes: List<Size>, weights: List<i16> }

inline fn Weights.contrast(self, sheet: Sheet, a: Size, b: Size) -> Contrast {
  (at_a, at_b) = (sheet.columns_at(a >> 6), sheet.columns_at(b >> 6))
  disputes =
    positions_where(at_a.size, i => ((at_a[i] >> (a & 63)) ^ (at_b[i] >> (b & 63))) & 1 == 1)
  weights = disputes.map(i => {
    sign = i16((at_b[i] >> (b & 63)) & 1) * 2 - 1
    @by_direction[sheet.directions[i]] * sign
  })

  Contrast { disputes, weights }
}

// For each lane, returns its difference from the lane `a`, less its difference from the lane `b`.
pub simd fn Weights.leanings(self, sheet: Sheet, a: Size, b: Size) -> List<Int> {
  contrast = @contrast(sheet, a, b)
  var columns = List.filled(sheet.words() * contrast.disputes.size, u64(0))
  for word in 0..sheet.words() {
    source = sheet.columns_at(word)
    for k, edit column in columns.chunk(word, contrast.disputes.size) {
      column = source[contrast.disputes[k]]
    }
  }

  base = contrast.weights.sum(weight => Int(weight))
  var totals = sheet.weigh_by_lane(columns, contrast.weights)
  for edit total in totals { total = 2 * total - base }
  totals
}

// Two poles, in a form that divides a tile's points between them without gathering them.
pub type Divider {
  // Each direction's weight as in a Contrast, or 0 if the poles agree.
  weights: List<i16>,

  // For each word of a mask, plane k has bit k of the size of its 64 directions' weights. So a
  // weighted sum over 64 directions takes just four bit counts.
  planes: [List<u64>; planes],

  // The directions that only the first pole has open, and the difference between the poles.
  only_first: List<u64>,
  distance: Int,
}

pub fn Weights.divider(self, sheet: Sheet, a: Size, b: Size) -> Divider {
  blank = List.filled(words_for(@by_direction.size), u64(0))
  var divider = Divider {
    weights: List.filled(@by_direction.size, i16(0)),
    planes: [blank; planes],
    only_first: blank,
    distance: 0,
  }

  contrast = @contrast(sheet, a, b)
  for k, weight in contrast.weights {
    direction = sheet.directions[contrast.disputes[k]]
    (word, bit, size) = (direction >> 6, direction & 63, Int(weight).abs())
    divider.weights[direction] = weight
    for plane in 0..planes {
      divider.planes[plane][word] |= u64((size >> plane) & 1) << bit
    }

    divider.only_first[word] |= u64(weight < 0) << bit
    divider.distance += size
  }

  divider
}

// Returns the points that are nearer to the second pole, after the rest.
pub simd fn Divider.divide(self, tiles: [Tile], parts: [Part]) -> (List<Part>, List<Part>) {
  simd512.enable()
  divide_parts(parts, tile => @nearer_to_second(tiles[tile]))
}

// A point is nearer to the second pole if it agrees with it on over half of the poles' difference.
// Most tiles lie wholly on one side, however their varying directions go.
inline fn Divider.nearer_to_second(self, tile: Tile) -> u64 {
  only_first = @only_first[..]
  (open, varying) = (tile.open[..only_first.size], tile.varying[..only_first.size])
  least = @weight_of(i => (open[i] ^ only_first[i]) & ~varying[i])
  if 2 * least > @distance { return u64.max_value() }
  if 2 * (least + @weight_of(i => varying[i])) <= @distance { return 0 }

  base = least + @weight_of(i => varying[i] & only_first[i])
  var columns = List.filled(tile.columns.size, u64(0)), weights = List.filled(columns.size, i16(0))
  var count = 0
  tile.each_varying((i, direction) => {
    weight = @weights[direction]
    (columns[count], weights[count]) = (tile.columns[i], weight)
    count += Int(weight != 0)
  })

  sums = weigh(columns[..count], weights[..count])
  threshold = @distance / 2 - base
  masks.bitmask_x64(lane => sums[lane] > threshold)
}

inline fn Divider.weight_of(self, word_at: fn(Size) -> u64) -> Int {
  size = @only_first.size
  (ones, twos) = (@planes[0][..size], @planes[1][..size])
  (fours, eights) = (@planes[2][..size], @planes[3][..size])
  var total = 0
  for i in 0..size {
    word = word_at(i)
    total += (word & ones[i]).count_ones()
      + 2 * (word & twos[i]).count_ones()
      + 4 * (word & fours[i]).count_ones()
      + 8 * (word & eights[i]).count_ones()
  }

  total
}
