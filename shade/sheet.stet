// Some points' masks turned on their side, so that one direction can be read for 64 points at once.
// Each point has a lane, and each of the chosen directions has a column.

import cpu/simd512
import ./bits { first_bits, set_bit, words_for }

pub data Sheet {
  // The point in each lane.
  points: List<Size>,

  // The directions that have columns, in rising order. All the points agree in the others.
  directions: List<Size>,

  // For each word of lanes in turn, the lanes at which each of those directions is open.
  columns: List<u64>,
}

pub inline fn Sheet.words(self) -> Size { words_for(@points.size) }

pub inline fn Sheet.columns_at(self, word: Size) -> [u64] { @columns.chunk(word, @directions.size) }

// Returns the lanes at which a column is open, among a block of sixteen.
pub inline fn Sheet.open_in_block(self, block: Size, column: Size) -> u16 {
  u16.wrap(@columns[(block >> 2) * @directions.size + column] >> ((block & 3) * 16))
}

// Returns a mask with a bit for each of the first `count` lanes.
pub fn Sheet.first_lanes(self, count: Size) -> List<u64> {
  List.filled_by(@words(), word => first_bits((count - word * 64).clamp(0, 64)))
}

// Returns how many of some lanes have each column open.
pub simd fn Sheet.open_among(self, lanes: [u64]) -> List<Int> {
  simd512.enable()
  var counts = List.filled(@directions.size, 0)
  for word, chosen in lanes {
    if chosen == 0 { continue }
    columns = @columns_at(word)
    for i, edit count in counts { count += (columns[i] & chosen).count_ones() }
  }

  counts
}

// Returns about half of the lanes: the first ones, in the order of their keys and then their masks.
// Lanes that tie in both aren't parted, since each part would then need its own copy of the mask.
pub fn Sheet.first_half(self, keys: [Int]) -> List<u64> {
  require keys.size == @points.size, keys.size > 0

  middle = keys.size / 2
  middle_key = keys.sorted()[middle]

  // The lanes that come before the middle one, and those that tie with it so far.
  var before = List.filled(@words(), u64(0)), tied = List.filled(@words(), u64(0))
  for lane, key in keys {
    if key < middle_key { set_bit(edit before, lane) }
    if key == middle_key { set_bit(edit tied, lane) }
  }

  var blocked = List.filled(@words(), u64(0))
  for column in 0..@directions.size {
    for word, edit lanes in blocked { lanes = tied[word] & ~@columns_at(word)[column] }
    if count_lanes(before) + count_lanes(blocked) > middle {
      tied.copy_from(blocked)
    } else {
      for word, lanes in blocked {
        before[word] |= lanes
        tied[word] ^= lanes
      }
    }
  }

  // The lanes that still tie join the smaller side.
  if 2 * count_lanes(before) + count_lanes(tied) < keys.size {
    for word, lanes in tied { before[word] |= lanes }
  }

  before
}

fn count_lanes(lanes: [u64]) -> Int { lanes.sum(word => word.count_ones()) }

// Returns how many bits each lane has set, in columns that are laid out like the sheet's.
pub fn Sheet.count_by_lane(self, columns: [u64]) -> List<Int> {
  @weigh_by_lane(columns, List.filled(@directions.size, i16(1)))
}

// Returns the total weight of each lane's bits, in columns that are laid out like the sheet's.
pub simd fn Sheet.weigh_by_lane(self, columns: [u64], weights: [i16]) -> List<Int> {
  simd512.enable()
  var totals = List<Int>()
  totals.reserve(@words() * 64)
  for word in 0..@words() {
    totals.extend(weigh(columns.chunk(word, weights.size), weights))
  }

  totals.truncate(@points.size)
  totals
}

// Returns the total weight of the columns that have each lane set. No weight is further from 0 than
// 15, so the sums of 2,048 columns fit in 16 bits.
pub inline fn weigh(columns: [u64], weights: [i16]) -> [Int; 64] {
  require columns.size == weights.size

  var totals = [0; 64]
  for first in 0..columns.size by 2048 {
    var sums = [i16(0); 64]
    for i in first..min(first + 2048, columns.size) {
      (column, weight) = (columns[i], weights[i])
      for k in 0..64 {
        sums[k] = if (column >> k) & 1 == 1 { sums[k] +% weight } else { sums[k] }
      }
    }

    for k in 0..64 { totals[k] += Int(sums[k]) }
  }

  totals
}
