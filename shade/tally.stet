// A group's masks turned on their side, so that one direction can be read for 64 members at once.
// Each member has a lane. A direction that's open for only some of them is a dispute, and the
// others are left out.

import cpu/simd512
import ./bits { each_bit, first_bits, items_at, positions_where, set_bit, words_for }
import ./squeeze { Squeeze }

pub data Tally {
  // The point in each lane.
  points: List<Size>,

  // The disputes in rising order, and how many members have each one open.
  directions: List<Size>,
  open_counts: List<Int>,

  // For each word of lanes in turn, the lanes at which each dispute is open.
  columns: List<u64>,
}

pub inline fn Tally.words(self) -> Size { words_for(@points.size) }

pub inline fn Tally.columns_at(self, word: Size) -> [u64] { @columns.chunk(word, @directions.size) }

// Returns the lanes at which a dispute is open, among a block of sixteen.
pub inline fn Tally.open_in_block(self, block: Size, dispute: Size) -> u16 {
  u16.wrap(@columns[(block >> 2) * @directions.size + dispute] >> ((block & 3) * 16))
}

// Returns a mask with a bit for each of the first `count` lanes.
pub fn Tally.first_lanes(self, count: Size) -> List<u64> {
  List.filled_by(@words(), word => first_bits((count - word * 64).clamp(0, 64)))
}

// Returns how many of some lanes have each dispute open.
pub simd fn Tally.open_among(self, lanes: [u64]) -> List<Int> {
  simd512.enable()
  var counts = List.filled(@directions.size, 0)
  for word, chosen in lanes {
    if chosen == 0 { continue }
    columns = @columns_at(word)
    for i, edit count in counts { count += (columns[i] & chosen).count_ones() }
  }

  counts
}

// Returns the tally of some of the members, whose lanes stay in the same order.
pub simd fn Tally.select(self, lanes: [u64]) -> Tally {
  simd512.enable()
  var points = List<Size>.filled(lanes.sum(word => word.count_ones()), 0), filled = 0
  each_bit(
    lanes.size,
    word => lanes[word],
    lane => {
      points[filled] = @points[lane]
      filled += 1
    },
  )

  counts = @open_among(lanes)
  kept = positions_where(counts.size, i => (counts[i] > 0) & (counts[i] < points.size))
  var columns = List.filled(words_for(points.size) * kept.size, u64(0))
  var moved = List.filled(kept.size, u64(0)), next_lane = 0
  for word, chosen in lanes {
    if chosen == 0 { continue }
    source = @columns_at(word)
    for k, i in kept { moved[k] = source[i] & chosen }
    if chosen != first_bits(chosen.count_ones()) {
      squeeze = Squeeze.new(chosen)
      for edit column in moved { column = squeeze.apply(column) }
    }

    (to, shift) = (next_lane >> 6, next_lane & 63)
    for k, edit column in columns.chunk(to, kept.size) { column |= moved[k] <<% shift }
    if shift + chosen.count_ones() > 64 {
      for k, edit column in columns.chunk(to + 1, kept.size) { column = moved[k] >> (64 - shift) }
    }

    next_lane += chosen.count_ones()
  }

  Tally {
    points,
    directions: items_at(@directions, kept),
    open_counts: items_at(counts, kept),
    columns,
  }
}

// Returns about half of the lanes: the first ones, in the order of their keys and then their masks.
// Lanes that tie in both aren't parted, since each part would then need its own copy of the mask.
pub fn Tally.first_half(self, keys: [Int]) -> List<u64> {
  require keys.size == @points.size, keys.size > 0

  middle = keys.size / 2
  middle_key = keys.sorted()[middle]

  // The lanes that come before the middle one, and those that tie with it so far.
  var before = List.filled(@words(), u64(0)), tied = List.filled(@words(), u64(0))
  for lane, key in keys {
    if key < middle_key { set_bit(edit before, lane) }
    if key == middle_key { set_bit(edit tied, lane) }
  }

  var blocked = List.filled(@words(), u64(0))
  for dispute in 0..@directions.size {
    for word, edit lanes in blocked { lanes = tied[word] & ~@columns_at(word)[dispute] }
    if count_lanes(before) + count_lanes(blocked) > middle {
      tied.copy_from(blocked)
    } else {
      for word, lanes in blocked {
        before[word] |= lanes
        tied[word] ^= lanes
      }
    }
  }

  // The lanes that still tie join the smaller side.
  if 2 * count_lanes(before) + count_lanes(tied) < keys.size {
    for word, lanes in tied { before[word] |= lanes }
  }

  before
}

fn count_lanes(lanes: [u64]) -> Int { lanes.sum(word => word.count_ones()) }

// Returns how many bits each lane has set, in columns that are laid out like the tally's.
pub fn Tally.count_by_lane(self, columns: [u64]) -> List<Int> {
  @weigh_by_lane(columns, List.filled(@directions.size, i16(1)))
}

// Returns the total weight of each lane's bits, in columns that are laid out like the tally's.
pub simd fn Tally.weigh_by_lane(self, columns: [u64], weights: [i16]) -> List<Int> {
  simd512.enable()
  var totals = List<Int>()
  totals.reserve(@words() * 64)
  for word in 0..@words() {
    totals.extend(weigh(columns.chunk(word, weights.size), weights))
  }

  totals.truncate(@points.size)
  totals
}

// Returns the total weight of the columns that have each lane set. No weight is further from 0 than
// 15, so the sums of 2,048 columns fit in 16 bits.
pub inline fn weigh(columns: [u64], weights: [i16]) -> [Int; 64] {
  require columns.size == weights.size

  var totals = [0; 64]
  for first in 0..columns.size by 2048 {
    var sums = [i16(0); 64]
    for i in first..min(first + 2048, columns.size) {
      (column, weight) = (columns[i], weights[i])
      for k in 0..64 {
        sums[k] = if (column >> k) & 1 == 1 { sums[k] +% weight } else { sums[k] }
      }
    }

    for k in 0..64 { totals[k] += Int(sums[k]) }
  }

  totals
}
