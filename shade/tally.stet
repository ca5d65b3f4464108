// A group's masks turned on their side, so that one direction can be read for 64 members at once.
// Each member has a lane. A direction that's open for only some of them is a dispute, and the
// others are left out.

import cpu/simd512
import ./bits { each_bit, first_bits, positions_where, words_for }
import ./squeeze { Squeeze }

pub data Tally {
  // The point in each lane.
  points: List<Size>,

  // The disputes in rising order, and how many members have each one open.
  directions: List<Size>,
  open_counts: List<Int>,

  // For each word of lanes in turn, the lanes at which each dispute is open.
  columns: List<u64>,
}

pub inline fn Tally.words(self) -> Size { words_for(@points.size) }

pub inline fn Tally.columns_at(self, word: Size) -> [u64] { @columns.chunk(word, @directions.size) }

// Returns the lanes at which a dispute is open, among a block of sixteen.
pub inline fn Tally.open_in_block(self, block: Size, dispute: Size) -> u16 {
  u16.wrap(@columns[(block >> 2) * @directions.size + dispute] >> ((block & 3) * 16))
}

// Returns a mask with a bit for each of the first `count` lanes.
pub fn Tally.first_lanes(self, count: Size) -> List<u64> {
  List.filled_by(@words(), word => first_bits((count - word * 64).clamp(0, 64)))
}

// Returns how many of some lanes have each dispute open.
pub simd fn Tally.open_among(self, lanes: [u64]) -> List<Int> {
  simd512.enable()
  var counts = List.filled(@directions.size, 0)
  for word, chosen in lanes {
    if chosen == 0 { continue }
    columns = @columns_at(word)
    for i, edit count in counts { count = count +% (columns[i] & chosen).count_ones() }
  }

  counts
}

// Returns the tally of some of the members, whose lanes stay in the same order.
pub simd fn Tally.select(self, lanes: [u64]) -> Tally {
  simd512.enable()
  var points = List<Size>.filled(lanes.sum(word => word.count_ones()), 0), filled = 0
  each_bit(
    lanes.size,
    word => lanes[word],
    lane => {
      points[filled] = @points[lane]
      filled += 1
    },
  )

  counts = @open_among(lanes)
  kept = positions_where(counts.size, i => (counts[i] > 0) & (counts[i] < points.size))
  var columns = List.filled(words_for(points.size) * kept.size, u64(0))
  var moved = List.filled(kept.size, u64(0)), next_lane = 0
  for word, chosen in lanes {
    if chosen == 0 { continue }
    source = @columns_at(word)
    for k, i in kept { moved[k] = source[i] & chosen }
    if chosen & (chosen +% 1) != 0 {
      squeeze = Squeeze.new(chosen)
      for edit column in moved { column = squeeze.apply(column) }
    }

    (to, shift) = (next_lane >> 6, next_lane & 63)
    for k, edit column in columns.chunk(to, kept.size) { column |= moved[k] <<% shift }
    if shift + chosen.count_ones() > 64 {
      for k, edit column in columns.chunk(to + 1, kept.size) { column = moved[k] >> (64 - shift) }
    }

    next_lane += chosen.count_ones()
  }

  Tally {
    points,
    directions: kept.map(i => @directions[i]),
    open_counts: kept.map(i => counts[i]),
    columns,
  }
}
