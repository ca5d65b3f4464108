// What a group's members disagree about. A direction that's open for only some of them is a
// dispute.

import cpu/simd512
import ./bits { each_bit, first_bits, items_at, positions_where, words_for }
import ./sheet { Sheet }
import ./squeeze { Squeeze }

pub data Tally {
  // It has a lane for each member, and a column for each dispute and for nothing else.
  sheet: Sheet,

  // How many members have each dispute open.
  open_counts: List<Int>,
}

// Returns the tally of some of a sheet's points, whose lanes stay in the same order.
pub simd fn Tally.of_lanes(sheet: Sheet, lanes: [u64]) -> Tally {
  simd512.enable()
  var points = List<Size>.filled(lanes.sum(word => word.count_ones()), 0), filled = 0
  each_bit(
    lanes.size,
    word => lanes[word],
    lane => {
      points[filled] = sheet.points[lane]
      filled += 1
    },
  )

  counts = sheet.open_among(lanes)
  kept = positions_where(counts.size, i => (counts[i] > 0) & (counts[i] < points.size))
  var columns = List.filled(words_for(points.size) * kept.size, u64(0))
  var moved = List.filled(kept.size, u64(0)), next_lane = 0
  for word, chosen in lanes {
    if chosen == 0 { continue }
    source = sheet.columns_at(word)
    for k, i in kept { moved[k] = source[i] & chosen }
    if chosen != first_bits(chosen.count_ones()) {
      squeeze = Squeeze.new(chosen)
      for edit column in moved { column = squeeze.apply(column) }
    }

    (to, shift) = (next_lane >> 6, next_lane & 63)
    for k, edit column in columns.chunk(to, kept.size) { column |= moved[k] <<% shift }
    if shift + chosen.count_ones() > 64 {
      for k, edit column in columns.chunk(to + 1, kept.size) { column = moved[k] >> (64 - shift) }
    }

    next_lane += chosen.count_ones()
  }

  Tally {
    sheet: Sheet { points, directions: items_at(sheet.directions, kept), columns },
    open_counts: items_at(counts, kept),
  }
}
