// A group of points that's being split: its tally, and the order of its members. That order picks
// the sample and settles ties, so the roof doesn't depend on how the points fall into tiles.

import sorted/numbers
import ./bits { items_at, positions_where, set_bit }
import ./tally { Tally }

// Large groups are judged by this many of their members.
pub const sample_size = 32

pub data Group {
  tally: Tally,

  // Each member's lane.
  order: List<u32>,
}

// Puts the members in the order of their points.
pub fn Group.new(take tally: Tally) -> Group {
  var keys = List.filled_by(
    tally.sheet.points.size,
    lane => (u64(tally.sheet.points[lane]) << 32) | u64(lane),
  )
  numbers.sort_u64s(edit keys)
  Group { tally, order: keys.map(key => u32.wrap(key)) }
}

// Returns the places of a sample's members, in a group of the given size.
pub inline fn sample_places(size: Size) -> List<Size> {
  if size <= sample_size { return List.filled_by(size, i => i) }
  List.filled_by(sample_size, i => i * size / sample_size)
}

// Returns the lanes of the group's sample.
pub fn Group.sample(self) -> List<u32> { sample_places(@order.size).map(place => @order[place]) }

// Returns the lanes that pass a test, and then the rest.
pub inline fn Group.divide(self, test: fn(u32) -> Bool) -> (List<u32>, List<u32>) {
  passing = positions_where(@order.size, i => test(@order[i]))
  failing = positions_where(@order.size, i => not test(@order[i]))
  (items_at(@order, passing), items_at(@order, failing))
}

// Returns the group that has the given lanes as its members, in that order.
pub simd fn Group.select(self, lanes: [u32]) -> Group {
  var chosen = List.filled(@tally.sheet.words(), u64(0))
  for lane in lanes { set_bit(edit chosen, lane) }

  // A member's new lane is the number of chosen lanes before its old one.
  var before = List.filled(chosen.size, 0)
  for word in 1..chosen.size {
    before[word] = before[word - 1] + chosen[word - 1].count_ones()
  }

  Group {
    tally: Tally.of_lanes(@tally.sheet, chosen),
    order: lanes.map(lane => {
      below = chosen[lane >> 6] & ((u64(1) << Int(lane & 63)) - 1)
      u32(before[lane >> 6] + below.count_ones())
    }),
  }
}
