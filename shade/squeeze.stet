// Packs the chosen lanes of a word together at its low end, in order.

pub type Squeeze {
  lanes: u64,

  // In step k, these bits move down by 2^k places.
  moves: [u64; 6],
}

// A bit has to move by the number of gaps below it. Each step finds one binary digit of that number
// for all the bits at once (Hacker's Delight, section 7-4).
pub inline fn Squeeze.new(lanes: u64) -> Squeeze {
  var moves = [u64(0); 6], left = lanes, gaps = ~lanes <<% 1
  for step in 0..6 {
    var is_odd = gaps
    for k in 0..6 { is_odd ^= is_odd <<% (1 << k) }
    moves[step] = is_odd & left
    left = (left ^ moves[step]) | (moves[step] >> (1 << step))
    gaps &= ~is_odd
  }

  Squeeze { lanes, moves }
}

pub inline fn Squeeze.apply(self, word: u64) -> u64 {
  var bits = word & @lanes
  for step in 0..6 {
    moving = bits & @moves[step]
    bits = (bits ^ moving) | (moving >> (1 << step))
  }

  bits
}

test "the chosen bits come out side by side" (word: u64, lanes: u64) {
  var expected = u64(0), count = 0
  for lane in 0..64 {
    if (lanes >> lane) & 1 == 0 { continue }
    expected |= ((word >> lane) & 1) << count
    count += 1
  }

  expect Squeeze.new(lanes).apply(word) == expected
}
