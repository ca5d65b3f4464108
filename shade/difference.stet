// How far apart two masks are, with each changed bit judged by the sunlight that it stands for.

import ./bits { words_for }
import ./rounding { full_burden }

const planes = 4

// A direction that's brighter than the allowance costs one correction, however bright it is, so
// weights stop growing there.
const max_weight = (1 << planes) - 1

// For each word of a mask, plane k has bit k of the weights of that word's 64 directions. So a
// weighted sum over 64 directions takes just four bit counts.
pub type Weights { words: List<[u64; planes]> }

// Any direction with some sunlight weighs at least 1.
pub fn Weights.new(burdens: [Int]) -> Weights {
  var words = List.filled(words_for(burdens.size), [u64(0); planes])
  for direction, burden in burdens {
    weight = (min(burden, full_burden) * max_weight).ceil_div(full_burden)
    for k in 0..planes {
      words[direction / 64][k] |= u64((weight >> k) & 1) << (direction % 64)
    }
  }

  Weights { words }
}

// Returns the total weight of the directions in which two masks differ.
pub simd fn Weights.difference(self, a: [u64], b: [u64]) -> Int {
  require a.size == @words.size, b.size == @words.size

  var total = 0
  for i, word in @words {
    changed = a[i] ^ b[i]
    for k in 0..planes { total = total +% ((changed & word[k]).count_ones() << k) }
  }

  total
}
