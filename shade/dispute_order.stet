// A fast stable sort for the few hundred directions that a group disputes.

import cpu/simd512
import sorted/numbers
import ./bits { bits_to_choose, first_bits }

// With more keys than this, too few bits would be left for a rounded key.
const max_shared_positions = 1 << 20

// Returns the positions of the keys from the least to the greatest, with equal keys in the order
// that they're given. No key is negative or a NaN.
//
// Each position shares 32 bits with a rounded key, so that they can be sorted in vectors. Keys that
// were rounded to the same number are put right afterward.
pub simd fn rising_order(keys: [F64]) -> List<Size> {
  simd512.enable()
  if keys.size > max_shared_positions {
    return List<Size>.filled_by(keys.size, i => i).sorted_by(i => keys[i])
  }

  position_bits = u32(first_bits(bits_to_choose(keys.size)))
  var order = List.filled(keys.size, u32(0))
  for i, key in keys {
    order[i] = ((F32(key).bits() <<% 1) & ~position_bits) | u32.wrap(i)
  }

  numbers.sort_u32s(edit order)

  var i = 1
  while i < order.size {
    rounded = order[i] | position_bits
    if order[i - 1] | position_bits == rounded
        and keys[order[i - 1] & position_bits] > keys[order[i] & position_bits] {
      var start = i
      while start > 0 and order[start - 1] | position_bits == rounded { start -= 1 }
      while i < order.size and order[i] | position_bits == rounded { i += 1 }
      order[start..i].sort_by(entry => keys[entry & position_bits])
    }

    i += 1
  }

  var positions = List<Size>.filled(order.size, 0)
  for k, entry in order { positions[k] = entry & position_bits }
  positions
}

test "rising_order agrees with a stable sort, even on keys that are nearly equal" (
  pairs: List<(u8, u8)>,
) {
  keys = pairs.map(((whole, part)) => F64(whole % 4) * 1e9 + F64(part % 8))
  expect rising_order(keys) == List<Size>.filled_by(keys.size, i => i).sorted_by(i => keys[i])
}
