// Checks a finished roof against the masks that it came from. It uses none of the packer's limits
// or choices, so a mistake in the search for shared masks can't reach a caller.

import ./allowance { Allowance }
import ./bits { words_for }
import ./roof { Roof }
import ./sky_masks { SkyMasks }
import ./sun { MonthlyLight, months }

// Whether no blocked direction was opened, and no point lost more than the allowance.
pub simd fn keeps_promises(roof: Roof, masks: SkyMasks, allowance: Allowance) -> Bool {
  var decoded = List.filled(words_for(masks.directions), u64(0))
  for point in 0..masks.points() {
    mask = masks.mask(point)
    roof.decode_point(point, edit decoded)
    if opens_blocked(mask, decoded) { return false }
    light = roof.sun.light_through(mask.size, i => mask[i])
    lost = roof.sun.light_through(mask.size, i => mask[i] & ~decoded[i])
    if not is_allowed(lost, light, allowance) { return false }
  }

  true
}

inline fn opens_blocked(mask: [u64], decoded: [u64]) -> Bool {
  require decoded.size == mask.size
  claim result == any i, word in mask { decoded[i] & ~word != 0 }

  var opened = u64(0)
  for i, word in mask { opened |= decoded[i] & ~word }
  opened != 0
}

inline fn is_allowed(lost: MonthlyLight, light: MonthlyLight, allowance: Allowance) -> Bool {
  every month in 0..months {
    match allowance {
      :fixed(amounts) => lost[month] <= amounts[month]
      :basis_points(share) => Int(lost[month]) * 10_000 <= Int(light[month]) * share
    }
  }
}
