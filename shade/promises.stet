// What packing promises of each point, in the words of SPEC.md. None of this is compiled.

import ./allowance { Allowance }
import ./roof { Roof }
import ./sky_masks { SkyMasks }
import ./sun { months }

// Every direction that's blocked at the point is blocked in its decoded mask.
pub spec fn keeps_shade(roof: Roof, masks: SkyMasks, point: Int) -> Bool {
  opaque
  roof.mask(point).size == masks.directions
    and every direction, is_open in roof.mask(point) { masks.mask(point)[direction] or not is_open }
}

// In each month, the point's decoded mask lets through no more sunlight than its real one, and less
// by no more than the allowance.
pub spec fn keeps_light(roof: Roof, masks: SkyMasks, allowance: Allowance, point: Int) -> Bool {
  opaque
  every month in 0..months {
    is_fair(roof.light(point, month), roof.sun.light(masks.mask(point), month), allowance, month)
  }
}

pub spec fn is_fair(kept: Int, real: Int, allowance: Allowance, month: Int) -> Bool {
  require 0 <= month < months

  kept <= real and match allowance {
    :fixed(amounts) => real - kept <= amounts[month]
    :basis_points(share) => (real - kept) * 10_000 <= real * share
  }
}
