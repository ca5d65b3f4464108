// What a sales adviser is promised, from packing a roof to reading a panel's total. The promises
// come first, and then the words that they use.

part shade/proofs/quotes

import ./shademask {
  Allowance, Layout, Month, Panel, ProposalRules, Roof, SkyMasks, SunTable, pack,
}
import ./shade/promises { keeps_light, keeps_shade }
import ./shade/sun as sunlight { months }

// No panel is quoted more sunlight than it really gets, or less by more than its points' allowance.
pub proof fn a_quote_is_fair(masks: SkyMasks, sun: SunTable, allowance: Allowance, panel: Panel) {
  claim every month in 0..months {
    if pack(masks, sun, allowance) returns roof and roof.panel_total(panel) returns quoted {
      is_fair_total(
        quoted[month],
        real_total(masks, sun, panel, month),
        panel.width * panel.height,
        allowance,
        month,
      )
    }
  } by {
    if pack(masks, sun, allowance) returns packed and packed.has_panel(panel) {
      panel_is_fair(packed, masks, allowance, panel, month)
    }
  }
}

// A saved roof loads as the same roof, with an index or without.
pub proof fn a_saved_roof_loads_unchanged(roof: Roof, layout: Layout) {
  claim if roof.to_bytes() returns bytes and Roof.from_bytes(bytes, layout) returns loaded {
    loaded.is_like(roof)
  }
}

// So the roof that reaches a tablet keeps the promises that were made when it was packed.
pub proof fn a_loaded_roof_is_safe(
  masks: SkyMasks,
  sun: SunTable,
  allowance: Allowance,
  layout: Layout,
) {
  claim every point in 0..masks.width * masks.height {
    if pack(masks, sun, allowance) returns packed
        and packed.to_bytes() returns bytes
        and Roof.from_bytes(bytes, layout) returns loaded {
      keeps_shade(loaded, masks, point) and keeps_light(loaded, masks, allowance, point)
    }
  } by {
    if pack(masks, sun, allowance) returns roof
        and roof.to_bytes() returns saved
        and Roof.from_bytes(saved, layout) returns read_back {
      a_saved_roof_loads_unchanged(roof, layout)
      promises_carry_over(roof, read_back, masks, allowance, point)
    }
  }
}

// In a plan that gets a total, each point under a panel is on the roof, isn't keep-out, and is
// under no other panel.
pub proof fn an_accepted_plan_can_be_built(roof: Roof, plan: [Panel], x: Int, y: Int) {
  claim if roof.plan_total(plan) returns _ { is_safe_at(roof, plan, x, y) }
}

// The same holds for a plan that's proposed.
pub proof fn a_proposal_can_be_built(roof: Roof, rules: ProposalRules, x: Int, y: Int) {
  claim if roof.propose(rules) returns plan { is_safe_at(roof, plan, x, y) }
}

// A patched roof doesn't depend on the masks that were replaced. Two roofs that differ only there
// end up with the same masks and marks, and the claims fix every total by those.
pub fn replaced_masks_are_forgotten(
  take roof: Roof,
  take other: Roof,
  masks: SkyMasks,
  x: Int,
  y: Int,
  allowance: Allowance,
) -> ProofOnly<Bool> {
  spec area = Panel { x, y, width: masks.width, height: masks.height }

  proved require roof.differs_only_in(other, area)
  claim if succeeds { result }

  spec (before, other_before) = (roof, other)
  roof.patch(masks, x, y, allowance)
  other.patch(masks, x, y, allowance)
  proof if pack(masks, before.sun, allowance) returns patch {
    splices_agree(roof, before, other, other_before, patch, area)
  }

  proof_only(roof.is_like(other))
}

// A panel on a patch is quoted fairly for the new masks, whatever was there before. `panel` is its
// place on the patch.
pub fn a_patched_quote_is_fair(
  take roof: Roof,
  masks: SkyMasks,
  x: Int,
  y: Int,
  allowance: Allowance,
  panel: Panel,
  month: Month,
) -> ProofOnly<Bool> {
  proved require 0 <= panel.x, panel.x + panel.width <= masks.width
  proved require 0 <= panel.y, panel.y + panel.height <= masks.height
  claim if succeeds { result }

  spec before = roof
  roof.patch(masks, x, y, allowance)
  quoted = roof.panel_total(Panel { ..panel, x: x + panel.x, y: y + panel.y })
  proof if pack(masks, roof.sun, allowance) returns patch {
    panel_is_spliced(roof, before, patch, x, y, panel, month)
    panel_is_fair(patch, masks, allowance, panel, month)
  }

  proof_only(
    is_fair_total(
      quoted[month],
      real_total(masks, roof.sun, panel, month),
      panel.width * panel.height,
      allowance,
      month,
    )
  )
}

// The sunlight that really reaches the points under a panel.
spec fn real_total(masks: SkyMasks, sun: SunTable, panel: Panel, month: Int) -> Int {
  range_list(panel.y, panel.y + panel.height).sum(y => {
    range_list(panel.x, panel.x + panel.width)
      .sum(x => sun.light(masks.mask(y * masks.width + x), month))
  })
}

// Whether a quote for some points is no more than their real sunlight, and less by no more than
// their allowances together.
spec fn is_fair_total(
  quoted: Int,
  real: Int,
  points: Int,
  allowance: Allowance,
  month: Int,
) -> Bool {
  require 0 <= month < months

  quoted <= real and match allowance {
    :fixed(amounts) => real - quoted <= points * amounts[month]
    :basis_points(share) => (real - quoted) * 10_000 <= real * share
  }
}

// Whether a point that's under a panel of the plan is on the roof, isn't keep-out, and is under no
// other panel.
spec fn is_safe_at(roof: Roof, plan: [Panel], x: Int, y: Int) -> Bool {
  every i, panel in plan {
    if panel.x <= x < panel.x + panel.width and panel.y <= y < panel.y + panel.height {
      roof.has_point(x, y)
        and not roof.is_keep_out(x, y)
        and every k, other in plan { k == i or not other.covers(x, y) }
    }
  }
}
