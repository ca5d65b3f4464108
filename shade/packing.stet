// Turns a roof's masks into a packed roof.

import ./allowance { Allowance }
import ./audit { keeps_promises }
import ./clustering { find_clusters }
import ./coding { code_roof }
import ./job { Job }
import ./promises { keeps_light, keeps_shade }
import ./refining { refine }
import ./roof { Roof }
import ./sky_masks { SkyMasks }
import ./sorting { sorted_if_scattered }
import ./sun { SunTable, months }

// The masks and the table don't have the same number of directions.
pub data DirectionsDiffer { in_masks: Size, in_table: Size }

DirectionsDiffer is Shown {
  fn text(self) -> Text {
    "the masks have {@in_masks} directions, but the table has {@in_table}"
  }
}

pub fn pack(masks: SkyMasks, sun: SunTable, allowance: Allowance) -> Roof fails DirectionsDiffer {
  claim fails == (masks.directions != sun.rows.size)
  claim if succeeds {
    result.width == masks.width and result.height == masks.height and result.sun == sun
  }

  claim if succeeds { result.has_no_marks() }

  claim if succeeds {
    every point in 0..masks.width * masks.height {
      keeps_shade(result, masks, point) and keeps_light(result, masks, allowance, point)
    }
  }

  if masks.directions != sun.directions() {
    fail DirectionsDiffer { in_masks: masks.directions, in_table: sun.directions() }
  }

  roof = search(masks, sun, Terms { weighed_by: sun, allowance })
  if not keeps_promises(roof, masks, allowance) { panic("packing broke one of its promises") }
  roof
}

// Packs masks without changing any, which the caller has to audit. That's the roof that `pack`
// gives at an allowance of 0, except that it keeps open even the directions that give no sunlight.
pub fn pack_exactly(masks: SkyMasks, sun: SunTable) -> Roof {
  claim result.width == masks.width and result.height == masks.height and result.sun == sun
  claim result.has_no_index()

  all_lit = SunTable.new(List.filled(sun.directions(), [u32(1); months])) catch _ {
    panic("a table of 2^32 directions doesn't fit in memory")
  }

  search(masks, sun, Terms { weighed_by: all_lit, allowance: :basis_points(0) })
}

// What rounding may take, and the table that it's measured by.
data Terms { weighed_by: read SunTable, allowance: Allowance }

fn search(masks: SkyMasks, sun: SunTable, terms: Terms) -> Roof {
  claim result.width == masks.width and result.height == masks.height and result.sun == sun
  claim result.has_no_marks() and result.has_no_index()

  sorted = sorted_if_scattered(masks) else return search_in_order(masks, sun, terms)
  search_in_order(sorted.masks, sun, terms).rearranged(masks.width, masks.height, sorted.places)
}

fn search_in_order(masks: SkyMasks, sun: SunTable, terms: Terms) -> Roof {
  claim result.width == masks.width and result.height == masks.height and result.sun == sun
  claim result.has_no_marks() and result.has_no_index()

  job = Job.new(masks, terms.weighed_by, terms.allowance)
  (found, shared) = find_clusters(job)
  code_roof(job, refine(job, found, shared), sun)
}
