// Turns a roof's masks into a packed roof.

import ./allowance { Allowance }
import ./audit { keeps_promises }
import ./clustering { find_clusters }
import ./coding { Draft }
import ./job { Job }
import ./promises { keeps_light, keeps_shade }
import ./refining { refine }
import ./roof { Roof }
import ./scattered_points { sorted_if_scattered }
import ./sky_masks { SkyMasks }
import ./sun { SunTable, months }

// The masks and the table don't have the same number of directions.
pub data DirectionsDiffer { in_masks: Size, in_table: Size }

DirectionsDiffer is Shown {
  fn text(self) -> Text {
    "the masks have {@in_masks} directions, but the table has {@in_table}"
  }
}

pub fn pack(masks: SkyMasks, sun: SunTable, allowance: Allowance) -> Roof fails DirectionsDiffer {
  claim fails == (masks.directions != sun.rows.size)
  claim if succeeds {
    result.width == masks.width and result.height == masks.height and result.sun == sun
  }

  claim if succeeds { result.has_no_marks() }

  claim if succeeds {
    every point in 0..masks.width * masks.height {
      keeps_shade(result, masks, point) and keeps_light(result, masks, allowance, point)
    }
  }

  if masks.directions != sun.directions() {
    fail DirectionsDiffer { in_masks: masks.directions, in_table: sun.directions() }
  }

  roof = search(masks, sun, allowance).to_roof(masks.width, masks.height, sun)
  if not keeps_promises(roof, masks, allowance) { panic("packing broke one of its promises") }
  roof
}

// Packs masks without changing any, which the caller has to audit. That's the roof that `pack`
// gives at an allowance of 0, except that it keeps open even the directions that give no sunlight.
pub fn pack_exactly(masks: SkyMasks, sun: SunTable) -> Roof {
  claim result.width == masks.width and result.height == masks.height and result.sun == sun
  claim result.has_no_index()

  // At an allowance of 0, rounding can only take a direction that gives no sunlight, so with this
  // table it takes none. The search treats all directions that can't be spared alike, however
  // bright they are, so any table with no dark direction would lead it to the same choices.
  all_lit = SunTable.new(List.filled(sun.directions(), [u32(1); months])) catch _ {
    panic("a table of 2^32 directions doesn't fit in memory")
  }

  search(masks, all_lit, :basis_points(0)).to_roof(masks.width, masks.height, sun)
}

// Rounds the masks within an allowance, as a table measures it.
fn search(masks: SkyMasks, sun: SunTable, allowance: Allowance) -> Draft {
  sorted = sorted_if_scattered(masks) else return search_in_order(masks, sun, allowance)
  search_in_order(sorted.masks, sun, allowance).rearranged(sorted.places)
}

fn search_in_order(masks: SkyMasks, sun: SunTable, allowance: Allowance) -> Draft {
  job = Job.new(masks, sun, allowance)
  (found, shared) = find_clusters(job)
  Draft.new(job, refine(job, found, shared))
}
