// Turns a roof's masks into a packed roof.

import ./allowance { Allowance }
import ./audit { keeps_promises }
import ./clustering { find_clusters }
import ./coding { code_roof }
import ./promises { keeps_light, keeps_shade }
import ./refining { refine }
import ./representative { Job }
import ./roof { Roof }
import ./sky_masks { SkyMasks }
import ./sorting { sorted_if_scattered }
import ./sun { SunTable }

// On the sample roof, further rounds save only about 1% more.
const refining_rounds = 2

// The masks and the table don't have the same number of directions.
pub data DirectionsDiffer { in_masks: Size, in_table: Size }

DirectionsDiffer is Shown {
  fn text(self) -> Text {
    "the masks have {@in_masks} directions, but the table has {@in_table}"
  }
}

pub fn pack(masks: SkyMasks, sun: SunTable, allowance: Allowance) -> Roof fails DirectionsDiffer {
  claim fails == (masks.directions != sun.rows.size)
  claim if succeeds {
    result.width == masks.width and result.height == masks.height and result.sun == sun
  }

  claim if succeeds { result.has_no_marks() }

  claim if succeeds {
    every point in 0..masks.width * masks.height {
      keeps_shade(result, masks, point) and keeps_light(result, masks, allowance, point)
    }
  }

  if masks.directions != sun.directions() {
    fail DirectionsDiffer { in_masks: masks.directions, in_table: sun.directions() }
  }

  roof = if sorted_if_scattered(masks) is some(sorted) {
    pack_in_order(sorted.masks, sun, allowance).rearranged(masks.width, masks.height, sorted.places)
  } else {
    pack_in_order(masks, sun, allowance)
  }

  if not keeps_promises(roof, masks, allowance) { panic("packing broke one of its promises") }
  roof
}

fn pack_in_order(masks: SkyMasks, sun: SunTable, allowance: Allowance) -> Roof {
  job = Job.new(masks, sun, allowance)
  var clustering = find_clusters(job)
  for _ in 0..refining_rounds { clustering = refine(job, clustering) }
  code_roof(job, clustering)
}
