// Turns a roof's masks into a packed roof.

import ./allowance { Allowance }
import ./audit { keeps_promises }
import ./bits { each_bit }
import ./clustering { find_clusters }
import ./refining { choices_of, refine }
import ./representative { Cluster, Job }
import ./roof { Coding, Roof }
import ./rounding { Corrections }
import ./sky_masks { SkyMasks }
import ./sun { SunTable }

// On the sample roof, further rounds save only about 1% more.
const refining_rounds = 2

// The masks and the table don't have the same number of directions.
pub data DirectionsDiffer { in_masks: Size, in_table: Size }

DirectionsDiffer is Shown {
  fn text(self) -> Text {
    "the masks have {@in_masks} directions, but the table has {@in_table}"
  }
}

pub fn pack(masks: SkyMasks, sun: SunTable, allowance: Allowance) -> Roof fails DirectionsDiffer {
  if masks.directions != sun.directions() {
    fail DirectionsDiffer { in_masks: masks.directions, in_table: sun.directions() }
  }

  job = Job.new(masks, sun, allowance)
  var clusters = find_clusters(job)
  for _ in 0..refining_rounds { clusters = refine(job, clusters) }
  roof = Roof.assemble(masks.width, masks.height, sun, code_points(job, clusters))
  if not keeps_promises(roof, masks, allowance) { panic("packing broke one of its promises") }
  roof
}

fn code_points(job: Job, clusters: [Cluster]) -> Coding {
  var coding = Coding { choices: choices_of(job, clusters) }
  for cluster in clusters { coding.shared.extend(cluster.mask) }
  var corrections = Corrections.new(job.masks.directions)
  for point, limit in job.limits {
    shared = clusters[coding.choices[point]].mask
    _ = job.rounder.correct(shared, job.mask(point), limit, edit corrections)
    each_bit(shared.size, i => corrections.flips[i], direction => coding.flips.push(direction))
    coding.starts.push(coding.flips.size)
  }

  coding
}
