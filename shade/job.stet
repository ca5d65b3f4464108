// What every stage of the packer works from.

import parallel
import ./allowance { Allowance }
import ./gathering { Gatherer }
import ./rounding { Rounder }
import ./sky_masks { SkyMasks }
import ./sun { SunTable, months }

// This many groups share one set of working space.
const batch_size = 16

// The points that are being packed, and what each of them may lose.
pub data Job { masks: read SkyMasks, rounder: Rounder }

pub fn Job.new(masks: SkyMasks, sun: SunTable, allowance: Allowance) -> Job {
  var limits = List.filled(masks.points(), [u32(0); months])
  band_size = masks.tiling.band_size()
  parallel.each_index(masks.tiling.bands, band => {
    edit band_limits = limits.chunk_up_to(band, band_size)
    masks.read_lights(sun, band, edit band_limits)
    for edit limit in band_limits { limit = allowance.limit(limit) }
  })

  Job { masks, rounder: Rounder.new(sun, allowance, limits) }
}

// Does some work for each group, on every core.
pub inline fn Job.map_groups<T>(
  self,
  count: Size,
  work: pure fn(Size, edit Gatherer) -> T,
) -> List<T> {
  batches = parallel.filled_by(count.ceil_div(batch_size), batch => {
    var gatherer = Gatherer.new(@masks)
    first = batch * batch_size
    List.filled_by(min(batch_size, count - first), i => work(first + i, edit gatherer))
  })

  var results = List<T>()
  for batch in take batches { results.append(batch) }
  results
}
