// What every stage of the packer works from.

import parallel
import ./allowance { Allowance }
import ./bits { has_bit }
import ./census { Census }
import ./gathering { Gatherer, Part }
import ./rounding { Rounder }
import ./sheet { Sheet }
import ./sky_masks { SkyMasks }
import ./sun { SunTable, months }

// A large group's corrections are found for this many parts at a time.
const piece_size = 16

// This many groups share one set of working space.
const batch_size = 16

// The points that are being packed, and what each of them may lose.
pub data Job { masks: read SkyMasks, rounder: Rounder }

pub fn Job.new(masks: SkyMasks, sun: SunTable, allowance: Allowance) -> Job {
  claim result.masks.width == masks.width and result.masks.height == masks.height

  var limits = List.filled(masks.points(), [u32(0); months])
  band_size = masks.tiling.band_size()
  parallel.each_index(masks.tiling.bands, band => {
    edit band_limits = limits.chunk_up_to(band, band_size)
    masks.read_lights(sun, band, edit band_limits)
    for edit limit in band_limits { limit = allowance.limit(limit) }
  })

  Job { masks, rounder: Rounder.new(sun, allowance, limits) }
}

// Does some work for each group, on every core.
pub inline fn Job.map_groups<T>(
  self,
  count: Size,
  work: pure fn(Size, edit Gatherer) -> T,
) -> List<T> {
  batches = parallel.filled_by(count.ceil_div(batch_size), batch => {
    var gatherer = Gatherer.new(@masks)
    first = batch * batch_size
    List.filled_by(min(batch_size, count - first), i => work(first + i, edit gatherer))
  })

  var results = List<T>()
  for batch in take batches { results.append(batch) }
  results
}

pub fn Job.census(self, parts: [Part]) -> Census { Census.new(@masks, @rounder, parts) }

// Does some work for each piece of a large group, given its sheet and its flips from a shared mask.
pub inline fn Job.map_pieces<T: Owned>(
  self,
  parts: [Part],
  mask: [u64],
  work: pure fn(Sheet, [u64]) -> T,
) -> List<T> {
  @map_groups(parts.size.ceil_div(piece_size), (piece, edit gatherer) => {
    sheet = gatherer.sheet_against(parts.chunk_up_to(piece, piece_size), mask)
    work(sheet, @flips(sheet, mask))
  })
}

// Returns the corrections that a sheet's points need to a shared mask, laid out like its columns.
pub inline fn Job.flips(self, sheet: Sheet, mask: [u64]) -> List<u64> {
  @rounder.flips(sheet, sheet.directions.map(direction => has_bit(mask, direction)))
}
