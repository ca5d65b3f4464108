// Checks a finished roof against the masks that it came from. It uses none of the packer's limits
// or choices, so a mistake in the search for shared masks can't reach a caller.

import parallel
import cpu/simd512
import ./allowance { Allowance }
import ./bits { words_for }
import ./block { Block }
import ./roof { Roof }
import ./sky_masks { SkyMasks }
import ./sun { MonthlyLight, months }

// Whether no blocked direction was opened, and no point lost more than the allowance.
pub fn keeps_promises(roof: Roof, masks: SkyMasks, allowance: Allowance) -> Bool {
  verdicts = parallel.filled_by(masks.tiling.bands, band => {
    opens_nothing(roof, masks, band) and loses_little(roof, masks, allowance, band)
  })

  verdicts.all(is_kept => is_kept)
}

simd fn opens_nothing(roof: Roof, masks: SkyMasks, band: Size) -> Bool {
  simd512.enable()
  words = words_for(masks.directions)
  var real = List<Block>.filled(words.ceil_div(8), [[0; 8]; 64])
  var decoded = List.filled(real.size * 8, u64(0)), is_opened = false
  for tile in band * masks.tiling.tiles_across..(band + 1) * masks.tiling.tiles_across {
    masks.tiles[tile].unpack(edit real)
    masks.tiling.frame(tile).each_point((lane, point) => {
      roof.decode_point(point, edit decoded[..words])
      for i, block in real { is_opened |= opens_blocked(block[lane], decoded.chunk(i, 8)) }
    })
  }

  not is_opened
}

simd fn loses_little(roof: Roof, masks: SkyMasks, allowance: Allowance, band: Size) -> Bool {
  first = band * masks.tiling.band_size()
  var real = List.filled(min(masks.tiling.band_size(), masks.points() - first), [u32(0); months])
  var kept = List.filled(real.size, [u32(0); months])
  masks.read_lights(roof.sun, band, edit real)
  roof.read_lights(first, edit kept)
  every i, light in real { is_allowed(kept[i], light, allowance) }
}

inline fn opens_blocked(mask: [u64], decoded: [u64]) -> Bool {
  require decoded.size == mask.size
  claim result == any i, word in mask { decoded[i] & ~word != 0 }

  var opened = u64(0)
  for i, word in mask { opened |= decoded[i] & ~word }
  opened != 0
}

inline fn is_allowed(kept: MonthlyLight, light: MonthlyLight, allowance: Allowance) -> Bool {
  every month in 0..months {
    lost = Int(light[month]) - Int(kept[month])
    lost >= 0 and match allowance {
      :fixed(amounts) => lost <= amounts[month]
      :basis_points(share) => lost * 10_000 <= Int(light[month]) * share
    }
  }
}
