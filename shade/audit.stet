// Checks a finished roof against the masks that it came from. It uses none of the packer's limits
// or choices, so a mistake in the search for shared masks can't reach a caller.
//
// It reads sunlight by the same fast routes as the packer and the index. That's only safe because
// both `read_lights` are proved to give the sunlight through the masks.

import parallel
import cpu/simd512
import ./allowance { Allowance }
import ./bits { is_set, words_for }
import ./block { Block }
import ./promises { is_fair, keeps_light, keeps_shade }
import ./roof { Roof }
import ./sky_masks { SkyMasks }
import ./sun { MonthlyLight, months }
import ./tile { Tile }
import ./tiling

// Whether no blocked direction was opened, and no point lost more than the allowance.
pub fn keeps_promises(roof: Roof, masks: SkyMasks, allowance: Allowance) -> Bool {
  require (roof.width, roof.height) == (masks.width, masks.height)
  require roof.sun.directions() == masks.directions
  claim if result {
    every point in 0..masks.width * masks.height {
      keeps_shade(roof, masks, point) and keeps_light(roof, masks, allowance, point)
    }
  }

  verdicts = parallel.filled_by(masks.tiling.bands, band => {
    band_keeps_promises(roof, masks, allowance, band)
  })

  is_kept = verdicts.all(verdict => verdict)
  prove every point in 0..masks.width * masks.height {
    if is_kept {
      keeps_shade(roof, masks, point) and keeps_light(roof, masks, allowance, point)
    }
  } by {
    tiling.point_is_in_a_band(masks.tiling, point)
    prove if is_kept { verdicts[point / masks.tiling.points_in_band()] }
  }

  is_kept
}

fn band_keeps_promises(roof: Roof, masks: SkyMasks, allowance: Allowance, band: Size) -> Bool {
  require roof.sun.directions() == masks.directions
  claim every point in 0..masks.width * masks.height {
    if result and masks.tiling.is_in_band(point, band) {
      keeps_shade(roof, masks, point) and keeps_light(roof, masks, allowance, point)
    }
  } by {
    tiling.point_is_in_a_band(masks.tiling, point)
  }

  opens_nothing(roof, masks, band) and loses_little(roof, masks, allowance, band)
}

simd fn opens_nothing(roof: Roof, masks: SkyMasks, band: Size) -> Bool {
  spec first_tile = band * masks.tiling.tiles_across

  require roof.sun.directions() == masks.directions
  claim every point in 0..masks.width * masks.height {
    if result
        and first_tile <= masks.tiling.tile_of(point) < first_tile + masks.tiling.tiles_across {
      keeps_shade(roof, masks, point)
    }
  }

  simd512.enable()
  words = words_for(masks.directions)
  var real = List<Block>.filled(words.ceil_div(8), [[0; 8]; 64])
  var decoded = List.filled(real.size * 8, u64(0)), is_opened = false
  for tile in band * masks.tiling.tiles_across..(band + 1) * masks.tiling.tiles_across {
    invariant every p in 0..masks.width * masks.height {
      if not is_opened and first_tile <= masks.tiling.tile_of(p) < tile {
        keeps_shade(roof, masks, p)
      }
    }

    masks.tiles[tile].unpack(edit real)
    unpacked: ProofOnly<Tile> = proof_only(masks.tiles[tile])
    masks.tiling.frame(tile).each_point((lane, point) => {
      invariant every p in 0..masks.width * masks.height {
        if not is_opened and masks.tiling.is_before(p, first_tile, tile, lane) {
          keeps_shade(roof, masks, p)
        }
      }

      roof.decode_point(point, edit decoded[..words])
      opens = opens_in_lane(real, lane, decoded, unpacked)
      proof if not opens { lane_keeps_shade(roof, masks, point, decoded) }
      is_opened |= opens
    })
  }

  not is_opened
}

// Whether `decoded` has a direction open that's blocked in a lane of an unpacked tile.
inline fn opens_in_lane(
  blocks: [Block],
  lane: Size,
  decoded: [u64],
  tile: ProofOnly<Tile>,
) -> Bool {
  require lane < 64
  proved require tile.open.size <= 8 * blocks.size
  proved require every number, block in blocks { tile.is_unpacked(number, block) }
  claim result
    or every d in 0..64 * tile.open.size { tile.is_open(lane, d) or not is_set(decoded, d) }

  var is_opened = false
  for i, block in blocks {
    opens = opens_blocked(block[lane], decoded.chunk(i, 8))
    prove every d in 512 * i..min(512 * i + 512, 64 * tile.open.size) {
      opens or tile.is_open(lane, d) or not is_set(decoded, d)
    } by {
      k = (d - 512 * i) / 64
      prove has_bit(block[lane][k], (d - 512 * i) % 64) == tile.is_open(lane, d)
      prove opens or decoded[8 * i + k] & ~block[lane][k] == 0
    }

    is_opened |= opens
  }

  is_opened
}

simd fn loses_little(roof: Roof, masks: SkyMasks, allowance: Allowance, band: Size) -> Bool {
  spec size = masks.tiling.points_in_band()

  claim result == every point in band * size..min(band * size + size, masks.width * masks.height) {
    keeps_light(roof, masks, allowance, point)
  }

  first = band * masks.tiling.band_size()
  var real = List.filled(min(masks.tiling.band_size(), masks.points() - first), [u32(0); months])
  var kept = List.filled(real.size, [u32(0); months])
  masks.read_lights(roof.sun, band, edit real)
  roof.read_lights(first, edit kept)
  for i, light in real {
    invariant every point in first..first + i { keeps_light(roof, masks, allowance, point) }

    is_kept = is_allowed(kept[i], light, allowance)
    prove is_kept == keeps_light(roof, masks, allowance, first + i)
    if not is_kept { return false }
  }

  true
}

inline fn opens_blocked(mask: [u64], decoded: [u64]) -> Bool {
  require decoded.size == mask.size
  claim result == any i, word in mask { decoded[i] & ~word != 0 }

  var opened = u64(0)
  for i, word in mask { opened |= decoded[i] & ~word }
  opened != 0
}

inline fn is_allowed(kept: MonthlyLight, light: MonthlyLight, allowance: Allowance) -> Bool {
  claim result == every month in 0..months { is_fair(kept[month], light[month], allowance, month) }

  every month in 0..months {
    lost = Int(light[month]) - Int(kept[month])
    lost >= 0 and match allowance {
      :fixed(amounts) => lost <= amounts[month]
      :basis_points(share) => lost * 10_000 <= Int(light[month]) * share
    }
  }
}

proof fn lane_keeps_shade(roof: Roof, masks: SkyMasks, point: Int, decoded: [u64]) {
  spec (tile, lane) = (masks.tiling.tile_of(point), masks.tiling.lane_of(point))
  spec words = (masks.directions + 63) / 64

  require 0 <= tile < masks.tiles.size, words <= decoded.size
  require bits.as_bools(decoded[..words], masks.directions) == roof.mask(point)
  require every d in 0..64 * words { masks.tiles[tile].is_open(lane, d) or not is_set(decoded, d) }

  claim keeps_shade(roof, masks, point)
}
