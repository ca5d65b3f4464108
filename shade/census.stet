// Builds the mask that a large group will share, from how many members have each direction open.
// That's read from the tiles, so it takes time for what varies in them, and none for each member.

import parallel
import cpu/simd512
import ./bits { each_bit, each_lane, first_bits, has_bit, positions_where, set_bit, words_for }
import ./dispute_order { rising_order }
import ./gathering { Part, divide_parts, size_of }
import ./job { Job }
import ./sky_masks { SkyMasks }
import ./sun { MonthlyLight, months }
import ./tile { Tile }

// Work on every core is divided into runs of this many parts.
const run_of_parts = 256

pub type Census {
  pub readonly mask: List<u64>,
  pub readonly corrections: Size,

  // The directions in which some members need a correction.
  costly: List<u64>,
}

// Starts from what most members have. Then it closes the disputes that save the most corrections
// for their sunlight, so long as a member with all of them open could spare them. One that's more
// shaded may spare less, so the costs are an estimate.
pub fn Census.new(job: Job, parts: [Part]) -> Census {
  masks = job.masks
  rounder = job.rounder
  size = size_of(parts)
  open_counts = count_open(masks, parts)
  var mask = List.filled(words_for(masks.directions), u64(0))
  for direction, open in open_counts {
    if 2 * open >= size { set_bit(edit mask, direction) }
  }

  var costs = open_counts.map(open => min(open, size - open))
  disputes = positions_where(costs.size, direction => costs[direction] > 0)
  keys = disputes.map(direction => F64(rounder.burdens[direction]) / F64(costs[direction]))
  var whole = rounder.sun.light_through(mask), lost = [u32(0); months]
  for i in rising_order(keys) {
    direction = disputes[i]
    light = rounder.sun.rows[direction]
    more_lost = plus(lost, light)
    more_whole = if has_bit(mask, direction) { whole } else { plus(whole, light) }
    limit = rounder.allowance.limit(more_whole)
    if any month in 0..months { more_lost[month] > limit[month] } { continue }
    (lost, whole, costs[direction]) = (more_lost, more_whole, 0)
    mask[direction / 64] &= ~(u64(1) << (direction % 64))
  }

  var costly = List.filled(mask.size, u64(0))
  for direction, cost in costs {
    if cost > 0 { set_bit(edit costly, direction) }
  }

  Census { mask, corrections: costs.sum(), costly }
}

// Returns the members that need a correction, after the rest, so a few odd ones all leave at once.
// If they're over half, it takes just those that need one in the earliest directions.
pub simd fn Census.peel(self, tiles: [Tile], parts: [Part]) -> (List<Part>, List<Part>) {
  simd512.enable()
  var counts = List.filled(64 * @mask.size, 0)
  for part in parts {
    @each_first_misfit(tiles[part.tile], (direction, lanes) => {
      counts[direction] += (lanes & part.lanes).count_ones()
    })
  }

  var end = 0, room = size_of(parts) / 2
  while end < counts.size and counts[end] <= room {
    room -= counts[end]
    end += 1
  }

  divide_parts(parts, tile => {
    var taken = u64(0)
    @each_first_misfit(tiles[tile], (direction, lanes) => {
      taken |= if direction < end { lanes } else { 0 }
    })

    taken
  })
}

// Visits costly directions, each with the lanes that differ from the mask there and in no earlier
// one.
inline fn Census.each_first_misfit(self, tile: Tile, visit: fn(Size, u64)) {
  var left = u64.max_value(), column = 0
  for i, costly in @costly {
    varying = tile.varying[i]
    each_lane(costly & (varying | (tile.open[i] ^ @mask[i])), bit => {
      open = if (varying >> bit) & 1 == 1 {
        tile.columns[column + (varying & first_bits(bit)).count_ones()]
      } else if (tile.open[i] >> bit) & 1 == 1 {
        u64.max_value()
      } else {
        0
      }

      misfits = left & if (@mask[i] >> bit) & 1 == 1 { ~open } else { open }
      visit(i * 64 + bit, misfits)
      left ^= misfits
    })

    column += varying.count_ones()
  }
}

// Returns how many of the parts' points have each direction open.
pub fn count_open(masks: SkyMasks, parts: [Part]) -> List<Int> {
  runs = parallel.filled_by(parts.size.ceil_div(run_of_parts), run => {
    count_run(masks, parts.chunk_up_to(run, run_of_parts))
  })

  var counts = List.filled(masks.directions, 0)
  for run in runs {
    for direction, edit count in counts { count += run[direction] }
  }

  counts
}

// One tile has much the same directions wholly open as the last. So such a direction is counted for
// all the points that are left, and those that are left by then are taken off when it ends.
simd fn count_run(masks: SkyMasks, parts: [Part]) -> List<Int> {
  simd512.enable()
  var counts = List.filled(masks.directions, 0), left = size_of(parts)
  nothing = List.filled(words_for(masks.directions), u64(0))
  for k, part in parts {
    tile = masks.tiles[part.tile]
    before = if k == 0 { nothing[..] } else { masks.tiles[parts[k - 1].tile].open[..] }
    each_bit(
      before.size,
      i => before[i] ^ tile.open[i],
      direction => {
        counts[direction] += if has_bit(before, direction) { -left } else { left }
      },
    )

    tile.each_varying((i, direction) => {
      counts[direction] += (tile.columns[i] & part.lanes).count_ones()
    })

    left -= part.lanes.count_ones()
  }

  counts
}

inline fn plus(light: MonthlyLight, more: MonthlyLight) -> MonthlyLight {
  var sum = light
  for month in 0..months { sum[month] += more[month] }
  sum
}
