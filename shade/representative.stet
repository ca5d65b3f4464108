// Builds the mask that a group of points will share.

import parallel
import cpu/simd512
import ./allowance { Allowance }
import ./bits { flip_bit, has_bit, positions_where }
import ./census { Census }
import ./gathering { Gatherer, Part }
import ./ordering { rising_order }
import ./rounding { Rounder }
import ./slack { Slack, can_spare, full_slack, slack_lanes, spend_in }
import ./tally { Tally }
import ./sky_masks { SkyMasks }
import ./sun { SunTable, months }

// A larger group is never tallied whole, since that would take one core for each of its members
// times each direction that any of them disputes. Its mask comes from a census.
pub const max_whole_size = 4096

// Such a group's corrections are found for this many parts at a time.
const piece_size = 16

// This many groups share one set of working space.
const batch_size = 16

// The points that are being packed, and what each of them may lose.
pub data Job { masks: read SkyMasks, rounder: Rounder }

pub fn Job.new(masks: SkyMasks, sun: SunTable, allowance: Allowance) -> Job {
  claim result.masks.width == masks.width and result.masks.height == masks.height

  var limits = List.filled(masks.points(), [u32(0); months])
  band_size = masks.tiling.band_size()
  parallel.each_index(masks.tiling.bands, band => {
    edit band_limits = limits.chunk_up_to(band, band_size)
    masks.read_lights(sun, band, edit band_limits)
    for edit limit in band_limits { limit = allowance.limit(limit) }
  })

  Job { masks, rounder: Rounder.new(sun, allowance, limits) }
}

// Does some work for each group, on every core.
pub inline fn Job.map_groups<T>(
  self,
  count: Size,
  work: pure fn(Size, edit Gatherer) -> T,
) -> List<T> {
  batches = parallel.filled_by(count.ceil_div(batch_size), batch => {
    var gatherer = Gatherer.new(@masks)
    first = batch * batch_size
    List.filled_by(min(batch_size, count - first), i => work(first + i, edit gatherer))
  })

  var results = List<T>()
  for batch in take batches { results.append(batch) }
  results
}

pub fn Job.census(self, parts: [Part]) -> Census { Census.new(@masks, @rounder, parts) }

// Does some work for each piece of a large group, given its tally and its flips from a shared mask.
pub inline fn Job.map_pieces<T: Owned>(
  self,
  parts: [Part],
  mask: [u64],
  work: pure fn(Tally, [u64]) -> T,
) -> List<T> {
  @map_groups(parts.size.ceil_div(piece_size), (piece, edit gatherer) => {
    tally = gatherer.tally_against(parts.chunk_up_to(piece, piece_size), mask)
    work(tally, @flips(tally, mask))
  })
}

// Returns the corrections that a tally's points need to a shared mask, laid out like its columns.
pub inline fn Job.flips(self, tally: Tally, mask: [u64]) -> List<u64> {
  @rounder.flips(tally, tally.directions.map(direction => has_bit(mask, direction)))
}

// A group's shared mask has every direction that any member has open, except the closed disputes.
pub data Representative { is_closed: List<Bool>, corrections: Size }

// Starts from every direction that any member has open, which loses no sunlight. Then it closes
// each disputed direction if that saves corrections. The members that have it blocked no longer
// need one, while those that have it open need one only if they can't spare its sunlight.
pub simd fn Job.represent(self, tally: Tally) -> Representative {
  simd512.enable()

  size = tally.points.size

  // If nothing can be spared, the majority decides.
  if @rounder.spares_nothing {
    return Representative {
      is_closed: tally.open_counts.map(open => 2 * open < size),
      corrections: tally.open_counts.sum(open => min(open, size - open)),
    }
  }

  var is_closed = List.filled(tally.directions.size, false), corrections = 0
  order = @most_rewarding_first(tally)
  spared = @rounder.spared_by_all(tally, order)
  for i in order[..spared] { is_closed[i] = true }
  if spared == order.size { return Representative { is_closed, corrections } }

  var slacks = @slacks_after(tally, order[..spared])
  var spenders = List.filled(slacks.size, u16(0))
  for i in order[spared..] {
    light = copy @rounder.sun.rows[tally.directions[i]]
    blocked_count = size - tally.open_counts[i]
    var reopenings = 0
    for block, edit lanes in spenders {
      open = tally.open_in_block(block, i)
      lanes = open & can_spare(slacks[block], light)
      reopenings += (open ^ lanes).count_ones()
      if reopenings >= blocked_count { break }
    }

    corrections += min(reopenings, blocked_count)
    if reopenings >= blocked_count { continue }
    is_closed[i] = true
    for block, lanes in spenders { spend_in(edit slacks[block], light, lanes) }
  }

  Representative { is_closed, corrections }
}

// Returns a number of corrections that no shared mask can get under, for much less work than
// `represent` takes.
//
// A dispute that stays open costs a correction for each member that has it blocked. If it's closed,
// each member that has it open either needs a correction or loses its sunlight. Suppose that a
// member were charged `price` corrections for losing a whole allowance, with no limit on what it
// lost. The cheapest choice for each dispute is then plain, and a real mask is charged at most
// `price` for each member beyond its corrections. That gives a bound for any price, so this tries
// several.
pub simd fn Job.fewest_corrections(self, tally: Tally) -> Int {
  simd512.enable()
  prices: [F64; 8] = [0.0625, 0.25, 1.0, 2.0, 4.0, 8.0, 24.0, 64.0]
  size = F64(tally.points.size)
  var charges = [0.0; 8]
  for i, direction in tally.directions {
    (open, share) = (F64(tally.open_counts[i]), @rounder.shares[direction])
    if_open = size - open
    for k in 0..8 {
      charge = prices[k] * share
      if_closed = open * if charge < 1.0 { charge } else { 1.0 }
      charges[k] += if if_closed < if_open { if_closed } else { if_open }
    }
  }

  // The margin is far more than these sums can have been rounded by.
  var fewest = 0.0
  for k in 0..8 { fewest = max(fewest, charges[k] * 0.9999 - prices[k] * size) }
  fewest.to_int() else panic("a count is finite")
}

// Puts first the disputes that save the most corrections for their sunlight, so that they get the
// allowance first.
inline fn Job.most_rewarding_first(self, tally: Tally) -> List<Size> {
  var keys = List.filled(tally.directions.size, 0.0)
  for i, direction in tally.directions { keys[i] = F64(@rounder.burdens[direction]) }
  (size, open_counts) = (F64(tally.points.size), tally.open_counts[..keys.size])
  for i, edit key in keys {
    ratio = F64(open_counts[i]) / (size - F64(open_counts[i]))
    key *= if ratio > 1.0 { ratio } else { 1.0 }
  }

  rising_order(keys)
}

// Returns what the members have left once some disputes, which they can all spare, are closed.
inline fn Job.slacks_after(self, tally: Tally, closed: [Size]) -> List<Slack> {
  var slacks = List<Slack>()
  slacks.reserve(tally.points.size.ceil_div(slack_lanes))
  for block, points in tally.points.chunks(slack_lanes) {
    var slack = full_slack(@rounder.limits, points)
    for i in closed {
      spend_in(edit slack, @rounder.sun.rows[tally.directions[i]], tally.open_in_block(block, i))
    }

    slacks.push(slack)
  }

  slacks
}

// The first member's mask differs from it in just a few of the disputes.
pub simd fn Job.shared_mask(self, tally: Tally, representative: Representative) -> List<u64> {
  var mask = @masks.mask_words(tally.points[0])
  (columns, is_closed) = (tally.columns_at(0), representative.is_closed[..])
  for i in positions_where(columns.size, i => (columns[i] & 1 == 1) == is_closed[i]) {
    flip_bit(edit mask, tally.directions[i])
  }

  mask
}
