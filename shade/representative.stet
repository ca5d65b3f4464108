// Builds the mask that a small group will share, from its tally.

import cpu/simd512
import ./bits { flip_bit, positions_where }
import ./dispute_order { rising_order }
import ./job { Job }
import ./sheet { Sheet }
import ./slack { Slack, can_spare, full_slack, slack_lanes, spend_in }
import ./tally { Tally }

// A group's shared mask has every direction that any member has open, except the closed disputes.
pub data Representative { is_closed: List<Bool>, corrections: Size }

// Starts from every direction that any member has open, which loses no sunlight. Then it closes
// each disputed direction if that saves corrections. The members that have it blocked no longer
// need one, while those that have it open need one only if they can't spare its sunlight.
pub simd fn represent(job: Job, tally: Tally) -> Representative {
  simd512.enable()

  size = tally.sheet.points.size

  // If nothing can be spared, the majority decides.
  if job.rounder.spares_nothing {
    return Representative {
      is_closed: tally.open_counts.map(open => 2 * open < size),
      corrections: tally.open_counts.sum(open => min(open, size - open)),
    }
  }

  var is_closed = List.filled(tally.sheet.directions.size, false), corrections = 0
  order = most_rewarding_first(job, tally)
  spared = job.rounder.spared_by_all(tally.sheet, order)
  for i in order[..spared] { is_closed[i] = true }
  if spared == order.size { return Representative { is_closed, corrections } }

  var slacks = slacks_after(job, tally.sheet, order[..spared])
  var spenders = List.filled(slacks.size, u16(0))
  for i in order[spared..] {
    light = copy job.rounder.sun.rows[tally.sheet.directions[i]]
    blocked_count = size - tally.open_counts[i]
    var reopenings = 0
    for block, edit lanes in spenders {
      open = tally.sheet.open_in_block(block, i)
      lanes = open & can_spare(slacks[block], light)
      reopenings += (open ^ lanes).count_ones()
      if reopenings >= blocked_count { break }
    }

    corrections += min(reopenings, blocked_count)
    if reopenings >= blocked_count { continue }
    is_closed[i] = true
    for block, lanes in spenders { spend_in(edit slacks[block], light, lanes) }
  }

  Representative { is_closed, corrections }
}

// Returns a number of corrections that no shared mask can get under, for much less work than
// `represent` takes.
//
// A dispute that stays open costs a correction for each member that has it blocked. If it's closed,
// each member that has it open either needs a correction or loses its sunlight. Suppose that a
// member were charged `price` corrections for losing a whole allowance, with no limit on what it
// lost. The cheapest choice for each dispute is then plain, and a real mask is charged at most
// `price` for each member beyond its corrections. That gives a bound for any price, so this tries
// several.
pub simd fn fewest_corrections(job: Job, tally: Tally) -> Int {
  simd512.enable()
  prices: [F64; 8] = [0.0625, 0.25, 1.0, 2.0, 4.0, 8.0, 24.0, 64.0]
  size = F64(tally.sheet.points.size)
  var charges = [0.0; 8]
  for i, direction in tally.sheet.directions {
    (open, share) = (F64(tally.open_counts[i]), job.rounder.shares[direction])
    if_open = size - open
    for k in 0..8 {
      charge = prices[k] * share
      if_closed = open * if charge < 1.0 { charge } else { 1.0 }
      charges[k] += if if_closed < if_open { if_closed } else { if_open }
    }
  }

  // The margin is far more than these sums can have been rounded by.
  var fewest = 0.0
  for k in 0..8 { fewest = max(fewest, charges[k] * 0.9999 - prices[k] * size) }
  fewest.to_int() else panic("a count is finite")
}

// Puts first the disputes that save the most corrections for their sunlight, so that they get the
// allowance first.
inline fn most_rewarding_first(job: Job, tally: Tally) -> List<Size> {
  var keys = List.filled(tally.sheet.directions.size, 0.0)
  for i, direction in tally.sheet.directions { keys[i] = F64(job.rounder.burdens[direction]) }
  (size, open_counts) = (F64(tally.sheet.points.size), tally.open_counts[..keys.size])
  for i, edit key in keys {
    ratio = F64(open_counts[i]) / (size - F64(open_counts[i]))
    key *= if ratio > 1.0 { ratio } else { 1.0 }
  }

  rising_order(keys)
}

// Returns what the members have left once some disputes, which they can all spare, are closed.
inline fn slacks_after(job: Job, sheet: Sheet, closed: [Size]) -> List<Slack> {
  var slacks = List<Slack>()
  slacks.reserve(sheet.points.size.ceil_div(slack_lanes))
  for block, points in sheet.points.chunks(slack_lanes) {
    var slack = full_slack(job.rounder.limits, points)
    for i in closed {
      spend_in(edit slack, job.rounder.sun.rows[sheet.directions[i]], sheet.open_in_block(block, i))
    }

    slacks.push(slack)
  }

  slacks
}

// The first member's mask differs from it in just a few of the disputes.
pub simd fn shared_mask(job: Job, tally: Tally, representative: Representative) -> List<u64> {
  var mask = job.masks.mask_words(tally.sheet.points[0])
  (columns, is_closed) = (tally.sheet.columns_at(0), representative.is_closed[..])
  for i in positions_where(columns.size, i => (columns[i] & 1 == 1) == is_closed[i]) {
    flip_bit(edit mask, tally.sheet.directions[i])
  }

  mask
}
