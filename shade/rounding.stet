// Rounds points' masks to a shared one, and finds the corrections that keep that safe.

import cpu/simd512
import ./allowance { Allowance }
import ./bits { positions_where }
import ./ordering { rising_order }
import ./slack { can_spare, full_slack, least_limit, slack_lanes, spend_in }
import ./sun { MonthlyLight, SunTable, months }
import ./tally { Tally }

// The burden of a direction that uses up a whole allowance.
pub const full_burden = 1 << 24

pub type Rounder {
  pub readonly sun: read SunTable,

  // What each point may lose.
  pub readonly limits: List<MonthlyLight>,

  // For each direction, how much of an unshaded point's allowance it would use in its worst month.
  // This only guides choices. Whether a loss is allowed is always decided from the table itself.
  pub readonly burdens: List<Int>,

  // For each direction, the mean over the months of how much of that allowance it would use. It's
  // infinite if no point can spare the direction.
  pub readonly shares: List<F64>,

  // Each direction's place, from the lightest burden to the heaviest.
  ranks: List<F64>,
}

pub fn Rounder.new(
  sun: SunTable,
  allowance: Allowance,
  take limits: List<MonthlyLight>,
) -> Rounder {
  limit = allowance.limit(sun.open_sky)
  burdens = sun.rows.map(light => burden(light, limit))
  var lightest_first = List<Size>.filled_by(burdens.size, direction => direction)
  lightest_first.sort_by_int(direction => burdens[direction])
  var ranks = List.filled(burdens.size, 0.0)
  for rank, direction in lightest_first { ranks[direction] = F64(rank) }
  Rounder { sun, limits, burdens, shares: sun.rows.map(light => share(light, limit)), ranks }
}

fn burden(light: MonthlyLight, limit: MonthlyLight) -> Int {
  var worst = 0
  for month in 0..months {
    // Adding 1 gives a direction a finite burden even when nothing may be lost.
    worst = max(worst, (Int(light[month]) * full_burden).ceil_div(Int(limit[month]) + 1))
  }

  worst
}

fn share(light: MonthlyLight, limit: MonthlyLight) -> F64 {
  if not is_within(light, limit) { return F64.infinity() }
  var total = 0.0
  for month in 0..months { total += F64(light[month]) / F64(max(limit[month], 1)) }
  total / F64(months)
}

// Finds the corrections that a tally's points need, given which disputes the shared mask has open.
// They block all that a point has blocked, and reopen enough that its loss is within its limit. The
// result is laid out like the tally's columns.
pub simd fn Rounder.flips(self, tally: Tally, is_shared: [Bool]) -> List<u64> {
  require is_shared.size == tally.directions.size

  simd512.enable()
  var flips = List.filled(tally.columns.size, u64(0))
  for word, lanes in tally.first_lanes(tally.points.size) {
    columns = tally.columns_at(word)
    for i, edit flip in flips.chunk(word, is_shared.size) {
      flip = if is_shared[i] { lanes & ~columns[i] } else { 0 }
    }
  }

  // Giving up the dimmest directions first leaves only a few bright ones to reopen.
  lost = positions_where(is_shared.size, i => not is_shared[i])
  var order = rising_order(lost.map(i => @ranks[tally.directions[i]]))
  for edit i in order { i = lost[i] }
  spared = @spared_by_all(tally, order)
  if spared == order.size { return flips }

  for block, points in tally.points.chunks(slack_lanes) {
    var slack = full_slack(@limits, points)
    for i in order[..spared] {
      spend_in(edit slack, @sun.rows[tally.directions[i]], tally.open_in_block(block, i))
    }

    edit block_flips = flips.chunk(block >> 2, is_shared.size)
    for i in order[spared..] {
      (light, open) = (@sun.rows[tally.directions[i]], tally.open_in_block(block, i))
      spenders = open & can_spare(slack, light)
      spend_in(edit slack, light, spenders)
      block_flips[i] |= u64(open ^ spenders) << ((block & 3) * slack_lanes)
    }
  }

  flips
}

// Returns how many of the first disputes every member could lose together. Those need no test.
pub inline fn Rounder.spared_by_all(self, tally: Tally, order: [u32]) -> Size {
  var slack = least_limit(@limits, tally.points)
  order.find_where(i => not spend(edit slack, @sun.rows[tally.directions[i]])) else order.size
}

pub inline fn is_within(light: MonthlyLight, limit: MonthlyLight) -> Bool {
  claim result == every month in 0..months { light[month] <= limit[month] }

  // Twelve lanes don't fill whole vectors, so this compares two runs of eight that overlap.
  var over = u32(0)
  for k in 0..8 {
    over |= if (light[k] > limit[k]) | (light[k + 4] > limit[k + 4]) { u32(1) << k } else { 0 }
  }

  over == 0
}

// Takes `light` out of what's left of an allowance, unless that would overdraw some month.
pub inline fn spend(edit slack: MonthlyLight, light: MonthlyLight) -> Bool {
  claim result == every month in 0..months { light[month] <= (old slack)[month] }
  claim every month in 0..months {
    slack[month] == (old slack)[month] - if result { light[month] } else { 0 }
  }

  if not is_within(light, slack) { return false }
  for month in 0..months { slack[month] = slack[month] -% light[month] }
  true
}
