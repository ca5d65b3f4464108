// Rounds points' masks to a shared one, and finds the corrections that keep that safe.

import cpu/simd512
import ./allowance { Allowance }
import ./bits { positions_where }
import ./dispute_order { rising_order }
import ./sheet { Sheet }
import ./slack { can_spare, full_slack, slack_lanes, spend_in }
import ./sun { MonthlyLight, SunTable, months }

// The burden of a direction that uses up a whole allowance.
pub const full_burden = 1 << 24

pub type Rounder {
  pub readonly sun: read SunTable,
  pub readonly allowance: Allowance,

  // What each point may lose.
  pub readonly limits: List<MonthlyLight>,

  // For each direction, how much of an unshaded point's allowance it would use in its worst month.
  // This only guides choices. Whether a loss is allowed is always decided from the table itself.
  pub readonly burdens: List<Int>,

  // For each direction, the mean over the months of how much of that allowance it would use. It's
  // infinite if no point can spare the direction.
  pub readonly shares: List<F64>,

  // Whether that's so of every direction, as at an allowance of 0.
  pub readonly spares_nothing: Bool,

  // Each direction's place, from the lightest burden to the heaviest.
  ranks: List<F64>,
}

pub fn Rounder.new(
  sun: SunTable,
  allowance: Allowance,
  take limits: List<MonthlyLight>,
) -> Rounder {
  limit = allowance.limit(sun.open_sky)
  burdens = sun.rows.map(light => burden(light, limit))
  var lightest_first = List<Size>.filled_by(burdens.size, direction => direction)
  lightest_first.sort_by_int(direction => burdens[direction])
  var ranks = List.filled(burdens.size, 0.0)
  for rank, direction in lightest_first { ranks[direction] = F64(rank) }
  shares = sun.rows.map(light => share(light, limit))
  spares_nothing = shares.all(each_share => each_share == F64.infinity())
  Rounder { sun, allowance, limits, burdens, shares, spares_nothing, ranks }
}

fn burden(light: MonthlyLight, limit: MonthlyLight) -> Int {
  var worst = 0
  for month in 0..months {
    // Adding 1 gives a direction a finite burden even when nothing may be lost.
    worst = max(worst, (Int(light[month]) * full_burden).ceil_div(Int(limit[month]) + 1))
  }

  worst
}

fn share(light: MonthlyLight, limit: MonthlyLight) -> F64 {
  if any month in 0..months { light[month] > limit[month] } { return F64.infinity() }
  var total = 0.0
  for month in 0..months { total += F64(light[month]) / F64(max(limit[month], 1)) }
  total / F64(months)
}

data Step { column: Size, lanes: u16 }

// Finds the corrections that a sheet's points need, given which of its columns the shared mask has
// open. They block all that a point has blocked, and reopen enough that its loss is within its
// limit. The result is laid out like the sheet's columns.
pub simd fn Rounder.flips(self, sheet: Sheet, is_shared: [Bool]) -> List<u64> {
  require is_shared.size == sheet.directions.size

  simd512.enable()
  var flips = List.filled(sheet.columns.size, u64(0))
  always_reopened = if @spares_nothing { u64.max_value() } else { 0 }
  for word, lanes in sheet.first_lanes(sheet.points.size) {
    columns = sheet.columns_at(word)
    for i, edit flip in flips.chunk(word, is_shared.size) {
      flip = if is_shared[i] { lanes & ~columns[i] } else { columns[i] & always_reopened }
    }
  }

  if @spares_nothing { return flips }

  // Giving up the dimmest directions first leaves only a few bright ones to reopen.
  lost = positions_where(is_shared.size, i => not is_shared[i])
  var ranks = List.filled(lost.size, 0.0)
  for k, i in lost { ranks[k] = @ranks[sheet.directions[i]] }
  var order = rising_order(ranks)
  for edit i in order { i = lost[i] }
  spared = @spared_by_all(sheet, order)
  if spared == order.size { return flips }

  var steps = List.filled(order.size, Step { column: 0, lanes: 0 })
  for block, points in sheet.points.chunks(slack_lanes) {
    var slack = full_slack(@limits, points)
    var count = 0, untested = 0
    for k, i in order {
      steps[count] = Step { column: i, lanes: sheet.open_in_block(block, i) }
      count += Int(steps[count].lanes != 0)
      untested = if k < spared { count } else { untested }
    }

    for step in steps[..untested] {
      spend_in(edit slack, @sun.rows[sheet.directions[step.column]], step.lanes)
    }

    edit block_flips = flips.chunk(block >> 2, is_shared.size)
    for step in steps[untested..count] {
      (i, open) = (step.column, step.lanes)
      light = @sun.rows[sheet.directions[i]]
      spenders = open & can_spare(slack, light)
      spend_in(edit slack, light, spenders)
      block_flips[i] |= u64(open ^ spenders) << ((block & 3) * slack_lanes)
    }
  }

  flips
}

// Returns how many of the first columns every point could lose together. Those need no test.
pub inline fn Rounder.spared_by_all(self, sheet: Sheet, order: [Size]) -> Size {
  // Twelve lanes don't fill whole vectors, so this uses two runs of eight that overlap.
  var early = [u32.max_value(); 8], late = [u32.max_value(); 8]
  for point in sheet.points {
    limit = @limits[point]
    for k in 0..8 { early[k] = min(early[k], limit[k]) }
    for k in 0..8 { late[k] = min(late[k], limit[k + 4]) }
  }

  for count, i in order {
    light = @sun.rows[sheet.directions[i]]
    var over = u32(0)
    for k in 0..8 {
      over |= if (light[k] > early[k]) | (light[k + 4] > late[k]) { u32(1) << k } else { 0 }
    }

    if over != 0 { return count }
    for k in 0..8 { early[k] = early[k] -% light[k] }
    for k in 0..8 { late[k] = late[k] -% light[k + 4] }
  }

  order.size
}
