// What's left of the allowances of sixteen points, side by side, so that one instruction handles a
// month for them all.

import masks
import ./sun { MonthlyLight, months }

pub const slack_lanes = 16

pub type Slack = [[u32; slack_lanes]; months]

// Returns the whole allowances of up to sixteen points.
pub inline fn full_slack(limits: [MonthlyLight], points: [Size]) -> Slack {
  require points.size <= slack_lanes

  var slack: Slack = [[0; slack_lanes]; months]
  for lane, point in points {
    limit = limits[point]
    for month in 0..months { slack[month][lane] = limit[month] }
  }

  slack
}

// Returns the lanes that can spare `light` in every month.
pub inline fn can_spare(slack: Slack, light: MonthlyLight) -> u16 {
  masks.bitmask_x16(lane => {
    var fits = true
    for month in 0..months { fits &= light[month] <= slack[month][lane] }
    fits
  })
}

// Takes `light` from some lanes, which can all spare it.
pub inline fn spend_in(edit slack: Slack, light: MonthlyLight, lanes: u16) {
  for month in 0..months {
    for lane in 0..slack_lanes {
      left = slack[month][lane]
      slack[month][lane] = if (lanes >> lane) & 1 == 1 { left -% light[month] } else { left }
    }
  }
}

// Returns the least that any of the points may lose in each month.
pub inline fn least_limit(limits: [MonthlyLight], points: [Size]) -> MonthlyLight {
  var least = [u32.max_value(); months]
  for point in points {
    limit = limits[point]
    for month in 0..months { least[month] = min(least[month], limit[month]) }
  }

  least
}
