// What's left of the allowances of sixteen points, side by side, so that one instruction handles a
// month for them all.

import masks
import ./sun { MonthlyLight, months }

pub const slack_lanes = 16

pub type Slack = [[u32; slack_lanes]; months]

// Returns the whole allowances of up to sixteen points.
pub inline fn full_slack(limits: [MonthlyLight], points: [Size]) -> Slack {
  require points.size <= slack_lanes

  var by_lane: Slack = [[0; slack_lanes]; months]
  for lane, point in points {
    limit = limits[point]
    for month in 0..months { by_lane[month][lane] = limit[month] }
  }

  // An array that's indexed by data stays in memory, but this copy can live in registers.
  var slack: Slack = [[0; slack_lanes]; months]
  for month in 0..months { slack[month] = by_lane[month] }
  slack
}

// Returns the lanes that can spare `light` in every month.
pub inline fn can_spare(slack: Slack, light: MonthlyLight) -> u16 {
  claim every lane in 0..slack_lanes {
    ((result >> lane) & 1 == 1) == every month in 0..months { light[month] <= slack[month][lane] }
  }

  masks.bitmask_x16(lane => {
    fits_four(slack, light, lane, 0)
      & fits_four(slack, light, lane, 4)
      & fits_four(slack, light, lane, 8)
  })
}

// Written out like this, the tests become a chain of masked comparisons.
inline fn fits_four(slack: Slack, light: MonthlyLight, lane: Int, first: Int) -> Bool {
  (light[first] <= slack[first][lane])
    & (light[first + 1] <= slack[first + 1][lane])
    & (light[first + 2] <= slack[first + 2][lane])
    & (light[first + 3] <= slack[first + 3][lane])
}

// Takes `light` from some lanes, which can all spare it.
pub inline fn spend_in(edit slack: Slack, light: MonthlyLight, lanes: u16) {
  claim every month in 0..months {
    every lane in 0..slack_lanes {
      spec before = (old slack)[month][lane]
      if (lanes >> lane) & 1 == 0 {
        slack[month][lane] == before
      } else {
        light[month] > before or slack[month][lane] == before - light[month]
      }
    }
  }

  for month in 0..months {
    for lane in 0..slack_lanes {
      left = slack[month][lane]
      slack[month][lane] = if (lanes >> lane) & 1 == 1 { left -% light[month] } else { left }
    }
  }
}
