// Sunlight, added up one direction at a time. This shares no code with the package's totals.

import shademask { MonthlyLight, MonthlyTotals, Panel, SkyMasks }

pub fn plain_light(mask: [Bool], rows: [MonthlyLight]) -> MonthlyTotals {
  var light = [0; 12]
  for direction, is_open in mask {
    if is_open {
      for month in 0..12 { light[month] += rows[direction][month] }
    }
  }

  light
}

pub fn plain_total(masks: SkyMasks, rows: [MonthlyLight], panel: Panel) -> MonthlyTotals {
  var total = [0; 12]
  for y in panel.y..panel.y + panel.height {
    for x in panel.x..panel.x + panel.width {
      for month, light in plain_light(masks.mask_at(x, y), rows) { total[month] += light }
    }
  }

  total
}
