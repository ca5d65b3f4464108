import ./gathering { all_parts, divide_parts }
import ./sky_masks { SkyMasks }
import ./sun { SunTable, months }

// The members are the points of the even rows, and one of them has a shadow. The odd rows' mask
// differs in two directions. The last height is the first that makes the group large.
test "a small or a large group's mask is made for its members, and others can be tried on it" {
  height = each(2, 2 * (max_whole_size / 64), 2 * (max_whole_size / 64 + 1))
  masks = SkyMasks.new(64, height, 3, (x, y, direction) => match direction {
    0 => y % 2 == 0
    1 => y % 2 == 1
    else => (x, y) != (5, 0)
  })

  job = Job.new(masks, SunTable.new(List.filled(3, [u32(1); months])), :basis_points(0))
  tried = all_parts(masks.tiling)
  (_, members) = divide_parts(tried, tile => {
    var even = u64(0)
    masks.tiling.frame(tile)
      .each_point((lane, point) => { even |= u64(point / 64 % 2 == 0) << lane })
    even
  })

  var gatherer = Gatherer.new(masks)
  fit = Fit { mask: [0b101], corrections: 1 }
  alone = Fitting.new(job, members, edit gatherer)
  expect alone.fit() == fit and alone.fit_within(1) == fit and alone.fit_within(0) is none

  fitting = Fitting.with_others(job, members, tried, edit gatherer)
  expect fitting.fit() == fit and fitting.fit_within(1) == fit
  counts = fitting.map_flips(fit.mask, (sheet, columns) => sheet.count_by_lane(columns)).join([])
  expect counts.size == 64 * height and counts.sum() == 1 + 2 * (32 * height)
}
