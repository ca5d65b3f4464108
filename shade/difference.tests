import ./bits { has_bit }
import ./gathering { Gatherer }
import ./sky_masks { SkyMasks }

// Returns the disputes of a row of up to 64 points.
fn sheet_of(masks: SkyMasks) -> Sheet {
  var gatherer = Gatherer.new(masks)
  gatherer.tally([Part { tile: 0, lanes: masks.tiling.frame(0).lanes() }]).sheet
}

test "a changed bit counts for its sunlight, up to a whole allowance" {
  weights = Weights.new([0, 1, full_burden / 2, full_burden, 9 * full_burden])
  sheet = sheet_of(SkyMasks.new(6, 1, 5, (x, _, direction) => x == direction))
  expect weights.differences(sheet, 5) == [0, 1, 8, 15, 15, 0]
}

test "the difference is the sum over the changed bits" (rows: [[u64; 2]; 5]) {
  weights = Weights.new(List.filled_by(128, direction => direction % 16 * full_burden / 15))
  masks = SkyMasks.new(5, 1, 128, (x, _, direction) => has_bit(rows[x], direction))
  sheet = sheet_of(masks)
  (from_a, from_b) = (weights.differences(sheet, 0), weights.differences(sheet, 1))
  var far = u64(0)
  for lane, row in rows {
    var expected = 0
    for direction in 0..128 {
      if has_bit(row, direction) != has_bit(rows[0], direction) { expected += direction % 16 }
    }

    expect from_a[lane] == expected
    expect weights.leanings(sheet, 0, 1)[lane] == from_a[lane] - from_b[lane]
    far |= u64(from_a[lane] > from_b[lane]) << lane
  }

  (_, found) = weights.divider(sheet, 0, 1).divide(masks.tiles, [Part { tile: 0, lanes: 0b11111 }])
  expect found.sum(part => part.lanes) == far
}

test "a difference may be too large for 16 bits" {
  weights = Weights.new(List.filled(5000, full_burden))
  sheet = sheet_of(SkyMasks.new(2, 1, 5000, (x, _, _) => x == 1))
  expect weights.differences(sheet, 0) == [0, 75_000]
  expect weights.differences(sheet, 1) == [75_000, 0]
}
