// Three directions give 1, 10 and 100 times the month's number. The decoded masks are:
//
//   011   001   110
//   100   111   011
fn small_roof() -> Roof {
  var rows = List.filled(3, [u32(0); months])
  for direction, scale in [1, 10, 100] {
    for month, light in by_month(scale) { rows[direction][month] = u32(light) }
  }

  sun = SunTable.new(rows)
  Roof.assemble(3, 2, sun, Coding {
    shared: [0b011, 0b100],
    choices: [0, 0, 0, 1, 1, 0],
    starts: [0, 0, 1, 3, 3, 5, 5],
    flips: [1, 0, 2, 0, 1],
  })
}

fn by_month(scale: Int) -> MonthlyTotals {
  var totals = [0; months]
  for month in 0..months { totals[month] = scale * (month + 1) }
  totals
}

test "corrections block and open directions of a shared mask" {
  roof = small_roof()
  expect roof.decode() == SkyMasks.from_bytes(3, 2, 3, [0b011, 0b001, 0b110, 0b100, 0b111, 0b011])
  expect roof.mask_at(2, 0) == [false, true, true]
  expect roof.shared_mask_count() == 2 and roof.correction_count() == 5
}

test "totals, worked by hand" {
  roof = small_roof()
  right = Panel { x: 1, y: 0, width: 2, height: 2 }
  expect roof.panel_total(right) == by_month(1 + 110 + 111 + 11)
  expect roof.panel_shading_loss(right) == by_month(110 + 1 + 0 + 100)
  expect roof.points_total([Point { x: 0, y: 1 }, Point { x: 2, y: 0 }]) == by_month(100 + 110)
}

test "an empty panel gets no sunlight, even at the far corner" {
  roof = small_roof()
  expect roof.panel_total(Panel { x: 3, y: 2, width: 0, height: 0 }) == by_month(0)
  expect roof.panel_total(Panel { x: 3, y: 0, width: 0, height: 2 }) == by_month(0)
  expect roof.points_total([]) == by_month(0)
}

test "a panel that isn't wholly on the roof is refused" {
  roof = small_roof()
  huge = Int.max_value()
  for (x, y, width, height) in [
    (-1, 0, 2, 1),
    (0, -1, 1, 2),
    (2, 0, 2, 1),
    (0, 1, 1, 2),
    (2, 1, -1, 1),
    (2, 1, 1, -1),
    (huge, huge, huge, huge),
    (1, 1, huge, 1),
    (Int.min_value(), 0, 1, 1),
  ] {
    expect roof.panel_total(Panel { x, y, width, height }) fails OffRoof {}
    expect roof.panel_shading_loss(Panel { x, y, width, height }) fails OffRoof {}
  }

  expect roof.points_total([Point { x: 0, y: 0 }, Point { x: 3, y: 0 }]) fails OffRoof {}
  expect roof.mask_at(0, 2) fails OffRoof {}
}

test "totals go past 32 bits" {
  sun = SunTable.new([[u32.max_value(); months]])
  coding = Coding { shared: [1], choices: [0, 0, 0], starts: [0, 0, 1, 1], flips: [0] }
  total = Roof.assemble(3, 1, sun, coding).panel_total(Panel { x: 0, y: 0, width: 3, height: 1 })
  expect total == [2 * ((1 << 32) - 1); months]
}
