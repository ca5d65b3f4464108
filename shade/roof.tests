fn by_hand(width: Size, height: Size, sun: SunTable, coding: Coding, flips: [Int]) -> Roof {
  Roof.assemble(width, height, sun, coding, (point, k) => flips[coding.starts[point] + k])
}

// Three directions give 1, 10 and 100 times the month's number. The decoded masks are:
//
//   011   001   110
//   100   111   011
fn small_roof(layout: Layout) -> Roof {
  var rows = List.filled(3, [u32(0); months])
  for direction, scale in [1, 10, 100] {
    for month, light in by_month(scale) { rows[direction][month] = u32(light) }
  }

  sun = SunTable.new(rows)
  coding = Coding {
    shared: [0b011, 0b100],
    choices: [0, 0, 0, 1, 1, 0],
    starts: [0, 0, 1, 3, 3, 5, 5],
  }

  var roof = by_hand(3, 2, sun, coding, [1, 0, 2, 0, 1])
  if layout is :indexed { roof.add_index() }
  roof
}

fn by_month(scale: Int) -> MonthlyTotals {
  var totals = [0; months]
  for month in 0..months { totals[month] = scale * (month + 1) }
  totals
}

test "corrections block and open directions of a shared mask" {
  roof = small_roof(each(Layout.all))
  expect roof.decode() == SkyMasks.from_bytes(3, 2, 3, [0b011, 0b001, 0b110, 0b100, 0b111, 0b011])
  expect roof.mask_at(2, 0) == [false, true, true]
  expect roof.shared_mask_count() == 2 and roof.correction_count() == 5
}

test "totals, worked by hand" {
  roof = small_roof(each(Layout.all))
  right = Panel { x: 1, y: 0, width: 2, height: 2 }
  expect roof.panel_total(right) == by_month(1 + 110 + 111 + 11)
  expect roof.panel_shading_loss(right) == by_month(110 + 1 + 0 + 100)
  expect roof.points_total([Point { x: 0, y: 1 }, Point { x: 2, y: 0 }]) == by_month(100 + 110)
}

test "an empty panel gets no sunlight, even at the far corner" {
  roof = small_roof(each(Layout.all))
  expect roof.panel_total(Panel { x: 3, y: 2, width: 0, height: 0 }) == by_month(0)
  expect roof.panel_total(Panel { x: 3, y: 0, width: 0, height: 2 }) == by_month(0)
  expect roof.points_total([]) == by_month(0)
}

test "a panel that isn't wholly on the roof is refused" {
  roof = small_roof(each(Layout.all))
  huge = Int.max_value()
  for (x, y, width, height) in [
    (-1, 0, 2, 1),
    (0, -1, 1, 2),
    (2, 0, 2, 1),
    (0, 1, 1, 2),
    (2, 1, -1, 1),
    (2, 1, 1, -1),
    (huge, huge, huge, huge),
    (1, 1, huge, 1),
    (Int.min_value(), 0, 1, 1),
  ] {
    expect roof.panel_total(Panel { x, y, width, height }) fails OffRoof {}
    expect roof.panel_shading_loss(Panel { x, y, width, height }) fails OffRoof {}
  }

  expect roof.points_total([Point { x: 0, y: 0 }, Point { x: 3, y: 0 }]) fails OffRoof {}
  expect roof.mask_at(0, 2) fails OffRoof {}
}

test "totals go past 32 bits" {
  sun = SunTable.new([[u32.max_value(); months]])
  coding = Coding { shared: [1], choices: [0, 0, 0], starts: [0, 0, 1, 1] }
  total = by_hand(3, 1, sun, coding, [0]).panel_total(Panel { x: 0, y: 0, width: 3, height: 1 })
  expect total == [2 * ((1 << 32) - 1); months]
}

test "an index takes memory, but doesn't make a different roof" {
  (compact, indexed) = (small_roof(:compact), small_roof(:indexed))
  expect indexed == compact
  expect indexed.memory_size() == compact.memory_size() + 4 * 3 * 64
}

test "roofs that differ in any part aren't equal" {
  sun = SunTable.new([[1; months], [2; months]])
  coding = Coding { shared: [1, 2], choices: [0, 1], starts: [0, 1, 1] }
  roof = by_hand(2, 1, sun, coding, [0])
  expect roof != by_hand(1, 2, sun, coding, [0])
  expect roof != by_hand(2, 1, sun, coding, [1])
  expect roof != by_hand(2, 1, SunTable.new([[1; months], [3; months]]), coding, [0])
  for other in [
    Coding { ..coding, shared: [1, 3] },
    Coding { ..coding, choices: [0, 0] },
    Coding { ..coding, starts: [0, 0, 1] },
  ] {
    expect roof != by_hand(2, 1, sun, other, [0])
  }
}

test "a long roof with no points has no index" {
  var roof = by_hand(max_points, 0, SunTable.new([[1; months]]), Coding {}, [])
  roof.add_index()
  expect roof.memory_size() < 100
}

test "a point with a long run of corrections is saved and loaded" {
  (before, count) = (each(0, 1, 5), each(54, 55, 56, 57, 63, 64, 112, 130))
  sun = SunTable.new(List.filled(130, [u32(1); months]))
  coding = Coding {
    shared: [0, 0, 0, 1, 0, 0],
    choices: [0, 1],
    starts: [0, before, before + count],
  }

  flips = List.filled_by(before, i => i) + List.filled_by(count, i => i)
  roof = by_hand(2, 1, sun, coding, flips)
  expect Roof.from_bytes(roof.to_bytes(), :indexed) == roof
}

// Saving works in runs of 64 masks and 1,024 points, and a number's width depends on the counts.
test "a roof is saved and loaded across its runs, however wide its numbers are" {
  (count, directions) = each((65, 33), (257, 2), ((1 << 16) + 1, 1), (2, 4097), (2, (1 << 16) + 1))
  (points, words) = (2 * run_of_points + 1, words_for(directions))
  var coding = Coding {}, flips = List<Int>()
  for i in 0..count * words {
    coding.shared.push(u64(i * 7919 / 5) & first_bits(min(64, directions - i % words * 64)))
  }

  // One run begins by keeping the last mask, and the next by going back to the first.
  for point in 0..points {
    coding.choices.push(if point % 2048 == 0 or point % 5 == 1 { 0 } else { count - 1 })
    if point % 3 == 0 and directions > 1 { flips.push(point % (directions - 1)) }
    if point % 2 == 0 { flips.push(directions - 1) }
    coding.starts.push(flips.size)
  }

  sun = SunTable.new(List.filled_by(directions, direction => [u32(direction % 200); months]))
  roof = by_hand(points, 1, sun, coding, flips)
  expect Roof.from_bytes(roof.to_bytes(), :compact) == roof
}

test "a roof is loaded without an index, unless it's asked for with one" {
  bytes = small_roof(each(Layout.all)).to_bytes()
  expect Roof.from_bytes(bytes).index is none
  expect Roof.from_bytes(bytes, :indexed).index is not none
  expect Roof.from_bytes(bytes, :compact).index is none
}

test "the audit of a splice catches a wrong mask at any point" {
  (before, area) = (small_roof(:compact), Panel { x: 1, y: 1, width: 2, height: 1 })
  patch = pack(SkyMasks.from_bytes(2, 1, 3, [0b000, 0b101]), before.sun, :basis_points(0))
  var bytes: List<u8> = [0b011, 0b001, 0b110, 0b100, 0b000, 0b101]
  right = pack(SkyMasks.from_bytes(3, 2, 3, bytes), before.sun, :basis_points(0))
  bytes[each(0..6)] ^= u8(1) << each(0..3)
  wrong = pack(SkyMasks.from_bytes(3, 2, 3, bytes), before.sun, :basis_points(0))
  expect right.is_splice(before, patch, area) and not wrong.is_splice(before, patch, area)
}
