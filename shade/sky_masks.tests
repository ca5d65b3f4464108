test "bytes are read row by row, lowest bit first" {
  masks = SkyMasks.from_bytes(2, 2, 3, [0b001, 0b110, 0b000, 0b111])
  expect masks.mask_at(0, 0) == [true, false, false]
  expect masks.mask_at(1, 0) == [false, true, true]
  expect masks.mask_at(0, 1) == [false, false, false]
}

test "bytes and a function give the same masks, around the edges of bytes and words" {
  directions = each(1, 7, 8, 9, 63, 64, 65, 128, 145)
  mask_size = directions.ceil_div(8)
  var bytes = List.filled(6 * mask_size, u8(0))
  for point in 0..6 {
    for direction in 0..directions {
      if (point + direction) % 5 < 3 {
        bytes[point * mask_size + direction / 8] |= u8(1) << (direction % 8)
      }
    }
  }

  expected = SkyMasks.new(3, 2, directions, (x, y, direction) => (y * 3 + x + direction) % 5 < 3)
  expect SkyMasks.from_bytes(3, 2, directions, bytes) == expected
}

test "bytes that don't fit the size are refused" {
  expect SkyMasks.from_bytes(2, 1, 9, [0, 0, 0]) fails :wrong_byte_count(3)
  expect SkyMasks.from_bytes(2, 1, 9, [0, 0, 0, 0, 0]) fails :wrong_byte_count(5)
  expect SkyMasks.from_bytes(2, 1, 9, [255, 1, 255, 2]) fails :stray_bits(Point { x: 1, y: 0 })
}

test "impossible sizes are refused before any memory is taken" {
  huge = Int.max_value()
  for (width, height, directions) in [
    (-1, -1, 8),
    (1, -1, 8),
    (1, 1, 0),
    (huge, huge, 8),
    (1 << 16, (1 << 15) + 1, 8),
    (1, 1, huge),
  ] {
    expect SkyMasks.from_bytes(width, height, directions, []) fails :impossible_size
    expect SkyMasks.new(width, height, directions, (_, _, _) => true) fails :impossible_size
  }
}

test "a point off the roof has no mask" {
  masks = SkyMasks.new(3, 2, 1, (_, _, _) => true)
  for (x, y) in [(-1, 1), (3, 0), (0, -1), (0, 2)] { expect masks.mask_at(x, y) fails OffRoof {} }
}

fn is_open(x: Int, y: Int, direction: Int) -> Bool {
  direction % 3 == 0 or (direction % 5 > 0 and (x * 7 + y * 13 + direction) % 11 < 5)
}

test "every shape of tile gives back its masks, and their sunlight" {
  (width, height) = each((1, 70), (2, 33), (3, 17), (9, 9), (17, 3), (33, 2), (70, 1), (16, 8))
  directions = each(5, 513)
  masks = SkyMasks.new(width, height, directions, is_open)
  sun = SunTable.new(List.filled_by(directions, direction => [u32(direction); months]))
  var lights = List.filled(width * height, [u32(0); months])
  for band in 0..masks.tiling.bands {
    masks.read_lights(sun, band, edit lights.chunk_up_to(band, masks.tiling.band_size()))
  }

  for point, light in lights {
    (x, y) = (point % width, point / width)
    mask = List.filled_by(directions, direction => is_open(x, y, direction))
    expect masks.mask_at(x, y) == mask
    expect light == [u32(List.filled_by(directions, i => i * Int(mask[i])).sum()); months]
  }
}

test "the first point with stray bits is named, whichever tile it's in" {
  var bytes = List.filled(16 * 8, u8(0))
  (bytes[9], bytes[16]) = (0x80, 0x80)
  expect SkyMasks.from_bytes(16, 8, 7, bytes) fails :stray_bits(Point { x: 9, y: 0 })
  expect SkyMasks.from_bytes(1, 1, 7, [0x80]) fails :stray_bits(Point { x: 0, y: 0 })
}

test "a long roof with no points takes no time" {
  (width, height) = each((max_points, 0), (0, max_points))
  expect SkyMasks.from_bytes(width, height, 1 << 40, []).tiles.is_empty()
  expect SkyMasks.new(width, height, 1 << 40, (_, _, _) => true).tiles.is_empty()
}

test "a direction that varies may be past the first 65,536" {
  shaded = [7, 65_535, 65_536, 65_543, 131_079]
  var bytes = List.filled(2 * 16_400, u8(0))
  for direction in shaded { bytes[16_400 + direction / 8] |= u8(1) << (direction % 8) }
  masks = SkyMasks.from_bytes(2, 1, 131_200, bytes)
  var found = List<Int>()
  masks.tiles[0].each_varying((_, direction) => found.push(direction))
  expect found == shaded
}

test "a roof may have exactly 2^31 points" { expect is_possible_size(1 << 16, 1 << 15, 1) }
