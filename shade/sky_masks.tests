test "bytes are read row by row, lowest bit first" {
  masks = SkyMasks.from_bytes(2, 2, 3, [0b001, 0b110, 0b000, 0b111])
  expect masks.mask_at(0, 0) == [true, false, false]
  expect masks.mask_at(1, 0) == [false, true, true]
  expect masks.mask_at(0, 1) == [false, false, false]
}

test "bytes and a function give the same masks, around the edges of bytes and words" {
  directions = each(1, 7, 8, 9, 63, 64, 65, 128, 145)
  mask_size = directions.ceil_div(8)
  var bytes = List.filled(6 * mask_size, u8(0))
  for point in 0..6 {
    for direction in 0..directions {
      if (point + direction) % 5 < 3 {
        bytes[point * mask_size + direction / 8] |= u8(1) << (direction % 8)
      }
    }
  }

  expected = SkyMasks.new(3, 2, directions, (x, y, direction) => (y * 3 + x + direction) % 5 < 3)
  expect SkyMasks.from_bytes(3, 2, directions, bytes) == expected
}

test "bytes that don't fit the size are refused" {
  expect SkyMasks.from_bytes(2, 1, 9, [0, 0, 0]) fails :wrong_byte_count(3)
  expect SkyMasks.from_bytes(2, 1, 9, [0, 0, 0, 0, 0]) fails :wrong_byte_count(5)
  expect SkyMasks.from_bytes(2, 1, 9, [255, 1, 255, 2]) fails :stray_bits(Point { x: 1, y: 0 })
}

test "impossible sizes are refused before any memory is taken" {
  huge = Int.max_value()
  for (width, height, directions) in [
    (-1, -1, 8),
    (1, -1, 8),
    (1, 1, 0),
    (huge, huge, 8),
    (1 << 16, (1 << 15) + 1, 8),
    (1, 1, huge),
  ] {
    expect SkyMasks.from_bytes(width, height, directions, []) fails :impossible_size
    expect SkyMasks.new(width, height, directions, (_, _, _) => true) fails :impossible_size
  }
}

test "a point off the roof has no mask" {
  masks = SkyMasks.new(3, 2, 1, (_, _, _) => true)
  for (x, y) in [(-1, 1), (3, 0), (0, -1), (0, 2)] { expect masks.mask_at(x, y) fails OffRoof {} }
}
