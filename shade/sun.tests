test "the open sky is the sum of the directions" {
  sun = SunTable.new([[1, 2, 3, 4, 5, 6, 7, 8, 9, 10, 11, 12], [100; 12]])
  expect sun.directions() == 2
  expect sun.open_sky == [101, 102, 103, 104, 105, 106, 107, 108, 109, 110, 111, 112]
}

test "a table needs a direction" { expect SunTable.new([]) fails :no_directions }

test "a month's sunlight may fill 32 bits, and no more" {
  var last = [u32(1); 12]
  expect SunTable.new([[u32.max_value() - 1; 12], last]).open_sky == [u32.max_value(); 12]
  last[11] = 2
  expect SunTable.new([[u32.max_value() - 1; 12], last]) fails :too_bright(11)
}

test "only open directions add their sunlight" {
  sun = SunTable.new(List.filled_by(130, direction => [u32(direction); 12]))
  mask: [u64; 3] = [1 << 63, 0b101, 0b10]
  expect sun.light_through(mask) == [63 + 64 + 66 + 129; 12]
}

test "a table that's too bright in December says so" {
  expect "{TableError.too_bright(11)}".starts_with("December's sunlight")
}
