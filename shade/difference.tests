test "a changed bit counts for its sunlight, up to a whole allowance" {
  weights = Weights.new([0, 1, full_burden / 2, full_burden, 9 * full_burden])
  expect List.filled_by(5, direction => weights.difference([u64(1) << direction], [0]))
    == [0, 1, 8, 15, 15]
}

test "the difference is the sum over the changed bits" (a: [u64; 2], b: [u64; 2]) {
  weights = Weights.new(List.filled_by(128, direction => direction % 16 * full_burden / 15))
  var expected = 0
  for direction in 0..128 {
    if ((a[direction / 64] ^ b[direction / 64]) >> (direction % 64)) & 1 == 1 {
      expected += direction % 16
    }
  }

  expect weights.difference(a, b) == expected
}
