// Returns the flips for one point, with a column for every direction.
fn flips(rows: List<MonthlyLight>, shared: u64, mask: u64, limit: MonthlyLight) -> u64 {
  sun = SunTable.new(rows)
  directions = List<Size>.filled_by(rows.size, direction => direction)
  columns = directions.map(direction => (mask >> direction) & 1)
  sheet = Sheet { points: [0], directions, columns }
  is_shared = directions.map(direction => (shared >> direction) & 1 == 1)
  found = Rounder.new(sun, :fixed(limit), [limit]).flips(sheet, is_shared)
  flipped = directions.sum(direction => found[direction] << direction)
  expect sheet.count_by_lane(found) == [flipped.count_ones()]
  flipped
}

fn steady(amounts: [u32]) -> List<MonthlyLight> { amounts.map(amount => [amount; months]) }

test "a blocked direction is always corrected, however dark it is" {
  expect flips(steady([0, 5, 9]), 0b111, 0b100, [1000; months]) == 0b011
}

test "a loss of exactly the allowance needs no correction" {
  expect flips(steady([3, 4]), 0b00, 0b11, [7; months]) == 0b00
  expect flips(steady([3, 4]), 0b00, 0b11, [6; months]) == 0b10
}

test "one bright direction is reopened, and not many dim ones" {
  expect flips(steady([9, 2, 2, 2, 2]), 0, 0b11111, [9; months]) == 0b00001
}

test "each month is judged by itself" {
  month = each(0..months)
  var low_sun = [u32(0); months]
  low_sun[month] = 11
  expect flips([low_sun, [4; months]], 0b00, 0b11, [10; months]) == 0b01
}

test "a share of a point's sunlight is rounded down" {
  expect Allowance.basis_points(100).limit([199; months]) == [1; months]
  expect Allowance.basis_points(10_000).limit([u32.max_value(); months])
    == [u32.max_value(); months]
}
