import random

data Sample { width: Size, height: Size, lights: List<MonthlyLight>, index: RunningTotals }

// With the most sunlight that there can be, 256 points make a piece.
fn bright_grid(width: Size, height: Size, seed: Int) -> Sample {
  var rng = random.new(seed)
  most = u32.max_value()
  var lights = List.filled(width * height, [most; months])
  for edit light in lights {
    for month in 0..months by 2 { light[month] = u32.wrap(rng.next()) }
  }

  // Only proofs look at the grid, so a test can leave it empty.
  index = RunningTotals.new(
    width,
    height,
    [most; months],
    proof_only(Grid { width, height, open_sky: [most; months], lights: [] }),
    y => copy lights.chunk(y, width),
  )
  Sample { width, height, lights, index }
}

fn Sample.plain_total(self, points: [Point]) -> MonthlyTotals {
  var totals = [0; months]
  for point in points {
    for month, light in @lights[point.y * @width + point.x] { totals[month] += light }
  }

  totals
}

fn by_rows(x: Int, y: Int, width: Size, height: Size) -> List<Point> {
  List.filled_by(width * height, i => Point { x: x + i % width, y: y + i / width })
}

test "a rectangle's total is exact, in one piece or several" {
  grid = bright_grid(300, 20, 1)
  (width, height) = each((0, 5), (1, 1), (16, 16), (256, 1), (257, 1), (17, 16), (297, 18))
  expect grid.index.rectangle(3, 2, width, height) == grid.plain_total(by_rows(3, 2, width, height))
}

test "points count the same by rows, by columns, shuffled or repeated" (seed: u8, count: u8) {
  grid = bright_grid(90, 7, seed)
  var points = by_rows(1, 0, 89, 7)
  points.truncate(Int(count) * 3)
  expected = grid.plain_total(points)
  expect grid.index.points(points) == expected
  expect grid.index.points(points.sorted_by(point => point.x)) == expected
  expect grid.index.points(points + points) == grid.plain_total(points + points)
  var rng = random.new(seed)
  rng.shuffle(edit points)
  expect grid.index.points(points) == expected
}

test "a list may end anywhere in a block of 64 points" {
  grid = bright_grid(70, 3, 2)
  points = by_rows(0, 0, each(64, 70), 3)
  count = each(1, 2, 63, 64, 65, 66, 127, 128, 129, 130)
  expect grid.index.points(points[..count]) == grid.plain_total(points[..count])
}

test "a run that leaves the roof at either end is refused" {
  grid = bright_grid(5, 4, 3)
  (most, least) = (Int.max_value(), Int.min_value())
  for points in [
    by_rows(-1, 0, 3, 1),
    by_rows(3, 0, 3, 1),
    by_rows(0, 4, 3, 1),
    by_rows(0, -1, 1, 3),
    by_rows(0, 2, 1, 3),
    by_rows(5, 0, 1, 3),
    [Point { x: most, y: 0 }, Point { x: least, y: 0 }],
    [Point { x: 0, y: most }, Point { x: 0, y: least }],
  ] {
    expect grid.index.points(points) fails OffRoof {}
  }
}
