import /tests/places { points_under }

// Rows are up to three words long, and begin anywhere in a word.
type Across = Int where 0 <= it <= 150
type Down = Int where 0 <= it <= 5
data Corners { xs: (Across, Across), ys: (Down, Down) }

fn Corners.on(self, width: Int, height: Int) -> Panel {
  (a, b) = (@xs.0 % (width + 1), @xs.1 % (width + 1))
  (c, d) = (@ys.0 % (height + 1), @ys.1 % (height + 1))
  Panel { x: min(a, b), y: min(c, d), width: (a - b).abs(), height: (c - d).abs() }
}

test "a set agrees with a plain one" (
  width: Across,
  height: Down,
  steps: List<(Corners, Bool, Corners)>,
) {
  var set = PointSet.new(width, height), plain = Set<(Int, Int)>()
  for (changed, is_member, asked) in steps {
    set.put(changed.on(width, height), is_member)
    for point in points_under(changed.on(width, height)) {
      if is_member {
        _ = plain.add((point.x, point.y))
      } else {
        _ = plain.swap_remove((point.x, point.y))
      }
    }

    panel = asked.on(width, height)
    points = points_under(panel)
    expect set.first_under(panel) == points.first_where(point => plain.has((point.x, point.y)))
    expect points.all(point => set.contains(point) == plain.has((point.x, point.y)))
    expect set.is_empty() == plain.is_empty()
  }
}

test "a point is found at either end of a word, and not beside a panel" {
  x = each(0, 1, 57, 58, 63, 64, 121, 122, 133)
  var set = PointSet.new(134, 3)
  set.put(Panel { x, y: 1, width: 1, height: 1 }, true)
  expect set.first_under(Panel { x: 0, y: 0, width: 134, height: 3 }) == Point { x, y: 1 }
  expect set.first_under(Panel { x: 0, y: 0, width: x, height: 3 }) is none
  expect set.first_under(Panel { x: x + 1, y: 0, width: 133 - x, height: 3 }) is none
}

test "sets with the same points are equal, however they were made" {
  corner = Panel { x: 0, y: 0, width: 1, height: 1 }
  var set = PointSet.new(100, 100), other = PointSet.new(100, 100)
  set.put(corner, true)
  other.put(Panel { x: 0, y: 0, width: 1, height: 100 }, true)
  expect set != other
  other.put(Panel { x: 0, y: 1, width: 100, height: 99 }, false)
  expect set == other
}
