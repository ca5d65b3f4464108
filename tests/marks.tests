import random
import shademask { Layout, OffRoof, OnKeepOut, Point, Roof, pack }
import ./drawing { drawn }
import ./model { Recipe }
import ./places { at, panel, points_under }
import ./plain_sums { plain_total }

fn marked_points(roof: Roof) -> List<Point> {
  points_under(panel(0, 0, roof.width, roof.height))
    .filter(point => roof.is_marked(point.x, point.y))
}

fn open_roof() -> Roof { drawn("15 15 15 15 / 15 15 15 15") }

fn chimney_roof() -> Roof {
  var roof = open_roof()
  roof.mark_points([at(2, 1), at(1, 1), at(2, 1)])
  roof
}

test "points are marked and cleared by list and by rectangle" {
  var roof = chimney_roof()
  expect marked_points(roof) == [at(1, 1), at(2, 1)]
  roof.mark_rectangle(panel(2, 0, 2, 2))
  expect marked_points(roof) == [at(2, 0), at(3, 0), at(1, 1), at(2, 1), at(3, 1)]
  roof.clear_points([at(3, 0), at(0, 0)])
  roof.clear_rectangle(panel(0, 1, 3, 1))
  expect marked_points(roof) == [at(2, 0), at(3, 1)]
}

test "marks change no mask" {
  expect chimney_roof().mask_at(1, 1) == [true; 4]
  expect chimney_roof().decode() == open_roof().decode()
}

test "a request that isn't wholly on the grid is refused, and changes nothing" {
  var roof = chimney_roof()
  for area in [
    panel(3, 0, 2, 1),
    panel(1, 1, 1, 2),
    panel(2, 1, -1, 1),
    panel(1, 1, Int.max_value(), 1),
  ] {
    expect roof.mark_rectangle(area) fails OffRoof {}
    expect roof.clear_rectangle(area) fails OffRoof {}
  }

  for outside in [at(4, 0), at(0, 2), at(-1, 1), at(0, Int.min_value())] {
    expect roof.mark_points([at(3, 0), outside]) fails OffRoof {}
    expect roof.clear_points([at(1, 1), outside]) fails OffRoof {}
    expect roof.is_marked(outside.x, outside.y) fails OffRoof {}
  }

  expect not roof.is_marked(3, 0) and roof == chimney_roof()
}

test "marks are saved and compared, and leave nothing behind when they're cleared" {
  var roof = Roof.from_bytes(chimney_roof().to_bytes())
  expect roof.memory_size() == chimney_roof().memory_size()
  if each(false, true) { roof.add_index() }
  expect roof == chimney_roof() and roof != open_roof()
  expect marked_points(roof) == [at(1, 1), at(2, 1)]

  roof.clear_rectangle(panel(0, 0, 4, 2))
  expect roof.panel_total(panel(0, 0, 4, 2)) == [120; 12]
  expect roof == open_roof() and roof.to_bytes() == open_roof().to_bytes()
}

test "marking nothing leaves a roof as it was" {
  var roof = open_roof()
  roof.mark_rectangle(each(panel(1, 1, 0, 1), panel(1, 1, 1, 0)))
  roof.mark_points([])
  expect roof == open_roof() and roof.to_bytes() == open_roof().to_bytes()
}

test "any marks are saved in a bit a point" (recipe: Recipe, layout: Layout) {
  var roof = pack(recipe.masks(), recipe.sun(), :basis_points(100)), rng = random.new(recipe.seed)
  (plain, count) = (roof.to_bytes(), roof.width * roof.height)
  points =
    points_under(panel(0, 0, roof.width, roof.height)).filter(_ => rng.chance(recipe.noise.chance))
  roof.mark_points(points.reversed())
  loaded = Roof.from_bytes(roof.to_bytes(), layout)
  expect loaded == roof and marked_points(loaded) == points
  expect roof.to_bytes().size <= plain.size + count.ceil_div(8)
  roof.clear_points(points)
  expect roof.to_bytes() == plain
}

test "a total that covers a keep-out point is refused, and names the first" {
  roof = each(
    chimney_roof(),
    Roof.from_bytes(chimney_roof().to_bytes()),
    Roof.from_bytes(chimney_roof().to_bytes(), :indexed),
  )

  expect roof.panel_total(panel(0, 0, 4, 1)) == [60; 12]
  expect roof.panel_total(panel(0, 0, 4, 2)) fails OnKeepOut { point: Point { x: 1, y: 1 } }
  expect roof.panel_shading_loss(panel(0, 0, 4, 2)) fails OnKeepOut { point: Point { x: 1, y: 1 } }
  expect roof.points_total([at(0, 0), at(2, 1), at(1, 1)]) fails OnKeepOut {
    point: Point { x: 2, y: 1 },
  }

  expect roof.points_total([at(0, 1), at(3, 1)]) == [30; 12]
  expect roof.panel_total(panel(1, 1, 0, 1)) == [0; 12]
  expect roof.mask_at(1, 1) == [true; 4]

  // Being off the grid comes first.
  expect roof.panel_total(panel(1, 1, 4, 1)) fails OffRoof {}
  expect roof.panel_shading_loss(panel(1, 1, 4, 1)) fails OffRoof {}
  expect roof.points_total([at(1, 1), at(4, 1)]) fails OffRoof {}
}

test "a panel on a marked roof is refused at its first mark, or gets its total" (
  recipe: Recipe,
  layout: Layout,
) {
  var roof = pack(recipe.masks(), recipe.sun(), :basis_points(100)), rng = random.new(recipe.seed)
  if layout is :indexed { roof.add_index() }
  marks = points_under(panel(0, 0, roof.width, roof.height)).filter(_ => rng.chance(0.1))
  roof.mark_points(marks)
  for _ in 0..8 {
    (x, y) = (rng.between(0, roof.width), rng.between(0, roof.height))
    (width, height) = (rng.between(0, roof.width - x), rng.between(0, roof.height - y))
    area = panel(x, y, width, height)
    first = marks.first_where(mark => x <= mark.x < x + width and y <= mark.y < y + height)
    total = roof.panel_total(area) catch OnKeepOut(refusal) {
      expect first == refusal.point
      continue
    }

    expect first is none and total == plain_total(roof.decode(), recipe.rows(), area)
  }
}
