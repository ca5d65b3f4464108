import random
import shademask {
  Allowance, DirectionsDiffer, Layout, OffRoof, OnKeepOut, Point, ProposalRules, Roof, SkyMasks,
  SunTable, pack,
}
import ./drawing { drawn, drawn_masks }
import ./model { Recipe, any_area, expect_safe }
import ./places { at, panel }
import ./plain_sums { plain_total }

const exact: Allowance = :basis_points(0)

fn open_masks(width: Int, height: Int, directions: Int) -> SkyMasks {
  SkyMasks.new(width, height, directions, (_, _, _) => true)
}

test "a patch takes the place of the old masks" {
  var roof = drawn("15 15 15 15 / 15 15 15 15")
  if each(false, true) { roof.add_index() }
  roof.patch(drawn_masks("3 5"), 1, 1, exact)
  expect roof.panel_total(panel(0, 0, 4, 2)) == [98; 12]
  expect roof.panel_shading_loss(panel(0, 0, 4, 2)) == [22; 12]
  expect roof.panel_total(panel(1, 1, 1, 1)) == [3; 12]
  expect roof.points_total([at(2, 1), at(3, 1)]) == [20; 12]
  expect roof.mask_at(2, 1) == [true, false, true, false]
}

test "a loaded roof can be patched, and patched again, with sky that was blocked" {
  var roof = Roof.from_bytes(drawn("1 1 / 1 7").to_bytes(), each(Layout.all))
  roof.patch(drawn_masks("15 / 14"), 0, 0, exact)
  expect roof.panel_total(panel(0, 0, 1, 2)) == [29; 12]
  expect roof.panel_total(panel(0, 0, 2, 2)) == [37; 12]
  roof.patch(drawn_masks("0 2"), 0, 1, exact)
  expect roof.panel_total(panel(0, 0, 2, 2)) == [18; 12]
}

test "plans and proposals answer from the new masks" {
  rules = ProposalRules { width: 2, height: 1, max_panels: 1 }
  var roof = drawn("5 9 9 5")
  roof.add_index()
  expect roof.propose(rules) == [panel(1, 0, 2, 1)]
  roof.patch(drawn_masks("15"), 3, 0, exact)
  loaded = Roof.from_bytes(roof.to_bytes(), each(Layout.all))
  expect loaded == roof
  for patched in [roof, loaded] {
    expect patched.propose(rules) == [panel(2, 0, 2, 1)]
    expect patched.plan_total([panel(2, 0, 2, 1)]) == [24; 12]
    expect patched.plan_total([panel(0, 0, 2, 1), panel(2, 0, 2, 1)]) == [38; 12]
  }
}

test "a marked point is patched, and stays marked" {
  var roof = drawn("15 15 15")
  roof.mark_points([at(1, 0)])
  roof.patch(drawn_masks("2 4"), 1, 0, exact)
  expect roof.panel_total(panel(0, 0, 3, 1)) fails OnKeepOut { point: Point { x: 1, y: 0 } }
  roof.clear_points([at(1, 0)])
  expect roof.panel_total(panel(0, 0, 3, 1)) == [21; 12]
}

test "a long row of scattered points keeps its mark and its other masks when it's patched" {
  var roof = drawn(List.filled_by(4800, x => "{7 * x % 16}").join(" "))
  if each(false, true) { roof.add_index() }
  expect roof.panel_total(panel(0, 0, 4800, 1)) == [36_000; 12]
  roof.mark_points([at(1, 0)])
  roof.patch(open_masks(16, 1, 4), 16, 0, exact)
  expect roof.panel_total(panel(0, 0, 4800, 1)) fails OnKeepOut { point: Point { x: 1, y: 0 } }
  expect roof.panel_total(panel(2, 0, 4798, 1)) == [36_113; 12]
  for (x, total) in [(15, 9), (16, 15), (33, 7)] {
    expect roof.points_total([at(x, 0)]) == [total; 12]
  }
}

test "a patch that's refused or empty changes nothing" {
  var roof = drawn("15 15 / 15 15")
  if each(false, true) { roof.add_index() }
  (saved, memory) = (roof.to_bytes(), roof.memory_size())
  expect roof.patch(drawn_masks("1 2"), 1, 0, exact) fails OffRoof {}
  for (x, y) in [(-1, 0), (0, -1), (0, 2), (Int.max_value(), 0), (0, Int.min_value())] {
    expect roof.patch(drawn_masks("1"), x, y, exact) fails OffRoof {}
  }

  expect roof.patch(open_masks(1, 1, 5), 0, 0, exact) fails DirectionsDiffer {
    in_masks: 5,
    in_table: 4,
  }

  expect roof.patch(open_masks(1, 1, 5), 2, 0, exact) fails OffRoof {}
  roof.patch(open_masks(0, 2, 4), 2, 0, exact)
  expect roof.patch(open_masks(0, 2, 4), 3, 0, exact) fails OffRoof {}
  expect roof.patch(open_masks(0, 2, 3), 2, 0, exact) fails DirectionsDiffer { .. }
  expect roof.to_bytes() == saved and roof.memory_size() == memory
}

test "a patch is rounded within its own allowance" {
  var roof = drawn("0 0 / 0 0")
  roof.patch(drawn_masks("15 14 / 7 6"), 0, 0, :fixed([1; 12]))
  expect [[14; 12], [15; 12]].has(roof.points_total([at(0, 0)]))
  expect roof.points_total([at(1, 0)]) == [14; 12]
  expect [[6; 12], [7; 12]].has(roof.points_total([at(0, 1)]))
  expect roof.points_total([at(1, 1)]) == [6; 12]
}

test "patching one place a thousand times doesn't make the roof grow" {
  var roof = drawn("15 15 15 15 / 15 15 15 15")
  for _ in 0..1000 {
    roof.patch(drawn_masks("3 5"), 1, 1, exact)
    roof.patch(drawn_masks("9 6"), 1, 1, exact)
  }

  expect roof.panel_total(panel(0, 0, 4, 2)) == [105; 12]
  expect roof.to_bytes().size < 200
}

test "a patched roof has an index just if it had one" {
  layout = each(Layout.all)
  var roof = Roof.from_bytes(drawn("15 15 15").to_bytes(), layout)
  roof.patch(drawn_masks("2 4"), 1, 0, exact)
  expect roof.memory_size() == Roof.from_bytes(roof.to_bytes(), layout).memory_size()
}

test "each patch changes just its own points, and every answer follows" (
  recipe: Recipe,
  allowances: [Allowance; 3],
  layout: Layout,
) {
  (width, height) = (recipe.width, recipe.height)
  var rng = random.new(recipe.seed), roof = pack(recipe.masks(), recipe.sun(), :basis_points(300))
  if layout is :indexed { roof.add_index() }
  marked = any_area(edit rng, width, height)
  for allowance in allowances {
    area = any_area(edit rng, width, height)
    (before, masks) = (roof.decode(), recipe.any_patch(edit rng, area))
    rounded = pack(masks, recipe.sun(), allowance)
    expect_safe(rounded, masks, recipe.rows(), allowance)
    roof.mark_rectangle(marked)
    roof.patch(masks, area.x, area.y, allowance)
    loaded = Roof.from_bytes(roof.to_bytes(), layout)
    expect loaded == roof and loaded.memory_size() == roof.memory_size()
    for y in 0..height {
      for x in 0..width {
        wanted = rounded.mask_at(x - area.x, y - area.y) catch _ { before.mask_at(x, y) }
        expect roof.mask_at(x, y) == wanted
        expect roof.is_marked(x, y)
          == (0 <= x - marked.x < marked.width and 0 <= y - marked.y < marked.height)
      }
    }

    roof.clear_rectangle(marked)
    for place in [area, any_area(edit rng, width, height), panel(0, 0, width, height)] {
      total = plain_total(roof.decode(), recipe.rows(), place)
      expect roof.panel_total(place) == total and roof.plan_total([place]) == total
    }

    if rng.chance(0.3) { roof = Roof.from_bytes(roof.to_bytes(), layout) }
  }
}

test "a patch keeps directions open elsewhere, even if they give no sunlight" {
  sun = SunTable.new([[1; 12], [0; 12], [0; 12], [0; 12]])
  var roof = pack(drawn_masks("15 15 15"), sun, exact)
  roof.patch(drawn_masks("3"), 1, 0, exact)
  roof.patch(drawn_masks("5"), 2, 0, exact)
  expect roof.decode() == drawn_masks("15 3 5")
}
