// A patch packs the whole roof again, so how it's stored depends only on its decoded masks.

import random
import shademask { Allowance, Roof, SkyMasks, SunTable, pack }
import ./model { Recipe, any_area, shape_of }
import ./places { at }

// 200 directions that each give 10 in every month.
const rows = List.filled(200, [u32(10); 12])

// A patch whose first `blocked` directions are blocked at every point.
fn shadow(width: Int, height: Int, blocked: Int) -> SkyMasks {
  SkyMasks.new(width, height, 200, (_, _, direction) => direction >= blocked)
}

fn open_roof() -> Roof {
  pack(shadow(20, 10, 0), SunTable.new(rows), :basis_points(0))
}

test "two points that differ slightly after a patch share one mask, whichever was patched" {
  (width, height, x, y) = each((2, 1, 0, 0), (2, 1, 1, 0), (1, 2, 0, 0), (1, 2, 0, 1))
  var roof = pack(shadow(width, height, 0), SunTable.new(rows), :basis_points(0))
  roof.patch(shadow(1, 1, 6), x, y, :basis_points(0))
  expect shape_of(roof) == (1, 6)
}

test "a wide or a deep shadow that's patched in at three places is stored as one mask" {
  masks = each(shadow(5, 5, 6), shadow(1, 1, 100))
  var roof = open_roof()
  for x in [0, 7, 14] { roof.patch(masks, x, 2, :basis_points(0)) }
  expect shape_of(roof) == (2, 0)
}

test "a roof has no mask for a shadow once its last point is patched away" {
  var roof = open_roof()
  roof.patch(shadow(2, 1, 100), 4, 4, :basis_points(0))
  roof.patch(shadow(1, 1, 0), 4, 4, :basis_points(0))
  expect shape_of(roof) == (2, 0)
  roof.patch(shadow(1, 1, 0), 5, 4, :basis_points(0))
  expect shape_of(roof) == (1, 0) and roof == open_roof()
}

test "a patch leaves no trace of an earlier one that it covers" (
  recipe: Recipe,
  allowance: Allowance,
) {
  var rng = random.new(recipe.seed), once = pack(recipe.masks(), recipe.sun(), allowance)
  area = any_area(edit rng, recipe.width, recipe.height)
  inner = any_area(edit rng, area.width, area.height)
  var twice = copy once
  twice.patch(recipe.any_patch(edit rng, inner), area.x + inner.x, area.y + inner.y, allowance)
  masks = recipe.any_patch(edit rng, area)
  once.patch(masks, area.x, area.y, allowance)
  twice.patch(masks, area.x, area.y, allowance)
  expect twice.to_bytes() == once.to_bytes() and twice.memory_size() == once.memory_size()
}

test "a covered patch leaves no trace, even if a neighbor was patched in between" {
  blocking =
    [60, 70, 0].map(count => SkyMasks.new(1, 1, 145, (_, _, direction) => direction >= count))
  sun = SunTable.new(List.filled(145, [u32(1); 12]))
  var once = pack(SkyMasks.new(2, 1, 145, (_, _, _) => true), sun, :basis_points(0))
  var twice = copy once
  twice.patch(blocking[0], 0, 0, :basis_points(0))
  for (masks, x) in [(blocking[1], 1), (blocking[2], 0)] {
    once.patch(masks, x, 0, :basis_points(0))
    twice.patch(masks, x, 0, :basis_points(0))
  }

  expect twice.points_total([at(0, 0)]) == [145; 12] and twice.points_total([at(1, 0)]) == [75; 12]
  expect twice == once and twice.to_bytes() == once.to_bytes()
}

test "a patched roof is stored the same way however it got its masks" (
  recipe: Recipe,
  allowance: Allowance,
) {
  var rng = random.new(recipe.seed), roof = pack(recipe.masks(), recipe.sun(), allowance)
  var other = copy roof
  for _ in 0..3 {
    area = any_area(edit rng, recipe.width, recipe.height)
    roof.patch(recipe.any_patch(edit rng, area), area.x, area.y, allowance)
  }

  // Packing the decoded masks keeps them exactly, unless a direction is dark all year.
  if roof == other or recipe.rows().has([0; 12]) { return }
  other.patch(roof.decode(), 0, 0, :basis_points(0))
  expect other == roof and other.to_bytes() == roof.to_bytes()
}

test "a patched roof is just what its own masks pack into" (recipe: Recipe, allowance: Allowance) {
  var rng = random.new(recipe.seed), roof = pack(recipe.masks(), recipe.sun(), allowance)
  area = any_area(edit rng, recipe.width, recipe.height)
  if area.width * area.height == 0 or recipe.rows().has([0; 12]) { return }
  roof.patch(recipe.any_patch(edit rng, area), area.x, area.y, allowance)
  expect roof == pack(roof.decode(), recipe.sun(), :basis_points(0))
}
