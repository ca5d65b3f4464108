import random
import shademask { Allowance, Roof, SkyMasks, SunTable, pack }
import ./drawing { at }
import ./model { Recipe, any_area, expect_safe }

// 200 directions that each give 10 in every month.
const rows = List.filled(200, [u32(10); 12])

fn shape(masks: SkyMasks, allowance: Allowance) -> (Int, Int) {
  roof = pack(masks, SunTable.new(rows), allowance)
  expect_safe(roof, masks, rows, allowance)
  shape_of(roof)
}

fn shape_of(roof: Roof) -> (Int, Int) { (roof.shared_mask_count(), roof.correction_count()) }

test "points under the same sky share one mask" {
  expect shape(SkyMasks.new(20, 20, 200, (_, _, direction) => direction > 30), :basis_points(0))
    == (1, 0)
}

test "each kind of mask is stored once, wherever its points are" {
  var rng = random.new(1)
  kinds = List.filled_by(400, _ => rng.below(5))
  masks = SkyMasks.new(20, 20, 200, (x, y, direction) => direction / 40 != kinds[y * 20 + x])
  expect shape(masks, :basis_points(0)) == (5, 0)
}

test "so is each of fifty kinds, when every two are equally far apart" {
  var rng = random.new(1)
  kinds = List.filled_by(2000, _ => rng.below(50))
  masks = SkyMasks.new(50, 40, 1500, (x, y, direction) => direction / 30 != kinds[y * 50 + x])
  roof = pack(masks, SunTable.new(List.filled(1500, [u32(10); 12])), :basis_points(0))
  expect (roof.shared_mask_count(), roof.correction_count()) == (50, 0)
}

// Each kind of mask has a shadow of its own, so most splits can only shed one kind.
data Shadows {
  seed: u32,
  kinds: Int where 1 <= it <= 70,
  points_of_a_kind: Int where 1 <= it <= 12,
  is_scattered: Bool,
}

test "a roof never has more shared masks than different ones" (shadows: Shadows) {
  var rng = random.new(shadows.seed)
  var kinds = List.filled_by(shadows.kinds * shadows.points_of_a_kind, i => i % shadows.kinds)
  if shadows.is_scattered { rng.shuffle(edit kinds) }
  masks = SkyMasks.new(kinds.size, 1, 60 * shadows.kinds, (x, _, direction) => {
    direction / 60 != kinds[x]
  })

  sun = SunTable.new(List.filled(masks.directions, [u32(10); 12]))
  expect pack(masks, sun, :basis_points(0)).shared_mask_count() <= shadows.kinds
}

test "nor does any generated roof" (recipe: Recipe, allowance: Allowance) {
  masks = recipe.masks()
  different = Set.of(List.filled_by(masks.width * masks.height, point => {
    masks.mask_at(point % masks.width, point / masks.width)
  }))

  expect pack(masks, recipe.sun(), allowance).shared_mask_count() <= different.size
}

test "a creeping shadow within the allowance is rounded to one mask" {
  masks = SkyMasks.new(10, 10, 200, (x, _, direction) => direction >= x)
  expect shape(masks, :fixed([90; 12])) == (1, 0)
}

test "a chimney's sharp shadow on one point is stored as corrections" {
  masks =
    SkyMasks.new(10, 10, 200, (x, y, direction) => not ((x, y) == (4, 7) and 60 <= direction < 66))
  expect shape(masks, :fixed([9; 12])) == (1, 6)
}

test "a large shadow on one point gets a mask of its own" {
  // The first of these is in the sample that the roof is judged by, and the second isn't.
  shaded = each((3, 7), (4, 7))
  masks = SkyMasks.new(20, 10, 200, (x, y, direction) => (x, y) != shaded or direction < 20)
  expect shape(masks, :basis_points(0)) == (2, 0)
}

test "speckles that no split can help stay in one cluster" {
  masks = SkyMasks.new(20, 10, 200, (x, y, direction) => direction != y * 20 + x)
  expect shape(masks, :basis_points(0)) == (1, 200)
}

test "masks that differ only in dark directions share one mask" {
  var rng = random.new(2)
  masks = SkyMasks.new(10, 10, 200, (_, _, _) => rng.chance(0.5))
  roof = pack(masks, SunTable.new(List.filled(200, [u32(0); 12])), :basis_points(0))
  expect roof.shared_mask_count() == 1 and roof.correction_count() == 0
}

// A patch whose first `blocked` directions are blocked at every point.
fn shadow(width: Int, height: Int, blocked: Int) -> SkyMasks {
  SkyMasks.new(width, height, 200, (_, _, direction) => direction >= blocked)
}

fn open_roof() -> Roof {
  pack(shadow(20, 10, 0), SunTable.new(rows), :basis_points(0))
}

test "a small patch is stored as corrections to a neighbor's mask, on whichever side that is" {
  (width, height, x, y) = each((2, 1, 0, 0), (2, 1, 1, 0), (1, 2, 0, 0), (1, 2, 0, 1))
  var roof = pack(shadow(width, height, 0), SunTable.new(rows), :basis_points(0))
  roof.patch(shadow(1, 1, 6), x, y, :basis_points(0))
  expect shape_of(roof) == (1, 6)
}

test "a wide or a deep shadow gets a mask of its own, which later patches share" {
  masks = each(shadow(5, 5, 6), shadow(1, 1, 100))
  var roof = open_roof()
  for x in [0, 7, 14] { roof.patch(masks, x, 2, :basis_points(0)) }
  expect shape_of(roof) == (2, 0)
}

test "a shared mask is dropped when its last point is replaced" {
  var roof = open_roof()
  roof.patch(shadow(2, 1, 100), 4, 4, :basis_points(0))
  roof.patch(shadow(1, 1, 0), 4, 4, :basis_points(0))
  expect shape_of(roof) == (2, 0)
  roof.patch(shadow(1, 1, 0), 5, 4, :basis_points(0))
  expect shape_of(roof) == (1, 0) and roof == open_roof()
}

test "a patch leaves no trace of an earlier one that it covers" (
  recipe: Recipe,
  allowance: Allowance,
) {
  var rng = random.new(recipe.seed), once = pack(recipe.masks(), recipe.sun(), allowance)
  area = any_area(edit rng, recipe.width, recipe.height)
  inner = any_area(edit rng, area.width, area.height)
  var twice = copy once
  twice.patch(recipe.any_patch(edit rng, inner), area.x + inner.x, area.y + inner.y, allowance)
  masks = recipe.any_patch(edit rng, area)
  once.patch(masks, area.x, area.y, allowance)
  twice.patch(masks, area.x, area.y, allowance)
  expect twice.to_bytes() == once.to_bytes() and twice.memory_size() == once.memory_size()
}

test "nor does it if a neighbor was patched in between" {
  blocking =
    [60, 70, 0].map(count => SkyMasks.new(1, 1, 145, (_, _, direction) => direction >= count))
  sun = SunTable.new(List.filled(145, [u32(1); 12]))
  var once = pack(SkyMasks.new(2, 1, 145, (_, _, _) => true), sun, :basis_points(0))
  var twice = copy once
  twice.patch(blocking[0], 0, 0, :basis_points(0))
  for (masks, x) in [(blocking[1], 1), (blocking[2], 0)] {
    once.patch(masks, x, 0, :basis_points(0))
    twice.patch(masks, x, 0, :basis_points(0))
  }

  expect twice.points_total([at(0, 0)]) == [145; 12] and twice.points_total([at(1, 0)]) == [75; 12]
  expect twice == once and twice.to_bytes() == once.to_bytes()
}

test "a patched roof is stored the same way however it got its masks" (
  recipe: Recipe,
  allowance: Allowance,
) {
  var rng = random.new(recipe.seed), roof = pack(recipe.masks(), recipe.sun(), allowance)
  var other = copy roof
  for _ in 0..3 {
    area = any_area(edit rng, recipe.width, recipe.height)
    roof.patch(recipe.any_patch(edit rng, area), area.x, area.y, allowance)
  }

  // Packing the decoded masks keeps them exactly, unless a direction is dark all year.
  if roof == other or recipe.rows().has([0; 12]) { return }
  other.patch(roof.decode(), 0, 0, :basis_points(0))
  expect other == roof and other.to_bytes() == roof.to_bytes()
}

test "a patched roof is just what its own masks pack into" (recipe: Recipe, allowance: Allowance) {
  var rng = random.new(recipe.seed), roof = pack(recipe.masks(), recipe.sun(), allowance)
  area = any_area(edit rng, recipe.width, recipe.height)
  if area.width * area.height == 0 or recipe.rows().has([0; 12]) { return }
  roof.patch(recipe.any_patch(edit rng, area), area.x, area.y, allowance)
  expect roof == pack(roof.decode(), recipe.sun(), :basis_points(0))
}
