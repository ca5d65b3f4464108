// How few shared masks and corrections a packed roof needs.

import random
import shademask { Allowance, SkyMasks, SunTable, pack }
import ./model { Recipe, expect_safe, shape_of }

// 200 directions that each give 10 in every month.
const rows = List.filled(200, [u32(10); 12])

fn shape(masks: SkyMasks, allowance: Allowance) -> (Int, Int) {
  roof = pack(masks, SunTable.new(rows), allowance)
  expect_safe(roof, masks, rows, allowance)
  shape_of(roof)
}

test "points under the same sky share one mask" {
  expect shape(SkyMasks.new(20, 20, 200, (_, _, direction) => direction > 30), :basis_points(0))
    == (1, 0)
}

test "each kind of mask is stored once, wherever its points are" {
  var rng = random.new(1)
  kinds = List.filled_by(400, _ => rng.below(5))
  masks = SkyMasks.new(20, 20, 200, (x, y, direction) => direction / 40 != kinds[y * 20 + x])
  expect shape(masks, :basis_points(0)) == (5, 0)
}

test "each of fifty kinds of mask is stored once, when every two are equally far apart" {
  var rng = random.new(1)
  kinds = List.filled_by(2000, _ => rng.below(50))
  masks = SkyMasks.new(50, 40, 1500, (x, y, direction) => direction / 30 != kinds[y * 50 + x])
  roof = pack(masks, SunTable.new(List.filled(1500, [u32(10); 12])), :basis_points(0))
  expect (roof.shared_mask_count(), roof.correction_count()) == (50, 0)
}

// Each kind of mask has a shadow of its own, so most splits can only shed one kind.
data Shadows {
  seed: u32,
  kinds: Int where 1 <= it <= 70,
  points_of_a_kind: Int where 1 <= it <= 12,
  is_scattered: Bool,
}

test "a roof of separate shadows never has more shared masks than different ones" (
  shadows: Shadows,
) {
  var rng = random.new(shadows.seed)
  var kinds = List.filled_by(shadows.kinds * shadows.points_of_a_kind, i => i % shadows.kinds)
  if shadows.is_scattered { rng.shuffle(edit kinds) }
  masks = SkyMasks.new(kinds.size, 1, 60 * shadows.kinds, (x, _, direction) => {
    direction / 60 != kinds[x]
  })

  sun = SunTable.new(List.filled(masks.directions, [u32(10); 12]))
  expect pack(masks, sun, :basis_points(0)).shared_mask_count() <= shadows.kinds
}

test "a generated roof never has more shared masks than different ones" (
  recipe: Recipe,
  allowance: Allowance,
) {
  masks = recipe.masks()
  different = Set.of(List.filled_by(masks.width * masks.height, point => {
    masks.mask_at(point % masks.width, point / masks.width)
  }))

  expect pack(masks, recipe.sun(), allowance).shared_mask_count() <= different.size
}

test "a creeping shadow within the allowance is rounded to one mask" {
  masks = SkyMasks.new(10, 10, 200, (x, _, direction) => direction >= x)
  expect shape(masks, :fixed([90; 12])) == (1, 0)
}

test "a chimney's sharp shadow on one point is stored as corrections" {
  masks =
    SkyMasks.new(10, 10, 200, (x, y, direction) => not ((x, y) == (4, 7) and 60 <= direction < 66))
  expect shape(masks, :fixed([9; 12])) == (1, 6)
}

test "a large shadow on one point gets a mask of its own" {
  // The first of these is in the sample that the roof is judged by, and the second isn't.
  shaded = each((3, 7), (4, 7))
  masks = SkyMasks.new(20, 10, 200, (x, y, direction) => (x, y) != shaded or direction < 20)
  expect shape(masks, :basis_points(0)) == (2, 0)
}

test "speckles that no split can help stay in one cluster" {
  masks = SkyMasks.new(20, 10, 200, (x, y, direction) => direction != y * 20 + x)
  expect shape(masks, :basis_points(0)) == (1, 200)
}

test "masks that differ only in dark directions share one mask" {
  var rng = random.new(2)
  masks = SkyMasks.new(10, 10, 200, (_, _, _) => rng.chance(0.5))
  roof = pack(masks, SunTable.new(List.filled(200, [u32(0); 12])), :basis_points(0))
  expect roof.shared_mask_count() == 1 and roof.correction_count() == 0
}
