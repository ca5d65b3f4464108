import shademask { Allowance, SkyMasks, SunTable, pack }
import ./model { Recipe, expect_safe }
import ./plain_packer { plain_pack }

fn expect_plain_bytes(masks: SkyMasks, sun: SunTable, allowance: Allowance) {
  expect pack(masks, sun, allowance).to_bytes() == plain_pack(masks, sun.rows, allowance)
}

test "a generated roof packs as the plain packer packs it" (recipe: Recipe, allowance: Allowance) {
  expect_plain_bytes(recipe.masks(), recipe.sun(), allowance)
}

test "a roof that sheds one point at each split is joined up again" {
  masks = SkyMasks.new(10, 5, 1500, (x, y, direction) => direction / 30 != y * 10 + x)
  sun = SunTable.new(List.filled_by(1500, direction => [u32(direction % 47); 12]))
  expect_plain_bytes(masks, sun, :fixed([20; 12]))
}

// The larger roof is still being split tile by tile when it gets too deep, so it's peeled.
test "a roof that sheds one kind of mask at each split is cut in half in the end" {
  set_time_limit(120s)
  masks = SkyMasks.new(50, each(20, 31), 250, (x, _, direction) => direction / 5 != x)
  expect_plain_bytes(masks, SunTable.new(List.filled(250, [u32(1); 12])), :basis_points(0))
}

test "a large group is joined again if only its sample was costly" {
  masks = SkyMasks.new(20, 32, 96, (x, y, direction) => x > 0 or direction / 3 != y)
  expect_plain_bytes(masks, SunTable.new(List.filled(96, [u32(1); 12])), :basis_points(0))
}

// The roof is too large to be tallied whole, and its sample has none of the shaded points.
test "a few shaded points are peeled off a large open roof" {
  masks = SkyMasks.new(70, 60, 40, (x, y, direction) => x != 9 or y > 20 or direction / 2 > y)
  sun = SunTable.new(List.filled_by(40, direction => [u32(1 + direction); 12]))
  expect_plain_bytes(masks, sun, :basis_points(each(0, 500)))
}

// 1,203 points don't fill whole rows once they're sorted.
test "scattered points are packed in the order of their masks, and each gets its own back" {
  (width, height) = each((1203, 1), (3, 401))
  masks = SkyMasks.new(width, height, 70, (x, y, direction) => {
    (y * width + x) * 37 % 101 / 2 != direction * 3 % 70
  })

  sun = SunTable.new(List.filled_by(70, direction => [u32(1 + direction); 12]))
  expect_plain_bytes(masks, sun, :basis_points(100))
  expect_safe(pack(masks, sun, :basis_points(100)), masks, sun.rows, :basis_points(100))
}

// It's still large when it gets too deep, and by then every point needs corrections.
test "a large roof whose points each have a shadow of their own is peeled by halves" {
  set_time_limit(120s)
  masks = SkyMasks.new(30, 20, 600, (x, y, direction) => direction != y * 30 + x)
  expect_plain_bytes(masks, SunTable.new(List.filled(600, [u32(1); 12])), :basis_points(0))
}
