import shademask { Allowance, SkyMasks, SunTable, pack }
import ./model { Recipe }
import ./plain_packer { plain_pack }

fn expect_plain_bytes(masks: SkyMasks, sun: SunTable, allowance: Allowance) {
  expect pack(masks, sun, allowance).to_bytes() == plain_pack(masks, sun.rows, allowance)
}

test "a generated roof packs as the plain packer packs it" (recipe: Recipe, allowance: Allowance) {
  expect_plain_bytes(recipe.masks(), recipe.sun(), allowance)
}

test "a roof that sheds one point at each split is cut in half in the end" {
  masks = SkyMasks.new(10, 5, 1500, (x, y, direction) => direction / 30 != y * 10 + x)
  sun = SunTable.new(List.filled_by(1500, direction => [u32(direction % 47); 12]))
  expect_plain_bytes(masks, sun, :fixed([20; 12]))
}
