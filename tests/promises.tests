import random
import shademask { Allowance, DirectionsDiffer, Panel, Point, Roof, SkyMasks, SunTable, pack }
import ./model { Recipe, expect_safe }
import ./plain_sums { plain_total }

test "nothing is opened, and losses stay within the allowance" (
  recipe: Recipe,
  allowance: Allowance,
) {
  masks = recipe.masks()
  expect_safe(pack(masks, recipe.sun(), allowance), masks, recipe.rows(), allowance)
}

test "panel totals are the sums from the decoded masks" (recipe: Recipe, allowance: Allowance) {
  roof = pack(recipe.masks(), recipe.sun(), allowance)
  indexed = Roof.from_bytes(roof.to_bytes(), :indexed)
  decoded = roof.decode()
  open_sky = SkyMasks.new(roof.width, roof.height, recipe.directions, (_, _, _) => true)
  rows = recipe.rows()
  var rng = random.new(recipe.seed)
  var panels: List<Panel> = [Panel { x: 0, y: 0, width: roof.width, height: roof.height }]
  for _ in 0..4 {
    x = rng.below(roof.width + 1)
    y = rng.below(roof.height + 1)
    width = rng.below(roof.width - x + 1)
    panels.push(Panel { x, y, width, height: rng.below(roof.height - y + 1) })
  }

  for panel in panels {
    expected = plain_total(decoded, rows, panel)
    expect roof.panel_total(panel) == expected and indexed.panel_total(panel) == expected
    points = List.filled_by(panel.width * panel.height, i => {
      Point { x: panel.x + i / panel.height, y: panel.y + i % panel.height }
    })

    expect roof.points_total(points) == expected and indexed.points_total(points) == expected
    unshaded = plain_total(open_sky, rows, panel)
    expect indexed.panel_shading_loss(panel) == roof.panel_shading_loss(panel)
    for month, loss in roof.panel_shading_loss(panel) {
      expect loss == unshaded[month] - expected[month]
    }
  }
}

test "with no allowance, a panel gets its real sunlight" (recipe: Recipe) {
  masks = recipe.masks()
  whole = Panel { x: 0, y: 0, width: masks.width, height: masks.height }
  total = pack(masks, recipe.sun(), :basis_points(0)).panel_total(whole)
  expect total == plain_total(masks, recipe.rows(), whole)
}

test "a sky with no sunlight at all still keeps its shadows" {
  rows = List.filled(70, [u32(0); 12])
  masks = SkyMasks.new(9, 9, 70, (x, y, direction) => (x * y + direction) % 7 != 0)
  allowance = each(Allowance.basis_points(0), :basis_points(10_000), :fixed([u32.max_value(); 12]))
  expect_safe(pack(masks, SunTable.new(rows), allowance), masks, rows, allowance)
}

test "a table for another sky is refused" {
  masks = SkyMasks.new(1, 1, 3, (_, _, _) => true)
  sun = SunTable.new([[1; 12], [1; 12]])
  expect pack(masks, sun, :basis_points(0)) fails DirectionsDiffer { in_masks: 3, in_table: 2 }
}

test "bytes are read lowest bit first, and the wrong order goes unnoticed if there's no padding" {
  sun = SunTable.new(List.filled_by(8, direction => [u32(1) << direction; 12]))
  (byte, total) = each((u8(0x01), 1), (u8(0x80), 128))
  roof = pack(SkyMasks.from_bytes(1, 1, 8, [byte]), sun, :basis_points(0))
  expect roof.panel_total(Panel { x: 0, y: 0, width: 1, height: 1 }) == [total; 12]
}
