// Checks that generated roofs are compact after each of many patches, in a built program.

import random
import shademask { Point, pack }
import /examples/sample_roof { Scene, Sky }
import /test/support/checks { ensure_compact }
import /test/support/surveys { Survey }
import /tests/places { panel }

fn main() {
  for seed in 0..9 { any_patches(seed) }
}

// Sweeps a roof with patches of one size that touch or overlap, in rows or in a random order. They
// come from the same survey, from another one, or from one with no shade.
fn any_patches(seed: Int) {
  var rng = random.new(seed)
  sky = Sky.new(1)
  (sun, shares) = (sky.sun_table(), [0, 100, 500, 3000])
  scenes = [Scene.random(seed), Scene.random(seed + 1), Scene.vents(seed, 0)]
  surveys = scenes.map(scene => Survey.new(sky, scene, 3))
  var roof = pack(surveys[0].masks(), sun, :basis_points(shares[rng.below(4)]))
  (side, survey) = (1 + rng.below(1 << rng.below(5)), surveys[seed % 3])
  step = rng.between(1, side)
  var corners = List<Point>()
  for y in 0..(30 - side) / step + 1 {
    for x in 0..(48 - side) / step + 1 { corners.push(Point { x: x * step, y: y * step }) }
  }

  if rng.chance(0.5) { rng.shuffle(edit corners) }
  for corner in corners {
    masks = survey.cut_out(panel(corner.x, corner.y, side, side))
    before = roof.decode()
    roof.patch(masks, corner.x, corner.y, :basis_points(shares[rng.below(4)]))
    if roof.decode() != before { ensure_compact(roof) }
  }
}
