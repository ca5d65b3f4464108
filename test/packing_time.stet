// Times the packing of awkward roofs against that of the sample roof, in a built program.

import random
import shademask { Allowance, Panel, Roof, SkyMasks, SunTable, pack }
import /examples/sample_roof { Scene, Sky }
import /tests/timing { block, ensure_near, open_bytes, timed }

const one_percent: Allowance = :basis_points(100)

fn main() {
  nearly_open_roofs(20, Sky.new(4))
  nearly_open_roofs(50, Sky.new(2))
}

// Bare roofs with a few vents, and open ones on which up to a tenth of the points have a shadow.
fn nearly_open_roofs(points_per_meter: Int, sky: Sky) {
  (width, height, sun) = (16 * points_per_meter, 10 * points_per_meter, sky.sun_table())
  (points, directions) = (width * height, sun.directions())
  usual = timed(sky.survey(points_per_meter), sun, one_percent).time
  for seed in 0..12 {
    var rng = random.new(seed), bytes = open_bytes(points, directions)
    if seed % 4 == 0 {
      bytes = sky.survey_bytes(Scene.vents(seed, rng.between(1, 3)), points_per_meter)
    } else {
      size = 1 + rng.below(directions >> rng.between(1, 9))
      for _ in 0..(points / 10) >> rng.below(10) {
        edit mask = bytes.chunk(rng.below(points), directions.ceil_div(8))
        block(edit mask, rng.below(directions - size), size)
      }
    }

    masks = SkyMasks.from_bytes(width, height, directions, bytes)
    for share in [0, 100, 500] {
      name = "nearly open roof {seed} of {points} points, at {share} basis points"
      ensure_near(timed(masks, sun, :basis_points(share)).time, usual, name)
    }
  }
}
