// Times the packing of awkward roofs against that of ordinary ones, in a built program.

import random
import shademask { Allowance, Point, Panel, Roof, SkyMasks, SunTable, pack }
import /examples/sample_roof { Scene, Sky }
import /tests/timing { Timed, block, ensure_near, listed, open_bytes, shuffled, timed }

const one_percent: Allowance = :basis_points(100)

fn main() {
  nearly_open_roofs(20, Sky.new(4))
  nearly_open_roofs(50, Sky.new(2))
  other_orders(Sky.new(4))
  shuffled_row()
}

// Surveys whose points are listed in some other order, on their grid or in one row.
fn other_orders(sky: Sky) {
  (sun, points) = (sky.sun_table(), 320 * 200)
  for seed in 0..12 {
    var rng = random.new(seed)
    scene = if seed % 4 == 3 { Scene.vents(seed, 3) } else { Scene.random(seed) }
    bytes = sky.survey_bytes(scene, 20)
    moved = listed(bytes, any_order(edit rng, points, seed % 3), sun.directions())
    for (width, height) in [(320, 200), (points, 1)] {
      masks = SkyMasks.from_bytes(width, height, sun.directions(), moved)
      in_order = SkyMasks.from_bytes(width, height, sun.directions(), bytes)
      ensure_near(
        timed(masks, sun, one_percent).time,
        timed(in_order, sun, one_percent).time,
        "order {seed}, {width} wide",
      )
    }
  }
}

// Shuffles runs of points, or swaps a share of them, or takes them in strides.
fn any_order(edit rng: random.Rng, points: Size, kind: Int) -> List<Size> {
  step = 1 << rng.below(7)
  var order = List<Size>.filled_by(points, point => point)
  match kind {
    0 => {
      runs = shuffled(points / step, rng.below(1000))
      order = order.map(i => runs[i / step] * step + i % step)
    }
    1 => for _ in 0..points / step { order.swap(rng.below(points), rng.below(points)) }
    else => order = order.map(i => i % (2 * step) * (points / (2 * step)) + i / (2 * step))
  }

  order
}

fn shuffled_row() {
  sky = Sky.new(2)
  (sun, bytes) = (sky.sun_table(), sky.survey_bytes(Scene.sample(), 50))
  usual = timed(SkyMasks.from_bytes(400_000, 1, 577, bytes), sun, one_percent).time
  moved = listed(bytes, shuffled(400_000, 1), 577)
  Timed { roof, time } = timed(SkyMasks.from_bytes(400_000, 1, 577, moved), sun, one_percent)
  ensure_near(time, usual, "a shuffled row")
  for x, real in moved.chunks(73) {
    var light = [0; 12]
    for direction, is_open in roof.mask_at(x, 0) {
      if (real[direction / 8] >> (direction % 8)) & 1 == 1 {
        for month in 0..12 { light[month] += sun.rows[direction][month] }
      } else if is_open {
        panic("expected each point to keep its own shade")
      }
    }

    kept = roof.points_total([Point { x, y: 0 }])
    if any month in 0..12 { (light[month] - kept[month]) * 100 > light[month] } {
      panic("expected no point to lose over 1%")
    }
  }
}

// Bare roofs with a few vents, and open ones on which up to a tenth of the points have a shadow.
fn nearly_open_roofs(points_per_meter: Int, sky: Sky) {
  (width, height, sun) = (16 * points_per_meter, 10 * points_per_meter, sky.sun_table())
  (points, directions) = (width * height, sun.directions())
  usual = timed(sky.survey(points_per_meter), sun, one_percent).time
  for seed in 0..12 {
    var rng = random.new(seed), bytes = open_bytes(points, directions)
    if seed % 4 == 0 {
      bytes = sky.survey_bytes(Scene.vents(seed, rng.between(1, 3)), points_per_meter)
    } else {
      size = 1 + rng.below(directions >> rng.between(1, 9))
      for _ in 0..(points / 10) >> rng.below(10) {
        edit mask = bytes.chunk(rng.below(points), directions.ceil_div(8))
        block(edit mask, rng.below(directions - size), size)
      }
    }

    masks = SkyMasks.from_bytes(width, height, directions, bytes)
    for share in [0, 100, 500] {
      name = "nearly open roof {seed} of {points} points, at {share} basis points"
      ensure_near(timed(masks, sun, :basis_points(share)).time, usual, name)
    }
  }
}
