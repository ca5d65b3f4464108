// Times the packing of awkward roofs against that of ordinary ones, in a built program.

import random
import shademask { Allowance, Point }
import /examples/sample_roof { Scene, Sky }
import /test/support/checks { ensure }
import /test/support/surveys { Survey, shuffled }
import /test/support/timing { Timed, ensure_near, ensure_nearly_open_roofs_are_fast, timed }

const one_percent: Allowance = :basis_points(100)

fn main() {
  ensure_nearly_open_roofs_are_fast(20, Sky.new(4))
  other_orders(Sky.new(4))
  shuffled_row()
}

// Surveys whose points are listed in some other order, on their grid or in one row.
fn other_orders(sky: Sky) {
  sun = sky.sun_table()
  scenes = [Scene.random(0), Scene.random(1), Scene.random(2), Scene.vents(3, 3)]
  surveys = scenes.map(scene => Survey.new(sky, scene, 20))
  for seed in 0..12 {
    var rng = random.new(seed)
    survey = surveys[seed % 4]
    moved = survey.reordered(any_order(edit rng, survey.points(), seed % 3))
    for (masks, in_order) in [
      (moved.masks(), survey.masks()),
      (moved.in_one_row(), survey.in_one_row()),
    ] {
      ensure_near(
        timed(masks, sun, one_percent).time,
        timed(in_order, sun, one_percent).time,
        "order {seed}, {masks.width} wide",
      )
    }
  }
}

// Shuffles runs of points, or swaps a share of them, or takes them in strides.
fn any_order(edit rng: random.Rng, points: Size, kind: Int) -> List<Size> {
  step = 1 << rng.below(7)
  var order = List<Size>.filled_by(points, point => point)
  match kind {
    0 => {
      runs = shuffled(points / step, rng.below(1000))
      order = order.map(i => runs[i / step] * step + i % step)
    }
    1 => for _ in 0..points / step { order.swap(rng.below(points), rng.below(points)) }
    else => order = order.map(i => i % (2 * step) * (points / (2 * step)) + i / (2 * step))
  }

  order
}

fn shuffled_row() {
  sky = Sky.new(2)
  (sun, survey) = (sky.sun_table(), Survey.new(sky, Scene.sample(), 50))
  usual = timed(survey.in_one_row(), sun, one_percent).time
  moved = survey.reordered(shuffled(survey.points(), 1))
  Timed { roof, time } = timed(moved.in_one_row(), sun, one_percent)
  ensure_near(time, usual, "a shuffled row")
  for x, real in moved.bytes.chunks(moved.mask_size()) {
    var light = [0; 12]
    for direction, is_open in roof.mask_at(x, 0) {
      if (real[direction / 8] >> (direction % 8)) & 1 == 1 {
        for month in 0..12 { light[month] += sun.rows[direction][month] }
      } else {
        ensure(not is_open, "each point keeps its own shade")
      }
    }

    kept = roof.points_total([Point { x, y: 0 }])
    for month in 0..12 {
      ensure((light[month] - kept[month]) * 100 <= light[month], "no point loses over 1%")
    }
  }
}
