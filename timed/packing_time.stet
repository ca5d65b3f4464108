// Times the packing of awkward roofs against that of ordinary ones, in a built program.

import random
import shademask { Allowance, Point, Panel, Roof, SkyMasks, SunTable, pack }
import /examples/sample_roof { Scene, Sky }
import /tests/timing { Timed, ensure_near, listed, nearly_open_roofs, shuffled, timed }

const one_percent: Allowance = :basis_points(100)

fn main() {
  nearly_open_roofs(20, Sky.new(4))
  other_orders(Sky.new(4))
  shuffled_row()
}

// Surveys whose points are listed in some other order, on their grid or in one row.
fn other_orders(sky: Sky) {
  (sun, points) = (sky.sun_table(), 320 * 200)
  scenes = [Scene.random(0), Scene.random(1), Scene.random(2), Scene.vents(3, 3)]
  surveys = scenes.map(scene => sky.survey_bytes(scene, 20))
  for seed in 0..12 {
    var rng = random.new(seed)
    bytes = surveys[seed % 4]
    moved = listed(bytes, any_order(edit rng, points, seed % 3), sun.directions())
    for (width, height) in [(320, 200), (points, 1)] {
      masks = SkyMasks.from_bytes(width, height, sun.directions(), moved)
      in_order = SkyMasks.from_bytes(width, height, sun.directions(), bytes)
      ensure_near(
        timed(masks, sun, one_percent).time,
        timed(in_order, sun, one_percent).time,
        "order {seed}, {width} wide",
      )
    }
  }
}

// Shuffles runs of points, or swaps a share of them, or takes them in strides.
fn any_order(edit rng: random.Rng, points: Size, kind: Int) -> List<Size> {
  step = 1 << rng.below(7)
  var order = List<Size>.filled_by(points, point => point)
  match kind {
    0 => {
      runs = shuffled(points / step, rng.below(1000))
      order = order.map(i => runs[i / step] * step + i % step)
    }
    1 => for _ in 0..points / step { order.swap(rng.below(points), rng.below(points)) }
    else => order = order.map(i => i % (2 * step) * (points / (2 * step)) + i / (2 * step))
  }

  order
}

fn shuffled_row() {
  sky = Sky.new(2)
  (sun, bytes) = (sky.sun_table(), sky.survey_bytes(Scene.sample(), 50))
  usual = timed(SkyMasks.from_bytes(400_000, 1, 577, bytes), sun, one_percent).time
  moved = listed(bytes, shuffled(400_000, 1), 577)
  Timed { roof, time } = timed(SkyMasks.from_bytes(400_000, 1, 577, moved), sun, one_percent)
  ensure_near(time, usual, "a shuffled row")
  for x, real in moved.chunks(73) {
    var light = [0; 12]
    for direction, is_open in roof.mask_at(x, 0) {
      if (real[direction / 8] >> (direction % 8)) & 1 == 1 {
        for month in 0..12 { light[month] += sun.rows[direction][month] }
      } else if is_open {
        panic("expected each point to keep its own shade")
      }
    }

    kept = roof.points_total([Point { x, y: 0 }])
    if any month in 0..12 { (light[month] - kept[month]) * 100 > light[month] } {
      panic("expected no point to lose over 1%")
    }
  }
}
