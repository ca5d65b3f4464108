// Times the packing of awkward roofs against that of the sample roof, in a built program.

import random
import shademask { Allowance, Panel, Roof, SkyMasks, SunTable, pack }
import /examples/sample_roof { Scene, Sky }

const exact: Allowance = :basis_points(0)
const one_percent: Allowance = :basis_points(100)

// A packed roof, and how long it took.
data Timed { roof: Roof, time: Duration }

fn main() {
  nearly_open_roofs(20, Sky.new(4))
  nearly_open_roofs(50, Sky.new(2))
  forty_shaded_points()
}

// Bare roofs with a few vents, and open ones on which up to a tenth of the points have a shadow.
fn nearly_open_roofs(points_per_meter: Int, sky: Sky) {
  (width, height, sun) = (16 * points_per_meter, 10 * points_per_meter, sky.sun_table())
  (points, directions) = (width * height, sun.directions())
  usual = timed(sky.survey(points_per_meter), sun, one_percent).time
  for seed in 0..12 {
    var rng = random.new(seed), bytes = open_bytes(points, directions)
    if seed % 4 == 0 {
      bytes = sky.survey_bytes(Scene.vents(seed, rng.between(1, 3)), points_per_meter)
    } else {
      size = 1 + rng.below(directions >> rng.between(1, 9))
      for _ in 0..(points / 10) >> rng.below(10) {
        edit mask = bytes.chunk(rng.below(points), directions.ceil_div(8))
        block(edit mask, rng.below(directions - size), size)
      }
    }

    masks = SkyMasks.from_bytes(width, height, directions, bytes)
    for share in [0, 100, 500] {
      name = "nearly open roof {seed} of {points} points, at {share} basis points"
      ensure_near(timed(masks, sun, :basis_points(share)).time, usual, name)
    }
  }
}

fn forty_shaded_points() {
  sky = Sky.new(4)
  usual = timed(sky.survey(100), sky.sun_table(), one_percent).time
  var bytes = open_bytes(1600 * 1000, 2305)
  for i in 0..40 {
    block(edit bytes.chunk(25 * i * 1600 + 40 * i, 289), 50 * i, 300)
  }

  masks = SkyMasks.from_bytes(1600, 1000, 2305, bytes)
  sun = SunTable.new(List.filled(2305, [u32(1000); 12]))
  ensure_near(timed(masks, sun, one_percent).time, usual, "forty shaded points at 1%")
  Timed { roof, time } = timed(masks, sun, exact)
  ensure_near(time, usual, "forty shaded points")
  for (x, y, width, height, total) in [
    (0, 0, 1600, 1000, 3_687_988_000_000),
    (40, 25, 1, 1, 2_005_000),
    (41, 25, 1, 1, 2_305_000),
  ] {
    if roof.panel_total(Panel { x, y, width, height }) != [total; 12] {
      panic("expected a total of {total} at ({x}, {y})")
    }
  }
}

// The best of three tries, since other scripts run beside this one.
fn timed(masks: SkyMasks, sun: SunTable, allowance: Allowance) -> Timed {
  tries = List.filled_by(3, _ => {
    start = Clock.monotonic()
    roof = pack(masks, sun, allowance)
    Timed { roof, time: Clock.monotonic() - start }
  })

  tries.min_by(each_try => each_try.time) else panic("there were tries")
}

fn ensure_near(time: Duration, usual: Duration, name: Str) {
  Console.print("{name}: {time.ms()} ms, against {usual.ms()} ms")
  if time > usual * 5 { panic("expected packing to take at most five times as long") }
}

fn open_bytes(points: Size, directions: Size) -> List<u8> {
  var mask = List.filled(directions.ceil_div(8), u8(0)), bytes = List<u8>()
  for direction in 0..directions { mask[direction / 8] |= u8(1) << (direction % 8) }
  for _ in 0..points { bytes.extend(mask) }
  bytes
}

fn block(edit mask: [u8], first: Size, count: Size) {
  for direction in first..first + count { mask[direction / 8] &= ~(u8(1) << (direction % 8)) }
}
