// What the scripts that time packing have in common.

import shademask { Allowance, Roof, SkyMasks, SunTable, pack }
import /examples/sample_roof { Sky }
import ./checks { ensure }
import ./surveys { Survey }

// A packed roof, and how long it took.
pub data Timed { roof: Roof, time: Duration }

// The best of three tries, since other scripts run beside this one.
pub fn timed(masks: SkyMasks, sun: SunTable, allowance: Allowance) -> Timed {
  tries = List.filled_by(3, _ => {
    start = Clock.monotonic()
    roof = pack(masks, sun, allowance)
    Timed { roof, time: Clock.monotonic() - start }
  })

  tries.min_by(each_try => each_try.time) else panic("there were tries")
}

pub fn ensure_near(time: Duration, usual: Duration, name: Str) {
  Console.print("{name}: {time.ms()} ms, against {usual.ms()} ms")
  ensure(time <= usual * 5, "packing takes at most five times as long")
}

// Times twelve nearly open roofs against the sample roof of the same size.
pub fn ensure_nearly_open_roofs_are_fast(points_per_meter: Int, sky: Sky) {
  sun = sky.sun_table()
  usual = timed(sky.survey(points_per_meter), sun, :basis_points(100)).time
  for seed in 0..12 {
    masks = Survey.nearly_open(sky, points_per_meter, seed).masks()
    for share in [0, 100, 500] {
      name = "nearly open roof {seed} of {masks.width} by {masks.height}, at {share} basis points"
      ensure_near(timed(masks, sun, :basis_points(share)).time, usual, name)
    }
  }
}
