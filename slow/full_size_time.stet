// Times the packing of awkward roofs of up to 1.6 million points, in a built program.

import shademask { Allowance, Panel, SkyMasks, SunTable }
import /examples/sample_roof { Scene, Sky }
import /tests/timing {
  Timed, block, ensure_near, listed, nearly_open_roofs, open_bytes, shuffled, timed,
}

const exact: Allowance = :basis_points(0)
const one_percent: Allowance = :basis_points(100)

fn main() {
  nearly_open_roofs(50, Sky.new(2))

  sky = Sky.new(4)
  (sun, bytes) = (sky.sun_table(), sky.survey_bytes(Scene.sample(), 100))
  forty_shaded_points(timed(SkyMasks.from_bytes(1600, 1000, 2305, bytes), sun, one_percent).time)

  usual = timed(SkyMasks.from_bytes(1_600_000, 1, 2305, bytes), sun, one_percent).time
  masks = SkyMasks.from_bytes(1_600_000, 1, 2305, listed(bytes, shuffled(1_600_000, 1), 2305))
  ensure_near(timed(masks, sun, one_percent).time, usual, "a shuffled row")
}

fn forty_shaded_points(usual: Duration) {
  var bytes = open_bytes(1600 * 1000, 2305)
  for i in 0..40 {
    block(edit bytes.chunk(25 * i * 1600 + 40 * i, 289), 50 * i, 300)
  }

  masks = SkyMasks.from_bytes(1600, 1000, 2305, bytes)
  sun = SunTable.new(List.filled(2305, [u32(1000); 12]))
  ensure_near(timed(masks, sun, one_percent).time, usual, "forty shaded points at 1%")
  Timed { roof, time } = timed(masks, sun, exact)
  ensure_near(time, usual, "forty shaded points")
  for (x, y, width, height, total) in [
    (0, 0, 1600, 1000, 3_687_988_000_000),
    (40, 25, 1, 1, 2_005_000),
    (41, 25, 1, 1, 2_305_000),
  ] {
    if roof.panel_total(Panel { x, y, width, height }) != [total; 12] {
      panic("expected a total of {total} at ({x}, {y})")
    }
  }
}
