// Times the packing of awkward roofs of 1.6 million points and 2,305 directions, in a built
// program.

import shademask { Allowance, Panel, SkyMasks, SunTable }
import /examples/sample_roof { Sky }
import /tests/timing { Timed, block, ensure_near, open_bytes, timed }

const exact: Allowance = :basis_points(0)
const one_percent: Allowance = :basis_points(100)

fn main() { forty_shaded_points() }

fn forty_shaded_points() {
  sky = Sky.new(4)
  usual = timed(sky.survey(100), sky.sun_table(), one_percent).time
  var bytes = open_bytes(1600 * 1000, 2305)
  for i in 0..40 {
    block(edit bytes.chunk(25 * i * 1600 + 40 * i, 289), 50 * i, 300)
  }

  masks = SkyMasks.from_bytes(1600, 1000, 2305, bytes)
  sun = SunTable.new(List.filled(2305, [u32(1000); 12]))
  ensure_near(timed(masks, sun, one_percent).time, usual, "forty shaded points at 1%")
  Timed { roof, time } = timed(masks, sun, exact)
  ensure_near(time, usual, "forty shaded points")
  for (x, y, width, height, total) in [
    (0, 0, 1600, 1000, 3_687_988_000_000),
    (40, 25, 1, 1, 2_005_000),
    (41, 25, 1, 1, 2_305_000),
  ] {
    if roof.panel_total(Panel { x, y, width, height }) != [total; 12] {
      panic("expected a total of {total} at ({x}, {y})")
    }
  }
}
