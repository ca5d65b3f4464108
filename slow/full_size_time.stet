// Times the packing of awkward roofs of up to 1.6 million points, in a built program.

import shademask { Allowance, Panel, SunTable }
import /examples/sample_roof { Scene, Sky }
import /test/support/checks { ensure }
import /test/support/surveys { Survey, shuffled }
import /test/support/timing { Timed, ensure_near, ensure_nearly_open_roofs_are_fast, timed }

const exact: Allowance = :basis_points(0)
const one_percent: Allowance = :basis_points(100)

fn main() {
  ensure_nearly_open_roofs_are_fast(50, Sky.new(2))

  sky = Sky.new(4)
  (sun, survey) = (sky.sun_table(), Survey.new(sky, Scene.sample(), 100))
  forty_shaded_points(timed(survey.masks(), sun, one_percent).time)

  usual = timed(survey.in_one_row(), sun, one_percent).time
  masks = survey.reordered(shuffled(survey.points(), 1)).in_one_row()
  ensure_near(timed(masks, sun, one_percent).time, usual, "a shuffled row")
}

fn forty_shaded_points(usual: Duration) {
  var survey = Survey.open(1600, 1000, 2305)
  for i in 0..40 { survey.block(25 * i * 1600 + 40 * i, 50 * i, 300) }
  masks = survey.masks()
  sun = SunTable.new(List.filled(2305, [u32(1000); 12]))
  ensure_near(timed(masks, sun, one_percent).time, usual, "forty shaded points at 1%")
  Timed { roof, time } = timed(masks, sun, exact)
  ensure_near(time, usual, "forty shaded points")
  for (x, y, width, height, total) in [
    (0, 0, 1600, 1000, 3_687_988_000_000),
    (40, 25, 1, 1, 2_005_000),
    (41, 25, 1, 1, 2_305_000),
  ] {
    found = roof.panel_total(Panel { x, y, width, height })
    ensure(found == [total; 12], "the total at ({x}, {y}) is {total}")
  }
}
