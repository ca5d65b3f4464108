// Patches a surveyed roof of 320 by 200 points and 2,305 directions, in a built program.

import shademask { Allowance, Layout, Panel, Roof, pack }
import /examples/sample_roof { Scene, Sky }
import /test/support/checks { ensure }
import /test/support/surveys { Survey }

const allowance: Allowance = :basis_points(100)
const whole = Panel { x: 0, y: 0, width: 320, height: 200 }

fn main() {
  sky = Sky.new(4)
  sun = sky.sun_table()
  packed = pack(sky.survey(20), sun, allowance)
  again = Survey.new(sky, Scene.random(3), 20)
  area = Panel { x: 100, y: 110, width: 40, height: 40 }
  masks = again.cut_out(area)
  rounded = pack(masks, sun, allowance)
  for layout in Layout.all {
    var roof = Roof.from_bytes(packed.to_bytes(), layout)
    start = Clock.monotonic()
    roof.patch(masks, area.x, area.y, allowance)
    ensure(Clock.monotonic() - start < 500ms, "40 by 40 takes well under a second, {layout.name}")
    (total, replaced) =
      (rounded.panel_total(Panel { ..area, x: 0, y: 0 }), packed.panel_total(area))
    ensure(total != replaced and roof.panel_total(area) == total, "the patch has the new sunlight")
    ensure(
      roof.panel_total(whole).sum() - total.sum()
        == packed.panel_total(whole).sum() - replaced.sum(),
      "the rest has the old sunlight",
    )
  }

  var roof = copy packed
  for y in 0..200 by 40 {
    for x in 0..320 by 40 {
      roof.patch(again.cut_out(Panel { ..area, x, y }), x, y, allowance)
    }
  }

  // A patched roof is packed with no more rounding, so it's larger than one from the raw masks.
  // This is a little above what was measured, to catch a regression.
  fresh = pack(again.masks(), sun, allowance)
  ensure(roof.memory_size() * 100 < fresh.memory_size() * 115, "forty patches stay compact")
  ensure(roof.to_bytes().size * 100 < fresh.to_bytes().size * 115, "they're compact when saved")
  ensure(roof == pack(roof.decode(), sun, :basis_points(0)), "it's as if packed from its own masks")

  roof.patch(again.masks(), 0, 0, allowance)
  ensure(roof.decode() == fresh.decode(), "a patch can cover the whole roof")
}
