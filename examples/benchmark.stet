// Times packing and panel totals on the sample roof.
//
//   benchmark [POINTS_PER_METER SKY_DETAIL]

import shademask { Panel, Roof, pack }
import ./sample_roof { Sky }

fn main() -> u8 {
  match Env.args() {
    [] => for detail in [1, 2, 4] { measure(10, detail) }
    [first, second]
      if first.to_int() is some(density)
        and second.to_int() is some(detail)
        and density > 0
        and detail > 0 => measure(density, detail)
    else => {
      Log.line("usage: benchmark [POINTS_PER_METER SKY_DETAIL]")
      return 2
    }
  }

  0
}

fn measure(points_per_meter: Int, detail: Int) {
  sky = Sky.new(detail)
  sun = sky.sun_table()
  masks = sky.survey(points_per_meter)
  points = masks.width * masks.height
  raw_size = points * masks.directions.ceil_div(8)
  Console.print("{points} masks of {masks.directions} directions take {raw_size} bytes")
  for allowance in [0, 50, 100, 200] {
    start = Clock.monotonic()
    roof = pack(masks, sun, :basis_points(allowance))
    pack_ms = (Clock.monotonic() - start).ms()
    saved = roof.to_bytes()
    loaded = Roof.from_bytes(saved, :indexed)
    Console.print(
      "  {F64(allowance) / 100.0}%: {roof.shared_mask_count()} shared, "
        + "{roof.correction_count()} corrections, {roof.memory_size()} bytes in memory, "
        + "{saved.size} saved, packed in {pack_ms} ms, {time_panels(roof, points_per_meter)}"
    )
    Console.print(
      "    indexed: {loaded.memory_size()} bytes in memory, {time_panels(loaded, points_per_meter)}"
    )
  }
}

// Slides a panel of 1 m by 1.7 m over the whole roof.
fn time_panels(roof: Roof, points_per_meter: Int) -> Text {
  (width, height) = (points_per_meter, points_per_meter * 17 / 10)
  step = points_per_meter.ceil_div(10)
  var count = 0, best_december = 0
  start = Clock.monotonic()
  for y in 0..=roof.height - height by step {
    for x in 0..=roof.width - width by step {
      best_december = max(best_december, roof.panel_total(Panel { x, y, width, height })[11])
      count += 1
    }
  }

  nanoseconds = (Clock.monotonic() - start).micros() * 1000 / count
  "{nanoseconds} ns a panel (best December {best_december / (width * height * 1000)} Wh/m²)"
}
