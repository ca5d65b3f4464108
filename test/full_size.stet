// Packs 16,000 masks of 2,305 directions in a built program, where the vector code and the threads
// really run, and checks every point against plain sums.

import shademask { Panel, Roof, pack }
import /examples/sample_roof { Sky }
import /test/support/checks { ensure }
import /tests/plain_sums { plain_light }

fn main() {
  sky = Sky.new(4)
  sun = sky.sun_table()
  masks = sky.survey(10)
  packed = pack(masks, sun, :basis_points(100))
  bytes = packed.to_bytes()
  roof = Roof.from_bytes(bytes, :indexed)
  ensure(roof == packed, "the roof loads as it was saved")
  ensure(pack(masks, sun, :basis_points(100)) == packed, "packing twice gives the same roof")

  // SPEC.md gives no sizes. These are a little above what was measured, to catch a regression.
  raw_size = 16_000 * 289
  ensure(roof.shared_mask_count() < 800, "there are over 20 points to a shared mask")
  compact_size = Roof.from_bytes(bytes).memory_size()
  ensure(compact_size * 7 < raw_size, "a loaded roof takes under a seventh of the memory")
  ensure(packed.memory_size() == compact_size, "a roof is compact when it's packed")
  ensure(roof.memory_size() <= compact_size + 161 * 101 * 64, "an index takes 64 bytes a corner")
  ensure(bytes.size * 9 < raw_size, "the saved roof takes under a ninth of the space")

  var whole = [0; 12]
  for y in 0..roof.height {
    for x in 0..roof.width {
      (real, decoded) = (masks.mask_at(x, y), roof.mask_at(x, y))
      ensure(
        every i, is_open in decoded { real[i] or not is_open },
        "no blocked direction is opened",
      )
      kept = plain_light(decoded, sun.rows)
      for month, light in plain_light(real, sun.rows) {
        ensure((light - kept[month]) * 100 <= light, "no point loses over 1%")
        whole[month] += kept[month]
      }

      point = Panel { x, y, width: 1, height: 1 }
      ensure(roof.panel_total(point) == kept, "a point's total is exact")
      ensure(packed.panel_total(point) == kept, "a point's total is exact without an index")
    }
  }

  total = roof.panel_total(Panel { x: 0, y: 0, width: roof.width, height: roof.height })
  ensure(total == whole, "the whole roof's total is exact")
}
