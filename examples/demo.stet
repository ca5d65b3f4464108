// Packs the sample roof, draws its December shade, and slides a panel through the chimney's shadow.

import shademask { Panel, Roof, pack }
import ./sample_roof { Sky }

const points_per_meter = 10
const december = 11
const shades = " .:-=+*#%@"

fn main() {
  sky = Sky.new(2)
  masks = sky.survey(points_per_meter)
  roof = pack(masks, sky.sun_table(), :basis_points(100))
  points = roof.width * roof.height
  raw_size = points * masks.directions.ceil_div(8)
  Console.print("{points} masks became {roof.shared_mask_count()} shared ones, within 1% a month.")
  Console.print("{raw_size} bytes became {roof.to_bytes().size}, with the sunlight table.")

  Console.print("\nDecember's shade, with north at the top, from none to full: \"{shades}\"")
  draw_shade(roof)

  Console.print("\nPercent lost to shade by a panel that passes north of the chimney:")
  Console.print("  west edge  Jan  Feb  Mar  Apr  May  Jun  Jul  Aug  Sep  Oct  Nov  Dec")
  for x in 20..=100 by 10 {
    losses = percent_lost(roof, Panel { x, y: 42, width: 10, height: 17 })
    columns = losses.map(loss => "{loss}".pad_start(5)).join("")
    Console.print("{x / points_per_meter} m".pad_start(11) + columns)
  }
}

// Each character stands for 20 cm by 40 cm.
fn draw_shade(roof: Roof) {
  edge = "+{"-".repeat(roof.width / 2)}+"
  Console.print(edge)
  for y in 0..roof.height by 4 {
    var line = "|"
    for x in 0..roof.width by 2 {
      loss = percent_lost(roof, Panel { x, y, width: 2, height: 4 })[december]
      shade = loss * shades.size / 101
      line.add(shades[shade..shade + 1])
    }

    Console.print(line + "|")
  }

  Console.print(edge)
}

fn percent_lost(roof: Roof, panel: Panel) -> List<Int> {
  losses = roof.panel_shading_loss(panel)
  List.filled_by(12, month => {
    100 * losses[month] / (panel.width * panel.height * Int(roof.sun.open_sky[month]))
  })
}
