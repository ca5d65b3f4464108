// The spec's promises, worked out one direction at a time, and generated roofs to try them on.

import random
import shademask { Allowance, MonthlyLight, Panel, Roof, SkyMasks, SunTable }
import ./plain_sums { plain_light }

// Expects that no blocked direction was opened, and that no loss is over the allowance.
pub fn expect_safe(roof: Roof, masks: SkyMasks, rows: [MonthlyLight], allowance: Allowance) {
  expect roof.width == masks.width and roof.height == masks.height
  for y in 0..masks.height {
    for x in 0..masks.width {
      real = masks.mask_at(x, y)
      decoded = roof.mask_at(x, y)
      expect every direction, is_open in decoded { real[direction] or not is_open }
      kept = plain_light(decoded, rows)
      for month, light in plain_light(real, rows) {
        loss = light - kept[month]
        match allowance {
          :fixed(amounts) => expect loss <= amounts[month]
          :basis_points(share) => expect loss * 10_000 <= light * share
        }
      }
    }
  }
}

// The recipe for a generated roof: a few kinds of mask, with some directions flipped at random.
pub data Recipe {
  seed: u32,
  width: Int where 0 <= it <= 12,
  height: Int where 0 <= it <= 8,
  directions: Int where 1 <= it <= 140,
  kinds: Int where 1 <= it <= 6,
  noise: Noise,
  brightness: Brightness,
}

pub table Noise | chance: F64 {
  clean         | 0.0
  slight        | 0.01
  heavy         | 0.1
  total         | 0.5
}

// The brightest table's months come close to 2^32.
pub table Brightness | most: Int {
  faint              | 3
  ordinary           | 1000
  brightest          | 30_000_000
}

// About a fifth of the entries are dark.
pub fn Recipe.rows(self) -> List<MonthlyLight> {
  var rng = random.stream(@seed, 0)
  var rows = List.filled(@directions, [u32(0); 12])
  for edit row in rows {
    for edit light in row {
      light = if rng.chance(0.2) { 0 } else { u32(rng.below(@brightness.most)) }
    }
  }

  rows
}

pub fn Recipe.sun(self) -> SunTable { SunTable.new(@rows()) }

pub fn Recipe.masks(self) -> SkyMasks {
  var rng = random.stream(@seed, 1)
  kinds = List.filled_by(@kinds, _ => List.filled_by(@directions, _ => rng.chance(0.7)))
  choices = List.filled_by(@width * @height, _ => rng.below(@kinds))
  SkyMasks.new(@width, @height, @directions, (x, y, direction) => {
    kinds[choices[y * @width + x]][direction] != rng.chance(@noise.chance)
  })
}

// Returns masks for an area, from the same kinds as the roof's or from new ones.
pub fn Recipe.any_patch(self, edit rng: random.Rng, area: Panel) -> SkyMasks {
  seed = if rng.chance(0.5) { @seed } else { u32(rng.below(1 << 32)) }
  Recipe { ..self, seed, width: area.width, height: area.height }.masks()
}

// Returns a rectangle on a grid, which is seldom empty unless the grid is.
pub fn any_area(edit rng: random.Rng, width: Int, height: Int) -> Panel {
  least = Int(width * height > 0 and rng.chance(0.9))
  (across, down) = (rng.between(least, width), rng.between(least, height))
  (x, y) = (rng.between(0, width - across), rng.between(0, height - down))
  Panel { x, y, width: across, height: down }
}

// Returns how many shared masks and corrections a roof has.
pub fn shape_of(roof: Roof) -> (Int, Int) { (roof.shared_mask_count(), roof.correction_count()) }
