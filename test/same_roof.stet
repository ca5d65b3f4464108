// Compares the built packer, whose vector code and threads really run, with the plain one. The
// roofs are too large for an ordinary test, and include shapes and skies that no survey has.

import parallel
import random
import shademask { Allowance, MonthlyLight, Roof, SkyMasks, SunTable, pack }
import /examples/sample_roof { Scene, Sky }
import /tests/plain_packer { plain_pack }

// The first argument, if there is one, is how many generated roofs to try.
fn main() {
  for (detail, density, share) in [(1, 10, 0), (2, 10, 100), (4, 5, 100), (2, 7, 2000)] {
    sky = Sky.new(detail)
    bytes = sky.survey_bytes(Scene.random(detail + share), density)
    sun = sky.sun_table()
    masks = SkyMasks.from_bytes(16 * density, 10 * density, sun.directions(), bytes)
    compare(masks, sun, :basis_points(share), "the survey at detail {detail}")
  }

  _ = parallel.filled_by(Env.args().first()?.to_int() else 150, seed => {
    var rng = random.new(seed)
    sun = SunTable.new(any_rows(edit rng))
    masks = any_masks(edit rng, sun.directions(), if seed % 4 == 0 { 12_000 } else { 3000 })
    compare(masks, sun, any_allowance(edit rng, sun), "roof {seed}")
    seed
  })
}

fn compare(masks: SkyMasks, sun: SunTable, allowance: Allowance, name: Str) {
  roof = pack(masks, sun, allowance)
  plain = plain_pack(masks, sun.rows, allowance)
  if roof.to_bytes() != plain { panic("{name} isn't packed as the plain packer packs it") }
  if Roof.from_bytes(plain, :indexed) != roof { panic("{name} doesn't load as it was saved") }
}

// Faint tables have many ties, and the brightest come close to 2^32.
fn any_rows(edit rng: random.Rng) -> List<MonthlyLight> {
  directions = pick(edit rng, [1, 9, 64, 145, 300, 512, 700, 1100])
  most = pick(edit rng, [2, 4, 1000, (1 << 32) / directions])
  darkness = pick(edit rng, [0.0, 0.2, 0.9])
  List.filled_by(directions, _ => {
    scale = pick(edit rng, [1, 1, 10, 100])
    var row = [u32(0); 12]
    for edit light in row {
      light = if rng.chance(darkness) { 0 } else { u32(rng.below(most) / scale) }
    }

    row
  })
}

// Each direction is open, blocked or cut by a straight shadow, and then some bits are flipped.
// The points may be shuffled.
fn any_masks(edit rng: random.Rng, directions: Int, most_points: Int) -> SkyMasks {
  width = pick(edit rng, [1, 2, 3, 7, 8, 33, 70, 500, 2500])
  height = rng.between(1, most_points / width)
  shaded = pick(edit rng, [0.0, 0.05, 0.5, 1.0])
  noise = pick(edit rng, [0.0, 0.0, 0.00002, 0.0005, 0.01, 0.5])
  shadows = List.filled_by(directions, _ => {
    reach = if rng.chance(shaded) { 5 } else { 0 }
    (rng.between(-reach, reach), rng.between(-reach, reach), rng.below(width), rng.below(height))
  })

  var order = List.filled_by(width * height, point => point)
  if rng.chance(0.3) { rng.shuffle(edit order) }
  SkyMasks.new(width, height, directions, (column, row, direction) => {
    (x, y) = (order[row * width + column] % width, order[row * width + column] / width)
    (east, south, edge_x, edge_y) = shadows[direction]
    (east * (x - edge_x) + south * (y - edge_y) >= Int(direction % 7 == 3)) != rng.chance(noise)
  })
}

fn any_allowance(edit rng: random.Rng, sun: SunTable) -> Allowance {
  share = pick(edit rng, [0, 10, 100, 100, 500, 3000, 10_000])
  if rng.chance(0.6) { return :basis_points(share) }
  var amounts = sun.open_sky
  for edit amount in amounts { amount = u32(Int(amount) * share / 10_000) }
  :fixed(amounts)
}

fn pick<T: Copy>(edit rng: random.Rng, choices: [T]) -> T { choices[rng.below(choices.size)] }
