// Made-up surveys for the demo and the benchmarks, of flat roofs at 48° north. Lengths are in
// meters from a roof's north-west corner, with x to the east, y to the south and z up.

import math { tau }
import parallel
import random
import shademask { MonthlyLight, SkyMasks, SunTable }

pub const roof_width = 16
pub const roof_depth = 10

data Vector { x: F64, y: F64, z: F64 }
data Block { low: Vector, high: Vector }
data Tree { center: Vector, radius: F64 }

// What shades a roof.
pub type Scene { blocks: List<Block>, trees: List<Tree> }

// A chimney, a vent and a stair house, with a tree to the south-west and a taller building to the
// east.
pub fn Scene.sample() -> Scene {
  Scene {
    blocks: [
      Block { low: Vector { x: 6.0, y: 6.0, z: 0.0 }, high: Vector { x: 6.8, y: 6.6, z: 1.8 } },
      Block { low: Vector { x: 10.5, y: 7.5, z: 0.0 }, high: Vector { x: 10.7, y: 7.7, z: 0.8 } },
      Block { low: Vector { x: 12.0, y: 0.0, z: 0.0 }, high: Vector { x: 15.0, y: 2.0, z: 2.3 } },
      Block { low: Vector { x: 28.0, y: 0.0, z: 0.0 }, high: Vector { x: 40.0, y: 18.0, z: 6.0 } },
    ],
    trees: [Tree { center: Vector { x: -2.0, y: 15.0, z: 2.5 }, radius: 3.5 }],
  }
}

// A few chimneys and vents on the roof, and a few trees and buildings around it.
pub fn Scene.random(seed: Int) -> Scene {
  var rng = random.new(seed), blocks = List<Block>(), trees = List<Tree>()
  for _ in 0..rng.between(1, 3) { blocks.push(on_roof(edit rng, 0.7, 1.7)) }
  for _ in 0..rng.between(2, 5) { blocks.push(on_roof(edit rng, 0.2, 0.6)) }
  for _ in 0..rng.between(1, 2) {
    blocks.push(block_at(around(edit rng, 26.0), 12.0, 3.0 + 6.0 * rng.float()))
  }

  for _ in 0..rng.between(1, 3) {
    center = Vector { ..around(edit rng, 15.0), z: 1.0 + 3.0 * rng.float() }
    trees.push(Tree { center, radius: 2.0 + 2.0 * rng.float() })
  }

  Scene { blocks, trees }
}

// A bare roof with some small vents, and nothing around it.
pub fn Scene.vents(seed: Int, count: Size) -> Scene {
  var rng = random.new(seed)
  Scene { blocks: List.filled_by(count, _ => on_roof(edit rng, 0.2, 0.4)), trees: [] }
}

fn on_roof(edit rng: random.Rng, side: F64, height: F64) -> Block {
  center = Vector { x: F64(roof_width) * rng.float(), y: F64(roof_depth) * rng.float(), z: 0.0 }
  block_at(center, side * (0.7 + 0.6 * rng.float()), height * (0.7 + 0.6 * rng.float()))
}

fn around(edit rng: random.Rng, distance: F64) -> Vector {
  angle = tau * rng.float()
  Vector {
    x: F64(roof_width) / 2.0 + distance * angle.cos(),
    y: F64(roof_depth) / 2.0 + distance * angle.sin(),
    z: 0.0,
  }
}

fn block_at(center: Vector, side: F64, height: F64) -> Block {
  Block {
    low: Vector { x: center.x - side / 2.0, y: center.y - side / 2.0, z: 0.0 },
    high: Vector { x: center.x + side / 2.0, y: center.y + side / 2.0, z: height },
  }
}

// Patches of sky in rings of equal height, with one more patch overhead. At detail 1, 2 and 4 these
// are the usual 145, 577 and 2,305 patches of daylight simulation.
pub type Sky { ring_sizes: List<Int>, ring_height: F64, directions: List<Vector> }

pub fn Sky.new(detail: Int) -> Sky {
  ring_sizes = [30, 30, 24, 24, 18, 12, 6].flat_map(size => List.filled(detail, size * detail))
  ring_height = tau / 4.0 / (F64(ring_sizes.size) + 0.5)
  var directions = List<Vector>()
  for ring, size in ring_sizes {
    altitude = (F64(ring) + 0.5) * ring_height
    for i in 0..size {
      azimuth = (F64(i) + 0.5) * tau / F64(size)
      level = altitude.cos()
      directions.push(Vector {
        x: level * azimuth.sin(),
        y: -level * azimuth.cos(),
        z: altitude.sin(),
      })
    }
  }

  directions.push(Vector { x: 0.0, y: 0.0, z: 1.0 })
  Sky { ring_sizes, ring_height, directions }
}

// Follows the sun through a year of part cloud, in five-minute steps. The unit is mWh/m².
pub fn Sky.sun_table(self) -> SunTable {
  latitude = F64(48).to_radians()
  heights = @directions.sum(direction => direction.z)
  var rows: List<MonthlyLight> = List.filled(@directions.size, [u32(0); 12])
  for month in 0..12 {
    var direct = List.filled(@directions.size, 0.0), diffuse = 0.0
    for day in month * 365 / 12..(month + 1) * 365 / 12 {
      declination = -0.409 * (F64(day + 10) * tau / 365.0).cos()
      for step in 0..288 {
        hour_angle = (F64(step) / 288.0 - 0.5) * tau
        toward_noon = declination.cos() * hour_angle.cos()
        sun = Vector {
          x: -declination.cos() * hour_angle.sin(),
          y: latitude.sin() * toward_noon - latitude.cos() * declination.sin(),
          z: latitude.cos() * toward_noon + latitude.sin() * declination.sin(),
        }

        if sun.z <= 0.0 { continue }
        direct[@patch_toward(sun)] += 450.0 * (-0.14 / sun.z).exp() * sun.z
        diffuse += 250.0 * sun.z
      }
    }

    for i, direction in @directions {
      energy = (direct[i] + diffuse * direction.z / heights) * 1000.0 / 12.0
      rows[i][month] = u32(energy.to_int() else panic("sunlight is finite"))
    }
  }

  SunTable.new(rows)
}

fn Sky.patch_toward(self, sun: Vector) -> Int {
  ring = (sun.z.asin() / @ring_height).to_int_clamped(0, @ring_sizes.size)
  if ring == @ring_sizes.size { return @directions.size - 1 }
  turns = 0.5 - sun.x.atan2(sun.y) / tau
  size = @ring_sizes[ring]
  @ring_sizes[..ring].sum() + (turns * F64(size)).to_int_clamped(0, size - 1)
}

pub fn Sky.survey(self, points_per_meter: Int) -> SkyMasks {
  (width, height) = (roof_width * points_per_meter, roof_depth * points_per_meter)
  bytes = @survey_bytes(Scene.sample(), points_per_meter)
  SkyMasks.from_bytes(width, height, @directions.size, bytes)
}

// Returns the masks in the form that SkyMasks.from_bytes reads.
pub fn Sky.survey_bytes(self, scene: Scene, points_per_meter: Int) -> List<u8> {
  spacing = 1.0 / F64(points_per_meter)
  width = roof_width * points_per_meter
  points = width * roof_depth * points_per_meter
  mask_size = @directions.size.ceil_div(8)
  var bytes = List.filled(points * mask_size, u8(0))
  parallel.each_index(points, point => {
    edit mask = bytes.chunk(point, mask_size)
    (x, y) = (point % width, point / width)
    from = Vector { x: (F64(x) + 0.5) * spacing, y: (F64(y) + 0.5) * spacing, z: 0.0 }
    for direction, ray in @directions {
      if not scene.is_hit(from, ray) { mask[direction / 8] |= u8(1) << (direction % 8) }
    }
  })

  bytes
}

fn Scene.is_hit(self, from: Vector, ray: Vector) -> Bool {
  @trees.any(tree => tree.is_hit(from, ray)) or @blocks.any(block => block.is_hit(from, ray))
}

fn Tree.is_hit(self, from: Vector, ray: Vector) -> Bool {
  (x, y, z) = (@center.x - from.x, @center.y - from.y, @center.z - from.z)
  along = x * ray.x + y * ray.y + z * ray.z
  along > 0.0 and x * x + y * y + z * z - along * along < @radius * @radius
}

fn Block.is_hit(self, from: Vector, ray: Vector) -> Bool {
  (west, east) = ((@low.x - from.x) / ray.x, (@high.x - from.x) / ray.x)
  (north, south) = ((@low.y - from.y) / ray.y, (@high.y - from.y) / ray.y)
  enters = max(0.0, max(min(west, east), min(north, south)))
  leaves = min(@high.z / ray.z, min(max(west, east), max(north, south)))
  enters <= leaves
}
