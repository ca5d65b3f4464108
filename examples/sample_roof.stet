// A made-up survey for the demo and the benchmark: a flat roof at 48° north, with a chimney, a vent
// and a stair house on it, a tree to the south-west and a taller building to the east. Lengths are
// in meters from the roof's north-west corner, with x to the east, y to the south and z up.

import math { tau }
import shademask { MonthlyLight, SkyMasks, SunTable }

pub const roof_width = 16
pub const roof_depth = 10

data Vector { x: F64, y: F64, z: F64 }
data Block { low: Vector, high: Vector }

const blocks = [
  Block { low: Vector { x: 6.0, y: 6.0, z: 0.0 }, high: Vector { x: 6.8, y: 6.6, z: 1.8 } },
  Block { low: Vector { x: 10.5, y: 7.5, z: 0.0 }, high: Vector { x: 10.7, y: 7.7, z: 0.8 } },
  Block { low: Vector { x: 12.0, y: 0.0, z: 0.0 }, high: Vector { x: 15.0, y: 2.0, z: 2.3 } },
  Block { low: Vector { x: 28.0, y: 0.0, z: 0.0 }, high: Vector { x: 40.0, y: 18.0, z: 6.0 } },
]

const tree_center = Vector { x: -2.0, y: 15.0, z: 2.5 }
const tree_radius = 3.5

// Patches of sky in rings of equal height, with one more patch overhead. At detail 1, 2 and 4 these
// are the usual 145, 577 and 2,305 patches of daylight simulation.
pub type Sky { ring_sizes: List<Int>, ring_height: F64, directions: List<Vector> }

pub fn Sky.new(detail: Int) -> Sky {
  ring_sizes = [30, 30, 24, 24, 18, 12, 6].flat_map(size => List.filled(detail, size * detail))
  ring_height = tau / 4.0 / (F64(ring_sizes.size) + 0.5)
  var directions = List<Vector>()
  for ring, size in ring_sizes {
    altitude = (F64(ring) + 0.5) * ring_height
    for i in 0..size {
      azimuth = (F64(i) + 0.5) * tau / F64(size)
      level = altitude.cos()
      directions.push(Vector {
        x: level * azimuth.sin(),
        y: -level * azimuth.cos(),
        z: altitude.sin(),
      })
    }
  }

  directions.push(Vector { x: 0.0, y: 0.0, z: 1.0 })
  Sky { ring_sizes, ring_height, directions }
}

// Follows the sun through a year of part cloud, in five-minute steps. The unit is mWh/m².
pub fn Sky.sun_table(self) -> SunTable {
  latitude = F64(48).to_radians()
  heights = @directions.sum(direction => direction.z)
  var rows: List<MonthlyLight> = List.filled(@directions.size, [u32(0); 12])
  for month in 0..12 {
    var direct = List.filled(@directions.size, 0.0), diffuse = 0.0
    for day in month * 365 / 12..(month + 1) * 365 / 12 {
      declination = -0.409 * (F64(day + 10) * tau / 365.0).cos()
      for step in 0..288 {
        hour_angle = (F64(step) / 288.0 - 0.5) * tau
        toward_noon = declination.cos() * hour_angle.cos()
        sun = Vector {
          x: -declination.cos() * hour_angle.sin(),
          y: latitude.sin() * toward_noon - latitude.cos() * declination.sin(),
          z: latitude.cos() * toward_noon + latitude.sin() * declination.sin(),
        }

        if sun.z <= 0.0 { continue }
        direct[@patch_toward(sun)] += 450.0 * (-0.14 / sun.z).exp() * sun.z
        diffuse += 250.0 * sun.z
      }
    }

    for i, direction in @directions {
      energy = (direct[i] + diffuse * direction.z / heights) * 1000.0 / 12.0
      rows[i][month] = u32(energy.to_int() else panic("sunlight is finite"))
    }
  }

  SunTable.new(rows)
}

fn Sky.patch_toward(self, sun: Vector) -> Int {
  ring = (sun.z.asin() / @ring_height).to_int_clamped(0, @ring_sizes.size)
  if ring == @ring_sizes.size { return @directions.size - 1 }
  turns = 0.5 - sun.x.atan2(sun.y) / tau
  size = @ring_sizes[ring]
  @ring_sizes[..ring].sum() + (turns * F64(size)).to_int_clamped(0, size - 1)
}

pub fn Sky.survey(self, points_per_meter: Int) -> SkyMasks {
  spacing = 1.0 / F64(points_per_meter)
  width = roof_width * points_per_meter
  SkyMasks.new(width, roof_depth * points_per_meter, @directions.size, (x, y, direction) => {
    from = Vector { x: (F64(x) + 0.5) * spacing, y: (F64(y) + 0.5) * spacing, z: 0.0 }
    ray = @directions[direction]
    not hits_tree(from, ray) and not blocks.any(block => block.is_hit(from, ray))
  })
}

fn hits_tree(from: Vector, ray: Vector) -> Bool {
  (x, y, z) = (tree_center.x - from.x, tree_center.y - from.y, tree_center.z - from.z)
  along = x * ray.x + y * ray.y + z * ray.z
  along > 0.0 and x * x + y * y + z * z - along * along < tree_radius * tree_radius
}

fn Block.is_hit(self, from: Vector, ray: Vector) -> Bool {
  (west, east) = ((@low.x - from.x) / ray.x, (@high.x - from.x) / ray.x)
  (north, south) = ((@low.y - from.y) / ray.y, (@high.y - from.y) / ray.y)
  enters = max(0.0, max(min(west, east), min(north, south)))
  leaves = min(@high.z / ray.z, min(max(west, east), max(north, south)))
  enters <= leaves
}
