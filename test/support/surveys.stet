// Large roofs for the scripts, as raw masks that can be cut up and put in other orders.

import random
import shademask { Panel, SkyMasks }
import /examples/sample_roof { Scene, Sky, roof_depth, roof_width }

// The bytes are in the form that SkyMasks.from_bytes reads.
pub data Survey { width: Size, height: Size, directions: Size, bytes: List<u8> }

pub fn Survey.new(sky: Sky, scene: Scene, points_per_meter: Int) -> Survey {
  Survey {
    width: roof_width * points_per_meter,
    height: roof_depth * points_per_meter,
    directions: sky.sun_table().directions(),
    bytes: sky.survey_bytes(scene, points_per_meter),
  }
}

pub fn Survey.open(width: Size, height: Size, directions: Size) -> Survey {
  var mask = List.filled(directions.ceil_div(8), u8(0)), bytes = List<u8>()
  for direction in 0..directions { mask[direction / 8] |= u8(1) << (direction % 8) }
  for _ in 0..width * height { bytes.extend(mask) }
  Survey { width, height, directions, bytes }
}

// A bare roof with a few vents, or an open one on which up to a tenth of the points have a shadow.
pub fn Survey.nearly_open(sky: Sky, points_per_meter: Int, seed: Int) -> Survey {
  var rng = random.new(seed)
  if seed % 4 == 0 {
    return Survey.new(sky, Scene.vents(seed, rng.between(1, 3)), points_per_meter)
  }

  directions = sky.sun_table().directions()
  var survey = Survey.open(roof_width * points_per_meter, roof_depth * points_per_meter, directions)
  size = 1 + rng.below(directions >> rng.between(1, 9))
  for _ in 0..(survey.points() / 10) >> rng.below(10) {
    point = rng.below(survey.points())
    survey.block(point, rng.below(directions - size), size)
  }

  survey
}

pub fn Survey.points(self) -> Size { @width * @height }

pub fn Survey.mask_size(self) -> Size { @directions.ceil_div(8) }

pub fn Survey.masks(self) -> SkyMasks { SkyMasks.from_bytes(@width, @height, @directions, @bytes) }

pub fn Survey.in_one_row(self) -> SkyMasks {
  SkyMasks.from_bytes(@points(), 1, @directions, @bytes)
}

// Returns the masks of a rectangle, to be used as a patch.
pub fn Survey.cut_out(self, area: Panel) -> SkyMasks {
  size = @mask_size()
  var bytes = List<u8>()
  for y in area.y..area.y + area.height {
    bytes.extend(@bytes.chunk(y, @width * size)[area.x * size..(area.x + area.width) * size])
  }

  SkyMasks.from_bytes(area.width, area.height, @directions, bytes)
}

// Blocks a run of directions at a point.
pub fn Survey.block(edit self, point: Size, first: Size, count: Size) {
  size = @mask_size()
  edit mask = @bytes.chunk(point, size)
  for direction in first..first + count { mask[direction / 8] &= ~(u8(1) << (direction % 8)) }
}

// Returns the same grid, with its points' masks listed in another order.
pub fn Survey.reordered(self, order: [Size]) -> Survey {
  var bytes = List<u8>()
  for point in order { bytes.extend(@bytes.chunk(point, @mask_size())) }
  Survey { width: @width, height: @height, directions: @directions, bytes }
}

// Returns the numbers of some points, in a random order.
pub fn shuffled(points: Size, seed: Int) -> List<Size> {
  var rng = random.new(seed), order = List<Size>.filled_by(points, point => point)
  rng.shuffle(edit order)
  order
}
