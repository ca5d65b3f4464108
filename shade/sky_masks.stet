// The exact masks of a roof's points.

import parallel
import ./bits { flip_bit, has_bit, words_for }
import ./sun { MonthlyLight, SunTable, months }
import ./tile { Tile }
import ./tiling { Frame, Tiling }

// With up to 2^32 of sunlight at each point, this many points keep every total within an Int.
pub const max_points = 1 << 31

pub data Point { x: Int, y: Int }

pub type MasksError = impossible_size | wrong_byte_count(Size) | stray_bits(Point)

MasksError is Shown {
  fn text(self) -> Text {
    match self {
      :impossible_size => "a roof needs at least one direction, and from 0 to 2^31 points"
      :wrong_byte_count(count) => "{count} bytes aren't one mask for each point"
      :stray_bits(point) => "the mask at ({point.x}, {point.y}) has bits past its last direction"
    }
  }
}

// A point that isn't on the roof, or a panel that isn't wholly on it.
pub data OffRoof {}

OffRoof is Shown {
  fn text(self) -> Text { "that place isn't wholly on the roof" }
}

pub type SkyMasks {
  pub readonly width: Size,
  pub readonly height: Size,
  pub readonly directions: Size,
  internal readonly tiling: Tiling,
  internal readonly tiles: List<Tile>,
}

SkyMasks is Equal

// Asks `is_open(x, y, direction)` about every direction at every point.
pub fn SkyMasks.new(
  width: Int,
  height: Int,
  directions: Int,
  is_open: fn(Int, Int, Int) -> Bool,
) -> SkyMasks fails MasksError {
  if not is_possible_size(width, height, directions) { fail :impossible_size }
  SkyMasks.build(width, height, directions, (point, edit mask) => {
    for direction in 0..directions {
      if is_open(point % width, point / width, direction) { flip_bit(edit mask, direction) }
    }
  })
}

// Reads masks row by row, each padded with zeros to whole bytes. Direction d is bit d % 8 of byte
// d / 8, counting from the lowest bit, and is 1 if it's open.
pub fn SkyMasks.from_bytes(width: Int, height: Int, directions: Int, bytes: [u8]) -> SkyMasks
    fails MasksError {
  if not is_possible_size(width, height, directions) { fail :impossible_size }
  mask_size = directions.ceil_div(8)
  if bytes.size != width * height * mask_size { fail :wrong_byte_count(bytes.size) }

  masks = SkyMasks.read(width, height, directions, mask_size, bytes)

  // Set padding suggests that the bits are in the opposite order, which would open the wrong sky.
  if masks.tiles.any(tile => tile.opens_past(directions)) {
    last_byte_bits = directions - (mask_size - 1) * 8
    for point in 0..width * height {
      if Int(bytes[(point + 1) * mask_size - 1]) >> last_byte_bits != 0 {
        fail :stray_bits(Point { x: point % width, y: point / width })
      }
    }
  }

  masks
}

// Returns whether each direction is open at a point.
pub fn SkyMasks.mask_at(self, x: Int, y: Int) -> List<Bool> fails OffRoof {
  mask = @mask(point_index(@width, @height, x, y))
  List.filled_by(@directions, direction => has_bit(mask, direction))
}

internal fn SkyMasks.mask(self, point: Size) -> List<u64> {
  (tile, lane) = @tiling.locate(point)
  @tiles[tile].mask(lane)
}

// Has `fill` open each point's directions, in a mask that starts wholly blocked.
internal fn SkyMasks.build(
  width: Size,
  height: Size,
  directions: Size,
  fill: fn(Size, edit [u64]),
) -> SkyMasks {
  words = words_for(directions)
  var bytes = List.filled(width * height * words * 8, u8(0))
  var mask = List<u64>()
  for point in 0..width * height {
    mask.clear()
    mask.grow_to(words, 0)
    fill(point, edit mask)
    for i, word in mask { bytes.store_le64((point * words + i) * 8, word) }
  }

  SkyMasks.read(width, height, directions, words * 8, bytes)
}

fn SkyMasks.read(
  width: Size,
  height: Size,
  directions: Size,
  mask_size: Size,
  bytes: [u8],
) -> SkyMasks {
  tiling = Tiling.new(width, height)
  tiles =
    parallel.filled_by(tiling.tiles(), tile => read_tile(tiling.frame(tile), mask_size, bytes))
  SkyMasks { width, height, directions, tiling, tiles }
}

// A lane that's off the roof repeats the first, so it makes no direction vary.
fn read_tile(frame: Frame, mask_size: Size, bytes: [u8]) -> Tile {
  var starts: [Size; 64] = [frame.point(0) * mask_size; 64], end = 0
  frame.each_point((lane, point) => {
    starts[lane] = point * mask_size
    end = (point + 1) * mask_size
  })

  if end + 64 <= bytes.size { return Tile.read(bytes, starts, mask_size) }

  // The last masks are copied, to leave room after them.
  var padded = List<u8>()
  starts.fill(0)
  frame.each_point((lane, point) => {
    starts[lane] = padded.size
    padded.extend(bytes.chunk(point, mask_size))
  })

  padded.grow_by(64, 0)
  Tile.read(padded, starts, mask_size)
}

internal fn SkyMasks.points(self) -> Size { @width * @height }

// Gives the sunlight that really reaches each point of a band.
internal fn SkyMasks.read_lights(self, sun: SunTable, band: Size, edit lights: [MonthlyLight]) {
  (first_tile, first_point) = (band * @tiling.tiles_across, band * @tiling.band_size())
  var by_lane = [[u32(0); 64]; months]
  var common = sun.light_through(@tiles[first_tile].open)
  for number in first_tile..first_tile + @tiling.tiles_across {
    tile = @tiles[number]
    common = sun.light_after(common, @tiles[max(number - 1, first_tile)].open, tile.open)
    tile.lights(sun, common, edit by_lane)
    @tiling.frame(number).each_point((lane, point) => {
      edit light = lights[point - first_point]
      for month in 0..months { light[month] = by_lane[month][lane] }
    })
  }
}

// Besides limiting the points, this keeps the position of every bit of every mask within a Size.
internal fn is_possible_size(width: Int, height: Int, directions: Int) -> Bool {
  0 <= width <= max_points
    and 0 <= height <= max_points
    and width * height <= max_points
    and 1 <= directions <= (1 << 48) / max(width * height, 1)
}

// Points are numbered row by row.
internal fn point_index(width: Size, height: Size, x: Int, y: Int) -> Size fails OffRoof {
  if not (0 <= x < width and 0 <= y < height) { fail OffRoof {} }
  y * width + x
}
