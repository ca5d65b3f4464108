// The exact masks of a roof's points.

part proofs/sky_masks

import parallel
import cursor/low_bits { bit_at }
import ./bits { as_bools, flip_bit, is_set, words_for }
import ./sun { MonthlyLight, SunTable, months }
import ./tile { Tile, is_open_in }
import ./tiling as tilings { Tiling }

// With up to 2^32 of sunlight at each point, this many points keep every total within an Int.
pub const max_points = 1 << 31

pub data Point { x: Int, y: Int }

pub type MasksError = impossible_size | wrong_byte_count(Size) | stray_bits(Point)

MasksError is Shown {
  fn text(self) -> Text {
    match self {
      :impossible_size => {
        "masks need at least one direction, from 0 to 2^31 points and at most 2^48 bits in all"
      }
      :wrong_byte_count(count) => "{count} bytes aren't one mask for each point"
      :stray_bits(point) => "the mask at ({point.x}, {point.y}) has bits past its last direction"
    }
  }
}

// A point that isn't on the roof, or a panel that isn't wholly on it.
pub data OffRoof {}

OffRoof is Shown {
  fn text(self) -> Text { "that place isn't wholly on the roof" }
}

pub type SkyMasks {
  pub readonly width: Size,
  pub readonly height: Size,
  pub readonly directions: Size,
  internal readonly tiling: Tiling,
  internal readonly tiles: List<Tile>,
}
  claim @tiling.width == @width and @tiling.height == @height
  claim @tiles.size == @tiling.tiles_across * @tiling.bands
  claim every tile in @tiles { tile.open.size == (@directions + 63) / 64 }

SkyMasks is Equal

// A point's mask. Points are numbered row by row.
pub spec fn SkyMasks.mask(self, point: Int) -> [Bool] {
  opaque

  claim result.size == @directions
  claim every direction in 0..@directions { result[direction] == @is_open(point, direction) }

  range_list(0, @directions).map(direction => @is_open(point, direction))
}

internal spec fn SkyMasks.is_open(self, point: Int, direction: Int) -> Bool {
  @tiles.get(@tiling.tile_of(point)) is some(tile)
    and tile.is_open(@tiling.lane_of(point), direction)
}

// Asks `is_open(x, y, direction)` about every direction at every point.
pub fn SkyMasks.new(
  width: Int,
  height: Int,
  directions: Int,
  is_open: fn(Int, Int, Int) -> Bool,
) -> SkyMasks fails MasksError {
  claim succeeds == is_possible_size(width, height, directions)
  claim if succeeds {
    result.has_size(width, height, directions) and every point in 0..width * height {
      every d in 0..directions {
        result.mask(point)[d] == is_open(point % width, point / width, d)
      }
    }
  }

  if not is_possible_size(width, height, directions) { fail :impossible_size }
  var list = MaskList.new(width * height, directions), mask = List<u64>()
  for point in 0..width * height {
    invariant every p in 0..point {
      every d in 0..directions { list.is_open(p, d) == is_open(p % width, p / width, d) }
    }

    mask.clear()
    mask.grow_to(words_for(directions), 0)
    for direction in 0..directions {
      invariant every d in 0..directions {
        is_set(mask, d) == (d < direction and is_open(point % width, point / width, d))
      }

      if is_open(point % width, point / width, direction) { flip_bit(edit mask, direction) }
    }

    list.put(point, mask)
  }

  list.to_masks(width, height)
}

pub spec fn SkyMasks.has_size(self, width: Int, height: Int, directions: Int) -> Bool {
  @width == width and @height == height and @directions == directions
}

// Reads masks row by row, each padded with zeros to whole bytes. Direction d is bit d % 8 of byte
// d / 8, counting from the lowest bit, and is 1 if it's open.
pub fn SkyMasks.from_bytes(width: Int, height: Int, directions: Int, bytes: [u8]) -> SkyMasks
    fails MasksError {
  spec size = (directions + 7) / 8

  claim succeeds
    == (is_possible_size(width, height, directions)
      and bytes.size == width * height * size
      and every point in 0..width * height { is_padded(bytes, point * size, directions) })
  claim if succeeds {
    result.has_size(width, height, directions) and every point in 0..width * height {
      every d in 0..directions { result.mask(point)[d] == is_open_in(bytes, point * size, d) }
    }
  }

  if not is_possible_size(width, height, directions) { fail :impossible_size }
  mask_size = directions.ceil_div(8)
  if bytes.size != width * height * mask_size { fail :wrong_byte_count(bytes.size) }

  masks = SkyMasks.read(width, height, directions, mask_size, bytes)

  // Set padding suggests that the bits are in the opposite order, which would open the wrong sky.
  if masks.tiles.any(tile => tile.opens_past(directions)) {
    last_byte_bits = directions - (mask_size - 1) * 8
    for point in 0..width * height {
      last_byte = bytes[(point + 1) * mask_size - 1]
      proof last_byte_has_padding(bytes, point * size, directions)
      if Int(last_byte) >> last_byte_bits != 0 {
        fail :stray_bits(Point { x: point % width, y: point / width })
      }
    }
  } else {
    prove every point in 0..width * height { is_padded(bytes, point * size, directions) } by {
      tilings.point_is_in_a_band(masks.tiling, point)
      prove every d in directions..8 * size { not masks.is_open(point, d) }
    }
  }

  masks
}

// Whether the mask that begins at byte `start` has only zeros after its last direction.
spec fn is_padded(bytes: [u8], start: Int, directions: Int) -> Bool {
  opaque
  every bit in directions..(directions + 7) / 8 * 8 { not is_open_in(bytes, start, bit) }
}

// Returns whether each direction is open at a point.
pub fn SkyMasks.mask_at(self, x: Int, y: Int) -> List<Bool> fails OffRoof {
  claim succeeds == (0 <= x < @width and 0 <= y < @height)
  claim if succeeds { result == @mask(y * @width + x) }

  mask = @mask_words(point_index(@width, @height, x, y))
  List.filled_by(@directions, direction => bits.has_bit(mask, direction))
}

internal fn SkyMasks.mask_words(self, point: Size) -> List<u64> {
  claim as_bools(result, @directions) == @mask(point)

  (tile, lane) = @tiling.locate(point)
  @tiles[tile].mask(lane)
}

// Masks one after another, each in whole words, on their way to being tiled.
internal type MaskList { pub readonly directions: Size, bytes: List<u8> }

internal spec fn MaskList.is_open(self, point: Int, direction: Int) -> Bool {
  opaque
  is_open_in(@bytes, point * ((@directions + 63) / 64 * 8), direction)
}

internal fn MaskList.new(points: Size, directions: Size) -> MaskList {
  claim result.directions == directions

  MaskList { directions, bytes: List.filled(points * words_for(directions) * 8, u8(0)) }
}

internal fn MaskList.put(edit self, point: Size, mask: [u64]) {
  require mask.size == words_for(@directions)
  claim @directions == old @directions
  claim every d in 0..@directions { @is_open(point, d) == is_set(mask, d) }
  claim every p in 0..point {
    every d in 0..@directions { @is_open(p, d) == (old self).is_open(p, d) }
  }

  store_mask(edit @bytes, point * (mask.size * 8), mask)
}

inline fn store_mask(edit bytes: [u8], start: Size, mask: [u64]) {
  claim every bit in 0..8 * start { bit_at(bytes, bit) == bit_at(old bytes, bit) }
  claim every d in 0..64 * mask.size { is_open_in(bytes, start, d) == is_set(mask, d) } by {
    low_bits.stored_word_matches(mask[d / 64], bytes, start + d / 64 * 8)
  }

  for i, word in mask { bytes.store_le64(start + i * 8, word) }
}

internal fn MaskList.to_masks(self, width: Size, height: Size) -> SkyMasks {
  claim result.has_size(width, height, @directions)
  claim every point in 0..width * height {
    every d in 0..@directions { result.mask(point)[d] == @is_open(point, d) }
  }

  SkyMasks.read(width, height, @directions, words_for(@directions) * 8, @bytes)
}

fn SkyMasks.read(
  width: Size,
  height: Size,
  directions: Size,
  mask_size: Size,
  bytes: [u8],
) -> SkyMasks {
  proved require (mask_size + 7) / 8 == (directions + 63) / 64
  claim result.has_size(width, height, directions)
  claim every point in 0..width * height {
    every d in 0..8 * mask_size {
      result.is_open(point, d) == is_open_in(bytes, point * mask_size, d)
    }
  } by {
    tilings.point_is_in_a_band(result.tiling, point)
    prove is_tile(
      result.tiling,
      result.tiling.tile_of(point),
      result.tiles[result.tiling.tile_of(point)],
      mask_size,
      bytes,
    )
  }

  tiling = Tiling.new(width, height)

  // The prover can't yet follow parallel.filled_by when its items are tiles.
  var tiles = List.filled(tiling.tiles(), Tile.empty())
  parallel.each_index(tiles.size, number => {
    tiles[number] = read_tile(tiling, number, mask_size, bytes)
  })

  SkyMasks { width, height, directions, tiling, tiles }
}

// A lane that's off the roof repeats the first, so it makes no direction vary.
fn read_tile(tiling: Tiling, number: Size, mask_size: Size, bytes: [u8]) -> Tile {
  claim result.open.size == (mask_size + 7) / 8
  claim is_tile(tiling, number, result, mask_size, bytes)

  frame = tiling.frame(number)
  var starts: [Size; 64] = [frame.point(0) * mask_size; 64], end = 0
  frame.each_point((lane, point) => {
    starts[lane] = point * mask_size
    end = (point + 1) * mask_size
  })

  if end + 64 <= bytes.size { return Tile.read(bytes, starts, mask_size) }

  // The last masks are copied, to leave room after them.
  var padded = List<u8>()
  starts.fill(0)
  frame.each_point((lane, point) => {
    invariant every k in 0..lane {
      if frame.has_lane(k) {
        is_copy(padded, starts[k], bytes, frame.point_of(k) * mask_size, mask_size)
      }
    }

    starts[lane] = padded.size
    padded.extend(bytes.chunk(point, mask_size))
  })

  padded.grow_by(64, 0)

  Tile.read(padded, starts, mask_size)
}

// Has `write(point, mask)` give each point's mask, on every core. Only a tile's worth are held at a
// time. It isn't proved, so whatever is packed from these masks has to be audited.
internal inline fn SkyMasks.filled_by(
  width: Size,
  height: Size,
  directions: Size,
  write: pure fn(Size, edit [u64]),
) -> SkyMasks {
  claim result.has_size(width, height, directions)

  (tiling, words) = (Tiling.new(width, height), words_for(directions))
  var tiles = List.filled(tiling.tiles(), Tile.empty())
  parallel.each_index(tiles.size, number => {
    var bytes = List.filled(64 * words * 8 + 64, u8(0)), mask = List.filled(words, u64(0))
    var starts: [Size; 64] = [0; 64]
    tiling.frame(number).each_point((lane, point) => {
      write(point, edit mask)
      starts[lane] = lane * words * 8
      store_mask(edit bytes, starts[lane], mask)
    })

    tiles[number] = Tile.read(bytes, starts, words * 8)
  })

  SkyMasks { width, height, directions, tiling, tiles }
}

internal fn SkyMasks.points(self) -> Size { @width * @height }

// Gives the sunlight that really reaches each point of a band.
internal fn SkyMasks.read_lights(self, sun: SunTable, band: Size, edit lights: [MonthlyLight]) {
  spec first = band * @tiling.points_in_band()

  require sun.directions() == @directions
  require lights.size == min(@tiling.band_size(), @points() - band * @tiling.band_size())
  claim every i, light in lights { sun.is_light(light, @mask(first + i)) } by {
    tilings.point_is_in_a_band(@tiling, first + i)
    bits.divides_into(band, i, @tiling.points_in_band())
  }

  (first_tile, first_point) = (band * @tiling.tiles_across, band * @tiling.band_size())
  var by_lane = [[u32(0); 64]; months]
  var common = sun.light_through(@tiles[first_tile].open)
  for number in first_tile..first_tile + @tiling.tiles_across {
    invariant every i, light in lights {
      if first_tile <= @tiling.tile_of(first + i) < number { sun.is_light(light, @mask(first + i)) }
    }

    tile = @tiles[number]
    common = sun.light_after(common, @tiles[max(number - 1, first_tile)].open, tile.open)
    tile.lights(sun, common, edit by_lane)
    @tiling.frame(number).each_point((lane, point) => {
      invariant every i, light in lights {
        if @tiling.is_before(first + i, first_tile, number, lane) {
          sun.is_light(light, @mask(first + i))
        }
      }

      var light = [u32(0); months]
      for month in 0..months { light[month] = by_lane[month][lane] }
      proof tile_has_light(self, sun, point)
      lights[point - first_point] = light
    })
  }
}

// Besides limiting the points, this keeps the position of every bit of every mask within a Size.
internal fn is_possible_size(width: Int, height: Int, directions: Int) -> Bool {
  // Other claims call this to say what's refused, so they'd all hold if it refused too much.
  claim result
    == (0 <= width <= 1 << 31
      and 0 <= height <= 1 << 31
      and width * height <= 1 << 31
      and directions >= 1
      and max(width * height, 1) * directions <= 1 << 48)

  0 <= width <= max_points
    and 0 <= height <= max_points
    and width * height <= max_points
    and 1 <= directions <= (1 << 48) / max(width * height, 1)
}

// Points are numbered row by row.
internal fn point_index(width: Size, height: Size, x: Int, y: Int) -> Size fails OffRoof {
  if not (0 <= x < width and 0 <= y < height) { fail OffRoof {} }
  y * width + x
}
