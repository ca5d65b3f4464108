// The uncompressed masks of a roof's points.

import ./bits { flip_bit, has_bit, words_for }

// With up to 2^32 of sunlight at each point, this many points keep every total within an Int.
pub const max_points = 1 << 31

pub data Point { x: Int, y: Int }

pub type MasksError = impossible_size | wrong_byte_count(Size) | stray_bits(Point)

MasksError is Shown {
  fn text(self) -> Text {
    match self {
      :impossible_size => "a roof needs at least one direction, and from 0 to 2^31 points"
      :wrong_byte_count(count) => "{count} bytes aren't one mask for each point"
      :stray_bits(point) => "the mask at ({point.x}, {point.y}) has bits past its last direction"
    }
  }
}

// A point that isn't on the roof, or a panel that isn't wholly on it.
pub data OffRoof {}

OffRoof is Shown {
  fn text(self) -> Text { "that place isn't wholly on the roof" }
}

pub type SkyMasks {
  pub readonly width: Size,
  pub readonly height: Size,
  pub readonly directions: Size,

  // The points' masks, row by row. Each is padded with zeros to whole words.
  words: List<u64>,
}

SkyMasks is Equal

// Asks `is_open(x, y, direction)` about every direction at every point.
pub fn SkyMasks.new(
  width: Int,
  height: Int,
  directions: Int,
  is_open: fn(Int, Int, Int) -> Bool,
) -> SkyMasks fails MasksError {
  if not is_possible_size(width, height, directions) { fail :impossible_size }
  SkyMasks.build(width, height, directions, (point, edit mask) => {
    for direction in 0..directions {
      if is_open(point % width, point / width, direction) { flip_bit(edit mask, direction) }
    }
  })
}

// Reads masks row by row, each padded with zeros to whole bytes. Direction d is bit d % 8 of byte
// d / 8, counting from the lowest bit, and is 1 if it's open.
pub fn SkyMasks.from_bytes(width: Int, height: Int, directions: Int, bytes: [u8]) -> SkyMasks
    fails MasksError {
  if not is_possible_size(width, height, directions) { fail :impossible_size }
  mask_size = directions.ceil_div(8)
  if bytes.size != width * height * mask_size { fail :wrong_byte_count(bytes.size) }

  // Set padding suggests that the bits are in the opposite order, which would open the wrong sky.
  last_byte_bits = directions - (mask_size - 1) * 8
  for point in 0..width * height {
    if Int(bytes[(point + 1) * mask_size - 1]) >> last_byte_bits != 0 {
      fail :stray_bits(Point { x: point % width, y: point / width })
    }
  }

  SkyMasks.build(width, height, directions, (point, edit mask) => {
    source = bytes[point * mask_size..(point + 1) * mask_size]
    for i in 0..mask.size { mask[i] = source[i * 8..].load_le64_padded() }
  })
}

// Returns whether each direction is open at a point.
pub fn SkyMasks.mask_at(self, x: Int, y: Int) -> List<Bool> fails OffRoof {
  mask = @mask(point_index(@width, @height, x, y))
  List.filled_by(@directions, direction => has_bit(mask, direction))
}

// Has `fill` open each point's directions, in a mask that starts wholly blocked.
internal fn SkyMasks.build(
  width: Size,
  height: Size,
  directions: Size,
  fill: fn(Size, edit [u64]),
) -> SkyMasks {
  stride = words_for(directions)
  var words = List.filled(width * height * stride, u64(0))
  for point in 0..width * height {
    fill(point, edit words[point * stride..(point + 1) * stride])
  }

  SkyMasks { width, height, directions, words }
}

internal fn SkyMasks.points(self) -> Size { @width * @height }

internal inline fn SkyMasks.mask(self, point: Size) -> [u64] {
  stride = words_for(@directions)
  @words[point * stride..(point + 1) * stride]
}

// Besides limiting the points, this keeps the position of every bit of every mask within a Size.
internal fn is_possible_size(width: Int, height: Int, directions: Int) -> Bool {
  0 <= width <= max_points
    and 0 <= height <= max_points
    and width * height <= max_points
    and 1 <= directions <= (1 << 48) / max(width * height, 1)
}

// Points are numbered row by row.
internal fn point_index(width: Size, height: Size, x: Int, y: Int) -> Size fails OffRoof {
  if not (0 <= x < width and 0 <= y < height) { fail OffRoof {} }
  y * width + x
}
