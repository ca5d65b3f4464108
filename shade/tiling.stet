// Divides a roof's grid into tiles of 64 points, so that a word has a bit for each point of a tile.
// A point's place in its tile is its lane. Lanes and tiles are both numbered row by row, and a row
// of tiles is a band.

import ./bits { bits_to_choose, first_bits }

pub type Tiling {
  pub readonly width: Size,
  pub readonly height: Size,
  pub readonly tiles_across: Size,
  pub readonly bands: Size,

  // A tile is 2^shift points wide.
  shift: Int where 0 <= it <= 6,
}

Tiling is Equal

// A tile's place on the roof.
pub type Frame {
  first_point: Size,
  roof_width: Size,
  shift: Int where 0 <= it <= 6,

  // How many of its columns and rows are on the roof.
  width: Size,
  height: Size,
}

// Tiles are 8 by 8, unless the roof is so thin that they'd be half empty.
pub fn Tiling.new(width: Size, height: Size) -> Tiling {
  shift = if height < 8 { 6 - bits_to_choose(height) } else { min(bits_to_choose(width), 3) }
  bands = if width == 0 { 0 } else { height.ceil_div(64 >> shift) }
  Tiling { width, height, tiles_across: width.ceil_div(1 << shift), bands, shift }
}

pub fn Tiling.tiles(self) -> Size { @tiles_across * @bands }

// Returns the number of points in a band. The last band may have fewer.
pub fn Tiling.band_size(self) -> Size { @width * (64 >> @shift) }

// Returns the lanes of each of a tile's rows.
pub fn Tiling.rows(self) -> List<u64> {
  List.filled_by(64 >> @shift, row => first_bits(1 << @shift) << (row << @shift))
}

// Returns a point's tile and lane.
pub fn Tiling.locate(self, point: Size) -> (Size, Size) {
  (x, y) = (point % @width, point / @width)
  (tile_width, tile_height) = (1 << @shift, 64 >> @shift)
  (y / tile_height * @tiles_across + x / tile_width, y % tile_height * tile_width + x % tile_width)
}

pub inline fn Tiling.frame(self, tile: Size) -> Frame {
  (tile_width, tile_height) = (1 << @shift, 64 >> @shift)
  (x, y) = (tile % @tiles_across * tile_width, tile / @tiles_across * tile_height)
  Frame {
    first_point: y * @width + x,
    roof_width: @width,
    shift: @shift,
    width: min(tile_width, @width - x),
    height: min(tile_height, @height - y),
  }
}

// Returns the number of a lane's point, counting row by row over the whole roof.
pub inline fn Frame.point(self, lane: Size) -> Size {
  @first_point + (lane >> @shift) * @roof_width + (lane & ((1 << @shift) - 1))
}

// Has a bit set for each lane that's on the roof.
pub inline fn Frame.lanes(self) -> u64 {
  var lanes = u64(0)
  for row in 0..@height { lanes |= first_bits(@width) << (row << @shift) }
  lanes
}

// Visits each row that's on the roof, with its first lane, its first point and its size.
pub inline fn Frame.each_row(self, visit: fn(Size, Size, Size)) {
  for row in 0..@height {
    visit(row << @shift, @first_point + row * @roof_width, @width)
  }
}

// Visits each lane that's on the roof, with its point.
pub inline fn Frame.each_point(self, visit: fn(Size, Size)) {
  @each_row((lane, point, size) => {
    for column in 0..size { visit(lane + column, point + column) }
  })
}
