// Divides a roof's grid into tiles of 64 points, so that a word has a bit for each point of a tile.
// A point's place in its tile is its lane. Lanes and tiles are both numbered row by row, and a row
// of tiles is a band.

part proofs/tiling

import ./bits { bits_to_choose, divides_into, first_bits }

pub type Tiling {
  pub readonly width: Size,
  pub readonly height: Size,
  pub readonly tiles_across: Size,
  pub readonly bands: Size,

  // A tile is 2^shift points wide.
  shift: Int where 0 <= it <= 6,
}
  claim @tiles_across == @width.ceil_div(1 << @shift)
  claim @bands == if @width == 0 { 0 } else { @height.ceil_div(64 >> @shift) }

Tiling is Equal

pub spec fn Tiling.tile_of(self, point: Int) -> Int {
  opaque
  if @width == 0 { return 0 }
  point / @width / (64 >> @shift) * @tiles_across + point % @width / (1 << @shift)
}

pub spec fn Tiling.lane_of(self, point: Int) -> Int {
  opaque
  if @width == 0 { return 0 }
  point / @width % (64 >> @shift) * (1 << @shift) + point % @width % (1 << @shift)
}

// Whether a walk through the tiles from `first_tile` on has passed a point, when it gets to a lane.
pub spec fn Tiling.is_before(self, point: Int, first_tile: Int, tile: Int, lane: Int) -> Bool {
  first_tile <= @tile_of(point) < tile or (@tile_of(point) == tile and @lane_of(point) < lane)
}

// Whether a frame's lanes on the roof are just the points of a tile, each in its own lane.
pub spec fn Tiling.is_frame(self, tile: Int, frame: Frame) -> Bool {
  (every lane in 0..64 {
    spec point = frame.point_of(lane)
    if frame.has_lane(lane) {
      0 <= point < @width * @height and @tile_of(point) == tile and @lane_of(point) == lane
    }
  })
    and every point in 0..@width * @height {
      if @tile_of(point) == tile {
        frame.has_lane(@lane_of(point)) and frame.point_of(@lane_of(point)) == point
      }
    }
}

// A tile's place on the roof.
pub type Frame {
  first_point: Size,
  roof_width: Size,
  shift: Int where 0 <= it <= 6,

  // How many of its columns and rows are on the roof.
  width: Size,
  height: Size,
}

pub spec fn Frame.has_lane(self, lane: Int) -> Bool {
  opaque

  claim if result { 0 <= lane < 64 }

  0 <= lane < 64 and lane / (1 << @shift) < @height and lane % (1 << @shift) < @width
}

pub spec fn Frame.point_of(self, lane: Int) -> Int {
  opaque
  @first_point + lane / (1 << @shift) * @roof_width + lane % (1 << @shift)
}

pub spec fn Tiling.points_in_band(self) -> Int { @width * (64 >> @shift) }

pub spec fn Tiling.is_in_band(self, point: Int, band: Int) -> Bool {
  @points_in_band() > 0 and point / @points_in_band() == band
}

// Tiles are 8 by 8, unless the roof is so thin that they'd be half empty.
pub fn Tiling.new(width: Size, height: Size) -> Tiling {
  claim result.width == width and result.height == height

  shift = if height < 8 { 6 - bits_to_choose(height) } else { min(bits_to_choose(width), 3) }
  bands = if width == 0 { 0 } else { height.ceil_div(64 >> shift) }
  Tiling { width, height, tiles_across: width.ceil_div(1 << shift), bands, shift }
}

pub fn Tiling.tiles(self) -> Size { @tiles_across * @bands }

// Returns the number of points in a band. The last band may have fewer.
pub fn Tiling.band_size(self) -> Size { @width * (64 >> @shift) }

// Returns the lanes of each of a tile's rows.
pub fn Tiling.rows(self) -> List<u64> {
  List.filled_by(64 >> @shift, row => first_bits(1 << @shift) << (row << @shift))
}

// Returns a point's tile and lane.
pub fn Tiling.locate(self, point: Size) -> (Size, Size) {
  claim result == (@tile_of(point), @lane_of(point))

  (x, y) = (point % @width, point / @width)
  (tile_width, tile_height) = (1 << @shift, 64 >> @shift)
  (y / tile_height * @tiles_across + x / tile_width, y % tile_height * tile_width + x % tile_width)
}

pub inline fn Tiling.frame(self, tile: Size) -> Frame {
  claim @is_frame(tile, result) by { frame_has_its_points(self, tile, result) }

  (tile_width, tile_height) = (1 << @shift, 64 >> @shift)
  (x, y) = (tile % @tiles_across * tile_width, tile / @tiles_across * tile_height)
  Frame {
    first_point: y * @width + x,
    roof_width: @width,
    shift: @shift,
    width: min(tile_width, @width - x),
    height: min(tile_height, @height - y),
  }
}

// Returns the number of a lane's point, counting row by row over the whole roof.
pub inline fn Frame.point(self, lane: Size) -> Size {
  claim result == @point_of(lane)

  @first_point + (lane >> @shift) * @roof_width + (lane & ((1 << @shift) - 1))
}

// Has a bit set for each lane that's on the roof.
pub inline fn Frame.lanes(self) -> u64 {
  var lanes = u64(0)
  for row in 0..@height { lanes |= first_bits(@width) << (row << @shift) }
  lanes
}

// Visits each row that's on the roof, with its first lane, its first point and its size.
pub inline fn Frame.each_row(self, visit: fn(Size, Size, Size)) {
  for row in 0..@height {
    visit(row << @shift, @first_point + row * @roof_width, @width)
  }
}

// Visits each lane that's on the roof, with its point.
pub inline fn Frame.each_point(self, visit: fn(Int, Size)) {
  for lane in 0..64 {
    if @is_on_roof(lane) { visit(lane, @point(lane)) }
  }
}

inline fn Frame.is_on_roof(self, lane: Size) -> Bool {
  require lane < 64
  claim result == @has_lane(lane)

  lane >> @shift < @height and lane & ((1 << @shift) - 1) < @width
}
