// Why the tiles and bands cover each point of a roof once.

part of tiling

spec fn Tiling.is_frame_of(self, tile: Int, frame: Frame) -> Bool {
  (wide, high) = (1 << @shift, 64 >> @shift)
  if @tiles_across == 0 or tile < 0 { return false }
  (x, y) = (tile % @tiles_across * wide, tile / @tiles_across * high)
  frame.first_point == y * @width + x
    and frame.roof_width == @width
    and frame.shift == @shift
    and frame.width == min(wide, @width - x)
    and frame.height == min(high, @height - y)
}

proof fn point_is_on_roof(tiling: Tiling, x: Int, y: Int) {
  require 0 <= x < tiling.width, 0 <= y < tiling.height

  spec (point, wide, high) = (y * tiling.width + x, 1 << tiling.shift, 64 >> tiling.shift)
  claim 0 <= point < tiling.width * tiling.height
  claim tiling.tile_of(point) == y / high * tiling.tiles_across + x / wide
  claim tiling.lane_of(point) == y % high * wide + x % wide

  divides_into(y, x, tiling.width)
}

proof fn lane_has_point(tiling: Tiling, tile: Int, frame: Frame, lane: Int) {
  require tiling.is_frame_of(tile, frame), frame.has_lane(lane)

  spec point = frame.point_of(lane)
  claim 0 <= point < tiling.width * tiling.height
  claim tiling.tile_of(point) == tile and tiling.lane_of(point) == lane

  (wide, high) = (1 << tiling.shift, 64 >> tiling.shift)
  (across, down) = (tile % tiling.tiles_across, tile / tiling.tiles_across)
  (column, row) = (lane % wide, lane / wide)
  divides_into(across, column, wide)
  divides_into(down, row, high)
  point_is_on_roof(tiling, across * wide + column, down * high + row)
}

proof fn column_is_in_a_tile(tiling: Tiling, x: Int) {
  require 0 <= x < tiling.width
  claim 0 <= x / (1 << tiling.shift) < tiling.tiles_across
}

proof fn point_has_lane(tiling: Tiling, tile: Int, frame: Frame, point: Int) {
  require tiling.is_frame_of(tile, frame), 0 <= point < tiling.width * tiling.height
  require tiling.tile_of(point) == tile
  claim frame.has_lane(tiling.lane_of(point)) and frame.point_of(tiling.lane_of(point)) == point

  (wide, high) = (1 << tiling.shift, 64 >> tiling.shift)
  (x, y) = (point % tiling.width, point / tiling.width)
  point_is_on_roof(tiling, x, y)
  divides_into(y / high, x / wide, tiling.tiles_across)
  divides_into(y % high, x % wide, wide)
}

proof fn frame_has_its_points(tiling: Tiling, tile: Int, frame: Frame) {
  require tiling.is_frame_of(tile, frame)
  claim tiling.is_frame(tile, frame)

  prove every lane in 0..64 {
    spec point = frame.point_of(lane)
    if frame.has_lane(lane) {
      0 <= point < tiling.width * tiling.height
        and tiling.tile_of(point) == tile
        and tiling.lane_of(point) == lane
    }
  } by {
    if frame.has_lane(lane) { lane_has_point(tiling, tile, frame, lane) }
  }

  prove every point in 0..tiling.width * tiling.height {
    if tiling.tile_of(point) == tile {
      frame.has_lane(tiling.lane_of(point)) and frame.point_of(tiling.lane_of(point)) == point
    }
  } by {
    point_has_lane(tiling, tile, frame, point)
  }
}

// Every point is in a lane of a tile, and its tile is in its band.
pub proof fn point_is_in_a_band(tiling: Tiling, point: Int) {
  require 0 <= point < tiling.width * tiling.height

  spec (size, across) = (tiling.points_in_band(), tiling.tiles_across)
  claim size > 0 and 0 <= point / size < tiling.bands
  claim point / size * across <= tiling.tile_of(point) < point / size * across + across
  claim 0 <= tiling.tile_of(point) < across * tiling.bands and 0 <= tiling.lane_of(point) < 64

  (wide, high) = (1 << tiling.shift, 64 >> tiling.shift)
  (x, y) = (point % tiling.width, point / tiling.width)
  point_is_on_roof(tiling, x, y)
  column_is_in_a_tile(tiling, x)
  prove y / high < tiling.bands
  prove point == y / high * size + y % high * tiling.width + x
}
