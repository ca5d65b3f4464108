// Lemmas about reading masks from bytes.

part of sky_masks

// Whether a tile has the masks of all the points that belong in it.
spec fn is_tile(tiling: Tiling, number: Int, tile: Tile, mask_size: Int, bytes: [u8]) -> Bool {
  opaque
  every point in 0..tiling.width * tiling.height {
    every d in 0..8 * mask_size {
      if tiling.tile_of(point) == number {
        tile.is_open(tiling.lane_of(point), d) == is_open_in(bytes, point * mask_size, d)
      }
    }
  }
}

spec fn is_copy(to: [u8], start: Int, from: [u8], from_start: Int, size: Int) -> Bool {
  0 <= start <= to.size - size
    and 0 <= from_start <= from.size - size
    and every i in start..start + size { to[i] == from[i - start + from_start] }
}

proof fn last_byte_has_padding(bytes: [u8], start: Int, directions: Int) {
  spec last = (directions + 7) / 8 - 1

  require directions > 0, start >= 0, start + last < bytes.size

  claim is_padded(bytes, start, directions)
    == (Int(bytes[start + last]) >> (directions - 8 * last) == 0)

  (byte, used) = (bytes[start + last], directions - 8 * last)
  prove every k in 0..8 { is_open_in(bytes, start, 8 * last + k) == has_bit(byte, k) }
}

proof fn tile_has_light(masks: SkyMasks, sun: SunTable, point: Int) {
  spec (number, lane) = (masks.tiling.tile_of(point), masks.tiling.lane_of(point))

  require 0 <= number < masks.tiles.size, sun.rows.size == masks.directions

  spec tile = masks.tiles[number]
  claim every month in 0..months {
    tile.light_by(sun, tile.columns.size, lane, month) == sun.light(masks.mask(point), month)
  }

  prove tile.mask_by(tile.columns.size, lane, sun.rows.size) == masks.mask(point)
}
