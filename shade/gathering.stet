// Builds the tally or the sheet of any points from the tiles that they lie in.

import masks as bit_masks
import cpu/simd512
import ./bits { each_lane, first_bits, words_for }
import ./sheet { Sheet }
import ./sky_masks { SkyMasks }
import ./squeeze { Squeeze }
import ./tally { Tally }
import ./tile { Tile }
import ./tiling { Tiling }

// Some of a tile's points.
pub data Part { tile: Size, lanes: u64 }

// Returns the parts that some different points make up, in the order of their tiles.
pub fn parts_of(tiling: Tiling, points: [Size]) -> List<Part> {
  var parts = List<Part>()
  places = points.map(point => tiling.locate(point))
  for (tile, lane) in places.sorted_by(place => place.0) {
    if parts.last()?.tile != tile { parts.push(Part { tile, lanes: 0 }) }
    parts[parts.size - 1].lanes |= u64(1) << lane
  }

  parts
}

pub fn all_parts(tiling: Tiling) -> List<Part> {
  List.filled_by(tiling.tiles(), tile => Part { tile, lanes: tiling.frame(tile).lanes() })
}

pub inline fn size_of(parts: [Part]) -> Size { parts.sum(part => part.lanes.count_ones()) }

pub inline fn points_in(tiling: Tiling, parts: [Part]) -> List<Size> {
  var points = List<Size>.filled(size_of(parts), 0), filled = 0
  for part in parts {
    frame = tiling.frame(part.tile)
    each_lane(part.lanes, lane => {
      points[filled] = frame.point(lane)
      filled += 1
    })
  }

  points
}

// Returns the points whose lanes are picked in their tiles, after the rest.
pub inline fn divide_parts(parts: [Part], picked_in: fn(Size) -> u64) -> (List<Part>, List<Part>) {
  var rest = List<Part>(), picked = List<Part>()
  for part in parts {
    lanes = picked_in(part.tile) & part.lanes
    if lanes != part.lanes {
      rest.push(Part { tile: part.tile, lanes: part.lanes ^ lanes })
    }

    if lanes != 0 { picked.push(Part { tile: part.tile, lanes }) }
  }

  (rest, picked)
}

// Parts are added a batch at a time, so that a byte has a bit for each.
const batch_size = 8

// Working space that's reused from one tally to the next.
pub type Gatherer {
  masks: read SkyMasks,
  batch: Batch,
  directions: List<Size> = [],
  columns: List<u64> = [],
}

// Some parts whose points have lanes in the same word.
type Batch {
  // For each direction, the lanes at which it's open in those of their tiles where it varies.
  varying: List<u64>,

  // For each direction, which of the parts lie in a tile where it's open at every point.
  open_parts: List<[u8; 64]>,

  // The lanes of every combination of the parts.
  lanes_of: [u64; 1 << batch_size] = [0; 1 << batch_size],
  size: Int where 0 <= it <= batch_size = 0,
  squeezed: List<u64> = [],
}

pub fn Gatherer.new(masks: SkyMasks) -> Gatherer {
  words = words_for(masks.directions)
  batch = Batch {
    varying: List.filled(words * 64, u64(0)),
    open_parts: List.filled(words, [u8(0); 64]),
  }

  Gatherer { masks, batch }
}

// The parts' points get their lanes in the order that they're given.
pub simd fn Gatherer.tally(edit self, parts: [Part]) -> Tally {
  require not parts.is_empty()

  simd512.enable()
  points = points_in(@masks.tiling, parts)
  candidates = @candidates(parts)
  if points.size <= 64 and parts.size <= batch_size {
    @in_one_batch(parts, points, candidates)
  } else {
    all = @in_batches(parts, points, candidates)
    Tally.of_lanes(all, all.first_lanes(all.points.size))
  }
}

// Returns a sheet of the parts' points, in the same order. It has a column for every direction in
// which one of them differs from a shared mask, and perhaps for others.
pub simd fn Gatherer.sheet_against(edit self, parts: [Part], mask: [u64]) -> Sheet {
  require not parts.is_empty()

  simd512.enable()
  var candidates = @candidates(parts)
  for i, edit word in candidates { word |= @masks.tiles[parts[0].tile].open[i] ^ mask[i] }
  @in_batches(parts, points_in(@masks.tiling, parts), candidates)
}

// The candidates that aren't disputed are dropped as they're read.
inline fn Gatherer.in_one_batch(
  edit self,
  parts: [Part],
  take points: List<Size>,
  candidates: [u64],
) -> Tally {
  var next_lane = 0
  for part in parts {
    @batch.add(@masks.tiles[part.tile], part.lanes, next_lane)
    next_lane += part.lanes.count_ones()
  }

  most = candidates.sum(word => word.count_ones())
  @directions.grow_to(most, 0)
  @columns.grow_to(most, 0)
  edit found_directions = @directions[..most]
  edit found_columns = @columns[..most]
  all_lanes = first_bits(points.size)
  var count = 0
  @batch.finish(candidates, (direction, column) => {
    (found_directions[count], found_columns[count]) = (direction, column)
    count += Int((column != 0) & (column != all_lanes))
  })

  (directions, columns) = (copy found_directions[..count], copy found_columns[..count])
  var open_counts = List.filled(count, 0)
  for i, column in columns { open_counts[i] = column.count_ones() }
  Tally { sheet: Sheet { points, directions, columns }, open_counts }
}

// Every candidate gets a column, whether or not it's disputed.
inline fn Gatherer.in_batches(
  edit self,
  parts: [Part],
  take points: List<Size>,
  candidates: [u64],
) -> Sheet {
  var directions = List<Size>.filled(candidates.sum(word => word.count_ones()), 0)
  var columns = List.filled(words_for(points.size) * directions.size, u64(0)), next_lane = 0
  for part in parts {
    var left = part.lanes
    while left != 0 {
      // A part that doesn't fit in the rest of a word is cut in two.
      lanes = lowest_set_bits(left, 64 - (next_lane & 63))
      left ^= lanes
      @batch.add(@masks.tiles[part.tile], lanes, next_lane & 63)
      edit word_columns = columns.chunk(next_lane >> 6, directions.size)
      next_lane += lanes.count_ones()
      if @batch.size == batch_size or next_lane & 63 == 0 or next_lane == points.size {
        var i = 0
        @batch.finish(candidates, (direction, column) => {
          directions[i] = direction
          word_columns[i] |= column
          i += 1
        })
      }
    }
  }

  Sheet { points, directions, columns }
}

// Returns a mask of the directions that vary within the parts' tiles, or between them.
inline fn Gatherer.candidates(self, parts: [Part]) -> List<u64> {
  first = @masks.tiles[parts[0].tile].open[..]
  var found = List.filled(first.size, u64(0))
  for part in parts {
    tile = @masks.tiles[part.tile]
    for i in 0..tile.columns.size by 8 { tile.columns.prefetch(i) }
    for i in 0..tile.low_bits.size by 32 { tile.low_bits.prefetch(i) }
    (open, varying) = (tile.open[..first.size], tile.varying[..first.size])
    for i, edit word in found { word |= varying[i] | (open[i] ^ first[i]) }
  }

  found
}

// Gives some of a tile's points the lanes from `first_lane` on.
inline fn Batch.add(edit self, tile: Tile, lanes: u64, first_lane: Int) {
  require 0 <= first_lane < 64

  squeeze = Squeeze.new(lanes)
  @squeezed.grow_to(tile.columns.size, 0)
  edit squeezed = @squeezed[..tile.columns.size]
  for i, column in tile.columns { squeezed[i] = squeeze.apply(column) <<% first_lane }
  edit varying = @varying[..]
  tile.each_varying((i, direction) => { varying[direction] |= squeezed[i] })

  bit = u8(1) << @size
  for i, edit bytes in @open_parts {
    word = tile.open[i]
    for k in 0..64 {
      bytes[k] = if (word >> k) & 1 == 1 { bytes[k] | bit } else { bytes[k] }
    }
  }

  placed = first_bits(lanes.count_ones()) << first_lane
  for k in 0..1 << @size { @lanes_of[(1 << @size) + k] = @lanes_of[k] | placed }
  @size += 1
}

// Visits each candidate with the batch's lanes that have it open, and clears the working space.
inline fn Batch.finish(edit self, candidates: [u64], visit: fn(Size, u64)) {
  for i, word in candidates {
    edit varying = @varying.chunk(i, 64)
    edit open_parts = @open_parts[i]
    each_lane(word, bit => {
      visit(i * 64 + bit, varying[bit] | @lanes_of[open_parts[bit]])
      varying[bit] = 0
    })

    open_parts = [0; 64]
  }

  @size = 0
}

// Returns a word's lowest `count` set bits, or all of them if it has no more.
inline fn lowest_set_bits(word: u64, count: Int) -> u64 {
  if word.count_ones() <= count { return word }
  var rest = word
  for _ in 0..count { rest = bit_masks.clear_first_set_bit(rest) }
  word ^ rest
}
