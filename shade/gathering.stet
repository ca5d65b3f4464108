// Builds the tally of any points from the tiles that they lie in.

import masks as bit_masks
import cpu/simd512
import ./bits { each_bit, first_bits, set_bits, words_for }
import ./sky_masks { SkyMasks }
import ./squeeze { Squeeze }
import ./tally { Tally }
import ./tiling { Tiling }

// Some of a tile's points.
pub data Part { tile: Size, lanes: u64 }

// Returns the parts that some different points make up, in the order of their tiles.
pub fn parts_of(tiling: Tiling, points: [Size]) -> List<Part> {
  var parts = List<Part>()
  places = points.map(point => tiling.locate(point))
  for (tile, lane) in places.sorted_by(place => place.0) {
    if parts.last()?.tile != tile { parts.push(Part { tile, lanes: 0 }) }
    parts[parts.size - 1].lanes |= u64(1) << lane
  }

  parts
}

// Parts are added a batch at a time, so that a byte has a bit for each.
const batch_size = 8

// Working space that's reused from one tally to the next.
pub type Gatherer {
  masks: read SkyMasks,

  // For each direction, the lanes at which it's open in those tiles of the batch where it varies.
  varying: List<u64>,

  // For each direction, which parts of the batch lie in a tile where it's open at every point.
  open_parts: List<[u8; 64]>,
  squeezed: List<u64>,
}

pub fn Gatherer.new(masks: SkyMasks) -> Gatherer {
  Gatherer {
    masks,
    varying: List.filled(masks.directions, u64(0)),
    open_parts: List.filled(words_for(masks.directions), [u8(0); 64]),
    squeezed: List.filled(masks.directions, u64(0)),
  }
}

// The parts' points get their lanes in the order that they're given.
pub simd fn Gatherer.tally(edit self, parts: [Part]) -> Tally {
  require not parts.is_empty()

  simd512.enable()
  points = @points_in(parts)
  directions = @candidates(parts)
  var columns = List.filled(words_for(points.size) * directions.size, u64(0))

  // The lanes of every combination of the batch's parts.
  var lanes_of = [u64(0); 1 << batch_size]
  var in_batch = 0, next_lane = 0
  for part in parts {
    var left = part.lanes
    while left != 0 {
      // A part that doesn't fit in the rest of a word is cut in two.
      shift = next_lane & 63
      lanes = lowest_set_bits(left, 64 - shift)
      left ^= lanes
      @add_to_batch(Part { tile: part.tile, lanes }, in_batch, shift)
      placed = first_bits(lanes.count_ones()) << shift
      for k in 0..1 << in_batch { lanes_of[(1 << in_batch) + k] = lanes_of[k] | placed }
      in_batch += 1
      word = next_lane >> 6
      next_lane += lanes.count_ones()
      if in_batch == batch_size or next_lane & 63 == 0 or next_lane == points.size {
        @end_batch(directions, lanes_of, edit columns.chunk(word, directions.size))
        in_batch = 0
      }
    }
  }

  all = Tally { points, directions, open_counts: [], columns }
  all.select(all.first_lanes(all.points.size))
}

inline fn Gatherer.points_in(self, parts: [Part]) -> List<Size> {
  var points = List<Size>.filled(parts.sum(part => part.lanes.count_ones()), 0), filled = 0
  for part in parts {
    frame = @masks.tiling.frame(part.tile)
    each_bit(
      1,
      _ => part.lanes,
      lane => {
        points[filled] = frame.point(lane)
        filled += 1
      },
    )
  }

  points
}

// Returns the directions that vary within the parts' tiles, or between them.
inline fn Gatherer.candidates(self, parts: [Part]) -> List<Size> {
  first = @masks.tiles[parts[0].tile].open[..]
  var found = List.filled(first.size, u64(0))
  for part in parts {
    tile = @masks.tiles[part.tile]
    (open, varying) = (tile.open[..first.size], tile.varying[..first.size])
    for i, edit word in found { word |= varying[i] | (open[i] ^ first[i]) }
  }

  set_bits(found)
}

inline fn Gatherer.add_to_batch(edit self, part: Part, position: Int, shift: Int) {
  tile = @masks.tiles[part.tile]
  squeeze = Squeeze.new(part.lanes)
  edit squeezed = @squeezed[..tile.columns.size]
  for i, column in tile.columns { squeezed[i] = squeeze.apply(column) <<% shift }
  edit varying = @varying[..]
  for i, direction in tile.directions { varying[direction] |= squeezed[i] }

  bit = u8(1) << position
  for i, edit bytes in @open_parts {
    word = tile.open[i]
    for k in 0..64 {
      bytes[k] = if (word >> k) & 1 == 1 { bytes[k] | bit } else { bytes[k] }
    }
  }
}

// Adds the batch to a word's columns, and leaves the working space clear.
inline fn Gatherer.end_batch(
  edit self,
  directions: [Size],
  lanes_of: [u64; 1 << batch_size],
  edit columns: [u64],
) {
  require columns.size == directions.size

  edit varying = @varying[..]
  for i, direction in directions {
    columns[i] |= varying[direction] | lanes_of[@open_parts[direction >> 6][direction & 63]]
    varying[direction] = 0
  }

  for edit bytes in @open_parts { bytes = [0; 64] }
}

// Returns a word's lowest `count` set bits, or all of them if it has no more.
inline fn lowest_set_bits(word: u64, count: Int) -> u64 {
  if word.count_ones() <= count { return word }
  var rest = word
  for _ in 0..count { rest = bit_masks.clear_first_set_bit(rest) }
  word ^ rest
}
