// The packer is only fast if the points of a tile are alike, as neighbors are. So if a roof's
// points aren't listed in order of place, it packs them in the order of their masks instead.

import parallel
import ./bits { words_for }
import ./block { Block }
import ./census { count_open }
import ./gathering { all_parts }
import ./sky_masks { SkyMasks }

// Surveys on their grids measure from 5 to 13. At this much, packing them as they're listed takes
// about as long as sorting them first.
const max_scatter = 20

// Work on every core is divided into runs of this many rows.
const run_of_rows = 4096

// A tile is this many points on a side, unless the roof is thin.
const tile_side = 8

// Sorted masks are laid out one tile wide, so that each tile has 64 in a row.
const sorted_width = tile_side

// A roof's masks in their own order, and the place that each of its points has there. The last mask
// is repeated to fill its row.
pub data Sorted { masks: SkyMasks, places: List<Size> }

// Returns the masks in their own order, if that makes their tiles more alike. A roof with very
// detailed shadows looks scattered, but is best left as it is.
pub fn sorted_if_scattered(masks: SkyMasks) -> Sorted? {
  if not looks_scattered(masks) { return none }
  sorted = Sorted.new(masks)
  if count_columns(sorted.masks) < count_columns(masks) { sorted } else { none }
}

// A shadow that's all in one place varies only in the tiles along its edge, and each of those holds
// about a tile's side of the edge. The edge's length goes with the square root of the points that
// the shadow covers, or of the rest if those are fewer. So this compares the length that the tiles
// show with the sum of those roots, whatever the roof's size.
fn looks_scattered(masks: SkyMasks) -> Bool {
  points = masks.points()
  edges = count_open(masks, all_parts(masks.tiling)).sum(open => (open * (points - open)).isqrt())
  tile_side * count_columns(masks) * points.isqrt() > max_scatter * edges
}

fn count_columns(masks: SkyMasks) -> Int { masks.tiles.sum(tile => tile.columns.size) }

fn Sorted.new(masks: SkyMasks) -> Sorted {
  (tiling, points) = (masks.tiling, masks.points())
  rows = Rows.new(masks)
  var entries = parallel.filled_by(points, point => {
    (tile, lane) = tiling.locate(point)
    Entry { row: tile * 64 + lane, rank: 0, word: 0 }
  })

  rows.sort(edit entries, 0)
  var places = List<Size>.filled(points, 0)
  for place, entry in entries {
    places[tiling.frame(entry.row / 64).point(entry.row % 64)] = place
  }

  height = points.ceil_div(sorted_width)
  sorted = SkyMasks.filled_by(sorted_width, height, masks.directions, (place, edit mask) => {
    mask.copy_from(rows.at(entries[min(place, points - 1)].row))
  })

  Sorted { masks: sorted, places }
}

// Every lane's mask, tile by tile.
type Rows { words: Size, items: List<u64> }

fn Rows.new(masks: SkyMasks) -> Rows {
  words = words_for(masks.directions)
  var items = List.filled(masks.tiles.size * 64 * words, u64(0))
  parallel.each_index(masks.tiles.size, number => {
    edit tile_items = items.chunk(number, 64 * words)
    var blocks = List<Block>.filled(words.ceil_div(8), [[0; 8]; 64])
    masks.tiles[number].unpack(edit blocks)
    for lane in 0..64 {
      for i, edit word in tile_items.chunk(lane, words) { word = blocks[i / 8][lane][i % 8] }
    }
  })

  Rows { words, items }
}

inline fn Rows.at(self, row: Size) -> [u64] { @items.chunk(row, @words) }

// A row, and the first word in which it differs from a pivot. The rank is that word's position if
// it's less than the pivot's, and counts back from twice the number of words if it's greater. So
// rows are in order if their ranks and words are, but for those that tie in both.
data Entry { row: Size, rank: Size, word: u64 }

// Sorts rows that are the same before the word `from`, and keeps equal ones in their order. Most
// masks are much like many others, so this is faster than comparing them in pairs.
// allow(may-not-terminate): each call starts at a later word.
fn Rows.sort(self, edit entries: [Entry], from: Size) {
  if entries.size < 2 { return }
  pivot = @at(entries[entries.size / 2].row)
  entries.parallel_chunks(run_of_rows, (_, edit run) => {
    for edit entry in run { entry = @ranked(entry.row, pivot, from) }
  })

  parallel.sort_with(edit entries, (a, b) => (a.rank, a.word) < (b.rank, b.word))
  var bounds: List<Int> = [0]
  for ties in entries.chunks_by(entry => (entry.rank, entry.word)) {
    bounds.push(bounds[bounds.size - 1] + ties.size)
  }

  parallel.parts(edit entries, bounds, (_, edit ties) => {
    position = min(ties[0].rank, 2 * @words - ties[0].rank)
    if position < @words { @sort(edit ties, position + 1) }
  })
}

inline fn Rows.ranked(self, row: Size, pivot: [u64], from: Size) -> Entry {
  mask = @at(row)
  for i in from..mask.size {
    if mask[i] != pivot[i] {
      return Entry { row, rank: if mask[i] < pivot[i] { i } else { 2 * @words - i }, word: mask[i] }
    }
  }

  Entry { row, rank: @words, word: 0 }
}
