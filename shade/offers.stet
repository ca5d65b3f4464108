// Which points each cluster is to be tried on, arranged both by tile and by cluster. Work on the
// clusters can then be done in parallel, and so can picking up its results for each band of points.

import masks
import parallel
import cpu/simd512
import ./clustering { Clustering }
import ./gathering { Part }
import ./tiling { Tiling }

// The point itself, and its neighbors to the left, to the right, above and below.
pub const sides = 5

// A cluster that's offered to some of a tile's points.
pub data Offer {
  cluster: Size,
  part: Part,

  // For each side, the lanes that have one of the cluster's members there.
  by_side: [u64; sides],

  // Where this part begins, among the lanes of all the cluster's parts.
  first_lane: Size = 0,
}

pub type Offers {
  pub readonly by_band: List<List<Offer>>,

  // Cluster c's parts are parts[starts[c]..starts[c + 1]].
  starts: List<Size>,
  parts: List<Part>,

  // For each part, the lanes that are in the cluster already.
  members: List<u64>,
}

// Offers each point its own cluster, and those of its neighbors unless its own is settled.
pub fn Offers.with_neighbors(tiling: Tiling, clustering: Clustering) -> Offers {
  Offers.new(tiling, clustering, if clustering.is_settled.has(false) { sides } else { 1 })
}

// Offers each point its own cluster alone, which just groups the points by their clusters.
pub fn Offers.of_own_clusters(tiling: Tiling, clustering: Clustering) -> Offers {
  Offers.new(tiling, clustering, 1)
}

// Looks at only the first `side_count` sides of each point.
fn Offers.new(tiling: Tiling, clustering: Clustering, side_count: Size) -> Offers {
  clusters = clustering.count()
  var by_band = parallel.filled_by(tiling.bands, band => {
    offers_in(tiling, clustering.choices, clustering.is_settled, band, side_count)
  })

  var starts = List<Size>.filled(clusters + 1, 0)
  for offers in by_band {
    for offer in offers { starts[offer.cluster + 1] += 1 }
  }

  for cluster in 0..clusters { starts[cluster + 1] += starts[cluster] }
  var parts = List.filled(starts[clusters], Part { tile: 0, lanes: 0 })
  var members = List.filled(parts.size, u64(0))
  var ends = copy starts, lanes = List<Size>.filled(clusters, 0)
  for edit offers in by_band {
    for edit offer in offers {
      parts[ends[offer.cluster]] = offer.part
      members[ends[offer.cluster]] = offer.by_side[0]
      ends[offer.cluster] += 1
      offer.first_lane = lanes[offer.cluster]
      lanes[offer.cluster] += offer.part.lanes.count_ones()
    }
  }

  Offers { by_band, starts, parts, members }
}

pub fn Offers.parts_of(self, cluster: Size) -> [Part] {
  @parts[@starts[cluster]..@starts[cluster + 1]]
}

pub fn Offers.members_of(self, cluster: Size) -> List<Part> {
  var members = List<Part>()
  for i in @starts[cluster]..@starts[cluster + 1] {
    if @members[i] != 0 {
      members.push(Part { tile: @parts[i].tile, lanes: @members[i] })
    }
  }

  members
}

simd fn offers_in(
  tiling: Tiling,
  choices: [u32],
  is_settled: [Bool],
  band: Size,
  side_count: Size,
) -> List<Offer> {
  simd512.enable()

  // At the end of a row one of these is on the next row, which is as safe to try as any other.
  steps = [0, -1, 1, -tiling.width, tiling.width]
  var offers = List<Offer>(), seen = [[u32(0); 64]; sides]
  for tile in band * tiling.tiles_across..(band + 1) * tiling.tiles_across {
    frame = tiling.frame(tile)
    var left = [u64(0); sides]
    for side in 0..side_count {
      left[side] = frame.lanes()
      frame.each_row((lane, point, size) => {
        read_neighbors(choices, point, steps[side], edit seen[side][lane..lane + size])
      })
    }

    unsettled = masks.bitmask_x64(lane => not is_settled[seen[0][lane]])
    for side in 1..side_count { left[side] &= unsettled }
    for side in 0..side_count {
      while left[side] != 0 {
        cluster = seen[side][masks.first_set_bit(left[side])]
        var by_side = [u64(0); sides], lanes = u64(0)
        for k in 0..sides {
          by_side[k] = left[k] & masks.bitmask_x64(lane => seen[k][lane] == cluster)
          left[k] ^= by_side[k]
          lanes |= by_side[k]
        }

        offers.push(Offer { cluster, part: Part { tile, lanes }, by_side })
      }
    }
  }

  offers
}

// Reads the choices a step away from some points in a row. A point with no neighbor there gets its
// own.
inline fn read_neighbors(choices: [u32], first: Size, step: Int, edit seen: [u32]) {
  if seen.size == 8 and choices.slice(first + step, first + step + 8) is some(eight) {
    for k in 0..8 { seen[k] = eight[k] }
  } else {
    for k, edit choice in seen {
      choice = choices.get(first + k + step) else choices[first + k]
    }
  }
}
