// Splitting by weighted difference only estimates what a point will cost. This moves each point to
// a neighbor's cluster if it really needs fewer corrections there.

import parallel
import ./bits { each_lane, has_bit }
import ./gathering { Gatherer, Part }
import ./offers { Offer, Offers, sides }
import ./representative { Job }

// A cluster keeps its number even if all its points leave.
pub data Clustering {
  choices: List<u32>,
  count: Size,

  // The directions that each cluster closes, or none if they've still to be worked out.
  closed: List<List<u64>>? = none,
}

pub fn refine(job: Job, before: Clustering) -> Clustering {
  tiling = job.masks.tiling
  offers = Offers.new(tiling, before.choices, before.count, with_neighbors: true)
  costs = job.map_clusters(before.count, (cluster, edit gatherer) => {
    costs_of(job, before, cluster, offers.parts_of(cluster), edit gatherer)
  })

  var choices = List.filled(before.choices.size, u32(0))
  band_size = tiling.band_size()
  parallel.each_index(tiling.bands, band => {
    edit chosen = choices.chunk_up_to(band, band_size)
    for tile_offers in offers.by_band[band].chunks_by(offer => offer.part.tile) {
      best = best_choices(tile_offers, costs)
      tiling.frame(tile_offers[0].part.tile)
        .each_point((lane, point) => { chosen[point - band * band_size] = best[lane] })
    }
  })

  Clustering { choices, count: before.count }
}

// Returns how many corrections each of the parts' points would need in a cluster.
fn costs_of(
  job: Job,
  clustering: Clustering,
  cluster: Size,
  parts: [Part],
  edit gatherer: Gatherer,
) -> List<Int> {
  if parts.is_empty() { return [] }
  tally = gatherer.tally(parts)
  var members = List.filled(tally.words(), u64(0))
  for lane, point in tally.points {
    members[lane >> 6] |= u64(clustering.choices[point] == cluster) << (lane & 63)
  }

  closed = if clustering.closed is some(known) {
    known[cluster]
  } else {
    job.represent(tally.select(members)).closed
  }

  open_counts = tally.open_among(members)
  var is_shared = List.filled(open_counts.size, false)
  for i, direction in tally.directions {
    is_shared[i] = (open_counts[i] > 0) & (not has_bit(closed, direction))
  }

  tally.count_by_lane(job.rounder.flips(tally, is_shared))
}

// Returns the cheapest cluster for each lane of a tile. A tie goes to the earliest side.
fn best_choices(offers: [Offer], costs: [List<Int>]) -> [u32; 64] {
  var best = [u32(0); 64], lowest = [Int.max_value(); 64]
  for offer in offers {
    offer_costs = costs[offer.cluster][offer.first_lane..]
    var i = 0
    each_lane(offer.part.lanes, lane => {
      var side = 0, seen = u64(0)
      for k in 0..sides - 1 {
        seen |= offer.by_side[k]
        side += Int((~seen >> lane) & 1)
      }

      rank = offer_costs[i] * sides + side
      best[lane] = if rank < lowest[lane] { u32(offer.cluster) } else { best[lane] }
      lowest[lane] = min(lowest[lane], rank)
      i += 1
    })
  }

  best
}
