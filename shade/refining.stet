// Splitting by weighted difference only estimates what a point will cost. This moves each point to
// a neighbor's cluster if it really needs fewer corrections there.

import parallel
import ./bits { each_lane }
import ./fitting { Fitting }
import ./gathering { Gatherer, size_of }
import ./job { Job }
import ./offers { Offer, Offers, sides }

// A cluster keeps its number even if all its points leave.
pub data Clustering {
  choices: List<u32>,
  count: Size,

  // Whether each cluster is known to need no corrections, so that none of its points would move.
  is_settled: List<Bool>,

  // Each cluster's shared mask, or none if they've still to be worked out.
  masks: List<List<u64>>? = none,
}

pub fn refine(job: Job, before: Clustering) -> Clustering {
  tiling = job.masks.tiling
  offers = Offers.new(tiling, before.choices, before.is_settled)

  // A settled cluster stays so if no other point is offered it.
  is_settled = List.filled_by(before.count, cluster => {
    before.is_settled[cluster] and offers.parts_of(cluster) == offers.members_of(cluster)
  })

  costs = job.map_groups(before.count, (cluster, edit gatherer) => {
    if is_settled[cluster] { return List.filled(size_of(offers.parts_of(cluster)), 0) }
    costs_of(job, before, cluster, offers, edit gatherer)
  })

  var choices = List.filled(before.choices.size, u32(0))
  band_size = tiling.band_size()
  parallel.each_index(tiling.bands, band => {
    edit chosen = choices.chunk_up_to(band, band_size)
    for tile_offers in offers.by_band[band].chunks_by(offer => offer.part.tile) {
      best = best_choices(tile_offers, costs)
      tiling.frame(tile_offers[0].part.tile)
        .each_point((lane, point) => { chosen[point - band * band_size] = best[lane] })
    }
  })

  Clustering { choices, count: before.count, is_settled }
}

// Returns how many corrections each of the points that are offered a cluster would need in it.
fn costs_of(
  job: Job,
  clustering: Clustering,
  cluster: Size,
  offers: Offers,
  edit gatherer: Gatherer,
) -> List<Int> {
  (parts, members) = (offers.parts_of(cluster), offers.members_of(cluster))
  if parts.is_empty() { return [] }
  fitting = Fitting.with_others(job, members, parts, edit gatherer)
  mask = clustering.masks.map(masks => masks[cluster]) else fitting.fit().mask
  fitting.map_flips(mask, (sheet, flips) => sheet.count_by_lane(flips)).join([])
}

// Returns the cheapest cluster for each lane of a tile. A tie goes to the earliest side.
fn best_choices(offers: [Offer], costs: [List<Int>]) -> [u32; 64] {
  var best = [u32(0); 64], lowest = [Int.max_value(); 64]
  for offer in offers {
    offer_costs = costs[offer.cluster][offer.first_lane..]
    var i = 0
    each_lane(offer.part.lanes, lane => {
      var side = 0, seen = u64(0)
      for k in 0..sides - 1 {
        seen |= offer.by_side[k]
        side += Int((~seen >> lane) & 1)
      }

      rank = offer_costs[i] * sides + side
      best[lane] = if rank < lowest[lane] { u32(offer.cluster) } else { best[lane] }
      lowest[lane] = min(lowest[lane], rank)
      i += 1
    })
  }

  best
}
