// Splitting by weighted difference only estimates what a point will cost. This moves each point to
// a neighbor's cluster if it really needs fewer corrections there.

import parallel
import ./bits { each_lane }
import ./clustering { Clustering }
import ./fitting { Fitting }
import ./gathering { size_of }
import ./job { Job }
import ./offers { Offer, Offers, sides }

// Takes the clusters' shared masks too. There are two rounds, since on the sample roof further ones
// save only about 1% more. Points have moved by the second, so that one fits its masks afresh.
pub fn refine(job: Job, found: Clustering, masks: [List<u64>]) -> Clustering {
  once = move_points(job, found, (cluster, _) => masks[cluster])
  move_points(job, once, (_, fitting) => fitting.fit().mask)
}

fn move_points(
  job: Job,
  before: Clustering,
  mask_of: pure fn(Size, Fitting) -> List<u64>,
) -> Clustering {
  tiling = job.masks.tiling
  offers = Offers.with_neighbors(tiling, before)

  // A settled cluster stays so if no other point is offered it.
  is_settled = List.filled_by(before.count(), cluster => {
    before.is_settled[cluster] and offers.parts_of(cluster) == offers.members_of(cluster)
  })

  // For each cluster, how many corrections each of the points that are offered it would need there.
  costs = job.map_groups(before.count(), (cluster, edit gatherer) => {
    offered = offers.parts_of(cluster)
    if is_settled[cluster] or offered.is_empty() { return List.filled(size_of(offered), 0) }
    members = offers.members_of(cluster)
    fitting = Fitting.with_others(job, members, offered, edit gatherer)
    mask = mask_of(cluster, fitting)
    fitting.map_flips(mask, (sheet, flips) => sheet.count_by_lane(flips)).join([])
  })

  var choices = List.filled(before.choices.size, u32(0))
  band_size = tiling.band_size()
  parallel.each_index(tiling.bands, band => {
    edit chosen = choices.chunk_up_to(band, band_size)
    for tile_offers in offers.by_band[band].chunks_by(offer => offer.part.tile) {
      best = best_choices(tile_offers, costs)
      tiling.frame(tile_offers[0].part.tile)
        .each_point((lane, point) => { chosen[point - band * band_size] = best[lane] })
    }
  })

  Clustering { choices, is_settled }
}

// Returns the cheapest cluster for each lane of a tile. A tie goes to the earliest side.
fn best_choices(offers: [Offer], costs: [List<Int>]) -> [u32; 64] {
  var best = [u32(0); 64], lowest = [Int.max_value(); 64]
  for offer in offers {
    offer_costs = costs[offer.cluster][offer.first_lane..]
    var i = 0
    each_lane(offer.part.lanes, lane => {
      var side = 0, seen = u64(0)
      for k in 0..sides - 1 {
        seen |= offer.by_side[k]
        side += Int((~seen >> lane) & 1)
      }

      rank = offer_costs[i] * sides + side
      best[lane] = if rank < lowest[lane] { u32(offer.cluster) } else { best[lane] }
      lowest[lane] = min(lowest[lane], rank)
      i += 1
    })
  }

  best
}
