// Divides a roof's points into clusters that each share one mask.
//
// A group is split in two by weighted difference, again and again, until its corrections are cheap.
// On the way back up, two halves are joined again if one shared mask makes them smaller than two.
// No point is compared with every cluster, so even masks that have nothing in common take about
// n log n time. Nothing here affects safety, only size.
//
// A group of over `max_tally_size` is kept as parts of tiles, and is split tile by tile. If its
// sample has no poles, its odd members are peeled off. A smaller one is tallied once, and its
// halves' tallies are selected from that.

import masks
import parallel
import ./bits { bits_to_choose, has_bit, words_for }
import ./census { Census }
import ./difference { Weights }
import ./fitting { Fitting }
import ./gathering { Gatherer, Part, all_parts, parts_of, points_in, size_of }
import ./group { Group, sample_places, sample_size }
import ./job { Job }
import ./representative { Representative, fewest_corrections, represent, shared_mask }
import ./sun { months }
import ./tally { Tally }
import ./tiling { Tiling }

// From this depth on, groups are peeled or cut near the middle, so that a run of lopsided splits
// can't go on.
const max_free_depth = 32

// A larger group doesn't keep a tally while its halves are searched.
const max_tally_size = 512

// Smaller groups aren't worth a second thread.
const min_parallel_size = 256

// Up to this size, a sample's poles are found without giving it a tally of its own.
const max_direct_poles_size = 64

// A cluster keeps its number even if all its points leave.
pub data Clustering {
  // Each point's cluster.
  choices: List<u32>,

  // Whether each cluster is known to need no corrections, so that none of its points would move.
  is_settled: List<Bool>,
}

pub fn Clustering.count(self) -> Size { @is_settled.size }

data Cluster { members: List<Size>, mask: List<u64>, corrections: Size }

type Search { job: read Job, weights: Weights, mask_price: Size }

// Returns how many corrections take as much memory as one shared mask.
fn mask_price(directions: Size) -> Size {
  (words_for(directions) * 64 + months * 32) / bits_to_choose(2 * directions)
}

// Returns the clusters, and each one's shared mask.
pub fn find_clusters(job: Job) -> (Clustering, List<List<u64>>) {
  tiling = job.masks.tiling
  if tiling.tiles() == 0 { return (Clustering { choices: [], is_settled: [] }, []) }
  search = Search {
    job,
    weights: Weights.new(job.rounder.burdens),
    mask_price: mask_price(job.masks.directions),
  }

  var choices = List.filled(job.masks.points(), u32(0)), shared = List<List<u64>>()
  var is_settled = List<Bool>()
  for cluster in take search.in_tiles(all_parts(tiling), 0) {
    for point in cluster.members { choices[point] = u32(shared.size) }
    is_settled.push(cluster.corrections == 0)
    shared.push(take cluster.mask)
  }

  (Clustering { choices, is_settled }, shared)
}

// allow(may-not-terminate): every split shrinks a group.
fn Search.in_tiles(self, parts: [Part], depth: Int) -> List<Cluster> {
  size = size_of(parts)
  if size <= max_tally_size { return @in_tally(Group.new(@gather(parts)), depth) }
  (tiling, tiles) = (@job.masks.tiling, @job.masks.tiles[..])
  sample = Group.new(@gather(parts_of(tiling, points_at(tiling, parts, sample_places(size)))))
  if @is_cheap(sample.tally) and @whole_within(parts, @mask_price) is some(whole) { return [whole] }
  (near, far) = if depth < max_free_depth
      and @weights.poles(sample.tally.sheet, sample.order) is some((a, b)) {
    @weights.divider(sample.tally.sheet, sample.order[a], sample.order[b]).divide(tiles, parts)
  } else {
    census = Census.new(@job, parts)
    if census.corrections == 0 {
      return [Cluster { members: points_in(tiling, parts), mask: census.mask, corrections: 0 }]
    }

    census.peel(tiles, parts)
  }

  (first, second) =
    parallel.both_complete(() => @in_tiles(near, depth + 1), () => @in_tiles(far, depth + 1))
  if @join_limit(first, second) is some(limit) and @whole_within(parts, limit) is some(whole) {
    return [whole]
  }

  first + second
}

// Returns the parts as one cluster, unless that needs more corrections than a limit.
fn Search.whole_within(self, parts: [Part], limit: Int) -> Cluster? {
  var gatherer = Gatherer.new(@job.masks)
  fit = try Fitting.new(@job, parts, edit gatherer).fit_within(limit)
  members = points_in(@job.masks.tiling, parts)
  Cluster { members, mask: take fit.mask, corrections: fit.corrections }
}

fn Search.tallied(self, take tally: Tally, representative: Representative) -> Cluster {
  mask = shared_mask(@job, tally, representative)
  Cluster { members: take tally.sheet.points, mask, corrections: representative.corrections }
}

// allow(may-not-terminate): every split shrinks a group.
fn Search.in_tally(self, take group: Group, depth: Int) -> List<Cluster> {
  fewest = fewest_corrections(@job, group.tally)
  var whole: Representative? = none
  if fewest <= @mask_price {
    representative = represent(@job, group.tally)
    if representative.corrections <= @mask_price and @has_cheap_sample(group) {
      return [@tallied(take group.tally, representative)]
    }

    whole = representative
  }

  (near, far) = @split(group, depth)
  (first, second) = if group.order.size < min_parallel_size {
    (@in_tally(group.select(near), depth + 1), @in_tally(group.select(far), depth + 1))
  } else {
    parallel.both_complete(
      () => @in_tally(group.select(near), depth + 1),
      () => @in_tally(group.select(far), depth + 1),
    )
  }

  if @join_limit(first, second) is some(limit) and fewest <= limit {
    representative = whole else represent(@job, group.tally)
    if representative.corrections <= limit { return [@tallied(take group.tally, representative)] }
  }

  first + second
}

// Returns the lanes of two groups, neither of them empty. Members with the same mask stay together.
fn Search.split(self, group: Group, depth: Int) -> (List<u32>, List<u32>) {
  (a, b) = @poles(group)
  leanings = @weights.leanings(group.tally.sheet, a, b)
  if depth < max_free_depth { return group.divide(lane => leanings[lane] <= 0) }
  half = group.tally.sheet.first_half(leanings)
  group.divide(lane => has_bit(half, lane))
}

// Returns the lanes of two members that are far apart, in a group that needs corrections.
fn Search.poles(self, group: Group) -> (u32, u32) {
  lanes = group.sample()
  found = if group.order.size <= max_direct_poles_size {
    @weights.poles(group.tally.sheet, lanes)
  } else {
    sample = group.select(lanes)
    @weights.poles(sample.tally.sheet, sample.order)
  }

  if found is some((a, b)) { return (lanes[a], lanes[b]) }

  // The members that differ from the rest can be too few to show up in the sample.
  (a, b) = @weights.poles(group.tally.sheet, group.order)
    else panic("members that need corrections differ in their sunlight")
  (group.order[a], group.order[b])
}

// If two halves are one cluster each, returns the most corrections that are worth joining them.
fn Search.join_limit(self, first: [Cluster], second: [Cluster]) -> Int? {
  if first.size > 1 or second.size > 1 { return none }
  first[0].corrections + second[0].corrections + @mask_price
}

fn Search.has_cheap_sample(self, group: Group) -> Bool {
  group.order.size <= sample_size or @is_cheap(group.select(group.sample()).tally)
}

fn Search.is_cheap(self, tally: Tally) -> Bool {
  fewest_corrections(@job, tally) <= @mask_price
    and represent(@job, tally).corrections <= @mask_price
}

fn Search.gather(self, parts: [Part]) -> Tally {
  var gatherer = Gatherer.new(@job.masks)
  gatherer.tally(parts)
}

// Returns the points at some rising places among the parts' points, counting row by row.
simd fn points_at(tiling: Tiling, parts: [Part], places: [Size]) -> List<Size> {
  var points = List<Size>(), passed = 0, start = 0
  while points.size < places.size {
    band_end = (parts[start].tile / tiling.tiles_across + 1) * tiling.tiles_across
    band = parts[start..start + parts[start..].partition_point(part => part.tile < band_end)]
    start += band.size
    for row in tiling.rows() {
      for part in band {
        count = (part.lanes & row).count_ones()
        while points.size < places.size and places[points.size] < passed + count {
          var lanes = part.lanes & row
          for _ in passed..places[points.size] { lanes = masks.clear_first_set_bit(lanes) }
          points.push(tiling.frame(part.tile).point(masks.first_set_bit(lanes)))
        }

        passed += count
      }
    }
  }

  points
}
