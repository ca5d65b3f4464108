// Divides a roof's points into clusters that each share one mask.
//
// A group is split in two by weighted difference, again and again, until its corrections are cheap.
// On the way back up, two halves are joined again if one shared mask makes them smaller than two.
// No point is compared with every cluster, so even masks that have nothing in common take about
// n log n time. Nothing here affects safety, only size.

import parallel
import ./bits { words_for }
import ./difference { Weights }
import ./refining { Clustering }
import ./representative { Cluster, Job }
import ./sun { months }

// Large groups are judged by this many of their members.
const sample_size = 32

// From this depth on, groups are cut in half, so that a run of lopsided splits can't go on.
const max_free_depth = 32

// Smaller groups aren't worth a second thread.
const min_parallel_size = 256

type Search {
  job: read Job,
  weights: Weights,

  // How many corrections take as much memory as one shared mask.
  mask_price: Size,
}

pub fn find_clusters(job: Job) -> Clustering {
  points = List<Size>.filled_by(job.masks.points(), point => point)
  if points.is_empty() { return Clustering { choices: [], count: 0 } }
  mask_bits = words_for(job.masks.directions) * 64 + months * 32
  correction_bits = u64(2 * job.masks.directions - 1).bit_width()
  clusters = Search {
    job,
    weights: Weights.new(job.rounder.burdens),
    mask_price: mask_bits / correction_bits,
  }.clusters(points, 0)

  var choices = List.filled(points.size, u32(0)), closed = List<List<u64>>()
  for cluster in take clusters {
    for point in cluster.members { choices[point] = u32(closed.size) }
    closed.push(take cluster.closed)
  }

  Clustering { choices, count: closed.size, closed }
}

// allow(may-not-terminate): every split shrinks a group, and past max_free_depth it halves it.
fn Search.clusters(self, members: [Size], depth: Int) -> List<Cluster> {
  sample = sample_of(members)
  if members.size == sample.size or @job.cluster(sample).corrections <= @mask_price {
    whole = @job.cluster(members)
    if whole.corrections <= @mask_price { return [whole] }
  }

  (near, far) = @split(members, sample, depth)
  (first, second) = if members.size < min_parallel_size {
    (@clusters(near, depth + 1), @clusters(far, depth + 1))
  } else {
    parallel.both_complete(() => @clusters(near, depth + 1), () => @clusters(far, depth + 1))
  }

  if first.size == 1 and second.size == 1 {
    whole = @job.cluster(members)
    if whole.corrections <= first[0].corrections + second[0].corrections + @mask_price {
      return [whole]
    }
  }

  first + second
}

// Divides two or more members into two groups, neither of them empty.
fn Search.split(self, members: [Size], sample: [Size], depth: Int) -> (List<Size>, List<Size>) {
  var poles = @poles(sample)

  // The members that differ from the rest can be too few to show up in the sample.
  if @weights.difference(poles.0, poles.1) == 0 { poles = @poles(members) }
  (a, b) = poles
  if depth < max_free_depth {
    (near, far) = @divide(members, a, b)
    if not far.is_empty() { return (near, far) }
  }

  ordered = members.sorted_by(point => @leaning(point, a, b))
  (ordered[..members.size / 2], ordered[members.size / 2..])
}

fn Search.divide(self, members: [Size], a: [u64], b: [u64]) -> (List<Size>, List<Size>) {
  var near = List<Size>(), far = List<Size>()
  for point in members {
    if @leaning(point, a, b) <= 0 { near.push(point) } else { far.push(point) }
  }

  (near, far)
}

// Is negative if a point's mask is nearer to a, and positive if it's nearer to b.
fn Search.leaning(self, point: Size, a: [u64], b: [u64]) -> Int {
  mask = @job.mask(point)
  @weights.difference(mask, a) - @weights.difference(mask, b)
}

// Returns two of the points' masks that are far apart.
fn Search.poles(self, points: [Size]) -> (List<u64>, List<u64>) {
  a = @farthest(points, @job.mask(points[0]))
  (a, @farthest(points, a))
}

fn Search.farthest(self, points: [Size], from: [u64]) -> List<u64> {
  point = points.max_by(point => @weights.difference(@job.mask(point), from))
    else panic("a group has members")
  @job.mask(point)
}

fn sample_of(members: [Size]) -> List<Size> {
  count = min(members.size, sample_size)
  List<Size>.filled_by(count, i => members[i * members.size / count])
}
