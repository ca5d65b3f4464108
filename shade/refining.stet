// Splitting by weighted difference only estimates what a point will cost. This moves each point to
// a neighbor's cluster if it really needs fewer corrections there, and then rebuilds the masks.

import parallel
import ./packed_numbers { Number }
import ./representative { Cluster, Job }
import ./rounding { Corrections }

const chunk_size = 512

pub fn refine(job: Job, clusters: [Cluster]) -> List<Cluster> {
  before = choices_of(job, clusters)
  var choices = copy before
  choices.parallel_chunks(chunk_size, (start, edit chunk) => {
    var corrections = Corrections.new(job.masks.directions)
    for i, edit choice in chunk {
      choice = best_choice(job, clusters, before, start + i, edit corrections)
    }
  })

  var groups = List.filled(clusters.size, List<Size>())
  for point, choice in choices { groups[choice].push(point) }
  groups.retain(members => not members.is_empty())
  parallel.map(groups, members => job.cluster(members))
}

// Returns the position of each point's cluster.
pub fn choices_of(job: Job, clusters: [Cluster]) -> List<Number> {
  var choices = List<Number>.filled(job.masks.points(), 0)
  for choice, cluster in clusters {
    for point in cluster.members { choices[point] = choice }
  }

  choices
}

fn best_choice(
  job: Job,
  clusters: [Cluster],
  choices: [Number],
  point: Size,
  edit corrections: Corrections,
) -> Number {
  (mask, limit, width) = (job.mask(point), job.limits[point], job.masks.width)
  var best = choices[point]
  var fewest = job.rounder.correct(clusters[best].mask, mask, limit, edit corrections)

  // At the end of a row one of these is on the next row, which is as safe to try as any other.
  for neighbor in [point - 1, point + 1, point - width, point + width] {
    choice = choices.get(neighbor) else continue
    if choice == best or choice == choices[point] { continue }
    count = job.rounder.correct(clusters[choice].mask, mask, limit, edit corrections)
    if count < fewest { (best, fewest) = (choice, count) }
  }

  best
}
