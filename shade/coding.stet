// Works out the final shared masks and each point's corrections, and puts those in the roof's
// order.

import ./bits { each_lane, has_bit, positions_where }
import ./gathering { Gatherer, Part }
import ./offers { Offers }
import ./packed_numbers { Number }
import ./refining { Clustering }
import ./representative { Job }
import ./roof { Coding }

// Lane k's corrections are flips[starts[k]..starts[k + 1]].
data CodedCluster { mask: List<u64> = [], starts: List<Size> = [], flips: List<Number> = [] }

pub fn code_points(job: Job, clustering: Clustering) -> Coding {
  tiling = job.masks.tiling
  offers = Offers.new(tiling, clustering.choices, clustering.count, with_neighbors: false)
  clusters = job.map_clusters(clustering.count, (cluster, edit gatherer) => {
    code_cluster(job, offers.parts_of(cluster), edit gatherer)
  })

  // The clusters that have no points left are dropped.
  var coding = Coding {}, numbers = List<Number>(), count = 0
  for cluster in clusters {
    numbers.push(count)
    count += Int(not cluster.mask.is_empty())
    coding.shared.extend(cluster.mask)
  }

  var lanes = List<Size>.filled(clustering.choices.size, 0)
  for offer in offers.by_band.flatten() {
    frame = tiling.frame(offer.part.tile)
    var next = offer.first_lane
    each_lane(offer.part.lanes, lane => {
      lanes[frame.point(lane)] = next
      next += 1
    })
  }

  for point, choice in clustering.choices {
    cluster = clusters[choice]
    coding.choices.push(numbers[choice])
    coding.flips.extend(
      cluster.flips[cluster.starts[lanes[point]]..cluster.starts[lanes[point] + 1]]
    )
    coding.starts.push(coding.flips.size)
  }

  coding
}

simd fn code_cluster(job: Job, parts: [Part], edit gatherer: Gatherer) -> CodedCluster {
  if parts.is_empty() { return CodedCluster {} }
  tally = job.tally(parts, edit gatherer)
  mask = job.shared_mask(tally, job.represent(tally))
  columns = job.rounder.flips(tally, tally.directions.map(direction => has_bit(mask, direction)))

  // Each lane's start is kept one place on, where it moves up to the next lane's as it's filled.
  var starts = List<Size>.filled(tally.points.size + 1, 0), total = 0
  for lane, count in tally.count_by_lane(columns) {
    starts[lane + 1] = total
    total += count
  }

  var flips = List<Number>.filled(total, 0)
  for word in 0..tally.words() {
    word_columns = columns.chunk(word, tally.directions.size)
    edit ends = starts[word * 64 + 1..]
    for i in positions_where(word_columns.size, i => word_columns[i] != 0) {
      each_lane(word_columns[i], lane => {
        flips[ends[lane]] = tally.directions[i]
        ends[lane] += 1
      })
    }
  }

  CodedCluster { mask, starts, flips }
}
