// Works out the final shared masks and each point's corrections, and puts those in the roof's
// order.

import parallel
import ./bits { each_lane, positions_where }
import ./clustering { Clustering }
import ./fitting { Fitting }
import ./gathering { Gatherer, Part }
import ./job { Job }
import ./offers { Offers }
import ./packed_numbers { Number, PackedNumbers }
import ./roof { Coding, Roof }
import ./sheet { Sheet }
import ./sun { SunTable }

// Lane k's corrections are flips[starts[k]..starts[k + 1]].
data CodedCluster { mask: List<u64>, starts: List<Size>, flips: PackedNumbers }
data LaneFlips { starts: List<Size>, flips: List<Number> }

pub fn code_roof(job: Job, clustering: Clustering, sun: SunTable) -> Roof {
  claim result.width == job.masks.width and result.height == job.masks.height and result.sun == sun
  claim result.has_no_marks() and result.has_no_index()

  tiling = job.masks.tiling
  offers = Offers.of_own_clusters(tiling, clustering)
  clusters = job.map_groups(clustering.count(), (cluster, edit gatherer) => {
    code_cluster(job, offers.parts_of(cluster), edit gatherer)
  })

  // The clusters that have no points left are dropped.
  var shared = List<u64>(), numbers = List<Number>(), count = 0
  shared.reserve_exact(clusters.sum(cluster => cluster.mask.size))
  for cluster in clusters {
    numbers.push(count)
    count += Int(not cluster.mask.is_empty())
    shared.extend(cluster.mask)
  }

  // For each point, its cluster's number, its count of flips, and their place among the cluster's.
  (points, band_size) = (clustering.choices.size, tiling.band_size())
  var choices = List<Number>.filled(points, 0), starts = List<Number>.filled(points + 1, 0)
  var places = List<Size>.filled(points, 0)
  edit counts = starts[1..]
  parallel.each_index(tiling.bands, band => {
    edit band_choices = choices.chunk_up_to(band, band_size)
    edit band_counts = counts.chunk_up_to(band, band_size)
    edit band_places = places.chunk_up_to(band, band_size)
    for offer in offers.by_band[band] {
      (frame, lane_starts) = (tiling.frame(offer.part.tile), clusters[offer.cluster].starts[..])
      var next = offer.first_lane
      each_lane(offer.part.lanes, lane => {
        i = frame.point(lane) - band * band_size
        band_choices[i] = numbers[offer.cluster]
        band_counts[i] = lane_starts[next + 1] - lane_starts[next]
        band_places[i] = lane_starts[next]
        next += 1
      })
    }
  })

  var total = 0
  for edit start in starts {
    total += start
    start = total
  }

  coding = Coding { shared, choices, starts }
  Roof.assemble(tiling.width, tiling.height, sun, coding, (point, k) => {
    clusters[clustering.choices[point]].flips.at(places[point] + k)
  }) catch _ {
    panic("flips are found in rising order")
  }
}

simd fn code_cluster(job: Job, parts: [Part], edit gatherer: Gatherer) -> CodedCluster {
  if parts.is_empty() {
    return CodedCluster { mask: [], starts: [], flips: PackedNumbers.new([]) }
  }

  fitting = Fitting.new(job, parts, edit gatherer)
  mask = fitting.fit().mask
  var pieces = fitting.map_flips(mask, (sheet, columns) => list_by_lane(sheet, columns))
  var all = pieces.remove(0)
  for piece in pieces {
    for start in piece.starts[1..] { all.starts.push(all.flips.size + start) }
    all.flips.extend(piece.flips)
  }

  CodedCluster { mask, starts: take all.starts, flips: PackedNumbers.new(all.flips) }
}

// Takes flips that are laid out like a sheet's columns.
simd fn list_by_lane(sheet: Sheet, columns: [u64]) -> LaneFlips {
  // Each lane's start is kept one place on, where it moves up to the next lane's as it's filled.
  var starts = List<Size>.filled(sheet.points.size + 1, 0), total = 0
  for lane, count in sheet.count_by_lane(columns) {
    starts[lane + 1] = total
    total += count
  }

  var flips = List<Number>.filled(total, 0)
  for word in 0..sheet.words() {
    word_columns = columns.chunk(word, sheet.directions.size)
    edit ends = starts[word * 64 + 1..]
    for i in positions_where(word_columns.size, i => word_columns[i] != 0) {
      each_lane(word_columns[i], lane => {
        flips[ends[lane]] = sheet.directions[i]
        ends[lane] += 1
      })
    }
  }

  LaneFlips { starts, flips }
}
