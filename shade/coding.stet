// Works out the final shared masks and each point's corrections, and then makes a roof of them.

import parallel
import ./bits { each_lane, positions_where }
import ./clustering { Clustering }
import ./fitting { Fitting }
import ./gathering { Gatherer, Part }
import ./job { Job }
import ./offers { Offers }
import ./packed_numbers { Number, PackedNumbers }
import ./roof { Coding, Roof }
import ./sheet { Sheet }
import ./sun { SunTable }

// Work on every core is divided into runs of this many points.
const run_of_points = 4096

// Every point's rounded mask. It has no shape or table yet.
pub type Draft { clusters: List<CodedCluster>, seats: List<Seat> }

// A point's cluster, and its lane among that cluster's members.
data Seat { cluster: u32, lane: u32 }

// Lane k's corrections are flips[starts[k]..starts[k + 1]].
data CodedCluster { mask: List<u64>, starts: List<Size>, flips: PackedNumbers }
data LaneFlips { starts: List<Size>, flips: List<Number> }

pub fn Draft.new(job: Job, clustering: Clustering) -> Draft {
  tiling = job.masks.tiling
  offers = Offers.of_own_clusters(tiling, clustering)
  clusters = job.map_groups(clustering.count(), (cluster, edit gatherer) => {
    code_cluster(job, offers.parts_of(cluster), edit gatherer)
  })

  var seats = List.filled(clustering.choices.size, Seat { cluster: 0, lane: 0 })
  band_size = tiling.band_size()
  parallel.each_index(tiling.bands, band => {
    edit band_seats = seats.chunk_up_to(band, band_size)
    for offer in offers.by_band[band] {
      frame = tiling.frame(offer.part.tile)
      var seat = Seat { cluster: u32(offer.cluster), lane: u32(offer.first_lane) }
      each_lane(offer.part.lanes, lane => {
        band_seats[frame.point(lane) - band * band_size] = seat
        seat.lane += 1
      })
    }
  })

  Draft { clusters, seats }
}

// Returns a draft whose points have the masks of this one's at some places.
pub fn Draft.rearranged(take self, places: [Size]) -> Draft {
  seats = parallel.filled_by(places.size, point => @seats[places[point]])
  Draft { clusters: take @clusters, seats }
}

pub fn Draft.to_roof(self, width: Size, height: Size, sun: SunTable) -> Roof {
  claim result.width == width and result.height == height and result.sun == sun
  claim result.has_no_marks() and result.has_no_index()

  // The clusters that have no points left are dropped.
  var shared = List<u64>(), numbers = List<Number>(), count = 0
  shared.reserve_exact(@clusters.sum(cluster => cluster.mask.size))
  for cluster in @clusters {
    numbers.push(count)
    count += Int(not cluster.mask.is_empty())
    shared.extend(cluster.mask)
  }

  points = @seats.size
  var choices = List<Number>.filled(points, 0), starts = List<Number>.filled(points + 1, 0)
  edit counts = starts[1..]
  parallel.each_index(points.ceil_div(run_of_points), run => {
    edit run_choices = choices.chunk_up_to(run, run_of_points)
    edit run_counts = counts.chunk_up_to(run, run_of_points)
    for i, seat in @seats.chunk_up_to(run, run_of_points) {
      lane_starts = @clusters[seat.cluster].starts[..]
      run_choices[i] = numbers[seat.cluster]
      run_counts[i] = lane_starts[seat.lane + 1] - lane_starts[seat.lane]
    }
  })

  var total = 0
  for edit start in starts {
    total += start
    start = total
  }

  Roof.assemble(width, height, sun, Coding { shared, choices, starts }, (point, k) => {
    seat = @seats[point]
    cluster = @clusters[seat.cluster]
    cluster.flips.at(cluster.starts[seat.lane] + k)
  }) catch _ {
    panic("flips are found in rising order")
  }
}

simd fn code_cluster(job: Job, parts: [Part], edit gatherer: Gatherer) -> CodedCluster {
  if parts.is_empty() {
    return CodedCluster { mask: [], starts: [], flips: PackedNumbers.new([]) }
  }

  fitting = Fitting.new(job, parts, edit gatherer)
  mask = fitting.fit().mask
  var pieces = fitting.map_flips(mask, (sheet, columns) => list_by_lane(sheet, columns))
  var all = pieces.remove(0)
  for piece in pieces {
    for start in piece.starts[1..] { all.starts.push(all.flips.size + start) }
    all.flips.extend(piece.flips)
  }

  CodedCluster { mask, starts: take all.starts, flips: PackedNumbers.new(all.flips) }
}

// Takes flips that are laid out like a sheet's columns.
simd fn list_by_lane(sheet: Sheet, columns: [u64]) -> LaneFlips {
  // Each lane's start is kept one place on, where it moves up to the next lane's as it's filled.
  var starts = List<Size>.filled(sheet.points.size + 1, 0), total = 0
  for lane, count in sheet.count_by_lane(columns) {
    starts[lane + 1] = total
    total += count
  }

  var flips = List<Number>.filled(total, 0)
  for word in 0..sheet.words() {
    word_columns = columns.chunk(word, sheet.directions.size)
    edit ends = starts[word * 64 + 1..]
    for i in positions_where(word_columns.size, i => word_columns[i] != 0) {
      each_lane(word_columns[i], lane => {
        flips[ends[lane]] = sheet.directions[i]
        ends[lane] += 1
      })
    }
  }

  LaneFlips { starts, flips }
}
