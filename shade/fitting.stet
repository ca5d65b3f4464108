// Fits a group of any size with a shared mask, and finds the corrections that points need to it.
//
// A small group is tallied whole. Its mask is the tally's representative, and its corrections are
// read from the same tally. A large group's mask comes from a census, and its corrections are found
// a piece at a time, on every core.

import ./bits { each_lane, has_bit, words_for }
import ./census { Census }
import ./gathering { Gatherer, Part, size_of }
import ./job { Job }
import ./representative { fewest_corrections, represent, shared_mask }
import ./sheet { Sheet }
import ./tally { Tally }

// A larger group is never tallied whole, since that would take one core for each of its members
// times each direction that any of them disputes.
const max_whole_size = 4096

// Such a group's corrections are found for this many parts at a time.
const piece_size = 16

// A group's shared mask, and an estimate of how many corrections its members need in all.
pub data Fit { mask: List<u64>, corrections: Size }

pub type Fitting {
  job: read Job,

  // The mask is made for the members, and corrections are found for all the points that are tried.
  members: [Part],
  tried: [Part],
  route: Route,
}

// The tally is of the points that are tried.
type Route = small(Tally) | large

pub fn Fitting.new(job: Job, members: [Part], edit gatherer: Gatherer) -> Fitting {
  Fitting.with_others(job, members, members, edit gatherer)
}

// The points to be tried include the members. Both have one part for a tile, in rising order.
pub fn Fitting.with_others(
  job: Job,
  members: [Part],
  tried: [Part],
  edit gatherer: Gatherer,
) -> Fitting {
  route: Route = if size_of(members) > max_whole_size {
    :large
  } else {
    :small(gatherer.tally(tried))
  }

  Fitting { job, members, tried, route }
}

pub fn Fitting.fit(self) -> Fit {
  match @route {
    :small(tally) if @has_others() => fit_tally(@job, Tally.of_lanes(tally.sheet, @member_lanes()))
    :small(tally) => fit_tally(@job, tally)
    :large => {
      census = Census.new(@job, @members)
      Fit { mask: census.mask, corrections: census.corrections }
    }
  }
}

// Returns the same, unless it needs more corrections than a limit. The members' own tally can often
// show that for much less work.
pub fn Fitting.fit_within(self, limit: Int) -> Fit? {
  if @route is :small(tally) and not @has_others() and fewest_corrections(@job, tally) > limit {
    return none
  }

  fit = @fit()
  if fit.corrections <= limit { fit } else { none }
}

// Does some work for each piece of the points that are tried, in order. It's given their sheet, and
// their corrections to the members' mask, laid out like its columns. A small group is one piece.
pub inline fn Fitting.map_flips<T: Owned>(
  self,
  mask: [u64],
  work: pure fn(Sheet, [u64]) -> T,
) -> List<T> {
  match @route {
    :small(tally) => [work(tally.sheet, flips(@job, tally.sheet, mask))]
    :large => @job.map_groups(@tried.size.ceil_div(piece_size), (piece, edit gatherer) => {
      sheet = gatherer.sheet_against(@tried.chunk_up_to(piece, piece_size), mask)
      work(sheet, flips(@job, sheet, mask))
    })
  }
}

fn Fitting.has_others(self) -> Bool { @tried != @members }

// Returns which lanes the members have, in a sheet of the points that are tried.
fn Fitting.member_lanes(self) -> List<u64> {
  var lanes = List.filled(words_for(size_of(@tried)), u64(0)), next_lane = 0, next_member = 0
  for part in @tried {
    var own = u64(0)
    if @members.get(next_member) is some(member) and member.tile == part.tile {
      own = member.lanes
      next_member += 1
    }

    each_lane(part.lanes, lane => {
      lanes[next_lane >> 6] |= ((own >> lane) & 1) << (next_lane & 63)
      next_lane += 1
    })
  }

  lanes
}

fn fit_tally(job: Job, tally: Tally) -> Fit {
  representative = represent(job, tally)
  Fit { mask: shared_mask(job, tally, representative), corrections: representative.corrections }
}

inline fn flips(job: Job, sheet: Sheet, mask: [u64]) -> List<u64> {
  job.rounder.flips(sheet, sheet.directions.map(direction => has_bit(mask, direction)))
}
