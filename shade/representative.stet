// Builds the mask that a group of points will share.

import parallel
import ./allowance { Allowance }
import ./bits { each_bit, flip_bit, has_bit, invert, words_for }
import ./rounding { Rounder, is_within, spend }
import ./sky_masks { SkyMasks }
import ./sun { MonthlyLight, SunTable, months }

// The points that are being packed, and what each of them may lose.
pub data Job { masks: read SkyMasks, rows: List<u64>, limits: List<MonthlyLight>, rounder: Rounder }

pub fn Job.new(masks: SkyMasks, sun: SunTable, allowance: Allowance) -> Job {
  var limits = List.filled(masks.points(), [u32(0); months])
  band_size = masks.tiling.band_size()
  parallel.each_index(masks.tiling.bands, band => {
    edit band_limits = limits.chunk_up_to(band, band_size)
    masks.read_lights(sun, band, edit band_limits)
    for edit limit in band_limits { limit = allowance.limit(limit) }
  })

  Job { masks, rows: masks.rows(), limits, rounder: Rounder.new(sun, allowance) }
}

pub inline fn Job.mask(self, point: Size) -> [u64] {
  @rows.chunk(point, words_for(@masks.directions))
}

// Some points, the mask that they share, and about how many corrections they need in all.
pub data Cluster { members: List<Size>, mask: List<u64>, corrections: Size }

// A direction that's open for only some of a group.
data Dispute { direction: Size, blocked_count: Size }

// A group's masks turned on their side, so that one direction can be read for 64 members at once.
type Tally {
  any_open: List<u64>,
  disputes: List<Dispute>,

  // Each direction has a column of this many words. A disputed one's has a bit set for each member
  // that has it open.
  column_size: Size,
  columns: List<u64>,
}

// Starts from every direction that any member has open, which loses no sunlight. Then it closes
// each disputed direction if that saves corrections. The members that have it blocked no longer
// need one, while those that have it open need one only if they can't spare its sunlight.
pub simd fn Job.cluster(self, members: [Size]) -> Cluster {
  require not members.is_empty()

  tally = @tally(members)
  var mask = copy tally.any_open, corrections = 0
  var slacks = members.map(point => @limits[point])
  for dispute in @most_rewarding_first(tally.disputes, members.size) {
    light = @rounder.sun.rows[dispute.direction]
    open_members = tally.columns.chunk(dispute.direction, tally.column_size)
    var reopenings = 0
    for i, word in open_members {
      each_bit(
        1,
        _ => word,
        bit => {
          reopenings += Int(not is_within(light, slacks[i * 64 + bit]))
        },
      )
      if reopenings >= dispute.blocked_count { break }
    }

    corrections += min(reopenings, dispute.blocked_count)
    if reopenings >= dispute.blocked_count { continue }
    flip_bit(edit mask, dispute.direction)
    each_bit(
      open_members.size,
      i => open_members[i],
      member => { _ = spend(edit slacks[member], light) },
    )
  }

  Cluster { members, mask, corrections }
}

// A cluster's masks are much alike, so this visits only the bits that differ from the first mask.
simd fn Job.tally(self, members: [Size]) -> Tally {
  require not members.is_empty()

  first = @mask(members[0])
  column_size = words_for(members.size)
  var columns = List.filled(@masks.directions * column_size, u64(0))
  var disputed = List.filled(first.size, u64(0))
  for member, point in members {
    mask = @mask(point)
    for i, edit word in disputed { word |= mask[i] ^ first[i] }
    each_bit(
      mask.size,
      i => mask[i] ^ first[i],
      direction => {
        flip_bit(edit columns, direction * column_size * 64 + member)
      },
    )
  }

  var disputes = List<Dispute>()
  each_bit(
    disputed.size,
    i => disputed[i],
    direction => {
      edit column = columns.chunk(direction, column_size)
      if has_bit(first, direction) { invert(edit column, members.size) }
      disputes.push(Dispute {
        direction,
        blocked_count: members.size - column.sum(word => word.count_ones()),
      })
    },
  )

  Tally {
    any_open: List.filled_by(first.size, i => first[i] | disputed[i]),
    disputes,
    column_size,
    columns,
  }
}

// Puts first the directions that save the most corrections for their sunlight, so that they get
// the allowance first.
fn Job.most_rewarding_first(self, disputes: [Dispute], group_size: Size) -> List<Dispute> {
  disputes.sorted_by(dispute => {
    open_count = group_size - dispute.blocked_count
    F64(@rounder.burdens[dispute.direction])
      * max(1.0, F64(open_count) / F64(dispute.blocked_count))
  })
}
