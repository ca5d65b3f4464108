// Builds the mask that a group of points will share.

import ./bits { each_bit, flip_bit, has_bit, words_for }
import ./rounding { Rounder, is_within, spend }
import ./sky_masks { SkyMasks }
import ./sun { MonthlyLight }

// The points that are being packed, and what each of them may lose.
pub data Job { masks: read SkyMasks, limits: List<MonthlyLight>, rounder: Rounder }

// Some points, the mask that they share, and about how many corrections they need in all.
pub data Cluster { members: List<Size>, mask: List<u64>, corrections: Size }

// A direction that's open for only some of a group.
data Dispute { direction: Size, blocked_count: Size }

// Starts from every direction that any member has open, which loses no sunlight. Then it closes
// each disputed direction if that saves corrections. The members that have it blocked no longer
// need one, while those that have it open need one only if they can't spare its sunlight.
pub simd fn Job.cluster(self, members: [Size]) -> Cluster {
  (any_open, disputes) = @disputes(members)
  var mask = any_open, corrections = 0
  var slacks = members.map(point => @limits[point])
  for dispute in disputes {
    light = @rounder.sun.rows[dispute.direction]
    var reopenings = 0
    for i, point in members {
      is_open = has_bit(@masks.mask(point), dispute.direction)
      reopenings += Int(is_open & (not is_within(light, slacks[i])))
    }

    corrections += min(reopenings, dispute.blocked_count)
    if reopenings >= dispute.blocked_count { continue }
    flip_bit(edit mask, dispute.direction)
    for i, point in members {
      if has_bit(@masks.mask(point), dispute.direction) { _ = spend(edit slacks[i], light) }
    }
  }

  Cluster { members, mask, corrections }
}

// Returns the directions that any member has open, and the disputed ones among them. Those that
// save the most corrections for their sunlight come first, so they get the allowance first.
simd fn Job.disputes(self, members: [Size]) -> (List<u64>, List<Dispute>) {
  words = words_for(@masks.directions)
  var any_open = List.filled(words, u64(0)), all_open = List.filled(words, u64.max_value())
  for point in members {
    for i, word in @masks.mask(point) {
      any_open[i] |= word
      all_open[i] &= word
    }
  }

  var disputes = List<Dispute>()
  each_bit(
    words,
    i => any_open[i] & ~all_open[i],
    direction => {
      blocked_count = members.count(point => not has_bit(@masks.mask(point), direction))
      disputes.push(Dispute { direction, blocked_count })
    },
  )

  disputes.sort_by(dispute => {
    open_count = members.size - dispute.blocked_count
    F64(@rounder.burdens[dispute.direction])
      * max(1.0, F64(open_count) / F64(dispute.blocked_count))
  })

  (any_open, disputes)
}
