// Rounds a point's mask to a shared one, and finds the corrections that keep that safe.

import ./allowance { Allowance }
import ./bits { each_bit, flip_bit, words_for }
import ./sun { MonthlyLight, SunTable, months }

// The burden of a direction that uses up a whole allowance.
pub const full_burden = 1 << 24

pub type Rounder {
  pub readonly sun: read SunTable,

  // For each direction, how much of an unshaded point's allowance it would use in its worst month.
  // This only guides choices. Whether a loss is allowed is always decided from the table itself.
  pub readonly burdens: List<Int>,

  // The directions from the lightest burden to the heaviest, and each one's place in that list.
  lightest_first: List<Size>,
  ranks: List<Size>,
}

// Working space that's reused from one point to the next.
pub type Corrections {
  // The directions in which the decoded mask differs from the shared one.
  pub readonly flips: List<u64>,

  // The directions that would be lost, with each bit at its direction's rank.
  lost_by_rank: List<u64>,
}

pub fn Corrections.new(directions: Size) -> Corrections {
  words = words_for(directions)
  Corrections { flips: List.filled(words, u64(0)), lost_by_rank: List.filled(words, u64(0)) }
}

pub fn Rounder.new(sun: SunTable, allowance: Allowance) -> Rounder {
  limit = allowance.limit(sun.open_sky)
  burdens = sun.rows.map(light => burden(light, limit))
  var lightest_first = List<Size>.filled_by(burdens.size, direction => direction)
  lightest_first.sort_by_int(direction => burdens[direction])
  var ranks = List<Size>.filled(burdens.size, 0)
  for rank, direction in lightest_first { ranks[direction] = rank }
  Rounder { sun, burdens, lightest_first, ranks }
}

fn burden(light: MonthlyLight, limit: MonthlyLight) -> Int {
  var worst = 0
  for month in 0..months {
    // Adding 1 gives a direction a finite burden even when nothing may be lost.
    worst = max(worst, (Int(light[month]) * full_burden).ceil_div(Int(limit[month]) + 1))
  }

  worst
}

// Finds the corrections that a point needs if it uses `shared`, and returns how many there are.
// They block all that `mask` blocks, and reopen enough that the loss is within `limit`.
pub simd fn Rounder.correct(
  self,
  shared: [u64],
  mask: [u64],
  limit: MonthlyLight,
  edit corrections: Corrections,
) -> Size {
  require shared.size == mask.size, corrections.flips.size == mask.size

  var count = 0
  for i, edit word in corrections.flips {
    word = shared[i] & ~mask[i]
    count += word.count_ones()
  }

  lost = @sun.light_through(mask.size, i => mask[i] & ~shared[i])
  if is_within(lost, limit) { return count }

  // Giving up the dimmest directions first leaves only a few bright ones to reopen.
  corrections.lost_by_rank.fill(0)
  each_bit(
    mask.size,
    i => mask[i] & ~shared[i],
    direction => { flip_bit(edit corrections.lost_by_rank, @ranks[direction]) },
  )

  var slack = limit
  each_bit(
    mask.size,
    i => corrections.lost_by_rank[i],
    rank => {
      direction = @lightest_first[rank]
      if not spend(edit slack, @sun.rows[direction]) {
        flip_bit(edit corrections.flips, direction)
        count += 1
      }
    },
  )

  count
}

pub inline fn is_within(light: MonthlyLight, limit: MonthlyLight) -> Bool {
  claim result == every month in 0..months { light[month] <= limit[month] }

  // Twelve lanes don't fill whole vectors, so this compares two runs of eight that overlap.
  var over = u32(0)
  for k in 0..8 {
    over |= if (light[k] > limit[k]) | (light[k + 4] > limit[k + 4]) { u32(1) << k } else { 0 }
  }

  over == 0
}

// Takes `light` out of what's left of an allowance, unless that would overdraw some month.
pub inline fn spend(edit slack: MonthlyLight, light: MonthlyLight) -> Bool {
  claim result == every month in 0..months { light[month] <= (old slack)[month] }
  claim every month in 0..months {
    slack[month] == (old slack)[month] - if result { light[month] } else { 0 }
  }

  if not is_within(light, slack) { return false }
  for month in 0..months { slack[month] = slack[month] -% light[month] }
  true
}
