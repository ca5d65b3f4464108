// The sunlight that comes from each direction of the sky in each month.

import ./bits { each_bit, first_bits, has_bit }

pub const months = 12

// The sunlight at one point in each month, from January on.
pub type MonthlyLight = [u32; months]

// Sunlight that's summed over several points, in each month from January on.
pub type MonthlyTotals = [Int; months]

pub type TableError = no_directions | too_bright(Int)

TableError is Shown {
  fn text(self) -> Text {
    match self {
      :no_directions => "the sunlight table has no directions"
      :too_bright(month) => "month {month}'s sunlight adds up to 2^32 or more: use a larger unit"
    }
  }
}

pub type SunTable {
  pub readonly rows: List<MonthlyLight>,

  // The sum of the rows. Since it fits in 32 bits, so does the sunlight through any mask.
  pub readonly open_sky: MonthlyLight,
}

// Takes a row for each direction. A failure counts months from 0.
pub fn SunTable.new(take rows: List<MonthlyLight>) -> SunTable fails TableError {
  if rows.is_empty() { fail :no_directions }
  var open_sky = [u32(0); months]
  for row in rows {
    for month in 0..months {
      open_sky[month] = open_sky[month].checked_add(row[month]) else fail :too_bright(month)
    }
  }

  SunTable { rows, open_sky }
}

pub fn SunTable.directions(self) -> Size { @rows.size }

// Most of the sky is usually open, so this starts from all of it.
internal fn SunTable.light_through(self, mask: [u64]) -> MonthlyLight {
  whole_sky = List.filled_by(mask.size, i => first_bits(min(@directions() - i * 64, 64)))
  @light_after(@open_sky, whole_sky, mask)
}

// Returns the sunlight through `after`, given the `light` through a mask that's much like it. The
// answer fits in 32 bits, so wrapping arithmetic gives it exactly.
internal simd fn SunTable.light_after(
  self,
  light: MonthlyLight,
  before: [u64],
  after: [u64],
) -> MonthlyLight {
  require before.size == after.size

  var sum = light
  each_bit(
    after.size,
    i => before[i] ^ after[i],
    direction => {
      row = @rows[direction]
      sign = u32(has_bit(after, direction)) -% 1
      for month in 0..months { sum[month] = sum[month] +% ((row[month] ^ sign) -% sign) }
    },
  )

  sum
}
