// How much sunlight rounding may take from each point.

import ./sun { MonthlyLight, months }

// Hundredths of a percent, so 100 is 1%.
pub type BasisPoints = Int where 0 <= it <= 10_000

// The most that one point may lose in each month: either an amount in the table's unit, or a share
// of the sunlight that the point really gets in that month.
pub type Allowance = fixed(MonthlyLight) | basis_points(BasisPoints)

// Returns the most that may be taken from a point that really gets `light`.
internal fn Allowance.limit(self, light: MonthlyLight) -> MonthlyLight {
  claim every month in 0..months {
    match self {
      :fixed(amounts) => result[month] == amounts[month]
      :basis_points(share) => 0 <= light[month] * share - result[month] * 10_000 < 10_000
    }
  }

  match self {
    :fixed(amounts) => amounts
    :basis_points(share) => {
      var limit = [u32(0); months]
      for month in 0..months { limit[month] = u32(Int(light[month]) * share / 10_000) }
      limit
    }
  }
}
