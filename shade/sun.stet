// The sunlight that comes from each direction of the sky in each month.

part proofs/sun

import masks
import time
import ./bits { as_bools, first_bits, is_set, words_for }

pub const months = 12

// The sunlight at one point in each month, from January on.
pub type MonthlyLight = [u32; months]

// Sunlight that's summed over several points, in each month from January on.
pub type MonthlyTotals = [Int; months]

// The most sunlight that a point can get in a month.
internal const max_light = (1 << 32) - 1

// Whether wrapping arithmetic on Ints could have given `value` for `exact`.
internal spec fn is_wrapped(value: Int, exact: Int) -> Bool { (value - exact) % (1 << 64) == 0 }

// January is 0.
pub type Month = Int where 0 <= it < months

pub type TableError = no_directions | too_bright(Month)

TableError is Shown {
  fn text(self) -> Text {
    match self {
      :no_directions => "the sunlight table has no directions"
      :too_bright(month) =>
        "{time.month_names[month]}'s sunlight adds up to 2^32 or more: use a larger unit"
    }
  }
}

pub type SunTable {
  pub readonly rows: List<MonthlyLight>,

  // The sum of the rows. Since it fits in 32 bits, so does the sunlight through any mask.
  pub readonly open_sky: MonthlyLight,
}
  claim @rows.size > 0
  claim every month in 0..months { @open_sky[month] == @rows.sum(row => row[month]) }

// The sunlight in a month through the directions that a mask has open. Every claim about sunlight
// is in these terms.
pub spec fn SunTable.light(self, mask: [Bool], month: Int) -> Int {
  opaque
  range_list(0, mask.size)
    .sum(direction => if mask[direction] { @entry(direction, month) } else { 0 })
}

pub spec fn SunTable.entry(self, direction: Int, month: Int) -> Int {
  if 0 <= direction < @rows.size and 0 <= month < months { @rows[direction][month] } else { 0 }
}

internal spec fn SunTable.is_light(self, light: MonthlyLight, mask: [Bool]) -> Bool {
  every month in 0..months { light[month] == @light(mask, month) }
}

// Takes a row for each direction.
pub fn SunTable.new(take rows: List<MonthlyLight>) -> SunTable fails TableError {
  claim succeeds
    == (rows.size > 0 and every month in 0..months { rows.sum(row => row[month]) < 1 << 32 })
  claim if succeeds { result.rows == rows }

  if rows.is_empty() { fail :no_directions }
  var open_sky = [u32(0); months]
  for done, row in rows {
    invariant every m in 0..months { open_sky[m] == rows[..done].sum(each => each[m]) }

    for month in 0..months {
      prove rows[..done].sum(each => each[month]) + row[month] <= rows.sum(each => each[month])
      open_sky[month] = open_sky[month].checked_add(row[month]) else fail :too_bright(month)
    }
  }

  SunTable { rows, open_sky }
}

pub fn SunTable.directions(self) -> Size { @rows.size }

// Most of the sky is usually open, so this starts from all of it.
internal fn SunTable.light_through(self, mask: [u64]) -> MonthlyLight {
  require mask.size == words_for(@directions())
  claim @is_light(result, as_bools(mask, @rows.size))

  whole_sky = List.filled_by(mask.size, i => first_bits(min(@directions() - i * 64, 64)))
  proof open_sky_is_light(self, as_bools(whole_sky, @rows.size))
  @light_after(@open_sky, whole_sky, mask)
}

// Returns the sunlight through `after`, given the `light` through a mask that's much like it.
internal simd fn SunTable.light_after(
  self,
  light: MonthlyLight,
  before: [u64],
  after: [u64],
) -> MonthlyLight {
  require before.size == after.size
  proved require @is_light(light, as_bools(before, @rows.size))
  claim @is_light(result, as_bools(after, @rows.size))

  // The mask so far, as `before` is turned into `after` one direction at a time.
  spec var mask = as_bools(before, @rows.size)
  var sum = light
  for i in 0..after.size {
    invariant every d in 0..mask.size {
      mask[d] == if d < 64 * i { is_set(after, d) } else { is_set(before, d) }
    }

    var left = before[i] ^ after[i]
    while left != 0 {
      invariant mask.size == @rows.size and @is_light(sum, mask)
      invariant every k in 0..64 {
        if has_bit(left, k) { is_set(before, 64 * i + k) != is_set(after, 64 * i + k) }
      }

      invariant every d in 0..mask.size {
        mask[d]
          == if d < 64 * i + 64 and not has_bit(left, d - 64 * i) {
            is_set(after, d)
          } else {
            is_set(before, d)
          }
      }

      direction = i * 64 + masks.first_set_bit(left)
      left = masks.clear_first_set_bit(left)
      row = @rows[direction]
      spec flipped = mask.with_item_at(direction, not mask[direction])
      proof flip_changes_light(self, mask, flipped, direction)
      proof light_is_bounded(self, flipped)
      add_to_light(edit sum, row, sign: u32(bits.has_bit(after, direction)) -% 1)
      spec mask = flipped
    }
  }

  sum
}

// Adds if `sign` is 0, and subtracts if it's all ones. A Bool in its place would become a branch
// that can't be predicted.
internal inline fn add_to_light(edit sum: MonthlyLight, light: MonthlyLight, sign: u32) {
  proved require sign == 0 or sign == u32.max_value()
  claim every month in 0..months {
    spec before = (old sum)[month]
    sum[month] == if sign == 0 { before +% light[month] } else { before -% light[month] }
  }

  for month in 0..months { sum[month] = sum[month] +% ((light[month] ^ sign) -% sign) }
}

// The same, for totals.
internal inline fn add_to_totals(edit totals: MonthlyTotals, light: MonthlyLight, sign: Int) {
  proved require sign == 0 or sign == -1
  claim every month in 0..months {
    spec amount = Int(light[month])
    is_wrapped(totals[month], (old totals)[month] + if sign == 0 { amount } else { -amount })
  }

  for month in 0..months {
    totals[month] = totals[month] +% ((Int(light[month]) ^ sign) -% sign)
  }
}
