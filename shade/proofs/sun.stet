// Lemmas about the sunlight through a mask.

part of sun

internal proof fn flip_changes_light(sun: SunTable, before: [Bool], after: [Bool], direction: Int) {
  require 0 <= direction < before.size, after.size == before.size
  require every d in 0..before.size { d == direction or after[d] == before[d] }
  claim every month in 0..months {
    spec entry = sun.entry(direction, month)
    sun.light(after, month) - (if after[direction] { entry } else { 0 })
      == sun.light(before, month) - (if before[direction] { entry } else { 0 })
  } by {
    sum_differs_at(
      range_list(0, before.size),
      direction,
      d => if 0 <= d < before.size and before[d] { sun.entry(d, month) } else { 0 },
      d => if 0 <= d < before.size and after[d] { sun.entry(d, month) } else { 0 },
    )
  }
}

internal proof fn less_sky_gives_less_light(sun: SunTable, less: [Bool], more: [Bool]) {
  require less.size == more.size, every d, is_open in less { more[d] or not is_open }
  claim every month in 0..months { 0 <= sun.light(less, month) <= sun.light(more, month) }
}

proof fn open_sky_is_light(sun: SunTable, mask: [Bool]) {
  require mask.size == sun.rows.size, every is_open in mask { is_open }
  claim every month in 0..months { sun.open_sky[month] == sun.light(mask, month) }
}

// So the sunlight through any mask fits in 32 bits.
internal proof fn light_is_bounded(sun: SunTable, mask: [Bool]) {
  require mask.size == sun.rows.size
  claim every month in 0..months { 0 <= sun.light(mask, month) <= sun.open_sky[month] }
}
