// Counts a mask's set bits, for claims about lists that have an item for each. None of this is
// compiled.

import ./bits { is_set }

// How many of the bits below `end` are set.
pub spec fn rank(mask: [u64], end: Int) -> Int {
  decreases end
  claim result >= 0

  if end <= 0 { 0 } else { rank(mask, end - 1) + Int(is_set(mask, end - 1)) }
}

// The set bit that has `number` others below it.
pub spec fn nth_set(mask: [u64], number: Int) -> Int {
  opaque
  last_with_rank(mask, number, 64 * mask.size)
}

spec fn last_with_rank(mask: [u64], number: Int, end: Int) -> Int {
  decreases end
  claim if 0 <= number < rank(mask, end) {
    0 <= result < end and is_set(mask, result) and rank(mask, result) == number
  }

  if end <= 0 or rank(mask, end - 1) <= number {
    end - 1
  } else {
    last_with_rank(mask, number, end - 1)
  }
}

pub proof fn rank_rises(mask: [u64], first: Int, end: Int) {
  require first <= end
  decreases end - first
  claim rank(mask, first) <= rank(mask, end)
  claim if first < end and is_set(mask, first) { rank(mask, first) < rank(mask, end) }

  if first < end { rank_rises(mask, first, end - 1) }
}

pub proof fn rank_is_flat(mask: [u64], first: Int, end: Int) {
  require first <= end, every bit in first..end { not is_set(mask, bit) }
  decreases end - first
  claim rank(mask, first) == rank(mask, end)

  if first < end { rank_is_flat(mask, first, end - 1) }
}

pub proof fn nth_is_between(mask: [u64], number: Int, first: Int, end: Int) {
  require rank(mask, first) <= number < rank(mask, end), end <= 64 * mask.size

  spec bit = nth_set(mask, number)
  claim first <= bit < end and is_set(mask, bit) and rank(mask, bit) == number

  rank_rises(mask, end, 64 * mask.size)
  if bit < first { rank_rises(mask, bit, first) }
}

pub proof fn nth_undoes_rank(mask: [u64], bit: Int) {
  require is_set(mask, bit)
  claim rank(mask, bit) < rank(mask, 64 * mask.size) and nth_set(mask, rank(mask, bit)) == bit

  nth_is_between(mask, rank(mask, bit), bit, bit + 1)
}

proof fn ones_are_counted(mask: [u64], word: Int, bit: Int) {
  require 0 <= word < mask.size, 0 <= bit < 64
  decreases 64 - bit
  claim (mask[word] >> bit).count_ones() == rank(mask, 64 * word + 64) - rank(mask, 64 * word + bit)

  if bit < 63 { ones_are_counted(mask, word, bit + 1) }
}

pub proof fn words_are_counted(mask: [u64], first: Int, end: Int) {
  require 0 <= first <= end <= mask.size
  decreases end
  claim mask[first..end].sum(word => word.count_ones())
    == rank(mask, 64 * end) - rank(mask, 64 * first)

  if first < end {
    words_are_counted(mask, first, end - 1)
    ones_are_counted(mask, end - 1, 0)
  }
}
