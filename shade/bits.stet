// Masks as rows of 64-bit words. Direction d is bit d % 64 of word d / 64, and is set if it's open.

import masks

pub spec fn is_set(mask: [u64], direction: Int) -> Bool {
  0 <= direction < 64 * mask.size and (mask[direction / 64] >> (direction % 64)) & 1 == 1
}

// A mask as callers see it, with a Bool for each direction.
pub spec fn as_bools(mask: [u64], directions: Int) -> [Bool] {
  opaque

  claim result.size == max(directions, 0)
  claim every direction in 0..directions { result[direction] == is_set(mask, direction) }

  range_list(0, directions).map(direction => is_set(mask, direction))
}

pub fn words_for(bits: Size) -> Size { (bits + 63) / 64 }

// Returns how many bits it takes to pick one of `count` things.
pub fn bits_to_choose(count: Size) -> Int { u64(max(count - 1, 0)).bit_width() }

// Returns a word that has its lowest `count` bits set.
pub inline fn first_bits(count: Int) -> u64 {
  require 0 <= count <= 64
  claim every k in 0..64 { ((result >> k) & 1 == 1) == (k < count) }

  if count == 64 { u64.max_value() } else { (u64(1) << count) - 1 }
}

pub inline fn has_bit(mask: [u64], direction: Size) -> Bool {
  claim result == is_set(mask, direction)

  (mask[direction / 64] >> (direction % 64)) & 1 == 1
}

pub inline fn flip_bit(edit mask: [u64], direction: Size) {
  claim every i in 0..64 * mask.size {
    is_set(mask, i) == (is_set(old mask, i) != (i == direction))
  }

  mask[direction / 64] ^= u64(1) << (direction % 64)
}

pub inline fn set_bit(edit mask: [u64], direction: Size) {
  claim every i in 0..64 * mask.size { is_set(mask, i) == (is_set(old mask, i) or i == direction) }

  mask[direction / 64] |= u64(1) << (direction % 64)
}

// Visits the set bits of a word in rising order.
pub inline fn each_lane(word: u64, visit: fn(masks.Lane64)) {
  var left = word
  while left != 0 {
    visit(masks.first_set_bit(left))
    left = masks.clear_first_set_bit(left)
  }
}

// Visits the set bits of a mask in rising order. The mask is given a word at a time, so that one
// such as `a & ~b` never has to be stored.
pub inline fn each_bit(words: Size, word_at: fn(Size) -> u64, visit: fn(Size)) {
  for i in 0..words { each_lane(word_at(i), bit => visit(i * 64 + bit)) }
}

// Returns the positions in 0..count that pass a test, with no branch on its answer.
pub inline fn positions_where(count: Size, test: fn(Size) -> Bool) -> List<Size> {
  var positions = List<Size>.filled(count, 0), found = 0
  for i in 0..count {
    positions[found] = i
    found += Int(test(i))
  }

  positions.truncate(found)
  positions
}

// Returns the items at some positions.
pub inline fn items_at<T: Plain>(items: [T], positions: [Size]) -> List<T> {
  if positions.is_empty() { return [] }
  var found = List.filled(positions.size, items[0])
  for k, i in positions { found[k] = items[i] }
  found
}

// Item `column` of row `row`, in a list that has rows of `size`.
pub proof fn divides_into(row: Int, column: Int, size: Int) {
  require row >= 0, 0 <= column < size
  claim (row * size + column) / size == row and (row * size + column) % size == column
}
