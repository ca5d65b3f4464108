// Masks as rows of 64-bit words. Direction d is bit d % 64 of word d / 64, and is set if it's open.

import masks

pub fn words_for(directions: Size) -> Size { directions.ceil_div(64) }

pub inline fn has_bit(mask: [u64], direction: Size) -> Bool {
  (mask[direction / 64] >> (direction % 64)) & 1 == 1
}

pub inline fn flip_bit(edit mask: [u64], direction: Size) {
  mask[direction / 64] ^= u64(1) << (direction % 64)
}

// Visits the set bits of a mask in rising order. The mask is given a word at a time, so that one
// such as `a & ~b` never has to be stored.
pub inline fn each_bit(words: Size, word_at: fn(Size) -> u64, visit: fn(Size)) {
  for i in 0..words {
    var word = word_at(i)
    while word != 0 {
      visit(i * 64 + masks.first_set_bit(word))
      word = masks.clear_first_set_bit(word)
    }
  }
}
