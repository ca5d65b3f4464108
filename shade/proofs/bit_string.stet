// Lemmas about the bits that a BitWriter stores.

part of bit_string

// One store keeps the bits that were written, and adds a value after them.
proof fn store_appends(
  before: [u8],
  after: [u8],
  at: Int,
  pending: u64,
  count: Int,
  value: u64,
  width: Int,
) {
  require 0 <= count < 8, 0 <= width <= 56, pending >> count == 0, value >> width == 0

  spec word = pending | (value <<% count)
  spec size = count + width

  require after.size == before.size, has_le64(after, at, word)
  require every i in 0..at { after[i] == before[i] }
  require low_bits.word_matches(pending, before, 8 * at, 0, count)

  claim has_same_bits(after, 0, before, 0, 8 * at + count)
  claim number_at(after, 8 * at + count, width) == value
  claim (word >> (size & ~7)) >> (size & 7) == 0
  claim low_bits.word_matches(word >> (size & ~7), after, 8 * (at + (size >> 3)), 0, size & 7)

  low_bits.stored_word_matches(word, after, at)

  low_bits.field_is_number(word, after, 8 * at, count, width)
  prove (word >> count) & low_bits.low_mask(width) == value by bits
}

proof fn same_number_has_same_bits(a: [u8], a_first: Int, b: [u8], b_first: Int, count: Int) {
  require number_at(a, a_first, count) == number_at(b, b_first, count)
  decreases count
  claim has_same_bits(a, a_first, b, b_first, count)

  if count > 0 {
    same_number_has_same_bits(a, a_first + 1, b, b_first + 1, count - 1)
  }
}

// The fields that are copied with their bits keep their values.
pub proof fn fields_are_copied(to: [u8], first: Int, from: [u8], count: Int, width: Int) {
  require width >= 0, has_same_bits(to, first * width, from, 0, count * width)
  claim every i in first..first + count { field(to, width, i) == field(from, width, i - first) }

  prove every i in first..first + count {
    field(to, width, i) == field(from, width, i - first)
  } by {
    low_bits.same_bits_give_same_number(to, i * width, from, (i - first) * width, width)
  }
}

// Writing one more field leaves the others alone.
pub proof fn field_is_added(before: [u8], after: [u8], count: Int, width: Int) {
  require width >= 0, has_same_bits(after, 0, before, 0, count * width)
  claim every i in 0..count { field(after, width, i) == field(before, width, i) }
  claim field(after, width, count) == number_at(after, count * width, width)
}
