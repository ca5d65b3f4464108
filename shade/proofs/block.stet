// Where each step of a transposition moves each bit.

part of block

spec fn pair_of(row: Int, gap: Int) -> Int {
  if gap == 1 { row / 2 } else if gap == 2 { row / 4 * 2 + row % 2 } else { row % 4 }
}

spec fn has_bytes_swapped(words: [u64; 8], block: Block, row: Int) -> Bool {
  opaque
  0 <= row < 64 and every k in 0..8 {
    every bit in 0..64 {
      has_bit(words[k], bit) == has_bit(block[bit / 8 * 8 + row % 8][k], row / 8 * 8 + bit % 8)
    }
  }
}

spec fn has_bits_swapped(words: [u64; 8], block: Block, row: Int) -> Bool {
  opaque
  0 <= row < 64 and every k in 0..8 {
    every bit in 0..64 {
      has_bit(words[k], bit) == has_bit(block[row / 8 * 8 + bit % 8][k], bit / 8 * 8 + row % 8)
    }
  }
}

spec fn swapped(rows: Rows, i: Int, k: Int, gap: Int, shift: Int, low: u64) -> u64 {
  require 0 <= i < 8, 0 <= k < 8, gap == 1 or gap == 2 or gap == 4, 0 <= shift < 64

  if i & gap == 0 {
    (rows[i][k] & low) | ((rows[i ^ gap][k] <<% shift) & ~low)
  } else {
    ((rows[i ^ gap][k] >> shift) & low) | (rows[i][k] & ~low)
  }
}

spec fn is_swapped(before: Rows, after: Rows, gap: Int, shift: Int, low: u64) -> Bool {
  require gap == 1 or gap == 2 or gap == 4, 0 <= shift < 64

  every i in 0..8 {
    every k in 0..8 { after[i][k] == swapped(before, i, k, gap, shift, low) }
  }
}

proof fn byte_is_swapped(a: Rows, b: Rows, c: Rows, d: Rows, i: Int, k: Int) {
  require 0 <= i < 8, 0 <= k < 8
  require is_swapped(a, b, 4, 32, 0x0000_0000_FFFF_FFFF),
    is_swapped(b, c, 2, 16, 0x0000_FFFF_0000_FFFF),
    is_swapped(c, d, 1, 8, 0x00FF_00FF_00FF_00FF)
  claim every bit in 0..64 {
    has_bit(d[i][k], bit) == has_bit(a[bit / 8][k], i * 8 + bit % 8)
  } by {
    bit_is_swapped(c, d, 1, 8, 0x00FF_00FF_00FF_00FF, i, k, bit)
    (i2, bit2) = moved(i, bit, 1, 8)
    bit_is_swapped(b, c, 2, 16, 0x0000_FFFF_0000_FFFF, i2, k, bit2)
    (i3, bit3) = moved(i2, bit2, 2, 16)
    bit_is_swapped(a, b, 4, 32, 0x0000_0000_FFFF_FFFF, i3, k, bit3)
    prove moved(i3, bit3, 4, 32) == (bit / 8, i * 8 + bit % 8)
  }
}

proof fn bit_in_byte_is_swapped(a: Rows, b: Rows, c: Rows, d: Rows, i: Int, k: Int) {
  require 0 <= i < 8, 0 <= k < 8
  require is_swapped(a, b, 4, 4, 0x0F0F_0F0F_0F0F_0F0F),
    is_swapped(b, c, 2, 2, 0x3333_3333_3333_3333),
    is_swapped(c, d, 1, 1, 0x5555_5555_5555_5555)
  claim every bit in 0..64 {
    has_bit(d[i][k], bit) == has_bit(a[bit % 8][k], bit / 8 * 8 + i)
  } by {
    bit_is_swapped(c, d, 1, 1, 0x5555_5555_5555_5555, i, k, bit)
    (i2, bit2) = moved(i, bit, 1, 1)
    bit_is_swapped(b, c, 2, 2, 0x3333_3333_3333_3333, i2, k, bit2)
    (i3, bit3) = moved(i2, bit2, 2, 2)
    bit_is_swapped(a, b, 4, 4, 0x0F0F_0F0F_0F0F_0F0F, i3, k, bit3)
    prove moved(i3, bit3, 4, 4) == (bit % 8, bit / 8 * 8 + i)
  }
}

// The row and the place that a swap takes a bit from.
spec fn moved(i: Int, bit: Int, gap: Int, shift: Int) -> (Int, Int) {
  if (i & gap == 0) == (bit & shift == 0) { (i, bit) } else { (i ^ gap, bit ^ shift) }
}

proof fn bit_is_swapped(
  before: Rows,
  after: Rows,
  gap: Int,
  shift: Int,
  low: u64,
  i: Int,
  k: Int,
  bit: Int,
) {
  require 0 <= i < 8, 0 <= k < 8, 0 <= bit < 64, gap == 1 or gap == 2 or gap == 4
  require (shift, low) == (32, 0x0000_0000_FFFF_FFFF)
    or (shift, low) == (16, 0x0000_FFFF_0000_FFFF)
    or (shift, low) == (8, 0x00FF_00FF_00FF_00FF)
    or (shift, low) == (4, 0x0F0F_0F0F_0F0F_0F0F)
    or (shift, low) == (2, 0x3333_3333_3333_3333)
    or (shift, low) == (1, 0x5555_5555_5555_5555)
  require is_swapped(before, after, gap, shift, low)

  spec from = moved(i, bit, gap, shift)
  claim 0 <= from.0 < 8,
    0 <= from.1 < 64,
    has_bit(after[i][k], bit) == has_bit(before[from.0][k], from.1)

  (own, other) = (before[i][k], before[i ^ gap][k])
  prove has_bit((own & low) | ((other <<% shift) & ~low), bit)
    == if bit & shift == 0 { has_bit(own, bit) } else { has_bit(other, bit ^ shift) } by bits
  prove has_bit(((other >> shift) & low) | (own & ~low), bit)
    == if bit & shift == 0 { has_bit(other, bit ^ shift) } else { has_bit(own, bit) } by bits
}

proof fn bytes_are_swapped(block: Block, group: Int, a: Rows, b: Rows, c: Rows, d: Rows, i: Int) {
  require 0 <= i < 8, 0 <= group < 8, every j in 0..8 { a[j] == block[j * 8 + group] }
  require is_swapped(a, b, 4, 32, 0x0000_0000_FFFF_FFFF),
    is_swapped(b, c, 2, 16, 0x0000_FFFF_0000_FFFF),
    is_swapped(c, d, 1, 8, 0x00FF_00FF_00FF_00FF)
  claim has_bytes_swapped(d[i], block, i * 8 + group)

  prove every k in 0..8 {
    every bit in 0..64 {
      has_bit(d[i][k], bit) == has_bit(a[bit / 8][k], i * 8 + bit % 8)
    }
  } by {
    byte_is_swapped(a, b, c, d, i, k)
  }
}

proof fn bits_are_swapped(block: Block, group: Int, a: Rows, b: Rows, c: Rows, d: Rows, i: Int) {
  require 0 <= i < 8, 0 <= group < 8, every j in 0..8 { a[j] == block[group * 8 + j] }
  require is_swapped(a, b, 4, 4, 0x0F0F_0F0F_0F0F_0F0F),
    is_swapped(b, c, 2, 2, 0x3333_3333_3333_3333),
    is_swapped(c, d, 1, 1, 0x5555_5555_5555_5555)
  claim has_bits_swapped(d[i], block, group * 8 + i)

  prove every k in 0..8 {
    every bit in 0..64 {
      has_bit(d[i][k], bit) == has_bit(a[bit % 8][k], bit / 8 * 8 + i)
    }
  } by {
    bit_in_byte_is_swapped(a, b, c, d, i, k)
  }
}
