// Turns masks into columns of bits, and back.

part proofs/block

// Eight words of each of 64 masks.
pub type Block = [[u64; 8]; 64]

// Eight of a block's rows, which stay in registers.
type Rows = [[u64; 8]; 8]

// Swaps the rows and columns of each of the block's eight squares of 64 by 64 bits.
pub inline fn transpose(edit block: Block) {
  claim every row in 0..64 {
    every k in 0..8 {
      every bit in 0..64 {
        has_bit(block[row][k], bit) == has_bit((old block)[bit][k], row)
      }
    }
  }

  transpose_bytes(edit block)
  transpose_bits(edit block)
}

// Swaps the upper three bits of each bit's row and column.
inline fn transpose_bytes(edit block: Block) {
  claim every row in 0..64 { has_bytes_swapped(block[row], old block, row) }

  for group in 0..8 {
    var rows = [[u64(0); 8]; 8]
    for i in 0..8 { rows[i] = block[i * 8 + group] }
    spec before = rows
    swap_bits(edit rows, 4, 32, 0x0000_0000_FFFF_FFFF)
    spec second = rows
    swap_bits(edit rows, 2, 16, 0x0000_FFFF_0000_FFFF)
    spec third = rows
    swap_bits(edit rows, 1, 8, 0x00FF_00FF_00FF_00FF)
    prove every i in 0..8 { has_bytes_swapped(rows[i], old block, i * 8 + group) } by {
      bytes_are_swapped(old block, group, before, second, third, rows, i)
    }

    for i in 0..8 { block[i * 8 + group] = rows[i] }
  }
}

// Swaps the lower three.
inline fn transpose_bits(edit block: Block) {
  claim every row in 0..64 { has_bits_swapped(block[row], old block, row) }

  for group in 0..8 {
    invariant every row in 0..64 {
      if row / 8 < group {
        has_bits_swapped(block[row], old block, row)
      } else {
        block[row] == (old block)[row]
      }
    }

    var rows = [[u64(0); 8]; 8]
    for i in 0..8 { rows[i] = block[group * 8 + i] }
    spec before = rows
    swap_bits(edit rows, 4, 4, 0x0F0F_0F0F_0F0F_0F0F)
    spec second = rows
    swap_bits(edit rows, 2, 2, 0x3333_3333_3333_3333)
    spec third = rows
    swap_bits(edit rows, 1, 1, 0x5555_5555_5555_5555)
    prove every i in 0..8 { has_bits_swapped(rows[i], old block, group * 8 + i) } by {
      bits_are_swapped(old block, group, before, second, third, rows, i)
    }

    for i in 0..8 { block[group * 8 + i] = rows[i] }
  }
}

// In each pair of rows that are `gap` apart, swaps the first's high bits with the second's low
// ones.
inline fn swap_bits(edit rows: Rows, gap: Int, shift: Int, low: u64) {
  proved require gap == 1 or gap == 2 or gap == 4, 0 <= shift < 64
  claim is_swapped(old rows, rows, gap, shift, low)

  for pair in 0..4 {
    i = pair / gap * gap * 2 + pair % gap
    prove 0 <= i < 8 - gap
      and i & gap == 0
      and (i + gap) & gap != 0
      and i ^ gap == i + gap
      and (i + gap) ^ gap == i

    prove every j in 0..8 { (pair_of(j, gap) == pair) == (j == i or j == i + gap) }

    for k in 0..8 {
      invariant every j in 0..8 {
        every w in 0..8 {
          spec is_done = pair_of(j, gap) < pair or (pair_of(j, gap) == pair and w < k)
          rows[j][w]
            == if is_done { swapped(old rows, j, w, gap, shift, low) } else { (old rows)[j][w] }
        }
      }

      (a, b) = (rows[i][k], rows[i + gap][k])
      rows[i][k] = (a & low) | ((b <<% shift) & ~low)
      rows[i + gap][k] = ((a >> shift) & low) | (b & ~low)
    }
  }
}
