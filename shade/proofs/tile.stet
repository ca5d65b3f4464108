// Lemmas about the masks that a tile holds.

part of tile

// A word of the mask that begins at byte `start`.
spec fn word_in(bytes: [u8], start: Int, word: Int) -> u64 {
  opaque
  bit_order.word_at(bytes, 8 * start + 64 * word)
}

proof fn word_has_directions(bytes: [u8], start: Int, word: Int, bit: Int) {
  require 0 <= bit < 64

  about has_bit(word_in(bytes, start, word), bit)
  claim has_bit(word_in(bytes, start, word), bit) == is_open_in(bytes, start, 64 * word + bit)

  bit_order.bit_is_in_word(bytes, 8 * start + 64 * word, bit)
}

spec fn is_between(least: u64, word: u64, most: u64) -> Bool {
  least & ~word == 0 and word & ~most == 0
}

// Whether a word of `open` and one of `varying` are true to the masks.
spec fn is_summary(
  bytes: [u8],
  starts: [Size; 64],
  mask_size: Int,
  word: Int,
  open: u64,
  varying: u64,
) -> Bool {
  opaque
  every lane in 0..64 {
    every bit in 0..min(64, 8 * mask_size - 64 * word) {
      if has_bit(varying, bit) {
        not has_bit(open, bit)
      } else {
        has_bit(open, bit) == has_bit(word_in(bytes, starts[lane], word), bit)
      }
    }
  }
}

proof fn word_is_summary(
  bytes: [u8],
  starts: [Size; 64],
  mask_size: Int,
  word: Int,
  all: u64,
  some_open: u64,
  own: u64,
) {
  require every lane in 0..64 {
    is_between(all, word_in(bytes, starts[lane], word), some_open)
  }

  require every bit in 0..min(64, 8 * mask_size - 64 * word) { has_bit(own, bit) }
  claim is_summary(bytes, starts, mask_size, word, all & own, some_open & ~all & own)
}

spec fn has_lanes(bytes: [u8], starts: [Size; 64], direction: Int, column: u64) -> Bool {
  opaque
  every lane in 0..64 {
    has_bit(column, lane) == is_open_in(bytes, starts[lane], direction)
  }
}

spec fn is_column(
  bytes: [u8],
  starts: [Size; 64],
  direction: Int,
  low_bits: u16,
  column: u64,
) -> Bool {
  opaque
  low_bits == direction % (64 * page_size) and has_lanes(bytes, starts, direction, column)
}

proof fn tile_has_direction(
  tile: Tile,
  bytes: [u8],
  starts: [Size; 64],
  mask_size: Int,
  lane: Int,
  d: Int,
) {
  require 0 <= lane < 64, 0 <= d < 8 * mask_size <= 64 * tile.open.size
  require is_summary(bytes, starts, mask_size, d / 64, tile.open[d / 64], tile.varying[d / 64])
  require every i, column in tile.columns {
    is_column(bytes, starts, nth_set(tile.varying, i), tile.low_bits[i], column)
  }

  claim tile.is_open(lane, d) == is_open_in(bytes, starts[lane], d)

  if is_set(tile.varying, d) { ranks.nth_undoes_rank(tile.varying, d) }
}

proof fn tile_has_masks(tile: Tile, bytes: [u8], starts: [Size; 64], mask_size: Int) {
  require 8 * mask_size <= 64 * tile.open.size
  require every w, word in tile.open {
    is_summary(bytes, starts, mask_size, w, word, tile.varying[w])
  }

  require every i, column in tile.columns {
    is_column(bytes, starts, nth_set(tile.varying, i), tile.low_bits[i], column)
  }

  claim every lane in 0..64 {
    every d in 0..8 * mask_size { tile.is_open(lane, d) == is_open_in(bytes, starts[lane], d) }
  } by {
    tile_has_direction(tile, bytes, starts, mask_size, lane, d)
  }
}

proof fn column_opens_one_direction(tile: Tile, i: Int, lane: Int) {
  require 0 <= i < tile.columns.size

  spec direction = nth_set(tile.varying, i)
  claim 0 <= direction < 64 * tile.open.size and not tile.is_open_by(i, lane, direction)
  claim every d in 0..64 * tile.open.size {
    tile.is_open_by(i + 1, lane, d)
      == if d == direction { has_bit(tile.columns[i], lane) } else { tile.is_open_by(i, lane, d) }
  } by {
    if is_set(tile.varying, d) { ranks.nth_undoes_rank(tile.varying, d) }
  }
}

proof fn column_has_lanes(bytes: [u8], starts: [Size; 64], word: Int, bit: Int, column: u64) {
  require 0 <= bit < 64
  require every lane in 0..64 {
    has_bit(column, lane) == has_bit(word_in(bytes, starts[lane], word), bit)
  }

  claim has_lanes(bytes, starts, 64 * word + bit, column)
}

// No direction is added twice, so the sum stays within the open sky's sunlight and never wraps.
proof fn column_adds_light(tile: Tile, sun: SunTable, i: Int, lane: Int) {
  spec direction = nth_set(tile.varying, i)

  require 0 <= i < tile.columns.size, direction < sun.rows.size <= 64 * tile.open.size

  claim every month in 0..months {
    spec after = tile.light_by(sun, i + 1, lane, month)
    after
        == tile.light_by(sun, i, lane, month)
          + (if has_bit(tile.columns[i], lane) { sun.entry(direction, month) } else { 0 })
      and after <= sun.open_sky[month]
  }

  (before, after) = (tile.mask_by(i, lane, sun.rows.size), tile.mask_by(i + 1, lane, sun.rows.size))
  column_opens_one_direction(tile, i, lane)
  sunlight.flip_changes_light(sun, before, after, direction)
  sunlight.light_is_bounded(sun, after)
}

// A direction's column if it's one of the first `count`, and otherwise 0.
spec fn Tile.column_by(self, count: Int, direction: Int) -> u64 {
  i = rank(@varying, direction)
  if is_set(@varying, direction) and i < min(count, @columns.size) { @columns[i] } else { 0 }
}

spec fn Tile.has_columns(self, number: Int, count: Int, block: Block) -> Bool {
  opaque
  every bit in 0..64 {
    every k in 0..8 {
      block[bit][k] == @column_by(count, 512 * number + 64 * k + bit)
    }
  }
}

proof fn no_columns_are_placed(tile: Tile, number: Int, block: Block) {
  require every lane in 0..64 { block[lane] == [0; 8] }

  spec first = rank(tile.varying, 512 * number)
  claim tile.has_columns(number, first, block)
}

proof fn column_is_placed(
  tile: Tile,
  number: Int,
  i: Int,
  bit: Int,
  word: Int,
  before: Block,
  after: Block,
) {
  require 0 <= i < tile.columns.size,
    0 <= bit < 64,
    0 <= word < 8,
    tile.has_columns(number, i, before)
  require nth_set(tile.varying, i) == 512 * number + 64 * word + bit
  require every b in 0..64 {
    every k in 0..8 {
      after[b][k] == if b == bit and k == word { tile.columns[i] } else { before[b][k] }
    }
  }

  claim tile.has_columns(number, i + 1, after)

  prove every b in 0..64 {
    every k in 0..8 {
      after[b][k] == tile.column_by(i + 1, 512 * number + 64 * k + b)
    }
  } by {
    if is_set(tile.varying, 512 * number + 64 * k + b) {
      ranks.nth_undoes_rank(tile.varying, 512 * number + 64 * k + b)
    }
  }
}

proof fn block_is_unpacked(tile: Tile, number: Int, columns: Block, rows: Block, block: Block) {
  spec end = min(8 * number + 8, tile.open.size)

  require number >= 0, tile.has_columns(number, rank(tile.varying, 64 * end), columns)
  require every lane in 0..64 {
    every k in 0..8 {
      every bit in 0..64 {
        has_bit(rows[lane][k], bit) == has_bit(columns[bit][k], lane)
      }
    }
  }

  require every lane in 0..64 {
    every k in 0..end - 8 * number { block[lane][k] == rows[lane][k] | tile.open[8 * number + k] }
  }

  claim tile.is_unpacked(number, block)

  prove every lane in 0..64 {
    every d in 512 * number..64 * end {
      has_bit(block[lane][(d - 512 * number) / 64], (d - 512 * number) % 64)
        == tile.is_open(lane, d)
    }
  } by {
    (k, bit) = ((d - 512 * number) / 64, (d - 512 * number) % 64)
    ranks.rank_rises(tile.varying, d, 64 * end)
    prove columns[bit][k] == tile.column_by(tile.columns.size, d)
    prove has_bit(block[lane][k], bit) == (has_bit(rows[lane][k], bit) or is_set(tile.open, d))
  }
}
