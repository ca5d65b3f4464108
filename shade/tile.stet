// The masks of a tile's 64 points. Neighbors see nearly the same sky, so only the few directions in
// which they differ are kept for each point. Those are kept as columns, with a bit for each lane,
// so that one instruction can work on a direction for many points.

part proofs/tile

import masks
import cpu/simd512
import cursor/low_bits as bit_order { bit_at }
import ./bits { as_bools, first_bits, is_set, words_for }
import ./block { Block, transpose }
import ./ranks { nth_set, rank }
import ./sun as sunlight { MonthlyLight, SunTable, months }

pub type Tile {
  // A mask of the directions that are open at every point, and one of those open at only some.
  pub readonly open: List<u64>,
  pub readonly varying: List<u64>,

  // For each varying direction in rising order, its lowest 16 bits and the lanes at which it's
  // open.
  pub readonly low_bits: List<u16>,
  pub readonly columns: List<u64>,
}
  claim @open.size == @varying.size
  claim every i, word in @open { word & @varying[i] == 0 }
  claim @low_bits.size == @columns.size == rank(@varying, 64 * @varying.size)
  claim every i, low in @low_bits { low == nth_set(@varying, i) % (64 * page_size) }

// This many words of a mask have directions that differ only in their lowest 16 bits.
const page_size = 1024

pub spec fn Tile.is_open(self, lane: Int, direction: Int) -> Bool {
  opaque
  @is_open_by(@columns.size, lane, direction)
}

// The same, if only the first `count` columns had been read.
spec fn Tile.is_open_by(self, count: Int, lane: Int, direction: Int) -> Bool {
  i = rank(@varying, direction)
  is_set(@open, direction)
    or (is_set(@varying, direction)
      and i < min(count, @columns.size)
      and has_bit(@columns[i], lane))
}

pub spec fn Tile.mask_by(self, count: Int, lane: Int, directions: Int) -> [Bool] {
  opaque

  claim result.size == max(directions, 0)
  claim every d in 0..directions { result[d] == @is_open_by(count, lane, d) }

  range_list(0, directions).map(direction => @is_open_by(count, lane, direction))
}

pub spec fn Tile.light_by(self, sun: SunTable, count: Int, lane: Int, month: Int) -> Int {
  opaque
  sun.light(@mask_by(count, lane, sun.rows.size), month)
}

// Whether a direction is open in the mask that begins at byte `start`.
pub spec fn is_open_in(bytes: [u8], start: Int, direction: Int) -> Bool {
  opaque
  bit_at(bytes, 8 * start + direction) == 1
}

// A tile with no directions.
pub fn Tile.empty() -> Tile { Tile { open: [], varying: [], low_bits: [], columns: [] } }

// Visits each varying direction, after the position of its column.
pub inline fn Tile.each_varying(self, visit: fn(Int, Size)) {
  var first = 0
  for word in 0..@varying.size by page_size {
    invariant word % page_size == 0 and first == rank(@varying, 64 * min(word, @varying.size))

    spec last_word = min(word + page_size, @varying.size)
    proof ranks.words_are_counted(@varying, word, last_word)
    proof ranks.rank_rises(@varying, 64 * word, 64 * last_word)
    end = if word + page_size >= @varying.size {
      @low_bits.size
    } else {
      first + @varying[word..word + page_size].sum(each => each.count_ones())
    }

    for i in first..end {
      direction = word * 64 + Int(@low_bits[i])
      prove direction == nth_set(@varying, i) by {
        ranks.nth_is_between(@varying, i, 64 * word, 64 * last_word)
        prove @low_bits[i] == nth_set(@varying, i) % (64 * page_size)
      }

      visit(i, direction)
    }

    first = end
  }
}

// Reads the 64 masks of `mask_size` bytes that begin at `starts`. They're loaded 64 bytes at a
// time, so there have to be that many more after the last.
pub simd fn Tile.read(bytes: [u8], starts: [Size; 64], mask_size: Size) -> Tile {
  claim result.open.size == (mask_size + 7) / 8
  claim every lane in 0..64 {
    every d in 0..8 * mask_size {
      result.is_open(lane, d) == is_open_in(bytes, starts[lane], d)
    }
  }

  simd512.enable()
  words = words_for(mask_size * 8)
  var open = List.filled(words, u64(0)), varying = List.filled(words, u64(0))
  for first in 0..words by 8 {
    invariant every w in 0..words { open[w] & varying[w] == 0 }
    invariant every w in 0..min(first, words) {
      is_summary(bytes, starts, mask_size, w, open[w], varying[w])
    }

    (all, some_open) = all_and_any(bytes, starts, first)
    for k in 0..min(8, words - first) {
      invariant every w in 0..words { open[w] & varying[w] == 0 }
      invariant every w in 0..first + k {
        is_summary(bytes, starts, mask_size, w, open[w], varying[w])
      }

      // A load may run on into the next mask.
      own = first_bits(min(64, (mask_size - (first + k) * 8) * 8))
      open[first + k] = all[k] & own
      varying[first + k] = some_open[k] & ~all[k] & own
      proof word_is_summary(bytes, starts, mask_size, first + k, all[k], some_open[k], own)
    }
  }

  count = varying.sum(word => word.count_ones())
  proof ranks.words_are_counted(varying, 0, words)
  var low_bits = List.filled(count, u16(0)), columns = List.filled(count, u64(0))
  var block: Block = [[0; 8]; 64], filled = 0
  for first in 0..words by 8 {
    invariant filled == rank(varying, 64 * min(first, words))

    wanted = varying[first..].first_items(8)
    if wanted.all(word => word == 0) {
      proof ranks.rank_is_flat(varying, 64 * first, 64 * min(first + 8, words))
      continue
    }

    load_columns(bytes, starts, first, edit block)
    for k, word in wanted {
      invariant filled == rank(varying, 64 * (first + k))
      invariant every i in 0..filled {
        i < count and is_column(bytes, starts, nth_set(varying, i), low_bits[i], columns[i])
      }

      spec base = 64 * (first + k)
      spec var next = base
      var left = word
      while left != 0 {
        invariant base <= next <= base + 64 and filled == rank(varying, next)
        invariant every d in base..base + 64 {
          has_bit(left, d - base) == (d >= next and is_set(varying, d))
        }

        bit = masks.first_set_bit(left)
        proof ranks.rank_is_flat(varying, next, base + bit)
        proof ranks.nth_undoes_rank(varying, base + bit)
        left = masks.clear_first_set_bit(left)
        low_bits[filled] = u16.wrap((first + k) * 64 + bit)
        columns[filled] = block[bit][k]
        filled += 1
        spec next = base + bit + 1
      }

      proof ranks.rank_is_flat(varying, next, base + 64)
    }
  }

  prove every i in 0..count { low_bits[i] == nth_set(varying, i) % (64 * page_size) } by {
    unfold is_column(bytes, starts, nth_set(varying, i), low_bits[i], columns[i])
  }

  tile = Tile { open, varying, low_bits, columns }
  proof tile_has_masks(tile, bytes, starts, mask_size)
  tile
}

// Returns the bits that all the masks have in the eight words from `first` on, and those that any
// has.
inline fn all_and_any(bytes: [u8], starts: [Size; 64], first: Size) -> ([u64; 8], [u64; 8]) {
  claim every k in 0..8 {
    every lane in 0..64 {
      is_between(result.0[k], word_in(bytes, starts[lane], first + k), result.1[k])
    }
  }

  var all = [u64.max_value(); 8], some_open = [u64(0); 8]
  for done, start in starts {
    invariant every k in 0..8 {
      every lane in 0..done {
        is_between(all[k], word_in(bytes, starts[lane], first + k), some_open[k])
      }
    }

    row = load_words(bytes, start, first)
    for k in 0..8 { all[k] &= row[k] }
    for k in 0..8 { some_open[k] |= row[k] }
  }

  (all, some_open)
}

// Sets block[bit][k] to the lanes that have that bit set in word `first + k` of their masks.
inline fn load_columns(bytes: [u8], starts: [Size; 64], first: Size, edit block: Block) {
  claim every bit in 0..64 {
    every k in 0..8 {
      has_lanes(bytes, starts, 64 * (first + k) + bit, block[bit][k])
    }
  } by {
    column_has_lanes(bytes, starts, first + k, bit, block[bit][k])
  }

  for lane, start in starts { block[lane] = load_words(bytes, start, first) }

  transpose(edit block)
}

// Returns eight words of the mask that begins at byte `start`, from word `first` on.
inline fn load_words(bytes: [u8], start: Size, first: Size) -> [u64; 8] {
  claim every k in 0..8 { result[k] == word_in(bytes, start, first + k) }

  at = start + first * 8
  source = bytes[at..at + 64]
  var words = [u64(0); 8]
  for k in 0..8 {
    words[k] = source.load_le64(k * 8)
    proof bit_order.load_matches(bytes, at + k * 8)
  }

  words
}

// Whether some lane has a bit set in the padding that follows its last direction.
pub fn Tile.opens_past(self, directions: Size) -> Bool {
  claim if not result {
    every lane in 0..64 {
      every d in directions..64 * @open.size { not @is_open(lane, d) }
    }
  }

  last = @open.size - 1
  (@open[last] | @varying[last]) & ~first_bits(directions - last * 64) != 0
}

pub fn Tile.mask(self, lane: Size) -> List<u64> {
  claim result.size == @open.size
  claim every d in 0..64 * @open.size { is_set(result, d) == @is_open(lane, d) }

  var mask = copy @open, column = 0
  for i, varying in @varying {
    invariant column == rank(@varying, 64 * i)
    invariant every d in 0..64 * i { is_set(mask, d) == @is_open(lane, d) }

    spec var next = 64 * i
    var word = mask[i], left = varying
    while left != 0 {
      invariant 64 * i <= next <= 64 * i + 64 and column == rank(@varying, next)
      invariant every d in 64 * i..64 * i + 64 {
        has_bit(left, d - 64 * i) == (d >= next and is_set(@varying, d))
      }

      invariant every d in 64 * i..64 * i + 64 {
        has_bit(word, d - 64 * i) == if d < next { @is_open(lane, d) } else { is_set(@open, d) }
      }

      bit = masks.first_set_bit(left)
      proof ranks.rank_is_flat(@varying, next, 64 * i + bit)
      left = masks.clear_first_set_bit(left)
      word |= ((@columns[column] >> lane) & 1) << bit
      column += 1
      spec next = 64 * i + bit + 1
    }

    mask[i] = word
  }

  mask
}

// Writes every lane's mask, eight words to a block.
pub simd fn Tile.unpack(self, edit blocks: [Block]) {
  require blocks.size == @open.size.ceil_div(8)
  claim every number, block in blocks { @is_unpacked(number, block) }

  simd512.enable()
  var done = 0
  for number in 0..blocks.size {
    invariant done == rank(@varying, 64 * min(8 * number, @varying.size))

    spec end = min(8 * number + 8, @varying.size)
    count = @varying.chunk_up_to(number, 8).sum(word => word.count_ones())
    proof ranks.words_are_counted(@varying, 8 * number, end)
    edit block = blocks[number]
    @place_columns(proof_only(number), done, count, edit block)
    done += count
    spec columns = block
    if count > 0 { transpose(edit block) }
    spec rows = block
    add_to_lanes(edit block, @open.chunk_up_to(number, 8))
    proof block_is_unpacked(self, number, columns, rows, block)
  }
}

// Whether a block has eight words of every lane's mask.
pub spec fn Tile.is_unpacked(self, number: Int, block: Block) -> Bool {
  opaque
  every lane in 0..64 {
    every d in 512 * number..min(512 * number + 512, 64 * @open.size) {
      has_bit(block[lane][(d - 512 * number) / 64], (d - 512 * number) % 64) == @is_open(lane, d)
    }
  }
}

// Puts the `count` columns from `first` on where their directions belong in a block, and clears the
// rest.
inline fn Tile.place_columns(
  self,
  number: ProofOnly<Int>,
  first: Size,
  count: Size,
  edit block: Block,
) {
  spec end = min(8 * number + 8, @varying.size)

  proved require number >= 0,
    first == rank(@varying, 512 * number),
    first + count == rank(@varying, 64 * end)
  claim @has_columns(number, first + count, block)
  claim if count == 0 {
    every lane in 0..64 { block[lane] == [0; 8] }
  }

  for lane in 0..64 { block[lane] = [0; 8] }
  proof no_columns_are_placed(self, number, block)
  for i in first..first + count {
    spec before = block
    (bit, word) = (Int(@low_bits[i] & 63), Int((@low_bits[i] >> 6) & 7))
    block[bit][word] = @columns[i]
    proof ranks.nth_is_between(@varying, i, 512 * number, 64 * end)
    prove nth_set(@varying, i) == 512 * number + 64 * word + bit
    proof column_is_placed(self, number, i, bit, word, before, block)
  }
}

// Sets the bits of up to eight words in every lane.
inline fn add_to_lanes(edit block: Block, words: [u64]) {
  require words.size <= 8
  claim every lane in 0..64 {
    every k, word in words { block[lane][k] == (old block)[lane][k] | word }
  }

  var row = [u64(0); 8]
  for k, word in words { row[k] = word }
  for lane in 0..64 {
    invariant every i in 0..64 {
      every k in 0..8 {
        block[i][k] == if i < lane { (old block)[i][k] | row[k] } else { (old block)[i][k] }
      }
    }

    for k in 0..8 { block[lane][k] |= row[k] }
  }
}

// Gives the sunlight at each lane, by month. `common` is the sunlight through `open`.
pub simd fn Tile.lights(
  self,
  sun: SunTable,
  common: MonthlyLight,
  edit lights: [[u32; 64]; months],
) {
  proved require sun.is_light(common, as_bools(@open, sun.rows.size)),
    sun.rows.size <= 64 * @open.size
  claim every month in 0..months {
    every lane in 0..64 {
      lights[month][lane] == @light_by(sun, @columns.size, lane, month)
    }
  }

  simd512.enable()
  for quarter in 0..4 {
    invariant every month in 0..months {
      every lane in 0..quarter * 16 {
        lights[month][lane] == @light_by(sun, @columns.size, lane, month)
      }
    }

    var sums = [[u32(0); 16]; months]
    for month in 0..months { sums[month] = [common[month]; 16] }

    @each_varying((i, direction) => {
      invariant every month in 0..months {
        every k in 0..16 { sums[month][k] == @light_by(sun, i, quarter * 16 + k, month) }
      }

      (light, lanes) = (sun.rows[direction], u16.wrap(@columns[i] >> (quarter * 16)))
      spec before = sums
      add_in_lanes(edit sums, light, lanes)
      prove every month in 0..months {
        every k in 0..16 {
          sums[month][k] == @light_by(sun, i + 1, quarter * 16 + k, month)
        }
      } by {
        column_adds_light(self, sun, i, quarter * 16 + k)
        prove before[month][k] == @light_by(sun, i, quarter * 16 + k, month)
      }
    })

    store_quarter(edit lights, quarter, sums)
  }
}

inline fn add_in_lanes(edit sums: [[u32; 16]; months], light: MonthlyLight, lanes: u16) {
  claim every month in 0..months {
    every k in 0..16 {
      spec before = (old sums)[month][k]
      sums[month][k] == if has_bit(lanes, k) { before +% light[month] } else { before }
    }
  }

  for month in 0..months {
    for k in 0..16 {
      sum = sums[month][k]
      sums[month][k] = if (lanes >> k) & 1 == 1 { sum +% light[month] } else { sum }
    }
  }
}

inline fn store_quarter(
  edit lights: [[u32; 64]; months],
  quarter: Size,
  sums: [[u32; 16]; months],
) {
  require quarter < 4
  claim every month in 0..months {
    every lane in 0..quarter * 16 + 16 {
      lights[month][lane]
        == if lane < quarter * 16 {
          (old lights)[month][lane]
        } else {
          sums[month][lane - quarter * 16]
        }
    }
  }

  for month in 0..months {
    for k in 0..16 { lights[month][quarter * 16 + k] = sums[month][k] }
  }
}
