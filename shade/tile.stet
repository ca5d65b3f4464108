// The masks of a tile's 64 points. Neighbors see nearly the same sky, so only the few directions in
// which they differ are kept for each point. Those are kept as columns, with a bit for each lane,
// so that one instruction can work on a direction for many points.

import cpu/simd512
import ./bits { each_bit, first_bits, words_for }
import ./block { Block, transpose }
import ./sun { MonthlyLight, SunTable, months }

pub data Tile {
  // A mask of the directions that are open at every point, and one of those open at only some.
  open: List<u64>,
  varying: List<u64>,

  // For each varying direction in rising order, its lowest 16 bits and the lanes at which it's
  // open.
  low_bits: List<u16>,
  columns: List<u64>,
}

// This many words of a mask have directions that differ only in their lowest 16 bits.
const page_size = 1024

// Visits each varying direction, after the position of its column.
pub inline fn Tile.each_varying(self, visit: fn(Size, Size)) {
  var first = 0
  for word in 0..@varying.size by page_size {
    end = if word + page_size >= @varying.size {
      @low_bits.size
    } else {
      first + @varying[word..word + page_size].sum(bits => bits.count_ones())
    }

    for i in first..end { visit(i, word * 64 + Int(@low_bits[i])) }
    first = end
  }
}

// Reads the 64 masks of `mask_size` bytes that begin at `starts`. They're loaded 64 bytes at a
// time, so there have to be that many more after the last.
pub simd fn Tile.read(bytes: [u8], starts: [Size; 64], mask_size: Size) -> Tile {
  simd512.enable()
  words = words_for(mask_size * 8)
  var open = List.filled(words, u64(0)), varying = List.filled(words, u64(0))
  for first in 0..words by 8 {
    var all = [u64.max_value(); 8], some_open = [u64(0); 8]
    for start in starts {
      row = load_words(bytes, start + first * 8)
      for k in 0..8 { all[k] &= row[k] }
      for k in 0..8 { some_open[k] |= row[k] }
    }

    for k in 0..min(8, words - first) {
      // A load may run on into the next mask.
      own = first_bits(min(64, (mask_size - (first + k) * 8) * 8))
      open[first + k] = all[k] & own
      varying[first + k] = some_open[k] & ~all[k] & own
    }
  }

  count = varying.sum(word => word.count_ones())
  var low_bits = List.filled(count, u16(0)), columns = List.filled(count, u64(0))
  var block: Block = [[0; 8]; 64], filled = 0
  for first in 0..words by 8 {
    wanted = varying[first..].first_items(8)
    if wanted.all(word => word == 0) { continue }
    for lane, start in starts { block[lane] = load_words(bytes, start + first * 8) }
    transpose(edit block)
    each_bit(
      wanted.size,
      k => wanted[k],
      bit => {
        low_bits[filled] = u16.wrap(first * 64 + bit)
        columns[filled] = block[bit & 63][bit >> 6]
        filled += 1
      },
    )
  }

  Tile { open, varying, low_bits, columns }
}

inline fn load_words(bytes: [u8], at: Size) -> [u64; 8] {
  source = bytes[at..at + 64]
  var words = [u64(0); 8]
  for k in 0..8 { words[k] = source.load_le64(k * 8) }
  words
}

// Whether some lane has a bit set in the padding that follows its last direction.
pub fn Tile.opens_past(self, directions: Size) -> Bool {
  last = @open.size - 1
  (@open[last] | @varying[last]) & ~first_bits(directions - last * 64) != 0
}

pub fn Tile.mask(self, lane: Size) -> List<u64> {
  var mask = copy @open
  @each_varying((i, direction) => {
    mask[direction >> 6] |= ((@columns[i] >> lane) & 1) << (direction & 63)
  })

  mask
}

// Writes every lane's mask, eight words to a block.
pub simd fn Tile.unpack(self, edit blocks: [Block]) {
  require blocks.size == @open.size.ceil_div(8)

  simd512.enable()
  var done = 0
  for number, edit block in blocks {
    var open = [u64(0); 8], count = 0
    for k, word in @open.chunk_up_to(number, 8) { open[k] = word }
    for word in @varying.chunk_up_to(number, 8) { count += word.count_ones() }
    for lane in 0..64 { block[lane] = [0; 8] }
    for i in done..done + count {
      block[@low_bits[i] & 63][(@low_bits[i] >> 6) & 7] = @columns[i]
    }

    done += count
    if count > 0 { transpose(edit block) }
    for lane in 0..64 {
      for k in 0..8 { block[lane][k] |= open[k] }
    }
  }
}

// Gives the sunlight at each lane, by month. `common` is the sunlight through `open`.
//
// No direction is added twice, so this stays within the open sky's sunlight and never wraps.
pub simd fn Tile.lights(
  self,
  sun: SunTable,
  common: MonthlyLight,
  edit lights: [[u32; 64]; months],
) {
  simd512.enable()
  for quarter in 0..4 {
    var sums = [[u32(0); 16]; months]
    for month in 0..months { sums[month] = [common[month]; 16] }
    @each_varying((i, direction) => {
      (light, lanes) = (sun.rows[direction], u16.wrap(@columns[i] >> (quarter * 16)))
      for month in 0..months {
        for k in 0..16 {
          sum = sums[month][k]
          sums[month][k] = if (lanes >> k) & 1 == 1 { sum +% light[month] } else { sum }
        }
      }
    })

    for month in 0..months {
      for k in 0..16 { lights[month][quarter * 16 + k] = sums[month][k] }
    }
  }
}
