// A list of numbers that each take only as many bits as the largest of them needs.

import ./bit_string { BitString, BitWriter, FieldWidth }

pub type Number = Int where 0 <= it < 1 << 56

pub type PackedNumbers {
  pub readonly size: Size,
  width: FieldWidth,

  // The numbers, lowest bit first, and then eight spare bytes for the last number's load.
  bytes: List<u8>,
}

PackedNumbers is Equal

pub simd fn PackedNumbers.new(numbers: [Number]) -> PackedNumbers {
  tested claim result.size == numbers.size
  tested claim every i, number in numbers { result.at(i) == number }

  var all_bits = 0
  for number in numbers { all_bits |= number }
  width = u64(all_bits).bit_width()
  var writer = BitWriter.new(numbers.size * width)
  for number in numbers { writer.put(u64(number), width) }
  PackedNumbers.of_bits(writer.finish(), numbers.size, width)
}

pub fn PackedNumbers.of_bits(take bits: BitString, size: Size, width: FieldWidth) -> PackedNumbers {
  require bits.size == size * width

  PackedNumbers { size, width, bytes: take bits.bytes }
}

pub inline fn PackedNumbers.at(self, index: Size) -> Number {
  require index < @size

  @starting_at(index * @width)
}

// Visits the numbers at first..end, with less work for each than `at` takes.
pub inline fn PackedNumbers.each_in(self, first: Size, end: Size, visit: fn(Number)) {
  require first <= end <= @size

  var first_bit = first * @width
  for _ in first..end {
    visit(@starting_at(first_bit))
    first_bit = first_bit +% @width
  }
}

inline fn PackedNumbers.starting_at(self, first_bit: Int) -> Number {
  word = @bytes.load_le64(first_bit >> 3) >> (first_bit & 7)
  Int(word & ((u64(1) << @width) - 1))
}

pub fn PackedNumbers.memory_size(self) -> Size { @bytes.size }
