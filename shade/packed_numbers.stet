// A list of numbers that each take only as many bits as the largest of them needs.

// At up to 56 bits, a number that starts anywhere in a byte lies within one 64-bit load.
pub type Number = Int where 0 <= it < 1 << 56
type Width = Int where 0 <= it <= 56

pub type PackedNumbers {
  pub readonly size: Size,
  width: Width,

  // The numbers, lowest bit first, and then eight spare bytes for the last number's load.
  bytes: List<u8>,
}

PackedNumbers is Equal

pub fn PackedNumbers.new(numbers: [Number]) -> PackedNumbers {
  tested claim result.size == numbers.size
  tested claim every i, number in numbers { result.at(i) == number }

  width = u64(numbers.max() else 0).bit_width()
  var bytes = List.filled(numbers.size * width / 8 + 8, u8(0))
  var pending = u64(0), pending_bits = 0, offset = 0
  for number in numbers {
    pending |= u64(number) << pending_bits
    pending_bits += width
    bytes.store_le64(offset, pending)
    offset += pending_bits / 8
    pending >>= pending_bits & ~7
    pending_bits %= 8
  }

  PackedNumbers { size: numbers.size, width, bytes }
}

pub inline fn PackedNumbers.at(self, index: Size) -> Number {
  require index < @size

  @starting_at(index * @width)
}

// Visits the numbers at first..end, with less work for each than `at` takes.
pub inline fn PackedNumbers.each_in(self, first: Size, end: Size, visit: fn(Number)) {
  require first <= end <= @size

  var first_bit = first * @width
  for _ in first..end {
    visit(@starting_at(first_bit))
    first_bit = first_bit +% @width
  }
}

inline fn PackedNumbers.starting_at(self, first_bit: Int) -> Number {
  word = @bytes.load_le64(first_bit >> 3) >> (first_bit & 7)
  Int(word & ((u64(1) << @width) - 1))
}

pub fn PackedNumbers.memory_size(self) -> Size { @bytes.size }
