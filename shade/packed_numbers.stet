// A list of numbers that each take only as many bits as the largest of them needs.

import cursor/low_bits { number_at }
import ./bit_string { BitString, BitWriter, FieldWidth, field, fields }

pub type Number = Int where 0 <= it < 1 << 56

pub type PackedNumbers {
  pub readonly size: Size,
  width: FieldWidth,

  // The numbers, lowest bit first, and then eight spare bytes for the last number's load.
  bytes: List<u8>,
} where bytes.size >= size * width / 8 + 8

PackedNumbers is Equal

pub spec fn PackedNumbers.number(self, index: Int) -> Int { field(@bytes, @width, index) }

pub spec fn PackedNumbers.numbers(self, first: Int, end: Int) -> [Int] {
  fields(@bytes, @width, first, end)
}

pub spec fn PackedNumbers.has_bits(self, bytes: [u8], width: Int) -> Bool {
  @bytes == bytes and @width == width
}

pub simd fn PackedNumbers.new(numbers: [Number]) -> PackedNumbers {
  claim result.size == numbers.size
  claim every i, number in numbers { result.number(i) == number }

  width = width_of(numbers)
  var writer = BitWriter.new(numbers.size * width)
  for done, number in numbers {
    invariant writer.is_sound() and writer.size() == done * width
    invariant every i in 0..done { field(writer.written(), width, i) == numbers[i] }

    spec before = writer.written()
    writer.put(u64(number), width)
    proof bit_string.field_is_added(before, writer.written(), done, width)
  }

  spec written = writer.written()
  bits = writer.finish()
  proof bit_string.fields_are_copied(bits.bytes, 0, written, numbers.size, width)
  PackedNumbers.of_bits(bits, numbers.size, width)
}

inline fn width_of(numbers: [Number]) -> FieldWidth {
  claim every number in numbers { u64(number) >> result == 0 }

  var all_bits = 0
  for done, number in numbers {
    invariant every i in 0..done { numbers[i] & ~all_bits == 0 }

    all_bits |= number
  }

  u64(all_bits).bit_width()
}

pub fn PackedNumbers.of_bits(take bits: BitString, size: Size, width: FieldWidth) -> PackedNumbers {
  require bits.size == size * width
  claim result.size == size
  claim result.has_bits(bits.bytes, width)

  PackedNumbers { size, width, bytes: take bits.bytes }
}

pub inline fn PackedNumbers.at(self, index: Size) -> Number {
  require index < @size
  claim result == @number(index)
  claim never panics

  @starting_at(index * @width)
}

// Visits each index in first..end and its number, with less work for each than `at` takes.
pub inline fn PackedNumbers.each_in(self, first: Size, end: Size, visit: fn(Int, Number)) {
  require first <= end <= @size

  var first_bit = first * @width
  for index in first..end {
    invariant first_bit == index * @width

    prove first_bit <= @size * @width
    number = @starting_at(first_bit)
    prove number == @number(index) by { unfold field(@bytes, @width, index) }
    visit(index, number)
    first_bit = first_bit +% @width
  }
}

inline fn PackedNumbers.starting_at(self, first_bit: Int) -> Number {
  claim result == number_at(@bytes, first_bit, @width)

  word = @bytes.load_le64(first_bit >> 3) >> (first_bit & 7)
  proof low_bits.shifted_load_matches(@bytes, first_bit)
  proof low_bits.field_is_number(word, @bytes, first_bit, 0, @width)
  Int(word & ((u64(1) << @width) - 1))
}

pub fn PackedNumbers.memory_size(self) -> Size { @bytes.size }
