// Bits in bytes, lowest first. Parts of a long string can be written on several cores, and joined.

part proofs/bit_string

import cursor/low_bits { bit_at, number_at }
import ./bits { first_bits }

// At up to 56 bits, a field that starts anywhere in a byte lies within one 64-bit load or store.
pub type FieldWidth = Int where 0 <= it <= 56

pub data BitString {
  size: Size,

  // Eight more than its whole bytes, so that a word can be loaded at any bit. The rest are zeros.
  bytes: List<u8>,
}

pub type BitWriter {
  bytes: List<u8>,

  // The bits that have been written to the byte at `offset`.
  offset: Int = 0,
  pending: u64 = 0,
  pending_size: Int where 0 <= it < 8 = 0,
}

// Whether `a` has from bit `a_first` on the `count` bits that `b` has from `b_first` on.
pub spec fn has_same_bits(a: [u8], a_first: Int, b: [u8], b_first: Int, count: Int) -> Bool {
  every i in a_first..a_first + count { bit_at(a, i) == bit_at(b, i - a_first + b_first) }
}

// Number `index` of a row of numbers that each take `width` bits.
pub spec fn field(bytes: [u8], width: Int, index: Int) -> Int {
  opaque

  claim result >= 0

  number_at(bytes, index * width, width)
}

pub spec fn fields(bytes: [u8], width: Int, first: Int, end: Int) -> [Int] {
  opaque

  claim result.size == max(end - first, 0)
  claim every i in 0..result.size { result[i] == field(bytes, width, first + i) }

  range_list(first, end).map(index => field(bytes, width, index))
}

// How many bits have been written.
pub spec fn BitWriter.size(self) -> Int { 8 * @offset + @pending_size }

pub spec fn BitWriter.written(self) -> [u8] { @bytes }

// This holds until a value is put that doesn't fit its width.
pub spec fn BitWriter.is_sound(self) -> Bool {
  0 <= @offset
    and @pending >> @pending_size == 0
    and low_bits.word_matches(@pending, @bytes, 8 * @offset, 0, @pending_size)
}

// Has room for `capacity` bits.
pub inline fn BitWriter.new(capacity: Size) -> BitWriter {
  claim result.is_sound() and result.size() == 0

  BitWriter { bytes: List.filled(capacity / 8 + 8, u8(0)) }
}

// The value has to fit in `width` bits.
pub inline fn BitWriter.put(edit self, value: u64, width: FieldWidth) {
  spec first = (old self).size()

  claim @size() == first + width
  claim if (old self).is_sound() and value >> width == 0 {
    @is_sound()
      and has_same_bits(@written(), 0, (old self).written(), 0, first)
      and number_at(@written(), first, width) == value
  }

  spec before = self
  word = @pending | (value <<% @pending_size)
  size = @pending_size + width
  @bytes.store_le64(@offset, word)
  proof if before.is_sound() and value >> width == 0 {
    store_appends(before.bytes, @bytes, @offset, @pending, @pending_size, value, width)
  }

  @offset += size >> 3
  @pending = word >> (size & ~7)
  @pending_size = size & 7
}

pub inline fn BitWriter.finish(take self) -> BitString {
  claim result.size == @size()
  claim has_same_bits(result.bytes, 0, @written(), 0, @size())

  var bytes = take @bytes
  bytes.truncate(@offset + 8)
  BitString { size: @offset * 8 + @pending_size, bytes }
}

// Where a part begins, once they're joined.
pub spec fn start_of(parts: [BitString], number: Int) -> Int {
  require 0 <= number <= parts.size
  claim result >= 0

  parts[..number].sum(part => part.size)
}

pub simd fn BitString.joined(parts: [BitString]) -> BitString {
  claim result.size == start_of(parts, parts.size)
  claim every k, part in parts {
    has_same_bits(result.bytes, start_of(parts, k), part.bytes, 0, part.size)
  }

  var writer = BitWriter.new(parts.sum(part => part.size))
  for done, part in parts {
    invariant writer.is_sound() and writer.size() == start_of(parts, done)
    invariant every k in 0..done {
      start_of(parts, k) + parts[k].size <= writer.size()
        and has_same_bits(writer.written(), start_of(parts, k), parts[k].bytes, 0, parts[k].size)
    }

    writer.append(part)
  }

  writer.finish()
}

inline fn BitWriter.append(edit self, part: BitString) {
  spec first = (old self).size()

  proved require @is_sound()
  claim @is_sound() and @size() == first + part.size
  claim has_same_bits(@written(), 0, (old self).written(), 0, first)
  claim has_same_bits(@written(), first, part.bytes, 0, part.size)

  for i in 0..part.size / 56 {
    invariant @is_sound() and @size() == first + 56 * i
    invariant has_same_bits(@written(), first, part.bytes, 0, 56 * i)

    @copy_field(part.bytes, i * 7, 56)
  }

  @copy_field(part.bytes, part.size / 56 * 7, part.size % 56)
}

// Writes the `width` bits that begin with byte `at`.
inline fn BitWriter.copy_field(edit self, bytes: [u8], at: Size, width: FieldWidth) {
  spec first = (old self).size()

  proved require @is_sound()
  claim @is_sound() and @size() == first + width
  claim has_same_bits(@written(), 0, (old self).written(), 0, first)
  claim has_same_bits(@written(), first, bytes, 8 * at, width)

  word = bytes.load_le64(at)
  proof low_bits.field_is_number(word, bytes, 8 * at, 0, width)
  prove (word & first_bits(width)) >> width == 0
  @put(word & first_bits(width), width)
  proof same_number_has_same_bits(@written(), first, bytes, 8 * at, width)
}

test "joined parts are the same as one string" (fields: List<(u64, FieldWidth)>, part_size: u8) {
  var whole = BitWriter.new(fields.size * 56), parts = List<BitString>()
  for chunk in fields.chunks(1 + part_size % 9) {
    var part = BitWriter.new(chunk.size * 56)
    for (value, width) in chunk {
      whole.put(value & first_bits(width), width)
      part.put(value & first_bits(width), width)
    }

    parts.push(part.finish())
  }

  expect BitString.joined(parts) == whole.finish()
}
