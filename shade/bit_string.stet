// Bits in bytes, lowest first. Parts of a long string can be written on several cores, and joined.

import ./bits { first_bits }

// At up to 56 bits, a field that starts anywhere in a byte lies within one 64-bit load or store.
pub type FieldWidth = Int where 0 <= it <= 56

pub data BitString {
  size: Size,

  // Eight more than its whole bytes, so that a word can be loaded at any bit. The rest are zeros.
  bytes: List<u8>,
}

pub type BitWriter {
  bytes: List<u8>,

  // The bits that have been written to the byte at `offset`.
  offset: Int = 0,
  pending: u64 = 0,
  pending_size: Int where 0 <= it < 8 = 0,
}

// Has room for `capacity` bits.
pub inline fn BitWriter.new(capacity: Size) -> BitWriter {
  BitWriter { bytes: List.filled(capacity / 8 + 8, u8(0)) }
}

// The value has to fit in `width` bits.
pub inline fn BitWriter.put(edit self, value: u64, width: FieldWidth) {
  word = @pending | (value <<% @pending_size)
  size = @pending_size + width
  @bytes.store_le64(@offset, word)
  @offset += size >> 3
  @pending = word >> (size & ~7)
  @pending_size = size & 7
}

pub inline fn BitWriter.finish(take self) -> BitString {
  var bytes = take @bytes
  bytes.truncate(@offset + 8)
  BitString { size: @offset * 8 + @pending_size, bytes }
}

pub simd fn BitString.joined(parts: [BitString]) -> BitString {
  var writer = BitWriter.new(parts.sum(part => part.size))
  for part in parts {
    for i in 0..part.size / 56 { writer.put(part.bytes.load_le64(i * 7) & first_bits(56), 56) }
    writer.put(part.bytes.load_le64(part.size / 56 * 7), part.size % 56)
  }

  writer.finish()
}

test "joined parts are the same as one string" (fields: List<(u64, FieldWidth)>, part_size: u8) {
  var whole = BitWriter.new(fields.size * 56), parts = List<BitString>()
  for chunk in fields.chunks(1 + part_size % 9) {
    var part = BitWriter.new(chunk.size * 56)
    for (value, width) in chunk {
      whole.put(value & first_bits(width), width)
      part.put(value & first_bits(width), width)
    }

    parts.push(part.finish())
  }

  expect BitString.joined(parts) == whole.finish()
}
