// A roof as bytes, to store or to send to a tablet. The sunlight table is saved with it, since the
// allowance only holds for the table that the roof was packed with.
//
//   4 bytes   "SHM" and the version, which is 2 if the roof has keep-out points and 1 if not
//   LEB128    the width, the height, the number of directions and the number of shared masks
//   LEB128    each direction's sunlight in each of the 12 months
//   bytes     in version 2, a bit for each point, row by row, which is 1 if it's keep-out
//   bits      each shared mask, with a bit for each direction
//   bits      for each point, row by row:
//               0 if it uses the same shared mask as the point before (or mask 0, for the first
//                 point), or else 1 and the mask's number
//               a 0 for each of its corrections, and then a 1
//               the direction that each correction flips, in rising order
//   4 bytes   the CRC-32 of all that comes before, lowest byte first
//
// Bits go lowest first, and are padded with zeros to a whole byte after the keep-out points and
// before the CRC. A mask's number or a direction takes as many bits as the highest possible one
// needs.

part of roof

import crc { crc32 }
import cursor
import leb128
import cursor/low_bits { peek_at }

const signature = "SHM"
const plain_version: u8 = 1
const marked_version: u8 = 2

pub type LoadError = not_a_roof | unknown_version(u8) | damaged

LoadError is Shown {
  fn text(self) -> Text {
    match self {
      :not_a_roof => "this isn't a saved roof"
      :unknown_version(found) => "the roof was saved in version {found} of the format"
      :damaged => "the saved roof is damaged or incomplete"
    }
  }
}

// Whether the bytes end with the checksum of all that comes before.
spec fn is_sealed(bytes: [u8]) -> Bool {
  bytes.size >= 4 and bytes.load_le32(bytes.size - 4) == crc.crc32_of(0, bytes[..bytes.size - 4])
}

// Neither the writer nor the reader is proved, so this reads back what it wrote. That keeps a
// mistake in either from giving a tablet other masks than the ones that were audited.
pub fn Roof.to_bytes(self) -> List<u8> {
  claim is_sealed(result)
  claim load(result) returns loaded and loaded.is_like(self)

  bytes = @write()
  loaded = load(bytes) catch _ { panic("a saved roof can be loaded") }
  if loaded != self { panic("a saved roof loads unchanged") }
  bytes
}

fn Roof.write(self) -> List<u8> {
  claim is_sealed(result)

  version = if @marks.is_empty() { plain_version } else { marked_version }
  var header = concat([signature, [version]])
  for number in [@width, @height, @sun.directions(), @shared_mask_count()] {
    leb128.put(edit header, u64(number))
  }

  for row in @sun.rows {
    for light in row { leb128.put(edit header, light) }
  }

  if version == marked_version { header.extend(@marks.to_bytes()) }

  mask_runs = @shared_mask_count().ceil_div(run_of_masks)
  parts = parallel.filled_by(mask_runs + @choices.size.ceil_div(run_of_points), run => {
    if run < mask_runs { @write_shared(run) } else { @write_points(run - mask_runs) }
  })

  bits = BitString.joined(parts)
  var bytes = header
  bytes.reserve_exact(bits.size.ceil_div(8) + 4)
  bytes.extend(bits.bytes[..bits.size.ceil_div(8)])
  bytes.put_le32(crc32(0, bytes))
  bytes
}

// Takes time and memory in proportion to the input, whatever sizes its header gives.
pub fn Roof.from_bytes(bytes: [u8], layout: Layout = :compact) -> Roof fails LoadError {
  claim if succeeds { is_sealed(bytes) }
  claim if load(bytes) returns compact { succeeds and result.is_like(compact) }

  var roof = load(bytes)
  if layout is :indexed { roof.add_index() }
  roof
}

fn load(bytes: [u8]) -> Roof fails LoadError {
  claim if succeeds { is_sealed(bytes) }

  if not bytes.starts_with(signature) { fail :not_a_roof }
  header_size = signature.size + 1
  end = bytes.size - 4
  if end < header_size { fail :damaged }
  version = bytes[signature.size]
  if version != plain_version and version != marked_version { fail :unknown_version(version) }
  if crc32(0, bytes[..end]) != bytes.load_le32(end) { fail :damaged }
  read_roof(bytes[header_size..end], version) catch _ { fail LoadError.damaged }
}

simd fn Roof.write_shared(self, run: Size) -> BitString {
  (directions, words) = (@sun.directions(), words_for(@sun.directions()))
  masks = @shared.chunk_up_to(run, run_of_masks * words)
  var writer = BitWriter.new(masks.size * 64)
  for mask in masks.chunks(words) {
    for first in 0..directions by 32 {
      writer.put(u32.wrap(mask[first >> 6] >> (first & 63)), min(32, directions - first))
    }
  }

  writer.finish()
}

simd fn Roof.write_points(self, run: Size) -> BitString {
  choice_bits = bits_to_choose(@shared_mask_count())
  direction_bits = bits_to_choose(@sun.directions())
  (first, end) = (run * run_of_points, min((run + 1) * run_of_points, @choices.size))
  var previous = if first == 0 { 0 } else { @choices.at(first - 1) }
  var start = @starts.at(first)
  var writer = BitWriter.new(
    (end - first) * (2 + choice_bits) + (@starts.at(end) - start) * (1 + direction_bits)
  )

  for point in first..end {
    (choice, stop) = (@choices.at(point), @starts.at(point + 1))
    is_new = Int(choice != previous)
    writer.put(u64(is_new * (2 * choice + 1)), 1 + is_new * choice_bits)

    var zeros = stop - start
    while zeros >= 56 {
      writer.put(0, 56)
      zeros -= 56
    }

    writer.put(u64(1) << zeros, zeros + 1)
    @corrections.each_in(
      start,
      stop,
      (_, correction) => writer.put(u64(correction >> 1), direction_bits),
    )
    (previous, start) = (choice, stop)
  }

  writer.finish()
}

// No list is made until the input is known to be long enough to fill it.
simd fn read_roof(bytes: [u8], version: u8) -> Roof {
  var header = cursor.new(bytes)
  width = header.varint_size()
  height = header.varint_size()
  directions = header.varint_size()
  shared_count = header.varint_size()
  if not is_possible_size(width, height, directions) { fail LoadError.damaged }

  var rows = List<MonthlyLight>()
  for _ in 0..directions {
    var row = [u32(0); months]
    for edit light in row { light = u32.of(header.varint()) else fail LoadError.damaged }
    rows.push(row)
  }

  points = width * height
  var marks = PointSet.new(width, height)
  if version == marked_version {
    marks = PointSet.from_bytes(width, height, header.bytes(points.ceil_div(8)))
      else fail LoadError.damaged
    if marks.is_empty() { fail LoadError.damaged }
  }

  // A point takes at least two bits.
  bits = header.rest
  if shared_count > bits.size * 8 / directions or points > bits.size * 4 { fail LoadError.damaged }
  outline = read_outline(bits, shared_count, directions, points)
  coding = Coding {
    shared: read_shared(bits, shared_count, directions),
    choices: take outline.choices,
    starts: take outline.starts,
  }

  direction_bits = bits_to_choose(directions)
  var roof = Roof.assemble(width, height, SunTable.new(rows), coding, (point, k) => {
    Int(peek_at(bits, outline.positions[point] + k * direction_bits) & first_bits(direction_bits))
  })

  roof.marks = marks
  roof
}

inline fn read_shared(bits: [u8], count: Size, directions: Size) -> List<u64> {
  proved require count * directions <= 8 * bits.size

  words = words_for(directions)
  var shared = List.filled(count * words, u64(0))
  for number in 0..count {
    edit mask = shared.chunk(number, words)
    for i, edit word in mask {
      position = number * directions + i * 64
      word = u64(u32.wrap(peek_at(bits, position))) | (peek_at(bits, position + 32) <<% 32)
    }

    mask[words - 1] &= first_bits(directions - (words - 1) * 64)
  }

  shared
}

// The points' choices and starts as in a Coding, and the bit at which each one's directions begin.
data Outline { choices: List<Number>, starts: List<Number>, positions: List<Size> }

// This skips the directions, which can then be read on every core.
simd fn read_outline(bits: [u8], shared_count: Size, directions: Size, points: Size) -> Outline {
  // So a forged header can't make these lists much larger than the input.
  proved require points <= 4 * bits.size

  (choice_bits, direction_bits) = (bits_to_choose(shared_count), bits_to_choose(directions))
  var choices = List<Number>.filled(points, 0), starts = List<Number>.filled(points + 1, 0)
  var positions = List<Size>.filled(points, 0)
  var position = shared_count * directions, choice = 0, start = 0
  for point in 0..points {
    word = peek_at(bits, position) & first_bits(57)
    is_new = Int(word & 1)
    choice = if is_new == 1 { Int((word >> 1) & first_bits(choice_bits)) } else { choice }
    used = 1 + (choice_bits & -is_new)
    var count = (word >> used).trailing_zeros()
    if count == 64 { count = count_zeros(bits, position + used) }
    if choice >= shared_count or count > directions { fail LoadError.damaged }

    position += used + count + 1
    start += count
    (choices[point], starts[point + 1], positions[point]) = (choice, start, position)
    position += count * direction_bits
    if position > bits.size * 8 { fail LoadError.damaged }
  }

  // Only zeros are left, up to the end of a byte.
  if position.ceil_div(8) != bits.size or peek_at(bits, position) & 0xFF != 0 {
    fail LoadError.damaged
  }

  Outline { choices, starts, positions }
}

fn count_zeros(bits: [u8], position: Size) -> Size {
  var reader = low_bits.reader(bits)
  reader.skip(position)
  reader.unary()
}
