// A roof as bytes, to store or to send to a tablet. The sunlight table is saved with it, since the
// allowance only holds for the table that the roof was packed with.
//
//   4 bytes   "SHM" and the version, 1
//   LEB128    the width, the height, the number of directions and the number of shared masks
//   LEB128    each direction's sunlight in each of the 12 months
//   bits      each shared mask, with a bit for each direction
//   bits      for each point, row by row:
//               0 if it uses the same shared mask as the point before (or mask 0, for the first
//                 point), or else 1 and the mask's number
//               a 0 for each of its corrections, and then a 1
//               the direction that each correction flips, in rising order
//   4 bytes   the CRC-32 of all that comes before, lowest byte first
//
// Bits go lowest first, and are padded with zeros to a whole byte before the CRC. A mask's number
// or a direction takes as many bits as the highest possible one needs.

part of roof

import crc { crc32 }
import cursor
import leb128
import cursor/low_bits

const signature = "SHM"
const version: u8 = 1

pub type LoadError = not_a_roof | unknown_version(u8) | damaged

LoadError is Shown {
  fn text(self) -> Text {
    match self {
      :not_a_roof => "this isn't a saved roof"
      :unknown_version(found) => "the roof was saved in version {found} of the format"
      :damaged => "the saved roof is damaged or incomplete"
    }
  }
}

pub fn Roof.to_bytes(self) -> List<u8> {
  var header = concat([signature, [version]])
  for number in [@width, @height, @sun.directions(), @shared_mask_count()] {
    leb128.put(edit header, u64(number))
  }

  for row in @sun.rows {
    for light in row { leb128.put(edit header, light) }
  }

  var writer = low_bits.Writer.append_to(header)
  @write_shared(edit writer)
  @write_points(edit writer)
  var bytes = writer.finish()
  bytes.put_le32(crc32(0, bytes))
  bytes
}

// Takes time and memory in proportion to the input, whatever sizes its header gives.
pub fn Roof.from_bytes(bytes: [u8], layout: Layout = :indexed) -> Roof fails LoadError {
  if not bytes.starts_with(signature) { fail :not_a_roof }
  header_size = signature.size + 1
  end = bytes.size - 4
  if end < header_size { fail :damaged }
  if bytes[signature.size] != version { fail :unknown_version(bytes[signature.size]) }
  if crc32(0, bytes[..end]) != bytes.load_le32(end) { fail :damaged }
  var roof = read_roof(bytes[header_size..end]) catch _ { fail LoadError.damaged }
  if layout is :indexed { roof.add_index() }
  roof
}

fn Roof.write_shared(self, edit writer: low_bits.Writer) {
  directions = @sun.directions()
  for mask in @shared.chunks(words_for(directions)) {
    for first in 0..directions by 32 {
      writer.put(u32.wrap(mask[first / 64] >> (first % 64)), min(32, directions - first))
    }
  }
}

fn Roof.write_points(self, edit writer: low_bits.Writer) {
  choice_bits = bits_to_choose(@shared_mask_count())
  direction_bits = bits_to_choose(@sun.directions())
  var previous = 0
  for point in 0..@choices.size {
    choice = @choices.at(point)
    writer.put(Int(choice != previous), 1)
    if choice != previous { writer.put(choice, choice_bits) }
    previous = choice

    (first, end) = (@starts.at(point), @starts.at(point + 1))
    writer.unary(u32(end - first))
    @corrections.each_in(first, end, correction => writer.put(correction / 2, direction_bits))
  }
}

// Every list grows only as its items are read, so a false count just runs out of input.
fn read_roof(bytes: [u8]) -> Roof {
  var header = cursor.new(bytes)
  width = header.varint_size()
  height = header.varint_size()
  directions = header.varint_size()
  shared_count = header.varint_size()
  if not is_possible_size(width, height, directions) { fail LoadError.damaged }

  var rows = List<MonthlyLight>()
  for _ in 0..directions {
    var row = [u32(0); months]
    for edit light in row { light = u32.of(header.varint()) else fail LoadError.damaged }
    rows.push(row)
  }

  var reader = low_bits.reader(header.rest)
  var coding = Coding { shared: read_shared(edit reader, shared_count, directions) }
  for _ in 0..width * height { coding.read_point(edit reader, shared_count, directions) }
  if reader.align() != 0 or reader.remaining() != 0 { fail LoadError.damaged }
  Roof.assemble(width, height, SunTable.new(rows), coding)
}

fn read_shared(edit reader: low_bits.Reader, count: Size, directions: Size) -> List<u64> {
  var shared = List<u64>()
  for _ in 0..count {
    for first in 0..directions by 64 {
      size = min(64, directions - first)
      low = u64(reader.unsigned(min(size, 32)))
      high = u64(reader.unsigned(max(size - 32, 0)))
      shared.push(low | (high << 32))
    }
  }

  shared
}

fn Coding.read_point(
  edit self,
  edit reader: low_bits.Reader,
  shared_count: Size,
  directions: Size,
) {
  is_new = reader.unsigned(1) == 1
  choice = if is_new {
    reader.unsigned(bits_to_choose(shared_count))
  } else {
    @choices.last() else 0
  }

  if choice >= shared_count { fail LoadError.damaged }
  @choices.push(choice)

  var previous = -1
  for _ in 0..reader.unary() {
    direction = reader.unsigned(bits_to_choose(directions))

    // A direction that was flipped twice would count twice in totals, but not at all in the mask.
    if not (previous < direction < directions) { fail LoadError.damaged }
    @flips.push(direction)
    previous = direction
  }

  @starts.push(@flips.size)
}
