// The saved format, read one bit at a time from its description. This shares no code with the
// package's reader, so that one slip can't change both.

import crc { crc32 }
import cursor
import shademask { MonthlyLight }
import cursor/low_bits

pub data PlainRoof {
  width: Int,
  height: Int,
  rows: List<MonthlyLight>,
  masks: List<List<Bool>>,
  marks: List<Bool>,
}

data Refused {}

// Returns none if the bytes aren't a saved roof.
pub fn plain_read(bytes: [u8]) -> PlainRoof? {
  end = bytes.size - 4
  if end < 4 or bytes[..3] != "SHM" or bytes[3] is not (1 | 2) { return none }
  if crc32(0, bytes[..end]) != bytes.load_le32(end) { return none }
  read_body(bytes[4..end], has_marks: bytes[3] == 2) catch _ { return none }
}

fn read_body(body: [u8], has_marks: Bool) -> PlainRoof {
  var header = cursor.new(body)
  (width, height) = (header.varint_size(), header.varint_size())
  (directions, shared_count) = (header.varint_size(), header.varint_size())
  insist(width <= 1 << 31 and height <= 1 << 31 and directions > 0)
  var rows = List<MonthlyLight>()
  for _ in 0..directions {
    var row = [u32(0); 12]
    for edit light in row { light = u32.of(header.varint()) else fail Refused {} }
    rows.push(row)
  }

  for month in 0..12 { insist(rows.sum(row => Int(row[month])) < 1 << 32) }

  var bits = low_bits.reader(header.rest), marks = List<Bool>()
  if has_marks {
    for _ in 0..width * height { marks.push(bits.unsigned(1) == 1) }
    insist(bits.align() == 0 and marks.has(true))
  }

  var shared = List<List<Bool>>()
  for _ in 0..shared_count {
    var mask = List<Bool>()
    for _ in 0..directions { mask.push(bits.unsigned(1) == 1) }
    shared.push(mask)
  }

  var masks = List<List<Bool>>(), choice = 0
  for _ in 0..height {
    for _ in 0..width {
      if bits.unsigned(1) == 1 { choice = read_choice(edit bits, shared_count) }
      insist(choice < shared_count)
      var mask = copy shared[choice], count = 0, previous = -1
      while bits.unsigned(1) == 0 { count += 1 }
      for _ in 0..count {
        direction = read_choice(edit bits, directions)
        insist(previous < direction < directions)
        mask[direction] = not mask[direction]
        previous = direction
      }

      masks.push(mask)
    }
  }

  insist(bits.align() == 0 and bits.remaining() == 0)
  marks.grow_to(masks.size, false)
  PlainRoof { width, height, rows, masks, marks }
}

// Reads as many bits as the last of `count` things needs.
fn read_choice(edit bits: low_bits.Reader, count: Int) -> Int {
  var number = 0, place = 1
  while place < count {
    number += place * bits.unsigned(1)
    place *= 2
  }

  number
}

fn insist(holds: Bool) {
  if not holds { fail Refused {} }
}
