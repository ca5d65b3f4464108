import crc { crc32 }
import shademask { Allowance, Layout, Panel, Roof, SkyMasks, SunTable, pack }
import ./model { Recipe }
import ./plain_reader { plain_read }
import ./plain_sums { plain_total }

fn sealed(body: [u8]) -> List<u8> { concat([body, crc32(0, body).le_bytes()]) }

// Three directions that give 1, 2 and 3 in each month, and a single row of points.
fn by_hand(width: u8, shared_count: u8, bits: [u8]) -> List<u8> {
  sealed(concat(["SHM", [1, width, 1, 3, shared_count], [1; 12], [2; 12], [3; 12], bits]))
}

fn speckled_roof(has_marks: Bool) -> Roof {
  masks = SkyMasks.new(4, 3, 9, (x, y, direction) => (x + 3 * y + direction) % 7 != 0)
  var roof =
    pack(masks, SunTable.new(List.filled_by(9, i => [u32(20 * i); 12])), :basis_points(300))
  if has_marks {
    roof.mark_rectangle(Panel { x: 1, y: 2, width: 1, height: 1 })
  }

  roof
}

test "the format, worked by hand" {
  // From the lowest bit: the masks 011 and 100. The first point keeps mask 0 (0) and has no
  // corrections (1). The second changes (1) to mask 1 (1), and has one correction (0, 1), which
  // flips direction 1 (01).
  bytes = by_hand(2, 2, [0b1_0_100_011, 0b01_10_1_1])
  roof = Roof.from_bytes(bytes, each(Layout.all))
  expect roof.decode() == SkyMasks.from_bytes(2, 1, 3, [0b011, 0b110])
  expect roof.panel_total(Panel { x: 0, y: 0, width: 2, height: 1 }) == [3 + 5; 12]
  expect roof.to_bytes() == bytes
}

// The same two points, with a byte of marks.
fn marked_by_hand(marks: u8) -> List<u8> {
  header = concat(["SHM", [2, 2, 1, 3, 2], [1; 12], [2; 12], [3; 12]])
  sealed(header + [marks, 0b1_0_100_011, 0b01_10_1_1])
}

test "the format with marks, worked by hand" {
  var roof = Roof.from_bytes(by_hand(2, 2, [0b1_0_100_011, 0b01_10_1_1]))
  expect not roof.is_marked(0, 0) and not roof.is_marked(1, 0)
  roof.mark_rectangle(Panel { x: 1, y: 0, width: 1, height: 1 })
  expect roof.to_bytes() == marked_by_hand(0b10) and Roof.from_bytes(marked_by_hand(0b10)) == roof
  expect Roof.from_bytes(marked_by_hand(0b110)) fails :damaged  // Padding that's set
  expect Roof.from_bytes(marked_by_hand(0)) fails :damaged      // No marks, which is version 1
}

test "a saved roof loads as the same roof" (recipe: Recipe, allowance: Allowance) {
  roof = pack(recipe.masks(), recipe.sun(), allowance)
  expect Roof.from_bytes(roof.to_bytes()) == roof
}

test "a roof with one bit flipped, cut short or added to is refused" {
  bytes = speckled_roof(has_marks: each(false, true)).to_bytes()
  for at in 4..bytes.size {
    expect Roof.from_bytes(bytes[..at]) fails :damaged
    for bit in 0..8 {
      var changed = copy bytes
      changed[at] ^= u8(1) << bit
      expect Roof.from_bytes(changed) fails :damaged
    }
  }

  expect Roof.from_bytes(bytes + [0]) fails :damaged
}

test "other files and later versions are told apart from damage" {
  expect Roof.from_bytes([]) fails :not_a_roof
  expect Roof.from_bytes("a list of roofs") fails :not_a_roof
  expect Roof.from_bytes(sealed(concat(["SHM", [3, 0, 0]]))) fails :unknown_version(3)
  expect Roof.from_bytes(sealed(concat(["SHM", [0, 0, 0]]))) fails :unknown_version(0)
  expect Roof.from_bytes(sealed("SHM")) fails :damaged
}

test "impossible contents are refused even with a good checksum" {
  expect Roof.from_bytes(by_hand(1, 1, [0b10_0_011, 0b10])) fails :damaged  // A byte too many
  expect Roof.from_bytes(by_hand(1, 1, [0b1_00_1_0_011])) fails :damaged    // Padding that's set
  expect Roof.from_bytes(by_hand(1, 0, [0b1_0])) fails :damaged             // No mask to use
  expect Roof.from_bytes(by_hand(1, 1, [0b11_10_0_011])) fails :damaged     // Direction 3 of 3

  // One flipped twice
  expect Roof.from_bytes(by_hand(1, 1, [0b1_100_0_011, 0b01_0])) fails :damaged
  expect Roof.from_bytes(by_hand(1, 1, [0b1_100_0_011, 0b10_0])) succeeds  // Two different ones
}

test "a header can't ask for more than the input holds" {
  billion: [u8; 5] = [0x80, 0x80, 0x80, 0x80, 0x04]
  expect Roof.from_bytes(sealed(concat(["SHM", [1], billion, [1, 1, 1], [0; 13]]))) fails :damaged
  expect Roof.from_bytes(sealed(concat(["SHM", [2], billion, [1, 1, 1], [1; 13]]))) fails :damaged
  expect Roof.from_bytes(sealed(concat(["SHM", [1, 1, 1], billion, [1], [0; 13]]))) fails :damaged
  expect Roof.from_bytes(sealed(concat(["SHM", [1, 1, 1, 1], billion, [0; 13]]))) fails :damaged
}

test "a header's numbers have to be in range" {
  too_large: [u8; 5] = [0x80, 0x80, 0x80, 0x80, 0x10]  // 2^32
  expect Roof.from_bytes(sealed(concat(["SHM", [1, 0, 0, 1, 0], [0; 12]]))) succeeds
  expect Roof.from_bytes(sealed(concat(["SHM", [1, 0, 0, 0, 0]]))) fails :damaged
  expect Roof.from_bytes(sealed(concat(["SHM", [1], too_large, [0, 1, 0], [0; 12]]))) fails :damaged
  expect Roof.from_bytes(sealed(concat([
    "SHM",
    [1, 0, 0, 1, 0],
    too_large,
    [0; 11],
  ]))) fails :damaged
}

// The checksum stops random damage before the reader sees it, so this mends the checksum.
test "a forged roof is refused, or its totals still match its masks" {
  bytes = speckled_roof(has_marks: false).to_bytes()
  var loaded = 0
  for at in 4..bytes.size - 4 {
    for change in [u8(1), 2, 4, 8, 16, 32, 64, 128, 255] {
      var body = copy bytes[..bytes.size - 4]
      body[at] ^= change
      roof = Roof.from_bytes(sealed(body), :indexed) catch :damaged { continue }
      whole = Panel { x: 0, y: 0, width: roof.width, height: roof.height }
      expect roof.panel_total(whole) == plain_total(roof.decode(), roof.sun.rows, whole)
      loaded += 1
    }
  }

  expect loaded > 0
}

test "a table that's too bright, or a spare byte of zeros, is refused" {
  half: [u8; 5] = [0x80, 0x80, 0x80, 0x80, 0x08]  // 2^31
  bright = concat(["SHM", [1, 0, 0, 2, 0], half, [0; 11], half, [0; 11]])
  expect Roof.from_bytes(sealed(bright)) fails :damaged
  expect Roof.from_bytes(by_hand(1, 1, [0b10_011])) succeeds
  expect Roof.from_bytes(by_hand(1, 1, [0b10_011, 0])) fails :damaged
}

// Expects the package to refuse what the plain reader does, and otherwise to load the same masks.
fn expect_plain_reading(bytes: [u8]) {
  plain = plain_read(bytes) else {
    expect Roof.from_bytes(bytes) fails _
    return
  }

  roof = Roof.from_bytes(bytes, :indexed)
  expect (roof.width, roof.height) == (plain.width, plain.height) and roof.sun.rows == plain.rows
  for point, mask in plain.masks {
    expect roof.mask_at(point % roof.width, point / roof.width) == mask
    expect roof.is_marked(point % roof.width, point / roof.width) == plain.marks[point]
  }
}

test "a saved roof is read as the plain reader reads it" (recipe: Recipe, allowance: Allowance) {
  bytes = pack(recipe.masks(), recipe.sun(), allowance).to_bytes()
  expect plain_read(bytes) is not none
  expect_plain_reading(bytes)
}

test "a changed, shortened or lengthened roof with a good checksum is read as by the plain reader" {
  bytes = speckled_roof(has_marks: each(false, true)).to_bytes()
  body = bytes[..bytes.size - 4]
  for at in 0..body.size {
    expect_plain_reading(sealed(body[..at]))
    for bit in 0..8 {
      var changed = copy body
      changed[at] ^= u8(1) << bit
      expect_plain_reading(sealed(changed))
    }
  }

  for byte in [u8(0), 1, 2, 128] { expect_plain_reading(sealed(body + [byte])) }
}

test "any two bytes in place of the masks and points are read as the plain reader reads them" {
  (width, shared_count) = each((1, 1), (2, 2), (3, 1), (1, 3))
  for bits in 0..1 << 16 by 37 {
    expect_plain_reading(by_hand(u8(width), u8(shared_count), u16(bits).le_bytes()))
  }
}
