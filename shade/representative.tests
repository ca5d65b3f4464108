import ./allowance { Allowance }
import ./gathering { Gatherer, parts_of }
import ./sky_masks { SkyMasks }
import ./sun { SunTable, months }

// Every direction gives the same sunlight in each month.
fn represented(lights: [u32], limit: u32, bytes: [u8]) -> (u64, Size) {
  require not bytes.is_empty()

  sun = SunTable.new(lights.map(light => [light; months]))
  masks = SkyMasks.from_bytes(bytes.size, 1, lights.size, bytes)
  job = Job.new(masks, sun, :fixed([limit; months]))
  var gatherer = Gatherer.new(masks)
  tally = gatherer.tally(parts_of(masks.tiling, List<Size>.filled_by(bytes.size, point => point)))
  representative = represent(job, tally)
  (shared_mask(job, tally, representative)[0], representative.corrections)
}

test "points that agree are represented exactly" {
  expect represented([1, 1, 1], 100, [0b101, 0b101]) == (0b101, 0)
}

test "one point's dim shadow is shared by all, and its bright shadow is a correction" {
  expect represented([2, 50, 7], 5, [0b111, 0b111, 0b111, 0b100]) == (0b110, 1)
}

test "with no allowance, the majority decides" {
  expect represented([1, 1, 1], 0, [0b011, 0b011, 0b110]) == (0b011, 2)
}

test "the allowance goes to the shadow that more points have" {
  expect represented([5, 5], 5, [0b11, 0b11, 0b11, 0b11, 0b10, 0b01, 0b01]) == (0b01, 1)
}

test "groups are tallied across the edges of words" {
  size = each(63, 64, 65, 128, 129)
  odd_one = each(0, 62, size - 1)
  bytes = List<u8>.filled_by(size, point => if point == odd_one { 0b10 } else { 0b01 })
  expect represented([1, 1], 0, bytes) == (0b01, 2)
}

test "no mask needs fewer corrections than the bound" (
  lights: [u8; 8],
  limit: u8,
  first: u8,
  rest: List<u8>,
) {
  bytes = concat([[first], rest])
  sun = SunTable.new(lights.map(light => [u32(light); months]))
  masks = SkyMasks.from_bytes(bytes.size, 1, 8, bytes)
  for allowance in [Allowance.fixed([u32(limit); months]), :basis_points(Int(limit) * 39)] {
    job = Job.new(masks, sun, allowance)
    var gatherer = Gatherer.new(masks)
    tally = gatherer.tally(parts_of(masks.tiling, List<Size>.filled_by(bytes.size, point => point)))
    expect fewest_corrections(job, tally) <= represent(job, tally).corrections
  }
}
