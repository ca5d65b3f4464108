import ./coding { Draft }
import ./sky_masks { SkyMasks }
import ./sun { SunTable, months }

// One round of refining.
fn moved(job: Job, before: Clustering) -> Clustering {
  move_points(job, before, (_, fitting) => fitting.fit().mask)
}

// Refines a row of points with eight equal directions and no allowance. Returns each point's
// choice, and the number of shared masks, which have to need no corrections.
fn refined(bytes: [u8], choices: List<u32>, count: Size) -> (List<u32>, Size) {
  require bytes.size == choices.size, every choice in choices { choice < count }

  sun = SunTable.new(List.filled(8, [u32(1); months]))
  masks = SkyMasks.from_bytes(bytes.size, 1, 8, bytes)
  job = Job.new(masks, sun, :basis_points(0))
  after = moved(job, Clustering { choices, is_settled: List.filled(count, false) })
  roof = Draft.new(job, after).to_roof(bytes.size, 1, sun)
  expect roof.decode() == masks and roof.correction_count() == 0
  (after.choices, roof.shared_mask_count())
}

test "a point moves to the neighboring cluster that suits it" {
  expect refined([0x0F, 0x0F, 0xF0, 0xF0], [0, 0, 0, 1], 2) == ([0, 0, 1, 1], 2)
}

test "a cluster that all its points leave is dropped" {
  expect refined([0x0F, 0x0F, 0xF0, 0xF0], [0, 1, 1, 2], 3) == ([0, 0, 2, 2], 2)
}

test "a cluster stays settled only if no other point is offered it" {
  masks = SkyMasks.from_bytes(5, 1, 8, [0x01, 0x0F, 0x0F, 0xF0, 0xF0])
  job = Job.new(masks, SunTable.new(List.filled(8, [u32(1); months])), :basis_points(0))
  before = Clustering { choices: [0, 1, 1, 1, 2], is_settled: [true, false, true] }
  after = moved(job, before)
  expect after.choices == [0, 1, 1, 2, 2] and after.is_settled == [false, false, false]
  settled = Clustering { choices: after.choices, is_settled: [true, true, true] }
  expect moved(job, settled) == settled
}
