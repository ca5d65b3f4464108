import ./sky_masks { SkyMasks }
import ./sun { SunTable, months }

// Refines a row of points with eight equal directions and no allowance.
fn refined(bytes: [u8], groups: List<List<Size>>) -> List<(List<Size>, u64)> {
  require bytes.size == groups.sum(members => members.size)

  sun = SunTable.new(List.filled(8, [u32(1); months]))
  masks = SkyMasks.from_bytes(bytes.size, 1, 8, bytes)
  job = Job.new(masks, sun, :basis_points(0))
  clusters = refine(job, groups.map(members => job.cluster(members)))
  clusters.map(cluster => (cluster.members, cluster.mask[0]))
}

test "a point moves to the neighboring cluster that suits it" {
  expect refined([0x0F, 0x0F, 0xF0, 0xF0], [[0, 1, 2], [3]]) == [([0, 1], 0x0F), ([2, 3], 0xF0)]
}

test "a cluster that all its points leave is dropped" {
  expect refined([0x0F, 0x0F, 0xF0, 0xF0], [[0], [1, 2], [3]]) == [([0, 1], 0x0F), ([2, 3], 0xF0)]
}
