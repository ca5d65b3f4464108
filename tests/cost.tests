// An odd roof mustn't cost far more than an ordinary one of its size.

import random
import shademask { Allowance, Layout, Panel, ProposalRules, Roof, SkyMasks, SunTable, pack }
import tasks

const directions = 2048
const mask_size = directions / 8
const a_moment = tasks.Limits { cpu: :total(1s) }

// Expects packing to take at most four times the memory of the raw masks.
fn expect_little_memory(width: Int, height: Int, bytes: [u8], allowance: Allowance) {
  masks = SkyMasks.from_bytes(width, height, directions, bytes)
  sun = SunTable.new(List.filled(directions, [u32(10); 12]))
  limits = tasks.Limits { memory: 4 * bytes.size }
  expect tasks.isolated(limits, () => pack(masks, sun, allowance)) succeeds
}

test "a few shaded points on an open roof don't multiply the memory that packing takes" {
  var bytes = List.filled(60 * 50 * mask_size, u8(255))
  for shadow in 0..32 {
    bytes.chunk(shadow * 93 + 1, mask_size).chunk(shadow, 8).fill(0)
  }

  expect_little_memory(60, 50, bytes, :basis_points(0))
}

// Shadows of one size, each at a random point and in a random part of the sky.
data Speckles {
  seed: u32,
  count: Int where 0 <= it <= 200,
  bytes_of_sky: Int where 1 <= it <= 64,
  share: Int where 0 <= it <= 300,
}

test "shadows of any size and number don't multiply the memory that packing takes" (
  speckles: Speckles,
) {
  var rng = random.new(speckles.seed), bytes = List.filled(60 * 50 * mask_size, u8(255))
  for _ in 0..speckles.count {
    edit mask = bytes.chunk(rng.below(60 * 50), mask_size)
    mask.chunk(rng.below(mask_size / speckles.bytes_of_sky), speckles.bytes_of_sky).fill(0)
  }

  expect_little_memory(60, 50, bytes, :basis_points(speckles.share))
}

test "an empty panel on a long roof with no points takes no time" {
  masks = SkyMasks.from_bytes(0, 1 << 31, 1, [])
  roof = Roof.from_bytes(pack(masks, SunTable.new([[1; 12]]), :basis_points(0)).to_bytes())
  panel = Panel { x: 0, y: 0, width: 0, height: 1 << 31 }
  expect tasks.isolated(a_moment, () => roof.panel_total(panel)) == [0; 12]
}

test "no call on a long roof with no points takes any time, whichever way it's long" {
  (width, height) = each((0, 1 << 31), (1 << 31, 0))
  layout = each(Layout.all)
  whole = Panel { x: 0, y: 0, width, height }
  answers = tasks.isolated(a_moment, () => {
    masks = SkyMasks.new(width, height, 1, (_, _, _) => true)
    saved = pack(masks, SunTable.new([[1; 12]]), :basis_points(0)).to_bytes()
    var roof = Roof.from_bytes(saved, layout)
    roof.mark_rectangle(whole)
    roof.clear_rectangle(whole)
    roof.patch(masks, 0, 0, :basis_points(0))
    totals = [
      roof.panel_total(whole),
      roof.panel_shading_loss(whole),
      roof.points_total([]),
      roof.plan_total([whole, whole]),
    ]
    proposed = roof.propose(ProposalRules { width: 1, height: 2, max_panels: 9, may_turn: true })
    (totals, roof.decode() == masks and proposed == [])
  })

  expect answers == ([[0; 12]; 4], true)
}

test "a long plan's panels aren't compared in pairs" {
  masks = SkyMasks.new(320, 200, 1, (_, _, _) => true)
  roof = pack(masks, SunTable.new([[1; 12]]), :basis_points(0))
  plan = List.filled_by(64_000, i => Panel { x: i % 320, y: i / 320, width: 1, height: 1 })
  expect tasks.isolated(a_moment, () => roof.plan_total(plan)) == [64_000; 12]
}
