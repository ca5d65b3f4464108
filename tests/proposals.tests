import shademask { ProposalRules, SkyMasks, SunTable, pack }
import ./drawing { drawn }
import ./places { at, panel }

fn at_most(max_panels: Int, width: Int, height: Int) -> ProposalRules {
  ProposalRules { width, height, max_panels }
}

test "the best two panels needn't include the best one" {
  var roof = drawn("5 9 9 5")
  if each(false, true) { roof.add_index() }
  expect roof.propose(at_most(1, 2, 1)) == [panel(1, 0, 2, 1)]
  expect roof.plan_total([panel(1, 0, 2, 1)]) == [18; 12]
  two = roof.propose(at_most(each(2, 1_000_000_000, Int.max_value()), 2, 1))
  expect two == [panel(0, 0, 2, 1), panel(2, 0, 2, 1)] and roof.plan_total(two) == [28; 12]
  expect roof.propose(ProposalRules { ..at_most(2, 2, 1), gap: 1 }) == [panel(1, 0, 2, 1)]
  expect roof.propose(at_most(0, 2, 1)) == [] and roof.propose(at_most(2, 5, 1)) == []

  roof.mark_points([at(2, 0)])
  expect roof.propose(at_most(2, 2, 1)) == [panel(0, 0, 2, 1)]
}

test "rules that make no sense are refused" {
  (roof, rules) = (drawn("5 9 9 5"), at_most(2, 2, 1))
  expect roof.propose(at_most(2, 0, 1)) fails :side_too_short
  expect roof.propose(at_most(2, 1, 0)) fails :side_too_short
  expect roof.propose(at_most(-1, 2, 1)) fails :negative_count
  expect roof.propose(ProposalRules { ..rules, gap: -1 }) fails :negative_gap
  expect roof.propose(ProposalRules {
    ..rules,
    shade_limit: each(-1, 10_001),
  }) fails :limit_out_of_range
}

test "rules with several faults are refused for the side, then the count, the gap and the limit" {
  roof = drawn("5 9 9 5")
  var rules = ProposalRules { width: 0, height: 1, max_panels: -1, gap: -1, shade_limit: 10_001 }
  expect roof.propose(rules) fails :side_too_short
  rules.width = 1
  expect roof.propose(rules) fails :negative_count
  rules.max_panels = 1
  expect roof.propose(rules) fails :negative_gap
  rules.gap = 0
  expect roof.propose(rules) fails :limit_out_of_range
}

test "a side or a gap can be any length" {
  (roof, huge) = (drawn("5 9 9 5 / 1 2 3 4"), Int.max_value())
  expect roof.propose(ProposalRules { ..at_most(9, 2, 1), gap: huge }) == [panel(1, 0, 2, 1)]
  expect roof.propose(ProposalRules {
    ..at_most(9, huge, each(1, huge)),
    gap: huge,
    may_turn: true,
  }) == []
}

test "a turned row fills what's left, and no gap is needed at an edge" {
  roof = drawn("15 15 15 / 15 15 15 / 15 15 15")
  upright = roof.propose(at_most(9, 1, 2))
  expect upright == [panel(0, 0, 1, 2), panel(1, 0, 1, 2), panel(2, 0, 1, 2)]
  expect roof.plan_total(upright) == [90; 12]

  mixed = roof.propose(ProposalRules { ..at_most(9, 1, 2), may_turn: true })
  expect mixed == upright + [panel(0, 2, 2, 1)] and roof.plan_total(mixed) == [120; 12]
  expect roof.propose(ProposalRules { ..at_most(9, 1, 1), gap: 1 })
    == [panel(0, 0, 1, 1), panel(2, 0, 1, 1), panel(0, 2, 1, 1), panel(2, 2, 1, 1)]
}

test "a better plan that isn't in rows isn't proposed" {
  roof = drawn("15 0 / 15 15 / 0 15")
  plan = roof.propose(at_most(2, 1, 2))
  expect plan == [panel(0, 0, 1, 2), panel(1, 0, 1, 2)] and roof.plan_total(plan) == [45; 12]
}

test "exactly the shade limit is allowed" {
  (roof, rules) = (drawn("12 12 11 15"), at_most(2, 2, 1))
  plan = roof.propose(ProposalRules { ..rules, shade_limit: 2000 })
  expect plan == [panel(0, 0, 2, 1), panel(2, 0, 2, 1)] and roof.plan_total(plan) == [50; 12]
  expect roof.propose(ProposalRules { ..rules, shade_limit: 1999 }) == [panel(2, 0, 2, 1)]
  expect roof.propose(ProposalRules { ..rules, shade_limit: 0 }) == []
}

test "all twelve months count, and a panel that gets nothing is left out" {
  var january = [u32(0); 12]
  january[0] = 100
  masks = SkyMasks.from_bytes(4, 1, 2, [0b01, 0b10, 0b00, 0b10])
  roof = pack(masks, SunTable.new([january, [10; 12]]), :basis_points(0))
  expect roof.propose(at_most(1, 1, 1)) == [panel(1, 0, 1, 1)]
  plan = roof.propose(at_most(4, 1, 1))
  expect plan == [panel(0, 0, 1, 1), panel(1, 0, 1, 1), panel(3, 0, 1, 1)]
  expect roof.plan_total(plan) == [120, 20, 20, 20, 20, 20, 20, 20, 20, 20, 20, 20]
}

test "the shade limit is exact for a large panel under the brightest sky" {
  // One point in 10,000 is dark, and the open sky's sunlight times 10,000 is over 2^63.
  masks = SkyMasks.new(200, 100, 1, (x, y, _) => x > 0 or y > 1)
  roof = pack(masks, SunTable.new([[u32.max_value(); 12]]), :basis_points(0))
  expect roof.propose(ProposalRules { ..at_most(1, 200, 100), shade_limit: 1 }).size == 1
  expect roof.propose(ProposalRules { ..at_most(1, 199, 100), shade_limit: 1 })
    == [panel(1, 0, 199, 100)]
  expect roof.propose(ProposalRules { ..at_most(1, 200, 100), shade_limit: 0 }) == []
}

test "what rounding takes counts as shade, so an allowance can cost a proposal its panels" {
  sun = SunTable.new([[500; 12], [300; 12], [195; 12], [5; 12]])
  masks = SkyMasks.new(40, 30, 4, (x, y, direction) => match direction {
    1 => not (x == 10 and 5 <= y <= 8)
    3 => x < 20
    else => true
  })

  (unshaded, rules) = (panel(0, 0, 10, 17), ProposalRules { ..at_most(4, 10, 17), shade_limit: 0 })
  exact = pack(masks, sun, :basis_points(0))
  expect exact.panel_shading_loss(unshaded) == [0; 12]
  expect exact.propose(rules) == [panel(0, 9, 10, 17), panel(10, 9, 10, 17)]

  rounded = pack(masks, sun, :basis_points(100))
  expect rounded.panel_shading_loss(unshaded) == [850; 12]
  expect rounded.propose(rules) == []
}
