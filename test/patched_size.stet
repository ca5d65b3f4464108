// Patches roofs thousands of times in a built program, and checks that they stay compact.

import shademask { Allowance, OnKeepOut, Point, ProposalRules, Roof, SkyMasks, SunTable, pack }
import /examples/sample_roof { Scene, Sky }
import /test/support/checks { ensure, ensure_compact }
import /test/support/surveys { Survey }
import /tests/places { panel }

const exact: Allowance = :basis_points(0)
const one_percent: Allowance = :basis_points(100)

fn main() {
  a_point_at_a_time()
  in_small_squares()
  with_a_mark_and_an_index()
  in_overlapping_squares()
  with_its_own_mask()
}

fn a_point_at_a_time() {
  var roof = shaded_roof(80, 50, 30)
  open_up(edit roof, 1, 50)
  ensure(roof.panel_total(panel(0, 0, 80, 50)) == [580_000_000; 12], "every point is open")
  ensure(roof.memory_size() <= 10_584 and roof.to_bytes().size <= 6768, "points stay compact")
}

fn in_small_squares() {
  var roof = shaded_roof(160, 100, 1)
  open_up(edit roof, 5, 100)
  ensure(roof.panel_total(panel(0, 0, 160, 100)) == [2_320_000_000; 12], "every square is open")
  ensure(roof.memory_size() <= 10_584 and roof.to_bytes().size <= 11_269, "squares stay compact")
}

fn with_a_mark_and_an_index() {
  (mark, whole) = (Point { x: 3, y: 4 }, panel(0, 0, 80, 50))
  var roof = shaded_roof(80, 50, 30)
  roof.mark_points([mark])
  roof.add_index()
  open_up(edit roof, 1, 25)
  ensure(
    roof.memory_size() == Roof.from_bytes(roof.to_bytes(), :indexed).memory_size(),
    "it's indexed",
  )
  var refused: Point? = none
  _ = roof.panel_total(whole) catch OnKeepOut { point } { refused = point }
  ensure(refused == mark, "the mark is kept")
  ensure(roof.panel_total(panel(0, 20, 10, 10)) == [13_000_000; 12], "half of a panel is open")
  rules = ProposalRules { width: 80, height: 25, max_panels: 1 }
  ensure(roof.propose(rules) == [panel(0, 5, 80, 25)], "a proposal avoids the mark")
  roof.clear_points([mark])
  ensure(roof.propose(rules) == [panel(0, 0, 80, 25)], "a proposal takes the open half")
  ensure(roof.panel_total(whole) == [520_000_000; 12], "half of the roof is open")
  ensure_compact(Roof.from_bytes(roof.to_bytes()))
}

fn in_overlapping_squares() {
  sky = Sky.new(1)
  (sun, survey) = (sky.sun_table(), Survey.new(sky, Scene.sample(), 5))
  var roof = pack(survey.masks(), sun, one_percent), wanted = List.filled(80 * 50, List<Bool>())
  for top in 0..=30 {
    for left in 0..=60 {
      masks = survey.cut_out(panel(left, top, 20, 20))
      roof.patch(masks, left, top, one_percent)
      rounded = pack(masks, sun, one_percent)
      for i in 0..400 {
        wanted[(top + i / 20) * 80 + left + i % 20] = rounded.mask_at(i % 20, i / 20)
      }
    }
  }

  for point, mask in wanted {
    ensure(roof.mask_at(point % 80, point / 80) == mask, "a point has its latest patch's mask")
  }

  ensure_compact(roof)
}

// A roof's first patch stores it afresh, even if no mask changes.
fn with_its_own_mask() {
  sky = Sky.new(2)
  packed = pack(sky.survey(10), sky.sun_table(), one_percent)
  ensure(sizes(packed) == (205_552, 123_453), "the sample roof has its known sizes")
  own = packed.mask_at(0, 0)
  var roof = copy packed
  for _ in 0..2 {
    roof.patch(SkyMasks.new(1, 1, 577, (_, _, direction) => own[direction]), 0, 0, exact)
    ensure(roof.decode() == packed.decode(), "a point's own mask changes no mask")
    ensure(roof != packed, "a patched roof is stored another way")
    ensure(sizes(roof) == (223_491, 133_901), "only the first patch makes the roof larger")
  }
}

// Returns the bytes that a roof takes in memory, and when it's saved.
fn sizes(roof: Roof) -> (Size, Size) { (roof.memory_size(), roof.to_bytes().size) }

// Every point has the first `blocked` of 145 directions blocked, which each give 1,000.
fn shaded_roof(width: Int, height: Int, blocked: Int) -> Roof {
  masks = SkyMasks.new(width, height, 145, (_, _, direction) => direction >= blocked)
  pack(masks, SunTable.new(List.filled(145, [u32(1000); 12])), exact)
}

// Covers the first rows with wholly open squares.
fn open_up(edit roof: Roof, side: Int, rows: Int) {
  square = SkyMasks.new(side, side, 145, (_, _, _) => true)
  for y in 0..rows / side {
    for x in 0..roof.width / side { roof.patch(square, x * side, y * side, exact) }
  }
}
