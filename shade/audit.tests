import ./packing { pack }
import ./roof { Coding }
import ./sun { SunTable }

// Audits two points. The first is decoded exactly, and the second has the masks that are given.
// The directions give no sunlight, 10 in December alone, and 90 in every month.
fn passes(mask: u8, decoded: u64, allowance: Allowance) -> Bool {
  sun = SunTable.new([[0; months], [0, 0, 0, 0, 0, 0, 0, 0, 0, 0, 0, 10], [90; months]])
  coding = Coding { shared: [0b111, decoded], choices: [0, 1], starts: [0, 0, 0] }
  keeps_promises(
    Roof.assemble(2, 1, sun, coding, (_, _) => 0),
    SkyMasks.from_bytes(2, 1, 3, [0b111, mask]),
    allowance,
  )
}

test "an opened direction is caught, even a dark one" {
  expect passes(0b110, 0b110, :basis_points(0))
  expect not passes(0b110, 0b111, :basis_points(10_000))
}

test "a loss just over the allowance in one month is caught" {
  expect passes(0b111, 0b101, :fixed([10; months]))
    and not passes(0b111, 0b101, :fixed([9; months]))
  expect passes(0b111, 0b101, :basis_points(1000)) and not passes(0b111, 0b101, :basis_points(999))
}

test "a share is of the point's own sunlight, and not of the open sky" {
  expect not passes(0b010, 0b000, :basis_points(9999))
}

test "a fault is caught at any point, in any direction" {
  (x, y) = each((0, 0), (7, 7), (8, 3), (9, 8))
  direction = each(0, 63, 511, 512, 599)
  sun = SunTable.new(List.filled(600, [u32(1); months]))
  open = SkyMasks.new(10, 9, 600, (_, _, _) => true)
  shaded = SkyMasks.new(10, 9, 600, (i, j, k) => (i, j, k) != (x, y, direction))
  exact = pack(shaded, sun, :basis_points(0))
  expect keeps_promises(exact, shaded, :basis_points(0))
  expect not keeps_promises(exact, open, :basis_points(0))
  expect not opens_nothing(pack(open, sun, :basis_points(0)), shaded, y / 8)
}

// The roofs have several bands or several tiles across, and their last tiles are partly off the
// roof. Direction 0 is dark, so only one half of the audit can see each fault.
test "either kind of fault is caught at every point of every band" {
  (width, height) = each((9, 33), (25, 2), (1, 130))
  sun = SunTable.new([[0; months], [1; months]])
  open = SkyMasks.new(width, height, 2, (_, _, _) => true)
  coding = Coding {
    shared: [0b11, 0b01],
    choices: List.filled(width * height, 0),
    starts: List.filled(width * height + 1, 0),
  }

  open_roof = Roof.assemble(width, height, sun, coding, (_, _) => 0)
  expect keeps_promises(open_roof, open, :basis_points(0))
  for point in 0..width * height {
    shaded = SkyMasks.new(width, height, 2, (x, y, k) => (y * width + x, k) != (point, 0))
    expect not keeps_promises(open_roof, shaded, :basis_points(10_000))

    var lossy = copy coding
    lossy.choices[point] = 1
    lossy_roof = Roof.assemble(width, height, sun, lossy, (_, _) => 0)
    expect not keeps_promises(lossy_roof, open, :basis_points(9999))
    expect keeps_promises(lossy_roof, open, :basis_points(10_000))
  }
}

test "a gain in any month is caught, whatever the allowance" {
  allowance = each(Allowance.basis_points(10_000), :fixed([u32.max_value(); months]))
  var kept = [u32(7); months]
  expect is_allowed(kept, [7; months], allowance)
  kept[each(0..months)] = 8
  expect not is_allowed(kept, [7; months], allowance)
}

test "a loss in any month is held to that month's allowance" {
  month = each(0..months)
  var kept = [u32(100); months], amounts = [u32(5); months]
  kept[month] = 98
  amounts[month] = 2
  expect is_allowed(kept, [100; months], :fixed(amounts))
  amounts[month] = 1
  expect not is_allowed(kept, [100; months], :fixed(amounts))
  expect is_allowed(kept, [100; months], :basis_points(200))
  expect not is_allowed(kept, [100; months], :basis_points(199))
}
