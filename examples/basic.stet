import shademask { Panel, SkyMasks, SunTable, pack }

fn main() {
  // A row for each direction of the sky, with its sunlight in each of the 12 months.
  sun = SunTable.new([[500; 12], [300; 12], [195; 12], [5; 12]])

  // 40 by 30 points. A chimney hides direction 1 from a few, and a hill hides 3 from half.
  masks = SkyMasks.new(40, 30, 4, (x, y, direction) => match direction {
    1 => not (x == 10 and 5 <= y < 9)
    3 => x < 20
    else => true
  })

  // No point may lose more than 1% of its sunlight in any month.
  roof = pack(masks, sun, :basis_points(100))

  panel = Panel { x: 8, y: 0, width: 10, height: 17 }
  Console.print("January: {roof.panel_total(panel)[0]}")  // January: 167950
}
