// Short ways to write small roofs.

import shademask { Roof, SkyMasks, SunTable, pack }

// Takes each point's sunlight in every month, from 0 to 15, with a slash between rows.
pub fn drawn_masks(picture: Str) -> SkyMasks {
  rows = picture.split('/').map(row => row.words().map(word => word.to_int() else panic("{word}")))
  SkyMasks.new(rows[0].size, rows.size, 4, (x, y, direction) => (rows[y][x] >> direction) & 1 == 1)
}

pub fn drawn(picture: Str) -> Roof {
  pack(drawn_masks(picture), SunTable.new([[1; 12], [2; 12], [4; 12], [8; 12]]), :basis_points(0))
}
