// Short ways to write the places on a roof.

import shademask { Panel, Point }

pub fn at(x: Int, y: Int) -> Point { Point { x, y } }

pub fn panel(x: Int, y: Int, width: Int, height: Int) -> Panel { Panel { x, y, width, height } }

// Lists them row by row.
pub fn points_under(area: Panel) -> List<Point> {
  List.filled_by(area.width * area.height, i => {
    at(area.x + i % area.width, area.y + i / area.width)
  })
}
