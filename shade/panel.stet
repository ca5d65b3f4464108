// Rectangles on a roof's grid.

// A rectangle of roof points, from (x, y) up to but not including (x + width, y + height).
pub data Panel { x: Int, y: Int, width: Int, height: Int }

pub spec fn Panel.covers(self, x: Int, y: Int) -> Bool {
  @x <= x < @x + @width and @y <= y < @y + @height
}

internal fn Panel.fits(self, roof_width: Size, roof_height: Size) -> Bool {
  0 <= @x <= roof_width
    and 0 <= @y <= roof_height
    and 0 <= @width <= roof_width - @x
    and 0 <= @height <= roof_height - @y
}
