// Rectangles on a roof's grid.

// A rectangle of roof points, from (x, y) up to but not including (x + width, y + height).
pub data Panel { x: Int, y: Int, width: Int, height: Int }

pub spec fn Panel.covers(self, x: Int, y: Int) -> Bool {
  @x <= x < @x + @width and @y <= y < @y + @height
}

// Whether two panels cover the same point. Those that only touch don't, and nor does an empty one.
pub spec fn Panel.shares_a_point(self, other: Panel) -> Bool {
  max(@x, other.x) < min(@x + @width, other.x + other.width)
    and max(@y, other.y) < min(@y + @height, other.y + other.height)
}

// Whether a plan is in rows with at least the gap between them, and between neighbors in a row. It
// has to be listed by y and then by x.
pub spec fn is_in_rows(plan: [Panel], gap: Int) -> Bool {
  every i in 1..plan.size {
    (last, next) = (plan[i - 1], plan[i])
    if next.y == last.y {
      next.width == last.width
        and next.height == last.height
        and next.x >= last.x + last.width + gap
    } else {
      next.y >= last.y + last.height + gap
    }
  }
}

internal fn Panel.has(self, x: Int, y: Int) -> Bool {
  claim result == @covers(x, y)

  @x <= x < @x + @width and @y <= y < @y + @height
}

internal fn Panel.overlaps(self, other: Panel) -> Bool {
  claim result == @shares_a_point(other)

  (x, y) = (max(@x, other.x), max(@y, other.y))
  x < @x + @width and x < other.x + other.width and y < @y + @height and y < other.y + other.height
}

internal fn Panel.fits(self, roof_width: Size, roof_height: Size) -> Bool {
  0 <= @x <= roof_width
    and 0 <= @y <= roof_height
    and 0 <= @width <= roof_width - @x
    and 0 <= @height <= roof_height - @y
}
