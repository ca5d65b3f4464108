// Keep-out points, such as a chimney, a walkway or what lies outside the roof's real edge.

part of roof

// A total was asked for that would cover this keep-out point.
pub data OnKeepOut { point: Point }

OnKeepOut is Shown {
  fn text(self) -> Text {
    "that place covers the keep-out point ({@point.x}, {@point.y})"
  }
}

// Returns whether a point is marked as keep-out.
pub fn Roof.is_marked(self, x: Int, y: Int) -> Bool fails OffRoof {
  claim succeeds == @has_point(x, y)
  claim if succeeds { result == @is_keep_out(x, y) }

  _ = point_index(@width, @height, x, y)
  @marks.contains(Point { x, y })
}

pub fn Roof.mark_rectangle(edit self, area: Panel) fails OffRoof {
  claim succeeds == @has_panel(area) and @has_masks_of(old self)
  claim every y in 0..@height {
    every x in 0..@width {
      @is_keep_out(x, y) == ((old self).is_keep_out(x, y) or (succeeds and area.covers(x, y)))
    }
  }

  if not area.fits(@width, @height) { fail OffRoof {} }
  @marks.put(area, true)
}

pub fn Roof.clear_rectangle(edit self, area: Panel) fails OffRoof {
  claim succeeds == @has_panel(area) and @has_masks_of(old self)
  claim every y in 0..@height {
    every x in 0..@width {
      @is_keep_out(x, y) == ((old self).is_keep_out(x, y) and not (succeeds and area.covers(x, y)))
    }
  }

  if not area.fits(@width, @height) { fail OffRoof {} }
  @marks.put(area, false)
}

pub fn Roof.mark_points(edit self, points: [Point]) fails OffRoof {
  claim succeeds == @has_points(points) and @has_masks_of(old self)
  claim every y in 0..@height {
    every x in 0..@width {
      @is_keep_out(x, y)
        == ((old self).is_keep_out(x, y) or (succeeds and points.has(Point { x, y })))
    }
  }

  @marks.put_points(points, true)
}

pub fn Roof.clear_points(edit self, points: [Point]) fails OffRoof {
  claim succeeds == @has_points(points) and @has_masks_of(old self)
  claim every y in 0..@height {
    every x in 0..@width {
      @is_keep_out(x, y)
        == ((old self).is_keep_out(x, y) and not (succeeds and points.has(Point { x, y })))
    }
  }

  @marks.put_points(points, false)
}
