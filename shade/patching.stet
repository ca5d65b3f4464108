// Replaces the masks of a part of the roof that was surveyed again. The new masks are packed by
// themselves. Then the whole roof is packed again from its decoded masks, without any more
// rounding, so how it's stored doesn't depend on how it was before. The result is audited.

part of roof

// Puts new masks in place of the old ones, with their first point at (x, y). They're rounded as
// `pack` would round them, and no other point's decoded mask changes.
pub fn Roof.patch(edit self, masks: SkyMasks, x: Int, y: Int, allowance: Allowance)
    fails OffRoof | DirectionsDiffer {
  spec place = Panel { x, y, width: masks.width, height: masks.height }

  claim succeeds == (@has_panel(place) and masks.directions == @sun.rows.size)
  claim (fails OffRoof {}) == not @has_panel(place)
  claim if fails or masks.width * masks.height == 0 { identical(self, old self) }
  claim @width == old @width and @height == old @height and @sun == old @sun
  claim @marks == old @marks and @has_no_index() == (old self).has_no_index()
  claim if succeeds {
    pack(masks, @sun, allowance) returns rounded and @is_spliced(old self, rounded, place)
  }

  area = Panel { x, y, width: masks.width, height: masks.height }
  if not area.fits(@width, @height) { fail OffRoof {} }
  patch = pack(masks, @sun, allowance)
  if masks.points() == 0 { return }

  var patched = @spliced(patch, area)
  if not patched.is_splice(self, patch, area) { panic("a splice changes just its own points") }
  had_index = @index is not none
  patched.marks = @marks
  self = patched
  if had_index { @add_index() }
}

// Returns a roof with the patch's decoded masks in the area and this one's elsewhere, and with no
// marks or index.
fn Roof.spliced(self, patch: Roof, area: Panel) -> Roof {
  claim result.width == @width and result.height == @height and result.sun == @sun
  claim result.has_no_index()

  masks = SkyMasks.filled_by(@width, @height, @sun.directions(), (point, edit mask) => {
    (x, y) = (point % @width, point / @width)
    if area.has(x, y) {
      patch.decode_point((y - area.y) * area.width + (x - area.x), edit mask)
    } else {
      @decode_point(point, edit mask)
    }
  })

  pack_exactly(masks, @sun)
}

// Whether each point's decoded mask is the patch's in the area, and the old roof's elsewhere.
fn Roof.is_splice(self, before: Roof, patch: Roof, area: Panel) -> Bool {
  require before.width == @width, before.sun == @sun, patch.sun == @sun
  claim if result { @is_spliced(before, patch, area) }

  var mask = List.filled(words_for(@sun.directions()), u64(0)), wanted = copy mask
  for y in 0..@height {
    for x in 0..@width {
      invariant every column in 0..x { @is_spliced_at(before, patch, area, column, y) }

      @decode_point(y * @width + x, edit mask)
      if area.has(x, y) {
        patch.decode_point((y - area.y) * area.width + (x - area.x), edit wanted)
      } else {
        before.decode_point(y * @width + x, edit wanted)
      }

      if mask != wanted { return false }
    }
  }

  true
}
