// Each direction has a straight shadow. A stride of 1 lists the points in order of place.
fn shadows(stride: Int) -> SkyMasks {
  SkyMasks.new(80, 60, 40, (x, y, direction) => {
    point = (y * 80 + x) * stride % 4800
    point % 80 + point / 80 * (direction % 2) > 2 * direction + 3
  })
}

test "only points that are out of order are sorted" {
  expect sorted_if_scattered(shadows(1)) is none
  expect sorted_if_scattered(shadows(1777)) is not none
}

// Few kinds of word make for long ties.
test "sorting puts the masks in order, and gives each point the place of its own" (
  first: [Bool; 3],
  rest: List<[Bool; 3]>,
) {
  kinds = [first] + rest
  masks = SkyMasks.new(kinds.size, 1, 192, (x, _, direction) => kinds[x][direction / 64])
  sorted = Sorted.new(masks)
  found = List.filled_by(kinds.size, place => sorted.masks.mask_words(place))
  expect found.is_sorted()
  expect sorted.places.sorted() == List<Size>.filled_by(kinds.size, place => place)
  expect every point, place in sorted.places { found[place] == masks.mask_words(point) }
}
