// Replaces the masks of a part of the roof that was surveyed again. The new masks are packed by
// themselves, and spliced in without any more rounding. The splice is audited.

part of roof

// Puts new masks in place of the old ones, with their first point at (x, y). They're rounded as
// `pack` would round them, and no other point's decoded mask changes.
pub fn Roof.patch(edit self, masks: SkyMasks, x: Int, y: Int, allowance: Allowance)
    fails OffRoof | DirectionsDiffer {
  spec place = Panel { x, y, width: masks.width, height: masks.height }

  claim succeeds == (@has_panel(place) and masks.directions == @sun.rows.size)
  claim (fails OffRoof {}) == not @has_panel(place)
  claim if fails or masks.width * masks.height == 0 { identical(self, old self) }
  claim @width == old @width and @height == old @height and @sun == old @sun
  claim @marks == old @marks and (@index is none) == (old @index is none)
  claim if succeeds {
    pack(masks, @sun, allowance) returns rounded and @is_spliced(old self, rounded, place)
  }

  area = Panel { x, y, width: masks.width, height: masks.height }
  if not area.fits(@width, @height) { fail OffRoof {} }
  patch = pack(masks, @sun, allowance)
  if masks.points() == 0 { return }

  var patched = @spliced(patch, area)
  if not patched.is_splice(self, patch, area) { panic("a splice changes just its own points") }
  had_index = @index is not none
  patched.marks = @marks
  self = patched
  if had_index { @add_index() }
}

// Shared masks, each kept once and numbered in the order that they came.
type MaskNumbers { numbers: Map<List<u64>, Number> = Map() }

fn MaskNumbers.number(edit self, mask: [u64]) -> Number {
  @numbers.get_or_insert(mask, @numbers.size)
}

// Returns a roof with the patch's decoded masks in the area and this one's elsewhere, and with no
// marks or index. Nothing is carried over from the points that were replaced, so their shared masks
// are dropped unless another point uses them.
fn Roof.spliced(self, patch: Roof, area: Panel) -> Roof {
  claim result.width == @width and result.height == @height and result.sun == @sun
  claim result.index is none

  bases = @cheapest_bases(patch, area)
  var shared = MaskNumbers {}, coding = Coding {}, flips = List<Size>()
  var mask = List.filled(words_for(@sun.directions()), u64(0))
  for y in 0..@height {
    for x in 0..@width {
      base = if area.has(x, y) {
        point = (y - area.y) * area.width + (x - area.x)
        patch.decode_point(point, edit mask)
        bases.chunk(patch.choices.at(point), mask.size)
      } else {
        @decode_point(y * @width + x, edit mask)
        @chosen_mask(y * @width + x)
      }

      each_bit(mask.size, i => mask[i] ^ base[i], direction => flips.push(direction))
      coding.choices.push(shared.number(base))
      coding.starts.push(flips.size)
    }
  }

  for base, _ in shared.numbers { coding.shared.extend(base) }
  starts = copy coding.starts
  Roof.assemble(@width, @height, @sun, coding, (point, k) => flips[starts[point] + k]) catch _ {
    panic("flips are found in rising order")
  }
}

// Returns a mask to store in place of each of the patch's shared masks. That's the same mask,
// unless so few points use it that it's cheaper to correct the one of a neighbor outside the area.
// Otherwise every small patch would add a shared mask.
fn Roof.cheapest_bases(self, patch: Roof, area: Panel) -> List<u64> {
  var users = List.filled(patch.shared_mask_count(), 0)
  patch.choices.each_in(0, patch.choices.size, (_, choice) => { users[choice] += 1 })

  // A new mask may serve later patches too, so it's counted at half its price. That gave the
  // smallest roofs when surveys were patched in a point at a time.
  var bases = copy patch.shared, costs = List.filled(users.size, mask_price(@sun.directions()) / 2)
  for point in 0..patch.choices.size {
    (x, y) = (area.x + point % area.width, area.y + point / area.width)
    (choice, own) = (patch.choices.at(point), patch.chosen_mask(point))
    for (next_x, next_y) in [(x, y - 1), (x - 1, y), (x + 1, y), (x, y + 1)] {
      if area.has(next_x, next_y) or not (0 <= next_x < @width and 0 <= next_y < @height) {
        continue
      }

      other = @chosen_mask(next_y * @width + next_x)
      cost = users[choice] * bits.distance(own, other)
      if cost < costs[choice] {
        costs[choice] = cost
        bases.chunk(choice, other.size).copy_from(other)
      }
    }
  }

  bases
}

fn Roof.chosen_mask(self, point: Size) -> [u64] {
  @shared.chunk(@choices.at(point), words_for(@sun.directions()))
}

// Whether each point's decoded mask is the patch's in the area, and the old roof's elsewhere.
fn Roof.is_splice(self, before: Roof, patch: Roof, area: Panel) -> Bool {
  require before.width == @width, before.sun == @sun, patch.sun == @sun
  claim if result { @is_spliced(before, patch, area) }

  var mask = List.filled(words_for(@sun.directions()), u64(0)), wanted = copy mask
  for y in 0..@height {
    for x in 0..@width {
      invariant every column in 0..x { @is_spliced_at(before, patch, area, column, y) }

      @decode_point(y * @width + x, edit mask)
      if area.has(x, y) {
        patch.decode_point((y - area.y) * area.width + (x - area.x), edit wanted)
      } else {
        before.decode_point(y * @width + x, edit wanted)
      }

      if mask != wanted { return false }
    }
  }

  true
}
