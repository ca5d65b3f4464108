// Gives back the points' decoded masks.

part of roof

// Returns whether each direction is open at a point, after rounding.
pub fn Roof.mask_at(self, x: Int, y: Int) -> List<Bool> fails OffRoof {
  claim succeeds == (0 <= x < @width and 0 <= y < @height)
  claim if succeeds { result == @mask(y * @width + x) }

  var mask = List.filled(words_for(@sun.directions()), u64(0))
  @decode_point(point_index(@width, @height, x, y), edit mask)
  List.filled_by(@sun.directions(), direction => has_bit(mask, direction))
}

// Returns every point's mask, after rounding.
pub fn Roof.decode(self) -> SkyMasks {
  claim result.has_size(@width, @height, @sun.rows.size)
  claim every point in 0..@width * @height { result.mask(point) == @mask(point) }

  var list = MaskList.new(@choices.size, @sun.directions())
  var mask = List.filled(words_for(@sun.directions()), u64(0))
  for point in 0..@choices.size {
    invariant every p in 0..point {
      every d in 0..@sun.rows.size { list.is_open(p, d) == @mask(p)[d] }
    }

    @decode_point(point, edit mask)
    list.put(point, mask)
  }

  list.to_masks(@width, @height)
}

internal fn Roof.decode_point(self, point: Size, edit mask: [u64]) {
  require mask.size == words_for(@sun.directions())
  claim as_bools(mask, @sun.rows.size) == @mask(point)

  choice = @choices.at(point)
  mask.copy_from(@shared.chunk(choice, mask.size))
  (start, stop) = (@starts.at(point), @starts.at(point + 1))
  proof chunk_is_shared_mask(@shared, @sun.rows.size, choice)
  for i in start..stop {
    invariant as_bools(mask, @sun.rows.size)
      == with_flips(@code().chosen_mask(point), @corrections.numbers(start, i))

    prove @corrections.numbers(start, i + 1)[..i - start] == @corrections.numbers(start, i)
    flip_bit(edit mask, @corrections.at(i) / 2)
  }
}
