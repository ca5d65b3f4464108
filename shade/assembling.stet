// Builds a roof from its shared masks and each point's corrections.

part of roof

// What a roof is made from, apart from the directions that its corrections flip.
internal data Coding {
  // The shared masks, one after another.
  shared: List<u64> = [],

  // Which shared mask each point uses.
  choices: List<Number> = [],

  // Point p has starts[p + 1] - starts[p] corrections.
  starts: List<Number> = [0],
}

// A point's corrections aren't for directions of the sky in rising order.
internal data BadFlips {}

// `flip_at(point, k)` is the direction of a point's correction number k.
internal inline fn Roof.assemble(
  width: Size,
  height: Size,
  take sun: SunTable,
  take coding: Coding,
  flip_at: pure fn(Size, Size) -> Int,
) -> Roof fails BadFlips {
  require is_possible_size(width, height, sun.directions())
  require coding.choices.size == width * height, coding.starts.size == width * height + 1
  require coding.starts[0] == 0
  claim if succeeds {
    result.width == width and result.height == height and result.sun == sun
  }

  claim if succeeds { result.has_no_marks() and result.has_no_index() }

  directions = sun.directions()
  correction_bits = bits_to_choose(2 * directions)
  parts = parallel.filled_by(coding.choices.size.ceil_div(run_of_points), run => {
    coding.corrections(run * run_of_points, directions, correction_bits, flip_at)
  })

  ((choices, starts), (joined, shared_light)) = parallel.both_complete(
    () => (PackedNumbers.new(coding.choices), PackedNumbers.new(coding.starts)),
    () => (BitString.joined(parts), lights_through(sun, coding.shared)),
  )

  proof joined_runs_have_every_point(coding, parts, joined, directions, correction_bits)
  spec bytes = joined.bytes
  corrections = PackedNumbers.of_bits(joined, coding.starts[width * height], correction_bits)
  spec code = Code { sun, shared: coding.shared, shared_light, choices, starts, corrections }
  proof coded_points_are_valid(code, coding, bytes, correction_bits)
  Roof {
    width,
    height,
    sun,
    shared: take coding.shared,
    shared_light,
    choices,
    starts,
    corrections,
    marks: PointSet.new(width, height),
  }
}

// Returns the corrections of the run of points that begins at `first`, in `width` bits each.
simd fn Coding.corrections(
  self,
  first: Size,
  directions: Size,
  width: FieldWidth,
  flip_at: pure fn(Size, Size) -> Int,
) -> BitString fails BadFlips {
  require first < @choices.size, @starts.size == @choices.size + 1
  require 0 < 2 * directions <= 1 << width
  claim if succeeds { @has_run(result, first, directions, width) }

  end = min(first + run_of_points, @choices.size)
  var writer = BitWriter.new((@starts[end] - @starts[first]) * width)
  for point in first..end {
    invariant writer.is_sound() and writer.size() == (@starts[point] - @starts[first]) * width
    invariant every p in first..point {
      @starts[first] <= @starts[p] and @starts[p + 1] <= @starts[point]
    }

    invariant every p in first..point {
      @has_point(writer.written(), p, -@starts[first], directions, width)
    }

    spec before = writer.written()
    spec done = @starts[point] - @starts[first]
    mask = @shared.chunk(@choices[point], words_for(directions))
    count = Size(@starts[point + 1] - @starts[point])
    put_corrections(
      edit writer,
      proof_only(done),
      mask,
      count,
      directions,
      width,
      k => flip_at(point, k),
    )
    proof chunk_is_shared_mask(@shared, directions, @choices[point])
    prove every p in first..point {
      @has_point(writer.written(), p, -@starts[first], directions, width)
    } by {
      point_is_copied(
        self,
        p,
        before,
        -@starts[first],
        writer.written(),
        -@starts[first],
        directions,
        width,
      )
    }
  }

  bits = writer.finish()

  bits
}

// Writes one point's corrections, after the `done` that have been written.
inline fn put_corrections(
  edit writer: BitWriter,
  done: ProofOnly<Int>,
  mask: [u64],
  count: Size,
  directions: Size,
  width: FieldWidth,
  flip_at: fn(Size) -> Int,
) fails BadFlips {
  proved require writer.is_sound(),
    done >= 0,
    writer.size() == done * width,
    2 * directions <= 1 << width
  claim if succeeds {
    writer.is_sound()
      and writer.size() == (done + count) * width
      and (every i in 0..done {
        field(writer.written(), width, i) == field((old writer).written(), width, i)
      })
      and are_corrections_of(
        as_bools(mask, directions),
        fields(writer.written(), width, done, done + count),
      )
  }

  spec var corrections: [Int] = []
  var previous = -1
  for k in 0..count {
    invariant writer.is_sound() and writer.size() == (done + k) * width
    invariant every i in 0..done {
      field(writer.written(), width, i) == field((old writer).written(), width, i)
    }

    invariant corrections.size == k
      and every i in 0..k { corrections[i] == field(writer.written(), width, done + i) }
    invariant are_corrections_of(as_bools(mask, directions), corrections)
    invariant previous == if k == 0 { -1 } else { corrections[k - 1] / 2 }

    direction = flip_at(k)

    // A direction that was flipped twice would count twice in totals, but not at all in the mask.
    if not (previous < direction < directions) { fail BadFlips {} }
    correction = 2 * direction + Int(has_bit(mask, direction))
    spec before = writer.written()
    writer.put(u64(correction), width)
    proof bit_string.field_is_added(before, writer.written(), done + k, width)
    spec corrections = corrections + [correction]
    previous = direction
  }
}

// Returns the sunlight through each shared mask. Each is much like the one before it.
fn lights_through(sun: SunTable, shared: [u64]) -> List<MonthlyLight> {
  claim result.size == shared.size / words_for(sun.directions())
  claim every number, light in result {
    sun.is_light(light, shared_mask(shared, sun.rows.size, number))
  }

  words = words_for(sun.directions())
  var lights = List.filled(shared.size / words, [u32(0); months])
  lights.parallel_chunks(run_of_masks, (first, edit run) => {
    invariant every n in 0..min(first, lights.size) {
      sun.is_light(lights[n], shared_mask(shared, sun.rows.size, n))
    }

    light_run(sun, shared, first, edit run)
  })

  lights
}

inline fn light_run(sun: SunTable, shared: [u64], first: Size, edit run: [MonthlyLight]) {
  claim every k, light in run {
    sun.is_light(light, shared_mask(shared, sun.rows.size, first + k))
  }

  words = words_for(sun.directions())
  run[0] = sun.light_through(shared.chunk(first, words))
  proof chunk_is_shared_mask(shared, sun.rows.size, first)
  for k in 1..run.size {
    (before, after) = (shared.chunk(first + k - 1, words), shared.chunk(first + k, words))
    run[k] = sun.light_after(run[k - 1], before, after)
  }
}
