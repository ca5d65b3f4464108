// Lemmas about how a roof is assembled.

part of roof

// Whether `bytes` has a point's corrections, `shift` fields on from where the roof will have them.
spec fn Coding.has_point(
  self,
  bytes: [u8],
  point: Int,
  shift: Int,
  directions: Int,
  width: Int,
) -> Bool {
  opaque
  0 <= point < @choices.size
    and point + 1 < @starts.size
    and @starts[point] <= @starts[point + 1]
    and (@choices[point] + 1) * ((directions + 63) / 64) <= @shared.size
    and are_corrections_of(
      shared_mask(@shared, directions, @choices[point]),
      fields(bytes, width, @starts[point] + shift, @starts[point + 1] + shift),
    )
}

// Whether `bits` has the corrections of the run of points that begins at `first`, and no more.
spec fn Coding.has_run(self, bits: BitString, first: Int, directions: Int, width: Int) -> Bool {
  opaque
  end = min(first + run_of_points, @choices.size)
  0 <= first <= end < @starts.size
    and bits.size == (@starts[end] - @starts[first]) * width
    and every point in first..end {
      @starts[first] <= @starts[point]
        and @starts[point + 1] <= @starts[end]
        and @has_point(bits.bytes, point, -@starts[first], directions, width)
    }
}

proof fn chunk_is_shared_mask(shared: [u64], directions: Int, number: Int) {
  spec words = (directions + 63) / 64

  require number >= 0, directions > 0, number * words + words <= shared.size

  claim as_bools(shared[number * words..number * words + words], directions)
    == shared_mask(shared, directions, number)
}

proof fn point_is_copied(
  coding: Coding,
  point: Int,
  from: [u8],
  from_shift: Int,
  to: [u8],
  to_shift: Int,
  directions: Int,
  width: Int,
) {
  require 0 <= point < coding.starts.size - 1,
    coding.has_point(from, point, from_shift, directions, width)

  spec start = coding.starts[point]
  spec stop = coding.starts[point + 1]

  require every i in start + to_shift..stop + to_shift {
    field(to, width, i) == field(from, width, i - to_shift + from_shift)
  }

  claim coding.has_point(to, point, to_shift, directions, width)
}

proof fn runs_start_at_their_points(
  coding: Coding,
  parts: [BitString],
  directions: Int,
  width: Int,
  run: Int,
) {
  require coding.starts.size == coding.choices.size + 1, coding.starts[0] == 0
  require 0 <= run <= parts.size, run * run_of_points <= coding.choices.size
  require every k, part in parts { coding.has_run(part, k * run_of_points, directions, width) }
  decreases run
  claim start_of(parts, run) == coding.starts[run * run_of_points] * width

  if run > 0 {
    runs_start_at_their_points(coding, parts, directions, width, run - 1)
  }
}

proof fn joined_runs_have_every_point(
  coding: Coding,
  parts: [BitString],
  joined: BitString,
  directions: Int,
  width: Int,
) {
  require coding.starts.size == coding.choices.size + 1, coding.starts[0] == 0, width >= 0
  require parts.size * run_of_points >= coding.choices.size
  require every k, part in parts { coding.has_run(part, k * run_of_points, directions, width) }
  require every k, part in parts {
    bit_string.has_same_bits(joined.bytes, start_of(parts, k), part.bytes, 0, part.size)
  }

  claim every point in 0..coding.choices.size {
    coding.has_point(joined.bytes, point, 0, directions, width)
  } by {
    run = point / run_of_points
    first = coding.starts[run * run_of_points]
    end = coding.starts[min(run * run_of_points + run_of_points, coding.choices.size)]
    runs_start_at_their_points(coding, parts, directions, width, run)
    bit_string.fields_are_copied(joined.bytes, first, parts[run].bytes, end - first, width)
    point_is_copied(coding, point, parts[run].bytes, -first, joined.bytes, 0, directions, width)
  }
}

proof fn coded_points_are_valid(code: Code, coding: Coding, bytes: [u8], width: Int) {
  spec directions = code.sun.rows.size
  spec points = coding.choices.size

  require code.shared == coding.shared,
    code.choices.size == points,
    coding.starts.size == points + 1
  require code.shared_light.size == code.shared.size / ((directions + 63) / 64)
  require every n, light in code.shared_light {
    code.sun.is_light(light, shared_mask(code.shared, directions, n))
  }

  require every p, choice in coding.choices { code.choices.number(p) == choice }
  require every p, start in coding.starts { code.starts.number(p) == start }
  require code.corrections.has_bits(bytes, width)
  require every p in 0..points { coding.has_point(bytes, p, 0, directions, width) }

  claim code.is_valid()
}
