// What the scripts that time packing have in common.

import random
import shademask { Allowance, Roof, SkyMasks, SunTable, pack }
import /examples/sample_roof { Scene, Sky }

// A packed roof, and how long it took.
pub data Timed { roof: Roof, time: Duration }

// Bare roofs with a few vents, and open ones on which up to a tenth of the points have a shadow.
pub fn nearly_open_roofs(points_per_meter: Int, sky: Sky) {
  (width, height, sun) = (16 * points_per_meter, 10 * points_per_meter, sky.sun_table())
  (points, directions) = (width * height, sun.directions())
  usual = timed(sky.survey(points_per_meter), sun, :basis_points(100)).time
  for seed in 0..12 {
    var rng = random.new(seed), bytes = open_bytes(points, directions)
    if seed % 4 == 0 {
      bytes = sky.survey_bytes(Scene.vents(seed, rng.between(1, 3)), points_per_meter)
    } else {
      size = 1 + rng.below(directions >> rng.between(1, 9))
      for _ in 0..(points / 10) >> rng.below(10) {
        edit mask = bytes.chunk(rng.below(points), directions.ceil_div(8))
        block(edit mask, rng.below(directions - size), size)
      }
    }

    masks = SkyMasks.from_bytes(width, height, directions, bytes)
    for share in [0, 100, 500] {
      name = "nearly open roof {seed} of {points} points, at {share} basis points"
      ensure_near(timed(masks, sun, :basis_points(share)).time, usual, name)
    }
  }
}

// The best of three tries, since other scripts run beside this one.
pub fn timed(masks: SkyMasks, sun: SunTable, allowance: Allowance) -> Timed {
  tries = List.filled_by(3, _ => {
    start = Clock.monotonic()
    roof = pack(masks, sun, allowance)
    Timed { roof, time: Clock.monotonic() - start }
  })

  tries.min_by(each_try => each_try.time) else panic("there were tries")
}

pub fn ensure_near(time: Duration, usual: Duration, name: Str) {
  Console.print("{name}: {time.ms()} ms, against {usual.ms()} ms")
  if time > usual * 5 { panic("expected packing to take at most five times as long") }
}

// Returns the numbers of some points, in a random order.
pub fn shuffled(points: Size, seed: Int) -> List<Size> {
  var rng = random.new(seed), order = List<Size>.filled_by(points, point => point)
  rng.shuffle(edit order)
  order
}

// Returns the masks of some points, in the order given.
pub fn listed(bytes: [u8], order: [Size], directions: Size) -> List<u8> {
  var moved = List<u8>()
  for point in order { moved.extend(bytes.chunk(point, directions.ceil_div(8))) }
  moved
}

pub fn open_bytes(points: Size, directions: Size) -> List<u8> {
  var mask = List.filled(directions.ceil_div(8), u8(0)), bytes = List<u8>()
  for direction in 0..directions { mask[direction / 8] |= u8(1) << (direction % 8) }
  for _ in 0..points { bytes.extend(mask) }
  bytes
}

pub fn block(edit mask: [u8], first: Size, count: Size) {
  for direction in first..first + count { mask[direction / 8] &= ~(u8(1) << (direction % 8)) }
}
