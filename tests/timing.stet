// What the scripts that time packing have in common.

import random
import shademask { Allowance, Roof, SkyMasks, SunTable, pack }

// A packed roof, and how long it took.
pub data Timed { roof: Roof, time: Duration }

// The best of three tries, since other scripts run beside this one.
pub fn timed(masks: SkyMasks, sun: SunTable, allowance: Allowance) -> Timed {
  tries = List.filled_by(3, _ => {
    start = Clock.monotonic()
    roof = pack(masks, sun, allowance)
    Timed { roof, time: Clock.monotonic() - start }
  })

  tries.min_by(each_try => each_try.time) else panic("there were tries")
}

pub fn ensure_near(time: Duration, usual: Duration, name: Str) {
  Console.print("{name}: {time.ms()} ms, against {usual.ms()} ms")
  if time > usual * 5 { panic("expected packing to take at most five times as long") }
}

// Returns the numbers of some points, in a random order.
pub fn shuffled(points: Size, seed: Int) -> List<Size> {
  var rng = random.new(seed), order = List<Size>.filled_by(points, point => point)
  rng.shuffle(edit order)
  order
}

// Returns the masks of some points, in the order given.
pub fn listed(bytes: [u8], order: [Size], directions: Size) -> List<u8> {
  var moved = List<u8>()
  for point in order { moved.extend(bytes.chunk(point, directions.ceil_div(8))) }
  moved
}

pub fn open_bytes(points: Size, directions: Size) -> List<u8> {
  var mask = List.filled(directions.ceil_div(8), u8(0)), bytes = List<u8>()
  for direction in 0..directions { mask[direction / 8] |= u8(1) << (direction % 8) }
  for _ in 0..points { bytes.extend(mask) }
  bytes
}

pub fn block(edit mask: [u8], first: Size, count: Size) {
  for direction in first..first + count { mask[direction / 8] &= ~(u8(1) << (direction % 8)) }
}
