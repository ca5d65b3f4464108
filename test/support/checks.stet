// The checks that several scripts make.

import shademask { Roof, pack }

// A script's way to say `expect`, which only a test can use.
pub fn ensure(holds: Bool, promise: Str) {
  if not holds { panic("expected that {promise}") }
}

// The roof has no index or marks.
pub fn ensure_compact(roof: Roof) {
  fresh = pack(roof.decode(), roof.sun, :basis_points(0))
  ensure(2 * roof.memory_size() <= 3 * fresh.memory_size(), "the roof is compact in memory")
  ensure(2 * roof.to_bytes().size <= 3 * fresh.to_bytes().size, "the roof is compact when saved")
}
