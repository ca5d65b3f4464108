// A script's way to say `expect`, which only a test can use.

pub fn ensure(holds: Bool, promise: Str) {
  if not holds { panic("expected that {promise}") }
}
