// Times proposals for a surveyed roof of 320 by 200 points, in a built program.

import shademask { Layout, ProposalRules, Roof }
import /test/support/checks { ensure }
import /test/support/proposing { a_billion_tiles, forty_panels, marked_roof }

fn main() {
  packed = marked_roof()
  for layout in Layout.all {
    ensure_fast(Roof.from_bytes(packed.to_bytes(), layout), forty_panels, "forty, {layout.name}")
  }

  // A count that there's no room for costs nothing.
  ensure_fast(packed, a_billion_tiles, "a billion")
}

fn ensure_fast(roof: Roof, rules: ProposalRules, name: Str) {
  start = Clock.monotonic()
  plan = roof.propose(rules)
  time = Clock.monotonic() - start
  Console.print("{name}: {plan.size} panels in {time.ms()} ms")
  ensure(time < 333ms, "a proposal takes under a third of a second")
}
