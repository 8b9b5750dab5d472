// A hook that works for half of its budget has to finish. Only the real runtime limits CPU time.

import cores
import shutdown

data Unfinished { outcome: Text }

// Takes about a millisecond.
fn checksum(seed: u64) -> u64 {
  var sum = seed
  for _ in 0..500_000 { sum = (sum *% 6364136223846793005) +% (sum >> 7) }
  sum
}

fn work_for(time: Duration) {
  seeds = List.filled_by(16, i => u64.wrap(i + 1))
  end = Clock.monotonic() + time
  while Clock.monotonic() < end {
    if cores.map(seeds, checksum).has(0) { panic("this only keeps the work from being skipped") }
  }
}

fn main() {
  report = shutdown.scope((edit hooks) => {
    hooks.register("flush", [], budget => work_for(budget / 2))
    hooks.drain(3s)
  })

  if not report.is_clean() { fail Unfinished { outcome: "{report}" } }
}
