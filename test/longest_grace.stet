// A budget can have more nanoseconds than an Int holds. The real runtime's limits on a hook mustn't
// take that for a short time.

import shutdown
import /test/support/spend { compute_for, wait }

data Unfinished { report: Text }

fn compute_and_wait() {
  compute_for(100ms)
  wait(20ms)
}

fn main() {
  // The first two are just past 2^63 and 2^64 nanoseconds.
  for ms in [9_223_372_036_860, 18_446_744_073_715, Int.max_value()] {
    report = shutdown.scope((edit hooks) => {
      hooks.register("only", [], _ => compute_and_wait())
      hooks.drain(Duration.from_ms(ms))
    })

    if not report.is_clean() { fail Unfinished { report: "{report}" } }
  }
}
