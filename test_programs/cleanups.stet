// Hooks that compute in their cleanups, on the real clock. test/cleanups.sh runs this.
//
// In each case `a` sleeps until its deadline, and then computes forever. The program can only
// end if the runtime stops that.

import shutdown
import tasks
import /test/support/spend { spin }

fn compute_and_yield() {
  while Clock.monotonic() < MonotonicTime.distant_future() { _ = tasks.yield_now() }
}

unique type Spinner {} cleanup spin()

fn clean_up_at_deadline(kind: Str) {
  _ = tasks.sleep(1h)
  match kind {
    "no_cleanup" => spin()
    "yields" => as_cleanup(compute_and_yield)
    "as_cleanup" => as_cleanup(spin)
    "uncanceled" => tasks.uncanceled(forever, spin)
    "value" => { _held = Spinner {} }
    else => panic("test/cleanups.sh passes one of those")
  }
}

// `a` depends on each of the others, which all take `time`.
fn drain_and_print(kind: Text, others: Size, time: Duration, grace: Duration) {
  names = List.filled_by(others, i => "db {i}")
  shutdown.scope((edit hooks) => {
    hooks.register("a", names, _ => clean_up_at_deadline(kind))
    for name in names {
      hooks.register(name, [], _ => { _ = tasks.sleep(time) })
    }

    report = hooks.drain(grace)
    Console.print("a {report.entries[0].outcome}")
    finished = report.entries.count(entry => entry.outcome is :finished)
    abandoned = report.entries.count(entry => entry.outcome is :abandoned(_))
    Console.print("{finished} finished, {abandoned} abandoned")
  })
}

fn main() {
  match Env.args() {
    [kind, "one_share_left"] => drain_and_print("{kind}", 1, 100ms, 1s)
    [kind, "many_shares_left"] => drain_and_print("{kind}", 39, 1ms, 12s)
    else => panic("test/cleanups.sh passes one of those")
  }
}
