// Hooks that overrun ahead of one with a minimum, on the real clock. test/overruns.sh runs this.

import io
import shutdown { Report, Sequencer, Terms }
import tasks

data TimeLost { case: Text, report: Text }

fn wait(time: Duration) { _ = tasks.sleep(time) }

fn compute_for(time: Duration) {
  end = Clock.monotonic() + time
  while Clock.monotonic() < end {}
}

fn wait_and_spin(time: Duration) {
  wait(time)
  compute_for(1h)
}

// The last of the hooks has to finish within the grace, though all the others overrun.
//
// A busy machine can only add delays, so one good drain in three shows that they weren't ours.
fn check<E>(case: Str, grace: Duration, register: scope fn(edit Sequencer) fails E) {
  for attempt in 1..=3 {
    (report, took) = shutdown.scope((edit hooks) => {
      register(edit hooks)
      if not hooks.plan(grace).fits() { panic("each of these plans fits") }
      began = Clock.monotonic()
      (hooks.drain(grace), Clock.monotonic() - began)
    })

    if took < grace and only_last_finished(report) { return }
    if attempt == 3 { fail TimeLost { case, report: "{report}" } }
  }
}

fn only_last_finished(report: Report) -> Bool {
  last = report.entries.size - 1
  report.entries[last].outcome is :finished
    and report.entries[..last].all(entry => entry.outcome is :abandoned(:overran))
}

fn register_web_and_log(edit hooks: Sequencer, web: concurrent fn()) {
  from web

  hooks.register("web", [], _ => web())
  hooks.register_with("log", [], Terms { minimum: 50ms, cap: 50ms }, _ => wait(10ms), is_last: true)
  if hooks.plan(1s).entries.map(entry => entry.budget) != [950ms, 50ms] {
    panic("the plan changed")
  }
}

fn save_in_cleanup() {
  wait(forever)
  as_cleanup(() => io.save("cleanup.txt", "saved")) catch e { Log.line("{e}") }
}

fn main() {
  check("the log", 1s, (edit hooks) => register_web_and_log(edit hooks, () => wait_and_spin(900ms)))
  check("a cleanup", 1s, (edit hooks) => register_web_and_log(edit hooks, save_in_cleanup))
  check("the database", 1s, (edit hooks) => {
    hooks.register_with("web", ["db"], Terms { minimum: 900ms }, _ => wait_and_spin(850ms))
    hooks.register_with("db", [], Terms { minimum: 100ms }, _ => wait(60ms))
  })
}
