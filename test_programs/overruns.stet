// Hooks that overrun ahead of one with a minimum, on the real clock. test/overruns.sh runs this.

import io
import shutdown { Report, Sequencer, Terms }
import tasks
import /test/support/spend { compute_for, wait }

data TimeLost { case: Text, report: Text }

fn wait_and_spin(time: Duration) {
  wait(time)
  compute_for(1h)
}

// The last of the hooks has to finish within the grace, though all the others overrun.
//
// A busy machine can only add delays, so one good drain in three shows that they weren't ours.
fn check<E>(case: Str, grace: Duration, register: scope fn(edit Sequencer) fails E) {
  for attempt in 1..=3 {
    (report, took) = shutdown.scope((edit hooks) => {
      register(edit hooks)
      if not hooks.plan(grace).fits() { panic("each of these plans fits") }
      began = Clock.monotonic()
      (hooks.drain(grace), Clock.monotonic() - began)
    })

    if took < grace and only_last_finished(report) { return }
    if attempt == 3 { fail TimeLost { case, report: "{report}" } }
  }
}

fn only_last_finished(report: Report) -> Bool {
  last = report.entries.size - 1
  report.entries[last].outcome is :finished
    and report.entries[..last].all(entry => entry.outcome is :abandoned(:overran))
}

fn register_web_and_log(edit hooks: Sequencer, web: concurrent fn()) {
  from web

  hooks.register("web", [], _ => web())
  hooks.register_with("log", [], Terms { minimum: 50ms, cap: 50ms }, _ => wait(10ms), is_last: true)
  if hooks.plan(1s).entries.map(entry => entry.budget) != [950ms, 50ms] {
    panic("the plan changed")
  }
}

fn save_in_cleanup() {
  wait(forever)
  as_cleanup(() => io.save("cleanup.txt", "saved")) catch e { Log.line("{e}") }
}

// How a hook comes to be computing after its deadline.
type Way = from_the_start | after_a_wait | in_long_batches | in_subtasks | once_interrupted

fn overrun(way: Way, budget: Duration) {
  match way {
    :from_the_start => compute_for(1h)
    :after_a_wait => wait_and_spin(budget - 20ms)
    :in_long_batches => {
      wait(budget - 25ms)
      loop {
        compute_for(20ms)
        _ = tasks.yield_now()
      }
    }
    :in_subtasks => tasks.each_index(3, _ => wait_and_spin(budget - 20ms))
    :once_interrupted => wait_and_spin(forever)
  }
}

// The hooks that overrun, and how much of the grace nobody asks for.
table Shape       | count: Int | is_chain: Bool | budget: Duration | spare: Duration {
  alone           | 1          | false          | 500ms            | 0ms
  side_by_side    | 2          | false          | 500ms            | 0ms
  chain           | 2          | true           | 500ms            | 0ms
  little_to_spare | 2          | false          | 500ms            | 30ms
  much_to_spare   | 1          | false          | 1s               | 1s
}

// The log needs all of its minimum, but for a few milliseconds for each hook before it.
fn check_minimum_is_kept(way: Way, shape: Shape) {
  log_time = 100ms - 12ms * shape.count
  check("{way}, {shape}", shape.budget * shape.count + shape.spare + 100ms, (edit hooks) => {
    for i in 0..shape.count {
      needs: List<Text> = if shape.is_chain and i > 0 { ["{i - 1}"] } else { [] }
      hooks.register_with("{i}", needs, Terms { cap: shape.budget }, budget => overrun(way, budget))
    }

    hooks.register_with("log", [], Terms { minimum: 100ms, cap: 100ms }, is_last: true, hook: _ => {
      wait(1ms)  // Any delay in waking from this adds to its time.
      wait(log_time - 1ms)
    })
  })
}

// With time to spare, it can take a while to get there.
fn check_slow_cleanup_is_reached() {
  check("a slow cleanup", 3s, (edit hooks) => {
    hooks.register_with("web", [], Terms { cap: 1s }, _ => {
      wait(forever)
      compute_for(20ms)
      as_cleanup(() => io.save("slow.txt", "saved")) catch e { Log.line("{e}") }
    })

    hooks.register_with("log", [], Terms { minimum: 1s }, _ => {}, is_last: true)
  })
}

fn main() {
  for way in Way.all {
    for shape in Shape.all { check_minimum_is_kept(way, shape) }
  }

  check_slow_cleanup_is_reached()
  check("the log", 1s, (edit hooks) => register_web_and_log(edit hooks, () => wait_and_spin(900ms)))
  check("a cleanup", 1s, (edit hooks) => register_web_and_log(edit hooks, save_in_cleanup))
  check("the database", 1s, (edit hooks) => {
    hooks.register_with("web", ["db"], Terms { minimum: 900ms }, _ => wait_and_spin(850ms))
    hooks.register_with("db", [], Terms { minimum: 100ms }, _ => wait(60ms))
  })
}
