// Hooks that shield long work from cancels, on the real clock. test/shielded.sh runs this.

import io
import shutdown { Terms }
import tasks

fn save_after(time: Duration) {
  _ = tasks.sleep(time)
  io.save("work.txt", "done") catch e { Log.line("{e}") }
}

fn work_inside_limit() {
  tasks.limit_waits(1s, () => {
    while not tasks.is_canceled() { tasks.uncanceled(20s, () => save_after(8s)) }
  })
}

// There's always one waiting.
fn next_job() -> Duration? {
  if tasks.sleep(1ms) is :woke { 8s } else { none }
}

fn run_job(job: Duration) { save_after(job) }

fn take_jobs() {
  end = Clock.monotonic() + 1s
  while Clock.monotonic() < end and not tasks.is_canceled() {
    // The limit is around the wait for a job, and not around the job.
    job = tasks.limit_waits(end - Clock.monotonic(), next_job) else return
    tasks.uncanceled(20s, () => run_job(job))
  }
}

fn roll_back_at_deadline() {
  _ = tasks.sleep(forever)
  tasks.uncanceled(20s, () => save_after(7s))
}

fn nearest_second(time: Duration) -> Int { (time + 500ms).ms() / 1000 }

fn drain_and_print(terms: Terms, hook: concurrent fn()) {
  began = Clock.monotonic()
  shutdown.scope((edit hooks) => {
    hooks.register_with("only", [], terms, _ => hook())
    entry = hooks.drain(25s).entries[0]
    took = nearest_second(Clock.monotonic() - began)
    Console.print("at {took} s of {nearest_second(entry.budget)}: {entry.outcome}")
  })

  Console.print("the scope ended at {nearest_second(Clock.monotonic() - began)} s")
}

fn main() {
  match Env.args() {
    ["inside_limit"] => drain_and_print(Terms {}, work_inside_limit)
    ["outside_limit"] => drain_and_print(Terms {}, take_jobs)
    ["rollback"] => drain_and_print(Terms { cap: 1s }, roll_back_at_deadline)
    else => panic("test/shielded.sh passes one of those")
  }
}
