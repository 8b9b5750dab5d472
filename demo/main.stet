// A pretend server. It serves requests until SIGTERM or Ctrl-C, and then drains within 2 seconds.
// One of its jobs is stuck, so the job runner is abandoned, and the database still closes.
// With the argument `fail`, the server fails after its first request.

import net { Signal }
import shutdown { Sequencer }
import tasks

// The listener and its hook are different tasks, so they share their state through a port.
shared port Listener = ListenerState { accept, finish, close, is_idle }

type ListenerState { is_open: Bool = true, is_busy: Bool = false }

const became_idle = tasks.Notify.new()

fn ListenerState.accept(edit self) -> Bool {
  @is_busy = @is_open
  @is_open
}

fn ListenerState.finish(edit self) {
  @is_busy = false
  became_idle.wake_all()
}

fn ListenerState.close(edit self) { @is_open = false }
fn ListenerState.is_idle(self) -> Bool { not @is_busy }

data ListenerBroke {}

ListenerBroke is Shown {
  fn text(self) -> Text { "the listener broke" }
}

fn serve() {
  while not tasks.is_canceled() and Listener.accept() {
    _ = tasks.sleep(100ms)  // This stands in for a request.
    Listener.finish()
    if Env.args() is ["fail"] { fail ListenerBroke {} }
  }
}

fn drain_web() {
  Listener.close()
  if became_idle.wait_until(forever, () => Listener.is_idle()) {
    Console.print("web: the last request is answered")
  }
}

fn drain_jobs(budget: Duration) {
  Console.print("jobs: waiting up to {budget} for a stuck job")
  _ = tasks.sleep(1h)
}

fn drain_on_signal(edit hooks: Sequencer) -> shutdown.Report {
  // Services can register in any order.
  hooks.register("database", [], _ => Console.print("database: closed"))
  hooks.register("web", ["jobs", "database"], _ => drain_web())
  hooks.register("jobs", ["database"], drain_jobs)

  // The wait starts first, so the signal is being caught by the time that this prints.
  _ = tasks.all(() => Console.print("Serving. Press Ctrl-C to stop."), () => Signal.wait_for_term())
  hooks.drain(2s)
}

fn main() -> u8 {
  // The ports that hooks use are provided outside the scope.
  with Listener = ListenerState {} {
    // The listener goes on serving until its hook closes it.
    (report, _) = tasks.all(() => shutdown.scope(drain_on_signal), serve)
    Console.print("{report}")
    if report.is_clean() { 0 } else { 1 }
  }
}
