// A pretend server. It serves requests until SIGTERM or Ctrl-C, and then drains within 2 seconds.
// One of its jobs is stuck, so the job runner is abandoned, and the database still closes.
// With the argument `fail`, the server fails after its first request.

import shutdown { Sequencer }
import tasks
import ./layout

// The listener and its hook are different tasks, so they share their state through a port.
shared port Listener = ListenerState { accept, finish, close, is_idle }

type ListenerState { is_open: Bool = true, is_busy: Bool = false }

const became_idle = tasks.Notify.new()

fn ListenerState.accept(edit self) -> Bool {
  @is_busy = @is_open
  @is_open
}

fn ListenerState.finish(edit self) {
  @is_busy = false
  became_idle.wake_all()
}

fn ListenerState.close(edit self) { @is_open = false }
fn ListenerState.is_idle(self) -> Bool { not @is_busy }

data ListenerBroke {}

ListenerBroke is Shown {
  fn text(self) -> Text { "the listener broke" }
}

// It goes on serving until its hook closes it.
fn serve() {
  _ = tasks.sleep(1ms)  // By now the signal is being caught.
  Console.print("Serving. Press Ctrl-C to stop.")
  while not tasks.is_canceled() and Listener.accept() {
    _ = tasks.sleep(100ms)  // This stands in for a request.
    Listener.finish()
    if Env.args() is ["fail"] { fail ListenerBroke {} }
  }
}

fn drain_web() {
  Listener.close()
  if became_idle.wait_until(forever, () => Listener.is_idle()) {
    Console.print("web: the last request is answered")
  }
}

fn drain_jobs(budget: Duration) {
  Console.print("jobs: waiting up to {budget} for a stuck job")
  _ = tasks.sleep(1h)
}

fn register(edit hooks: Sequencer) {
  // Services can register in any order.
  hooks.register("database", [], _ => Console.print("database: closed"))
  hooks.register("web", ["jobs", "database"], _ => drain_web())
  hooks.register("jobs", ["database"], drain_jobs)
}

fn main() -> u8 {
  // The ports that hooks use are provided outside the scope.
  with Listener = ListenerState {} { layout.serve_and_drain(2s, register, serve) }
}
