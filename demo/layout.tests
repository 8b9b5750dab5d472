import sim
import server/fakes { FakeSignal }
import /test/support/journal { Events, Journal, note_end, started_names, starts_after, work }

const signal_after = 100s

const closed = tasks.Notify.new()

with Journal = Events {}, Signal = FakeSignal { at_ms: signal_after.ms() }

fn drain_service(name: Str, budget: Duration) {
  work(name, budget, 7s)
  if name == "web" { closed.wake_all() }
}

// Together these take longer than the 5 s that a canceled scope would leave them.
fn register_three(edit hooks: Sequencer) {
  hooks.register("log", [], budget => drain_service("log", budget), is_last: true)
  hooks.register("db", [], budget => drain_service("db", budget))
  hooks.register("web", ["db"], budget => drain_service("web", budget))
}

type Fate = is_closed | fails_by_itself | panics_in_isolation

data Broken {}

fn serve(fate: Fate, time: Duration) {
  if fate is :is_closed {
    if closed.wait() is :woke { note_end("server") }
    return
  }

  if time > 0s { _ = tasks.sleep(time) }
  if fate is :panics_in_isolation { tasks.isolated(() => panic("a bug in the server")) }
  fail Broken {}
}

// Before the signal, during each hook, and after the drain.
type Seconds = Int where 0 <= it <= 130

test "every hook drains with its whole budget, whenever the server fails" (
  fate: Fate,
  seconds: Seconds,
) {
  sim.set_max_delay(0ms)
  sim.allow_panics(1)
  time = 1s * each(seconds, 0, 100, 107)
  began = Clock.monotonic()
  code = serve_and_drain(24s, register_three, () => serve(fate, time)) catch _ { 1 }
  expect (code == 0) == (fate is :is_closed)

  stopped = began + if fate is :is_closed { signal_after } else { min(time, signal_after) }
  expect starts_after(stopped) == [("web", 0s, 8s), ("db", 7s, 8500ms), ("log", 14s, 10s)]
  expect Journal.all().ends.keys().filter(name => name != "server") == ["web", "db", "log"]
  expect Journal.all().ends.has("server") == (fate is :is_closed)
}

test "a drain that's canceled on purpose still stops at once" {
  sim.set_max_delay(0ms)
  (fate, cancel_after) = each((Fate.fails_by_itself, 2s), (Fate.is_closed, signal_after + 1s))
  began = Clock.monotonic()
  code = tasks.cancel_when(
    () => serve_and_drain(24s, register_three, () => serve(fate, 1s)) catch _ { 1 },
    () => { _ = tasks.sleep(cancel_after) },
  )

  expect code == 1 and Clock.monotonic() - began == cancel_after
  expect started_names() == ["web"] and Journal.all().ends.is_empty()
}

test "a server that just returns doesn't start the drain"
    with Signal = FakeSignal { at_ms: 10_000 } {
  sim.set_max_delay(0ms)
  began = Clock.monotonic()
  code = serve_and_drain(
    2s,
    (edit hooks) => hooks.register("web", [], budget => work("web", budget, 0s)),
    () => { _ = tasks.sleep(1s) },
  )

  expect code == 0 and starts_after(began) == [("web", 10s, 2s)]
}

fn register_cycle(edit hooks: Sequencer) {
  hooks.register("web", ["db"], budget => drain_service("web", budget))
  hooks.register("db", ["web"], budget => drain_service("db", budget))
}

test "after a refusal, the server never starts and no hook runs" {
  expect serve_and_drain(2s, register_cycle, () => panic("it was started")) fails shutdown.Refusal(
    refusal
  ) and "{refusal}" == "dependency cycle: db -> web -> db"
  expect started_names().is_empty()
}
