// Hooks that never yield, which only the real runtime can stop. test/unruly.sh runs this.

import net { Signal }
import runtime
import shutdown { Sequencer }
import sockets
import tasks
import /test/support/spend { compute_for, spin }

// Tries its wait again each time that the deadline interrupts it.
fn ignore_deadline() {
  while tasks.sleep(1h) is not :woke {}
}

// SIGTERM is only caught once the wait has begun, and the second of these starts first.
fn wait_for_term() {
  _ = tasks.all(() => Console.print("ready"), () => Signal.wait_for_term())
}

fn drain_and_print(edit hooks: Sequencer, grace: Duration) {
  began = Clock.monotonic()
  report = hooks.drain(grace)
  for entry in report.entries { Console.print("{entry.name} {entry.outcome}") }
  Console.print(if Clock.monotonic() - began < grace { "in time" } else { "late" })
}

fn inside_until_signal(edit hooks: Sequencer) {
  hooks.register("spins", ["deaf"], _ => spin())
  hooks.register("beside", ["deaf"], _ => { _ = tasks.sleep(10ms) })
  hooks.register("deaf", ["panics"], _ => ignore_deadline())
  hooks.register("panics", ["last"], _ => panic("a bug in a hook"))
  hooks.register("last", [], _ => { _ = tasks.sleep(10ms) })
  _ = sockets.until_signal([:term], 30s, () => {
    Console.print("ready")
    _ = tasks.sleep(forever)
    tasks.uncanceled(forever, () => drain_and_print(edit hooks, 4s))
  })
}

// Once this port has seen SIGTERM, the runtime stops work that computes for a second.
fn after_wait_for_term(edit hooks: Sequencer) {
  hooks.register("spins", ["last"], _ => spin())
  hooks.register("last", [], _ => { _ = tasks.sleep(10ms) })
  wait_for_term()
  drain_and_print(edit hooks, 40s)
}

// Together these compute for longer than that second, but none of them does alone.
fn one_after_another(edit hooks: Sequencer) {
  for i in 0..6 { hooks.register("flush {i}", [], _ => compute_for(250ms)) }
  wait_for_term()
  drain_and_print(edit hooks, 40s)
}

// The simulator turns this abort into a panic, but the runtime reports it as a cancel.
fn with_abort(edit hooks: Sequencer) {
  hooks.register("aborts", [], _ => runtime.abort_task(:transient("busy")))
  wait_for_term()
  drain_and_print(edit hooks, 40s)
}

fn main() {
  match Env.args() {
    ["until_signal"] => shutdown.scope(inside_until_signal)
    ["wait_for_term"] => shutdown.scope(after_wait_for_term)
    ["one_after_another"] => shutdown.scope(one_after_another)
    ["abort"] => shutdown.scope(with_abort)
    else => panic("test/unruly.sh passes one of those")
  }
}
