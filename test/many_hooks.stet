// Drains far more hooks than a real program has, as one long chain and as one wide wave.

import shutdown { Terms }
import tasks

const hook_count = 5000

data Unclean {}
data OutOfOrder { name: Text }
data TooSlow { took: Duration }

// Any last hooks are expected to follow a chain.
fn register_and_drain(
  shape: Str,
  grace: Duration,
  needs_of: fn(Int) -> List<Text>,
  terms_of: fn(Int) -> Terms?,
  last_count: Int = 0,
) {
  needs = List.filled_by(hook_count, needs_of)
  all_terms = List.filled_by(hook_count, terms_of)
  shutdown.scope((edit hooks) => {
    began = Clock.monotonic()
    for i in 0..last_count {
      hooks.register("last {i}", [], _ => {}, is_last: true)
    }

    for i in 0..hook_count {
      if all_terms[i] is some(terms) {
        hooks.register_with("hook {i}", needs[i], terms, _ => { _ = tasks.sleep(0s) })
      } else {
        hooks.register("hook {i}", needs[i], _ => { _ = tasks.sleep(0s) })
      }
    }

    registered = Clock.monotonic()
    plan = hooks.plan(grace)
    planned = Clock.monotonic()
    report = hooks.drain(grace)
    took = Clock.monotonic() - planned
    Console.print(
      "{shape}: registered in {registered - began}, planned in {planned - registered}, drained in {took}"
    )

    total = hook_count + last_count
    if plan.entries.size != total or not plan.fits() { fail Unclean {} }
    if report.entries.size != total or not report.is_clean() { fail Unclean {} }
    for entry in report.entries[hook_count..] {
      if not entry.name.starts_with("last") or entry.wave != hook_count + 1 {
        fail OutOfOrder { name: entry.name }
      }
    }

    if took >= 1s { fail TooSlow { took } }
  })
}

// The slowest to order, since each hook has a stage of its own.
fn drain_alternating_chain() {
  shutdown.scope((edit hooks) => {
    for i in 0..hook_count {
      hooks.register("hook {i}", chain(i), _ => {}, is_last: i % 2 == 0)
    }

    began = Clock.monotonic()
    report = hooks.drain(10h)
    took = Clock.monotonic() - began
    Console.print("chain with every other hook last: drained in {took}")
    if report.entries.size != hook_count or not report.is_clean() { fail Unclean {} }
    if took >= 2s { fail TooSlow { took } }
  })
}

fn chain(i: Int) -> List<Text> {
  if i == 0 { [] } else { ["hook {i - 1}"] }
}

fn wave(i: Int) -> List<Text> {
  if i == 0 { [] } else { ["hook 0"] }
}

// Some of these reach their caps, which leads others to.
fn mixed_terms(i: Int) -> Terms? {
  Terms { weight: 1 + i * 37 % 1000, minimum: 2s + 1ms * (i % 700), cap: 3s + 3ms * i }
}

// The slowest to share. Every hook is capped, and the first to drain has the lowest cap.
fn falling_caps(i: Int) -> Terms? { Terms { weight: 1000, minimum: 24h, cap: 25h - 1ms * i } }

fn main() {
  longest = Duration.from_ms(Int.max_value())
  register_and_drain("chain", 10h, chain, _ => none)
  register_and_drain("wave", 10h, wave, _ => none)
  register_and_drain("chain and ten last hooks", 10m, chain, _ => none, last_count: 10)
  drain_alternating_chain()
  register_and_drain("chain with mixed terms", 10h, chain, mixed_terms)
  register_and_drain("wave with mixed terms", 10h, wave, mixed_terms)
  register_and_drain("chain of caps", longest, chain, falling_caps)
  register_and_drain("chain with the longest grace", longest, chain, _ => Terms { weight: 1000 })
}
