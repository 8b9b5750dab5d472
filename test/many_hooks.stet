// Drains far more hooks than a real program has, as one long chain and as one wide wave.

import shutdown
import tasks

const hook_count = 5000

data Unclean {}

fn register_and_drain(shape: Str, needs_of: fn(Int) -> List<Text>) {
  needs = List.filled_by(hook_count, needs_of)
  shutdown.scope((edit hooks) => {
    began = Clock.monotonic()
    for i in 0..hook_count {
      hooks.register("hook {i}", needs[i], _ => { _ = tasks.sleep(0s) })
    }

    registered = Clock.monotonic()
    report = hooks.drain(10h)
    drained = Clock.monotonic()
    Console.print("{shape}: registered in {registered - began}, drained in {drained - registered}")
    if report.entries.size != hook_count or not report.is_clean() { fail Unclean {} }
  })
}

fn main() {
  register_and_drain("chain", i => if i == 0 { [] } else { ["hook {i - 1}"] })
  register_and_drain("wave", i => if i == 0 { [] } else { ["hook 0"] })
}
