// How long a hook's uncanceled work gets, once something has interrupted the code around it.
// README.md gives the limit, under "Shielded work".

import shutdown { Terms }
import sim
import tasks
import /test/support/journal { Events, Journal, note_exit }
import /test/support/spend { wait }

// test/imported.sh sets this, for an app that has added the package and doesn't trust it.
const is_restricted = false

// What interrupts the hook: something of its own, or the sequencer.
type Interruption = time_limit | cancel | failed_sibling | race | deadline | canceled_drain

with Journal = Events {}

data Broken {}

fn work(time: Duration, is_rollback: Bool) {
  if is_rollback { wait(forever) }
  tasks.uncanceled(1m, () => {
    wait(time)
    note_exit("jobs")
  })
}

fn interrupt(how: Interruption, delay: Duration, f: fn()) {
  match how {
    :time_limit => tasks.limit_waits(delay, f)
    :cancel => tasks.cancel_when(f, () => wait(delay))
    :failed_sibling => {
      _ = tasks.all(f, () => {
        wait(delay)
        fail Broken {}
      }) catch _ {}
    }
    :race => { _ = tasks.race(f, () => wait(delay)) }
    :deadline | :canceled_drain => f()
  }
}

type Tenths = Int where 1 <= it <= 200

test "uncanceled work gets its time, up to Stet's limit, and the scope waits for it" (
  how: Interruption,
  delay_tenths: Tenths,
  work_tenths: Tenths,
  is_rollback: Bool,
  is_in_subtask: Bool,
) {
  sim.set_max_delay(0ms)
  delay = 100ms * delay_tenths
  time = 100ms * work_tenths
  began = Clock.monotonic()
  shutdown.scope((edit hooks) => {
    terms = Terms { cap: if how is :deadline { delay } else { 1h } }
    hooks.register_with("jobs", [], terms, _ => interrupt(how, delay, () => {
      if is_in_subtask {
        tasks.each_index(1, _ => work(time, is_rollback))
      } else {
        work(time, is_rollback)
      }
    }))

    cancel_after = if how is :canceled_drain { delay } else { forever }
    _ = tasks.cancel_when(() => hooks.drain(1h), () => wait(cancel_after))
  })

  done_after = if is_rollback { delay + time } else { time }
  is_exempt = is_rollback and not is_in_subtask and how is :cancel | :failed_sibling | :race
  stopped_after = if is_restricted and not is_exempt {
    min(done_after, delay + 5s)
  } else {
    done_after
  }

  expect Journal.all().exits.get("jobs") == began + stopped_after
}
