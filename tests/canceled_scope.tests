// A scope that's canceled, around a drain that isn't. These matter most in an app that imports the
// package, where the runtime only lets hooks outlast the cancel by 5 s. See test/imported.sh.

import shutdown { Report, Sequencer }
import sim
import tasks
import /test/support/spend { wait }

fn register_stuck_web(edit hooks: Sequencer) {
  sim.set_max_delay(0ms)
  hooks.register("web", ["database"], _ => wait(1h))
  hooks.register("database", [], _ => wait(1s))
}

test "the database still drains after a stuck hook, when the cancel came around the scope" {
  drained = tasks.cancel_when(
    () => shutdown.scope((edit hooks) => {
      register_stuck_web(edit hooks)
      wait(forever)
      tasks.uncanceled(forever, () => hooks.drain(30s))
    }),
    () => wait(1m),
  )

  expect drained.entries.map(entry => entry.outcome) == [:abandoned(:overran), :finished]
}

test "the hooks get the whole grace, when the cancel came inside the scope" {
  drained = shutdown.scope((edit hooks) => {
    register_stuck_web(edit hooks)
    tasks.cancel_when(
      () => {
        wait(forever)
        tasks.uncanceled(forever, () => hooks.drain(30s))
      },
      () => wait(1m),
    )
  })

  expect drained.entries.map(entry => (entry.budget, entry.elapsed)) == [(15s, 15s), (15s, 1s)]
}

test "a hook that the scope's cancel cuts short isn't blamed for overrunning" {
  drained = tasks.cancel_when(
    () => shutdown.scope((edit hooks) => {
      register_stuck_web(edit hooks)
      tasks.uncanceled(forever, () => hooks.drain(30s))
    }),
    () => wait(1s),
  )

  web = drained.entries[0]
  expect web.outcome == :abandoned(if web.elapsed < web.budget { :canceled } else { :overran })
}
