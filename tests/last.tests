// Hooks that are marked as last.

import shutdown { AlreadyDrained, BadTerm, Refusal, Sequencer, Terms }
import sim
import /test/support/journal { Events, Journal, start_after, work }

with Journal = Events {}

data Service { name: Text, needs: List<Text>, time: Duration = 10ms, is_last: Bool = false }

const web = Service { name: "web", needs: ["db"], time: 100ms }
const db = Service { name: "db", needs: [], time: 50ms }
const log = Service { name: "log", needs: [], is_last: true }
const metrics = Service { name: "metrics", needs: [], is_last: true }

// The test runs once for each order of registration.
fn register_in_each_order(edit hooks: Sequencer, services: [Service]) {
  sim.set_max_delay(0ms)
  var left = copy services
  while not left.is_empty() {
    service = left.remove(each(0..left.size))
    hooks.register(
      service.name,
      service.needs,
      budget => work(service.name, budget, service.time),
      service.is_last,
    )
  }
}

fn expect_log_goes_last(edit hooks: Sequencer) {
  began = Clock.monotonic()
  drained = hooks.drain(900ms)
  expect "{drained}".lines() == [
    "wave 1: web (100 of 300 ms) finished",
    "wave 2: db (50 of 400 ms) finished",
    "wave 3: log (10 of 750 ms) finished",
  ]

  expect drained.is_clean() and start_after(began, "log") == 150ms
}

test "the log goes last, in each order of registration" {
  shutdown.scope((edit hooks) => {
    register_in_each_order(edit hooks, [web, db, log])
    expect_log_goes_last(edit hooks)
  })
}

test "without the mark, the log is in the first wave" {
  shutdown.scope((edit hooks) => {
    register_in_each_order(edit hooks, [web, db, Service { ..log, is_last: false }])
    expect "{hooks.drain(900ms)}".lines().sorted() == [
      "wave 1: log (10 of 300 ms) finished",
      "wave 1: web (100 of 300 ms) finished",
      "wave 2: db (50 of 800 ms) finished",
    ]
  })
}

test "two last hooks share a wave, in the plan and in the drain" {
  shutdown.scope((edit hooks) => {
    register_in_each_order(edit hooks, [metrics, web, db, log])
    plan = hooks.plan(1s)
    expect plan.fits()
      and "{plan}".lines() == [
        "wave 1: web (250 ms)",
        "wave 2: db (250 ms)",
        "wave 3: log (250 ms)",
        "wave 3: metrics (250 ms)",
      ]

    began = Clock.monotonic()
    expect "{hooks.drain(1s)}".lines()[2..].sorted()
      == ["wave 3: log (10 of 425 ms) finished", "wave 3: metrics (10 of 425 ms) finished"]
    for name in ["log", "metrics"] { expect start_after(began, name) == 150ms }
    expect hooks.plan(1s) == plan
  })
}

data DiskFull {}

test "a bad shutdown is still logged" {
  sim.set_max_delay(0ms)
  shutdown.scope((edit hooks) => {
    terms = Terms { minimum: 200ms, cap: 200ms }
    hooks.register_with("log", [], terms, budget => work("log", budget, 150ms), is_last: true)
    hooks.register("web", ["db"], budget => work("web", budget, forever))
    hooks.register("db", [], budget => {
      work("db", budget, 50ms)
      fail DiskFull {}
    })

    began = Clock.monotonic()
    expect "{hooks.drain(1s)}".lines() == [
      "wave 1: web (400 of 400 ms) abandoned: it overran its budget",
      "wave 2: db (50 of 400 ms) failed: DiskFull",
      "wave 3: log (150 of 200 ms) finished",
    ]

    expect start_after(began, "log") == 450ms
  })
}

test "an ordinary hook may name a last one as well" {
  shutdown.scope((edit hooks) => {
    register_in_each_order(edit hooks, [Service { ..web, needs: ["db", "log"] }, db, log])
    expect hooks.unknown_dependencies().is_empty()
    expect_log_goes_last(edit hooks)
  })
}

test "a last hook by itself is in the first wave" {
  shutdown.scope((edit hooks) => {
    register_in_each_order(edit hooks, [log])
    expect "{hooks.plan(500ms)}" == "wave 1: log (500 ms)"
    expect "{hooks.drain(500ms)}" == "wave 1: log (10 of 500 ms) finished"
  })
}

test "a last hook that overruns is abandoned" {
  shutdown.scope((edit hooks) => {
    register_in_each_order(edit hooks, [db, Service { ..log, time: forever }])
    expect "{hooks.drain(500ms)}".lines()[1]
      == "wave 2: log (450 of 450 ms) abandoned: it overran its budget"
  })
}

test "a last hook is refused as any other is, and leaves no mark behind" {
  shutdown.scope((edit hooks) => {
    register_in_each_order(edit hooks, [web, db])
    expect hooks.register("web", [], _ => {}, is_last: true) fails Refusal.duplicate("web")
    expect hooks.register_with(
      "log",
      [],
      Terms { weight: 0 },
      _ => {},
      is_last: true,
    ) fails BadTerm { term: :weight, .. }
    expect hooks.register("log", ["log"], _ => {}, is_last: true) fails Refusal.cycle([
      "log", "log",
    ])

    hooks.register("log", [], _ => {})
    expect hooks.drain(900ms).entries.map(entry => (entry.wave, entry.name)).sorted()
      == [(1, "log"), (1, "web"), (2, "db")]
    expect hooks.register("metrics", [], _ => {}, is_last: true) fails AlreadyDrained {}
  })
}

// Rule 1 in NOTES.md outranks the mark, and this is no cycle.
test "a last hook drains before an ordinary one that it depends on, whichever is registered first" {
  shutdown.scope((edit hooks) => {
    network = Service { name: "network", needs: [], time: 20ms }
    register_in_each_order(edit hooks, [
      web,
      db,
      metrics,
      Service { ..log, needs: ["network"] },
      network,
    ])
    began = Clock.monotonic()
    expect hooks.drain(1s).is_clean()
    expect ["web", "db", "log", "network", "metrics"].filter_map(name => start_after(began, name))
      == [0ms, 100ms, 150ms, 160ms, 180ms]
  })
}

const two_last_with_needs: List<Service> = [
  Service { name: "db", needs: ["net"], time: 50ms },
  Service { name: "net", needs: [], time: 5ms },
  Service { name: "log", needs: ["net"], is_last: true },
  Service { name: "metrics", needs: ["db"], is_last: true },
]

test "a last hook waits for an ordinary one that only another last hook needs" {
  shutdown.scope((edit hooks) => {
    register_in_each_order(edit hooks, two_last_with_needs)
    expect "{hooks.plan(1s)}".lines() == [
      "wave 1: metrics (250 ms)",
      "wave 2: db (250 ms)",
      "wave 3: log (250 ms)",
      "wave 4: net (250 ms)",
    ]

    began = Clock.monotonic()
    expect "{hooks.drain(1s)}".lines() == [
      "wave 1: metrics (10 of 250 ms) finished",
      "wave 2: db (50 of 330 ms) finished",
      "wave 3: log (10 of 470 ms) finished",
      "wave 4: net (5 of 930 ms) finished",
    ]

    expect start_after(began, "log") == 60ms
  })
}

test "other hooks go before and after the last ones that have needs" {
  shutdown.scope((edit hooks) => {
    hooks.register("audit", [], _ => {}, is_last: true)
    register_in_each_order(edit hooks, two_last_with_needs)
    hooks.register("web", ["db"], _ => {})
    expect hooks.plan(1200ms).entries.map(entry => (entry.wave, entry.name, entry.budget)) == [
      (1, "web", 200ms),
      (2, "metrics", 200ms),
      (3, "db", 200ms),
      (4, "log", 200ms),
      (5, "net", 200ms),
      (6, "audit", 200ms),
    ]
  })
}

test "two last hooks that can't both go last still drain, before what they need" {
  shutdown.scope((edit hooks) => {
    register_in_each_order(edit hooks, [
      Service { name: "log", needs: ["net"], is_last: true },
      Service { name: "audit", needs: ["db"], is_last: true },
      Service { name: "net", needs: [] },
      Service { name: "db", needs: [] },
    ])

    waves: List<(Int, Text)> = [(1, "audit"), (1, "log"), (2, "db"), (2, "net")]
    expect hooks.plan(1s).entries.map(entry => (entry.wave, entry.name)) == waves
    drained = hooks.drain(1s)
    expect drained.is_clean()
    expect drained.entries.map(entry => (entry.wave, entry.name)).sorted() == waves
  })
}

test "last hooks that can't all go last go by how many ordinary ones they need" {
  shutdown.scope((edit hooks) => {
    for name in ["web", "db", "cache", "net"] {
      hooks.register(name, [], _ => {})
    }

    hooks.register("audit", ["db", "cache"], _ => {}, is_last: true)
    hooks.register("log", ["net"], _ => {}, is_last: true)
    hooks.register("metrics", [], _ => {}, is_last: true)
    expect "{hooks.plan(700ms)}".lines() == [
      "wave 1: web (100 ms)",
      "wave 2: audit (100 ms)",
      "wave 3: cache (100 ms)",
      "wave 3: db (100 ms)",
      "wave 4: log (133 ms)",
      "wave 5: net (133 ms)",
      "wave 6: metrics (134 ms)",
    ]
  })
}

test "a last hook with no minimum gets only what the others' minimums leave unused" {
  sim.set_max_delay(0ms)
  shutdown.scope((edit hooks) => {
    hooks.register_with("web", [], Terms { minimum: 1s }, budget => work("web", budget, 400ms))
    hooks.register("log", [], budget => work("log", budget, 10ms), is_last: true)
    plan = hooks.plan(1s)
    expect "{plan}".lines() == ["wave 1: web (1000 ms)", "wave 2: log (0 ms), no time to start"]
    expect not plan.fits()
    expect "{hooks.drain(1s)}".lines()
      == ["wave 1: web (400 of 1000 ms) finished", "wave 2: log (10 of 600 ms) finished"]
  })
}
