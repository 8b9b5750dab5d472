import sim
import /test/support/journal { Events, Journal, started_names, starts_after, work }

with Journal = Events {}

fn outcomes(drained: Report) -> List<Outcome> { drained.entries.map(entry => entry.outcome) }

fn register_three(edit hooks: Sequencer, web_time: Duration) {
  sim.set_max_delay(0ms)
  hooks.register("jobs", ["database"], budget => work("jobs", budget, 4s))
  hooks.register("database", [], budget => work("database", budget, 1s))
  hooks.register("web", ["jobs", "database"], budget => work("web", budget, web_time))
}

test "the listener drains first and the database last, and unused time is passed on" {
  scope((edit hooks) => {
    register_three(edit hooks, 2s)
    began = Clock.monotonic()
    expect hooks.drain(30s).is_clean()
    expect starts_after(began) == [("web", 0s, 10s), ("jobs", 2s, 14s), ("database", 6s, 24s)]
  })
}

test "a stuck hook is abandoned and reported, and the rest still drain" {
  scope((edit hooks) => {
    register_three(edit hooks, 1h)
    began = Clock.monotonic()
    expect "{hooks.drain(30s)}".lines() == [
      "wave 1: web (10000 of 10000 ms) abandoned: it overran its budget",
      "wave 2: jobs (4000 of 10000 ms) finished",
      "wave 3: database (1000 of 16000 ms) finished",
    ]

    expect starts_after(began) == [("web", 0s, 10s), ("jobs", 10s, 10s), ("database", 14s, 16s)]
  })
}

// The limit of rule 3 in NOTES.md. test/cleanups.sh has it on the real runtime.
test "a cleanup that holds the core spends the later hooks' grace, and the report says so" {
  sim.set_max_delay(0ms)
  (held, budget, outcome) =
    each((200ms, 300ms, Outcome.finished), (500ms, 0s, Outcome.abandoned(:no_time)))

  scope((edit hooks) => {
    hooks.register("a", ["db"], _ => {
      _ = tasks.sleep(1h)
      as_cleanup(() => sim.block_core(held))
    })

    hooks.register("db", [], _ => {})
    expect hooks.drain(1s).entries == [
      Entry {
        name: "a",
        wave: 1,
        budget: 500ms,
        elapsed: 500ms + held,
        outcome: :abandoned(:overran),
      },
      Entry { name: "db", wave: 2, budget, elapsed: 0s, outcome },
    ]
  })
}

// The limit of rule 9 in NOTES.md.
test "hooks that hold the core in turn leave a later one less than planned, but its minimum" {
  sim.set_max_delay(0ms)
  scope((edit hooks) => {
    for name in ["index", "cache"] { hooks.register(name, ["db"], _ => sim.block_core(300ms)) }
    hooks.register_with("db", [], Terms { minimum: 50ms }, _ => {})
    expect hooks.plan(1s).entries.map(entry => entry.budget) == [316ms, 316ms, 684ms]
    drained = hooks.drain(1s)
    expect drained.is_clean()
      and drained.entries.map(entry => entry.budget) == [316ms, 316ms, 400ms]
  })
}

test "a quick hook isn't kept waiting while the rest of its wave is started" {
  sim.set_max_delay(0ms)
  scope((edit hooks) => {
    hooks.register("quick", [], budget => work("quick", budget, 10ms))
    hooks.register("index", [], _ => sim.block_core(300ms))
    hooks.register("cache", [], _ => sim.block_core(300ms))
    expect outcomes(hooks.drain(1500ms)) == [:finished, :finished, :finished]
  })
}

data QueueGone { jobs: Int }

QueueGone is Shown {
  fn text(self) -> Text { "{@jobs} jobs were lost" }
}

test "a hook that fails or panics is reported, and the rest still drain" {
  sim.allow_panics(1)
  scope((edit hooks) => {
    hooks.register("web", ["jobs"], _ => panic("a bug in a hook"))
    hooks.register("jobs", ["database"], _ => fail QueueGone { jobs: 3 })
    hooks.register("database", [], _ => {})
    expect outcomes(hooks.drain(30s))
      == [:abandoned(:crashed), :failed("3 jobs were lost"), :finished]
  })
}

test "a refused hook never runs, and doesn't replace the one that has its name" {
  scope((edit hooks) => {
    hooks.register("web", ["jobs"], budget => work("web", budget, 0s))
    expect hooks.register("web", [], _ => panic("a duplicate")) fails Refusal.duplicate("web")
    expect hooks.register("jobs", ["web"], _ => panic("a cycle")) fails Refusal.cycle([
      "jobs", "web", "jobs",
    ])
    expect outcomes(hooks.drain(1s)) == [:finished]
    expect started_names() == ["web"]
  })
}

test "a second drain runs nothing, and nothing can be registered for it" {
  scope((edit hooks) => {
    register_three(edit hooks, each(2s, 1h))
    first = hooks.drain(30s)
    expect hooks.register("late", [], _ => panic("too late")) fails AlreadyDrained {}
    expect hooks.drain(30s) == first
  })

  expect started_names().size == 3
}

test "a misspelled dependency can be found at startup, and is reported" {
  scope((edit hooks) => {
    hooks.register("web", ["databse"], _ => {})
    hooks.register("database", [], _ => {})
    expect hooks.unknown_dependencies() == ["databse"]
    drained = hooks.drain(1s)
    expect outcomes(drained) == [:finished, :finished]
    expect drained.unknown_dependencies == ["databse"] and not drained.is_clean()
  })
}

test "with no hooks, the report is empty and clean" {
  drained = scope((edit hooks) => hooks.drain(1s))
  expect drained.entries.is_empty() and drained.is_clean()
}

test "with no grace left, no hook starts" {
  scope((edit hooks) => {
    register_three(edit hooks, 2s)
    drained = hooks.drain(each(999us, 0s, -1s, -forever))
    expect outcomes(drained) == List.filled(3, Outcome.abandoned(:no_time))
  })

  expect started_names().is_empty()
}

test "the grace can be forever" {
  scope((edit hooks) => {
    register_three(edit hooks, 1h)
    expect hooks.drain(forever).is_clean()
  })
}

test "the caller's deadline shortens the grace" {
  scope((edit hooks) => {
    register_three(edit hooks, 1h)
    began = Clock.monotonic()
    _ = tasks.limit_waits(15s, () => hooks.drain(30s))
    expect starts_after(began) == [("web", 0s, 5s), ("jobs", 5s, 5s), ("database", 9s, 6s)]
  })
}

test "a cancel abandons the running hook, and starts no others" {
  scope((edit hooks) => {
    register_three(edit hooks, 2s)
    began = Clock.monotonic()
    drained = tasks.cancel_when(() => hooks.drain(30s), () => { _ = tasks.sleep(3s) })
    expect outcomes(drained) == [:finished, :abandoned(:canceled), :abandoned(:canceled)]
    expect started_names().size == 2 and Clock.monotonic() - began == 3s
  })
}

test "a cancel reaches the running hook at once, and the scope waits for its cleanup" {
  sim.set_max_delay(0ms)
  began = Clock.monotonic()
  scope((edit hooks) => {
    hooks.register("web", [], budget => {
      _ = tasks.sleep(1h)
      as_cleanup(() => work("cleanup", budget, 2s))
    })

    _ = tasks.cancel_when(() => hooks.drain(30s), () => { _ = tasks.sleep(3s) })
    expect Clock.monotonic() - began == 3s
  })

  expect starts_after(began) == [("cleanup", 3s, 30s)] and Clock.monotonic() - began == 5s
}

test "a hook that had overrun before the cancel is reported as overrunning" {
  sim.set_max_delay(0ms)
  scope((edit hooks) => {
    hooks.register("web", [], _ => { _ = tasks.uncanceled(forever, () => tasks.sleep(4s)) })
    drained = tasks.cancel_when(
      () => hooks.drain(1s),
      () => {
        _ = tasks.sleep(900ms)
        sim.block_core(200ms)
      },
    )

    expect outcomes(drained) == [:abandoned(:overran)]
  })
}

test "a hook that fails because its deadline cut it short has overrun" {
  scope((edit hooks) => {
    hooks.register("jobs", [], _ => {
      if tasks.sleep(1h) is not :woke { fail QueueGone { jobs: 3 } }
    })

    expect outcomes(hooks.drain(1s)) == [:abandoned(:overran)]
  })
}

test "no hook runs if the scope ends without a drain" {
  is_failing = each(false, true)
  scope((edit hooks) => {
    register_three(edit hooks, 2s)
    if is_failing { fail QueueGone { jobs: 3 } }
  }) catch _ {}

  expect started_names().is_empty()
}

test "any text is a name, and names are compared exactly" {
  scope((edit hooks) => {
    for name in ["é", "db", "", "DB"] {
      hooks.register(name, [], _ => {})
    }

    expect hooks.plan(1s).entries.map(entry => (entry.wave, entry.name, entry.budget))
      == [(1, "", 250ms), (1, "DB", 250ms), (1, "db", 250ms), (1, "é", 250ms)]

    drained = hooks.drain(1s)
    expect drained.is_clean()
    expect drained.outcome("") == Outcome.finished and drained.outcome("Db") is none
  })
}

test "a dependency is unknown only until it's registered, however often it's listed" {
  scope((edit hooks) => {
    hooks.register("web", ["db", "db"], _ => {})
    expect hooks.unknown_dependencies() == ["db"]
    expect "{hooks.plan(1s)}" == "wave 1: web (1000 ms)" and hooks.plan(1s).fits()

    hooks.register("db", [], _ => {})
    expect hooks.unknown_dependencies().is_empty()
    expect "{hooks.plan(1s)}".lines() == ["wave 1: web (500 ms)", "wave 2: db (500 ms)"]
    expect hooks.drain(1s).is_clean()
  })
}

test "a hook that had no time gets no second chance" {
  scope((edit hooks) => {
    hooks.register("web", [], budget => work("web", budget, 0s))
    first = hooks.drain(0s)
    expect "{first}" == "wave 1: web (0 of 0 ms) abandoned: there was no time left to start it"
    expect hooks.drain(30s) == first
    expect hooks.register("db", [], _ => {}) fails AlreadyDrained(late)
      and "{late}" == "the hooks have already been drained"
  })

  expect started_names().is_empty()
}

test "bad terms and a cancel are put into words" {
  sim.set_max_delay(0ms)
  scope((edit hooks) => {
    expect hooks.register_with("db", [], Terms { minimum: 25h }, _ => {}) fails BadTerm(long)
      and "{long}" == "the minimum of db has to be from zero to one day"
    expect hooks.register_with("db", [], Terms { minimum: 2s, cap: 1s }, _ => {}) fails BadTerm(low)
      and "{low}" == "the cap of db has to be at least 1 ms, and at least the minimum"

    hooks.register("db", [], _ => {})
    hooks.register("web", ["db"], budget => work("web", budget, forever))
    drained = tasks.cancel_when(() => hooks.drain(1s), () => { _ = tasks.sleep(100ms) })
    expect "{drained}".lines() == [
      "wave 1: web (100 of 500 ms) abandoned: the drain was canceled",
      "wave 2: db (0 of 900 ms) abandoned: the drain was canceled",
    ]
  })
}
