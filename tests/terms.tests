// Hooks that say how much time they need, and the plan for them.

import shutdown {
  AlreadyDrained, BadTerm, Outcome, Plan, PlanEntry, Refusal, Report, Sequencer, Term, Terms,
}
import sim
import tasks
import /test/support/spend { wait }

fn budgets(drained: Report) -> List<(Text, Duration)> {
  drained.entries.map(entry => (entry.name, entry.budget)).sorted()
}

fn planned_budgets(plan: Plan) -> List<(Text, Duration)> {
  plan.entries.map(entry => (entry.name, entry.budget)).sorted()
}

const metrics = List.filled_by(12, i => "m{i + 1}")

// Each hook takes its usual time, and then `extra`.
fn register_server(edit hooks: Sequencer, extra: Duration = 0s) {
  sim.set_max_delay(0ms)
  hooks.register_with("web", ["jobs"], Terms { minimum: 600ms }, _ => wait(400ms + extra))
  hooks.register_with("jobs", ["db"], Terms { minimum: 800ms }, _ => wait(500ms + extra))
  hooks.register("db", metrics, _ => wait(50ms + extra))
  for name in metrics {
    hooks.register_with(name, [], Terms { cap: 20ms }, _ => wait(1ms + extra))
  }
}

test "slow hooks with minimums finish beside many tiny ones with caps" {
  shutdown.scope((edit hooks) => {
    register_server(edit hooks)
    drained = hooks.drain(3s)
    expect drained.is_clean()
    expect drained.entries.map(entry => entry.budget)
      == [1053ms, 1580ms, 1860ms] + List.filled(12, 20ms)
  })
}

test "the plan shows what hooks that wait forever get, before the drain and after it" {
  shutdown.scope((edit hooks) => {
    register_server(edit hooks, forever)
    began = Clock.monotonic()
    plan = hooks.plan(3s)
    expect plan.fits() and Clock.monotonic() == began
    expect "{plan}".lines().map(line => copy line)
      == ["wave 1: web (1053 ms)", "wave 2: jobs (1253 ms)", "wave 3: db (454 ms)"]
        + [1, 10, 11, 12, 2, 3, 4, 5, 6, 7, 8, 9].map(n => "wave 4: m{n} (20 ms)")
    expect plan.entries[0] == PlanEntry { name: "web", wave: 1, minimum: 600ms, budget: 1053ms }
    expect budgets(hooks.drain(3s)) == planned_budgets(plan)
    expect hooks.plan(3s) == plan
  })
}

test "a plan runs no hook, and covers those that are registered after an earlier one" {
  shutdown.scope((edit hooks) => {
    empty = hooks.plan(each(1s, -1s))
    expect empty.fits() and "{empty}" == ""
    hooks.register("web", [], _ => panic("it was started"))
    expect "{hooks.plan(1s)}" == "wave 1: web (1000 ms)"
  })
}

test "a plan fits from the first grace that starts every hook with its minimum" {
  shutdown.scope((edit hooks) => {
    hooks.register_with("web", ["db"], Terms { minimum: 800ms }, _ => {})
    hooks.register_with("db", [], Terms { minimum: 400ms }, _ => {})
    expect hooks.plan(1200ms).fits() and not hooks.plan(1199999us).fits()
    hooks.register("log", [], _ => {})
    expect hooks.plan(1203ms).fits() and not hooks.plan(1202ms).fits()
  })
}

test "without terms, the same slow hooks get equal shares and are abandoned" {
  sim.set_max_delay(0ms)
  shutdown.scope((edit hooks) => {
    hooks.register("web", ["jobs"], _ => wait(400ms))
    hooks.register("jobs", ["db"], _ => wait(500ms))
    hooks.register("db", metrics, _ => wait(50ms))
    for name in metrics { hooks.register(name, [], _ => wait(1ms)) }
    expect "{hooks.drain(3s)}".lines()[..2] == [
      "wave 1: web (200 of 200 ms) abandoned: it overran its budget",
      "wave 2: jobs (200 of 200 ms) abandoned: it overran its budget",
    ]
  })
}

// Drains hooks named a, b and so on, which have these terms and no dependencies.
fn budgets_side_by_side(all_terms: [Terms], grace: Duration) -> List<Duration> {
  sim.set_max_delay(0ms)
  shutdown.scope((edit hooks) => {
    for i, terms in all_terms {
      hooks.register_with("abc"[i..i + 1], [], terms, _ => {})
    }

    plan = hooks.plan(grace)
    drained = hooks.drain(grace)
    expect drained.is_clean() and budgets(drained) == planned_budgets(plan)
    budgets(drained).map(((_, budget)) => budget)
  })
}

test "weights round down" {
  all_terms = [Terms { weight: 1 }, Terms { weight: 2 }, Terms { weight: 4 }]
  expect budgets_side_by_side(all_terms, 100ms) == [14ms, 28ms, 57ms]
}

test "one cap leads to another" {
  (cap, last) = each<(Duration?, Duration)>((none, 500ms), (450ms, 450ms))
  all_terms = [Terms { cap: 100ms }, Terms { cap: 400ms }, Terms { cap }]
  expect budgets_side_by_side(all_terms, 1s) == [100ms, 400ms, last]
}

test "a very long grace is shared exactly" {
  all_terms = [Terms { weight: 1000, minimum: 24h }, Terms { weight: 1000 }]
  expect budgets_side_by_side(all_terms, 24h * 365) == [24h * 183, 24h * 182]
}

test "the drain gives what the plan shows, however long the grace" {
  grace = each(forever, forever * 10, Duration.from_ms(Int.max_value()))
  all_terms = [Terms { weight: 1000, minimum: 24h }, Terms { weight: 1000, minimum: 24h }]
  expect budgets_side_by_side(all_terms, grace) == List.filled(2, (grace / 2).round_down(1ms))
}

test "minimums that don't fit share the grace, and a hook without one isn't started" {
  sim.set_max_delay(0ms)
  shutdown.scope((edit hooks) => {
    hooks.register_with("web", ["db"], Terms { minimum: 800ms }, _ => wait(100ms))
    hooks.register_with("db", [], Terms { minimum: 400ms }, _ => {})
    hooks.register("log", [], _ => panic("it was started"))
    expect not hooks.plan(600ms).fits()
    expect "{hooks.plan(600ms)}".lines() == [
      "wave 1: log (0 ms), no time to start",
      "wave 1: web (400 ms), short of its minimum of 800 ms",
      "wave 2: db (200 ms), short of its minimum of 400 ms",
    ]

    expect "{hooks.plan(each(999us, 0s, -1s, -forever))}".lines() == [
      "wave 1: log (0 ms), no time to start",
      "wave 1: web (0 ms), no time to start",
      "wave 2: db (0 ms), no time to start",
    ]

    drained = hooks.drain(600ms)
    expect budgets(drained) == [("db", 500ms), ("log", 0s), ("web", 400ms)]
    expect drained.outcome("log") == Outcome.abandoned(:no_time)
    expect drained.outcome("web") == Outcome.finished
  })
}

test "the hooks of one wave have different deadlines, whichever is registered first" {
  sim.set_max_delay(0ms)
  began = Clock.monotonic()
  shutdown.scope((edit hooks) => {
    for name in each(["slow", "stuck"], ["stuck", "slow"]) {
      if name == "slow" {
        hooks.register_with(name, ["db"], Terms { weight: 9 }, _ => wait(700ms))
      } else {
        hooks.register_with(name, ["db"], Terms { cap: 50ms }, _ => {
          tasks.uncanceled(forever, () => wait(500ms))
        })
      }
    }

    hooks.register("db", [], _ => { expect Clock.monotonic() - began == 700ms })
    expect "{hooks.drain(1050ms)}".lines().sorted() == [
      "wave 1: slow (700 of 900 ms) finished",
      "wave 1: stuck (50 of 50 ms) abandoned: it overran its budget",
      "wave 2: db (0 of 350 ms) finished",
    ]
  })
}

test "bad terms are refused, and the name can then be registered with good ones" {
  (terms, term) = each(
    (Terms { weight: 0 }, Term.weight),
    (Terms { weight: 1001 }, Term.weight),
    (Terms { minimum: -1ms }, Term.minimum),
    (Terms { minimum: 24h + 1ms }, Term.minimum),
    (Terms { cap: 500us }, Term.cap),
    (Terms { minimum: 500ms, cap: 499ms }, Term.cap),
  )

  shutdown.scope((edit hooks) => {
    expect hooks.register_with("web", ["db"], terms, _ => panic("refused")) fails BadTerm(bad)
      and bad == BadTerm { name: "web", term }
    hooks.register_with("web", [], Terms { minimum: 500ms, cap: 500ms }, _ => {})
    drained = hooks.drain(10s)
    expect drained.is_clean() and budgets(drained) == [("web", 500ms)]
  })
}

test "terms are checked after a late call and a taken name, and before a cycle" {
  sim.set_max_delay(0ms)
  shutdown.scope((edit hooks) => {
    bad = Terms { weight: 0 }
    good = Terms { weight: 2, cap: 1ms }
    hooks.register("web", [], _ => {})
    expect hooks.register_with("web", [], each(bad, good), _ => {}) fails Refusal.duplicate("web")
    expect hooks.register_with("db", ["db"], bad, _ => {}) fails BadTerm { term: :weight, .. }
    expect hooks.register_with("db", ["db"], good, _ => {}) fails Refusal.cycle(["db", "db"])

    // None of those left its terms behind.
    hooks.register("db", [], _ => {})
    expect budgets(hooks.drain(1s)) == [("db", 500ms), ("web", 500ms)]
    expect hooks.register_with("web", [], bad, _ => {}) fails AlreadyDrained {}
  })
}

// This only builds while `register` can fail in just the ways that it could before terms.
fn register_plainly(edit hooks: Sequencer) -> Text {
  hooks.register("web", [], _ => {}) catch failure {
    return match failure {
      Refusal(:duplicate(_)) => "taken"
      Refusal(:cycle(_)) => "cycle"
      AlreadyDrained(_) => "late"
    }
  }

  "registered"
}

test "a program that gives no terms has no new failure to handle" {
  shutdown.scope((edit hooks) => {
    expect register_plainly(edit hooks) == "registered"
    expect register_plainly(edit hooks) == "taken"
  })
}
