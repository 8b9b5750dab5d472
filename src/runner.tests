import sim
import ./report { Outcome }
import ./tickets { issue }

// Runs the hooks with these names as a wave that no others follow.
fn Runner.run_only_wave(
  self,
  names: [Text],
  budgets: [Duration],
  edit hooks: Map<Text, Hook>,
) -> List<Entry> {
  allowance = Allowance.new(budgets, Clock.monotonic() + forever, 0s)
  @run_wave(issue(1, names, budgets), edit hooks, allowance)
}

// Runs `hook` as a wave of one, and returns its entry and how long the wave took.
fn run_alone(budget: Duration, hook: concurrent fn() -> Text?) -> (Entry, Duration) {
  sim.set_max_delay(0ms)
  scope(runner => {
    var hooks = Map<Text, Hook>()
    hooks["only"] = Hook.new(_ => hook())
    started = Clock.monotonic()
    entries = runner.run_only_wave(["only"], [budget], edit hooks)
    expect entries.size == 1 and hooks.is_empty()
    (entries[0], Clock.monotonic() - started)
  })
}

fn work_for(time: Duration) -> Text? {
  _ = tasks.sleep(time)
  none
}

test "a wave ends as soon as its hook has finished" {
  (entry, took) = run_alone(1s, () => work_for(999ms))
  expect entry.outcome == :finished and entry.elapsed == 999ms and took == 999ms
}

test "a hook's failure is kept" {
  (entry, _) = run_alone(1s, () => "the queue is gone")
  expect entry.outcome == :failed("the queue is gone")
}

test "a hook that returns because its wait was interrupted hasn't finished" {
  (entry, took) = run_alone(1s, () => work_for(1001ms))
  expect entry.outcome == :abandoned(:overran) and entry.elapsed == 1s and took == 1s
}

test "a hook that's interrupted well within its budget hasn't finished" {
  (entry, took) = run_alone(1s, () => {
    _ = work_for(10ms)
    runs.stop_all()
    work_for(100ms)
  })

  expect entry.outcome == :abandoned(:canceled) and took == 10ms
}

test "a wave doesn't wait for a hook that ignores its deadline" {
  (entry, took) = run_alone(1s, () => tasks.uncanceled(forever, () => work_for(1h)))
  expect entry.outcome == :abandoned(:overran) and took == 1s
}

test "a wave doesn't wait for an abandoned hook's cleanup" {
  (entry, took) = run_alone(1s, () => {
    _ = work_for(1h)
    as_cleanup(() => work_for(4s))
  })

  expect entry.outcome == :abandoned(:overran) and took == 1s
}

test "a hook that blocks until after its deadline has overrun" {
  (entry, _) = run_alone(1s, () => {
    sim.block_core(2s)
    none
  })

  expect entry.outcome == :abandoned(:overran)
}

test "a panic ends only its hook, before or after a wait" {
  sim.allow_panics(1)
  waits_first = each(false, true)
  (entry, _) = run_alone(1s, () => {
    if waits_first { _ = work_for(10ms) }
    panic("a bug in a hook")
  })

  expect entry.outcome == :abandoned(:crashed)
}

// The simulator has no limit on CPU time and sends no SIGTERM, so these endings are made up.
test "each way that a hook can be stopped has its reason, unless it's too late" {
  (ending, reason) = each(
    (Ending.interrupted, Reason.canceled),
    (Ending.stopped(:panic), Reason.crashed),
    (Ending.stopped(:memory), Reason.crashed),
    (Ending.stopped(:cpu), Reason.overran),
    (Ending.stopped(:shutdown), Reason.preempted),
    (Ending.stopped(:canceled), Reason.crashed),
  )

  (elapsed, expected) = each((999999us, reason), (1s, Reason.overran))
  for ticket in take issue(1, ["only"], [1s]) {
    expect judge(ticket, Ended { ending, elapsed }).outcome == :abandoned(expected)
  }
}

test "a hook with no budget isn't started" {
  (entry, took) = run_alone(0s, () => panic("it was started"))
  expect entry.outcome == :abandoned(:no_time) and took == 0s
}

test "a wave's hooks run side by side, and each has its own outcome" {
  sim.set_max_delay(0ms)
  scope(runner => {
    var hooks = Map<Text, Hook>()
    hooks["stuck"] = Hook.new(_ => work_for(1h))
    hooks["slow"] = Hook.new(_ => work_for(900ms))
    hooks["quick"] = Hook.new(_ => work_for(200ms))
    started = Clock.monotonic()
    entries = runner.run_only_wave(hooks.keys(), [1s, 1s, 1s], edit hooks)
    expect Clock.monotonic() - started == 1s
    expect entries.map(entry => (entry.name, entry.elapsed, entry.outcome)) == [
      ("stuck", 1s, Outcome.abandoned(:overran)),
      ("slow", 900ms, :finished),
      ("quick", 200ms, :finished),
    ]
  })
}

test "each hook is abandoned at its own deadline, whichever was started first" {
  sim.set_max_delay(0ms)
  (names, budgets) = each((["slow", "deaf"], [900ms, 50ms]), (["deaf", "slow"], [50ms, 900ms]))
  scope(runner => {
    var hooks = Map<Text, Hook>()
    hooks["slow"] = Hook.new(_ => work_for(700ms))
    hooks["deaf"] = Hook.new(_ => tasks.uncanceled(forever, () => work_for(500ms)))
    entries = runner.run_only_wave(names.map(name => Text(name)), budgets, edit hooks)
    expect entries.map(entry => entry.name) == names.map(name => Text(name))
    expect entries.map(entry => (entry.name, entry.elapsed, entry.outcome)).sorted_by(row => row.1)
      == [("deaf", 50ms, Outcome.abandoned(:overran)), ("slow", 700ms, :finished)]
  })
}

test "a hook that started late is due after one with a larger budget" {
  sim.set_max_delay(0ms)
  scope(runner => {
    var hooks = Map<Text, Hook>()
    hooks["early"] = Hook.new(_ => {
      sim.block_core(300ms)
      tasks.uncanceled(forever, () => work_for(1h))
    })

    hooks["late"] = Hook.new(_ => tasks.uncanceled(forever, () => work_for(1h)))
    entries = runner.run_only_wave(["early", "late"], [400ms, 200ms], edit hooks)
    expect entries.all(entry => entry.elapsed == entry.budget)
  })
}

test "a hook that needs every microsecond of its budget has overrun" {
  (entry, _) = simulate(only: [], () => run_alone(1s, () => work_for(1s)))
  expect entry.outcome == :abandoned(:overran)
}

test "a run that's killed outside its hook isn't the hook's crash, before or after a wait" {
  time = each(0s, 10ms)
  (entry, took) = simulate(replay: "task_panic(Results.post, 1)", () => {
    run_alone(1s, () => if time == 0s { none } else { work_for(time) })
  })

  expect entry.outcome == :abandoned(:preempted) and took == time
}
