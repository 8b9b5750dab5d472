// Checks the rules in NOTES.md on generated programs, by what their hooks see.

import shutdown { Plan, Report, Sequencer, Terms }
import sim
import tasks
import /test/support/journal { Events, Journal, note_end, note_exit, note_start }
import /test/support/order_model { Declared, Name, leads_to, model_waves, outlasts }
import /test/support/sharing_model { Ask }

type Behavior = returns | gives_up | panics | ignores_deadline | cleans_up_slowly

// Good terms, with times in tenths of a second.
type Weight = Int where 1 <= it <= 1000
data Wish { weight: Weight, minimum: u8, headroom: u8? }

// A hook works for `tenths` tenths of a second, and then does what its behavior says.
data Hook { service: Declared, tenths: u8, behavior: Behavior, wish: Wish? = none }
type Hooks = List<Hook> where it.size <= 10

fn Hook.name(self) -> Str { @service.name.name }

fn Hook.marked(self, is_last: Bool) -> Hook {
  Hook { ..self, service: Declared { ..@service, is_last } }
}

fn Hook.ask(self) -> Ask {
  wish = @wish else return Ask { weight: 1, minimum: 0, cap: none }
  minimum = 100 * Int(wish.minimum)
  cap = wish.headroom.map(headroom => max(minimum + 100 * Int(headroom), 1))
  Ask { weight: wish.weight, minimum, cap }
}

fn Hook.terms(self) -> Terms {
  Ask { weight, minimum, cap } = @ask()
  Terms { weight, minimum: 1ms * minimum, cap: cap.map(ms => 1ms * ms) }
}

with Journal = Events {}

data GaveUp {}

// A cleanup runs even when the simulation kills the hook.
unique type Presence { name: Name } cleanup note_exit(name.name)

fn work_time(hook: Hook) -> Duration { 100ms * Int(hook.tenths) }

fn act(hook: Hook, budget: Duration) {
  _presence = Presence { name: hook.service.name }
  note_start(hook.name(), budget)
  time = work_time(hook)
  woken = if hook.behavior is :ignores_deadline {
    tasks.uncanceled(forever, () => tasks.sleep(time))
  } else {
    tasks.sleep(time)
  }

  if woken is not :woke {
    if hook.behavior is :cleans_up_slowly { _ = as_cleanup(() => tasks.sleep(4s)) }
    return
  }

  note_end(hook.name())
  if hook.behavior is :gives_up { fail GaveUp {} }
  if hook.behavior is :panics { panic("a bug in a hook") }
}

// Returns the hooks that weren't refused.
fn register_all(edit hooks: Sequencer, drawn: [Hook]) -> List<Hook> {
  var accepted = List<Hook>()
  for hook in drawn {
    needs = hook.service.need_names()
    name = hook.name()
    {
      if hook.wish is none {
        hooks.register(name, needs, budget => act(hook, budget), hook.service.is_last)
      } else {
        hooks.register_with(
          name,
          needs,
          hook.terms(),
          budget => act(hook, budget),
          hook.service.is_last,
        )
      }
    } catch _ {
      continue
    }

    accepted.push(hook)
  }

  accepted
}

data Drain {
  accepted: List<Hook>,
  began: MonotonicTime,
  took: Duration,
  report: Report,
  plan: Plan,
}

fn drain(drawn: [Hook], grace: Duration, cancel_after: Duration? = none) -> Drain {
  shutdown.scope((edit hooks) => {
    if cancel_after is some(delay) {
      tasks.cancel_when(
        () => register_and_drain(edit hooks, drawn, grace),
        () => { _ = tasks.sleep(delay) },
      )
    } else {
      register_and_drain(edit hooks, drawn, grace)
    }
  })
}

fn register_and_drain(edit hooks: Sequencer, drawn: [Hook], grace: Duration) -> Drain {
  accepted = register_all(edit hooks, drawn)
  began = Clock.monotonic()
  plan = hooks.plan(grace)
  report = hooks.drain(grace)
  expect hooks.plan(grace) == plan
  Drain { accepted, began, took: Clock.monotonic() - began, report, plan }
}

// A cancel from outside reaches the scope, but not the drain.
fn drain_uncanceled_after(delay: Duration, drawn: [Hook], grace: Duration) -> Drain {
  shutdown.scope((edit hooks) => tasks.uncanceled(forever, () => {
    _ = tasks.sleep(delay)
    register_and_drain(edit hooks, drawn, grace)
  }))
}

fn budget_of(report: Report, name: Str) -> Duration {
  report.entries.first_where(entry => entry.name == name)?.budget else panic("it wasn't reported")
}

// Whether `service` can't start until `other` is over. A last hook waits for each ordinary one that
// it doesn't need. It's only let off if a last hook that needs that one has to wait for its own
// needs.
fn must_follow(services: [Declared], service: Declared, other: Declared) -> Bool {
  other.needs.has(service.name)
    or (outlasts(services, service, other) and not services.any(rival => {
      rival.is_last
        and leads_to(services, rival, other)
        and services.any(own => leads_to(services, service, own) and outlasts(services, rival, own))
    }))
}

// These hold however the tasks are scheduled.
fn expect_rules(drained: Drain, grace: Duration) {
  Drain { accepted, began, report, plan, .. } = drained
  Events { starts, ends, exits } = Journal.all()
  services = accepted.map(hook => hook.service)
  expect report.entries.size == accepted.size
  expect report.entries.map(entry => (entry.wave, entry.name)).sorted()
    == plan.entries.map(entry => (entry.wave, entry.name))

  for hook in accepted {
    outcome = report.outcome(hook.name()) else panic("a hook wasn't reported")
    expect starts.count(start => start.name == hook.name()) <= 1
    if outcome is :finished | :failed(_) { expect ends.has(hook.name()) }
    if hook.terms().cap is some(cap) { expect budget_of(report, hook.name()) <= cap }

    // Its dependencies and the last hooks wait until it has gone, or else for all of its budget.
    position = starts.find_where(start => start.name == hook.name()) else continue
    start = starts[position]
    over = min(exits.get(hook.name()) else MonotonicTime.distant_future(), start.at + start.budget)
    for later_position, later in starts {
      waiter = services.first_where(other => other.name.name == later.name) else continue
      if must_follow(services, waiter, hook.service) {
        expect later_position > position and later.at >= over
      }
    }
  }

  for entry in report.entries {
    if entry.outcome is :abandoned(:overran) { expect entry.elapsed >= entry.budget }
  }

  // A wave can't have begun until the work that was done in time before it.
  var wave_began = began
  for wave in report.entries.chunks_by(entry => entry.wave) {
    expect wave.sum(entry => entry.budget.ms()) <= max((began + grace - wave_began).ms(), 0)
    for entry in wave {
      if entry.outcome is :finished {
        wave_began = max(wave_began, ends.get(entry.name) else panic("it finished"))
      }
    }
  }
}

// These hold when only the hooks' waits take time.
fn expect_minimums_and_plan_kept(drained: Drain, grace: Duration) {
  var left = grace
  for wave in drained.report.entries.chunks_by(entry => entry.wave) {
    now = drained.plan.entries.filter(planned => planned.wave == wave[0].wave)
    later = drained.plan.entries.filter(planned => planned.wave > wave[0].wave)
    expect now.all(planned => budget_of(drained.report, planned.name) >= planned.budget)

    later_ms = later.sum(planned => planned.minimum.ms())
    if now.sum(planned => planned.minimum.ms()) + later_ms <= left.ms() {
      expect now.all(planned => budget_of(drained.report, planned.name) >= planned.minimum)
      expect wave.sum(entry => entry.budget.ms()) + later_ms <= left.ms()
    }

    left -= wave.map(entry => entry.elapsed).max() else 0s
  }
}

// The model, from the words of SPEC.md, README.md and NOTES.md. Returns the report's entries by
// name, and the time taken.
fn model(
  drawn: [Hook],
  grace: Duration,
  time_of: fn(Hook) -> Duration,
) -> (List<shutdown.Entry>, Duration) {
  waves = model_waves(drawn.map(hook => hook.service)) else panic("a cycle would be refused")
  var left = copy drawn, entries = List<shutdown.Entry>(), now = 0s
  for index, ready in waves {
    wave = index + 1
    shares = sharing_model.shares(left.map(hook => hook.ask()), (grace - now).ms())
    var longest = 0s
    for position, hook in left {
      if not ready.has(hook.name()) { continue }
      budget = 1ms * shares[position]
      time = time_of(hook)
      outcome: shutdown.Outcome = match hook.behavior {
        _ if budget == 0s => :abandoned(:no_time)
        _ if time >= budget => :abandoned(:overran)
        :gives_up => :failed("GaveUp")
        :panics => :abandoned(:crashed)
        :returns | :ignores_deadline | :cleans_up_slowly => :finished
      }

      elapsed = min(time, budget)
      entries.push(shutdown.Entry { name: hook.name(), wave, budget, elapsed, outcome })
      longest = max(longest, elapsed)
    }

    now += longest
    left.retain(hook => not ready.has(hook.name()))
  }

  (entries.sorted_by(entry => entry.name), now)
}

test "a drain keeps the rules, and agrees with a plain model" (drawn: Hooks, grace_ms: u16) {
  sim.set_max_delay(0ms)
  sim.allow_panics(drawn.size)
  grace = 1ms * Int(grace_ms)
  unmarked = drawn.map(hook => hook.marked(false))
  without_terms = unmarked.map(hook => Hook { ..hook, wish: none })
  drained = drain(each(drawn, unmarked, without_terms), grace)
  expect_rules(drained, grace)
  expect_minimums_and_plan_kept(drained, grace)
  expect drained.took <= grace

  (entries, took) = model(drained.accepted, grace, work_time)
  expect drained.report.entries.sorted_by(entry => entry.name) == entries
  expect drained.took == took
}

test "the plan is what the model gives hooks that never end" (drawn: Hooks, grace_ms: u16) {
  grace = 1ms * Int(grace_ms)
  (accepted, plan) =
    shutdown.scope((edit hooks) => (register_all(edit hooks, drawn), hooks.plan(grace)))

  (entries, _) = model(accepted, grace, _ => forever)
  expected = entries.sorted_by(entry => entry.wave).map(entry => {
    hook = accepted.first_where(each => each.name() == entry.name) else panic("it's there")
    minimum = hook.terms().minimum
    shutdown.PlanEntry { name: entry.name, wave: entry.wave, minimum, budget: entry.budget }
  })

  expect plan.entries == expected and Journal.all().starts.is_empty()
  expect plan.fits() == not expected.any(entry => entry.budget < max(entry.minimum, 1ms))
}

test "the rules hold whenever the drain is canceled" (drawn: Hooks, grace_ms: u16, tenths: u8) {
  sim.set_max_delay(0ms)
  sim.allow_panics(drawn.size)
  grace = 1ms * Int(grace_ms)
  cancel_after = 100ms * Int(tenths)  // This often ties with the end of a hook.
  drained = drain(drawn, grace, cancel_after)
  expect_rules(drained, grace)
  expect drained.took == min(model(drained.accepted, grace, work_time).1, cancel_after)
  expect Journal.all().starts.all(start => start.at <= drained.began + cancel_after)
}

test "a hook really has its budget, whenever the scope is canceled or runs out of time" (
  drawn: Hooks,
  grace_ms: u16,
  tenths: u8,
  is_deadline: Bool,
) {
  sim.set_max_delay(0ms)
  sim.allow_panics(drawn.size)
  grace = 1ms * Int(grace_ms)
  delay = 100ms * Int(tenths)
  interrupted_at = Clock.monotonic() + delay
  drained = if is_deadline {
    tasks.limit_waits(delay, () => drain_uncanceled_after(8s, drawn, grace))
  } else {
    tasks.cancel_when(
      () => drain_uncanceled_after(8s, drawn, grace),
      () => { _ = tasks.sleep(delay) },
    )
  }

  expect_rules(drained, grace)
  for start in Journal.all().starts {
    // A cancel in the same instant may have come after the time was shared out.
    if is_deadline or start.at != interrupted_at { expect start.time_left == start.budget }
  }
}

// It holds the core for `ms` as soon as it starts, or else only waits that long.
data Chore { ms: u8, holds_core: Bool, depends_on_next: Bool }
type Chores = List<Chore> where it.size <= 10

fn register_chores(edit hooks: Sequencer, chores: [Chore]) {
  for i, chore in chores {
    has_need = chore.depends_on_next and i + 1 < chores.size
    time = 1ms * Int(chore.ms)
    holds_core = chore.holds_core
    hooks.register("{i}", if has_need { ["{i + 1}"] } else { [] }, _ => {
      if holds_core { sim.block_core(time) } else { _ = tasks.sleep(time) }
    })
  }
}

test "a drain never keeps the core for longer than one of its hooks does" (chores: Chores) {
  sim.set_max_delay(0ms)
  longest =
    1ms * (chores.filter(chore => chore.holds_core).map(chore => Int(chore.ms)).max() else 0)
  shutdown.scope((edit hooks) => {
    register_chores(edit hooks, chores)
    drained = tasks.cancel_when(() => hooks.drain(1h), () => expect_ticks_late_by_at_most(longest))
    expect drained.is_clean()
  })
}

// Stands for the program's other tasks, until it's canceled.
fn expect_ticks_late_by_at_most(limit: Duration) {
  while not tasks.is_canceled() {
    due = Clock.monotonic() + 1ms
    _ = tasks.sleep(1ms)
    expect Clock.monotonic() - due <= limit
  }
}

test "the rules hold whatever the order of tasks, and whichever hooks are stopped" {
  sim.allow_panics(6)
  plain = [
    Hook { service: Declared { name: :a, needs: [:c, :d] }, tenths: 3, behavior: :returns },
    Hook { service: Declared { name: :b, needs: [:c] }, tenths: 200, behavior: :ignores_deadline },
    Hook { service: Declared { name: :c, needs: [:e] }, tenths: 200, behavior: :cleans_up_slowly },
    Hook { service: Declared { name: :d, needs: [:e] }, tenths: 0, behavior: :panics },
    Hook { service: Declared { name: :e, needs: [:f] }, tenths: 5, behavior: :gives_up },
    Hook { service: Declared { name: :f, needs: [] }, tenths: 5, behavior: :returns },
  ]

  with_terms = plain.map(hook => {
    number = u8(Int(hook.service.name))
    Hook { ..hook, wish: Wish { weight: 6 - number, minimum: number, headroom: 9 + 4 * number } }
  })

  // b can go last, and d has to go before the ordinary hooks that it needs.
  with_marks = plain.map(hook => match hook.service.name {
    :b => Hook { ..hook, service: Declared { name: :b, needs: [], is_last: true } }
    :d => hook.marked(true)
    else => hook
  })

  drawn = each(plain, with_terms, with_marks)
  drained = simulate(() => drain(drawn, 12s))
  expect drained.accepted == drawn
  expect_rules(drained, 12s)
}
