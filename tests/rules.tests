// Checks the rules in NOTES.md on generated programs, by what their hooks see.

import shutdown { Plan, Report, Sequencer, Terms }
import sim
import tasks
import /test/support/journal { Events, Journal, note_end, note_exit, note_start }
import /test/support/sharing_model { Ask }

type Name = a | b | c | d | e | f
type Behavior = returns | gives_up | panics | ignores_deadline | cleans_up_slowly
type Needs = List<Name> where it.size <= 3

// Good terms, with times in tenths of a second.
type Weight = Int where 1 <= it <= 1000
data Wish { weight: Weight, minimum: u8, headroom: u8? }

// A hook works for `tenths` tenths of a second, and then does what its behavior says.
data Service {
  name: Name,
  needs: Needs,
  tenths: u8,
  behavior: Behavior,
  wish: Wish? = none,
  is_last: Bool = false,
}

type Services = List<Service> where it.size <= 10

fn Service.ask(self) -> Ask {
  wish = @wish else return Ask { weight: 1, minimum: 0, cap: none }
  minimum = 100 * Int(wish.minimum)
  cap = wish.headroom.map(headroom => max(minimum + 100 * Int(headroom), 1))
  Ask { weight: wish.weight, minimum, cap }
}

fn Service.terms(self) -> Terms {
  Ask { weight, minimum, cap } = @ask()
  Terms { weight, minimum: 1ms * minimum, cap: cap.map(ms => 1ms * ms) }
}

with Journal = Events {}

data GaveUp {}

// A cleanup runs even when the simulation kills the hook.
unique type Presence { name: Name } cleanup note_exit(name.name)

fn work_time(service: Service) -> Duration { 100ms * Int(service.tenths) }

fn act(service: Service, budget: Duration) {
  _presence = Presence { name: service.name }
  note_start(service.name.name, budget)
  time = work_time(service)
  woken = if service.behavior is :ignores_deadline {
    tasks.uncanceled(forever, () => tasks.sleep(time))
  } else {
    tasks.sleep(time)
  }

  if woken is not :woke {
    if service.behavior is :cleans_up_slowly { _ = as_cleanup(() => tasks.sleep(4s)) }
    return
  }

  note_end(service.name.name)
  if service.behavior is :gives_up { fail GaveUp {} }
  if service.behavior is :panics { panic("a bug in a hook") }
}

// Returns the services that weren't refused.
fn register_all(edit hooks: Sequencer, services: [Service]) -> List<Service> {
  var accepted = List<Service>()
  for service in services {
    needs = service.needs.map(need => Text(need.name))
    name = service.name.name
    {
      if service.wish is none {
        hooks.register(name, needs, budget => act(service, budget), service.is_last)
      } else {
        hooks.register_with(
          name,
          needs,
          service.terms(),
          budget => act(service, budget),
          service.is_last,
        )
      }
    } catch _ {
      continue
    }

    accepted.push(service)
  }

  accepted
}

data Drain {
  accepted: List<Service>,
  began: MonotonicTime,
  took: Duration,
  report: Report,
  plan: Plan,
}

fn drain(services: [Service], grace: Duration, cancel_after: Duration? = none) -> Drain {
  shutdown.scope((edit hooks) => {
    if cancel_after is some(delay) {
      tasks.cancel_when(
        () => register_and_drain(edit hooks, services, grace),
        () => { _ = tasks.sleep(delay) },
      )
    } else {
      register_and_drain(edit hooks, services, grace)
    }
  })
}

fn register_and_drain(edit hooks: Sequencer, services: [Service], grace: Duration) -> Drain {
  accepted = register_all(edit hooks, services)
  began = Clock.monotonic()
  plan = hooks.plan(grace)
  report = hooks.drain(grace)
  expect hooks.plan(grace) == plan
  Drain { accepted, began, took: Clock.monotonic() - began, report, plan }
}

// A cancel from outside reaches the scope, but not the drain.
fn drain_uncanceled_after(delay: Duration, services: [Service], grace: Duration) -> Drain {
  shutdown.scope((edit hooks) => tasks.uncanceled(forever, () => {
    _ = tasks.sleep(delay)
    register_and_drain(edit hooks, services, grace)
  }))
}

fn budget_of(report: Report, name: Str) -> Duration {
  report.entries.first_where(entry => entry.name == name)?.budget else panic("it wasn't reported")
}

// Whether `from` is `to`, or depends on it, directly or not.
fn leads_to(services: [Service], from: Service, to: Service) -> Bool {
  from == to or services.any(next => from.needs.has(next.name) and leads_to(services, next, to))
}

fn outlasts(services: [Service], service: Service, other: Service) -> Bool {
  service.is_last and not other.is_last and not leads_to(services, service, other)
}

// Whether `service` can't start until `other` is over. A last hook waits for each ordinary one that
// it doesn't need. It's only let off if a last hook that needs that one has to wait for its own
// needs.
fn must_follow(services: [Service], service: Service, other: Service) -> Bool {
  other.needs.has(service.name)
    or (outlasts(services, service, other) and not services.any(rival => {
      rival.is_last
        and leads_to(services, rival, other)
        and services.any(own => leads_to(services, service, own) and outlasts(services, rival, own))
    }))
}

// These hold however the tasks are scheduled.
fn expect_rules(drained: Drain, grace: Duration) {
  Drain { accepted, began, report, plan, .. } = drained
  Events { starts, ends, exits } = Journal.all()
  expect report.entries.size == accepted.size
  expect report.entries.map(entry => (entry.wave, entry.name)).sorted()
    == plan.entries.map(entry => (entry.wave, entry.name))

  for service in accepted {
    outcome = report.outcome(service.name.name) else panic("a hook wasn't reported")
    expect starts.count(start => start.name == service.name.name) <= 1
    if outcome is :finished | :failed(_) { expect ends.has(service.name.name) }
    if service.terms().cap is some(cap) { expect budget_of(report, service.name.name) <= cap }

    // Its dependencies and the last hooks wait until it has gone, or else for all of its budget.
    position = starts.find_where(start => start.name == service.name.name) else continue
    start = starts[position]
    over =
      min(exits.get(service.name.name) else MonotonicTime.distant_future(), start.at + start.budget)
    for later_position, later in starts {
      if accepted.any(
        other => other.name.name == later.name and must_follow(accepted, other, service)
      ) {
        expect later_position > position and later.at >= over
      }
    }
  }

  for entry in report.entries {
    if entry.outcome is :abandoned(:overran) { expect entry.elapsed >= entry.budget }
  }

  // A wave can't have begun until the work that was done in time before it.
  var wave_began = began
  for wave in report.entries.chunks_by(entry => entry.wave) {
    expect wave.sum(entry => entry.budget.ms()) <= max((began + grace - wave_began).ms(), 0)
    for entry in wave {
      if entry.outcome is :finished {
        wave_began = max(wave_began, ends.get(entry.name) else panic("it finished"))
      }
    }
  }
}

// These hold when only the hooks' waits take time.
fn expect_minimums_and_plan_kept(drained: Drain, grace: Duration) {
  var left = grace
  for wave in drained.report.entries.chunks_by(entry => entry.wave) {
    now = drained.plan.entries.filter(planned => planned.wave == wave[0].wave)
    later = drained.plan.entries.filter(planned => planned.wave > wave[0].wave)
    expect now.all(planned => budget_of(drained.report, planned.name) >= planned.budget)

    later_ms = later.sum(planned => planned.minimum.ms())
    if now.sum(planned => planned.minimum.ms()) + later_ms <= left.ms() {
      expect now.all(planned => budget_of(drained.report, planned.name) >= planned.minimum)
      expect wave.sum(entry => entry.budget.ms()) + later_ms <= left.ms()
    }

    left -= wave.map(entry => entry.elapsed).max() else 0s
  }
}

// A last hook goes by how many ordinary ones it needs, most first, and an ordinary one comes just
// after all the last ones that need it.
fn model_stage(services: [Service], service: Service) -> (Int, Bool) {
  holders = services.filter(other => other.is_last and leads_to(services, other, service))
  counts = (if service.is_last { [service].list() } else { holders }).map(last => {
    services.count(other => not other.is_last and leads_to(services, last, other))
  })

  (-(counts.min() else services.size + 1), not service.is_last)
}

// The model, from the words of SPEC.md, README.md and NOTES.md. Returns the report's entries by
// name, and the time taken.
fn model(
  services: [Service],
  grace: Duration,
  time_of: fn(Service) -> Duration,
) -> (List<shutdown.Entry>, Duration) {
  var left = copy services, entries = List<shutdown.Entry>(), now = 0s, wave = 0
  while not left.is_empty() {
    wave += 1
    ready = left.filter(service => not left.any(other => {
      other.needs.has(service.name) or model_stage(services, other) < model_stage(services, service)
    }))

    shares = sharing_model.shares(left.map(service => service.ask()), (grace - now).ms())
    var longest = 0s
    for position, service in left {
      if not ready.has(service) { continue }
      budget = 1ms * shares[position]
      time = time_of(service)
      outcome: shutdown.Outcome = match service.behavior {
        _ if budget == 0s => :abandoned(:no_time)
        _ if time >= budget => :abandoned(:overran)
        :gives_up => :failed("GaveUp")
        :panics => :abandoned(:crashed)
        :returns | :ignores_deadline | :cleans_up_slowly => :finished
      }

      elapsed = min(time, budget)
      entries.push(shutdown.Entry { name: service.name.name, wave, budget, elapsed, outcome })
      longest = max(longest, elapsed)
    }

    now += longest
    left.retain(service => not ready.has(service))
  }

  (entries.sorted_by(entry => entry.name), now)
}

test "a drain keeps the rules, and agrees with a plain model" (services: Services, grace_ms: u16) {
  sim.set_max_delay(0ms)
  sim.allow_panics(services.size)
  grace = 1ms * Int(grace_ms)
  unmarked = services.map(service => Service { ..service, is_last: false })
  without_terms = unmarked.map(service => Service { ..service, wish: none })
  drained = drain(each(services, unmarked, without_terms), grace)
  expect_rules(drained, grace)
  expect_minimums_and_plan_kept(drained, grace)
  expect drained.took <= grace

  (entries, took) = model(drained.accepted, grace, work_time)
  expect drained.report.entries.sorted_by(entry => entry.name) == entries
  expect drained.took == took
}

test "the plan is what the model gives hooks that never end" (services: Services, grace_ms: u16) {
  grace = 1ms * Int(grace_ms)
  (accepted, plan) =
    shutdown.scope((edit hooks) => (register_all(edit hooks, services), hooks.plan(grace)))

  (entries, _) = model(accepted, grace, _ => forever)
  expected = entries.sorted_by(entry => entry.wave).map(entry => {
    service = accepted.first_where(each => each.name.name == entry.name) else panic("it's there")
    minimum = service.terms().minimum
    shutdown.PlanEntry { name: entry.name, wave: entry.wave, minimum, budget: entry.budget }
  })

  expect plan.entries == expected and Journal.all().starts.is_empty()
  expect plan.fits() == not expected.any(entry => entry.budget < max(entry.minimum, 1ms))
}

test "the rules hold whenever the drain is canceled" (
  services: Services,
  grace_ms: u16,
  tenths: u8,
) {
  sim.set_max_delay(0ms)
  sim.allow_panics(services.size)
  grace = 1ms * Int(grace_ms)
  cancel_after = 100ms * Int(tenths)  // This often ties with the end of a hook.
  drained = drain(services, grace, cancel_after)
  expect_rules(drained, grace)
  expect drained.took == min(model(drained.accepted, grace, work_time).1, cancel_after)
  expect Journal.all().starts.all(start => start.at <= drained.began + cancel_after)
}

test "a hook really has its budget, whenever the scope is canceled or runs out of time" (
  services: Services,
  grace_ms: u16,
  tenths: u8,
  is_deadline: Bool,
) {
  sim.set_max_delay(0ms)
  sim.allow_panics(services.size)
  grace = 1ms * Int(grace_ms)
  delay = 100ms * Int(tenths)
  interrupted_at = Clock.monotonic() + delay
  drained = if is_deadline {
    tasks.limit_waits(delay, () => drain_uncanceled_after(8s, services, grace))
  } else {
    tasks.cancel_when(
      () => drain_uncanceled_after(8s, services, grace),
      () => { _ = tasks.sleep(delay) },
    )
  }

  expect_rules(drained, grace)
  for start in Journal.all().starts {
    // A cancel in the same instant may have come after the time was shared out.
    if is_deadline or start.at != interrupted_at { expect start.time_left == start.budget }
  }
}

// It holds the core for `ms` as soon as it starts, or else only waits that long.
data Chore { ms: u8, holds_core: Bool, depends_on_next: Bool }
type Chores = List<Chore> where it.size <= 10

fn register_chores(edit hooks: Sequencer, chores: [Chore]) {
  for i, chore in chores {
    has_need = chore.depends_on_next and i + 1 < chores.size
    time = 1ms * Int(chore.ms)
    holds_core = chore.holds_core
    hooks.register("{i}", if has_need { ["{i + 1}"] } else { [] }, _ => {
      if holds_core { sim.block_core(time) } else { _ = tasks.sleep(time) }
    })
  }
}

test "a drain never keeps the core for longer than one of its hooks does" (chores: Chores) {
  sim.set_max_delay(0ms)
  longest =
    1ms * (chores.filter(chore => chore.holds_core).map(chore => Int(chore.ms)).max() else 0)
  shutdown.scope((edit hooks) => {
    register_chores(edit hooks, chores)
    drained = tasks.cancel_when(() => hooks.drain(1h), () => expect_ticks_late_by_at_most(longest))
    expect drained.is_clean()
  })
}

// Stands for the program's other tasks, until it's canceled.
fn expect_ticks_late_by_at_most(limit: Duration) {
  while not tasks.is_canceled() {
    due = Clock.monotonic() + 1ms
    _ = tasks.sleep(1ms)
    expect Clock.monotonic() - due <= limit
  }
}

test "the rules hold whatever the order of tasks, and whichever hooks are stopped" {
  sim.allow_panics(6)
  plain = [
    Service { name: :a, needs: [:c, :d], tenths: 3, behavior: :returns },
    Service { name: :b, needs: [:c], tenths: 200, behavior: :ignores_deadline },
    Service { name: :c, needs: [:e], tenths: 200, behavior: :cleans_up_slowly },
    Service { name: :d, needs: [:e], tenths: 0, behavior: :panics },
    Service { name: :e, needs: [:f], tenths: 5, behavior: :gives_up },
    Service { name: :f, needs: [], tenths: 5, behavior: :returns },
  ]

  with_terms = plain.map(service => {
    number = u8(Int(service.name))
    Service {
      ..service,
      wish: Wish { weight: 6 - number, minimum: number, headroom: 9 + 4 * number },
    }
  })

  // b can go last, and d has to go before the ordinary hooks that it needs.
  with_marks = plain.map(service => match service.name {
    :b => Service { ..service, needs: [], is_last: true }
    :d => Service { ..service, is_last: true }
    else => service
  })

  services = each(plain, with_terms, with_marks)
  drained = simulate(() => drain(services, 12s))
  expect drained.accepted == services
  expect_rules(drained, 12s)
}
