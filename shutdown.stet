// Drains a program's services in the reverse of their dependency order, within a grace period.
//
//     shutdown.scope((edit hooks) => {
//       hooks.register("web", ["database"], _ => Web.finish_requests())
//       hooks.register("database", [], _ => Database.close())
//       _ = Signal.wait_for_term()
//       Console.print("{hooks.drain(25s)}")
//     })

pub module

import tasks
import ./src/grace { Grace }
import ./src/order { Order, Service }
import ./src/plan
import ./src/reaction { Allowance }
import ./src/report
import ./src/runner { Hook, Runner }
import ./src/sharing { Pool }
import ./src/stages
import ./src/terms { Demand }
import ./src/tickets { Ticket }
import ./src/waves { waves_of }

part src/proofs/shutdown

pub type Refusal = order.Refusal
pub type Terms = terms.Terms
pub type Term = terms.Term
pub type BadTerm = terms.BadTerm
pub type Plan = plan.Plan
pub type PlanEntry = plan.PlanEntry
pub type Report = report.Report
pub type Entry = report.Entry
pub type Outcome = report.Outcome
pub type Reason = report.Reason

// It's unique, because a copy could run the same hooks again. `drained` is the report of the drain,
// once there has been one. `demands` has the terms of the hooks that were given any.
pub unique type Sequencer {
  runner: Runner,
  order: Order = Order.new(),
  hooks: Map<Text, Hook> = Map(),
  demands: Map<Text, Demand> = Map(),
  drained: Report? = none,
}
  claim every name, _ in @demands { @order.has(name) }

  // Until the drain, there's a hook for each service in the order, and no others.
  claim if @drained is none {
    @hooks.size == @order.services.size
      and every name: Text { @hooks.has(name) == @order.has(name) }
  }

  // After it, every hook is used up, and is in the report.
  claim if @drained is some(drained) {
    @hooks.is_empty()
      and is_account_of(drained.entries, @order)
      and drained.unknown_dependencies == @order.unknown_needs()
  }

// There's exactly one entry for each service, after the entries of all that depend on it, and of
// all that are in earlier stages.
spec fn is_account_of(entries: [Entry], planned: Order) -> Bool {
  entries.size == planned.services.size
    and every entry in entries { entry.agrees_with_budget() }
    and every name: Text {
      planned.has(name) == any entry in entries { entry.name == name }
    }
    and every i in 0..entries.size, j in 0..i { entries[i].name != entries[j].name }
    and every i in 0..entries.size, j in 0..entries.size {
      if order.depends_on(planned.services, entries[i].name, entries[j].name) {
        i < j and entries[i].wave < entries[j].wave
      }
    }
    and every i in 0..entries.size, j in 0..entries.size {
      if stages.precedes(planned.services, entries[i].name, entries[j].name) {
        i < j and entries[i].wave < entries[j].wave
      }
    }
}

// The failure of a `register` after the drain. That hook's dependencies are already gone.
pub data AlreadyDrained {}

AlreadyDrained is Shown {
  fn text(self) -> Text { "the hooks have already been drained" }
}

// Calls `f` with an empty sequencer. Provide the ports that the hooks use outside this call.
//
// It returns once `f` has, and any abandoned hook that's still cleaning up has ended.
//
// Careful: unless the app trusts this package, a hook's `tasks.uncanceled` work is cut off 5 s
// after any cancel or deadline around it, even the hook's own, and the report may not show that.
pub fn scope<R: Owned, E>(f: scope fn(edit Sequencer) -> R fails E) -> R fails E uses tasks {
  runner.scope(wave_runner => {
    var sequencer = Sequencer { runner: wave_runner }
    f(edit sequencer)
  })
}

// Registers the hook that drains the service `name`. It will run before the hooks of the services
// in `depends_on`, which may be registered later, and is given its budget.
//
// With `is_last: true`, it runs after the ordinary hooks, which needn't name it. But it still runs
// before any that it depends on. README.md has the order when several last hooks do.
//
// A call that fails changes nothing.
pub fn Sequencer.register<E: Shown>(
  edit self,
  name: Str,
  depends_on: [Text],
  hook: concurrent fn(Duration) fails E,
  is_last: Bool = false,
) fails Refusal | AlreadyDrained {
  from hook
  spec added = Service { name, needs: depends_on, is_last }
  spec services = old @order.services

  claim (fails AlreadyDrained) == (old @drained is not none)
  claim (fails Refusal.duplicate(_)) == (old @drained is none and (old @hooks).has(name))
  claim if fails Refusal.cycle(path) { order.is_cycle(path, added, services) }
  claim if fails { identical(self, old self) }

  // It's stored with just the dependencies and mark that were given, and no other hook is touched.
  claim if succeeds {
    @hooks.has(name) and is_permutation(@order.services, services + [added])
  }

  claim every other: Text {
    other == name or identical(@hooks.get(other), (old @hooks).get(other))
  }

  claim @drained == old @drained and identical(@demands, old @demands)
  claim if succeeds { @demand_of(name) == Demand {} }

  if @drained is not none { fail AlreadyDrained {} }
  @order.add(Service { name, needs: depends_on, is_last })
  @hooks[name] = Hook.new(budget => {
    hook(budget) catch failure { return "{failure}" }
    none
  })
}

// Registers a hook as `register` does, with terms that say how much time it needs.
//
// It's a separate call so that `register` can't fail with `BadTerm`, which its callers would have
// to handle.
pub fn Sequencer.register_with<E: Shown>(
  edit self,
  name: Str,
  depends_on: [Text],
  asked: Terms,
  hook: concurrent fn(Duration) fails E,
  is_last: Bool = false,
) fails Refusal | BadTerm | AlreadyDrained {
  from hook
  spec added = Service { name, needs: depends_on, is_last }
  spec services = old @order.services
  spec is_free = old @drained is none and not (old @hooks).has(name)

  claim (fails AlreadyDrained) == (old @drained is not none)
  claim (fails Refusal.duplicate(_)) == (old @drained is none and (old @hooks).has(name))
  claim (fails BadTerm) == (is_free and terms.fault(asked) is not none)
  claim if fails BadTerm(bad) { bad.name == name and terms.fault(asked) == bad.term }
  claim if fails Refusal.cycle(path) { order.is_cycle(path, added, services) }
  claim if fails { identical(self, old self) }

  // It's stored with just the dependencies, terms and mark that were given, and no other hook is
  // touched.
  claim if succeeds {
    @hooks.has(name)
      and is_permutation(@order.services, services + [added])
      and @demand_of(name).stands_for(asked)
  }

  claim every other: Text {
    other == name
      or (identical(@hooks.get(other), (old @hooks).get(other))
        and @demand_of(other) == (old self).demand_of(other))
  }

  claim @drained == old @drained

  // These two refusals come before a bad term, and a cycle comes after it.
  if @drained is not none { fail AlreadyDrained {} }
  if @hooks.has(name) { fail Refusal.duplicate(name) }
  demand = terms.accept(name, asked)
  @register(name, depends_on, hook, is_last)
  @demands[name] = demand
}

fn Sequencer.demand_of(self, name: Str) -> Demand { @demands.get(name) else Demand {} }

fn Sequencer.demands_of(self, waves: [List<Text>]) -> List<List<Demand>> {
  claim result.size == waves.size
  claim every number, names in waves {
    result[number].size == names.size
      and every i, name in names { result[number][i] == @demand_of(name) }
  }

  waves.map(names => names.map(name => @demand_of(name)))
}

// The budgets that `drain(grace)` would give, if every hook used all of its own. It runs nothing,
// and is the same after the drain. Check that it `fits()` once the program has started.
pub fn Sequencer.plan(self, grace: Duration) -> Plan uses nothing {
  // Its waves are the order's, as the report's are.
  claim every entry in result.entries {
    1 <= entry.wave <= waves_of(@order).size and waves_of(@order)[entry.wave - 1].has(entry.name)
  }

  claim every service in @order.services {
    any entry in result.entries { entry.name == service.name }
  }

  waves = waves_of(@order)
  plan.make(waves, @demands_of(waves), grace)
}

// The names that some hook depends on, but that haven't been registered. Check this once the
// program has started, to find a misspelled name before it matters.
pub fn Sequencer.unknown_dependencies(self) -> List<Text> { @order.unknown_needs() }

// Runs the hooks, wave by wave, within `grace` from now or the caller's deadline if that's sooner.
// A later call runs nothing, and returns the same report.
//
// Careful: a canceled task can't wait for hooks, so there they're all abandoned. Inside
// `sockets.until_signal`, write `tasks.uncanceled(forever, () => hooks.drain(grace))`, and call
// `scope` outside `until_signal`. If the scope itself is canceled, the grace ends 5 s after that.
pub fn Sequencer.drain(edit self, grace: Duration) -> Report uses tasks, Clock {
  claim is_account_of(result.entries, @order)
  claim @drained == result and identical(@order, old @order) and identical(@demands, old @demands)
  claim if old @drained is some(earlier) { result == earlier and identical(self, old self) }
  claim result.unknown_dependencies == @order.unknown_needs()

  // The report's waves are the order's, counted from 1.
  claim if old @drained is none {
    every entry in result.entries {
      1 <= entry.wave <= waves_of(@order).size and waves_of(@order)[entry.wave - 1].has(entry.name)
    }
  }

  if @drained is some(earlier) { return earlier }

  period = Grace.begin(grace)
  waves = waves_of(@order)
  demands = @demands_of(waves)
  var pool = Pool.new(demands), entries = List<Entry>()
  for index, names in waves {
    invariant pool.waves == demands and pool.next == index
    invariant @hooks.size + entries.size == @order.services.size
    invariant is_drained_up_to(waves, index, entries, @hooks)

    (now, remaining) = period.measure(@runner)
    budgets = pool.share_out(remaining)
    wave = tickets.issue(index + 1, names, budgets)
    allowance = Allowance.new(budgets, now + remaining, pool.later_minimums())

    proof awaited_are_earlier(@order.services, waves, index)
    holds(proof_only(is_in_turn(wave, entries, @order.services)))
    holds(proof_only(is_shared_out(wave, demands[index], demands[index + 1..], remaining)))
    holds(proof_only(is_in_grace(wave, grace, now - period.began)))
    entries.append(@runner.run_wave(wave, edit @hooks, allowance))
  }

  drained = Report { entries, unknown_dependencies: @order.unknown_needs() }
  @drained = drained
  drained
}

// Whatever depends on a hook of this wave, or is in an earlier stage, has had its ticket ended.
spec fn is_in_turn(wave: [Ticket], entries: [Entry], services: [Service]) -> Bool {
  every ticket in wave, service in services {
    if service.needs.has(ticket.name) or stages.precedes(services, service.name, ticket.name) {
      any entry in entries { entry.name == service.name }
    }
  }
}

// The time is shared among just the hooks of this wave and the later ones, by their terms.
spec fn is_shared_out(
  wave: [Ticket],
  own: [Demand],
  later_waves: [List<Demand>],
  remaining: Duration,
) -> Bool {
  budgets = wave.map(ticket => ticket.budget)
  later = sharing.joined(later_waves)
  left_ms = max(remaining.ms(), 0)
  sharing.are_shares(budgets, own + later, left_ms)
    and sharing.are_safe(budgets, own, later, left_ms)
}

// The budgets fit in what's left of the caller's grace, unless the clock has gone backward.
spec fn is_in_grace(wave: [Ticket], grace: Duration, elapsed: Duration) -> Bool {
  left_us = max(grace.micros() - elapsed.micros(), 0)
  elapsed < 0s or wave.sum(ticket => ticket.budget.ms()) <= left_us / 1000
}

// Claims `fact` at the line of the call. A `claim before` isn't proved in code that starts runs.
fn holds(fact: ProofOnly<Bool>) {
  proved require fact
}
