// Runs one wave of hooks side by side, and stops waiting for each when its budget is spent.
//
// A task can't outlast the call that started it, so a hook that ignored its deadline would hold up
// the next wave. Each hook is started as a run instead, which only the end of the scope waits for.

import runs
import tasks
import ./reaction { Allowance }
import ./report { Entry, Reason }
import ./tickets { Ticket }

// Work that shares the core lets others run about once a millisecond. If this task has to wait
// longer than this to run again, something has held the core.
const longest_usual_pause = 2ms

// Takes its budget, and returns the message of its failure, if it had one.
type Code = later fn(Duration) -> Text?

// It can't be copied, and `Runner.start` uses it up, so it can't be started twice.
pub unique type Hook { code: Code }

pub fn Hook.new(take code: later fn(Duration) -> Text?) -> Hook { Hook { code } }

// `:interrupted` means that a deadline or a cancel cut the hook short.
type Ending = returned(Text?) | interrupted | stopped(tasks.StopReason)
data Ended { ending: Ending, elapsed: Duration }

// A run has no result, so it leaves one here. A hook's is under its name.
type Mailbox { letters: Map<Text, Ended> = Map(), run_deadline: MonotonicTime? = none }

fn Mailbox.post(edit self, name: Str, ended: Ended) { @letters[name] = ended }
fn Mailbox.collect(edit self, name: Str) -> Ended? { @letters.swap_remove(name) }
fn Mailbox.set_deadline(edit self, deadline: MonotonicTime?) { @run_deadline = deadline }
fn Mailbox.deadline(self) -> MonotonicTime? { @run_deadline }

shared port Results = Mailbox { post, collect, set_deadline, deadline }

// The `with` in `scope` doesn't reach the caller's closure, so these carry the port's calls there.
pub type Runner {
  post: later fn(Str, Ended),
  collect: later fn(Str) -> Ended?,
  set_deadline: later fn(MonotonicTime?),
  get_deadline: later fn() -> MonotonicTime?,
}

// Calls `f`, and returns once it has returned and every hook that it started has ended.
pub fn scope<R: Owned, E>(f: scope fn(Runner) -> R fails E) -> R fails E {
  with Results = Mailbox {} {
    runs.scope(() => f(Runner {
      post: (name, ended) => Results.post(name, ended),
      collect: name => Results.collect(name),
      set_deadline: deadline => Results.set_deadline(deadline),
      get_deadline: () => Results.deadline(),
    }))
  }
}

// This task's deadline, if it has one. Without one, the runtime says that there's a long time left,
// but a grace can be longer still.
pub fn task_deadline() -> MonotonicTime? {
  now = Clock.monotonic()
  left = tasks.deadline_left()
  if left < forever { now + left } else { none }
}

// When the runtime will cut every hook short, whatever its budget. A package's runs only get 5 s
// past a cancel or a deadline from outside their scope, and only a run can see that limit.
pub fn Runner.deadline(self) -> MonotonicTime? {
  // If the runtime stops this run, the last reading stands.
  _ = runs.try_start(() => @set_deadline(task_deadline())) catch _ {}
  @get_deadline()
}

// `stop_due` is when its budget and its time to react are both over.
type Started { run: runs.Run, at: MonotonicTime, stop_due: MonotonicTime }

// How far a hook's turn has got. One that was given up on has the time that it had run for.
type Turn = running(Started) | ended(Ended) | given_up(Duration, Reason)

fn Turn.deadline(self, budget: Duration) -> MonotonicTime {
  if self is :running(started) { started.at + budget } else { MonotonicTime.distant_future() }
}

// Only a hook with no budget is said to have had no time.
spec fn agree_with_budgets(turns: [Turn], tickets: [Ticket]) -> Bool {
  every i, turn in turns {
    i < tickets.size and (turn is :given_up(_, :no_time)) == (tickets[i].budget == 0s)
  }
}

// Runs each ticket's hook, and returns once they've all ended or been abandoned. A hook is removed
// from `hooks` when its turn comes, so it can't have another.
pub fn Runner.run_wave(
  self,
  take tickets: List<Ticket>,
  edit hooks: Map<Text, Hook>,
  take allowance: Allowance,
) -> List<Entry> {
  proved require every i in 0..tickets.size {
    hooks.has(tickets[i].name) and every j in 0..i { tickets[j].name != tickets[i].name }
  }

  claim result.size == (old tickets).size
  claim every i, entry in result {
    (old tickets)[i].is_ended_by(entry) and entry.agrees_with_budget()
  }

  // Just these hooks are used up.
  claim hooks.size == (old hooks).size - result.size
  claim every name: Text {
    hooks.has(name)
      == ((old hooks).has(name) and every ticket in old tickets { ticket.name != name })
  }

  var turns = List<Turn>()
  for at, ticket in tickets {
    invariant turns.size == at and agree_with_budgets(turns, tickets)
    invariant hooks.size == (old hooks).size - at

    turns.push(@launch(ticket, take_hook(edit hooks, ticket.name), edit allowance))

    // Starting a run isn't a wait, so without this the hooks' first steps would add up to one long
    // computation. The next launch notices a cancel.
    _ = tasks.yield_now()
  }

  @settle_each(edit turns, tickets)

  var entries = List<Entry>()
  for at, ticket in take tickets {
    invariant entries.size == at

    entries.push(close(ticket, turns[at]))
  }

  entries
}

// Waits for the running hooks in the order of their deadlines, so that waiting for one never takes
// the wave past another's.
fn Runner.settle_each(self, edit turns: List<Turn>, tickets: [Ticket]) {
  proved require turns.size == tickets.size, agree_with_budgets(turns, tickets)
  claim turns.size == tickets.size, agree_with_budgets(turns, tickets)

  positions =
    List.filled_by(turns.size, i => i).sorted_by(i => turns[i].deadline(tickets[i].budget))
  for at in positions {
    invariant turns.size == tickets.size and agree_with_budgets(turns, tickets)

    if turns[at] is :running(started) { turns[at] = @settle(tickets[at], started) }
  }
}

// Ends a ticket one way or the other.
fn close(take ticket: Ticket, turn: Turn) -> Entry {
  proved require (turn is :given_up(_, :no_time)) == (ticket.budget == 0s)
  claim (old ticket).is_ended_by(result) and result.agrees_with_budget()

  match turn {
    :ended(ended) => judge(ticket, ended)
    :given_up(elapsed, reason) => ticket.abandon(elapsed, reason)
    :running(_) => panic("every hook has been settled")
  }
}

fn take_hook(edit hooks: Map<Text, Hook>, name: Str) -> Hook {
  proved require hooks.has(name)
  claim never panics

  hooks.swap_remove(name) else never
}

// Starts a hook as a run, if it has any time and the drain hasn't been canceled.
fn Runner.launch(self, ticket: Ticket, take hook: Hook, edit allowance: Allowance) -> Turn {
  claim result is not :given_up(_, :crashed)

  if ticket.budget == 0s { return :given_up(0s, :no_time) }
  if tasks.is_canceled() { return :given_up(0s, :canceled) }
  at = Clock.monotonic()
  reaction = allowance.start_hook(ticket.budget, at)
  run = @start(ticket.name, hook, ticket.budget, reaction, at) else return :given_up(0s, :preempted)
  :running(Started { run, at, stop_due: at + ticket.budget + reaction })
}

// Returns none if the run was killed before its first wait. `attempt` contains the hook's own
// panics, but the runtime can still stop the code around it, after SIGTERM or for lack of memory.
fn Runner.start(
  self,
  name: Str,
  take hook: Hook,
  budget: Duration,
  reaction: Duration,
  at: MonotonicTime,
) -> runs.Run? {
  Hook { code } = take hook
  runs.try_start(() => @post(name, attempt(code, budget, reaction, at))) catch _ { return none }
}

// Waits for a hook until its budget is spent, and then gives up on it if it hasn't ended.
fn Runner.settle(self, ticket: Ticket, started: Started) -> Turn {
  // However this wait ends, it's the mailbox that says whether the hook has.
  time_left = ticket.budget - (Clock.monotonic() - started.at)
  tasks.limit_waits(time_left, () => started.run.wait()) catch _ {}
  :ended(@collect(ticket.name) else return give_up(ticket, started))
}

// Ends the ticket of a hook that has left a result.
fn judge(take ticket: Ticket, ended: Ended) -> Entry {
  spec is_in_time = ended.elapsed < old ticket.budget

  claim result.elapsed == ended.elapsed
  claim (result.outcome is :finished) == (is_in_time and ended.ending is :returned(none))
  claim (result.outcome is :failed(_)) == (is_in_time and ended.ending is :returned(some(_)))

  // Only a hook that used up its time is blamed for that, and only an interruption is a cancel.
  claim (result.outcome is :abandoned(:overran))
    == (not is_in_time or ended.ending is :stopped(:cpu))
  claim (result.outcome is :abandoned(:canceled)) == (is_in_time and ended.ending is :interrupted)

  // One that ends just at its deadline has overrun, so that it doesn't matter which task wakes
  // first.
  if ended.elapsed >= ticket.budget { return ticket.abandon(ended.elapsed, :overran) }
  match ended.ending {
    :returned(failure) => ticket.finish(ended.elapsed, failure)
    :interrupted => ticket.abandon(ended.elapsed, :canceled)
    :stopped(reason) => ticket.abandon(ended.elapsed, reason_for(reason))
  }
}

// Stops a run that has left no result, and says why there's none. If the run is holding the core,
// this waits until it has gone, or is due to be stopped.
fn give_up(ticket: Ticket, started: Started) -> Turn {
  claim result is not :given_up(_, :crashed)  // A hook's own crash leaves a result.

  elapsed = Clock.monotonic() - started.at
  reason: Reason = if not started.run.is_running() {
    :preempted
  } else if elapsed < ticket.budget and tasks.is_canceled() {
    :canceled
  } else {
    :overran
  }

  started.run.stop()
  wait_for_core(started.run, started.stop_due)
  :given_up(elapsed, reason)
}

// An abandoned hook that computes in long batches lets the drain go on between two of them.
// Starting the next wave then would have it hold the core during those hooks' budgets.
fn wait_for_core(run: runs.Run, stop_due: MonotonicTime) {
  while run.is_running() {
    before = Clock.monotonic()
    if before >= stop_due { return }

    // A sleep of zero lets the other tasks run once, so its length shows whether one holds the
    // core.
    if tasks.sleep(0s) is not :woke { return }
    if Clock.monotonic() - before <= longest_usual_pause { return }
  }
}

// Calls a hook under its deadline, where a panic or an endless loop ends that hook alone.
//
// `stop_after_cancel` doesn't apply in a cleanup, so there only `cpu` stops a loop (NOTES.md, rule
// 3). `tasks.isolated_yielding` would pause it, but refuses code that sleeps or has a cleanup.
fn attempt(hook: Code, budget: Duration, reaction: Duration, started: MonotonicTime) -> Ended {
  // A `:total` limit would count helper threads, and so stop a hook that's within its budget.
  limits = tasks.Limits { cpu: :per_slice(budget), stop_after_cancel: reaction }
  result = tasks.within(budget, () => {
    Ending.returned(tasks.isolated(limits, () => hook(budget))) catch stop {
      if stop.reason is :canceled and tasks.is_canceled() { return :interrupted }
      :stopped(stop.reason)
    }
  })

  // A hook whose wait was interrupted may return normally, with its work half done.
  ending = if result is :whole(whole) { whole } else { :interrupted }
  Ended { ending, elapsed: Clock.monotonic() - started }
}

// A real cancel is an interruption, so here `:canceled` means that the hook aborted itself.
table reason_for(stop: tasks.StopReason) -> Reason {
  :panic or :memory or :canceled => :crashed
  :cpu                           => :overran
  :shutdown                      => :preempted
}
