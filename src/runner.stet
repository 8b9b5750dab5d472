// Runs one wave of hooks side by side, and stops waiting for each when its budget is spent.
//
// A task can't outlast the call that started it, so a hook that ignored its deadline would hold up
// the next wave. Each hook is started as a run instead, which only the end of the scope waits for.

import runs
import tasks
import ./report { Entry, Reason }
import ./tickets { Ticket }

// Takes its budget, and returns the message of its failure, if it had one.
pub type Hook = later fn(Duration) -> Text?

type Ending = returned(Text?) | stopped(Reason)
data Ended { ending: Ending, elapsed: Duration }

// A run has no result, so it leaves one here under its hook's name.
type Mailbox { letters: Map<Text, Ended> = Map() }

fn Mailbox.post(edit self, name: Str, ended: Ended) { @letters[name] = ended }
fn Mailbox.collect(edit self, name: Str) -> Ended? { @letters.swap_remove(name) }

shared port Results = Mailbox { post, collect }

// The `with` in `scope` doesn't reach the caller's closure, so these carry the port's calls there.
pub type Runner { post: later fn(Str, Ended), collect: later fn(Str) -> Ended? }

// Calls `f`, and returns once it has returned and every hook that it started has ended.
pub fn scope<R: Owned, E>(f: scope fn(Runner) -> R fails E) -> R fails E {
  with Results = Mailbox {} {
    runs.scope(() => f(Runner {
      post: (name, ended) => Results.post(name, ended),
      collect: name => Results.collect(name),
    }))
  }
}

type Running { ticket: Ticket, run: runs.Run, started: MonotonicTime }

// Runs each ticket's hook, and returns once they've all ended or been abandoned. A hook is removed
// from `hooks` when its turn comes, so it can't have another.
pub fn Runner.run_wave(
  self,
  take tickets: List<Ticket>,
  edit hooks: Map<Text, Hook>,
) -> List<Entry> {
  var entries = List<Entry>(), wave = List<Running>()
  for ticket in take tickets {
    hook = hooks.swap_remove(ticket.name) else panic("a hook gets only one ticket")
    if ticket.budget == 0s {
      entries.push(ticket.abandon(0s, :no_time))
    } else if tasks.is_canceled() {
      entries.push(ticket.abandon(0s, :canceled))
    } else {
      wave.push(@start(ticket, hook))
    }
  }

  // The budgets are equal, so the deadlines come in this order.
  for running in take wave { entries.push(@settle(running)) }
  entries
}

fn Runner.start(self, take ticket: Ticket, hook: Hook) -> Running {
  started = Clock.monotonic()
  name = ticket.name
  budget = ticket.budget
  run = runs.start(() => @post(name, attempt(hook, budget, started)))
  Running { ticket, run, started }
}

// Waits for a hook until its budget is spent, and then ends its ticket one way or the other.
fn Runner.settle(self, take running: Running) -> Entry {
  Running { ticket, run, started } = take running

  // However this wait ends, it's the mailbox that says whether the hook has.
  tasks.limit_waits(ticket.budget - (Clock.monotonic() - started), () => run.wait()) catch _ {}
  Ended { ending, elapsed } = @collect(ticket.name) else {
    waited = Clock.monotonic() - started
    was_canceled = waited < ticket.budget and tasks.is_canceled()
    run.stop()
    return ticket.abandon(waited, if was_canceled { :canceled } else { :overran })
  }

  match ending {
    :returned(failure) => ticket.finish(elapsed, failure)
    :stopped(reason) => ticket.abandon(elapsed, reason)
  }
}

// Calls a hook under its deadline, where a panic or an endless loop ends that hook alone.
fn attempt(hook: Hook, budget: Duration, started: MonotonicTime) -> Ended {
  limits = tasks.Limits { cpu: :total(budget), stop_after_cancel: 0s }
  result = tasks.within(budget, () => {
    Ending.returned(tasks.isolated(limits, () => hook(budget))) catch stop {
      :stopped(reason_for(stop.reason))
    }
  })

  // A hook whose wait was interrupted may return normally, with its work half done.
  elapsed = Clock.monotonic() - started
  match result {
    :whole(ending) if elapsed <= budget => Ended { ending, elapsed }
    else => Ended { ending: :stopped(:overran), elapsed }
  }
}

table reason_for(stop: tasks.StopReason) -> Reason {
  :panic or :memory      => :crashed
  :cpu                   => :overran
  :canceled or :shutdown => :canceled
}
