// Shares out the grace, as a ticket for each hook in a wave.

import ./report { Entry, Outcome, Reason }

// A hook's turn to run. It can't be copied or dropped, and ending it gives the hook's entry in the
// report, so no hook can go unreported.
pub unique type Ticket {
  pub readonly name: Text,
  pub readonly wave: Int,
  pub readonly budget: Duration,
} must finish

pub spec fn Ticket.is_ended_by(self, entry: Entry) -> Bool {
  entry.name == @name and entry.wave == @wave and entry.budget == @budget
}

// Returns a ticket for each of a wave's hooks. `later_hooks` is how many are in the waves after it.
// Those count toward the shares too, so that this wave can't use up their time.
pub fn issue(wave: Int, names: [Text], later_hooks: Size, remaining: Duration) -> List<Ticket> {
  spec left_ms = max(remaining.ms(), 0)

  claim result.size == names.size
  claim every i in 0..result.size {
    result[i].name == names[i]
      and result[i].wave == wave
      and result[i].budget.micros() == 1000 * (left_ms / (names.size + later_hooks))
  }

  // The wave never gets more than there is, and leaves each later hook as much as one of its own.
  claim result.sum(ticket => ticket.budget.ms()) <= left_ms
  claim every ticket in result {
    result.sum(other => other.budget.ms()) + later_hooks * ticket.budget.ms() <= left_ms
  }

  // A wave that starts after the grace has ended has nothing to share.
  shared_ms = max(remaining.ms(), 0)
  var tickets = List<Ticket>()
  for name in names {
    budget = Duration.from_ms(shared_ms / (names.size + later_hooks))
    tickets.push(Ticket { name, wave, budget })
  }

  tickets
}

// Ends the ticket of a hook that returned, or that failed with the message `failure`.
pub fn Ticket.finish(take self, elapsed: Duration, failure: Text?) -> Entry {
  Ticket { name, wave, budget } = take self
  outcome = if failure is some(message) { Outcome.failed(message) } else { :finished }
  Entry { name, wave, budget, elapsed, outcome }
}

pub fn Ticket.abandon(take self, elapsed: Duration, reason: Reason) -> Entry {
  Ticket { name, wave, budget } = take self
  Entry { name, wave, budget, elapsed, outcome: :abandoned(reason) }
}
