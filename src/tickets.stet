// A ticket for each hook in a wave.

import ./report { Entry, Outcome, Reason }

// A hook's turn to run. It can't be copied or dropped, and ending it gives the hook's entry in the
// report, so no hook can go unreported.
pub unique type Ticket {
  pub readonly name: Text,
  pub readonly wave: Int,
  pub readonly budget: Duration,
} must finish

pub spec fn Ticket.is_ended_by(self, entry: Entry) -> Bool {
  entry.name == @name and entry.wave == @wave and entry.budget == @budget
}

// Returns a ticket for each of a wave's hooks, with the budget that has its position.
pub fn issue(wave: Int, names: [Text], budgets: [Duration]) -> List<Ticket> {
  proved require budgets.size == names.size

  claim result.size == names.size
  claim every i in 0..result.size {
    result[i].name == names[i] and result[i].wave == wave and result[i].budget == budgets[i]
  }

  var tickets = List<Ticket>()
  for at, name in names { tickets.push(Ticket { name, wave, budget: budgets[at] }) }
  tickets
}

// Ends the ticket of a hook that returned, or that failed with the message `failure`.
pub fn Ticket.finish(take self, elapsed: Duration, failure: Text?) -> Entry {
  Ticket { name, wave, budget } = take self
  outcome = if failure is some(message) { Outcome.failed(message) } else { :finished }
  Entry { name, wave, budget, elapsed, outcome }
}

pub fn Ticket.abandon(take self, elapsed: Duration, reason: Reason) -> Entry {
  Ticket { name, wave, budget } = take self
  Entry { name, wave, budget, elapsed, outcome: :abandoned(reason) }
}
