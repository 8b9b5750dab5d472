// How long an interrupted hook has to react, by returning or by reaching its cleanup, before it's
// stopped. One that computes instead takes that time from the later hooks. So it gets a small part
// of its budget, and only as much of that as the later hooks' minimums can spare.

const longest_reaction = 100ms

// With no time at all, a hook that was waiting could be stopped on its way to its cleanup. The
// runtime only looks every 5 ms, so a stop can come that much later. Together those are the "few
// milliseconds" that an overrun may take from the minimums (NOTES.md, rule 3).
const shortest_reaction = 2ms

// What a wave's hooks have to leave for others. `unstarted` adds up the budgets of those that
// haven't started yet.
pub unique type Allowance {
  grace_end: MonotonicTime,
  later_minimums: Duration,
  unstarted: Duration,
}

pub fn Allowance.new(
  budgets: [Duration],
  grace_end: MonotonicTime,
  later_minimums: Duration,
) -> Allowance {
  var unstarted = 0s
  for budget in budgets { unstarted += budget }
  Allowance { grace_end, later_minimums, unstarted }
}

// Counts a hook as started at `now`, and returns its time to react.
pub fn Allowance.start_hook(edit self, budget: Duration, now: MonotonicTime) -> Duration {
  @unstarted -= budget
  usual = min(budget / 10, longest_reaction)
  if @later_minimums == 0s { return usual }

  // A hook that holds the core makes the next one start late, so this leaves time for the rest of
  // the wave to have their budgets one after another.
  spare = (@grace_end - now) - budget - @unstarted - @later_minimums
  min(usual, max(spare, shortest_reaction))
}
