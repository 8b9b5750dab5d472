// How much of a drain's grace is left. It ends early if the caller's deadline is sooner, or the
// runtime's limit on the hooks.

import ./runner { Runner, task_deadline }

pub data Grace { length: Duration, began: MonotonicTime, caller_deadline: MonotonicTime? }

// Starts the grace now.
pub fn Grace.begin(length: Duration) -> Grace {
  began = Clock.monotonic()
  Grace { length, began, caller_deadline: task_deadline() }
}

// Returns the time now, and how much remains from then, which is negative once the grace has ended.
pub fn Grace.measure(self, hook_runner: Runner) -> (MonotonicTime, Duration) {
  claim result.1 <= @length - (result.0 - @began)

  run_deadline = hook_runner.deadline()
  now = Clock.monotonic()
  var remaining = @length - (now - @began)
  if @caller_deadline is some(deadline) { remaining = min(remaining, deadline - now) }
  if run_deadline is some(deadline) { remaining = min(remaining, deadline - now) }
  (now, remaining)
}
