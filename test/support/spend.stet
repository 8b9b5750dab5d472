// Ways for a hook to spend its time. Only `wait` suits the simulated clock, which stands still
// while code computes.

import tasks

// Returns early if it's interrupted.
pub fn wait(time: Duration) { _ = tasks.sleep(time) }

// Holds the core, and ignores any interruption.
pub fn compute_for(time: Duration) {
  end = Clock.monotonic() + time
  while Clock.monotonic() < end {}
}

// Only the runtime can stop this.
pub fn spin() { compute_for(forever) }
