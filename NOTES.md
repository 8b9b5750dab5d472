# Notes

## Open questions
- **Is it enough that only a trusted package gives uncanceled work more than 5 s?** Stet sets that
  limit on the runs of any scope that a restricted package opens, and leaves no sign of it. Running
  hooks as plain tasks would lift it, but then one stuck cleanup would keep `drain` from reporting.
  Having the app call `runs.scope` would too, but every caller of `scope` would have to change.
- **May a cancel leave a hook as little time to reach its cleanup as its deadline does?** Stet has
  one limit for both. So where rule 12 cuts that to 2 ms, it does so for a canceled drain too.

## Rules that must always hold
1. My hook never starts before every hook that depends on it has finished or been abandoned.
2. The budgets of one wave never add up to more than the grace that remains, in whole milliseconds.
3. A hook that overruns, fails or crashes doesn't stop the others from draining, unless it keeps the
   core from them, by blocking or by computing without a yield. Computing is stopped just after
   the hook's deadline. In a cleanup, it's only stopped after a whole budget of CPU time with no
   yield, and each value whose `cleanup` computes gets that again. Hooks that lose their time are
   reported. The exceptions are a panic that ends the process, and a run that the hook starts.
4. A dependency cycle is refused when it's registered, and nothing else is refused as one.
5. My hook runs at most once.
6. The report says what happened to every hook, and never calls one that was cut short finished.
   The exception is what the hook's own time limits and cancels cut short, which includes its
   uncanceled work 5 s after one (README.md, "Shielded work").
7. Whenever the minimums of the hooks still to run fit in the remaining grace, each hook in the wave
   gets at least its minimum, and the wave's budgets leave enough for the later hooks' minimums.
8. No budget passes its hook's cap.
9. When only the hooks take time, and none runs past its budget, no hook gets less than the plan
   showed for that grace. A hook that holds the core counts as a delay, even within its budget.
10. My last hook drains after every ordinary hook that it doesn't depend on, directly or not,
    whenever an order exists that does this for all the last hooks. None of them has to name it.
11. The plan and the drain put each hook in the same wave.
12. If the plan fits, a hook that's still computing at its deadline, outside a cleanup, takes at
    most a few milliseconds from the later hooks' minimums.

## Other rules
- A hook may have terms: a weight from 1 (the default) to 1,000, a minimum from zero (the default)
  to a day, and a cap of at least 1 ms and at least the minimum. Times are first rounded down to a
  millisecond, so a minimum of -0.5 ms is refused.
- A hook may be marked as last, with terms or without. Any other is ordinary. The mark changes only
  the order, and not the sharing, the deadline, the refusals or the hook's line in a plan or report.
- A registration is refused for the first of these that applies: a late call, a taken name, its
  weight, its minimum, its cap, a cycle. A refusal leaves no terms or mark behind.
- As a wave starts, the whole milliseconds that remain are shared among its hooks and all the later
  ones. If their minimums don't fit, that's in proportion to the minimums alone. Otherwise each gets
  its minimum, and the rest goes by weight, with what would pass a cap shared afresh among the
  others. Only then is each share rounded down to a millisecond.
- A hook with a budget of zero is abandoned without being started, and reported.
- Each hook is abandoned at its own deadline, whatever the other budgets in its wave.
- The plan supposes that each wave lasts as long as its largest budget. It depends only on the
  registered hooks and the grace, so it knows nothing of a caller's deadline. Within a wave, it
  orders names by their bytes, so m10 comes before m2.
- A dependency that's never registered holds nothing up, and is reported.
- A hook is in the earliest wave that follows all its dependents' and all of the earlier stages'
  (README.md, "Going last"). No wave is empty. Waves count from 1, and the order within one isn't
  promised.
- The next wave starts as soon as every hook of this one has ended or been abandoned. But it waits
  for an abandoned hook that's computing in long batches, until that one is due to be stopped.
- The time that's spare for a hook to reach its cleanup leaves out the budgets of those in its wave
  that haven't started yet, since it may keep them from starting.
- The grace is counted from the call of `drain`, and ends at the caller's deadline if that's sooner.
  A negative grace counts as none, and a long one is shared out in full. If the scope is canceled in
  the middle of an `uncanceled` drain, the running hooks keep their budgets for up to 5 s, and later
  waves share what's left of that.
- A hook's budget is timed from its own start. One that ends at or after its deadline has overrun,
  even if it did all its work, and so has one that returns or fails because the deadline cut it short.
- A hook that fails within its budget has ended, and its dependencies go on to drain. One that
  panics or aborts itself is abandoned as `:crashed`.
- A hook that's cut short from outside before its own deadline is abandoned as `:canceled`.
- One is `:preempted` if the runtime stops it after SIGTERM, or stops the package's code around it.
- In README.md's layout for a server, a failure of the server starts the drain, and never cuts it
  short. A server that just returns doesn't start it.
- If the drain is canceled, the running hooks are abandoned, and no others start.
- If `scope` ends without a call of `drain`, as when a failure passes through it, no hook runs.
- Any text can be a name, and names are compared exactly. Listing a dependency twice does no harm.
