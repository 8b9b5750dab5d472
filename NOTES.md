# Notes

## Rules that must always hold
1. My hook never starts before every hook that depends on it has finished or been abandoned.
2. The budgets of one wave never add up to more than the grace that remains, in whole milliseconds.
3. A hook that overruns, fails or crashes doesn't stop the others from draining, and any that lose
   their time are reported. One that's still computing at its deadline is stopped just after it, and
   if the plan fits, takes at most a few milliseconds from the later hooks' minimums. The exceptions
   are a call that blocks, a cleanup that computes without yielding, a panic that ends the process,
   and a run that the hook starts (README.md, "Limits").
4. A dependency cycle is refused when it's registered, and nothing else is refused as one.
5. My hook runs at most once.
6. The report says what happened to every hook, and never calls one that was cut short finished.
   The exception is what the hook's own time limits and cancels cut short, which includes its
   uncanceled work 5 s after one (README.md, "Shielded work").
7. Whenever the minimums of the hooks still to run fit in the remaining grace, each hook in the wave
   gets at least its minimum, and the wave's budgets leave enough for the later hooks' minimums.
8. No budget passes its hook's cap.
9. The plan and the drain put each hook in the same wave. When only the hooks take time, and none
   runs past its budget, no hook gets less than the plan showed for that grace. A hook that holds
   the core counts as a delay, even within its budget.
10. My last hook drains after every ordinary hook that it doesn't depend on, directly or not,
    whenever an order exists that does this for all the last hooks. None of them has to name it.

## Other rules
These are the ones that neither SPEC.md nor README.md gives.
- Any text can be a name, and names are compared exactly. Listing a dependency twice does no harm.
- A dependency that's never registered holds nothing up.
- If several terms are out of range, the refusal names the first of the weight, minimum and cap.
- Within a wave, a plan orders names by their bytes, so m10 comes before m2. The order in which a
  wave's hooks start or are reported isn't promised.
- The grace is counted from the call of `drain`. A negative grace counts as none, and a long one is
  shared out in full.
- A hook's budget is timed from its own start. One that ends at or after its deadline has overrun,
  even if it did all its work, and so has one that returns or fails because the deadline cut it
  short.
- A hook that panics or aborts itself is abandoned as `:crashed`. It's `:canceled` if it's cut short
  from outside before its own deadline, and `:preempted` if the runtime stops it after SIGTERM, or
  stops the package's code around it.
- The next wave starts as soon as every hook of this one has finished, failed or been abandoned. But
  it waits for an abandoned hook that's computing in long batches, until that one is due to be
  stopped.
- The time that's spare for a hook to reach its cleanup leaves out the budgets of those in its wave
  that haven't started yet, since it may keep them from starting.
- If the drain is canceled, the running hooks are abandoned, and no others start. If the scope is
  canceled in the middle of an `uncanceled` drain, the running hooks keep their budgets for up to
  5 s, and later waves share what's left of that.
- If `scope` ends without a call of `drain`, as when a failure passes through it, no hook runs.
- In README.md's layout, a server that fails never cuts a drain short, and one that just returns
  doesn't start one.
