# Notes

## Open questions
- **Is it acceptable that a cleanup which never yields can use up later hooks' grace?** SPEC.md says
  that the rest can still drain, and here they may not (rule 3). Hooks share a core, and the runtime
  only stops a cleanup by a CPU limit that's set before the hook starts. A lower limit would stop
  hooks that are within their budgets. Holding a share back would shorten every budget, and still
  not cover a cleanup that runs during a later wave. So neither is done.
- **Should a wave's hooks run one at a time?** They run side by side, so one that computes without
  yielding uses up its neighbors' budgets too: a hook that needs a 10 ms wait is abandoned beside
  it. The budgets would fit in the grace end to end, so taking turns would cure that. But a wave
  would take the sum of its hooks' times, and two that wait for each other would both be abandoned.
- **Is it acceptable that some faults in a hook end the whole drain?** A panic in a shared value's
  editing method or an `atomic` block ends the process, with no report. And a run that a hook starts
  with `runs.start` is outside its limits, so it can hold the core forever. A package can't contain
  either. Only draining each service in a process of its own would.
- **What is a hook's "share"?** SPEC.md doesn't say who it's shared with. If one wave divided all
  the remaining grace, a stuck listener alone in the first wave would leave nothing for the
  database. So the grace is divided equally among all the hooks that haven't had their turn, in this
  wave and in later ones. The price is that a slow first hook can be abandoned with grace to spare.
- **What about a dependency that's never registered?** It has to be accepted at first, or services
  couldn't register in any order. At shutdown it holds nothing up, and it's reported, since a
  misspelled name would otherwise lose its ordering in silence.
- **What if a share is less than a millisecond?** The hook is abandoned without being started, and
  reported, since its first wait would be cut short anyway.

## Rules that must always hold
1. My hook never starts before every hook that depends on it has finished or been abandoned.
2. The budgets of one wave never add up to more than the grace that remains, in whole milliseconds.
3. A hook that overruns, fails or crashes doesn't stop the others from draining, unless it keeps the
   core from them, by blocking or by computing without a yield. Computing is stopped just after
   the hook's deadline. In a cleanup, it's only stopped after a whole budget of CPU time with no
   yield, and each value whose `cleanup` computes gets that again. Hooks that lose their time are
   reported. The exceptions are a panic that ends the process, and a run that the hook starts.
4. A dependency cycle is refused when it's registered, and nothing else is refused as one.
5. My hook runs at most once.
6. The report says what happened to every hook, and never calls an interrupted one finished.

## Other rules
- A hook is in the earliest wave that follows all its dependents'. Waves count from 1, and the order
  within one isn't promised.
- The next wave starts as soon as every hook of this one has ended or been abandoned.
- The grace is counted from the call of `drain`, and ends at the caller's deadline if that's sooner.
  A negative grace counts as none. If the scope is canceled in the middle of an `uncanceled` drain,
  the running hooks keep their budgets for up to 5 s, and later waves share what's left of that.
- A hook's budget is timed from its own start. One that ends at or after its deadline has overrun,
  even if it did all its work, and so has one that returns or fails because the deadline cut it short.
- A hook that fails within its budget has ended, and its dependencies go on to drain. One that
  panics or aborts itself is abandoned as `:crashed`.
- A hook that's cut short from outside before its own deadline is abandoned as `:canceled`.
- One is `:preempted` if the runtime stops it after SIGTERM, or stops the package's code around it.
- If the drain is canceled, the running hooks are abandoned, and no others start.
- If `scope` ends without a call of `drain`, as when a failure passes through it, no hook runs.
- Any text can be a name, and names are compared exactly. Listing a dependency twice does no harm.
