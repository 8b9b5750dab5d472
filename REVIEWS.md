# Reviews

## 2027-01-07, after last hooks were added (df7d020)
**No bug found.** Everything was tried from apps that import the package, on the real runtime.
- 20,000 random programs with marks, terms, cycles, repeated names and unknown dependencies, against
  a separate model with exact fractions. Refusals, plans, `fits` and the drain's waves all agreed.
- Hooks that hang, poll forever, fail, panic, overflow the stack, use a helper thread, run a child,
  save files, have deadlines and races of their own, or drain a sequencer of their own.
- Hooks that wake at the same instant, odd names, and drains under a deadline and in a cleanup.
- A wave of 10,000 sleeping hooks, a wave of 2,000 stuck ones, and a chain of 300 stuck ones.
- Drains of up to 70 s after SIGTERM, a second SIGTERM, a drain beside `http.serve` and one after
  it, and the README's example.

### For the owner to decide
README.md or NOTES.md names each of these gaps. Each was reproduced, and could hurt a user.
1. **A last hook can go before an ordinary one that it doesn't depend on, and the report is clean.**
   db depends on net. log is last and depends on net, and metrics is last and depends on db. The
   waves are log and metrics, then db, then net. So log closes before db starts, and db's final
   lines are lost, as in the ticket's complaint. The order metrics, db, log, net would keep every
   dependency. A last hook also misses what its own dependencies write (NOTES.md's open question).
2. **A minimum doesn't protect the log from a hook that overruns while computing.** The grace is
   1 s, log is last with a minimum and a cap of 50 ms, and the plan fits. web sleeps for 900 ms and
   then loops without yielding. It's stopped at 1,048 ms, and log is never started. A loop in a
   cleanup costs more: of a 3 s grace, web took 2,997 ms on a budget of 1,499, and left log 1 ms.
3. **The log doesn't wait for an abandoned hook's cleanup.** db overruns, and rolls back for 100 ms
   in `as_cleanup`. The log closes first, so it misses the rollback's lines.
4. **After SIGTERM, a second of computing ends a hook that's well within its budget.** With
   `Signal.wait_for_term`, db computes for 1.5 s without yielding. It's `:preempted` at 1,001 of
   24,949 ms, though its minimum is 8 s.
5. **A hook that computes within its budget can make its neighbor overrun.** cache has a cap of
   100 ms, and saves a file in 1 ms. Beside a hook that computes for 300 ms, it was stopped inside
   the save, with over 24 s of the grace unused.
6. **One large minimum keeps hooks without one from starting, even if the time goes unused.** The
   grace is 1 s, and web depends on jobs, whose minimum is 1 s. Both take 1 ms. web is never started,
   and the drain ends after 1 ms. A last hook without a minimum is skipped if jobs uses its budget.
7. **Two things escape the sequencer.** A panic in a shared port's editing method ends the process,
   with no log flush and no report. A hook that starts a 3 s run is reported as finished at once,
   and the log closes while the run is still going.

## 2027-01-07, a second look (ab118ee)
**One bug found.** This looked at what the review above didn't, on the real runtime, from an app that
imports the package.
- Hooks that use `tasks.uncanceled` for over 5 s, compared with the same code outside a hook.
- Hooks that run out of memory, block on a full pipe, cancel their siblings, stop all runs, or panic
  in a cleanup or in their failure's text. Seconds of work on four cores, with and without SIGTERM.
- Budgets of 2 to 20 ms, three sequencers at once, and drains inside `tasks.isolated`, beside a busy
  task and before a failure. A wave of 20,000 with terms, and 1,500 hooks that each need all the
  earlier ones.

### Bug: a hook's uncanceled work is cut off well within its budget, and the report is clean
**Input.** In an app that has added the package, register this as the only hook, and call
`hooks.drain(25s)`. Nothing cancels the drain or its scope, and neither has a deadline.

```stet
fn run_job() {
  _ = tasks.sleep(8s)
  io.save("job.txt", "done") catch e { Log.line("{e}") }
}

// Takes new jobs for a second, and finishes the one in hand.
fn finish_jobs() {
  tasks.limit_waits(1s, () => {
    while not tasks.is_canceled() { tasks.uncanceled(20s, run_job) }
  })
}
```

**The right answer.** job.txt is saved after 8 s, as it is when `main` calls `finish_jobs` itself.
The hook has 25 s, and the job has asked for 20 s. README.md says that a hook "really has all of its
budget", and only warns of a 5 s limit when a cancel or a deadline reaches the call of `scope`.
Failing that, the report shouldn't call the hook finished (NOTES.md, rule 6).

**What it did.** The job was interrupted at 6 s, its save failed with "it was stopped", and job.txt
was never written. The report was `wave 1: jobs (6005 of 24999 ms) finished`, and `is_clean()` was
true. It happened on every run, with or without SIGTERM.
- Uncanceled work is also cut off, with a clean report, 5 s after a `tasks.cancel_when` in the hook
  fires, or 5 s after the other side of a `tasks.all` in the hook fails.
- An abandoned hook's rollback is cut off too. With a cap of 1 s in a grace of 25 s, an 8 s wait in
  `tasks.uncanceled(20s, …)` timed out at 6 s, and `scope` returned. README.md says that `scope`
  waits for such a cleanup "however long it takes". Under a plain `tasks.within(1s, …)`, it finishes.
- It only shows in an app that imports the package. Built inside this repository, the hooks that
  were within their budgets all finished their work.

### For the owner to decide
README.md names both of these gaps. Each was reproduced, and isn't in the list above.
1. **A hook that logs to a stalled pipe costs the later hooks their turn.** The grace is 900 ms, and
   a hook writes 5,000 lines to a standard error that nobody reads for 3 s. It took 3,007 ms of its
   299, and the last hook was never started.
2. **In the demo's layout, a failure of the server means that nothing drains.** With `scope` on one
   side of `tasks.all`, a failure on the other side ends `Signal.wait_for_term`, and the drain then
   runs in a canceled task. Every hook was abandoned without being started, including the log flush.
