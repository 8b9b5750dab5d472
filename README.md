# shutdown
A Stet package that drains a program's services before the program is killed. Each service registers
a hook, with the names of the services that it depends on. At shutdown the hooks run in waves,
dependents first, each within its share of the grace. A hook can say how much time it needs,
and that it should go last. One that overruns is abandoned and reported, and the rest still drain.

## Using it
Add the package with `stet add DIR acme/shutdown`, using any scope in place of `acme`, and write
`may use Clock, tasks` below its entry in package.stet.

```stet
import acme/shutdown { Terms }
import net { Signal }
import tasks

const grace = 25s  // Leave a margin: this process is killed after 30 s.

fn finish_jobs(budget: Duration) {
  Console.print("the jobs have {budget} to finish")
  _ = tasks.sleep(100ms)
}

fn main() -> u8 {
  shutdown.scope((edit hooks) => {
    hooks.register("web", ["jobs", "database"], _ => Console.print("no more requests"))
    hooks.register_with("jobs", ["database"], Terms { minimum: 8s, weight: 3 }, finish_jobs)
    hooks.register_with("database", [], Terms { cap: 1s }, _ => Console.print("the pool is closed"))

    // The log goes after the others, though none of them names it.
    log_terms = Terms { minimum: 1s, cap: 1s }
    hooks.register_with("log", [], log_terms, _ => Console.print("log flushed"), is_last: true)

    // Find out now, and not at shutdown, if the grace is too short.
    plan = hooks.plan(grace)
    Console.print("{plan}")
    if not plan.fits() { return 2 }

    _ = Signal.wait_for_term()
    report = hooks.drain(grace)
    Console.print("{report}")
    if report.is_clean() { 0 } else { 1 }
  })
}
```

demo/main.stet is a fuller program, with a server (see "Beside a server") and a stuck job. Build it
with `stet build demo/main.stet -o tmp/demo`. Run `tmp/demo` and press Ctrl-C, or pass it `fail`.

| Call | What it does |
|-|-|
| `scope(f)` | Calls `f` with an empty sequencer. Hooks last only as long as this call. |
| `hooks.register(name, depends_on, hook)` | Stores a hook, which is given its budget and may wait, do I/O, and fail with anything printable. Services can register in any order. It fails with `Refusal.cycle(path)`, `Refusal.duplicate(name)` or `AlreadyDrained`, and then changes nothing. |
| `hooks.register_with(name, depends_on, terms, hook)` | The same, with `Terms`. It can also fail with `BadTerm { name, term }`, which is checked after a late call and a taken name, and before a cycle. |
| `is_last: true` | An optional last argument of either call, which makes the hook drain after the ordinary ones. |
| `hooks.plan(grace)` | Returns the `Plan` for that grace. It runs nothing, and is the same after the drain. |
| `plan.entries` | Each hook's `name`, `wave`, `minimum` and `budget`, by wave and then by name. |
| `plan.fits()` | Says whether no budget is zero or below its minimum. |
| `hooks.unknown_dependencies()` | Lists the dependencies that nobody has registered. Check it at startup to catch a misspelling. |
| `hooks.drain(grace)` | Runs the hooks, and returns a `Report`. A second call only returns that report again. |
| `report.entries` | Each hook's `name`, `wave`, `budget`, `elapsed` and `outcome`, which is `:finished`, `:failed(message)` or `:abandoned(reason)`. |
| `report.outcome(name)` | One hook's outcome. |
| `report.is_clean()` | Says whether every hook finished and every dependency was known. |

### Beside a server
A server has to go on serving until its own hook closes it. Copy demo/layout.stet, which has this
function, and return its result from `main`. If the server fails, it logs that, drains with the
whole grace as it does after SIGTERM, prints the report and returns 1.

```stet
// Serves until a signal comes or the server fails, and then drains. Returns the exit code.
pub fn serve_and_drain<E: Shown>(
  grace: Duration,
  register: scope fn(edit Sequencer) fails E,
  serve: concurrent fn() fails E,
) -> u8 fails E {
  server_failed = tasks.Notify.new()
  shutdown.scope((edit hooks) => {
    register(edit hooks)

    // A watch also notices a failure that comes before the wait has begun.
    (is_clean, is_server_ok) = server_failed.watch(
      watch => tasks.all(
        () => {
          _ = tasks.race(() => watch.wait(), () => Signal.wait_for_term())
          report = hooks.drain(grace)
          Console.print("{report}")
          report.is_clean()
        },
        () => {
          // If the failure reached `tasks.all`, it would cancel the drain.
          serve() catch failure {
            Log.line("the server failed: {failure}")
            server_failed.wake_all()
            return false
          }

          true
        },
      )
    )

    if is_clean and is_server_ok { 0 } else { 1 }
  })
}
```

A panic in the server ends the process, with no drain. To make it a failure, pass
`() => tasks.isolated(serve)`.

### Going last
Mark a log flush or a metrics exporter with `is_last: true`, so that it sends on what the other
hooks wrote while draining. Unmarked hooks are ordinary. The last hooks' wave follows straight on
from the ordinary waves. Any hook may still depend on a last one, even another last hook.

The mark changes only the order. A last hook shares the grace by its terms, and is abandoned if it
overruns. **Give it a minimum,** or it gets nothing when the others' minimums take all the time.

**A last hook still drains before an ordinary one that it depends on,** so it misses what that one
writes. It follows every other ordinary hook, whenever there's an order that does so for all the
last hooks. Say that db depends on net, and that log and metrics are last, and depend on net and on
db. The order is metrics, db, log, net.

There's no such order if two last hooks each need an ordinary one that the other doesn't. One rule
covers both cases. Hooks drain in stages, and each stage's waves follow those of the one before:
1. First come the ordinary hooks that no last hook needs, directly or not.
2. The last hooks then go by how many ordinary hooks they need, directly or not, with the most
   first. Those that need the same number share a stage.
3. Each such stage is followed by the ordinary hooks that it needs, and that no later one does.

So if log needs only net and audit needs only db, they drain together, and then net and db do.

### How the grace is shared
`Terms` may give any of these. Times are first rounded down to a millisecond.

| Term | Allowed | Default |
|-|-|-|
| `weight` | 1 to 1,000 | 1 |
| `minimum` | zero to one day | zero |
| `cap` | at least 1 ms, and at least the minimum | none |

As each wave starts, the grace that remains is shared among its hooks and those of the later waves.
1. If their minimums add up to more than remains, it's shared in proportion to the minimums alone.
   A hook with no minimum then gets nothing.
2. Otherwise each gets its minimum, and the rest is shared by weight.
3. A hook whose share would pass its cap gets its cap, and what's left is shared afresh.
4. Each share is rounded down to a millisecond. A hook that gets zero isn't started.

So without terms, the shares are equal. A wave's hooks run side by side, and each is abandoned at
its own deadline. Time that a wave doesn't use goes to the later ones.

The plan supposes that every hook uses its whole budget, so that each wave lasts as long as its
largest. The program above prints this one. If web then takes 2 s, jobs gets 21 s.

```
wave 1: web (3750 ms)
wave 2: jobs (19250 ms)
wave 3: database (1000 ms)
wave 4: log (1000 ms)
```

**Real delays can make a budget smaller than planned,** so leave a margin. They include the
sequencer's own time, a busy machine, and a hook that holds the core, even within its budget, since
its neighbors start late. Nor does the plan know of a deadline that would shorten the drain.

### Shielded work
**In a hook, `tasks.uncanceled` work is cut off 5 s after the code around it is interrupted,**
whatever time it asked for, and however much budget is left. Stet sets that limit on all that a
package runs in the background. The 5 s count from the first of these, even if the work begins later:
- The end of a `tasks.limit_waits` or `tasks.within` that's around the work, inside the hook.
- A cancel that reaches the work from inside the hook, as from `tasks.cancel_when`, the end of a
  `tasks.race`, or a failure on another side of `tasks.all`. This one doesn't count for work that
  begins after the cancel, in the task that made that call.
- The hook's deadline, or a cancel of the drain. So an abandoned hook's rollback has 5 s.
- A cancel or a deadline that reaches the call of `scope`.

**In the first two cases, the sequencer can't see that work was cut off.** If the hook then returns
within its budget, it's reported as finished, and the report can be clean. The work's own waits do
return `:timed_out` or `:canceled`, so have the hook fail if they do.

To avoid the limit, keep shielded work outside the hook's own time limits and cancels. This hook
takes jobs for a second, and the one in hand gets its 20 s, if the budget is that long.

```stet
fn take_jobs() {
  end = Clock.monotonic() + 1s
  while Clock.monotonic() < end and not tasks.is_canceled() {
    // The limit is around the wait for a job, and not around the job.
    job = tasks.limit_waits(end - Clock.monotonic(), next_job) else return
    tasks.uncanceled(20s, () => run_job(job))
  }
}
```

**To lift the limit, trust the package.** Write `trusted` at the end of its entry in package.stet,
and remove the `may use` line. Uncanceled work then gets all the time that it asked for, even in a
rollback. That gives the package all of your program's rights. `as_cleanup` still has just 5 s, as
it does anywhere.

### Things to know
- **Provide the ports that hooks use outside `scope`.** A hook can't change what it captures, so it
  reaches its service through a shared port, as the demo's does.
- **A panic in a shared port's editing method ends the process,** even when a hook called it, so no
  other hook drains. Keep those methods to changes that can't fail.
- **In a hook, start tasks with `tasks`, and not `runs`.** A run isn't held to the hook's budget.
- **Don't drain in a canceled task,** where every hook is abandoned. Inside `sockets.until_signal`,
  write `tasks.uncanceled(forever, () => hooks.drain(25s))`.
- **Call `scope` outside `sockets.until_signal`,** and outside whatever else cancels at shutdown.
  Stet only lets a package's work outlast a cancel or a deadline by 5 s. So if one reaches the call
  of `scope`, the hooks share what's left of those 5 s, even if the drain is `uncanceled`.
- **An abandoned hook may still be cleaning up** while its dependencies drain, if it's inside
  `as_cleanup` or `tasks.uncanceled`. `drain` and the last hooks don't wait for that, but `scope`
  waits until it has ended or been cut off (see "Shielded work"), so print the report in the scope.
- **An interrupted hook has a tenth of its budget, and at most 100 ms, to reach its cleanup.** Then
  it's stopped. Where that could take from the later hooks' minimums, it only has the time that's
  spare, or 2 ms if that's more, whether a deadline or a cancel interrupted it. A stop can come 5 ms
  late, so each overrun takes up to about 8 ms from those minimums. Go straight from an interrupted
  wait to the cleanup. If a rollback has to run even when another hook is holding the core, make it
  the `cleanup` of a value that the hook holds from the start.
- **Hooks share a core, so long computations should call `tasks.yield_now()`.** One that doesn't is
  stopped just after its deadline, or by the runtime after a second if the program uses `Signal`.
  Until then it holds up its wave, whose other hooks may overrun because of it. Nothing can stop a
  call that blocks, such as a write to a hung disk.
- **A cleanup that computes without yielding can cost later hooks their turn.** Inside `as_cleanup`,
  `tasks.uncanceled` or a type's `cleanup`, the deadline doesn't stop a hook. Only computing for a
  whole budget with no yield does. So a hook can wait out its budget, and then hold the core for as
  long again, plus once more for each value whose `cleanup` does the same. That comes out of the
  later hooks' time, and `drain` may return after the grace has ended. With a grace of 1 s and two
  hooks, the first can take it all, and the second is reported as `:no_time`. A cleanup that
  calls `tasks.yield_now()` as it goes lets the others drain. A hook that waits in a cleanup, and
  then computes outside it, can also hold up the next wave, until its time to reach one is over.
- Registering takes time in proportion to the hooks and dependencies so far. A chain of 5,000 took
  about a second to register. It drained in about 30 ms, or up to about 100 ms with terms. A plan or
  a drain also goes over them all for each last hook, which adds about 150 ms if all 5,000 are last.

## How it's checked
**Proved,** for any services, any grace and any readings of the clock. The proofs say what's true
when a call returns, and not that it will return.
- The registered services never form a cycle.
- A hook is refused only if the drain has happened, its name is taken, a term is out of range, or it
  closes a real cycle. The refusal gives the first of those reasons that applies, names the term or
  spells out the cycle, and changes nothing.
- Registering stores a hook under its name, with just the dependencies, terms and mark given, and
  touches no other hook.
- Each hook is in exactly one wave: the earliest that comes after all of its dependents, and after
  the earlier stages (see "Going last"). With no last hooks, only its dependents hold it back. No
  wave is empty.
- If no last hook depends on an ordinary one, every last hook is in a later wave than every ordinary
  one. For a last hook with no dependencies, that holds whatever the others depend on.
- If some order keeps every dependency, and has each last hook after all the ordinary ones that it
  doesn't depend on, directly or not, then the waves do too. A hook is then only held back by those
  that come before it in every such order.
- The plan and the drain put each hook in the same wave.
- A drain gives each hook exactly one turn, which is its chance to run. A second drain changes
  nothing, and returns the same report.
- A hook's turn comes only once the report has its dependents, and the hooks of the earlier stages,
  as finished, failed or abandoned.
- A wave's budgets never add up to more than the grace that's left as it begins, provided that the
  monotonic clock doesn't go backward.
- The time that a drain shares out is divided by the four steps in "How the grace is shared".
  Without terms, the shares are equal.
- No budget passes its cap. If the minimums fit in the time that's shared, each budget in the wave
  is at least its hook's minimum, and together they leave enough for the later hooks' minimums.
- With more time to share, no hook gets a smaller budget, or leaves less time by using all of it.
- The report has exactly one entry for each hook, with its wave, after its dependents' entries.
- A hook whose measured time reaches its budget is reported as abandoned. The reason is `:no_time`
  if and only if its budget was zero.
- The report's unknown dependencies are exactly the names that are depended on but not registered,
  each once.

`register` and `register_with` are generic, so they're proved for the hooks in this repository, and
not for yours. They only store a hook, and never call it.

**Checked by the compiler:** each turn ends exactly once, and a stored hook can't be started twice.
Asking for the plan changes nothing, and uses no port, not even the clock.

**Only tested:** what happens inside a turn, since no proof sees into a running hook. That covers:
- that the turn calls the code that was registered, once, and that the sequencer doesn't interrupt
  it before its budget is spent
- how long shielded work gets, in an app that trusts the package and in one that doesn't
- that a hook is only entered in the report once it has really ended or been given up on
- that an overrun takes only a few milliseconds from the later hooks' minimums
- measuring its time, noticing that it was interrupted, and stopping it at its own deadline
- that the report gives the right outcome and reason. One step of that is proved: a hook that's seen
  to end in time is judged to have overrun only if the limit on CPU time stopped it, and to have
  been canceled only if it was interrupted.
- that the others still drain after one overruns, fails or crashes, within the limits given above

These are only tested too:
- that the drain shares out all of the grace that's left, unless a deadline is sooner
- that a drain without delays gives each hook at least what the plan showed
- the plan's budgets, minimums, order, text and `fits`
- that the layout for a server drains whenever the server fails
- the default terms, what a cancel does, and `unknown_dependencies()`
- the report's text, `outcome` and `is_clean`

Generated programs, with and without terms and marks, are compared with a plain model and with their
plans, and canceled at generated times. One is simulated with reordered tasks and killed hooks.
Those tests are run again from an app that imports the package, since the runtime treats a package's
code differently. Scripts run real programs whose hooks hang, spin, panic, use several cores, roll
back and compute in their cleanups, and send some of them SIGTERM. Others run this page's layout and
its hook for jobs, and hooks that overrun ahead of a minimum, from an importing app. Another times
5,000 hooks, with terms and with last hooks.
