# shutdown
This Stet package drains a program's services in the right order, in the grace period between its
stop signal and its being killed. Each service registers a *hook*, which is the function that drains
it, and names the services that it depends on. At shutdown the hooks run in *waves*, dependents
first. Each has a *budget*, which is its share of the grace. One that overruns its budget is
abandoned and reported, and the rest still drain.

## Getting started
In your project, run `stet add DIR acme/shutdown`, where DIR is this folder and `acme` is any scope
that you like. Write `may use Clock, tasks`, indented, below the new entry in package.stet. Then
save this as src/main.stet.

```stet
import acme/shutdown { Terms }
import net { Signal }
import tasks

const grace = 25s  // Leave a margin: this process is killed after 30 s.

fn finish_jobs(budget: Duration) {
  Console.print("the jobs have {budget} to finish")
  _ = tasks.sleep(100ms)
}

fn main() -> u8 {
  shutdown.scope((edit hooks) => {
    hooks.register("web", ["jobs", "database"], _ => Console.print("no more requests"))
    hooks.register_with("jobs", ["database"], Terms { minimum: 8s, weight: 3 }, finish_jobs)
    hooks.register_with("database", [], Terms { cap: 1s }, _ => Console.print("the pool is closed"))

    // The log goes after the others, though none of them names it.
    log_terms = Terms { minimum: 1s, cap: 1s }
    hooks.register_with("log", [], log_terms, _ => Console.print("log flushed"), is_last: true)

    // Find out now, and not at shutdown, if the grace is too short.
    plan = hooks.plan(grace)
    Console.print("{plan}")
    if not plan.fits() { return 2 }

    _ = Signal.wait_for_term()
    report = hooks.drain(grace)
    Console.print("{report}")
    if report.is_clean() { 0 } else { 1 }
  })
}
```

Run `stet build -o tmp/main` and then `tmp/main`. It prints its plan, and waits.

```
wave 1: web (3750 ms)
wave 2: jobs (19250 ms)
wave 3: database (1000 ms)
wave 4: log (1000 ms)
```

Press Ctrl-C, or send it SIGTERM. The four hooks run in that order, and it prints a report with a
line for each, such as `wave 2: jobs (100 of 22999 ms) finished`.

As you write your own hooks, keep to these. "Limits" says what can still go wrong.
- Provide the ports that hooks use outside `scope`. A hook can't change what it captures, so it
  reaches its service through a shared port, as those in demo/main.stet do.
- Print the report inside `scope`, which doesn't return until every abandoned hook has cleaned up.
- In a long computation, call `tasks.yield_now()`, since the hooks share a core.

## The calls
| Call | What it does |
|-|-|
| `scope(f)` | It calls `f` with an empty sequencer. Hooks last only as long as this call. |
| `hooks.register(name, depends_on, hook)` | It stores a hook, which is given its budget and may wait, do I/O, and fail with anything printable. Services can register in any order. |
| `hooks.register_with(name, depends_on, terms, hook)` | It does the same, with `Terms` that say how much time the hook needs. Either call can also take `is_last: true`. |
| `hooks.unknown_dependencies()` | It lists the dependencies that nobody has registered. Check it at startup to catch a misspelling. |
| `hooks.plan(grace)` | It returns a `Plan`, whose `entries` have each hook's `name`, `wave`, `minimum` and `budget`, by wave and then by name. It runs nothing, and is the same after the drain. |
| `plan.fits()` | It says whether no budget is zero or below its minimum. |
| `hooks.drain(grace)` | It runs the hooks within the grace, or the caller's deadline if that's sooner, and returns a `Report`. A second call only returns that report again. |
| `report.entries` | These have each hook's `name`, `wave`, `budget`, `elapsed` and `outcome`, which is `:finished`, `:failed(message)` or `:abandoned(reason)`. `report.outcome(name)` finds one hook's. |
| `report.is_clean()` | It says whether every hook finished, and `report.unknown_dependencies` is empty. |

A refused registration changes nothing. It fails with the first of these that applies:
`AlreadyDrained`, `Refusal.duplicate(name)`, `BadTerm { name, term }` and `Refusal.cycle(path)`.
Only `register_with` can fail with `BadTerm`.

## How the grace is shared
`Terms` may give a `weight` from 1 (the default) to 1,000, a `minimum` from zero (the default) to
one day, and a `cap` of at least 1 ms and at least the minimum. Times are first rounded down to a
millisecond. As each wave starts, the whole milliseconds that remain are shared among its hooks and
those of the later waves.
1. If their minimums add up to more than remains, it's shared in proportion to the minimums alone.
   A hook with no minimum then gets nothing.
2. Otherwise each gets its minimum, and the rest is shared by weight.
3. A hook whose share would pass its cap gets its cap, and what's left is shared afresh.
4. Only then is each share rounded down to a millisecond. A hook that gets zero isn't started, and
   is reported as abandoned, for the reason `:no_time`.

So without terms, the shares are equal. A wave's hooks run side by side, and each is abandoned at
its own deadline. Time that a wave doesn't use goes to the later ones. The plan supposes that each
wave lasts as long as its largest budget, so if web takes only 2 s in the example, jobs gets 21 s.

## Going last
Mark a log flush or a metrics exporter with `is_last: true`, so that it drains after the unmarked,
or *ordinary*, hooks and sends on what they wrote. Any hook may still depend on a last one. The mark
changes only the order, so give the hook a minimum, or the others' minimums may take all the time.

A last hook still drains before an ordinary one that it depends on, so it misses what that one
writes. It follows every other ordinary hook, whenever some order does so for all the last hooks.
There's none if two last hooks each need an ordinary one that the other doesn't. Either way, hooks
drain in these stages, and each stage's waves follow those of the one before:
1. First come the ordinary hooks that no last hook needs, directly or not.
2. The last hooks then go by how many ordinary hooks they need, directly or not, with the most
   first. Those that need the same number share a stage.
3. Each such stage is followed by the ordinary hooks that it needs, and that no later one does.

Say that db depends on net, and that log and metrics are last, and depend on net and on db. The
order is then metrics, db, log, net.

## Beside a server
A server has to go on serving until its own hook closes it. Copy demo/layout.stet, which has this
function, and return its result from `main`. If the server fails, it logs that, drains with the
whole grace as it does after SIGTERM, prints the report and returns 1.

```stet
// Serves until a signal comes or the server fails, and then drains. Returns the exit code.
pub fn serve_and_drain<E: Shown>(
  grace: Duration,
  register: scope fn(edit Sequencer) fails E,
  serve: concurrent fn() fails E,
) -> u8 fails E {
  server_failed = tasks.Notify.new()
  shutdown.scope((edit hooks) => {
    register(edit hooks)

    // A watch also notices a failure that comes before the wait has begun.
    (is_clean, is_server_ok) = server_failed.watch(
      watch => tasks.all(
        () => {
          _ = tasks.race(() => watch.wait(), () => Signal.wait_for_term())
          report = hooks.drain(grace)
          Console.print("{report}")
          report.is_clean()
        },
        () => {
          // If the failure reached `tasks.all`, it would cancel the drain.
          serve() catch failure {
            Log.line("the server failed: {failure}")
            server_failed.wake_all()
            return false
          }

          true
        },
      )
    )

    if is_clean and is_server_ok { 0 } else { 1 }
  })
}
```

A panic in the server ends the process, with no drain. To make it a failure, pass
`() => tasks.isolated(serve)`. To see the layout at work, with a stuck job, run
`stet build demo/main.stet -o tmp/demo`. Then run `tmp/demo` and press Ctrl-C, or pass it `fail`.

## Limits
### Overruns and cleanups
A *cleanup* here is code inside `as_cleanup`, `tasks.uncanceled` or a type's `cleanup`.

| The limit | What to do |
|-|-|
| A hook that computes without yielding holds up its wave, whose other hooks may overrun. It's stopped just after its deadline, or by the runtime after a second if the program uses `Signal`. | Call `tasks.yield_now()` as you go. |
| Nothing can stop a call that blocks, such as a write to a hung disk. | Keep such calls out of hooks, or put them in the last wave. |
| After its deadline or a cancel, a hook has a tenth of its budget, and at most 100 ms, to reach its cleanup. Where that could take from the later hooks' minimums, it has only the time that's spare, or 2 ms if that's more, even after a cancel. | Go straight from an interrupted wait to the cleanup. If a rollback has to run even when another hook is holding the core, make it the `cleanup` of a value that the hook holds from the start. |
| A stop can come 5 ms late, so each overrun can take about 8 ms from the later hooks' minimums. A hook that waits in a cleanup, and then computes outside it, can also hold up the next wave until its time to reach a cleanup is over. | Put a margin in each minimum. |
| In a cleanup, only computing for a whole budget with no yield stops a hook. So it can wait out its budget and then hold the core for as long again, plus once more for each value whose `cleanup` does the same. Later hooks lose that time, or even their turn, and `drain` may return after the grace has ended. | Call `tasks.yield_now()` in a cleanup too. |
| An abandoned hook may still be cleaning up while its dependencies and the last hooks drain. Only `scope` waits for it, until it has ended or been cut off. | Don't let a cleanup rely on another service. |

### Shielded work
In a hook, `tasks.uncanceled` work is cut off 5 s after the code around it is interrupted, whatever
time it asked for and however much budget is left. Stet sets that limit on all that a package runs
in the background. The 5 s count from the first of these, even if the work begins later:
- A `tasks.limit_waits` or `tasks.within` that's around the work, inside the hook, runs out.
- A cancel reaches the work from inside the hook, as from `tasks.cancel_when`, the end of a
  `tasks.race`, or a failure on another side of `tasks.all`. This one doesn't count for work that
  begins after the cancel, in the task that made that call.
- The hook's deadline passes, or the drain is canceled. So an abandoned hook's rollback has 5 s.
- A cancel or a deadline reaches the call of `scope`.

**In the first two cases, the report can be clean though work was cut off,** since a hook that then
returns within its budget has finished. So have the hook fail if the work's own waits return
`:timed_out` or `:canceled`. Better still, keep shielded work outside the hook's own time limits and
cancels. This hook takes jobs for a second, and the one in hand gets its 20 s, if the budget allows.

```stet
fn take_jobs() {
  end = Clock.monotonic() + 1s
  while Clock.monotonic() < end and not tasks.is_canceled() {
    // The limit is around the wait for a job, and not around the job.
    job = tasks.limit_waits(end - Clock.monotonic(), next_job) else return
    tasks.uncanceled(20s, () => run_job(job))
  }
}
```

To lift the limit, write `trusted` at the end of the package's entry in package.stet, and remove the
`may use` line. That gives it all of your program's rights. Uncanceled work then gets all the time
that it asked for, even in a rollback, but `as_cleanup` still has just 5 s, as it does anywhere.

### Other limits
| The limit | What to do |
|-|-|
| In a canceled task, a drain abandons every hook. | Inside `sockets.until_signal`, write `tasks.uncanceled(forever, () => hooks.drain(25s))`. |
| If a cancel or a deadline reaches the call of `scope`, the hooks share what's left of 5 s from then, even if the drain is `uncanceled`. | Call `scope` outside `sockets.until_signal`, and whatever else cancels at shutdown. |
| A panic in a shared port's editing method ends the process, even when a hook called it. | Keep those methods to changes that can't fail. |
| A run that a hook starts isn't held to its budget. | Start tasks with `tasks`, and not `runs`. |
| A budget can be smaller than planned. The plan doesn't know of a caller's deadline, the sequencer's own time, a busy machine, or a hook that holds the core, even within its budget. | Leave a margin in the grace. |
| Each registration goes over the hooks and dependencies so far, and a plan or a drain does so for each last hook. A chain of 5,000 takes about a second to register, and 30 ms to drain, or up to 100 ms with terms. If all are last, that adds about 150 ms. | Register at startup. |

## What's proved and what's tested
These are **proved,** for any services, any grace and any readings of the clock. The proofs say
what's true when a call returns, and not that it will return.
- The registered services never form a cycle. A hook is refused only if the drain has happened, its
  name is taken, a term is out of range, or it closes a real cycle. The refusal gives the first of
  those that applies, names the term or spells out the cycle, and changes nothing.
- Registering stores a hook under its name, with just the dependencies, terms and mark given, and
  touches no other hook. The two calls are generic, so they're proved for the hooks in this
  repository, and not for yours, but they never call a hook.
- Each hook is in exactly one wave, which is the same in the plan and the drain. It's the earliest
  that comes after all of its dependents, and after the earlier stages in "Going last". With no last
  hooks, only its dependents hold it back. No wave is empty.
- Every last hook is in a later wave than every ordinary one, if none depends on an ordinary one.
  For a last hook with no dependencies, that holds whatever the others depend on.
- If some order keeps every dependency, and has each last hook after all the ordinary ones that it
  doesn't depend on, directly or not, then the waves do too. A hook is then only held back by those
  that come before it in every such order.
- A drain gives each hook exactly one turn, which is its chance to run. That comes only once the
  report has its dependents, and the hooks of the earlier stages, as finished, failed or abandoned.
  A second drain changes nothing, and returns the same report.
- A wave's budgets never add up to more than the grace that's left as it begins, provided that the
  monotonic clock doesn't go backward.
- The time that a drain shares out is divided by the four steps above, and equally if there are no
  terms. No budget passes its cap. If the minimums fit in that time, each budget is at least its
  hook's minimum, and the wave leaves enough for the later minimums. With more time to share, no
  hook gets a smaller budget, or leaves less time by using all of it.
- The report has exactly one entry for each hook, with its wave, after its dependents' entries. A
  hook whose measured time reaches its budget is abandoned, and the reason is `:no_time` if and only
  if its budget was zero. The report lists each unknown dependency once, and no other name.
- A hook that's seen to end in time is judged to have overrun only if the limit on CPU time stopped
  it, and to have been canceled only if it was interrupted.

The compiler also checks that each turn ends exactly once, that a stored hook can't be started
twice, and that asking for the plan changes nothing and uses no port.

The rest is **only tested,** mostly on generated programs, with scripts for the real runtime.
- No proof sees into a running hook. So tests check that a turn calls the registered code once,
  measures its time, doesn't interrupt it early, and stops it at its own deadline. They check that
  it's only reported once it has ended or been given up on, with the right outcome and reason.
- They check that the others still drain after a hook overruns, fails or crashes, that an overrun
  takes only a few milliseconds from later minimums, and how long shielded work gets.
- They check that a drain shares out all of the grace that's left, unless a deadline is sooner, and
  that without delays it gives each hook at least what the plan showed.
- They check the plan's budgets, minimums, order, text and `fits`, the report's text, `outcome` and
  `is_clean`, the default terms, what a cancel does, and `hooks.unknown_dependencies()`.
- They run this page's code, and check that the layout drains whenever its server fails.

AGENTS.md says where the code and the tests are, and how to run them.
