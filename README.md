# shutdown
A Stet package that drains a program's services before the program is killed. Each service registers
a hook, with the names of the services that it depends on. At shutdown the hooks run in waves,
dependents first, each within its share of the grace. One that overruns is abandoned and reported,
and the rest still drain.

## Using it
Add the package with `stet add DIR acme/shutdown`, using any scope in place of `acme`, and write
`may use Clock, tasks` below its entry in package.stet.

```stet
import acme/shutdown
import net { Signal }
import tasks

fn finish_jobs(budget: Duration) {
  Console.print("the jobs have {budget} to finish")
  _ = tasks.sleep(100ms)
}

fn main() -> u8 {
  shutdown.scope((edit hooks) => {
    hooks.register("web", ["jobs", "database"], _ => Console.print("no more requests"))
    hooks.register("jobs", ["database"], finish_jobs)
    hooks.register("database", [], _ => Console.print("the pool is closed"))

    _ = Signal.wait_for_term()
    report = hooks.drain(25s)  // Leave a margin: this process is killed after 30 s.
    Console.print("{report}")
    if report.is_clean() { 0 } else { 1 }
  })
}
```

demo/main.stet is a fuller program, with a listener that runs beside its hook, and a stuck job.
Build it with `stet build demo/main.stet -o tmp/demo`, run `tmp/demo`, and press Ctrl-C.

| Call | What it does |
|-|-|
| `scope(f)` | Calls `f` with an empty sequencer. Hooks last only as long as this call. |
| `hooks.register(name, depends_on, hook)` | Stores a hook, which is given its budget and may wait, do I/O, and fail with anything printable. Services can register in any order. It fails with `Refusal.cycle(path)`, `Refusal.duplicate(name)` or `AlreadyDrained`, and then changes nothing. |
| `hooks.unknown_dependencies()` | Lists the dependencies that nobody has registered. Check it at startup to catch a misspelling. |
| `hooks.drain(grace)` | Runs the hooks, and returns a `Report`. A second call only returns that report again. |
| `report.entries` | Each hook's `name`, `wave`, `budget`, `elapsed` and `outcome`, which is `:finished`, `:failed(message)` or `:abandoned(reason)`. |
| `report.outcome(name)` | One hook's outcome. |
| `report.is_clean()` | Says whether every hook finished and every dependency was known. |

A wave's hooks run side by side. Each one's budget is the grace that remains, divided by the number
of hooks in this wave and the later ones, rounded down to a millisecond. Time that a wave doesn't use
goes to the later ones. With 30 s and the three hooks above, web gets 10 s. If it takes 2 s, jobs
gets 14 s.

### Things to know
- **Provide the ports that hooks use outside `scope`.** A hook can't change what it captures, so it
  reaches its service through a shared port, as the demo's does.
- **Don't drain in a canceled task,** where every hook is abandoned. Inside `sockets.until_signal`,
  write `tasks.uncanceled(forever, () => hooks.drain(25s))`.
- **An abandoned hook may still be cleaning up** while its dependencies drain, if it's inside
  `as_cleanup` or `tasks.uncanceled`. `drain` doesn't wait for that, but `scope` does, so print the
  report inside the scope.
- **Hooks share a core, so long computations should call `tasks.yield_now()`.** One that doesn't is
  stopped once it has used its budget in CPU time, or by the runtime after a second if the program
  uses `Signal`. Until then it holds up its wave, whose other hooks may overrun because of it.
  Nothing can stop a call that blocks, such as a write to a hung disk.
- **A cleanup that computes without yielding can cost later hooks their turn.** Inside `as_cleanup`,
  `tasks.uncanceled` or a type's `cleanup`, the deadline doesn't stop a hook. Only the limit on CPU
  time does, and waiting uses none of that. So a hook can wait out its budget, and then hold the core
  for as long again, plus once more for each value whose `cleanup` does the same. That comes out of
  the later hooks' time, and `drain` may return after the grace has ended. With a grace of 1 s and
  two hooks, the first can take it all, and the second is reported as `:no_time`. A cleanup that
  calls `tasks.yield_now()` as it goes lets the others drain.
- Registering takes time in proportion to the hooks so far. A chain of 5,000 took about a second to
  register, and under 40 ms to drain.

## How it's checked
**Proved,** for any services and any grace:
- The registered services never form a cycle. A service is refused only if its name is taken, or if
  it closes a real cycle, which the refusal spells out. A refusal leaves the others as they were.
- The plan puts each service in exactly one wave, later than every service that depends on it.
- Given the time that remains and the number of later hooks, a wave's budgets are equal shares in
  whole milliseconds. They never sum past that time, and they leave as large a share for each later
  hook.

**Checked by the compiler:** each hook's ticket ends exactly once, as finished or abandoned.

**Checked at run time:** a hook is removed when its turn comes, and a second turn would panic.

**Only tested:** carrying out the plan. That's measuring the time that remains, counting the later
hooks, starting a wave only once the last has ended or been abandoned, stopping hooks, and what the
report says. Generated programs are compared with a plain model, and one is simulated with reordered
tasks and killed hooks. Scripts send real programs SIGTERM, with hooks that hang, spin and panic.
