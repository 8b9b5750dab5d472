// An abandoned hook has to get to its cleanup, though it does a little work on the way, such as
// wording an error. The simulator never stops a hook there, so this needs the real runtime.

import shutdown
import tasks

shared port Rollbacks = Names { add, all }

type Names { names: List<Text> = [] }

fn Names.add(edit self, name: Str) { @names.push(name) }
fn Names.all(self) -> List<Text> { @names }

data Skipped { names: List<Text> }

fn compute_for(time: Duration) {
  end = Clock.monotonic() + time
  while Clock.monotonic() < end {}
}

fn overrun_and_roll_back(name: Str) {
  _ = tasks.sleep(1h)
  compute_for(1ms)
  as_cleanup(() => Rollbacks.add(name))
}

fn main() {
  with Rollbacks = Names {} {
    shutdown.scope((edit hooks) => {
      hooks.register("jobs", [], _ => overrun_and_roll_back("jobs"))
      _ = hooks.drain(1s)
    })

    if not Rollbacks.all().has("jobs") { fail Skipped { names: ["jobs"] } }
  }
}
