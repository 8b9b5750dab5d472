// An abandoned hook has to get to its cleanup, though it does a little work on the way, such as
// wording an error. The simulator never stops a hook there, so this needs the real runtime.

import shutdown
import tasks
import /test/support/spend { compute_for }

shared port Rollbacks = Names { add, all }

type Names { names: List<Text> = [] }

fn Names.add(edit self, name: Str) { @names.push(name) }
fn Names.all(self) -> List<Text> { @names }

type Wait = sleep | notify | yields | subtasks
type Cleanup = shielded | uncanceled | on_drop

unique type Transaction { name: Text } cleanup roll_back(name)

data Skipped { names: List<Text> }

fn roll_back(name: Str) {
  if tasks.sleep(1ms) is :woke { Rollbacks.add(name) }
}

fn overrun_and_roll_back(name: Str, wait: Wait, way: Cleanup) {
  match wait {
    :sleep => { _ = tasks.sleep(1h) }
    :notify => { _ = tasks.Notify.new().wait() }
    :yields => {
      while tasks.yield_now() {}
    }
    :subtasks => tasks.each_index(3, _ => { _ = tasks.sleep(1h) })
  }

  compute_for(1ms)
  match way {
    :shielded => as_cleanup(() => roll_back(name))
    :uncanceled => tasks.uncanceled(5s, () => roll_back(name))
    :on_drop => { _held = Transaction { name } }
  }
}

fn main() {
  with Rollbacks = Names {} {
    report = shutdown.scope((edit hooks) => {
      for wait in Wait.all {
        for way in Cleanup.all {
          name = "{wait} {way}"
          hooks.register(name, [], _ => overrun_and_roll_back(name, wait, way))
        }
      }

      hooks.drain(12s)
    })

    names = report.entries.map(entry => entry.name).filter(name => not Rollbacks.all().has(name))
    if not names.is_empty() { fail Skipped { names } }
  }
}
