// A hook that works for half of its budget has to finish, however it spends that time. Only the
// real runtime limits CPU time.

import cores
import shutdown
import tasks

type Way = sleeps | holds_core | yields | computes_on_helpers | maps_on_cores

data Unfinished { report: Text }

// Takes about a millisecond.
fn checksum(seed: u64) -> u64 {
  var sum = seed
  for _ in 0..500_000 { sum = (sum *% 6364136223846793005) +% (sum >> 7) }
  sum
}

fn do_batch(way: Way, seeds: [u64]) -> List<u64> {
  match way {
    :sleeps => if tasks.sleep(10ms) is :woke { copy seeds } else { [] }
    :holds_core => seeds.map(checksum)
    :yields => if tasks.yield_now() { seeds.map(checksum) } else { [] }
    :computes_on_helpers => {
      tasks.map(seeds, seed => cores.compute(() => checksum(seed))).filter_map(sum => sum)
    }
    :maps_on_cores => cores.map(seeds, checksum)
  }
}

fn work_for(way: Way, time: Duration) {
  var sums = List.filled_by(16, i => u64.wrap(i + 1))
  end = Clock.monotonic() + time
  while Clock.monotonic() < end { sums = do_batch(way, sums) }
  Console.print("{way}: {sums[0]}")
}

fn main() {
  for way in Way.all {
    report = shutdown.scope((edit hooks) => {
      hooks.register(way.name, [], budget => work_for(way, budget / 2))
      hooks.drain(3s)
    })

    if not report.is_clean() { fail Unfinished { report: "{report}" } }
  }
}
