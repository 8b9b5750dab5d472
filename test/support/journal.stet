// What the hooks in a test have done, and when. A test provides it by `with Journal = Events {}`.

import tasks

// `time_left` is how long the runtime would really have let the hook wait.
pub data Start { name: Text, at: MonotonicTime, budget: Duration, time_left: Duration }

// `ends` has when a hook had done all its work, and `exits` when it was gone, in whatever way.
pub data Events {
  starts: List<Start> = [],
  ends: Map<Text, MonotonicTime> = Map(),
  exits: Map<Text, MonotonicTime> = Map(),
}

pub fn Events.start(edit self, start: Start) { @starts.push(start) }
pub fn Events.end(edit self, name: Str, at: MonotonicTime) { @ends[name] = at }
pub fn Events.exit(edit self, name: Str, at: MonotonicTime) { @exits[name] = at }
pub fn Events.all(self) -> Events { self }

pub shared port Journal = Events { start, end, exit, all }

pub fn note_start(name: Str, budget: Duration) {
  Journal.start(Start { name, at: Clock.monotonic(), budget, time_left: tasks.deadline_left() })
}

pub fn note_end(name: Str) { Journal.end(name, Clock.monotonic()) }
pub fn note_exit(name: Str) { Journal.exit(name, Clock.monotonic()) }

// A hook whose work is to wait for `time`.
pub fn work(name: Str, budget: Duration, time: Duration) {
  note_start(name, budget)
  if tasks.sleep(time) is :woke { note_end(name) }
}

pub fn started_names() -> List<Text> { Journal.all().starts.map(start => start.name) }

// Each start so far, with its time after `since` and its budget.
pub fn starts_after(since: MonotonicTime) -> List<(Text, Duration, Duration)> {
  Journal.all().starts.map(start => (start.name, start.at - since, start.budget))
}

// How long after `since` a hook started, if it did.
pub fn start_after(since: MonotonicTime, name: Str) -> Duration? {
  Journal.all().starts.first_where(start => start.name == name).map(start => start.at - since)
}
