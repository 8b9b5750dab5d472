fn budgets(hooks: Size, later_hooks: Size, remaining: Duration) -> List<Duration> {
  var found = List<Duration>()
  for ticket in take issue(1, List.filled_by(hooks, i => "hook {i}"), later_hooks, remaining) {
    found.push(ticket.abandon(0s, :canceled).budget)
  }

  found
}

test budgets {
  1, 0, 30s    => [30s]
  1, 2, 30s    => [10s]
  2, 1, 30s    => [10s, 10s]
  3, 0, 101ms  => [33ms, 33ms, 33ms]
  2, 0, 3999us => [1ms, 1ms]
  2, 1, 2ms    => [0s, 0s]
  1, 0, -5s    => [0s]
  0, 0, 30s    => []
}

test "a ticket's entry says how it ended" {
  var entries = List<Entry>()
  for ticket in take issue(2, ["web", "jobs", "mail"], 0, 3s) {
    entries.push(match ticket.name {
      "web" => ticket.finish(5ms, none)
      "jobs" => ticket.finish(6ms, "no queue")
      else => ticket.abandon(1s, :overran)
    })
  }

  expect entries == [
    Entry { name: "web", wave: 2, budget: 1s, elapsed: 5ms, outcome: :finished },
    Entry { name: "jobs", wave: 2, budget: 1s, elapsed: 6ms, outcome: :failed("no queue") },
    Entry { name: "mail", wave: 2, budget: 1s, elapsed: 1s, outcome: :abandoned(:overran) },
  ]
}
