test "a ticket's entry says how it ended" {
  var entries = List<Entry>()
  for ticket in take issue(2, ["web", "jobs", "mail"], [1s, 2s, 3s]) {
    entries.push(match ticket.name {
      "web" => ticket.finish(5ms, none)
      "jobs" => ticket.finish(6ms, "no queue")
      else => ticket.abandon(3s, :overran)
    })
  }

  expect entries == [
    Entry { name: "web", wave: 2, budget: 1s, elapsed: 5ms, outcome: :finished },
    Entry { name: "jobs", wave: 2, budget: 2s, elapsed: 6ms, outcome: :failed("no queue") },
    Entry { name: "mail", wave: 2, budget: 3s, elapsed: 3s, outcome: :abandoned(:overran) },
  ]
}
