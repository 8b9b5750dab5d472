fn entry(name: Str, outcome: Outcome) -> Entry {
  Entry { name, wave: 1, budget: 2s, elapsed: 15700us, outcome }
}

test "a report is clean only if every hook finished" {
  outcome = each(Outcome.finished, :failed("no"), :abandoned(each(Reason.all)))
  entries = [entry("web", :finished), entry("jobs", outcome)]
  report = Report { entries, unknown_dependencies: [] }
  expect report.is_clean() == (outcome is :finished)
  expect report.outcome("jobs") == outcome and report.outcome("mail") is none
}

test "an unknown dependency isn't clean" {
  expect not Report { entries: [], unknown_dependencies: ["databse"] }.is_clean()
}

test "a report prints a line for each hook and each unknown dependency" {
  report = Report {
    entries: [
      entry("web", :finished),
      entry("jobs", :failed("the queue is gone")),
      entry("mail", :abandoned(:crashed)),
    ],
    unknown_dependencies: ["databse"],
  }

  expect "{report}".lines() == [
    "wave 1: web (15 of 2000 ms) finished",
    "wave 1: jobs (15 of 2000 ms) failed: the queue is gone",
    "wave 1: mail (15 of 2000 ms) abandoned: it panicked or ran out of memory",
    "databse is a dependency, but was never registered",
  ]
}
