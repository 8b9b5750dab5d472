// What happened to each hook.

// Why the sequencer gave up on a hook.
pub table Reason | description: Str {
  overran        | "it overran its budget"
  crashed        | "it panicked or ran out of memory"
  preempted      | "the runtime stopped it, as it may after SIGTERM"
  no_time        | "there was no time left to start it"
  canceled       | "the drain was canceled"
}

// A hook that `failed` did end within its budget. The text is its failure's.
pub type Outcome = finished | failed(Text) | abandoned(Reason)

Outcome is Shown {
  fn text(self) -> Text {
    match self {
      :finished => "finished"
      :failed(message) => "failed: {message}"
      :abandoned(reason) => "abandoned: {reason.description}"
    }
  }
}

// Waves count from 1. `elapsed` is how long the hook ran before it ended or was abandoned.
pub data Entry { name: Text, wave: Int, budget: Duration, elapsed: Duration, outcome: Outcome }

// A hook that used all of its budget is abandoned, and only one with no budget is said to have
// none.
pub spec fn Entry.agrees_with_budget(self) -> Bool {
  (@elapsed < @budget or @outcome is :abandoned(_))
    and (@outcome is :abandoned(:no_time)) == (@budget == 0s)
}

Entry is Shown {
  fn text(self) -> Text {
    "wave {@wave}: {@name} ({@elapsed.ms()} of {@budget.ms()} ms) {@outcome}"
  }
}

// `entries` has one for each hook, wave by wave. `unknown_dependencies` has the names that some
// hook depended on, but that were never registered.
pub data Report { entries: List<Entry>, unknown_dependencies: List<Text> }

// Whether every hook finished, and every dependency was known.
pub fn Report.is_clean(self) -> Bool {
  @entries.all(entry => entry.outcome is :finished) and @unknown_dependencies.is_empty()
}

// Returns none if no hook has that name.
pub fn Report.outcome(self, name: Str) -> Outcome? {
  @entries.first_where(entry => entry.name == name)?.outcome
}

Report is Shown {
  fn text(self) -> Text {
    unknown = @unknown_dependencies.map(name => "{name} is a dependency, but was never registered")
    (@entries.map(entry => "{entry}") + unknown).join("\n")
  }
}
