// The budgets that the hooks would get, if each of them used all of its own.

import ./sharing { Pool }
import ./terms { Demand }

// Waves count from 1, as in a report.
pub data PlanEntry { name: Text, wave: Int, minimum: Duration, budget: Duration }

PlanEntry is Shown {
  fn text(self) -> Text {
    line = "wave {@wave}: {@name} ({@budget.ms()} ms)"
    if @budget == 0s { return "{line}, no time to start" }
    if @budget < @minimum { return "{line}, short of its minimum of {@minimum.ms()} ms" }
    line
  }
}

// `entries` has one for each hook, by wave and then by name.
pub data Plan { entries: List<PlanEntry> }

// Whether every hook would be started, with at least its minimum.
pub fn Plan.fits(self) -> Bool {
  @entries.all(entry => entry.budget > 0s and entry.budget >= entry.minimum)
}

Plan is Shown {
  fn text(self) -> Text { @entries.map(entry => "{entry}").join("\n") }
}

// `demands` has the terms of each name in `waves`.
pub fn make(waves: [List<Text>], demands: [List<Demand>], grace: Duration) -> Plan {
  proved require demands.size == waves.size
  claim every entry in result.entries {
    1 <= entry.wave <= waves.size and waves[entry.wave - 1].has(entry.name)
  }

  claim every names in waves, name in names {
    any entry in result.entries { entry.name == name }
  }

  var entries = List<PlanEntry>(), pool = Pool.new(demands), remaining = grace
  for index, names in waves {
    budgets = pool.share_out(remaining)
    for at, name in names {
      minimum = Duration.from_ms(demands[index][at].minimum_ms)
      entries.push(PlanEntry { name, wave: index + 1, minimum, budget: budgets[at] })
    }

    // A wave's hooks run side by side, so it lasts as long as its largest budget.
    if budgets.max() is some(largest) { remaining -= largest }
  }

  entries.sort_by(entry => (entry.wave, entry.name[..]))
  Plan { entries }
}
