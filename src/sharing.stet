// Shares the remaining grace among the hooks that haven't had their turn, by their terms.

import ./terms { Demand }

type Basis = minimums | weights

// There are `ms` to share among `parts`, which are milliseconds of minimum or units of weight. It's
// kept as a fraction, so that nothing is rounded before a share is.
type Rate { basis: Basis, ms: Int, parts: Int }

// Whether sharing by weight at this rate would take a hook past its cap.
fn Rate.overfills(self, demand: Demand) -> Bool {
  i128(demand.headroom_ms()) * @parts < i128(@ms) * demand.weight
}

fn Rate.share_ms(self, demand: Demand) -> Int {
  match @basis {
    :minimums => Int(i128(@ms) * demand.minimum_ms / @parts)
    :weights if @overfills(demand) => demand.cap_ms
    :weights => demand.minimum_ms + Int(i128(@ms) * demand.weight / @parts)
  }
}

// Whether this is the rate at which `demands` share `left_ms`. When it goes by weight, the hooks
// that it overfills have just their caps, and the others share all that's left.
spec fn Rate.is_right_for(self, demands: [Demand], left_ms: Int) -> Bool {
  minimums_ms = demands.sum(demand => demand.minimum_ms)
  if minimums_ms > left_ms {
    return @basis is :minimums and @ms == left_ms and @parts == minimums_ms
  }

  filled_ms = demands.sum(demand => if @overfills(demand) { demand.headroom_ms() } else { 0 })
  open_weight = demands.sum(demand => if @overfills(demand) { 0 } else { demand.weight })
  @basis is :weights
    and @ms >= 0
    and @ms == left_ms - minimums_ms - filled_ms
    and @parts == open_weight
}

// Whether `budgets` are the shares of the first of `demands`, when they all share `left_ms`.
pub spec fn are_shares(budgets: [Duration], demands: [Demand], left_ms: Int) -> Bool {
  budgets.size <= demands.size and any rate: Rate {
    rate.is_right_for(demands, left_ms)
      and every i, budget in budgets { budget.micros() == 1000 * rate.share_ms(demands[i]) }
  }
}

// The hooks of each wave, of which `next` is the first that hasn't been given its budgets. The
// other fields are about the hooks from there on, and keep a long chain of waves cheap.
pub type Pool {
  pub readonly waves: List<List<Demand>>,
  pub readonly next: Size,
  in_filling_order: List<Demand>,
  minimums_ms: Int,
  weight: Int,
}

pub spec fn Pool.waiting(self) -> [Demand] { @waves[@next..].flat_map(wave => wave) }

pub fn Pool.new(take waves: List<List<Demand>>) -> Pool {
  var demands = waves.flat_map(wave => wave)
  minimums_ms = demands.sum(demand => demand.minimum_ms)
  weight = demands.sum(demand => demand.weight)
  demands.sort_with((a, b) => a.fills_before(b))
  Pool { waves, next: 0, in_filling_order: demands, minimums_ms, weight }
}

// Returns the next wave's budgets, and moves past it. The later waves' hooks count in the sharing
// too, so that this one can't use up their time.
pub fn Pool.share_out(edit self, remaining: Duration) -> List<Duration> {
  spec left_ms = max(remaining.ms(), 0)
  spec wave = old @waves[@next]

  claim result.size == wave.size
  claim are_shares(result, (old self).waiting(), left_ms)

  // The wave never gets more than there is.
  claim result.sum(budget => budget.ms()) <= left_ms

  // A wave that starts after the grace has ended has nothing to share.
  rate = @rate(max(remaining.ms(), 0))
  budgets = @waves[@next].map(demand => Duration.from_ms(rate.share_ms(demand)))
  for demand in @waves[@next] {
    // Searching from the end makes this quick when the terms are all alike.
    at = @in_filling_order.find_last(demand) else panic("each waiting hook is listed")
    @in_filling_order.remove(at)
    @minimums_ms -= demand.minimum_ms
    @weight -= demand.weight
  }

  @next += 1
  budgets
}

fn Pool.rate(self, left_ms: Int) -> Rate {
  if @minimums_ms > left_ms {
    return Rate { basis: :minimums, ms: left_ms, parts: @minimums_ms }
  }

  // Capping a hook only leaves more for the others, so those that are capped come first.
  var rate = Rate { basis: :weights, ms: left_ms - @minimums_ms, parts: @weight }
  for demand in @in_filling_order {
    if not rate.overfills(demand) { break }
    rate.ms -= demand.headroom_ms()
    rate.parts -= demand.weight
  }

  rate
}
