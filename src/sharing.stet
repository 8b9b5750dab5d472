// Shares the remaining grace among the hooks that haven't had their turn, by their terms.

import ./terms { Demand }

part proofs/sharing

type Basis = minimums | weights

// There are `ms` to share among `parts`, which are milliseconds of minimum or units of weight. It's
// kept as a fraction, so that nothing is rounded before a share is.
type Rate { basis: Basis, ms: Int, parts: Int }

// A hook's share by weight would be `minimum + ms * weight / parts`. Whether that's past its cap.
spec fn Rate.passes_cap(self, demand: Demand) -> Bool {
  demand.minimum_ms * @parts + @ms * demand.weight > demand.cap_ms * @parts
}

spec fn Rate.exact_share(self, demand: Demand) -> Int {
  if @basis is :weights and @passes_cap(demand) { return demand.cap_ms }
  if @parts <= 0 { return demand.minimum_ms }
  if @basis is :minimums { return @ms * demand.minimum_ms / @parts }
  demand.minimum_ms + @ms * demand.weight / @parts
}

pub spec fn minimums_of(demands: [Demand]) -> Int { demands.sum(demand => demand.minimum_ms) }

// Whether this is the rate at which `demands` share `left_ms`. When it goes by weight, the hooks
// that would pass their caps have just those, and the others share all that's left.
spec fn Rate.is_right_for(self, demands: [Demand], left_ms: Int) -> Bool {
  if minimums_of(demands) > left_ms {
    return @basis is :minimums and @ms == left_ms and @parts == minimums_of(demands)
  }

  @basis is :weights
    and @ms >= 0
    and @ms == left_ms - demands.sum(demand => @set_aside(demand))
    and @parts == demands.sum(demand => @open_weight(demand))
}

spec fn Rate.set_aside(self, demand: Demand) -> Int {
  if @passes_cap(demand) { demand.cap_ms } else { demand.minimum_ms }
}

spec fn Rate.open_weight(self, demand: Demand) -> Int {
  if @passes_cap(demand) { 0 } else { demand.weight }
}

// Whether `budgets` are the shares of the first of `demands`, when they all share `left_ms`.
pub spec fn are_shares(budgets: [Duration], demands: [Demand], left_ms: Int) -> Bool {
  opaque
  budgets.size <= demands.size and any rate: Rate {
    rate.is_right_for(demands, left_ms)
      and every i, budget in budgets { budget.micros() == 1000 * rate.exact_share(demands[i]) }
  }
}

// What mustn't go wrong with a wave's budgets, however they were worked out.
pub spec fn are_safe(budgets: [Duration], wave: [Demand], later: [Demand], left_ms: Int) -> Bool {
  opaque
  total_ms = budgets.sum(budget => budget.ms())
  budgets.size == wave.size
    and total_ms <= left_ms
    and every i, budget in budgets { 0 <= budget.micros() <= 1000 * wave[i].cap_ms }
    and if minimums_of(wave) + minimums_of(later) <= left_ms {
      total_ms + minimums_of(later) <= left_ms
        and every i, budget in budgets { budget.ms() >= wave[i].minimum_ms }
    }
}

// Hooks without terms get equal shares.
pub proof fn shares_are_equal_by_default(
  budgets: [Duration],
  demands: [Demand],
  remaining: Duration,
) {
  spec left_ms = max(remaining.ms(), 0)

  require demands.size > 0, are_shares(budgets, demands, left_ms)
  require every demand in demands { demand == Demand {} }

  claim every budget in budgets { budget.micros() == 1000 * (left_ms / demands.size) }
}

// The step from one wave to the next by which a drain keeps up with its plan. If it has at least
// the planned time left, no hook gets less than planned, and nor do the later waves, even after a
// hook has used its whole budget.
pub proof fn more_time_never_hurts(
  demands: [Demand],
  planned: [Duration],
  planned_ms: Int,
  actual: [Duration],
  actual_ms: Int,
) {
  require 0 <= planned_ms <= actual_ms, planned.size == actual.size
  require are_shares(planned, demands, planned_ms), are_shares(actual, demands, actual_ms)
  claim every i in 0..planned.size {
    actual[i] >= planned[i] and actual_ms - actual[i].ms() >= planned_ms - planned[i].ms()
  }

  prove every low: Rate, high: Rate {
    if low.is_right_for(demands, planned_ms) and high.is_right_for(demands, actual_ms) {
      every demand in demands {
        0 <= high.exact_share(demand) - low.exact_share(demand) <= actual_ms - planned_ms
      }
    }
  } by {
    shares_grow_slowly(demands, low, planned_ms, high, actual_ms)
  }
}

fn Rate.overfills(self, demand: Demand) -> Bool {
  claim result == @passes_cap(demand)

  i128(demand.headroom_ms()) * @parts < i128(@ms) * demand.weight
}

fn Rate.share_ms(self, demand: Demand) -> Int {
  proved require @ms >= 0 and @parts >= 0
  claim result == @exact_share(demand)

  match @basis {
    :minimums => Int(i128(@ms) * demand.minimum_ms / @parts)
    :weights if @overfills(demand) => demand.cap_ms
    :weights => demand.minimum_ms + Int(i128(@ms) * demand.weight / @parts)
  }
}

// The hooks of each wave, of which `next` is the first that hasn't been given its budgets. The
// other fields are about the hooks from there on, and keep a long chain of waves cheap.
pub type Pool {
  pub readonly waves: List<List<Demand>>,
  pub readonly next: Size,
  in_filling_order: List<Demand>,
  minimums_ms: Int,
  weight: Int,
}
  claim @next <= @waves.size and is_permutation(@in_filling_order, joined(@waves[@next..]))
  claim is_in_filling_order(@in_filling_order)
  claim @minimums_ms == minimums_of(@in_filling_order)
  claim @weight == @in_filling_order.sum(demand => demand.weight)

pub spec fn joined(waves: [List<Demand>]) -> [Demand] { waves.flat_map(wave => wave) }

spec fn is_in_filling_order(demands: [Demand]) -> Bool {
  opaque
  every i in 0..demands.size, j in 0..i { not demands[i].fills_before(demands[j]) }
}

pub fn Pool.new(waves: [List<Demand>]) -> Pool {
  claim result.waves == waves and result.next == 0

  var demands = waves.flat_map(wave => wave)
  minimums_ms = demands.sum(demand => demand.minimum_ms)
  weight = demands.sum(demand => demand.weight)
  demands.sort_with((a, b) => a.fills_before(b))
  Pool { waves, next: 0, in_filling_order: demands, minimums_ms, weight }
}

// The total of the minimums of the hooks that haven't been given their budgets.
pub fn Pool.later_minimums(self) -> Duration { Duration.from_ms(@minimums_ms) }

// Returns the next wave's budgets, and moves past it. The later waves' hooks count in the sharing
// too, so that this one can't use up their time.
pub fn Pool.share_out(edit self, remaining: Duration) -> List<Duration> {
  proved require @next < @waves.size

  spec left_ms = max(remaining.ms(), 0)
  spec wave = old @waves[@next]
  spec later = old joined(@waves[@next + 1..])

  claim @waves == old @waves and @next == old @next + 1
  claim result.size == wave.size
  claim are_shares(result, wave + later, left_ms)
  claim are_safe(result, wave, later, left_ms)
  claim result.sum(budget => budget.ms()) <= left_ms

  // A wave that starts after the grace has ended has nothing to share.
  rate = @rate(max(remaining.ms(), 0))
  proof order_is_ignored(rate, @in_filling_order, wave + later, left_ms)
  proof shares_are_safe(rate, wave + later, left_ms)
  budgets = @waves[@next].map(demand => Duration.from_ms(rate.share_ms(demand)))

  proof budgets_are_safe(budgets, rate, wave, later, left_ms)

  spec before = @in_filling_order
  remove_each(edit @in_filling_order, @waves[@next], proof_only(later))

  // The totals lose just this wave's part.
  proof totals_split(before, wave, later, @in_filling_order)
  @minimums_ms -= @waves[@next].sum(demand => demand.minimum_ms)
  @weight -= @waves[@next].sum(demand => demand.weight)
  @next += 1
  budgets
}

// Takes a wave's hooks out of `demands`, which leaves those of the `later` waves.
fn remove_each(edit demands: List<Demand>, wave: [Demand], later: ProofOnly<[Demand]>) {
  proved require is_permutation(demands, wave + later), is_in_filling_order(demands)
  claim is_permutation(demands, later), is_in_filling_order(demands)

  for done, demand in wave {
    invariant is_permutation(demands, wave[done..] + later)

    prove wave[done..] + later == [demand] + (wave[done + 1..] + later)

    // Searching from the end makes this quick when the terms are all alike.
    at = demands.find_last(demand) else never
    demands.remove(at)
  }
}

fn Pool.rate(self, left_ms: Int) -> Rate {
  proved require left_ms >= 0
  claim result.is_right_for(@in_filling_order, left_ms)
  claim result.ms >= 0 and result.parts >= 0

  if @minimums_ms > left_ms {
    return Rate { basis: :minimums, ms: left_ms, parts: @minimums_ms }
  }

  // Capping a hook only leaves more for the others, so those that are capped come first.
  var rate = Rate { basis: :weights, ms: left_ms - @minimums_ms, parts: @weight }
  for at, demand in @in_filling_order {
    // The hooks so far have their caps, and would still pass them at this rate.
    invariant rate.has_capped(@in_filling_order, at, left_ms)

    if not rate.overfills(demand) {
      proof none_is_left_to_cap(rate, @in_filling_order, at, left_ms)
      return rate
    }

    spec before = rate
    rate.ms -= demand.headroom_ms()
    rate.parts -= demand.weight
    proof one_more_is_capped(before, rate, @in_filling_order, at, left_ms)
  }

  rate
}
