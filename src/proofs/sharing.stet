// The lemmas behind the claims in sharing.stet.

part of sharing

// The first `count` of `demands` have their caps, and the others share the rest.
spec fn Rate.has_capped(self, demands: [Demand], count: Int, left_ms: Int) -> Bool {
  0 <= count <= demands.size
    and @basis is :weights
    and @ms >= 0
    and @ms
      == left_ms - demands[..count].sum(demand => demand.cap_ms) - minimums_of(demands[count..])
    and @parts == demands[count..].sum(demand => demand.weight)
    and every demand in demands[..count] { @passes_cap(demand) }
}

proof fn one_more_is_capped(before: Rate, after: Rate, demands: [Demand], at: Int, left_ms: Int) {
  require 0 <= at < demands.size, is_in_filling_order(demands)
  require before.has_capped(demands, at, left_ms), before.passes_cap(demands[at])
  require after.basis is :weights
  require after.ms == before.ms - demands[at].headroom_ms()
  require after.parts == before.parts - demands[at].weight
  claim after.has_capped(demands, at + 1, left_ms)

  prove after.parts == demands[at + 1..].sum(demand => demand.weight)
}

proof fn none_is_left_to_cap(rate: Rate, demands: [Demand], at: Int, left_ms: Int) {
  require is_in_filling_order(demands), rate.has_capped(demands, at, left_ms)
  require minimums_of(demands) <= left_ms
  require at == demands.size or not rate.passes_cap(demands[at])
  claim rate.is_right_for(demands, left_ms) and rate.parts >= 0

  spec capped = demands[..at]
  spec open = demands[at..]
  sum_same(capped, demand => rate.set_aside(demand), demand => demand.cap_ms)
  sum_same(open, demand => rate.set_aside(demand), demand => demand.minimum_ms)
  sum_bounds(capped, demand => rate.open_weight(demand), 0, 0)
  sum_same(open, demand => rate.open_weight(demand), demand => demand.weight)
}

proof fn order_is_ignored(rate: Rate, a: [Demand], b: [Demand], left_ms: Int) {
  require is_permutation(a, b), rate.is_right_for(a, left_ms)
  claim rate.is_right_for(b, left_ms)
}

// Rounding down never hands out more than there is.
proof fn parts_add_up(
  demands: [Demand],
  ms: Int,
  given: fn(Demand) -> Int,
  part: fn(Demand) -> Int,
) {
  spec parts = demands.sum(part)

  require parts > 0, every demand in demands { parts * given(demand) <= ms * part(demand) }

  claim demands.sum(given) <= ms

  sum_le(demands, demand => parts * given(demand), demand => ms * part(demand))
  sum_scaled(demands, parts, given, demand => parts * given(demand))
}

proof fn shares_are_safe(rate: Rate, demands: [Demand], left_ms: Int) {
  require left_ms >= 0, rate.is_right_for(demands, left_ms)
  claim demands.sum(demand => rate.exact_share(demand)) <= left_ms
  claim every demand in demands { 0 <= rate.exact_share(demand) <= min(demand.cap_ms, left_ms) }
  claim if minimums_of(demands) <= left_ms {
    every demand in demands { rate.exact_share(demand) >= demand.minimum_ms }
  }

  prove every demand in demands { 0 <= rate.exact_share(demand) <= demand.cap_ms }

  if rate.basis is :minimums {
    parts_add_up(demands, rate.ms, demand => rate.exact_share(demand), demand => demand.minimum_ms)
  } else {
    if rate.parts > 0 {
      parts_add_up(
        demands,
        rate.ms,
        demand => rate.exact_share(demand) - rate.set_aside(demand),
        demand => rate.open_weight(demand),
      )
    }
  }
}

proof fn budgets_are_safe(
  budgets: [Duration],
  rate: Rate,
  wave: [Demand],
  later: [Demand],
  left_ms: Int,
) {
  require left_ms >= 0, rate.is_right_for(wave + later, left_ms), budgets.size == wave.size
  require every i, budget in budgets { budget.micros() == 1000 * rate.exact_share(wave[i]) }
  claim are_safe(budgets, wave, later, left_ms)

  shares_are_safe(rate, wave + later, left_ms)
  prove budgets.map(budget => budget.ms()) == wave.map(demand => rate.exact_share(demand))
  sum_join(wave, later, demand => rate.exact_share(demand))
}

// A share before it's rounded is `scaled_share / scale`.
spec fn Rate.scale(self) -> Int { max(@parts, 1) }

spec fn Rate.scaled_share(self, demand: Demand) -> Int {
  if @basis is :minimums { return @ms * demand.minimum_ms }
  @set_aside(demand) * @scale() + @ms * @open_weight(demand)
}

// What's known of each hook, at a rate that's right for it and some others.
spec fn Rate.suits(self, demand: Demand) -> Bool {
  @ms >= 0
    and if @basis is :minimums {
      @ms < @parts
    } else {
      @parts > 0 or (@parts == 0 and @passes_cap(demand))
    }
}

proof fn all_time_is_used(rate: Rate, demands: [Demand], left_ms: Int) {
  require left_ms >= 0, rate.is_right_for(demands, left_ms)
  claim every demand in demands { rate.suits(demand) }
  claim demands.sum(demand => rate.scaled_share(demand)) <= left_ms * rate.scale()
  claim rate.parts == 0
    or demands.sum(demand => rate.scaled_share(demand)) == left_ms * rate.scale()

  if rate.basis is :minimums {
    sum_scaled(demands, rate.ms, demand => demand.minimum_ms, demand => rate.scaled_share(demand))
  } else {
    prove every demand in demands { 0 <= rate.open_weight(demand) <= rate.parts }
    prove demands.sum(demand => rate.scaled_share(demand))
      == demands.sum(demand => rate.set_aside(demand) * rate.scale())
        + demands.sum(demand => rate.ms * rate.open_weight(demand))
    prove demands.sum(demand => rate.scaled_share(demand))
      == rate.scale() * (left_ms - rate.ms) + rate.ms * rate.parts
  }
}

// One rate gives every hook at most what another does.
spec fn Rate.is_at_most(self, other: Rate) -> Bool {
  if @basis != other.basis { return @basis is :minimums }
  other.parts == 0 or (@parts > 0 and @ms * other.parts <= other.ms * @parts)
}

proof fn scaled_share_is_exact(rate: Rate, demand: Demand) {
  require rate.suits(demand)
  claim rate.exact_share(demand) * rate.scale()
    <= rate.scaled_share(demand)
    < (rate.exact_share(demand) + 1) * rate.scale()
  claim rate.scaled_share(demand) <= demand.cap_ms * rate.scale()
  claim if rate.basis is :minimums {
    rate.scaled_share(demand) <= demand.minimum_ms * rate.scale()
  } else {
    rate.scaled_share(demand) >= demand.minimum_ms * rate.scale()
  }
}

proof fn shares_follow_rates(low: Rate, high: Rate, demand: Demand) {
  require low.suits(demand), high.suits(demand), low.is_at_most(high)
  claim low.scaled_share(demand) * high.scale() <= high.scaled_share(demand) * low.scale()

  scaled_share_is_exact(low, demand)
}

// If every share grows, then none grows by more than their total does.
proof fn growth_is_shared(demands: [Demand], f: fn(Demand) -> Int, g: fn(Demand) -> Int) {
  require every demand in demands { f(demand) <= g(demand) }
  claim every demand in demands { g(demand) - f(demand) <= demands.sum(g) - demands.sum(f) }
}

proof fn rounding_keeps_order(x: Int, p: Int, a: Int, y: Int, q: Int, b: Int, gap: Int) {
  require p > 0, q > 0, a * p <= x, y < (b + 1) * q, x * q <= y * p + gap * p * q
  claim a <= b + gap
}

proof fn shares_grow_slowly(demands: [Demand], low: Rate, low_ms: Int, high: Rate, high_ms: Int) {
  require 0 <= low_ms <= high_ms
  claim if low.is_right_for(demands, low_ms) and high.is_right_for(demands, high_ms) {
    every demand in demands {
      0 <= high.exact_share(demand) - low.exact_share(demand) <= high_ms - low_ms
    }
  }

  if demands.size > 0
      and low.is_right_for(demands, low_ms)
      and high.is_right_for(demands, high_ms) {
    // Both rates can be right for the same time, so `low` may be the higher one.
    if low.is_at_most(high) {
      shares_differ_by_at_most(demands, low, low_ms, high, high_ms)
    } else {
      shares_differ_by_at_most(demands, high, high_ms, low, low_ms)
    }
  }
}

// A higher rate gives no hook less, and gives none more than the extra time.
proof fn shares_differ_by_at_most(
  demands: [Demand],
  low: Rate,
  low_ms: Int,
  high: Rate,
  high_ms: Int,
) {
  require low_ms >= 0, low.is_right_for(demands, low_ms)
  require high_ms >= 0, high.is_right_for(demands, high_ms), low.is_at_most(high)
  claim every demand in demands {
    0 <= high.exact_share(demand) - low.exact_share(demand) <= max(high_ms - low_ms, 0)
  }

  spec p = low.scale()
  spec q = high.scale()
  spec gap = max(high_ms - low_ms, 0)
  all_time_is_used(low, demands, low_ms)
  all_time_is_used(high, demands, high_ms)
  if low.parts > 0 {
    prove every demand in demands {
      low.scaled_share(demand) * q <= high.scaled_share(demand) * p
    } by {
      shares_follow_rates(low, high, demand)
    }

    sum_scaled(
      demands,
      q,
      demand => low.scaled_share(demand),
      demand => low.scaled_share(demand) * q,
    )
    prove demands.sum(demand => high.scaled_share(demand) * p)
        - demands.sum(demand => low.scaled_share(demand) * q)
      <= gap * p * q
    growth_is_shared(
      demands,
      demand => low.scaled_share(demand) * q,
      demand => high.scaled_share(demand) * p,
    )
    prove every demand in demands {
      0 <= high.exact_share(demand) - low.exact_share(demand) <= gap
    } by {
      scaled_share_is_exact(low, demand)
      scaled_share_is_exact(high, demand)
      rounding_keeps_order(
        low.scaled_share(demand),
        p,
        low.exact_share(demand),
        high.scaled_share(demand),
        q,
        high.exact_share(demand),
        0,
      )
    }
  }
}

proof fn totals_split(before: [Demand], wave: [Demand], later: [Demand], after: [Demand]) {
  require is_permutation(before, wave + later), is_permutation(after, later)
  claim minimums_of(before) == minimums_of(wave) + minimums_of(after)
  claim before.sum(demand => demand.weight)
    == wave.sum(demand => demand.weight) + after.sum(demand => demand.weight)
}
