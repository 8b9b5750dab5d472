// The steps in the proofs about stages.

part of stages

// No service is in an earlier stage than one that depends on it.
pub proof fn stages_never_fall(services: [Service]) {
  require is_ordered(services)
  claim every i in 0..services.size, j in 0..services.size {
    if services[i].needs.has(services[j].name) {
      i < j and stage_of(services, i) <= stage_of(services, j)
    }
  }

  prove every i in 0..services.size, j in 0..services.size {
    if services[i].needs.has(services[j].name) { stage_of(services, i) <= stage_of(services, j) }
  } by {
    reached_is_no_earlier(services, i, j)
  }
}

// The stage of service `i`, when `assign_stages` has dealt with the last services before `end`.
spec fn stage_so_far(services: [Service], i: Int, end: Int) -> Int {
  require 0 <= i < services.size, 0 <= end <= services.size

  if not services[i].is_last { return ordinary_stage(services, i, end) }
  if i < end { last_stage(services, i) } else { 0 }
}

// For any last service, the two counts add up to the number of ordinary services.
proof fn each_is_needed_or_outlasted(services: [Service], a: Int, b: Int, end: Int) {
  require 0 <= a < services.size, 0 <= b < services.size, 0 <= end <= services.size
  require services[a].is_last, services[b].is_last
  decreases end
  claim ordinary_needs(services, a, end) + outlasted(services, a, end)
    == ordinary_needs(services, b, end) + outlasted(services, b, end)

  if end > 0 { each_is_needed_or_outlasted(services, a, b, end - 1) }
}

// If `later` outlasts all that `earlier` does, it outlasts as many, and more if there's another.
proof fn outlasted_grows(services: [Service], earlier: Int, later: Int, end: Int) {
  require 0 <= earlier < services.size, 0 <= later < services.size, 0 <= end <= services.size
  decreases end

  spec is_within = every i in 0..end {
    if outlasts(services, earlier, i) { outlasts(services, later, i) }
  }

  spec has_another = any i in 0..end {
    outlasts(services, later, i) and not outlasts(services, earlier, i)
  }

  claim if is_within {
    outlasted(services, earlier, end) + Int(has_another) <= outlasted(services, later, end)
  }

  if end > 0 { outlasted_grows(services, earlier, later, end - 1) }
}

// An ordinary service goes before a last one that outlasts it, if each last one that needs it
// outlasts nothing else that this one doesn't.
proof fn ordinary_is_earlier(services: [Service], last: Int, ordinary: Int) {
  require 0 <= last < services.size, 0 <= ordinary < services.size
  require outlasts(services, last, ordinary)
  require every holder in 0..services.size, i in 0..services.size {
    if reaches(services, holder, ordinary) and outlasts(services, holder, i) {
      outlasts(services, last, i)
    }
  }

  claim stage_of(services, ordinary) < stage_of(services, last)

  // This is why counting is enough: `last` outlasts `ordinary` as well, so its count is higher.
  prove every holder in 0..services.size {
    if services[holder].is_last and reaches(services, holder, ordinary) {
      last_stage(services, holder) + 1 < last_stage(services, last)
    }
  } by {
    outlasted_grows(services, holder, last, services.size)
  }
}

proof fn reached_is_no_earlier(services: [Service], from: Int, to: Int) {
  require 0 <= from < services.size, 0 <= to < services.size, reaches(services, from, to)
  claim stage_of(services, from) <= stage_of(services, to)

  prove every a in 0..services.size, b in 0..services.size, c in 0..services.size {
    if reaches(services, a, b) and reaches(services, b, c) { reaches(services, a, c) }
  }
}

proof fn reaches_only_last(services: [Service], from: Int, to: Int) {
  require 0 <= from < services.size, 0 <= to < services.size, services[from].is_last
  require last_needs_only_last(services) or services[from].needs.is_empty()
  decreases to
  claim if reaches(services, from, to) {
    to == from or (services[to].is_last and last_needs_only_last(services))
  }

  prove every i in from..to {
    if reaches(services, from, i) {
      i == from or (services[i].is_last and last_needs_only_last(services))
    }
  } by {
    reaches_only_last(services, from, i)
  }
}

proof fn needing_no_ordinary_follows_all(services: [Service], last: Int, ordinary: Int) {
  require 0 <= last < services.size, 0 <= ordinary < services.size
  require services[last].is_last, not services[ordinary].is_last
  require last_needs_only_last(services) or services[last].needs.is_empty()
  claim stage_of(services, ordinary) < stage_of(services, last)

  prove every i in 0..services.size { services[i].is_last or outlasts(services, last, i) } by {
    reaches_only_last(services, last, i)
  }
}

proof fn reach_keeps_ranks(services: [Service], ranks: [Int], from: Int, to: Int) {
  require is_ideal(services, ranks), 0 <= from < services.size, 0 <= to < services.size
  decreases to
  claim if reaches(services, from, to) { from == to or ranks[from] < ranks[to] }

  prove every i in from..to {
    if reaches(services, from, i) { ranks[from] <= ranks[i] }
  } by {
    reach_keeps_ranks(services, ranks, from, i)
  }
}

// If there's an ideal order, each last service's stage follows those of all that it outlasts.
proof fn outlasted_is_earlier(services: [Service], ranks: [Int], last: Int, ordinary: Int) {
  require is_ideal(services, ranks), 0 <= last < services.size, 0 <= ordinary < services.size
  require outlasts(services, last, ordinary)
  claim stage_of(services, ordinary) < stage_of(services, last)

  prove every a in 0..services.size, b in 0..services.size {
    if reaches(services, a, b) { ranks[a] <= ranks[b] }
  }

  // In an ideal order, a last service that needs `ordinary` goes before this one, so this one
  // outlasts all that it does.
  ordinary_is_earlier(services, last, ordinary)
}

proof fn stages_keep_ranks(services: [Service], ranks: [Int], i: Int, j: Int) {
  require is_ideal(services, ranks), 0 <= i < services.size, 0 <= j < services.size
  require stage_of(services, i) < stage_of(services, j)
  claim ranks[i] < ranks[j]

  if services[i].is_last and not services[j].is_last {
    if outlasts(services, i, j) { outlasted_is_earlier(services, ranks, i, j) }
    reach_keeps_ranks(services, ranks, i, j)
  } else if not services[j].is_last {
    // The last service that holds `j` back comes between them.
    prove every holder in 0..services.size {
      if services[holder].is_last
          and reaches(services, holder, j)
          and stage_of(services, i) < last_stage(services, holder) {
        ranks[i] < ranks[j]
      }
    }
  }
}
