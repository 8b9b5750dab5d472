// What the stages achieve, in README.md's words.

part of stages

// How many of the ordinary services before `end` the one at `last` needs, directly or not.
spec fn ordinary_needs(services: [Service], last: Int, end: Int) -> Int {
  require 0 <= last < services.size, 0 <= end <= services.size
  decreases end

  if end == 0 { return 0 }
  is_needed = not services[end - 1].is_last and reaches(services, last, end - 1)
  ordinary_needs(services, last, end - 1) + Int(is_needed)
}

// Last services go by how many ordinary ones they need, with the most first. Those that need the
// same number share a stage.
pub proof fn most_needs_go_first(services: [Service], a: Int, b: Int) {
  require 0 <= a < services.size, 0 <= b < services.size
  require services[a].is_last, services[b].is_last
  claim (stage_of(services, a) < stage_of(services, b))
    == (ordinary_needs(services, a, services.size) > ordinary_needs(services, b, services.size))

  each_is_needed_or_outlasted(services, a, b, services.size)
}

spec fn last_needs_only_last(services: [Service]) -> Bool {
  every dependent in services, dependency in services {
    if dependent.is_last and dependent.needs.has(dependency.name) { dependency.is_last }
  }
}

// What the mark promises, said without the stages.
pub proof fn last_follows_ordinary(services: [Service]) {
  require is_ordered(services)

  claim every marked in services, ordinary in services {
    if marked.is_last
        and not ordinary.is_last
        and (last_needs_only_last(services) or marked.needs.is_empty()) {
      precedes(services, ordinary.name, marked.name)
    }
  }

  prove every i in 0..services.size, j in 0..services.size {
    if services[j].is_last
        and not services[i].is_last
        and (last_needs_only_last(services) or services[j].needs.is_empty()) {
      stage_of(services, i) < stage_of(services, j)
    }
  } by {
    needing_no_ordinary_follows_all(services, j, i)
  }
}

// Draining the services in the order of their `ranks` would keep every dependency, and let each
// last one follow all the ordinary ones that it doesn't depend on.
spec fn is_ideal(services: [Service], ranks: [Int]) -> Bool {
  ranks.size == services.size and every i in 0..services.size, j in 0..services.size {
    if services[i].needs.has(services[j].name) or outlasts(services, j, i) { ranks[i] < ranks[j] }
  }
}

// If there's any such order, the waves are one. And a service only follows those that it does in
// every such order, so it's in the earliest wave that it can be.
pub proof fn ideal_order_is_used(services: [Service], ranks: [Int]) {
  require is_ordered(services), is_ideal(services, ranks)

  claim every i in 0..services.size, j in 0..services.size {
    if outlasts(services, j, i) { precedes(services, services[i].name, services[j].name) }
  }

  claim every i in 0..services.size, j in 0..services.size {
    if precedes(services, services[i].name, services[j].name) { ranks[i] < ranks[j] }
  }

  // The first claim holds because the stages already put those services in that order.
  prove every i in 0..services.size, j in 0..services.size {
    if outlasts(services, j, i) { stage_of(services, i) < stage_of(services, j) }
  } by {
    outlasted_is_earlier(services, ranks, j, i)
  }

  prove every i in 0..services.size, j in 0..services.size {
    if stage_of(services, i) < stage_of(services, j) { ranks[i] < ranks[j] }
  } by {
    stages_keep_ranks(services, ranks, i, j)
  }
}

// With no marks, only dependencies hold a service back.
pub proof fn unmarked_follow_only_dependents(services: [Service], later: Str, earlier: Str) {
  require is_ordered(services), every service in services { not service.is_last }
  claim if precedes(services, earlier, later) { depends_on(services, earlier, later) }
}
