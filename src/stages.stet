// The stages in which services drain, which put the last ones after the ordinary ones.
//
// README.md's rule, under "Going last", counts the ordinary services that a last one needs. The
// code counts the rest of them, which it "outlasts", so that a higher count is a later stage. The
// two agree, as `most_needs_go_first` proves.

import ./order { Order, Service, depends_on, is_ordered }

part stage_theorems, proofs/stages

// The service at `from` is the one at `to`, or depends on it, directly or not.
spec fn reaches(services: [Service], from: Int, to: Int) -> Bool {
  require 0 <= from < services.size, 0 <= to < services.size
  decreases to
  claim if result { from <= to }

  from == to or any i in from..to {
    services[i].needs.has(services[to].name) and reaches(services, from, i)
  }
}

// The service at `last` is last, and has no reason to go before the ordinary one at `ordinary`.
spec fn outlasts(services: [Service], last: Int, ordinary: Int) -> Bool {
  require 0 <= last < services.size, 0 <= ordinary < services.size

  services[last].is_last
    and not services[ordinary].is_last
    and not reaches(services, last, ordinary)
}

// How many of the services before `end` it outlasts.
spec fn outlasted(services: [Service], last: Int, end: Int) -> Int {
  require 0 <= last < services.size, 0 <= end <= services.size
  decreases end
  claim 0 <= result <= end

  if end == 0 { return 0 }
  outlasted(services, last, end - 1) + Int(outlasts(services, last, end - 1))
}

// Services drain in stages, of which many are empty. The more ordinary services a last one
// outlasts, the later its stage. Those are odd, to leave room for the ordinary services in between.
spec fn last_stage(services: [Service], at: Int) -> Int {
  require 0 <= at < services.size

  2 * outlasted(services, at, services.size) + 1
}

// The stage just after those of the last services before `end` that need this ordinary one.
spec fn ordinary_stage(services: [Service], at: Int, end: Int) -> Int {
  require 0 <= at < services.size, 0 <= end <= services.size
  decreases end
  claim result >= 0
  claim every i in 0..end {
    if services[i].is_last and reaches(services, i, at) { result > last_stage(services, i) }
  }

  claim result == 0 or any i in 0..end {
    services[i].is_last and reaches(services, i, at) and result == last_stage(services, i) + 1
  }

  if end == 0 { return 0 }
  stage = ordinary_stage(services, at, end - 1)
  is_needed = services[end - 1].is_last and reaches(services, end - 1, at)
  if is_needed { max(stage, last_stage(services, end - 1) + 1) } else { stage }
}

pub spec fn stage_of(services: [Service], at: Int) -> Int {
  require 0 <= at < services.size

  if services[at].is_last {
    last_stage(services, at)
  } else {
    ordinary_stage(services, at, services.size)
  }
}

// The stage of each service. It takes a few passes over them for each one that's last.
pub fn assign_stages(order: Order) -> List<Int> {
  claim result.size == order.services.size
  claim every at, stage in result { stage == stage_of(order.services, at) and stage >= 0 }

  var stages = List.filled(order.services.size, 0)
  if not order.services.any(service => service.is_last) { return stages }

  needs = need_positions(order)
  for at, service in order.services {
    invariant every i, stage in stages { stage == stage_so_far(order.services, i, at) }

    if not service.is_last { continue }
    reached = reached_from(at, needs, proof_only(order.services))
    var count = 0
    for i, other in order.services {
      invariant count == outlasted(order.services, at, i)

      if not other.is_last and not reached[i] { count += 1 }
    }

    stage = stage_for_outlasting(count)
    stages[at] = stage

    // The ordinary services that it needs come no sooner than the next stage.
    for i, other in order.services {
      if not other.is_last and reached[i] { stages[i] = max(stages[i], stage + 1) }
    }
  }

  stages
}

// The stage of a last service that outlasts `count` ordinary ones. Stage 0 is for the ordinary
// services that no last one needs. Each count then has two, for the last services and their needs.
fn stage_for_outlasting(count: Int) -> Int { 1 + 2 * count }

// `needs` has the positions of each service's registered dependencies.
spec fn are_need_positions(needs: [List<Int>], services: [Service]) -> Bool {
  needs.size == services.size and every i in 0..services.size {
    every j in needs[i] { i < j < services.size }
      and every j in 0..services.size { needs[i].has(j) == services[i].needs.has(services[j].name) }
  }
}

fn need_positions(order: Order) -> List<List<Int>> {
  claim are_need_positions(result, order.services)

  var positions = Map<Text, Int>()
  for at, service in order.services {
    invariant every name, i in positions { 0 <= i < at and order.services[i].name == name }
    invariant every i in 0..at { positions.get(order.services[i].name) == i }

    positions[service.name] = at
  }

  order.services.map(service => service.needs.filter_map(need => positions.get(need)))
}

// Whether the service at `from` reaches each one. A pass is enough, because a service comes
// before its dependencies.
fn reached_from(from: Int, needs: [List<Int>], services: ProofOnly<[Service]>) -> List<Bool> {
  proved require are_need_positions(needs, services), 0 <= from < services.size
  claim result.size == services.size
  claim every to, is_reached in result { is_reached == reaches(services, from, to) }

  var reached = List.filled(needs.size, false)
  reached[from] = true
  for at in from..needs.size {
    invariant every to, is_reached in reached {
      is_reached
        == (to == from or any i in from..at { needs[i].has(to) and reaches(services, from, i) })
    }

    if reached[at] {
      spec before = reached
      for done, need in needs[at] {
        invariant every to, is_reached in reached {
          is_reached == (before[to] or needs[at][..done].has(to))
        }

        reached[need] = true
      }
    }
  }

  reached
}

// The service at `earlier` has to be over before the one at `later` starts.
pub spec fn holds_back(services: [Service], earlier: Int, later: Int) -> Bool {
  require 0 <= later < services.size, 0 <= earlier < services.size

  services[earlier].needs.has(services[later].name)
    or stage_of(services, earlier) < stage_of(services, later)
}

// The same, by name. As in `depends_on`, the one that drains first is named first.
pub spec fn precedes(services: [Service], earlier: Str, later: Str) -> Bool {
  opaque
  any i in 0..services.size, j in 0..services.size {
    services[i].name == earlier and services[j].name == later and holds_back(services, i, j)
  }
}
