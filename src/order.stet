// Which services depend on which, and so the order in which they can drain.

part proofs/order

// `needs` may name services that aren't registered yet. One that isn't last is ordinary.
pub data Service { name: Text, needs: List<Text>, is_last: Bool = false }

// Why a service can't be registered.
//
// A cycle starts and ends with that service, and each name in it depends on the next.
pub type Refusal = duplicate(Text) | cycle(List<Text>)

Refusal is Shown {
  fn text(self) -> Text {
    match self {
      :duplicate(name) => "{name} is already registered"
      :cycle(names) => "dependency cycle: {names.join(" -> ")}"
    }
  }
}

// Each service comes before all that it depends on. No cycle can be listed in that way.
pub type Order { pub readonly services: List<Service> }
  claim is_ordered(@services)

// Names are distinct, and no service depends on itself or on an earlier one.
spec fn is_ordered(services: [Service]) -> Bool {
  every i in 0..services.size {
    not services[i].needs.has(services[i].name) and every j in 0..i {
      services[j].name != services[i].name and not services[i].needs.has(services[j].name)
    }
  }
}

pub spec fn depends_on(services: [Service], dependent: Str, dependency: Str) -> Bool {
  any service in services { service.name == dependent and service.needs.has(dependency) }
}

// `path` leads from `added` back to itself, along dependencies that were really declared.
pub spec fn is_cycle(path: [Text], added: Service, services: [Service]) -> Bool {
  path.size >= 2
    and path[0] == added.name
    and path[path.size - 1] == added.name
    and added.needs.has(path[1])
    and every i in 2..path.size { depends_on(services, path[i - 1], path[i]) }
}

pub fn Order.new() -> Order { Order { services: [] } }

// Other claims are stated in terms of this, so it has its own.
pub fn Order.has(self, name: Str) -> Bool {
  claim result == any service in @services { service.name == name }

  @services.any(service => service.name == name)
}

// Adds a service. It takes a few passes over those that are already there.
pub fn Order.add(edit self, take added: Service) fails Refusal {
  claim if fails { identical(self, old self) }
  claim if succeeds { is_permutation(@services, old @services + [old added]) }
  claim (fails :duplicate(_)) == (old self).has(old added.name)
  claim if fails :cycle(path) { is_cycle(path, old added, @services) }

  if @has(added.name) { fail :duplicate(added.name) }
  needed = all_needs(added, @services)
  if needed.has(added.name) { fail :cycle(trace_cycle(added, @services, needed)) }

  // The new service goes before all that it needs, and after everything else.
  (earlier, later) = separate(replace(edit @services, []), needed)
  @services = earlier + [added] + later
}

// `name` is a direct dependency of `added`, or of one of the `services` that are `needed`.
spec fn is_needed(name: Str, added: Service, services: [Service], needed: Set<Text>) -> Bool {
  added.needs.has(name)
    or any service in services { needed.has(service.name) and service.needs.has(name) }
}

// The names that `added` depends on, directly or not. One pass is enough, because a service comes
// before its dependencies.
fn all_needs(added: Service, services: [Service]) -> Set<Text> {
  proved require is_ordered(services)
  claim every name: Text { result.has(name) == is_needed(name, added, services, result) }

  var needed = Set.of(added.needs)
  for at, service in services {
    invariant every name: Text {
      needed.has(name) == is_needed(name, added, services[..at], needed)
    }

    if needed.has(service.name) { needed.extend(service.needs) }
  }

  needed
}

// Follows the needed services back from `added` to `added`, which is among them.
fn trace_cycle(added: Service, services: [Service], needed: Set<Text>) -> List<Text> {
  proved require is_ordered(services), needed.has(added.name)
  proved require every name in needed { is_needed(name, added, services, needed) }
  claim is_cycle(result, added, services)

  var path: List<Text> = [added.name]
  for at, service in reverse services {
    invariant path.size >= 1 and path[path.size - 1] == added.name

    // The next step back is always among the services that are still to be visited.
    invariant is_needed(path[0], added, services[..at], needed)

    if needed.has(service.name) and service.needs.has(path[0]) { path.insert(0, service.name) }
  }

  [added.name] + path
}

// Returns the services that aren't `needed`, and then those that are, each still in order.
fn separate(take services: List<Service>, needed: Set<Text>) -> (List<Service>, List<Service>) {
  proved require is_ordered(services)
  claim is_permutation(result.0 + result.1, old services)
  claim is_ordered(result.0), is_ordered(result.1)
  claim every service in result.0 { (old services).has(service) and not needed.has(service.name) }
  claim every service in result.1 { (old services).has(service) and needed.has(service.name) }

  var others = List<Service>(), matching = List<Service>()
  for at, service in take services {
    invariant is_permutation(others + matching, (old services)[..at])

    if needed.has(service.name) { matching.push(service) } else { others.push(service) }
  }

  (others, matching)
}

// The service at `from` is the one at `to`, or depends on it, directly or not.
spec fn reaches(services: [Service], from: Int, to: Int) -> Bool {
  require 0 <= from < services.size, 0 <= to < services.size
  decreases to
  claim if result { from <= to }

  from == to or any i in from..to {
    services[i].needs.has(services[to].name) and reaches(services, from, i)
  }
}

// The service at `last` is last, and has no reason to go before the ordinary one at `ordinary`.
spec fn outlasts(services: [Service], last: Int, ordinary: Int) -> Bool {
  require 0 <= last < services.size, 0 <= ordinary < services.size

  services[last].is_last
    and not services[ordinary].is_last
    and not reaches(services, last, ordinary)
}

// How many of the services before `end` it outlasts.
spec fn outlasted(services: [Service], last: Int, end: Int) -> Int {
  require 0 <= last < services.size, 0 <= end <= services.size
  decreases end
  claim 0 <= result <= end

  if end == 0 { return 0 }
  outlasted(services, last, end - 1) + Int(outlasts(services, last, end - 1))
}

// Services drain in stages, of which many are empty. The more ordinary services a last one
// outlasts, the later its stage. Those are odd, to leave room for the ordinary services in between.
spec fn last_stage(services: [Service], at: Int) -> Int {
  require 0 <= at < services.size

  2 * outlasted(services, at, services.size) + 1
}

// The stage just after those of the last services before `end` that need this ordinary one.
spec fn ordinary_stage(services: [Service], at: Int, end: Int) -> Int {
  require 0 <= at < services.size, 0 <= end <= services.size
  decreases end
  claim result >= 0
  claim every i in 0..end {
    if services[i].is_last and reaches(services, i, at) { result > last_stage(services, i) }
  }

  claim result == 0 or any i in 0..end {
    services[i].is_last and reaches(services, i, at) and result == last_stage(services, i) + 1
  }

  if end == 0 { return 0 }
  stage = ordinary_stage(services, at, end - 1)
  is_needed = services[end - 1].is_last and reaches(services, end - 1, at)
  if is_needed { max(stage, last_stage(services, end - 1) + 1) } else { stage }
}

spec fn stage_of(services: [Service], at: Int) -> Int {
  require 0 <= at < services.size

  if services[at].is_last {
    last_stage(services, at)
  } else {
    ordinary_stage(services, at, services.size)
  }
}

// The stage of each service. It takes a few passes over them for each one that's last.
fn Order.stages(self) -> List<Int> {
  claim result.size == @services.size
  claim every at, stage in result { stage == stage_of(@services, at) and stage >= 0 }

  var stages = List.filled(@services.size, 0)
  if not @services.any(service => service.is_last) { return stages }

  needs = @need_positions()
  for at, service in @services {
    invariant every i, stage in stages { stage == stage_so_far(@services, i, at) }

    if not service.is_last { continue }
    reached = reached_from(at, needs, proof_only(@services))
    var count = 0
    for i, other in @services {
      invariant count == outlasted(@services, at, i)

      if not other.is_last and not reached[i] { count += 1 }
    }

    stage = stage_for_outlasting(count)
    stages[at] = stage

    // The ordinary services that it needs come no sooner than the next stage.
    for i, other in @services {
      if not other.is_last and reached[i] { stages[i] = max(stages[i], stage + 1) }
    }
  }

  stages
}

// The stage of a last service that outlasts `count` ordinary ones. Stage 0 is for the ordinary
// services that no last one needs. Each count then has two, for the last services and their needs.
fn stage_for_outlasting(count: Int) -> Int { 1 + 2 * count }

// `needs` has the positions of each service's registered dependencies.
spec fn are_need_positions(needs: [List<Int>], services: [Service]) -> Bool {
  needs.size == services.size and every i in 0..services.size {
    every j in needs[i] { i < j < services.size }
      and every j in 0..services.size { needs[i].has(j) == services[i].needs.has(services[j].name) }
  }
}

fn Order.need_positions(self) -> List<List<Int>> {
  claim are_need_positions(result, @services)

  var positions = Map<Text, Int>()
  for at, service in @services {
    invariant every name, i in positions { 0 <= i < at and @services[i].name == name }
    invariant every i in 0..at { positions.get(@services[i].name) == i }

    positions[service.name] = at
  }

  @services.map(service => service.needs.filter_map(need => positions.get(need)))
}

// Whether the service at `from` reaches each one. A pass is enough, as in `all_needs`.
fn reached_from(from: Int, needs: [List<Int>], services: ProofOnly<[Service]>) -> List<Bool> {
  proved require are_need_positions(needs, services), 0 <= from < services.size
  claim result.size == services.size
  claim every to, is_reached in result { is_reached == reaches(services, from, to) }

  var reached = List.filled(needs.size, false)
  reached[from] = true
  for at in from..needs.size {
    invariant every to, is_reached in reached {
      is_reached
        == (to == from or any i in from..at { needs[i].has(to) and reaches(services, from, i) })
    }

    if reached[at] {
      spec before = reached
      for done, need in needs[at] {
        invariant every to, is_reached in reached {
          is_reached == (before[to] or needs[at][..done].has(to))
        }

        reached[need] = true
      }
    }
  }

  reached
}

// The service at `earlier` has to be over before the one at `later` starts.
spec fn holds_back(services: [Service], earlier: Int, later: Int) -> Bool {
  require 0 <= later < services.size, 0 <= earlier < services.size

  services[earlier].needs.has(services[later].name)
    or stage_of(services, earlier) < stage_of(services, later)
}

// The same, by name. As in `depends_on`, the one that drains first is named first.
pub spec fn precedes(services: [Service], earlier: Str, later: Str) -> Bool {
  opaque
  any i in 0..services.size, j in 0..services.size {
    services[i].name == earlier and services[j].name == later and holds_back(services, i, j)
  }
}

spec fn last_needs_only_last(services: [Service]) -> Bool {
  every dependent in services, dependency in services {
    if dependent.is_last and dependent.needs.has(dependency.name) { dependency.is_last }
  }
}

// What the mark promises, said without the stages.
pub proof fn last_follows_ordinary(services: [Service]) {
  require is_ordered(services)

  claim every marked in services, ordinary in services {
    if marked.is_last
        and not ordinary.is_last
        and (last_needs_only_last(services) or marked.needs.is_empty()) {
      precedes(services, ordinary.name, marked.name)
    }
  }

  prove every i in 0..services.size, j in 0..services.size {
    if services[j].is_last
        and not services[i].is_last
        and (last_needs_only_last(services) or services[j].needs.is_empty()) {
      stage_of(services, i) < stage_of(services, j)
    }
  } by {
    needing_no_ordinary_follows_all(services, j, i)
  }
}

// Draining the services in the order of their `ranks` would keep every dependency, and let each
// last one follow all the ordinary ones that it doesn't depend on.
spec fn is_ideal(services: [Service], ranks: [Int]) -> Bool {
  ranks.size == services.size and every i in 0..services.size, j in 0..services.size {
    if services[i].needs.has(services[j].name) or outlasts(services, j, i) { ranks[i] < ranks[j] }
  }
}

// If there's any such order, the waves are one. And a service only follows those that it does in
// every such order, so it's in the earliest wave that it can be.
pub proof fn ideal_order_is_used(services: [Service], ranks: [Int]) {
  require is_ordered(services), is_ideal(services, ranks)

  claim every i in 0..services.size, j in 0..services.size {
    if outlasts(services, j, i) { precedes(services, services[i].name, services[j].name) }
  }

  claim every i in 0..services.size, j in 0..services.size {
    if precedes(services, services[i].name, services[j].name) { ranks[i] < ranks[j] }
  }

  prove every i in 0..services.size, j in 0..services.size {
    if outlasts(services, j, i) { stage_of(services, i) < stage_of(services, j) }
  } by {
    outlasted_is_earlier(services, ranks, j, i)
  }

  prove every i in 0..services.size, j in 0..services.size {
    if stage_of(services, i) < stage_of(services, j) { ranks[i] < ranks[j] }
  } by {
    stages_keep_ranks(services, ranks, i, j)
  }
}

// With no marks, only dependencies hold a service back.
pub proof fn unmarked_follow_only_dependents(services: [Service], later: Str, earlier: Str) {
  require is_ordered(services), every service in services { not service.is_last }
  claim if precedes(services, earlier, later) { depends_on(services, earlier, later) }
}

// Groups the names into waves. Each is in the first wave that follows all of its dependents', and
// all of the earlier stages'.
pub fn Order.waves(self) -> List<List<Text>> {
  // Every service is in a wave.
  claim every service in @services {
    any wave in result { wave.has(service.name) }
  }

  claim result.sum(wave => wave.size) == @services.size

  // A wave has only registered names, and no name has two places.
  claim every wave in result, name in wave { @has(name) }
  claim is_each_once(result)

  // No wave is empty, and no service could have been in an earlier one.
  claim every wave in result { not wave.is_empty() }
  claim every number in 1..result.size, name in result[number] {
    any earlier in result[number - 1] { precedes(@services, earlier, name) }
  }

  claim every first in 0..result.size, second in 0..result.size {
    every dependent in result[first], dependency in result[second] {
      if depends_on(@services, dependent, dependency) { first < second }
    }
  }

  claim every first in 0..result.size, second in 0..result.size {
    every earlier in result[first], name in result[second] {
      if precedes(@services, earlier, name) { first < second }
    }
  }

  numbers = @wave_numbers()
  var waves = List<List<Text>>()
  for at, service in @services {
    invariant every number, wave in waves {
      every name in wave {
        any i in 0..at { @services[i].name == name and numbers[i] == number }
      }
    }

    invariant every i in 0..at {
      numbers[i] < waves.size and waves[numbers[i]].has(@services[i].name)
    }

    invariant is_each_once(waves)
    invariant waves.size == 0 or any i in 0..at { numbers[i] == waves.size - 1 }

    waves.grow_to(numbers[at] + 1, [])
    waves[numbers[at]].push(service.name)
  }

  waves
}

spec fn is_each_once(waves: [List<Text>]) -> Bool {
  every first in 0..waves.size, i in 0..waves[first].size {
    every second in 0..waves.size, j in 0..waves[second].size {
      if waves[first][i] == waves[second][j] { first == second and i == j }
    }
  }
}

// The wave of each service, counting from 0.
fn Order.wave_numbers(self) -> List<Int> {
  claim result.size == @services.size
  claim every number in result { number >= 0 }
  claim every j in 0..result.size, number in 0..result[j] { result.has(number) }
  claim every i in 0..result.size, j in 0..result.size {
    if holds_back(@services, i, j) { result[i] < result[j] }
  }

  claim every j, number in result {
    number == 0
      or any i in 0..result.size { result[i] == number - 1 and holds_back(@services, i, j) }
  }

  stages = @stages()
  proof stages_never_fall(@services)
  var numbers = List.filled(@services.size, 0), wave_count = 0
  var earliest = Map<Text, Int>()  // One more than the last wave that has a dependent of this name.
  var current = 0
  loop {
    invariant numbers.size == @services.size and wave_count >= 0
    invariant fills_waves(stages, current, 0, numbers, wave_count)
    invariant is_earliest(@services, stages, current, 0, numbers, earliest)
    invariant is_in_order(@services, stages, current, 0, numbers)

    first_wave = wave_count
    for at, service in @services {
      invariant numbers.size == @services.size and 0 <= first_wave <= wave_count
      invariant fills_waves(stages, current, at, numbers, wave_count)
      invariant is_earliest(@services, stages, current, at, numbers, earliest)
      invariant is_in_order(@services, stages, current, at, numbers)
      invariant every i in 0..numbers.size {
        if stages[i] < current { numbers[i] < first_wave }
      }

      invariant first_wave == 0
        or any i in 0..numbers.size { stages[i] < current and numbers[i] == first_wave - 1 }

      if stages[at] != current { continue }
      number = max(earliest.get(service.name) else 0, first_wave)
      numbers[at] = number
      wave_count = max(wave_count, number + 1)
      put_off(edit earliest, service.needs, number + 1)
    }

    current = next_stage(stages, current) else return numbers
  }
}

// The first stage after `current` that isn't empty.
fn next_stage(stages: [Int], current: Int) -> Int? {
  claim if result is some(next) { next > current }
  claim every stage in stages { stage <= current or (result is some(next) and next <= stage) }

  stages.filter(stage => stage > current).min()
}

// Keeps each of `names` out of the waves before `number`.
fn put_off(edit earliest: Map<Text, Int>, names: [Text], number: Int) {
  claim every name: Text {
    earliest.get(name)
      == if names.has(name) {
        max((old earliest).get(name) else 0, number)
      } else {
        (old earliest).get(name)
      }
  }

  for name in names { earliest[name] = max(earliest.get(name) else 0, number) }
}

// The names that some service depends on, but that aren't registered. Each is listed once.
pub fn Order.unknown_needs(self) -> List<Text> {
  claim every name: Text {
    result.has(name) == (not @has(name) and @services.any(service => service.needs.has(name)))
  }

  claim every i in 0..result.size, j in 0..i { result[i] != result[j] }

  known = Set.of(@services.map(service => service.name))
  Set.of(@services.flat_map(service => service.needs)).keys().filter(name => not known.has(name))
}
