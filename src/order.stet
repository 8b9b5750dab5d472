// Which services depend on which. A service that would close a cycle is refused.

// `needs` may name services that aren't registered yet. One that isn't last is ordinary.
pub data Service { name: Text, needs: List<Text>, is_last: Bool = false }

// Why a service can't be registered.
//
// A cycle starts and ends with that service, and each name in it depends on the next.
pub type Refusal = duplicate(Text) | cycle(List<Text>)

Refusal is Shown {
  fn text(self) -> Text {
    match self {
      :duplicate(name) => "{name} is already registered"
      :cycle(names) => "dependency cycle: {names.join(" -> ")}"
    }
  }
}

// Each service comes before all that it depends on. No cycle can be listed in that way.
pub type Order { pub readonly services: List<Service> }
  claim is_ordered(@services)

// Names are distinct, and no service depends on itself or on an earlier one.
pub spec fn is_ordered(services: [Service]) -> Bool {
  every i in 0..services.size {
    not services[i].needs.has(services[i].name) and every j in 0..i {
      services[j].name != services[i].name and not services[i].needs.has(services[j].name)
    }
  }
}

pub spec fn depends_on(services: [Service], dependent: Str, dependency: Str) -> Bool {
  any service in services { service.name == dependent and service.needs.has(dependency) }
}

// `path` leads from `added` back to itself, along dependencies that were really declared.
pub spec fn is_cycle(path: [Text], added: Service, services: [Service]) -> Bool {
  path.size >= 2
    and path[0] == added.name
    and path[path.size - 1] == added.name
    and added.needs.has(path[1])
    and every i in 2..path.size { depends_on(services, path[i - 1], path[i]) }
}

pub fn Order.new() -> Order { Order { services: [] } }

// Other claims are stated in terms of this, so it has its own.
pub fn Order.has(self, name: Str) -> Bool {
  claim result == any service in @services { service.name == name }

  @services.any(service => service.name == name)
}

// Adds a service. It takes a few passes over those that are already there.
pub fn Order.add(edit self, take added: Service) fails Refusal {
  claim if fails { identical(self, old self) }
  claim if succeeds { is_permutation(@services, old @services + [old added]) }
  claim (fails :duplicate(_)) == (old self).has(old added.name)
  claim if fails :cycle(path) { is_cycle(path, old added, @services) }

  if @has(added.name) { fail :duplicate(added.name) }
  needed = all_needs(added, @services)
  if needed.has(added.name) { fail :cycle(trace_cycle(added, @services, needed)) }

  // The new service goes before all that it needs, and after everything else.
  (earlier, later) = separate(replace(edit @services, []), needed)
  @services = earlier + [added] + later
}

// `name` is a direct dependency of `added`, or of one of the `services` that are `needed`.
spec fn is_needed(name: Str, added: Service, services: [Service], needed: Set<Text>) -> Bool {
  added.needs.has(name)
    or any service in services { needed.has(service.name) and service.needs.has(name) }
}

// The names that `added` depends on, directly or not. One pass is enough, because a service comes
// before its dependencies.
fn all_needs(added: Service, services: [Service]) -> Set<Text> {
  proved require is_ordered(services)
  claim every name: Text { result.has(name) == is_needed(name, added, services, result) }

  var needed = Set.of(added.needs)
  for at, service in services {
    invariant every name: Text {
      needed.has(name) == is_needed(name, added, services[..at], needed)
    }

    if needed.has(service.name) { needed.extend(service.needs) }
  }

  needed
}

// Follows the needed services back from `added` to `added`, which is among them.
fn trace_cycle(added: Service, services: [Service], needed: Set<Text>) -> List<Text> {
  proved require is_ordered(services), needed.has(added.name)
  proved require every name in needed { is_needed(name, added, services, needed) }
  claim is_cycle(result, added, services)

  var path: List<Text> = [added.name]
  for at, service in reverse services {
    invariant path.size >= 1 and path[path.size - 1] == added.name

    // The next step back is always among the services that are still to be visited.
    invariant is_needed(path[0], added, services[..at], needed)

    if needed.has(service.name) and service.needs.has(path[0]) { path.insert(0, service.name) }
  }

  [added.name] + path
}

// Returns the services that aren't `needed`, and then those that are, each still in order.
fn separate(take services: List<Service>, needed: Set<Text>) -> (List<Service>, List<Service>) {
  proved require is_ordered(services)
  claim is_permutation(result.0 + result.1, old services)
  claim is_ordered(result.0), is_ordered(result.1)
  claim every service in result.0 { (old services).has(service) and not needed.has(service.name) }
  claim every service in result.1 { (old services).has(service) and needed.has(service.name) }

  var others = List<Service>(), matching = List<Service>()
  for at, service in take services {
    invariant is_permutation(others + matching, (old services)[..at])

    if needed.has(service.name) { matching.push(service) } else { others.push(service) }
  }

  (others, matching)
}

// The names that some service depends on, but that aren't registered. Each is listed once.
pub fn Order.unknown_needs(self) -> List<Text> {
  claim every name: Text {
    result.has(name) == (not @has(name) and @services.any(service => service.needs.has(name)))
  }

  claim every i in 0..result.size, j in 0..i { result[i] != result[j] }

  known = Set.of(@services.map(service => service.name))
  Set.of(@services.flat_map(service => service.needs)).keys().filter(name => not known.has(name))
}
