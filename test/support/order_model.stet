// The order in which services drain, worked out slowly and with none of the package's code.

// With few names, generated services often depend on each other.
pub type Name = a | b | c | d | e | f
pub data Declared { name: Name, needs: List<Name>, is_last: Bool = false } where needs.size <= 3

pub fn Declared.need_names(self) -> List<Text> { @needs.map(need => Text(need.name)) }

// Whether a chain of dependencies leads from `from` to `to`. An empty one counts.
pub fn leads_to(services: [Declared], from: Declared, to: Declared) -> Bool {
  var reached: List<Declared> = [from]
  for _ in services {
    reached =
      services.filter(next => next == from or reached.any(each => each.needs.has(next.name)))
  }

  reached.has(to)
}

// Whether `service` is last, and doesn't need `other`, which is ordinary.
pub fn outlasts(services: [Declared], service: Declared, other: Declared) -> Bool {
  service.is_last and not other.is_last and not leads_to(services, service, other)
}

// README.md's rule. A last service goes by how many ordinary ones it needs, most first, and an
// ordinary one comes just after all the last ones that need it.
fn model_stage(services: [Declared], service: Declared) -> (Int, Bool) {
  holders = services.filter(other => other.is_last and leads_to(services, other, service))
  counts = (if service.is_last { [service].list() } else { holders }).map(last => {
    services.count(other => not other.is_last and leads_to(services, last, other))
  })

  (-(counts.min() else services.size + 1), not service.is_last)
}

// Peels off the services that have nothing left to wait for, and gets stuck at a cycle.
fn peel(services: [Declared], is_after: fn(Declared, Declared) -> Bool) -> List<List<Text>>? {
  var left = copy services, waves = List<List<Text>>()
  while not left.is_empty() {
    ready = left.filter(service => {
      not left.any(other => other.needs.has(service.name) or is_after(service, other))
    })

    if ready.is_empty() { return none }
    waves.push(ready.map(service => Text(service.name.name)).sorted())
    left.retain(service => not ready.has(service))
  }

  waves
}

// Each wave's names, sorted. It's none if there's a cycle.
pub fn model_waves(services: [Declared]) -> List<List<Text>>? {
  peel(services, (service, other) => model_stage(services, other) < model_stage(services, service))
}

// From rule 10 in NOTES.md, and not from the stages. It's none if there's no such order.
pub fn ideal_waves(services: [Declared]) -> List<List<Text>>? {
  peel(services, (service, other) => outlasts(services, service, other))
}
