fn Order.declare(edit self, name: Str, needs: [Text] = []) { @add(Service { name, needs }) }

fn Order.names(self) -> List<Text> { @services.map(service => service.name) }

test "a service comes before its dependencies, whichever was registered first" {
  var order = Order.new()
  order.declare("jobs", ["database"])
  order.declare("database")
  order.declare("web", ["jobs"])
  expect order.names() == ["web", "jobs", "database"]
}

test "a name can't be registered twice" {
  var order = Order.new()
  order.declare("web")
  expect order.declare("web", ["jobs"]) fails :duplicate("web")
  expect order.services == [Service { name: "web", needs: [] }]
}

test "a service can't depend on itself" {
  var order = Order.new()
  expect order.declare("web", ["jobs", "web"]) fails :cycle(["web", "web"])
}

test "the service that would close a cycle is refused, and can try again" {
  var order = Order.new()
  order.declare("metrics", ["database"])
  order.declare("web", ["cache", "jobs"])
  order.declare("cache")
  order.declare("jobs", ["database"])
  expect order.declare("database", ["web"]) fails :cycle(["database", "web", "jobs", "database"])
  expect order.declare("database") succeeds
}

test "two routes to one dependency aren't a cycle" {
  var order = Order.new()
  order.declare("database")
  order.declare("jobs", ["database"])
  order.declare("cache", ["database", "database"])
  expect order.declare("web", ["jobs", "cache", "database"]) succeeds
}

expect "{Refusal.cycle(["a", "b", "a"])}" == "dependency cycle: a -> b -> a"
expect "{Refusal.duplicate("web")}" == "web is already registered"

test "no services make no waves" { expect Order.new().waves().is_empty() }

test "a service waits for its longest chain of dependents, and no longer" {
  var order = Order.new()
  order.declare("database")
  order.declare("cache")
  order.declare("jobs", ["database"])
  order.declare("web", ["database", "jobs", "cache"])
  order.declare("metrics")
  waves = order.waves().map(wave => wave.sorted())
  expect waves == [["metrics", "web"], ["cache", "jobs"], ["database"]]
}

test "a dependency that isn't registered holds nothing up" {
  var order = Order.new()
  order.declare("web", ["databse", "jobs"])
  order.declare("jobs", ["databse"])
  expect order.waves() == [["web"], ["jobs"]]
  expect order.unknown_needs() == ["databse"]
}

// With few names, generated services often depend on each other.
type Name = a | b | c | d | e | f
data Declared { name: Name, needs: List<Name> } where needs.size <= 3

// The model. It peels off the services that nothing left depends on, and gets stuck at a cycle.
fn model_waves(services: [Declared]) -> List<List<Text>>? {
  var left = copy services, waves = List<List<Text>>()
  while not left.is_empty() {
    ready = left.filter(service => not left.any(other => other.needs.has(service.name)))
    if ready.is_empty() { return none }
    waves.push(ready.map(service => Text(service.name.name)).sorted())
    left.retain(service => not ready.has(service))
  }

  waves
}

test "refusals and waves agree with a plain model" (attempts: List<Declared>) {
  var order = Order.new(), accepted = List<Declared>()
  for attempt in attempts {
    name = attempt.name.name
    needs = attempt.needs.map(need => Text(need.name))
    if accepted.any(service => service.name == attempt.name) {
      expect order.declare(name, needs) fails :duplicate(_)
    } else if model_waves(accepted + [attempt]) is none {
      expect order.declare(name, needs) fails :cycle(_)
    } else {
      order.declare(name, needs)
      accepted.push(attempt)
    }

    expect model_waves(accepted) == order.waves().map(wave => wave.sorted())
    unknown = Name.all.filter(each => {
      accepted.any(service => service.needs.has(each))
        and not accepted.any(service => service.name == each)
    })

    expect order.unknown_needs().sorted() == unknown.map(each => Text(each.name))
  }
}
