fn Order.declare(edit self, name: Str, needs: [Text] = []) { @add(Service { name, needs }) }

fn Order.names(self) -> List<Text> { @services.map(service => service.name) }

test "a service comes before its dependencies, whichever was registered first" {
  var order = Order {}
  order.declare("jobs", ["database"])
  order.declare("database")
  order.declare("web", ["jobs"])
  expect order.names() == ["web", "jobs", "database"]
}

test "a name can't be registered twice" {
  var order = Order {}
  order.declare("web")
  expect order.declare("web", ["jobs"]) fails :duplicate("web")
  expect order.services == [Service { name: "web", needs: [] }]
}

test "a service can't depend on itself" {
  var order = Order {}
  expect order.declare("web", ["jobs", "web"]) fails :cycle(["web", "web"])
}

test "the service that would close a cycle is refused, and can try again" {
  var order = Order {}
  order.declare("metrics", ["database"])
  order.declare("web", ["cache", "jobs"])
  order.declare("cache")
  order.declare("jobs", ["database"])
  expect order.declare("database", ["web"]) fails :cycle(["database", "web", "jobs", "database"])
  expect order.declare("database") succeeds
}

test "two routes to one dependency aren't a cycle" {
  var order = Order {}
  order.declare("database")
  order.declare("jobs", ["database"])
  order.declare("cache", ["database", "database"])
  expect order.declare("web", ["jobs", "cache", "database"]) succeeds
}

expect "{Refusal.cycle(["a", "b", "a"])}" == "dependency cycle: a -> b -> a"
expect "{Refusal.duplicate("web")}" == "web is already registered"
