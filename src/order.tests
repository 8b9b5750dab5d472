pub fn declare(edit order: Order, name: Str, needs: [Text] = [], is_last: Bool = false) {
  order.add(Service { name, needs, is_last })
}

fn Order.names(self) -> List<Text> { @services.map(service => service.name) }

test "a service comes before its dependencies, whichever was registered first" {
  var order = Order.new()
  declare(edit order, "jobs", ["database"])
  declare(edit order, "database")
  declare(edit order, "web", ["jobs"])
  expect order.names() == ["web", "jobs", "database"]
}

test "a name can't be registered twice" {
  var order = Order.new()
  declare(edit order, "web")
  expect declare(edit order, "web", ["jobs"]) fails :duplicate("web")
  expect order.services == [Service { name: "web", needs: [] }]
}

test "a service can't depend on itself" {
  var order = Order.new()
  expect declare(edit order, "web", ["jobs", "web"]) fails :cycle(["web", "web"])
}

test "the service that would close a cycle is refused, and can try again" {
  var order = Order.new()
  declare(edit order, "metrics", ["database"])
  declare(edit order, "web", ["cache", "jobs"])
  declare(edit order, "cache")
  declare(edit order, "jobs", ["database"])
  expect declare(edit order, "database", ["web"]) fails :cycle([
    "database", "web", "jobs", "database",
  ])
  expect declare(edit order, "database") succeeds
}

test "two routes to one dependency aren't a cycle" {
  var order = Order.new()
  declare(edit order, "database")
  declare(edit order, "jobs", ["database"])
  declare(edit order, "cache", ["database", "database"])
  expect declare(edit order, "web", ["jobs", "cache", "database"]) succeeds
}

expect "{Refusal.cycle(["a", "b", "a"])}" == "dependency cycle: a -> b -> a"
expect "{Refusal.duplicate("web")}" == "web is already registered"
