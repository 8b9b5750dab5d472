import ./order { declare }
import /test/support/order_model { Declared, Name, ideal_waves, model_waves }

test "no services make no waves" { expect waves_of(Order.new()).is_empty() }

test "a service waits for its longest chain of dependents, and no longer" {
  var order = Order.new()
  declare(edit order, "database")
  declare(edit order, "cache")
  declare(edit order, "jobs", ["database"])
  declare(edit order, "web", ["database", "jobs", "cache"])
  declare(edit order, "metrics")
  waves = waves_of(order).map(wave => wave.sorted())
  expect waves == [["metrics", "web"], ["cache", "jobs"], ["database"]]
}

test "a dependency that isn't registered holds nothing up" {
  var order = Order.new()
  declare(edit order, "web", ["databse", "jobs"])
  declare(edit order, "jobs", ["databse"])
  expect waves_of(order) == [["web"], ["jobs"]]
  expect order.unknown_needs() == ["databse"]
}

test "last services follow the ordinary ones, and keep to their own dependencies" {
  var order = Order.new()
  declare(edit order, "log", ["never registered"], is_last: true)
  declare(edit order, "metrics", ["log"], is_last: true)
  expect waves_of(order) == [["metrics"], ["log"]]
  declare(edit order, "web", ["database", "log"])
  declare(edit order, "database")
  expect waves_of(order) == [["web"], ["database"], ["metrics"], ["log"]]
}

test "a last service goes before the ordinary ones that it needs, and after the others" {
  var order = Order.new()
  declare(edit order, "log", ["network"], is_last: true)
  declare(edit order, "network", ["resolver"])
  declare(edit order, "resolver")
  declare(edit order, "web", ["database", "resolver"])
  declare(edit order, "database")
  expect waves_of(order) == [["web"], ["database"], ["log"], ["network"], ["resolver"]]

  // One that needs no ordinary service still follows them all.
  declare(edit order, "metrics", is_last: true)
  expect waves_of(order)[2..] == [["log"], ["network"], ["resolver"], ["metrics"]]
}

test "two last services that need different ordinary ones don't wait for each other" {
  var order = Order.new()
  declare(edit order, "log", ["disk"], is_last: true)
  declare(edit order, "metrics", ["network"], is_last: true)
  for name in ["disk", "network", "web"] { declare(edit order, name) }
  waves = waves_of(order).map(wave => wave.sorted())
  expect waves == [["web"], ["log", "metrics"], ["disk", "network"]]
}

test "each last service follows all that it doesn't need, whenever they all can" (
  needs: [[Name; 2]; 6],
  marks: [Bool; 6],
) {
  var order = Order.new(), accepted = List<Declared>()
  for at, name in Name.all {
    service = Declared { name, needs: needs[at].filter(need => need != name), is_last: marks[at] }
    declare(edit order, name.name, service.need_names(), service.is_last) catch _ { continue }

    accepted.push(service)
    waves = waves_of(order).map(wave => wave.sorted())
    expect waves == (ideal_waves(accepted) else model_waves(accepted) else panic("it's no cycle"))
  }
}

test "refusals and waves agree with a plain model" (attempts: List<Declared>) {
  unmarked = attempts.map(attempt => Declared { ..attempt, is_last: false })
  var order = Order.new(), accepted = List<Declared>()
  for attempt in each(attempts, unmarked) {
    name = attempt.name.name
    needs = attempt.need_names()
    if accepted.any(service => service.name == attempt.name) {
      expect declare(edit order, name, needs, attempt.is_last) fails :duplicate(_)
    } else if model_waves(accepted + [attempt]) is none {
      expect declare(edit order, name, needs, attempt.is_last) fails :cycle(_)
    } else {
      declare(edit order, name, needs, attempt.is_last)
      accepted.push(attempt)
    }

    expect model_waves(accepted) == waves_of(order).map(wave => wave.sorted())
    unknown = Name.all.filter(each => {
      accepted.any(service => service.needs.has(each))
        and not accepted.any(service => service.name == each)
    })

    expect order.unknown_needs().sorted() == unknown.map(each => Text(each.name))
  }
}
