// The steps in the proofs about a drain.

part of shutdown

// `entries` accounts for the first `done` of `waves`, in order, and `hooks` has just the rest.
spec fn is_drained_up_to(
  waves: [List<Text>],
  done: Int,
  entries: [Entry],
  hooks: Map<Text, Hook>,
) -> Bool {
  require 0 <= done <= waves.size

  entries.size == waves[..done].sum(wave => wave.size)
    and every name: Text {
      hooks.has(name) == any number in done..waves.size { waves[number].has(name) }
    }
    and every entry in entries { entry.agrees_with_budget() }
    and every entry in entries {
      1 <= entry.wave <= done and waves[entry.wave - 1].has(entry.name)
    }
    and every number in 0..done, name in waves[number] {
      any entry in entries { entry.name == name }
    }
    and every i in 0..entries.size, j in 0..i {
      entries[j].name != entries[i].name and entries[j].wave <= entries[i].wave
    }
}

// All that the wave at `index` waits for is in earlier ones.
proof fn awaited_are_earlier(services: [Service], waves: [List<Text>], index: Int) {
  require 0 <= index < waves.size
  require every service in services {
    any wave in waves { wave.has(service.name) }
  }

  require every first in 0..waves.size, second in 0..waves.size {
    every dependent in waves[first], dependency in waves[second] {
      if order.depends_on(services, dependent, dependency)
          or stages.precedes(services, dependent, dependency) {
        first < second
      }
    }
  }

  claim every name in waves[index], service in services {
    if service.needs.has(name) or stages.precedes(services, service.name, name) {
      any number in 0..index { waves[number].has(service.name) }
    }
  }
}
