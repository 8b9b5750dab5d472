// Groups the services into the waves in which they drain.

import ./order { Order, Service, depends_on }
import ./stages { assign_stages, holds_back, precedes, stages_never_fall }

part proofs/waves

// Groups the names into waves. Each is in the first wave that follows all of its dependents', and
// all of the earlier stages'.
pub fn waves_of(order: Order) -> List<List<Text>> {
  // Every service is in a wave.
  claim every service in order.services {
    any wave in result { wave.has(service.name) }
  }

  claim result.sum(wave => wave.size) == order.services.size

  // A wave has only registered names, and no name has two places.
  claim every wave in result, name in wave { order.has(name) }
  claim is_each_once(result)

  // No wave is empty, and no service could have been in an earlier one.
  claim every wave in result { not wave.is_empty() }
  claim every number in 1..result.size, name in result[number] {
    any earlier in result[number - 1] { precedes(order.services, earlier, name) }
  }

  // A dependent is in an earlier wave than its dependency. This doesn't rest on the stages' rule.
  claim every first in 0..result.size, second in 0..result.size {
    every dependent in result[first], dependency in result[second] {
      if depends_on(order.services, dependent, dependency) { first < second }
    }
  }

  claim every first in 0..result.size, second in 0..result.size {
    every earlier in result[first], name in result[second] {
      if precedes(order.services, earlier, name) { first < second }
    }
  }

  numbers = wave_numbers(order)
  var waves = List<List<Text>>()
  for at, service in order.services {
    invariant every number, wave in waves {
      every name in wave {
        any i in 0..at { order.services[i].name == name and numbers[i] == number }
      }
    }

    invariant every i in 0..at {
      numbers[i] < waves.size and waves[numbers[i]].has(order.services[i].name)
    }

    invariant waves.size == 0 or any i in 0..at { numbers[i] == waves.size - 1 }

    waves.grow_to(numbers[at] + 1, [])
    waves[numbers[at]].push(service.name)
  }

  waves
}

spec fn is_each_once(waves: [List<Text>]) -> Bool {
  every first in 0..waves.size, i in 0..waves[first].size {
    every second in 0..waves.size, j in 0..waves[second].size {
      if waves[first][i] == waves[second][j] { first == second and i == j }
    }
  }
}

// The wave of each service, counting from 0.
fn wave_numbers(order: Order) -> List<Int> {
  claim result.size == order.services.size
  claim every number in result { number >= 0 }
  claim every j in 0..result.size, number in 0..result[j] { result.has(number) }
  claim every i in 0..result.size, j in 0..result.size {
    if holds_back(order.services, i, j) { result[i] < result[j] }
  }

  claim every j, number in result {
    number == 0
      or any i in 0..result.size { result[i] == number - 1 and holds_back(order.services, i, j) }
  }

  stages = assign_stages(order)
  proof stages_never_fall(order.services)
  var numbers = List.filled(order.services.size, 0), wave_count = 0
  var earliest = Map<Text, Int>()  // One more than the last wave that has a dependent of this name.
  var current = 0
  loop {
    invariant numbers.size == order.services.size and wave_count >= 0
    invariant fills_waves(stages, current, 0, numbers, wave_count)
    invariant is_earliest(order.services, stages, current, 0, numbers, earliest)
    invariant is_in_order(order.services, stages, current, 0, numbers)

    first_wave = wave_count
    for at, service in order.services {
      invariant numbers.size == order.services.size and 0 <= first_wave <= wave_count
      invariant fills_waves(stages, current, at, numbers, wave_count)
      invariant is_earliest(order.services, stages, current, at, numbers, earliest)
      invariant is_in_order(order.services, stages, current, at, numbers)
      invariant every i in 0..numbers.size {
        if stages[i] < current { numbers[i] < first_wave }
      }

      invariant first_wave == 0
        or any i in 0..numbers.size { stages[i] < current and numbers[i] == first_wave - 1 }

      if stages[at] != current { continue }
      number = max(earliest.get(service.name) else 0, first_wave)
      numbers[at] = number
      wave_count = max(wave_count, number + 1)
      put_off(edit earliest, service.needs, number + 1)
    }

    current = next_stage(stages, current) else return numbers
  }
}

// The first stage after `current` that isn't empty.
fn next_stage(stages: [Int], current: Int) -> Int? {
  claim if result is some(next) { next > current }
  claim every stage in stages { stage <= current or (result is some(next) and next <= stage) }

  stages.filter(stage => stage > current).min()
}

// Keeps each of `names` out of the waves before `number`.
fn put_off(edit earliest: Map<Text, Int>, names: [Text], number: Int) {
  claim every name: Text {
    earliest.get(name)
      == if names.has(name) {
        max((old earliest).get(name) else 0, number)
      } else {
        (old earliest).get(name)
      }
  }

  for name in names { earliest[name] = max(earliest.get(name) else 0, number) }
}
