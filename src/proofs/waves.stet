// The invariants in the proofs about waves.

part of waves

// Whether service `i` has its number, when `wave_numbers` has reached `at` in the stage `current`.
spec fn is_done(stages: [Int], current: Int, at: Int, i: Int) -> Bool {
  stages[i] < current or (stages[i] == current and i < at)
}

// The numbers so far are just those below `wave_count`.
spec fn fills_waves(stages: [Int], current: Int, at: Int, numbers: [Int], wave_count: Int) -> Bool {
  every i, number in numbers {
    if is_done(stages, current, at, i) { 0 <= number < wave_count }
  }
    and every number in 0..wave_count {
      any i in 0..numbers.size { is_done(stages, current, at, i) and numbers[i] == number }
    }
}

// For each name, `earliest` has one more than the highest number of its dependents so far.
spec fn is_earliest(
  services: [Service],
  stages: [Int],
  current: Int,
  at: Int,
  numbers: [Int],
  earliest: Map<Text, Int>,
) -> Bool {
  every i, service in services, need in service.needs {
    if is_done(stages, current, at, i) { numbers[i] < (earliest.get(need) else 0) }
  }
    and every name, first in earliest {
      any i, service in services {
        is_done(stages, current, at, i) and numbers[i] == first - 1 and service.needs.has(name)
      }
    }
}

// Each number so far is the lowest that's above those of all the services that it waits for.
spec fn is_in_order(
  services: [Service],
  stages: [Int],
  current: Int,
  at: Int,
  numbers: [Int],
) -> Bool {
  every j, number in numbers {
    if is_done(stages, current, at, j) {
      every i in 0..numbers.size {
        if holds_back(services, i, j) { numbers[i] < number }
      }
        and (number == 0
          or any i in 0..numbers.size { numbers[i] == number - 1 and holds_back(services, i, j) })
    }
  }
}
