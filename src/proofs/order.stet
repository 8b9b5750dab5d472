// The steps in the proofs about waves.

part of order

proof fn stages_never_fall(services: [Service]) {
  require is_ordered(services)
  claim every i in 0..services.size, j in 0..services.size {
    if services[i].needs.has(services[j].name) {
      i < j and Int(stage_of(services, i)) <= Int(stage_of(services, j))
    }
  }
}

proof fn ordinary_is_early(services: [Service], end: Int) {
  require last_needs_only_last(services), 0 <= end <= services.size
  claim every at in 0..end { services[at].is_last or is_early(services, at) }

  if end > 0 { ordinary_is_early(services, end - 1) }
}

// Whether service `i` has its number, when `wave_numbers` has reached `at` in the stage `turn`.
spec fn is_done(stages: [Stage], turn: Int, at: Int, i: Int) -> Bool {
  Int(stages[i]) < turn or (Int(stages[i]) == turn and i < at)
}

// The numbers so far are just those below `wave_count`.
spec fn fills_waves(stages: [Stage], turn: Int, at: Int, numbers: [Int], wave_count: Int) -> Bool {
  every i, number in numbers {
    if is_done(stages, turn, at, i) { 0 <= number < wave_count }
  }
    and every number in 0..wave_count {
      any i in 0..numbers.size { is_done(stages, turn, at, i) and numbers[i] == number }
    }
}

// For each name, `earliest` has one more than the highest number of its dependents so far.
spec fn is_earliest(
  services: [Service],
  stages: [Stage],
  turn: Int,
  at: Int,
  numbers: [Int],
  earliest: Map<Text, Int>,
) -> Bool {
  every i, service in services, need in service.needs {
    if is_done(stages, turn, at, i) { numbers[i] < (earliest.get(need) else 0) }
  }
    and every name, first in earliest {
      any i, service in services {
        is_done(stages, turn, at, i) and numbers[i] == first - 1 and service.needs.has(name)
      }
    }
}

// Each number so far is the lowest that's above those of all the services that it waits for.
spec fn is_in_order(
  services: [Service],
  stages: [Stage],
  turn: Int,
  at: Int,
  numbers: [Int],
) -> Bool {
  every j, number in numbers {
    if is_done(stages, turn, at, j) {
      every i in 0..numbers.size {
        if waits_for(services, j, i) { numbers[i] < number }
      }
        and (number == 0
          or any i in 0..numbers.size { numbers[i] == number - 1 and waits_for(services, j, i) })
    }
  }
}
