// The time to react of a hook that's alone in its wave, and starts with `left` of the grace to go.
fn reaction_alone(budget: Duration, left: Duration, later_minimums: Duration) -> Duration {
  now = Clock.monotonic()
  var allowance = Allowance.new([budget], now + left, later_minimums)
  allowance.start_hook(budget, now)
}

test "with plenty to spare, a hook gets a tenth of its budget, up to 100 ms" {
  expect reaction_alone(10s, 1h, 1s) == 100ms and reaction_alone(500ms, 1h, 1s) == 50ms
}

test "with little to spare, a hook gets just that, or 2 ms if that's more" {
  expect reaction_alone(10s, 11030ms, 1s) == 30ms
  expect reaction_alone(10s, each(11s, -1h), 1s) == 2ms
}

test "with no later minimums, nothing has to be spared" {
  budget = each(10s, Duration.from_ms(Int.max_value()))
  expect reaction_alone(budget, budget, 0s) == 100ms
}

test "a hook leaves time for those in its wave that haven't started" {
  now = Clock.monotonic()
  var allowance = Allowance.new([1s, 2s], now + 4030ms, 1s)
  expect allowance.start_hook(1s, now) == 30ms

  (delay, reaction) = each((0s, 100ms), (1010ms, 20ms))
  expect allowance.start_hook(2s, now + delay) == reaction
}
