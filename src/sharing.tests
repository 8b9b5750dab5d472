import ./terms { Terms }
import /test/support/sharing_model { Ask }

fn pool_of(waves: [List<Terms>]) -> Pool {
  Pool.new(waves.map(wave => wave.map(asked => terms.accept("hook", asked) catch _ {
    panic("bad terms")
  })))
}

fn budgets(wave: [Terms], later: [Terms], remaining: Duration) -> List<Duration> {
  var pool = pool_of([copy wave, copy later])
  pool.share_out(remaining)
}

fn equal_budgets(hooks: Size, later_hooks: Size, remaining: Duration) -> List<Duration> {
  budgets(List.filled(hooks, Terms {}), List.filled(later_hooks, Terms {}), remaining)
}

test equal_budgets {
  1, 0, 30s    => [30s]
  1, 2, 30s    => [10s]
  2, 1, 30s    => [10s, 10s]
  3, 0, 101ms  => [33ms, 33ms, 33ms]
  2, 0, 3999us => [1ms, 1ms]
  1, 0, 999us  => [0s]
  2, 1, 2ms    => [0s, 0s]
  1, 0, -5s    => [0s]
  0, 0, 30s    => []
}

test "each share is rounded down, and the leftover isn't handed out" {
  wave = [Terms { weight: 1 }, Terms { weight: 2 }, Terms { weight: 4 }]
  expect budgets(wave, [], 100ms) == [14ms, 28ms, 57ms]
}

test "one cap leads to another, and time goes unused if all are capped" {
  capped: List<Terms> = [Terms { cap: 400ms }, Terms { cap: 100ms }]
  expect budgets(capped + [Terms {}], [], 1s) == [400ms, 100ms, 500ms]
  expect budgets(capped + [Terms { cap: 450ms }], [], 1s) == [400ms, 100ms, 450ms]
}

test "a share that passes its cap by less than a millisecond is shared afresh" {
  // The first would get 1.8 ms, and the second 16.2.
  expect budgets([Terms { cap: 1ms }, Terms { weight: 9 }], [], 18ms) == [1ms, 17ms]
}

test "weights only count once the minimums fit" {
  wave = [Terms { minimum: 800ms }, Terms { weight: 1000 }]
  later = [Terms { minimum: 400ms }]
  expect budgets(wave, later, 600ms) == [400ms, 0s]
  expect budgets(wave, later, 1199ms) == [799ms, 0s]
  expect budgets(wave, later, 1200ms) == [800ms, 0s]
  expect budgets(wave, later, 2202ms) == [801ms, 1s]
}

test "the longest grace and the largest terms don't overflow" {
  longest = Duration.from_ms(Int.max_value())
  heavy = Terms { weight: 1000, minimum: 24h, cap: each(none, longest) }
  expect budgets([heavy], [], longest) == [longest.round_down(1ms)]
  expect budgets([heavy], List.filled(9999, heavy), longest) == [(longest / 10_000).round_down(1ms)]
  expect budgets([heavy], List.filled(9999, heavy), 24h * 5000) == [12h]
}

// Small numbers make ties common, and `scale` makes them large.
type Small = Int where 0 <= it <= 40
type Scale = Int where 1 <= it <= 2_000_000
data Drawn { weight: terms.Weight, minimum: Small, headroom: Small? }
type DrawnWave = List<Drawn> where it.size <= 5
type DrawnWaves = List<DrawnWave> where it.size <= 4

fn Drawn.ask(self, scale: Int) -> Ask {
  cap = @headroom.map(headroom => max((@minimum + headroom) * scale, 1))
  Ask { weight: @weight, minimum: @minimum * scale, cap }
}

fn terms_of(ask: Ask) -> Terms {
  Terms { weight: ask.weight, minimum: 1ms * ask.minimum, cap: ask.cap.map(cap => 1ms * cap) }
}

test "every wave's budgets agree with README.md's four steps" (drawn: DrawnWaves, large: Scale) {
  scale = each(1, large)
  waves = drawn.map(wave => wave.map(hook => hook.ask(scale)))
  for step in 0..600 by 7 {
    left = step * scale
    var pool = pool_of(waves.map(wave => wave.map(terms_of)))
    for index, wave in waves {
      expected = sharing_model.shares(waves[index..].flat_map(later => later), left)
      expect pool.share_out(1ms * left).map(budget => budget.ms()) == expected[..wave.size]
    }
  }
}
