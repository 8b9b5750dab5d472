// The four steps of README.md's "How the grace is shared", done slowly and just as it words them.

// Times are in milliseconds.
pub data Ask { weight: Int, minimum: Int, cap: Int? }

// Returns the share of each of `asks`, in `left` milliseconds.
pub fn shares(asks: [Ask], left: Int) -> List<Int> {
  minimums = asks.sum(ask => ask.minimum)
  if minimums > left {
    return asks.map(ask => Int(i128(left) * ask.minimum / minimums))
  }

  var capped = Map<Int, Int>()
  loop {
    open = List.filled_by(asks.size, i => i).filter(i => not capped.has(i))
    rest = left - capped.values().sum() - open.sum(i => asks[i].minimum)
    weight = i128(open.sum(i => asks[i].weight))

    // These are `weight` times the shares, so that they're exact.
    scaled = asks.map(ask => weight * ask.minimum + i128(rest) * ask.weight)
    capped_before = capped.size
    for i in open {
      if asks[i].cap is some(cap) and scaled[i] > weight * cap { capped[i] = cap }
    }

    if capped.size == capped_before {
      return List.filled_by(asks.size, i => capped.get(i) else Int(scaled[i] / weight))
    }
  }
}
