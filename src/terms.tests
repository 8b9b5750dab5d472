test "a term that's out of range is refused by name" {
  (terms, term) = each(
    (Terms { weight: 0 }, Term.weight),
    (Terms { weight: 1001 }, Term.weight),
    (Terms { minimum: -1ms }, Term.minimum),
    (Terms { minimum: -1us }, Term.minimum),
    (Terms { minimum: 24h + 1ms }, Term.minimum),
    (Terms { cap: 500us }, Term.cap),
    (Terms { cap: -1s }, Term.cap),
    (Terms { minimum: 500ms, cap: 499ms }, Term.cap),
    (Terms { weight: 0, minimum: -1ms, cap: 0s }, Term.weight),
    (Terms { minimum: 25h, cap: 0s }, Term.minimum),
  )

  expect accept("web", terms) fails BadTerm(bad) and bad == BadTerm { name: "web", term }
}

test "times are rounded down before they're checked" {
  expect accept("web", Terms { weight: 1000, minimum: 24h + 999us })
    == Demand { weight: 1000, minimum_ms: 86_400_000 }
  expect accept("web", Terms { minimum: 500900us, cap: 500100us })
    == Demand { minimum_ms: 500, cap_ms: 500 }
  expect accept("web", Terms { minimum: 999us, cap: 1999us }) == Demand { cap_ms: 1 }
}

expect accept("web", Terms {}) == Demand {}
expect "{BadTerm { name: "web", term: :weight }}" == "the weight of web has to be from 1 to 1,000"
