// How much of the grace a hook asks for.

const max_weight = 1000
const max_minimum_ms = 86_400_000  // One day.

// No Duration has more milliseconds than this, so no share can pass it.
const no_cap_ms = 1 << 51

// A hook gets its `minimum`, and a part of the spare time by its `weight`, up to its `cap`.
pub data Terms { weight: Int = 1, minimum: Duration = 0s, cap: Duration? = none }

pub table Term | rule: Str {
  weight       | "from 1 to 1,000"
  minimum      | "from zero to one day"
  cap          | "at least 1 ms, and at least the minimum"
}

// The failure of a registration whose `term` breaks its rule.
pub data BadTerm { name: Text, term: Term }

BadTerm is Shown {
  fn text(self) -> Text { "the {@term.name} of {@name} has to be {@term.rule}" }
}

pub type Weight = Int where 1 <= it <= max_weight
pub type MinimumMs = Int where 0 <= it <= max_minimum_ms
pub type CapMs = Int where 1 <= it <= no_cap_ms

// Terms that have been accepted, in whole milliseconds.
pub data Demand { weight: Weight = 1, minimum_ms: MinimumMs = 0, cap_ms: CapMs = no_cap_ms }
  where minimum_ms <= cap_ms

// How long a share can grow past its minimum before it reaches its cap.
pub fn Demand.headroom_ms(self) -> Int { @cap_ms - @minimum_ms }

// Whether this one reaches its cap before `other` does, as the spare time grows.
pub fn Demand.fills_before(self, other: Demand) -> Bool {
  @headroom_ms() * other.weight < other.headroom_ms() * @weight
}

// The first term that has to be refused, if there is one.
pub spec fn fault(terms: Terms) -> Term? {
  if not (1 <= terms.weight <= 1000) { return :weight }
  if terms.minimum < 0s or terms.minimum >= 24h + 1ms { return :minimum }
  if terms.cap is some(cap) and (cap < 1ms or cap.ms() < terms.minimum.ms()) { return :cap }
  none
}

pub spec fn Demand.stands_for(self, terms: Terms) -> Bool {
  @weight == terms.weight
    and @minimum_ms == terms.minimum.ms()
    and @cap_ms == if terms.cap is some(cap) { cap.ms() } else { 1 << 51 }
}

// Checks the terms of the hook `name`. It isn't a method, since users would see that.
pub fn accept(name: Str, terms: Terms) -> Demand fails BadTerm {
  claim fails == (fault(terms) is not none)
  claim if fails BadTerm(bad) { bad.name == name and fault(terms) == bad.term }
  claim if succeeds { result.stands_for(terms) }

  weight = Weight.of(terms.weight) else fail BadTerm { name, term: :weight }
  minimum_ms = MinimumMs.of(terms.minimum.ms()) else fail BadTerm { name, term: :minimum }
  cap = terms.cap else return Demand { weight, minimum_ms }
  if cap.ms() < max(minimum_ms, 1) { fail BadTerm { name, term: :cap } }
  Demand { weight, minimum_ms, cap_ms: cap.ms() }
}
