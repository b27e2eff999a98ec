// What rounding has done. The same rules run a second time with no rounding anywhere, so a freeze
// or a minimum rise is in both runs, and a source's drift reaches all that derives from it.
import ./figure { Figures }
import ./fraction { Fraction }
import ./rational { Rational }
import ./rule { Factors }
import ./scheme { Scheme }
import ./years { Year }

pub data Drift {
  never_rounded: Figures,
  cost_to_date: Map<Text, Fraction>,  // for each amount that has begun, even if it has since ended
}

pub fn start(scheme: Scheme) -> Drift {
  begun = scheme.names.filter(name => scheme.rules[name].in_force.covers(scheme.start))
  Drift {
    never_rounded: scheme.without_rounding().first_figures(),
    cost_to_date: Map.of(begun, name => (name, fraction.zero)),
  }
}

// `figures` are the real ones for `year`.
pub fn Drift.next(self, scheme: Scheme, year: Year, factors: Factors, figures: Figures) -> Drift {
  claim if succeeds {
    every name in scheme.names { adds_cost(scheme, name, year, figures, self, result) }
  }

  never_rounded = scheme.without_rounding().next_figures(year, @never_rounded, factors)
  var now = Drift { never_rounded, cost_to_date: Map() }
  for at, name in scheme.names {
    invariant every done in scheme.names[..at] { adds_cost(scheme, done, year, figures, self, now) }
    invariant every done, _ in now.cost_to_date { scheme.names[..at].has(done) }

    so_far = @cost_to_date.get(name) else fraction.zero
    in_force = scheme.rules[name].in_force
    if in_force.covers(year) {
      now.cost_to_date[name] = so_far.plus(now.cost(scheme, name, figures))
    } else if year > in_force.last or @cost_to_date.has(name) {
      now.cost_to_date[name] = so_far
    }
  }

  now
}

// This is above zero if rounding has made the amount higher.
pub fn Drift.of(self, name: Str, figures: Figures) -> Fraction {
  figures[name].published.minus(@never_rounded[name].published)
}

// What an amount's drift costs the payer in this one year. It's zero for one that isn't paid.
pub fn Drift.cost(self, scheme: Scheme, name: Str, figures: Figures) -> Fraction {
  @of(name, figures).times(scheme.rules[name].payments_a_year else fraction.zero)
}

// Whether the amount's cost to date has grown by its drift times its number of payments, or has
// stayed as it was if the amount isn't in force.
pub spec fn adds_cost(
  scheme: Scheme,
  name: Text,
  year: Year,
  figures: Figures,
  last: Drift,
  now: Drift,
) -> Bool {
  rule = scheme.rules.get(name) else return false
  if not rule.is_in_force(year) { return now.accrued(name) == last.accrued(name) }

  real = figures.get(name) else return false
  never_rounded = now.never_rounded.get(name) else return false
  after = now.cost_to_date.get(name) else return false
  payments = if rule.payments_a_year is some(count) { count.value() } else { rational.whole(0) }
  drift = real.published.value().minus(never_rounded.published.value())
  after.value() == last.accrued(name).plus(drift.times(payments))
}

spec fn Drift.accrued(self, name: Text) -> Rational {
  if @cost_to_date.get(name) is some(cost) { cost.value() } else { rational.whole(0) }
}
