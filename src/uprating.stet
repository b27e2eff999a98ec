// Takes a scheme through the years. All that one year hands to the next is in a State.
import ./drift { Drift }
import ./figure { Figures }
import ./fraction { Fraction }
import ./indices { Indices }
import ./scheme { Scheme }
import ./years { Year }

pub data State { year: Year, figures: Figures, drift: Drift }

pub spec fn State.fits(self, scheme: Scheme) -> Bool {
  @year >= scheme.start and every name in scheme.names {
    if scheme.rules.get(name) is some(rule) and rule.is_in_force(@year) {
      @figures.has(name) and @drift.never_rounded.has(name) and @drift.cost_to_date.has(name)
    } else {
      not @figures.has(name)
    }
  }
}

pub data BelowZero { name: Text, year: Year }
pub data SetTooLow { name: Text, year: Year, least: Fraction }

pub fn start(scheme: Scheme) -> State {
  claim if succeeds {
    result.year == scheme.start
      and scheme.opens_with(result.figures)
      and none_is_negative(result.figures)
  }

  figures = scheme.first_figures()
  refuse_negatives(scheme.start, figures)
  State { year: scheme.start, figures, drift: drift.start(scheme) }
}

fn advance(scheme: Scheme, indices: Indices, last: State) -> State {
  require last.year < years.always.last
  claim if succeeds { is_fair_step(scheme, indices, last, result) }
  claim if succeeds and last.year >= scheme.start { result.fits(scheme) }

  year = last.year + 1
  factors = indices.factors(year)
  figures = scheme.next_figures(year, last.figures, factors)
  refuse_low_set_figures(scheme, year, last.figures)
  refuse_negatives(year, figures)
  State { year, figures, drift: last.drift.next(scheme, year, factors, figures) }
}

fn refuse_low_set_figures(scheme: Scheme, year: Year, last: Figures) {
  claim succeeds == every name, rule in scheme.rules {
    if rule.set_figures.get(year) is some(decided) and last.get(name) is some(before) {
      rule.provisions.allow(year, before.published, decided)
    }
  }

  for name, rule in scheme.rules {
    decided = rule.set_figures.get(year) else continue
    least = rule.provisions.lift(year, last[name].published, decided)
    if decided.is_below(least) { fail SetTooLow { name, year, least } }
  }
}

fn refuse_negatives(year: Year, figures: Figures) {
  claim succeeds == none_is_negative(figures)

  for name, figure in figures {
    if figure.published.sign() < 0 { fail BelowZero { name, year } }
  }
}

// Returns `first`, and then the state of each later year up to `through`.
pub fn run(scheme: Scheme, indices: Indices, take first: State, through: Year) -> List<State> {
  require first.year <= through
  claim if succeeds {
    result.size == through - first.year + 1
      and identical(result[0], first)
      and result[result.size - 1].year == through
  }

  claim if succeeds {
    every at in 1..result.size { is_fair_step(scheme, indices, result[at - 1], result[at]) }
  }

  // Each year is just what a run of that one year would give.
  claim if succeeds {
    every at in 1..result.size { leads_to(scheme, indices, result[at - 1], result[at]) }
  }

  claim if succeeds and first.year >= scheme.start {
    every at in 1..result.size { result[at].fits(scheme) }
  }

  from = first.year
  var states: List<State> = [first]
  for done in 0..through - from {
    invariant states.size == done + 1 and states[done].year == from + done

    // Each year so far came from the one before, and from nothing else.
    invariant every at in 1..states.size { leads_to(scheme, indices, states[at - 1], states[at]) }

    states.push(advance(scheme, indices, states[done]))
  }

  states
}

// Whether the one-year step makes `now` of `last`.
pub spec fn leads_to(scheme: Scheme, indices: Indices, last: State, now: State) -> Bool {
  if last.year < years.always.last and advance(scheme, indices, last) returns next {
    return identical(now, next)
  }

  false
}

spec fn is_fair_step(scheme: Scheme, indices: Indices, last: State, now: State) -> Bool {
  now.year == last.year + 1
    and scheme.is_followed(now.year, last.figures, indices.factors(now.year), now.figures)
    and keeps_provisions(scheme, last, now)
    and none_is_negative(now.figures)
    and every name in scheme.names {
      drift.adds_cost(scheme, name, now.year, now.figures, last.drift, now.drift)
    }
}

// This makes no exception for a figure that's set.
spec fn keeps_provisions(scheme: Scheme, last: State, now: State) -> Bool {
  every name, rule in scheme.rules {
    if rule.is_in_force(last.year) and rule.is_in_force(now.year) {
      last.figures.get(name) is some(before)
        and now.figures.get(name) is some(after)
        and rule.provisions.are_kept(now.year, before, after)
    }
  }
}

spec fn none_is_negative(figures: Figures) -> Bool {
  every _, figure in figures { figure.published.top() >= 0 }
}
