// A web of linked amounts, which are worked out in dependency order.
import graph
import ./figure { Figures }
import ./formula
import ./rule { Factors, Rule }
import ./thresholds { Order }
import ./years { Year }

pub type Scheme {
  pub readonly start: Year,
  pub readonly names: List<Text>,       // in the order that staff wrote them
  pub readonly rules: Map<Text, Rule>,  // each after its sources
  pub readonly orders: List<Order>,
}

pub type BadLink =
  | unknown_source(amount: Text, source: Text)
  | source_out_of_force(amount: Text, source: Text)
  | circle(List<Text>)

pub fn Scheme.new(start: Year, rules: Map<Text, Rule>, orders: [Order] = []) -> Scheme {
  require orders.all(order => rules.has(order.lower) and rules.has(order.upper))
  claim if succeeds {
    result.start == start and result.names == rules.keys() and result.orders == orders
  }

  claim if succeeds {
    every name, rule in result.rules { rules.get(name) is some(given) and identical(rule, given) }
  }

  // No formula is left without a source in any year.
  claim if succeeds {
    every _, rule in rules {
      every term in rule.terms() { is_there_for(rule, rules.get(term.source)) }
    }
  }

  var links = List<(Text, Text)>()
  for name, rule in rules {
    for term in rule.terms() {
      source = rules.get(term.source) else fail BadLink.unknown_source(name, term.source)
      if not source.in_force.includes(rule.in_force) {
        fail BadLink.source_out_of_force(name, term.source)
      }

      links.push((name, term.source))
    }
  }

  names = rules.keys()
  match graph.dependency_order(names, links) {
    :sorted(sorted) => Scheme {
      start,
      names,
      rules: Map.of(sorted, name => (name, rules[name])),
      orders,
    }
    :cycle(circle) => fail BadLink.circle(circle)
  }
}

pub fn Scheme.without_rounding(self) -> Scheme {
  Scheme {
    start: @start,
    names: @names,
    rules: Map.of_pairs(@rules.map((name, rule) => (name, rule.without_rounding()))),
    orders: [],  // Only published figures are compared.
  }
}

pub fn Scheme.first_figures(self) -> Figures {
  claim @opens_with(result)

  var figures = Figures()
  for name, rule in @rules {
    invariant every done, _ in figures { not _rest.has(done) }
    invariant every done, its_rule in @rules {
      _rest.has(done) or opens_by_rule(done, its_rule, @start, figures)
    }

    if not rule.in_force.covers(@start) { continue }
    spec before = figures
    figures[name] = rule.first(figures)
    proof formula.other_figures_change_nothing(before, figures)
  }

  figures
}

// Returns the figures of the amounts in force in `year`. `last` has to hold the year before's.
pub fn Scheme.next_figures(self, year: Year, last: Figures, factors: Factors) -> Figures {
  claim if succeeds { @is_followed(year, last, factors, result) }

  var figures = Figures()
  figures.reserve(last.size)
  for name, rule in @rules {
    invariant every done, _ in figures { not _rest.has(done) }
    invariant every done, its_rule in @rules {
      _rest.has(done) or moves_by_rule(done, its_rule, year, last, factors, figures)
    }

    if not rule.in_force.covers(year) { continue }
    spec before = figures
    figures[name] = if year == rule.in_force.first {
      rule.first(figures)
    } else {
      rule.next(year, last[name], factors, figures)
    }

    proof formula.other_figures_change_nothing(before, figures)
  }

  figures
}

// Every amount in force opens, is set, or keeps its provisions and follows its index or its
// sources' figures in `now`. No other has a figure.
pub spec fn Scheme.is_followed(
  self,
  year: Year,
  last: Figures,
  factors: Factors,
  now: Figures,
) -> Bool {
  every name, rule in @rules { moves_by_rule(name, rule, year, last, factors, now) }
}

pub spec fn Scheme.opens_with(self, figures: Figures) -> Bool {
  every name, rule in @rules { opens_by_rule(name, rule, @start, figures) }
}

spec fn is_there_for(rule: Rule, source: Rule?) -> Bool {
  source is some(known) and every year: Year {
    if rule.is_in_force(year) { known.is_in_force(year) }
  }
}

spec fn opens_by_rule(name: Text, rule: Rule, year: Year, now: Figures) -> Bool {
  if not rule.is_in_force(year) { return not now.has(name) }
  now.has(name) and rule.opens_with(now, now[name])
}

spec fn moves_by_rule(
  name: Text,
  rule: Rule,
  year: Year,
  last: Figures,
  factors: Factors,
  now: Figures,
) -> Bool {
  if not rule.is_in_force(year) { return not now.has(name) }
  if year == rule.in_force.first { return opens_by_rule(name, rule, year, now) }

  last.has(name)
    and now.has(name)
    and (rule.set_figures.has(year) or rule.provisions.are_kept(year, last[name], now[name]))
    and rule.leads_to(year, last[name], factors, now, now[name])
}
