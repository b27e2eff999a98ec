// All that staff say about one amount, and how it takes that amount from one year to the next.
import ./figure { Figure, Figures }
import ./formula { Formula, Term }
import ./fraction { Fraction }
import ./growth { Growth }
import ./provisions { Provisions }
import ./rational { Rational }
import ./unfrozen
import ./years { Span, Year }

pub data Rule {
  method: Method,
  in_force: Span = years.always,  // with no `begins`, it opens in the scheme's start year
  opening: Opening? = none,
  set_figures: Map<Year, Fraction> = Map(),
  provisions: Provisions = Provisions {},
  payments_a_year: Fraction? = none,  // to all its recipients together
}
  where (method is :derived(_) or opening is not none)
    and set_figures.all((year, _) => not provisions.is_frozen(year))
    and set_figures.all((year, decided) => provisions.cap(year, decided) == decided)

pub type Method = grown(Growth) | derived(Formula)

// An amount's figures in its first year. A derived amount can do without them.
pub data Opening { published: Fraction, unrounded: Fraction }

// One year's change in each index, such as 1.025 for a rise of 2.5%.
pub type Factors = Map<Text, Fraction>

pub data MissingIndex { index: Text, year: Year }

// The terms by which it depends on other amounts.
pub fn Rule.terms(self) -> [Term] {
  match @method {
    :grown(_) => []
    :derived(formula) => formula.terms
  }
}

pub fn Rule.without_rounding(self) -> Rule {
  opening = @opening.map(given => Opening { ..given, published: given.unrounded })
  Rule { ..self, opening, provisions: Provisions { ..@provisions, rounding: none } }
}

// Returns its first year's figure. `sources` has that year's figures for the rule's terms.
pub fn Rule.first(self, sources: Figures) -> Figure {
  claim @opens_with(sources, result)

  if @opening is some(given) {
    return Figure { published: given.published, unrounded: given.unrounded, reason: :opening }
  }

  :derived(formula) = @method else panic("an amount that grows has an opening value")
  unrounded = formula.value(sources)
  Figure { published: @provisions.round(unrounded), unrounded, reason: :opening }
}

// Returns the figure for `year`. `sources` has that year's figures for the rule's terms. A set
// figure isn't judged here, since the never rounded run takes it whatever last year's was.
pub fn Rule.next(self, year: Year, last: Figure, factors: Factors, sources: Figures) -> Figure {
  claim if succeeds and not @set_figures.has(year) { @provisions.are_kept(year, last, result) }
  claim if succeeds { @leads_to(year, last, factors, sources, result) }
  claim fails
    == (not @set_figures.has(year) and @method is :grown(growth) and not factors.has(growth.index))

  if @set_figures.get(year) is some(decided) {
    return Figure { published: decided, unrounded: decided, reason: :set }
  }

  match @method {
    :grown(growth) => {
      factor = factors.get(growth.index) else fail MissingIndex { index: growth.index, year }
      growth.next(@provisions, year, last, factor)
    }
    :derived(formula) => @derive(year, last, formula.value(sources))
  }
}

// A derived amount can't catch up, but it keeps an unfrozen figure in case it's edited to grow.
fn Rule.derive(self, year: Year, last: Figure, proposed: Fraction) -> Figure {
  claim @provisions.are_kept(year, last, result)
  claim @derives(year, last, proposed.value(), result)

  unfrozen.next(last, @provisions.is_frozen(year), from => {
    @provisions.settle(year, from.published, from.unrounded, proposed, :derived)
  })
}

// The rest says what a rule means, apart from the code above.

pub spec fn Rule.is_in_force(self, year: Year) -> Bool { @in_force.first <= year <= @in_force.last }

// An amount opens with its value as it's written, or else with its formula's, rounded by its rule.
pub spec fn Rule.opens_with(self, sources: Figures, now: Figure) -> Bool {
  if not now.has_lost_nothing() { return false }
  if @opening is some(given) {
    return now.published == given.published and now.unrounded == given.unrounded
  }

  @method is :derived(formula)
    and formula.has_sources(sources)
    and now.unrounded.value() == formula.total(sources)
    and now.published.value() == @provisions.rounded(formula.total(sources))
}

// This leaves just one value for each of `now`'s published and unrounded figures.
pub spec fn Rule.leads_to(
  self,
  year: Year,
  last: Figure,
  factors: Factors,
  sources: Figures,
  now: Figure,
) -> Bool {
  if @set_figures.get(year) is some(decided) {
    return now.published == decided and now.unrounded == decided and now.has_lost_nothing()
  }

  match @method {
    :grown(growth) => factors.get(growth.index) is some(factor)
      and growth.leads_to(@provisions, year, last, factor.value(), now)
    :derived(formula) =>
      formula.has_sources(sources) and @derives(year, last, formula.total(sources), now)
  }
}

spec fn Rule.derives(self, year: Year, last: Figure, proposed: Rational, now: Figure) -> Bool {
  before = last.unfrozen_values()
  never_frozen = @provisions.settled(year, before.published, before.unrounded, proposed)
  if now.unfrozen_values() != never_frozen { return false }

  if @provisions.holds_still(year) {
    now.published == last.published and now.unrounded == last.unrounded
  } else {
    now.values()
      == @provisions.settled(year, last.published.value(), last.unrounded.value(), proposed)
  }
}

// The figure that a rise or a cut is measured from before rounding.
pub spec fn Rule.base(self, last: Figure) -> Rational {
  if @method is :grown(growth) { growth.base(last.values()) } else { last.unrounded.value() }
}

// What the year's index or formula gives.
pub spec fn Rule.proposal(self, last: Figure, factors: Factors, sources: Figures) -> Rational? {
  match @method {
    :grown(growth) => @base(last).times((try factors.get(growth.index)).value())
    :derived(formula) => formula.total(sources)
  }
}
