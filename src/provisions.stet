// What a rule promises about an amount, whether that amount grows by an index or derives from
// others.
import ./figure { Figure, Reason }
import ./fraction { Fraction }
import ./rational { Rational }
import ./rounding { Rounding }
import ./years { Span, Year }

pub data Provisions {
  rounding: Rounding? = none,
  is_protected: Bool = false,
  minimum_rises: List<MinimumRise> = [],
  freezes: List<Span> = [],
}

pub fn Provisions.is_frozen(self, year: Year) -> Bool {
  claim result == @holds_still(year)

  @freezes.any(span => span.covers(year))
}

// Turns what an index or a formula proposes into the year's figure. Before rounding, a rise or a
// cut is measured from `base`. `reason` stands unless a provision changes the figure.
pub fn Provisions.settle(
  self,
  year: Year,
  last: Figure,
  base: Fraction,
  proposed: Fraction,
  reason: Reason,
) -> Figure {
  proved require not @is_frozen(year)
  claim @are_kept(year, last, result)
  claim @settles_at(year, last, @lifted(year, base.value(), proposed.value()), result)

  unrounded = @lift(year, base, proposed)
  published = @publish(year, last.published, unrounded)
  if unrounded == proposed and published == @round(proposed) {
    return Figure { published, unrounded, reason }
  }

  Figure {
    published,
    unrounded,
    reason: if @has_minimum_rise(year) { :minimum_rise } else { :protected },
  }
}

pub type Rise = share(Fraction) | cash(Fraction)
pub data MinimumRise { rise: Rise, span: Span = years.always }

fn Rise.added_to(self, amount: Fraction) -> Fraction {
  claim result.value() == @after(amount.value())

  match self {
    :share(share) => amount.times(fraction.one.plus(share))
    :cash(cash) => amount.plus(cash)
  }
}

fn Provisions.has_minimum_rise(self, year: Year) -> Bool {
  @minimum_rises.any(minimum => minimum.span.covers(year))
}

// Returns the least that the year's minimum rises make of `last`, or none if it has none.
fn Provisions.minimum(self, year: Year, last: Fraction) -> Fraction? {
  claim value_of(result) == highest_minimum(@minimum_rises, year, last.value())

  var highest: Fraction? = none
  for at, minimum in @minimum_rises {
    invariant value_of(highest) == highest_minimum(@minimum_rises[..at], year, last.value())

    if not minimum.span.covers(year) { continue }
    raised = minimum.rise.added_to(last)
    highest = (highest else raised).max(raised)
  }

  highest
}

// Raises an unrounded figure as far as protection and minimum rises call for.
pub fn Provisions.lift(self, year: Year, base: Fraction, proposed: Fraction) -> Fraction {
  claim result.value() == @lifted(year, base.value(), proposed.value())

  uncut = if @is_protected { proposed.max(base) } else { proposed }
  uncut.max(@minimum(year, base) else uncut)
}

pub fn Provisions.round(self, exact: Fraction) -> Fraction {
  claim result.value() == @rounded(exact.value())

  if @rounding is some(rule) { rule.apply(exact) } else { exact }
}

fn Provisions.round_up(self, exact: Fraction) -> Fraction {
  claim result.value() == @rounded_up(exact.value())

  if @rounding is some(rule) { Rounding { ..rule, direction: :up }.apply(exact) } else { exact }
}

// Rounds a figure, given the one that was published last year. People are paid the published
// figure, so the promises have to hold after rounding as well as before it.
pub fn Provisions.publish(self, year: Year, last: Fraction, unrounded: Fraction) -> Fraction {
  claim if @is_protected { result.value().is_at_least(last.value()) }
  claim @gives_minimum_rises(year, last, result)
  claim result.value() == @published(year, last.value(), unrounded.value())

  rounded = @round(unrounded)
  uncut = if @is_protected { rounded.max(last) } else { rounded }
  least = @minimum(year, last) else return uncut
  if uncut.is_below(least) { @round_up(least) } else { uncut }
}

// The rest says what the provisions mean, apart from the code above.

pub spec fn Provisions.are_kept(self, year: Year, last: Figure, now: Figure) -> Bool {
  if @is_protected and not now.published.value().is_at_least(last.published.value()) {
    return false
  }

  if @holds_still(year) {
    now.published == last.published and now.unrounded == last.unrounded
  } else {
    @gives_minimum_rises(year, last.published, now.published)
  }
}

// Whether protection and the year's minimum rises let one published figure follow another.
pub spec fn Provisions.allow(self, year: Year, last: Fraction, now: Fraction) -> Bool {
  (not @is_protected or now.value().is_at_least(last.value()))
    and @gives_minimum_rises(year, last, now)
}

pub spec fn Provisions.holds_still(self, year: Year) -> Bool {
  @freezes.any(span => span.first <= year <= span.last)
}

// Whether `now` is exactly the figure that these provisions make of `unrounded`.
pub spec fn Provisions.settles_at(
  self,
  year: Year,
  last: Figure,
  unrounded: Rational,
  now: Figure,
) -> Bool {
  now.unrounded.value() == unrounded
    and now.published.value() == @published(year, last.published.value(), unrounded)
}

// The highest of what was proposed, a protected base, and the base after each minimum rise.
pub spec fn Provisions.lifted(self, year: Year, base: Rational, proposed: Rational) -> Rational {
  opaque

  raised = proposed.max(highest_minimum(@minimum_rises, year, base) else proposed)
  if @is_protected { raised.max(base) } else { raised }
}

// The rounded figure, unless that would break a promise about `last`.
pub spec fn Provisions.published(
  self,
  year: Year,
  last: Rational,
  unrounded: Rational,
) -> Rational {
  opaque

  held = if @is_protected { @rounded(unrounded).max(last) } else { @rounded(unrounded) }
  if highest_minimum(@minimum_rises, year, last) is some(least) and held.is_below(least) {
    @rounded_up(least)
  } else {
    held
  }
}

pub spec fn Provisions.rounded(self, exact: Rational) -> Rational {
  if @rounding is some(rule) {
    rounding.rounded(exact, rule.direction, rule.step.value())
  } else {
    exact
  }
}

spec fn Provisions.rounded_up(self, exact: Rational) -> Rational {
  if @rounding is some(rule) { rounding.rounded(exact, :up, rule.step.value()) } else { exact }
}

pub spec fn highest_minimum(minimums: [MinimumRise], year: Year, last: Rational) -> Rational? {
  claim every minimum in minimums {
    if minimum.is_due(year) {
      result is some(least) and least.is_at_least(minimum.rise.after(last))
    }
  }

  claim if result is some(least) {
    any minimum in minimums { minimum.is_due(year) and least == minimum.rise.after(last) }
  }

  minimum = try minimums.last()
  earlier = highest_minimum(minimums[..minimums.size - 1], year, last)
  if not minimum.is_due(year) { return earlier }
  raised = minimum.rise.after(last)
  raised.max(earlier else raised)
}

pub spec fn MinimumRise.is_due(self, year: Year) -> Bool { @span.first <= year <= @span.last }

pub spec fn Rise.after(self, last: Rational) -> Rational {
  match self {
    :share(share) => last.times(rational.whole(1).plus(share.value()))
    :cash(cash) => last.plus(cash.value())
  }
}

spec fn Rise.is_given(self, last: Fraction, now: Fraction) -> Bool {
  now.value().is_at_least(@after(last.value()))
}

spec fn value_of(number: Fraction?) -> Rational? { (try number).value() }

spec fn Provisions.gives_minimum_rises(self, year: Year, last: Fraction, now: Fraction) -> Bool {
  every minimum in @minimum_rises {
    if minimum.is_due(year) { minimum.rise.is_given(last, now) }
  }
}

pub proof fn Provisions.publishes_on_step_unless_held(
  self,
  year: Year,
  last: Rational,
  unrounded: Rational,
) {
  spec published = @published(year, last, unrounded)
  claim @rounded(published) == published or (@is_protected and published == last)
  claim if @is_protected { published.is_at_least(last) }

  if @rounding is some(to) and rounding.is_on_step(published, to.step.value()) {
    rounding.leaves_a_step_alone(published, to.direction, to.step.value())
  }
}

pub proof fn Provisions.publishes_a_higher_step_as_it_is(
  self,
  year: Year,
  last: Rational,
  unrounded: Rational,
  higher: Rational,
) {
  require @rounded(higher) == higher, @published(year, last, unrounded).is_below(higher)
  claim @published(year, last, higher) == higher
}

pub proof fn Provisions.publishing_keeps_order(
  self,
  year: Year,
  last: Rational,
  high: Rational,
  low: Rational,
) {
  claim if high.is_at_least(low) {
    @published(year, last, high).is_at_least(@published(year, last, low))
  }

  if @rounding is some(to) and high.is_at_least(low) {
    step = to.step.value()
    rounding.keeps_order(high, low, to.direction, step)
    if highest_minimum(@minimum_rises, year, last) is some(least)
        and @rounded(high).is_at_least(least) {
      rounding.keeps_order(@rounded(high), least, :up, step)
      rounding.leaves_a_step_alone(@rounded(high), :up, step)
    }
  }
}
