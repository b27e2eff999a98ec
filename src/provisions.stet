// What a rule promises about an amount, whether that amount grows by an index or derives from
// others.
import ./figure { Figure, Reason, Values }
import ./fraction { Fraction }
import ./rational { Rational }
import ./rounding { Rounding }
import ./years { Span, Year }

pub data Provisions {
  rounding: Rounding? = none,
  is_protected: Bool = false,
  minimum_rises: List<MinimumRise> = [],
  freezes: List<Span> = [],
  ceilings: List<Ceiling> = [],
}
  where ceilings.all(ceiling => if rounding is some(to) {
    to.has_step_at(ceiling.limit)
  } else {
    true
  })

pub fn Provisions.is_frozen(self, year: Year) -> Bool {
  claim result == @holds_still(year)

  @freezes.any(span => span.covers(year))
}

// Turns what an index, a formula or a catch-up proposes into the figure for a year with no freeze.
// A rise or a cut is measured from `base` before rounding, and from `last` after it. `reason`
// stands unless a provision changes the figure.
pub fn Provisions.settle(
  self,
  year: Year,
  last: Fraction,
  base: Fraction,
  proposed: Fraction,
  reason: Reason,
) -> Figure {
  claim @allow(year, last, result.published)
  claim result.values() == @settled(year, last.value(), base.value(), proposed.value())
  claim result.has_lost_nothing()

  capped = @cap(year, proposed)
  unrounded = @lift(year, base, capped)
  published = @publish(year, last, unrounded)
  promise: Reason = if @has_minimum_rise(year) { :minimum_rise } else { :protected }
  is_as_proposed = unrounded == capped and published == @round(capped)
  usual_reason = if is_as_proposed { reason } else { promise }
  limit = @ceiling(year) else return Figure { published, unrounded, reason: usual_reason }

  // Protection and minimum rises beat a ceiling, but only as far as the published figure needs.
  most = @publish(year, last, limit)
  is_beaten = limit.is_below(most)
  is_held = most.is_below(published) or (limit.is_below(proposed) and not is_beaten)
  allowed = published.min(most)
  Figure {
    published: allowed,
    unrounded: unrounded.min(limit.max(allowed)),
    reason: if not is_held { usual_reason } else if is_beaten { promise } else { :ceiling },
  }
}

pub data Ceiling { limit: Fraction, span: Span = years.always }

// Returns the lowest of the year's ceilings, or none if it has none.
pub fn Provisions.ceiling(self, year: Year) -> Fraction? {
  claim value_of(result) == lowest_ceiling(@ceilings, year)

  var lowest: Fraction? = none
  for at, ceiling in @ceilings {
    invariant value_of(lowest) == lowest_ceiling(@ceilings[..at], year)

    if ceiling.span.covers(year) { lowest = ceiling.limit.min(lowest else ceiling.limit) }
  }

  lowest
}

pub fn Provisions.cap(self, year: Year, proposed: Fraction) -> Fraction {
  claim result.value() == @capped(year, proposed.value())

  if @ceiling(year) is some(limit) { proposed.min(limit) } else { proposed }
}

pub type Rise = share(Fraction) | cash(Fraction)
pub data MinimumRise { rise: Rise, span: Span = years.always }

fn Rise.added_to(self, amount: Fraction) -> Fraction {
  claim result.value() == @after(amount.value())

  match self {
    :share(share) => amount.times(fraction.one.plus(share))
    :cash(cash) => amount.plus(cash)
  }
}

fn Provisions.has_minimum_rise(self, year: Year) -> Bool {
  @minimum_rises.any(minimum => minimum.span.covers(year))
}

// Returns the least that the year's minimum rises make of `last`, or none if it has none.
fn Provisions.minimum(self, year: Year, last: Fraction) -> Fraction? {
  claim value_of(result) == highest_minimum(@minimum_rises, year, last.value())

  var highest: Fraction? = none
  for at, minimum in @minimum_rises {
    invariant value_of(highest) == highest_minimum(@minimum_rises[..at], year, last.value())

    if not minimum.span.covers(year) { continue }
    raised = minimum.rise.added_to(last)
    highest = (highest else raised).max(raised)
  }

  highest
}

// Raises an unrounded figure as far as protection and minimum rises call for.
pub fn Provisions.lift(self, year: Year, base: Fraction, proposed: Fraction) -> Fraction {
  claim result.value() == @lifted(year, base.value(), proposed.value())

  uncut = if @is_protected { proposed.max(base) } else { proposed }
  uncut.max(@minimum(year, base) else uncut)
}

pub fn Provisions.round(self, exact: Fraction) -> Fraction {
  claim result.value() == @rounded(exact.value())

  if @rounding is some(rule) { rule.apply(exact) } else { exact }
}

fn Provisions.round_up(self, exact: Fraction) -> Fraction {
  claim result.value() == @rounded_up(exact.value())

  if @rounding is some(rule) { Rounding { ..rule, direction: :up }.apply(exact) } else { exact }
}

// Rounds a figure, given the one that was published last year. People are paid the published
// figure, so the promises have to hold after rounding as well as before it.
pub fn Provisions.publish(self, year: Year, last: Fraction, unrounded: Fraction) -> Fraction {
  claim if @is_protected { result.value().is_at_least(last.value()) }
  claim @gives_minimum_rises(year, last, result)
  claim result.value() == @published(year, last.value(), unrounded.value())

  rounded = @round(unrounded)
  uncut = if @is_protected { rounded.max(last) } else { rounded }
  least = @minimum(year, last) else return uncut
  if uncut.is_below(least) { @round_up(least) } else { uncut }
}

// The rest says what the provisions mean, apart from the code above.

pub spec fn Provisions.are_kept(self, year: Year, last: Figure, now: Figure) -> Bool {
  if @is_protected and not now.published.value().is_at_least(last.published.value()) {
    return false
  }

  if @holds_still(year) {
    now.published == last.published and now.unrounded == last.unrounded
  } else {
    @gives_minimum_rises(year, last.published, now.published)
  }
}

// Whether protection and the year's minimum rises let one published figure follow another.
pub spec fn Provisions.allow(self, year: Year, last: Fraction, now: Fraction) -> Bool {
  (not @is_protected or now.value().is_at_least(last.value()))
    and @gives_minimum_rises(year, last, now)
}

pub spec fn Provisions.holds_still(self, year: Year) -> Bool {
  @freezes.any(span => span.first <= year <= span.last)
}

// What these provisions make of a proposal. If it's above the ceiling, the ceiling takes its place.
// Promises then lift it as usual, but no more is published than the ceiling would be, and the
// unrounded figure stops at the higher of that and the ceiling.
pub spec fn Provisions.settled(
  self,
  year: Year,
  last: Rational,
  base: Rational,
  proposed: Rational,
) -> Values {
  opaque

  usual = @values(year, last, @lifted(year, base, @capped(year, proposed)))
  ceiling = lowest_ceiling(@ceilings, year) else return usual
  published = usual.published.min(@published(year, last, ceiling))
  Values { published, unrounded: usual.unrounded.min(ceiling.max(published)) }
}

// An unrounded figure, along with what it's published as.
pub spec fn Provisions.values(self, year: Year, last: Rational, unrounded: Rational) -> Values {
  Values { published: @published(year, last, unrounded), unrounded }
}

pub spec fn Provisions.capped(self, year: Year, proposed: Rational) -> Rational {
  if lowest_ceiling(@ceilings, year) is some(ceiling) { proposed.min(ceiling) } else { proposed }
}

pub spec fn lowest_ceiling(ceilings: [Ceiling], year: Year) -> Rational? {
  claim every ceiling in ceilings {
    if ceiling.covers(year) {
      result is some(lowest) and ceiling.limit.value().is_at_least(lowest)
    }
  }

  claim if result is some(lowest) {
    any ceiling in ceilings { ceiling.covers(year) and lowest == ceiling.limit.value() }
  }

  ceiling = try ceilings.last()
  earlier = lowest_ceiling(ceilings[..ceilings.size - 1], year)
  if not ceiling.covers(year) { return earlier }
  limit = ceiling.limit.value()
  limit.min(earlier else limit)
}

pub spec fn Ceiling.covers(self, year: Year) -> Bool { @span.first <= year <= @span.last }

// The highest of what was proposed, a protected base, and the base after each minimum rise.
pub spec fn Provisions.lifted(self, year: Year, base: Rational, proposed: Rational) -> Rational {
  opaque

  raised = proposed.max(highest_minimum(@minimum_rises, year, base) else proposed)
  if @is_protected { raised.max(base) } else { raised }
}

// The rounded figure, unless that would break a promise about `last`.
pub spec fn Provisions.published(
  self,
  year: Year,
  last: Rational,
  unrounded: Rational,
) -> Rational {
  opaque

  held = if @is_protected { @rounded(unrounded).max(last) } else { @rounded(unrounded) }
  if highest_minimum(@minimum_rises, year, last) is some(least) and held.is_below(least) {
    @rounded_up(least)
  } else {
    held
  }
}

pub spec fn Provisions.rounded(self, exact: Rational) -> Rational {
  if @rounding is some(rule) {
    rounding.rounded(exact, rule.direction, rule.step.value())
  } else {
    exact
  }
}

pub spec fn Provisions.rounded_up(self, exact: Rational) -> Rational {
  if @rounding is some(rule) { rounding.rounded(exact, :up, rule.step.value()) } else { exact }
}

pub spec fn highest_minimum(minimums: [MinimumRise], year: Year, last: Rational) -> Rational? {
  claim every minimum in minimums {
    if minimum.is_due(year) {
      result is some(least) and least.is_at_least(minimum.rise.after(last))
    }
  }

  claim if result is some(least) {
    any minimum in minimums { minimum.is_due(year) and least == minimum.rise.after(last) }
  }

  minimum = try minimums.last()
  earlier = highest_minimum(minimums[..minimums.size - 1], year, last)
  if not minimum.is_due(year) { return earlier }
  raised = minimum.rise.after(last)
  raised.max(earlier else raised)
}

pub spec fn MinimumRise.is_due(self, year: Year) -> Bool { @span.first <= year <= @span.last }

pub spec fn Rise.after(self, last: Rational) -> Rational {
  match self {
    :share(share) => last.times(rational.whole(1).plus(share.value()))
    :cash(cash) => last.plus(cash.value())
  }
}

spec fn Rise.is_given(self, last: Fraction, now: Fraction) -> Bool {
  now.value().is_at_least(@after(last.value()))
}

spec fn value_of(number: Fraction?) -> Rational? { (try number).value() }

spec fn Provisions.gives_minimum_rises(self, year: Year, last: Fraction, now: Fraction) -> Bool {
  every minimum in @minimum_rises {
    if minimum.is_due(year) { minimum.rise.is_given(last, now) }
  }
}

pub proof fn Provisions.publishes_on_step_unless_held(
  self,
  year: Year,
  last: Rational,
  unrounded: Rational,
) {
  spec published = @published(year, last, unrounded)
  claim @rounded(published) == published or (@is_protected and published == last)
  claim if @is_protected { published.is_at_least(last) }

  if @rounding is some(to) and rounding.is_on_step(published, to.step.value()) {
    rounding.leaves_a_step_alone(published, to.direction, to.step.value())
  }
}

pub proof fn Provisions.settles_on_step_unless_held(
  self,
  year: Year,
  last: Rational,
  base: Rational,
  proposed: Rational,
) {
  spec published = @settled(year, last, base, proposed).published
  claim @rounded(published) == published or (@is_protected and published == last)
  claim if @is_protected { published.is_at_least(last) }

  @publishes_on_step_unless_held(year, last, @lifted(year, base, @capped(year, proposed)))
  @publishes_on_step_unless_held(year, last, lowest_ceiling(@ceilings, year) else proposed)
}

pub proof fn Provisions.publishes_a_higher_step_as_it_is(
  self,
  year: Year,
  last: Rational,
  unrounded: Rational,
  higher: Rational,
) {
  require @rounded(higher) == higher, @published(year, last, unrounded).is_below(higher)
  claim @published(year, last, higher) == higher
}

pub proof fn Provisions.publishes_no_more_for_a_lower_step(
  self,
  year: Year,
  last: Rational,
  unrounded: Rational,
  lower: Rational,
) {
  require @rounded(lower) == lower, @published(year, last, unrounded).is_at_least(lower)
  claim @published(year, last, unrounded).is_at_least(@published(year, last, lower))

  @publishing_keeps_order(year, last, unrounded, lower)
  if @rounding is some(to) and lower.is_at_least(unrounded) {
    rounding.keeps_order(lower, unrounded, to.direction, to.step.value())
  }
}

pub proof fn Provisions.publishing_keeps_order(
  self,
  year: Year,
  last: Rational,
  high: Rational,
  low: Rational,
) {
  claim if high.is_at_least(low) {
    @published(year, last, high).is_at_least(@published(year, last, low))
  }

  if @rounding is some(to) and high.is_at_least(low) {
    step = to.step.value()
    rounding.keeps_order(high, low, to.direction, step)
    if highest_minimum(@minimum_rises, year, last) is some(least)
        and @rounded(high).is_at_least(least) {
      rounding.keeps_order(@rounded(high), least, :up, step)
      rounding.leaves_a_step_alone(@rounded(high), :up, step)
    }
  }
}

// A ceiling is on a step, so only a promise publishes more.
pub proof fn Provisions.publishes_the_ceiling_at_least(self, year: Year, last: Rational) {
  claim if lowest_ceiling(@ceilings, year) is some(ceiling) {
    @rounded(ceiling) == ceiling and @published(year, last, ceiling).is_at_least(ceiling)
  }

  if @rounding is some(to) and lowest_ceiling(@ceilings, year) is some(limit) {
    rounding.leaves_a_step_alone(limit, to.direction, to.step.value())
  }
}

// A figure is lifted and published in the usual way, unless that would take it past its ceiling.
pub proof fn Provisions.settles_as_usual_or_is_held(
  self,
  year: Year,
  last: Rational,
  base: Rational,
  proposed: Rational,
) {
  spec now = @settled(year, last, base, proposed)
  spec lifted = @lifted(year, base, @capped(year, proposed))
  spec is_held = lowest_ceiling(@ceilings, year) is some(ceiling)
    and ceiling.is_below(lifted)
    and now.published == @published(year, last, ceiling)
    and now.published.is_at_least(ceiling)
    and (now.unrounded == now.published
      or (@is_protected
        and now.published == last
        and now.unrounded == lifted
        and lifted.is_below(last)))
  claim is_held or now == @values(year, last, lifted)

  @publishes_the_ceiling_at_least(year, last)
  if lowest_ceiling(@ceilings, year) is some(limit) {
    most = @published(year, last, limit)
    @publishing_keeps_order(year, last, limit, lifted)
    @publishing_keeps_order(year, last, lifted, limit)
    @publishes_on_step_unless_held(year, last, limit)
    if @rounded(most) == most and limit.is_below(lifted) and lifted.is_below(most) {
      @publishes_no_more_for_a_lower_step(year, last, limit, most)
      @publishing_keeps_order(year, last, most, lifted)
    }
  }
}

// If a figure is below its ceiling, then a higher proposal needs no lifting.
pub proof fn Provisions.only_caps_a_higher_proposal(
  self,
  year: Year,
  last: Rational,
  base: Rational,
  proposed: Rational,
  higher: Rational,
) {
  spec unrounded = @settled(year, last, base, proposed).unrounded

  require higher.is_at_least(unrounded)
  require if lowest_ceiling(@ceilings, year) is some(ceiling) { unrounded.is_below(ceiling) }

  claim @settled(year, last, base, higher) == @values(year, last, @capped(year, higher))

  @settles_as_usual_or_is_held(year, last, base, proposed)
  @publishes_the_ceiling_at_least(year, last)
  prove @lifted(year, base, @capped(year, higher)) == @capped(year, higher)
}
