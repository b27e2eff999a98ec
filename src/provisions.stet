// What a rule promises about an amount, whether that amount grows by an index or derives from
// others.
part provisions_spec, proofs/provisions

import ./figure { Figure, Pair, Reason, Values }
import ./fraction { Fraction }
import ./rational { Rational }
import ./rounding { Rounding }
import ./years { Span, Year }

pub data Provisions {
  rounding: Rounding? = none,
  is_protected: Bool = false,
  minimum_rises: List<MinimumRise> = [],
  freezes: List<Span> = [],
  ceilings: List<Ceiling> = [],
}
  where ceilings.all(ceiling => if rounding is some(to) {
    to.has_step_at(ceiling.limit)
  } else {
    true
  })

pub type Rise = share(Fraction) | cash(Fraction)
pub data MinimumRise { rise: Rise, span: Span = years.always }
pub data Ceiling { limit: Fraction, span: Span = years.always }

pub fn Provisions.is_frozen(self, year: Year) -> Bool {
  claim result == @holds_still(year)

  @freezes.any(span => span.covers(year))
}

// Turns what an index, a formula or a catch-up proposes into the figure for a year with no freeze.
// A rise or a cut is measured from `base` before rounding, and from `last` after it. `reason`
// stands unless a provision overrules the proposal.
pub fn Provisions.settle(
  self,
  year: Year,
  last: Fraction,
  base: Fraction,
  proposed: Fraction,
  reason: Reason,
) -> Figure {
  claim @allow(year, last, result.published)
  claim result.values() == @settled(year, last.value(), base.value(), proposed.value())
  claim result.has_lost_nothing()

  lifted = @lift(year, base, @cap(year, proposed))
  usual = Pair { published: @publish(year, last, lifted), unrounded: lifted }
  ceiling = @ceiling(year)
  stopped = ceiling.map(limit => @stop_at(limit, year, last, usual))
  why = @overruling(year, ceiling, proposed, usual, stopped else usual) else reason
  Pair { published, unrounded } = (take stopped else take usual)
  Figure { published, unrounded, reason: why }
}

// Protection and minimum rises beat a ceiling, but only as far as the published figure needs.
fn Provisions.stop_at(self, ceiling: Fraction, year: Year, last: Fraction, usual: Pair) -> Pair {
  published = usual.published.min(@publish(year, last, ceiling))
  Pair { published, unrounded: usual.unrounded.min(ceiling.max(published)) }
}

// Returns the provision that "why" names, or none if the proposal was only rounded. `usual` and
// `now` are the figure before and after it's stopped at its ceiling.
fn Provisions.overruling(
  self,
  year: Year,
  ceiling: Fraction?,
  proposed: Fraction,
  usual: Pair,
  now: Pair,
) -> Reason? {
  if ceiling is some(limit) {
    if limit.is_below(now.published) { return @promise(year) }
    if limit.is_below(proposed) or limit.is_below(usual.published) { return :ceiling }
  }

  promise = try @promise(year)
  if usual.unrounded == proposed and usual.published == @round(proposed) { none } else { promise }
}

// Returns none if the year has no promise. A minimum rise is named ahead of protection.
fn Provisions.promise(self, year: Year) -> Reason? {
  if @minimum_rises.any(minimum => minimum.span.covers(year)) { return :minimum_rise }
  if @is_protected { :protected } else { none }
}

// Returns the lowest of the year's ceilings, or none if it has none.
pub fn Provisions.ceiling(self, year: Year) -> Fraction? {
  claim value_of(result) == lowest_ceiling(@ceilings, year)

  var lowest: Fraction? = none
  for at, ceiling in @ceilings {
    invariant value_of(lowest) == lowest_ceiling(@ceilings[..at], year)

    if ceiling.span.covers(year) { lowest = ceiling.limit.min(lowest else ceiling.limit) }
  }

  lowest
}

pub fn Provisions.cap(self, year: Year, proposed: Fraction) -> Fraction {
  claim result.value() == @capped(year, proposed.value())

  if @ceiling(year) is some(limit) { proposed.min(limit) } else { proposed }
}

fn Rise.added_to(self, amount: Fraction) -> Fraction {
  claim result.value() == @after(amount.value())

  match self {
    :share(share) => amount.times(fraction.one.plus(share))
    :cash(cash) => amount.plus(cash)
  }
}

// Returns the least that the year's minimum rises make of `last`, or none if it has none.
fn Provisions.minimum(self, year: Year, last: Fraction) -> Fraction? {
  claim value_of(result) == highest_minimum(@minimum_rises, year, last.value())

  var highest: Fraction? = none
  for at, minimum in @minimum_rises {
    invariant value_of(highest) == highest_minimum(@minimum_rises[..at], year, last.value())

    if not minimum.span.covers(year) { continue }
    raised = minimum.rise.added_to(last)
    highest = (highest else raised).max(raised)
  }

  highest
}

// Raises an unrounded figure as far as protection and minimum rises call for.
pub fn Provisions.lift(self, year: Year, base: Fraction, proposed: Fraction) -> Fraction {
  claim result.value() == @lifted(year, base.value(), proposed.value())

  uncut = if @is_protected { proposed.max(base) } else { proposed }
  least = @minimum(year, base) else return uncut
  uncut.max(least)
}

pub fn Provisions.round(self, exact: Fraction) -> Fraction {
  claim result.value() == @rounded(exact.value())

  if @rounding is some(rule) { rule.apply(exact) } else { exact }
}

fn Provisions.round_up(self, exact: Fraction) -> Fraction {
  claim result.value() == @rounded_up(exact.value())

  if @rounding is some(rule) { Rounding { ..rule, direction: :up }.apply(exact) } else { exact }
}

// Rounds a figure, given the one that was published last year. People are paid the published
// figure, so the promises have to hold after rounding as well as before it.
pub fn Provisions.publish(self, year: Year, last: Fraction, unrounded: Fraction) -> Fraction {
  claim if @is_protected { result.value().is_at_least(last.value()) }
  claim @gives_minimum_rises(year, last, result)
  claim result.value() == @published(year, last.value(), unrounded.value())

  rounded = @round(unrounded)
  uncut = if @is_protected { rounded.max(last) } else { rounded }
  least = @minimum(year, last) else return uncut
  if uncut.is_below(least) { @round_up(least) } else { uncut }
}
