// What a rule promises about an amount, whether that amount grows by an index or derives from
// others.
import ./figure { Figure, Reason }
import ./fraction { Fraction }
import ./rational { Rational }
import ./rounding { Rounding }
import ./years { Span, Year }

pub data Provisions {
  rounding: Rounding? = none,
  is_protected: Bool = false,
  minimum_rises: List<MinimumRise> = [],
  freezes: List<Span> = [],
}

pub spec fn Provisions.are_kept(self, year: Year, last: Figure, now: Figure) -> Bool {
  if @is_protected and not now.published.value().is_at_least(last.published.value()) {
    return false
  }

  if @freezes.any(span => span.first <= year <= span.last) {
    now.published == last.published and now.unrounded == last.unrounded
  } else {
    @gives_minimum_rises(year, last.published, now.published)
  }
}

// Only protection or a minimum rise can change what was proposed, and only upward.
pub spec fn Provisions.may_lift(self, year: Year, proposed: Rational, lifted: Rational) -> Bool {
  if @is_protected or @has_minimum_rise(year) {
    lifted.is_at_least(proposed)
  } else {
    lifted == proposed
  }
}

pub fn Provisions.is_frozen(self, year: Year) -> Bool { @freezes.any(span => span.covers(year)) }

// Turns what an index or a formula proposes into the year's figure. Before rounding, a rise or a
// cut is measured from `base`. `reason` stands unless a provision changes the figure.
pub fn Provisions.settle(
  self,
  year: Year,
  last: Figure,
  base: Fraction,
  proposed: Fraction,
  reason: Reason,
) -> Figure {
  proved require not @is_frozen(year)
  claim @are_kept(year, last, result)
  claim @may_lift(year, proposed.value(), result.unrounded.value())

  unrounded = @lift(year, base, proposed)
  published = @publish(year, last.published, unrounded)
  if unrounded == proposed and published == @round(proposed) {
    return Figure { published, unrounded, reason }
  }

  Figure {
    published,
    unrounded,
    reason: if @has_minimum_rise(year) { :minimum_rise } else { :protected },
  }
}

pub type Rise = share(Fraction) | cash(Fraction)
pub data MinimumRise { rise: Rise, span: Span = years.always }

spec fn Rise.after(self, last: Rational) -> Rational {
  match self {
    :share(share) => last.times(rational.whole(1).plus(share.value()))
    :cash(cash) => last.plus(cash.value())
  }
}

spec fn Rise.is_given(self, last: Fraction, now: Fraction) -> Bool {
  now.value().is_at_least(@after(last.value()))
}

fn Rise.added_to(self, amount: Fraction) -> Fraction {
  claim result.value() == @after(amount.value())

  match self {
    :share(share) => amount.times(fraction.one.plus(share))
    :cash(cash) => amount.plus(cash)
  }
}

fn Provisions.has_minimum_rise(self, year: Year) -> Bool {
  @minimum_rises.any(minimum => minimum.span.covers(year))
}

// Returns the least that the year's minimum rises make of `last`, or none if it has none.
fn Provisions.minimum(self, year: Year, last: Fraction) -> Fraction? {
  claim (result is not none) == @has_minimum_rise(year)
  claim every minimum in @minimum_rises {
    if minimum.span.covers(year) { result is some(least) and minimum.rise.is_given(last, least) }
  }

  var highest: Fraction? = none
  for at, minimum in @minimum_rises {
    invariant (highest is not none) == @minimum_rises[..at].any(seen => seen.span.covers(year))
    invariant every seen in @minimum_rises[..at] {
      if seen.span.covers(year) { highest is some(least) and seen.rise.is_given(last, least) }
    }

    if not minimum.span.covers(year) { continue }
    raised = minimum.rise.added_to(last)
    highest = (highest else raised).max(raised)
  }

  highest
}

// Raises an unrounded figure as far as protection and minimum rises call for.
pub fn Provisions.lift(self, year: Year, base: Fraction, proposed: Fraction) -> Fraction {
  claim @may_lift(year, proposed.value(), result.value())

  uncut = if @is_protected { proposed.max(base) } else { proposed }
  uncut.max(@minimum(year, base) else uncut)
}

pub fn Provisions.round(self, exact: Fraction) -> Fraction {
  if @rounding is some(rounding) { rounding.apply(exact) } else { exact }
}

fn Provisions.round_up(self, exact: Fraction) -> Fraction {
  if @rounding is some(rounding) {
    Rounding { ..rounding, direction: :up }.apply(exact)
  } else {
    exact
  }
}

// Rounds a figure, given the one that was published last year. People are paid the published
// figure, so the promises have to hold after rounding as well as before it.
fn Provisions.publish(self, year: Year, last: Fraction, unrounded: Fraction) -> Fraction {
  claim if @is_protected { result.value().is_at_least(last.value()) }
  claim @gives_minimum_rises(year, last, result)
  claim if not @is_protected and @minimum_rises.is_empty() { result == @round(unrounded) }

  rounded = @round(unrounded)
  uncut = if @is_protected { rounded.max(last) } else { rounded }
  least = @minimum(year, last) else return uncut
  if uncut.is_below(least) { @round_up(least) } else { uncut }
}

spec fn Provisions.gives_minimum_rises(self, year: Year, last: Fraction, now: Fraction) -> Bool {
  every minimum in @minimum_rises {
    if minimum.span.first <= year <= minimum.span.last { minimum.rise.is_given(last, now) }
  }
}
