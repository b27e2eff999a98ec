// What the provisions mean, in the terms that claims use. It's written apart from their code, so
// that one slip can't change both.
part of provisions

pub spec fn Provisions.are_kept(self, year: Year, last: Figure, now: Figure) -> Bool {
  if @is_protected and not now.published.value().is_at_least(last.published.value()) {
    return false
  }

  if @holds_still(year) {
    now.published == last.published and now.unrounded == last.unrounded
  } else {
    @gives_minimum_rises(year, last.published, now.published)
  }
}

// Whether protection and the year's minimum rises let one published figure follow another.
pub spec fn Provisions.allow(self, year: Year, last: Fraction, now: Fraction) -> Bool {
  (not @is_protected or now.value().is_at_least(last.value()))
    and @gives_minimum_rises(year, last, now)
}

pub spec fn Provisions.holds_still(self, year: Year) -> Bool {
  @freezes.any(span => span.first <= year <= span.last)
}

// What these provisions make of a proposal. If it's above the ceiling, the ceiling takes its place.
// Promises then lift it as usual, but no more is published than the ceiling would be, and the
// unrounded figure stops at the higher of that and the ceiling.
pub spec fn Provisions.settled(
  self,
  year: Year,
  last: Rational,
  base: Rational,
  proposed: Rational,
) -> Values {
  opaque

  usual = @values(year, last, @lifted(year, base, @capped(year, proposed)))
  ceiling = lowest_ceiling(@ceilings, year) else return usual
  published = usual.published.min(@published(year, last, ceiling))
  Values { published, unrounded: usual.unrounded.min(ceiling.max(published)) }
}

// An unrounded figure, along with what it's published as.
pub spec fn Provisions.values(self, year: Year, last: Rational, unrounded: Rational) -> Values {
  Values { published: @published(year, last, unrounded), unrounded }
}

pub spec fn Provisions.capped(self, year: Year, proposed: Rational) -> Rational {
  if lowest_ceiling(@ceilings, year) is some(ceiling) { proposed.min(ceiling) } else { proposed }
}

pub spec fn lowest_ceiling(ceilings: [Ceiling], year: Year) -> Rational? {
  claim every ceiling in ceilings {
    if ceiling.covers(year) {
      result is some(lowest) and ceiling.limit.value().is_at_least(lowest)
    }
  }

  claim if result is some(lowest) {
    any ceiling in ceilings { ceiling.covers(year) and lowest == ceiling.limit.value() }
  }

  ceiling = try ceilings.last()
  earlier = lowest_ceiling(ceilings[..ceilings.size - 1], year)
  if not ceiling.covers(year) { return earlier }
  limit = ceiling.limit.value()
  limit.min(earlier else limit)
}

pub spec fn Ceiling.covers(self, year: Year) -> Bool { @span.first <= year <= @span.last }

// The highest of what was proposed, a protected base, and the base after each minimum rise.
pub spec fn Provisions.lifted(self, year: Year, base: Rational, proposed: Rational) -> Rational {
  opaque

  raised = proposed.max(highest_minimum(@minimum_rises, year, base) else proposed)
  if @is_protected { raised.max(base) } else { raised }
}

// The rounded figure, unless that would break a promise about `last`.
pub spec fn Provisions.published(
  self,
  year: Year,
  last: Rational,
  unrounded: Rational,
) -> Rational {
  opaque

  held = if @is_protected { @rounded(unrounded).max(last) } else { @rounded(unrounded) }
  if highest_minimum(@minimum_rises, year, last) is some(least) and held.is_below(least) {
    @rounded_up(least)
  } else {
    held
  }
}

pub spec fn Provisions.rounded(self, exact: Rational) -> Rational {
  if @rounding is some(rule) {
    rounding.rounded(exact, rule.direction, rule.step.value())
  } else {
    exact
  }
}

pub spec fn Provisions.rounded_up(self, exact: Rational) -> Rational {
  if @rounding is some(rule) { rounding.rounded(exact, :up, rule.step.value()) } else { exact }
}

pub spec fn highest_minimum(minimums: [MinimumRise], year: Year, last: Rational) -> Rational? {
  claim every minimum in minimums {
    if minimum.is_due(year) {
      result is some(least) and least.is_at_least(minimum.rise.after(last))
    }
  }

  claim if result is some(least) {
    any minimum in minimums { minimum.is_due(year) and least == minimum.rise.after(last) }
  }

  minimum = try minimums.last()
  earlier = highest_minimum(minimums[..minimums.size - 1], year, last)
  if not minimum.is_due(year) { return earlier }
  raised = minimum.rise.after(last)
  raised.max(earlier else raised)
}

pub spec fn MinimumRise.is_due(self, year: Year) -> Bool { @span.first <= year <= @span.last }

pub spec fn Rise.after(self, last: Rational) -> Rational {
  match self {
    :share(share) => last.times(rational.whole(1).plus(share.value()))
    :cash(cash) => last.plus(cash.value())
  }
}

spec fn Rise.is_given(self, last: Fraction, now: Fraction) -> Bool {
  now.value().is_at_least(@after(last.value()))
}

spec fn value_of(number: Fraction?) -> Rational? { (try number).value() }

spec fn Provisions.gives_minimum_rises(self, year: Year, last: Fraction, now: Fraction) -> Bool {
  every minimum in @minimum_rises {
    if minimum.is_due(year) { minimum.rise.is_given(last, now) }
  }
}
