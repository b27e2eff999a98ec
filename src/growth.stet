// Amounts that grow by an index.
import ./figure { Basis, Figure, Values }
import ./fraction { Fraction }
import ./provisions { Provisions }
import ./rational { Rational }
import ./years { Year }

pub data Growth {
  basis: Basis,
  index: Text,
  catch_ups: Map<Year, Share> = Map(),  // how much of the shortfall each year restores
}

pub type Share = Fraction where it.sign() >= 0 and not fraction.one.is_below(it)

// `factor` is the year's change in the index, such as 1.025 for a rise of 2.5%.
pub fn Growth.next(
  self,
  provisions: Provisions,
  year: Year,
  last: Figure,
  factor: Fraction,
) -> Figure {
  claim provisions.are_kept(year, last, result)
  claim @leads_to(provisions, year, last, factor.value(), result)

  base = last.on(@basis)
  never_frozen = @never_frozen(provisions, year, last, factor)
  unfrozen = never_frozen.on(@basis)
  unfrozen_published = if @basis == :unrounded { never_frozen.published } else { none }
  if provisions.is_frozen(year) {
    return Figure { ..last, shortfall: unfrozen.minus(base), unfrozen_published, reason: :frozen }
  }

  var now = provisions.settle(year, last.published, base, base.times(factor), :indexed)

  // An unfrozen figure that's between steps can be above the published one and below the unrounded.
  // Protection or a minimum rise can put it above the ceiling.
  if @catch_ups.get(year) is some(share)
      and now.on(@basis).is_below(unfrozen)
      and now.unrounded.is_below(provisions.cap(year, unfrozen)) {
    restored = unfrozen.minus(now.unrounded).times(share)
    proof rational.share_of_gap_is_between(now.unrounded.value(), unfrozen.value(), share.value())
    proof provisions.only_caps_a_higher_proposal(
      year,
      last.published.value(),
      base.value(),
      base.value().times(factor.value()),
      now.unrounded.value().plus(restored.value()),
    )
    now = provisions.settle(year, last.published, base, now.unrounded.plus(restored), :caught_up)
  }

  Figure { ..now, shortfall: unfrozen.minus(now.on(@basis)), unfrozen_published }
}

// Where the amount would be had it never been frozen. That's uprated along with the amount, so a
// late catch-up is worth as much as a prompt one.
fn Growth.never_frozen(
  self,
  provisions: Provisions,
  year: Year,
  last: Figure,
  factor: Fraction,
) -> Figure {
  claim result.values() == @indexed(provisions, year, @unfrozen(provisions, last), factor.value())

  base = last.on(@basis).plus(last.shortfall)

  // What it would have published decides whether a ceiling may cut its base.
  published = if @basis == :rounded {
    base
  } else if last.unfrozen_published is some(known) {
    known
  } else if last.shortfall.sign() == 0 {
    last.published
  } else {
    provisions.round(base)  // An earlier release saved it.
  }

  provisions.settle(year, published, base, base.times(factor), :indexed)
}

// The rest says what growth means, apart from the code above.

pub spec fn Growth.leads_to(
  self,
  provisions: Provisions,
  year: Year,
  last: Figure,
  factor: Rational,
  now: Figure,
) -> Bool {
  indexed = @indexed(provisions, year, last.values(), factor)
  never_frozen = @indexed(provisions, year, @unfrozen(provisions, last), factor)
  unfrozen = @base(never_frozen)
  is_recorded = match now.unfrozen_published {
    some(published) => @basis == :unrounded and published.value() == never_frozen.published
    none => @basis == :rounded
  }

  if not is_recorded or now.shortfall.value() != unfrozen.minus(@base(now.values())) {
    return false
  }

  if provisions.holds_still(year) {
    return now.published == last.published and now.unrounded == last.unrounded
  }

  is_behind = @base(indexed).is_below(unfrozen)
    and indexed.unrounded.is_below(provisions.capped(year, unfrozen))
  if @catch_ups.get(year) is some(share) and is_behind {
    caught_up = indexed.unrounded.plus(unfrozen.minus(indexed.unrounded).times(share.value()))
    now.values()
      == provisions.values(year, last.published.value(), provisions.capped(year, caught_up))
  } else {
    now.values() == indexed
  }
}

pub spec fn Growth.base(self, values: Values) -> Rational {
  if @basis == :rounded { values.published } else { values.unrounded }
}

// What a year with no freeze and no catch-up makes of last year's figure.
pub spec fn Growth.indexed(
  self,
  provisions: Provisions,
  year: Year,
  last: Values,
  factor: Rational,
) -> Values {
  provisions.settled(year, last.published, @base(last), @base(last).times(factor))
}

// What a figure records of where it would be with no freezes, as far as next year's depends on it.
pub spec fn Growth.unfrozen(self, provisions: Provisions, figure: Figure) -> Values {
  base = @base(figure.values()).plus(figure.shortfall.value())
  published = match figure.unfrozen_published {
    _ if @basis == :rounded => base
    some(known) => known.value()
    none if figure.shortfall.top() == 0 => figure.published.value()
    none => provisions.rounded(base)
  }

  Values { published, unrounded: base }
}
