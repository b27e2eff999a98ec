// Amounts that grow by an index.
import ./figure { Basis, Figure }
import ./fraction { Fraction }
import ./provisions { Provisions }
import ./rational { Rational }
import ./years { Year }

pub data Growth {
  basis: Basis,
  index: Text,
  catch_ups: Map<Year, Share> = Map(),  // how much of the shortfall each year restores
}

pub type Share = Fraction where it.sign() >= 0 and not fraction.one.is_below(it)

// `factor` is the year's change in the index, such as 1.025 for a rise of 2.5%.
pub fn Growth.next(
  self,
  provisions: Provisions,
  year: Year,
  last: Figure,
  factor: Fraction,
) -> Figure {
  claim provisions.are_kept(year, last, result)
  claim @leads_to(provisions, year, last, factor.value(), result)

  base = last.on(@basis)

  // Where the base would be had it never been frozen. That's uprated along with the amount, so a
  // late catch-up is worth as much as a prompt one.
  last_unfrozen = base.plus(last.shortfall)
  var unfrozen = provisions.lift(year, last_unfrozen, last_unfrozen.times(factor))
  if @basis == :rounded { unfrozen = provisions.publish(year, last_unfrozen, unfrozen) }
  if provisions.is_frozen(year) {
    return Figure { ..last, shortfall: unfrozen.minus(base), reason: :frozen }
  }

  var now = provisions.settle(year, last.published, base, base.times(factor), :indexed)

  // An unfrozen figure that's between steps can be above the published one and below the unrounded.
  if @catch_ups.get(year) is some(share)
      and now.on(@basis).is_below(unfrozen)
      and now.unrounded.is_below(unfrozen) {
    restored = unfrozen.minus(now.unrounded).times(share)
    proof rational.share_of_gap_is_between(now.unrounded.value(), unfrozen.value(), share.value())
    now = provisions.settle(year, last.published, base, now.unrounded.plus(restored), :caught_up)
  }

  Figure { ..now, shortfall: unfrozen.minus(now.on(@basis)) }
}

// The rest says what growth means, apart from the code above.

pub spec fn Growth.leads_to(
  self,
  provisions: Provisions,
  year: Year,
  last: Figure,
  factor: Rational,
  now: Figure,
) -> Bool {
  base = @base(last)
  indexed = grown(provisions, year, base, factor)
  unfrozen = @next_base(provisions, year, base.plus(last.shortfall.value()), factor)
  if provisions.holds_still(year) {
    return now.published == last.published
      and now.unrounded == last.unrounded
      and now.shortfall.value() == unfrozen.minus(base)
  }

  is_behind =
    @next_base(provisions, year, base, factor).is_below(unfrozen) and indexed.is_below(unfrozen)
  unrounded = if @catch_ups.get(year) is some(share) and is_behind {
    indexed.plus(unfrozen.minus(indexed).times(share.value()))
  } else {
    indexed
  }

  provisions.values(year, last.published.value(), unrounded).describes(now)
    and now.shortfall.value() == unfrozen.minus(@base(now))
}

pub spec fn Growth.base(self, last: Figure) -> Rational {
  if @basis == :rounded { last.published.value() } else { last.unrounded.value() }
}

// What a year with no freeze and no catch-up makes of a base.
pub spec fn Growth.next_base(
  self,
  provisions: Provisions,
  year: Year,
  base: Rational,
  factor: Rational,
) -> Rational {
  unrounded = grown(provisions, year, base, factor)
  if @basis == :rounded { provisions.published(year, base, unrounded) } else { unrounded }
}

pub spec fn grown(
  provisions: Provisions,
  year: Year,
  base: Rational,
  factor: Rational,
) -> Rational {
  provisions.lifted(year, base, base.times(factor))
}
