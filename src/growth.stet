// Amounts that grow by an index.
import ./figure { Basis, Figure, Values }
import ./fraction { Fraction }
import ./provisions { Provisions }
import ./rational { Rational }
import ./unfrozen
import ./years { Year }

pub data Growth {
  basis: Basis,
  index: Text,
  catch_ups: Map<Year, Share> = Map(),  // how far each goes toward the unfrozen figure
}

pub type Share = Fraction where it.sign() >= 0 and not fraction.one.is_below(it)

// `factor` is the year's change in the index, such as 1.025 for a rise of 2.5%.
pub fn Growth.next(
  self,
  provisions: Provisions,
  year: Year,
  last: Figure,
  factor: Fraction,
) -> Figure {
  claim provisions.are_kept(year, last, result)
  claim @leads_to(provisions, year, last, factor.value(), result)

  is_frozen = provisions.is_frozen(year)
  now = unfrozen.next(last, is_frozen, from => @ordinary(provisions, year, from, factor))
  if is_frozen { return now }
  share = @catch_ups.get(year) else return now

  // An unfrozen figure that's between steps can be above the published one and below the unrounded.
  // Protection or a minimum rise can put it above the ceiling.
  never_frozen = unfrozen.of(now)
  (base, aim) = (last.on(@basis), never_frozen.on(@basis))
  is_behind = now.on(@basis).is_below(aim) and now.unrounded.is_below(provisions.cap(year, aim))
  if not is_behind { return now }

  proposed = now.unrounded.plus(aim.minus(now.unrounded).times(share))
  proof rational.share_of_gap_is_between(now.unrounded.value(), aim.value(), share.value())
  proof provisions.only_caps_a_higher_proposal(
    year,
    last.published.value(),
    base.value(),
    base.value().times(factor.value()),
    proposed.value(),
  )
  unfrozen.record(provisions.settle(year, last.published, base, proposed, :caught_up), never_frozen)
}

fn Growth.ordinary(
  self,
  provisions: Provisions,
  year: Year,
  last: Figure,
  factor: Fraction,
) -> Figure {
  claim provisions.allow(year, last.published, result.published)
  claim result.values() == @indexed(provisions, year, last.values(), factor.value())

  base = last.on(@basis)
  provisions.settle(year, last.published, base, base.times(factor), :indexed)
}

// The rest says what growth means, apart from the code above.

pub spec fn Growth.leads_to(
  self,
  provisions: Provisions,
  year: Year,
  last: Figure,
  factor: Rational,
  now: Figure,
) -> Bool {
  indexed = @indexed(provisions, year, last.values(), factor)
  never_frozen = @indexed(provisions, year, last.unfrozen_values(), factor)
  if now.unfrozen_values() != never_frozen { return false }
  if provisions.holds_still(year) {
    return now.published == last.published and now.unrounded == last.unrounded
  }

  aim = @base(never_frozen)
  is_behind =
    @base(indexed).is_below(aim) and indexed.unrounded.is_below(provisions.capped(year, aim))
  if @catch_ups.get(year) is some(share) and is_behind {
    caught_up = indexed.unrounded.plus(aim.minus(indexed.unrounded).times(share.value()))
    now.values()
      == provisions.values(year, last.published.value(), provisions.capped(year, caught_up))
  } else {
    now.values() == indexed
  }
}

pub spec fn Growth.base(self, values: Values) -> Rational {
  if @basis == :rounded { values.published } else { values.unrounded }
}

// What a year with no freeze and no catch-up makes of last year's figure.
pub spec fn Growth.indexed(
  self,
  provisions: Provisions,
  year: Year,
  last: Values,
  factor: Rational,
) -> Values {
  provisions.settled(year, last.published, @base(last), @base(last).times(factor))
}
