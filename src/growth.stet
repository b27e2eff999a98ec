// Amounts that grow by an index.
import ./figure { Basis, Figure }
import ./fraction { Fraction }
import ./provisions { Provisions }
import ./years { Year }

pub data Growth {
  basis: Basis,
  index: Text,
  catch_ups: Map<Year, Fraction> = Map(),  // the share of the shortfall that each year restores
}

// `factor` is the year's change in the index, such as 1.025 for a rise of 2.5%.
pub fn Growth.next(
  self,
  provisions: Provisions,
  year: Year,
  last: Figure,
  factor: Fraction,
) -> Figure {
  claim provisions.are_kept(year, last, result)

  base = last.on(@basis)

  // The shortfall is uprated along with the amount, so a late catch-up is worth as much as a prompt
  // one.
  unfrozen_base = base.plus(last.shortfall)
  unfrozen = provisions.lift(year, unfrozen_base, unfrozen_base.times(factor))
  if provisions.is_frozen(year) {
    return Figure { ..last, shortfall: unfrozen.minus(base), reason: :frozen }
  }

  var now = provisions.settle(year, last, base, base.times(factor), :indexed)
  if @catch_ups.get(year) is some(share) and now.unrounded.is_below(unfrozen) {
    restored = unfrozen.minus(now.unrounded).times(share)
    now = provisions.settle(year, last, base, now.unrounded.plus(restored), :caught_up)
  }

  Figure { ..now, shortfall: unfrozen.minus(now.unrounded) }
}
