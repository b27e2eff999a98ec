// How far a published figure can be from its unrounded one. What it's above that by is its *lead*.
// `Rule.next` is proved to meet `leads_to`, so this holds of it.
import ./catch_up_bounds
import ../figure { Figure, Figures }
import ../provisions { Provisions, Rise, highest_minimum, lowest_ceiling }
import ../rational { Rational }
import ../rounding
import ../rule { Factors, Rule }
import ../years { Year }

pub proof fn published_figure_stays_near(
  rule: Rule,
  year: Year,
  last: Figure,
  factors: Factors,
  sources: Figures,
  now: Figure,
) {
  require rule.leads_to(year, last, factors, sources, now), not rule.provisions.holds_still(year)
  require not rule.set_figures.has(year)  // `leads_to` says that a set figure has no lead at all.

  spec published = now.published.value()
  spec unrounded = now.unrounded.value()

  // Under a ceiling, protection may hold both figures at last year's, even between steps.
  spec is_held_with_no_lead = lowest_ceiling(rule.provisions.ceilings, year) is not none
    and rule.provisions.is_protected
    and published == last.published.value()
    and published == unrounded
  claim if rule.provisions.rounding is some(to) and not is_held_with_no_lead {
    is_near(
      rule.provisions,
      to.step.value(),
      year,
      last.published.value(),
      rule.base(last),
      published,
      unrounded,
    )
  }

  // Growing from the rounded figure leaves no lead to carry over.
  claim if rule.provisions.rounding is some(to)
      and rule.method is :grown(growth)
      and growth.basis == :rounded {
    published.minus(unrounded).is_below(to.step.value())
  }

  // So the "never rounded" figures are just that.
  claim if rule.provisions.rounding is none and last.published == last.unrounded {
    published == unrounded
  }

  if rule.method is :grown(growth) and factors.get(growth.index) is some(factor) {
    catch_up_bounds.stops_at_the_unfrozen_figure(
      growth,
      rule.provisions,
      year,
      last,
      factor.value(),
      now,
    )
  }

  proposed = rule.proposal(last, factors, sources) else return
  (provisions, before) = (rule.provisions, last.published.value())
  is_as_usual = keeps_promises(provisions, year, rule.base(last), unrounded)
    and published == provisions.published(year, before, unrounded)
  if not is_as_usual {
    prove now.values() == provisions.settled(year, before, rule.base(last), proposed) by {
      provisions.settles_as_usual_or_is_held(year, before, rule.base(last), proposed)
    }

    a_ceiling_adds_no_lead(provisions, year, before, rule.base(last), proposed)
  } else if rule.provisions.rounding is some(to) {
    promises_bound_the_lead(
      rule.provisions,
      to,
      year,
      last.published.value(),
      rule.base(last),
      unrounded,
    )
  }

  rational.zero_changes_nothing(last.published.value())
  rational.zero_changes_nothing(published.minus(unrounded))
  prove every rise: Rise { carried(rise, rational.whole(0)) == rational.whole(0) } by {
    if rise is :share(share) {
      rational.zero_changes_nothing(rational.whole(1).plus(share.value()))
    }
  }
}

// A published figure is never a whole step below its unrounded one. It's a whole step above only to
// keep a promise about `last`, and then its lead is limited by the one that `last` had over `base`.
spec fn is_near(
  provisions: Provisions,
  step: Rational,
  year: Year,
  last: Rational,
  base: Rational,
  published: Rational,
  unrounded: Rational,
) -> Bool {
  lead = published.minus(unrounded)
  earlier_lead = last.minus(base)
  if not unrounded.minus(published).is_below(step) { return false }
  if provisions.is_protected and published == last and earlier_lead.is_at_least(lead) {
    return true
  }

  if not rounding.is_on_step(published, step) { return false }

  lead.is_below(step) or any minimum in provisions.minimum_rises {
    minimum.is_due(year) and lead.minus(carried(minimum.rise, earlier_lead)).is_below(step)
  }
}

// What a minimum rise makes of last year's lead.
spec fn carried(rise: Rise, lead: Rational) -> Rational {
  match rise {
    :share(share) => lead.times(rational.whole(1).plus(share.value()))
    :cash(_) => lead
  }
}

spec fn keeps_promises(
  provisions: Provisions,
  year: Year,
  base: Rational,
  unrounded: Rational,
) -> Bool {
  (not provisions.is_protected or unrounded.is_at_least(base))
    and unrounded.is_at_least(highest_minimum(provisions.minimum_rises, year, base) else unrounded)
}

// A figure that a ceiling holds has no lead, or else is last year's, with no more lead than it had.
proof fn a_ceiling_adds_no_lead(
  provisions: Provisions,
  year: Year,
  last: Rational,
  base: Rational,
  proposed: Rational,
) {
  spec now = provisions.settled(year, last, base, proposed)

  require not keeps_promises(provisions, year, base, now.unrounded)
    or now.published != provisions.published(year, last, now.unrounded)

  spec is_last = provisions.is_protected and now.published == last
  claim lowest_ceiling(provisions.ceilings, year) is not none
  claim now.published == now.unrounded or (is_last and base.is_below(last))
  claim if provisions.rounding is some(to) and not (is_last and now.published == now.unrounded) {
    is_near(provisions, to.step.value(), year, last, base, now.published, now.unrounded)
  }

  provisions.settles_as_usual_or_is_held(year, last, base, proposed)
  provisions.publishes_on_step_unless_held(
    year,
    last,
    lowest_ceiling(provisions.ceilings, year) else last,
  )
  rational.zero_changes_nothing(now.published)
  if now.published != now.unrounded {
    rational.minus_keeps_order(now.unrounded, base, last)
    rational.minus_keeps_order(last, now.unrounded, last)
  }
}

proof fn promises_bound_the_lead(
  provisions: Provisions,
  to: rounding.Rounding,
  year: Year,
  last: Rational,
  base: Rational,
  unrounded: Rational,
) {
  require provisions.rounding == to, keeps_promises(provisions, year, base, unrounded)

  spec published = provisions.published(year, last, unrounded)
  claim is_near(provisions, to.step.value(), year, last, base, published, unrounded)

  step = to.step.value()
  rounded = provisions.rounded(unrounded)
  rounding.goes_to_a_neighbor(unrounded, to.direction, step)
  least = highest_minimum(provisions.minimum_rises, year, last) else rounded
  rounding.goes_to_a_neighbor(least, :up, step)
  rational.minus_keeps_order(published, rounded, unrounded)
  if provisions.is_protected { rational.minus_keeps_order(unrounded, base, last) }
  prove every minimum in provisions.minimum_rises {
    if minimum.is_due(year) and published.minus(minimum.rise.after(last)).is_below(step) {
      published.minus(unrounded).minus(carried(minimum.rise, last.minus(base))).is_below(step)
    }
  } by {
    rise_carries_the_lead(minimum.rise, last, base)
    rational.higher_base_narrows_gap(
      published,
      unrounded,
      minimum.rise.after(base),
      minimum.rise.after(last),
      step,
    )
  }
}

proof fn rise_carries_the_lead(rise: Rise, last: Rational, base: Rational) {
  claim rise.after(last).minus(rise.after(base)) == carried(rise, last.minus(base))

  match rise {
    :share(share) => rational.factor_scales_gap(last, base, rational.whole(1).plus(share.value()))
    :cash(cash) => rational.shift_keeps_gap(last, base, cash.value())
  }
}
