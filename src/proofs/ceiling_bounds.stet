// What a ceiling guarantees. `Rule.next` is proved to meet `leads_to`, so this holds of it.
import ../figure { Figure, Figures, Values }
import ../fraction { Fraction }
import ../provisions { Provisions, highest_minimum, lowest_ceiling }
import ../rational { Rational }
import ../rounding
import ../rule { Factors, Rule }
import ../years { Year }

// No index, formula, catch-up or set figure takes an amount above a ceiling. A figure that's above
// one is just what was promised from last year's.
pub proof fn only_a_promise_passes_a_ceiling(
  rule: Rule,
  year: Year,
  last: Figure,
  factors: Factors,
  sources: Figures,
  now: Figure,
  ceiling: Rational,
) {
  require rule.leads_to(year, last, factors, sources, now), not rule.provisions.holds_still(year)
  require lowest_ceiling(rule.provisions.ceilings, year) == ceiling

  spec provisions = rule.provisions
  spec before = last.published.value()
  spec published = now.published.value()
  spec unrounded = now.unrounded.value()
  claim if ceiling.is_below(published) { is_owed(provisions, year, before, published, ceiling) }
  claim ceiling.max(published).is_at_least(unrounded)
  claim if ceiling.is_below(unrounded) {
    unrounded == published or is_promised(provisions, year, rule.base(last), unrounded)
  }

  if rule.set_figures.has(year) { return }
  proposed = rule.proposal(last, factors, sources) else return
  settles_within(provisions, year, before, rule.base(last), proposed, ceiling)
  if now.values() != provisions.settled(year, before, rule.base(last), proposed) {
    // It has caught up.
    prove ceiling.is_at_least(unrounded)
      and published == provisions.published(year, before, unrounded)
    publishes_within(provisions, year, before, unrounded, ceiling)
  }
}

proof fn settles_within(
  provisions: Provisions,
  year: Year,
  last: Rational,
  last_base: Rational,
  proposed: Rational,
  ceiling: Rational,
) {
  require lowest_ceiling(provisions.ceilings, year) == ceiling

  spec now = provisions.settled(year, last, last_base, proposed)
  claim if ceiling.is_below(now.published) {
    is_owed(provisions, year, last, now.published, ceiling)
  }

  claim if ceiling.is_below(now.unrounded) {
    now.unrounded == now.published or is_promised(provisions, year, last_base, now.unrounded)
  }

  lifted = provisions.lifted(year, last_base, provisions.capped(year, proposed))
  prove if ceiling.is_below(lifted) { is_promised(provisions, year, last_base, lifted) }
  publishes_within(provisions, year, last, ceiling, ceiling)
  provisions.publishes_the_ceiling_at_least(year, last)
  if provisions.published(year, last, lifted).is_at_least(ceiling) {
    provisions.publishes_no_more_for_a_lower_step(year, last, lifted, ceiling)
  }
}

proof fn publishes_within(
  provisions: Provisions,
  year: Year,
  last: Rational,
  unrounded: Rational,
  ceiling: Rational,
) {
  require lowest_ceiling(provisions.ceilings, year) == ceiling, ceiling.is_at_least(unrounded)

  spec published = provisions.published(year, last, unrounded)
  claim if ceiling.is_below(published) { is_owed(provisions, year, last, published, ceiling) }

  provisions.publishes_the_ceiling_at_least(year, last)
  if provisions.rounding is some(to) {
    step = to.step.value()
    rounding.keeps_order(ceiling, unrounded, to.direction, step)
    if highest_minimum(provisions.minimum_rises, year, last) is some(least)
        and ceiling.is_at_least(least) {
      rounding.keeps_order(ceiling, least, :up, step)
      rounding.leaves_a_step_alone(ceiling, :up, step)
    }
  }
}

// Whether `now` is a protected `last`, or the first step to give a minimum rise that the ceiling
// wouldn't.
spec fn is_owed(
  provisions: Provisions,
  year: Year,
  last: Rational,
  now: Rational,
  ceiling: Rational,
) -> Bool {
  (provisions.is_protected and now == last) or any minimum in provisions.minimum_rises {
    minimum.is_due(year)
      and ceiling.is_below(minimum.rise.after(last))
      and now == provisions.rounded_up(minimum.rise.after(last))
  }
}

// The same for an unrounded figure, which has no steps.
spec fn is_promised(provisions: Provisions, year: Year, last: Rational, now: Rational) -> Bool {
  (provisions.is_protected and now == last) or any minimum in provisions.minimum_rises {
    minimum.is_due(year) and now == minimum.rise.after(last)
  }
}

// If the index or formula gives more, both figures are the ceiling whenever it may be published.
pub proof fn gets_the_ceiling_unless_promised_more(
  rule: Rule,
  year: Year,
  last: Figure,
  factors: Factors,
  sources: Figures,
  now: Figure,
  ceiling: Fraction,
) {
  require rule.leads_to(year, last, factors, sources, now), not rule.provisions.holds_still(year)
  require not rule.set_figures.has(year)
  require lowest_ceiling(rule.provisions.ceilings, year) == ceiling.value()
  require rule.proposal(last, factors, sources) is some(more) and ceiling.value().is_below(more)
  require rule.provisions.allow(year, last.published, ceiling)
  claim now.values() == Values { published: ceiling.value(), unrounded: ceiling.value() }

  rule.provisions.publishes_the_ceiling_at_least(year, last.published.value())
  proposed = rule.proposal(last, factors, sources) else return
  settles_on_the_ceiling(
    rule.provisions,
    year,
    last.published.value(),
    rule.base(last),
    proposed,
    ceiling.value(),
  )
}

proof fn settles_on_the_ceiling(
  provisions: Provisions,
  year: Year,
  last: Rational,
  last_base: Rational,
  proposed: Rational,
  ceiling: Rational,
) {
  require lowest_ceiling(provisions.ceilings, year) == ceiling, ceiling.is_below(proposed)
  require provisions.published(year, last, ceiling) == ceiling
  claim provisions.settled(year, last, last_base, proposed)
    == Values { published: ceiling, unrounded: ceiling }

  provisions.publishing_keeps_order(
    year,
    last,
    provisions.lifted(year, last_base, ceiling),
    ceiling,
  )
}

// Whatever an amount's provisions, a lower index or formula gives no more in either figure.
pub proof fn lower_proposal_gives_no_more(
  provisions: Provisions,
  year: Year,
  last: Rational,
  last_base: Rational,
  higher: Rational,
  lower: Rational,
) {
  require higher.is_at_least(lower)

  spec high = provisions.settled(year, last, last_base, higher)
  spec low = provisions.settled(year, last, last_base, lower)
  claim high.published.is_at_least(low.published) and high.unrounded.is_at_least(low.unrounded)

  provisions.publishing_keeps_order(
    year,
    last,
    provisions.lifted(year, last_base, provisions.capped(year, higher)),
    provisions.lifted(year, last_base, provisions.capped(year, lower)),
  )
}
