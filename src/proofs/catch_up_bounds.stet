// What a catch-up can never do. `Growth.next` is proved to meet `leads_to`, so this holds of it.
import ../figure { Figure, Figures, Values }
import ../growth { Growth }
import ../provisions { Provisions }
import ../rational { Rational }
import ../rounding
import ../rule { Factors, Rule }
import ../years { Year }

// A catch-up never cuts, and goes no further than the unfrozen figure. A full one gets there, or
// else to the ceiling.
pub proof fn stops_at_the_unfrozen_figure(
  rule: Growth,
  provisions: Provisions,
  year: Year,
  last: Figure,
  factor: Rational,
  now: Figure,
) {
  require rule.leads_to(provisions, year, last, factor, now), not provisions.holds_still(year)

  spec ordinary = rule.indexed(provisions, year, last.values(), factor)
  spec indexed = ordinary.unrounded
  spec before = last.unfrozen_values()
  spec aim = rule.base(rule.indexed(provisions, year, before, factor))
  spec highest = indexed.max(provisions.capped(year, aim))
  claim now.unrounded.value().is_at_least(indexed)
  claim highest.is_at_least(now.unrounded.value())
  claim if rule.catch_ups.get(year) is some(share) and share.value() == rational.whole(1) {
    now.unrounded.value() == if rule.base(ordinary).is_below(aim) { highest } else { indexed }
  }

  if rule.catch_ups.get(year) is some(share) and indexed.is_below(aim) {
    rational.share_of_gap_is_between(indexed, aim, share.value())
  }
}

// An amount opens having lost nothing, so until it's frozen, it gets just its indexed rise.
pub proof fn gives_nothing_without_a_freeze(
  rule: Growth,
  provisions: Provisions,
  year: Year,
  last: Figure,
  factor: Rational,
  now: Figure,
) {
  require rule.leads_to(provisions, year, last, factor, now), not provisions.holds_still(year)
  require last.has_lost_nothing()
  claim now.values() == rule.indexed(provisions, year, last.values(), factor)
  claim now.has_lost_nothing()
}

// Whether `figure` says that with no freezes it would stand just where its twin does.
spec fn tracks(figure: Figure, twin: Figure) -> Bool {
  figure.unfrozen_values() == twin.values() and twin.has_lost_nothing()
}

// This asks nothing of last year's rule, so it holds however a rule is edited between years.
pub proof fn tracks_an_unfrozen_twin(
  rule: Rule,
  year: Year,
  factors: Factors,
  sources: Figures,
  last: Figure,
  now: Figure,
  twin_last: Figure,
  twin_now: Figure,
) {
  spec never_frozen = Rule { ..rule, provisions: Provisions { ..rule.provisions, freezes: [] } }

  require tracks(last, twin_last), rule.leads_to(year, last, factors, sources, now)
  require never_frozen.leads_to(year, twin_last, factors, sources, twin_now)

  claim tracks(now, twin_now)
}

// Whatever the rule was before, a catch-up takes neither the figure that the amount grows from nor
// the published one past the twin's.
pub proof fn never_passes_an_unfrozen_twin(
  rule: Growth,
  provisions: Provisions,
  year: Year,
  factor: Rational,
  last: Figure,
  now: Figure,
  twin_last: Figure,
  twin_now: Figure,
) {
  require tracks(last, twin_last), not provisions.holds_still(year)
  require rule.leads_to(provisions, year, last, factor, now)
  require rule.leads_to(Provisions { ..provisions, freezes: [] }, year, twin_last, factor, twin_now)

  spec ordinary = rule.indexed(provisions, year, last.values(), factor)
  spec twin = twin_now.values()
  claim rule.base(ordinary).max(rule.base(twin)).is_at_least(rule.base(now.values()))
  claim ordinary.published.max(twin.published).is_at_least(now.published.value())

  never_frozen = Provisions { ..provisions, freezes: [] }
  gives_nothing_without_a_freeze(rule, never_frozen, year, twin_last, factor, twin_now)
  prove twin == rule.indexed(provisions, year, twin_last.values(), factor)
  stops_at_the_unfrozen_figure(rule, provisions, year, last, factor, now)
  if now.values() != ordinary {
    (before, base, aim) =
      (last.published.value(), rule.base(last.values()), provisions.capped(year, rule.base(twin)))
    prove ordinary.unrounded.is_below(aim)
      and now.published.value() == provisions.published(year, before, now.unrounded.value())
    provisions.settles_as_usual_or_is_held(year, before, base, base.times(factor))
    prove ordinary.published == provisions.published(year, before, ordinary.unrounded)
    provisions.publishing_keeps_order(year, before, aim, now.unrounded.value())
    prove ordinary.published.max(provisions.rounded(aim))
        .is_at_least(provisions.published(year, before, aim)) by {
      only_rounding_publishes_more(provisions, year, before, ordinary.unrounded, aim)
    }

    aim_rounds_to_no_more(rule, provisions, year, twin_last.values(), factor)
  }
}

proof fn only_rounding_publishes_more(
  provisions: Provisions,
  year: Year,
  last: Rational,
  low: Rational,
  high: Rational,
) {
  require high.is_at_least(low)
  claim provisions.published(year, last, low)
    .max(provisions.rounded(high))
    .is_at_least(provisions.published(year, last, high))

  if provisions.rounding is some(to) {
    rounding.keeps_order(high, low, to.direction, to.step.value())
  }
}

// What a catch-up aims for is never rounded to more than the twin publishes.
proof fn aim_rounds_to_no_more(
  rule: Growth,
  provisions: Provisions,
  year: Year,
  last: Values,
  factor: Rational,
) {
  spec twin = rule.indexed(provisions, year, last, factor)
  spec aim = provisions.capped(year, rule.base(twin))
  claim twin.published.is_at_least(provisions.rounded(aim))

  base = rule.base(last)
  provisions.settles_as_usual_or_is_held(year, last.published, base, base.times(factor))
  provisions.settles_on_step_unless_held(year, last.published, base, base.times(factor))
  provisions.publishes_the_ceiling_at_least(year, last.published)
  if provisions.rounding is some(to) {
    step = to.step.value()
    rounding.keeps_order(rule.base(twin), aim, to.direction, step)
    if twin.unrounded.is_at_least(aim) {
      rounding.keeps_order(twin.unrounded, aim, to.direction, step)
    }
  }
}

// The same as `tracks`, for an amount that grows from its rounded figure. Protection can hold the
// twin between steps, where no catch-up could land, but then the amount is at least as high.
spec fn tracks_published(provisions: Provisions, figure: Figure, twin: Figure) -> Bool {
  published = figure.published.value()
  aim = twin.published.value()
  is_held_off_step = provisions.is_protected and provisions.rounded(aim) != aim
  tracks(figure, twin) and (not is_held_off_step or published.is_at_least(aim))
}

// An amount and its twin open with the same figure.
pub proof fn twins_open_together(provisions: Provisions, opening: Figure) {
  require opening.has_lost_nothing()
  claim tracks(opening, opening) and tracks_published(provisions, opening, opening)
}

// From a rounded figure, no catch-up publishes more than the twin does or the ceiling allows, and a
// full one publishes just that much, unless the ordinary rise has already put the amount ahead.
pub proof fn lands_on_an_unfrozen_twin(
  rule: Growth,
  provisions: Provisions,
  year: Year,
  factor: Rational,
  last: Figure,
  now: Figure,
  twin_last: Figure,
  twin_now: Figure,
) {
  require rule.basis == :rounded, tracks_published(provisions, last, twin_last)
  require rule.leads_to(provisions, year, last, factor, now)
  require rule.leads_to(Provisions { ..provisions, freezes: [] }, year, twin_last, factor, twin_now)

  spec base = last.published.value()
  spec ordinary = rule.indexed(provisions, year, last.values(), factor).published
  spec highest = ordinary.max(provisions.capped(year, twin_now.published.value()))
  claim tracks_published(provisions, now, twin_now)
  claim if not provisions.holds_still(year) {
    now.published.value().is_at_least(ordinary) and highest.is_at_least(now.published.value())
  }

  claim if not provisions.holds_still(year)
      and rule.catch_ups.get(year) is some(share)
      and share.value() == rational.whole(1) {
    now.published.value() == highest
  }

  aim = twin_now.published.value()
  never_frozen = Provisions { ..provisions, freezes: [] }
  gives_nothing_without_a_freeze(rule, never_frozen, year, twin_last, factor, twin_now)
  prove aim == rule.indexed(provisions, year, twin_last.values(), factor).published
  twin_base = twin_last.published.value()
  provisions.settles_on_step_unless_held(year, twin_base, twin_base, twin_base.times(factor))
  if not provisions.holds_still(year) {
    indexed = rule.indexed(provisions, year, last.values(), factor).unrounded
    target = provisions.capped(year, aim)
    stops_at_the_unfrozen_figure(rule, provisions, year, last, factor, now)
    provisions.settles_as_usual_or_is_held(year, base, base, base.times(factor))
    provisions.settles_on_step_unless_held(year, base, base, base.times(factor))
    provisions.publishes_the_ceiling_at_least(year, base)
    provisions.publishing_keeps_order(year, base, now.unrounded.value(), indexed)
    if ordinary.is_below(aim) {
      provisions.publishing_keeps_order(year, base, indexed, target)
      provisions.publishing_keeps_order(year, base, target, now.unrounded.value())
      if ordinary.is_below(target) {
        provisions.publishes_a_higher_step_as_it_is(year, base, indexed, target)
      } else if indexed.is_below(target) {
        provisions.publishes_no_more_for_a_lower_step(year, base, indexed, target)
      }
    }
  }
}
