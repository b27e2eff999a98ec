// What a catch-up can never do. `Growth.next` is proved to meet `leads_to`, so this holds of it.
import ./figure { Figure }
import ./growth { Growth, grown }
import ./provisions { Provisions }
import ./rational { Rational }
import ./years { Year }

// A catch-up never cuts, and gives no more than the shortfall. A full one gives all of it.
pub proof fn gives_the_shortfall_at_most(
  rule: Growth,
  provisions: Provisions,
  year: Year,
  last: Figure,
  factor: Rational,
  now: Figure,
) {
  require rule.leads_to(provisions, year, last, factor, now), not provisions.holds_still(year)

  spec indexed = grown(provisions, year, rule.base(last), factor)
  spec unfrozen =
    rule.next_base(provisions, year, rule.base(last).plus(last.shortfall.value()), factor)
  spec is_behind = rule.next_base(provisions, year, rule.base(last), factor).is_below(unfrozen)
  claim now.unrounded.value().is_at_least(indexed)
  claim indexed.max(unfrozen).is_at_least(now.unrounded.value())
  claim if rule.catch_ups.get(year) is some(share) and share.value() == rational.whole(1) {
    now.unrounded.value() == if is_behind { indexed.max(unfrozen) } else { indexed }
  }

  if rule.catch_ups.get(year) is some(share) and indexed.is_below(unfrozen) {
    rational.share_of_gap_is_between(indexed, unfrozen, share.value())
  }
}

// An amount opens with no shortfall, so until it's frozen, it gets its indexed rise and no more.
pub proof fn gives_nothing_without_a_freeze(
  rule: Growth,
  provisions: Provisions,
  year: Year,
  last: Figure,
  factor: Rational,
  now: Figure,
) {
  require rule.leads_to(provisions, year, last, factor, now), not provisions.holds_still(year)
  require last.shortfall.value() == rational.whole(0)
  claim now.unrounded.value() == grown(provisions, year, rule.base(last), factor)
  claim now.shortfall.value() == rational.whole(0)

  rational.zero_changes_nothing(rule.base(last))
  rational.zero_changes_nothing(rule.base(now))
}

// Whether `figure` falls short of a twin that was never frozen by just what it says it does.
spec fn tracks(figure: Figure, twin: Figure) -> Bool {
  figure.unrounded.value().plus(figure.shortfall.value()) == twin.unrounded.value()
    and twin.shortfall.value() == rational.whole(0)
}

// The shortfall is the program's own record, so this checks it against the same rule without its
// freezes.
pub proof fn never_passes_an_unfrozen_twin(
  rule: Growth,
  provisions: Provisions,
  year: Year,
  factor: Rational,
  last: Figure,
  now: Figure,
  twin_last: Figure,
  twin_now: Figure,
) {
  require rule.basis == :unrounded, tracks(last, twin_last)
  require rule.leads_to(provisions, year, last, factor, now)
  require rule.leads_to(Provisions { ..provisions, freezes: [] }, year, twin_last, factor, twin_now)

  spec indexed = grown(provisions, year, last.unrounded.value(), factor)
  claim tracks(now, twin_now)
  claim provisions.holds_still(year)
    or indexed.max(twin_now.unrounded.value()).is_at_least(now.unrounded.value())

  gives_nothing_without_a_freeze(
    rule,
    Provisions { ..provisions, freezes: [] },
    year,
    twin_last,
    factor,
    twin_now,
  )
  rational.plus_undoes_minus(twin_now.unrounded.value(), now.unrounded.value())
  if not provisions.holds_still(year) {
    gives_the_shortfall_at_most(rule, provisions, year, last, factor, now)
  }
}

// The same as `tracks`, for an amount that grows from its rounded figure. Protection can hold the
// twin between steps, where no catch-up could land, but then the amount is at least as high.
spec fn tracks_published(provisions: Provisions, figure: Figure, twin: Figure) -> Bool {
  published = figure.published.value()
  unfrozen = twin.published.value()
  is_held_off_step = provisions.is_protected and provisions.rounded(unfrozen) != unfrozen
  published.plus(figure.shortfall.value()) == unfrozen
    and twin.shortfall.value() == rational.whole(0)
    and (not is_held_off_step or published.is_at_least(unfrozen))
}

// An amount and its twin open with the same figure.
pub proof fn twins_open_together(provisions: Provisions, opening: Figure) {
  require opening.shortfall.value() == rational.whole(0)
  claim tracks(opening, opening) and tracks_published(provisions, opening, opening)

  rational.zero_changes_nothing(opening.published.value())
  rational.zero_changes_nothing(opening.unrounded.value())
}

// From a rounded figure, no catch-up publishes more than the twin does, and a full one publishes
// just as much, unless the ordinary rise has already put the amount ahead.
pub proof fn lands_on_an_unfrozen_twin(
  rule: Growth,
  provisions: Provisions,
  year: Year,
  factor: Rational,
  last: Figure,
  now: Figure,
  twin_last: Figure,
  twin_now: Figure,
) {
  require rule.basis == :rounded, tracks_published(provisions, last, twin_last)
  require rule.leads_to(provisions, year, last, factor, now)
  require rule.leads_to(Provisions { ..provisions, freezes: [] }, year, twin_last, factor, twin_now)

  spec base = last.published.value()
  spec ordinary = provisions.published(year, base, grown(provisions, year, base, factor))
  spec highest = ordinary.max(twin_now.published.value())
  claim tracks_published(provisions, now, twin_now)
  claim if not provisions.holds_still(year) {
    now.published.value().is_at_least(ordinary) and highest.is_at_least(now.published.value())
  }

  claim if not provisions.holds_still(year)
      and rule.catch_ups.get(year) is some(share)
      and share.value() == rational.whole(1) {
    now.published.value() == highest
  }

  unfrozen = twin_now.published.value()
  never_frozen = Provisions { ..provisions, freezes: [] }
  gives_nothing_without_a_freeze(rule, never_frozen, year, twin_last, factor, twin_now)
  prove unfrozen == rule.next_base(provisions, year, twin_last.published.value(), factor)
  rational.plus_undoes_minus(unfrozen, now.published.value())
  provisions.publishes_on_step_unless_held(
    year,
    twin_last.published.value(),
    twin_now.unrounded.value(),
  )
  if not provisions.holds_still(year) {
    indexed = grown(provisions, year, base, factor)
    gives_the_shortfall_at_most(rule, provisions, year, last, factor, now)
    provisions.publishes_on_step_unless_held(year, base, indexed)
    provisions.publishing_keeps_order(year, base, now.unrounded.value(), indexed)
    if ordinary.is_below(unfrozen) {
      provisions.publishes_a_higher_step_as_it_is(year, base, indexed, unfrozen)
      provisions.publishing_keeps_order(year, base, indexed, unfrozen)
      provisions.publishing_keeps_order(year, base, unfrozen, now.unrounded.value())
    }
  }
}
