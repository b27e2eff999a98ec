// Where an amount would be had it never been frozen. That's uprated along with the amount, so a
// late catch-up is worth as much as a prompt one. Both its figures are kept, whatever the amount's
// rule reads, since the rule may be edited before the next year is run.
import ./figure { Basis, Figure, Values }
import ./fraction
import ./provisions { Provisions }
import ./rational

// Returns the figure that would stand in this one's place. `basis` and `provisions` are the rule's,
// and fill in what an earlier release didn't save.
pub fn of(figure: Figure, basis: Basis, provisions: Provisions) -> Figure {
  claim result.values() == values_of(figure, basis, provisions)

  reason = figure.reason
  if figure.unfrozen_published is some(published) {
    return Figure { published, unrounded: figure.unrounded.plus(figure.shortfall), reason }
  }

  if figure.shortfall.sign() == 0 { return figure }

  // An earlier release saved only the shortfall of the figure that it grew from.
  base = figure.on(basis).plus(figure.shortfall)
  published = if basis == :rounded { base } else { provisions.round(base) }
  Figure { published, unrounded: base, reason }
}

// Returns `now`, with a record of the figure that would stand in its place.
pub fn record(take now: Figure, never_frozen: Figure) -> Figure {
  claim result.published == now.published and result.unrounded == now.unrounded
  claim result.records(never_frozen.values())

  if now.published == never_frozen.published and now.unrounded == never_frozen.unrounded {
    return Figure { ..now, shortfall: fraction.zero, unfrozen_published: none }
  }

  shortfall = never_frozen.unrounded.minus(now.unrounded)
  proof rational.plus_undoes_minus(never_frozen.unrounded.value(), now.unrounded.value())
  Figure { ..now, shortfall, unfrozen_published: never_frozen.published }
}

pub spec fn values_of(figure: Figure, basis: Basis, provisions: Provisions) -> Values {
  claim every known: Values {
    if figure.records(known) { result == known }
  }

  shortfall = figure.shortfall.value()
  match figure.unfrozen_published {
    some(known) => Values {
      published: known.value(),
      unrounded: figure.unrounded.value().plus(shortfall),
    }
    none if figure.shortfall.top() == 0 => figure.values()
    none if basis == :rounded => {
      base = figure.published.value().plus(shortfall)
      Values { published: base, unrounded: base }
    }
    none => {
      base = figure.unrounded.value().plus(shortfall)
      Values { published: provisions.rounded(base), unrounded: base }
    }
  }
}
