// Freezes, and where an amount would be had it never had one. That's uprated along with the amount,
// so a late catch-up is worth as much as a prompt one. Both its figures are kept, whatever the
// amount's rule reads, since the rule may be edited before the next year is run.
import ./figure { Figure, Pair }

// Takes a figure and its unfrozen one through a year. `ordinary` says what a year with no freeze
// makes of a figure.
pub fn next(last: Figure, is_frozen: Bool, ordinary: fn(Figure) -> Figure) -> Figure {
  // Most have never been frozen, and needn't be worked out twice.
  if not is_frozen and last.unfrozen is none { return ordinary(last) }

  now = if is_frozen { Figure { ..last, reason: :frozen } } else { ordinary(last) }
  record(now, ordinary(of(last)))
}

// Returns the figure that would stand in this one's place.
pub fn of(figure: Figure) -> Figure {
  claim result.values() == figure.unfrozen_values()

  pair = figure.unfrozen else return figure
  Figure { published: pair.published, unrounded: pair.unrounded, reason: figure.reason }
}

// Returns `now`, with a record of the figure that would stand in its place.
pub fn record(take now: Figure, take never_frozen: Figure) -> Figure {
  claim result.published == now.published and result.unrounded == now.unrounded
  claim result.unfrozen_values() == never_frozen.values()

  pair = Pair { published: never_frozen.published, unrounded: never_frozen.unrounded }
  is_same = now.published == pair.published and now.unrounded == pair.unrounded
  Figure { ..now, unfrozen: if is_same { none } else { pair } }
}
