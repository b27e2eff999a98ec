// How a saved file spells a figure, and how what an earlier release left out of one is filled in.
part proofs/saved_figure

import ./figure { Figure, Figures, Pair, Reason, Values }
import ./fraction { Fraction }
import ./rational
import ./scheme { Scheme }

pub data SavedFigure {
  published: Fraction,
  unrounded: Fraction,
  // Had it never been frozen, its unrounded figure would be this much higher.
  shortfall: Fraction = fraction.zero,
  // This is left out if freezes have made no difference. If there's a shortfall without it, an
  // earlier release saved the file, and the shortfall is in the figure that the amount grows from.
  unfrozen_published: Fraction? = none,
  reason: Reason,
}

pub type SavedFigures = Map<Text, SavedFigure>

pub fn save_all(figures: Figures) -> SavedFigures {
  claim every scheme: Scheme, rounds: Bool { stand_for(result, figures, scheme, rounds) }
  claim every name: Text { result.has(name) == figures.has(name) }

  var saved = SavedFigures()
  saved.reserve(figures.size)
  for name, figure in figures {
    invariant saved.size <= figures.size
    invariant every at in 0..figures.size { _rest.has(figures.key_at(at)) == (at >= saved.size) }
    invariant every at in 0..saved.size {
      saved.key_at(at) == figures.key_at(at) and saved.value_at(at).spells(figures.value_at(at))
    }

    saved[name] = SavedFigure(figure)
  }

  saved
}

fn SavedFigure.new(figure: Figure) -> SavedFigure {
  claim result.spells(figure)

  var saved = SavedFigure {
    published: figure.published,
    unrounded: figure.unrounded,
    reason: figure.reason,
  }

  if figure.unfrozen is some(unfrozen) {
    saved.shortfall = unfrozen.unrounded.minus(figure.unrounded)
    saved.unfrozen_published = unfrozen.published
    proof rational.plus_undoes_minus(unfrozen.unrounded.value(), figure.unrounded.value())
  }

  saved
}

// The scheme fills in what an earlier release didn't save. `rounds` is false for the never rounded
// figures.
pub fn restore_all(saved: SavedFigures, scheme: Scheme, rounds: Bool) -> Figures {
  claim stand_for(saved, result, scheme, rounds)

  var figures = Figures()
  figures.reserve(saved.size)
  for name, figure in saved {
    invariant figures.size <= saved.size
    invariant every at in 0..saved.size { _rest.has(saved.key_at(at)) == (at >= figures.size) }
    invariant every at in 0..figures.size { agree_at(at, saved, figures, scheme, rounds) }

    figures[name] = figure.restore(name, scheme, rounds)
  }

  figures
}

fn SavedFigure.restore(self, name: Text, scheme: Scheme, rounds: Bool) -> Figure {
  claim @stands_for(result, name, scheme, rounds)

  unfrozen = @unfrozen(name, scheme, rounds)
  Figure { published: @published, unrounded: @unrounded, unfrozen, reason: @reason }
}

fn SavedFigure.unfrozen(self, name: Text, scheme: Scheme, rounds: Bool) -> Pair? {
  if @unfrozen_published is some(published) {
    return Pair { published, unrounded: @unrounded.plus(@shortfall) }
  }

  if @shortfall.sign() == 0 { return none }

  rule = try scheme.rules.get(name)  // An amount that has left the rules isn't run again.
  if rule.method is :grown(growth) and growth.basis == :rounded {
    published = @published.plus(@shortfall)
    return Pair { published, unrounded: published }
  }

  unrounded = @unrounded.plus(@shortfall)
  Pair { published: if rounds { rule.provisions.round(unrounded) } else { unrounded }, unrounded }
}

// The rest says what saved figures mean, apart from the code above.

// Whether they're these figures, in the same order.
pub spec fn stand_for(saved: SavedFigures, figures: Figures, scheme: Scheme, rounds: Bool) -> Bool {
  saved.size == figures.size
    and every at in 0..saved.size { agree_at(at, saved, figures, scheme, rounds) }
}

spec fn agree_at(
  at: Int,
  saved: SavedFigures,
  figures: Figures,
  scheme: Scheme,
  rounds: Bool,
) -> Bool {
  0 <= at < min(saved.size, figures.size)
    and saved.key_at(at) == figures.key_at(at)
    and saved.value_at(at).stands_for(figures.value_at(at), saved.key_at(at), scheme, rounds)
}

spec fn SavedFigure.stands_for(
  self,
  figure: Figure,
  name: Text,
  scheme: Scheme,
  rounds: Bool,
) -> Bool {
  figure.published == @published
    and figure.unrounded == @unrounded
    and figure.reason == @reason
    and values_of(figure.unfrozen) == @unfrozen_values(name, scheme, rounds)
}

// Whether it stands for the figure whatever the rules are.
spec fn SavedFigure.spells(self, figure: Figure) -> Bool {
  every name: Text, scheme: Scheme, rounds: Bool { @stands_for(figure, name, scheme, rounds) }
}

spec fn values_of(pair: Pair?) -> Values? { (try pair).values() }

spec fn SavedFigure.unfrozen_values(self, name: Text, scheme: Scheme, rounds: Bool) -> Values? {
  unrounded = @unrounded.value().plus(@shortfall.value())
  if @unfrozen_published is some(known) { return Values { published: known.value(), unrounded } }
  if @shortfall.top() == 0 { return none }

  rule = try scheme.rules.get(name)
  match rule.method {
    :grown(growth) if growth.basis == :rounded => {
      base = @published.value().plus(@shortfall.value())
      Values { published: base, unrounded: base }
    }
    else => Values {
      published: if rounds { rule.provisions.rounded(unrounded) } else { unrounded },
      unrounded,
    }
  }
}
