// One amount in one year.
import ./fraction { Fraction }
import ./rational { Rational }

// Which of a figure's two values a rule reads.
pub type Basis = rounded | unrounded

// What had the last word on a figure.
pub table Reason | label: Str {
  opening        | "opening value"
  indexed        | "indexed"
  derived        | "derived"
  minimum_rise   | "minimum rise"
  protected      | "protected"
  frozen         | "frozen"
  caught_up      | "catch-up"
  set            | "set"
  ceiling        | "ceiling"
}

// A published figure, and the unrounded one behind it.
pub data Pair { published: Fraction, unrounded: Fraction }

pub data Figure {
  published: Fraction,
  unrounded: Fraction,
  unfrozen: Pair? = none,  // what those would be had it never been frozen, if that differs
  reason: Reason,
}

// A year's figures, by name, for just the amounts that are in force.
pub type Figures = Map<Text, Figure>

pub fn Figure.on(self, basis: Basis) -> Fraction {
  match basis {
    :rounded => @published
    :unrounded => @unrounded
  }
}

// A figure's two values, as claims speak of them.
pub spec data Values { published: Rational, unrounded: Rational }

pub spec fn Figure.values(self) -> Values {
  Values { published: @published.value(), unrounded: @unrounded.value() }
}

pub spec fn Pair.values(self) -> Values {
  Values { published: @published.value(), unrounded: @unrounded.value() }
}

pub spec fn Figure.unfrozen_values(self) -> Values {
  if @unfrozen is some(pair) { pair.values() } else { @values() }
}

// Whether it stands just where it would have with no freezes.
pub spec fn Figure.has_lost_nothing(self) -> Bool { @unfrozen_values() == @values() }
