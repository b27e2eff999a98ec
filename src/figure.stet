// One amount in one year.
import ./fraction { Fraction }

// Which of a figure's two values a rule reads.
pub type Basis = rounded | unrounded

// What had the last word on a figure.
pub table Reason | label: Str {
  opening        | "opening value"
  indexed        | "indexed"
  derived        | "derived"
  minimum_rise   | "minimum rise"
  protected      | "protected"
  frozen         | "frozen"
  caught_up      | "catch-up"
  set            | "set"
  ceiling        | "ceiling"
}

pub data Figure {
  published: Fraction,
  unrounded: Fraction,
  // how far freezes have held back the value that it grows from
  shortfall: Fraction = fraction.zero,
  reason: Reason,
}

// A year's figures, by name, for just the amounts that are in force.
pub type Figures = Map<Text, Figure>

pub fn Figure.on(self, basis: Basis) -> Fraction {
  match basis {
    :rounded => @published
    :unrounded => @unrounded
  }
}
