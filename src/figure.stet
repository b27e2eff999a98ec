// One amount in one year.
import ./fraction { Fraction }

// Which of a figure's two values a rule reads.
pub type Basis = rounded | unrounded

// What had the last word on a figure.
pub table Reason | label: Str {
  opening        | "opening value"
  indexed        | "indexed"
  minimum_rise   | "minimum rise"
  protected      | "protected"
}

pub data Figure { published: Fraction, unrounded: Fraction, reason: Reason }

pub fn Figure.on(self, basis: Basis) -> Fraction {
  match basis {
    :rounded => @published
    :unrounded => @unrounded
  }
}
