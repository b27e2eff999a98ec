// One amount in one year.
import ./fraction { Fraction }
import ./rational { Rational }

// Which of a figure's two values a rule reads.
pub type Basis = rounded | unrounded

// What had the last word on a figure.
pub table Reason | label: Str {
  opening        | "opening value"
  indexed        | "indexed"
  derived        | "derived"
  minimum_rise   | "minimum rise"
  protected      | "protected"
  frozen         | "frozen"
  caught_up      | "catch-up"
  set            | "set"
  ceiling        | "ceiling"
}

// A published figure, and the unrounded one behind it.
pub data Pair { published: Fraction, unrounded: Fraction }

pub data Figure {
  published: Fraction,
  unrounded: Fraction,
  // Had it never been frozen, its unrounded figure would be this much higher, and it would publish
  // that. They're zero and none if it would stand just where it does. The module unfrozen reads
  // them.
  shortfall: Fraction = fraction.zero,
  unfrozen_published: Fraction? = none,
  reason: Reason,
}

// A year's figures, by name, for just the amounts that are in force.
pub type Figures = Map<Text, Figure>

pub fn Figure.on(self, basis: Basis) -> Fraction {
  match basis {
    :rounded => @published
    :unrounded => @unrounded
  }
}

// A figure's two values, as claims speak of them.
pub spec data Values { published: Rational, unrounded: Rational }

pub spec fn Figure.values(self) -> Values {
  Values { published: @published.value(), unrounded: @unrounded.value() }
}

// Whether it says that these would be its values had it never been frozen.
pub spec fn Figure.records(self, unfrozen: Values) -> Bool {
  match @unfrozen_published {
    some(published) => unfrozen == Values {
      published: published.value(),
      unrounded: @unrounded.value().plus(@shortfall.value()),
    }
    none => @shortfall.top() == 0 and unfrozen == @values()
  }
}

// Whether it stands just where it would have with no freezes.
pub spec fn Figure.has_lost_nothing(self) -> Bool { @records(@values()) }
