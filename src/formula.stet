// Amounts that derive from others.
part proofs/formula

import ./figure { Basis, Figures }
import ./fraction { Fraction }
import ./rational { Rational }

// The sum of a constant and some terms.
pub data Formula { terms: List<Term> = [], constant: Fraction = fraction.zero }

// A multiple of another amount.
pub data Term { factor: Fraction, basis: Basis, source: Text }

// `figures` has to hold this year's figure for each source.
pub fn Formula.value(self, figures: Figures) -> Fraction {
  claim @has_sources(figures) and result.value() == @total(figures)

  var sum = @constant
  for at, term in @terms {
    invariant sum.value() == total(@constant, @terms[..at], figures)

    sum = sum.plus(term.value(figures))
  }

  sum
}

fn Term.value(self, figures: Figures) -> Fraction {
  claim figures.has(@source) and result.value() == @named_part(figures)

  source = figures.get(@source) else panic("a source is worked out before what derives from it")
  source.on(@basis).times(@factor)
}

// The rest says what a formula means, apart from the code above.

pub spec fn Formula.has_sources(self, figures: Figures) -> Bool {
  every term in @terms { figures.has(term.source) }
}

pub spec fn Formula.total(self, figures: Figures) -> Rational { total(@constant, @terms, figures) }

spec fn Term.named_part(self, figures: Figures) -> Rational {
  source = figures.get(@source) else return rational.whole(0)
  named = if @basis == :rounded { source.published } else { source.unrounded }
  named.value().times(@factor.value())
}

spec fn total(constant: Fraction, terms: [Term], figures: Figures) -> Rational {
  last = terms.last() else return constant.value()
  total(constant, terms[..terms.size - 1], figures).plus(last.named_part(figures))
}
