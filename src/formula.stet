// Amounts that derive from others.
import ./figure { Basis, Figures }
import ./fraction { Fraction }

// The sum of a constant and some terms.
pub data Formula { terms: List<Term> = [], constant: Fraction = fraction.zero }

// A multiple of another amount.
pub data Term { factor: Fraction, basis: Basis, source: Text }

// `figures` has to hold this year's figure for each source.
pub fn Formula.value(self, figures: Figures) -> Fraction {
  claim @gives(figures, result)

  var sum = @constant
  for at, term in @terms {
    // So far, the sum is exactly that of the constant and the earlier terms.
    invariant equals(sum, total(@constant, @terms[..at], figures))

    part = term.value(figures)
    next = sum.plus(part)
    proof sums_agree(
      sum,
      part,
      next,
      total(@constant, @terms[..at], figures),
      term.named_part(figures),
    )
    sum = next
  }

  sum
}

fn Term.value(self, figures: Figures) -> Fraction {
  claim figures.has(@source) and equals(result, @named_part(figures))

  source = figures.get(@source) else panic("a source is worked out before what derives from it")
  source.on(@basis).times(@factor)
}

// The rest says what a formula means in whole numbers, apart from the code above.

pub spec fn Formula.gives(self, figures: Figures, value: Fraction) -> Bool {
  (every term in @terms { figures.has(term.source) })
    and equals(value, total(@constant, @terms, figures))
}

spec data Ratio { top: Int, bottom: Int }

spec fn equals(value: Fraction, ratio: Ratio) -> Bool { value.is_ratio(ratio.top, ratio.bottom) }

spec fn Ratio.plus(self, other: Ratio) -> Ratio {
  Ratio { top: @top * other.bottom + other.top * @bottom, bottom: @bottom * other.bottom }
}

spec fn Term.named_part(self, figures: Figures) -> Ratio {
  claim result.bottom > 0

  source = figures.get(@source) else return Ratio { top: 0, bottom: 1 }
  named = if @basis == :rounded { source.published } else { source.unrounded }
  Ratio { top: named.top() * @factor.top(), bottom: named.bottom() * @factor.bottom() }
}

spec fn total(constant: Fraction, terms: [Term], figures: Figures) -> Ratio {
  claim result.bottom > 0

  last = terms.last() else return Ratio { top: constant.top(), bottom: constant.bottom() }
  total(constant, terms[..terms.size - 1], figures).plus(last.named_part(figures))
}

proof fn sums_agree(left: Fraction, right: Fraction, sum: Fraction, a: Ratio, b: Ratio) {
  require equals(left, a), equals(right, b)
  require sum.is_ratio(
    left.top() * right.bottom() + right.top() * left.bottom(),
    left.bottom() * right.bottom(),
  )
  claim equals(sum, a.plus(b))

  top = left.top() * right.bottom() + right.top() * left.bottom()
  bottom = left.bottom() * right.bottom()
  same_ratio(sum, Ratio { top, bottom }, a.plus(b))
}

proof fn same_ratio(value: Fraction, a: Ratio, b: Ratio) {
  require equals(value, a), a.bottom > 0, a.top * b.bottom == b.top * a.bottom
  claim equals(value, b)
}

// Working out more amounts doesn't change what a formula gave.
pub proof fn other_figures_change_nothing(fewer: Figures, more: Figures) {
  require every name, figure in fewer { more.get(name) == figure }
  claim every formula: Formula {
    every value: Fraction {
      if formula.gives(fewer, value) { formula.gives(more, value) }
    }
  } by {
    same_total(formula.constant, formula.terms, fewer, more)
  }
}

proof fn same_total(constant: Fraction, terms: [Term], fewer: Figures, more: Figures) {
  require every name, figure in fewer { more.get(name) == figure }
  claim if every term in terms { fewer.has(term.source) } {
    total(constant, terms, fewer) == total(constant, terms, more)
  }

  if terms.size > 0 { same_total(constant, terms[..terms.size - 1], fewer, more) }
}
