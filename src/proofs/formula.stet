// Why a formula's value stays right while other amounts are worked out.
part of formula

// Working out more amounts doesn't change what a formula gave.
pub proof fn other_figures_change_nothing(fewer: Figures, more: Figures) {
  require every name, figure in fewer { more.get(name) == figure }
  claim every formula: Formula {
    if formula.has_sources(fewer) {
      formula.has_sources(more) and formula.total(more) == formula.total(fewer)
    }
  } by {
    same_total(formula.constant, formula.terms, fewer, more)
  }
}

proof fn same_total(constant: Fraction, terms: [Term], fewer: Figures, more: Figures) {
  require every name, figure in fewer { more.get(name) == figure }
  claim if every term in terms { fewer.has(term.source) } {
    total(constant, terms, fewer) == total(constant, terms, more)
  }

  if terms.size > 0 { same_total(constant, terms[..terms.size - 1], fewer, more) }
}
