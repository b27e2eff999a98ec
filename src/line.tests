fn read_formula(text: Str) -> Text {
  var line = Line(1, text)
  {
    formula = line.formula()
    line.finish()
    terms = formula.terms.map(term => "{term.factor} {term.basis.name} {term.source}, ")
    "{terms.join("")}{formula.constant}"
  } catch mistake {
    mistake.message
  }
}

expect read_formula("160% * rounded adult  # a couple") == "1.6 rounded adult, 0"
expect read_formula("unrounded weekly*52/12") == "13/3 unrounded weekly, 0"

expect read_formula("10 - rounded a / 2 / 2 + unrounded b - 2 * 3")
  == "-0.25 rounded a, 1 unrounded b, 4"

expect read_formula("2 * adult") == "write 'rounded adult' or 'unrounded adult'"
expect read_formula("rounded a * rounded b") == "one amount can't be multiplied by another"
expect read_formula("rounded a + 5%") == "say what the percentage is of, as in '5% * rounded NAME'"
expect read_formula("rounded a / 0.0") == "can't divide by zero"
expect read_formula("rounded a +") == "expected a number such as 12.50"
expect read_formula("rounded 2") == "expected a name that begins with a letter"
expect read_formula("rounded a + 1,000") == "unexpected ',000'"

fn read_span(text: Str) -> Span {
  var line = Line(7, text)
  line.span()
}

expect read_span("2025") == Span { first: 2025, last: 2025 }
expect read_span("2025 - 2027") == Span { first: 2025, last: 2027 }
expect read_span("2025-26") fails Mistake { line: 7, message: "the year 26 comes before 2025" }
expect read_span("20250") fails Mistake { line: 7, message: "expected a year from 1 to 9999" }
