import ./figure { Figure }
import ./tests/helpers { number }

fn value_of(terms: [Term], constant: Str = "0") -> Text {
  var figures = Figures()
  figures["adult"] = Figure {
    published: number("100"),
    unrounded: number("100.4"),
    reason: :indexed,
  }

  figures["child"] = Figure { published: number("21"), unrounded: number("20.5"), reason: :indexed }
  "{Formula { terms, constant: number(constant) }.value(figures)}"
}

fn term(factor: Str, basis: Basis, source: Str) -> Term {
  Term { factor: number(factor), basis, source }
}

expect value_of([term("2", :rounded, "adult")]) == "200"
expect value_of([term("2", :unrounded, "adult")]) == "200.8"
expect value_of([term("52/12", :rounded, "adult")]) == "1300/3"
expect value_of([term("1", :rounded, "adult"), term("-2", :unrounded, "child")], "0.5") == "59.5"
expect value_of([term("1", :unrounded, "adult"), term("-1", :rounded, "adult")]) == "0.4"
