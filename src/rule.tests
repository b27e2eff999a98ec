import ./helpers { number }
import ./rounding { Rounding }
import ./years { Span }

// Follows half of a source from 2024 on, rounding up to a whole number.
fn halves(source_values: [Str], provisions: Provisions) -> Text {
  rule = Rule {
    method: :derived(Formula {
      terms: [Term { factor: number("0.5"), basis: :rounded, source: "adult" }],
    }),
    provisions: Provisions {
      ..provisions,
      rounding: Rounding { direction: :up, step: number("1") },
    },
  }

  var figures = List<Figure>()
  for at, value in source_values {
    var sources = Figures()
    sources["adult"] = Figure {
      published: number(value),
      unrounded: number(value),
      reason: :indexed,
    }

    now = if figures.last() is some(last) {
      rule.next(2024 + at, last, Factors(), sources)
    } else {
      rule.first(sources)
    }

    figures.push(now)
  }

  figures.map(now => "{now.published} {now.reason.label}").join(", ")
}

test "a derived amount follows its source down, unless it's protected" {
  expect halves(["101", "90", "110"], Provisions {}) == "51 opening value, 45 derived, 55 derived"
  expect halves(["101", "90", "110"], Provisions { is_protected: true })
    == "51 opening value, 51 protected, 55 derived"
}

test "after a freeze, a derived amount goes straight back to its formula" {
  provisions = Provisions { freezes: [Span { first: 2025, last: 2025 }] }
  expect halves(["100", "110", "120"], provisions) == "50 opening value, 50 frozen, 60 derived"
}

test "a missing index isn't taken as no change" {
  rule = Rule {
    method: :grown(Growth { basis: :rounded, index: "cpi" }),
    opening: Opening { published: number("100"), unrounded: number("100") },
  }

  expect rule.next(2025, rule.first(Figures()), Factors(), Figures()) fails MissingIndex {
    index: "cpi",
    year: 2025,
  }
}
