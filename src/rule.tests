import ./tests/helpers { history, number, states_of, summary }

// In the years from 2024, the source is 101, 90 and 110.
const half = "derive rounded source / 2; round up 1"
const source = "amount source; derive 101; set 90 in 2025; set 110 in 2026"

test "a derived amount opens with its formula's value, rounded by its rule" {
  expect summary(states_of("{half}; {each("", "protected")}; {source}", [])[0])
    == "51 on 50.5 opening value"
}

test "a derived amount follows its source down, unless it's protected" {
  expect history("{half}; {source}", [0, 0]) == "45 derived, 55 derived"
  expect history("{half}; protected; {source}", [0, 0]) == "51 on 50.5 protected, 55 derived"
}

test "after a freeze, a derived amount goes straight back to its formula" {
  lines = "{half}; freeze 2025; amount source; derive 100; set 110 in 2025; set 120 in 2026"
  expect states_of(lines, [0, 0]).map(summary) == ["50 opening value", "50 frozen", "60 derived"]
}

test "a missing index isn't taken as no change" {
  rule = Rule {
    method: :grown(Growth { basis: :rounded, index: "cpi" }),
    opening: Opening { published: number("100"), unrounded: number("100") },
  }

  expect rule.next(2025, rule.first(Figures()), Factors(), Figures()) fails MissingIndex {
    index: "cpi",
    year: 2025,
  }
}
