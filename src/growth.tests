import ./helpers { number }
import ./provisions { MinimumRise }
import ./rounding { Rounding }
import ./years { Span }

fn from(basis: Basis) -> Growth { Growth { basis, index: "cpi" } }

// Grows 100 by a factor a year from 2025 on, rounding to the nearest whole number.
fn history(growth: Growth, factors: [Str], provisions: Provisions = Provisions {}) -> Text {
  rounded = Provisions {
    ..provisions,
    rounding: Rounding { direction: :nearest, step: number("1") },
  }

  var last = Figure { published: number("100"), unrounded: number("100"), reason: :opening }
  var entries = List<Text>()
  for at, factor in factors {
    last = growth.next(rounded, 2025 + at, last, number(factor))
    entries.push("{last.published} {last.reason.label}")
  }

  entries.join(", ")
}

test "small rises are lost from a rounded figure, and add up in an unrounded base" {
  expect history(from(:rounded), ["1.004", "1.004"]) == "100 indexed, 100 indexed"
  expect history(from(:unrounded), ["1.004", "1.004"]) == "100 indexed, 101 indexed"
}

test "a cut that protection blocks isn't taken out of the next rise" {
  growth = from(each(Basis.all))
  expect history(growth, ["0.9", "1.1"]) == "90 indexed, 99 indexed"
  expect history(growth, ["0.9", "1.1"], Provisions { is_protected: true })
    == "100 protected, 110 indexed"
}

test "a minimum rise counts only when the index gives less" {
  provisions = Provisions { minimum_rises: [MinimumRise { rise: :share(number("0.1")) }] }
  expect history(from(each(Basis.all)), ["1.01", "1.2"], provisions)
    == "110 minimum rise, 132 indexed"
}

const frozen_in_2025 = Provisions { freezes: [Span { first: 2025, last: 2025 }] }

fn catching_up(basis: Basis, shares: [(Year, Str)]) -> Growth {
  Growth { ..from(basis), catch_ups: Map.of(shares, ((year, share)) => (year, number(share))) }
}

test "without a catch-up, a frozen year's rise is lost" {
  expect history(from(each(Basis.all)), ["1.1", "1.1"], frozen_in_2025) == "100 frozen, 110 indexed"
}

test "a late catch-up restores the whole level, and only once" {
  growth = catching_up(each(Basis.all), [(2027, "1"), (2028, "1")])
  expect history(growth, ["1.1", "2", "1.1", "1"], frozen_in_2025)
    == "100 frozen, 200 indexed, 242 catch-up, 242 indexed"
}

test "a catch-up can come in stages" {
  growth = catching_up(each(Basis.all), [(2026, "0.5"), (2027, "1")])
  expect history(growth, ["1.2", "1", "1"], frozen_in_2025)
    == "100 frozen, 110 catch-up, 120 catch-up"
}

test "a catch-up never cuts, though the index fell during the freeze" {
  growth = catching_up(each(Basis.all), [(2026, "1")])
  expect history(growth, ["0.8", "1.1"], frozen_in_2025) == "100 frozen, 110 indexed"
}

test "a freeze beats a minimum rise, which a catch-up then restores" {
  provisions = Provisions {
    ..frozen_in_2025,
    minimum_rises: [MinimumRise { rise: :cash(number("5")) }],
  }

  growth = catching_up(each(Basis.all), [(2026, "1")])
  expect history(growth, ["1", "1"], provisions) == "100 frozen, 110 catch-up"
}

test "a catch-up from a rounded figure repeats the rounding of the frozen years" {
  growth = catching_up(:rounded, [(2026, "1")])
  expect history(growth, ["1.006", "1.006"]) == "101 indexed, 102 indexed"
  expect history(growth, ["1.006", "1.006"], frozen_in_2025) == "100 frozen, 102 catch-up"
  expect history(growth, ["1.004", "1.004"]) == "100 indexed, 100 indexed"
  expect history(growth, ["1.004", "1.004"], frozen_in_2025) == "100 frozen, 100 indexed"
}
