import ./tests/helpers { number }

// These round down to a whole number, which is where a promise is likeliest to be lost.
fn published(provisions: Provisions, last: Str, unrounded: Str, year: Year = 2025) -> Text {
  rounding = Rounding { direction: :down, step: number("1") }
  "{Provisions { ..provisions, rounding }.publish(year, number(last), number(unrounded))}"
}

fn at_least(rises: [Rise], span: Span = years.always) -> Provisions {
  Provisions { minimum_rises: rises.map(rise => MinimumRise { rise, span }) }
}

test "only a protected amount is kept from falling" {
  expect published(Provisions {}, "100", "98.5") == "98"
  expect published(Provisions { is_protected: true }, "100", "98.5") == "100"
}

test "rounding doesn't cut a protected amount that was between steps" {
  expect published(Provisions { is_protected: true }, "100.4", "100.9") == "100.4"
}

test "rounding doesn't eat into a minimum rise" {
  expect published(at_least([:share(number("0.025"))]), "100", "102.5") == "103"
}

test "the highest minimum rise wins" {
  provisions = at_least([:share(number("0.02")), :cash(number("5"))])
  expect published(provisions, "100", "100") == "105"
  expect published(provisions, "1000", "1000") == "1020"
  expect published(provisions, "100", "110") == "110"
}

test "a minimum rise holds only in its years" {
  provisions = at_least([:cash(number("5"))], Span { first: 2025, last: 2026 })
  expect published(provisions, "100", "101", each(2025, 2026)) == "105"
  expect published(provisions, "100", "101", each(2024, 2027)) == "101"
}

test "the hidden base gets the same promises" {
  base = number("100.4")
  expect Provisions { is_protected: true }.lift(2025, base, number("98")) == base
  expect at_least([:share(number("0.025"))]).lift(2025, base, base) == number("102.91")
}
