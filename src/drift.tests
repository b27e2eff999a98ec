import ./tests/helpers { states_of }

// Returns a's drift and its cost to date, after two rises of 10%.
fn drift_and_cost(lines: Str) -> Text {
  state = states_of(lines, [10, 10])[2]
  "{state.drift.of("a", state.figures)} {state.drift.cost_to_date["a"]}"
}

// Never rounded, 15 becomes 16.5 and then 18.15.
const fifteen = "value 15; round down 1; paid 2 times to 50"

test "drift compounds from a rounded figure, and not from an unrounded base" {
  expect drift_and_cost("{fifteen}; grow from rounded by cpi") == "-1.15 -165"
  expect drift_and_cost("{fifteen}; grow from unrounded by cpi") == "-0.15 -65"
}

test "a derived amount inherits its source's drift" {
  expect drift_and_cost(
    "derive 2 * rounded b; paid 1 times; amount b; {fifteen}; grow from rounded by cpi"
  ) == "-2.3 -3.3"
}

test "a freeze or a minimum rise isn't drift" {
  provision = each("freeze 2025", "minimum rise 20%")
  expect drift_and_cost("value 100; grow from rounded by cpi; paid 52 times; {provision}") == "0 0"
}

test "an opening base brings its drift with it" {
  expect drift_and_cost("value 100 unrounded 101; grow from rounded by cpi") == "-1.21 0"
}

test "a new amount's drift counts in its first year, along with its source's" {
  expect drift_and_cost(
    "begins 2026; derive 2 * rounded b; paid 1 times; amount b; {fifteen}; grow from rounded by cpi"
  ) == "-2.3 -2.3"
}
