import ./tests/helpers { number }

fn rounded_text(exact: Str, direction: Direction, step: Str) -> Text {
  "{Rounding { direction, step: number(step) }.apply(number(exact))}"
}

expect rounded_text("176.4495", :nearest, "0.05") == "176.45"
expect rounded_text("10.025", :nearest, "0.05") == "10.05"
expect rounded_text("10.02499999999999999999999", :nearest, "0.05") == "10"
expect rounded_text("12570.01", :up, "10") == "12580"
expect rounded_text("12579.99", :down, "10") == "12570"
expect rounded_text("13/3", :nearest, "0.01") == "4.33"

test "a figure that's on a step stays there" {
  expect rounded_text("12570", each(Direction.all), "10") == "12570"
}

test "a half goes up below zero too" {
  expect ["-0.004", "-0.005", "-0.0051", "-0.015"].map(
    exact => rounded_text(exact, :nearest, "0.01")
  ) == ["0", "0", "-0.01", "-0.01"]
}
