import ./helpers { number }

fn rounded(exact: Str, direction: Direction, step: Str) -> Text {
  "{Rounding { direction, step: number(step) }.apply(number(exact))}"
}

expect rounded("176.4495", :nearest, "0.05") == "176.45"
expect rounded("10.025", :nearest, "0.05") == "10.05"
expect rounded("10.02499999999999999999999", :nearest, "0.05") == "10"
expect rounded("12570.01", :up, "10") == "12580"
expect rounded("12579.99", :down, "10") == "12570"
expect rounded("13/3", :nearest, "0.01") == "4.33"

test "a figure that's on a step stays there" {
  expect rounded("12570", each(Direction.all), "10") == "12570"
}
