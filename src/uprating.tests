import ./rule { MissingIndex }
import ./rules_file

const rules = """
  start 2024
  amount pension
    value 100
    grow from unrounded by cpi
    round nearest 1
  amount top_up
    derive 110 - rounded pension
  """

fn top_ups(changes: Str, through: Year) -> List<Text> {
  scheme = rules_file.read(rules)
  states = run(scheme, indices.read("year,cpi\n{changes}"), start(scheme), through)
  states.map(state => "{state.year}: {state.figures["top_up"].published}")
}

expect top_ups("2025,0.4\n2026,0.4\n2027,5", 2026) == ["2024: 10", "2025: 10", "2026: 9"]
expect top_ups("2025,1\n2027,1", 2027) fails MissingIndex { index: "cpi", year: 2026 }
expect top_ups("2025,10", 2025) == ["2024: 10", "2025: 0"]
expect top_ups("2025,10\n2026,1", 2026) fails BelowZero { name: "top_up", year: 2026 }

// The published figures from 2025 to 2034, with cpi at 2, and then the last unrounded one.
fn decade(lines: Str) -> Text {
  scheme = rules_file.read("start 2024\namount a\nvalue 100\n{lines.replace("; ", "\n")}")
  rows = List.filled_by(10, at => "{2025 + at},2")
  states = run(scheme, indices.read("year,cpi\n{rows.join("\n")}"), start(scheme), 2034)
  published = states[1..].map(state => "{state.figures["a"].published}")
  "{published.join(" ")} on {states[10].figures["a"].unrounded.to_fixed(2)}"
}

test "a minimum rise of less than a step takes a figure ever further above its base" {
  expect decade("grow from unrounded by cpi; round nearest 5; minimum rise 1%")
    == "105 110 115 120 125 130 135 140 145 150 on 121.90"
}

test "from a rounded figure, it stays within a step" {
  expect decade("grow from rounded by cpi; round nearest 5; minimum rise 1%")
    == "105 110 115 120 125 130 135 140 145 150 on 147.90"
}

test "when the minimum ends, a figure falls back, or waits for its base if it's protected" {
  lines = "grow from unrounded by cpi; round nearest 5; minimum rise 1% in 2025-2027"
  expect decade(lines) == "105 110 115 110 110 115 115 115 120 120 on 121.90"
  expect decade("{lines}; protected") == "105 110 115 115 115 115 115 115 120 120 on 121.90"
}

test "from a rounded figure, a catch-up gives none of the rises that rounding would have lost" {
  lines = "grow from rounded by cpi; round down 5"
  expect decade(lines) == "100 100 100 100 100 100 100 100 100 100 on 102.00"
  expect decade("{lines}; freeze 2025-2033; catch up in 2034")
    == "100 100 100 100 100 100 100 100 100 100 on 102.00"
}
