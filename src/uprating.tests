import ./rule { MissingIndex }
import ./rules_file

const rules = """
  start 2024
  amount pension
    value 100
    grow from unrounded by cpi
    round nearest 1
  amount top_up
    derive 110 - rounded pension
  """

fn top_ups(changes: Str, through: Year) -> List<Text> {
  scheme = rules_file.read(rules)
  states = run(scheme, indices.read("year,cpi\n{changes}"), start(scheme), through)
  states.map(state => "{state.year}: {state.figures["top_up"].published}")
}

expect top_ups("2025,0.4\n2026,0.4\n2027,5", 2026) == ["2024: 10", "2025: 10", "2026: 9"]
expect top_ups("2025,1\n2027,1", 2027) fails MissingIndex { index: "cpi", year: 2026 }
expect top_ups("2025,10", 2025) == ["2024: 10", "2025: 0"]
expect top_ups("2025,10\n2026,1", 2026) fails BelowZero { name: "top_up", year: 2026 }

// The published figures from 2025 to 2034, with cpi at 2, and then the last unrounded one.
fn decade(lines: Str) -> Text {
  scheme = rules_file.read("start 2024\namount a\nvalue 100\n{lines.replace("; ", "\n")}")
  rows = List.filled_by(10, at => "{2025 + at},2")
  states = run(scheme, indices.read("year,cpi\n{rows.join("\n")}"), start(scheme), 2034)
  published = states[1..].map(state => "{state.figures["a"].published}")
  "{published.join(" ")} on {states[10].figures["a"].unrounded.to_fixed(2)}"
}

test "a minimum rise of less than a step takes a figure ever further above its base" {
  expect decade("grow from unrounded by cpi; round nearest 5; minimum rise 1%")
    == "105 110 115 120 125 130 135 140 145 150 on 121.90"
}

test "from a rounded figure, it stays within a step" {
  expect decade("grow from rounded by cpi; round nearest 5; minimum rise 1%")
    == "105 110 115 120 125 130 135 140 145 150 on 147.90"
}

test "when the minimum ends, a figure falls back, or waits for its base if it's protected" {
  lines = "grow from unrounded by cpi; round nearest 5; minimum rise 1% in 2025-2027"
  expect decade(lines) == "105 110 115 110 110 115 115 115 120 120 on 121.90"
  expect decade("{lines}; protected") == "105 110 115 115 115 115 115 115 120 120 on 121.90"
}

test "from a rounded figure, a catch-up gives none of the rises that rounding would have lost" {
  lines = "grow from rounded by cpi; round down 5"
  expect decade(lines) == "100 100 100 100 100 100 100 100 100 100 on 102.00"
  expect decade("{lines}; freeze 2025-2033; catch up in 2034")
    == "100 100 100 100 100 100 100 100 100 100 on 102.00"
}

test "a set figure stands between steps, and leaves nothing to catch up" {
  lines = "round nearest 1; freeze 2025-2030; set 103.5 in 2031; catch up in 2032"
  expect decade("grow from unrounded by cpi; {lines}")
    == "100 100 100 100 100 100 103.5 106 108 110 on 109.84"
  expect decade("grow from rounded by cpi; {lines}")
    == "100 100 100 100 100 100 103.5 106 108 110 on 110.16"
}

test "after a set figure, a derived amount returns to its formula as far as its provisions let it" {
  lines = "derive 100; set 120 in 2026; set 130 in 2032"
  expect decade(lines) == "100 120 100 100 100 100 100 130 100 100 on 100.00"
  expect decade("{lines}; protected") == "100 120 120 120 120 120 120 130 130 130 on 130.00"
  expect decade("{lines}; minimum rise 1") == "101 120 121 122 123 124 125 130 131 132 on 132.00"
}

test "a set figure is judged on last year's published figure alone" {
  // 2025 publishes 100, and its unrounded and never rounded figures are 102.
  lines = "grow from unrounded by cpi; round down 5"
  (provision, least, too_low) = each(
    ("protected", "100", "99.999"),
    ("minimum rise 1% in 2026", "101", "100.999"),
    ("protected; minimum rise 1.5 in 2026; minimum rise 1% in 2026-2027", "101.5", "101"),
  )
  expect decade("{lines}; {provision}; set {least} in 2026").starts_with("100 {least} ")
  expect decade("{lines}; {provision}; set {too_low} in 2026") fails SetTooLow {
    name: "a",
    year: 2026,
    ..,
  }

  expect decade("{lines}; minimum rise 1 in 2027; set 0 in 2026").starts_with("100 0 5 ")
}
