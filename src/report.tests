import ./rules_file
import ./tests/helpers { number, scheme_of, states_of }

const three_thresholds = """
  amount low
    value 10
    grow from rounded by cpi
  amount high
    derive 20.4
    round down 1
  amount floor
    derive 15
  """

// From 2025 on, low is 20, 20, 40, 40 and 10.
fn crossings_by_year(orders: Str) -> List<Text> {
  lines = "derive 0; {orders}; {three_thresholds}"
  (scheme, states) = (scheme_of(lines), states_of(lines, [100, 0, 100, 0, -75]))
  List.filled_by(5, at => crossings(scheme, states[at], states[at + 1]).lines()[1..].join("; "))
}

test "a crossing is reported in every year that it lasts, by the published figures" {
  expect crossings_by_year("order low < high") == [
    "low (20.00) has met high (20)",
    "low (20.00) still equals high (20)",
    "low (40.00) has crossed above high (20)",
    "low (40.00) is still above high (20)",
    "none",
  ]
}

test "each link of a chain is checked, and <= lets two thresholds meet" {
  expect crossings_by_year("order floor < low <= high") == [
    "none",
    "none",
    "low (40.00) has crossed above high (20)",
    "low (40.00) is still above high (20)",
    "floor (15.00) has crossed above low (10.00)",
  ]
}

test "a threshold that has passed one further along its chain is reported too" {
  orders = each("order high < low < floor", "order low < floor\norder high < low")
  expect crossings_by_year(orders)[2]
    == "low (40.00) is still above floor (15.00); high (20) is still above floor (15.00)"
}

expect crossings_by_year("")[2] == "not checked, since the rules have no 'order' line"

test "a published figure is printed with all its digits" {
  rule = scheme_of("derive 1; round up 10").rules["a"]
  expect ["120", "120.5", "120.125"].map(text => exactly(number(text), rule))
    == ["120", "120.50", "120.125"]
}

expect [signed("0.00"), signed("0.01"), signed("-3")] == ["0.00", "+0.01", "-3"]

type Threshold = Int where 0 <= it < 5
type Level = Int where 0 <= it <= 3
data Link { lower: Threshold, upper: Threshold, is_strict: Bool }

// Whether links lead up from one threshold to another, with a `<` among them if that is needed.
fn leads_up(links: [Link], from: Int, to: Int, needs_strict: Bool) -> Bool {
  var reached = Set.of([(from, false)])
  for _ in 0..2 * links.size {
    for (at, is_strict) in reached.keys() {
      for link in links {
        if link.lower == at { reached.add((link.upper, is_strict or link.is_strict)) }
      }
    }
  }

  reached.has((to, true)) or (not needs_strict and reached.has((to, false)))
}

test "two thresholds are reported, once, just when the rules put them the other way" (
  levels: [Level; 5],
  links: [Link; 4],
) {
  var rules = "start 2024\n"
  for at, level in levels { rules.add("amount t{at}\nderive {level}\n") }
  for link in links {
    rules.add("order t{link.lower} {if link.is_strict { "<" } else { "<=" }} t{link.upper}\n")
  }

  scheme = rules_file.read(rules)
  state = uprating.start(scheme)
  lines = crossings(scheme, state, state).lines().map(line => "{line}")
  for low in 0..5 {
    for high in 0..5 {
      if low == high { continue }
      is_wrong =
        levels[low] >= levels[high] and leads_up(links, low, high, levels[low] == levels[high])
      reports = lines.count(line => line.starts_with("t{low} ") and line.contains(" t{high} "))
      expect reports == if is_wrong { 1 } else { 0 }
    }
  }
}

test "an ended threshold isn't compared, but an order still passes through it" {
  expect crossings_by_year("amount middle\nderive 12\nends 2025\norder low < middle < floor")[..2]
    == [
      "low (20.00) has crossed above middle (12.00); low (20.00) has crossed above floor (15.00)",
      "low (20.00) is still above floor (15.00)",
    ]
}

test "a pair that wasn't compared last year is never still out of order" {
  expect crossings_by_year("amount late\nbegins 2026\nderive 20\norder high < late < floor")[..2]
    == [
      "high (20) is still above floor (15.00)",
      "high (20) has met late (20.00); late (20.00) has crossed above floor (15.00); high (20) is still above floor (15.00)",
    ]
}
