import ./figure { Basis }
import ./rule { MissingIndex }
import ./tests/helpers {
  Percent, decade, either_growth, history, scheme_of, states_from, states_of, summary,
}

const top_up =
  "derive 110 - rounded b; amount b; value 100; grow from unrounded by cpi; round nearest 1"

test "a run stops in the year that it's asked to, and needs an index for each until then" {
  scheme = scheme_of(top_up)
  cpi = indices.read("year,cpi\n2025,0.4\n2026,0.4\n2027,5\n2029,1")
  expect run(scheme, cpi, start(scheme), 2026).map(state => "{state.year}: {summary(state)}")
    == ["2024: 10 opening value", "2025: 10 derived", "2026: 9 derived"]
  expect run(scheme, cpi, start(scheme), 2029) fails MissingIndex { index: "cpi", year: 2028 }
}

test "an amount may fall to zero, but not below it" {
  expect history(top_up, [10]) == "0 derived"
  expect history(top_up, [10, 1]) fails BelowZero { name: "a", year: 2026 }
}

test "a minimum rise of less than a step takes a figure ever further above its base" {
  expect decade("grow from unrounded by cpi; round nearest 5; minimum rise 1%")
    == "105 110 115 120 125 130 135 140 145 150 on 121.90"
}

test "from a rounded figure, it stays within a step" {
  expect decade("grow from rounded by cpi; round nearest 5; minimum rise 1%")
    == "105 110 115 120 125 130 135 140 145 150 on 147.90"
}

test "when the minimum ends, a figure falls back, or waits for its base if it's protected" {
  lines = "grow from unrounded by cpi; round nearest 5; minimum rise 1% in 2025-2027"
  expect decade(lines) == "105 110 115 110 110 115 115 115 120 120 on 121.90"
  expect decade("{lines}; protected") == "105 110 115 115 115 115 115 115 120 120 on 121.90"
}

test "from a rounded figure, a catch-up gives none of the rises that rounding would have lost" {
  lines = "grow from rounded by cpi; round down 5"
  expect decade(lines) == "100 100 100 100 100 100 100 100 100 100 on 102.00"
  expect decade("{lines}; freeze 2025-2033; catch up in 2034")
    == "100 100 100 100 100 100 100 100 100 100 on 102.00"
}

const rising: List<Text> = either_growth + ["derive 500"]
const with_hidden_base: List<Text> = ["grow from unrounded by cpi", "derive 500"]

test "what a ceiling holds back is lost" {
  expect history("value 100; {each(either_growth)}; ceiling 105 in 2025-2026", [10, 10, 20])
    == "105 ceiling, 105 ceiling, 126 indexed"
  expect history("derive 120; ceiling 105 in 2026", [0, 0, 0])
    == "120 derived, 105 ceiling, 120 derived"
}

test "the lowest of a year's ceilings counts, in any order" {
  ceilings = each("ceiling 105; ceiling 0 in 2026", "ceiling 0 in 2026; ceiling 105; ceiling 105")
  expect history("derive 120; {ceilings}", [0, 0, 0]) == "105 ceiling, 0 ceiling, 105 ceiling"
}

test "a ceiling leaves an amount's first year alone" {
  opening = each("derive 120", "value 120; grow from rounded by cpi")
  expect history("begins 2025; {opening}; ceiling 105", [0, 0]) == "120 opening value, 105 ceiling"
}

test "a ceiling is named only when it's passed before rounding" {
  lines = "value 100; {each(either_growth)}; ceiling 105"
  expect history(lines, [5]) == "105 indexed"
  expect history("{lines}; round up 5", [4]) == "105 on 104 indexed"
  expect history("{lines}; round down 5", [6]) == "105 ceiling"
  expect history("{lines}; minimum rise 5", [1]) == "105 minimum rise"
}

test "protection, a minimum rise and a freeze each beat a ceiling" {
  lines = "value 100; {each(rising)}; round nearest 1"
  expect history("{lines}; ceiling 90; protected", [10]) == "100 protected"
  expect history("{lines}; ceiling 90; freeze 2025", [10, 10]) == "100 frozen, 90 ceiling"
  expect history("{lines}; ceiling 105; minimum rise 2% in 2025-2026", [10, 10, 10])
    == "105 ceiling, 108 on 107.1 minimum rise, 105 ceiling"
}

test "a ceiling cuts the hidden base, but not below what a promise publishes" {
  lines = "value 105 unrounded 105.3; {each(with_hidden_base)}; round nearest 1"
  expect history("{lines}; protected; ceiling 105", [10]) == "105 ceiling"
  expect history("{lines}; protected; ceiling 104", [10]) == "105 protected"
  expect history("{lines}; minimum rise 2; ceiling 107", [10]) == "107 ceiling"
  expect history("{lines}; minimum rise 2; ceiling 106", [10]) == "107 minimum rise"
}

test "an amount passes its ceiling by no more than was promised, whatever its index does" {
  lines = "{each(rising)}; round up 5; protected; ceiling 100"
  change: Percent = each(-50, 10)
  expect history("value 118; {lines}", [change]) == "118 protected"
  expect history("value 110 unrounded 130; {lines}", [change]) == "110 protected"
}

test "a ceiling doesn't raise a hidden base to the figure that protection holds above it" {
  lines = "value 118 unrounded 117; {each(with_hidden_base)}; round up 5; protected; ceiling 100"
  expect history(lines, [each(-50, 10)]) == "118 on 117 protected"
}

test "a protected base can't take an amount past its ceiling, and is ignored from a rounded figure" {
  lines = "value 95 unrounded 130; protected; ceiling 100"
  expect history("{lines}; {each(with_hidden_base)}", [each(-50, 10)]) == "100 ceiling"
  expect history("{lines}; grow from rounded by cpi", [-50, 10]) == "95 protected, 100 ceiling"
}

test "the never rounded figure has the same ceiling, and its own protection" {
  (lines, never_rounded) = each(("", "105"), ("protected", "105.3"))
  states = states_of("value 105 unrounded 105.3; {each(rising)}; ceiling 105; {lines}", [10])
  expect "{states[1].drift.never_rounded["a"].published}" == never_rounded
}

test "a catch-up doesn't give back what a ceiling would have held back" {
  lines = "value 100; {each(either_growth)}; ceiling 105 in 2025; catch up in 2026"
  expect history(lines, [10, 20]) == "105 ceiling, 126 indexed"
  expect history("{lines}; freeze 2025", [10, 20]) == "100 frozen, 126 catch-up"
}

test "a catch-up stops at the ceiling, though protection holds the unfrozen figure above it" {
  lines = "value 100; {each(either_growth)}; protected; freeze 2025; ceiling 110 in 2026; catch up in 2027"
  (share, change, in_2026) = each(
    ("100%", 0, "110 ceiling"),
    ("50%", 0, "110 catch-up"),
    ("25%", 0, "105 catch-up"),
    ("100%", 10, "110 indexed"),
  )
  expect history("{lines}; catch up {share} in 2026", [20, Percent(change), 0])
    == "100 frozen, {in_2026}, 120 catch-up"
}

test "a catch-up doesn't cut a base that protection holds above the ceiling" {
  (value, in_2026) = each(("100", "100"), ("101", "101 on 100.3"))
  lines = "value {value} unrounded 100.3; grow from unrounded by cpi; round nearest 1; protected"
  expect history("{lines}; freeze 2025; ceiling 100 in 2026; catch up in 2026", [20, -5])
    == "{value} on 100.3 frozen, {in_2026} protected"
}

test "an unfrozen base meets its ceiling as it would have, by what it would have published" {
  // With no freeze, 2025's base of 104 is published as 100, or as 105 under the minimum rise.
  (minimum, in_2027) = each(("", "200"), ("minimum rise 1 in 2025", "205 on 208"))
  lines =
    "value 100; grow from unrounded by cpi; round down 5; protected; ceiling 100 in 2026; {minimum}"
  freeze = each("", "freeze 2025-2026; catch up in 2027")
  why = if freeze == "" or minimum == "" { "indexed" } else { "catch-up" }
  expect history("{lines}; {freeze}", [4, 10, 100]).ends_with(", {in_2027} {why}")
}

test "above a ceiling, the promise is named even if the index or formula gives just as much" {
  expect history("derive 100; protected; ceiling 90", [0]) == "100 protected"
  expect history("value 100; {each(either_growth)}; minimum rise 2%; ceiling 90", [2])
    == "102 minimum rise"
}

table Source | line: Str {
  rounded    | "grow from rounded by cpi"
  unrounded  | "grow from unrounded by cpi"
  formula    | "derive 112.3"
}

table Step    | line: Str {
  nearest_one | "round nearest 1"
  up_five     | "round up 5"
  down_five   | "round down 5"
}

type SmallChange = Percent where -6 <= it <= 9

// One year's change in cpi, and the rule that an amount has in just that year.
data Edition {
  change: SmallChange,
  source: Source,
  step: Step,
  is_protected: Bool,
  has_minimum: Bool,
  has_ceiling: Bool,
}

fn Edition.scheme(self, extra_line: Str = "") -> Scheme {
  var lines: List<Text> = ["value 100", @source.line, @step.line, extra_line]
  if @is_protected { lines.push("protected") }
  if @has_minimum { lines.push("minimum rise 1%") }
  if @has_ceiling { lines.push("ceiling 110") }
  scheme_of(lines.join("; "))
}

fn Edition.next(self, last: State, extra_line: Str = "") -> State {
  states_from(last, @scheme(extra_line), [@change])[1]
}

test "however a rule is edited, a catch-up aims for a never frozen twin that had the same edits" (
  editions: [(Edition, Bool); 5],
) {
  var state = start(editions[0].0.scheme()), twin = state
  for (edition, is_frozen) in editions {
    (last, year) = (state, state.year + 1)
    twin = edition.next(twin)
    state = edition.next(last, if is_frozen { "freeze {year}" } else { "" })
    basis = Basis.from_name(edition.source.name) else continue

    ordinary = edition.next(last).figures["a"]
    caught_up = edition.next(last, "catch up in {year}").figures["a"]
    unfrozen = twin.figures["a"]
    aim = if edition.has_ceiling {
      unfrozen.on(basis).min(fraction.whole(110))
    } else {
      unfrozen.on(basis)
    }

    is_behind = ordinary.on(basis).is_below(unfrozen.on(basis)) and ordinary.unrounded.is_below(aim)
    expect caught_up.unrounded == if is_behind { aim } else { ordinary.unrounded }
    expect not ordinary.published.max(unfrozen.published).is_below(caught_up.published)
  }
}

// Both figures in 2025, and again in 2026.
fn two_years(lines: Str, change: Percent, ceiling: Int) -> List<Fraction> {
  states_of("{lines}; ceiling {ceiling} in 2025", [change, 2])[1..]
    .flat_map(state => Basis.all.map(basis => state.figures["a"].on(basis)))
}

fn is_no_more(low: [Fraction], high: [Fraction]) -> Bool {
  for at, figure in low {
    if high[at].is_below(figure) { return false }
  }

  true
}

test "a lower index or a lower ceiling never gives more, that year or the next" {
  opening =
    each("105 unrounded 105.3", "105 unrounded 104.6", "103 unrounded 102", "95 unrounded 108")
  promise = each("", "protected", "minimum rise 3", "protected; minimum rise 1% in 2025")
  lines = "value {opening}; {each(Source.all).line}; {each(Step.all).line}; {promise}"
  changes: List<Percent> = [-1, 1, 3]
  for change in changes {
    for ceiling in [100, 105, 110] {
      low = two_years(lines, change, ceiling)
      expect is_no_more(low, two_years(lines, change + 2, ceiling))
      expect is_no_more(low, two_years(lines, change, ceiling + 5))
    }
  }
}
