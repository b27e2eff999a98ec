import ./figure { Basis }
import ./rule { MissingIndex }
import ./tests/helpers { Percent, Source, Step, decade, history, scheme_of, states_from, summary }

const top_up =
  "derive 110 - rounded b; amount b; value 100; grow from unrounded by cpi; round nearest 1"

test "a run stops in the year that it's asked to, and needs an index for each until then" {
  scheme = scheme_of(top_up)
  cpi = indices.read("year,cpi\n2025,0.4\n2026,0.4\n2027,5\n2029,1")
  expect run(scheme, cpi, start(scheme), 2026).map(state => "{state.year}: {summary(state)}")
    == ["2024: 10 opening value", "2025: 10 derived", "2026: 9 derived"]
  expect run(scheme, cpi, start(scheme), 2029) fails MissingIndex { index: "cpi", year: 2028 }
}

test "an amount may fall to zero, but not below it" {
  expect history(top_up, [10]) == "0 derived"
  expect history(top_up, [10, 1]) fails BelowZero { name: "a", year: 2026 }
}

test "a minimum rise of less than a step takes a figure ever further above its base" {
  expect decade("grow from unrounded by cpi; round nearest 5; minimum rise 1%")
    == "105 110 115 120 125 130 135 140 145 150 on 121.90"
}

test "from a rounded figure, it stays within a step" {
  expect decade("grow from rounded by cpi; round nearest 5; minimum rise 1%")
    == "105 110 115 120 125 130 135 140 145 150 on 147.90"
}

test "when the minimum ends, a figure falls back, or waits for its base if it's protected" {
  lines = "grow from unrounded by cpi; round nearest 5; minimum rise 1% in 2025-2027"
  expect decade(lines) == "105 110 115 110 110 115 115 115 120 120 on 121.90"
  expect decade("{lines}; protected") == "105 110 115 115 115 115 115 115 120 120 on 121.90"
}

test "from a rounded figure, a catch-up gives none of the rises that rounding would have lost" {
  lines = "grow from rounded by cpi; round down 5"
  expect decade(lines) == "100 100 100 100 100 100 100 100 100 100 on 102.00"
  expect decade("{lines}; freeze 2025-2033; catch up in 2034")
    == "100 100 100 100 100 100 100 100 100 100 on 102.00"
}

type SmallChange = Percent where -6 <= it <= 9

// One year's change in cpi, and the rule that an amount has in just that year.
data Edition {
  change: SmallChange,
  source: Source,
  step: Step,
  is_protected: Bool,
  has_minimum: Bool,
  has_ceiling: Bool,
}

fn Edition.scheme(self, extra_line: Str = "") -> Scheme {
  var lines: List<Text> = ["value 100", @source.line, @step.line, extra_line]
  if @is_protected { lines.push("protected") }
  if @has_minimum { lines.push("minimum rise 1%") }
  if @has_ceiling { lines.push("ceiling 110") }
  scheme_of(lines.join("; "))
}

fn Edition.next(self, last: State, extra_line: Str = "") -> State {
  states_from(last, @scheme(extra_line), [@change])[1]
}

test "however a rule is edited, a catch-up aims for a never frozen twin that had the same edits" (
  editions: [(Edition, Bool); 5],
) {
  var state = start(editions[0].0.scheme()), twin = state
  for (edition, is_frozen) in editions {
    (last, year) = (state, state.year + 1)
    twin = edition.next(twin)
    state = edition.next(last, if is_frozen { "freeze {year}" } else { "" })
    basis = Basis.from_name(edition.source.name) else continue

    ordinary = edition.next(last).figures["a"]
    caught_up = edition.next(last, "catch up in {year}").figures["a"]
    unfrozen = twin.figures["a"]
    aim = if edition.has_ceiling {
      unfrozen.on(basis).min(fraction.whole(110))
    } else {
      unfrozen.on(basis)
    }

    is_behind = ordinary.on(basis).is_below(unfrozen.on(basis)) and ordinary.unrounded.is_below(aim)
    expect caught_up.unrounded == if is_behind { aim } else { ordinary.unrounded }
    expect not ordinary.published.max(unfrozen.published).is_below(caught_up.published)
  }
}
