// Ceilings, alone and where they meet other lines.
import server/scenarios { run_command, write_file }
import ../figure { Basis }
import ../fraction { Fraction }
import ./command {
  Change, LaterYear, carer, column, crossings_in, expect_no_change_before, five_years_of, golden,
  output_of, refusal, scheduled, small_rules, widow, with_files, with_small_scheme,
}
import ./helpers { Percent, Source, Step, either_growth, history, states_of }

const rising: List<Text> = either_growth + ["derive 500"]
const with_hidden_base: List<Text> = ["grow from unrounded by cpi", "derive 500"]

// A ceiling alone

test "what a ceiling holds back is lost" {
  expect history("value 100; {each(either_growth)}; ceiling 105 in 2025-2026", [10, 10, 20])
    == "105 ceiling, 105 ceiling, 126 indexed"
  expect history("derive 120; ceiling 105 in 2026", [0, 0, 0])
    == "120 derived, 105 ceiling, 120 derived"
}

test "the lowest of a year's ceilings counts, in any order" {
  ceilings = each("ceiling 105; ceiling 0 in 2026", "ceiling 0 in 2026; ceiling 105; ceiling 105")
  expect history("derive 120; {ceilings}", [0, 0, 0]) == "105 ceiling, 0 ceiling, 105 ceiling"
}

test "a ceiling leaves an amount's first year alone" {
  opening = each("derive 120", "value 120; grow from rounded by cpi")
  expect history("begins 2025; {opening}; ceiling 105", [0, 0]) == "120 opening value, 105 ceiling"
}

test "a ceiling is named only when it's passed before rounding" {
  lines = "value 100; {each(either_growth)}; ceiling 105"
  expect history(lines, [5]) == "105 indexed"
  expect history("{lines}; round up 5", [4]) == "105 on 104 indexed"
  expect history("{lines}; round down 5", [6]) == "105 ceiling"
  expect history("{lines}; minimum rise 5", [1]) == "105 minimum rise"
}

test "a ceiling is judged before rounding, and the lowest counts" with scenarios {
  rules = """
    start 2024
    amount exact
      value 100
      grow from unrounded by cpi
      ceiling 104
    amount near
      value 100
      grow from unrounded by cpi
      round up 5
      ceiling 105
    amount over
      value 101
      grow from rounded by cpi
      round down 1
      ceiling 105
    amount several
      value 100
      grow from rounded by cpi
      ceiling 107
      ceiling 106 in 2026-2030
      ceiling 108 in 2026
    """
  with_files(rules, "year,cpi\n2025,4\n2026,4\n", () => {
    output = output_of("rules indices")
    expect scheduled(output, "exact") == "104.00 indexed, 104.00 ceiling"
    expect scheduled(output, "near") == "105 indexed, 105 ceiling"
    expect scheduled(output, "over") == "105 ceiling, 105 ceiling"
    expect scheduled(output, "several") == "104.00 indexed, 106.00 ceiling"
    expect output == golden("ceiling_before_rounding.txt")
  })
}

test "a ceiling reaches what derives from it, and what it holds back isn't drift" with scenarios {
  rules = """
    start 2024
    amount rent
      value 100
      grow from unrounded by cpi
      round nearest 1
      ceiling 105
      paid 52 times to 100
    amount rent_double
      derive unrounded rent * 2
    """
  with_files(rules, "year,cpi\n2025,3.4\n2026,4\n2027,-2\n2028,5\n", () => {
    output = output_of("rules indices")
    expect scheduled(output, "rent") == "103 indexed, 105 ceiling, 103 indexed, 105 ceiling"
    expect column(output, "rent_double", :unrounded) == "206.8000, 210.0000, 205.8000, 210.0000"
    expect column(output, "rent", :drift) == "-0.4000, 0.0000, +0.1000, 0.0000"
    expect output == golden("ceiling_on_source.txt")
  })
}

test "a ceiling for some years cuts a higher amount, and can cross two thresholds" with scenarios {
  rules = """
    start 2024
    amount grant
      value 200
      grow from rounded by cpi
      ceiling 190 in 2026
    amount low
      value 180
      grow from rounded by cpi
    amount family
      derive rounded low * 2
      ceiling 385 in 2025-2026
    order low < grant
    """
  with_files(rules, "year,cpi\n2025,5\n2026,5\n2027,10\n", () => {
    output = output_of("rules indices")
    expect scheduled(output, "grant") == "210.00 indexed, 190.00 ceiling, 209.00 indexed"
    expect scheduled(output, "family") == "378.00 derived, 385.00 ceiling, 436.60 derived"
    expect crossings_in(output)[1] == "low (198.45) has crossed above grant (190.00)"
    expect output == golden("ceiling_crosses_thresholds.txt")
  })
}

test "a ceiling between steps or below a set figure is refused, whatever years are run"
    with scenarios {
  with_small_scheme(() => {
    childcare = "start 2024\namount childcare\nvalue 100\ngrow from rounded by cpi"
    write_file("indices", "year,cpi\n2025,2\n")
    write_file("rules", "{childcare}\nround nearest 5\nceiling 152")
    expect run_command("rules indices") == refusal(
      1,
      "rules: line 2: childcare's ceiling of 152 isn't a multiple of its rounding step",
    )

    write_file("rules", "{childcare}\nset 150.01 in 2028\nceiling 150 in 2026-2028")
    expect run_command("rules indices") == refusal(
      1,
      "rules: line 2: childcare can't be set to 150.01 in 2028, when its ceiling is 150",
    )
  })
}

test "a ceiling that starts in the start year is refused by its amount's name" with scenarios {
  rules = "start 2024\namount rent\nvalue 100\ngrow from rounded by cpi\nceiling 105 in 2024-2026"
  with_files(rules, "year,cpi\n2025,2\n", () => {
    expect run_command("rules indices")
      == refusal(1, "rules: line 5: the year 2024 isn't after rent's first year, 2024")
  })
}

test "a ceiling may be written after saving" with scenarios {
  rules = """
    start 2024
    amount care
      value 100
      grow from unrounded by cpi
      round nearest 1
      paid 52 times to 100
    """
  with_files(rules, "year,cpi\n2025,3.4\n2026,4\n2027,2.5\n", () => {
    expect output_of("rules indices --to 2025 --save 2025.json") == golden("before_ceiling.txt")

    write_file("rules", rules.replace("  paid", "  ceiling 106 in 2026\n  paid"))
    output = output_of("rules indices --from 2025.json")
    expect scheduled(output, "care") == "106 ceiling, 109 indexed"
    expect output == golden("after_ceiling.txt")
  })
}

test "a ceiling changes nothing before its first year, whether it's written early or late" (
  changes: [Change; 5],
  year: LaterYear,
  limit: u8,
) with scenarios {
  rules = "{small_rules}{widow}{carer}freeze 2025\ncatch up in 2028"
  with_files(rules, five_years_of(changes, "rpi"), () => {
    expect_no_change_before(year, rules.replace("paid", "ceiling {limit} in {year}-2029\npaid"))
  })
}

// With protection, a minimum rise or a freeze

test "protection, a minimum rise and a freeze each beat a ceiling" {
  lines = "value 100; {each(rising)}; round nearest 1"
  expect history("{lines}; ceiling 90; protected", [10]) == "100 protected"
  expect history("{lines}; ceiling 90; freeze 2025", [10, 10]) == "100 frozen, 90 ceiling"
  expect history("{lines}; ceiling 105; minimum rise 2% in 2025-2026", [10, 10, 10])
    == "105 ceiling, 108 on 107.1 minimum rise, 105 ceiling"
}

test "above a ceiling, the promise is named even if the index or formula gives just as much" {
  expect history("derive 100; protected; ceiling 90", [0]) == "100 protected"
  expect history("value 100; {each(either_growth)}; minimum rise 2%; ceiling 90", [2])
    == "102 minimum rise"
}

test "a ceiling cuts the hidden base, but not below what a promise publishes" {
  lines = "value 105 unrounded 105.3; {each(with_hidden_base)}; round nearest 1"
  expect history("{lines}; protected; ceiling 105", [10]) == "105 ceiling"
  expect history("{lines}; protected; ceiling 104", [10]) == "105 protected"
  expect history("{lines}; minimum rise 2; ceiling 107", [10]) == "107 ceiling"
  expect history("{lines}; minimum rise 2; ceiling 106", [10]) == "107 minimum rise"
}

test "an amount passes its ceiling by no more than was promised, whatever its index does" {
  lines = "{each(rising)}; round up 5; protected; ceiling 100"
  change: Percent = each(-50, 10)
  expect history("value 118; {lines}", [change]) == "118 protected"
  expect history("value 110 unrounded 130; {lines}", [change]) == "110 protected"
}

test "a ceiling doesn't raise a hidden base to the figure that protection holds above it" {
  lines = "value 118 unrounded 117; {each(with_hidden_base)}; round up 5; protected; ceiling 100"
  expect history(lines, [each(-50, 10)]) == "118 on 117 protected"
}

test "a protected base can't take an amount past its ceiling, and is ignored from a rounded figure" {
  lines = "value 95 unrounded 130; protected; ceiling 100"
  expect history("{lines}; {each(with_hidden_base)}", [each(-50, 10)]) == "100 ceiling"
  expect history("{lines}; grow from rounded by cpi", [-50, 10]) == "95 protected, 100 ceiling"
}

test "the never rounded figure has the same ceiling, and its own protection" {
  (lines, never_rounded) = each(("", "105"), ("protected", "105.3"))
  states = states_of("value 105 unrounded 105.3; {each(rising)}; ceiling 105; {lines}", [10])
  expect "{states[1].drift.never_rounded["a"].published}" == never_rounded
}

test "under a ceiling, a promise lifts the hidden base no further than it has to" with scenarios {
  rules = """
    start 2024
    amount rent
      value 100
      grow from unrounded by falling
      round nearest 1
      protected
      ceiling 105 in 2026
    amount rent_rising
      value 100
      grow from unrounded by rising
      round nearest 1
      protected
      ceiling 105 in 2026
    amount rent_low
      value 100
      grow from unrounded by rising
      round nearest 1
      protected
      ceiling 100 in 2026
    amount rent_high
      value 100
      grow from unrounded by falling
      round nearest 1
      protected
      ceiling 106 in 2026
    amount care
      value 100
      grow from unrounded by slow
      round nearest 1
      minimum rise 3 in 2026
      ceiling 105 in 2026
    amount yearly
      derive unrounded rent * 52
    """
  with_files(
    rules,
    "year,rising,falling,slow\n2025,5.3,5.3,2.3\n2026,3,-0.5,2\n2027,2.1,2.1,2.1\n",
    () => {
      output = output_of("rules indices")
      for name in ["rent", "rent_rising", "rent_low"] {
        expect column(output, name, :unrounded) == "105.3000, 105.0000, 107.2050"
      }

      expect column(output, "rent_high", :unrounded) == "105.3000, 105.3000, 107.5113"
      expect column(output, "care", :unrounded) == "102.3000, 105.0000, 107.2050"
      expect output == golden("promises_under_ceiling.txt")
    },
  )
}

// Both figures in 2025, and again in 2026.
fn two_years(lines: Str, change: Percent, ceiling: Int) -> List<Fraction> {
  states_of("{lines}; ceiling {ceiling} in 2025", [change, 2])[1..]
    .flat_map(state => Basis.all.map(basis => state.figures["a"].on(basis)))
}

fn is_no_more(low: [Fraction], high: [Fraction]) -> Bool {
  for at, figure in low {
    if high[at].is_below(figure) { return false }
  }

  true
}

test "a lower index or a lower ceiling never gives more, that year or the next" {
  opening =
    each("105 unrounded 105.3", "105 unrounded 104.6", "103 unrounded 102", "95 unrounded 108")
  promise = each("", "protected", "minimum rise 3", "protected; minimum rise 1% in 2025")
  lines = "value {opening}; {each(Source.all).line}; {each(Step.all).line}; {promise}"
  changes: List<Percent> = [-1, 1, 3]
  for change in changes {
    for ceiling in [100, 105, 110] {
      low = two_years(lines, change, ceiling)
      expect is_no_more(low, two_years(lines, change + 2, ceiling))
      expect is_no_more(low, two_years(lines, change, ceiling + 5))
    }
  }
}

// With a catch-up

test "a catch-up aims for an unfrozen figure that has the same ceiling" with scenarios {
  rules = """
    start 2024
    amount full
      value 100
      grow from unrounded by cpi
      freeze 2025
      catch up in 2026
      ceiling 115
    amount half
      value 100
      grow from rounded by cpi
      freeze 2025
      catch up 50% in 2026
      ceiling 115
    """
  with_files(rules, "year,cpi\n2025,10\n2026,10\n", () => {
    output = output_of("rules indices")
    expect scheduled(output, "full") == "100.00 frozen, 115.00 catch-up"
    expect scheduled(output, "half") == "100.00 frozen, 112.50 catch-up"
    expect output == golden("catch_up_under_ceiling.txt")
  })
}

test "a catch-up doesn't give back what a ceiling would have held back" {
  lines = "value 100; {each(either_growth)}; ceiling 105 in 2025; catch up in 2026"
  expect history(lines, [10, 20]) == "105 ceiling, 126 indexed"
  expect history("{lines}; freeze 2025", [10, 20]) == "100 frozen, 126 catch-up"
}

test "a catch-up stops at the ceiling, though protection holds the unfrozen figure above it" {
  lines = "value 100; {each(either_growth)}; protected; freeze 2025; ceiling 110 in 2026; catch up in 2027"
  (share, change, in_2026) = each(
    ("100%", 0, "110 ceiling"),
    ("50%", 0, "110 catch-up"),
    ("25%", 0, "105 catch-up"),
    ("100%", 10, "110 indexed"),
  )
  expect history("{lines}; catch up {share} in 2026", [20, Percent(change), 0])
    == "100 frozen, {in_2026}, 120 catch-up"
}

test "a catch-up doesn't cut a base that protection holds above the ceiling" {
  (value, in_2026) = each(("100", "100"), ("101", "101 on 100.3"))
  lines = "value {value} unrounded 100.3; grow from unrounded by cpi; round nearest 1; protected"
  expect history("{lines}; freeze 2025; ceiling 100 in 2026; catch up in 2026", [20, -5])
    == "{value} on 100.3 frozen, {in_2026} protected"
}

test "an unfrozen base meets its ceiling as it would have, by what it would have published" {
  // With no freeze, 2025's base of 104 is published as 100, or as 105 under the minimum rise.
  (minimum, in_2027) = each(("", "200"), ("minimum rise 1 in 2025", "205 on 208"))
  lines =
    "value 100; grow from unrounded by cpi; round down 5; protected; ceiling 100 in 2026; {minimum}"
  freeze = each("", "freeze 2025-2026; catch up in 2027")
  why = if freeze == "" or minimum == "" { "indexed" } else { "catch-up" }
  expect history("{lines}; {freeze}", [4, 10, 100]).ends_with(", {in_2027} {why}")
}
