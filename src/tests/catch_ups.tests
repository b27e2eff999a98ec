// Freezes and catch-ups. Those that meet a ceiling are in ceilings.tests.
import server/scenarios { write_file }
import ../figure { Basis }
import ../fraction
import ../scheme { Scheme }
import ../uprating { State }
import ./command { column, golden, output_of, scheduled, with_files }
import ./helpers { Percent, Source, Step, decade, history, hundred_from, scheme_of, states_from }

test "without a catch-up, a frozen year's rise is lost" {
  expect history("{hundred_from(each(Basis.all))}; freeze 2025", [10, 10])
    == "100 frozen, 110 indexed"
}

test "a late catch-up restores the whole level, and only once" {
  lines = "{hundred_from(each(Basis.all))}; freeze 2025; catch up in 2027; catch up in 2028"
  expect history(lines, [10, 100, 10, 0]) == "100 frozen, 200 indexed, 242 catch-up, 242 indexed"
}

test "a catch-up can come in stages" {
  lines = "{hundred_from(each(Basis.all))}; freeze 2025; catch up 50% in 2026; catch up in 2027"
  expect history(lines, [20, 0, 0]) == "100 frozen, 110 catch-up, 120 catch-up"
}

test "a catch-up never cuts, though the index fell during the freeze" {
  lines = "{hundred_from(each(Basis.all))}; freeze 2025; catch up in 2026"
  expect history(lines, [-20, 10]) == "100 frozen, 110 indexed"
}

test "a freeze beats a minimum rise, which a catch-up then restores" {
  lines = "{hundred_from(each(Basis.all))}; freeze 2025; minimum rise 5; catch up in 2026"
  expect history(lines, [0, 0]) == "100 frozen, 110 catch-up"
}

// From a rounded figure

test "a catch-up from a rounded figure repeats the rounding of the frozen years" {
  lines = "{hundred_from(:rounded)}; catch up in 2026"
  expect history(lines, [0.6, 0.6]) == "101 on 100.6 indexed, 102 on 101.606 indexed"
  expect history("{lines}; freeze 2025", [0.6, 0.6]) == "100 frozen, 102 catch-up"
  expect history(lines, [0.4, 0.4]) == "100 on 100.4 indexed, 100 on 100.4 indexed"
  expect history("{lines}; freeze 2025", [0.4, 0.4]) == "100 frozen, 100 on 100.4 indexed"
}

test "from a rounded figure, a catch-up gives none of the rises that rounding would have lost" {
  lines = "grow from rounded by cpi; round down 5"
  expect decade(lines) == "100 100 100 100 100 100 100 100 100 100 on 102.00"
  expect decade("{lines}; freeze 2025-2033; catch up in 2034")
    == "100 100 100 100 100 100 100 100 100 100 on 102.00"
}

test "a full catch-up from a rounded figure ends where no freeze would have" with scenarios {
  rules = """
    start 2024
    amount never_frozen
      value 128
      grow from rounded by cpi
      round up 1
    amount limit
      value 128
      grow from rounded by cpi
      round up 1
      freeze 2025-2026
      catch up in 2027
    amount coarse
      value 100
      grow from rounded by cpi
      round down 5
      freeze 2025-2026
      catch up in 2027
    amount floored
      value 100
      grow from rounded by cpi
      round nearest 5
      freeze 2025-2026
      minimum rise 1%
      catch up in 2027
    amount hidden_base
      value 128
      grow from unrounded by cpi
      round up 1
      freeze 2025-2026
      catch up in 2027
    """
  with_files(rules, "year,cpi\n2025,4.1\n2026,1.9\n2027,4.8\n", () => {
    output = output_of("rules indices")
    expect scheduled(output, "never_frozen") == "134 indexed, 137 indexed, 144 indexed"
    expect scheduled(output, "limit") == "128 frozen, 128 frozen, 144 catch-up"
    expect scheduled(output, "coarse") == "100 frozen, 100 frozen, 100 indexed"
    expect scheduled(output, "floored") == "100 frozen, 100 frozen, 115 catch-up"
    expect scheduled(output, "hidden_base") == "128 frozen, 128 frozen, 143 catch-up"
    expect output.contains(golden("full_catch_up.txt"))
  })
}

test "half a catch-up goes halfway to the unfrozen figure, and a later run gives the rest"
    with scenarios {
  rules = """
    start 2024
    amount never_frozen
      value 100
      grow from rounded by cpi
      round up 5
    amount limit
      value 100
      grow from rounded by cpi
      round up 5
      freeze 2025-2026
      catch up 50% in 2027
      catch up in 2028
    """
  with_files(rules, "year,cpi\n2025,2\n2026,2\n2027,2\n2028,2\n", () => {
    early = output_of("rules indices --to 2027 --save 2027")
    expect scheduled(early, "never_frozen") == "105 indexed, 110 indexed, 115 indexed"
    expect column(early, "limit", :unrounded) == "100.0000, 100.0000, 108.5000"
    expect early.contains(golden("half_catch_up.txt"))

    late = output_of("rules indices --from 2027")
    expect scheduled(late, "never_frozen") == "120 indexed"
    expect scheduled(late, "limit") == "120 catch-up"
    expect late.starts_with(golden("rest_of_catch_up.txt"))
  })
}

// After a rule is edited

test "a catch-up lands on the never frozen amount after both change what they grow from"
    with scenarios {
  rules = """
    start 2024
    amount a
      value 100
      grow from unrounded by cpi
      round nearest 1
      freeze 2025
      catch up in 2026
    amount a_never_frozen
      value 100
      grow from unrounded by cpi
      round nearest 1
    amount b
      value 100
      grow from rounded by earnings
      round nearest 1
      freeze 2025
      catch up in 2026
    amount b_never_frozen
      value 100
      grow from rounded by earnings
      round nearest 1
    """
  with_files(rules, "year,cpi,earnings\n2025,2.4,2.6\n2026,2.2,2.6\n2027,2,2\n", () => {
    _ = output_of("rules indices --to 2025 --save 2025")
    swapped = rules
      .replace("from unrounded by cpi", "from rounded by cpi")
      .replace("from rounded by earnings", "from unrounded by earnings")
    write_file("rules", swapped)

    output = output_of("rules indices --from 2025")
    expect scheduled(output, "a") == "104 catch-up, 106 indexed"
    expect scheduled(output, "a_never_frozen") == "104 indexed, 106 indexed"
    expect scheduled(output, "b") == "105 catch-up, 107 indexed"
    expect scheduled(output, "b_never_frozen") == "105 indexed, 107 indexed"
    expect output == golden("catch_up_after_edit.txt")
  })
}

type SmallChange = Percent where -6 <= it <= 9

// One year's change in cpi, and the rule that an amount has in just that year.
data Edition {
  change: SmallChange,
  source: Source,
  step: Step,
  is_protected: Bool,
  has_minimum: Bool,
  has_ceiling: Bool,
}

fn Edition.scheme(self, extra_line: Str = "") -> Scheme {
  var lines: List<Text> = ["value 100", @source.line, @step.line, extra_line]
  if @is_protected { lines.push("protected") }
  if @has_minimum { lines.push("minimum rise 1%") }
  if @has_ceiling { lines.push("ceiling 110") }
  scheme_of(lines.join("; "))
}

fn Edition.next(self, last: State, extra_line: Str = "") -> State {
  states_from(last, @scheme(extra_line), [@change])[1]
}

test "however a rule is edited, a catch-up aims for a never frozen twin that had the same edits" (
  editions: [(Edition, Bool); 5],
) {
  var state = uprating.start(editions[0].0.scheme()), twin = state
  for (edition, is_frozen) in editions {
    (last, year) = (state, state.year + 1)
    twin = edition.next(twin)
    state = edition.next(last, if is_frozen { "freeze {year}" } else { "" })
    basis = Basis.from_name(edition.source.name) else continue

    ordinary = edition.next(last).figures["a"]
    caught_up = edition.next(last, "catch up in {year}").figures["a"]
    unfrozen = twin.figures["a"]
    aim = if edition.has_ceiling {
      unfrozen.on(basis).min(fraction.whole(110))
    } else {
      unfrozen.on(basis)
    }

    is_behind = ordinary.on(basis).is_below(unfrozen.on(basis)) and ordinary.unrounded.is_below(aim)
    expect caught_up.unrounded == if is_behind { aim } else { ordinary.unrounded }
    expect not ordinary.published.max(unfrozen.published).is_below(caught_up.published)
  }
}

test "a change of base takes back nothing that an earlier catch-up gave" with scenarios {
  rules = """
    start 2024
    amount limit
      value 128
      grow from rounded by cpi
      round up 1
      freeze 2025-2026
      catch up in 2027
    amount never_frozen
      value 128
      grow from rounded by cpi
      round up 1
    amount half
      derive rounded never_frozen / 2
      freeze 2027
    """
  edited = """
    start 2024
    amount limit
      value 128
      grow from unrounded by cpi
      round up 1
      freeze 2025-2026
      catch up in 2027
    amount never_frozen
      value 128
      grow from unrounded by cpi
      round up 1
    amount half
      value 64
      grow from unrounded by cpi
      freeze 2027
      catch up in 2028
    """
  with_files(rules, "year,cpi\n2025,4.1\n2026,1.9\n2027,4.8\n2028,2.2\n", () => {
    early = output_of("rules indices --to 2027 --save 2027")
    expect column(early, "limit", :unrounded).ends_with(", 144.0000")
    expect column(early, "never_frozen", :unrounded).ends_with(", 143.5760")
    expect early == golden("before_change_of_base.txt")

    write_file("edited", edited)
    late = output_of("edited indices --from 2027")
    expect scheduled(late, "limit") == "148 indexed"
    expect scheduled(late, "never_frozen") == "147 indexed"
    expect scheduled(late, "half") == "73.58 catch-up"  // It was frozen while it derived.
    expect late == golden("after_change_of_base.txt")
  })
}
