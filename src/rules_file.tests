import ./growth { Growth, Share }
import ./provisions { Ceiling, MinimumRise, Provisions }
import ./rounding { Direction, Rounding }
import ./rule { Opening }
import ./tests/helpers { number, scheme_of }
import ./years { Span }

test "every kind of line is read" {
  scheme = read("""
    start 2024  # the year of the values below

    amount pension
      catch up 50% in 2028
      value 169.50 unrounded 169.4873
      grow from unrounded by cpi
      round down 0.05
      protected
      minimum rise 2.5%
      minimum rise 3 in 2025
      freeze 2026-2027
      catch up in 2029
      ceiling 200
      ceiling 180.05 in 2026-2028
    """)

  catch_ups: Map<Year, Share> = Map.of_pairs([(2028, number("0.5")), (2029, number("1"))])
  expect scheme.start == 2024
  expect scheme.rules["pension"] == Rule {
    method: :grown(Growth { basis: :unrounded, index: "cpi", catch_ups }),
    opening: Opening { published: number("169.5"), unrounded: number("169.4873") },
    provisions: Provisions {
      rounding: Rounding { direction: :down, step: number("0.05") },
      is_protected: true,
      minimum_rises: [
        MinimumRise { rise: :share(number("0.025")) },
        MinimumRise { rise: :cash(number("3")), span: Span { first: 2025, last: 2025 } },
      ],
      freezes: [Span { first: 2026, last: 2027 }],
      ceilings: [
        Ceiling { limit: number("200") },
        Ceiling { limit: number("180.05"), span: Span { first: 2026, last: 2028 } },
      ],
    },
  }
}

test "a file from Windows is read, and an amount rounds to the cent by default" {
  scheme = read("\u{feff}start 2024\r\namount a\r\nderive 1\r\n")
  expect scheme.rules["a"].provisions.rounding
    == Rounding { direction: :nearest, step: number("0.01") }
}

// The lines begin at line 3, under an amount named a.
fn mistake_in(lines: Str) -> Text {
  _ = scheme_of(lines) catch mistake { return "{mistake}" }
  "none"
}

expect read("") fails Mistake {
  line: 1,
  message: "the rules need a start year, as in 'start 2024'",
}

expect read("\nprotected") fails Mistake { line: 2, .. }
expect mistake_in("protect").starts_with("line 3: expected amount, value, grow")
expect mistake_in("protected always") == "line 3: unexpected 'always'"
expect mistake_in("order a > b") == "line 3: expected < or <="
expect mistake_in("derive 1\norder a < b") == "line 4: b isn't an amount"
expect mistake_in("value -1") == "line 3: expected a number such as 12.50"
expect mistake_in("grow by cpi") == "line 3: expected 'from'"
expect mistake_in("round up 0") == "line 3: the step has to be above zero"
expect mistake_in("catch up 101% in 2026") == "line 3: a catch-up can't be over 100%"

expect mistake_in("catch up 2026")
  == "line 3: expected 'catch up in YEAR' or 'catch up 50% in YEAR'"

test "a comment that ends in a lone CR doesn't swallow the next line" {
  expect mistake_in("derive 1  # weekly\rprotected")
    == "line 3: this comment has a line break that isn't LF or CRLF"
}

const usual_endings: List<Text> = ["\n", "\r\n", "\r\r\n", "\n\u{c}\n"]
const other_endings: List<Text> = ["\r", "\u{b}", "\u{c}", "\u{85}", "\u{2028}", "\u{2029}"]

test "however a line ends, the next one is read or the file is refused" {
  lines = ["", "start 2024", "amount a", "derive 1", "protected", "", "freeze 2025", "order a < a"]
  after = each(1..lines.size)
  comment = each("", "#", "  # £ a week", " # one # two ")
  ending = each(usual_endings + other_endings)
  text = "{lines[..after].join("\n")}{comment}{ending}{lines[after..].join("\n")}"
  scheme = read(text) catch mistake {
    expect other_endings.has(ending) and mistake.line == after
    return
  }

  expect scheme == read(lines.join("\n"))
}

test "nothing is silently overridden" {
  expect mistake_in("start 2025") == "line 3: there's already a start year"
  expect mistake_in("amount a") == "line 3: there's already an amount named a"
  expect mistake_in("value 1\nvalue 2") == "line 4: this amount already has a value"
  expect mistake_in("derive 1\nderive 2") == "line 4: this amount already grows or derives"
  expect mistake_in("paid 1 times\npaid 2 times") == "line 4: this amount is already paid"
  expect mistake_in("round up 1\nround up 2") == "line 4: this amount is already rounded"
  expect mistake_in("catch up in 2026\ncatch up in 2026")
    == "line 4: this amount already catches up in 2026"
}

test "an amount's lines have to make sense together" {
  expect mistake_in("value 1") == "line 2: a needs a 'grow' or a 'derive' line"
  expect mistake_in("grow from rounded by cpi") == "line 2: a needs a 'value' to grow from"
  expect mistake_in("value 1\ngrow from rounded by cpi\ncatch up in 2026\nfreeze 2025-2027")
    == "line 2: a can't catch up in 2026, when it's frozen"
  expect mistake_in("derive 1\ncatch up in 2026")
    == "line 2: a can't catch up, since it goes back to its formula after a freeze"
  expect mistake_in("derive rounded b") == "line 2: a derives from b, which isn't an amount"
  expect mistake_in("derive rounded b\namount b\nderive rounded a")
    == "line 2: a derives from itself: a -> b -> a"
}

const indexed = "value 100\ngrow from rounded by cpi"

test "a rule for the start year or an earlier one is refused" {
  expect mistake_in("{indexed}\nfreeze 25-27")
    == "line 5: the year 25 isn't after the start year, 2024"
  expect mistake_in("{indexed}\nfreeze 2023-2025\ncatch up in 2026")
    == "line 5: the year 2023 isn't after the start year, 2024"
  expect mistake_in("{indexed}\nfreeze 2025\ncatch up in 26")
    == "line 6: the year 26 isn't after the start year, 2024"
  expect read("amount a\n{indexed}\nminimum rise 20% in 2024\nstart 2024") fails Mistake {
    line: 4,
    message: "the year 2024 isn't after the start year, 2024",
  }
}

const dated_lines: List<Text> = [
  "freeze YEAR",
  "freeze YEAR-9999",
  "catch up in YEAR",
  "catch up 50% in YEAR",
  "minimum rise 1% in YEAR",
  "minimum rise 3 in YEAR-9999",
  "set 120 in YEAR",
]

test "a line that names a year is accepted just when that's after the start, wherever that stands" {
  start = each(1, 2024, 9999)
  year = each(1, 2, 2023, 2024, 2025, 9999)
  dated = each(dated_lines).replace("YEAR", "{year}")
  var lines: List<Text> = [
    "amount a",
    "value 1",
    "minimum rise 1",
    dated,
    "grow from rounded by cpi",
  ]
  lines.insert(each(0..=lines.size), "start {start}")
  _ = read(lines.join("\n")) catch mistake {
    expect year <= start and lines[mistake.line - 1] == dated
    expect mistake.message == "the year {year} isn't after the start year, {start}"
    return
  }

  expect year > start
}

test "a freeze after an order line doesn't land on the last amount" {
  expect mistake_in(
    "{indexed}\namount b\nvalue 200\ngrow from rounded by cpi\norder a < b\nfreeze 2025"
  ) == "line 9: expected start, amount or order, since an 'order' line ends the amount above it"
}

test "wherever an order line stands, no line after it goes to an amount above it" {
  lines: List<Text> = [
    "amount a",
    "value 1",
    "grow from rounded by cpi",
    "round up 1",
    "protected",
    "start 2024",
    "minimum rise 1%",
    "freeze 2025",
    "catch up in 2026",
    "paid 52 times",
    "amount b",
    "derive 1",
  ]

  at = each(0..=lines.size)
  inserted: List<Text> = ["order a < b", "", "# a comment"]
  next = lines[at..].find_where(line => not line.starts_with("start"))
  text = (lines[..at] + inserted + lines[at..]).join(each("\n", "\n  "))
  if next is some(offset) and not lines[at + offset].starts_with("amount") {
    line = at + inserted.size + offset + 1
    expect read(text) fails Mistake { line: line, .. }
  } else {
    expect read(text) == read((inserted + lines).join("\n"))
  }
}

test "an amount ends once, in its first year or later" {
  expect mistake_in("derive 1\nends 2024") == "none"
  expect mistake_in("derive 1\nends 2023") == "line 4: a can't end before its first year, 2024"
  expect mistake_in("ends 2026\nends 2026") == "line 4: this amount already ends"
  expect mistake_in("ends 2026-2027") == "line 3: unexpected '-2027'"
}

test "a line can't start after an amount's last year, though its span may run past it" {
  year = each(2025, 2026, 2027)
  dated = each(dated_lines).replace("YEAR", "{year}")
  expect mistake_in("{indexed}\n{dated}\nends 2026")
    == if year == 2027 { "line 5: the year 2027 is after a's last year, 2026" } else { "none" }
}

test "a derived amount can't outlast a source" {
  sources = "derive rounded b + rounded c\namount b\nderive 1\namount c\nderive 1\nends 2030"
  expect mistake_in("{each("ends 2029", "ends 2030")}\n{sources}") == "none"
  expect mistake_in("{each("ends 2031", "")}\n{sources}")
    == "line 2: a is in force in a year when its source, c, isn't"
}

test "an amount begins once, after the start year, and no later than it ends" {
  expect mistake_in("derive 1\nbegins 2025\nends 2025\nminimum rise 1%") == "none"
  expect mistake_in("derive 1\nbegins {each(1, 2023, 2024)}")
    == "line 4: a has to begin after the start year, 2024"
  expect mistake_in("derive 1\nends 2025\nbegins 2026")
    == "line 4: a can't end before its first year, 2026"
  expect mistake_in("begins 2026\nbegins 2026") == "line 4: this amount already begins"
}

test "a line has to start after an amount's first year" {
  year = each(2025, 2026, 2027)
  dated = each(dated_lines).replace("YEAR", "{year}")
  refused = "line 5: the year {year} isn't after a's first year, 2026"
  expect mistake_in("{indexed}\n{dated}\nbegins 2026")
    == if year == 2027 { "none" } else { refused }
}

test "a derived amount can't begin before a source, even with a value of its own" {
  source = "{each("", "value 5")}\nderive rounded b\namount b\nderive 1\nbegins 2030"
  expect mistake_in("{each("begins 2030", "begins 2031")}\n{source}") == "none"
  expect mistake_in("{each("begins 2029", "ends 2026", "")}\n{source}")
    == "line 2: a is in force in a year when its source, b, isn't"
}

test "a figure is set once a year at most, and not when it's frozen or catches up" {
  lines = "{indexed}\nset 120 in 2026"
  expect mistake_in("{lines}\nset 1 in 2028\nfreeze 2025\ncatch up in 2027") == "none"
  expect mistake_in("{lines}\nset 120 in 2026") == "line 6: this amount is already set in 2026"
  expect mistake_in("{lines}\nfreeze {each("2026", "2025-2026", "2025-2027")}")
    == "line 2: a can't be set in 2026, when it's frozen"
  expect mistake_in("{lines}\ncatch up {each("", "0%")} in 2026")
    == "line 2: a can't be set in 2026, when it catches up"
  expect mistake_in(each("set 120", "set 5% in 2026")) == "line 3: expected 'in'"
  expect mistake_in("set -1 in 2026") == "line 3: expected a number such as 12.50"
  expect mistake_in("set 1 in 2026-2027") == "line 3: unexpected '-2027'"
}

test "a ceiling is a cash figure" {
  expect mistake_in(each("ceiling", "ceiling -1")) == "line 3: expected a number such as 12.50"
  expect mistake_in("ceiling 5%") == "line 3: unexpected '%'"
  expect mistake_in("ceiling 150 2026") == "line 3: unexpected '2026'"
}

test "every ceiling is a multiple of the step, wherever that's written" {
  lines = "derive 1\nceiling 0\nceiling 152.5 {each("", "in 9999")}"
  expect mistake_in("{lines}\n{each("", "round up 2.5")}") == "none"
  expect mistake_in("{lines}\nround {each(Direction.all).name} 5")
    == "line 2: a's ceiling of 152.5 isn't a multiple of its rounding step"
  expect mistake_in("derive 1\nceiling 1.005")
    == "line 2: a's ceiling of 1.005 isn't a multiple of its rounding step"
}

test "a figure can't be set above the lowest of its year's ceilings" {
  lines = "derive 1\nceiling 200\nceiling 150 in 2026-2027"
  year = each(2026, 2027)
  expect mistake_in("{lines}\nset 150 in {year}\nset 200 in {each(2025, 2028)}") == "none"
  expect mistake_in("set 150.001 in {year}\n{lines}")
    == "line 2: a can't be set to 150.001 in {year}, when its ceiling is 150"
}

test "a ceiling that starts outside an amount's later years is refused by the amount's name" {
  year = each(2023..=2029)
  (begins, first) = each(("", 2024), ("begins 2026", 2026))
  expect mistake_in("derive 1\nceiling 5 in {year}{each("", "-9999")}\n{begins}\nends 2028")
    == if year <= first {
      "line 4: the year {year} isn't after a's first year, {first}"
    } else if year > 2028 {
      "line 4: the year {year} is after a's last year, 2028"
    } else {
      "none"
    }
}
