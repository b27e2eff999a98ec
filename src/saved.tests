import ./tests/helpers { Percent, number, scheme_of, states_from, states_of, summary }

const from_rounded = "value 100; grow from rounded by cpi"

// Returns the last state of a run that carries on from a file.
fn carried_on(file: [u8], lines: Str, changes: [Percent]) -> State {
  scheme = scheme_of(lines)
  states_from(read(file.utf8_lossy(), scheme), scheme, changes)[changes.size]
}

// Files like this one are on users' disks, and the proofs don't say how a number is spelled.
const earlier_file: [u8] = embed "golden/saved.json"

test "a file that an earlier release saved is read, and written back as it was" {
  text = earlier_file.utf8_lossy()
  expect read(text, scheme_of("derive 1")).figures["a"].unrounded == number("13/3")

  file = json.decode_saved<File>(text)
  expect file.figures["a"].shortfall == number("-1/200")
  expect encode(file) == text
}

// An amount that an earlier release saved at 100, with a shortfall of 3 that it never rounded.
const unrounded_shortfall: [u8] = embed "golden/unrounded_shortfall.json"

const catching_up = "{from_rounded}; freeze 2025; catch up in 2026"

test "an earlier release's unfrozen figure is its published figure plus its shortfall" {
  expect summary(carried_on(unrounded_shortfall, "{catching_up}; round up 5", [1]))
    == "105 on 101 indexed"
  expect summary(carried_on(unrounded_shortfall, "{catching_up}; round up 5", [2]))
    == "110 catch-up"
}

test "a catch-up doesn't cut an unrounded figure to an unfrozen one that's between steps" {
  expect summary(carried_on(unrounded_shortfall, "{catching_up}; round down 10; protected", [4]))
    == "100 on 104 indexed"
}

test "an earlier release's unfrozen base of 102 is taken to have been published by its rule" {
  (step, expected) = each(("5", "200"), ("1", "204"))
  lines = "value 100; grow from unrounded by cpi; round down {step}; protected"
  state =
    carried_on(unrounded_shortfall, "{lines}; ceiling 100 in 2026; catch up in 2027", [1, 100])
  expect state.figures["a"].unrounded == number(expected)
}

test "an earlier release's shortfall is rounded only if it's on a real, unrounded figure" {
  (method, real) = each(
    ("grow from rounded by cpi", "103 on 103"),
    ("grow from unrounded by cpi", "105 on 102"),
    ("derive 1", "105 on 102"),
  )
  state = read(unrounded_shortfall.utf8_lossy(), scheme_of("value 100; {method}; round up 5"))
  pairs = [state.figures, state.drift.never_rounded].filter_map(figures => figures["a"].unfrozen)
  expect pairs.map(pair => "{pair.published} on {pair.unrounded}") == [real, "101.97 on 101.97"]
}

fn saved_in_2027(lines: Str) -> File {
  rule = "{from_rounded}; {lines}"
  File(states_of(rule, [0, 0, 0])[3], scheme_of(rule))
}

fn as_earlier_release(file: File) -> File { File { ..file, decisions: none } }

// The amount, line and year that these lines are refused for, or "opens".
fn verdict(file: File, lines: Str) -> Text {
  _ = read(encode(file), scheme_of("{from_rounded}; {lines}")) catch Mismatch(mismatch) {
    :ignored(name, first) = mismatch else fail mismatch
    return "{name} {decisions.keyword(first.action)} {first.year}"
  }

  "opens"
}

fn after_edit(before: Str, after: Str) -> Text { verdict(saved_in_2027(before), after) }

test "a decision is judged by what it says of each year, however it's written" {
  expect after_edit("freeze 2025; freeze 2026-2030", "freeze 2025-2027") == "opens"
  expect after_edit("freeze 2025; freeze 2027", "freeze 2025-2027") == "a freeze 2026"
  expect after_edit("set 120 in 2026", "set 120.00 in 2026") == "opens"
  expect after_edit("set 120 in 2026", "set 120.01 in 2026") == "a set 2026"
  expect after_edit("catch up in 2027", "catch up 100% in 2027") == "opens"
  expect after_edit("catch up in 2027", "catch up 99% in 2027") == "a catch up 2027"
  expect after_edit("ceiling 105; ceiling 110", "ceiling 110 in 2025-2027") == "opens"
  expect after_edit("ceiling 105", "ceiling 110 in 2027-2028") == "a ceiling 2027"
  expect after_edit("minimum rise 3%", "minimum rise 3 in 2026") == "a minimum rise 2026"
}

test "a line that names no years, or only later ones, may be added" {
  expect after_edit("", "minimum rise 3%; ceiling 500; set 200 in 2028; freeze 2029") == "opens"
}

test "the earliest year that was missed is named, whichever amount has it" {
  other = "amount b; derive 1"
  expect after_edit(other, "set 1 in 2027; {other}; set 1 in 2026; freeze 2025") == "b freeze 2025"
}

test "an amount is checked only if it's in force in the saved year" {
  expect after_edit("ends 2026", "ends 2026; freeze 2026") == "opens"
  expect after_edit("ends 2027", "ends 2027; freeze 2026") == "a freeze 2026"
}

test "a line that named no years said nothing of an amount's first year" {
  expect after_edit("begins 2026; ceiling 105", "ceiling 105 in 2027") == "opens"
  expect after_edit("begins 2026; ceiling 105", "ceiling 105 in 2026-2027") == "a ceiling 2026"
}

test "an earlier release's file refuses just the lines that its own year's figure rules out" {
  (before, after, expected) = each(
    ("", "set 100 in 2027", "a set 2027"),
    ("set 101 in 2027", "set 100 in 2027", "a set 2027"),
    ("", "freeze 2025-2028", "a freeze 2027"),
    ("freeze 2027", "catch up in 2027", "a catch up 2027"),
    ("", "ceiling 99 in 2027", "a ceiling 2027"),
    ("", "set 1 in 2025; freeze 2026", "opens"),
    ("", "catch up in 2027; minimum rise 5 in 2027; ceiling 100 in 2027", "opens"),
  )
  expect verdict(as_earlier_release(saved_in_2027(before)), after) == expected
}

test "an earlier release's file opens under the rules that saved it" {
  decided = each("", "freeze 2026-2028", "freeze 2025; catch up in 2027")
  promise = each("", "protected", "minimum rise 1 in 2025-2027")
  lines = each("{decided}; {promise}; ceiling 99 in 2026-2027", "{promise}; set 110 in 2027")
  expect verdict(as_earlier_release(saved_in_2027(lines)), lines) == "opens"
}

// A frozen 100, which would have been 102 on 102.40. An earlier release saved it.
const unfrozen_base: [u8] = embed "golden/unfrozen_base.json"

test "an earlier release's unfrozen base and published figure are both used after an edit" {
  (basis, expected) = each(("rounded", "104"), ("unrounded", "104.6528"))
  lines = "value 100; grow from {basis} by cpi; round nearest 1; catch up in 2026"
  expect carried_on(unfrozen_base, lines, [2.2]).figures["a"].unrounded == number(expected)
}

// It has each kind of decision, and an unfrozen figure of 115 on 114.688.
const with_each_decision: [u8] = embed "golden/decisions.json"

test "a file's decisions are read as they were saved" {
  text = with_each_decision.utf8_lossy()
  lines = "set 110 in 2025; catch up 50% in 2026; freeze 2027; minimum rise 1% in 2025-2027"
  scheme = scheme_of("{from_rounded}; {lines}; minimum rise 2 in 2026; ceiling 150 in 2025-2027")
  expect write(read(text, scheme), scheme) == text
  expect read(text, scheme_of("{from_rounded}; ceiling 149 in 2025")) fails :ignored("a", _)
}
