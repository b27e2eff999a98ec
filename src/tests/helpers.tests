// How tests build a scheme and run it. They write its lines with "; " between them. It starts in
// 2024, and its first lines belong to an amount named a.
import ../figure { Basis }
import ../fraction { Fraction }
import ../indices
import ../rules_file
import ../scheme { Scheme }
import ../uprating { State }

pub fn number(text: Str) -> Fraction { Fraction.read(text) else panic("a test's number is valid") }

pub const either_growth: List<Text> = ["grow from rounded by cpi", "grow from unrounded by cpi"]

pub fn hundred_from(basis: Basis) -> Text {
  "value 100; grow from {basis.name} by cpi; round nearest 1"
}

pub table Source | line: Str {
  rounded        | "grow from rounded by cpi"
  unrounded      | "grow from unrounded by cpi"
  formula        | "derive 112.3"
}

pub table Step | line: Str {
  nearest_one  | "round nearest 1"
  up_five      | "round up 5"
  down_five    | "round down 5"
}

pub fn rules_of(lines: Str) -> Text { "start 2024\namount a\n{lines.replace("; ", "\n")}" }

pub fn scheme_of(lines: Str) -> Scheme { rules_file.read(rules_of(lines)) }

pub type Percent = Decimal(1)

// Returns `first`, and then a year's state for each of the changes in cpi.
pub fn states_from(first: State, scheme: Scheme, changes: [Percent]) -> List<State> {
  rows = List.filled_by(changes.size, at => "{first.year + 1 + at},{changes[at]}")
  cpi = indices.read("year,cpi\n{rows.join("\n")}")
  uprating.run(scheme, cpi, first, first.year + changes.size)
}

// The same, from the start year.
pub fn states_of(lines: Str, changes: [Percent]) -> List<State> {
  scheme = scheme_of(lines)
  states_from(uprating.start(scheme), scheme, changes)
}

// Returns a's published figure, its unrounded one if that differs, and why.
pub fn summary(state: State) -> Text {
  now = state.figures["a"]
  base = if now.unrounded == now.published { "" } else { " on {now.unrounded}" }
  "{now.published}{base} {now.reason.label}"
}

// Returns the summary of each year from 2025 on.
pub fn history(lines: Str, changes: [Percent]) -> Text {
  states_of(lines, changes)[1..].map(summary).join(", ")
}

// Opens a at 100, with cpi at 2. Returns its published figures from 2025 to 2034, and then its last
// unrounded one.
pub fn decade(lines: Str) -> Text {
  states = states_of("value 100; {lines}", [2; 10])
  published = states[1..].map(state => "{state.figures["a"].published}")
  "{published.join(" ")} on {states[10].figures["a"].unrounded.to_fixed(2)}"
}
