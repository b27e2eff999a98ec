// Reads the file in which staff write a scheme's rules.
import ./amount_lines { Amount }
import ./line { Line, Mistake }
import ./rule { Rule }
import ./scheme { Scheme }
import ./thresholds { Order }
import ./years { Year }

// What the lines so far have said.
type Draft {
  start: Year? = none,
  amounts: Map<Text, Amount> = Map(),
  current: Text? = none,            // the amount whose lines are being read
  orders: Map<Order, Int> = Map(),  // with the line that each is on
}

pub fn read(text: Str) -> Scheme {
  var draft = Draft {}
  for at, content in text.trim_prefix("\u{feff}").lines() {
    var line = Line(at + 1, content)
    if line.is_finished() { continue }
    draft.read(edit line)
    line.finish()
  }

  draft.finish()
}

fn Draft.read(edit self, edit line: Line) {
  keyword = line.word()
  match keyword {
    "start" => {
      if @start is not none { fail line.mistake("there's already a start year") }
      @start = line.year()
    }
    "amount" => {
      name = line.name()
      if @amounts.has(name) { fail line.mistake("there's already an amount named {name}") }
      @amounts[name] = Amount(line.number)
      @current = name
    }
    "order" => {
      @read_orders(edit line)
      @current = none
    }
    else => {
      if @amounts.is_empty() { fail line.mistake("expected start, amount or order") }
      name = @current else fail line.mistake(
        "expected start, amount or order, since an 'order' line ends the amount above it"
      )
      @amounts[name].read(keyword, edit line)
    }
  }
}

// Reads a chain such as `a < b <= c`.
fn Draft.read_orders(edit self, edit line: Line) {
  var lower = line.name()
  loop {
    may_meet = line.eat_symbol("<=")
    if not may_meet and not line.eat_symbol("<") { fail line.mistake("expected < or <=") }
    upper = line.name()
    @orders[Order { lower, upper, may_meet }] = line.number
    if line.is_finished() { return }
    lower = upper
  }
}

fn Draft.finish(self) -> Scheme {
  start = @start
    else fail Mistake { line: 1, message: "the rules need a start year, as in 'start 2024'" }
  for name, amount in @amounts { amount.refuse_wrong_years(name, start) }

  var rules = Map<Text, Rule>()
  for name, amount in @amounts { rules[name] = amount.finish(name) }
  for order, line in @orders {
    for name in [order.lower, order.upper] {
      if not rules.has(name) { fail Mistake { line, message: "{name} isn't an amount" } }
    }
  }

  Scheme(start, rules, thresholds.with_implied(@orders.keys())) catch link {
    fail match link {
      :unknown_source(name, source) =>
        @amounts[name].mistake("{name} derives from {source}, which isn't an amount")
      :source_out_of_force(name, source) =>
        @amounts[name].mistake("{name} is in force in a year when its source, {source}, isn't")
      :circle(names) => @amounts[names[0]].mistake(
        "{names[0]} derives from itself: {names.join(" -> ")} -> {names[0]}"
      )
    }
  }
}
