// Reads the file in which staff write a scheme's rules.
import ./fraction { Fraction }
import ./growth { Growth, Share }
import ./line { Line, Mistake }
import ./provisions { Ceiling, MinimumRise, Provisions, Rise }
import ./rounding { Direction, Rounding }
import ./rule { Method, Opening, Rule }
import ./scheme { Scheme }
import ./thresholds { Order }
import ./years { Span, Year }

const to_the_cent = Rounding { direction: :nearest, step: fraction.one.percent() }

// What the lines so far have said.
type Draft {
  start: Year? = none,
  amounts: Map<Text, Amount> = Map(),
  current: Text? = none,            // the amount whose lines are being read
  orders: Map<Order, Int> = Map(),  // with the line that each is on
}

type Amount {
  line: Int,
  method: Method? = none,
  opening: Opening? = none,
  provisions: Provisions = Provisions {},
  ceilings: List<Ceiling> = [],
  catch_ups: Map<Year, Share> = Map(),
  payments_a_year: Fraction? = none,
  set_figures: Map<Year, Fraction> = Map(),
  begins: Dated? = none,
  ends: Dated? = none,
  dated_changes: List<Dated> = [],  // lines such as `freeze`, which act on the years that they name
}

// A line, and the earliest year that it names.
data Dated { line: Int, year: Year, is_ceiling: Bool = false }

pub fn read(text: Str) -> Scheme {
  var draft = Draft {}
  for at, content in text.trim_prefix("\u{feff}").lines() {
    var line = Line(at + 1, content)
    if line.is_finished() { continue }
    draft.read(edit line)
    line.finish()
  }

  draft.finish()
}

fn Draft.read(edit self, edit line: Line) {
  keyword = line.word()
  match keyword {
    "start" => {
      if @start is not none { fail line.mistake("there's already a start year") }
      @start = line.year()
    }
    "amount" => {
      name = line.name()
      if @amounts.has(name) { fail line.mistake("there's already an amount named {name}") }
      @amounts[name] = Amount { line: line.number }
      @current = name
    }
    "order" => {
      @read_orders(edit line)
      @current = none
    }
    else => {
      if @amounts.is_empty() { fail line.mistake("expected start, amount or order") }
      name = @current else fail line.mistake(
        "expected start, amount or order, since an 'order' line ends the amount above it"
      )
      @amounts[name].read(keyword, edit line)
    }
  }
}

// Reads a chain such as `a < b <= c`.
fn Draft.read_orders(edit self, edit line: Line) {
  var lower = line.name()
  loop {
    may_meet = line.eat_symbol("<=")
    if not may_meet and not line.eat_symbol("<") { fail line.mistake("expected < or <=") }
    upper = line.name()
    @orders[Order { lower, upper, may_meet }] = line.number
    if line.is_finished() { return }
    lower = upper
  }
}

fn Draft.finish(self) -> Scheme {
  start = @start
    else fail Mistake { line: 1, message: "the rules need a start year, as in 'start 2024'" }
  for name, amount in @amounts { amount.check_years(name, start) }

  var rules = Map<Text, Rule>()
  for name, amount in @amounts { rules[name] = amount.finish(name) }
  for order, line in @orders {
    for name in [order.lower, order.upper] {
      if not rules.has(name) { fail Mistake { line, message: "{name} isn't an amount" } }
    }
  }

  Scheme(start, rules, thresholds.with_implied(@orders.keys())) catch link {
    fail match link {
      :unknown_source(name, source) =>
        @amounts[name].mistake("{name} derives from {source}, which isn't an amount")
      :source_out_of_force(name, source) =>
        @amounts[name].mistake("{name} is in force in a year when its source, {source}, isn't")
      :circle(names) => @amounts[names[0]].mistake(
        "{names[0]} derives from itself: {names.join(" -> ")} -> {names[0]}"
      )
    }
  }
}

fn Amount.read(edit self, keyword: Str, edit line: Line) {
  match keyword {
    "value" => {
      if @opening is not none { fail line.mistake("this amount already has a value") }
      published = line.decimal()
      unrounded = if line.eat_word("unrounded") { line.decimal() } else { published }
      @opening = Opening { published, unrounded }
    }
    "grow" | "derive" => {
      if @method is not none { fail line.mistake("this amount already grows or derives") }
      @method = if keyword == "grow" {
        :grown(read_growth(edit line))
      } else {
        :derived(line.formula())
      }
    }
    "round" => {
      if @provisions.rounding is not none { fail line.mistake("this amount is already rounded") }
      @provisions.rounding = read_rounding(edit line)
    }
    "protected" => @provisions.is_protected = true
    "minimum" => @provisions.minimum_rises.push(read_minimum_rise(edit line))
    "freeze" => @provisions.freezes.push(line.span())
    "ceiling" => @ceilings.push(read_ceiling(edit line))
    "catch" => @read_catch_up(edit line)
    "paid" => {
      if @payments_a_year is not none { fail line.mistake("this amount is already paid") }
      @payments_a_year = read_payments(edit line)
    }
    "set" => @read_set(edit line)
    "begins" => {
      if @begins is not none { fail line.mistake("this amount already begins") }
      @begins = Dated { line: line.number, year: line.year() }
      return
    }
    "ends" => {
      if @ends is not none { fail line.mistake("this amount already ends") }
      @ends = Dated { line: line.number, year: line.year() }
      return
    }
    else => fail line.mistake(
      "expected amount, value, grow, derive, round, protected, minimum rise, freeze, ceiling, catch up, paid, set, begins or ends"
    )
  }

  if line.earliest_year is some(year) {
    @dated_changes.push(Dated { line: line.number, year, is_ceiling: keyword == "ceiling" })
  }
}

fn read_growth(edit line: Line) -> Growth {
  line.expect_word("from")
  basis = line.eat_basis() else fail line.mistake("expected rounded or unrounded")
  line.expect_word("by")
  Growth { basis, index: line.name() }
}

fn read_rounding(edit line: Line) -> Rounding {
  direction =
    Direction.from_name(line.word()) else fail line.mistake("expected nearest, up or down")
  step = line.decimal()
  if step.sign() <= 0 { fail line.mistake("the step has to be above zero") }
  Rounding { direction, step }
}

fn read_minimum_rise(edit line: Line) -> MinimumRise {
  line.expect_word("rise")
  size = line.decimal()
  rise: Rise = if line.eat_symbol("%") { :share(size.percent()) } else { :cash(size) }
  MinimumRise { rise, span: if line.eat_word("in") { line.span() } else { years.always } }
}

fn read_ceiling(edit line: Line) -> Ceiling {
  limit = line.decimal()
  Ceiling { limit, span: if line.eat_word("in") { line.span() } else { years.always } }
}

fn read_payments(edit line: Line) -> Fraction {
  times = line.decimal()
  line.expect_word("times")
  if line.eat_word("to") { times.times(line.decimal()) } else { times }
}

fn Amount.read_catch_up(edit self, edit line: Line) {
  line.expect_word("up")
  var share: Share = fraction.one
  if not line.eat_word("in") {
    size = line.decimal()
    if not line.eat_symbol("%") {
      fail line.mistake("expected 'catch up in YEAR' or 'catch up 50% in YEAR'")
    }

    share = Share.of(size.percent()) else fail line.mistake("a catch-up can't be over 100%")
    line.expect_word("in")
  }

  year = line.year()
  if @catch_ups.has(year) {
    fail line.mistake("this amount already catches up in {year}")
  }

  @catch_ups[year] = share
}

fn Amount.read_set(edit self, edit line: Line) {
  decided = line.decimal()
  line.expect_word("in")
  year = line.year()
  if @set_figures.has(year) { fail line.mistake("this amount is already set in {year}") }
  @set_figures[year] = decided
}

fn Amount.check_years(self, name: Str, start: Year) {
  if @begins is some(begins) and begins.year <= start {
    fail Mistake { line: begins.line, message: "{name} has to begin after the start year, {start}" }
  }

  first = @begins?.year else start
  if @ends is some(ends) and ends.year < first {
    fail Mistake { line: ends.line, message: "{name} can't end before its first year, {first}" }
  }

  for Dated { line, year, is_ceiling } in @dated_changes {
    // A ceiling is left to the next refusal, which names its amount.
    if year <= start and not is_ceiling {
      fail Mistake { line, message: "the year {year} isn't after the start year, {start}" }
    }

    if year <= first {
      fail Mistake { line, message: "the year {year} isn't after {name}'s first year, {first}" }
    }

    if @ends is some(ends) and year > ends.year {
      fail Mistake { line, message: "the year {year} is after {name}'s last year, {ends.year}" }
    }
  }
}

fn Amount.finish(self, name: Str) -> Rule {
  var method = @method else fail @mistake("{name} needs a 'grow' or a 'derive' line")
  match edit method {
    :grown(growth) => {
      if @opening is none { fail @mistake("{name} needs a 'value' to grow from") }
      growth.catch_ups = @catch_ups
    }
    :derived(_) => if not @catch_ups.is_empty() {
      fail @mistake("{name} can't catch up, since it goes back to its formula after a freeze")
    }
  }

  for year, _ in @catch_ups {
    if @provisions.is_frozen(year) {
      fail @mistake("{name} can't catch up in {year}, when it's frozen")
    }
  }

  for year, _ in @set_figures {
    if @provisions.is_frozen(year) {
      fail @mistake("{name} can't be set in {year}, when it's frozen")
    }

    if @catch_ups.has(year) {
      fail @mistake("{name} can't be set in {year}, when it catches up")
    }
  }

  to = @provisions.rounding else to_the_cent
  for ceiling in @ceilings {
    if not to.has_step_at(ceiling.limit) {
      fail @mistake("{name}'s ceiling of {ceiling.limit} isn't a multiple of its rounding step")
    }
  }

  provisions = Provisions { ..@provisions, rounding: to, ceilings: @ceilings }
  for year, decided in @set_figures {
    if provisions.ceiling(year) is some(limit) and limit.is_below(decided) {
      fail @mistake("{name} can't be set to {decided} in {year}, when its ceiling is {limit}")
    }
  }

  in_force = Span {
    first: @begins?.year else years.always.first,
    last: @ends?.year else years.always.last,
  }

  Rule {
    method,
    in_force,
    opening: @opening,
    set_figures: @set_figures,
    provisions,
    payments_a_year: @payments_a_year,
  }
}

fn Amount.mistake(self, message: Str) -> Mistake { Mistake { line: @line, message } }
