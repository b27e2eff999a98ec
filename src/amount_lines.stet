// Reads the lines under one `amount`, and makes a rule of them.
import ./decisions { Action }
import ./fraction { Fraction }
import ./growth { Growth, Share }
import ./line { Line, Mistake }
import ./provisions { Ceiling, MinimumRise, Provisions, Rise }
import ./rounding { Direction, Rounding }
import ./rule { Method, Opening, Rule }
import ./years { Span, Year }

const to_the_cent = Rounding { direction: :nearest, step: fraction.one.percent() }

// What the lines so far have said. They may come in any order, so they're only checked against each
// other once they've all been read.
pub type Amount {
  line: Int,
  method: Method? = none,
  opening: Opening? = none,
  rounding: Rounding? = none,
  is_protected: Bool = false,
  payments_a_year: Fraction? = none,
  begins: Bound? = none,
  ends: Bound? = none,
  set_figures: Map<Year, Fraction> = Map(),
  freezes: List<Span> = [],
  catch_ups: Map<Year, Share> = Map(),
  minimum_rises: List<MinimumRise> = [],
  ceilings: List<Ceiling> = [],
  dated_lines: List<DatedLine> = [],
}

// A `begins` or an `ends` line.
data Bound { line: Int, year: Year }

// A line that acts on the years that it names, and the first of those.
data DatedLine { line: Int, action: Action, year: Year }

pub fn Amount.new(line: Int) -> Amount { Amount { line } }

pub fn Amount.mistake(self, message: Str) -> Mistake { Mistake { line: @line, message } }

pub fn Amount.read(edit self, keyword: Str, edit line: Line) {
  match keyword {
    "value" => {
      if @opening is not none { fail line.mistake("this amount already has a value") }
      @opening = read_opening(edit line)
    }
    "grow" | "derive" => {
      if @method is not none { fail line.mistake("this amount already grows or derives") }
      @method = if keyword == "grow" {
        :grown(read_growth(edit line))
      } else {
        :derived(line.formula())
      }
    }
    "round" => {
      if @rounding is not none { fail line.mistake("this amount is already rounded") }
      @rounding = read_rounding(edit line)
    }
    "protected" => @is_protected = true
    "paid" => {
      if @payments_a_year is not none { fail line.mistake("this amount is already paid") }
      @payments_a_year = read_payments(edit line)
    }
    "begins" => {
      if @begins is not none { fail line.mistake("this amount already begins") }
      @begins = Bound { line: line.number, year: line.year() }
    }
    "ends" => {
      if @ends is not none { fail line.mistake("this amount already ends") }
      @ends = Bound { line: line.number, year: line.year() }
    }
    else => {
      (action, named_years) = read_decision(keyword, edit line)
      @add_decision(line, action, named_years else years.always)
      if named_years is some(span) {
        @dated_lines.push(DatedLine { line: line.number, action, year: span.first })
      }
    }
  }
}

fn Amount.add_decision(edit self, line: Line, action: Action, span: Span) {
  year = span.first
  match action {
    :set(decided) => {
      if @set_figures.has(year) { fail line.mistake("this amount is already set in {year}") }
      @set_figures[year] = decided
    }
    :freeze => @freezes.push(span)
    :catch_up(share) => {
      if @catch_ups.has(year) {
        fail line.mistake("this amount already catches up in {year}")
      }

      @catch_ups[year] = Share.of(share) else panic("a share was checked as it was read")
    }
    :minimum_rise(rise) => @minimum_rises.push(MinimumRise { rise, span })
    :ceiling(limit) => @ceilings.push(Ceiling { limit, span })
  }
}

fn read_opening(edit line: Line) -> Opening {
  published = line.decimal()
  unrounded = if line.eat_word("unrounded") { line.decimal() } else { published }
  Opening { published, unrounded }
}

fn read_growth(edit line: Line) -> Growth {
  line.expect_word("from")
  basis = line.eat_basis() else fail line.mistake("expected rounded or unrounded")
  line.expect_word("by")
  Growth { basis, index: line.name() }
}

fn read_rounding(edit line: Line) -> Rounding {
  direction =
    Direction.from_name(line.word()) else fail line.mistake("expected nearest, up or down")
  step = line.decimal()
  if step.sign() <= 0 { fail line.mistake("the step has to be above zero") }
  Rounding { direction, step }
}

fn read_payments(edit line: Line) -> Fraction {
  times = line.decimal()
  line.expect_word("times")
  if line.eat_word("to") { times.times(line.decimal()) } else { times }
}

// Returns what the line does, and the years that it names, if it names any.
fn read_decision(keyword: Str, edit line: Line) -> (Action, Span?) {
  match keyword {
    "set" => (:set(line.decimal()), read_one_year(edit line))
    "freeze" => (:freeze, line.span())
    "catch" => read_catch_up(edit line)
    "minimum" => (:minimum_rise(read_rise(edit line)), read_any_years(edit line))
    "ceiling" => (:ceiling(line.decimal()), read_any_years(edit line))
    else => fail line.mistake(
      "expected amount, value, grow, derive, round, protected, minimum rise, freeze, ceiling, catch up, paid, set, begins or ends"
    )
  }
}

fn read_catch_up(edit line: Line) -> (Action, Span?) {
  line.expect_word("up")
  if line.eat_word("in") { return (:catch_up(fraction.one), years.only(line.year())) }

  share = line.decimal().percent()
  if not line.eat_symbol("%") {
    fail line.mistake("expected 'catch up in YEAR' or 'catch up 50% in YEAR'")
  }

  if fraction.one.is_below(share) { fail line.mistake("a catch-up can't be over 100%") }
  (:catch_up(share), read_one_year(edit line))
}

fn read_rise(edit line: Line) -> Rise {
  line.expect_word("rise")
  size = line.decimal()
  if line.eat_symbol("%") { :share(size.percent()) } else { :cash(size) }
}

fn read_one_year(edit line: Line) -> Span {
  line.expect_word("in")
  years.only(line.year())
}

fn read_any_years(edit line: Line) -> Span? {
  if line.eat_word("in") { line.span() } else { none }
}

pub fn Amount.refuse_wrong_years(self, name: Str, start: Year) {
  if @begins is some(begins) and begins.year <= start {
    fail Mistake { line: begins.line, message: "{name} has to begin after the start year, {start}" }
  }

  first = @begins?.year else start
  if @ends is some(ends) and ends.year < first {
    fail Mistake { line: ends.line, message: "{name} can't end before its first year, {first}" }
  }

  for DatedLine { line, action, year } in @dated_lines {
    if year <= first {
      // A ceiling's message always names its amount.
      names_amount = year > start or action is :ceiling(_)
      bound = if names_amount { "{name}'s first year, {first}" } else { "the start year, {start}" }
      fail Mistake { line, message: "the year {year} isn't after {bound}" }
    }

    if @ends is some(ends) and year > ends.year {
      fail Mistake { line, message: "the year {year} is after {name}'s last year, {ends.year}" }
    }
  }
}

// The amount's years have to have been checked.
pub fn Amount.finish(self, name: Str) -> Rule {
  method = @checked_method(name)
  @refuse_clashes(name)
  provisions = @checked_provisions(name)
  @refuse_set_above_ceiling(name, provisions)

  in_force = Span {
    first: @begins?.year else years.always.first,
    last: @ends?.year else years.always.last,
  }

  Rule {
    method,
    in_force,
    opening: @opening,
    set_figures: @set_figures,
    provisions,
    payments_a_year: @payments_a_year,
  }
}

fn Amount.checked_method(self, name: Str) -> Method {
  method = @method else fail @mistake("{name} needs a 'grow' or a 'derive' line")
  match method {
    :grown(growth) => {
      if @opening is none { fail @mistake("{name} needs a 'value' to grow from") }
      :grown(Growth { ..growth, catch_ups: @catch_ups })
    }
    :derived(_) => {
      if not @catch_ups.is_empty() {
        fail @mistake("{name} can't catch up, since it goes back to its formula after a freeze")
      }

      method
    }
  }
}

// A year can have only one of a freeze, a catch-up and a set figure.
fn Amount.refuse_clashes(self, name: Str) {
  for year, _ in @catch_ups {
    if @is_frozen(year) {
      fail @mistake("{name} can't catch up in {year}, when it's frozen")
    }
  }

  for year, _ in @set_figures {
    if @is_frozen(year) {
      fail @mistake("{name} can't be set in {year}, when it's frozen")
    }

    if @catch_ups.has(year) {
      fail @mistake("{name} can't be set in {year}, when it catches up")
    }
  }
}

fn Amount.is_frozen(self, year: Year) -> Bool { @freezes.any(span => span.covers(year)) }

fn Amount.checked_provisions(self, name: Str) -> Provisions {
  rounding = @rounding else to_the_cent
  for ceiling in @ceilings {
    if not rounding.has_step_at(ceiling.limit) {
      fail @mistake("{name}'s ceiling of {ceiling.limit} isn't a multiple of its rounding step")
    }
  }

  Provisions {
    rounding,
    is_protected: @is_protected,
    minimum_rises: @minimum_rises,
    freezes: @freezes,
    ceilings: @ceilings,
  }
}

fn Amount.refuse_set_above_ceiling(self, name: Str, provisions: Provisions) {
  for year, decided in @set_figures {
    if provisions.ceiling(year) is some(limit) and limit.is_below(decided) {
      fail @mistake("{name} can't be set to {decided} in {year}, when its ceiling is {limit}")
    }
  }
}
