// Reads the lines under one `amount`, and makes a rule of them.
import ./fraction { Fraction }
import ./growth { Growth, Share }
import ./line { Line, Mistake }
import ./provisions { Ceiling, MinimumRise, Provisions, Rise }
import ./rounding { Direction, Rounding }
import ./rule { Method, Opening, Rule }
import ./years { Span, Year }

const to_the_cent = Rounding { direction: :nearest, step: fraction.one.percent() }
const in_full: Share = fraction.one

// What the lines so far have said. They may come in any order, so they're only checked against each
// other once they've all been read.
pub type Amount {
  line: Int,
  method: Method? = none,
  opening: Opening? = none,
  rounding: Rounding? = none,
  is_protected: Bool = false,
  payments_a_year: Fraction? = none,
  begins: Bound? = none,
  ends: Bound? = none,
  set_figures: Map<Year, Fraction> = Map(),
  freezes: List<Span> = [],
  catch_ups: Map<Year, Share> = Map(),
  minimum_rises: List<MinimumRise> = [],
  ceilings: List<Ceiling> = [],
  dated_lines: List<DatedLine> = [],
}

// A `begins` or an `ends` line.
data Bound { line: Int, year: Year }

// The kinds of line that act on particular years.
type Kind = set | freeze | catch_up | minimum_rise | ceiling

// Such a line, and the first year that it names.
data DatedLine { line: Int, kind: Kind, year: Year }

pub fn Amount.new(line: Int) -> Amount { Amount { line } }

pub fn Amount.mistake(self, message: Str) -> Mistake { Mistake { line: @line, message } }

pub fn Amount.read(edit self, keyword: Str, edit line: Line) {
  match keyword {
    "value" => {
      if @opening is not none { fail line.mistake("this amount already has a value") }
      @opening = read_opening(edit line)
    }
    "grow" | "derive" => {
      if @method is not none { fail line.mistake("this amount already grows or derives") }
      @method = if keyword == "grow" {
        :grown(read_growth(edit line))
      } else {
        :derived(line.formula())
      }
    }
    "round" => {
      if @rounding is not none { fail line.mistake("this amount is already rounded") }
      @rounding = read_rounding(edit line)
    }
    "protected" => @is_protected = true
    "paid" => {
      if @payments_a_year is not none { fail line.mistake("this amount is already paid") }
      @payments_a_year = read_payments(edit line)
    }
    "begins" => {
      if @begins is not none { fail line.mistake("this amount already begins") }
      @begins = Bound { line: line.number, year: line.year() }
    }
    "ends" => {
      if @ends is not none { fail line.mistake("this amount already ends") }
      @ends = Bound { line: line.number, year: line.year() }
    }
    "set" => @read_dated(:set, edit line)
    "freeze" => @read_dated(:freeze, edit line)
    "catch" => @read_dated(:catch_up, edit line)
    "minimum" => @read_dated(:minimum_rise, edit line)
    "ceiling" => @read_dated(:ceiling, edit line)
    else => fail line.mistake(
      "expected amount, value, grow, derive, round, protected, minimum rise, freeze, ceiling, catch up, paid, set, begins or ends"
    )
  }
}

// Each kind's reader returns the first year that its line names. A minimum rise or a ceiling may
// name none.
fn Amount.read_dated(edit self, kind: Kind, edit line: Line) {
  first_year: Year? = match kind {
    :set => @read_set(edit line)
    :freeze => @read_freeze(edit line)
    :catch_up => @read_catch_up(edit line)
    :minimum_rise => @read_minimum_rise(edit line)
    :ceiling => @read_ceiling(edit line)
  }

  if first_year is some(year) {
    @dated_lines.push(DatedLine { line: line.number, kind, year })
  }
}

fn Amount.read_set(edit self, edit line: Line) -> Year {
  decided = line.decimal()
  line.expect_word("in")
  year = line.year()
  if @set_figures.has(year) { fail line.mistake("this amount is already set in {year}") }
  @set_figures[year] = decided
  year
}

fn Amount.read_freeze(edit self, edit line: Line) -> Year {
  span = line.span()
  @freezes.push(span)
  span.first
}

fn Amount.read_catch_up(edit self, edit line: Line) -> Year {
  line.expect_word("up")
  var share = in_full
  if not line.eat_word("in") {
    size = line.decimal()
    if not line.eat_symbol("%") {
      fail line.mistake("expected 'catch up in YEAR' or 'catch up 50% in YEAR'")
    }

    share = Share.of(size.percent()) else fail line.mistake("a catch-up can't be over 100%")
    line.expect_word("in")
  }

  year = line.year()
  if @catch_ups.has(year) {
    fail line.mistake("this amount already catches up in {year}")
  }

  @catch_ups[year] = share
  year
}

fn Amount.read_minimum_rise(edit self, edit line: Line) -> Year? {
  line.expect_word("rise")
  size = line.decimal()
  rise: Rise = if line.eat_symbol("%") { :share(size.percent()) } else { :cash(size) }
  span = read_any_years(edit line)
  @minimum_rises.push(MinimumRise { rise, span: span else years.always })
  span?.first
}

fn Amount.read_ceiling(edit self, edit line: Line) -> Year? {
  limit = line.decimal()
  span = read_any_years(edit line)
  @ceilings.push(Ceiling { limit, span: span else years.always })
  span?.first
}

fn read_any_years(edit line: Line) -> Span? {
  if line.eat_word("in") { line.span() } else { none }
}

fn read_opening(edit line: Line) -> Opening {
  published = line.decimal()
  unrounded = if line.eat_word("unrounded") { line.decimal() } else { published }
  Opening { published, unrounded }
}

fn read_growth(edit line: Line) -> Growth {
  line.expect_word("from")
  basis = line.eat_basis() else fail line.mistake("expected rounded or unrounded")
  line.expect_word("by")
  Growth { basis, index: line.name() }
}

fn read_rounding(edit line: Line) -> Rounding {
  direction =
    Direction.from_name(line.word()) else fail line.mistake("expected nearest, up or down")
  step = line.decimal()
  if step.sign() <= 0 { fail line.mistake("the step has to be above zero") }
  Rounding { direction, step }
}

fn read_payments(edit line: Line) -> Fraction {
  times = line.decimal()
  line.expect_word("times")
  if line.eat_word("to") { times.times(line.decimal()) } else { times }
}

pub fn Amount.refuse_wrong_years(self, name: Str, start: Year) {
  if @begins is some(begins) and begins.year <= start {
    fail Mistake { line: begins.line, message: "{name} has to begin after the start year, {start}" }
  }

  first = @begins?.year else start
  if @ends is some(ends) and ends.year < first {
    fail Mistake { line: ends.line, message: "{name} can't end before its first year, {first}" }
  }

  for DatedLine { line, kind, year } in @dated_lines {
    if year <= first {
      // A ceiling's message always names its amount.
      names_amount = year > start or kind == :ceiling
      bound = if names_amount { "{name}'s first year, {first}" } else { "the start year, {start}" }
      fail Mistake { line, message: "the year {year} isn't after {bound}" }
    }

    if @ends is some(ends) and year > ends.year {
      fail Mistake { line, message: "the year {year} is after {name}'s last year, {ends.year}" }
    }
  }
}

// The amount's years have to have been checked.
pub fn Amount.finish(self, name: Str) -> Rule {
  method = @checked_method(name)
  @refuse_clashes(name)
  provisions = @checked_provisions(name)
  @refuse_set_above_ceiling(name, provisions)

  in_force = Span {
    first: @begins?.year else years.always.first,
    last: @ends?.year else years.always.last,
  }

  Rule {
    method,
    in_force,
    opening: @opening,
    set_figures: @set_figures,
    provisions,
    payments_a_year: @payments_a_year,
  }
}

fn Amount.checked_method(self, name: Str) -> Method {
  method = @method else fail @mistake("{name} needs a 'grow' or a 'derive' line")
  match method {
    :grown(growth) => {
      if @opening is none { fail @mistake("{name} needs a 'value' to grow from") }
      :grown(Growth { ..growth, catch_ups: @catch_ups })
    }
    :derived(_) => {
      if not @catch_ups.is_empty() {
        fail @mistake("{name} can't catch up, since it goes back to its formula after a freeze")
      }

      method
    }
  }
}

// A year can have only one of a freeze, a catch-up and a set figure.
fn Amount.refuse_clashes(self, name: Str) {
  for year, _ in @catch_ups {
    if @is_frozen(year) {
      fail @mistake("{name} can't catch up in {year}, when it's frozen")
    }
  }

  for year, _ in @set_figures {
    if @is_frozen(year) {
      fail @mistake("{name} can't be set in {year}, when it's frozen")
    }

    if @catch_ups.has(year) {
      fail @mistake("{name} can't be set in {year}, when it catches up")
    }
  }
}

fn Amount.is_frozen(self, year: Year) -> Bool { @freezes.any(span => span.covers(year)) }

fn Amount.checked_provisions(self, name: Str) -> Provisions {
  rounding = @rounding else to_the_cent
  for ceiling in @ceilings {
    if not rounding.has_step_at(ceiling.limit) {
      fail @mistake("{name}'s ceiling of {ceiling.limit} isn't a multiple of its rounding step")
    }
  }

  Provisions {
    rounding,
    is_protected: @is_protected,
    minimum_rises: @minimum_rises,
    freezes: @freezes,
    ceilings: @ceilings,
  }
}

fn Amount.refuse_set_above_ceiling(self, name: Str, provisions: Provisions) {
  for year, decided in @set_figures {
    if provisions.ceiling(year) is some(limit) and limit.is_below(decided) {
      fail @mistake("{name} can't be set to {decided} in {year}, when its ceiling is {limit}")
    }
  }
}
