// What a rule decides for particular years. A saved year can't be run again, so a decision about it
// that's written later would have no effect.
import ./figure { Reason }
import ./fraction { Fraction }
import ./provisions { Rise }
import ./rule { Rule }
import ./years { Span, Year }

pub type Action =
  | set(Fraction)
  | freeze
  | catch_up(Fraction)
  | minimum_rise(Rise)
  | ceiling(Fraction)

pub table keyword(action: Action) -> Str {
  :set(_)          => "set"
  :freeze          => "freeze"
  :catch_up(_)     => "catch up"
  :minimum_rise(_) => "minimum rise"
  :ceiling(_)      => "ceiling"
}

pub data Decision { action: Action, span: Span }

// A minimum rise or a ceiling that names no years is among these, with a span of `years.always`.
fn of(rule: Rule) -> List<Decision> {
  claim every line: Decision { result.has(line) == has_line(rule, line) }

  var all = rule.set_figures.map((year, decided) => in_year(year, :set(decided)))
  if rule.method is :grown(growth) {
    all += growth.catch_ups.map((year, share) => in_year(year, :catch_up(share)))
  }

  all += rule.provisions.freezes.map(span => Decision { action: :freeze, span })
  all += rule.provisions.minimum_rises.map(minimum => {
    Decision { action: :minimum_rise(minimum.rise), span: minimum.span }
  })

  all += rule.provisions.ceilings.map(ceiling => {
    Decision { action: :ceiling(ceiling.limit), span: ceiling.span }
  })

  all
}

fn in_year(year: Year, take action: Action) -> Decision {
  Decision { action, span: Span { first: year, last: year } }
}

// Returns all that a rule says of the years after its first, up to the saved one.
pub fn record(rule: Rule, start: Year, saved: Year) -> List<Decision> {
  claim is_record_of(rule, start, saved, result)

  of(rule).filter_map(line => Decision { ..line, span: try years_run(line, rule, start, saved) })
}

fn years_run(line: Decision, rule: Rule, start: Year, saved: Year) -> Span? {
  claim every year: Year {
    (result is some(span) and span.first <= year <= span.last)
      == was_due(line, rule, start, saved, year)
  }

  first = max(line.span.first, max(start, rule.in_force.first) + 1)
  last = min(line.span.last, saved)
  if first <= last { Span { first, last } } else { none }
}

// What a saved file tells of one amount's rule. An earlier release saved only the figure.
pub type Evidence = recorded(List<Decision>) | only(published: Fraction, why: Reason)

fn Evidence.rules_out(self, action: Action, year: Year, saved: Year) -> Bool {
  claim result == @is_against(action, year, saved)

  match self {
    :recorded(all) => not all.any(was => was.span.covers(year) and was.action == action)
    :only(published, why) => year == saved and not action.may_have_given(published, why)
  }
}

// An action that a rule has for a year that was run without it.
pub data Ignored { action: Action, year: Year }

// Returns the earliest, among the lines that name their years.
pub fn first_ignored(rule: Rule, start: Year, saved: Year, evidence: Evidence) -> Ignored? {
  claim (result is none) == ignores_nothing(rule, start, saved, evidence)

  var ignored = List<Ignored>()
  lines = of(rule)
  for at, line in lines {
    invariant ignored.is_empty()
      == every done in lines[..at] { was_heeded(done, rule, start, saved, evidence) }

    if first_year_without(line, rule, start, saved, evidence) is some(year) {
      ignored.push(Ignored { action: line.action, year })
    }
  }

  ignored.min_by(each => each.year)
}

fn first_year_without(
  line: Decision,
  rule: Rule,
  start: Year,
  saved: Year,
  evidence: Evidence,
) -> Year? {
  claim (result is none) == was_heeded(line, rule, start, saved, evidence)

  if line.span == years.always { return none }
  span = try years_run(line, rule, start, saved)
  for year in span.first..=span.last {
    if evidence.rules_out(line.action, year, saved) { return year }
  }

  none
}

// Whether a year that had this action could have ended with this figure and its "why".
fn Action.may_have_given(self, published: Fraction, why: Reason) -> Bool {
  match self {
    :set(decided) => why == :set and published == decided
    :freeze => why == :frozen
    :catch_up(_) => why is not :set | :frozen
    :minimum_rise(_) => true  // Last year's figure isn't saved.
    :ceiling(limit) => not limit.is_below(published) or why is :frozen | :protected | :minimum_rise
  }
}

// The rest says what a record means, apart from the code above.

spec fn has_line(rule: Rule, line: Decision) -> Bool {
  (span, provisions) = (line.span, rule.provisions)
  match line.action {
    :set(decided) => span.first == span.last and rule.set_figures.get(span.first) == decided
    :freeze => provisions.freezes.has(span)
    :catch_up(share) => span.first == span.last
      and rule.method is :grown(growth)
      and growth.catch_ups.get(span.first) is some(given)
      and given == share
    :minimum_rise(rise) => any minimum in provisions.minimum_rises {
      minimum.rise == rise and minimum.span == span
    }
    :ceiling(limit) => any ceiling in provisions.ceilings {
      ceiling.limit == limit and ceiling.span == span
    }
  }
}

// Whether the line covers this year, and the saved figures are past it.
spec fn was_due(line: Decision, rule: Rule, start: Year, saved: Year, year: Year) -> Bool {
  line.span.first <= year <= line.span.last and max(start, rule.in_force.first) < year <= saved
}

spec fn lists(recorded: [Decision], action: Action, year: Year) -> Bool {
  any was in recorded {
    was.action == action and was.span.first <= year <= was.span.last
  }
}

pub spec fn is_record_of(rule: Rule, start: Year, saved: Year, recorded: [Decision]) -> Bool {
  every action: Action, year: Year {
    lists(recorded, action, year) == any line: Decision {
      line.action == action and has_line(rule, line) and was_due(line, rule, start, saved, year)
    }
  }
}

spec fn Evidence.is_against(self, action: Action, year: Year, saved: Year) -> Bool {
  match self {
    :recorded(all) => not lists(all, action, year)
    :only(published, why) => year == saved and not action.may_have_given(published, why)
  }
}

spec fn was_heeded(
  line: Decision,
  rule: Rule,
  start: Year,
  saved: Year,
  evidence: Evidence,
) -> Bool {
  line.span == years.always or every year: Year {
    if was_due(line, rule, start, saved, year) { not evidence.is_against(line.action, year, saved) }
  }
}

pub spec fn ignores_nothing(rule: Rule, start: Year, saved: Year, evidence: Evidence) -> Bool {
  every line: Decision {
    if has_line(rule, line) { was_heeded(line, rule, start, saved, evidence) }
  }
}
