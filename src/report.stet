// What's printed for each year.
import unicode
import ./fraction { Fraction }
import ./rule { Rule }
import ./scheme { Scheme }
import ./uprating { State }

pub fn of_year(scheme: Scheme, last: State, now: State) -> Text {
  "{schedule(scheme, last, now)}\n"
}

fn schedule(scheme: Scheme, last: State, now: State) -> Text {
  var rows: List<List<Text>> = [["amount", "{last.year}", "{now.year}", "change", "why"]]
  for name in scheme.names {
    rule = scheme.rules[name]
    before = last.figures[name].published
    figure = now.figures[name]
    rows.push([
      name,
      exactly(before, rule),
      exactly(figure.published, rule),
      signed(exactly(figure.published.minus(before), rule)),
      figure.reason.label,
    ])
  }

  "Schedule for {now.year}\n{unicode.format_table(rows, [:left, :right, :right, :right])}"
}

// Writes a published figure with all its digits, and at least as many places as its rule's step.
// Money isn't written with just one place.
fn exactly(figure: Fraction, rule: Rule) -> Text {
  own_places = figure.places() else return "{figure}"
  step_places = if rule.provisions.rounding is some(rounding) {
    rounding.step.places()
  } else {
    none
  }

  places = max(own_places, step_places else own_places)
  figure.to_fixed(if places == 1 { 2 } else { places })
}

fn signed(number: Str) -> Text {
  is_positive = not number.starts_with("-") and number.bytes.any(digit => digit is '1'..='9')
  if is_positive { "+{number}" } else { number }
}
