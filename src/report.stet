// What's printed for each year.
import unicode
import ./fraction { Fraction }
import ./rule { Rule }
import ./scheme { Scheme }
import ./thresholds
import ./uprating { State }

// Exact values can have hundreds of digits, so they're shown to this many places.
const shown_places = 4

pub fn of_year(scheme: Scheme, last: State, now: State) -> Text {
  "{schedule(scheme, last, now)}\n{drift_table(scheme, now)}\n{crossings(scheme, last, now)}\n"
}

fn schedule(scheme: Scheme, last: State, now: State) -> Text {
  var rows: List<List<Text>> = [["amount", "{last.year}", "{now.year}", "change", "why"]]
  for name in scheme.names {
    rule = scheme.rules[name]
    before = last.figures.get(name) else {
      if now.figures.get(name) is some(opening) {
        rows.push([name, "-", exactly(opening.published, rule), "-", "new"])
      }

      continue
    }

    figure = now.figures.get(name) else {
      rows.push([name, exactly(before.published, rule), "-", "-", "ended"])
      continue
    }

    rows.push([
      name,
      exactly(before.published, rule),
      exactly(figure.published, rule),
      signed(exactly(figure.published.minus(before.published), rule)),
      figure.reason.label,
    ])
  }

  "Schedule for {now.year}\n{unicode.format_table(rows, [:left, :right, :right, :right])}"
}

fn drift_table(scheme: Scheme, now: State) -> Text {
  var rows: List<List<Text>> = [
    ["amount", "unrounded", "never rounded", "drift", "cost this year", "cost to date"],
  ]
  var total = fraction.zero, total_to_date = fraction.zero, ended_to_date: Fraction? = none
  for name in scheme.names {
    to_date = now.drift.cost_to_date.get(name) else continue  // It hasn't begun.
    total_to_date = total_to_date.plus(to_date)
    if not now.figures.has(name) {
      ended_to_date = to_date.plus(ended_to_date else fraction.zero)
      continue
    }

    var row: List<Text> = [
      name,
      now.figures[name].unrounded.to_fixed(shown_places),
      now.drift.never_rounded[name].published.to_fixed(shown_places),
      signed(now.drift.of(name, now.figures).to_fixed(shown_places)),
    ]

    if scheme.rules[name].payments_a_year is not none or to_date != fraction.zero {
      cost = now.drift.cost(scheme, name, now.figures)
      total = total.plus(cost)
      row.append([money(cost), money(to_date)])
    }

    rows.push(row)
  }

  if ended_to_date is some(cost) { rows.push(["ended amounts", "", "", "", "", money(cost)]) }
  rows.push(["all payments", "", "", "", money(total), money(total_to_date)])
  columns = unicode.format_table(rows, [:left, :right, :right, :right, :right, :right])
  "Rounding drift in {now.year}\n{columns}"
}

fn crossings(scheme: Scheme, last: State, now: State) -> Text {
  heading = "Crossed thresholds in {now.year}\n"
  if scheme.orders.is_empty() {
    return "{heading}not checked, since the rules have no 'order' line\n"
  }

  broken = thresholds.broken(scheme.orders, now.figures)
  if broken.is_empty() { return "{heading}none\n" }

  lines = broken.map(order => {
    standing = order.standing(now.figures)
    verb = describe(standing, standing != order.standing(last.figures))
    "{with_figure(order.lower, scheme, now)} {verb} {with_figure(order.upper, scheme, now)}\n"
  })

  heading + lines.join("")
}

table describe(standing: thresholds.Standing, is_new: Bool) -> Str {
  :crossed      | true  => "has crossed above"
  :crossed      | false => "is still above"
  :met          | true  => "has met"
  :met          | false => "still equals"
  :in_order     | _     => "is in order with"
  :not_compared | _     => "isn't compared with"
}

fn with_figure(name: Str, scheme: Scheme, now: State) -> Text {
  "{name} ({exactly(now.figures[name].published, scheme.rules[name])})"
}

fn money(cost: Fraction) -> Text { signed(cost.to_fixed(2).with_commas()) }

// Writes a published figure with all its digits, and at least as many places as its rule's step.
// Money isn't written with just one place.
fn exactly(figure: Fraction, rule: Rule) -> Text {
  own_places = figure.places() else return "{figure}"
  step_places = if rule.provisions.rounding is some(rounding) {
    rounding.step.places()
  } else {
    none
  }

  places = max(own_places, step_places else own_places)
  figure.to_fixed(if places == 1 { 2 } else { places })
}

fn signed(number: Str) -> Text {
  is_positive = not number.starts_with("-") and number.bytes.any(digit => digit is '1'..='9')
  if is_positive { "+{number}" } else { number }
}
