// The file that carries a year's exact figures, hidden bases included, to a later run.
import json
import ./scheme { Scheme }
import ./uprating { State }

pub type Mismatch = before_start | missing_amount(Text)

pub Mismatch is Shown {
  fn text(self) -> Text {
    match self {
      :before_start => "it's from before the rules' start year"
      :missing_amount(name) => "it has no figures for {name}"
    }
  }
}

pub fn write(state: State) -> Text { "{json.pretty(json.encode(state))}\n" }

pub fn read(text: Str, scheme: Scheme) -> State {
  state = json.decode_saved<State>(text)
  if state.year < scheme.start { fail Mismatch.before_start }

  // Starting an amount again from its opening value would cut one that had only been renamed.
  for name in scheme.names {
    is_saved = state.figures.has(name)
      and state.drift.never_rounded.has(name)
      and state.drift.cost_to_date.has(name)
    if not is_saved { fail Mismatch.missing_amount(name) }
  }

  state
}
