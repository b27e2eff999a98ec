// The file that carries a year's exact figures, hidden bases included, to a later run.
import json
import ./scheme { Scheme }
import ./uprating { State }

pub type Mismatch = before_start | missing_amount(Text)

pub Mismatch is Shown {
  fn text(self) -> Text {
    match self {
      :before_start => "it's from before the rules' start year"
      :missing_amount(name) => "it has no figures for {name}"
    }
  }
}

// Whether a file's text stands for this state.
pub spec fn holds(text: [u8], state: State) -> Bool {
  json.means_as_saved(json.unmarked(text), state) and is_utf8(json.unmarked(text))
}

pub fn write(state: State) -> Text {
  claim holds(result, state)

  "{json.pretty(json.encode(state))}\n"
}

pub fn read(text: Str, scheme: Scheme) -> State {
  claim every state: State {
    if holds(text, state) { succeeds == state.fits(scheme) }
  }

  claim every state: State {
    if holds(text, state) and succeeds { identical(result, state) }
  }

  proof maps_go_by_entries()
  state = json.decode_saved<State>(text)
  if state.year < scheme.start { fail Mismatch.before_start }

  // Starting an amount again from its opening value would cut one that had only been renamed.
  for name in scheme.names {
    is_saved = state.figures.has(name)
      and state.drift.never_rounded.has(name)
      and state.drift.cost_to_date.has(name)
    if not is_saved { fail Mismatch.missing_amount(name) }
  }

  state
}
