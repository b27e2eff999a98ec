// The file that carries a year's exact figures, hidden bases included, to a later run.
part proofs/saved

import json
import ./decisions { Decision, Evidence, Ignored }
import ./indices { Indices }
import ./rule { Rule }
import ./scheme { Scheme }
import ./uprating { State, leads_to, run }
import ./years { Year }

pub type Mismatch =
  | before_start
  | missing_amount(Text)
  | out_of_force(Text, Year)
  | ignored(Text, Ignored)

pub Mismatch is Shown {
  fn text(self) -> Text {
    match self {
      :before_start => "it's from before the rules' start year"
      :missing_amount(name) => "it has no figures for {name}"
      :out_of_force(name, year) => "it has figures for {name}, which isn't in force in {year}"
      :ignored(name, Ignored { action, year }) => "it was saved without {name}'s '{decisions.keyword(action)}' line for {year}, so run again from before {year}"
    }
  }
}

// Whether a file's text stands for this state.
pub spec fn holds(text: [u8], state: State) -> Bool {
  json.means_as_saved(json.unmarked(text), state) and is_utf8(json.unmarked(text))
}

pub fn with_decisions(state: State, scheme: Scheme) -> State {
  claim identical(result, State { ..state, decisions: result.decisions })
  claim result.decisions is some(all) and every name, rule in scheme.rules {
    if state.figures.has(name) {
      all.get(name) is some(recorded)
        and decisions.is_record_of(rule, scheme.start, state.year, recorded)
    }
  }

  var recorded = Map<Text, List<Decision>>()
  for name, rule in scheme.rules {
    if state.figures.has(name) {
      recorded[name] = decisions.record(rule, scheme.start, state.year)
    }
  }

  State { ..state, decisions: recorded }
}

pub fn write(state: State) -> Text {
  claim holds(result, state)

  "{json.pretty(json.encode(state))}\n"
}

pub fn read(text: Str, scheme: Scheme) -> State {
  claim every state: State {
    if holds(text, state) {
      succeeds == (state.fits(scheme) and ignores_no_decision(state, scheme))
    }
  }

  claim every state: State {
    if holds(text, state) and succeeds { identical(result, State { ..state, decisions: none }) }
  }

  proof maps_go_by_entries()
  state = json.decode_saved<State>(text)
  if state.year < scheme.start { fail Mismatch.before_start }

  // Starting an amount again from its opening value would cut one that had only been renamed.
  for name in scheme.names {
    if not scheme.rules[name].in_force.covers(state.year) {
      if state.figures.has(name) { fail Mismatch.out_of_force(name, state.year) }
      continue
    }

    is_saved = state.figures.has(name)
      and state.drift.never_rounded.has(name)
      and state.drift.cost_to_date.has(name)
    if not is_saved { fail Mismatch.missing_amount(name) }
  }

  refuse_ignored_decisions(state, scheme)
  State { ..state, decisions: none }
}

// It names the earliest, so that going back once is enough.
fn refuse_ignored_decisions(state: State, scheme: Scheme) {
  claim succeeds == ignores_no_decision(state, scheme)

  var ignored = List<(Text, Ignored)>()
  for name, rule in scheme.rules {
    invariant ignored.is_empty() == every done, its_rule in scheme.rules {
      _rest.has(done) or is_heeded(done, its_rule, scheme.start, state)
    }

    known = evidence(state, name) else continue
    if decisions.first_ignored(rule, scheme.start, state.year, known) is some(first) {
      ignored.push((name, first))
    }
  }

  if ignored.min_by(((_, first)) => first.year) is some((name, first)) {
    fail Mismatch.ignored(name, first)
  }
}

// Returns none for an amount that isn't in force.
fn evidence(state: State, name: Text) -> Evidence? {
  figure = try state.figures.get(name)
  if state.decisions is some(all) { :recorded(all.get(name) else []) } else { :only(figure) }
}

spec fn ignores_no_decision(state: State, scheme: Scheme) -> Bool {
  every name, rule in scheme.rules { is_heeded(name, rule, scheme.start, state) }
}

spec fn is_heeded(name: Text, rule: Rule, start: Year, state: State) -> Bool {
  known = evidence(state, name) else return true
  decisions.ignores_nothing(rule, start, state.year, known)
}
