// The file that carries a year's exact figures, hidden bases included, to a later run.
part proofs/saved

import json { Json }
import ./decisions { Decision, Evidence, Ignored }
import ./drift { Drift }
import ./fraction { Fraction }
import ./indices { Indices }
import ./rule { Rule }
import ./saved_figure { SavedFigures }
import ./scheme { Scheme }
import ./uprating { State, leads_to, run }
import ./years { Year }

// Files with these fields are on users' disks, so their names and order can't change.
pub data File {
  year: Year,
  figures: SavedFigures,
  drift: SavedDrift,
  // What the rules said of the years so far, for each amount in force. An earlier release's file
  // has none.
  decisions: Map<Text, List<Decision>>? = none,
}

pub data SavedDrift { never_rounded: SavedFigures, cost_to_date: Map<Text, Fraction> }

pub File is Json { is_saved = true }

pub type Mismatch =
  | before_start
  | missing_amount(Text)
  | out_of_force(Text, Year)
  | ignored(Text, Ignored)

pub Mismatch is Shown {
  fn text(self) -> Text {
    match self {
      :before_start => "it's from before the rules' start year"
      :missing_amount(name) => "it has no figures for {name}"
      :out_of_force(name, year) => "it has figures for {name}, which isn't in force in {year}"
      :ignored(name, Ignored { action, year }) => "it was saved without {name}'s '{decisions.keyword(action)}' line for {year}, so run again from before {year}"
    }
  }
}

pub fn write(state: State, scheme: Scheme) -> Text {
  claim holds(result, File(state, scheme))

  encode(File(state, scheme))
}

fn File.new(state: State, scheme: Scheme) -> File {
  claim result.stands_for(state, scheme)
  claim result.decisions is some(all) and every name, rule in scheme.rules {
    if result.figures.has(name) {
      all.get(name) is some(recorded)
        and decisions.is_record_of(rule, scheme.start, state.year, recorded)
    }
  }

  var recorded = Map<Text, List<Decision>>()
  for name, rule in scheme.rules {
    invariant every done, its_rule in scheme.rules {
      if not _rest.has(done) and state.figures.has(done) {
        recorded.get(done) is some(its_record)
          and decisions.is_record_of(its_rule, scheme.start, state.year, its_record)
      }
    }

    if state.figures.has(name) {
      recorded[name] = decisions.record(rule, scheme.start, state.year)
    }
  }

  drift = SavedDrift {
    never_rounded: saved_figure.save_all(state.drift.never_rounded),
    cost_to_date: state.drift.cost_to_date,
  }

  File {
    year: state.year,
    figures: saved_figure.save_all(state.figures),
    drift,
    decisions: recorded,
  }
}

fn encode(file: File) -> Text {
  claim holds(result, file)

  "{json.pretty(json.encode(file))}\n"
}

pub fn read(text: Str, scheme: Scheme) -> State {
  claim every file: File {
    if holds(text, file) {
      succeeds == (file.fits(scheme) and file.ignores_no_decision(scheme))
    }
  }

  claim every file: File {
    if holds(text, file) and succeeds { file.stands_for(result, scheme) }
  }

  proof maps_go_by_entries()
  file = json.decode_saved<File>(text)
  file.refuse_misfit(scheme)
  file.refuse_ignored_decisions(scheme)
  file.state(scheme)
}

fn File.state(take self, scheme: Scheme) -> State {
  claim @stands_for(result, scheme)

  figures = saved_figure.restore_all(@figures, scheme, rounds: true)
  never_rounded = saved_figure.restore_all(@drift.never_rounded, scheme, rounds: false)
  State { year: @year, figures, drift: Drift { never_rounded, cost_to_date: @drift.cost_to_date } }
}

fn File.refuse_misfit(self, scheme: Scheme) {
  claim succeeds == @fits(scheme)

  if @year < scheme.start { fail Mismatch.before_start }

  // Starting an amount again from its opening value would cut one that had only been renamed.
  for name in scheme.names {
    if not scheme.rules[name].in_force.covers(@year) {
      if @figures.has(name) { fail Mismatch.out_of_force(name, @year) }
      continue
    }

    is_saved =
      @figures.has(name) and @drift.never_rounded.has(name) and @drift.cost_to_date.has(name)
    if not is_saved { fail Mismatch.missing_amount(name) }
  }
}

// It names the earliest, so that going back once is enough.
fn File.refuse_ignored_decisions(self, scheme: Scheme) {
  claim succeeds == @ignores_no_decision(scheme)

  var ignored = List<(Text, Ignored)>()
  for name, rule in scheme.rules {
    invariant ignored.is_empty() == every done, its_rule in scheme.rules {
      _rest.has(done) or @heeds(done, its_rule, scheme.start)
    }

    known = @evidence(name) else continue
    if decisions.first_ignored(rule, scheme.start, @year, known) is some(first) {
      ignored.push((name, first))
    }
  }

  if ignored.min_by(((_, first)) => first.year) is some((name, first)) {
    fail Mismatch.ignored(name, first)
  }
}

// Returns none for an amount that isn't in force.
fn File.evidence(self, name: Text) -> Evidence? {
  figure = try @figures.get(name)
  if @decisions is some(all) {
    :recorded(all.get(name) else [])
  } else {
    :only(figure.published, figure.reason)
  }
}

// The rest says what a file means, apart from the code above.

spec fn holds(text: [u8], file: File) -> Bool {
  json.means_as_saved(json.unmarked(text), file) and is_utf8(json.unmarked(text))
}

spec fn File.stands_for(self, state: State, scheme: Scheme) -> Bool {
  @year == state.year
    and saved_figure.stand_for(@figures, state.figures, scheme, rounds: true)
    and saved_figure.stand_for(
      @drift.never_rounded,
      state.drift.never_rounded,
      scheme,
      rounds: false,
    )
    and identical(@drift.cost_to_date, state.drift.cost_to_date)
}

// Whether it agrees with the rules on which amounts are in force.
spec fn File.fits(self, scheme: Scheme) -> Bool {
  @year >= scheme.start and every name in scheme.names {
    if scheme.rules.get(name) is some(rule) and rule.is_in_force(@year) {
      @figures.has(name) and @drift.never_rounded.has(name) and @drift.cost_to_date.has(name)
    } else {
      not @figures.has(name)
    }
  }
}

spec fn File.ignores_no_decision(self, scheme: Scheme) -> Bool {
  every name, rule in scheme.rules { @heeds(name, rule, scheme.start) }
}

spec fn File.heeds(self, name: Text, rule: Rule, start: Year) -> Bool {
  known = @evidence(name) else return true
  decisions.ignores_nothing(rule, start, @year, known)
}
