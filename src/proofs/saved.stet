// Why running several years at once is the same as running them one at a time.
part of saved

// Stopping in any year, saving, and carrying on from the file gives every year the state that it
// has in one long run. `first` may itself come from a file, so this covers any number of stops.
pub proof fn stopping_changes_nothing(
  scheme: Scheme,
  indices: Indices,
  first: State,
  stop: Year,
  through: Year,
) {
  require scheme.start <= first.year < stop <= through

  // So `read` doesn't refuse the file.
  claim if run(scheme, indices, first, stop) returns early
      and File(early[early.size - 1], scheme) returns file {
    file.fits(scheme) and file.ignores_no_decision(scheme)
  }

  claim if run(scheme, indices, first, through) returns at_once
      and run(scheme, indices, first, stop) returns early
      and write(early[early.size - 1], scheme) returns text
      and read(text, scheme) returns resumed
      and run(scheme, indices, resumed, through) returns late {
    identical(at_once, early + late[1..])
  }

  if run(scheme, indices, first, through) returns at_once
      and run(scheme, indices, first, stop) returns early {
    same_start_same_states(scheme, indices, at_once, 0, early)
    if write(early[early.size - 1], scheme) returns text
        and read(text, scheme) returns resumed
        and run(scheme, indices, resumed, through) returns late {
      reads_back(early[early.size - 1], scheme)
      same_start_same_states(scheme, indices, at_once, early.size - 1, late)
    }
  }
}

pub proof fn reads_back(state: State, scheme: Scheme) {
  claim if write(state, scheme) returns text and read(text, scheme) returns resumed {
    identical(resumed, state)
  }

  if File(state, scheme) returns file
      and encode(file) returns text
      and read(text, scheme) returns resumed {
    saved_figure.have_one_meaning(
      file.figures,
      state.figures,
      resumed.figures,
      scheme,
      rounds: true,
    )
    saved_figure.have_one_meaning(
      file.drift.never_rounded,
      state.drift.never_rounded,
      resumed.drift.never_rounded,
      scheme,
      rounds: false,
    )
  }
}

proof fn same_start_same_states(
  scheme: Scheme,
  indices: Indices,
  long: [State],
  from: Int,
  short: [State],
) {
  require 0 <= from, 0 < short.size <= long.size - from, identical(long[from], short[0])
  require every at in 1..long.size { leads_to(scheme, indices, long[at - 1], long[at]) }
  require every at in 1..short.size { leads_to(scheme, indices, short[at - 1], short[at]) }
  claim every at in 0..short.size { identical(long[from + at], short[at]) }

  if short.size > 1 {
    same_start_same_states(scheme, indices, long, from, short[..short.size - 1])
  }
}
