// The command: it reads the files, runs the years and prints a report on each.
import cli
import io
import system
import ./indices { Indices }
import ./report
import ./rule { MissingIndex }
import ./rules_file
import ./saved
import ./scheme { Scheme }
import ./uprating { State }
import ./years { Year }

// Uprates linked benefit amounts and thresholds, and prints a report on each year.
data Options {
  rules: cli.File,    // how each amount grows or derives
  indices: cli.File,  // a CSV file of each year's index changes, in percent
  to: Year?,          // the last year to run, by default the last in INDICES
  from: cli.File?,    // carry on from the figures that an earlier run saved
  save: cli.File?,    // save the last year's figures, with their hidden bases
}

Options is cli.Cli { rules as "RULES", indices as "INDICES", to as "--to YEAR" }

fn Options.inputs(self) -> List<cli.File> {
  if @from is some(file) { [@rules, @indices, file] } else { [@rules, @indices] }
}

table Cause    | exit_code: u8 {
  bad_input    | 1
  cannot_start | 2
  cannot_write | 3
}

data Failure { cause: Cause, message: Text }

fn report_path() -> Path { "/dev/stdout" }

fn bad_input(message: Str) -> Failure { Failure { cause: :bad_input, message } }

fn cannot_write(error: io.Error) -> Failure {
  Failure { cause: :cannot_write, message: "{error.unquoted()}" }
}

// Reads a file and parses it, and names the file in any failure.
fn load<T: Owned, E: Shown>(file: cli.File, parse: fn(Str) -> T fails E) -> T {
  text = io.read_text(file.path()) catch e {
    fail Failure { cause: :cannot_start, message: "{e.unquoted()}" }
  }

  parse(text) catch e { fail bad_input("{file.path()}: {e}") }
}

fn last_year_to_run(options: Options, changes: Indices, first: State) -> Year {
  claim if succeeds { result > first.year }

  wanted = options.to else changes.last_year()
  if wanted is some(year) and year > first.year { return year }
  why = if options.to is none { "the indices have no later year" } else { "--to has to be later" }
  fail bad_input("the figures are already for {first.year}, and {why}")
}

// Every year is worked out before anything is saved or printed, so a mistake leaves no partial
// result.
fn uprate(options: Options) {
  claim before save(_, state, _, _) {
    last run_years returned states and states.size > 0 and identical(state, states[states.size - 1])
  }

  // A save never takes the place of the report.
  claim before io.save(path, _, _) { io.is_same_file(path, report_path()) returned false }

  claim before print(_, shown) {
    last run_years returned states and identical(shown, states[..])
  }

  claim if succeeds and options.save is not none { save returned _ }

  // This comes first because the shell may already have emptied the report's file. If that's also
  // an input, reading it would give a misleading message.
  if options.save is some(file) {
    refuse_saving_over(file, report_path(), "{file.path()}, which the report is being sent to")
  }

  scheme = load(options.rules, rules_file.read)
  changes = load(options.indices, indices.read)
  states = run_years(options, scheme, changes) catch e {
    fail match e {
      Failure(failure) => failure
      MissingIndex(missing) => bad_input("the indices have no {missing.index} for {missing.year}")
      uprating.BelowZero(amount) => bad_input("{amount.name} would be below zero in {amount.year}")
      uprating.SetTooLow(low) => bad_input(
        "{low.name} is set too low in {low.year}: its protection or minimum rise needs {low.least}"
      )
    }
  }

  if options.save is some(file) {
    save(file, states[states.size - 1], scheme, options.inputs())
  }

  print(scheme, states)
}

fn run_years(options: Options, scheme: Scheme, changes: Indices) -> List<State> {
  claim before uprating.run(_, _, first, _) {
    if options.from is none {
      last uprating.start returned opening and identical(first, opening)
    } else {
      last saved.read returned resumed and identical(first, resumed)
    }
  }

  claim if succeeds {
    last uprating.run returned states and identical(result, states)
  }

  first = if options.from is some(file) {
    load(file, text => saved.read(text, scheme))
  } else {
    uprating.start(scheme)
  }

  through = last_year_to_run(options, changes, first)
  uprating.run(scheme, changes, first, through)
}

fn save(file: cli.File, state: State, scheme: Scheme, inputs: [cli.File]) {
  claim before io.save(_, contents, _) {
    last saved.write(state, scheme) returned text and contents == text
  }

  claim if succeeds { io.save returned _ }

  // No input is ever replaced, so repeating a command can't uprate twice. This comes last so that
  // an input that's missing, or has a mistake, is reported as that.
  for input in inputs {
    refuse_saving_over(file, input.path(), "{input.path()}, which is an input")
  }

  io.save(file.path(), saved.write(state, scheme)) catch e { fail cannot_write(e) }
}

fn refuse_saving_over(file: cli.File, other: Path, description: Str) {
  claim if succeeds { io.is_same_file(file.path(), other) returned false }

  is_same = io.is_same_file(file.path(), other) catch e { fail cannot_write(e) }
  if is_same {
    fail Failure { cause: :cannot_start, message: "--save would replace {description}" }
  }
}

fn print(scheme: Scheme, states: [State]) {
  io.with_stdout(add => {
    for at in 1..states.size { add(report.of_year(scheme, states[at - 1], states[at])) }
  }) catch e {
    fail Failure { cause: :cannot_write, message: "the output is incomplete: {e}" }
  }
}

pub fn main() -> u8 {
  options = cli.read<Options>("uprate") catch e { return cli.report(e) }
  uprate(options) catch failure {
    return io.report(failure.cause.exit_code, "uprate: {system.unquoted_line(failure.message)}")
  }

  0
}
