// The command: it reads the files, runs the years and prints a report on each.
import cli
import io
import system
import ./indices { Indices }
import ./report
import ./rule { MissingIndex }
import ./rules_file
import ./scheme { Scheme }
import ./uprating { State }
import ./years { Year }

// Uprates linked benefit amounts and thresholds, and prints a report on each year.
data Options {
  rules: cli.File,    // how each amount grows or derives
  indices: cli.File,  // a CSV file of each year's index changes, in percent
  to: Year?,          // the last year to run, by default the last in INDICES
}

Options is cli.Cli { rules as "RULES", indices as "INDICES", to as "--to YEAR" }

table Cause    | exit_code: u8 {
  bad_input    | 1
  cannot_start | 2
  cannot_write | 3
}

data Failure { cause: Cause, message: Text }

// Reads a file and parses it, and names the file in any failure.
fn load<T: Owned, E: Shown>(file: cli.File, parse: fn(Str) -> T fails E) -> T {
  text = io.read_text(file.path()) catch e {
    fail Failure { cause: :cannot_start, message: "{e.unquoted()}" }
  }

  parse(text) catch e {
    fail Failure { cause: :bad_input, message: "{file.path()}: {e}" }
  }
}

fn last_year_to_run(options: Options, changes: Indices, first: State) -> Year {
  claim if succeeds { result > first.year }

  wanted = options.to else changes.last_year()
  if wanted is some(year) and year > first.year { return year }
  why = if options.to is none { "the indices have no later year" } else { "--to has to be later" }
  fail Failure { cause: :bad_input, message: "the figures are already for {first.year}, and {why}" }
}

// Every year is worked out before anything is printed, so a mistake leaves no partial schedule.
fn uprate(options: Options) {
  scheme = load(options.rules, rules_file.read)
  changes = load(options.indices, indices.read)
  states = {
    first = uprating.start(scheme)
    uprating.run(scheme, changes, first, last_year_to_run(options, changes, first))
  } catch e {
    fail match e {
      Failure(failure) => failure
      MissingIndex(missing) => Failure {
        cause: :bad_input,
        message: "the indices have no {missing.index} for {missing.year}",
      }
      uprating.BelowZero(amount) => Failure {
        cause: :bad_input,
        message: "{amount.name} would be below zero in {amount.year}",
      }
    }
  }

  print(scheme, states)
}

fn print(scheme: Scheme, states: [State]) {
  io.with_stdout(add => {
    for at in 1..states.size { add(report.of_year(scheme, states[at - 1], states[at])) }
  }) catch e {
    fail Failure { cause: :cannot_write, message: "the output is incomplete: {e}" }
  }
}

fn main() -> u8 {
  options = cli.read<Options>("uprate") catch e { return cli.report(e) }
  uprate(options) catch failure {
    return io.report(failure.cause.exit_code, "uprate: {system.unquoted_line(failure.message)}")
  }

  0
}
