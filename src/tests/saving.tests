// Saving a year's figures, and carrying on from them under the same rules.
import server/scenarios {
  CommandResult, check_all_or_nothing, check_concurrent, read_file, run_command, write_file,
}
import ./command {
  Change, five_years_of, golden, output_of, refusal, scheduled, small_rules, with_files,
  with_small_scheme,
}

const example_rules: [u8] = embed "../../example/benefits.rules"

test "several years at once print and save the same as one at a time" (changes: [Change; 5])
    with scenarios {
  with_files(example_rules.utf8_lossy(), five_years_of(changes, "earnings"), () => {
    var stdout = run_command("rules indices --to 2025 --save 2025").stdout
    for year in 2026..=2029 {
      stdout += run_command("rules indices --from {year - 1} --to {year} --save {year}").stdout
    }

    expect run_command("rules indices --save all") == CommandResult { stdout }
    expect read_file("all") is some(at_once) and read_file("2029") == at_once
  })
}

test "a run is refused in the same way at once as a year at a time" with scenarios {
  with_small_scheme(() => {
    write_file("rules", "{small_rules}amount gap\nderive 103 - rounded adult")
    expect run_command("rules indices --to 2026 --save 2026").exit_code == 0
    refused = refusal(1, "gap would be below zero in 2027")
    expect run_command("rules indices --from 2026") == refused
    expect run_command("rules indices") == refused
  })
}

test "a run that's refused leaves the saved file alone" with scenarios {
  with_small_scheme(() => {
    _ = run_command("rules indices --to 2025 --save state")
    before = read_file("state")
    for input in ["rules", "indices", "state"] {
      expect run_command("rules indices --from state --save ./{input}")
        == refusal(2, "--save would replace {input}, which is an input")
    }

    expect run_command("rules indices --to 2028 --save state").exit_code == 1
    expect read_file("state") == before
  })
}

test "whatever fails, the saved file is the old one or the new one" with scenarios {
  with_small_scheme(() => {
    _ = run_command("rules indices --to 2025 --save state")
    check_all_or_nothing("rules indices --save state")
  })
}

table Concurrent | arguments: Str {
  save_one_year  | "rules indices --to 2025 --save state"
  save_two_years | "rules indices --to 2026 --save state"
  carry_on       | "rules indices --from state --save next"
}

test "two commands at once act as if one ran after the other" (
  first: Concurrent,
  second: Concurrent,
) with scenarios {
  with_small_scheme(() => check_concurrent(first.arguments, second.arguments, busy: []))
}

const frozen_rules = """
  start 2024
  amount a
    value 100
    grow from unrounded by cpi
    round nearest 5
    freeze 2025
    catch up in 2026
  """

// An earlier release saved this 100 in 2025, with a shortfall of 10.
const only_shortfall: [u8] = embed "../golden/only_shortfall.json"

test "a catch-up carries on from an earlier release's file, which can't be saved over"
    with scenarios {
  with_files(frozen_rules, "year,cpi\n2025,10\n2026,10\n", () => {
    write_file("old.json", only_shortfall)
    output = output_of("rules indices --from old.json")
    expect scheduled(output, "a") == "120 catch-up"
    expect output == golden("after_earlier_release.txt")
    expect run_command("rules indices --from old.json --save old.json")
      == refusal(2, "--save would replace old.json, which is an input")
  })
}

test "a mistake in an input is reported before a --save that names one" with scenarios {
  with_files(frozen_rules, "year,cpi\n2025,\n2026,10\n", () => {
    expect run_command("rules indices --save rules")
      == refusal(1, "the indices have no cpi for 2025")
    expect run_command("rules x --save x") == refusal(2, "x: no such file or folder")
  })
}
