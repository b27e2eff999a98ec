// The command's report, messages and exit codes. src/tests/ has a file for each larger topic.
import server/scenarios { CommandResult, read_file, run_command, start_command, write_file }
import ./tests/command {
  golden, output_of, refusal, scheduled, small_rules, with_files, with_small_scheme,
}

test "a year's report" with scenarios {
  with_small_scheme(() => {
    stdout = """
      Schedule for 2025
      amount    2024    2025  change  why
      couple  150.00  154.40   +4.40  derived
      adult      100     102      +2  indexed

      Rounding drift in 2025
      amount        unrounded  never rounded    drift  cost this year  cost to date
      couple         154.3500       154.3500  +0.0500
      adult          102.9000       102.9000  -0.9000       -4,680.00     -4,680.00
      all payments                                          -4,680.00     -4,680.00

      Crossed thresholds in 2025
      none


      """
    expect run_command("rules indices --to 2025") == CommandResult { stdout }
  })
}

test "a protected amount holds through a fall, and each source is the one that's named"
    with scenarios {
  rules = """
    start 2024
    amount adult
      value 100
      grow from unrounded by cpi
      round nearest 1
      protected
      paid 52 times to 10
    amount couple
      derive 150% * rounded adult
    amount couple_exact
      derive 150% * unrounded adult
    amount limit
      derive 104
      round nearest 1
    order adult < limit
    """
  with_files(rules, "year,cpi\n2025,4.4\n2026,-3\n2027,2\n", () => {
    output = output_of("rules indices")
    expect scheduled(output, "adult") == "104 indexed, 104 protected, 106 indexed"
    expect scheduled(output, "couple") == "156.00 derived, 156.00 derived, 159.00 derived"
    expect scheduled(output, "couple_exact") == "156.60 derived, 156.60 derived, 159.73 derived"
    expect output == golden("linked_amounts.txt")
  })
}

test "every year in the indices is run by default" with scenarios {
  with_small_scheme(() => {
    output = run_command("rules indices").stdout
    expect output.lines().filter(line => line.starts_with("Schedule")).join(", ")
      == "Schedule for 2025, Schedule for 2026, Schedule for 2027"
  })
}

test "a mistake is named, and nothing is printed" with scenarios {
  with_small_scheme(() => {
    expect run_command("rules indices --to 2028") == refusal(1, "the indices have no cpi for 2028")
    expect run_command("rules indices --to 2024")
      == refusal(1, "the figures are already for 2024, and --to has to be later")
    expect run_command("indices rules")
      == refusal(1, "indices: line 1: expected start, amount or order")
    expect run_command("rules rules")
      == refusal(1, "rules: line 1: the first column has to be named year")
    expect run_command("rules x") == refusal(2, "x: no such file or folder")

    write_file("rules", "{small_rules}amount gap\nderive 103 - rounded adult")
    expect run_command("rules indices") == refusal(1, "gap would be below zero in 2027")
  })
}

test "a reader that goes away ends the tool with 141" with scenarios {
  with_small_scheme(() => {
    process = start_command("rules indices")
    process.close_output()
    expect process.wait_for_exit(1m) == 141
  })
}

type Input = rules | indices | state

// Changes one byte of a valid input, or cuts the input short there.
test "a damaged input is run or refused, and never crashes" (
  input: Input,
  position: u16,
  new_byte: Ascii?,
) with scenarios {
  with_small_scheme(() => {
    _ = run_command("rules indices --to 2025 --save state")
    var contents = (read_file(input.name) else panic("each input exists")).into_bytes()
    at = Int(position) % contents.size
    if new_byte is some(byte) { contents[at] = byte } else { contents.truncate(at) }
    write_file(input.name, contents)

    outcome = run_command("rules indices --from state")
    expect outcome.exit_code == 0 or (outcome.exit_code == 1 and outcome.stdout == "")
  })
}
