// These tests run the real main on a simulated machine.
import server/scenarios { CommandResult, run_command, start_command, write_file }

const small_rules = """
  start 2024
  amount couple
    derive 1.5 * unrounded adult
    round nearest 0.10
  amount adult
    value 100
    grow from rounded by cpi
    round down 1
    protected
    paid 52 times to 100
  order adult < couple

  """

fn with_tool(scene: fn()) {
  files = [("rules", small_rules), ("indices", "year,cpi\n2025,2.9\n2026,-1\n2027,2.9\n")]
  scenarios.run(main, autostart: false, files: files.map(x => (x.0, x.1.bytes)), scene)
}

fn refusal(exit_code: u8, message: Str) -> CommandResult {
  CommandResult { exit_code, stderr: "uprate: {message}\n" }
}

test "a year's report" with scenarios {
  with_tool(() => {
    stdout = """
      Schedule for 2025
      amount    2024    2025  change  why
      couple  150.00  154.40   +4.40  derived
      adult      100     102      +2  indexed

      Rounding drift in 2025
      amount        unrounded  never rounded    drift  cost this year  cost to date
      couple         154.3500       154.3500  +0.0500
      adult          102.9000       102.9000  -0.9000       -4,680.00     -4,680.00
      all payments                                          -4,680.00     -4,680.00

      Crossed thresholds in 2025
      none


      """
    expect run_command("rules indices --to 2025") == CommandResult { stdout }
  })
}

test "every year in the indices is run by default" with scenarios {
  with_tool(() => {
    output = run_command("rules indices").stdout
    expect output.lines().filter(line => line.starts_with("Schedule")).join(", ")
      == "Schedule for 2025, Schedule for 2026, Schedule for 2027"
  })
}

test "a mistake is named, and nothing is printed" with scenarios {
  with_tool(() => {
    expect run_command("rules indices --to 2028") == refusal(1, "the indices have no cpi for 2028")
    expect run_command("rules indices --to 2024")
      == refusal(1, "the figures are already for 2024, and --to has to be later")
    expect run_command("indices rules")
      == refusal(1, "indices: line 1: expected start, amount or order")
    expect run_command("rules rules")
      == refusal(1, "rules: line 1: the first column has to be named year")
    expect run_command("rules x") == refusal(2, "x: no such file or folder")

    write_file("rules", "{small_rules}amount gap\nderive 103 - rounded adult")
    expect run_command("rules indices") == refusal(1, "gap would be below zero in 2027")
  })
}

test "a reader that goes away ends the tool with 141" with scenarios {
  with_tool(() => {
    process = start_command("rules indices")
    process.close_output()
    expect process.wait_for_exit(1m) == 141
  })
}
