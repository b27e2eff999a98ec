// These tests run the real main on a simulated machine.
import server/scenarios {
  CommandResult, check_all_or_nothing, check_concurrent, read_file, run_command, start_command,
  write_file,
}
import ./tests/command { refusal, small_rules, with_small_scheme }

test "a year's report" with scenarios {
  with_small_scheme(() => {
    stdout = """
      Schedule for 2025
      amount    2024    2025  change  why
      couple  150.00  154.40   +4.40  derived
      adult      100     102      +2  indexed

      Rounding drift in 2025
      amount        unrounded  never rounded    drift  cost this year  cost to date
      couple         154.3500       154.3500  +0.0500
      adult          102.9000       102.9000  -0.9000       -4,680.00     -4,680.00
      all payments                                          -4,680.00     -4,680.00

      Crossed thresholds in 2025
      none


      """
    expect run_command("rules indices --to 2025") == CommandResult { stdout }
  })
}

test "every year in the indices is run by default" with scenarios {
  with_small_scheme(() => {
    output = run_command("rules indices").stdout
    expect output.lines().filter(line => line.starts_with("Schedule")).join(", ")
      == "Schedule for 2025, Schedule for 2026, Schedule for 2027"
  })
}

test "a mistake is named, and nothing is printed" with scenarios {
  with_small_scheme(() => {
    expect run_command("rules indices --to 2028") == refusal(1, "the indices have no cpi for 2028")
    expect run_command("rules indices --to 2024")
      == refusal(1, "the figures are already for 2024, and --to has to be later")
    expect run_command("indices rules")
      == refusal(1, "indices: line 1: expected start, amount or order")
    expect run_command("rules rules")
      == refusal(1, "rules: line 1: the first column has to be named year")
    expect run_command("rules x") == refusal(2, "x: no such file or folder")

    write_file("rules", "{small_rules}amount gap\nderive 103 - rounded adult")
    expect run_command("rules indices") == refusal(1, "gap would be below zero in 2027")
  })
}

test "a reader that goes away ends the tool with 141" with scenarios {
  with_small_scheme(() => {
    process = start_command("rules indices")
    process.close_output()
    expect process.wait_for_exit(1m) == 141
  })
}

type Input = rules | indices | state

// Changes one byte of a valid input, or cuts the input short there.
test "a damaged input is run or refused, and never crashes" (
  input: Input,
  position: u16,
  new_byte: Ascii?,
) with scenarios {
  with_small_scheme(() => {
    _ = run_command("rules indices --to 2025 --save state")
    var contents = (read_file(input.name) else panic("each input exists")).into_bytes()
    at = Int(position) % contents.size
    if new_byte is some(byte) { contents[at] = byte } else { contents.truncate(at) }
    write_file(input.name, contents)

    outcome = run_command("rules indices --from state")
    expect outcome.exit_code == 0 or (outcome.exit_code == 1 and outcome.stdout == "")
  })
}

test "a full catch-up from a rounded figure ends where no freeze would have" with scenarios {
  with_small_scheme(() => {
    write_file(
      "rules",
      """
        start 2024
        amount never_frozen
          value 128
          grow from rounded by cpi
          round up 1
        amount limit
          value 128
          grow from rounded by cpi
          round up 1
          freeze 2025-2026
          catch up in 2027
        amount coarse
          value 100
          grow from rounded by cpi
          round down 5
          freeze 2025-2026
          catch up in 2027
        amount floored
          value 100
          grow from rounded by cpi
          round nearest 5
          freeze 2025-2026
          minimum rise 1%
          catch up in 2027
        amount hidden_base
          value 128
          grow from unrounded by cpi
          round up 1
          freeze 2025-2026
          catch up in 2027
        """,
    )
    write_file("indices", "year,cpi\n2025,4.1\n2026,1.9\n2027,4.8\n")
    expect run_command("rules indices").stdout.contains("""
      Schedule for 2027
      amount        2026  2027  change  why
      never_frozen   137   144      +7  indexed
      limit          128   144     +16  catch-up
      coarse         100   100       0  indexed
      floored        100   115     +15  catch-up
      hidden_base    128   143     +15  catch-up

      Rounding drift in 2027
      amount        unrounded  never rounded     drift  cost this year  cost to date
      never_frozen   143.5760       142.2971   +1.7029
      limit          144.0000       142.2971   +1.7029
      coarse         104.8000       111.1696  -11.1696
      floored        115.0000       111.1696   +3.8304
      hidden_base    142.2971       142.2971   +0.7029
      """)
  })
}

test "half a catch-up goes halfway to the unfrozen figure, and a later run gives the rest"
    with scenarios {
  with_small_scheme(() => {
    write_file(
      "rules",
      """
        start 2024
        amount never_frozen
          value 100
          grow from rounded by cpi
          round up 5
        amount limit
          value 100
          grow from rounded by cpi
          round up 5
          freeze 2025-2026
          catch up 50% in 2027
          catch up in 2028
        """,
    )
    write_file("indices", "year,cpi\n2025,2\n2026,2\n2027,2\n2028,2\n")
    expect run_command("rules indices --to 2027 --save 2027").stdout.contains("""
      Schedule for 2027
      amount        2026  2027  change  why
      never_frozen   110   115      +5  indexed
      limit          100   110     +10  catch-up

      Rounding drift in 2027
      amount        unrounded  never rounded    drift  cost this year  cost to date
      never_frozen   112.2000       106.1208  +8.8792
      limit          108.5000       104.0604  +5.9396
      """)
    expect run_command("rules indices --from 2027").stdout.starts_with("""
      Schedule for 2028
      amount        2027  2028  change  why
      never_frozen   115   120      +5  indexed
      limit          110   120     +10  catch-up

      Rounding drift in 2028
      amount        unrounded  never rounded     drift  cost this year  cost to date
      never_frozen   117.3000       108.2432  +11.7568
      limit          120.0000       108.2432  +11.7568
      """)
  })
}

test "a catch-up lands on the never frozen amount after both change what they grow from"
    with scenarios {
  with_small_scheme(() => {
    rules = """
      start 2024
      amount a
        value 100
        grow from unrounded by cpi
        round nearest 1
        freeze 2025
        catch up in 2026
      amount a_never_frozen
        value 100
        grow from unrounded by cpi
        round nearest 1
      amount b
        value 100
        grow from rounded by earnings
        round nearest 1
        freeze 2025
        catch up in 2026
      amount b_never_frozen
        value 100
        grow from rounded by earnings
        round nearest 1
      """
    write_file("rules", rules)
    write_file("indices", "year,cpi,earnings\n2025,2.4,2.6\n2026,2.2,2.6\n2027,2,2\n")
    expect run_command("rules indices --to 2025 --save 2025").exit_code == 0

    swapped = rules
      .replace("from unrounded by cpi", "from rounded by cpi")
      .replace("from rounded by earnings", "from unrounded by earnings")
    write_file("rules", swapped)
    stdout = """
      Schedule for 2026
      amount          2025  2026  change  why
      a                100   104      +4  catch-up
      a_never_frozen   102   104      +2  indexed
      b                100   105      +5  catch-up
      b_never_frozen   103   105      +2  indexed

      Rounding drift in 2026
      amount          unrounded  never rounded    drift  cost this year  cost to date
      a                104.0000       104.6528  -0.6528
      a_never_frozen   104.2440       104.6528  -0.6528
      b                105.2676       105.2676  -0.2676
      b_never_frozen   105.2676       105.2676  -0.2676
      all payments                                                 0.00          0.00

      Crossed thresholds in 2026
      not checked, since the rules have no 'order' line

      Schedule for 2027
      amount          2026  2027  change  why
      a                104   106      +2  indexed
      a_never_frozen   104   106      +2  indexed
      b                105   107      +2  indexed
      b_never_frozen   105   107      +2  indexed

      Rounding drift in 2027
      amount          unrounded  never rounded    drift  cost this year  cost to date
      a                106.0800       106.7459  -0.7459
      a_never_frozen   106.0800       106.7459  -0.7459
      b                107.3730       107.3730  -0.3730
      b_never_frozen   107.3730       107.3730  -0.3730
      all payments                                                 0.00          0.00

      Crossed thresholds in 2027
      not checked, since the rules have no 'order' line


      """
    expect run_command("rules indices --from 2025") == CommandResult { stdout }
  })
}
