// These tests run the real main on a simulated machine.
import server/scenarios {
  CommandResult, check_all_or_nothing, check_concurrent, read_file, run_command, start_command,
  write_file,
}
import ./tests/command { Change, refusal, rows_of, small_rules, with_small_scheme }

test "a year's report" with scenarios {
  with_small_scheme(() => {
    stdout = """
      Schedule for 2025
      amount    2024    2025  change  why
      couple  150.00  154.40   +4.40  derived
      adult      100     102      +2  indexed

      Rounding drift in 2025
      amount        unrounded  never rounded    drift  cost this year  cost to date
      couple         154.3500       154.3500  +0.0500
      adult          102.9000       102.9000  -0.9000       -4,680.00     -4,680.00
      all payments                                          -4,680.00     -4,680.00

      Crossed thresholds in 2025
      none


      """
    expect run_command("rules indices --to 2025") == CommandResult { stdout }
  })
}

test "every year in the indices is run by default" with scenarios {
  with_small_scheme(() => {
    output = run_command("rules indices").stdout
    expect output.lines().filter(line => line.starts_with("Schedule")).join(", ")
      == "Schedule for 2025, Schedule for 2026, Schedule for 2027"
  })
}

test "a mistake is named, and nothing is printed" with scenarios {
  with_small_scheme(() => {
    expect run_command("rules indices --to 2028") == refusal(1, "the indices have no cpi for 2028")
    expect run_command("rules indices --to 2024")
      == refusal(1, "the figures are already for 2024, and --to has to be later")
    expect run_command("indices rules")
      == refusal(1, "indices: line 1: expected start, amount or order")
    expect run_command("rules rules")
      == refusal(1, "rules: line 1: the first column has to be named year")
    expect run_command("rules x") == refusal(2, "x: no such file or folder")

    write_file("rules", "{small_rules}amount gap\nderive 103 - rounded adult")
    expect run_command("rules indices") == refusal(1, "gap would be below zero in 2027")
  })
}

test "a reader that goes away ends the tool with 141" with scenarios {
  with_small_scheme(() => {
    process = start_command("rules indices")
    process.close_output()
    expect process.wait_for_exit(1m) == 141
  })
}

type Input = rules | indices | state

// Changes one byte of a valid input, or cuts the input short there.
test "a damaged input is run or refused, and never crashes" (
  input: Input,
  position: u16,
  new_byte: Ascii?,
) with scenarios {
  with_small_scheme(() => {
    _ = run_command("rules indices --to 2025 --save state")
    var contents = (read_file(input.name) else panic("each input exists")).into_bytes()
    at = Int(position) % contents.size
    if new_byte is some(byte) { contents[at] = byte } else { contents.truncate(at) }
    write_file(input.name, contents)

    outcome = run_command("rules indices --from state")
    expect outcome.exit_code == 0 or (outcome.exit_code == 1 and outcome.stdout == "")
  })
}

test "a full catch-up from a rounded figure ends where no freeze would have" with scenarios {
  with_small_scheme(() => {
    write_file(
      "rules",
      """
        start 2024
        amount never_frozen
          value 128
          grow from rounded by cpi
          round up 1
        amount limit
          value 128
          grow from rounded by cpi
          round up 1
          freeze 2025-2026
          catch up in 2027
        amount coarse
          value 100
          grow from rounded by cpi
          round down 5
          freeze 2025-2026
          catch up in 2027
        amount floored
          value 100
          grow from rounded by cpi
          round nearest 5
          freeze 2025-2026
          minimum rise 1%
          catch up in 2027
        amount hidden_base
          value 128
          grow from unrounded by cpi
          round up 1
          freeze 2025-2026
          catch up in 2027
        """,
    )
    write_file("indices", "year,cpi\n2025,4.1\n2026,1.9\n2027,4.8\n")
    expect run_command("rules indices").stdout.contains("""
      Schedule for 2027
      amount        2026  2027  change  why
      never_frozen   137   144      +7  indexed
      limit          128   144     +16  catch-up
      coarse         100   100       0  indexed
      floored        100   115     +15  catch-up
      hidden_base    128   143     +15  catch-up

      Rounding drift in 2027
      amount        unrounded  never rounded     drift  cost this year  cost to date
      never_frozen   143.5760       142.2971   +1.7029
      limit          144.0000       142.2971   +1.7029
      coarse         104.8000       111.1696  -11.1696
      floored        115.0000       111.1696   +3.8304
      hidden_base    142.2971       142.2971   +0.7029
      """)
  })
}

test "half a catch-up goes halfway to the unfrozen figure, and a later run gives the rest"
    with scenarios {
  with_small_scheme(() => {
    write_file(
      "rules",
      """
        start 2024
        amount never_frozen
          value 100
          grow from rounded by cpi
          round up 5
        amount limit
          value 100
          grow from rounded by cpi
          round up 5
          freeze 2025-2026
          catch up 50% in 2027
          catch up in 2028
        """,
    )
    write_file("indices", "year,cpi\n2025,2\n2026,2\n2027,2\n2028,2\n")
    expect run_command("rules indices --to 2027 --save 2027").stdout.contains("""
      Schedule for 2027
      amount        2026  2027  change  why
      never_frozen   110   115      +5  indexed
      limit          100   110     +10  catch-up

      Rounding drift in 2027
      amount        unrounded  never rounded    drift  cost this year  cost to date
      never_frozen   112.2000       106.1208  +8.8792
      limit          108.5000       104.0604  +5.9396
      """)
    expect run_command("rules indices --from 2027").stdout.starts_with("""
      Schedule for 2028
      amount        2027  2028  change  why
      never_frozen   115   120      +5  indexed
      limit          110   120     +10  catch-up

      Rounding drift in 2028
      amount        unrounded  never rounded     drift  cost this year  cost to date
      never_frozen   117.3000       108.2432  +11.7568
      limit          120.0000       108.2432  +11.7568
      """)
  })
}

const widow = "amount widow\nvalue 40\ngrow from rounded by rpi\nround down 1\npaid 100 times\n"
const indices_with_rpi_for_2025 = "year,cpi,rpi\n2025,0,2\n2026,0,\n2027,0,\n2028,0,\n"

test "an ended amount is listed once more, needs no index and keeps its cost" with scenarios {
  with_small_scheme(() => {
    write_file("rules", "start 2024\n{widow}ends 2025")
    write_file("indices", indices_with_rpi_for_2025)
    tables = run_command("rules indices").stdout.split_text("\n\n").map(table => "{table}")
    costs = """
      amount         unrounded  never rounded  drift  cost this year  cost to date
      ended amounts                                                         -80.00
      all payments                                              0.00        -80.00
      """
    expect not tables[1].contains("ended")
    expect tables[3].lines()[2..] == ["widow     40     -       -  ended"]
    expect tables[4] == "Rounding drift in 2026\n{costs}"
    expect tables[6] == "Schedule for 2027\namount  2026  2027  change  why"
    expect tables[7] == "Rounding drift in 2027\n{costs}"
  })
}

test "an end may be written after saving, if it agrees with the saved year" with scenarios {
  with_small_scheme(() => {
    write_file("indices", indices_with_rpi_for_2025)
    write_file("open", "{small_rules}{widow}")
    write_file("ended", "{small_rules}{widow}ends 2025")
    write_file("too_early", "{small_rules}{widow}ends 2024")
    early = run_command("open indices --to 2025 --save 2025").stdout
    late = run_command("ended indices --from 2025 --to 2026 --save 2026").stdout
    expect run_command("ended indices --to 2026") == CommandResult { stdout: early + late }
    expect run_command("too_early indices --from 2025")
      == refusal(1, "2025: it has figures for widow, which isn't in force in 2025")
    expect run_command("open indices --from 2026")
      == refusal(1, "2026: it has no figures for widow")
  })
}

test "an ended amount has no cost once it's deleted, or if the saved file never had it"
    with scenarios {
  with_small_scheme(() => {
    write_file("indices", indices_with_rpi_for_2025)
    write_file("ended", "{small_rules}{widow}ends 2025")
    _ = run_command("ended indices --to 2026 --save with")
    _ = run_command("rules indices --to 2026 --save without")
    stdout = run_command("rules indices --from without").stdout
    expect run_command("rules indices --from with") == CommandResult { stdout }
    expect rows_of(run_command("ended indices --from without").stdout, "ended amounts")
      == ["0.00", "0.00"]
  })
}

const carer = "amount carer\nvalue 60 unrounded 60.02\ngrow from unrounded by rpi\npaid 100 times\n"

test "a new amount is in no table until it opens, with no rise and no index" with scenarios {
  with_small_scheme(() => {
    write_file("budget", "{small_rules}{carer}begins 2026\nminimum rise 5")
    early = run_command("rules indices --to 2025 --save 2025").stdout
    late = run_command("budget indices --from 2025 --to 2026").stdout
    expect run_command("budget indices --to 2026") == CommandResult { stdout: early + late }
    expect rows_of(late, "carer") == ["- 60.00 - new", "60.0200 60.0200 -0.0200 -2.00 -2.00"]
    expect run_command("budget indices") == refusal(1, "the indices have no rpi for 2027")
  })
}

test "a beginning has to agree with the saved year" with scenarios {
  with_small_scheme(() => {
    _ = run_command("rules indices --to 2026 --save 2026")
    write_file("budget", "{small_rules}{carer}begins {each(2025, 2026)}")
    expect run_command("budget indices --from 2026")
      == refusal(1, "2026: it has no figures for carer")

    write_file("budget", small_rules.replace("amount couple", "amount couple\nbegins 2027"))
    expect run_command("budget indices --from 2026")
      == refusal(1, "2026: it has figures for couple, which isn't in force in 2026")
  })
}

test "an ended amount's cost stays in the total if its name is used again" with scenarios {
  with_small_scheme(() => {
    write_file("indices", indices_with_rpi_for_2025)
    write_file("rules", "start 2024\n{widow}ends 2025")
    _ = run_command("rules indices --to 2026 --save 2026")
    write_file("rules", "start 2024\n{carer.replace("carer", "widow")}begins 2028")
    output = run_command("rules indices --from 2026").stdout
    expect rows_of(output, "all payments") == ["0.00 -80.00", "-2.00 -82.00"]
    expect rows_of(output, "ended amounts") == ["-80.00"]
  })
}

test "a set figure that's too low stops just the runs that reach its year, or start from it"
    with scenarios {
  with_small_scheme(() => {
    _ = run_command("rules indices --to 2026 --save 2026")
    write_file("budget", small_rules.replace("protected", "protected\nset 101.99 in 2026"))
    expect run_command("budget indices --to 2025 --save 2025").exit_code == 0
    refused = refusal(1, "adult is set too low in 2026: its protection or minimum rise needs 102")
    expect run_command("budget indices") == refused
    expect run_command("budget indices --from 2025") == refused
    expect run_command("budget indices --from 2026") == refusal(
      1,
      "2026: it was saved without adult's 'set' line for 2026, so run again from before 2026",
    )
  })
}

test "a set figure needs no index, and reaches what derives from it that year" with scenarios {
  with_small_scheme(() => {
    write_file("budget", small_rules.replace("protected", "protected\nset 120.5 in 2026"))
    write_file("indices", "year,cpi\n2025,2.9\n2027,10")
    output = run_command("budget indices --to 2026 --save 2026").stdout
    expect rows_of(output, "adult")[2..]
      == ["102 120.50 +18.50 set", "120.5000 120.5000 0.0000 0.00 -4,680.00"]
    expect rows_of(output, "couple")[2..]
      == ["154.40 180.80 +26.40 derived", "180.7500 180.7500 +0.0500"]
    expect rows_of(run_command("budget indices --from 2026").stdout, "adult")
      == ["120.50 132 +11.50 indexed", "132.5500 132.5500 -0.5500 -2,860.00 -7,540.00"]
  })
}

test "a budget written after saving begins, ends and sets amounts" with scenarios {
  with_small_scheme(() => {
    rules = """
      start 2024
      amount adult
        value 90.5
        grow from unrounded by cpi
        round nearest 0.05
        protected
        paid 52 times to 1000
      amount widow
        value 40
        grow from rounded by cpi
        round down 1
        paid 52 times to 100
      """
    write_file("rules", rules)
    write_file("indices", "year,cpi\n2025,1.7\n2026,3.8\n2027,2\n")
    before = """
      Schedule for 2025
      amount   2024   2025  change  why
      adult   90.50  92.05   +1.55  indexed
      widow      40     40       0  indexed

      Rounding drift in 2025
      amount        unrounded  never rounded    drift  cost this year  cost to date
      adult           92.0385        92.0385  +0.0115         +598.00       +598.00
      widow           40.6800        40.6800  -0.6800       -3,536.00     -3,536.00
      all payments                                          -2,938.00     -2,938.00

      Crossed thresholds in 2025
      not checked, since the rules have no 'order' line


      """
    expect run_command("rules indices --to 2025 --save 2025.json")
      == CommandResult { stdout: before }

    budget = """
      start 2024
      amount adult
        value 90.5
        grow from unrounded by cpi
        round nearest 0.05
        protected
        set 100 in 2026
        paid 52 times to 1000
      amount widow
        ends 2025
        value 40
        grow from rounded by cpi
        round down 1
        paid 52 times to 100
      amount carer
        begins 2026
        value 60 unrounded 60.02
        grow from unrounded by cpi
        round nearest 0.05
        paid 52 times to 10
      amount child
        begins 2026
        ends 2026
        derive rounded adult * 1 / 3
        round up 1
        paid 1 times to 300
      """
    write_file("rules", budget)
    after = """
      Schedule for 2026
      amount   2025    2026  change  why
      adult   92.05  100.00   +7.95  set
      widow      40       -       -  ended
      carer       -   60.00       -  new
      child       -      34       -  new

      Rounding drift in 2026
      amount         unrounded  never rounded    drift  cost this year  cost to date
      adult           100.0000       100.0000   0.0000            0.00       +598.00
      carer            60.0200        60.0200  -0.0200          -10.40        -10.40
      child            33.3333        33.3333  +0.6667         +200.00       +200.00
      ended amounts                                                        -3,536.00
      all payments                                             +189.60     -2,748.40

      Crossed thresholds in 2026
      not checked, since the rules have no 'order' line

      Schedule for 2027
      amount    2026    2027  change  why
      adult   100.00  102.00   +2.00  indexed
      carer    60.00   61.20   +1.20  indexed
      child       34       -       -  ended

      Rounding drift in 2027
      amount         unrounded  never rounded    drift  cost this year  cost to date
      adult           102.0000       102.0000   0.0000            0.00       +598.00
      carer            61.2204        61.2204  -0.0204          -10.61        -21.01
      ended amounts                                                        -3,336.00
      all payments                                              -10.61     -2,759.01

      Crossed thresholds in 2027
      not checked, since the rules have no 'order' line


      """
    expect run_command("rules indices --from 2025.json") == CommandResult { stdout: after }

    write_file("rules", rules.replace("amount adult", "amount adult\n  begins 2026"))
    expect run_command("rules indices --from 2025.json")
      == refusal(1, "2025.json: it has figures for adult, which isn't in force in 2025")
  })
}

test "a set figure ends a shortfall, and a derived amount returns to its formula" with scenarios {
  with_small_scheme(() => {
    rules = """
      start 2024
      amount limit
        value 100
        grow from rounded by cpi
        round nearest 5
        freeze 2025-2025
        catch up 100% in 2027
        set 103 in 2026
      amount double
        derive unrounded limit * 2
        round nearest 1
        set 250 in 2025
      """
    write_file("rules", rules)
    write_file("indices", "year,cpi\n2025,10\n2026,\n2027,10\n")
    stdout = """
      Schedule for 2025
      amount  2024  2025  change  why
      limit    100   100       0  frozen
      double   200   250     +50  set

      Rounding drift in 2025
      amount        unrounded  never rounded   drift  cost this year  cost to date
      limit          100.0000       100.0000  0.0000
      double         250.0000       250.0000  0.0000
      all payments                                              0.00          0.00

      Crossed thresholds in 2025
      not checked, since the rules have no 'order' line

      Schedule for 2026
      amount  2025  2026  change  why
      limit    100   103      +3  set
      double   250   206     -44  derived

      Rounding drift in 2026
      amount        unrounded  never rounded   drift  cost this year  cost to date
      limit          103.0000       103.0000  0.0000
      double         206.0000       206.0000  0.0000
      all payments                                              0.00          0.00

      Crossed thresholds in 2026
      not checked, since the rules have no 'order' line

      Schedule for 2027
      amount  2026  2027  change  why
      limit    103   115     +12  indexed
      double   206   227     +21  derived

      Rounding drift in 2027
      amount        unrounded  never rounded    drift  cost this year  cost to date
      limit          113.3000       113.3000  +1.7000
      double         226.6000       226.6000  +0.4000
      all payments                                               0.00          0.00

      Crossed thresholds in 2027
      not checked, since the rules have no 'order' line


      """
    expect run_command("rules indices") == CommandResult { stdout }
  })
}

test "an order passes through an ended threshold to a new one" with scenarios {
  with_small_scheme(() => {
    rules = """
      start 2024
      amount low
        value 100
        grow from rounded by cpi
        round nearest 1
      amount middle
        ends 2024
        value 105
        grow from rounded by rpi
        round nearest 1
      amount high
        begins 2026
        value 120
        grow from rounded by cpi
        round nearest 1
      order low < middle
      order middle < high
      """
    write_file("rules", rules)
    write_file("indices", "year,cpi,rpi\n2025,10,\n2026,10,\n2027,10,\n")
    stdout = """
      Schedule for 2025
      amount  2024  2025  change  why
      low      100   110     +10  indexed
      middle   105     -       -  ended

      Rounding drift in 2025
      amount         unrounded  never rounded   drift  cost this year  cost to date
      low             110.0000       110.0000  0.0000
      ended amounts                                                            0.00
      all payments                                               0.00          0.00

      Crossed thresholds in 2025
      none

      Schedule for 2026
      amount  2025  2026  change  why
      low      110   121     +11  indexed
      high       -   120       -  new

      Rounding drift in 2026
      amount         unrounded  never rounded   drift  cost this year  cost to date
      low             121.0000       121.0000  0.0000
      high            120.0000       120.0000  0.0000
      ended amounts                                                            0.00
      all payments                                               0.00          0.00

      Crossed thresholds in 2026
      low (121) has crossed above high (120)

      Schedule for 2027
      amount  2026  2027  change  why
      low      121   133     +12  indexed
      high     120   132     +12  indexed

      Rounding drift in 2027
      amount         unrounded  never rounded    drift  cost this year  cost to date
      low             133.1000       133.1000  -0.1000
      high            132.0000       132.0000   0.0000
      ended amounts                                                             0.00
      all payments                                                0.00          0.00

      Crossed thresholds in 2027
      low (133) is still above high (132)


      """
    expect run_command("rules indices") == CommandResult { stdout }
  })
}

test "a protected amount may be set below its base, but not below what it published"
    with scenarios {
  with_small_scheme(() => {
    rules = """
      start 2024
      amount pension
        value 100
        grow from unrounded by cpi
        round down 5
        protected
        set 105 in 2026
        paid 1 times to 1
      """
    write_file("rules", rules)
    write_file("indices", "year,cpi\n2025,9\n2026,9\n")
    stdout = """
      Schedule for 2025
      amount   2024  2025  change  why
      pension   100   105      +5  indexed

      Rounding drift in 2025
      amount        unrounded  never rounded    drift  cost this year  cost to date
      pension        109.0000       109.0000  -4.0000           -4.00         -4.00
      all payments                                              -4.00         -4.00

      Crossed thresholds in 2025
      not checked, since the rules have no 'order' line

      Schedule for 2026
      amount   2025  2026  change  why
      pension   105   105       0  set

      Rounding drift in 2026
      amount        unrounded  never rounded   drift  cost this year  cost to date
      pension        105.0000       105.0000  0.0000            0.00         -4.00
      all payments                                              0.00         -4.00

      Crossed thresholds in 2026
      not checked, since the rules have no 'order' line


      """
    expect run_command("rules indices") == CommandResult { stdout }

    write_file("rules", rules.replace("105", "104.99"))
    expect run_command("rules indices")
      == refusal(1, "pension is set too low in 2026: its protection or minimum rise needs 105")
  })
}

test "an amount that outlasts its source is refused, whatever years are run" with scenarios {
  with_small_scheme(() => {
    rules = """
      start 2024
      amount weekly
        ends 2030
        value 100
        grow from rounded by cpi
      amount monthly
        derive rounded weekly * 13 / 3
      """
    write_file("rules", rules)
    write_file("indices", "year,cpi\n2025,9\n2026,9\n")
    expect run_command("rules indices")
      == refusal(1, "rules: line 6: monthly is in force in a year when its source, weekly, isn't")
  })
}

type BudgetYear = Int where 2026 <= it <= 2029

test "a budget changes nothing before its year, whether it's written early or late" (
  changes: [Change; 5],
  year: BudgetYear,
) with scenarios {
  with_small_scheme(() => {
    rows = List.filled_by(5, at => "{2025 + at},{changes[at]},{changes[4 - at]}")
    write_file("indices", "year,cpi,rpi\n{rows.join("\n")}")
    write_file("rules", "{small_rules}{widow}")
    with_set = small_rules.replace("protected", "protected\nset 300.5 in {year}")
    write_file(
      "budget",
      "{carer}begins {year}\n{with_set}{widow}ends {year - 1}\norder adult < carer",
    )

    early = run_command("rules indices --to {year - 1} --save without")
    expect run_command("budget indices --to {year - 1} --save with") == early
    expect read_file("with") == read_file("without")

    stdout = early.stdout + run_command("budget indices --from without").stdout
    expect run_command("budget indices") == CommandResult { stdout }
  })
}

test "a ceiling reaches what derives from it, and what it holds back isn't drift" with scenarios {
  with_small_scheme(() => {
    rules = """
      start 2024
      amount rent
        value 100
        grow from unrounded by cpi
        round nearest 1
        ceiling 105
        paid 52 times to 100
      amount rent_double
        derive unrounded rent * 2
      """
    write_file("rules", rules)
    write_file("indices", "year,cpi\n2025,3.4\n2026,4\n2027,-2\n2028,5\n")
    stdout = """
      Schedule for 2025
      amount         2024    2025  change  why
      rent            100     103      +3  indexed
      rent_double  200.00  206.80   +6.80  derived

      Rounding drift in 2025
      amount        unrounded  never rounded    drift  cost this year  cost to date
      rent           103.4000       103.4000  -0.4000       -2,080.00     -2,080.00
      rent_double    206.8000       206.8000   0.0000
      all payments                                          -2,080.00     -2,080.00

      Crossed thresholds in 2025
      not checked, since the rules have no 'order' line

      Schedule for 2026
      amount         2025    2026  change  why
      rent            103     105      +2  ceiling
      rent_double  206.80  210.00   +3.20  derived

      Rounding drift in 2026
      amount        unrounded  never rounded   drift  cost this year  cost to date
      rent           105.0000       105.0000  0.0000            0.00     -2,080.00
      rent_double    210.0000       210.0000  0.0000
      all payments                                              0.00     -2,080.00

      Crossed thresholds in 2026
      not checked, since the rules have no 'order' line

      Schedule for 2027
      amount         2026    2027  change  why
      rent            105     103      -2  indexed
      rent_double  210.00  205.80   -4.20  derived

      Rounding drift in 2027
      amount        unrounded  never rounded    drift  cost this year  cost to date
      rent           102.9000       102.9000  +0.1000         +520.00     -1,560.00
      rent_double    205.8000       205.8000   0.0000
      all payments                                            +520.00     -1,560.00

      Crossed thresholds in 2027
      not checked, since the rules have no 'order' line

      Schedule for 2028
      amount         2027    2028  change  why
      rent            103     105      +2  ceiling
      rent_double  205.80  210.00   +4.20  derived

      Rounding drift in 2028
      amount        unrounded  never rounded   drift  cost this year  cost to date
      rent           105.0000       105.0000  0.0000            0.00     -1,560.00
      rent_double    210.0000       210.0000  0.0000
      all payments                                              0.00     -1,560.00

      Crossed thresholds in 2028
      not checked, since the rules have no 'order' line


      """
    expect run_command("rules indices") == CommandResult { stdout }
  })
}

test "a ceiling for some years cuts a higher amount, and can cross two thresholds" with scenarios {
  with_small_scheme(() => {
    rules = """
      start 2024
      amount grant
        value 200
        grow from rounded by cpi
        ceiling 190 in 2026
      amount low
        value 180
        grow from rounded by cpi
      amount family
        derive rounded low * 2
        ceiling 385 in 2025-2026
      order low < grant
      """
    write_file("rules", rules)
    write_file("indices", "year,cpi\n2025,5\n2026,5\n2027,10\n")
    stdout = """
      Schedule for 2025
      amount    2024    2025  change  why
      grant   200.00  210.00  +10.00  indexed
      low     180.00  189.00   +9.00  indexed
      family  360.00  378.00  +18.00  derived

      Rounding drift in 2025
      amount        unrounded  never rounded   drift  cost this year  cost to date
      grant          210.0000       210.0000  0.0000
      low            189.0000       189.0000  0.0000
      family         378.0000       378.0000  0.0000
      all payments                                              0.00          0.00

      Crossed thresholds in 2025
      none

      Schedule for 2026
      amount    2025    2026  change  why
      grant   210.00  190.00  -20.00  ceiling
      low     189.00  198.45   +9.45  indexed
      family  378.00  385.00   +7.00  ceiling

      Rounding drift in 2026
      amount        unrounded  never rounded   drift  cost this year  cost to date
      grant          190.0000       190.0000  0.0000
      low            198.4500       198.4500  0.0000
      family         385.0000       385.0000  0.0000
      all payments                                              0.00          0.00

      Crossed thresholds in 2026
      low (198.45) has crossed above grant (190.00)

      Schedule for 2027
      amount    2026    2027  change  why
      grant   190.00  209.00  +19.00  indexed
      low     198.45  218.30  +19.85  indexed
      family  385.00  436.60  +51.60  derived

      Rounding drift in 2027
      amount        unrounded  never rounded    drift  cost this year  cost to date
      grant          209.0000       209.0000   0.0000
      low            218.2950       218.2950  +0.0050
      family         436.6000       436.5900  +0.0100
      all payments                                               0.00          0.00

      Crossed thresholds in 2027
      low (218.30) is still above grant (209.00)


      """
    expect run_command("rules indices") == CommandResult { stdout }
  })
}

test "a ceiling is judged before rounding, and the lowest counts" with scenarios {
  with_small_scheme(() => {
    rules = """
      start 2024
      amount exact
        value 100
        grow from unrounded by cpi
        ceiling 104
      amount near
        value 100
        grow from unrounded by cpi
        round up 5
        ceiling 105
      amount over
        value 101
        grow from rounded by cpi
        round down 1
        ceiling 105
      amount several
        value 100
        grow from rounded by cpi
        ceiling 107
        ceiling 106 in 2026-2030
        ceiling 108 in 2026
      """
    write_file("rules", rules)
    write_file("indices", "year,cpi\n2025,4\n2026,4\n")
    stdout = """
      Schedule for 2025
      amount     2024    2025  change  why
      exact    100.00  104.00   +4.00  indexed
      near        100     105      +5  indexed
      over        101     105      +4  ceiling
      several  100.00  104.00   +4.00  indexed

      Rounding drift in 2025
      amount        unrounded  never rounded    drift  cost this year  cost to date
      exact          104.0000       104.0000   0.0000
      near           104.0000       104.0000  +1.0000
      over           105.0000       105.0000   0.0000
      several        104.0000       104.0000   0.0000
      all payments                                               0.00          0.00

      Crossed thresholds in 2025
      not checked, since the rules have no 'order' line

      Schedule for 2026
      amount     2025    2026  change  why
      exact    104.00  104.00    0.00  ceiling
      near        105     105       0  ceiling
      over        105     105       0  ceiling
      several  104.00  106.00   +2.00  ceiling

      Rounding drift in 2026
      amount        unrounded  never rounded   drift  cost this year  cost to date
      exact          104.0000       104.0000  0.0000
      near           105.0000       105.0000  0.0000
      over           105.0000       105.0000  0.0000
      several        106.0000       106.0000  0.0000
      all payments                                              0.00          0.00

      Crossed thresholds in 2026
      not checked, since the rules have no 'order' line


      """
    expect run_command("rules indices") == CommandResult { stdout }
  })
}

test "a catch-up aims for an unfrozen figure that has the same ceiling" with scenarios {
  with_small_scheme(() => {
    rules = """
      start 2024
      amount full
        value 100
        grow from unrounded by cpi
        freeze 2025
        catch up in 2026
        ceiling 115
      amount half
        value 100
        grow from rounded by cpi
        freeze 2025
        catch up 50% in 2026
        ceiling 115
      """
    write_file("rules", rules)
    write_file("indices", "year,cpi\n2025,10\n2026,10\n")
    stdout = """
      Schedule for 2025
      amount    2024    2025  change  why
      full    100.00  100.00    0.00  frozen
      half    100.00  100.00    0.00  frozen

      Rounding drift in 2025
      amount        unrounded  never rounded   drift  cost this year  cost to date
      full           100.0000       100.0000  0.0000
      half           100.0000       100.0000  0.0000
      all payments                                              0.00          0.00

      Crossed thresholds in 2025
      not checked, since the rules have no 'order' line

      Schedule for 2026
      amount    2025    2026  change  why
      full    100.00  115.00  +15.00  catch-up
      half    100.00  112.50  +12.50  catch-up

      Rounding drift in 2026
      amount        unrounded  never rounded   drift  cost this year  cost to date
      full           115.0000       115.0000  0.0000
      half           112.5000       112.5000  0.0000
      all payments                                              0.00          0.00

      Crossed thresholds in 2026
      not checked, since the rules have no 'order' line


      """
    expect run_command("rules indices") == CommandResult { stdout }
  })
}

test "a ceiling may be written after saving" with scenarios {
  with_small_scheme(() => {
    rules = """
      start 2024
      amount care
        value 100
        grow from unrounded by cpi
        round nearest 1
        paid 52 times to 100
      """
    write_file("rules", rules)
    write_file("indices", "year,cpi\n2025,3.4\n2026,4\n2027,2.5\n")
    before = """
      Schedule for 2025
      amount  2024  2025  change  why
      care     100   103      +3  indexed

      Rounding drift in 2025
      amount        unrounded  never rounded    drift  cost this year  cost to date
      care           103.4000       103.4000  -0.4000       -2,080.00     -2,080.00
      all payments                                          -2,080.00     -2,080.00

      Crossed thresholds in 2025
      not checked, since the rules have no 'order' line


      """
    expect run_command("rules indices --to 2025 --save 2025.json")
      == CommandResult { stdout: before }

    write_file("rules", rules.replace("  paid", "  ceiling 106 in 2026\n  paid"))
    after = """
      Schedule for 2026
      amount  2025  2026  change  why
      care     103   106      +3  ceiling

      Rounding drift in 2026
      amount        unrounded  never rounded   drift  cost this year  cost to date
      care           106.0000       106.0000  0.0000            0.00     -2,080.00
      all payments                                              0.00     -2,080.00

      Crossed thresholds in 2026
      not checked, since the rules have no 'order' line

      Schedule for 2027
      amount  2026  2027  change  why
      care     106   109      +3  indexed

      Rounding drift in 2027
      amount        unrounded  never rounded    drift  cost this year  cost to date
      care           108.6500       108.6500  +0.3500       +1,820.00       -260.00
      all payments                                          +1,820.00       -260.00

      Crossed thresholds in 2027
      not checked, since the rules have no 'order' line


      """
    expect run_command("rules indices --from 2025.json") == CommandResult { stdout: after }
  })
}

test "a ceiling between steps or below a set figure is refused, whatever years are run"
    with scenarios {
  with_small_scheme(() => {
    childcare = "start 2024\namount childcare\nvalue 100\ngrow from rounded by cpi"
    write_file("indices", "year,cpi\n2025,2\n")
    write_file("rules", "{childcare}\nround nearest 5\nceiling 152")
    expect run_command("rules indices") == refusal(
      1,
      "rules: line 2: childcare's ceiling of 152 isn't a multiple of its rounding step",
    )

    write_file("rules", "{childcare}\nset 150.01 in 2028\nceiling 150 in 2026-2028")
    expect run_command("rules indices") == refusal(
      1,
      "rules: line 2: childcare can't be set to 150.01 in 2028, when its ceiling is 150",
    )
  })
}

test "a ceiling changes nothing before its first year, whether it's written early or late" (
  changes: [Change; 5],
  year: BudgetYear,
  limit: u8,
) with scenarios {
  with_small_scheme(() => {
    rows = List.filled_by(5, at => "{2025 + at},{changes[at]},{changes[4 - at]}")
    write_file("indices", "year,cpi,rpi\n{rows.join("\n")}")
    rules = "{small_rules}{widow}{carer}freeze 2025\ncatch up in 2028"
    write_file("rules", rules)
    write_file("capped", rules.replace("paid", "ceiling {limit} in {year}-2029\npaid"))

    early = run_command("rules indices --to {year - 1} --save without")
    expect run_command("capped indices --to {year - 1} --save with") == early
    expect read_file("with") == read_file("without")

    stdout = early.stdout + run_command("capped indices --from without").stdout
    expect run_command("capped indices") == CommandResult { stdout }
  })
}

test "a catch-up lands on the never frozen amount after both change what they grow from"
    with scenarios {
  with_small_scheme(() => {
    rules = """
      start 2024
      amount a
        value 100
        grow from unrounded by cpi
        round nearest 1
        freeze 2025
        catch up in 2026
      amount a_never_frozen
        value 100
        grow from unrounded by cpi
        round nearest 1
      amount b
        value 100
        grow from rounded by earnings
        round nearest 1
        freeze 2025
        catch up in 2026
      amount b_never_frozen
        value 100
        grow from rounded by earnings
        round nearest 1
      """
    write_file("rules", rules)
    write_file("indices", "year,cpi,earnings\n2025,2.4,2.6\n2026,2.2,2.6\n2027,2,2\n")
    expect run_command("rules indices --to 2025 --save 2025").exit_code == 0

    swapped = rules
      .replace("from unrounded by cpi", "from rounded by cpi")
      .replace("from rounded by earnings", "from unrounded by earnings")
    write_file("rules", swapped)
    stdout = """
      Schedule for 2026
      amount          2025  2026  change  why
      a                100   104      +4  catch-up
      a_never_frozen   102   104      +2  indexed
      b                100   105      +5  catch-up
      b_never_frozen   103   105      +2  indexed

      Rounding drift in 2026
      amount          unrounded  never rounded    drift  cost this year  cost to date
      a                104.0000       104.6528  -0.6528
      a_never_frozen   104.2440       104.6528  -0.6528
      b                105.2676       105.2676  -0.2676
      b_never_frozen   105.2676       105.2676  -0.2676
      all payments                                                 0.00          0.00

      Crossed thresholds in 2026
      not checked, since the rules have no 'order' line

      Schedule for 2027
      amount          2026  2027  change  why
      a                104   106      +2  indexed
      a_never_frozen   104   106      +2  indexed
      b                105   107      +2  indexed
      b_never_frozen   105   107      +2  indexed

      Rounding drift in 2027
      amount          unrounded  never rounded    drift  cost this year  cost to date
      a                106.0800       106.7459  -0.7459
      a_never_frozen   106.0800       106.7459  -0.7459
      b                107.3730       107.3730  -0.3730
      b_never_frozen   107.3730       107.3730  -0.3730
      all payments                                                 0.00          0.00

      Crossed thresholds in 2027
      not checked, since the rules have no 'order' line


      """
    expect run_command("rules indices --from 2025") == CommandResult { stdout }
  })
}

test "under a ceiling, a promise lifts the hidden base no further than it has to" with scenarios {
  with_small_scheme(() => {
    write_file(
      "rules",
      """
        start 2024
        amount rent
          value 100
          grow from unrounded by falling
          round nearest 1
          protected
          ceiling 105 in 2026
        amount rent_rising
          value 100
          grow from unrounded by rising
          round nearest 1
          protected
          ceiling 105 in 2026
        amount rent_low
          value 100
          grow from unrounded by rising
          round nearest 1
          protected
          ceiling 100 in 2026
        amount rent_high
          value 100
          grow from unrounded by falling
          round nearest 1
          protected
          ceiling 106 in 2026
        amount care
          value 100
          grow from unrounded by slow
          round nearest 1
          minimum rise 3 in 2026
          ceiling 105 in 2026
        amount yearly
          derive unrounded rent * 52
        """,
    )
    write_file(
      "indices",
      "year,rising,falling,slow\n2025,5.3,5.3,2.3\n2026,3,-0.5,2\n2027,2.1,2.1,2.1\n",
    )
    stdout = """
      Schedule for 2025
      amount          2024     2025   change  why
      rent             100      105       +5  indexed
      rent_rising      100      105       +5  indexed
      rent_low         100      105       +5  indexed
      rent_high        100      105       +5  indexed
      care             100      102       +2  indexed
      yearly       5200.00  5475.60  +275.60  derived

      Rounding drift in 2025
      amount        unrounded  never rounded    drift  cost this year  cost to date
      rent           105.3000       105.3000  -0.3000
      rent_rising    105.3000       105.3000  -0.3000
      rent_low       105.3000       105.3000  -0.3000
      rent_high      105.3000       105.3000  -0.3000
      care           102.3000       102.3000  -0.3000
      yearly        5475.6000      5475.6000   0.0000
      all payments                                               0.00          0.00

      Crossed thresholds in 2025
      not checked, since the rules have no 'order' line

      Schedule for 2026
      amount          2025     2026  change  why
      rent             105      105       0  protected
      rent_rising      105      105       0  ceiling
      rent_low         105      105       0  protected
      rent_high        105      105       0  protected
      care             102      105      +3  minimum rise
      yearly       5475.60  5460.00  -15.60  derived

      Rounding drift in 2026
      amount        unrounded  never rounded     drift  cost this year  cost to date
      rent           105.0000       105.3000   -0.3000
      rent_rising    105.0000       105.3000   -0.3000
      rent_low       105.0000       105.3000   -0.3000
      rent_high      105.3000       105.3000   -0.3000
      care           105.0000       105.3000   -0.3000
      yearly        5460.0000      5475.6000  -15.6000
      all payments                                                0.00          0.00

      Crossed thresholds in 2026
      not checked, since the rules have no 'order' line

      Schedule for 2027
      amount          2026     2027   change  why
      rent             105      107       +2  indexed
      rent_rising      105      107       +2  indexed
      rent_low         105      107       +2  indexed
      rent_high        105      108       +3  indexed
      care             105      107       +2  indexed
      yearly       5460.00  5574.66  +114.66  derived

      Rounding drift in 2027
      amount        unrounded  never rounded     drift  cost this year  cost to date
      rent           107.2050       107.5113   -0.5113
      rent_rising    107.2050       107.5113   -0.5113
      rent_low       107.2050       107.5113   -0.5113
      rent_high      107.5113       107.5113   +0.4887
      care           107.2050       107.5113   -0.5113
      yearly        5574.6600      5590.5876  -15.9276
      all payments                                                0.00          0.00

      Crossed thresholds in 2027
      not checked, since the rules have no 'order' line


      """
    expect run_command("rules indices") == CommandResult { stdout }
  })
}
