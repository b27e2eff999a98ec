// These tests run the real main on a simulated machine.
import server/scenarios {
  CommandResult, check_all_or_nothing, check_concurrent, read_file, run_command, start_command,
  write_file,
}
import ./tests/command {
  Change, LaterYear, carer, expect_no_change_before, five_years_of, refusal, small_rules, widow,
  with_files, with_small_scheme,
}

test "a year's report" with scenarios {
  with_small_scheme(() => {
    stdout = """
      Schedule for 2025
      amount    2024    2025  change  why
      couple  150.00  154.40   +4.40  derived
      adult      100     102      +2  indexed

      Rounding drift in 2025
      amount        unrounded  never rounded    drift  cost this year  cost to date
      couple         154.3500       154.3500  +0.0500
      adult          102.9000       102.9000  -0.9000       -4,680.00     -4,680.00
      all payments                                          -4,680.00     -4,680.00

      Crossed thresholds in 2025
      none


      """
    expect run_command("rules indices --to 2025") == CommandResult { stdout }
  })
}

test "every year in the indices is run by default" with scenarios {
  with_small_scheme(() => {
    output = run_command("rules indices").stdout
    expect output.lines().filter(line => line.starts_with("Schedule")).join(", ")
      == "Schedule for 2025, Schedule for 2026, Schedule for 2027"
  })
}

test "a mistake is named, and nothing is printed" with scenarios {
  with_small_scheme(() => {
    expect run_command("rules indices --to 2028") == refusal(1, "the indices have no cpi for 2028")
    expect run_command("rules indices --to 2024")
      == refusal(1, "the figures are already for 2024, and --to has to be later")
    expect run_command("indices rules")
      == refusal(1, "indices: line 1: expected start, amount or order")
    expect run_command("rules rules")
      == refusal(1, "rules: line 1: the first column has to be named year")
    expect run_command("rules x") == refusal(2, "x: no such file or folder")

    write_file("rules", "{small_rules}amount gap\nderive 103 - rounded adult")
    expect run_command("rules indices") == refusal(1, "gap would be below zero in 2027")
  })
}

test "a reader that goes away ends the tool with 141" with scenarios {
  with_small_scheme(() => {
    process = start_command("rules indices")
    process.close_output()
    expect process.wait_for_exit(1m) == 141
  })
}

type Input = rules | indices | state

// Changes one byte of a valid input, or cuts the input short there.
test "a damaged input is run or refused, and never crashes" (
  input: Input,
  position: u16,
  new_byte: Ascii?,
) with scenarios {
  with_small_scheme(() => {
    _ = run_command("rules indices --to 2025 --save state")
    var contents = (read_file(input.name) else panic("each input exists")).into_bytes()
    at = Int(position) % contents.size
    if new_byte is some(byte) { contents[at] = byte } else { contents.truncate(at) }
    write_file(input.name, contents)

    outcome = run_command("rules indices --from state")
    expect outcome.exit_code == 0 or (outcome.exit_code == 1 and outcome.stdout == "")
  })
}

test "a full catch-up from a rounded figure ends where no freeze would have" with scenarios {
  with_small_scheme(() => {
    write_file(
      "rules",
      """
        start 2024
        amount never_frozen
          value 128
          grow from rounded by cpi
          round up 1
        amount limit
          value 128
          grow from rounded by cpi
          round up 1
          freeze 2025-2026
          catch up in 2027
        amount coarse
          value 100
          grow from rounded by cpi
          round down 5
          freeze 2025-2026
          catch up in 2027
        amount floored
          value 100
          grow from rounded by cpi
          round nearest 5
          freeze 2025-2026
          minimum rise 1%
          catch up in 2027
        amount hidden_base
          value 128
          grow from unrounded by cpi
          round up 1
          freeze 2025-2026
          catch up in 2027
        """,
    )
    write_file("indices", "year,cpi\n2025,4.1\n2026,1.9\n2027,4.8\n")
    expect run_command("rules indices").stdout.contains("""
      Schedule for 2027
      amount        2026  2027  change  why
      never_frozen   137   144      +7  indexed
      limit          128   144     +16  catch-up
      coarse         100   100       0  indexed
      floored        100   115     +15  catch-up
      hidden_base    128   143     +15  catch-up

      Rounding drift in 2027
      amount        unrounded  never rounded     drift  cost this year  cost to date
      never_frozen   143.5760       142.2971   +1.7029
      limit          144.0000       142.2971   +1.7029
      coarse         104.8000       111.1696  -11.1696
      floored        115.0000       111.1696   +3.8304
      hidden_base    142.2971       142.2971   +0.7029
      """)
  })
}

test "half a catch-up goes halfway to the unfrozen figure, and a later run gives the rest"
    with scenarios {
  with_small_scheme(() => {
    write_file(
      "rules",
      """
        start 2024
        amount never_frozen
          value 100
          grow from rounded by cpi
          round up 5
        amount limit
          value 100
          grow from rounded by cpi
          round up 5
          freeze 2025-2026
          catch up 50% in 2027
          catch up in 2028
        """,
    )
    write_file("indices", "year,cpi\n2025,2\n2026,2\n2027,2\n2028,2\n")
    expect run_command("rules indices --to 2027 --save 2027").stdout.contains("""
      Schedule for 2027
      amount        2026  2027  change  why
      never_frozen   110   115      +5  indexed
      limit          100   110     +10  catch-up

      Rounding drift in 2027
      amount        unrounded  never rounded    drift  cost this year  cost to date
      never_frozen   112.2000       106.1208  +8.8792
      limit          108.5000       104.0604  +5.9396
      """)
    expect run_command("rules indices --from 2027").stdout.starts_with("""
      Schedule for 2028
      amount        2027  2028  change  why
      never_frozen   115   120      +5  indexed
      limit          110   120     +10  catch-up

      Rounding drift in 2028
      amount        unrounded  never rounded     drift  cost this year  cost to date
      never_frozen   117.3000       108.2432  +11.7568
      limit          120.0000       108.2432  +11.7568
      """)
  })
}

test "a ceiling reaches what derives from it, and what it holds back isn't drift" with scenarios {
  with_small_scheme(() => {
    rules = """
      start 2024
      amount rent
        value 100
        grow from unrounded by cpi
        round nearest 1
        ceiling 105
        paid 52 times to 100
      amount rent_double
        derive unrounded rent * 2
      """
    write_file("rules", rules)
    write_file("indices", "year,cpi\n2025,3.4\n2026,4\n2027,-2\n2028,5\n")
    stdout = """
      Schedule for 2025
      amount         2024    2025  change  why
      rent            100     103      +3  indexed
      rent_double  200.00  206.80   +6.80  derived

      Rounding drift in 2025
      amount        unrounded  never rounded    drift  cost this year  cost to date
      rent           103.4000       103.4000  -0.4000       -2,080.00     -2,080.00
      rent_double    206.8000       206.8000   0.0000
      all payments                                          -2,080.00     -2,080.00

      Crossed thresholds in 2025
      not checked, since the rules have no 'order' line

      Schedule for 2026
      amount         2025    2026  change  why
      rent            103     105      +2  ceiling
      rent_double  206.80  210.00   +3.20  derived

      Rounding drift in 2026
      amount        unrounded  never rounded   drift  cost this year  cost to date
      rent           105.0000       105.0000  0.0000            0.00     -2,080.00
      rent_double    210.0000       210.0000  0.0000
      all payments                                              0.00     -2,080.00

      Crossed thresholds in 2026
      not checked, since the rules have no 'order' line

      Schedule for 2027
      amount         2026    2027  change  why
      rent            105     103      -2  indexed
      rent_double  210.00  205.80   -4.20  derived

      Rounding drift in 2027
      amount        unrounded  never rounded    drift  cost this year  cost to date
      rent           102.9000       102.9000  +0.1000         +520.00     -1,560.00
      rent_double    205.8000       205.8000   0.0000
      all payments                                            +520.00     -1,560.00

      Crossed thresholds in 2027
      not checked, since the rules have no 'order' line

      Schedule for 2028
      amount         2027    2028  change  why
      rent            103     105      +2  ceiling
      rent_double  205.80  210.00   +4.20  derived

      Rounding drift in 2028
      amount        unrounded  never rounded   drift  cost this year  cost to date
      rent           105.0000       105.0000  0.0000            0.00     -1,560.00
      rent_double    210.0000       210.0000  0.0000
      all payments                                              0.00     -1,560.00

      Crossed thresholds in 2028
      not checked, since the rules have no 'order' line


      """
    expect run_command("rules indices") == CommandResult { stdout }
  })
}

test "a ceiling for some years cuts a higher amount, and can cross two thresholds" with scenarios {
  with_small_scheme(() => {
    rules = """
      start 2024
      amount grant
        value 200
        grow from rounded by cpi
        ceiling 190 in 2026
      amount low
        value 180
        grow from rounded by cpi
      amount family
        derive rounded low * 2
        ceiling 385 in 2025-2026
      order low < grant
      """
    write_file("rules", rules)
    write_file("indices", "year,cpi\n2025,5\n2026,5\n2027,10\n")
    stdout = """
      Schedule for 2025
      amount    2024    2025  change  why
      grant   200.00  210.00  +10.00  indexed
      low     180.00  189.00   +9.00  indexed
      family  360.00  378.00  +18.00  derived

      Rounding drift in 2025
      amount        unrounded  never rounded   drift  cost this year  cost to date
      grant          210.0000       210.0000  0.0000
      low            189.0000       189.0000  0.0000
      family         378.0000       378.0000  0.0000
      all payments                                              0.00          0.00

      Crossed thresholds in 2025
      none

      Schedule for 2026
      amount    2025    2026  change  why
      grant   210.00  190.00  -20.00  ceiling
      low     189.00  198.45   +9.45  indexed
      family  378.00  385.00   +7.00  ceiling

      Rounding drift in 2026
      amount        unrounded  never rounded   drift  cost this year  cost to date
      grant          190.0000       190.0000  0.0000
      low            198.4500       198.4500  0.0000
      family         385.0000       385.0000  0.0000
      all payments                                              0.00          0.00

      Crossed thresholds in 2026
      low (198.45) has crossed above grant (190.00)

      Schedule for 2027
      amount    2026    2027  change  why
      grant   190.00  209.00  +19.00  indexed
      low     198.45  218.30  +19.85  indexed
      family  385.00  436.60  +51.60  derived

      Rounding drift in 2027
      amount        unrounded  never rounded    drift  cost this year  cost to date
      grant          209.0000       209.0000   0.0000
      low            218.2950       218.2950  +0.0050
      family         436.6000       436.5900  +0.0100
      all payments                                               0.00          0.00

      Crossed thresholds in 2027
      low (218.30) is still above grant (209.00)


      """
    expect run_command("rules indices") == CommandResult { stdout }
  })
}

test "a ceiling is judged before rounding, and the lowest counts" with scenarios {
  with_small_scheme(() => {
    rules = """
      start 2024
      amount exact
        value 100
        grow from unrounded by cpi
        ceiling 104
      amount near
        value 100
        grow from unrounded by cpi
        round up 5
        ceiling 105
      amount over
        value 101
        grow from rounded by cpi
        round down 1
        ceiling 105
      amount several
        value 100
        grow from rounded by cpi
        ceiling 107
        ceiling 106 in 2026-2030
        ceiling 108 in 2026
      """
    write_file("rules", rules)
    write_file("indices", "year,cpi\n2025,4\n2026,4\n")
    stdout = """
      Schedule for 2025
      amount     2024    2025  change  why
      exact    100.00  104.00   +4.00  indexed
      near        100     105      +5  indexed
      over        101     105      +4  ceiling
      several  100.00  104.00   +4.00  indexed

      Rounding drift in 2025
      amount        unrounded  never rounded    drift  cost this year  cost to date
      exact          104.0000       104.0000   0.0000
      near           104.0000       104.0000  +1.0000
      over           105.0000       105.0000   0.0000
      several        104.0000       104.0000   0.0000
      all payments                                               0.00          0.00

      Crossed thresholds in 2025
      not checked, since the rules have no 'order' line

      Schedule for 2026
      amount     2025    2026  change  why
      exact    104.00  104.00    0.00  ceiling
      near        105     105       0  ceiling
      over        105     105       0  ceiling
      several  104.00  106.00   +2.00  ceiling

      Rounding drift in 2026
      amount        unrounded  never rounded   drift  cost this year  cost to date
      exact          104.0000       104.0000  0.0000
      near           105.0000       105.0000  0.0000
      over           105.0000       105.0000  0.0000
      several        106.0000       106.0000  0.0000
      all payments                                              0.00          0.00

      Crossed thresholds in 2026
      not checked, since the rules have no 'order' line


      """
    expect run_command("rules indices") == CommandResult { stdout }
  })
}

test "a catch-up aims for an unfrozen figure that has the same ceiling" with scenarios {
  with_small_scheme(() => {
    rules = """
      start 2024
      amount full
        value 100
        grow from unrounded by cpi
        freeze 2025
        catch up in 2026
        ceiling 115
      amount half
        value 100
        grow from rounded by cpi
        freeze 2025
        catch up 50% in 2026
        ceiling 115
      """
    write_file("rules", rules)
    write_file("indices", "year,cpi\n2025,10\n2026,10\n")
    stdout = """
      Schedule for 2025
      amount    2024    2025  change  why
      full    100.00  100.00    0.00  frozen
      half    100.00  100.00    0.00  frozen

      Rounding drift in 2025
      amount        unrounded  never rounded   drift  cost this year  cost to date
      full           100.0000       100.0000  0.0000
      half           100.0000       100.0000  0.0000
      all payments                                              0.00          0.00

      Crossed thresholds in 2025
      not checked, since the rules have no 'order' line

      Schedule for 2026
      amount    2025    2026  change  why
      full    100.00  115.00  +15.00  catch-up
      half    100.00  112.50  +12.50  catch-up

      Rounding drift in 2026
      amount        unrounded  never rounded   drift  cost this year  cost to date
      full           115.0000       115.0000  0.0000
      half           112.5000       112.5000  0.0000
      all payments                                              0.00          0.00

      Crossed thresholds in 2026
      not checked, since the rules have no 'order' line


      """
    expect run_command("rules indices") == CommandResult { stdout }
  })
}

test "a ceiling may be written after saving" with scenarios {
  with_small_scheme(() => {
    rules = """
      start 2024
      amount care
        value 100
        grow from unrounded by cpi
        round nearest 1
        paid 52 times to 100
      """
    write_file("rules", rules)
    write_file("indices", "year,cpi\n2025,3.4\n2026,4\n2027,2.5\n")
    before = """
      Schedule for 2025
      amount  2024  2025  change  why
      care     100   103      +3  indexed

      Rounding drift in 2025
      amount        unrounded  never rounded    drift  cost this year  cost to date
      care           103.4000       103.4000  -0.4000       -2,080.00     -2,080.00
      all payments                                          -2,080.00     -2,080.00

      Crossed thresholds in 2025
      not checked, since the rules have no 'order' line


      """
    expect run_command("rules indices --to 2025 --save 2025.json")
      == CommandResult { stdout: before }

    write_file("rules", rules.replace("  paid", "  ceiling 106 in 2026\n  paid"))
    after = """
      Schedule for 2026
      amount  2025  2026  change  why
      care     103   106      +3  ceiling

      Rounding drift in 2026
      amount        unrounded  never rounded   drift  cost this year  cost to date
      care           106.0000       106.0000  0.0000            0.00     -2,080.00
      all payments                                              0.00     -2,080.00

      Crossed thresholds in 2026
      not checked, since the rules have no 'order' line

      Schedule for 2027
      amount  2026  2027  change  why
      care     106   109      +3  indexed

      Rounding drift in 2027
      amount        unrounded  never rounded    drift  cost this year  cost to date
      care           108.6500       108.6500  +0.3500       +1,820.00       -260.00
      all payments                                          +1,820.00       -260.00

      Crossed thresholds in 2027
      not checked, since the rules have no 'order' line


      """
    expect run_command("rules indices --from 2025.json") == CommandResult { stdout: after }
  })
}

test "a ceiling between steps or below a set figure is refused, whatever years are run"
    with scenarios {
  with_small_scheme(() => {
    childcare = "start 2024\namount childcare\nvalue 100\ngrow from rounded by cpi"
    write_file("indices", "year,cpi\n2025,2\n")
    write_file("rules", "{childcare}\nround nearest 5\nceiling 152")
    expect run_command("rules indices") == refusal(
      1,
      "rules: line 2: childcare's ceiling of 152 isn't a multiple of its rounding step",
    )

    write_file("rules", "{childcare}\nset 150.01 in 2028\nceiling 150 in 2026-2028")
    expect run_command("rules indices") == refusal(
      1,
      "rules: line 2: childcare can't be set to 150.01 in 2028, when its ceiling is 150",
    )
  })
}

test "a ceiling changes nothing before its first year, whether it's written early or late" (
  changes: [Change; 5],
  year: LaterYear,
  limit: u8,
) with scenarios {
  rules = "{small_rules}{widow}{carer}freeze 2025\ncatch up in 2028"
  with_files(rules, five_years_of(changes, "rpi"), () => {
    expect_no_change_before(year, rules.replace("paid", "ceiling {limit} in {year}-2029\npaid"))
  })
}

test "a catch-up lands on the never frozen amount after both change what they grow from"
    with scenarios {
  with_small_scheme(() => {
    rules = """
      start 2024
      amount a
        value 100
        grow from unrounded by cpi
        round nearest 1
        freeze 2025
        catch up in 2026
      amount a_never_frozen
        value 100
        grow from unrounded by cpi
        round nearest 1
      amount b
        value 100
        grow from rounded by earnings
        round nearest 1
        freeze 2025
        catch up in 2026
      amount b_never_frozen
        value 100
        grow from rounded by earnings
        round nearest 1
      """
    write_file("rules", rules)
    write_file("indices", "year,cpi,earnings\n2025,2.4,2.6\n2026,2.2,2.6\n2027,2,2\n")
    expect run_command("rules indices --to 2025 --save 2025").exit_code == 0

    swapped = rules
      .replace("from unrounded by cpi", "from rounded by cpi")
      .replace("from rounded by earnings", "from unrounded by earnings")
    write_file("rules", swapped)
    stdout = """
      Schedule for 2026
      amount          2025  2026  change  why
      a                100   104      +4  catch-up
      a_never_frozen   102   104      +2  indexed
      b                100   105      +5  catch-up
      b_never_frozen   103   105      +2  indexed

      Rounding drift in 2026
      amount          unrounded  never rounded    drift  cost this year  cost to date
      a                104.0000       104.6528  -0.6528
      a_never_frozen   104.2440       104.6528  -0.6528
      b                105.2676       105.2676  -0.2676
      b_never_frozen   105.2676       105.2676  -0.2676
      all payments                                                 0.00          0.00

      Crossed thresholds in 2026
      not checked, since the rules have no 'order' line

      Schedule for 2027
      amount          2026  2027  change  why
      a                104   106      +2  indexed
      a_never_frozen   104   106      +2  indexed
      b                105   107      +2  indexed
      b_never_frozen   105   107      +2  indexed

      Rounding drift in 2027
      amount          unrounded  never rounded    drift  cost this year  cost to date
      a                106.0800       106.7459  -0.7459
      a_never_frozen   106.0800       106.7459  -0.7459
      b                107.3730       107.3730  -0.3730
      b_never_frozen   107.3730       107.3730  -0.3730
      all payments                                                 0.00          0.00

      Crossed thresholds in 2027
      not checked, since the rules have no 'order' line


      """
    expect run_command("rules indices --from 2025") == CommandResult { stdout }
  })
}

test "under a ceiling, a promise lifts the hidden base no further than it has to" with scenarios {
  with_small_scheme(() => {
    write_file(
      "rules",
      """
        start 2024
        amount rent
          value 100
          grow from unrounded by falling
          round nearest 1
          protected
          ceiling 105 in 2026
        amount rent_rising
          value 100
          grow from unrounded by rising
          round nearest 1
          protected
          ceiling 105 in 2026
        amount rent_low
          value 100
          grow from unrounded by rising
          round nearest 1
          protected
          ceiling 100 in 2026
        amount rent_high
          value 100
          grow from unrounded by falling
          round nearest 1
          protected
          ceiling 106 in 2026
        amount care
          value 100
          grow from unrounded by slow
          round nearest 1
          minimum rise 3 in 2026
          ceiling 105 in 2026
        amount yearly
          derive unrounded rent * 52
        """,
    )
    write_file(
      "indices",
      "year,rising,falling,slow\n2025,5.3,5.3,2.3\n2026,3,-0.5,2\n2027,2.1,2.1,2.1\n",
    )
    stdout = """
      Schedule for 2025
      amount          2024     2025   change  why
      rent             100      105       +5  indexed
      rent_rising      100      105       +5  indexed
      rent_low         100      105       +5  indexed
      rent_high        100      105       +5  indexed
      care             100      102       +2  indexed
      yearly       5200.00  5475.60  +275.60  derived

      Rounding drift in 2025
      amount        unrounded  never rounded    drift  cost this year  cost to date
      rent           105.3000       105.3000  -0.3000
      rent_rising    105.3000       105.3000  -0.3000
      rent_low       105.3000       105.3000  -0.3000
      rent_high      105.3000       105.3000  -0.3000
      care           102.3000       102.3000  -0.3000
      yearly        5475.6000      5475.6000   0.0000
      all payments                                               0.00          0.00

      Crossed thresholds in 2025
      not checked, since the rules have no 'order' line

      Schedule for 2026
      amount          2025     2026  change  why
      rent             105      105       0  protected
      rent_rising      105      105       0  ceiling
      rent_low         105      105       0  protected
      rent_high        105      105       0  protected
      care             102      105      +3  minimum rise
      yearly       5475.60  5460.00  -15.60  derived

      Rounding drift in 2026
      amount        unrounded  never rounded     drift  cost this year  cost to date
      rent           105.0000       105.3000   -0.3000
      rent_rising    105.0000       105.3000   -0.3000
      rent_low       105.0000       105.3000   -0.3000
      rent_high      105.3000       105.3000   -0.3000
      care           105.0000       105.3000   -0.3000
      yearly        5460.0000      5475.6000  -15.6000
      all payments                                                0.00          0.00

      Crossed thresholds in 2026
      not checked, since the rules have no 'order' line

      Schedule for 2027
      amount          2026     2027   change  why
      rent             105      107       +2  indexed
      rent_rising      105      107       +2  indexed
      rent_low         105      107       +2  indexed
      rent_high        105      108       +3  indexed
      care             105      107       +2  indexed
      yearly       5460.00  5574.66  +114.66  derived

      Rounding drift in 2027
      amount        unrounded  never rounded     drift  cost this year  cost to date
      rent           107.2050       107.5113   -0.5113
      rent_rising    107.2050       107.5113   -0.5113
      rent_low       107.2050       107.5113   -0.5113
      rent_high      107.5113       107.5113   +0.4887
      care           107.2050       107.5113   -0.5113
      yearly        5574.6600      5590.5876  -15.9276
      all payments                                                0.00          0.00

      Crossed thresholds in 2027
      not checked, since the rules have no 'order' line


      """
    expect run_command("rules indices") == CommandResult { stdout }
  })
}
