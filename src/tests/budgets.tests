// What a year's budget can do: end an amount, begin one or set a figure.
import server/scenarios { CommandResult, run_command, write_file }
import ../uprating { SetTooLow }
import ./command {
  Change, LaterYear, carer, column, crossings_in, expect_no_change_before, five_years_of, golden,
  output_of, refusal, rows_of, scheduled, small_rules, widow, with_files, with_small_scheme,
}
import ./helpers { decade }

const indices_with_rpi_for_2025 = "year,cpi,rpi\n2025,0,2\n2026,0,\n2027,0,\n2028,0,\n"

// Ending an amount

test "an ended amount is listed once more, needs no index and keeps its cost" with scenarios {
  with_small_scheme(() => {
    write_file("rules", "start 2024\n{widow}ends 2025")
    write_file("indices", indices_with_rpi_for_2025)
    tables = run_command("rules indices").stdout.split_text("\n\n").map(table => "{table}")
    costs = """
      amount         unrounded  never rounded  drift  cost this year  cost to date
      ended amounts                                                         -80.00
      all payments                                              0.00        -80.00
      """
    expect not tables[1].contains("ended")
    expect tables[3].lines()[2..] == ["widow     40     -       -  ended"]
    expect tables[4] == "Rounding drift in 2026\n{costs}"
    expect tables[6] == "Schedule for 2027\namount  2026  2027  change  why"
    expect tables[7] == "Rounding drift in 2027\n{costs}"
  })
}

test "an end may be written after saving, if it agrees with the saved year" with scenarios {
  with_small_scheme(() => {
    write_file("indices", indices_with_rpi_for_2025)
    write_file("open", "{small_rules}{widow}")
    write_file("ended", "{small_rules}{widow}ends 2025")
    write_file("too_early", "{small_rules}{widow}ends 2024")
    early = run_command("open indices --to 2025 --save 2025").stdout
    late = run_command("ended indices --from 2025 --to 2026 --save 2026").stdout
    expect run_command("ended indices --to 2026") == CommandResult { stdout: early + late }
    expect run_command("too_early indices --from 2025")
      == refusal(1, "2025: it has figures for widow, which isn't in force in 2025")
    expect run_command("open indices --from 2026")
      == refusal(1, "2026: it has no figures for widow")
  })
}

test "an ended amount has no cost once it's deleted, or if the saved file never had it"
    with scenarios {
  with_small_scheme(() => {
    write_file("indices", indices_with_rpi_for_2025)
    write_file("ended", "{small_rules}{widow}ends 2025")
    _ = run_command("ended indices --to 2026 --save with")
    _ = run_command("rules indices --to 2026 --save without")
    stdout = run_command("rules indices --from without").stdout
    expect run_command("rules indices --from with") == CommandResult { stdout }
    expect rows_of(run_command("ended indices --from without").stdout, "ended amounts")
      == ["0.00", "0.00"]
  })
}

test "an ended amount's cost stays in the total if its name is used again" with scenarios {
  with_small_scheme(() => {
    write_file("indices", indices_with_rpi_for_2025)
    write_file("rules", "start 2024\n{widow}ends 2025")
    _ = run_command("rules indices --to 2026 --save 2026")
    write_file("rules", "start 2024\n{carer.replace("carer", "widow")}begins 2028")
    output = run_command("rules indices --from 2026").stdout
    expect rows_of(output, "all payments") == ["0.00 -80.00", "-2.00 -82.00"]
    expect rows_of(output, "ended amounts") == ["-80.00"]
  })
}

test "an amount that outlasts its source is refused, whatever years are run" with scenarios {
  rules = """
    start 2024
    amount weekly
      ends 2030
      value 100
      grow from rounded by cpi
    amount monthly
      derive rounded weekly * 13 / 3
    """
  with_files(rules, "year,cpi\n2025,9\n2026,9\n", () => {
    expect run_command("rules indices")
      == refusal(1, "rules: line 6: monthly is in force in a year when its source, weekly, isn't")
  })
}

// Beginning an amount

test "a new amount is in no table until it opens, with no rise and no index" with scenarios {
  with_small_scheme(() => {
    write_file("budget", "{small_rules}{carer}begins 2026\nminimum rise 5")
    early = run_command("rules indices --to 2025 --save 2025").stdout
    late = run_command("budget indices --from 2025 --to 2026").stdout
    expect run_command("budget indices --to 2026") == CommandResult { stdout: early + late }
    expect rows_of(late, "carer") == ["- 60.00 - new", "60.0200 60.0200 -0.0200 -2.00 -2.00"]
    expect run_command("budget indices") == refusal(1, "the indices have no rpi for 2027")
  })
}

test "a beginning has to agree with the saved year" with scenarios {
  with_small_scheme(() => {
    _ = run_command("rules indices --to 2026 --save 2026")
    write_file("budget", "{small_rules}{carer}begins {each(2025, 2026)}")
    expect run_command("budget indices --from 2026")
      == refusal(1, "2026: it has no figures for carer")

    write_file("budget", small_rules.replace("amount couple", "amount couple\nbegins 2027"))
    expect run_command("budget indices --from 2026")
      == refusal(1, "2026: it has figures for couple, which isn't in force in 2026")
  })
}

test "an order passes through an ended threshold to a new one" with scenarios {
  rules = """
    start 2024
    amount low
      value 100
      grow from rounded by cpi
      round nearest 1
    amount middle
      ends 2024
      value 105
      grow from rounded by rpi
      round nearest 1
    amount high
      begins 2026
      value 120
      grow from rounded by cpi
      round nearest 1
    order low < middle
    order middle < high
    """
  with_files(rules, "year,cpi,rpi\n2025,10,\n2026,10,\n2027,10,\n", () => {
    output = output_of("rules indices")
    expect scheduled(output, "middle") == "- ended"
    expect crossings_in(output)
      == ["none", "low (121) has crossed above high (120)", "low (133) is still above high (132)"]
    expect output == golden("order_through_ended.txt")
  })
}

// Setting a figure

test "a set figure needs no index, and reaches what derives from it that year" with scenarios {
  with_small_scheme(() => {
    write_file("budget", small_rules.replace("protected", "protected\nset 120.5 in 2026"))
    write_file("indices", "year,cpi\n2025,2.9\n2027,10")
    output = run_command("budget indices --to 2026 --save 2026").stdout
    expect rows_of(output, "adult")[2..]
      == ["102 120.50 +18.50 set", "120.5000 120.5000 0.0000 0.00 -4,680.00"]
    expect rows_of(output, "couple")[2..]
      == ["154.40 180.80 +26.40 derived", "180.7500 180.7500 +0.0500"]
    expect rows_of(run_command("budget indices --from 2026").stdout, "adult")
      == ["120.50 132 +11.50 indexed", "132.5500 132.5500 -0.5500 -2,860.00 -7,540.00"]
  })
}

test "a set figure stands between steps, and leaves nothing to catch up" {
  lines = "round nearest 1; freeze 2025-2030; set 103.5 in 2031; catch up in 2032"
  expect decade("grow from unrounded by cpi; {lines}")
    == "100 100 100 100 100 100 103.5 106 108 110 on 109.84"
  expect decade("grow from rounded by cpi; {lines}")
    == "100 100 100 100 100 100 103.5 106 108 110 on 110.16"
}

test "after a set figure, a derived amount returns to its formula as far as its provisions let it" {
  lines = "derive 100; set 120 in 2026; set 130 in 2032"
  expect decade(lines) == "100 120 100 100 100 100 100 130 100 100 on 100.00"
  expect decade("{lines}; protected") == "100 120 120 120 120 120 120 130 130 130 on 130.00"
  expect decade("{lines}; minimum rise 1") == "101 120 121 122 123 124 125 130 131 132 on 132.00"
}

test "a set figure leaves no catch-up, and a derived amount returns to its formula" with scenarios {
  rules = """
    start 2024
    amount limit
      value 100
      grow from rounded by cpi
      round nearest 5
      freeze 2025-2025
      catch up 100% in 2027
      set 103 in 2026
    amount double
      derive unrounded limit * 2
      round nearest 1
      set 250 in 2025
    """
  with_files(rules, "year,cpi\n2025,10\n2026,\n2027,10\n", () => {
    output = output_of("rules indices")
    expect scheduled(output, "limit") == "100 frozen, 103 set, 115 indexed"
    expect scheduled(output, "double") == "250 set, 206 derived, 227 derived"
    expect output == golden("set_after_freeze.txt")
  })
}

test "a set figure is judged on last year's published figure alone" {
  // 2025 publishes 100, and its unrounded and never rounded figures are 102.
  lines = "grow from unrounded by cpi; round down 5"
  (provision, least, too_low) = each(
    ("protected", "100", "99.999"),
    ("minimum rise 1% in 2026", "101", "100.999"),
    ("protected; minimum rise 1.5 in 2026; minimum rise 1% in 2026-2027", "101.5", "101"),
  )
  expect decade("{lines}; {provision}; set {least} in 2026").starts_with("100 {least} ")
  expect decade("{lines}; {provision}; set {too_low} in 2026") fails SetTooLow {
    name: "a",
    year: 2026,
    ..,
  }

  expect decade("{lines}; minimum rise 1 in 2027; set 0 in 2026").starts_with("100 0 5 ")
}

test "a protected amount may be set below its base, but not below what it published"
    with scenarios {
  rules = """
    start 2024
    amount pension
      value 100
      grow from unrounded by cpi
      round down 5
      protected
      set 105 in 2026
      paid 1 times to 1
    """
  with_files(rules, "year,cpi\n2025,9\n2026,9\n", () => {
    output = output_of("rules indices")
    expect scheduled(output, "pension") == "105 indexed, 105 set"
    expect column(output, "pension", :unrounded) == "109.0000, 105.0000"
    expect output == golden("set_below_base.txt")

    write_file("rules", rules.replace("105", "104.99"))
    expect run_command("rules indices")
      == refusal(1, "pension is set too low in 2026: its protection or minimum rise needs 105")
  })
}

test "a set figure that's too low stops just the runs that reach its year, or start from it"
    with scenarios {
  with_small_scheme(() => {
    _ = run_command("rules indices --to 2026 --save 2026")
    write_file("budget", small_rules.replace("protected", "protected\nset 101.99 in 2026"))
    expect run_command("budget indices --to 2025 --save 2025").exit_code == 0
    refused = refusal(1, "adult is set too low in 2026: its protection or minimum rise needs 102")
    expect run_command("budget indices") == refused
    expect run_command("budget indices --from 2025") == refused
    expect run_command("budget indices --from 2026") == refusal(
      1,
      "2026: it was saved without adult's 'set' line for 2026, so run again from before 2026",
    )
  })
}

// All three at once

test "a budget written after saving begins, ends and sets amounts" with scenarios {
  rules = """
    start 2024
    amount adult
      value 90.5
      grow from unrounded by cpi
      round nearest 0.05
      protected
      paid 52 times to 1000
    amount widow
      value 40
      grow from rounded by cpi
      round down 1
      paid 52 times to 100
    """
  budget = """
    start 2024
    amount adult
      value 90.5
      grow from unrounded by cpi
      round nearest 0.05
      protected
      set 100 in 2026
      paid 52 times to 1000
    amount widow
      ends 2025
      value 40
      grow from rounded by cpi
      round down 1
      paid 52 times to 100
    amount carer
      begins 2026
      value 60 unrounded 60.02
      grow from unrounded by cpi
      round nearest 0.05
      paid 52 times to 10
    amount child
      begins 2026
      ends 2026
      derive rounded adult * 1 / 3
      round up 1
      paid 1 times to 300
    """
  with_files(rules, "year,cpi\n2025,1.7\n2026,3.8\n2027,2\n", () => {
    expect output_of("rules indices --to 2025 --save 2025.json") == golden("before_budget.txt")

    write_file("rules", budget)
    output = output_of("rules indices --from 2025.json")
    expect scheduled(output, "adult") == "100.00 set, 102.00 indexed"
    expect scheduled(output, "widow") == "- ended"
    expect scheduled(output, "carer") == "60.00 new, 61.20 indexed"
    expect scheduled(output, "child") == "34 new, - ended"
    expect rows_of(output, "ended amounts") == ["-3,536.00", "-3,336.00"]
    expect output == golden("after_budget.txt")

    write_file("rules", rules.replace("amount adult", "amount adult\n  begins 2026"))
    expect run_command("rules indices --from 2025.json")
      == refusal(1, "2025.json: it has figures for adult, which isn't in force in 2025")
  })
}

test "a budget changes nothing before its year, whether it's written early or late" (
  changes: [Change; 5],
  year: LaterYear,
) with scenarios {
  with_set = small_rules.replace("protected", "protected\nset 300.5 in {year}")
  budget = "{carer}begins {year}\n{with_set}{widow}ends {year - 1}\norder adult < carer"
  with_files("{small_rules}{widow}", five_years_of(changes, "rpi"), () => {
    expect_no_change_before(year, budget)
  })
}
