// Editing the rules or the indices after a year's figures were saved.
import server/scenarios { CommandResult, read_file, run_command, write_file }
import ../rules_file
import ../saved
import ./command {
  golden, output_of, refusal, scheduled, small_rules, with_files, with_small_scheme,
}
import ./helpers { rules_of }

test "saved figures have to fit the rules" with scenarios {
  with_small_scheme(() => {
    _ = run_command("rules indices --save state")
    expect run_command("rules indices --from state")
      == refusal(1, "the figures are already for 2027, and the indices have no later year")

    write_file("rules", small_rules.replace("adult", "single"))
    expect run_command("rules indices --from state")
      == refusal(1, "state: it has no figures for single")

    write_file("rules", small_rules.replace("2024", "2028"))
    expect run_command("rules indices --from state")
      == refusal(1, "state: it's from before the rules' start year")
  })
}

test "a protected amount doesn't fall when its rule changes between runs" with scenarios {
  with_small_scheme(() => {
    _ = run_command("rules indices --to 2025 --save 2025")
    write_file("rules", small_rules.replace("down 1", "down 50").replace("value 100", "value 1"))
    _ = run_command("rules indices --from 2025 --save 2027")
    state = saved.read(read_file("2027") else "", rules_file.read(small_rules))
    expect "{state.figures["adult"].published}" == "102"
  })
}

test "an amount that leaves the rules is dropped, along with its cost to date" with scenarios {
  with_small_scheme(() => {
    write_file("more", "{small_rules}amount extra\nderive 1.004\npaid 52 times")
    _ = run_command("more indices --to 2025 --save 2025")
    carried_on = run_command("rules indices --from 2025 --save carried_on")
    expect carried_on.exit_code == 0 and not carried_on.stdout.contains("extra")

    _ = run_command("rules indices --save never_had_it")
    expect read_file("carried_on") == read_file("never_had_it")
  })
}

test "a rule's years go by the start line, and not by --from or the indices" with scenarios {
  with_small_scheme(() => {
    extra = "{small_rules}amount extra\nderive rounded adult"
    write_file("rules", "{extra}\nfreeze 2025-2026\nfreeze 2040")
    expect run_command("rules indices --to 2026 --save 2026").exit_code == 0
    expect run_command("rules indices --from 2026").exit_code == 0

    write_file("rules", "{extra}\nfreeze 2024-2026")
    refused = refusal(1, "rules: line 14: the year 2024 isn't after the start year, 2024")
    expect run_command("rules indices") == refused
    expect run_command("rules indices --from 2026") == refused
  })
}

const decided_rules = """
  start 2024
  amount pension
    value 100
    grow from rounded by cpi
    protected
  amount limit
    value 100
    grow from rounded by cpi
    freeze 2026
  amount carer
    value 100
    grow from rounded by cpi
    set 110 in 2025
    minimum rise 3%
  """

fn with_decided_years(scene: fn()) {
  with_files(decided_rules, "year,cpi\n2025,2\n2026,2\n2027,2\n", () => {
    _ = output_of("rules indices --to 2026 --save 2026")
    scene()
  })
}

test "a decision that the saved figures were worked out without is refused" with scenarios {
  with_decided_years(() => {
    write_file("rules", decided_rules.replace("protected", "protected\nset 120 in 2026"))
    expect run_command("rules indices --from 2026") == refusal(
      1,
      "2026: it was saved without pension's 'set' line for 2026, so run again from before 2026",
    )

    write_file("rules", decided_rules.replace("freeze 2026", "freeze 2025-2026"))
    expect run_command("rules indices --from 2026") == refusal(
      1,
      "2026: it was saved without limit's 'freeze' line for 2025, so run again from before 2025",
    )
  })
}

test "after saving, old lines may be removed, and spans may be lengthened or ended" with scenarios {
  with_decided_years(() => {
    edited = decided_rules
      .replace("protected", "protected\nceiling 105")
      .replace("freeze 2026", "freeze 2026-2027")
      .replace("set 110 in 2025", "")
      .replace("minimum rise 3%", "minimum rise 3% in 2025-2026")
    write_file("rules", edited)
    output = output_of("rules indices --from 2026")
    expect scheduled(output, "pension") == "105.00 ceiling"
    expect scheduled(output, "limit") == "102.00 frozen"
    expect scheduled(output, "carer") == "115.57 indexed"
    expect output == golden("edited_spans.txt")
  })
}

test "revising the index of a saved year changes nothing" with scenarios {
  with_decided_years(() => {
    unrevised = run_command("rules indices --from 2026")
    write_file("indices", "year,cpi\n2025,9\n2026,-9\n2027,2\n")
    expect run_command("rules indices --from 2026") == CommandResult { stdout: unrevised.stdout }
  })
}

table Decided   | line: Str         | has_span: Bool {
  set_low       | "set 101"         | false
  set_high      | "set 104"         | false
  freeze        | "freeze"          | true
  catch_up      | "catch up"        | false
  half_catch_up | "catch up 50%"    | false
  minimum_share | "minimum rise 3%" | true
  minimum_cash  | "minimum rise 3"  | true
  low_ceiling   | "ceiling 104"     | true
  high_ceiling  | "ceiling 108"     | true
}

type DecidedYear = Int where 2025 <= it <= 2028
data DatedLine { decided: Decided, first: DecidedYear, last: DecidedYear }

fn DatedLine.covers(self, year: Int) -> Bool {
  year == @first or (@decided.has_span and @first < year <= @last)
}

fn rules_with(lines: [DatedLine]) -> Text {
  written = lines.map(line => {
    span = if line.decided.has_span { "-{max(line.first, line.last)}" } else { "" }
    "{line.decided.line} {if line.decided == :freeze { "" } else { "in" }} {line.first}{span}"
  })

  rules_of("value 100; grow from unrounded by cpi; {written.join("; ")}")
}

test "a line that's added after saving is refused, or else gives what one long run would" (
  lines: [DatedLine; 3],
  saved_year: DecidedYear,
) with scenarios {
  with_small_scheme(() => {
    write_file("indices", "year,cpi\n2025,2\n2026,4\n2027,2\n2028,4\n2029,2\n")
    write_file("rules", rules_with(lines[1..]))
    write_file("edited", rules_with(lines))
    early = run_command("rules indices --to {saved_year} --save saved")
    at_once = run_command("edited indices")
    if early.exit_code != 0 or at_once.exit_code != 0 { return }  // Its lines clash.

    late = run_command("edited indices --from saved")
    added = lines[0]
    for year in 2025..=saved_year {
      was_said = lines[1..].any(line => line.decided == added.decided and line.covers(year))
      if added.covers(year) and not was_said {
        expect late.exit_code == 1 and late.stdout == ""
        expect late.stderr.ends_with(" run again from before {year}\n")
        return
      }
    }

    expect CommandResult { ..late, stdout: early.stdout + late.stdout } == at_once
  })
}
