// How tests run the real main on a simulated machine, and pick figures out of what it prints.
import server/scenarios { CommandResult, read_file, run_command, write_file }
import ../main

pub const small_rules = """
  start 2024
  amount couple
    derive 1.5 * unrounded adult
    round nearest 0.10
  amount adult
    value 100
    grow from rounded by cpi
    round down 1
    protected
    paid 52 times to 100
  order adult < couple

  """

// Amounts to add to those. They grow by an index of their own.
pub const widow = "amount widow\nvalue 40\ngrow from rounded by rpi\nround down 1\npaid 100 times\n"

pub const carer =
  "amount carer\nvalue 60 unrounded 60.02\ngrow from unrounded by rpi\npaid 100 times\n"

// The machine starts with the files "rules" and "indices".
pub fn with_files(rules: Str, indices: Str, scene: fn()) {
  files = [("rules", rules.bytes), ("indices", indices.bytes)]
  scenarios.run(main.main, autostart: false, files: files, scene)
}

pub fn with_small_scheme(scene: fn()) {
  with_files(small_rules, "year,cpi\n2025,2.9\n2026,-1\n2027,2.9\n", scene)
}

pub type Change = Decimal(2) where -20 <= it <= 20

// Indices for 2025 to 2029. The second has cpi's changes in reverse.
pub fn five_years_of(changes: [Change; 5], second_index: Str) -> Text {
  rows = List.filled_by(5, at => "{2025 + at},{changes[at]},{changes[4 - at]}")
  "year,cpi,{second_index}\n{rows.join("\n")}"
}

pub fn refusal(exit_code: u8, message: Str) -> CommandResult {
  CommandResult { exit_code, stderr: "uprate: {message}\n" }
}

// Returns what a command prints, and expects it to succeed with no message.
pub fn output_of(arguments: Str) -> Text {
  outcome = run_command(arguments)
  expect outcome == CommandResult { stdout: outcome.stdout }
  outcome.stdout
}

// The other cells of each row that has this label.
pub fn rows_of(output: Str, label: Str) -> List<Text> {
  output.lines().filter_map(line => (try line.strip_prefix("{label}  ")).words().list().join(" "))
}

fn tables_in(output: Str, title: Str) -> List<Text> {
  output.split_text("\n\n").filter(table => table.starts_with(title)).map(table => "{table}")
}

// An amount's figure and "why" in each schedule that lists it, as in "103 indexed, 105 ceiling".
pub fn scheduled(output: Str, name: Str) -> Text {
  entries = tables_in(output, "Schedule").flat_map(table => rows_of(table, name)).map(row => {
    cells = row.words().list()
    "{cells[1]} {cells[3..].join(" ")}"
  })

  entries.join(", ")
}

// The drift table's first columns, in order.
pub type Column = unrounded | never_rounded | drift

// An amount's cell in each drift table that lists it.
pub fn column(output: Str, name: Str, which: Column) -> Text {
  rows = tables_in(output, "Rounding drift").flat_map(table => rows_of(table, name))
  rows.map(row => "{row.words().list()[Int(which)]}").join(", ")
}

// What each year's report says of thresholds.
pub fn crossings_in(output: Str) -> List<Text> {
  tables_in(output, "Crossed thresholds").map(table => table.lines()[1..].join("; "))
}

const golden_reports = embed "../golden/reports/"

// A test names the figures that it's about, and then checks all the rest against one of these.
pub fn golden(name: Str) -> Text {
  (_, contents) =
    golden_reports.first_where(((file, _)) => file == name) else panic("there's no such report")
  contents.utf8_lossy()
}

pub type LaterYear = Int where 2026 <= it <= 2029

// `edited` adds lines to the file "rules" that take effect in `year`. Expects them to change
// nothing before then, and to give the same figures whether they're written at the start or after
// saving.
pub fn expect_no_change_before(year: LaterYear, edited: Str) {
  write_file("edited", edited)
  early = run_command("rules indices --to {year - 1} --save without")
  expect run_command("edited indices --to {year - 1} --save with") == early
  expect read_file("with") == read_file("without")

  stdout = early.stdout + run_command("edited indices --from without").stdout
  expect run_command("edited indices") == CommandResult { stdout }
}
