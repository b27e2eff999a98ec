import ./tests/helpers { number }

test "a spreadsheet's export is read, with its years in any order" {
  indices = read("\u{feff}Year, cpi, earnings\r\n2026, -0.1,\r\n2025,1.7%,+4\r\n,,\r\n")
  expect indices.last_year() == 2026
  expect indices.factors(2025)["cpi"] == number("1.017")
  expect indices.factors(2025)["earnings"] == number("1.04")
  expect indices.factors(2026)["cpi"] == number("0.999")
  expect not indices.factors(2026).has("earnings")
  expect indices.factors(2027).is_empty()
}

expect read("") fails Mistake { line: 1, .. }

expect read("cpi,year\n1,2025") fails Mistake {
  line: 1,
  message: "the first column has to be named year",
}

expect read("year,cpi\n2025/26,1") fails Mistake {
  line: 2,
  message: "expected a year from 1 to 9999",
}

expect read("year,cpi\n2025,1\n2025,2") fails Mistake {
  line: 3,
  message: "there's already a row for 2025",
}

expect read("year,cpi\n2025,n/a") fails Mistake { line: 2, .. }

expect read("year,cpi\n2025,-100") fails Mistake {
  line: 2,
  message: "cpi can't fall by 100% or more",
}

expect read("year,cpi\n2025,1,5") fails csv.ParseError { kind: :wrong_cell_count, .. }
expect read("year,cpi, cpi\n2025,1,5") fails csv.ParseError { kind: :duplicate_column, .. }

expect read("year,cpi,\n2025,2,\n2026,1,7\n") fails Mistake {
  line: 3,
  message: "column 3 has no name, so its cells have to be blank",
}

test "a wholly blank column needs no name" {
  expect read("year,,cpi, \n2025, ,2,\n").factors(2025)["cpi"] == number("1.02")
}

test "every cell that isn't blank can be found by its column's name, or else its line is refused" {
  names: List<Text> = [each("cpi", "", " "), each("pay", "", "\"\"", "\u{a0}")]
  cells: List<Text> = [each("1", "", " "), each("7", "0", "n/a", "")]
  text = "year,{names.join(",")}\n2025,,\n2026,{cells.join(",")}"
  is_named = names.map(name => name.bytes.any(byte => byte.is_letter()))
  filled = [0, 1].filter(at => not cells[at].is_blank())
  if filled.first_where(at => not is_named[at]) is some(at) {
    message = "column {at + 2} has no name, so its cells have to be blank"
    expect read(text) fails Mistake { line: 3, message }
  } else if not cells.has("n/a") {
    expect read(text).factors(2026).keys() == filled.map(at => names[at])
  }
}
