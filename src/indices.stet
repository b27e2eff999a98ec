// The yearly changes in each index, which staff supply as a CSV file of percentages.
import csv
import unicode
import ./fraction { Fraction }
import ./line { Mistake }
import ./rule { Factors }
import ./years { Year }

pub type Indices { by_year: Map<Year, Factors> }

// This is empty for a year that has no row.
pub fn Indices.factors(self, year: Year) -> Factors {
  claim if @by_year.get(year) is some(row) { identical(result, row) } else { result.is_empty() }

  @by_year.get(year) else Factors()
}

pub fn Indices.last_year(self) -> Year? { @by_year.keys().max() }

pub fn read(text: Str) -> Indices {
  var reader = csv.named_reader(text, ',')
  reader.rename_columns(name => name.trim())
  if not (reader.names.first() is some(first) and first.lower_ascii() == "year") {
    fail Mistake { line: 1, message: "the first column has to be named year" }
  }

  var by_year = Map<Year, Factors>()
  while reader.next() {
    if reader.row.all(cell => cell.is_blank()) { continue }
    line = reader.line
    refuse_nameless_cells(line, reader.names, reader.row)
    year = years.read(reader.row[0].trim())
      else fail Mistake { line, message: "expected a year from 1 to 9999" }
    if by_year.has(year) {
      fail Mistake { line, message: "there's already a row for {year}" }
    }

    by_year[year] = read_factors(line, reader.names, reader.row)
  }

  Indices { by_year }
}

// No rule could use such a cell, and it may be the end of a number that has a decimal comma.
fn refuse_nameless_cells(line: Int, names: [Text], row: [Text]) {
  for column, cell in row {
    if not cell.is_blank() and unicode.trim(names[column]).is_empty() {
      fail Mistake {
        line,
        message: "column {column + 1} has no name, so its cells have to be blank",
      }
    }
  }
}

fn read_factors(line: Int, names: [Text], row: [Text]) -> Factors {
  var factors = Factors()
  for column in 1..row.size {
    if row[column].is_blank() { continue }
    name = names[column]
    change = fraction.read_decimal(row[column].trim().trim_suffix("%"))
      else fail Mistake { line, message: "{name} has to be a percentage such as 2.5 or -0.1" }
    factor = fraction.one.plus(change.percent())
    if factor.sign() <= 0 {
      fail Mistake { line, message: "{name} can't fall by 100% or more" }
    }

    factors[name] = factor
  }

  factors
}
