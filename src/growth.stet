// Amounts that grow by an index.
import ./figure { Basis, Figure }
import ./fraction { Fraction }
import ./provisions { Provisions }
import ./years { Year }

pub data Growth { basis: Basis, index: Text }

// `factor` is the year's change in the index, such as 1.025 for a rise of 2.5%.
pub fn Growth.next(
  self,
  provisions: Provisions,
  year: Year,
  last: Figure,
  factor: Fraction,
) -> Figure {
  claim provisions.are_kept(year, last, result)

  base = last.on(@basis)
  provisions.settle(year, last, base, base.times(factor), :indexed)
}
