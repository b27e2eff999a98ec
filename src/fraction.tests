type Divisor = Int where 1 <= it <= 1000

fn of(top: Int, bottom: Divisor) -> Fraction { whole(top).over(whole(bottom)) }

expect of(1, 3).plus(of(1, 6)) == of(1, 2)
expect of(1, 3).minus(of(1, 2)) == of(-1, 6)
expect of(52, 12).times(whole(3)) == whole(13)
expect of(-1, 2).is_below(of(-1, 3))
expect not of(1, 2).is_below(of(2, 4))

test "equal values are written alike" (top: i32, bottom: Divisor, scale: Divisor) {
  expect whole(top * scale).over(whole(bottom * scale)) == of(top, bottom)
}

expect read_decimal("-12.50") == of(-25, 2)
expect read_decimal("+0.05") == of(1, 20)
expect read_decimal("-0") == whole(0)

test "only a plain decimal is read" {
  expect read_decimal(each("", "-", ".5", "-.5", "5.", "1.2.3", "1.-2", "1,000", "1e3", " 1"))
    is none
}

test "a decimal has one sign at most" {
  expect read_decimal(each("+", "--1", "+-1", "-+1", "+.5")) is none
}

expect of(2, 3).to_fixed(2) == "0.67"
expect of(-1, 8).to_fixed(2) == "-0.13"
expect of(-1, 1000).to_fixed(2) == "0.00"
expect "{whole(100)} {whole(0)} {of(-1, 8)} {of(13, 3)}" == "100 0 -0.125 13/3"

test "a quotient needs a divisor above zero" {
  expect Fraction.read(each("1/0", "1/-2", "1/", "/2", "1/2/3")) is none
}

test "a fraction's text reads back exactly" (top: Int, bottom: Divisor) {
  expect Fraction.read("{of(top, bottom)}") == of(top, bottom)
}

test "a fraction with thousands of digits reads back" {
  text = "1.{"3".repeat(6000)}"
  expect Fraction.read(text).map(number => "{number}") == text
}

test "a decimal has no more places than it needs" {
  numbers = [whole(0), whole(100), of(1, 2), of(1, 25), of(-3, 40), of(1, 3), of(1, 30)]
  expect numbers.map(number => number.places()) == [0, 0, 1, 2, 3, none, none]
}
