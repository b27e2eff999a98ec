// Why a fraction's text reads back as the same fraction.
part of fraction

// The number units / 10^places, as it's written in decimal.
spec data Digits { units: Int, places: Int }

spec fn Digits.text(self) -> List<u8> {
  opaque

  require @places >= 0
  claim every byte in result { byte is '0'..='9' | '-' | '.' }

  sign: List<u8> = if @units < 0 { ['-'] } else { [] }
  digits = decimal(@units.abs()).pad_start(@places + 1, '0')
  point = digits.size - @places
  if @places == 0 { sign + digits } else { sign + digits[..point] + ['.'] + digits[point..] }
}

spec fn Digits.read(text: [u8]) -> Digits? {
  opaque

  is_negative = text.starts_with("-")
  (before, after) = (if is_negative { text[1..] } else { text }).cut('.')
  places = after else []
  if before.is_empty() or (after is not none and places.is_empty()) { return none }
  if not every byte in before + places { '0' <= byte <= '9' } { return none }
  units = value_of_digits(before + places, 10)
  Digits { units: if is_negative { -units } else { units }, places: places.size }
}

proof fn digits_read_back(written: Digits) {
  require written.places >= 0
  claim Digits.read(written.text()) == written

  size = written.units.abs()
  digits = decimal(size).pad_start(written.places + 1, '0')
  point = digits.size - written.places
  leading_zeros_add_nothing(written.places + 1 - decimal(size).char_count(), decimal(size))
  decimal_back(size)
  prove every byte in digits { '0' <= byte <= '9' }
  prove point >= 1 and digits[..point] + digits[point..] == digits
  if written.places > 0 {
    cuts_at_first(digits[..point], '.', digits[point..])
  } else {
    prove digits.cut('.') == (digits, none)
  }
}

proof fn leading_zeros_add_nothing(count: Int, digits: [u8]) {
  decreases digits.size + max(count, 0)
  claim value_of_digits(repeated_byte('0', count) + digits, 10) == value_of_digits(digits, 10)

  if digits.size > 0 {
    leading_zeros_add_nothing(count, digits[..digits.size - 1])
  } else if count > 0 {
    leading_zeros_add_nothing(count - 1, digits)
  }
}

proof fn cuts_at_first(before: [u8], mark: u8, after: [u8]) {
  require not before.has(mark)
  claim (before + [mark] + after).cut(mark) == (before, some(after))
}

spec fn places_for(bottom: Int) -> Int? {
  require bottom > 0
  decreases bottom
  claim if result is some(places) { places >= 0 }

  if bottom == 1 { return 0 }
  common = gcd(bottom, 10)
  if common == 1 { return none }
  proof divisors.divides_both(bottom, 10)
  1 + try places_for(bottom / common)
}

proof fn places_are_enough(bottom: Int) {
  require bottom > 0
  decreases bottom
  claim if places_for(bottom) is some(places) { power(10, places) % bottom == 0 }

  common = gcd(bottom, 10)
  if bottom == 1 or common == 1 { return }
  divisors.divides_both(bottom, 10)
  rest = bottom / common
  places_are_enough(rest)
}

spec fn Fraction.digits(self, places: Int) -> Digits {
  Digits { units: @top() * (power(10, places) / @bottom()), places }
}

proof fn exact_quotient_is_not_rounded(number: Fraction, places: Int, units: Int) {
  require -number.bottom()
    < units * number.bottom() - number.top() * power(10, places)
    < number.bottom()
  claim if power(10, places) % number.bottom() == 0 { units == number.digits(places).units }
}

spec fn Fraction.exact_text(self) -> List<u8> {
  opaque

  claim every byte in result { byte < 128 }

  if places_for(@bottom()) is some(places) { return @digits(places).text() }
  signed_decimal(@top()) + ['/'] + signed_decimal(@bottom())
}

// The numerator and the denominator that a text stands for, if its divisor is a whole number.
spec fn read_quotient(text: [u8]) -> (Int, Int)? {
  (before, after) = text.cut('/')
  top = try Digits.read(before)
  bottom = try Digits.read(after else "1")
  if bottom.places != 0 or bottom.units <= 0 { return none }
  (top.units, power(10, top.places) * bottom.units)
}

proof fn exact_text_reads_back(number: Fraction) {
  claim read_quotient(number.exact_text()) is some((top, bottom))
    and bottom > 0
    and number.is_ratio(top, bottom)

  if places_for(number.bottom()) is some(places) {
    places_are_enough(number.bottom())
    digits_read_back(number.digits(places))
    whole_reads_back(1)
    text = number.digits(places).text()
    prove text.cut('/') == (text, none)
  } else {
    whole_reads_back(number.top())
    whole_reads_back(number.bottom())
    cuts_at_first(signed_decimal(number.top()), '/', signed_decimal(number.bottom()))
  }
}

proof fn whole_reads_back(number: Int) {
  claim Digits.read(signed_decimal(number)) == Digits { units: number, places: 0 }

  prove Digits { units: number, places: 0 }.text() == signed_decimal(number)

  digits_read_back(Digits { units: number, places: 0 })
}

proof fn divided_by_whole(
  dividend: Fraction,
  divisor: Fraction,
  quotient: Fraction,
  top: Int,
  bottom: Int,
  by_whole: Int,
) {
  require dividend.is_ratio(top, bottom), divisor.is_ratio(by_whole, 1)
  require quotient.is_ratio(dividend.top() * divisor.bottom(), dividend.bottom() * divisor.top())
  claim quotient.is_ratio(top, bottom * by_whole)

  scale = dividend.bottom() * divisor.bottom()
  prove quotient.top() * bottom * by_whole * scale == top * quotient.bottom() * scale
}

pub proof fn equal_values_are_equal(a: Fraction, b: Fraction, top: Int, bottom: Int) {
  require bottom > 0, a.is_ratio(top, bottom), b.is_ratio(top, bottom)
  claim a == b

  rational.is_the_ratio(a.value(), top, bottom)
  rational.is_the_ratio(b.value(), top, bottom)
  a.numerator.equals_by_value(b.numerator)
  a.denominator.equals_by_value(b.denominator)
}
