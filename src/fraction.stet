// Exact fractions of any size. An unrounded base gains digits every year, and a twelfth has no
// last digit, so a fixed number of places would add a drift of its own.
part proofs/fraction

import big { Integer, Nat, power }
import system
import ./divisors { gcd }
import ./rational { Rational }

// It's kept in lowest terms, so `==` compares values.
pub type Fraction { pub readonly numerator: Integer, pub readonly denominator: Integer }
  claim @denominator.value() > 0
  claim gcd(@numerator.value(), @denominator.value()) == 1

pub spec fn Fraction.top(self) -> Int { @numerator.value() }
pub spec fn Fraction.bottom(self) -> Int { @denominator.value() }

pub spec fn Fraction.value(self) -> Rational {
  opaque

  claim result.top == @top() and result.bottom == @bottom()

  rational.of(@top(), @bottom())
}

pub spec fn Fraction.is_ratio(self, top: Int, bottom: Int) -> Bool {
  @top() * bottom == top * @bottom()
}

pub const zero = whole(0)
pub const one = whole(1)

pub fn whole(number: Int) -> Fraction {
  claim result.top() == number and result.bottom() == 1

  Fraction { numerator: Integer.from_int(number), denominator: Integer.from_int(1) }
}

pub fn ratio(top: Integer, bottom: Integer) -> Fraction {
  require bottom.sign() > 0
  spec common_value = gcd(top.value(), bottom.value())
  claim result.is_ratio(top.value(), bottom.value())
  claim top.value() == result.top() * common_value
    and bottom.value() == result.bottom() * common_value

  common = divisors.greatest_common(top, bottom)
  numerator = divide_exactly(top, common)
  denominator = divide_exactly(bottom, common)
  proof divisors.dividing_leaves_coprime(
    top.value(),
    bottom.value(),
    numerator.value(),
    denominator.value(),
  )
  Fraction { numerator, denominator }
}

fn divide_exactly(number: Integer, divisor: Integer) -> Integer {
  claim result.value() * divisor.value() == number.value()

  division = number.div_rem_floor(divisor) else panic("a common divisor isn't zero")
  if not division.remainder.is_zero() { panic("a common divisor leaves no remainder") }
  division.quotient
}

pub fn Fraction.sign(self) -> Int {
  claim (result < 0) == (@top() < 0) and (result > 0) == (@top() > 0)

  @numerator.sign()
}

pub fn Fraction.plus(self, other: Fraction) -> Fraction {
  claim result.value() == @value().plus(other.value()) by {
    rational.is_the_ratio(
      result.value(),
      @top() * other.bottom() + other.top() * @bottom(),
      @bottom() * other.bottom(),
    )
  }

  if other.sign() == 0 { return self }
  top = @numerator.mul(other.denominator).add(other.numerator.mul(@denominator))
  ratio(top, @denominator.mul(other.denominator))
}

pub fn Fraction.minus(self, other: Fraction) -> Fraction {
  claim result.value() == @value().minus(other.value())

  @plus(Fraction { numerator: other.numerator.neg(), denominator: other.denominator })
}

pub fn Fraction.times(self, other: Fraction) -> Fraction {
  claim result.value() == @value().times(other.value()) by {
    rational.is_the_ratio(result.value(), @top() * other.top(), @bottom() * other.bottom())
  }

  // Canceling first is far quicker, since one of the two is usually short.
  left = ratio(@numerator, other.denominator)
  right = ratio(other.numerator, @denominator)
  spec left_common = gcd(@top(), other.bottom())
  spec right_common = gcd(other.top(), @bottom())
  proof divisors.factors_are_coprime(left.top(), left_common, right.bottom(), right_common)
  proof divisors.factors_are_coprime(right.top(), right_common, left.bottom(), left_common)
  proof divisors.products_are_coprime(left.top(), right.top(), left.bottom(), right.bottom())
  Fraction {
    numerator: left.numerator.mul(right.numerator),
    denominator: left.denominator.mul(right.denominator),
  }
}

pub fn Fraction.over(self, divisor: Fraction) -> Fraction {
  require divisor.sign() > 0
  claim result.is_ratio(@top() * divisor.bottom(), @bottom() * divisor.top())

  ratio(@numerator.mul(divisor.denominator), @denominator.mul(divisor.numerator))
}

// Returns this many hundredths.
pub fn Fraction.percent(self) -> Fraction { @over(whole(100)) }

pub fn Fraction.is_below(self, other: Fraction) -> Bool {
  claim result == @value().is_below(other.value())

  @numerator.mul(other.denominator).compare(other.numerator.mul(@denominator)) < 0
}

pub fn Fraction.max(self, other: Fraction) -> Fraction {
  claim result.value() == @value().max(other.value())

  if @is_below(other) { other } else { self }
}

pub fn Fraction.min(self, other: Fraction) -> Fraction {
  claim result.value() == @value().min(other.value())

  if other.is_below(self) { other } else { self }
}

// Reads digits with an optional sign and point, such as -12.5.
pub fn read_decimal(text: Str) -> Fraction? {
  claim if Digits.read(text) is some(digits) {
    result is some(number) and number.is_ratio(digits.units, power(10, digits.places))
  }

  is_negative = text.starts_with("-")
  (before, after) = (if is_negative or text.starts_with("+") { text[1..] } else { text }).cut('.')
  places = after else ""
  if before.is_empty() or (after is not none and places.is_empty()) { return none }
  units = try Nat.parse_decimal("{before}{places}", system.no_limit)
  ratio(Integer.from_sign_and_magnitude(is_negative, units), power_of_ten(places.size))
}

fn power_of_ten(exponent: Size) -> Integer {
  claim result.value() == power(10, exponent)

  Integer.from_int(10).pow(exponent)
}

// Writes the nearest decimal that has this many places. A half goes away from zero.
pub fn Fraction.to_fixed(self, places: Size) -> Text {
  claim if power(10, places) % @bottom() == 0 { result == @digits(places).text() }

  units = @numerator.mul(power_of_ten(places)).div_rounded(@denominator, :half_up)
    else panic("a denominator isn't zero")
  proof exact_quotient_is_not_rounded(self, places, units.value())
  sign = if units.negative { "-" } else { "" }
  digits = units.magnitude.decimal().pad_start(places + 1, '0')
  point = digits.size - places
  if places == 0 { "{sign}{digits}" } else { "{sign}{digits[..point]}.{digits[point..]}" }
}

// Returns how many decimal places write this exactly, or none if its digits never end.
pub fn Fraction.places(self) -> Size? {
  claim result == places_for(@bottom())

  // Each place takes a two, a five or both out of the denominator.
  var rest = @denominator, places: Size = 0
  while rest.to_int() != 1 {
    invariant rest.value() > 0
    invariant match places_for(rest.value()) {
      some(more) => places_for(@bottom()) is some(all) and all == places + more
      none => places_for(@bottom()) is none
    }

    common = divisors.greatest_common(rest, Integer.from_int(10))
    if common.to_int() == 1 { return none }
    rest = divide_exactly(rest, common)
    places += 1
  }

  places
}

// The text is exact: a decimal if there is one, and otherwise a quotient such as 13/3.
pub Fraction is Shown, FromText {
  misfit = "must be a number such as 12.5 or 13/3"

  spec fn printed(self) -> List<u8> {
    claim is_utf8(result)

    @exact_text()
  }

  fn text(self) -> Text {
    claim result == @exact_text()

    proof places_are_enough(@bottom())
    if @places() is some(places) { return @to_fixed(places) }
    "{@numerator.decimal()}/{@denominator.decimal()}"
  }

  fn read(text: Str) -> Fraction? {
    claim every written: Fraction {
      if text == written.exact_text() { result == written }
    } by {
      exact_text_reads_back(written)
      if result is some(number) and read_quotient(text) is some((top, bottom)) {
        equal_values_are_equal(number, written, top, bottom)
      }
    }

    read_exact(text)
  }
}

fn read_exact(text: Str) -> Fraction? {
  claim if read_quotient(text) is some((top, bottom)) {
    result is some(number) and number.is_ratio(top, bottom)
  }

  (before, after) = text.cut('/')
  divisor = try read_decimal(after else "1")
  if divisor.sign() <= 0 { return none }
  dividend = try read_decimal(before)
  quotient = dividend.over(divisor)
  proof {
    if Digits.read(before) is some(top)
        and Digits.read(after else "1") is some(bottom)
        and bottom.places == 0 {
      divided_by_whole(dividend, divisor, quotient, top.units, power(10, top.places), bottom.units)
    }
  }

  quotient
}
