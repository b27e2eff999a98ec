// Exact fractions of any size. An unrounded base gains digits every year, and a twelfth has no
// last digit, so a fixed number of places would add a drift of its own.
import big { Integer }
import system
import ./divisors { gcd }

// It's kept in lowest terms, so `==` compares values.
pub type Fraction { pub readonly numerator: Integer, pub readonly denominator: Integer }
  claim @denominator.value() > 0
  claim gcd(@numerator.value(), @denominator.value()) == 1

pub spec fn Fraction.top(self) -> Int { @numerator.value() }
pub spec fn Fraction.bottom(self) -> Int { @denominator.value() }

pub spec fn Fraction.is_ratio(self, top: Int, bottom: Int) -> Bool {
  @top() * bottom == top * @bottom()
}

pub spec fn Fraction.reaches(self, top: Int, bottom: Int) -> Bool {
  @top() * bottom >= top * @bottom()
}

pub spec fn Fraction.is_at_least(self, other: Fraction) -> Bool {
  @reaches(other.top(), other.bottom())
}

pub proof fn order_is_transitive(high: Fraction, middle: Fraction, top: Int, bottom: Int) {
  require bottom > 0
  claim if high.is_at_least(middle) and middle.reaches(top, bottom) { high.reaches(top, bottom) }
}

pub const zero = whole(0)
pub const one = whole(1)

pub fn whole(number: Int) -> Fraction {
  claim result.top() == number and result.bottom() == 1

  Fraction { numerator: Integer.from_int(number), denominator: Integer.from_int(1) }
}

pub fn ratio(top: Integer, bottom: Integer) -> Fraction {
  require bottom.sign() > 0
  spec common_value = gcd(top.value(), bottom.value())
  claim result.is_ratio(top.value(), bottom.value())
  claim top.value() == result.top() * common_value
    and bottom.value() == result.bottom() * common_value

  common = divisors.greatest_common(top, bottom)
  numerator = divide_exactly(top, common)
  denominator = divide_exactly(bottom, common)
  proof divisors.dividing_leaves_coprime(
    top.value(),
    bottom.value(),
    numerator.value(),
    denominator.value(),
  )
  Fraction { numerator, denominator }
}

fn divide_exactly(number: Integer, divisor: Integer) -> Integer {
  claim result.value() * divisor.value() == number.value()

  division = number.div_rem_floor(divisor) else panic("a common divisor isn't zero")
  if not division.remainder.is_zero() { panic("a common divisor leaves no remainder") }
  division.quotient
}

pub fn Fraction.sign(self) -> Int {
  claim (result < 0) == (@top() < 0) and (result > 0) == (@top() > 0)

  @numerator.sign()
}

pub fn Fraction.plus(self, other: Fraction) -> Fraction {
  claim result.is_ratio(
    @top() * other.bottom() + other.top() * @bottom(),
    @bottom() * other.bottom(),
  )

  if other.sign() == 0 { return self }
  top = @numerator.mul(other.denominator).add(other.numerator.mul(@denominator))
  ratio(top, @denominator.mul(other.denominator))
}

pub fn Fraction.minus(self, other: Fraction) -> Fraction {
  claim result.is_ratio(
    @top() * other.bottom() - other.top() * @bottom(),
    @bottom() * other.bottom(),
  )

  proof divisors.signs_are_ignored(other.top(), other.bottom())
  proof divisors.signs_are_ignored(-other.top(), other.bottom())
  @plus(Fraction { numerator: other.numerator.neg(), denominator: other.denominator })
}

pub fn Fraction.times(self, other: Fraction) -> Fraction {
  claim result.is_ratio(@top() * other.top(), @bottom() * other.bottom())

  // Canceling first is far quicker, since one of the two is usually short.
  left = ratio(@numerator, other.denominator)
  right = ratio(other.numerator, @denominator)
  spec left_common = gcd(@top(), other.bottom())
  spec right_common = gcd(other.top(), @bottom())
  proof divisors.factors_are_coprime(left.top(), left_common, right.bottom(), right_common)
  proof divisors.factors_are_coprime(right.top(), right_common, left.bottom(), left_common)
  proof divisors.products_are_coprime(left.top(), right.top(), left.bottom(), right.bottom())
  Fraction {
    numerator: left.numerator.mul(right.numerator),
    denominator: left.denominator.mul(right.denominator),
  }
}

pub fn Fraction.over(self, divisor: Fraction) -> Fraction {
  require divisor.sign() > 0
  claim result.is_ratio(@top() * divisor.bottom(), @bottom() * divisor.top())

  ratio(@numerator.mul(divisor.denominator), @denominator.mul(divisor.numerator))
}

// Returns this many hundredths.
pub fn Fraction.percent(self) -> Fraction { @over(whole(100)) }

pub fn Fraction.is_below(self, other: Fraction) -> Bool {
  claim result == not @is_at_least(other)

  @numerator.mul(other.denominator).compare(other.numerator.mul(@denominator)) < 0
}

pub fn Fraction.max(self, other: Fraction) -> Fraction {
  claim result.is_at_least(self) and result.is_at_least(other)

  if @is_below(other) { other } else { self }
}

// Reads digits with an optional sign and point, such as -12.5.
pub fn read_decimal(text: Str) -> Fraction? {
  (before, after) = text.cut('.')
  places = after else ""
  if after is not none and places.is_empty() { return none }
  if not (try before.bytes.last()).is_digit() { return none }
  ratio(try Integer.parse_decimal("{before}{places}", system.no_limit), power_of_ten(places.size))
}

fn power_of_ten(exponent: Size) -> Integer { Integer.from_int(10).pow(exponent) }

// Writes the nearest decimal that has this many places. A half goes away from zero.
pub fn Fraction.to_fixed(self, places: Size) -> Text {
  units = @numerator.mul(power_of_ten(places)).div_rounded(@denominator, :half_up)
    else panic("a denominator isn't zero")
  sign = if units.negative { "-" } else { "" }
  digits = units.magnitude.decimal().pad_start(places + 1, '0')
  point = digits.size - places
  if places == 0 { "{sign}{digits}" } else { "{sign}{digits[..point]}.{digits[point..]}" }
}

// Returns how many decimal places write this exactly, or none if its digits never end.
pub fn Fraction.places(self) -> Size? {
  // If the digits end, the denominator is made of twos and fives, and has a bit for each.
  enough = @denominator.magnitude.bit_length()
  division = power_of_ten(enough).div_rem_floor(@denominator) else panic("a denominator isn't zero")
  if not division.remainder.is_zero() { return none }
  (_, after) = @to_fixed(enough).without_trailing_zeros().cut('.')
  (after else "").size
}

// The text is exact: a decimal if there is one, and otherwise a quotient such as 13/3.
pub Fraction is Shown, FromText {
  misfit = "must be a number such as 12.5 or 13/3"

  fn text(self) -> Text {
    if @places() is some(places) { @to_fixed(places) } else { "{@numerator}/{@denominator}" }
  }

  fn read(text: Str) -> Fraction? {
    (top, bottom) = text.cut('/')
    divisor = try read_decimal(bottom else "1")
    if divisor.sign() <= 0 { return none }
    (try read_decimal(top)).over(divisor)
  }
}
