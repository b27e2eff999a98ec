// Greatest common divisors. `big` has these too, but it doesn't prove them, and a saved fraction
// only reads back as it was if it's in lowest terms.
part proofs/divisors

import big { Integer }

// This is Euclid's definition.
pub spec fn gcd(a: Int, b: Int) -> Int {
  opaque

  decreases b.abs()
  claim result >= 0 and (result == 0) == (a == 0 and b == 0)

  if b == 0 { a.abs() } else { gcd(b.abs(), a.abs() % b.abs()) }
}

// This is Lehmer's method, which takes many of Euclid's steps at once.
pub fn greatest_common(a: Integer, b: Integer) -> Integer {
  claim result.value() == gcd(a.value(), b.value())

  var high = a.abs(), low = b.abs()
  loop {
    invariant not high.negative and not low.negative
    invariant gcd(high.value(), low.value()) == gcd(a.value(), b.value())

    if high.to_int() is some(small_high) and low.to_int() is some(small_low) {
      return Integer.from_int(greatest_common_of_small(small_high, small_low))
    }

    if leading_steps(high, low) is some((upper, lower)) {
      proof signs_are_ignored(upper.value(high, low), lower.value(high, low))
      (high, low) = (upper.size(high, low), lower.size(high, low))
    } else {
      division = high.magnitude.div_rem(low.magnitude) else return high
      (high, low) = (low, division.remainder.to_integer())
    }
  }
}

fn greatest_common_of_small(a: Int, b: Int) -> Int {
  require a >= 0, b >= 0
  claim result == gcd(a, b)

  var high = a, low = b
  while low > 0 { (high, low) = (low, high % low) }

  high
}

// So many of one number, plus so many of another.
data Mix { highs: Int, lows: Int }

spec fn Mix.value(self, high: Integer, low: Integer) -> Int {
  @highs * high.value() + @lows * low.value()
}

fn Mix.size(self, high: Integer, low: Integer) -> Integer {
  claim result.value() == @value(high, low).abs()

  var sum = high.mul_int(@highs).add(low.mul_int(@lows))
  sum.negative = false
  sum
}

// Takes Euclid's steps on the leading 62 bits until half are used up, and returns the two numbers
// that those steps lead to, or none if there's no such step. The dropped bits may make a quotient
// wrong, which costs only time.
fn leading_steps(high: Integer, low: Integer) -> (Mix, Mix)? {
  claim if result is some((upper, lower)) {
    gcd(upper.value(high, low), lower.value(high, low)) == gcd(high.value(), low.value())
  }

  if high.compare(low) < 0 { return none }
  dropped = max(high.magnitude.bit_length() - 62, 0)
  var top = leading(high, dropped), bottom = leading(low, dropped)
  var upper = Mix { highs: 1, lows: 0 }, lower = Mix { highs: 0, lows: 1 }
  while bottom >= 1 << 32 {
    // This holds whatever the quotients are.
    invariant gcd(upper.value(high, low), lower.value(high, low)) == gcd(high.value(), low.value())

    quotient = top / bottom
    rest = Mix {
      highs: upper.highs - quotient * lower.highs,
      lows: upper.lows - quotient * lower.lows,
    }

    proof any_step_keeps_gcd(upper.value(high, low), lower.value(high, low), quotient)
    (upper, lower) = (lower, rest)
    (top, bottom) = (bottom, top % bottom)
  }

  if upper.lows == 0 { none } else { (upper, lower) }
}

fn leading(number: Integer, dropped: Size) -> Int {
  number.shr(dropped).to_int() else panic("the leading bits fit in an Int")
}
