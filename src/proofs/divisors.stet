part of divisors

pub proof fn signs_are_ignored(a: Int, b: Int) { claim gcd(a.abs(), b.abs()) == gcd(a, b) }

// `quotient` needn't be the right one.
proof fn any_step_keeps_gcd(a: Int, b: Int, quotient: Int) {
  claim gcd(b, a - quotient * b) == gcd(a, b)

  rest = a - quotient * b
  if a == 0 and b == 0 { return }
  before = gcd(a, b)
  after = gcd(b, rest)
  divides_both(a, b)
  is_greatest(b, rest, before, b / before, a / before - quotient * (b / before))
  is_greatest(a, b, after, rest / after + quotient * (b / after), b / after)
}

pub proof fn divides_both(a: Int, b: Int) {
  require a != 0 or b != 0
  decreases b.abs()
  claim a / gcd(a, b) * gcd(a, b) == a and b / gcd(a, b) * gcd(a, b) == b

  if b == 0 { return }
  common = gcd(a, b)
  rest = a.abs() % b.abs()
  divides_both(b.abs(), rest)
  times_b = b.abs() / common
  times_a = a.abs() / b.abs() * times_b + rest / common

  // What divides b and the remainder divides a too.
  multiple_divides(a, common, if a < 0 { -times_a } else { times_a })

  // Its sign makes no difference.
  multiple_divides(b, common, if b < 0 { -times_b } else { times_b })
}

pub proof fn multiple_divides(n: Int, divisor: Int, times: Int) {
  require divisor > 0, n == times * divisor
  claim n / divisor == times and n % divisor == 0
}

proof fn is_greatest(a: Int, b: Int, common: Int, times_a: Int, times_b: Int) {
  require common > 0, a == times_a * common, b == times_b * common, a != 0 or b != 0
  claim gcd(a, b) >= common

  scales(times_a, times_b, common)
}

pub proof fn scales(a: Int, b: Int, factor: Int) {
  require factor >= 0
  decreases b.abs()
  claim gcd(a * factor, b * factor) == gcd(a, b) * factor

  if b == 0 or factor == 0 { return }
  rest = a.abs() % b.abs()
  scales(b.abs(), rest, factor)
}

pub proof fn dividing_leaves_coprime(a: Int, b: Int, a_part: Int, b_part: Int) {
  require b != 0, a == a_part * gcd(a, b), b == b_part * gcd(a, b)
  claim gcd(a_part, b_part) == 1

  scales(a_part, b_part, gcd(a, b))
}

pub proof fn is_symmetric(a: Int, b: Int) { claim gcd(a, b) == gcd(b, a) }

pub proof fn factors_are_coprime(a: Int, a_times: Int, b: Int, b_times: Int) {
  require gcd(a * a_times, b * b_times) == 1, b != 0
  claim gcd(a, b) == 1

  common = gcd(a, b)
  divides_both(a, b)
  is_greatest(a * a_times, b * b_times, common, a / common * a_times, b / common * b_times)
}

pub proof fn product_is_coprime(a: Int, b: Int, other: Int) {
  require other != 0, gcd(a, other) == 1, gcd(b, other) == 1
  claim gcd(a * b, other) == 1

  // This divides a * b and other * b, whose gcd is b. So it divides both b and other.
  common = gcd(a * b, other)
  divides_both(a * b, other)
  left = a * b / common
  right = other / common * b
  scales(a, other, b.abs())
  prove (a * b.abs()).abs() == (a * b).abs() and (other * b.abs()).abs() == (other * b).abs()
  scales(left, right, common)
  is_greatest(
    b,
    other,
    common,
    if b < 0 { -gcd(left, right) } else { gcd(left, right) },
    other / common,
  )
}

pub proof fn products_are_coprime(a: Int, b: Int, c: Int, d: Int) {
  require c != 0, d != 0, gcd(a, c) == 1, gcd(a, d) == 1, gcd(b, c) == 1, gcd(b, d) == 1
  claim gcd(a * b, c * d) == 1

  product_is_coprime(a, b, c)
  product_is_coprime(a, b, d)
  is_symmetric(a * b, c)
  if a * b != 0 { product_is_coprime(c, d, a * b) }
}

// A number has just one form in lowest terms.
pub proof fn lowest_terms_are_unique(top: Int, bottom: Int, other_top: Int, other_bottom: Int) {
  require bottom > 0, other_bottom > 0, gcd(top, bottom) == 1, gcd(other_top, other_bottom) == 1
  require top * other_bottom == other_top * bottom
  claim top == other_top and bottom == other_bottom

  scales(top, bottom, other_bottom)
  scales(other_top, other_bottom, bottom)
}
