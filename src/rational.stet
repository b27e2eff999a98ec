// Numbers as claims speak of them. None of this runs, and it shares no arithmetic with Fraction.
part proofs/rational

import ./divisors { gcd }

pub spec type Rational { pub readonly top: Int, pub readonly bottom: Int }
  claim @bottom > 0 and gcd(@top, @bottom) == 1

pub spec fn Rational.is_ratio(self, top: Int, bottom: Int) -> Bool {
  @top * bottom == top * @bottom
}

pub spec fn of(top: Int, bottom: Int) -> Rational {
  opaque

  require bottom > 0
  claim result.is_ratio(top, bottom)
  claim if gcd(top, bottom) == 1 { result.top == top and result.bottom == bottom }

  common = gcd(top, bottom)
  proof divisors.divides_both(top, bottom)
  proof divisors.dividing_leaves_coprime(top, bottom, top / common, bottom / common)
  Rational { top: top / common, bottom: bottom / common }
}

pub spec fn whole(number: Int) -> Rational { Rational { top: number, bottom: 1 } }

pub spec fn Rational.plus(self, other: Rational) -> Rational {
  opaque
  of(@top * other.bottom + other.top * @bottom, @bottom * other.bottom)
}

pub spec fn Rational.minus(self, other: Rational) -> Rational {
  opaque
  of(@top * other.bottom - other.top * @bottom, @bottom * other.bottom)
}

pub spec fn Rational.times(self, other: Rational) -> Rational {
  opaque
  of(@top * other.top, @bottom * other.bottom)
}

pub spec fn Rational.is_at_least(self, other: Rational) -> Bool {
  opaque
  @top * other.bottom >= other.top * @bottom
}

pub spec fn Rational.is_below(self, other: Rational) -> Bool { not @is_at_least(other) }

pub spec fn Rational.max(self, other: Rational) -> Rational {
  if @is_below(other) { other } else { self }
}

pub spec fn Rational.min(self, other: Rational) -> Rational {
  if other.is_below(self) { other } else { self }
}
