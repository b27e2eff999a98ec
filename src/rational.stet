// Numbers as claims speak of them. None of this runs, and it shares no arithmetic with Fraction.
import ./divisors { gcd }

pub spec type Rational { pub readonly top: Int, pub readonly bottom: Int }
  claim @bottom > 0 and gcd(@top, @bottom) == 1

pub spec fn Rational.is_ratio(self, top: Int, bottom: Int) -> Bool {
  @top * bottom == top * @bottom
}

pub spec fn of(top: Int, bottom: Int) -> Rational {
  opaque

  require bottom > 0
  claim result.is_ratio(top, bottom)
  claim if gcd(top, bottom) == 1 { result.top == top and result.bottom == bottom }

  common = gcd(top, bottom)
  proof divisors.divides_both(top, bottom)
  proof divisors.dividing_leaves_coprime(top, bottom, top / common, bottom / common)
  Rational { top: top / common, bottom: bottom / common }
}

pub spec fn whole(number: Int) -> Rational { Rational { top: number, bottom: 1 } }

pub spec fn Rational.plus(self, other: Rational) -> Rational {
  opaque
  of(@top * other.bottom + other.top * @bottom, @bottom * other.bottom)
}

pub spec fn Rational.minus(self, other: Rational) -> Rational {
  opaque
  of(@top * other.bottom - other.top * @bottom, @bottom * other.bottom)
}

pub spec fn Rational.times(self, other: Rational) -> Rational {
  opaque
  of(@top * other.top, @bottom * other.bottom)
}

pub spec fn Rational.is_at_least(self, other: Rational) -> Bool {
  opaque
  @top * other.bottom >= other.top * @bottom
}

pub spec fn Rational.is_below(self, other: Rational) -> Bool { not @is_at_least(other) }

pub spec fn Rational.max(self, other: Rational) -> Rational {
  if @is_below(other) { other } else { self }
}

pub proof fn is_the_ratio(number: Rational, top: Int, bottom: Int) {
  require bottom > 0, number.is_ratio(top, bottom)
  claim number == of(top, bottom)

  other = of(top, bottom)
  prove number.top * other.bottom * bottom == other.top * number.bottom * bottom
  divisors.lowest_terms_are_unique(number.top, number.bottom, other.top, other.bottom)
}

pub proof fn order_is_total(a: Rational, b: Rational) {
  about a.is_at_least(b)
  claim a.is_at_least(b) or b.is_at_least(a)
  claim (a.is_at_least(b) and b.is_at_least(a)) == (a == b)

  if a.top * b.bottom == b.top * a.bottom {
    divisors.lowest_terms_are_unique(a.top, a.bottom, b.top, b.bottom)
  }
}

pub proof fn order_is_transitive(high: Rational, middle: Rational, low: Rational) {
  about high.is_at_least(middle), middle.is_at_least(low)
  claim if high.is_at_least(middle) and middle.is_at_least(low) { high.is_at_least(low) }
}

// With this, a law of sums and comparisons comes down to one of whole numbers.
pub proof fn share_a_bottom(a: Rational, a_top: Int, b: Rational, b_top: Int, bottom: Int) {
  require bottom > 0, a.is_ratio(a_top, bottom), b.is_ratio(b_top, bottom)
  claim a.plus(b).is_ratio(a_top + b_top, bottom) and a.minus(b).is_ratio(a_top - b_top, bottom)
  claim a.is_at_least(b) == (a_top >= b_top) and (a == b) == (a_top == b_top)

  both = a.bottom * b.bottom
  prove a.top * b.bottom * bottom == a_top * both and b.top * a.bottom * bottom == b_top * both
  same_ratio(a.plus(b), a.top * b.bottom + b.top * a.bottom, both, a_top + b_top, bottom)
  same_ratio(a.minus(b), a.top * b.bottom - b.top * a.bottom, both, a_top - b_top, bottom)
  prove a.is_at_least(b) == (a_top >= b_top) and b.is_at_least(a) == (b_top >= a_top)
}

pub proof fn same_ratio(
  number: Rational,
  top: Int,
  bottom: Int,
  other_top: Int,
  other_bottom: Int,
) {
  require number.is_ratio(top, bottom), bottom > 0, top * other_bottom == other_top * bottom
  claim number.is_ratio(other_top, other_bottom)
}

pub proof fn share_of_gap_is_between(low: Rational, high: Rational, share: Rational) {
  require high.is_at_least(low), share.is_at_least(whole(0)), whole(1).is_at_least(share)

  spec between = low.plus(high.minus(low).times(share))
  claim between.is_at_least(low) and high.is_at_least(between)
  claim if share == whole(1) { between == high }

  both = low.bottom * high.bottom
  gap = high.top * low.bottom - low.top * high.bottom
  bottom = both * share.bottom
  low_top = low.top * high.bottom * share.bottom
  high_top = high.top * low.bottom * share.bottom
  part = high.minus(low).times(share)
  prove gap >= 0 and 0 <= share.top <= share.bottom
  prove 0 <= gap * share.top <= gap * share.bottom
  product_of_ratios(high.minus(low), gap, both, share, share.top, share.bottom)
  share_a_bottom(low, low_top, part, gap * share.top, bottom)
  share_a_bottom(between, low_top + gap * share.top, low, low_top, bottom)
  share_a_bottom(high, high_top, between, low_top + gap * share.top, bottom)
}

proof fn product_of_ratios(
  a: Rational,
  a_top: Int,
  a_bottom: Int,
  b: Rational,
  b_top: Int,
  b_bottom: Int,
) {
  require a.is_ratio(a_top, a_bottom), b.is_ratio(b_top, b_bottom)
  claim a.times(b).is_ratio(a_top * b_top, a_bottom * b_bottom)

  same_ratio(a.times(b), a.top * b.top, a.bottom * b.bottom, a_top * b_top, a_bottom * b_bottom)
}

pub proof fn zero_changes_nothing(a: Rational) {
  claim a.plus(whole(0)) == a and a.minus(whole(0)) == a
  claim a.minus(a) == whole(0) and whole(0).times(a) == whole(0)

  share_a_bottom(a, a.top, whole(0), 0, a.bottom)
  share_a_bottom(a, a.top, a, a.top, a.bottom)
  share_a_bottom(a.plus(whole(0)), a.top, a, a.top, a.bottom)
  share_a_bottom(a.minus(whole(0)), a.top, a, a.top, a.bottom)
  share_a_bottom(a.minus(a), 0, whole(0), 0, a.bottom)
  share_a_bottom(whole(0).times(a), 0, whole(0), 0, a.bottom)
}

pub proof fn plus_undoes_minus(a: Rational, b: Rational) {
  claim b.plus(a.minus(b)) == a

  (a_top, b_top, bottom) = (a.top * b.bottom, b.top * a.bottom, a.bottom * b.bottom)
  share_a_bottom(a, a_top, b, b_top, bottom)
  share_a_bottom(b, b_top, a.minus(b), a_top - b_top, bottom)
  share_a_bottom(b.plus(a.minus(b)), a_top, a, a_top, bottom)
}
